# One Record per Machine

This is an HTTP service that keeps one entry for each computer in an IT team's inventory. Without it, a reinstalled laptop turns up as a duplicate, and cloned virtual machines hide behind one identity.

An agent on each computer enrolls once, and then checks in with a rising counter. Each report has **clues**, which are serial numbers, disk ids and network addresses, but not hostnames. The service weighs them, and tells the agent to keep, resume or replace its identity. When it can't be sure, it opens a **case** for a technician.

Each installation of the agent has a **record**, which keeps its check-ins for good. A **machine** is a record together with all that are merged into it, and has that record's id. When a reinstalled computer **resumes** its machine, that's a merge too, and a technician can undo it like any other.

## Try it

Run this in a shell at the project's top. It builds the service and starts it on empty data, with its log in tmp/log.

    stet build
    AGENT=$(openssl rand -hex 16) TECHNICIAN=$(openssl rand -hex 16)
    AGENT_TOKENS=fleet:$AGENT TECHNICIAN_TOKENS=tess:$TECHNICIAN REINSTALL_TIME=0s \
      DATA=$(mktemp -d) tmp/main 2> tmp/log &
    curl -s --retry 5 --retry-connrefused -o /dev/null 127.0.0.1:8080/healthz

Then enroll a laptop, check in, reinstall it, and undo the merge. The comments show what the agent is told.

    agent() { curl -s -H "Authorization: Bearer $AGENT" "127.0.0.1:8080$1" --json "$2"; echo; }
    tech() { curl -s -H "Authorization: Bearer $TECHNICIAN" -X "$1" "127.0.0.1:8080$2"; echo; }
    hardware='"hardware": {"serials": ["PF3X9"], "disks": ["S4EV"], "addresses": ["3c:22:fb:10:4e:01"]}'

    agent /enrollments '{"record": "a", "nonce": "n1", '"$hardware}"                             # keep
    agent /check-ins '{"record": "a", "machine": "a", "counter": 1, "nonce": "n2", '"$hardware}" # keep
    agent /enrollments '{"record": "b", "nonce": "n3", '"$hardware}"                             # resume a
    tech GET /machines/a/check-ins
    tech POST "/merges/$(tech GET /merges | cut -d'"' -f6)/undo"
    agent /check-ins '{"record": "b", "machine": "a", "counter": 1, "nonce": "n4", '"$hardware}" # replace

When you've finished, stop the service with `kill $!`. These are all of its settings:

| Setting | Default | Meaning |
|-|-|-|
| `AGENT_TOKENS`, `TECHNICIAN_TOKENS` | required | `name:token` pairs, separated by commas |
| `REINSTALL_TIME` | `5m` | A machine that was heard from more recently than this can't have been reinstalled |
| `HOST`, `PORT`, `DATA` | `127.0.0.1`, `8080`, `data` | Where it listens, and the folder for its data |

## For agents

| Route | Body |
|-|-|
| `POST /enrollments` | `record` (an id that the agent makes up, such as a UUID), `nonce`, `hardware`, and optionally `hostname` |
| `POST /check-ins` | The same, with `machine` and a `counter` from 1 to 2^53 - 1 |

Add one to the counter each time, since clones that use a clock never repeat one. Make a new random `nonce` for each report, save the report, and repeat it unchanged until it's answered. Then save the answer's `record` and `machine` for the next one. After a 404 `not_enrolled`, enroll again.

Ids and nonces are 1 to 64 letters, digits, `-` or `_`. `hardware` has up to 64 each of `serials`, `disks` and `addresses`, of up to 256 bytes. A hostname may have 255 bytes, and an empty one is as if none was sent. A body may take 64 KiB, counting JSON's escapes.

| The answer's `action` | Meaning |
|-|-|
| `keep` | The identity that you sent is right |
| `resume` | You're a machine that's already known, so take its id |
| `replace` | The identity that you sent is another machine's, so take this one of your own |

The answer's `finding` says what the report showed: `new`, `unchanged`, `reinstalled`, `repaired`, `late`, `cloned` or `doubtful`.

## For technicians

| Route | What it does |
|-|-|
| `GET /machines`, `/machines/:id` | Shows the inventory. A merged record's id leads to its machine |
| `GET /machines/:id/records` | Lists a machine's installations by id, and not by age |
| `GET /machines/:id/check-ins` | Lists a machine's check-ins, newest first |
| `GET /sightings?kind=serial&value=PF3X9` | Lists who has ever reported a `serial`, `disk` or `address` |
| `GET /cases`, `/cases?status=settled`, `/cases/:id` | Shows cases, oldest first, with their candidates and evidence. A case has its record's id |
| `POST /cases/:id/settle` | Takes `{"outcome": "same", "machine": ID}` or `{"outcome": "different"}` |
| `GET /merges`, `/merges/:id` | Shows merges, newest first. `technician` is null if the service made one |
| `POST /merges` | Takes `{"from": MACHINE, "into": MACHINE}` |
| `POST /merges/:id/undo` | Separates them again. Merges can be undone in any order |
| `POST /marks` | Takes `{"kind": KIND, "value": TEXT}`, and marks that clue as shared, even if nobody has reported it. A blank or a placeholder gets 400, and a clue that's marked now gets 409 `already_marked` |
| `GET /marks`, `/marks/:id` | Shows marks, lifted or not, newest first. `open_cases` counts the cases that separating would settle |
| `POST /marks/:id/separate` | Settles the mark's open cases as `different` |
| `POST /marks/:id/lift` | Makes the clue count again, or gets 409 `already_lifted`. It closes no case and restores no merge |

A list is `{"items": […], "next": …}`. It takes a `limit` of 1 to 200, which is 50 by default, and the last `next` as its `cursor`. An error is `{"error": CODE, "message": …}`. `GET /healthz` needs no token.

A record shows only what it has reported itself, and keeps its last known hostname, or kind of clue, if a report leaves that out. A machine shows each of those from the record that checked in last, among its records that have any.

## How it decides

### Spelling

Reports, marks and searches for sightings are all read in the same way:
- **ASCII letters are compared without case, and ASCII spaces around a clue are trimmed.** Others are kept, so `ÄB1` and `äB1` are two clues, and a pasted no-break space makes a mark miss.
- **An address is a MAC address** if it's twelve hexadecimal digits, either whole, or in equal groups of two, four or six with the same one of `:`, `-`, `.` or a space between them. It's shown as `3c:22:fb:10:4e:01`.
- **Placeholders are dropped from reports.** Those are texts such as "To be filled by O.E.M.", and ids that are all zeros or all `f`s, even after `0x`, `eui.` or `naa.`, or in braces.

A clue is **shared** if it's marked, or three machines have ever reported it. Merged records count as one machine. A clue was **replaced** if one of its kind has gone and another has come, so just adding or just dropping some isn't that.

### Check-ins

A check-in stays with its record if it's late, or if its counter is above the record's highest and its hardware isn't different. Hardware is **different** if a serial number was replaced, or if a disk was and any serial numbers and disks that remain are shared. Any other replaced disk is a repair, and addresses may change freely.

Any other report that names a known record comes from a **copy**, which gets a new record. A copy with different hardware, and a counter that isn't above the original's, is a **certain clone**.

A check-in is **late** if its counter is 1 to 10 below its record's highest, that record hasn't used it, and its hardware isn't different. That happens when a relay forwards its queue out of order. An enrollment is never late. A late check-in leaves its record's counter, hostname and hardware as they were, and doesn't count in what a machine shows. Otherwise it's like any other: it's in the history in its order of arrival and in sightings, moves `last_seen`, and can question a resume.

### New records

A record is matched only when it's made, whatever it reports later. This newcomer is scored against each known record, except that a certain clone's original is left out. The record that scores best in a machine is its **candidate**. In a tie, those against which the newcomer has no replaced serial number come first.

| Best matching clue of each kind | One machine has reported it | Two have | It's shared |
|-|-:|-:|-:|
| Serial number | 50 | 25 | 0 |
| Disk | 40 | 20 | 0 |
| Address | 30 | 15 | 0 |

The newcomer resumes a machine that scores 70, leads by 30 and meets no objection. Failing that, any score of 40 opens a case, and the newcomer is a machine of its own meanwhile. Objections go by the hardware that the inventory shows, and are listed in this order:

| Objection | The machine |
|-|-|
| `other_serial` | had a serial number replaced, going by the inventory or by the candidate's record |
| `still_active` | was heard from within `REINSTALL_TIME` |
| `copied` | is the one that the newcomer was copied from |
| `other_address` | had an address replaced. That's excused if a serial number and a disk both earn points, and no disk was replaced |
| `in_question` | has a record with an open case about its resume |

So a laptop with a new disk on another dock needs a technician, and so does a new mainboard. Once that mainboard is ruled `same`, a record from before it only objects if it scores more than the later ones.

Unmerged duplicates make a machine's own clues look shared. So a newcomer that would get neither a resume nor a case still gets a case, if it reports clues of at least two kinds and a known record shows exactly the same hardware. The one candidate is the first such record that was made. Its score, evidence and objections are worked out as usual, so it may score 0.

### Resumes in question

A reinstall ends the installation before it. So when a record checks in, each resume of its machine since its last report gets a case, unless it has had one. There `different` undoes the resume. Until all of a machine's cases about resumes are settled, only a technician can add to it.

Rulings come in order, since `different` takes along all that's merged into the resume. So `same` gets 409 `settle_first` while the chosen candidate's record is a resume with an open case, or is merged into one, directly or through others. The message has that case's id, or if there are several, that of the one under the fewest merges. The other refusals come before this one, and it doesn't hold up `different`, `POST /merges` or an undo.

### Marks

Mark an imaging bench's USB stick and dock, or a template's serial number and disk id, before you use them if you can. A marked clue earns no points and isn't evidence. It's still shown and found in sightings, and still counts in telling whether a clue was replaced and whether hardware is exactly a known record's.

Marking also looks back. A standing resume is **weakened** if its recorded evidence, at the points that it had then, scores under 70 without marked clues. Its record then gets a case, unless it has ever had one. The case has the mark's id as its `mark`, which is null in other cases, and one candidate with the remaining evidence. Nothing moves until you rule, so settle any true reinstalls as `same`, and then separate the rest at once. This goes on from the example above:

    pc() { agent /enrollments '{"record": "p'$1'", "nonce": "n", "hardware": {"disks": ["D'$1'", "stick"], "addresses": ["dock"]}}'; }
    pc 1; pc 2; pc 3                  # p2 and p3 wrongly resume p1
    mark=$(curl -s -H "Authorization: Bearer $TECHNICIAN" 127.0.0.1:8080/marks \
      --json '{"kind": "disk", "value": "stick"}' | cut -d'"' -f4)
    tech GET /cases                   # p2 and p3, which score 30 without the stick
    tech POST "/marks/$mark/separate" # three machines, whose agents are told at their next check-in
    pc 4                              # keep

A mark keeps its own cases even after it's lifted. While it stands, it also **adopts** each open case that a check-in opened about a weakened resume that has the mark's clue as evidence. Separating settles both kinds. An adopted case still shows the full evidence, and its `mark` is null.

## What it can get wrong

**A duplicate may get no case.** That happens if no record scores 40, as when its clues are shared, and one of these is true:
- It reports fewer than two kinds of clue, not counting placeholders.
- No record shows exactly its hardware now. One clue more, less or changed is enough, such as a dock's address.

**Different machines may be taken for one.** That happens if they have clues worth 70 in common, no other objection or close rival stops it, and one of these is true:
- No address was replaced, as with PCs that report a bench's stick and only its dock.
- They share a serial number and a disk that both earn points, and no disk was replaced, as with virtual machines from one template.

Those clues never come to look shared, since they all belong to one machine, so you have to mark them. There's no case until you do, or an older installation checks in, or a newcomer arrives within `REINSTALL_TIME`. Until then the mistake only shows in `GET /merges` and the machine's records.

**Counters can mislead.**
- A clone can pass as late in the original's gaps. If the original's own check-in with that counter then arrives, it's taken for the copy.
- Each copy in a relay's queue makes a machine of its own, since its agent hasn't yet heard of a new identity. That includes check-ins that are over 10 behind, and those sent after a new mainboard.

**A ruling of `same` is never questioned again,** even while both installations go on checking in, and its case still says `same` after the merge is undone. A resume that's only questioned after the ruling can still take that record away.

**Marks can't put everything right.**
- A wrong resume stands if it has 70 without them. Mark its other shared clues too, or undo it.
- Separating leaves a merge by hand, and a resume whose case is settled or is another mark's. Undo the merge, or separate by that other mark.
- A clone that passed for a repair before the mark never got a record, so its check-ins stay in the original's.
- Separating doesn't match records again, so a PC that was installed twice on the bench may become two machines with no case. Merge them by hand.
- A machine whose unmarked clues can't reach 70 is no longer resumed after a reinstall.

## What's proved, and what's only tested

`stet prove` checks the proofs. They start from an empty store, and take the store library's word for what it does with rows. Data that an earlier build saved is taken to be as sound, and isn't checked at startup. They also share these gaps:
- They start from clues that are already spelled alike. Spelling is only tested, and two spellings that it misses count as two clues.
- "First", "last" and "since" go by the ids of check-ins and merges. That those follow the order of arrival is only tested.
- Reading a request, and finding the machine, merge, case or mark that it names, are only tested.
- What they say is accepted may still be refused as too large or too slow.

**These are proved of every change, on any route:**
- The service only resumes a machine on clues of two kinds that both records have, that aren't shared, and that score at least 70. It never resumes one that's in question, or that the newcomer was copied from.
- A new record with exactly a known record's hardware, of two kinds or more, is either merged or given an open case.
- Each check-in is filed under one record, and is never changed, moved or removed. Each record is part of exactly one machine. The sightings have each clue of each check-in, and no other.
- A record never accepts a counter twice, even late. This rests on its check-ins having rising ids, which is checked at each check-in.
- A late check-in never changes its record's counter, hostname or hardware, nor the hostname or hardware that any machine shows.
- When a record checks in, each resume of its machine since its last report is left with an open case, unless a technician has already ruled on it.
- Every weakened resume has a case, open or settled. Making or lifting a mark changes no record.
- A case only changes by being settled. A merge is undone, a case is settled, and a mark is lifted, at most once.

**These are proved of a report that isn't a retry.** Telling a retry from a new report is only tested.
- It's filed once, with its counter, nonce and clues, under the record in the answer, and sets that record's `last_seen`. Unless it's late, it also sets the counter, and the hostname and each kind of clue if they were sent.
- It's `late`, and it stays with the record that it names, just when "Check-ins" says. A copy ends up in another machine, isn't told to `keep` its identity, and leaves the original's record as it was.

**These are proved of matching.** That every new record is put through it is only tested, as are recognizing a certain clone and turning `REINSTALL_TIME` into a time.
- A newcomer is resumed, gets a case or is left alone just as "New records" says, and no clue or close rival is missed.
- Its case has every machine that scores 40, or if there's none, the first record with exactly its hardware. Each candidate lists just the objections that apply.
- A machine is resumed on any dock if one and the same record of it has reported a serial number and a disk of the newcomer's, no other machine has, and neither is marked. Only a close rival, an objection other than `other_address`, a replaced disk or being a certain clone of that record can stop it.

**These are proved of technicians' work:**
- A machine shows the hostname and hardware that "For technicians" says, leaving out late check-ins, and nothing that none of its records has.
- Undoing a merge straight away restores every record exactly. Undoing it later gives back just the records that are still under the merged one, with their check-ins, and later merges never take one away.
- `same` is refused while an open case about a resume could take the chosen candidate's record out of its machine. Otherwise a candidate's machine is accepted, if the case's own record is a machine or is already part of that one.
- Marking succeeds just when the clue isn't marked now, and changes no earlier case. Each case that it opens is about a weakened resume, and has the mark's id and one candidate: the record that it was merged into, with the remaining evidence and no objections.
- Separating settles just the mark's own and adopted open cases, as `different` and in the caller's name. It leaves every record where undoing those resumes one by one would, and touches no other merge or case. It never undoes a merge by hand, or a resume that has no open case.
- Every route asks for a technician, except that the agents' two ask for any token, and `GET /healthz` for none.

**These are checked on every change, but aren't proved.** Only a technician merges by hand, undoes, settles, marks or lifts. A clue has one mark at a time, the merges on file match the records, and no report is filed twice.

**Everything else is only tested.** That includes:
- the rest of which action and finding an agent gets, such as `reinstalled` or `repaired`, and which record is the candidate in any other tie
- what a ruling does, the code and message of `settle_first`, and that a refusal changes nothing
- `open_cases`, what lifting does, and the lists and histories that technicians see
- which token has which role, and that an agent's answers don't give away clues that it hasn't guessed
- retries, races, crashes and upgrades, and that marking and separating each happen wholly or not at all

`stet test --scripts` runs the tests. Some compare the server's answers with a plain version of the service, for generated fleets, and test/run.py puts the built server under load.

## Very large fleets and histories

Other writes wait while the service matches, marks or separates. Matching reads every record that has reported a clue, until it finds three machines. A machine's 4,000th reinstall takes about 15 ms, and with the largest reports its 600th takes 0.2 s. Finding a duplicate's candidate reads every record with that hardware, which takes about 20 ms for 4,000. A late check-in is as quick in a long history as in a short one.

Marking or separating gets 413 if it would write 64 MiB or take 256 MiB of memory, and 422 after ten seconds of CPU time. These were measured, and more evidence lowers the sizes:

| Records merged by one stick | Marking | Separating |
|-|-|-|
| Ordinary PCs | 0.03 s for 2,000, and 1 s for 100,000 | 0.2 s for 2,000, and 6 s for 50,000. Refused at 100,000 |
| The largest reports, with 64 long addresses as evidence | 0.5 s for 3,800. Refused at 4,200 | 0.5 s for 800. Refused at 1,000 |

If separating is refused, settle some of the cases one by one and try again. If marking is, undo some of the resumes first. Making, showing, listing or separating a standing mark also reads every open case that a check-in opened, which adds up to 0.4 s for 50,000 ordinary ones.

A merge or an undo rewrites each record that it moves, and gets 413 if those come to 64 MiB. That takes some 1,300 records with the largest reports, or 2,000 that were each merged into the one before. One that moves tens of thousands of ordinary records may get 422 for its CPU time. Undo that machine's later resumes first. A check-in that questions very many resumes may get 413 too, as after some 1,500 reinstalls with the largest reports.

## Upgrading from an earlier build

Some earlier builds didn't note which records' last check-in was late, so the first start on their data does. That adds about a second for 50,000 records and needs room to write, and those builds won't open the data afterwards.

They also kept an unset id that had a prefix or braces. They knew a MAC address only if it was whole, in twos with `:` or `-`, or in fours with `.`. What they saved keeps its spelling, and their reports are still known as retries.
- **Make a mark again if `GET /marks` shows a MAC address in any form but `3c:22:fb:10:4e:01`.** The old mark no longer matches any report.
- A record shows such a clue until it next reports one of that kind. Until then its address earns no points and isn't found in sightings, and either may look replaced.
- A resume that rested on such a clue stands, and marking the clue now doesn't question it. Look for it in the evidence in `GET /merges`, and undo it if it was wrong.
