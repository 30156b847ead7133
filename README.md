# One Record per Machine

An HTTP enrollment service that tells new machines from reinstalled, repaired and cloned ones, by their hardware clues and check-in histories. Technicians settle the doubtful cases, mark the clues that they know are shared, and can undo any merge.

Each installation of the agent has a **record**, which keeps its check-ins for good. A **machine** is a record together with all that are merged into it, and has that record's id. Resuming a machine after a reinstall is a merge too, so it can be undone like any other.

## Running it

    stet build
    export AGENT=$(openssl rand -hex 16) TECHNICIAN=$(openssl rand -hex 16)
    AGENT_TOKENS=fleet:$AGENT TECHNICIAN_TOKENS=tess:$TECHNICIAN REINSTALL_TIME=0s tmp/main &

| Setting | Default | |
|-|-|-|
| `AGENT_TOKENS`, `TECHNICIAN_TOKENS` | required | `name:token` pairs, separated by commas |
| `REINSTALL_TIME` | `5m` | A machine that was heard from more recently than this can't have been reinstalled |
| `HOST`, `PORT`, `DATA` | `127.0.0.1`, `8080`, `data` | Where it listens, and the folder for its data |

Once it says `ready`, enroll a laptop, check in, reinstall it, and undo the merge:

    agent() { curl -s -H "Authorization: Bearer $AGENT" "127.0.0.1:8080$1" --json "$2"; echo; }
    tech() { curl -s -H "Authorization: Bearer $TECHNICIAN" -X "$1" "127.0.0.1:8080$2"; echo; }
    hardware='"hardware": {"serials": ["PF3X9"], "disks": ["S4EV"], "addresses": ["3c:22:fb:10:4e:01"]}'

    agent /enrollments '{"record": "a", "nonce": "n1", '"$hardware}"                             # keep
    agent /check-ins '{"record": "a", "machine": "a", "counter": 1, "nonce": "n2", '"$hardware}" # keep
    agent /enrollments '{"record": "b", "nonce": "n3", '"$hardware}"                             # resume a
    tech GET /machines/a/check-ins
    tech POST "/merges/$(tech GET /merges | cut -d'"' -f6)/undo"
    agent /check-ins '{"record": "b", "machine": "a", "counter": 1, "nonce": "n4", '"$hardware}" # replace

The first start on an earlier build's data reads each record's last check-in, and notes those that were late, which adds about a second for 50,000 records. It needs room to write, and earlier builds won't open the data afterwards. See also "Clues that an earlier build saved".

## For agents

| Route | Body |
|-|-|
| `POST /enrollments` | `record` (an id that the agent makes up, such as a UUID), `nonce`, `hardware`, and optionally `hostname`. An empty one is as if none was sent |
| `POST /check-ins` | The same, with `machine` and a `counter` that's higher than the last one you made, from 1 to 2^53 - 1. Add one each time, since clones that use a clock never repeat a counter |

Make a new random `nonce` for each report, save the report, and repeat it unchanged until it's answered. Then save the answer's `record` and `machine` for the next one. After a 404 `not_enrolled`, enroll again. Ids and nonces are 1 to 64 letters, digits, `-` or `_`. `hardware` has up to 64 each of `serials`, `disks` and `addresses`, of up to 256 bytes. A body may take 64 KiB, counting JSON's escapes.

**A check-in may arrive up to 10 counters late,** as when a relay forwards its queue out of order. If its counter is 1 to 10 below the highest that its record has, and its hardware is the same as the record's or passes for a repair, it's filed with the finding `late`. One that's further behind is taken for a copy, and so is a new report with a counter that its record already has. An enrollment is never late.

| The answer's `action` | Means |
|-|-|
| `keep` | The identity that you sent is right |
| `resume` | You're a machine that's already known, so take its id |
| `replace` | The identity that you sent is another machine's, so take this one of your own |

Its `finding` says what the report showed: `new`, `unchanged`, `reinstalled`, `repaired`, `late`, `cloned` or `doubtful`.

## For technicians

| Route | |
|-|-|
| `GET /machines`, `/machines/:id` | The inventory. A merged record's id leads to its machine |
| `GET /machines/:id/records`, `/machines/:id/check-ins` | A machine's installations, and its history, newest first |
| `GET /sightings?kind=serial&value=PF3X9` | Who has ever reported a `serial`, `disk` or `address` |
| `GET /cases`, `/cases?status=settled`, `/cases/:id` | Doubtful cases, oldest first, with their candidates and evidence. A case has its record's id |
| `POST /cases/:id/settle` | `{"outcome": "same", "machine": ID}` or `{"outcome": "different"}` |
| `GET /merges`, `/merges/:id` | Every merge, newest first. `technician` is null if the service made it |
| `POST /merges` | `{"from": MACHINE, "into": MACHINE}` |
| `POST /merges/:id/undo` | Separates them again. Merges can be undone in any order, within the sizes under "Very long histories" |
| `POST /marks` | `{"kind": KIND, "value": TEXT}` marks a `serial`, `disk` or `address` as shared, even if nobody has reported it. A blank or a placeholder gets 400, and a clue that's marked now gets 409 `already_marked` |
| `GET /marks`, `/marks/:id` | Every mark, lifted or not, newest first. `open_cases` counts the open cases that separating would settle |
| `POST /marks/:id/separate` | Settles the mark's own open cases as `different`, even if it was lifted. While it stands, that includes some that a check-in opened, as below |
| `POST /marks/:id/lift` | Makes the clue count by its sightings again, or gets 409 `already_lifted`. It closes no case and restores no merge |

A record shows only what it has reported itself. A late check-in leaves its counter, hostname and hardware as they were. Otherwise it's like any other: it's in the history in its order of arrival and in sightings, moves `last_seen`, and questions any resume since that record's last report. For the hostname, and for each kind of clue, a machine shows what's in the record that checked in last among those of its records that have any. Late check-ins don't count in that, so they never change what it shows, or what a newcomer is compared with.

A list is `{"items": […], "next": …}`, and takes a `limit` of up to 200 and the last `next` as its `cursor`. An error is `{"error": CODE, "message": …}`. `GET /healthz` needs no token.

## How clues are spelled

Reports, marks and searches for sightings are all read in the same way:
- **ASCII letters are compared without case, and ASCII spaces around a clue are trimmed.** Others are kept, so `ÄB1` and `äB1` are two clues, and a pasted no-break space makes a mark miss.
- **An address is a MAC address** if it's twelve hexadecimal digits, either whole, or in equal groups of two, four or six with the same one of `:`, `-`, `.` or a space between them. It's shown as `3c:22:fb:10:4e:01`.
- **Placeholders are dropped from reports, and can't be marked.** Those are texts such as "To be filled by O.E.M.", and ids that are all zeros or all `f`s, even after `0x`, `eui.` or `naa.`, or in braces.

### Clues that an earlier build saved

Earlier builds kept an unset id that had a prefix or braces. They knew a MAC address only if it was whole, in twos with `:` or `-`, or in fours with `.`. What they saved keeps its spelling, and their reports are still known as retries.
- **Make a mark again if `GET /marks` shows a MAC address in any form but `3c:22:fb:10:4e:01`.** The old mark no longer matches any report.
- A record shows such a clue until it next reports one of that kind. Until then its address earns no points and isn't found in sightings, and either may look replaced.
- A resume that rested on such a clue stands, and marking the clue now doesn't question it. Look for it in the evidence in `GET /merges`, and undo it if it was wrong.

## How it decides

A check-in stays with its record if its counter is fresh or late, and the hardware is the same or repaired. Otherwise it comes from a copy, which gets a new record. A record is matched only when it's made, whatever it reports later. It's then scored against the known ones:

| Best matching clue of each kind | One machine has reported it | Two have | Three or more have, or it's marked |
|-|-:|-:|-:|
| Serial number | 50 | 25 | 0 |
| Disk | 40 | 20 | 0 |
| Address | 30 | 15 | 0 |

It resumes a machine that scores 70, leads by 30 and meets no objection. Failing that, any score of 40 opens a case, and the newcomer is a machine of its own meanwhile. Each candidate lists its objections, in this order:

| Objection | The machine |
|-|-|
| `other_serial` | had a serial number replaced, going by the inventory or by the record that matches best |
| `still_active` | was heard from too recently |
| `copied` | is the one that the newcomer was copied from |
| `other_address` | had an address replaced. That's excused if a serial number and a disk both earn points, and no disk was replaced |
| `in_question` | has a record with an open case about its resume, which a mark or an older installation's check-in opened |

A clue was replaced if one has gone and another has come, compared with the hardware that the inventory shows. Just adding or just dropping some isn't that. So resuming on any dock needs one installation to have reported both the serial number and the disk, and no disk to have been replaced. A laptop that comes back with a new disk and on another dock needs a technician.

So does a new mainboard. If a machine's records tie for its best score, those against which the newcomer has no replaced serial number come first. So once the new mainboard is ruled `same`, a record from before it only objects if it scores more than the later ones.

Unmerged duplicates make a machine's own clues look shared. So a newcomer that would get neither a resume nor a case still gets a case, if it reports clues of at least two kinds and a known record shows exactly the same serial numbers, disks and addresses. The one candidate is the first such record that was made. Its score, evidence and objections are worked out as usual, so it may score 0.

If an older installation checks in after its machine was resumed, that opens a case too, where `different` undoes the resume. So does marking a clue that the resume needed. Until all such cases of a machine are settled, only a technician can add to it.

Rulings on those come in order, since `different` takes along all that's merged into the resume. So `same` gets 409 `settle_first` while the chosen candidate's record is a resume with an open case, or is merged into one, directly or through others. Its message has that case's id, or if there are several, that of the one under the fewest merges. The other refusals come before it. It doesn't hold up `different`, `POST /merges` or an undo, and a resume that's only questioned after a ruling of `same` can still take that record away.

### Which duplicates still get no case

A duplicate gets no case if no record scores 40, as when its clues are marked or three machines have reported them, and either:
- **It reports fewer than two kinds of clue,** such as only addresses. Placeholders don't count.
- **No record shows exactly its hardware.** One clue more, less or changed is enough, such as a dock's address or a serial number that wasn't read. What a record used to show doesn't count, and nor does what the duplicate reports later.

### Which different machines still look like one

Two machines that have clues worth 70 in common are taken for one at enrollment, if no other objection or close rival stops it, and either:
- **No address was replaced.** They report the same addresses, or one's are all among the other's, or one reports none. An example is PCs with a bench's USB stick that report only the bench's dock.
- **They share a serial number and a disk that both earn points, and no disk was replaced,** whatever their addresses are. An example is virtual machines with their template's serial number and disk id.

Merged records count as one machine, so those clues don't come to look shared, however many more such machines enroll. The way out is to mark them, as below.

Without a mark, a technician hears of it when an older one of those installations checks in again. That opens a case for each resume since its last report, and `in_question` keeps further newcomers out. A newcomer also gets a case if the machine was heard from within `REINSTALL_TIME`. Until one of those happens there's no case, and the mistake only shows in `GET /merges` and the machine's records.

### Marking a shared stick, dock or template

Mark a bench's stick and dock, or a template's serial number and disk id, before you use them if you can. A marked clue is treated as one that three machines have reported: it earns no points, isn't evidence, and can't make a replaced disk pass for a repair. It's still shown and found in sightings, and still counts in telling whether a clue was replaced and whether hardware is exactly a known record's.

Marking also looks back. Each standing resume is scored by its recorded evidence, at the points that it had then, without any clue that's now marked. If that's under 70, its record gets a case, unless it has ever had one. The case has the mark's id as its `mark`, which is null in other cases, and one candidate with the remaining evidence. Nothing moves until you rule: settle any true reinstalls as `same`, and then separate the rest at once.

If an older installation checked in first, those resumes have cases already. While a mark stands, separating also settles each open case that a check-in opened, if the resume's recorded evidence has the mark's clue and scores under 70 without marked clues. `open_cases` counts those too. Until it's settled such a case is unchanged, so it shows the full evidence, and its `mark` is null. A lifted mark has only its own cases.

    pc() { agent /enrollments '{"record": "p'$1'", "nonce": "n", "hardware": {"disks": ["D'$1'", "stick"], "addresses": ["dock"]}}'; }
    pc 1; pc 2; pc 3                  # p2 and p3 wrongly resume p1
    mark=$(curl -s -H "Authorization: Bearer $TECHNICIAN" 127.0.0.1:8080/marks \
      --json '{"kind": "disk", "value": "stick"}' | cut -d'"' -f4)
    tech GET /cases                   # p2 and p3, which score 30 without the stick
    tech POST "/marks/$mark/separate" # three machines, whose agents are told at their next check-in
    pc 4                              # keep

Marks still can't put these right:
- **A wrong resume that has 70 without them.** Mark its other shared clues too, or undo it.
- **A merge by hand, or a resume whose case is settled or is another mark's.** Separate by that other mark, and undo a merge that was wrongly made or ruled `same`.
- **A clone that passed for a repair before the mark.** It never got a record of its own, so its check-ins stay in the original's.
- **A PC that was installed twice on the bench.** Separating doesn't match records again, so the two may become two machines with no case. Merge them by hand.
- **A machine that has too little else.** If its unmarked clues can't reach 70, it's no longer resumed after a reinstall.

Marking and separating each happen wholly or not at all, and other writes wait meanwhile. Either gets 413 if it would write 64 MiB or take 256 MiB of memory, and 422 after ten seconds of CPU time. These were measured:

| Records merged by one stick | Marking | Separating |
|-|-|-|
| Ordinary PCs | 0.03 s for 2,000, and 1 s for 100,000 | 0.2 s for 2,000, and 6 s for 50,000. Refused at 100,000 |
| The largest reports, with 64 long addresses as evidence | 0.5 s for 3,800. Refused at 4,200 | 0.5 s for 800. Refused at 1,000 |

More evidence lowers those sizes. If separating is refused, settle some of the cases one by one and try again. If marking is, undo some of the resumes first.

Showing, making or separating a standing mark, and listing marks, also read every open case that a check-in opened. For 50,000 ordinary ones, that adds 0.2 to 0.4 s.

### Very long histories

Matching reads every record that has reported a clue, until it finds three machines, and other writes wait meanwhile. A machine's 4,000th reinstall takes about 35 ms, and with the largest reports its 600th takes 0.3 s. Finding a duplicate's candidate reads every record with that hardware, which takes about 20 ms for 4,000.

A late check-in reads back only to the last one that came in order with a lower counter, so it's as quick in a long history as in a short one.

A merge or an undo rewrites each record that it moves, and gets 413 if those come to 64 MiB. That takes some 1,300 records with the largest reports, or 2,000 that were each merged into the one before. One that moves tens of thousands of ordinary records may get 422 for its CPU time. Undo that machine's later resumes first.

A check-in that questions very many resumes may get 413 too, as after some 1,500 reinstalls with the largest reports.

## What's proved, and what isn't

The proofs take the store library's word for what it does with rows. They start from an empty store and cover every change from there on. Data that an earlier build saved is taken to be as sound, and isn't checked at startup. That the first start notes its late check-ins is only tested.

Several of the rules below share these gaps:
- **Spelling.** The proofs start from clues that are already spelled alike, with placeholders dropped. That step is only tested, and two spellings that it misses count as two clues.
- **Order.** "First", "last" and "since" go by the ids of check-ins and merges. That those follow the order of arrival is only tested.
- **Requests.** Reading a request, and finding the machine, merge, case or mark that it names, are only tested.
- **Size.** Where a rule says that something is accepted, it may still be refused as too large or too slow.

**Proved of every change, on any route** (`State.rules` in src/state.stet, and src/promises.stet):
- The service only merges on its own when the newcomer and the known record have clues of two kinds in common that aren't marked, and that fewer than three machines have reported. Merged records count as one machine.
- When a record is made with hardware, of two kinds or more, that's exactly a known record's, it's either merged into another machine or given an open case.
- The table of sightings has each clue of each check-in, and no other.
- Each check-in is filed under one record, and is never changed, moved or removed. Each record is part of exactly one machine.
- A record never accepts a counter twice, even late. This rests on its check-ins having rising ids, which is checked at each check-in.
- The service never merges a copy on its own into the machine that it was copied from.
- A late check-in never changes its record's counter, hostname or hardware, nor the hostname or hardware that any machine shows.
- When a record checks in, each resume of its machine since its last report is left with an open case, unless a technician has already ruled on that resume.
- The service never merges a newcomer on its own into a machine that has an open case about a resume, whether a check-in or a mark opened it.
- No marked clue is among the evidence for a new resume, and that evidence scores at least 70.
- Every standing resume whose recorded evidence scores under 70 without marked clues has a case, open or settled.
- A change that makes or lifts a mark changes no record, and so moves no record or check-in to another machine.
- A case only ever changes by being settled. A merge is undone, a case is settled, and a mark is lifted, at most once.

**Proved of a report that isn't a retry** (src/intake.stet, with the rules spelled out in src/rulebook.stet). Telling a retry from a new report is only tested.
- It's filed once, with its counter, nonce and clues, under the record in the answer. It sets that record's `last_seen`. Unless it's late, it also sets the record's counter, and its hostname and each kind of clue if they were sent.
- It's `late` just when it's a check-in whose counter is 1 to 10 below its record's, none of that record's check-ins has that counter, and its hardware isn't different.
- It stays with the record that it names just when it's late, or its counter is fresh and its hardware isn't different. Otherwise it ends up in another machine, isn't told to `keep` its identity, and leaves the original's record as it was. A clue that's marked, or that three machines have reported, can't make a replaced disk pass for a repair.

**Proved of matching a new record** (src/intake.stet and src/matching.stet). That every new record is put through matching is only tested. So are turning `REINSTALL_TIME` into a time, and recognizing a certain clone, whose original isn't a candidate. A certain clone is a copy with different hardware and a counter that isn't above its original's.
- The record is resumed, gets a case or is left alone just as "How it decides" says. The scores are the table's, and no clue or close rival is missed. If a machine's records tie for its best score, one against which the newcomer has no replaced serial number comes first.
- Its case has every machine that scores 40 or more, or if there's none, the first record with exactly its hardware. Each candidate lists the objections that apply to it, and no others.
- A machine is resumed on any dock if one and the same record of it has reported a serial number and a disk of the newcomer's, no other machine has, and neither is marked. Only these can stop it: a close rival, an objection other than `other_address`, being a certain clone of that record, or a disk that was replaced, compared with what the inventory shows now.

**Also proved:**
- For the hostname and each kind of clue, a machine shows what's in the last of its records to check in that has any, leaving out late check-ins, and nothing if none has. Objections go by the same hardware. Telling `reinstalled` from `repaired` is only tested.
- Undoing a merge straight away restores every record exactly. Undoing it later gives back just the records that are still under the merged one, with their check-ins, and later merges never take one away.
- `same` is refused while an open case about a resume could take the chosen candidate's record out of its machine. Otherwise a candidate's machine is accepted, if the case's own record is a machine or is already part of that one. The refusal's code and message, and that it changes nothing, are only tested.
- Marking succeeds just when the clue isn't marked now, and changes no earlier case. Each case that it opens is about a standing resume that's under 70 without marked clues, and has the mark's id and one candidate: the record that it was merged into, with the remaining evidence and no objections.
- Separating picks just the mark's own open cases, and while it stands, those that a check-in opened about a resume that has its clue as evidence and is under 70 without marked clues. It settles them as `different`, in the caller's name, leaves every record where undoing their resumes one by one would, and touches no other merge or case. It never undoes a merge by hand, or a resume that has no open case. That it happens wholly or not at all rests on the store, and is only tested, as is `open_cases`.
- Every route asks for a technician, except `GET /healthz` and the agents' two, which ask for a token. Which token has which role is only tested.

**Checked on every change,** but not proved: only a technician merges by hand, undoes, settles, marks or lifts; a clue has one mark at a time; the merges on file match the records; and no report is filed twice.

**Only tested:** the rest of which action and finding an agent gets; which of a machine's records is its candidate in any other tie; what a ruling does; that lifting lifts the mark that was named, and closes no case; the lists and histories that technicians see; that an agent's answers don't give away clues that it hasn't guessed; and retries, races and crashes. src/ledger.tests is a plain version of the service, which works out every answer, resume, case, mark and inventory entry for generated fleets, some with a relay that reorders check-ins. There are also imaging benches of generated PCs, and test/run.py drives the built server, with benches of 2,000 PCs merged by one stick among its loads. slow/run.sh, which the gate doesn't run, adds an undo in a machine with 1,400 large records.
