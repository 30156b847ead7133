# One Record per Machine

An HTTP enrollment service that tells new machines from reinstalled, repaired and cloned ones, by their hardware clues and check-in histories. Technicians settle the doubtful cases, and can undo any merge.

Each installation of the agent has a **record**, which keeps its check-ins for good. A **machine** is a record together with all that are merged into it, and has that record's id. Resuming a machine after a reinstall is a merge too, so it can be undone like any other.

## Running it

    stet build
    export AGENT=$(openssl rand -hex 16) TECHNICIAN=$(openssl rand -hex 16)
    AGENT_TOKENS=fleet:$AGENT TECHNICIAN_TOKENS=tess:$TECHNICIAN REINSTALL_TIME=0s tmp/main &

| Setting | Default | |
|-|-|-|
| `AGENT_TOKENS`, `TECHNICIAN_TOKENS` | required | `name:token` pairs, separated by commas |
| `REINSTALL_TIME` | `5m` | A machine that was heard from more recently than this can't have been reinstalled |
| `HOST`, `PORT`, `DATA` | `127.0.0.1`, `8080`, `data` | Where it listens, and the folder for its data |

Once it says `ready`, enroll a laptop, check in, reinstall it, and undo the merge:

    agent() { curl -s -H "Authorization: Bearer $AGENT" "127.0.0.1:8080$1" --json "$2"; echo; }
    tech() { curl -s -H "Authorization: Bearer $TECHNICIAN" -X "$1" "127.0.0.1:8080$2"; echo; }
    hardware='"hardware": {"serials": ["PF3X9"], "disks": ["S4EV"], "addresses": ["3c:22:fb:10:4e:01"]}'

    agent /enrollments '{"record": "a", "nonce": "n1", '"$hardware}"                             # keep
    agent /check-ins '{"record": "a", "machine": "a", "counter": 1, "nonce": "n2", '"$hardware}" # keep
    agent /enrollments '{"record": "b", "nonce": "n3", '"$hardware}"                             # resume a
    tech GET /machines/a/check-ins
    tech POST "/merges/$(tech GET /merges | cut -d'"' -f6)/undo"
    agent /check-ins '{"record": "b", "machine": "a", "counter": 1, "nonce": "n4", '"$hardware}" # replace

## For agents

| Route | Body |
|-|-|
| `POST /enrollments` | `record` (an id that the agent makes up, such as a UUID), `nonce`, `hardware`, and optionally `hostname`. An empty one is as if none was sent |
| `POST /check-ins` | The same, with `machine` and a `counter` that's higher than the last, from 1 to 2^53 - 1. Add one each time, since clones that use a clock never repeat a counter |

Make a new random `nonce` for each report, save the report, and repeat it unchanged until it's answered. Then save the answer's `record` and `machine` for the next one. After a 404 `not_enrolled`, enroll again. Ids and nonces are 1 to 64 letters, digits, `-` or `_`. `hardware` has up to 64 each of `serials`, `disks` and `addresses`, of up to 256 bytes. A body may take 64 KiB, counting JSON's escapes.

| The answer's `action` | Means |
|-|-|
| `keep` | The identity that you sent is right |
| `resume` | You're a machine that's already known, so take its id |
| `replace` | The identity that you sent is another machine's, so take this one of your own |

Its `finding` says what the report showed: `new`, `unchanged`, `reinstalled`, `repaired`, `cloned` or `doubtful`.

## For technicians

| Route | |
|-|-|
| `GET /machines`, `/machines/:id` | The inventory. A merged record's id leads to its machine |
| `GET /machines/:id/records`, `/machines/:id/check-ins` | A machine's installations, and its history, newest first |
| `GET /sightings?kind=serial&value=PF3X9` | Who has ever reported a `serial`, `disk` or `address` |
| `GET /cases`, `/cases?status=settled`, `/cases/:id` | Doubtful cases, oldest first, with their candidates and evidence. A case has its record's id |
| `POST /cases/:id/settle` | `{"outcome": "same", "machine": ID}` or `{"outcome": "different"}` |
| `GET /merges`, `/merges/:id` | Every merge, newest first. `technician` is null if the service made it |
| `POST /merges` | `{"from": MACHINE, "into": MACHINE}` |
| `POST /merges/:id/undo` | Separates them again. Merges can be undone in any order |

A record shows only what it has reported itself. For the hostname, and for each kind of clue, a machine shows what's in the record that checked in last among those of its records that have any.

A list is `{"items": […], "next": …}`, and takes a `limit` of up to 200 and the last `next` as its `cursor`. An error is `{"error": CODE, "message": …}`. `GET /healthz` needs no token.

## How it decides

A check-in stays with its record if its counter is fresh and the hardware is the same or repaired. Otherwise it comes from a copy, which gets a new record. Each new record is scored against the known ones:

| Best matching clue of each kind | One machine has reported it | Two have | Three or more |
|-|-:|-:|-:|
| Serial number | 50 | 25 | 0 |
| Disk | 40 | 20 | 0 |
| Address | 30 | 15 | 0 |

It resumes a machine that scores 70, leads by 30 and meets no objection. Failing that, any score of 40 opens a case, and the newcomer is a machine of its own meanwhile. Each candidate lists its objections, in this order:

| Objection | The machine |
|-|-|
| `other_serial` | had a serial number replaced, going by the inventory or by the record that matches best |
| `still_active` | was heard from too recently |
| `copied` | is the one that the newcomer was copied from |
| `other_address` | had an address replaced. That's excused if a serial number and a disk both earn points, and no disk was replaced |
| `in_question` | has a record with an open case that was opened because an older installation checked in again |

A clue was replaced if one has gone and another has come, compared with the hardware that the inventory shows. Just adding or just dropping some isn't that. So a laptop that comes back with a new disk and on another dock needs a technician.

Unmerged duplicates make a machine's own clues look shared. So a newcomer that would get neither a resume nor a case still gets a case, if it reports clues of at least two kinds and a known record shows exactly the same serial numbers, disks and addresses. The one candidate is the first such record that was made. Its score, evidence and objections are worked out as usual, so it may score 0.

If an older installation checks in after its machine was resumed, that opens a case too, where `different` undoes the resume. Until all such cases of a machine are settled, only a technician can add to it.

Rulings on those come in order, since `different` takes along all that's merged into the resume. So `same` gets 409 `settle_first` while the chosen candidate's record is a resume with an open case, or is merged into one, directly or through others. Its message has that case's id, or if there are several, that of the one under the fewest merges. The other refusals come before it. It doesn't hold up `different`, `POST /merges` or an undo, and a resume that's only questioned after a ruling of `same` can still take that record away.

### Which duplicates still get no case

A duplicate gets no case if no record scores 40, as when three machines have reported its clues, and either:
- **It reports fewer than two kinds of clue,** such as only addresses. Placeholders don't count.
- **No record shows exactly its hardware.** One clue more, less or changed is enough, such as a dock's address or a serial number that wasn't read. What a record used to show doesn't count.

### Which different machines still look like one

Two machines that have clues worth 70 in common are taken for one at enrollment, if no other objection or close rival stops it, and either:
- **No address was replaced.** They report the same addresses, or one's are all among the other's, or one reports none. An example is PCs with a bench's USB stick that report only the bench's dock.
- **They share a serial number and a disk that both earn points, and no disk was replaced,** whatever their addresses are. An example is virtual machines with their template's serial number and disk id.

Merged records count as one machine, so those clues don't come to look shared, however many more such machines enroll.

A technician hears of it when an older one of those installations checks in again. That opens a case for each resume since its last report, and `in_question` keeps further newcomers out. A newcomer also gets a case if the machine was heard from within `REINSTALL_TIME`. Until one of those happens there's no case, and the mistake only shows in `GET /merges` and the machine's records.

### Very long histories

Matching reads every record that has reported a clue, until it finds three machines, and other writes wait meanwhile. A machine's 4,000th reinstall takes about 35 ms, and with the largest reports its 600th takes 0.3 s. Finding a duplicate's candidate reads every record with that hardware, which takes about 20 ms for 4,000.

A merge or an undo rewrites each record that it moves, and gets 413 if those come to 64 MiB. That takes some 1,300 records with the largest reports, or 2,000 that were each merged into the one before. Undo that machine's later resumes first.

## What's proved, and what isn't

The proofs take the store library's word for what it does with rows. They start from an empty store and cover every change from there on. Data that an earlier build saved is taken to be as sound, and isn't checked at startup.

**Proved of every change, on any route** (`State.rules` in src/state.stet, and src/promises.stet):
- The service only merges on its own when the newcomer and the known record have clues of two kinds in common, and neither is in the check-ins of three machines. Merged records count as one machine. Spelling clues alike and dropping placeholders are only tested.
- When a record is made with hardware, of two kinds or more, that's exactly a known record's, it's either merged into another machine or given an open case.
- The table of sightings has each clue of each check-in, and no other.
- Each check-in is filed under one record, and is never changed, moved or removed. Each record is part of exactly one machine.
- A record never accepts a counter twice, and the service never merges a copy on its own into the machine that it was copied from.
- When a record checks in, each resume of its machine since its last report has an open case about that, unless a technician has already ruled on it. "Since" goes by the ids of check-ins and merges. Keeping those in the order of arrival is only tested.
- The service never merges a newcomer on its own into a machine that has such a case open.
- A case only ever changes by being settled. A merge is undone, and a case is settled, at most once.

**Proved of a report that isn't a retry** (src/intake.stet, with the rules spelled out in src/rulebook.stet). Reading the report from the request, and telling a retry from a new one, are only tested.
- It's filed once, with its counter, nonce and clues, under the record in the answer. That record then has its time, its clues and its hostname, and keeps the earlier ones of any kind that wasn't sent.
- It stays with the record that it names just when its counter is fresh and its hardware isn't different. Otherwise it ends up in another machine, isn't told to `keep` its identity, and leaves the original's record as it was. A clue that three machines have reported can't make a replaced disk pass for a repair.
- A new record is resumed, gets a case or is left alone just as "How it decides" says. The scores are the table's, no clue or close rival is missed, and a case has every machine that scores 40. If none does, it has the exact match whose first check-in has the lowest id. Each candidate lists the objections that apply to it, and no others. Two things that go into that are only tested: turning `REINSTALL_TIME` into a time, and telling a certain clone, whose original isn't a candidate.
- So if a record has reported one of the newcomer's serial numbers and one of its disks, no other machine has, and no disk was replaced, that machine is resumed on any dock. Only a close rival, an objection other than `other_address`, or being a certain clone of that record can stop it.

**Also proved:**
- For the hostname and each kind of clue, a machine shows what's in the last of its records to check in that has any, and nothing if none has. Objections go by the same hardware. Looking up the machine that a request names, and telling `reinstalled` from `repaired`, are only tested.
- Undoing a merge straight away restores every record exactly. Undoing it later gives back just the records that are still under the merged one, with their check-ins, and later merges never take one away. That a route undoes the merge it was asked to is only tested.
- `same` is refused while an open case about a resume could take the chosen candidate's record out of its machine. Otherwise a candidate's machine is accepted, if the case's own record is a machine or is already part of that one. Finding the open case that a request names is only tested, as are the refusal's code, the id in its message and its changing nothing.
- Every route asks for a technician, except `GET /healthz` and the agents' two, which ask for a token. Which token has which role is only tested.

**Checked on every change,** but not proved: only a technician merges by hand, undoes or settles; the merges on file match the records; and no report is filed twice.

**Only tested:** the rest of which action and finding an agent gets; which of a machine's records is its candidate in a tie; what a ruling does; the lists and histories that technicians see; that an agent's answers don't give away clues that it hasn't guessed; and retries, races and crashes. src/ledger.tests is a plain version of the service, which works out every answer, resume, case and inventory entry for generated fleets. There are also imaging benches of generated PCs, and test/run.py drives the built server. slow/run.sh, which the gate doesn't run, adds an undo in a machine with 1,400 large records.
