# Reviews

## 2027-01-07, of 9c8e39d

Hardware is written as serials / disks / addresses. Each input starts on empty data, with `REINSTALL_TIME=0s`.

### What was tried

All of it ran against the built server:
- The edges of lateness and of counters, and late check-ins with repairs, resumes and rulings.
- Odd clues, long ids and cursors, malformed bodies, and strangers and agents on technicians' routes.
- Shuffled check-ins, retries and clones from 16 callers at once. Random reports, merges, undos, rulings and marks from six, with 18 kills. No answered check-in was lost, moved or counted twice, and nothing panicked.
- The previous build's data, a linked data folder, and a second server on one folder. A journal that's cut in half opens with what's left, and the log only mentions the torn line.
- Pages of 200 of the largest reports, a bench of 6,000 PCs, a fleet of 40,000, and 1,500 reinstalls with the largest reports.

### Bugs, worst first

**1. A MAC address with other punctuation is another clue, so marking it silently does nothing.**
- Input: mark the `address` `3c22fb-104e01`, as some switches print it, or `3c22-fb10-4e01`. Then `p1` enrolls with no serial / `D1`, `stick` / `3c:22:fb:10:4e:01`, and `p2` with no serial / `D2`, `stick` / the same address.
- Right answer: `p2` is told `keep`, `doubtful`, as it is when the mark is spelled `3C-22-FB-10-4E-01`. NOTES.md says that MAC addresses are compared without punctuation, and rule 10 that a marked clue never helps a newcomer to resume.
- What it did: the mark was accepted, and `p2` was told `resume` `p1`, with no case. `GET /sightings` finds nobody under either spelling.

**2. A machine with its own serial number and disk isn't always resumed on another dock.** There are two ways to see it.
- After a late check-in: `a` enrolls with `S` / `D` / `n1`, and sends the counter 2. `b` enrolls with `S` / `D2` / `n1`, and resumes `a`. The counter 1 of `a` arrives with `S` / `D` / `n1`, and is `late`. The case about `b` is settled as `same`. Then `c` enrolls with `S` / `D2` / `n2`. Without the late check-in, `c` resumes `a`.
- After an installation that can't read the serial number: `a` enrolls with `S` / `D` / `n1`. `b` enrolls with no serial / `D`, `D2` / `n1`, resumes `a`, and checks in with no serial / `D2` / `n1`. The machine shows `S` / `D2` / `n1`. Then `c` enrolls with `S` / `D2` / `n2`. On the dock `n1`, `c` resumes `a`.
- Right answer: `resume` `a` both times, by rule 6 in NOTES.md. No other machine has reported `S` or `D2`, nothing is marked, and there's no rival.
- What it did: `c` was told `keep`, `doubtful`, and became a second machine. Its case has the one objection `other_address`, which rule 6 says can't stop it, and the score 90 in the first input and 50 in the second. That follows "How it decides" in README.md, so the two pages disagree.

**3. Only ASCII letters are compared without case.** Few real clues have others.
- Input: `a` enrolls with `ÄB1` / `D` / `n`, and sends the counter 1 with `äB1` / `D` / `n`.
- Right answer: `keep`, `unchanged`, since NOTES.md says that clues are compared without case.
- What it did: `replace`, `doubtful`, with a second machine.

### For the owner to decide

Each of these was seen, and could hurt a user. Most are gaps that README.md or NOTES.md names.
- **Old news can change what a machine shows, with no case.** `a` has `S` / `D` / `n1` and the counter 2. `b` enrolls with a new mainboard, `S2` / `D` / `n1`, and is ruled `same`. The late counter 1 of `a` puts the old serial number and hostname back in the inventory, until `b` checks in.
- **A used counter isn't late,** though the ticket makes no exception. With new nonces, the counters 1, 2, 3 and 2 end in `replace`. This is the open question in NOTES.md.
- **A clone passes as late in the original's gaps.** The original sends 2 and 4, and a clone with another address sends 1 and 3. Both are told `keep`. If the original's own 3 then arrives, it's the one that's told `replace`.
- **Each copy in a relay's queue makes a machine of its own.** With the default reinstall time, 20 check-ins in reverse order left 10 machines and 9 cases. Five queued check-ins after a new mainboard, in order, left 6 machines and 5 cases.
- **Separating does nothing once a bench's first PC has checked in.** That check-in opened 5,999 cases for a bench of 6,000. Marking the stick then opened none, so each had to be settled singly.
- **Different machines are merged with no case.** Twenty virtual machines with one serial number and disk id became one, and so did five PCs with one stick and dock.
- **Duplicates get no case.** A laptop with three unsettled copies is `new` when it's reinstalled on another dock. A PC with no serial number is `cloned` when it checks in with a new disk.
- **A ruling of `same` is never questioned again,** even while both installations go on checking in by turns.
- **A check-in can get 413.** After 1,500 reinstalls with the largest reports, the first installation's check-in did. README.md gives that limit only for merges, undos, marking and separating.

## 2027-01-07, of 0bef890

A second look at the same code, where the review above didn't go. Its findings still stand, and aren't repeated. Hardware is written in the same way, and each input starts on empty data, with `REINSTALL_TIME=0s`.

### What was tried

All of it ran against the built server:
- Machines followed on after a ruling or an undo, machines with two serial numbers, and reports that only show a clue later.
- Data from four older builds, back to the first. Machines, merges, cases and histories were the same, and all 600 reports of each were still known as retries.
- A limit on file size, and the memory limit. Writes got 507, and no answered report was lost. A missing, cut or changed data file stopped the start, or got 500 `damaged`.
- Paging through 1,500 cases that were opened by 16 callers, and settling them meanwhile. None was skipped or repeated.
- Technicians' idempotency keys, an agent with a technician's name, odd values of `REINSTALL_TIME`, and README.md's examples.
- Machines of up to 60,000 records. Setting the clock back wasn't tried.

### Bugs, worst first

**1. After a new mainboard is ruled `same`, every later reinstall becomes a duplicate with a case,** if the machine reports its chassis's serial number too.
- Input: `a` enrolls with `C`, `B1` / `D` / `n`. `b` enrolls with `C`, `B2` / `D` / `n`, and its case is settled as the same as `a`. Then `c` enrolls with `C`, `B2` / `D` / `n`.
- Right answer: `resume` `a`, `reinstalled`, as it is when `C` is left out of all three. The hardware is exactly what the inventory and the record `b` show, and a technician has already ruled on the mainboard.
- What it did: `c` was told `keep`, `doubtful`. Its candidate is the record `a`, with the score 120 and the objection `other_serial`. Ruling `same` again doesn't help, since `d` and `e` then got the same. That follows the rule for ties in NOTES.md, but no owner would want it.

**2. Some clues that are all zeros aren't dropped, and different PCs are merged by them with no case.**
- Input: `p1` enrolls with no serial / `D1`, `0x0000000000000000` / `dock`, and `p2` with no serial / `D2`, `0x0000000000000000` / `dock`. The same goes for `eui.0000000000000000` and `{00000000-0000-0000-0000-000000000000}`.
- Right answer: `p2` is told `keep`, `new`, as it is with `0000000000000000`. NOTES.md says that all zeros are dropped, and these are usual ways to write an unset disk id or GUID.
- What it did: `p2` was told `resume` `p1`, `repaired`.

**3. The merge of a very large machine can't be undone, at a size that README.md allows.** Few fleets will have one.
- Input: `z` enrolls with `Z` / `Y` / `x`. For each `i` of 120, 500 virtual machines enroll with `T<i>` / `Q<i>` and addresses of their own, which makes one machine. The first pool is merged by hand into `z`, and each of the others into the first. Then the merge into `z` is undone.
- Right answer: 200. README.md says that any merge can be undone, gives only the limit of 413 at 64 MiB, and has marks work on a machine of 100,000 records.
- What it did: 422 `over_cpu` after a second, and again on a retry, so `z` kept all 60,000 records. `POST /merges` got the same for 60 such pools. The edge is near 20,000 to 30,000 records here: an undo of 30,000 from one pool, with short ids, went through.

**4. A no-break space around a clue isn't dropped.** This one is minor, though a value that's pasted from a web page may have one.
- Input: mark the disk `"stick\u00a0"`. Then `p1` enrolls with no serial / `D1`, `stick` / `dock`, and `p2` with no serial / `D2`, `stick` / `dock`.
- Right answer: `p2` is told `keep`, `new`, as it is after marking `"stick "`. NOTES.md says that clues are compared without surrounding spaces.
- What it did: the mark was accepted, and `p2` was told `resume` `p1`, with no case.

### For the owner to decide

Each of these was seen, and could hurt a user.
- **A resume isn't questioned when its own check-in disproves it.** `a` has `S1` / `D1`, `stick` / `dock`. `b` enrolls with no serial / `D2`, `stick` / `dock`, resumes `a`, and checks in with `S2` / `D2` / `n2`. That's `keep`, `unchanged`. The inventory has one machine, with `S2` and `b`'s hostname, and there's no case.
- **A duplicate whose enrollment was incomplete is never matched again.** `a` has `S` / `D` / `n`. `b` enrolls with only the address `n`, and checks in with `S` / `D` / `n`. Two machines then show exactly the same hardware, with no case, and the next reinstall is `doubtful`.
- **An overlap can question the right resume, and leave the wrong one.** On one stick and dock, `p2` wrongly resumes `p1`, and `q`, which really is `p1`, resumes it too. `p2`'s check-in opens a case only about `q`, with the candidate `p1`. The true ruling is `same`, and then both PCs go on checking in as one machine, with no case.
- **A case can make a busy machine look long gone.** A candidate's `last_seen` is its record's, and in a tie that's the machine's first installation. A technician who's asked whether a newcomer replaced it doesn't see there that a later installation has just checked in.
- **Clones that make the same nonces stay hidden, whatever their hostnames.** Two with the same clues and the hostnames `x` and `y` sent the counters 1 to 3, and both were told `keep` each time. Each of `y`'s reports was taken for a retry.
- **A case stays settled as `same` after its merge is undone.** The settled list then says that two separate machines are one.
- **`GET /machines/:id/records` goes by id,** so with UUIDs the installations are in no useful order. README.md's "newest first" can be read as covering them.
