# Reviews

## 2027-01-07, of 9c8e39d

Hardware is written as serials / disks / addresses. Each input starts on empty data, with `REINSTALL_TIME=0s`.

### What was tried

All of it ran against the built server:
- The edges of lateness and of counters, and late check-ins with repairs, resumes and rulings.
- Odd clues, long ids and cursors, malformed bodies, and strangers and agents on technicians' routes.
- Shuffled check-ins, retries and clones from 16 callers at once. Random reports, merges, undos, rulings and marks from six, with 18 kills. No answered check-in was lost, moved or counted twice, and nothing panicked.
- The previous build's data, a linked data folder, and a second server on one folder. A journal that's cut in half opens with what's left, and the log only mentions the torn line.
- Pages of 200 of the largest reports, a bench of 6,000 PCs, a fleet of 40,000, and 1,500 reinstalls with the largest reports.

### Bugs, worst first

**1. A MAC address with other punctuation is another clue, so marking it silently does nothing.**
- Input: mark the `address` `3c22fb-104e01`, as some switches print it, or `3c22-fb10-4e01`. Then `p1` enrolls with no serial / `D1`, `stick` / `3c:22:fb:10:4e:01`, and `p2` with no serial / `D2`, `stick` / the same address.
- Right answer: `p2` is told `keep`, `doubtful`, as it is when the mark is spelled `3C-22-FB-10-4E-01`. NOTES.md says that MAC addresses are compared without punctuation, and rule 10 that a marked clue never helps a newcomer to resume.
- What it did: the mark was accepted, and `p2` was told `resume` `p1`, with no case. `GET /sightings` finds nobody under either spelling.

**2. A machine with its own serial number and disk isn't always resumed on another dock.** There are two ways to see it.
- After a late check-in: `a` enrolls with `S` / `D` / `n1`, and sends the counter 2. `b` enrolls with `S` / `D2` / `n1`, and resumes `a`. The counter 1 of `a` arrives with `S` / `D` / `n1`, and is `late`. The case about `b` is settled as `same`. Then `c` enrolls with `S` / `D2` / `n2`. Without the late check-in, `c` resumes `a`.
- After an installation that can't read the serial number: `a` enrolls with `S` / `D` / `n1`. `b` enrolls with no serial / `D`, `D2` / `n1`, resumes `a`, and checks in with no serial / `D2` / `n1`. The machine shows `S` / `D2` / `n1`. Then `c` enrolls with `S` / `D2` / `n2`. On the dock `n1`, `c` resumes `a`.
- Right answer: `resume` `a` both times, by rule 6 in NOTES.md. No other machine has reported `S` or `D2`, nothing is marked, and there's no rival.
- What it did: `c` was told `keep`, `doubtful`, and became a second machine. Its case has the one objection `other_address`, which rule 6 says can't stop it, and the score 90 in the first input and 50 in the second. That follows "How it decides" in README.md, so the two pages disagree.

**3. Only ASCII letters are compared without case.** Few real clues have others.
- Input: `a` enrolls with `ÄB1` / `D` / `n`, and sends the counter 1 with `äB1` / `D` / `n`.
- Right answer: `keep`, `unchanged`, since NOTES.md says that clues are compared without case.
- What it did: `replace`, `doubtful`, with a second machine.

### For the owner to decide

Each of these was seen, and could hurt a user. Most are gaps that README.md or NOTES.md names.
- **Old news can change what a machine shows, with no case.** `a` has `S` / `D` / `n1` and the counter 2. `b` enrolls with a new mainboard, `S2` / `D` / `n1`, and is ruled `same`. The late counter 1 of `a` puts the old serial number and hostname back in the inventory, until `b` checks in.
- **A used counter isn't late,** though the ticket makes no exception. With new nonces, the counters 1, 2, 3 and 2 end in `replace`. This is the open question in NOTES.md.
- **A clone passes as late in the original's gaps.** The original sends 2 and 4, and a clone with another address sends 1 and 3. Both are told `keep`. If the original's own 3 then arrives, it's the one that's told `replace`.
- **Each copy in a relay's queue makes a machine of its own.** With the default reinstall time, 20 check-ins in reverse order left 10 machines and 9 cases. Five queued check-ins after a new mainboard, in order, left 6 machines and 5 cases.
- **Separating does nothing once a bench's first PC has checked in.** That check-in opened 5,999 cases for a bench of 6,000. Marking the stick then opened none, so each had to be settled singly.
- **Different machines are merged with no case.** Twenty virtual machines with one serial number and disk id became one, and so did five PCs with one stick and dock.
- **Duplicates get no case.** A laptop with three unsettled copies is `new` when it's reinstalled on another dock. A PC with no serial number is `cloned` when it checks in with a new disk.
- **A ruling of `same` is never questioned again,** even while both installations go on checking in by turns.
- **A check-in can get 413.** After 1,500 reinstalls with the largest reports, the first installation's check-in did. README.md gives that limit only for merges, undos, marking and separating.
