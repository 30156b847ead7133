# Notes

## Open questions about the spec

None.

## Rules that must always hold

1. A clue that many machines share, such as a docking station's address, never causes a merge by
   itself.
2. Each check-in belongs to exactly one machine. None is lost, changed or counted twice.
3. Undoing a merge returns every earlier check-in to its original record.
4. A clone never hides behind the original's identity by reusing its counter.
5. Only a technician can see the inventory, settle a case, undo a merge, or see or use marks.
6. A machine that's reinstalled with its own serial number and disk resumes on any dock, if one of
   its installations has reported both and no disk was replaced, unless it has a close rival, or
   meets an objection other than `other_address`. Its own parts are those that no other machine has
   reported, and that aren't marked.
7. The service never adds to a machine on its own while one of that machine's resumes is in question.
8. A newcomer whose hardware, of two kinds or more, is exactly that of a known record is either
   resumed or given a case when its record is made.
9. A machine shows a hostname, and each kind of clue, whenever one of its records has one. It shows
   nothing that none of them has.
10. While a clue is marked, it never helps a newcomer to resume a machine, in any of the spellings
    that README.md gives.
11. Every standing resume that needs a marked clue to reach 70 has a case, open or settled.
12. Marking and lifting never move a record or a check-in to another machine.
13. Marking and separating each happen wholly or not at all. Separating undoes only resumes that
    have an open case.
14. A late check-in never changes its record's counter, hostname or hardware, nor the hostname or
    hardware that any machine shows.

## Other rules that a user would notice

- "Many" machines is three. The first laptops on a dock can't know that it's shared, so no single
  clue merges at all.
- Check-ins that arrive between a merge and its undoing go with the installation that sent them.
- Agents are trusted to report their hardware honestly, so whoever has an agent's token and a
  machine's clues can pose as that machine.
- A hostname isn't a clue.
- A clue that's only `0x`, `eui.`, `naa.` or braces is dropped too, like an unset id.
- A clue counts against every machine that has ever reported it. Merged records count as one.
- Hardware is different if a serial number was replaced, or if a disk was and no serial number or
  disk remains but those that are marked or that many machines share. Any other replaced disk is a
  repair. Addresses may change freely between an installation's check-ins.
- A check-in is late if its counter is 1 to 10 below its record's highest, no check-in of that
  record has it, and its hardware isn't different. A counter that only a copy sent isn't used up.
- A report without some kind of clue, or a hostname, leaves its record's last known ones in place.
- A new mainboard looks like a clone that called first, and a restored backup like an exact clone.
  Each gets a new record, and a case if it scores 40 or rule 8 calls for one. Different hardware
  whose counter isn't above the record's is certainly a clone, so that record isn't a candidate.
- If a clone's hardware doesn't differ, whichever sends a counter first keeps the identity.
- The agent makes the counter, and its nonce tells a retry from an exact clone.
- A report with the same record, counter, nonce and clues is a retry, however late. It's answered
  with the record's current machine. Agents' idempotency keys are ignored.
- An enrollment is in the history, as a check-in with the counter 0.
- A resume is merged into the record that matched best, so undoing that record's own merge takes
  it along. A tie goes to a record against which the newcomer has no replaced serial number, then to
  the one that's under the fewest merges, then to the one with the first matching clue, and then to
  the lowest id.
- `POST /merges` may also name a merged record as `into`, and undoing that record's merge then takes
  the other along too.
- Merging a record by hand settles its open case as `same`, and undoing its merge as `different`.
  A record only ever has one case.
- A resume that's in question follows its record through merges and undos, so `in_question` applies
  to whichever machine has that record now.
- If several of a case's candidates are now one machine, `same` chooses the first that's listed.
- A case keeps the objections that it was opened with. Settling others doesn't change or close it.
- A mark is for one kind of clue, so marking a disk leaves a serial number with that value alone.
- Only a mark's own cases leave marked clues out of a merge's recorded evidence. One that an older
  installation opens shows the evidence and score that the merge recorded.
- A case that a mark opens belongs to the one that took its resume under 70, though earlier marks
  may have helped. One that a check-in opened may count in several marks' `open_cases`.
- An agent can tell from its answers whether a record's id is in use, and whether the clues that it
  sent match a machine. So it can test a guess at a clue, though it's never shown one.
- A technician's token also works on the agents' routes. One that's in both lists is an agent's.
- Nothing is ever deleted, and there are no quotas.
