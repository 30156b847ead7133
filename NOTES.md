# Notes

## Open questions about the spec

None.

## Rules that must always hold

1. A clue that many machines share, such as a docking station's address, never causes a merge by
   itself.
2. Each check-in belongs to exactly one machine. None is lost, changed or counted twice.
3. Undoing a merge returns every earlier check-in to its original record.
4. A clone never hides behind the original's identity by reusing its counter.
5. Only a technician can see the inventory, settle a case, undo a merge, or see or use marks.
6. A machine that's reinstalled with its own serial number and disk resumes on any dock, if one of
   its installations has reported both and no disk was replaced, unless it has a close rival, or
   meets an objection other than `other_address`. Its own parts are those that no other machine has
   reported, and that aren't marked.
7. The service never adds to a machine on its own while one of that machine's resumes is in question.
8. A newcomer whose hardware, of two kinds or more, is exactly that of a known record is either
   resumed or given a case when its record is made.
9. A machine shows a hostname, and each kind of clue, whenever one of its records has one. It shows
   nothing that none of them has.
10. While a clue is marked, it never helps a newcomer to resume a machine, in any of the spellings
    that README.md gives.
11. Every standing resume that needs a marked clue to reach 70 has a case, open or settled.
12. Marking and lifting never move a record or a check-in to another machine.
13. Marking and separating each happen wholly or not at all. Separating undoes only resumes that
    have an open case.
14. A late check-in never changes its record's counter, hostname or hardware, nor the hostname or
    hardware that any machine shows.

## Other rules that a user would notice

- Agents are trusted to report their hardware honestly, so whoever has an agent's token and a
  machine's clues can pose as that machine. Its answers also tell it whether a record's id is in
  use, and whether a guess at a clue is right, though it's never shown one.
- A technician's token also works on the agents' routes. One that's in both lists is an agent's.
- A clue that's only `0x`, `eui.`, `naa.` or braces is dropped, like an unset id.
- A report with the same record, counter, nonce and clues is a retry, however late, so only its
  nonce tells it from an exact clone's. It's answered with the record's current machine. Agents'
  idempotency keys are ignored.
- If a clone's hardware doesn't differ, whichever sends a counter first keeps the identity, and a
  restored backup looks like such a clone. A counter that only a copy sent isn't used up.
- An enrollment is in the history, as a check-in with the counter 0.
- A tie between a machine's records that README.md leaves open goes to the one that's under the
  fewest merges, then to the one with the first matching clue, and then to the lowest id.
- A merge goes into one record: a resume's candidate, the `into` of `POST /merges`, which may itself
  be merged, or for `same`, the first candidate that's listed in that machine. Undoing that record's
  own merge takes the other along, with any open case about its resume.
- Check-ins that arrive between a merge and its undoing go with the installation that sent them.
- A record only ever has one case. Merging it by hand settles that as `same`, and undoing its merge
  as `different`, if it's open.
- A mark is for one kind of clue, so marking a disk leaves a serial number with that value alone.
- A case that a mark opens belongs to the one that took its resume under 70, though earlier marks
  may have helped. One that a check-in opened may be adopted by several.
- Nothing is ever deleted, and there are no quotas.
