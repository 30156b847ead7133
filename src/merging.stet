// Making and undoing merges, and keeping a note of each.
import error
import server/saved_state { Tx }
import ./lineage
import ./rulebook
import ./scoring { Candidate }
import ./state { Case, Merge, Signature, State }

// Merges the machine `from` with the one that has the record `into`, and returns the merge's id.
pub fn merge(edit state: State, edit tx: Tx, from: Text, into: Text) -> Text {
  claim if succeeds {
    lineage.can_attach(old state.records, from, into)
      and lineage.is_attached(state.records, old state.records, from, into)
      and state.merges.row(result) is some(made)
      and made.from == from
      and made.undone is none
  }

  source = error.found(state.records.get(from))
  target = error.found(state.records.get(into))
  if not source.is_machine() {
    fail error.conflict("That record is already part of another machine.", code: "already_merged")
  }

  if target.machine(into) == from {
    fail error.conflict("Those records are already one machine.", code: "same_machine")
  }

  lineage.attach(edit state.records, from, into)
  id = tx.new_id()
  state.merges.insert(id, Merge { from, into, at: tx.now, technician: tx.user_id })
  state.close_case(tx, from, :same)
  id
}

// Merges a record that was just made with the machine that it matched.
pub fn resume(edit state: State, edit tx: Tx, newcomer: Text, chosen: Candidate) {
  // A shared clue never causes a merge, and nor does any one clue by itself.
  proved require scoring.has_two_kinds(chosen.evidence)
  proved require state.records.row(newcomer) is some(record)
    and rulebook.is_sound(state, record.hardware, chosen.record, chosen.evidence)

  // It reaches 70 without any marked clue.
  proved require rulebook.score_left(state.marks, chosen.evidence) >= 70

  // A machine that may really be several doesn't grow until a technician has looked at it.
  proved require not rulebook.is_in_question(state, chosen.record)

  if not state.record(newcomer).is_machine() or state.machine_of(chosen.record) == newcomer {
    panic("a new record is a machine by itself")
  }

  lineage.attach(edit state.records, newcomer, chosen.record)
  made = Merge {
    from: newcomer,
    into: chosen.record,
    at: tx.now,
    technician: none,
    evidence: chosen.evidence,
  }

  state.merges.insert(tx.new_id(), made)
}

pub fn undo(edit state: State, tx: Tx, id: Text) {
  claim succeeds == ((old state.merges).row(id) is some(made) and made.undone is none)
  claim if succeeds and (old state.merges).row(id) is some(made) {
    lineage.is_detached(state.records, old state.records, made.from)
  }

  standing = error.found(state.merges.get(id))
  if standing.undone is not none {
    fail error.conflict("That merge has already been undone.", code: "already_undone")
  }

  lineage.detach(edit state.records, [standing.from])
  note_undo(edit state, tx, id, standing)
}

// Undoes the standing merge of each of these records.
pub fn undo_all(edit state: State, tx: Tx, records: [Text]) {
  claim lineage.are_detached(state.records, old state.records, records)
  claim have_been_undone(old state, state, tx, records)

  lineage.detach(edit state.records, records)
  for done, record in records {
    invariant have_been_undone(old state, state, tx, records[..done])

    (id, made) = state.standing_merge(record) else panic("each of the records is merged")
    note_undo(edit state, tx, id, made)
  }
}

// Whether just these records' standing merges were undone, and just their open cases were settled
// as `different`, in the caller's name.
pub spec fn have_been_undone(before: State, after: State, tx: Tx, records: [Text]) -> Bool {
  (every id: Text {
    if before.merges.row(id) is some(was) and was.undone is none and records.has(was.from) {
      after.merges.row(id) is some(now)
        and now.undone?.technician == tx.user_id
        and Merge { ..now, undone: none } == was
    } else {
      after.merges.row(id) == before.merges.row(id)
    }
  })
    and every id: Text {
      if before.cases.row(id) is some(was) and was.settled is none and records.has(id) {
        after.cases.row(id) is some(now)
          and now.settled is some(ruling)
          and ruling.outcome == :different
          and ruling.technician == tx.user_id
          and Case { ..now, settled: none } == was
      } else {
        after.cases.row(id) == before.cases.row(id)
      }
    }
}

fn note_undo(edit state: State, tx: Tx, id: Text, made: Merge) {
  state.merges.put(id, Merge { ..made, undone: Signature { at: tx.now, technician: tx.user_id } })
  state.close_case(tx, made.from, :different)
}
