// A reinstall ends the installation before it. So when a record checks in, each one that resumed
// its machine since it last did so may really be a clone, or else a second system on one computer.
import ./promises
import ./scoring { Candidate }
import ./state { Case, Record, State }

// Opens a case about each resume that this record overlaps, unless it has one.
pub fn question_resumes(edit state: State, id: Text, record: Record, now: Moment) {
  proved require state.records.row(id) == record
  claim every other: Text {
    if (old state.cases).row(other) is none and promises.overlaps(old state, id, other) {
      is_question(state.cases.row(other), id)
    } else {
      state.cases.row(other) == (old state.cases).row(other)
    }
  }

  claim if promises.questions_are_about_resumes(old state) {
    promises.questions_are_about_resumes(state)
  }

  active_since = state.records_active_since(record.machine(id), record.last_check_in)
  for done, other in active_since {
    invariant every one: Text {
      if (old state.cases).row(one) is none
          and promises.overlaps(old state, id, one)
          and active_since[..done].has(one) {
        is_question(state.cases.row(one), id)
      } else {
        state.cases.row(one) == (old state.cases).row(one)
      }
    }

    (merge_id, merge) = state.standing_merge(other) else continue

    // The ids of merges and check-ins sort in the order that they were made.
    is_new_resume = merge.technician is none and merge_id > record.last_check_in
    if is_new_resume and not state.cases.has(other) {
      candidate = Candidate {
        record: merge.into,
        evidence: merge.evidence,
        objections: [:still_active],
      }

      state.cases.insert(other, Case { opened: now, candidates: [candidate], overlaps: id })
    }
  }
}

spec fn is_question(row: Case?, older: Text) -> Bool {
  row is some(case) and case.overlaps == older and case.settled is none
}
