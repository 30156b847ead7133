// What `State.rules` proves of every change, beyond the rules that it also checks. These speak of
// rows that a change doesn't touch, so none of them runs.
import ./rulebook { is_same_machine }
import ./state { State }

// Each case and each merge is about a record that exists.
pub spec fn rows_have_records(state: State) -> Bool {
  (every id: Text {
    if state.cases.row(id) is not none { state.records.row(id) is not none }
  })
    and every id: Text {
      if state.merges.row(id) is some(merge) { state.records.row(merge.from) is not none }
    }
}

// A case about a record that the service resumed has the mark that puts its machine in question.
pub spec fn questions_are_marked(state: State) -> Bool {
  every id: Text {
    if state.merges.row(id) is some(merge)
        and merge.technician is none
        and state.cases.row(merge.from) is some(case) {
      case.overlaps is not none
    }
  }
}

pub spec fn is_valid(state: State) -> Bool {
  rows_have_records(state) and questions_are_marked(state)
}

pub proof fn new_state_is_valid() { claim is_valid(State {}) }

// Whether the service has resumed `newer` into the machine of `older` since that last checked in.
// Ids sort in the order that they were made.
pub spec fn overlaps(state: State, older: Text, newer: Text) -> Bool {
  is_same_machine(state, older, newer)
    and state.records.row(older) is some(quiet)
    and state.records.row(newer) is some(active)
    and active.last_check_in > quiet.last_check_in
    and any id: Text {
      state.merges.row(id) is some(merge)
        and merge.from == newer
        and merge.technician is none
        and merge.undone is none
        and id > quiet.last_check_in
    }
}

// When a record checks in, each resume that it overlaps is in question, unless a technician had
// already ruled on it.
pub spec fn overlaps_are_questioned(before: State, after: State) -> Bool {
  every older: Text {
    every check_in: Text {
      every newer: Text {
        if before.check_ins.row((older, check_in)) is none
            and after.check_ins.row((older, check_in)) is not none
            and overlaps(before, older, newer) {
          after.cases.row(newer) is some(case)
            and case.overlaps is not none
            and (case.settled is none or before.cases.row(newer) == case)
        }
      }
    }
  }
}
