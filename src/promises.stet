// What `State.rules` proves of every change, beyond the rules that it also checks. These speak of
// rows that a change doesn't touch, so none of them runs.
import ./clues { Kind, has_clue }
import ./lineage
import ./rulebook { is_same_machine }
import ./scoring
import ./sightings { has_reported }
import ./state { Detail, Merge, Records, State }

// ## Valid states

// Each case, merge and check-in is about a record that exists.
pub spec fn rows_have_records(state: State) -> Bool {
  (every id: Text {
    if state.cases.row(id) is not none { state.records.row(id) is not none }
  })
    and every id: Text {
      if state.merges.row(id) is some(merge) { state.records.row(merge.from) is not none }
    }
    and every record: Text {
      every id: Text {
        if state.check_ins.row((record, id)) is not none { state.records.row(record) is not none }
      }
    }
}

// A case about a record that the service resumed is one that puts its machine in question.
pub spec fn resumes_have_only_questions(state: State) -> Bool {
  every id: Text {
    if state.merges.row(id) is some(merge)
        and merge.technician is none
        and state.cases.row(merge.from) is some(case) {
      rulebook.is_about_a_resume(case)
    }
  }
}

pub spec fn is_merged_by_hand(state: State, record: Text) -> Bool {
  any id: Text {
    state.merges.row(id) is some(merge)
      and merge.from == record
      and merge.technician is not none
      and merge.undone is none
  }
}

// A record that's merged by hand has no open case about a resume.
pub spec fn questions_are_about_resumes(state: State) -> Bool {
  every id: Text {
    if is_merged_by_hand(state, id) { not rulebook.is_questioned(state, id) }
  }
}

// The evidence for a resume is all among the clues that the resumed record has reported.
pub spec fn evidence_is_sighted(state: State) -> Bool {
  every id: Text {
    if state.merges.row(id) is some(merge) and merge.technician is none {
      every clue in merge.evidence {
        sightings.is_sighted(state, merge.from, clue.kind, clue.value)
      }
    }
  }
}

// Every standing resume that needs a marked clue to reach 70 has a case, open or settled.
pub spec fn weakened_resumes_have_cases(state: State) -> Bool {
  every id: Text {
    if state.merges.row(id) is some(merge) and rulebook.is_weakened(state.marks, merge) {
      state.cases.row(merge.from) is not none
    }
  }
}

// A record never has two check-ins with one counter, and only a late one is below an earlier one.
pub spec fn counters_are_in_order(state: State) -> Bool {
  every record: Text {
    every earlier: Text {
      every later: Text {
        if earlier < later
            and state.check_ins.row((record, earlier)) is some(first)
            and state.check_ins.row((record, later)) is some(second) {
          first.counter < second.counter
            or (first.counter > second.counter and second.finding == :late)
        }
      }
    }
  }
}

// No check-in has a higher counter than its record, or came after the one that that names as last.
pub spec fn records_are_up_to_date(state: State) -> Bool {
  every record: Text {
    every id: Text {
      if state.check_ins.row((record, id)) is some(check_in)
          and state.records.row(record) is some(known) {
        check_in.counter <= known.counter and id <= known.last_check_in
      }
    }
  }
}

// Whether this check-in of the record was on time, and any that came after it were late.
pub spec fn is_last_on_time(state: State, record: Text, id: Text) -> Bool {
  state.check_ins.row((record, id)) is some(last) and last.finding != :late and every other: Text {
    if state.check_ins.row((record, other)) is some(check_in) and check_in.finding != :late {
      other <= id
    }
  }
}

pub spec fn records_know_their_last_on_time(state: State) -> Bool {
  every id: Text {
    if state.records.row(id) is some(record) {
      is_last_on_time(state, id, rulebook.last_on_time(record))
    }
  }
}

pub spec fn is_valid(state: State) -> Bool {
  lineage.is_forest(state.records)
    and sightings.match_check_ins(state)
    and rows_have_records(state)
    and resumes_have_only_questions(state)
    and questions_are_about_resumes(state)
    and evidence_is_sighted(state)
    and weakened_resumes_have_cases(state)
    and counters_are_in_order(state)
    and records_are_up_to_date(state)
    and records_know_their_last_on_time(state)
}

pub proof fn new_state_is_valid() { claim is_valid(State {}) }

// ## Resumes

// Whether this clue is in the check-ins of three different machines.
pub spec fn is_widely_reported(state: State, kind: Kind, value: Text) -> Bool {
  any a: Text {
    any b: Text {
      any c: Text {
        has_reported(state, a, kind, value)
          and has_reported(state, b, kind, value)
          and has_reported(state, c, kind, value)
          and not is_same_machine(state, a, b)
          and not is_same_machine(state, a, c)
          and not is_same_machine(state, b, c)
      }
    }
  }
}

// Whether `merge` is of a new record, on the strength of two kinds of clue that aren't shared or
// marked, and into a machine that isn't in question, and that the record wasn't copied from.
pub spec fn is_safe_resume(before: State, after: State, merge: Merge) -> Bool {
  before.records.row(merge.from) is none
    and after.records.row(merge.from) is some(newcomer)
    and scoring.has_two_kinds(merge.evidence)
    and (every clue in merge.evidence {
      has_clue(newcomer.hardware, clue.kind, clue.value)
        and has_reported(before, merge.into, clue.kind, clue.value)
        and not is_widely_reported(before, clue.kind, clue.value)
        and not rulebook.is_marked(before.marks, clue.kind, clue.value)
    })
    and rulebook.score_left(before.marks, merge.evidence) >= 70
    and not rulebook.is_in_question(before, merge.into)
    and not (newcomer.copied_from is some(original)
      and is_same_machine(before, original, merge.into))
}

pub spec fn resumes_are_safe(before: State, after: State) -> Bool {
  every id: Text {
    if before.merges.row(id) is none
        and after.merges.row(id) is some(merge)
        and merge.technician is none {
      is_safe_resume(before, after, merge)
    }
  }
}

// Matching reads the sightings once the newcomer has a record, and that comes to the same.
pub proof fn sightings_speak_for_check_ins(before: State, now: State, newcomer: Text) {
  require is_valid(before), identical(now.sightings, before.sightings)
  require before.records.row(newcomer) is none
  require every id: Text {
    id == newcomer or now.records.row(id) == before.records.row(id)
  }

  claim every kind: Kind {
    every value: Text {
      if is_widely_reported(before, kind, value) { rulebook.is_shared(now, kind, value) }
    }
  }

  claim every record: Text {
    every kind: Kind {
      every value: Text {
        if sightings.is_sighted(now, record, kind, value) {
          has_reported(before, record, kind, value) and record != newcomer
        }
      }
    }
  }
}

// ## Duplicates

// A new record with exactly a known one's hardware is either resumed or given a case.
pub spec fn duplicates_are_noticed(before: State, after: State) -> Bool {
  every id: Text {
    every twin: Text {
      if before.records.row(id) is none
          and after.records.row(id) is some(newcomer)
          and rulebook.has_two_kinds_of_clue(newcomer.hardware)
          and before.records.row(twin) is some(known)
          and known.hardware == newcomer.hardware {
        lineage.owner(after.records, id) != id
          or (after.cases.row(id) is some(case) and case.settled is none)
      }
    }
  }
}

// ## Late check-ins

pub spec fn show_the_same(before: Records, after: Records) -> Bool {
  every machine: Text {
    every detail: Detail {
      every shown: List<Text> {
        rulebook.shows(after, machine, detail, shown)
          == rulebook.shows(before, machine, detail, shown)
      }
    }
  }
}

// What a machine shows doesn't depend on when its records were last heard from.
pub proof fn hearing_again_shows_the_same(before: Records, after: Records, id: Text) {
  require after.differs_only_at(before, id)
  require before.row(id) is some(was)
    and after.row(id) is some(now)
    and now.hostname == was.hostname
    and now.hardware == was.hardware
    and now.ancestors == was.ancestors
    and rulebook.last_on_time(now) == rulebook.last_on_time(was)
  claim show_the_same(before, after)
}

// A late check-in never changes the hostname or hardware that any machine shows.
pub spec fn late_check_ins_are_not_shown(before: State, after: State) -> Bool {
  every record: Text {
    every id: Text {
      if before.check_ins.row((record, id)) is none
          and after.check_ins.row((record, id))?.finding == :late {
        show_the_same(before.records, after.records)
      }
    }
  }
}

// ## Questions about resumes

// Whether the service has resumed `newer` into the machine of `older` since that last checked in.
// Ids sort in the order that they were made.
pub spec fn overlaps(state: State, older: Text, newer: Text) -> Bool {
  is_same_machine(state, older, newer)
    and state.records.row(older) is some(quiet)
    and state.records.row(newer) is some(active)
    and active.last_check_in > quiet.last_check_in
    and any id: Text {
      state.merges.row(id) is some(merge)
        and merge.from == newer
        and merge.technician is none
        and merge.undone is none
        and id > quiet.last_check_in
    }
}

// When a record checks in, each resume that it overlaps is in question, unless a technician had
// already ruled on it.
pub spec fn overlaps_are_questioned(before: State, after: State) -> Bool {
  every older: Text {
    every check_in: Text {
      every newer: Text {
        if before.check_ins.row((older, check_in)) is none
            and after.check_ins.row((older, check_in)) is not none
            and overlaps(before, older, newer) {
          after.cases.row(newer) is some(case)
            and rulebook.is_about_a_resume(case)
            and (case.settled is none or before.cases.row(newer) == case)
        }
      }
    }
  }
}
