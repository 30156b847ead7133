// The table of sightings says which records have ever reported a clue, so that matching needn't
// read every check-in. `State.rules` proves that the two always agree.
import ./clues { Clue, Hardware, Kind, has_clue }
import ./state { State }

// Whether one of the record's check-ins has this clue.
pub spec fn has_reported(state: State, record: Text, kind: Kind, value: Text) -> Bool {
  any id: Text {
    state.check_ins.row((record, id)) is some(check_in) and has_clue(check_in.hardware, kind, value)
  }
}

pub spec fn is_sighted(state: State, record: Text, kind: Kind, value: Text) -> Bool {
  state.sightings.row((kind.name, value, record)) is not none
}

// No clue that was reported is missing from the table, and no other is in it.
pub spec fn match_check_ins(state: State) -> Bool {
  every record: Text {
    every kind: Kind {
      every value: Text {
        is_sighted(state, record, kind, value) == has_reported(state, record, kind, value)
      }
    }
  }
}

pub proof fn new_state_has_no_sightings() { claim match_check_ins(State {}) }

// Returns the records that have ever reported this clue.
pub fn reporters(state: State, kind: Kind, value: Text) -> List<Text> {
  claim every id: Text {
    if is_sighted(state, id, kind, value) { result.has(id) }
  }

  state.sightings.all().under((kind.name, value)).keys().map(((_, _, record)) => record)
}

// Notes each clue that the record hasn't reported before.
pub fn note(edit state: State, record: Text, hardware: Hardware, now: Moment) {
  claim every id: Text {
    every kind: Kind {
      every value: Text {
        is_sighted(state, id, kind, value)
          == (is_sighted(old state, id, kind, value)
            or (id == record and has_clue(hardware, kind, value)))
      }
    }
  }

  reported = hardware.clues()
  for done, clue in reported {
    invariant every id: Text {
      every kind: Kind {
        every value: Text {
          is_sighted(state, id, kind, value)
            == (is_sighted(old state, id, kind, value)
              or (id == record and reported[..done].has(Clue { kind, value })))
        }
      }
    }

    key = (clue.kind.name, clue.value, record)
    if not state.sightings.has(key) { state.sightings.insert(key, now) }
  }
}
