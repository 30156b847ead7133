// How README.md says that a newcomer is matched, in words that claims can use. None of this runs,
// and it calls none of the code that it judges.
import ./clues { Hardware, Kind, has_clue }
import ./lineage { owner }
import ./matching { Newcomer }
import ./scoring { Candidate, Evidence, Objection }
import ./sightings { is_sighted }
import ./state { Record, Records, State }

// ## Clues

// Whether two different machines have reported this clue.
pub spec fn is_contested(state: State, kind: Kind, value: Text) -> Bool {
  any a: Text {
    any b: Text {
      is_sighted(state, a, kind, value)
        and is_sighted(state, b, kind, value)
        and owner(state.records, a) != owner(state.records, b)
    }
  }
}

// Whether three different machines have reported this clue.
pub spec fn is_shared(state: State, kind: Kind, value: Text) -> Bool {
  any a: Text {
    any b: Text {
      any c: Text {
        is_sighted(state, a, kind, value)
          and is_sighted(state, b, kind, value)
          and is_sighted(state, c, kind, value)
          and owner(state.records, a) != owner(state.records, b)
          and owner(state.records, a) != owner(state.records, c)
          and owner(state.records, b) != owner(state.records, c)
      }
    }
  }
}

// Whether the hardware and the record both have this clue, and it isn't shared.
pub spec fn counts(
  state: State,
  hardware: Hardware,
  record: Text,
  kind: Kind,
  value: Text,
) -> Bool {
  has_clue(hardware, kind, value)
    and is_sighted(state, record, kind, value)
    and not is_shared(state, kind, value)
}

pub spec fn is_sound(state: State, hardware: Hardware, record: Text, evidence: [Evidence]) -> Bool {
  every clue in evidence { counts(state, hardware, record, clue.kind, clue.value) }
}

pub spec fn has_right_count(state: State, clue: Evidence) -> Bool {
  clue.machines == if is_contested(state, clue.kind, clue.value) { 2 } else { 1 }
}

pub spec fn mentions(evidence: [Evidence], kind: Kind, value: Text) -> Bool {
  any clue in evidence { clue.kind == kind and clue.value == value }
}

// Whether this is every clue that counts, and no other.
pub spec fn is_exact(state: State, hardware: Hardware, record: Text, evidence: [Evidence]) -> Bool {
  is_sound(state, hardware, record, evidence)
    and (every clue in evidence { has_right_count(state, clue) })
    and every kind: Kind {
      every value: Text {
        if counts(state, hardware, record, kind, value) { mentions(evidence, kind, value) }
      }
    }
}

// Whether one clue has gone and another has come.
pub spec fn is_replaced(known: [Text], reported: [Text]) -> Bool {
  (any gone in known { not reported.has(gone) }) and (any come in reported { not known.has(come) })
}

// ## Scores

// Whether the hardware has a clue of this kind that the record has reported, and no other machine.
pub spec fn has_own_clue(state: State, hardware: Hardware, record: Text, kind: Kind) -> Bool {
  any value: Text {
    counts(state, hardware, record, kind, value) and not is_contested(state, kind, value)
  }
}

pub spec fn points(state: State, hardware: Hardware, record: Text, kind: Kind) -> Int {
  claim 0 <= result <= 50

  full = match kind {
    :serial => 50
    :disk => 40
    :address => 30
  }

  if has_own_clue(state, hardware, record, kind) { return full }
  if any value: Text { counts(state, hardware, record, kind, value) } { full / 2 } else { 0 }
}

pub spec fn score(state: State, hardware: Hardware, record: Text) -> Int {
  opaque

  claim result >= 0

  points(state, hardware, record, :serial)
    + points(state, hardware, record, :disk)
    + points(state, hardware, record, :address)
}

pub proof fn exact_evidence_gives_the_score(
  state: State,
  hardware: Hardware,
  candidate: Candidate,
) {
  require is_exact(state, hardware, candidate.record, candidate.evidence)
  claim candidate.score() == score(state, hardware, candidate.record)
}

// A certain clone can't be the record that it was copied from.
pub spec fn is_eligible(newcomer: Newcomer, record: Text) -> Bool {
  not (newcomer.is_clone and newcomer.copied_from == record)
}

// ## Objections

// Whether `latest` is a record of this machine, and no other has checked in after it.
pub spec fn is_latest(records: Records, machine: Text?, latest: Record) -> Bool {
  (any id: Text { records.row(id) == latest and owner(records, id) == machine })
    and every id: Text {
      if records.row(id) is some(other) and owner(records, id) == machine {
        other.last_check_in <= latest.last_check_in
      }
    }
}

// Whether a record of the same machine as `record` has an open case about its resume.
pub spec fn is_in_question(state: State, record: Text) -> Bool {
  any id: Text {
    owner(state.records, id) == owner(state.records, record)
      and state.cases.row(id) is some(case)
      and case.overlaps is not none
      and case.settled is none
  }
}

pub spec fn has_rare_clue(evidence: [Evidence], kind: Kind) -> Bool {
  any clue in evidence { clue.kind == kind and clue.machines < 3 }
}

// `latest` is the record that the inventory shows for the candidate's machine.
pub spec fn applies(
  objection: Objection,
  state: State,
  newcomer: Newcomer,
  candidate: Candidate,
  latest: Record,
) -> Bool {
  (shown, sent) = (latest.hardware, newcomer.hardware)
  match objection {
    :other_serial => is_replaced(shown.serials, sent.serials)
      or (state.records.row(candidate.record) is some(matched)
        and is_replaced(matched.hardware.serials, sent.serials))
    :still_active => latest.last_seen > newcomer.quiet_since
    :copied => newcomer.copied_from is some(original)
      and owner(state.records, original) == owner(state.records, candidate.record)
    :other_address => is_replaced(shown.addresses, sent.addresses)
      and not (has_rare_clue(candidate.evidence, :serial)
        and has_rare_clue(candidate.evidence, :disk)
        and not is_replaced(shown.disks, sent.disks))
    :in_question => is_in_question(state, candidate.record)
  }
}

// Whether the candidate lists each objection that applies to it, and no other.
pub spec fn has_right_objections(state: State, newcomer: Newcomer, candidate: Candidate) -> Bool {
  any latest: Record {
    is_latest(state.records, owner(state.records, candidate.record), latest)
      and every objection: Objection {
        candidate.objections.has(objection)
          == applies(objection, state, newcomer, candidate, latest)
      }
  }
}
