// README.md's rules about clues, counters, matching, what a machine shows, marks and rulings, in
// words that claims can use. None of this runs, and it calls none of the code that it judges.
import ./clues { Hardware, Kind, has_clue }
import ./intake { Report }
import ./lineage { owner }
import ./matching { Newcomer }
import ./scoring { Candidate, Decision, Evidence, Objection }
import ./sightings { is_sighted }
import ./state { Case, Detail, Marks, Merge, Record, Records, State }

pub spec fn is_same_machine(state: State, a: Text, b: Text) -> Bool {
  owner(state.records, a) == owner(state.records, b)
}

// ## Clues

// Whether two different machines have reported this clue.
pub spec fn is_contested(state: State, kind: Kind, value: Text) -> Bool {
  any a: Text {
    any b: Text {
      is_sighted(state, a, kind, value)
        and is_sighted(state, b, kind, value)
        and not is_same_machine(state, a, b)
    }
  }
}

// Whether this clue has a mark that hasn't been lifted.
pub spec fn is_marked(marks: Marks, kind: Kind, value: Text) -> Bool {
  any id: Text {
    marks.row(id) is some(mark)
      and mark.kind == kind
      and mark.value == value
      and mark.lifted is none
  }
}

// Whether this clue is marked, or three different machines have reported it.
pub spec fn is_shared(state: State, kind: Kind, value: Text) -> Bool {
  is_marked(state.marks, kind, value) or any a: Text {
    any b: Text {
      any c: Text {
        is_sighted(state, a, kind, value)
          and is_sighted(state, b, kind, value)
          and is_sighted(state, c, kind, value)
          and not is_same_machine(state, a, b)
          and not is_same_machine(state, a, c)
          and not is_same_machine(state, b, c)
      }
    }
  }
}

// Whether the hardware and the record both have this clue, and it isn't shared.
pub spec fn counts(
  state: State,
  hardware: Hardware,
  record: Text,
  kind: Kind,
  value: Text,
) -> Bool {
  has_clue(hardware, kind, value)
    and is_sighted(state, record, kind, value)
    and not is_shared(state, kind, value)
}

pub spec fn is_sound(state: State, hardware: Hardware, record: Text, evidence: [Evidence]) -> Bool {
  every clue in evidence { counts(state, hardware, record, clue.kind, clue.value) }
}

pub spec fn has_right_count(state: State, clue: Evidence) -> Bool {
  clue.machines == if is_contested(state, clue.kind, clue.value) { 2 } else { 1 }
}

pub spec fn mentions(evidence: [Evidence], kind: Kind, value: Text) -> Bool {
  any clue in evidence { clue.kind == kind and clue.value == value }
}

// Whether this is every clue that counts, and no other.
pub spec fn is_exact(state: State, hardware: Hardware, record: Text, evidence: [Evidence]) -> Bool {
  is_sound(state, hardware, record, evidence)
    and (every clue in evidence { has_right_count(state, clue) })
    and every kind: Kind {
      every value: Text {
        if counts(state, hardware, record, kind, value) { mentions(evidence, kind, value) }
      }
    }
}

// Whether one clue has gone and another has come.
pub spec fn is_replaced(known: [Text], reported: [Text]) -> Bool {
  (any gone in known { not reported.has(gone) }) and (any come in reported { not known.has(come) })
}

// Whether both lists have a clue that isn't shared.
pub spec fn has_rare_in_common(state: State, kind: Kind, known: [Text], reported: [Text]) -> Bool {
  any value in known { reported.has(value) and not is_shared(state, kind, value) }
}

// Whether a serial number was replaced, or else a disk was and any serial numbers and disks that
// remain are shared.
pub spec fn is_different(state: State, known: Hardware, reported: Hardware) -> Bool {
  is_replaced(known.serials, reported.serials)
    or (is_replaced(known.disks, reported.disks)
      and not has_rare_in_common(state, :disk, known.disks, reported.disks)
      and not has_rare_in_common(state, :serial, known.serials, reported.serials))
}

pub spec fn has_two_kinds_of_clue(hardware: Hardware) -> Bool {
  (hardware.serials.size > 0 and hardware.disks.size > 0)
    or (hardware.serials.size > 0 and hardware.addresses.size > 0)
    or (hardware.disks.size > 0 and hardware.addresses.size > 0)
}

// ## Counters

// Whether one of the record's check-ins has this counter.
pub spec fn is_used(state: State, record: Text, counter: Int) -> Bool {
  any id: Text {
    state.check_ins.row((record, id)) is some(check_in) and check_in.counter == counter
  }
}

// Whether it's a check-in whose counter is 1 to 10 behind, and hasn't been used.
pub spec fn has_late_counter(state: State, report: Report, named: Record) -> Bool {
  report.counter != 0
    and 1 <= named.counter - report.counter <= 10
    and not is_used(state, report.record, report.counter)
}

pub spec fn is_late(state: State, report: Report) -> Bool {
  state.records.row(report.record) is some(named)
    and has_late_counter(state, report, named)
    and not is_different(state, named.hardware, report.hardware)
}

// Whether the report names a known record, but is from different hardware, or has an old counter
// and isn't late.
pub spec fn is_copy(state: State, report: Report) -> Bool {
  state.records.row(report.record) is some(named)
    and ((report.counter <= named.counter and not is_late(state, report))
      or is_different(state, named.hardware, report.hardware))
}

// ## Scores

// Whether the hardware has a clue of this kind that the record has reported, and no other machine.
pub spec fn has_own_clue(state: State, hardware: Hardware, record: Text, kind: Kind) -> Bool {
  any value: Text {
    counts(state, hardware, record, kind, value) and not is_contested(state, kind, value)
  }
}

pub spec fn points(state: State, hardware: Hardware, record: Text, kind: Kind) -> Int {
  claim 0 <= result <= 50

  full = match kind {
    :serial => 50
    :disk => 40
    :address => 30
  }

  if has_own_clue(state, hardware, record, kind) { return full }
  if any value: Text { counts(state, hardware, record, kind, value) } { full / 2 } else { 0 }
}

pub spec fn score(state: State, hardware: Hardware, record: Text) -> Int {
  opaque

  claim result >= 0

  points(state, hardware, record, :serial)
    + points(state, hardware, record, :disk)
    + points(state, hardware, record, :address)
}

pub proof fn exact_evidence_gives_the_score(
  state: State,
  hardware: Hardware,
  candidate: Candidate,
) {
  require is_exact(state, hardware, candidate.record, candidate.evidence)
  claim candidate.score() == score(state, hardware, candidate.record)
}

// A certain clone can't be the record that it was copied from.
pub spec fn is_eligible(newcomer: Newcomer, record: Text) -> Bool {
  not (newcomer.is_clone and newcomer.copied_from == record)
}

// ## What a machine shows

// Whether `latest` is a record of this machine, and no other has checked in after it.
pub spec fn is_latest(records: Records, machine: Text?, latest: Record) -> Bool {
  (any id: Text { records.row(id) == latest and owner(records, id) == machine })
    and every id: Text {
      if records.row(id) is some(other) and owner(records, id) == machine {
        other.last_check_in <= latest.last_check_in
      }
    }
}

// An empty hostname isn't one.
spec fn values_of(record: Record, detail: Detail) -> [Text] {
  match detail {
    :hostname => if record.hostname is some(name) and name != "" { [name] } else { [] }
    :serials => record.hardware.serials
    :disks => record.hardware.disks
    :addresses => record.hardware.addresses
  }
}

pub spec fn has_detail(records: Records, machine: Text?, id: Text, detail: Detail) -> Bool {
  records.row(id) is some(record)
    and owner(records, id) == machine
    and values_of(record, detail).size > 0
}

// The record's last check-in that wasn't late. `promises.records_know_their_last_on_time` ties it
// to the history.
pub spec fn last_on_time(record: Record) -> Text {
  opaque

  if record.last_before_late is some(id) { id } else { record.last_check_in }
}

// Whether `shown` is from the machine's record that last checked in on time, of those that have
// this detail. It's empty just if none has.
pub spec fn shows(records: Records, machine: Text?, detail: Detail, shown: [Text]) -> Bool {
  opaque

  if shown.size == 0 {
    return every id: Text { not has_detail(records, machine, id, detail) }
  }

  any source: Text {
    records.row(source) is some(latest)
      and owner(records, source) == machine
      and values_of(latest, detail) == shown
      and every id: Text {
        if has_detail(records, machine, id, detail) and records.row(id) is some(other) {
          last_on_time(other) <= last_on_time(latest)
        }
      }
  }
}

pub spec fn shows_hardware(records: Records, machine: Text?, shown: Hardware) -> Bool {
  shows(records, machine, :serials, shown.serials)
    and shows(records, machine, :disks, shown.disks)
    and shows(records, machine, :addresses, shown.addresses)
}

pub spec fn shows_hostname(records: Records, machine: Text?, shown: Text?) -> Bool {
  shows(records, machine, :hostname, if shown is some(name) { [name] } else { [] })
}

// ## Objections

// Whether an older installation's check-in opened this case, or else a mark did.
pub spec fn is_about_a_resume(case: Case) -> Bool {
  case.overlaps is not none or case.mark is not none
}

// Whether this record has an open case about its resume.
pub spec fn is_questioned(state: State, id: Text) -> Bool {
  state.cases.row(id) is some(case) and is_about_a_resume(case) and case.settled is none
}

// Whether a record of the same machine as `record` has such a case.
pub spec fn is_in_question(state: State, record: Text) -> Bool {
  any id: Text {
    is_same_machine(state, id, record) and is_questioned(state, id)
  }
}

pub spec fn has_rare_clue(evidence: [Evidence], kind: Kind) -> Bool {
  any clue in evidence { clue.kind == kind and clue.machines < 3 }
}

pub spec fn has_other_serial(state: State, record: Text, sent: Hardware) -> Bool {
  state.records.row(record) is some(known) and is_replaced(known.hardware.serials, sent.serials)
}

// `latest` is the last record of the candidate's machine to check in, and `shown` is the hardware
// that the inventory shows for it.
pub spec fn applies(
  objection: Objection,
  state: State,
  newcomer: Newcomer,
  candidate: Candidate,
  latest: Record,
  shown: Hardware,
) -> Bool {
  sent = newcomer.hardware
  match objection {
    :other_serial =>
      is_replaced(shown.serials, sent.serials) or has_other_serial(state, candidate.record, sent)
    :still_active => latest.last_seen > newcomer.quiet_since
    :copied =>
      newcomer.copied_from is some(original) and is_same_machine(state, original, candidate.record)
    :other_address => is_replaced(shown.addresses, sent.addresses)
      and not (has_rare_clue(candidate.evidence, :serial)
        and has_rare_clue(candidate.evidence, :disk)
        and not is_replaced(shown.disks, sent.disks))
    :in_question => is_in_question(state, candidate.record)
  }
}

// Whether the candidate lists each objection that applies to it, and no other.
pub spec fn has_right_objections(state: State, newcomer: Newcomer, candidate: Candidate) -> Bool {
  machine = owner(state.records, candidate.record)
  any latest: Record {
    any shown: Hardware {
      is_latest(state.records, machine, latest)
        and shows_hardware(state.records, machine, shown)
        and every objection: Objection {
          candidate.objections.has(objection)
            == applies(objection, state, newcomer, candidate, latest, shown)
        }
    }
  }
}

// ## The decision

// Whether `record` scores at least as much as `other`. If they tie with any points, the newcomer
// mustn't have a replaced serial number against `record` alone.
pub spec fn matches_as_well(state: State, sent: Hardware, record: Text, other: Text) -> Bool {
  score(state, sent, other) <= score(state, sent, record)
    and if score(state, sent, other) > 0
        and score(state, sent, other) == score(state, sent, record) {
          has_other_serial(state, other, sent) or not has_other_serial(state, record, sent)
        }
}

// Whether this is the record that matches best in its machine, and all that it lists is right.
pub spec fn is_fair(state: State, newcomer: Newcomer, candidate: Candidate) -> Bool {
  sent = newcomer.hardware
  is_eligible(newcomer, candidate.record)
    and is_exact(state, sent, candidate.record, candidate.evidence)
    and has_right_objections(state, newcomer, candidate)
    and every other: Text {
      if is_eligible(newcomer, other) and is_same_machine(state, other, candidate.record) {
        matches_as_well(state, sent, candidate.record, other)
      }
    }
}

// Whether the record leads those of all other machines by 30.
pub spec fn has_clear_lead(state: State, newcomer: Newcomer, record: Text) -> Bool {
  every rival: Text {
    if is_eligible(newcomer, rival) and not is_same_machine(state, rival, record) {
      score(state, newcomer.hardware, rival) <= score(state, newcomer.hardware, record) - 30
    }
  }
}

pub spec fn is_due_to_resume(state: State, newcomer: Newcomer, candidate: Candidate) -> Bool {
  score(state, newcomer.hardware, candidate.record) >= 70
    and has_clear_lead(state, newcomer, candidate.record)
    and candidate.objections.is_empty()
}

// Whether these are the machines that score 40, and none of them is due to be resumed.
pub spec fn are_the_doubts(state: State, newcomer: Newcomer, listed: [Candidate]) -> Bool {
  (every candidate in listed {
    is_fair(state, newcomer, candidate)
      and score(state, newcomer.hardware, candidate.record) >= 40
      and not is_due_to_resume(state, newcomer, candidate)
  })
    and every record: Text {
      if is_eligible(newcomer, record) and score(state, newcomer.hardware, record) >= 40 {
        any candidate in listed { is_same_machine(state, record, candidate.record) }
      }
    }
}

// Whether another record shows exactly the newcomer's hardware, and that has clues of two kinds.
pub spec fn is_twin(state: State, newcomer: Newcomer, record: Text) -> Bool {
  record != newcomer.record
    and has_two_kinds_of_clue(newcomer.hardware)
    and state.records.row(record)?.hardware == newcomer.hardware
}

pub spec fn has_twin(state: State, newcomer: Newcomer) -> Bool {
  any record: Text { is_twin(state, newcomer, record) }
}

// Whether the record has a check-in that none of the other's came before.
pub spec fn is_no_newer(state: State, record: Text, other: Text) -> Bool {
  any first: Text {
    state.check_ins.row((record, first)) is not none and every id: Text {
      if state.check_ins.row((other, id)) is not none { first <= id }
    }
  }
}

// Whether this is the twin that was made first, and all that it lists is right.
pub spec fn is_first_twin(state: State, newcomer: Newcomer, candidate: Candidate) -> Bool {
  is_twin(state, newcomer, candidate.record)
    and is_exact(state, newcomer.hardware, candidate.record, candidate.evidence)
    and has_right_objections(state, newcomer, candidate)
    and every other: Text {
      if is_twin(state, newcomer, other) { is_no_newer(state, candidate.record, other) }
    }
}

pub spec fn is_right(decision: Decision, state: State, newcomer: Newcomer) -> Bool {
  match decision {
    :resume(chosen) =>
      is_fair(state, newcomer, chosen) and is_due_to_resume(state, newcomer, chosen)
    :doubtful(listed) => if are_the_doubts(state, newcomer, []) {
      listed.size == 1 and is_first_twin(state, newcomer, listed[0])
    } else {
      are_the_doubts(state, newcomer, listed)
    }
    :new => are_the_doubts(state, newcomer, []) and not has_twin(state, newcomer)
  }
}

// A machine that's reinstalled with its own serial number and disk is resumed, unless it has a
// close rival or meets an objection. Nothing here limits the addresses, so it holds on any dock.
pub proof fn own_parts_resume_on_any_dock(
  decision: Decision,
  state: State,
  newcomer: Newcomer,
  record: Text,
) {
  require is_right(decision, state, newcomer)
  require is_eligible(newcomer, record), has_clear_lead(state, newcomer, record)
  require has_own_clue(state, newcomer.hardware, record, :serial)
  require has_own_clue(state, newcomer.hardware, record, :disk)
  require every shown: Hardware {
    if shows_hardware(state.records, owner(state.records, record), shown) {
      not is_replaced(shown.disks, newcomer.hardware.disks)
    }
  }

  claim match decision {
    :resume(chosen) => is_same_machine(state, record, chosen.record)
    :doubtful(listed) => any held in listed {
      is_same_machine(state, record, held.record)
        and any objection in held.objections { objection != :other_address }
    }
    :new => false
  }

  // So its machine scores enough to resume, and if it's held back, that's by an objection.
  prove score(state, newcomer.hardware, record) >= 90

  if decision is :doubtful(listed) {
    prove every held in listed {
      if is_same_machine(state, record, held.record) {
        any objection in held.objections { objection != :other_address }
      }
    } by {
      ninety_takes_a_serial_and_a_disk(state, newcomer.hardware, held)
      prove not held.objections.has(:other_address)
      prove held.objections.size > 0 and held.objections[0] != :other_address
    }
  }
}

proof fn ninety_takes_a_serial_and_a_disk(state: State, hardware: Hardware, candidate: Candidate) {
  require is_exact(state, hardware, candidate.record, candidate.evidence)
  require score(state, hardware, candidate.record) >= 90
  claim has_rare_clue(candidate.evidence, :serial) and has_rare_clue(candidate.evidence, :disk)

  prove points(state, hardware, candidate.record, :serial) > 0
  prove points(state, hardware, candidate.record, :disk) > 0
}

// ## Marks

pub spec fn is_left(marks: Marks, clue: Evidence) -> Bool {
  not is_marked(marks, clue.kind, clue.value)
}

spec fn points_left(marks: Marks, evidence: [Evidence], kind: Kind) -> Int {
  claim 0 <= result <= 50

  full = match kind {
    :serial => 50
    :disk => 40
    :address => 30
  }

  if any clue in evidence {
    clue.kind == kind and clue.machines == 1 and is_left(marks, clue)
  } {
    return full
  }

  if any clue in evidence {
    clue.kind == kind and clue.machines < 3 and is_left(marks, clue)
  } {
    full / 2
  } else {
    0
  }
}

// The score of recorded evidence, at the points that it had then, without any marked clue.
pub spec fn score_left(marks: Marks, evidence: [Evidence]) -> Int {
  opaque

  points_left(marks, evidence, :serial)
    + points_left(marks, evidence, :disk)
    + points_left(marks, evidence, :address)
}

// Whether `left` has each clue of `recorded` that isn't marked, and no other.
pub spec fn is_what_is_left(marks: Marks, recorded: [Evidence], left: [Evidence]) -> Bool {
  (every clue in left { recorded.has(clue) and is_left(marks, clue) })
    and every clue in recorded { left.has(clue) or not is_left(marks, clue) }
}

pub proof fn what_is_left_gives_the_score(
  marks: Marks,
  recorded: [Evidence],
  candidate: Candidate,
) {
  require is_what_is_left(marks, recorded, candidate.evidence)
  claim candidate.score() == score_left(marks, recorded)
}

// Whether the service made this merge, it stands, and it scores under 70 without marked clues.
pub spec fn is_weakened(marks: Marks, merge: Merge) -> Bool {
  merge.technician is none and merge.undone is none and score_left(marks, merge.evidence) < 70
}

pub spec fn has_weakened_resume(state: State, record: Text) -> Bool {
  any id: Text {
    state.merges.row(id) is some(merge) and merge.from == record and is_weakened(state.marks, merge)
  }
}

// Whether this is the one candidate that a mark's case about that merge should have.
pub spec fn is_remainder(marks: Marks, merge: Merge, candidate: Candidate) -> Bool {
  candidate.record == merge.into
    and candidate.objections.size == 0
    and is_what_is_left(marks, merge.evidence, candidate.evidence)
}

// Whether the record has the open case that this mark should open about its weakened resume.
pub spec fn is_opened_by(state: State, mark_id: Text, record: Text) -> Bool {
  state.cases.row(record) is some(case)
    and case.mark == mark_id
    and case.overlaps is none
    and case.settled is none
    and case.candidates.size == 1
    and any id: Text {
      state.merges.row(id) is some(merge)
        and merge.from == record
        and is_weakened(state.marks, merge)
        and is_remainder(state.marks, merge, case.candidates[0])
    }
}

// Whether the record has an open case that a check-in opened.
pub spec fn is_open_overlap(state: State, record: Text) -> Bool {
  state.cases.row(record) is some(case) and case.settled is none and case.overlaps is not none
}

// Whether this mark stands, and the record has such a case about a weakened resume that has the
// mark's clue as evidence.
pub spec fn is_adopted_by(state: State, mark_id: Text, record: Text) -> Bool {
  is_open_overlap(state, record)
    and state.marks.row(mark_id) is some(mark)
    and mark.lifted is none
    and any id: Text {
      state.merges.row(id) is some(merge)
        and merge.from == record
        and is_weakened(state.marks, merge)
        and mentions(merge.evidence, mark.kind, mark.value)
    }
}

// Whether separating by this mark should settle the record's case.
pub spec fn is_separable(state: State, mark_id: Text, record: Text) -> Bool {
  (state.cases.row(record) is some(case) and case.settled is none and case.mark == mark_id)
    or is_adopted_by(state, mark_id, record)
}

// ## Rulings

// Whether ruling `different` on an open case could take this record out of its machine.
pub spec fn may_be_ruled_out(state: State, record: Text) -> Bool {
  any id: Text {
    lineage.is_under(state.records, record, id) and is_questioned(state, id)
  }
}
