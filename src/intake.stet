// Decides which record an agent's report belongs to, and files it there.
import json { Json }
import server/saved_state { Tx }
import ./clues { Hardware }
import ./lineage
import ./matching { Comparison, Newcomer }
import ./merging
import ./promises
import ./rulebook
import ./scoring { Candidate, Decision }
import ./sightings
import ./state { Case, CheckIn, Finding, Record, State, report_key }

// `reinstall_time` is the least time from a machine's last check-in to its being reinstalled.
pub data Policy { reinstall_time: Duration }

// An enrollment or a check-in.
pub data Report {
  record: Text,
  machine: Text,
  counter: Int,
  nonce: Text,
  hostname: Text?,
  hardware: Hardware,
}

pub type Action = keep | resume | replace

// The agent saves `record` and `machine`, and sends them with its next check-in.
pub data Answer is Json {
  action: Action,
  record: Text,
  machine: Text,
  finding: Finding,
  check_in: Text,
}

pub fn receive(edit state: State, edit tx: Tx, report: Report, policy: Policy) -> Answer {
  answer_retry(state, report) else file(edit state, edit tx, report, policy)
}

// A retry isn't filed again. Without this, its used counter would make it look like a clone.
pub fn answer_retry(state: State, report: Report) -> Answer? {
  key = report_key(report.record, report.counter, report.nonce, report.hardware)
  ((record, id), check_in) = try state.check_ins.find(it => it.report, key)
  answer(state, report, record, id, check_in.finding)
}

fn file(edit state: State, edit tx: Tx, report: Report, policy: Policy) -> Answer {
  // The report is filed once, as it was sent, under the record that the agent is told.
  claim (old state.check_ins).row((result.record, result.check_in)) is none
  claim state.check_ins.differs_only_at(old state.check_ins, (result.record, result.check_in))
  claim state.check_ins.row((result.record, result.check_in)) is some(filed)
    and filed.sent_as == report.record
    and filed.counter == report.counter
    and filed.nonce == report.nonce
    and filed.hardware == report.hardware
    and filed.finding == result.finding

  claim lineage.owner(state.records, result.record) == result.machine
  claim if promises.is_valid(old state) {
    (result.record == report.record) == not is_copy(old state, report)
      and (result.finding == :late) == is_late(old state, report)
  }

  // A late check-in only counts as hearing from its record.
  claim if result.finding == :late {
    (old state.records).row(report.record) is some(was)
      and state.records.row(report.record) == Record {
        ..was,
        last_seen: old tx.now,
        last_check_in: result.check_in,
        last_before_late: rulebook.last_on_time(was),
      }
  }

  claim if result.finding == :late { promises.show_the_same(old state.records, state.records) }
  claim if promises.is_valid(old state) { promises.records_know_their_last_on_time(state) }
  claim if promises.is_valid(old state) { promises.questions_are_about_resumes(state) }

  // Objections and later check-ins are judged by what the record says.
  claim state.records.row(result.record) is some(record)
    and record.last_seen == old tx.now
    and (result.finding == :late
      or (record.counter == report.counter
        and shows_latest_clues(
          record.hardware,
          (old state.records).row(result.record),
          report.hardware,
        )))

  // An empty hostname is as if none was sent.
  claim state.records.row(result.record) is some(record)
    and record.hostname
      == if report.hostname is none or report.hostname == "" or result.finding == :late {
        (old state.records).row(result.record)?.hostname
      } else {
        report.hostname
      }

  // A copy ends up in another machine, is told so, and leaves the original as it was.
  claim if promises.is_valid(old state) and is_copy(old state, report) {
    lineage.owner(state.records, report.record) != result.machine
      and result.action != :keep
      and state.records.row(report.record) == (old state.records).row(report.record)
  }

  id = tx.new_id()
  (record, finding) = assign_record(edit state, edit tx, report, id, policy)
  check_in = CheckIn {
    at: tx.now,
    sent_as: report.record,
    counter: report.counter,
    nonce: report.nonce,
    hardware: report.hardware,
    finding,
  }

  state.check_ins.insert((record, id), check_in)
  sightings.note(edit state, record, report.hardware, tx.now)
  proof if finding == :late {
    promises.hearing_again_shows_the_same(old state.records, state.records, record)
  }

  answer(state, report, record, id, finding)
}

// Whether `shown` has the clues that were sent, and the earlier ones of any kind that wasn't.
spec fn shows_latest_clues(shown: Hardware, earlier: Record?, sent: Hardware) -> Bool {
  known = earlier?.hardware else sent
  shown.serials == (if sent.serials.size > 0 { sent.serials } else { known.serials })
    and shown.disks == (if sent.disks.size > 0 { sent.disks } else { known.disks })
    and shown.addresses == (if sent.addresses.size > 0 { sent.addresses } else { known.addresses })
}

// Whether it's a check-in whose counter is 1 to 10 behind, and hasn't been used.
spec fn has_late_counter(state: State, report: Report, named: Record) -> Bool {
  report.counter != 0
    and 1 <= named.counter - report.counter <= 10
    and not rulebook.is_used(state, report.record, report.counter)
}

spec fn is_late(state: State, report: Report) -> Bool {
  state.records.row(report.record) is some(named)
    and has_late_counter(state, report, named)
    and not rulebook.is_different(state, named.hardware, report.hardware)
}

// Whether the report names a known record, but is from different hardware, or has an old counter
// and isn't late.
spec fn is_copy(state: State, report: Report) -> Bool {
  state.records.row(report.record) is some(named)
    and ((report.counter <= named.counter and not is_late(state, report))
      or rulebook.is_different(state, named.hardware, report.hardware))
}

fn answer(state: State, report: Report, record: Text, check_in: Text, finding: Finding) -> Answer {
  machine = state.machine_of(record)
  Answer { action: action(report, record, machine), record, machine, finding, check_in }
}

// This goes by the identity that the agent says it has, so an answer that's lost is given again.
fn action(report: Report, record: Text, machine: Text) -> Action {
  if record == report.record and machine == report.machine { return :keep }
  if machine == record { :replace } else { :resume }
}

// How far a late check-in's counter may be below its record's.
const max_lateness = 10

// How a report's counter stands to those that its record has.
type Timing = fresh | late | stale

fn timing(state: State, report: Report, named: Record) -> Timing {
  claim (result == :fresh) == (report.counter > named.counter)
  claim if promises.counters_are_in_order(state) {
    (result == :late) == has_late_counter(state, report, named)
  }

  if report.counter > named.counter { return :fresh }
  is_just_behind = 1 <= named.counter - report.counter <= max_lateness
  if report.counter == 0 or not is_just_behind { return :stale }

  // A clone mustn't pass for late by reusing a counter.
  if state.has_used_counter(report.record, report.counter) { :stale } else { :late }
}

// Whether a report comes from the installation that its record is about.
type Continuity = stays(Finding) | replayed | moved | cloned

table continuity(counter: Timing, hardware: Comparison) -> Continuity {
  :fresh          | :same              => :stays(:unchanged)
  :fresh          | :repaired          => :stays(:repaired)
  :fresh          | :different         => :moved  // a new mainboard, or a clone that's first
  :late           | :same or :repaired => :stays(:late)
  :stale          | :same or :repaired => :replayed  // a restored backup, or an exact clone
  :late or :stale | :different         => :cloned
}

// Updates the record that the report names, or else starts another. A copy never touches the
// original's record, so the original can go on with its own next counter.
fn assign_record(
  edit state: State,
  edit tx: Tx,
  report: Report,
  check_in: Str,
  policy: Policy,
) -> (Text, Finding) {
  claim if lineage.is_forest(old state.records) { lineage.is_forest(state.records) }
  claim if promises.is_valid(old state) { promises.resumes_are_safe(old state, state) }
  claim if promises.is_valid(old state) {
    (result.0 == report.record) == not is_copy(old state, report)
  }

  claim if promises.is_valid(old state) { (result.1 == :late) == is_late(old state, report) }

  claim if promises.is_valid(old state) and is_copy(old state, report) {
    not rulebook.is_same_machine(state, result.0, report.record)
      and state.records.row(report.record) == (old state.records).row(report.record)
  }

  var newcomer = Newcomer {
    record: report.record,
    hardware: report.hardware,
    quiet_since: tx.now - policy.reinstall_time,
  }

  if state.records.get(report.record) is some(named) {
    hardware = matching.compare(state, named.hardware, report.hardware)
    found = continuity(timing(state, report, named), hardware)
    if found is :stays(finding) {
      // Looking for a used counter relies on this.
      if check_in <= named.last_check_in { panic("ids sort in the order that they were made") }
      question_resumes(edit state, report.record, named, tx.now)
      latest = if finding == :late {
        Record { ..named, last_before_late: named.last_on_time() }
      } else {
        updated_record(named, report)
      }

      state.records.put(report.record, Record {
        ..latest,
        last_seen: tx.now,
        last_check_in: check_in,
      })

      return (report.record, finding)
    }

    newcomer.record = tx.new_id()
    newcomer.copied_from = report.record
    newcomer.is_clone = found == :cloned
  }

  id = newcomer.record
  state.records.insert(id, new_record(report, check_in, tx.now, newcomer.copied_from))
  proof if promises.is_valid(old state) {
    promises.sightings_speak_for_check_ins(old state, state, id)
  }

  (id, place_newcomer(edit state, edit tx, newcomer))
}

spec fn is_carried_out(
  decision: Decision,
  id: Text,
  before: State,
  after: State,
  finding: Finding,
) -> Bool {
  match decision {
    :new => finding is :new | :cloned
      and identical(after.records, before.records)
      and identical(after.cases, before.cases)
    :doubtful(listed) => finding == :doubtful
      and identical(after.records, before.records)
      and after.cases.row(id) is some(case)
      and case.candidates == listed
      and case.settled is none
    :resume(chosen) => finding is :reinstalled | :repaired
      and lineage.is_attached(after.records, before.records, id, chosen.record)
      and identical(after.cases, before.cases)
  }
}

// Merges a new record with the machine that it matches, or opens a case if that's in doubt.
fn place_newcomer(edit state: State, edit tx: Tx, newcomer: Newcomer) -> Finding {
  proved require state.records.row(newcomer.record) is some(record)
    and record.hardware == newcomer.hardware
    and record.copied_from == newcomer.copied_from
  claim any decision: Decision {
    rulebook.is_right(decision, old state, newcomer)
      and is_carried_out(decision, newcomer.record, old state, state, result)
  }

  claim result != :late
  claim if lineage.is_forest(old state.records) { lineage.is_forest(state.records) }
  claim every made: Text {
    if (old state.merges).row(made) is none and state.merges.row(made) is some(merge) {
      merge.from == newcomer.record
        and scoring.has_two_kinds(merge.evidence)
        and rulebook.is_sound(old state, newcomer.hardware, merge.into, merge.evidence)
        and rulebook.score_left(old state.marks, merge.evidence) >= 70
        and not rulebook.is_in_question(old state, merge.into)
        and not (newcomer.copied_from is some(original)
          and rulebook.is_same_machine(old state, original, merge.into))
    }
  }

  match matching.identify(state, newcomer) {
    :new => if newcomer.copied_from is none { :new } else { :cloned }
    :doubtful(candidates) => {
      state.cases.insert(newcomer.record, Case { opened: tx.now, candidates })
      :doubtful
    }
    :resume(chosen) => {
      known = state.shown_hardware(state.machine_of(chosen.record))
      merging.resume(edit state, edit tx, newcomer.record, chosen)
      if matching.compare(state, known, newcomer.hardware) == :same {
        :reinstalled
      } else {
        :repaired
      }
    }
  }
}

// A reinstall ends the installation before it. So when a record checks in, each one that resumed
// its machine since it last did so may really be a clone, or else a second system on one computer.
fn question_resumes(edit state: State, id: Text, record: Record, now: Moment) {
  proved require state.records.row(id) == record
  claim every other: Text {
    if (old state.cases).row(other) is none and promises.overlaps(old state, id, other) {
      is_question(state.cases.row(other), id)
    } else {
      state.cases.row(other) == (old state.cases).row(other)
    }
  }

  claim if promises.questions_are_about_resumes(old state) {
    promises.questions_are_about_resumes(state)
  }

  active_since = state.records_active_since(record.machine(id), record.last_check_in)
  for done, other in active_since {
    invariant every one: Text {
      if (old state.cases).row(one) is none
          and promises.overlaps(old state, id, one)
          and active_since[..done].has(one) {
        is_question(state.cases.row(one), id)
      } else {
        state.cases.row(one) == (old state.cases).row(one)
      }
    }

    invariant if promises.questions_are_about_resumes(old state) {
      promises.questions_are_about_resumes(state)
    }

    (merge_id, merge) = state.standing_merge(other) else continue

    // The ids of merges and check-ins sort in the order that they were made.
    is_new_resume = merge.technician is none and merge_id > record.last_check_in
    if is_new_resume and not state.cases.has(other) {
      candidate = Candidate {
        record: merge.into,
        evidence: merge.evidence,
        objections: [:still_active],
      }

      state.cases.insert(other, Case { opened: now, candidates: [candidate], overlaps: id })
    }
  }
}

spec fn is_question(row: Case?, older: Text) -> Bool {
  row is some(case) and case.overlaps == older and case.settled is none
}

fn new_record(report: Report, check_in: Str, now: Moment, copied_from: Text?) -> Record {
  Record {
    hostname: clues.known_hostname(report.hostname),
    hardware: report.hardware,
    copied_from,
    counter: report.counter,
    first_seen: now,
    last_seen: now,
    last_check_in: check_in,
  }
}

fn updated_record(record: Record, report: Report) -> Record {
  Record {
    ..record,
    hostname: clues.known_hostname(report.hostname) else record.hostname,
    hardware: record.hardware.updated_by(report.hardware),
    counter: report.counter,
    last_before_late: none,
  }
}
