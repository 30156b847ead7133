// Decides which record an agent's report belongs to, and files it there.
import json { Json }
import server/saved_state { Tx }
import ./clues { Hardware }
import ./continuity
import ./lineage
import ./matching { Newcomer }
import ./merging
import ./overlaps
import ./promises
import ./rulebook { is_copy, is_late }
import ./scoring { Decision }
import ./sightings
import ./state { Case, CheckIn, Finding, Record, State, report_key }

// `reinstall_time` is the least time from a machine's last check-in to its being reinstalled.
pub data Policy { reinstall_time: Duration }

// An enrollment or a check-in.
pub data Report {
  record: Text,
  machine: Text,
  counter: Int,
  nonce: Text,
  hostname: Text?,
  hardware: Hardware,
}

pub type Action = keep | resume | replace

// The agent saves `record` and `machine`, and sends them with its next check-in.
pub data Answer is Json {
  action: Action,
  record: Text,
  machine: Text,
  finding: Finding,
  check_in: Text,
}

pub fn receive(edit state: State, edit tx: Tx, report: Report, policy: Policy) -> Answer {
  answer_retry(state, report) else file(edit state, edit tx, report, policy)
}

// A retry isn't filed again. Without this, its used counter would make it look like a clone.
pub fn answer_retry(state: State, report: Report) -> Answer? {
  key = report_key(report.record, report.counter, report.nonce, report.hardware)
  ((record, id), check_in) = try state.check_ins.find(it => it.report, key)
  answer(state, report, record, id, check_in.finding)
}

fn file(edit state: State, edit tx: Tx, report: Report, policy: Policy) -> Answer {
  // The report is filed once, as it was sent, under the record that the agent is told.
  claim (old state.check_ins).row((result.record, result.check_in)) is none
  claim state.check_ins.differs_only_at(old state.check_ins, (result.record, result.check_in))
  claim state.check_ins.row((result.record, result.check_in)) is some(filed)
    and filed.sent_as == report.record
    and filed.counter == report.counter
    and filed.nonce == report.nonce
    and filed.hardware == report.hardware
    and filed.finding == result.finding

  claim lineage.owner(state.records, result.record) == result.machine
  claim if promises.is_valid(old state) {
    (result.record == report.record) == not is_copy(old state, report)
      and (result.finding == :late) == is_late(old state, report)
  }

  // A late check-in only counts as hearing from its record.
  claim if result.finding == :late {
    (old state.records).row(report.record) is some(was)
      and state.records.row(report.record) == Record {
        ..was,
        last_seen: old tx.now,
        last_check_in: result.check_in,
        last_before_late: rulebook.last_on_time(was),
      }
  }

  claim if result.finding == :late { promises.show_the_same(old state.records, state.records) }
  claim if promises.is_valid(old state) { promises.records_know_their_last_on_time(state) }
  claim if promises.is_valid(old state) { promises.questions_are_about_resumes(state) }
  claim if promises.is_valid(old state) { promises.duplicates_are_noticed(old state, state) }
  claim if promises.is_valid(old state) { promises.is_valid(state) }

  // Objections and later check-ins are judged by what the record says.
  claim state.records.row(result.record) is some(record)
    and record.last_seen == old tx.now
    and (result.finding == :late
      or (record.counter == report.counter
        and shows_latest_clues(
          record.hardware,
          (old state.records).row(result.record),
          report.hardware,
        )))

  // An empty hostname is as if none was sent.
  claim state.records.row(result.record) is some(record)
    and record.hostname
      == if report.hostname is none or report.hostname == "" or result.finding == :late {
        (old state.records).row(result.record)?.hostname
      } else {
        report.hostname
      }

  // A copy ends up in another machine, is told so, and leaves the original as it was.
  claim if promises.is_valid(old state) and is_copy(old state, report) {
    lineage.owner(state.records, report.record) != result.machine
      and result.action != :keep
      and state.records.row(report.record) == (old state.records).row(report.record)
  }

  id = tx.new_id()
  (record, finding) = assign_record(edit state, edit tx, report, id, policy)
  check_in = CheckIn {
    at: tx.now,
    sent_as: report.record,
    counter: report.counter,
    nonce: report.nonce,
    hardware: report.hardware,
    finding,
  }

  state.check_ins.insert((record, id), check_in)
  sightings.note(edit state, record, report.hardware, tx.now)
  proof if finding == :late {
    promises.hearing_again_shows_the_same(old state.records, state.records, record)
  }

  answer(state, report, record, id, finding)
}

// Whether `shown` has the clues that were sent, and the earlier ones of any kind that wasn't.
spec fn shows_latest_clues(shown: Hardware, earlier: Record?, sent: Hardware) -> Bool {
  known = earlier?.hardware else sent
  shown.serials == (if sent.serials.size > 0 { sent.serials } else { known.serials })
    and shown.disks == (if sent.disks.size > 0 { sent.disks } else { known.disks })
    and shown.addresses == (if sent.addresses.size > 0 { sent.addresses } else { known.addresses })
}

fn answer(state: State, report: Report, record: Text, check_in: Text, finding: Finding) -> Answer {
  machine = state.machine_of(record)
  Answer { action: action(report, record, machine), record, machine, finding, check_in }
}

// This goes by the identity that the agent says it has, so an answer that's lost is given again.
fn action(report: Report, record: Text, machine: Text) -> Action {
  if record == report.record and machine == report.machine { return :keep }
  if machine == record { :replace } else { :resume }
}

// Updates the record that the report names, or else starts another. A copy never touches the
// original's record, so the original can go on with its own next counter.
fn assign_record(
  edit state: State,
  edit tx: Tx,
  report: Report,
  check_in: Str,
  policy: Policy,
) -> (Text, Finding) {
  claim if lineage.is_forest(old state.records) { lineage.is_forest(state.records) }
  claim if promises.is_valid(old state) { promises.resumes_are_safe(old state, state) }
  claim if promises.is_valid(old state) { promises.questions_are_about_resumes(state) }
  claim if promises.is_valid(old state) {
    (result.0 == report.record) == not is_copy(old state, report)
  }

  claim if promises.is_valid(old state) { (result.1 == :late) == is_late(old state, report) }

  claim if promises.is_valid(old state) and is_copy(old state, report) {
    not rulebook.is_same_machine(state, result.0, report.record)
      and state.records.row(report.record) == (old state.records).row(report.record)
  }

  named = state.records.get(report.record)
    else return start_record(edit state, edit tx, report, check_in, :unknown_record, policy)

  match continuity.judge(state, report, named) {
    :stays(finding) => {
      overlaps.question_resumes(edit state, report.record, named, tx.now)
      state.records.put(report.record, checked_in(named, report, finding, check_in, tx.now))
      (report.record, finding)
    }
    :replayed | :moved =>
      start_record(edit state, edit tx, report, check_in, :copy_of_record, policy)
    :cloned => start_record(edit state, edit tx, report, check_in, :certain_clone, policy)
  }
}

// Returns what a record becomes when a check-in stays with it.
fn checked_in(
  take record: Record,
  report: Report,
  finding: Finding,
  check_in: Str,
  now: Moment,
) -> Record {
  // Looking for a used counter relies on this.
  if check_in <= record.last_check_in { panic("ids sort in the order that they were made") }
  updated = if finding == :late { after_late(record) } else { after_on_time(record, report) }
  Record { ..updated, last_seen: now, last_check_in: check_in }
}

fn after_late(take record: Record) -> Record {
  Record { ..record, last_before_late: record.last_on_time() }
}

fn after_on_time(take record: Record, report: Report) -> Record {
  Record {
    ..record,
    hostname: clues.known_hostname(report.hostname) else record.hostname,
    hardware: record.hardware.updated_by(report.hardware),
    counter: report.counter,
    last_before_late: none,
  }
}

// Why a report gets a new record. The last two name a record that another installation has.
type Origin = unknown_record | copy_of_record | certain_clone

// Gives the report a record of its own, and matches that against the known ones.
fn start_record(
  edit state: State,
  edit tx: Tx,
  report: Report,
  check_in: Str,
  origin: Origin,
  policy: Policy,
) -> (Text, Finding) {
  newcomer = Newcomer {
    record: if origin == :unknown_record { report.record } else { tx.new_id() },
    hardware: report.hardware,
    copied_from: if origin == :unknown_record { none } else { report.record },
    is_clone: origin == :certain_clone,
    quiet_since: tx.now - policy.reinstall_time,
  }

  id = newcomer.record
  state.records.insert(id, new_record(report, check_in, tx.now, newcomer.copied_from))
  proof if promises.is_valid(old state) {
    promises.sightings_speak_for_check_ins(old state, state, id)
  }

  (id, place_newcomer(edit state, edit tx, newcomer))
}

fn new_record(report: Report, check_in: Str, now: Moment, copied_from: Text?) -> Record {
  Record {
    hostname: clues.known_hostname(report.hostname),
    hardware: report.hardware,
    copied_from,
    counter: report.counter,
    first_seen: now,
    last_seen: now,
    last_check_in: check_in,
  }
}

spec fn is_carried_out(
  decision: Decision,
  id: Text,
  before: State,
  after: State,
  finding: Finding,
) -> Bool {
  match decision {
    :new => finding is :new | :cloned
      and identical(after.records, before.records)
      and identical(after.cases, before.cases)
    :doubtful(listed) => finding == :doubtful
      and identical(after.records, before.records)
      and after.cases.row(id) is some(case)
      and case.candidates == listed
      and case.settled is none
    :resume(chosen) => finding is :reinstalled | :repaired
      and lineage.is_attached(after.records, before.records, id, chosen.record)
      and identical(after.cases, before.cases)
  }
}

// Merges a new record with the machine that it matches, or opens a case if that's in doubt.
fn place_newcomer(edit state: State, edit tx: Tx, newcomer: Newcomer) -> Finding {
  proved require state.records.row(newcomer.record) is some(record)
    and record.hardware == newcomer.hardware
    and record.copied_from == newcomer.copied_from
  claim any decision: Decision {
    rulebook.is_right(decision, old state, newcomer)
      and is_carried_out(decision, newcomer.record, old state, state, result)
  }

  claim result != :late
  claim if lineage.is_forest(old state.records) { lineage.is_forest(state.records) }
  claim every made: Text {
    if (old state.merges).row(made) is none and state.merges.row(made) is some(merge) {
      merge.from == newcomer.record
        and scoring.has_two_kinds(merge.evidence)
        and rulebook.is_sound(old state, newcomer.hardware, merge.into, merge.evidence)
        and rulebook.score_left(old state.marks, merge.evidence) >= 70
        and not rulebook.is_in_question(old state, merge.into)
        and not (newcomer.copied_from is some(original)
          and rulebook.is_same_machine(old state, original, merge.into))
    }
  }

  match matching.identify(state, newcomer) {
    :new => if newcomer.copied_from is none { :new } else { :cloned }
    :doubtful(candidates) => {
      state.cases.insert(newcomer.record, Case { opened: tx.now, candidates })
      :doubtful
    }
    :resume(chosen) => {
      known = state.shown_hardware(state.machine_of(chosen.record))
      merging.resume(edit state, edit tx, newcomer.record, chosen)
      if matching.compare(state, known, newcomer.hardware) == :same {
        :reinstalled
      } else {
        :repaired
      }
    }
  }
}
