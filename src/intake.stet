// Decides which record an agent's report belongs to, and files it there.
import json { Json }
import server/saved_state { Tx }
import ./clues { Comparison, Hardware }
import ./state { CheckIn, Finding, Record, State }

// An enrollment or a check-in.
pub data Report {
  record: Text,
  machine: Text,
  counter: Int,
  nonce: Text,
  hostname: Text?,
  hardware: Hardware,
}

pub type Action = keep | resume | replace

// The agent saves `record` and `machine`, and sends them with its next check-in.
pub data Answer is Json {
  action: Action,
  record: Text,
  machine: Text,
  finding: Finding,
  check_in: Text,
}

pub fn receive(edit state: State, edit tx: Tx, report: Report) -> Answer {
  // A retry isn't filed again. Without this, its used counter would make it look like a clone.
  earlier = state.check_ins.find(it => it.report, (report.record, report.counter, report.nonce))
  if earlier is some(((record, id), check_in)) {
    return answer(state, report, record, id, check_in.finding)
  }

  id = tx.new_id()
  (record, finding) = assign_record(edit state, edit tx, report, id)
  check_in = CheckIn {
    at: tx.now,
    sent_as: report.record,
    counter: report.counter,
    nonce: report.nonce,
    hardware: report.hardware,
    finding,
  }

  state.check_ins.insert((record, id), check_in)
  answer(state, report, record, id, finding)
}

fn answer(state: State, report: Report, record: Text, check_in: Text, finding: Finding) -> Answer {
  machine = state.record(record).machine(record)
  Answer { action: action(report, record, machine), record, machine, finding, check_in }
}

// This goes by the identity that the agent says it has, so an answer that's lost is given again.
fn action(report: Report, record: Text, machine: Text) -> Action {
  if record == report.record and machine == report.machine { return :keep }
  if machine == record { :replace } else { :resume }
}

// Whether a report comes from the installation that its record is about.
type Continuity = unchanged | repaired | replayed | moved | cloned

table continuity(has_fresh_counter: Bool, hardware: Comparison) -> Continuity {
  true  | :same              => :unchanged
  true  | :repaired          => :repaired
  true  | :different         => :moved     // a new mainboard, or a clone that called first
  false | :same or :repaired => :replayed  // a restored backup, or an exact clone
  false | :different         => :cloned
}

// Updates the record that the report names, or else starts another. A copy never touches the
// original's record, so the original can go on with its own next counter.
fn assign_record(edit state: State, edit tx: Tx, report: Report, check_in: Str) -> (Text, Finding) {
  named = state.records.get(report.record) else {
    state.records.insert(report.record, new_record(report, check_in, tx.now, copied_from: none))
    return (report.record, :new)
  }

  found = continuity(report.counter > named.counter, named.hardware.compared_with(report.hardware))
  match found {
    :unchanged | :repaired => {
      state.records.put(report.record, updated_record(named, report, check_in, tx.now))
      (report.record, if found == :repaired { :repaired } else { :unchanged })
    }
    :replayed | :moved | :cloned => {
      id = tx.new_id()
      state.records.insert(id, new_record(report, check_in, tx.now, copied_from: report.record))
      (id, :cloned)
    }
  }
}

fn new_record(report: Report, check_in: Str, now: Moment, copied_from: Text?) -> Record {
  Record {
    hostname: report.hostname,
    hardware: report.hardware,
    copied_from,
    counter: report.counter,
    first_seen: now,
    last_seen: now,
    last_check_in: check_in,
  }
}

fn updated_record(record: Record, report: Report, check_in: Str, now: Moment) -> Record {
  Record {
    ..record,
    hostname: report.hostname else record.hostname,
    hardware: record.hardware.updated_by(report.hardware),
    counter: report.counter,
    last_seen: now,
    last_check_in: check_in,
  }
}
