// The types that are saved. Their queries and rules are in the folder state.
part state/queries, state/rules

import json { Json }
import sha256
import server/saved_state { Tx }
import server/store
import ./clues { Hardware, Kind }
import ./lineage
import ./promises
import ./rulebook
import ./scoring { Candidate, Evidence }
import ./sightings

pub const technician_role = 1

// One installation of the agent, on one piece of hardware.
pub data Record {
  hostname: Text?,
  hardware: Hardware,
  copied_from: Text?,  // the record whose identity it came with
  counter: Int,        // the highest of its check-ins'
  first_seen: Moment,
  last_seen: Moment,
  last_check_in: Text,
  last_before_late: Text? = none,  // `last_on_time`, if that isn't `last_check_in`

  // The record that this one is merged into, then the one that that's merged into, and so on.
  ancestors: List<Text> = [],
}

pub fn Record.is_machine(self) -> Bool { @ancestors.is_empty() }

// Returns the machine that the record with this id is part of.
pub fn Record.machine(self, id: Text) -> Text { @ancestors.last() else id }

// Returns the id of its last check-in that was on time, which is any whose finding isn't `late`.
pub fn Record.last_on_time(self) -> Text {
  claim result == rulebook.last_on_time(self)

  @last_before_late else @last_check_in
}

pub fn Record.known_hostname(self) -> Text? { clues.known_hostname(@hostname) }

type Fingerprint = [u8; 32]

// Hardware may be too long for an index's key, so this is the hash that `report_key` makes of it.
fn fingerprint(hardware: Hardware) -> Fingerprint { report_key("", 0, "", hardware).3 }

pub data RecordIndexes {
  is_machine: store.Index<Bool>,
  machine: store.Index<Text>,
  activity: store.Index<(Text, Text)>,  // by machine, and then by last check-in
  hardware: store.Index<Fingerprint>,

  // These are by machine, and then by `last_on_time`. Each has just the records with its detail.
  with_hostname: store.Index<(Text, Text)>,
  with_serials: store.Index<(Text, Text)>,
  with_disks: store.Index<(Text, Text)>,
  with_addresses: store.Index<(Text, Text)>,
}

pub RecordIndexes is store.Indexes<Text, Record> {
  fn add_keys(edit self, id: Text, record: Record) {
    (machine, on_time) = (record.machine(id), record.last_on_time())
    @is_machine.add(record.is_machine())
    @machine.add(machine)
    @activity.add((machine, record.last_check_in))
    @hardware.add(fingerprint(record.hardware))
    if record.known_hostname() is not none { @with_hostname.add((machine, on_time)) }
    if record.hardware.serials.size > 0 { @with_serials.add((machine, on_time)) }
    if record.hardware.disks.size > 0 { @with_disks.add((machine, on_time)) }
    if record.hardware.addresses.size > 0 { @with_addresses.add((machine, on_time)) }
  }
}

pub type Records = store.Table<Text, Record, store.InMemory, RecordIndexes>

// What the service made of a check-in.
pub type Finding = new | unchanged | reinstalled | repaired | cloned | doubtful | late

// An enrollment is stored as a check-in too, with the counter 0.
pub data CheckIn {
  at: Moment,
  sent_as: Text,  // the record that the agent named, which for a clone isn't its own
  counter: Int,
  nonce: Text,
  hardware: Hardware,
  finding: Finding,
}

pub type ReportKey = (Text, Int, Text, [u8; 32])

// Two reports with one key are the same report, sent twice. The hardware is part of it, since
// clones that start from one snapshot may make the same nonce. It's hashed to fit in an index.
// That index is on disk, and any edit of this code has the next start rebuild it from every
// check-in, even if the keys stay the same.
pub fn report_key(sent_as: Text, counter: Int, nonce: Text, hardware: Hardware) -> ReportKey {
  (sent_as, counter, nonce, sha256.sha256(json.encode(hardware)))
}

pub data CheckInIndexes { report: store.Index<ReportKey> }

CheckInIndexes is store.Indexes<(Text, Text), CheckIn> {
  fn add_keys(edit self, _key: (Text, Text), check_in: CheckIn) {
    @report.add_unique(
      report_key(check_in.sent_as, check_in.counter, check_in.nonce, check_in.hardware)
    )
  }
}

pub data Signature is Json { at: Moment, technician: Text }

// Either a technician made it, or the service did on the strength of `evidence`.
pub data Merge {
  from: Text,
  into: Text,
  at: Moment,
  technician: Text?,
  evidence: List<Evidence> = [],
  undone: Signature? = none,
}

// A record has at most one merge that hasn't been undone.
pub data MergeIndexes { standing: store.Index<Text> }

MergeIndexes is store.Indexes<Text, Merge> {
  fn add_keys(edit self, _id: Text, merge: Merge) {
    if merge.undone is none { @standing.add_unique(merge.from) }
  }
}

pub type Outcome = same | different
pub data Settlement is Json { outcome: Outcome, at: Moment, technician: Text }

// The question whether a record is the same machine as one of the candidates.
pub data Case {
  opened: Moment,
  candidates: List<Candidate>,
  overlaps: Text? = none,  // If it was resumed, an older record that went on checking in.
  mark: Text? = none,      // If it was resumed, the mark that left too little evidence for that.
  settled: Settlement? = none,
}

pub fn Case.is_open(self) -> Bool { @settled is none }

pub fn Case.questions_a_resume(self) -> Bool {
  @is_open() and (@overlaps is not none or @mark is not none)
}

pub data CaseIndexes {
  queue: store.Index<(Bool, Moment)>,
  open_by_mark: store.Index<Text>,
  open_by_overlap: store.Index<Text>,
}

CaseIndexes is store.Indexes<Text, Case> {
  fn add_keys(edit self, _record: Text, case: Case) {
    @queue.add((case.is_open(), case.opened))
    if case.is_open() and case.mark is some(mark) { @open_by_mark.add(mark) }
    if case.is_open() and case.overlaps is some(older) { @open_by_overlap.add(older) }
  }
}

// A technician's word that a clue is shared, however few machines seem to have reported it.
pub data Mark { kind: Kind, value: Text, at: Moment, technician: Text, lifted: Signature? = none }

// A clue has at most one mark that hasn't been lifted.
pub data MarkIndexes { standing: store.Index<(Text, Text)> }

pub MarkIndexes is store.Indexes<Text, Mark> {
  fn add_keys(edit self, _id: Text, mark: Mark) {
    if mark.lifted is none { @standing.add_unique((mark.kind.name, mark.value)) }
  }
}

pub type Marks = store.Table<Text, Mark, store.InMemory, MarkIndexes>

pub type State {
  pub records: Records = store.Table(),
  pub merges: store.Table<Text, Merge, store.InMemory, MergeIndexes> = store.Table(),
  pub cases: store.Table<Text, Case, store.InMemory, CaseIndexes> = store.Table(),  // by record
  pub marks: Marks = store.Table(),

  // By record, and then by an id that sorts in the order of arrival.
  pub check_ins: store.Table<(Text, Text), CheckIn, store.OnDisk, CheckInIndexes> = store.Table(),

  // When a record first reported a clue, by the clue's kind, its value and the record.
  pub sightings: store.Table<(Text, Text, Text), Moment, store.OnDisk> = store.Table(),

  // Whether `last_before_late` has been filled in for the records that earlier builds saved.
  pub is_upgraded: Bool = false,
}

pub State is store.Tables

pub const database = saved_state.Database<State>.new()

// Settles the case about this record, if one is open.
pub fn State.close_case(edit self, tx: Tx, record: Text, outcome: Outcome) {
  if @cases.get(record) is some(case) and case.is_open() {
    settled = Settlement { outcome, at: tx.now, technician: tx.user_id }
    @cases.put(record, Case { ..case, settled })
  }
}
