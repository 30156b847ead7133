// The stored data, and the rules that every change to it has to follow.
import json { Json }
import sha256
import server/saved_state { Tx }
import server/store
import ./clues { Hardware, Kind }
import ./lineage
import ./promises
import ./rulebook
import ./scoring { Candidate, Evidence }
import ./sightings

pub const technician_role = 1

// One installation of the agent, on one piece of hardware.
pub data Record {
  hostname: Text?,
  hardware: Hardware,
  copied_from: Text?,  // the record whose identity it came with
  counter: Int,        // the highest of its check-ins'
  first_seen: Moment,
  last_seen: Moment,
  last_check_in: Text,
  last_before_late: Text? = none,  // If its last check-in was late, the last one that wasn't.

  // The record that this one is merged into, then the one that that's merged into, and so on.
  ancestors: List<Text> = [],
}

pub fn Record.is_machine(self) -> Bool { @ancestors.is_empty() }

// Returns the machine that the record with this id is part of.
pub fn Record.machine(self, id: Text) -> Text { @ancestors.last() else id }

// Returns the id of its last check-in that wasn't late.
pub fn Record.last_news(self) -> Text {
  claim result == rulebook.last_news(self)

  @last_before_late else @last_check_in
}

// What a report, and so a record, may be without.
pub type Detail = hostname | serials | disks | addresses

// Earlier builds saved empty hostnames.
pub fn Record.known_hostname(self) -> Text? {
  if @hostname == "" { none } else { @hostname }
}

fn Record.values_of(self, detail: Detail) -> List<Text> {
  match detail {
    :hostname => if @known_hostname() is some(name) { [name] } else { [] }
    :serials => @hardware.serials
    :disks => @hardware.disks
    :addresses => @hardware.addresses
  }
}

type Fingerprint = [u8; 32]

// Hardware may be too long for an index's key.
fn fingerprint(hardware: Hardware) -> Fingerprint { sha256.sha256(json.encode(hardware)) }

pub data RecordIndexes {
  is_machine: store.Index<Bool>,
  machine: store.Index<Text>,
  activity: store.Index<(Text, Text)>,  // by machine, and then by last check-in
  hardware: store.Index<Fingerprint>,

  // These are by machine, and then by last news. Each leaves out the records that lack its detail.
  with_hostname: store.Index<(Text, Text)>,
  with_serials: store.Index<(Text, Text)>,
  with_disks: store.Index<(Text, Text)>,
  with_addresses: store.Index<(Text, Text)>,
}

pub RecordIndexes is store.Indexes<Text, Record> {
  fn add_keys(edit self, id: Text, record: Record) {
    (machine, news) = (record.machine(id), record.last_news())
    @is_machine.add(record.is_machine())
    @machine.add(machine)
    @activity.add((machine, record.last_check_in))
    @hardware.add(fingerprint(record.hardware))
    if record.known_hostname() is not none { @with_hostname.add((machine, news)) }
    if record.hardware.serials.size > 0 { @with_serials.add((machine, news)) }
    if record.hardware.disks.size > 0 { @with_disks.add((machine, news)) }
    if record.hardware.addresses.size > 0 { @with_addresses.add((machine, news)) }
  }
}

pub type Records = store.Table<Text, Record, store.InMemory, RecordIndexes>

// What the service made of a check-in.
pub type Finding = new | unchanged | reinstalled | repaired | cloned | doubtful | late

// An enrollment is stored as a check-in too, with the counter 0.
pub data CheckIn {
  at: Moment,
  sent_as: Text,  // the record that the agent named, which for a clone isn't its own
  counter: Int,
  nonce: Text,
  hardware: Hardware,
  finding: Finding,
}

pub type ReportKey = (Text, Int, Text, [u8; 32])

// Two reports with one key are the same report, sent twice. The hardware is part of it, since
// clones that start from one snapshot may make the same nonce. It's hashed to fit in an index.
pub fn report_key(sent_as: Text, counter: Int, nonce: Text, hardware: Hardware) -> ReportKey {
  (sent_as, counter, nonce, sha256.sha256(json.encode(hardware)))
}

pub data CheckInIndexes { report: store.Index<ReportKey> }

CheckInIndexes is store.Indexes<(Text, Text), CheckIn> {
  fn add_keys(edit self, _key: (Text, Text), check_in: CheckIn) {
    @report.add_unique(
      report_key(check_in.sent_as, check_in.counter, check_in.nonce, check_in.hardware)
    )
  }
}

pub data Signature is Json { at: Moment, technician: Text }

// Either a technician made it, or the service did on the strength of `evidence`.
pub data Merge {
  from: Text,
  into: Text,
  at: Moment,
  technician: Text?,
  evidence: List<Evidence> = [],
  undone: Signature? = none,
}

// A record has at most one merge that hasn't been undone.
pub data MergeIndexes { standing: store.Index<Text> }

MergeIndexes is store.Indexes<Text, Merge> {
  fn add_keys(edit self, _id: Text, merge: Merge) {
    if merge.undone is none { @standing.add_unique(merge.from) }
  }
}

pub type Outcome = same | different
pub data Settlement is Json { outcome: Outcome, at: Moment, technician: Text }

// The question whether a record is the same machine as one of the candidates.
pub data Case {
  opened: Moment,
  candidates: List<Candidate>,
  overlaps: Text? = none,  // If it was resumed, an older record that went on checking in.
  mark: Text? = none,      // If it was resumed, the mark that left too little evidence for that.
  settled: Settlement? = none,
}

pub fn Case.is_open(self) -> Bool { @settled is none }

pub fn Case.questions_a_resume(self) -> Bool {
  @is_open() and (@overlaps is not none or @mark is not none)
}

pub data CaseIndexes {
  queue: store.Index<(Bool, Moment)>,
  open_by_mark: store.Index<Text>,
  open_by_overlap: store.Index<Text>,
}

CaseIndexes is store.Indexes<Text, Case> {
  fn add_keys(edit self, _record: Text, case: Case) {
    @queue.add((case.is_open(), case.opened))
    if case.is_open() and case.mark is some(mark) { @open_by_mark.add(mark) }
    if case.is_open() and case.overlaps is some(older) { @open_by_overlap.add(older) }
  }
}

// A technician's word that a clue is shared, however few machines seem to have reported it.
pub data Mark { kind: Kind, value: Text, at: Moment, technician: Text, lifted: Signature? = none }

// A clue has at most one mark that hasn't been lifted.
pub data MarkIndexes { standing: store.Index<(Text, Text)> }

pub MarkIndexes is store.Indexes<Text, Mark> {
  fn add_keys(edit self, _id: Text, mark: Mark) {
    if mark.lifted is none { @standing.add_unique((mark.kind.name, mark.value)) }
  }
}

pub type Marks = store.Table<Text, Mark, store.InMemory, MarkIndexes>

pub type State {
  pub records: Records = store.Table(),
  pub merges: store.Table<Text, Merge, store.InMemory, MergeIndexes> = store.Table(),
  pub cases: store.Table<Text, Case, store.InMemory, CaseIndexes> = store.Table(),  // by record
  pub marks: Marks = store.Table(),

  // By record, and then by an id that sorts in the order of arrival.
  pub check_ins: store.Table<(Text, Text), CheckIn, store.OnDisk, CheckInIndexes> = store.Table(),

  // When a record first reported a clue, by the clue's kind, its value and the record.
  pub sightings: store.Table<(Text, Text, Text), Moment, store.OnDisk> = store.Table(),

  // Whether `last_before_late` has been filled in for the records that earlier builds saved.
  pub is_upgraded: Bool = false,
}

pub State is store.Tables

pub const database = saved_state.Database<State>.new()

// Returns the record with an id that was read from the store.
pub fn State.record(self, id: Str) -> Record {
  @records.get(id) else panic("a record is never removed")
}

// Matching calls this for each sighting, so it doesn't copy the row.
pub fn State.machine_of(self, id: Text) -> Text {
  claim lineage.owner(@records, id) == result

  @records.read(id, record => record.machine(id)) else panic("a record is never removed")
}

// Returns the record of this machine that checked in last.
pub fn State.latest_record(self, machine: Text) -> Record {
  claim rulebook.is_latest(@records, machine, result)

  latest = @records.all_by(it => it.activity).under(machine).reversed().limit(1).values()
  prove every id: Text {
    if latest.size > 0
        and @records.row(id) is some(other)
        and lineage.owner(@records, id) == machine {
      other.last_check_in <= latest[0].last_check_in
    }
  }

  latest.first() else panic("a machine has at least its own record")
}

// Returns what's in the record of this machine that has the latest news, of those that have any.
fn State.shown(self, machine: Text, detail: Detail) -> List<Text> {
  claim rulebook.shows(@records, machine, detail, result)

  latest = match detail {
    :hostname => @latest_with_hostname(machine)
    :serials => @latest_with_serials(machine)
    :disks => @latest_with_disks(machine)
    :addresses => @latest_with_addresses(machine)
  }

  source = latest.first() else return []
  source.values_of(detail)
}

// Each index is read by a function of its own, since one proof about all four is too long to find.
fn State.latest_with_hostname(self, machine: Text) -> List<Record> {
  claim has_member(@records, machine, :hostname, result)
  claim none_is_newer(@records, machine, :hostname, result)

  @records.all_by(it => it.with_hostname).under(machine).reversed().limit(1).values()
}

fn State.latest_with_serials(self, machine: Text) -> List<Record> {
  claim has_member(@records, machine, :serials, result)
  claim none_is_newer(@records, machine, :serials, result)

  @records.all_by(it => it.with_serials).under(machine).reversed().limit(1).values()
}

fn State.latest_with_disks(self, machine: Text) -> List<Record> {
  claim has_member(@records, machine, :disks, result)
  claim none_is_newer(@records, machine, :disks, result)

  @records.all_by(it => it.with_disks).under(machine).reversed().limit(1).values()
}

fn State.latest_with_addresses(self, machine: Text) -> List<Record> {
  claim has_member(@records, machine, :addresses, result)
  claim none_is_newer(@records, machine, :addresses, result)

  @records.all_by(it => it.with_addresses).under(machine).reversed().limit(1).values()
}

spec fn is_indexed(record: Record, detail: Detail) -> Bool {
  match detail {
    :hostname => record.known_hostname() is not none
    :serials => record.hardware.serials.size > 0
    :disks => record.hardware.disks.size > 0
    :addresses => record.hardware.addresses.size > 0
  }
}

// Whether the record that was found, if any, is this machine's and has the detail.
spec fn has_member(records: Records, machine: Text, detail: Detail, found: [Record]) -> Bool {
  if found.size > 0 {
    is_indexed(found[0], detail) and any id: Text {
      records.row(id) == found[0] and lineage.owner(records, id) == machine
    }
  }
}

spec fn none_is_newer(records: Records, machine: Text, detail: Detail, found: [Record]) -> Bool {
  every id: Text {
    if records.row(id) is some(other)
        and lineage.owner(records, id) == machine
        and is_indexed(other, detail) {
      found.size > 0 and rulebook.last_news(other) <= rulebook.last_news(found[0])
    }
  }
}

pub fn State.shown_hostname(self, machine: Text) -> Text? {
  claim rulebook.shows_hostname(@records, machine, result)

  @shown(machine, :hostname).first()
}

pub fn State.shown_hardware(self, machine: Text) -> Hardware {
  claim rulebook.shows_hardware(@records, machine, result)

  Hardware {
    serials: @shown(machine, :serials),
    disks: @shown(machine, :disks),
    addresses: @shown(machine, :addresses),
  }
}

// Returns the records of this machine that have checked in after `check_in`.
pub fn State.records_active_since(self, machine: Text, check_in: Text) -> List<Text> {
  claim every id: Text {
    result.has(id)
      == (lineage.owner(@records, id) == machine
        and @records.row(id) is some(record)
        and record.last_check_in > check_in)
  }

  ids = @records.all_by(it => it.activity).under(machine).after((machine, check_in)).keys()
  prove every id in ids { lineage.owner(@records, id) == machine }
  prove every id in ids {
    @records.row(id) is some(record) and record.last_check_in >= check_in
  }

  prove every id in ids {
    @records.row(id) is some(record) and record.last_check_in != check_in
  }

  prove every id: Text {
    if lineage.owner(@records, id) == machine
        and @records.row(id) is some(record)
        and record.last_check_in > check_in {
      ids.has(id)
    }
  }

  ids
}

// Returns the records that show exactly this hardware.
pub fn State.records_showing(self, hardware: Hardware) -> List<Text> {
  claim every id: Text { result.has(id) == (@records.row(id)?.hardware == hardware) }

  ids = @records.all_with_key(it => it.hardware, fingerprint(hardware)).keys()
  ids.filter(id => @records.read(id, record => record.hardware == hardware) == true)
}

// Goes by the ids of check-ins, since times may tie or go back.
pub fn State.made_first(self, records: [Text]) -> Text? {
  claim if result is some(first) {
    records.has(first) and every other in records { rulebook.is_no_newer(self, first, other) }
  } else {
    records.size == 0
  }

  starts = records.map(id => @first_check_in(id))
  at = try starts.find_min_by(start => start[..])
  prove every i in 0..records.size { rulebook.is_no_newer(self, records[at], records[i]) } by {
    prove starts[at] <= starts[i]
    prove @check_ins.row((records[at], starts[at])) is not none
    prove every id: Text {
      if @check_ins.row((records[i], id)) is not none { starts[i] <= id }
    }
  }

  records[at]
}

// Returns the id of the check-in that made this record.
fn State.first_check_in(self, record: Text) -> Text {
  claim @check_ins.row((record, result)) is not none
  claim every id: Text {
    if @check_ins.row((record, id)) is not none { result <= id }
  }

  keys = @check_ins.all().under(record).limit(1).keys()
  (_, id) = keys.first() else panic("a record is made by a check-in")
  id
}

// Whether one of this record's check-ins has this counter. It reads back only as far as it has to.
pub fn State.has_used_counter(self, record: Text, counter: Int) -> Bool {
  claim if promises.counters_are_in_order(self) {
    result == rulebook.is_used(self, record, counter)
  }

  for row in @check_ins.all().under(record).reversed() {
    invariant every id: Text {
      if @check_ins.row((record, id)) is some(seen)
          and _rest.rows_left().get((record, id)) is none {
        seen.counter != counter
      }
    }

    check_in = row.value()
    if check_in.counter == counter { return true }

    // Unless it was late, a check-in has a higher counter than all that came before it.
    if check_in.counter < counter and check_in.finding != :late { return false }
  }

  false
}

// Returns the merge that made this record part of another machine, with its id.
pub fn State.standing_merge(self, record: Text) -> (Text, Merge)? {
  claim if result is some((id, merge)) {
    @merges.row(id) == merge and merge.from == record and merge.undone is none
  }

  claim every id: Text {
    if @merges.row(id) is some(merge) and merge.from == record and merge.undone is none {
      result is some((found, _)) and found == id
    }
  }

  @merges.find(it => it.standing, record)
}

pub fn State.is_marked(self, kind: Kind, value: Text) -> Bool {
  claim result == rulebook.is_marked(@marks, kind, value)

  @standing_mark(kind, value) is not none
}

// Returns the id of this clue's mark, unless it has none or that's been lifted.
pub fn State.standing_mark(self, kind: Kind, value: Text) -> Text? {
  claim every id: Text {
    (result == id)
      == (@marks.row(id) is some(mark)
        and mark.kind == kind
        and mark.value == value
        and mark.lifted is none)
  }

  @marks.find(it => it.standing, (kind.name, value)).map(((id, _)) => id)
}

fn State.link_matches_merge(self, id: Text) -> Bool {
  record = @records.get(id) else return false
  standing = @merges.all_with_key(it => it.standing, id).values()
  standing.map(merge => merge.into) == record.ancestors.first_items(1)
}

// Settles the case about this record, if one is open.
pub fn State.close_case(edit self, tx: Tx, record: Text, outcome: Outcome) {
  if @cases.get(record) is some(case) and case.is_open() {
    settled = Settlement { outcome, at: tx.now, technician: tx.user_id }
    @cases.put(record, Case { ..case, settled })
  }
}

pub proof fn new_state_is_a_forest() { claim lineage.is_forest(State {}.records) }

pub State is saved_state.Stored {
  fn rules(before: State, after: State, edit tx: Tx) {
    State { records, merges, cases, marks, check_ins, sightings: _, is_upgraded: _ } = after

    records_stay = records.all_changes(before.records, (_, _, record) => record is not none)
    kept_records_stay = tx.keeps_rule("a record is never removed", records_stay)
    proved require kept_records_stay

    // So each record, and each check-in with it, always belongs to exactly one machine.
    if not tx.skips_proof {
      proved require if lineage.is_forest(before.records) { lineage.is_forest(records) }
    }

    history_is_fixed = check_ins.all_old_rows(before.check_ins, _ => false)
    kept_history = tx.keeps_rule("a check-in is never changed, moved or removed", history_is_fixed)
    proved require kept_history

    are_filed = check_ins.all_changes(before.check_ins, ((record_id, id), _, check_in) => {
      records.get(record_id) is some(record)
        and record.last_check_in == id
        and (check_in?.counter == record.counter or check_in?.finding == :late)
    })

    kept_filed = tx.keeps_rule("a new check-in is the latest of its record", are_filed)
    proved require kept_filed

    // With the rules above and below, this means that a record never has two check-ins with one
    // counter.
    are_fresh = check_ins.all_changes(before.check_ins, ((record_id, _), _, new_row) => {
      (some(record), some(check_in)) = (before.records.get(record_id), new_row) else return true
      check_in.counter > record.counter or check_in.finding == :late
    })

    none_fall = records.all_changes(before.records, (_, old_record, new_record) => {
      (some(was), some(now)) = (old_record, new_record) else return true
      now.counter >= was.counter
    })

    kept_counters = tx.keeps_rule("a record never accepts a used counter", are_fresh and none_fall)
    proved require kept_counters

    fill_gaps = check_ins.all_changes(before.check_ins, ((record_id, _), _, new_row) => {
      some(CheckIn { finding: :late, counter, .. }) = new_row else return true
      before.records.get(record_id) is some(record)
        and counter < record.counter
        and not before.has_used_counter(record_id, counter)
    })

    tx.guard_rule("a late check-in has a counter that its record skipped", fill_gaps)
    if not tx.skips_proof {
      proved require if promises.is_valid(before) { fill_gaps }
    }

    are_old_news = check_ins.all_changes(before.check_ins, ((record_id, _), _, check_in) => {
      if check_in?.finding != :late { return true }
      before.records.get(record_id) is some(was)
        and records.get(record_id) is some(now)
        and now.counter == was.counter
        and now.hostname == was.hostname
        and now.hardware == was.hardware
    })

    kept_details = tx.keeps_rule(
      "a late check-in never changes its record's counter, hostname or hardware",
      are_old_news,
    )

    proved require kept_details

    sightings_stay = after.sightings.all_old_rows(before.sightings, _ => false)
    kept_sightings = tx.keeps_rule("a sighting is never changed or removed", sightings_stay)
    proved require kept_sightings

    // So a clue can't look rarer than it is, or be credited to a record that never reported it.
    if not tx.skips_proof {
      proved require if sightings.match_check_ins(before) { sightings.match_check_ins(after) }
    }

    merges_stay = merges.all_changes(before.merges, (_, old_merge, new_merge) => {
      was = old_merge else return true
      was.undone is none and new_merge is some(now) and Merge { ..now, undone: none } == was
    })

    kept_merges = tx.keeps_rule("a merge can only be undone, and only once", merges_stay)
    proved require kept_merges

    are_noted = records.all_changes(before.records, (id, _, _) => after.link_matches_merge(id))
      and merges.all_changes(before.merges, (_, _, merge) => {
        merge is some(changed) and after.link_matches_merge(changed.from)
      })

    tx.guard_rule("a record is merged just when there's a merge to undo", are_noted)

    stay_settled = cases.all_changes(before.cases, (_, old_case, new_case) => {
      new_case is not none and (old_case?.settled is none)
    })

    kept_settled = tx.keeps_rule("a case is settled only once, and never removed", stay_settled)
    proved require kept_settled

    // Otherwise a machine could stop being in question without a ruling.
    cases_are_fixed = cases.all_changes(before.cases, (_, old_case, new_case) => {
      (some(was), some(now)) = (old_case, new_case) else return true
      Case { ..now, settled: was.settled } == was
    })

    kept_cases = tx.keeps_rule("a case only changes by being settled", cases_are_fixed)
    proved require kept_cases

    marks_stay = marks.all_changes(before.marks, (_, old_mark, new_mark) => {
      was = old_mark else return true
      was.lifted is none and new_mark is some(now) and Mark { ..now, lifted: none } == was
    })

    kept_marks = tx.keeps_rule("a mark can only be lifted, and only once", marks_stay)
    proved require kept_marks

    // A check-in never leaves its record, so that stays in its machine too.
    has_same_marks = marks.all_changes(before.marks, (_, _, _) => false)
    nothing_moves = has_same_marks or records.all_changes(before.records, (_, _, _) => false)
    kept_in_place = tx.keeps_rule("marking and lifting change no record", nothing_moves)
    proved require kept_in_place

    if not tx.skips_proof {
      proved require if promises.is_valid(before) { promises.is_valid(after) }
      proved require if promises.is_valid(before) { promises.resumes_are_safe(before, after) }
      proved require if promises.is_valid(before) {
        promises.overlaps_are_questioned(before, after)
      }

      proved require if promises.is_valid(before) { promises.duplicates_are_noticed(before, after) }
      proved require promises.old_news_is_not_shown(before, after)
    }

    if tx.role < technician_role {
      is_automatic = merges.all_old_rows(before.merges, _ => false)
        and merges.all_new_values(before.merges, merge => merge.technician, name => name is none)
        and cases.all_new_values(before.cases, case => case.settled, settled => settled is none)
      tx.guard_rule("only a technician merges by hand, undoes or settles", is_automatic)
      tx.guard_rule("only a technician marks or lifts", has_same_marks)
    }
  }
}
