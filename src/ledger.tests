// A plain version of the service, written from README.md and NOTES.md. It keeps a list of all that
// has happened, and works out everything else from that list each time. It calls none of the
// server's code.
import json { Json }
import ./clues { Hardware, Kind }

pub data Filed {
  id: Text,
  record: Text,
  counter: Int,
  hostname: Text?,
  hardware: Hardware,
  minute: Int,
  is_late: Bool,
}

pub data Link {
  id: Text = "",
  from: Text,
  into: Text,
  // If the service made it, the position in `filed` of the report that did.
  resumed_at: Int? = none,
  evidence: List<Evidence> = [],
  is_undone: Bool = false,
}

pub data Ruling is Json { outcome: Text }

pub data Case is Json {
  id: Text,
  candidates: List<Candidate>,
  overlaps: Text? = none,
  mark: Text? = none,
  settled: Ruling? = none,
}

pub data Mark { id: Text, kind: Kind, value: Text, is_lifted: Bool = false }

pub data Ledger {
  filed: List<Filed> = [],
  links: List<Link> = [],
  cases: List<Case> = [],
  marks: List<Mark> = [],
  minute: Int = 0,
}

// ## Records and machines

fn Ledger.parent(self, record: Text) -> Text? {
  @links.first_where(link => link.from == record and not link.is_undone)?.into
}

pub fn Ledger.machine_of(self, record: Text) -> Text {
  @machine_of(@parent(record) else return record)
}

fn Ledger.depth(self, record: Text) -> Int { 1 + @depth(@parent(record) else return 0) }

fn Ledger.latest_report(self, machine: Text) -> Filed {
  @filed.last_where(filed => @machine_of(filed.record) == machine) else panic("no such machine")
}

pub fn of_kind(hardware: Hardware, kind: Kind) -> List<Text> {
  match kind {
    :serial => hardware.serials
    :disk => hardware.disks
    :address => hardware.addresses
  }
}

// A record's reports, without the late ones.
fn Ledger.on_time(self, record: Text) -> List<Filed> {
  @filed.filter(filed => filed.record == record and not filed.is_late)
}

// The last clues of each kind that this record reported.
pub fn Ledger.known_hardware(self, record: Text) -> Hardware {
  var known = Hardware {}
  for filed in @on_time(record) {
    if filed.hardware.serials.size > 0 { known.serials = filed.hardware.serials }
    if filed.hardware.disks.size > 0 { known.disks = filed.hardware.disks }
    if filed.hardware.addresses.size > 0 { known.addresses = filed.hardware.addresses }
  }

  known
}

// The last hostname that this record reported, leaving out empty ones.
pub fn Ledger.known_hostname(self, record: Text) -> Text? {
  @on_time(record).last_where(filed => (filed.hostname else "") != "")?.hostname
}

// A machine's records, starting with the one that last sent a report that wasn't late.
fn Ledger.records_of(self, machine: Text) -> List<Text> {
  newest_first = Set.of(@filed.filter(one => not one.is_late).map(one => one.record).reversed())
  newest_first.keys().filter(record => @machine_of(record) == machine)
}

pub fn Ledger.shown_hardware(self, machine: Text) -> Hardware {
  known = @records_of(machine).map(record => @known_hardware(record))
  Hardware {
    serials: known.first_where(one => one.serials.size > 0)?.serials else [],
    disks: known.first_where(one => one.disks.size > 0)?.disks else [],
    addresses: known.first_where(one => one.addresses.size > 0)?.addresses else [],
  }
}

pub fn Ledger.shown_hostname(self, machine: Text) -> Text? {
  @records_of(machine).filter_map(record => @known_hostname(record)).first()
}

// Whether one clue of this kind has gone, and another has come.
fn is_replaced(kind: Kind, known: Hardware, sent: Hardware) -> Bool {
  (was, now) = (Set.of(of_kind(known, kind)), Set.of(of_kind(sent, kind)))
  not now.has_all(was) and not was.has_all(now)
}

// The records that have ever reported this clue.
pub fn Ledger.reporters(self, kind: Kind, value: Text) -> Set<Text> {
  Set.of(@filed.filter(filed => of_kind(filed.hardware, kind).has(value)).map(one => one.record))
}

// Whether these are the serial numbers and disks of the machine's latest report that wasn't late,
// and none is marked or was reported by another machine.
pub fn Ledger.has_own_parts(self, machine: Text, sent: Hardware) -> Bool {
  latest = @filed.last_where(filed => @machine_of(filed.record) == machine and not filed.is_late)
  parts = latest?.hardware else panic("no such machine")
  [Kind.serial, :disk].all(kind => {
    values = of_kind(sent, kind)
    values.size > 0
      and values == of_kind(parts, kind)
      and not values.any(value => @is_marked(kind, value))
      and values.all(value => @reporters(kind, value).all(record => @machine_of(record) == machine))
  })
}

// ## Cases

pub fn Ledger.is_in_question(self, machine: Text) -> Bool {
  @cases.any(case => {
    is_about_a_resume = case.overlaps is not none or case.mark is not none
    is_about_a_resume and case.settled is none and @machine_of(case.id) == machine
  })
}

// Of the resumes with open cases that this record is, or is merged into, the one nearest the top.
pub fn Ledger.case_in_the_way(self, record: Text) -> Text? {
  link = try @links.first_where(link => link.from == record and not link.is_undone)
  if @case_in_the_way(link.into) is some(higher) { return higher }
  is_open = @cases.any(case => case.id == record and case.settled is none)
  if link.resumed_at is not none and is_open { record } else { none }
}

// A record that checks in again questions each resume of its machine since it last did.
pub fn Ledger.question_resumes(edit self, record: Text) {
  last = @filed.find_last_where(filed => filed.record == record) else return
  for link in copy @links {
    is_since = link.resumed_at is some(position) and position > last
    if not is_since or link.is_undone or @cases.any(case => case.id == link.from) { continue }
    if @machine_of(link.from) != @machine_of(record) { continue }
    candidate = Candidate {
      record: link.into,
      score: score(link.evidence),
      evidence: link.evidence,
      objections: ["still_active"],
    }

    @cases.push(Case { id: link.from, candidates: [candidate], overlaps: record })
  }
}

pub fn Ledger.close_case(edit self, record: Text, outcome: Text) {
  for edit case in @cases {
    if case.id == record and case.settled is none { case.settled = Ruling { outcome } }
  }
}

pub fn Ledger.rule_different(edit self, record: Text) {
  resume = @links.find_where(link => link.from == record and not link.is_undone)
  if resume is some(at) { @links[at].is_undone = true }
  @close_case(record, "different")
}

// ## Marks

pub fn Ledger.is_marked(self, kind: Kind, value: Text) -> Bool {
  @marks.any(mark => mark.kind == kind and mark.value == value and not mark.is_lifted)
}

// Marks a clue, and then looks at every resume that stands.
pub fn Ledger.add_mark(edit self, mark: Mark) {
  @marks.push(mark)
  for link in copy @links {
    if link.resumed_at is none or link.is_undone { continue }
    evidence = link.evidence.filter(clue => not @is_marked(clue.kind, clue.value))
    if score(evidence) >= 70 or @cases.any(case => case.id == link.from) { continue }
    candidate = Candidate { record: link.into, score: score(evidence), evidence, objections: [] }
    @cases.push(Case { id: link.from, candidates: [candidate], mark: mark.id })
  }
}

// Whether the mark stands, and this record's resume has its clue and is under 70 without any
// marked.
fn Ledger.is_weakened_by(self, mark_id: Text, record: Text) -> Bool {
  mark = @marks.first_where(one => one.id == mark_id and not one.is_lifted) else return false
  @links.any(link => {
    link.from == record
      and not link.is_undone
      and link.evidence.any(clue => clue.kind == mark.kind and clue.value == mark.value)
      and score(link.evidence.filter(clue => not @is_marked(clue.kind, clue.value))) < 70
  })
}

pub fn Ledger.open_cases(self, mark: Text) -> List<Case> {
  @cases.filter(case => {
    is_taken_on = case.overlaps is not none and @is_weakened_by(mark, case.id)
    case.settled is none and (case.mark == mark or is_taken_on)
  })
}

// ## Newcomers

pub data Newcomer { hardware: Hardware, copied_from: Text? }
pub data Evidence is Json { kind: Kind, value: Text, machines: Int }

pub data Candidate is Json {
  record: Text,
  score: Int,
  evidence: List<Evidence>,
  objections: List<Text>,
}

pub type Verdict = new | resume(Candidate) | doubtful(List<Candidate>)

table points(kind: Kind, machines: Int) -> Int {
  :serial  | 1 => 50
  :serial  | 2 => 25
  :disk    | 1 => 40
  :disk    | 2 => 20
  :address | 1 => 30
  :address | 2 => 15
  _        | _ => 0
}

fn best_points(evidence: [Evidence], kind: Kind) -> Int {
  evidence.filter(clue => clue.kind == kind).map(clue => points(kind, clue.machines)).max() else 0
}

fn score(evidence: [Evidence]) -> Int { Kind.all.sum(kind => best_points(evidence, kind)) }

// Each clue that was sent and isn't shared or marked, with the records that have reported it.
fn Ledger.rare_clues(self, sent: Hardware) -> List<(Evidence, Set<Text>)> {
  var rare = List<(Evidence, Set<Text>)>()
  for kind in Kind.all {
    for value in of_kind(sent, kind) {
      if @is_marked(kind, value) { continue }
      records = @reporters(kind, value)
      machines = Set.of(records.keys().map(record => @machine_of(record))).size
      if machines < 3 { rare.push((Evidence { kind, value, machines }, records)) }
    }
  }

  rare
}

fn Ledger.objections(self, newcomer: Newcomer, record: Text, evidence: [Evidence]) -> List<Text> {
  (machine, sent) = (@machine_of(record), newcomer.hardware)
  shown = @shown_hardware(machine)
  is_excused = best_points(evidence, :serial) > 0
    and best_points(evidence, :disk) > 0
    and not is_replaced(:disk, shown, sent)

  var found = List<Text>()
  if is_replaced(:serial, shown, sent) or is_replaced(:serial, @known_hardware(record), sent) {
    found.push("other_serial")
  }

  if @minute - @latest_report(machine).minute < 5 { found.push("still_active") }
  if newcomer.copied_from.map(original => @machine_of(original)) == machine { found.push("copied") }
  if is_replaced(:address, shown, sent) and not is_excused { found.push("other_address") }
  if @is_in_question(machine) { found.push("in_question") }
  found
}

fn Ledger.candidate(
  self,
  newcomer: Newcomer,
  record: Text,
  rare: [(Evidence, Set<Text>)],
) -> Candidate {
  evidence = rare.filter(clue => clue.1.has(record)).map(clue => clue.0)
  objections = @objections(newcomer, record, evidence)
  Candidate { record, score: score(evidence), evidence, objections }
}

// The record that matches best in each machine, highest score first.
pub fn Ledger.candidates(self, newcomer: Newcomer, ruled_out: Text?) -> List<Candidate> {
  rare = @rare_clues(newcomer.hardware)
  var all = List<Candidate>()
  for (_, records) in rare {
    for record in records.keys().sorted() {
      if record == ruled_out or all.any(other => other.record == record) { continue }
      all.push(@candidate(newcomer, record, rare))
    }
  }

  all.sort_by(candidate => {
    has_other_serial = is_replaced(:serial, @known_hardware(candidate.record), newcomer.hardware)
    (-candidate.score, has_other_serial, @depth(candidate.record))
  })

  all.group_by(candidate => @machine_of(candidate.record)).values().map(group => group[0])
}

pub fn Ledger.verdict(self, newcomer: Newcomer, candidates: [Candidate]) -> Verdict {
  if candidates.first() is some(best) {
    lead = best.score - (candidates.get(1)?.score else 0)
    if best.score >= 70 and lead >= 30 and best.objections.is_empty() { return :resume(best) }
    if best.score >= 40 { return :doubtful(candidates.filter(one => one.score >= 40)) }
  }

  sent = newcomer.hardware
  if Kind.all.count(kind => of_kind(sent, kind).size > 0) < 2 { return :new }
  twin = @filed.first_where(filed => @known_hardware(filed.record) == sent) else return :new
  :doubtful([@candidate(newcomer, twin.record, @rare_clues(sent))])
}

// ## Check-ins

pub type Change = unchanged | repaired | different

pub fn Ledger.change(self, known: Hardware, sent: Hardware) -> Change {
  if is_replaced(:serial, known, sent) { return :different }
  if not is_replaced(:disk, known, sent) { return :unchanged }
  has_kept_a_part = @rare_clues(sent)
    .any(((clue, _)) => clue.kind != :address and of_kind(known, clue.kind).has(clue.value))
  if has_kept_a_part { :repaired } else { :different }
}

pub fn Ledger.has_record(self, record: Text) -> Bool { @filed.any(filed => filed.record == record) }

pub fn Ledger.counters(self, record: Text) -> List<Int> {
  @filed.filter(filed => filed.record == record).map(filed => filed.counter)
}

pub fn Ledger.is_late(self, record: Text, counter: Int, sent: Hardware) -> Bool {
  used = @counters(record)
  highest = used.max() else return false
  counter != 0
    and highest - counter is 1..=10
    and not used.has(counter)
    and @change(@known_hardware(record), sent) != :different
}

pub fn Ledger.is_fresh(self, record: Text, counter: Int) -> Bool {
  @filed.all(filed => filed.record != record or filed.counter < counter)
}
