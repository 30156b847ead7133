// A small fleet that takes steps against the server, and checks each answer against the plain
// version in ledger.tests. It calls nothing of the server's but its routes.
import json { Json }
import random
import server/scenarios { Reply, kill, start, wait }
import ./clues { Hardware, Kind }
import ./scenes/helpers/fleet { Agent }
import ./scenes/helpers/technician {
  history, lift, machines, mark, merge, separate, settle, technician, undo,
}
import ./ledger { Candidate, Case, Evidence, Filed, Ledger, Link, Mark, Newcomer, Verdict }

// There are so few clues that they're often shared, but no two `own` parts are alike.
pub type Part = absent | u | v | w | x | y | z | own
pub data Parts { serial: Part, disk: Part, address: Part }

// Chooses one of the agents, merges, cases or marks, wrapping around.
pub type Pick = Int where 0 <= it < 32

pub type Step =
  | install(Parts)
  | reinstall(Pick)
  | check_in(Pick)
  | swap_parts(Pick, Parts)
  | clone(Pick)
  | merge(Pick, Pick)
  | undo(Pick)
  | settle(Pick, Bool)
  | crash
  | refit(Pick, Kind, Fitting, Part)  // The service hears of it at the next report.
  | reinstall_soon(Pick)
  | enroll_copy(Pick)
  | move_counter(Pick, Shift)
  | pause
  | mark(Pick, Kind)  // It's one of that agent's clues.
  | lift(Pick)
  | separate(Pick)
  | hold(Pick, Backlog)  // A relay keeps that many of an agent's check-ins for later.
  | forward(Pick)

pub type Fitting = beside | in_place_of_one | in_place_of_all
pub type Shift = Int where -2 <= it <= 2
pub type Backlog = Int where 1 <= it <= 12

// Generated lists of steps are mostly short, and seldom build deep trees or long histories.
pub fn busy_steps(seed: Int, count: Size) -> List<Step> {
  var rng = random.new(seed), steps = List<Step>()
  for _ in 0..count {
    (one, other) = (rng.below(8), rng.below(8))
    (serial, disk, address) = (rng.below(7), rng.below(7), rng.below(7))
    parts = Parts { serial: Part.all[serial], disk: Part.all[disk], address: Part.all[address] }
    steps.push(match rng.below(16) {
      0 | 1 => :install(parts)
      2 | 3 => :reinstall(one)
      4 => :swap_parts(one, parts)
      5 => :clone(one)
      6..=8 => :merge(one, other)
      9 | 10 => :undo(one)
      11 => :settle(one, other < 4)
      else => :check_in(one)
    })
  }

  steps
}

// In busy steps, every clue is soon shared. Here most parts are a machine's own, and they change a
// few at a time, so that scores fall on both sides of each threshold.
pub fn lifelike_steps(seed: Int, count: Size) -> List<Step> {
  var rng = random.new(seed), steps = List<Step>()
  common = [Part.own, :own, :own, :own, :absent, :u, :v]
  while steps.size < count {
    (one, other) = (rng.below(32), rng.below(32))
    (serial, disk, address) = (common[rng.below(7)], common[rng.below(7)], common[rng.below(7)])
    for _ in 0..rng.below(3) {
      kind = [Kind.serial, :disk, :disk, :address, :address][rng.below(5)]
      steps.push(:refit(one, kind, Fitting.all[rng.below(3)], common[rng.below(7)]))
    }

    steps += match rng.below(20) {
      0..=2 => [:install(Parts { serial, disk, address })]
      3..=8 => [:reinstall(one)]
      9 => [:reinstall_soon(one)]
      10 => [:pause, :enroll_copy(one)]
      11 => [:pause, :move_counter(one, rng.below(5) - 2), :clone(one)]
      12 => [:merge(one, other)]
      13 => [:undo(one)]
      14..=16 => [:settle(one, other < 20)]
      else => [:check_in(one)]
    }
  }

  steps
}

// Here one laptop keeps changing docks, so its resumes are merged into each other. Then an older
// installation may question them, and there are rulings in any order.
pub fn tangled_steps(seed: Int, rounds: Size) -> List<Step> {
  var rng = random.new(seed), steps = List<Step>(), newest = 0
  for _ in 0..rounds {
    for _ in 0..4 {
      one = if rng.below(4) == 0 { rng.below(32) } else { newest }
      steps += [:refit(one, :address, :in_place_of_all, :own), :check_in(one), :reinstall(one)]
      newest += 1
    }

    steps.push(:check_in(rng.below(2)))
    steps.push(:reinstall(newest))
    newest += 1
    for _ in 0..8 { steps.push(:settle(rng.below(32), rng.below(8) > 0)) }
  }

  steps
}

// Here a PC with a serial number for its chassis gets new parts, mostly mainboards. It's
// reinstalled a few times after each, and its cases are mostly ruled the same.
pub fn mainboard_steps(seed: Int) -> List<Step> {
  var rng = random.new(seed), steps = List<Step>(), newest = 1
  steps.push(:install(Parts { serial: :own, disk: :own, address: :own }))
  steps += [:refit(1, :serial, :beside, :own), :check_in(1)]
  for _ in 0..5 {
    kind = [Kind.serial, :serial, :serial, :disk, :address][rng.below(5)]
    steps.push(:refit(newest, kind, :in_place_of_one, :own))
    for _ in 0..=rng.below(3) {
      steps += [:reinstall(newest), :settle(0, rng.below(8) > 0)]
      newest += 1
    }

    if rng.below(4) == 0 { steps.push(:check_in(rng.below(32))) }
  }

  steps
}

// Puts a technician's work on marks between other steps.
pub fn with_marks(seed: Int, others: [Step]) -> List<Step> {
  var rng = random.new(seed), steps = List<Step>()
  for step in others {
    steps.push(step)
    match rng.below(20) {
      0 | 1 => steps.push(:mark(rng.below(32), Kind.all[rng.below(3)]))
      2 | 3 => steps.push(:lift(rng.below(32)))
      4 | 5 => steps.push(:separate(rng.below(32)))
      else => {}
    }
  }

  steps
}

// Puts a relay's work between other steps. What it holds is overtaken by the agent's next check-in.
pub fn with_a_relay(seed: Int, others: [Step]) -> List<Step> {
  var rng = random.new(seed), steps = List<Step>()
  for step in others {
    steps.push(step)
    one = rng.below(32)
    match rng.below(12) {
      0 => steps += [:hold(one, [1, 2, 3, 12][rng.below(4)]), :check_in(one)]
      1 => steps += [:hold(one, 1), :refit(one, :disk, :in_place_of_all, :own), :check_in(one)]
      2..=6 => steps.push(:forward(one))
      else => {}
    }
  }

  steps
}

// Here machines resume each other on a common serial number, as their other parts change. Marking
// that questions many resumes at once, in several machines and under each other. If it's noticed,
// an older installation's check-in has questioned some of them first.
pub fn template_steps(seed: Int, is_noticed: Bool) -> List<Step> {
  var rng = random.new(seed), steps = List<Step>()
  steps.push(:install(Parts { serial: :u, disk: :own, address: :own }))
  for newest in 1..=14 {
    one = if rng.below(3) == 0 { rng.below(32) } else { newest }
    kind = if rng.below(2) == 0 { Kind.disk } else { :address }
    steps += [:refit(one, kind, :in_place_of_all, :own), :reinstall(one)]
  }

  if is_noticed { steps.push(:check_in(1 + rng.below(8))) }
  steps += [:merge(0, rng.below(32)), :mark(rng.below(32), :disk), :mark(0, :serial)]
  steps += [:mark(1, :serial), :settle(rng.below(32), true), :undo(rng.below(32))]
  for _ in 0..3 {
    steps += [:separate(rng.below(32)), :check_in(rng.below(32))]
  }

  steps
}

fn World.clues_of(edit self, part: Part) -> List<Text> {
  if part == :absent { return [] }
  if part != :own { return [part.name] }
  @parts_made += 1
  ["own-{@parts_made}"]
}

fn World.hardware(edit self, parts: Parts) -> Hardware {
  Hardware {
    serials: @clues_of(parts.serial),
    disks: @clues_of(parts.disk),
    addresses: @clues_of(parts.address),
  }
}

fn refit(edit hardware: Hardware, kind: Kind, fitting: Fitting, added: [Text]) {
  edit values = match kind {
    :serial => hardware.serials
    :disk => hardware.disks
    :address => hardware.addresses
  }

  if fitting == :in_place_of_one { _ = values.pop() }
  if fitting == :in_place_of_all { values.clear() }
  values.extend(added)
  values.sort()
  values.dedup()
}

data World {
  agents: List<Agent> = [],
  ledger: Ledger = Ledger {},
  parts_made: Int = 0,
  sent: List<(Text, Int, Hardware)> = [],
  held: List<Agent> = [],  // the agents as they were when they made the check-ins that a relay has
}

fn World.machine_of(self, record: Text) -> Text { @ledger.machine_of(record) }

fn World.wait(edit self, minutes: Int) {
  wait(1m * minutes)
  @ledger.minute += minutes
}

data Page<T> { items: List<T>, next: Text? }
Page<T: Json> is Json

// Returns all of a list, which has to fit on one page.
fn fetch<T: Json + Owned>(path: Str) -> List<T> {
  reply: Reply = technician().get("{path}{if path.contains("?") { "&" } else { "?" }}limit=200")
  page = json.decode<Page<T>>(reply.body)
  expect page.next is none
  page.items
}

data ShownMerge is Json { id: Text, from: Text, into: Text, evidence: List<Evidence> }

// The ledger takes only the merge's id from the server.
fn World.note_merge(edit self, link: Link) {
  latest = json.decode<ShownMerge>(technician().get("/merges?limit=1").json_at("items.0"))
  expect (latest.from, latest.into, latest.evidence) == (link.from, link.into, link.evidence)
  @ledger.links.push(Link { ..link, id: latest.id })
}

// Whatever the weights are, a resume takes two kinds of clue that aren't shared or marked, and
// doesn't add to a machine that's in question or that the newcomer is a copy of.
fn World.check_resume_is_safe(self, newcomer: Newcomer, chosen: Candidate) {
  machine = @machine_of(chosen.record)
  expect Set.of(chosen.evidence.filter(clue => clue.machines < 3).map(clue => clue.kind)).size >= 2
  expect not chosen.evidence.any(clue => @ledger.is_marked(clue.kind, clue.value))
  expect not @ledger.is_in_question(machine)
  expect newcomer.copied_from.map(original => @machine_of(original)) != machine
}

// Whatever the weights are, a machine with its own serial number and disk resumes on any dock.
fn World.check_own_parts_resume(self, sent: Hardware, candidates: [Candidate], verdict: Verdict) {
  for candidate in candidates {
    machine = @machine_of(candidate.record)
    has_rival = candidates.any(other => other != candidate and other.score > candidate.score - 30)
    is_held = candidate.objections.any(objection => objection != "other_address")
    if @ledger.has_own_parts(machine, sent) and not has_rival and not is_held {
      expect verdict is :resume(chosen) and @machine_of(chosen.record) == machine
    }
  }
}

// Whatever the rule for ties is, a machine doesn't object to the serial numbers that it shows, if
// one of its records has all of the newcomer's hardware.
fn World.check_known_serials_pass(self, newcomer: Newcomer, record: Text) {
  shown = technician().get("/cases/{record}")
  if shown.status() == 404 or newcomer.copied_from is not none { return }
  sent = newcomer.hardware
  for candidate in json.decode<Case>(shown.body).candidates {
    machine = @machine_of(candidate.record)
    is_known = @ledger.filed.any(filed => {
      @machine_of(filed.record) == machine and @ledger.known_hardware(filed.record) == sent
    })

    if is_known and @ledger.shown_hardware(machine).serials == sent.serials {
      expect not candidate.objections.has("other_serial")
    }
  }
}

// Works out what should become of a new record, and returns the finding.
fn World.place_newcomer(edit self, record: Text, newcomer: Newcomer, ruled_out: Text?) -> Text {
  @check_known_serials_pass(newcomer, record)
  candidates = @ledger.candidates(newcomer, ruled_out)
  verdict = @ledger.verdict(newcomer, candidates)
  @check_own_parts_resume(newcomer.hardware, candidates, verdict)
  match verdict {
    :new => if newcomer.copied_from is none { "new" } else { "cloned" }
    :resume(chosen) => {
      @check_resume_is_safe(newcomer, chosen)
      shown = @ledger.shown_hardware(@machine_of(chosen.record))
      resumed_at = @ledger.filed.size
      @note_merge(Link { from: record, into: chosen.record, resumed_at, evidence: chosen.evidence })
      if @ledger.change(shown, newcomer.hardware) == :unchanged {
        "reinstalled"
      } else {
        "repaired"
      }
    }
    :doubtful(plausible) => {
      // Those with equal scores may come in any order, so the ledger keeps the server's.
      shown = json.decode<Case>(technician().get("/cases/{record}").body).candidates
      expect shown.map(one => one.score) == plausible.map(one => one.score)
      expect shown.sorted_by(one => one.record[..]) == plausible.sorted_by(one => one.record[..])
      @ledger.cases.push(Case { id: record, candidates: shown })
      "doubtful"
    }
  }
}

// Checks the record that a report was filed under, and returns the action and the finding that are
// due. Only the id of a copy's new record is the server's to choose.
fn World.receive(edit self, agent: Agent, record: Text) -> Text {
  if not @ledger.has_record(agent.record) {
    expect record == agent.record
    newcomer = Newcomer { hardware: agent.hardware, copied_from: none }
    finding = @place_newcomer(record, newcomer, ruled_out: none)
    return "{if @machine_of(record) == record { "keep" } else { "resume" }} {finding}"
  }

  is_fresh = @ledger.is_fresh(agent.record, agent.counter)
  change = @ledger.change(@ledger.known_hardware(agent.record), agent.hardware)
  is_late = @ledger.is_late(agent.record, agent.counter, agent.hardware)
  if is_late or (is_fresh and change != :different) {
    expect record == agent.record
    @ledger.question_resumes(record)
    finding = if is_late { "late" } else { change.name }
    if @machine_of(record) == agent.machine { return "keep {finding}" }
    return "{if @machine_of(record) == record { "replace" } else { "resume" }} {finding}"
  }

  expect not @ledger.has_record(record)
  newcomer = Newcomer { hardware: agent.hardware, copied_from: agent.record }
  is_certain = not is_fresh and change == :different
  finding = @place_newcomer(record, newcomer, if is_certain { newcomer.copied_from } else { none })
  "{if @machine_of(record) == record { "replace" } else { "resume" }} {finding}"
}

// These agents are as unlucky as can be. Two of their reports have the same nonce, unless nothing
// else tells them apart.
fn World.next_nonce(edit self, agent: Agent) -> Text {
  report = (agent.record, agent.counter, agent.hardware)
  @sent.push(report)
  "n{@sent.count(earlier => earlier == report)}"
}

// Sends an agent's report twice, as if the first answer were lost.
fn World.report(edit self, at: Int) {
  // Reports take turns at having a new hostname, an empty one or none.
  hostnames: List<Text?> = ["pc-{@sent.size}", none, "", none, none]
  agent = Agent { ..@agents[at], hostname: hostnames[@sent.size % 5] }
  nonce = @next_nonce(agent)
  answer = agent.send(nonce)
  expect agent.send(nonce).body == answer.body

  expect not @ledger.filed.any(filed => filed.id == answer.text_at("check_in"))
  record = answer.text_at("record")
  expect not @ledger.counters(record).has(agent.counter)
  due = @receive(agent, record)
  expect @agents[at].obey(answer) == due
  expect answer.text_at("machine") == @machine_of(record)
  @ledger.filed.push(Filed {
    id: answer.text_at("check_in"),
    record,
    counter: agent.counter,
    hostname: agent.hostname,
    hardware: agent.hardware,
    minute: @ledger.minute,
    is_late: due.ends_with(" late"),
  })
}

fn World.install(edit self, hardware: Hardware, after_minutes: Int = 10) {
  @wait(after_minutes)
  @agents.push(Agent { record: "agent-{@agents.size}", hardware })
  @report(@agents.size - 1)
}

fn World.check_in(edit self, at: Int) {
  @agents[at].counter += 1
  @report(at)
}

fn World.merge(edit self, from: Text, into: Text) {
  is_possible = @machine_of(into) != from
  expect merge(from, into).status() == if is_possible { 201 } else { 409 }
  if is_possible {
    @note_merge(Link { from, into })
    @ledger.close_case(from, "same")
  }
}

fn World.undo(edit self, at: Int) {
  link = @ledger.links[at]
  expect undo(link.id).status() == if link.is_undone { 409 } else { 200 }
  if not link.is_undone { @ledger.close_case(link.from, "different") }
  @ledger.links[at].is_undone = true
}

// Whatever the rule for refusing is, a ruling of same outlasts any on the cases that are open.
fn World.check_ruling_stands(self, record: Text) {
  var after = copy @ledger
  for edit link in after.links {
    if @ledger.cases.any(case => case.id == link.from and case.settled is none) {
      link.is_undone = true
    }
  }

  expect after.machine_of(record) == @machine_of(record)
}

fn World.settle_as_same(edit self, case: Case) {
  best = case.candidates[0].record
  reply = settle(case.id, @machine_of(best))
  if @ledger.case_in_the_way(best) is some(first) {
    expect reply.status() == 409 and reply.text_at("error") == "settle_first"
    expect reply.text_at("message").words().has(first)
    return
  }

  expect reply.status() == 200
  if @machine_of(case.id) != @machine_of(best) { @note_merge(Link { from: case.id, into: best }) }
  @ledger.close_case(case.id, "same")
  @check_ruling_stands(case.id)
}

fn World.settle_as_different(edit self, case: Case) {
  is_merged_since = case.candidates.any(candidate => @machine_of(candidate.record) == case.id)
  expect settle(case.id, none).status() == if is_merged_since { 409 } else { 200 }
  if not is_merged_since { @ledger.rule_different(case.id) }
}

fn World.mark(edit self, kind: Kind, value: Text) {
  reply = mark(kind, value)
  expect reply.status() == if @ledger.is_marked(kind, value) { 409 } else { 201 }
  if reply.status() == 201 {
    @ledger.add_mark(Mark { id: reply.text_at("id"), kind, value })
  }
}

fn World.lift(edit self, at: Int) {
  edit chosen = @ledger.marks[at]
  expect lift(chosen.id).status() == if chosen.is_lifted { 409 } else { 200 }
  chosen.is_lifted = true
}

// The ledger settles the cases one by one.
fn World.separate(edit self, mark_id: Text) {
  expect separate(mark_id).int_at("open_cases") == 0
  for case in @ledger.open_cases(mark_id) { @ledger.rule_different(case.id) }
}

fn World.take_step(edit self, step: Step) {
  if @agents.is_empty() {
    @install(@hardware(Parts { serial: :x, disk: :x, address: :x }))
  }

  count = @agents.size
  match step {
    :install(parts) => @install(@hardware(parts))
    :reinstall(pick) => @install(@agents[pick % count].hardware)
    :check_in(pick) => @check_in(pick % count)
    :swap_parts(pick, parts) => {
      @agents[pick % count].hardware = @hardware(parts)
      @check_in(pick % count)
    }
    :clone(pick) => {
      @agents.push(@agents[pick % count])
      @check_in(count)
    }
    :merge(from, into) =>
      @merge(@machine_of(@agents[from % count].record), @agents[into % count].record)
    :undo(pick) => if not @ledger.links.is_empty() { @undo(pick % @ledger.links.size) }
    :settle(pick, is_same) => {
      open = @ledger.cases.filter(case => case.settled is none)
      if open.is_empty() { return }
      case = open[pick % open.size]
      if is_same { @settle_as_same(case) } else { @settle_as_different(case) }
    }
    :crash => {
      kill()
      start([])
    }
    :refit(pick, kind, fitting, part) => {
      added = @clues_of(part)
      refit(edit @agents[pick % count].hardware, kind, fitting, added)
    }
    :reinstall_soon(pick) => @install(@agents[pick % count].hardware, after_minutes: 2)
    :enroll_copy(pick) => {
      @agents.push(Agent { ..@agents[pick % count], counter: 0 })
      @report(count)
    }
    :move_counter(pick, shift) => {
      edit agent = @agents[pick % count]
      agent.counter = max(agent.counter + shift, 0)
    }
    // Every wait is an even number of minutes, so none ends just at REINSTALL_TIME.
    :pause => @wait(6)
    :mark(pick, kind) => {
      values = ledger.of_kind(@agents[pick % count].hardware, kind)
      if not values.is_empty() { @mark(kind, values[pick % values.size]) }
    }
    :lift(pick) => if not @ledger.marks.is_empty() { @lift(pick % @ledger.marks.size) }
    :separate(pick) => {
      // It prefers a mark that has something to separate.
      busy = @ledger.marks.filter(one => not @ledger.open_cases(one.id).is_empty())
      choices = if busy.is_empty() { @ledger.marks } else { busy }
      if not choices.is_empty() { @separate(choices[pick % choices.size].id) }
    }
    :hold(pick, backlog) => for _ in 0..backlog {
      @agents[pick % count].counter += 1
      @held.push(@agents[pick % count])
    }
    // The sender stays in the fleet, like a restored backup, so it may go on to reuse counters.
    :forward(pick) => if not @held.is_empty() {
      @agents.push(@held.remove(pick % @held.size))
      inventory = fetch<Entry>("/machines")
      @report(count)

      // This holds whatever the rule for what a machine shows is.
      if @ledger.filed.last()?.is_late == true { expect fetch<Entry>("/machines") == inventory }
    }
  }
}

// Every check-in is in the history of just one machine, which is the one that the model says.
fn World.compare_histories(self) {
  expected = @ledger.filed.group_by(filed => @machine_of(filed.record))
  expect machines() == expected.keys().sorted()
  for machine, filed in expected {
    expect history(machine) == filed.map(one => one.id).reversed()
  }
}

fn World.compare_cases(self, status: Str) {
  expected = @ledger.cases.filter(case => (case.settled is none) == (status == "open"))
  shown = fetch<Case>("/cases?status={status}")
  expect shown.sorted_by(case => case.id[..]) == expected.sorted_by(case => case.id[..])
}

data ShownMark is Json { id: Text, open_cases: Int }

fn World.compare_marks(self) {
  expected =
    @ledger.marks.map(one => ShownMark { id: one.id, open_cases: @ledger.open_cases(one.id).size })
  expect fetch<ShownMark>("/marks") == expected.reversed()
}

// A machine or a record, which also has a counter.
data Entry is Json { id: Text, hostname: Text?, hardware: Hardware, counter: Int? }

fn World.compare_machines(self) {
  for machine in fetch<Entry>("/machines") {
    expect machine.hostname == @ledger.shown_hostname(machine.id)
    expect machine.hardware == @ledger.shown_hardware(machine.id)
  }
}

fn World.compare_records(self) {
  for record in machines().flat_map(machine => fetch<Entry>("/machines/{machine}/records")) {
    expect record.hostname == @ledger.known_hostname(record.id)
    expect record.hardware == @ledger.known_hardware(record.id)
    expect record.counter == @ledger.counters(record.id).max()
  }
}

data ShownSighting is Json { record: Text }

fn World.compare_clues(self) {
  for kind in Kind.all {
    for value in Set.of(@ledger.filed.flat_map(filed => ledger.of_kind(filed.hardware, kind))) {
      shown = fetch<ShownSighting>("/sightings?kind={kind}&value={value}")
      expect Set.of(shown.map(one => one.record)) == @ledger.reporters(kind, value)
    }
  }
}

pub fn follow(steps: [Step]) {
  var world = World {}
  for step in steps {
    world.take_step(step)
    world.compare_cases("open")
    if step is :undo(_) | :settle(_, _) | :mark(_, _) | :lift(_) | :separate(_) {
      world.compare_histories()
      world.compare_machines()
      world.compare_marks()
    }
  }

  world.compare_histories()
  world.compare_machines()
  world.compare_records()
  world.compare_cases("settled")
  world.compare_clues()
  expect fetch<ShownMerge>("/merges").size == world.ledger.links.size
}
