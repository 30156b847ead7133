// A small fleet that takes steps against the server, and checks each answer against the plain
// version in ledger.tests. It calls nothing of the server's but its routes.
import json { Json }
import random
import server/scenarios { Reply, kill, start, wait }
import ./clues { Hardware }
import ./fleet { Agent, history, listed, machines, merge, settle, technician, undo }
import ./ledger { Candidate, Evidence, Filed, Ledger, Link, Newcomer }

// There are so few clues that they're often shared.
pub type Part = absent | u | v | w | x | y | z
pub data Parts { serial: Part, disk: Part, address: Part }

// Chooses one of the agents, merges or cases, wrapping around.
pub type Pick = Int where 0 <= it < 8

pub type Step =
  | install(Parts)
  | reinstall(Pick)
  | check_in(Pick)
  | swap_parts(Pick, Parts)
  | clone(Pick)
  | merge(Pick, Pick)
  | undo(Pick)
  | settle(Pick, Bool)
  | crash

// Generated lists of steps are mostly short, and seldom build deep trees or long histories.
pub fn busy_steps(seed: Int, count: Size) -> List<Step> {
  var rng = random.new(seed), steps = List<Step>()
  for _ in 0..count {
    (one, other) = (rng.below(8), rng.below(8))
    (serial, disk, address) = (rng.below(7), rng.below(7), rng.below(7))
    parts = Parts { serial: Part.all[serial], disk: Part.all[disk], address: Part.all[address] }
    steps.push(match rng.below(16) {
      0 | 1 => :install(parts)
      2 | 3 => :reinstall(one)
      4 => :swap_parts(one, parts)
      5 => :clone(one)
      6..=8 => :merge(one, other)
      9 | 10 => :undo(one)
      11 => :settle(one, other < 4)
      else => :check_in(one)
    })
  }

  steps
}

fn Part.values(self) -> List<Text> {
  if self == :absent { [] } else { [@name] }
}

fn Parts.hardware(self) -> Hardware {
  Hardware { serials: @serial.values(), disks: @disk.values(), addresses: @address.values() }
}

data World { agents: List<Agent> = [], ledger: Ledger = Ledger {} }

fn World.machine_of(self, record: Text) -> Text { @ledger.machine_of(record) }

fn World.wait(edit self, minutes: Int) {
  wait(1m * minutes)
  @ledger.minute += minutes
}

data ShownMerge is Json { id: Text, from: Text, into: Text, evidence: List<Evidence> }
data ShownCase is Json { candidates: List<Candidate> }

fn shown_case(id: Text) -> ShownCase {
  json.decode<ShownCase>(technician().get("/cases/{id}").body)
}

fn World.note_latest_merge(edit self, from: Text, resumed_at: Int? = none) -> ShownMerge {
  latest = json.decode<ShownMerge>(technician().get("/merges?limit=1").json_at("items.0"))
  expect latest.from == from
  @ledger.links.push(Link { id: latest.id, from, into: latest.into, resumed_at })
  latest
}

// Whatever the weights are, a resume takes two kinds of clue that aren't shared, and doesn't add to
// a machine that's in question or that the newcomer is a copy of.
fn World.check_resume_is_safe(self, newcomer: Newcomer, chosen: Candidate) {
  machine = @machine_of(chosen.record)
  expect Set.of(chosen.evidence.filter(clue => clue.machines < 3).map(clue => clue.kind)).size >= 2
  expect not @ledger.is_in_question(machine)
  expect newcomer.copied_from.map(original => @machine_of(original)) != machine
}

// Works out what should become of a new record, and checks that just that did.
fn World.place_newcomer(edit self, record: Text, agent: Agent) {
  copied_from = if record == agent.record { none } else { some(agent.record) }
  newcomer = Newcomer { hardware: agent.hardware, copied_from }
  is_clone = @ledger.is_certain_clone(agent.record, agent.counter, agent.hardware)
  candidates = @ledger.candidates(newcomer, ruled_out: if is_clone { copied_from } else { none })
  verdict = ledger.verdict(candidates)
  expect (technician().get("/cases/{record}").status() == 200) == (verdict is :doubtful(_))
  match verdict {
    :new => {}
    :resume(chosen) => {
      @check_resume_is_safe(newcomer, chosen)
      made = @note_latest_merge(record, resumed_at: @ledger.filed.size)
      expect made.into == chosen.record and made.evidence == chosen.evidence
    }
    :doubtful(plausible) => {
      // Those with equal scores may come in any order.
      shown = shown_case(record).candidates
      expect shown.map(one => one.score) == plausible.map(one => one.score)
      expect shown.sorted_by(one => one.record[..]) == plausible.sorted_by(one => one.record[..])
    }
  }
}

// Sends an agent's report twice, as if the first answer were lost.
fn World.report(edit self, at: Int) {
  agent = @agents[at]
  nonce = "n{@ledger.filed.size}"
  answer = agent.send(nonce)
  expect agent.send(nonce).body == answer.body

  record = answer.text_at("record")
  expect not @ledger.filed.any(filed => filed.record == record and filed.counter >= agent.counter)
  if not @ledger.filed.any(filed => filed.record == record) { @place_newcomer(record, agent) }
  expect answer.text_at("machine") == @machine_of(record)
  @ledger.question_resumes(record)
  @ledger.filed.push(Filed {
    id: answer.text_at("check_in"),
    record,
    counter: agent.counter,
    hardware: agent.hardware,
    minute: @ledger.minute,
  })

  _ = @agents[at].obey(answer)
}

fn World.install(edit self, hardware: Hardware) {
  @wait(10)
  @agents.push(Agent { record: "agent-{@agents.size}", hardware })
  @report(@agents.size - 1)
}

fn World.check_in(edit self, at: Int) {
  @agents[at].counter += 1
  @report(at)
}

fn World.merge(edit self, from: Text, into: Text) {
  is_possible = @machine_of(into) != from
  expect merge(from, into).status() == if is_possible { 201 } else { 409 }
  if is_possible { _ = @note_latest_merge(from) }
}

fn World.undo(edit self, at: Int) {
  expect undo(@ledger.links[at].id).status() == if @ledger.links[at].is_undone { 409 } else { 200 }
  @ledger.links[at].is_undone = true
}

fn World.settle(edit self, id: Text, is_same: Bool) {
  case: Reply = technician().get("/cases/{id}")
  candidates =
    List.filled_by(case.int_at("candidates.size"), i => case.text_at("candidates.{i}.machine"))
  if is_same {
    expect settle(id, candidates[0]).status() == 200
    if @machine_of(id) != candidates[0] { _ = @note_latest_merge(id) }
    expect @machine_of(id) == candidates[0]
    for edit link in @ledger.links {
      if link.from == id { link.question = :settled }
    }
  } else if @ledger.links.find_where(link => link.from == id and not link.is_undone) is some(at) {
    expect settle(id, none).status() == 200
    @ledger.links[at].is_undone = true
  } else {
    expect settle(id, none).status() == if candidates.has(id) { 409 } else { 200 }
  }
}

fn World.take_step(edit self, step: Step) {
  if @agents.is_empty() {
    @install(Parts { serial: :x, disk: :x, address: :x }.hardware())
  }

  count = @agents.size
  match step {
    :install(parts) => @install(parts.hardware())
    :reinstall(pick) => @install(@agents[pick % count].hardware)
    :check_in(pick) => @check_in(pick % count)
    :swap_parts(pick, parts) => {
      @agents[pick % count].hardware = parts.hardware()
      @check_in(pick % count)
    }
    :clone(pick) => {
      @agents.push(@agents[pick % count])
      @check_in(count)
    }
    :merge(from, into) =>
      @merge(@machine_of(@agents[from % count].record), @agents[into % count].record)
    :undo(pick) => if not @ledger.links.is_empty() { @undo(pick % @ledger.links.size) }
    :settle(pick, is_same) => {
      open = listed("/cases", "id")
      if not open.is_empty() { @settle(open[pick % open.size], is_same) }
    }
    :crash => {
      kill()
      start([])
    }
  }
}

// Every check-in is in the history of just one machine, which is the one that the model says.
fn World.compare_with_server(self) {
  expected = @ledger.filed.group_by(filed => @machine_of(filed.record))
  expect machines() == expected.keys().sorted()
  for machine, filed in expected {
    expect history(machine) == filed.map(one => one.id).reversed()
  }
}

pub fn follow(steps: [Step]) {
  var world = World {}
  for step in steps {
    world.take_step(step)
    if step is :undo(_) | :settle(_, _) { world.compare_with_server() }
  }

  world.compare_with_server()
}
