// A small fleet, and a plain model of which machine each of its check-ins belongs to. It calls
// nothing of the server's but its routes.
import random
import server/scenarios { Reply, kill, start, wait }
import ./clues { Hardware }
import ./fleet { Agent, history, listed, machines, merge, settle, technician, undo }

// There are so few clues that they're often shared.
pub type Part = absent | u | v | w | x | y | z
pub data Parts { serial: Part, disk: Part, address: Part }

// Chooses one of the agents, merges or cases, wrapping around.
pub type Pick = Int where 0 <= it < 8

pub type Step =
  | install(Parts)
  | reinstall(Pick)
  | check_in(Pick)
  | swap_parts(Pick, Parts)
  | clone(Pick)
  | merge(Pick, Pick)
  | undo(Pick)
  | settle(Pick, Bool)
  | crash

// Generated lists of steps are mostly short, and seldom build deep trees or long histories.
pub fn busy_steps(seed: Int, count: Size) -> List<Step> {
  var rng = random.new(seed), steps = List<Step>()
  for _ in 0..count {
    (one, other) = (rng.below(8), rng.below(8))
    (serial, disk, address) = (rng.below(7), rng.below(7), rng.below(7))
    parts = Parts { serial: Part.all[serial], disk: Part.all[disk], address: Part.all[address] }
    steps.push(match rng.below(16) {
      0 | 1 => :install(parts)
      2 | 3 => :reinstall(one)
      4 => :swap_parts(one, parts)
      5 => :clone(one)
      6..=8 => :merge(one, other)
      9 | 10 => :undo(one)
      11 => :settle(one, other < 4)
      else => :check_in(one)
    })
  }

  steps
}

fn Part.values(self) -> List<Text> {
  if self == :absent { [] } else { [@name] }
}

fn Parts.hardware(self) -> Hardware {
  Hardware { serials: @serial.values(), disks: @disk.values(), addresses: @address.values() }
}

data Filed { id: Text, record: Text, counter: Int, hardware: Hardware }
type Question = unasked | open | settled

data Link {
  id: Text,
  from: Text,
  into: Text,
  // If the service made it, the position in `filed` of the report that did.
  resumed_at: Int? = none,
  question: Question = :unasked,
  is_undone: Bool = false,
}

data World { agents: List<Agent> = [], filed: List<Filed> = [], links: List<Link> = [] }

fn World.machine_of(self, record: Text) -> Text {
  link = @links.first_where(link => link.from == record and not link.is_undone) else return record
  @machine_of(link.into)
}

// Whether `record` has reported one of these clues, and fewer than three machines have.
fn World.has_rare_clue(
  self,
  record: Text,
  sent: Hardware,
  kind: fn(Hardware) -> List<Text>,
) -> Bool {
  kind(sent).any(value => {
    reports = @filed.filter(filed => kind(filed.hardware).has(value))
    holders = Set.of(reports.map(filed => @machine_of(filed.record)))
    reports.any(filed => filed.record == record) and holders.size < 3
  })
}

// Whether one of the clues that the inventory shows for this machine has gone, and another has
// come.
fn World.has_replaced(
  self,
  machine: Text,
  sent: Hardware,
  kind: fn(Hardware) -> List<Text>,
) -> Bool {
  latest = @filed.last_where(filed => @machine_of(filed.record) == machine) else return false
  shown = @filed.last_where(
    filed => filed.record == latest.record and kind(filed.hardware).size > 0
  ) else return false
  (was, now) = (Set.of(kind(shown.hardware)), Set.of(kind(sent)))
  not now.has_all(was) and not was.has_all(now)
}

fn World.objects_to_address(self, record: Text, sent: Hardware) -> Bool {
  machine = @machine_of(record)
  is_excused = @has_rare_clue(record, sent, hardware => hardware.serials)
    and @has_rare_clue(record, sent, hardware => hardware.disks)
    and not @has_replaced(machine, sent, hardware => hardware.disks)
  @has_replaced(machine, sent, hardware => hardware.addresses) and not is_excused
}

fn World.is_in_question(self, record: Text) -> Bool {
  @links.any(
    link => link.question == :open
      and not link.is_undone
      and @machine_of(link.from) == @machine_of(record)
  )
}

// A record that checks in again questions each resume of its machine since it last did.
fn World.question_resumes(edit self, record: Text) {
  last = @filed.find_last_where(filed => filed.record == record) else return
  for at in 0..@links.size {
    link = @links[at]
    is_since = link.resumed_at is some(position) and position > last
    if is_since and link.question == :unasked and @machine_of(link.from) == @machine_of(record) {
      @links[at].question = :open
    }
  }
}

fn World.check_resume(self, into: Text, sent: Hardware) {
  kinds = [
    @has_rare_clue(into, sent, hardware => hardware.serials),
    @has_rare_clue(into, sent, hardware => hardware.disks),
    @has_rare_clue(into, sent, hardware => hardware.addresses),
  ]
  expect kinds.count(matches => matches) >= 2
  expect not @objects_to_address(into, sent) and not @is_in_question(into)
}

fn World.check_objections(self, id: Text, sent: Hardware) {
  case: Reply = technician().get("/cases/{id}")
  for i in 0..case.int_at("candidates.size") {
    record = case.text_at("candidates.{i}.record")
    objections = case.json_at("candidates.{i}.objections")
    expect objections.contains("other_address") == @objects_to_address(record, sent)
    expect objections.contains("in_question") == @is_in_question(record)
  }
}

fn World.note_latest_merge(edit self, from: Text, resumed_at: Int? = none) {
  latest = technician().get("/merges")
  expect latest.text_at("items.0.from") == from
  @links.push(Link {
    id: latest.text_at("items.0.id"),
    from,
    into: latest.text_at("items.0.into"),
    resumed_at,
  })
}

// Sends an agent's report twice, as if the first answer were lost.
fn World.report(edit self, at: Int) {
  agent = @agents[at]
  nonce = "n{@filed.size}"
  answer = agent.send(nonce)
  expect agent.send(nonce).body == answer.body

  (record, machine) = (answer.text_at("record"), answer.text_at("machine"))
  expect not @filed.any(filed => filed.record == record and filed.counter >= agent.counter)
  if not @filed.any(filed => filed.record == record) and machine != record {
    expect record == agent.record or machine != @machine_of(agent.record)
    @note_latest_merge(record, resumed_at: @filed.size)
    @check_resume(@links[@links.size - 1].into, agent.hardware)
  }

  if answer.text_at("finding") == "doubtful" { @check_objections(record, agent.hardware) }
  expect machine == @machine_of(record)
  @question_resumes(record)
  id = answer.text_at("check_in")
  @filed.push(Filed { id, record, counter: agent.counter, hardware: agent.hardware })
  _ = @agents[at].obey(answer)
}

fn World.install(edit self, hardware: Hardware) {
  wait(10m)
  @agents.push(Agent { record: "agent-{@agents.size}", hardware })
  @report(@agents.size - 1)
}

fn World.check_in(edit self, at: Int) {
  @agents[at].counter += 1
  @report(at)
}

fn World.merge(edit self, from: Text, into: Text) {
  is_possible = @machine_of(into) != from
  expect merge(from, into).status() == if is_possible { 201 } else { 409 }
  if is_possible { @note_latest_merge(from) }
}

fn World.undo(edit self, at: Int) {
  expect undo(@links[at].id).status() == if @links[at].is_undone { 409 } else { 200 }
  @links[at].is_undone = true
}

fn World.settle(edit self, id: Text, is_same: Bool) {
  case: Reply = technician().get("/cases/{id}")
  candidates =
    List.filled_by(case.int_at("candidates.size"), i => case.text_at("candidates.{i}.machine"))
  if is_same {
    expect settle(id, candidates[0]).status() == 200
    if @machine_of(id) != candidates[0] { @note_latest_merge(id) }
    expect @machine_of(id) == candidates[0]
    for edit link in @links {
      if link.from == id { link.question = :settled }
    }
  } else if @links.find_where(link => link.from == id and not link.is_undone) is some(at) {
    expect settle(id, none).status() == 200
    @links[at].is_undone = true
  } else {
    expect settle(id, none).status() == if candidates.has(id) { 409 } else { 200 }
  }
}

fn World.take_step(edit self, step: Step) {
  if @agents.is_empty() {
    @install(Parts { serial: :x, disk: :x, address: :x }.hardware())
  }

  count = @agents.size
  match step {
    :install(parts) => @install(parts.hardware())
    :reinstall(pick) => @install(@agents[pick % count].hardware)
    :check_in(pick) => @check_in(pick % count)
    :swap_parts(pick, parts) => {
      @agents[pick % count].hardware = parts.hardware()
      @check_in(pick % count)
    }
    :clone(pick) => {
      @agents.push(@agents[pick % count])
      @check_in(count)
    }
    :merge(from, into) =>
      @merge(@machine_of(@agents[from % count].record), @agents[into % count].record)
    :undo(pick) => if not @links.is_empty() { @undo(pick % @links.size) }
    :settle(pick, is_same) => {
      open = listed("/cases", "id")
      if not open.is_empty() { @settle(open[pick % open.size], is_same) }
    }
    :crash => {
      kill()
      start([])
    }
  }
}

// Every check-in is in the history of just one machine, which is the one that the model says.
fn World.compare_with_server(self) {
  expected = @filed.group_by(filed => @machine_of(filed.record))
  expect machines() == expected.keys().sorted()
  for machine, filed in expected {
    expect history(machine) == filed.map(one => one.id).reversed()
  }
}

pub fn follow(steps: [Step]) {
  var world = World {}
  for step in steps {
    world.take_step(step)
    if step is :undo(_) | :settle(_, _) { world.compare_with_server() }
  }

  world.compare_with_server()
}
