// Hardware, and a well-behaved agent that reports it.
import json
import server/scenarios { Reply, TestClient, as_user }
import /src/clues { Hardware }

// ## Hardware

// Reads hardware that's written as "serials / disks / addresses".
pub fn parts(text: Str) -> Hardware {
  kinds = text.split('/').map(kind => kind.split(',').map(clue => "{clue.trim()}"))
  Hardware { serials: kinds[0], disks: kinds[1], addresses: kinds[2] }
}

// Hardware that shares no clue with that of another name.
pub fn laptop(name: Str) -> Hardware {
  Hardware { serials: ["serial-{name}"], disks: ["disk-{name}"], addresses: ["address-{name}"] }
}

// A PC on a bench with one USB stick and one dock.
pub fn bench_pc(number: Int) -> Hardware { parts(" / D{number}, stick / dock") }

// ## Agents

pub const agent_token = "agent-token-for-tests"

pub fn agent_client() -> TestClient {
  as_user("fleet").with_header("authorization", "Bearer {agent_token}")
}

// Copying one of these is like cloning its disk.
pub data Agent {
  record: Text,
  hardware: Hardware,
  hostname: Text? = none,
  machine: Text = "",
  counter: Int = 0,
  told: Text = "",  // its enrollment's action, finding and machine, as in "resume reinstalled a"
}

// Sends the current report, without taking in the answer.
pub fn Agent.send(self, nonce: Str) -> Reply {
  var body = json.object().put("record", @record).put("nonce", nonce).put("hardware", @hardware)
  if @hostname is some(hostname) { body = body.put("hostname", hostname) }
  if @counter == 0 { return agent_client().post("/enrollments", body.finish()) }
  agent_client().post("/check-ins", body.put("machine", @machine).put("counter", @counter).finish())
}

// Takes in an answer, and returns its action and finding, as in "keep new".
pub fn Agent.obey(edit self, answer: Reply) -> Text {
  @record = answer.text_at("record")
  @machine = answer.text_at("machine")
  "{answer.text_at("action")} {answer.text_at("finding")}"
}

pub fn Agent.check_in(edit self) -> Text {
  @counter += 1
  @obey(@send(new_nonce()))
}

fn new_nonce() -> Text { "{Random.below(1 << 60)}" }

pub fn enrolled(record: Str, hardware: Hardware, hostname: Text? = none) -> Agent {
  var agent = Agent { record, hardware, hostname }
  outcome = agent.obey(agent.send(new_nonce()))
  agent.told = "{outcome} {agent.machine}"
  agent
}

// Sends a check-in with this counter, and returns its action, its finding and its machine.
pub fn arrive(agent: Agent, counter: Int) -> Text {
  var sender = Agent { ..agent, counter: counter - 1 }
  outcome = sender.check_in()
  if sender.record == agent.record { "{outcome} {sender.machine}" } else { "{outcome} as a copy" }
}
