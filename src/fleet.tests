// A well-behaved agent and a technician, for the scenes in main.tests.
import json
import server/scenarios { Reply, TestClient, as_user }
import ./clues { Hardware, Kind }

pub const agent_token = "agent-token-for-tests"
pub const technician_token = "technician-token-for-tests"

pub fn technician() -> TestClient {
  as_user("tess").with_header("authorization", "Bearer {technician_token}")
}

pub fn merge(from: Str, into: Str) -> Reply {
  technician().post("/merges", json.object().put("from", from).put("into", into).finish())
}

pub fn undo(merge_id: Str) -> Reply { technician().post("/merges/{merge_id}/undo", "") }

// Settles a case by naming the machine that its record is part of, or none if it's a different one.
pub fn settle(case: Str, same_as: Str?) -> Reply {
  ruling = match same_as {
    some(machine) => json.object().put("outcome", "same").put("machine", machine).finish()
    none => `{"outcome":"different"}`
  }

  technician().post("/cases/{case}/settle", ruling)
}

pub fn mark(kind: Kind, value: Str) -> Reply {
  technician().post("/marks", json.object().put("kind", kind.name).put("value", value).finish())
}

pub fn lift(mark_id: Str) -> Reply { technician().post("/marks/{mark_id}/lift", "") }

pub fn separate(mark_id: Str) -> Reply { technician().post("/marks/{mark_id}/separate", "") }

pub fn agent_client() -> TestClient {
  as_user("fleet").with_header("authorization", "Bearer {agent_token}")
}

// Hardware that shares no clue with that of another name.
pub fn laptop(name: Str) -> Hardware {
  Hardware { serials: ["serial-{name}"], disks: ["disk-{name}"], addresses: ["address-{name}"] }
}

// Copying one of these is like cloning its disk.
pub data Agent {
  record: Text,
  hardware: Hardware,
  hostname: Text? = none,
  machine: Text = "",
  counter: Int = 0,
  told: Text = "",  // its enrollment's action, finding and machine, as in "resume reinstalled a"
}

// Sends the current report, without taking in the answer.
pub fn Agent.send(self, nonce: Str) -> Reply {
  var body = json.object().put("record", @record).put("nonce", nonce).put("hardware", @hardware)
  if @hostname is some(hostname) { body = body.put("hostname", hostname) }
  if @counter == 0 { return agent_client().post("/enrollments", body.finish()) }
  agent_client().post("/check-ins", body.put("machine", @machine).put("counter", @counter).finish())
}

// Takes in an answer, and returns its action and finding, as in "keep new".
pub fn Agent.obey(edit self, answer: Reply) -> Text {
  @record = answer.text_at("record")
  @machine = answer.text_at("machine")
  "{answer.text_at("action")} {answer.text_at("finding")}"
}

pub fn Agent.check_in(edit self) -> Text {
  @counter += 1
  @obey(@send(new_nonce()))
}

fn new_nonce() -> Text { "{Random.below(1 << 60)}" }

pub fn enrolled(record: Str, hardware: Hardware, hostname: Text? = none) -> Agent {
  var agent = Agent { record, hardware, hostname }
  outcome = agent.obey(agent.send(new_nonce()))
  agent.told = "{outcome} {agent.machine}"
  agent
}

// Returns one field of each item in a list, reading it three at a time.
pub fn listed(path: Str, field: Str) -> List<Text> {
  var values = List<Text>(), cursor = ""
  loop {
    page =
      technician().get("{path}{if path.contains("?") { "&" } else { "?" }}limit=3&cursor={cursor}")
    for i in 0..page.int_at("items.size") { values.push(page.text_at("items.{i}.{field}")) }
    if page.json_at("next") == "null" { return values }
    cursor = page.text_at("next")
  }
}

pub fn machines() -> List<Text> { listed("/machines", "id") }

// Returns the ids of a machine's check-ins, newest first.
pub fn history(machine: Str) -> List<Text> { listed("/machines/{machine}/check-ins", "id") }
