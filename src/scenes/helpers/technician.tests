// What a technician does, and sees.
import json { Json }
import server/scenarios { Reply, TestClient, as_user }
import /src/clues { Hardware, Kind }

pub const technician_token = "technician-token-for-tests"

pub fn technician() -> TestClient {
  as_user("tess").with_header("authorization", "Bearer {technician_token}")
}

// ## Changes

pub fn merge(from: Str, into: Str) -> Reply {
  technician().post("/merges", json.object().put("from", from).put("into", into).finish())
}

pub fn undo(merge_id: Str) -> Reply { technician().post("/merges/{merge_id}/undo", "") }

// Settles a case by naming the machine that its record is part of, or none if it's a different one.
pub fn settle(case: Str, same_as: Str?) -> Reply {
  ruling = match same_as {
    some(machine) => json.object().put("outcome", "same").put("machine", machine).finish()
    none => `{"outcome":"different"}`
  }

  technician().post("/cases/{case}/settle", ruling)
}

pub fn mark(kind: Kind, value: Str) -> Reply {
  technician().post("/marks", json.object().put("kind", kind.name).put("value", value).finish())
}

pub fn lift(mark_id: Str) -> Reply { technician().post("/marks/{mark_id}/lift", "") }

pub fn separate(mark_id: Str) -> Reply { technician().post("/marks/{mark_id}/separate", "") }

// ## Views

// Returns one field of each item in a list, reading it three at a time.
pub fn listed(path: Str, field: Str) -> List<Text> {
  var values = List<Text>(), cursor = ""
  loop {
    page =
      technician().get("{path}{if path.contains("?") { "&" } else { "?" }}limit=3&cursor={cursor}")
    for i in 0..page.int_at("items.size") { values.push(page.text_at("items.{i}.{field}")) }
    if page.json_at("next") == "null" { return values }
    cursor = page.text_at("next")
  }
}

pub fn machines() -> List<Text> { listed("/machines", "id") }

// Returns the ids of a machine's check-ins, newest first.
pub fn history(machine: Str) -> List<Text> { listed("/machines/{machine}/check-ins", "id") }

pub fn counters(machine: Str) -> List<Int> {
  page = technician().get("/machines/{machine}/check-ins")
  List.filled_by(page.int_at("items.size"), i => page.int_at("items.{i}.counter"))
}

data Entry is Json { hostname: Text?, hardware: Hardware }

// Writes a machine or a record as "hostname: serials / disks / addresses".
pub fn described(entry_json: Str) -> Text {
  Entry { hostname, hardware } = json.decode<Entry>(entry_json)
  kinds = [hardware.serials, hardware.disks, hardware.addresses].map(values => values.join(", "))
  "{hostname else "unnamed"}: {kinds.join(" / ")}"
}

pub fn shown_machine(id: Str) -> Text { described(technician().get("/machines/{id}").body) }

pub fn shown_record(machine: Str, at: Int) -> Text {
  described(technician().get("/machines/{machine}/records").json_at("items.{at}"))
}

// Returns each candidate of a case as its machine, its score and its objections.
pub fn candidates(case: Str) -> List<Text> {
  shown = technician().get("/cases/{case}")
  List.filled_by(shown.int_at("candidates.size"), i => {
    at = "candidates.{i}"
    (machine, score) = (shown.text_at("{at}.machine"), shown.int_at("{at}.score"))
    "{machine} {score} {shown.json_at("{at}.objections")}"
  })
}

pub fn open_cases(mark_id: Str) -> Int { technician().get("/marks/{mark_id}").int_at("open_cases") }

// ## Requests that change nothing

fn snapshot() -> List<Text> {
  paths = ["/cases", "/cases?status=settled", "/merges", "/machines", "/marks"]
  paths.map(path => technician().get(path).body)
}

// Expects `same` to be refused for the sake of the case `first`.
pub fn expect_to_wait(case: Str, machine: Str, first: Str) {
  before = snapshot()
  refusal = settle(case, machine)
  expect refusal.status() == 409 and refusal.text_at("error") == "settle_first"
  expect refusal.text_at("message").words().has(first) and snapshot() == before
}

pub fn expect_nothing_to_separate(mark_id: Str) {
  before = snapshot()
  expect separate(mark_id).status() == 200 and snapshot() == before
}
