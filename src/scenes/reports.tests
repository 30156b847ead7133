// Check-ins, retries and clones.
import json
import tasks
import server/scenarios { anonymous, day, kill, start, wait }
import /src/clues { Hardware }
import ./helpers/fleet { Agent, agent_client, enrolled, laptop }
import ./helpers/server { with_server }
import ./helpers/technician { history, machines, technician }

with scenarios

test "a new machine keeps its identity, through a crash and a new disk" {
  with_server(() => {
    var agent = enrolled("a", laptop("a"))
    expect agent.told == "keep new a"
    kill()
    start([])
    expect agent.check_in() == "keep unchanged"
    agent.hardware.disks = ["bigger"]
    agent.counter += 10
    expect agent.check_in() == "keep repaired"
    expect agent.check_in() == "keep unchanged" and agent.record == "a"
  })
}

test "a report needs a token, and has to be well formed" {
  with_server(() => {
    body = `{"record":"a","nonce":"n","hardware":{}}`
    expect anonymous().post("/enrollments", body).status() == 401
    for bad in [`{}`, body.replace(`"a"`, `""`), body.replace(`"a"`, `"a/b"`)] {
      expect agent_client().post("/enrollments", bad).status() == 400
    }

    agent = enrolled("a", laptop("a"))
    for counter in [-1, 1 << 53] { expect Agent { ..agent, counter }.send("n").status() == 400 }
    stranger = Agent { ..agent, record: "b", counter: 1 }
    expect stranger.send("n").text_at("error") == "not_enrolled"
  })
}

test "a clone on other hardware is told to replace its identity, whichever calls first" {
  with_server(() => {
    var original = enrolled("a", laptop("a"))
    var clone = Agent { ..original, hardware: laptop("b") }
    original_is_first = each(true, false)
    if original_is_first { expect original.check_in() == "keep unchanged" }
    expect clone.check_in() == "replace cloned" and clone.record != "a"
    expect original.check_in() == "keep unchanged"
    expect clone.check_in() == "keep unchanged"
  })
}

test "an image that was cloned before it enrolled makes two records" {
  with_server(() => {
    _ = enrolled("a", laptop("a"))
    clone = enrolled("a", laptop("b"))
    expect clone.told == "replace cloned {clone.record}" and clone.record != "a"
  })
}

test "when exact clones check in at the same time, only one keeps the identity" {
  with_server(() => {
    agent = Agent { ..enrolled("a", laptop("a")), counter: 1 }
    answers = simulate(only: [], () => tasks.map_index(3, i => agent.send("nonce-{i}")))
    expect answers.count(answer => answer.text_at("action") == "keep") == 1
    expect Set.of(answers.map(answer => answer.text_at("record"))).size == 3
  })
}

test "a retry isn't taken for a clone, however late it comes" {
  with_server(() => {
    agent = Agent { ..enrolled("a", laptop("a")), counter: 1 }
    clone = Agent { ..agent, hardware: laptop("b") }
    (first, first_of_clone) = (agent.send("n"), clone.send("m"))
    wait(day * 3)
    expect agent.send("n").body == first.body and clone.send("m").body == first_of_clone.body
  })
}

test "a clone isn't taken for a retry, even if it makes the same nonce" {
  with_server(() => {
    original = Agent { record: "a", machine: "a", hardware: laptop("a"), counter: each(0, 1) }
    if original.counter > 0 { _ = enrolled("a", laptop("a")) }
    clone = Agent { ..original, hardware: laptop("b") }
    (first, first_of_clone) = (original.send("n"), clone.send("n"))
    expect first_of_clone.text_at("action") == "replace" and machines().size == 2
    expect original.send("n").body == first.body and clone.send("n").body == first_of_clone.body
  })
}

test "whatever fails, a report that's retried is filed once" {
  with_server(() => {
    agent = Agent { ..enrolled("a", laptop("a")), counter: 1 }
    _ = simulate(() => agent.send("n"))
    expect agent.send("n").text_at("action") == "keep"
    expect machines() == ["a"] and history("a").size == 2
  })
}

test "a report's hostname, record and nonce may be just as long as their limits" {
  with_server(reinstall_time: 0s, () => {
    (record, nonce, hostname) = ("r".repeat(64), "n".repeat(64), "h".repeat(255))
    longest = Agent { record, hostname, hardware: Hardware {} }
    expect Agent { ..longest, hostname: "{hostname}h" }.send(nonce).status() == 400
    expect Agent { ..longest, record: "{record}r" }.send(nonce).status() == 400
    expect longest.send("{nonce}n").status() == 400 and machines() == []

    expect longest.send(nonce).status() == 200
    expect technician().get("/machines/{record}").text_at("hostname") == hostname
  })
}

test "a report's idempotency key is ignored, and a technician may send a report too" {
  with_server(reinstall_time: 0s, () => {
    for (record, client) in [("a", agent_client()), ("b", agent_client()), ("c", technician())] {
      hardware = Hardware { serials: ["S{record}"] }
      body = json.object().put("record", record).put("nonce", "n").put("hardware", hardware)
      answer = client.with_header("Idempotency-Key", "k").post("/enrollments", body.finish())
      expect ["action", "finding", "machine"].map(field => answer.text_at(field))
        == ["keep", "new", record]
    }

    expect machines() == ["a", "b", "c"]
  })
}
