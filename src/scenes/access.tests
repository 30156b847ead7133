// Who may use each route, and what a caller can learn or break.
import server/access_test { Customer }
import server/request_search
import server/scenarios { anonymous, wait }
import server/two_worlds
import /src/clues { Hardware }
import ./helpers/fleet { Agent, agent_client, enrolled, laptop, parts }
import ./helpers/server { with_server }
import ./helpers/technician {
  lift, mark, merge, separate, settle, technician, technician_token, undo,
}

with scenarios

// Passes through a resume, an overlap, a doubtful match, a ruling, a merge, an undo and a mark.
fn set_up_fleet(name: Str) -> Customer {
  var first = enrolled("{name}-1", laptop(name))
  wait(10m)
  _ = (enrolled("{name}-2", laptop(name)), first.check_in())
  for i in 3..=4 { _ = enrolled("{name}-{i}", laptop(name)) }
  _ = settle("{name}-3", none)
  _ = undo(merge("{name}-3", "{name}-1").text_at("id"))
  _ = merge("{name}-3", "{name}-1")
  _ = technician().get("/sightings?kind=serial&value=serial-{name}")
  _ = lift(mark(:serial, "serial-{name}").text_at("id"))
  _ = separate(mark(:disk, "disk-{name}").text_at("id"))
  Customer {
    people: [agent_client()],
    staff: [technician()],
    staff_only: ["/machines/*", "/sightings", "/merges/*", "/cases/*", "/marks/*"],
  }
}

test "only technicians can use the routes that aren't for agents" {
  set_time_limit(5m)
  access_test.run(with_server, set_up_fleet, [:shared("/enrollments"), :shared("/check-ins")])
}

test "a token that's in both lists is an agent's" {
  with_server(for_agents: technician_token, () => {
    expect technician().get("/machines").status() == 403
  })
}

test "neither an agent nor a stranger can tell what another machine has reported" {
  set_time_limit(5m)

  // Outsiders try every word and request of the first world, and an agent may learn that a guess is
  // right. So the secret is a check-in, with more clues, that only the second world has.
  theirs = Agent { record: "theirs", machine: "theirs", hardware: parts("s1 / d1 / a1") }
  with_secrets = Agent { ..theirs, counter: 1, hardware: parts("s1, s2 / d1, d2 / a1, a2") }
  two_worlds.run(with_server, worlds => {
    _ = (enrolled("mine", laptop("mine")), theirs.send("n"))
    _ = worlds.secretly_either(
      owner: technician(),
      outsiders: [agent_client(), anonymous()],
      () => theirs.send("n"),
      () => with_secrets.send("secret"),
    )

    // This evens up the counters, and leaves the last known clues in place.
    _ = Agent { ..theirs, counter: 2, hardware: Hardware {} }.send("n")
    _ = Agent { record: "mine", machine: "mine", counter: 1, hardware: laptop("mine") }.send("m")
    _ = Agent { record: "theirs", hardware: laptop("guess") }.send("guess")
  })
}

test "no sequence of requests breaks a rule" (seed: request_search.Seed) {
  set_time_limit(5m)
  request_search.run(with_server, seed, set_up_fleet)
}

test "an agent can't make, see, lift or separate a mark" {
  with_server(() => {
    path = "/marks/{mark(:disk, "stick").text_at("id")}"
    expect agent_client().post("/marks", `{"kind":"disk","value":"d"}`).status() == 403
    expect agent_client().get("/marks").status() == 403 and agent_client().get(path).status() == 403
    expect agent_client().post("{path}/{each("lift", "separate")}", "").status() == 403
  })
}

test "the health check needs no token" {
  with_server(reinstall_time: 0s, () => { expect anonymous().get("/healthz").status() == 200 })
}
