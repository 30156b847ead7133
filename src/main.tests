// These tests run the real server on a simulated network, disk and clock.
import server/scenarios { TestClient, anonymous, as_user, kill, start }

with scenarios

const agent_token = "agent-token-for-tests"

fn with_server(scene: fn()) {
  scenarios.run(main, settings: ["AGENT_TOKENS=fleet:{agent_token}"], scene)
}

fn fleet() -> TestClient {
  as_user("fleet").with_header("authorization", "Bearer {agent_token}")
}

test "an agent keeps its id unless that's taken, even after a crash" {
  with_server(() => {
    expect fleet().post("/enrollments", `{"record":"a","hardware":{}}`).text_at("action") == "keep"
    kill()
    start([])
    again = fleet().post("/enrollments", `{"record":"a","hardware":{}}`)
    expect again.text_at("action") == "replace" and again.text_at("record") != "a"
  })
}

test "enrolling takes a token and a well-formed id" {
  with_server(() => {
    expect anonymous().post("/enrollments", `{"record":"a","hardware":{}}`).status() == 401
    for body in [`{}`, `{"record":"","hardware":{}}`, `{"record":"a/b","hardware":{}}`] {
      expect fleet().post("/enrollments", body).status() == 400
    }
  })
}
