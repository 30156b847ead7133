// Runs the real server on a simulated network, disk and clock.
import server/scenarios
import /src/main
import ./fleet { agent_token }
import ./technician { technician_token }

// Without a `reinstall_time`, the server has its default of five minutes.
pub fn server_settings(reinstall_time: Duration?, for_agents: Str = agent_token) -> List<Text> {
  var settings = List<Text>()
  settings += ["AGENT_TOKENS=fleet:{for_agents}", "TECHNICIAN_TOKENS=tess:{technician_token}"]
  if reinstall_time is some(time) { settings.push("REINSTALL_TIME={time}") }
  settings
}

pub fn with_server(reinstall_time: Duration? = none, for_agents: Str = agent_token, scene: fn()) {
  scenarios.run(main.main, settings: server_settings(reinstall_time, for_agents), scene)
}
