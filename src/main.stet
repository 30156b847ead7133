// An enrollment service that keeps one record for each machine. NOTES.md lists the rules that must
// always hold, and README.md says what checks each of them.

import cores
import settings
import system
import server/auth
import server/config
import server/http
import server/saved_state
import server/saved_state_disk
import ./agents
import ./cases
import ./earlier/upgrade
import ./intake { Policy }
import ./inventory
import ./lineage
import ./marks
import ./merges
import ./merging
import ./state { database, technician_role }

// `merge` is for technicians, and `resume` has to prove that no shared clue is behind it, and that
// the machine isn't in question.
claim never uses lineage.attach except [merging.merge, merging.resume]

const routes_for_agents: List<Text> = ["POST /enrollments", "POST /check-ins"]

fn add_routes(edit router: http.Router<Text>) {
  // Any other route that's added later is for technicians, unless it's listed here.
  claim before http.Router.adds(_, route, _) {
    route.entry is :staff
      or (routes_for_agents.has(route.text) and route.entry is :credential)
      or route.text == "GET /healthz"
  }

  agents.add_routes(edit router)
  cases.add_routes(edit router)
  inventory.add_routes(edit router)
  marks.add_routes(edit router)
  merges.add_routes(edit router)
  router.health("/healthz", () => true)
}

data Tokens { agents: config.Tokens, technicians: config.Tokens }

fn sign_in(request: http.SignInRequest, tokens: Tokens) -> auth.SignIn<Text> {
  // Agents come first, so that a token that's in both lists by mistake has the lesser role.
  if auth.verify_token(request.bearer(), tokens.agents) is some(proof) {
    return auth.by_proof(proof, 0)
  }

  auth.by_proof(auth.verify_token(request.bearer(), tokens.technicians), technician_role)
}

fn main() {
  system.private_file_modes()  // so that this machine's other users can't read what it saves
  host = settings.host("HOST") else "127.0.0.1"
  port = settings.port("PORT") else 8080
  tokens = Tokens {
    agents: config.tokens_from_env("AGENT_TOKENS"),
    technicians: config.tokens_from_env("TECHNICIAN_TOKENS"),
  }

  policy = Policy { reinstall_time: settings.duration("REINSTALL_TIME") else 5m }
  http_config = http.Config { max_body: 65_536, staff_role: technician_role }

  // Check the settings first, since opening the data may upgrade it, and that can't be undone.
  http_config.validate(host)
  with saved_state.Store = saved_state_disk.open(database), settings.Given = settings.give(policy) {
    upgrade.run()
    cores.each(config.core_count(port), _ => {
      http.serve(
        host,
        port,
        http_config,
        request => sign_in(request, tokens),
        http.coded_errors,
        add_routes,
        store: database.upkeep(),
      )
    })
  }
}
