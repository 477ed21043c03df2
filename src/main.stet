// A batch queue with backfill. NOTES.md lists the rules that must always hold.
//
// - accounts, agents, jobs and machines have the routes, and admins keeps administrators in order.
// - They edit the stored data (state) through queue for jobs, cluster for machines, and liveness
//   for whether a machine's agent is alive.
// - After each edit, dispatch runs the scheduler, which is round, backfill, reservation and node.
// - For reads, forecast and outlook play the same scheduler forward.
// - stored_rules says what's checked and proved of every change, in the terms of stored_facts and
//   promise. proofs/ has the other terms, and the lemmas.

import cores
import settings
import system
import server/auth
import server/config
import server/http
import server/members
import server/saved_state
import ./accounts
import ./admins
import ./agents
import ./jobs
import ./liveness { DownAfter }
import ./machines
import ./round_limits { round_cpu }
import ./state { admin_role, database }

fn add_routes(edit router: http.Router<Text>, is_restart_saved: Bool) {
  accounts.add_routes(edit router)
  agents.add_routes(edit router)
  jobs.add_routes(edit router)
  machines.add_routes(edit router)
  liveness.add_timers(edit router, is_restart_saved)
  router.health("/healthz", () => true)
}

fn sign_in(request: http.SignInRequest) -> auth.SignIn<Text> {
  agent = agents.identify(request)
  if agent is :known(_) { return agent }
  members.identify_caller(request, database.members())
}

// If this can't be saved, as on a full disk, the server should still start and answer reads.
fn try_save_restart() -> Bool {
  liveness.save_restart() catch e {
    Log.line("couldn't give the agents time to poll again: {e}")
    return false
  }

  true
}

fn main() {
  system.private_file_modes()  // so that this machine's other users can't read what it saves
  host = settings.host("HOST") else "127.0.0.1"
  port = settings.port("PORT") else 8080
  wait = DownAfter.from_env()
  http_config = http.Config {
    max_body: 65_536,
    max_background_slice: round_cpu,
    staff_role: admin_role,
    logged_params: ["id", "name"],
  }

  // Check the settings first, since opening the data may upgrade it, and that can't be undone.
  http_config.validate(host)
  with settings.Given = settings.give(wait), saved_state.Store = database.open() {
    admins.add_from_env()
    is_restart_saved = try_save_restart()
    cores.each(config.core_count(port), _ => {
      http.serve(
        host,
        port,
        http_config,
        sign_in,
        http.coded_errors,
        router => add_routes(edit router, is_restart_saved),
        store: database.upkeep(),
      )
    })
  }
}
