// The routes for each machine's agent, which signs in with its machine's key.
import codec
import json { Json }
import server/auth
import server/http { Request, SignedIn }
import server/jobs as timers
import server/verbs { Verbs }
import ./queue
import ./state { database }

pub fn add_routes(edit router: http.Router<Text>) {
  router.with(http.Options { caller_kinds: ["agent"] }, group => {
    group.write("POST /agent/poll", poll)
  })

  router.background(() => {
    timers.when_due(
      database,
      s => s.machines.times(it => it.goes_quiet),
      (state, _, name) => { queue.mark_unresponsive(edit state, name) },
    )
  })
}

// Agents and users share one set of ids, and no user's id begins with this.
const id_prefix: Str = "machine:"

pub fn identify(request: http.SignInRequest) -> auth.SignIn<Text> {
  agent = auth.by_hash(request.bearer(), hash => {
    (name, _) =
      database.state().machines.find(it => it.key_hash, codec.hex(hash)) else return :unknown
    :found("{id_prefix}{name}", 0)
  })

  auth.restrict_to_routes_of_kind("agent", agent)
}

fn machine_of(agent: SignedIn<Text>) -> Text {
  agent.id.strip_prefix(id_prefix) else panic("only agents reach these routes")
}

data Work is Json {}

fn poll(agent: SignedIn<Text>, _request: Request) -> Work {
  name = machine_of(agent)
  database.change(agent, (state, tx) => {
    tx.allow_when_full()
    queue.note_poll(edit state, name, tx.now)
  })

  Work {}
}
