// The routes for each machine's agent, which signs in with its machine's key.
import codec
import json { Json }
import server/auth
import server/http { Request, Response, SignedIn }
import server/verbs { Verbs }
import ./liveness
import ./queue
import ./round_limits { runs_a_round }
import ./state { agent_prefix, Assignment, database, machine_of_agent, State }

pub fn add_routes(edit router: http.Router<Text>) {
  router.with(http.Options { ..runs_a_round, caller_kinds: ["agent"] }, group => {
    group.write("POST /agent/poll", poll)
    group.write("POST /agent/jobs/:id/report", report)
  })
}

pub fn identify(request: http.SignInRequest) -> auth.SignIn<Text> {
  agent = auth.by_hash(request.bearer(), hash => {
    (name, _) =
      database.state().machines.find(it => it.key_hash, codec.hex(hash)) else return :unknown
    :found("{agent_prefix}{name}", 0)
  })

  auth.restrict_to_routes_of_kind("agent", agent)
}

fn machine_of(agent_id: Str) -> Text {
  machine_of_agent(agent_id) else panic("only agents reach these routes")
}

type Action = run | stop

data AssignmentView {
  job: Text,
  action: Action,
  command: Text,
  machines: List<Text>,  // all of the job's, in the same order for each agent
  cores: Int,
  memory_mb: Int,
  stop_at: Moment,
}

data Work is Json { assignments: List<AssignmentView> }

fn view(state: State, id: Str, assignment: Assignment, now: Moment) -> AssignmentView {
  job = state.jobs.get(id) else panic("an assignment has its job")
  run = job.run else panic("an assigned job has started")
  AssignmentView {
    job: id,
    action: if job.should_stop(now) { :stop } else { :run },
    command: job.command,
    machines: run.parts.map(part => part.machine),
    cores: assignment.share.cores,
    memory_mb: assignment.share.memory_mb,
    stop_at: assignment.stop_at,
  }
}

// Each poll lists all of the machine's assignments, so a lost reply loses nothing.
fn poll(agent: SignedIn<Text>, request: Request) -> Work {
  name = machine_of(agent.id)
  database.change(agent, (state, tx) => {
    tx.allow_when_full()
    liveness.note_poll(edit state, name, tx.now)
  })

  now = Clock.now()
  database.read(request, state => work_for(state, name, now))
}

fn work_for(state: State, machine: Str, now: Moment) -> Work {
  // An agent is shown its own machine's jobs, all of them, and no others.
  claim every shown in result.assignments {
    state.assignments.row((machine, shown.job)) is not none
      and state.jobs.row(shown.job)?.command == shown.command
  }

  // It's told the very share and deadline that the scheduler counts on, and when to stop.
  claim every shown in result.assignments {
    state.assignments.row((machine, shown.job)) is some(held)
      and shown.cores == held.share.cores
      and shown.memory_mb == held.share.memory_mb
      and shown.stop_at == held.stop_at
      and (state.jobs.row(shown.job)?.outcome is none or shown.action is :stop)
  }

  claim every id: Text {
    if state.assignments.row((machine, id)) is not none {
      any shown in result.assignments { shown.job == id }
    }
  }

  assigned = state.assignments_on(machine)
  Work { assignments: assigned.map((((_, id), assignment)) => view(state, id, assignment, now)) }
}

data Report is Json { exit_code: Int? }

fn report(agent: SignedIn<Text>, request: Request, id: Str, sent: Report) -> Response {
  database.write(request, agent, (state, tx) => {
    tx.allow_when_full()
    queue.report(edit state, machine_of(tx.user_id), id, sent.exit_code, tx.now)
    http.empty(204)
  })
}
