// The routes for users' jobs.
import error
import json { Json }
import server/http { Created, Reply, Request, Response, SignedIn }
import server/jobs as timers
import server/store
import server/verbs { Verbs }
import ./outlook { Outlook, outlooks }
import ./queue
import ./resources { Cores, MachineCount, Megabytes, Need, Resources, Seconds }
import ./round_limits { runs_a_round }
import ./state { admin_role, Command, database, Job, Outcome, Part, State }

pub fn add_routes(edit router: http.Router<Text>) {
  router.read("GET /jobs", list)
  router.read("GET /jobs/:id", show)
  router.with(runs_a_round, group => {
    group.write("POST /jobs", submit)
    group.write("POST /jobs/:id/cancel", cancel)
    group.write("POST /jobs/:id/limit", set_limit)
  })

  router.background(() => {
    timers.when_due(
      database,
      s => s.jobs.times(it => it.expires),
      (state, _, id) => { queue.forget(edit state, id) },
    )
  })
}

pub data Viewer { id: Text, role: Int }

fn Viewer.new(id: Str, role: Int) -> Viewer { Viewer { id, role } }
fn Viewer.is_admin(self) -> Bool { @role >= admin_role }

spec fn may_see(state: State, viewer: Viewer, id: Str) -> Bool {
  state.jobs.row(id) is some(job) and (job.owner == viewer.id or viewer.role >= admin_role)
}

// Someone else's job gets 404, as if it didn't exist.
fn job_for(state: State, viewer: Viewer, id: Str) -> Job {
  claim succeeds == may_see(state, viewer, id)
  claim if succeeds { state.jobs.row(id) == result }

  job = error.found(state.jobs.get(id))
  if job.owner != viewer.id and not viewer.is_admin() { fail error.not_found() }
  job
}

type Lookup = found(Job) | refused(error.Error)

fn look_up(state: State, viewer: Viewer, id: Str) -> Lookup {
  :found(job_for(state, viewer, id) catch refusal { return :refused(refusal) })
}

// Nothing calls this. It proves that asking for someone else's job gets the very same refusal as if
// the job didn't exist.
pub fn hidden_job_seems_missing(edit state: State, viewer: Viewer, id: Str) -> ProofOnly<Bool>
    fails nothing {
  claim result

  if viewer.role >= admin_role or state.jobs.get(id)?.owner == viewer.id { return proof_only(true) }
  with_job = look_up(state, viewer, id)
  state.jobs.remove(id)
  without_job = look_up(state, viewer, id)
  proof_only(identical(with_job, without_job))
}

type Status = waiting | running | stopping | ended

fn status_of(job: Job, now: Moment) -> Status {
  if job.ended_at is not none { return :ended }
  if job.is_waiting() { return :waiting }
  if job.should_stop(now) { :stopping } else { :running }
}

data PartView { machine: Text, exit_code: Int? }

fn part_view(part: Part) -> PartView {
  PartView { machine: part.machine, exit_code: part.exit_code }
}

data JobView {
  id: Text,
  owner: Text,
  command: Text,
  machines: Int,
  cores: Int,
  memory_mb: Int,
  limit_seconds: Int,
  submitted_at: Moment,
  status: Status,
  outlook: Outlook? = none,
  started_at: Moment?,
  parts: List<PartView>?,
  outcome: Outcome?,
  ended_at: Moment?,
}

JobView is Json

fn view(id: Str, job: Job, now: Moment) -> JobView {
  JobView {
    id,
    owner: job.owner_name,
    command: job.command,
    machines: job.need.machines,
    cores: job.need.share.cores,
    memory_mb: job.need.share.memory_mb,
    limit_seconds: job.need.limit_seconds,
    submitted_at: job.submitted_at,
    status: status_of(job, now),
    started_at: job.run?.started_at,
    parts: job.run.map(run => run.parts.map(part_view)),
    outcome: job.outcome,
    ended_at: job.ended_at,
  }
}

// A forecast can be too slow to make while other writers wait, so only reads have an outlook.
fn with_outlooks(state: State, take views: List<JobView>, now: Moment) -> List<JobView> {
  found = outlooks(state, views.map(each => each.id), now)
  for edit each in views { each.outlook = found.get(each.id) }
  views
}

data NewJob is Json {
  command: Command,
  machines: MachineCount = 1,
  cores: Cores,
  memory_mb: Megabytes,
  limit_seconds: Seconds,
}

fn submit(caller: SignedIn<Text>, request: Request, new: NewJob) -> Response {
  share = Resources { cores: new.cores, memory_mb: new.memory_mb }
  need = Need { machines: new.machines, share, limit_seconds: new.limit_seconds }
  database.write(request, caller, (state, tx) => {
    id = tx.new_id()
    owner = tx.members.get(tx.user_id) else panic("the caller is a member")
    job = Job {
      owner: owner.id,
      owner_name: owner.name,
      command: new.command,
      need,
      submitted_at: tx.now,
    }

    queue.submit(edit state, id, job, tx.now)
    Created(view(id, job_for(state, Viewer(tx.user_id, tx.role), id), tx.now)).respond()
  })
}

fn show(caller: SignedIn<Text>, request: Request, id: Str) -> JobView {
  now = Clock.now()
  database.read(request, state => {
    with_outlooks(
      state,
      [view(id, job_for(state, Viewer(caller.id, caller.role), id), now)],
      now,
    )[0]
  })
}

fn cancel(caller: SignedIn<Text>, request: Request, id: Str) -> Response {
  database.write(request, caller, (state, tx) => {
    tx.allow_when_full()
    viewer = Viewer(tx.user_id, tx.role)
    _ = job_for(state, viewer, id)
    queue.cancel(edit state, id, tx.now)
    http.json_of(200, view(id, job_for(state, viewer, id), tx.now))
  })
}

data NewLimit is Json { limit_seconds: Seconds }

fn set_limit(caller: SignedIn<Text>, request: Request, id: Str, new: NewLimit) -> Response {
  database.write(request, caller, (state, tx) => {
    viewer = Viewer(tx.user_id, tx.role)
    _ = job_for(state, viewer, id)
    queue.set_limit(edit state, id, new.limit_seconds, tx.now)
    http.json_of(200, view(id, job_for(state, viewer, id), tx.now))
  })
}

type PageSize = Int where 1 <= it <= 200
data Wanted is http.Query { from: Text = "", limit: PageSize = 50 }

data JobList { jobs: List<JobView>, next: Text? }
JobList is Json { writes_null = true }

fn list(caller: SignedIn<Text>, request: Request, wanted: Wanted) -> JobList {
  now = Clock.now()
  database.read(request, state => {
    page = page_for(state, Viewer(caller.id, caller.role), wanted, now)
    JobList { jobs: with_outlooks(state, page.items, now), next: page.next }
  })
}

fn page_for(state: State, viewer: Viewer, wanted: Wanted, now: Moment) -> store.Page<JobView> {
  claim if succeeds {
    every shown in result.items {
      may_see(state, viewer, shown.id) and state.jobs.row(shown.id)?.command == shown.command
    }
  }

  if viewer.is_admin() {
    state.jobs.all().reversed().page(wanted.from, wanted.limit, (id, job) => view(id, job, now))
  } else {
    own = state.jobs.all_with_key(it => it.owner, viewer.id)
    own.reversed().page(wanted.from, wanted.limit, (id, job) => view(id, job, now))
  }
}
