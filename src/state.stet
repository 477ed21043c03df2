// The stored data. stored_rules.stet has the rules that every change to it has to follow.
part stored_facts, stored_rules

import error
import server/saved_state { Tx }
import server/store
import ./promise { keeps_promise, kept_if_nothing_is_taken }
import ./resources { Need, Resources, Seconds }

pub const admin_role = 1  // the first administrator's. Each later one's is higher.

// Agents and users share one set of ids, and no user's id begins with this.
pub const agent_prefix: Str = "machine:"

pub fn machine_of_agent(caller_id: Str) -> Text? { caller_id.strip_prefix(agent_prefix) }

pub data Machine {
  capacity: Resources,
  key_hash: Text,                    // of its agent's key
  responsive_until: Moment? = none,  // This is none before its first poll, and once it has passed.
  is_draining: Bool = false,
  down_at: Moment? = none,  // This is set while it's unresponsive, until it's down.
  is_down: Bool = false,
}

pub fn Machine.is_in_service(self) -> Bool { not @is_draining and not @is_down }

pub data GoingDown {}

pub data MachineIndexes {
  key_hash: store.Index<Text>,
  goes_unresponsive: store.Due,
  goes_down: store.Due<GoingDown>,
}

pub MachineIndexes is store.Indexes<Text, Machine> {
  fn add_keys(edit self, _name: Text, machine: Machine) {
    @key_hash.add_unique(machine.key_hash)
    @goes_unresponsive.add(machine.responsive_until)
    @goes_down.add(machine.down_at)
  }
}

pub type Command = Text where 1 <= it.size <= 4_096

// A job's part on one of its machines.
pub data Part { machine: Text, exit_code: Int? = none }
pub data Run { started_at: Moment, parts: List<Part> }

pub type Outcome = succeeded | failed | timed_out | canceled | machine_removed

pub data Job {
  owner: Text,
  owner_name: Text,  // This outlasts their account.
  command: Command,
  need: Need,
  submitted_at: Moment,
  run: Run? = none,
  // The first thing to go wrong decides it, while other parts may still run.
  outcome: Outcome? = none,
  ended_at: Moment? = none,  // when it gave up its last machine
}

pub fn Job.is_waiting(self) -> Bool { @run is none and @outcome is none }

pub fn Job.should_stop(self, now: Moment) -> Bool {
  @outcome is not none or (@run is some(run) and now >= @need.deadline(run.started_at))
}

// When its limit runs out, if it has started.
pub fn Job.deadline(self) -> Moment? { @run.map(run => @need.deadline(run.started_at)) }

pub fn Job.with_limit(self, limit_seconds: Seconds) -> Job {
  Job { ..self, need: Need { ..@need, limit_seconds } }
}

const ended_jobs_kept = 2_160h  // 90 days

// How much one user's jobs may take of the store, including those that have ended.
pub const max_bytes_per_user = 50_000_000

// About how much the job takes of the store, once it has run.
pub fn Job.stored_bytes(self) -> Size { 400 + @command.size + 100 * @need.machines }

pub data JobIndexes {
  owner: store.Index<Text>,
  waiting: store.Index<Text>,          // under `everyone`
  unended_parts: store.Index<Text>,    // under the job's owner, and again under `everyone`
  ended: store.Index<(Text, Moment)>,  // by owner, and then by when it ended
  expires: store.Due,
}

pub const everyone: Str = "*"

pub JobIndexes is store.Indexes<Text, Job> {
  fn add_keys(edit self, _id: Text, job: Job) {
    @owner.add_amount(job.owner, job.stored_bytes())
    if job.is_waiting() { @waiting.add(everyone) }
    if job.ended_at is some(end) {
      @ended.add((job.owner, end))
      @expires.add(end + ended_jobs_kept)
    } else {
      @unended_parts.add_amount(job.owner, job.need.machines)
      @unended_parts.add_amount(everyone, job.need.machines)
    }
  }
}

// A job's share of one machine, which it keeps until the agent reports, even after `stop_at`.
pub data Assignment {
  share: Resources,
  stop_at: Moment,
  // This is set if the job was told to stop, and the clock was then set back to before `stop_at`.
  due_again_at: Moment? = none,
}

// When the server begins to wait for the agent's report.
pub fn Assignment.due_at(self) -> Moment { @due_again_at else @stop_at }

pub data AssignmentIndexes {
  job: store.Index<Text>,
  cores_on: store.Index<Text>,
  memory_on: store.Index<Text>,
}

pub AssignmentIndexes is store.Indexes<(Text, Text), Assignment> {
  fn add_keys(edit self, key: (Text, Text), assignment: Assignment) {
    (machine, job) = key
    @job.add(job)
    @cores_on.add_amount(machine, assignment.share.cores)
    @memory_on.add_amount(machine, assignment.share.memory_mb)
  }
}

// How large a share of the machines an account is due, compared with the others.
pub type Weight = Int where 1 <= it <= 100

const usual_weight = 10

pub type State {
  // By name.
  pub machines: store.Table<Text, Machine, store.InMemory, MachineIndexes> = store.Table(),

  // By id. Later ids sort after earlier ones, so this is oldest first.
  pub jobs: store.Table<Text, Job, store.InMemory, JobIndexes> = store.Table(),

  // By machine and job.
  pub assignments: store.Table<(Text, Text), Assignment, store.InMemory, AssignmentIndexes> =
    store.Table(),

  // By job id, for the waiting jobs whose places are fixed. A lower number is further ahead.
  pub fixed_places: store.Table<Text, Int> = store.Table(),

  // By account id, for those that have been given one.
  pub weights: store.Table<Text, Weight> = store.Table(),

  pub up_since: Moment? = none,  // when the server last started, or earlier if the clock went back
  pub polled_round_at: Moment? = none,  // when a poll last ran the scheduler
  pub is_line_upgraded: Bool = false,  // Older builds had no fixed places. See older_data.stet.
}

pub State is store.Tables

pub const database = saved_state.Database<State>.new()

pub fn State.assignments_on(self, machine: Str) -> List<((Text, Text), Assignment)> {
  claim result == @assignments.entries().filter(row => row.0.0 == machine)

  rows = @assignments.all().under(machine).to_list()
  spec all = @assignments.entries()
  spec own = all.filter(row => row.0.0 == machine)

  // Both lists are sorted, and each row of one is in the other.
  prove all.strictly_sorted((a, b) => a.0 < b.0)
  prove own.strictly_sorted((a, b) => a.0 < b.0)
  prove rows.strictly_sorted((a, b) => a.0 < b.0)
  prove every row in rows { own.has(row) }
  prove every row in own { rows.has(row) }  // This is the other direction.
  proof same_members_sorted(rows, own, (a, b) => a.0 < b.0)
  rows
}

pub fn State.assigned_cores(self, machine: Str) -> Int {
  @assignments.sum_by(it => it.cores_on, machine)
}

pub fn State.assigned_memory_mb(self, machine: Str) -> Int {
  @assignments.sum_by(it => it.memory_on, machine)
}

pub fn State.weight_of(self, owner: Str) -> Weight { @weights.get(owner) else usual_weight }

// The cores of the shares that haven't been freed, for each job that has any.
pub fn State.held_cores_by_job(self) -> Map<Text, Int> {
  claim every id: Text { (result.get(id) else 0) == @cores_held_by(id) }

  var held = Map<Text, Int>()
  rows = @assignments.all().to_list()
  for at, ((_, id), assignment) in rows {
    invariant every job: Text {
      (held.get(job) else 0)
        == rows[..at].sum(((key, it)) => if key.1 == job { it.share.cores } else { 0 })
    }

    held.get_or_insert(id, 0) += assignment.share.cores
  }

  held
}

pub fn State.bytes_of(self, owner: Str) -> Int { @jobs.sum_by(it => it.owner, owner) }

fn State.is_within_capacity(self, name: Str) -> Bool {
  machine = @machines.get(name) else return @assignments.count_under(name) == 0
  @assigned_cores(name) <= machine.capacity.cores
    and @assigned_memory_mb(name) <= machine.capacity.memory_mb
}

pub fn State.is_waiting(self, id: Str) -> Bool { @jobs.read(id, job => job.is_waiting()) == true }

fn State.has_started(self, id: Str) -> Bool { @jobs.read(id, job => job.run is not none) == true }

fn State.machines_of(self, id: Str) -> List<Text> {
  claim every name: Text {
    result.has(name) == (@assignments.row((name, id)) is not none)
  }

  @assignments.all_with_key(it => it.job, id).keys().map(key => key.0)
}

pub fn State.has_outcome(self, id: Str) -> Bool {
  @jobs.read(id, job => job.outcome is not none) == true
}

fn State.is_deadline(self, id: Str, time: Moment?) -> Bool {
  @jobs.read(id, job => job.deadline() == time) == true
}

pub State is saved_state.Stored {
  keeps_members = true

  // An agent's key may be replaced while one of its requests is under way.
  fn check_caller(self, user: saved_state.AppUser, _now: Moment) {
    hash = user.key_hash else return
    if @machines.count_by(it => it.key_hash, hash) == 0 { fail error.new(401, code: "key_revoked") }
  }

  // This runs after every change, whichever route made it. If a rule is broken, nothing is saved.
  fn rules(before: State, after: State, edit tx: Tx) {
    // A new table won't compile until it's listed here. Give it rules in stored_rules.stet.
    State {
      machines: _,
      jobs: _,
      assignments: _,
      fixed_places: _,
      weights: _,
      up_since: _,
      polled_round_at: _,
      is_line_upgraded: _,
    } = after

    machine_rules(before, after, edit tx)
    job_rules(before, after, edit tx)
    share_rules(before, after, edit tx)
    outcome_rules(before, after, edit tx)
    line_rules(before, after, edit tx)
    if not tx.skips_proof {
      proved require if before.is_valid() { after.is_valid() }
    }
  }
}
