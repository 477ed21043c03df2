// The stored data, and the rules that every change to it has to follow.
part stored_facts

import error
import server/saved_state { Tx }
import server/store
import ./promise { keeps_promise, kept_if_nothing_is_taken }
import ./resources { Need, Resources, Seconds }

pub const admin_role = 1  // the first administrator's. Each later one's is higher.

// Agents and users share one set of ids, and no user's id begins with this.
pub const agent_prefix: Str = "machine:"

pub fn machine_of_agent(caller_id: Str) -> Text? { caller_id.strip_prefix(agent_prefix) }

pub data Machine {
  capacity: Resources,
  key_hash: Text,                    // of its agent's key
  responsive_until: Moment? = none,  // This is none before its first poll, and once it has passed.
  is_draining: Bool = false,
  down_at: Moment? = none,  // This is set while it's unresponsive, until it's down.
  is_down: Bool = false,
}

pub fn Machine.is_in_service(self) -> Bool { not @is_draining and not @is_down }

pub data GoingDown {}

pub data MachineIndexes {
  key_hash: store.Index<Text>,
  goes_unresponsive: store.Due,
  goes_down: store.Due<GoingDown>,
}

pub MachineIndexes is store.Indexes<Text, Machine> {
  fn add_keys(edit self, _name: Text, machine: Machine) {
    @key_hash.add_unique(machine.key_hash)
    @goes_unresponsive.add(machine.responsive_until)
    @goes_down.add(machine.down_at)
  }
}

pub type Command = Text where 1 <= it.size <= 4_096

// A job's part on one of its machines.
pub data Part { machine: Text, exit_code: Int? = none }
pub data Run { started_at: Moment, parts: List<Part> }

pub type Outcome = succeeded | failed | timed_out | canceled | machine_removed

pub data Job {
  owner: Text,
  owner_name: Text,  // This outlasts their account.
  command: Command,
  need: Need,
  submitted_at: Moment,
  run: Run? = none,
  // The first thing to go wrong decides it, while other parts may still run.
  outcome: Outcome? = none,
  ended_at: Moment? = none,  // when it gave up its last machine
}

pub fn Job.is_waiting(self) -> Bool { @run is none and @outcome is none }

pub fn Job.should_stop(self, now: Moment) -> Bool {
  @outcome is not none or (@run is some(run) and now >= @need.deadline(run.started_at))
}

// When its limit runs out, if it has started.
pub fn Job.deadline(self) -> Moment? { @run.map(run => @need.deadline(run.started_at)) }

pub fn Job.with_limit(self, limit_seconds: Seconds) -> Job {
  Job { ..self, need: Need { ..@need, limit_seconds } }
}

const ended_jobs_kept = 2_160h  // 90 days

// How much one user's jobs may take of the store, including those that have ended.
pub const max_bytes_per_user = 50_000_000

// About how much the job takes of the store, once it has run.
pub fn Job.stored_bytes(self) -> Size { 400 + @command.size + 100 * @need.machines }

pub data JobIndexes {
  owner: store.Index<Text>,
  waiting: store.Index<Text>,          // under `everyone`
  unended_parts: store.Index<Text>,    // under the job's owner, and again under `everyone`
  ended: store.Index<(Text, Moment)>,  // by owner, and then by when it ended
  expires: store.Due,
}

pub const everyone: Str = "*"

pub JobIndexes is store.Indexes<Text, Job> {
  fn add_keys(edit self, _id: Text, job: Job) {
    @owner.add_amount(job.owner, job.stored_bytes())
    if job.is_waiting() { @waiting.add(everyone) }
    if job.ended_at is some(end) {
      @ended.add((job.owner, end))
      @expires.add(end + ended_jobs_kept)
    } else {
      @unended_parts.add_amount(job.owner, job.need.machines)
      @unended_parts.add_amount(everyone, job.need.machines)
    }
  }
}

// A job's share of one machine, which it keeps until the agent reports, even after `stop_at`.
pub data Assignment {
  share: Resources,
  stop_at: Moment,
  // This is set if the job was told to stop, and the clock was then set back to before `stop_at`.
  due_again_at: Moment? = none,
}

// When the server begins to wait for the agent's report.
pub fn Assignment.due_at(self) -> Moment { @due_again_at else @stop_at }

pub data AssignmentIndexes {
  job: store.Index<Text>,
  cores_on: store.Index<Text>,
  memory_on: store.Index<Text>,
}

pub AssignmentIndexes is store.Indexes<(Text, Text), Assignment> {
  fn add_keys(edit self, key: (Text, Text), assignment: Assignment) {
    (machine, job) = key
    @job.add(job)
    @cores_on.add_amount(machine, assignment.share.cores)
    @memory_on.add_amount(machine, assignment.share.memory_mb)
  }
}

// How large a share of the machines an account is due, compared with the others.
pub type Weight = Int where 1 <= it <= 100

const usual_weight = 10

pub type State {
  // By name.
  pub machines: store.Table<Text, Machine, store.InMemory, MachineIndexes> = store.Table(),

  // By id. Later ids sort after earlier ones, so this is oldest first.
  pub jobs: store.Table<Text, Job, store.InMemory, JobIndexes> = store.Table(),

  // By machine and job.
  pub assignments: store.Table<(Text, Text), Assignment, store.InMemory, AssignmentIndexes> =
    store.Table(),

  // By job id, for the waiting jobs whose places are fixed. A lower number is further ahead.
  pub fixed_places: store.Table<Text, Int> = store.Table(),

  // By account id, for those that have been given one.
  pub weights: store.Table<Text, Weight> = store.Table(),

  pub up_since: Moment? = none,  // when the server last started, or earlier if the clock went back
  pub polled_round_at: Moment? = none,  // when a poll last ran the scheduler
  pub is_line_upgraded: Bool = false,  // Older builds had no fixed places. See older_data.stet.
}

pub State is store.Tables

pub const database = saved_state.Database<State>.new()

pub fn State.assignments_on(self, machine: Str) -> List<((Text, Text), Assignment)> {
  claim result == @assignments.entries().filter(row => row.0.0 == machine)

  rows = @assignments.all().under(machine).to_list()
  spec all = @assignments.entries()
  spec own = all.filter(row => row.0.0 == machine)
  prove all.strictly_sorted((a, b) => a.0 < b.0)
  prove own.strictly_sorted((a, b) => a.0 < b.0)
  prove rows.strictly_sorted((a, b) => a.0 < b.0)
  prove every row in rows { own.has(row) }
  prove every row in own { rows.has(row) }
  proof same_members_sorted(rows, own, (a, b) => a.0 < b.0)
  rows
}

pub fn State.assigned_cores(self, machine: Str) -> Int {
  @assignments.sum_by(it => it.cores_on, machine)
}

pub fn State.assigned_memory_mb(self, machine: Str) -> Int {
  @assignments.sum_by(it => it.memory_on, machine)
}

pub fn State.weight_of(self, owner: Str) -> Weight { @weights.get(owner) else usual_weight }

// The cores of the shares that haven't been freed, for each job that has any.
pub fn State.held_cores_by_job(self) -> Map<Text, Int> {
  claim every id: Text { (result.get(id) else 0) == @cores_held_by(id) }

  var held = Map<Text, Int>()
  rows = @assignments.all().to_list()
  for at, ((_, id), assignment) in rows {
    invariant every job: Text {
      (held.get(job) else 0)
        == rows[..at].sum(((key, it)) => if key.1 == job { it.share.cores } else { 0 })
    }

    held.get_or_insert(id, 0) += assignment.share.cores
  }

  held
}

pub fn State.bytes_of(self, owner: Str) -> Int { @jobs.sum_by(it => it.owner, owner) }

fn State.is_within_capacity(self, name: Str) -> Bool {
  machine = @machines.get(name) else return @assignments.count_under(name) == 0
  @assigned_cores(name) <= machine.capacity.cores
    and @assigned_memory_mb(name) <= machine.capacity.memory_mb
}

pub fn State.is_waiting(self, id: Str) -> Bool { @jobs.read(id, job => job.is_waiting()) == true }

fn State.has_started(self, id: Str) -> Bool { @jobs.read(id, job => job.run is not none) == true }

fn State.machines_of(self, id: Str) -> List<Text> {
  claim every name: Text {
    result.has(name) == (@assignments.row((name, id)) is not none)
  }

  @assignments.all_with_key(it => it.job, id).keys().map(key => key.0)
}

pub fn State.has_outcome(self, id: Str) -> Bool {
  @jobs.read(id, job => job.outcome is not none) == true
}

fn State.is_deadline(self, id: Str, time: Moment?) -> Bool {
  @jobs.read(id, job => job.deadline() == time) == true
}

pub State is saved_state.Stored {
  keeps_members = true

  // An agent's key may be replaced while one of its requests is under way.
  fn check_caller(self, user: saved_state.AppUser, _now: Moment) {
    hash = user.key_hash else return
    if @machines.count_by(it => it.key_hash, hash) == 0 { fail error.new(401, code: "key_revoked") }
  }

  // This runs after every change, whichever route made it. If a rule is broken, nothing is saved.
  fn rules(before: State, after: State, edit tx: Tx) {
    // A new table won't compile until it's listed here.
    State {
      machines,
      jobs,
      assignments,
      fixed_places,
      weights,
      up_since: _,
      polled_round_at: _,
      is_line_upgraded: _,
    } = after

    by_admin = tx.role >= admin_role or machines.all_changes(before.machines, (_, was, now) => {
      was?.capacity == now?.capacity
        and was?.key_hash == now?.key_hash
        and was?.is_draining == now?.is_draining
    })

    kept_by_admin = tx.keeps_rule("only an administrator manages machines", by_admin)
    proved require kept_by_admin

    weighed_by_admin =
      tx.role >= admin_role or weights.all_changes(before.weights, (_, was, now) => was == now)
    kept_weights = tx.keeps_rule("only an administrator changes a weight", weighed_by_admin)
    proved require kept_weights

    as_submitted = jobs.all_changes(before.jobs, (_, was, now) => match (was, now) {
      (none, some(job)) => job.owner == tx.user_id
      (some(a), some(b)) => a.owner == b.owner
        and a.command == b.command
        and b.need == Need { ..a.need, limit_seconds: b.need.limit_seconds }
      (_, none) => was?.ended_at is not none
    })

    tx.guard_rule(
      "a job stays as its owner submitted it, but for its limit, and is kept until it has ended",
      as_submitted,
    )

    limited_by_owner = jobs.all_changes(before.jobs, (_, was, now) => match (was, now) {
      (some(a), some(b)) if a.need.limit_seconds != b.need.limit_seconds => {
        (a.owner == tx.user_id or tx.role >= admin_role) and not a.should_stop(tx.now)
      }
      _ => true
    })

    tx.guard_rule(
      "only its owner or an administrator changes a job's limit, and not once it should stop",
      limited_by_owner,
    )

    // An older build may have saved more, which then mustn't grow.
    within_allowance =
      after.bytes_of(tx.user_id) <= max(max_bytes_per_user, before.bytes_of(tx.user_id))
    tx.guard_rule("a user's jobs take no more than their share of the store", within_allowance)

    within_capacity = assignments.all_changes(
      before.assignments,
      ((name, _), _, _) => after.is_within_capacity(name),
    ) and machines.all_changes(before.machines, (name, _, _) => after.is_within_capacity(name))
    tx.guard_rule("a machine is never assigned more than it has", within_capacity)

    starts_once = jobs.all_changes(before.jobs, (_, was, now) => match (was, now) {
      (some(a), some(b)) if not a.is_waiting() => a.run?.started_at == b.run?.started_at
      _ => true
    })

    starts_whole = jobs.all_changes(before.jobs, (id, was, now) => {
      was?.run is not none
        or now?.run is none
        or assignments.count_by(it => it.job, id) == now?.need.machines
    })

    tx.guard_rule("a job starts once, with all of its machines", starts_once and starts_whole)

    only_at_start = assignments.all_changes(
      before.assignments,
      ((_, id), was, now) => match (was, now) {
        (_, none) => true
        (some(a), some(b)) => a.share == b.share
          and (b.stop_at <= a.stop_at
            or (after.is_deadline(id, b.stop_at) and not before.has_outcome(id)))
        (none, some(new)) => not before.has_started(id)
          and after.has_started(id)
          and jobs.read(id, job => job.need.share) == new.share
          and jobs.read(id, job => job.need.deadline(tx.now)) == new.stop_at
      },
    )
    tx.guard_rule("a job is given what it asked for as it starts, and no more later", only_at_start)

    keeps_its_time = assignments.all_changes(before.assignments, ((_, id), was, now) => {
      was is none
        or now is none
        or was?.stop_at == now?.stop_at
        or after.has_outcome(id)
        or after.is_deadline(id, now?.stop_at)
    })

    tx.guard_rule("a job keeps its full time until it has an outcome", keeps_its_time)

    moves_together = jobs.all_changes(before.jobs, (id, was, now) => {
      was?.run is none
        or now is none
        or was?.need == now?.need
        or after.machines_of(id)
          .all(name => after.is_deadline(id, assignments.get((name, id))?.stop_at))
    })

    tx.guard_rule("a new limit reaches every machine that has the job", moves_together)

    spares_draining = assignments.all_changes(before.assignments, ((name, _), was, _) => {
      was is not none or machines.get(name)?.is_draining == false
    })

    tx.guard_rule("a draining machine gets no new work", spares_draining)

    spares_down = assignments.all_changes(before.assignments, ((name, _), was, _) => {
      was is not none or machines.get(name)?.is_down == false
    })

    tx.guard_rule("a down machine gets no new work", spares_down)

    down_while_unresponsive = machines.all_changes(before.machines, (_, was, now) => match now {
      some(machine) if was?.is_down == true => machine.is_down == (machine.responsive_until is none)
      some(machine) => not machine.is_down or machine.responsive_until is none
      none => true
    })

    tx.guard_rule(
      "a down machine is unresponsive, and stays down until it isn't",
      down_while_unresponsive,
    )

    keeps_outcome = jobs.all_changes(before.jobs, (_, was, now) => {
      was?.outcome is none or now is none or was?.outcome == now?.outcome
    })

    ends_once = keeps_outcome and jobs.all_changes(before.jobs, (id, _, now) => {
      now?.ended_at is none or assignments.count_by(it => it.job, id) == 0
    })

    tx.guard_rule("a job's outcome is final, and it holds nothing once it has ended", ends_once)

    canceled_by_owner = tx.role >= admin_role or jobs.all_changes(before.jobs, (_, was, now) => {
      now?.outcome != :canceled or was?.outcome == :canceled or now?.owner == tx.user_id
    })

    tx.guard_rule("only its owner or an administrator cancels a job", canceled_by_owner)

    agent = machine_of_agent(tx.user_id)
    freed_by_agent = assignments.all_changes(before.assignments, ((name, _), _, now) => {
      now is not none or agent == name or not machines.has(name)
    })

    tx.guard_rule("a share is freed only by its own agent, or with its machine", freed_by_agent)

    reported_by_agent = jobs.all_changes(before.jobs, (id, was, now) => {
      was?.outcome is not none
        or now?.outcome is not some(:succeeded | :failed | :timed_out)
        or (agent is some(name) and before.assignments.has((name, id)))
    })

    tx.guard_rule("only a job's own agents say how it went", reported_by_agent)

    lost_with_machine = jobs.all_changes(before.jobs, (id, was, now) => {
      was?.outcome is not none
        or now?.outcome != :machine_removed
        or before.machines_of(id).any(name => not machines.has(name))
    })

    tx.guard_rule("a job is given up on only if it loses a machine", lost_with_machine)

    stays_fixed = fixed_places.all_changes(before.fixed_places, (id, was, now) => {
      if after.is_waiting(id) { was is none or was == now } else { now is none }
    })

    tx.guard_rule("a place stays fixed for as long as its job waits", stays_fixed)

    // These are proved of every route and timer, including any that's added later.
    if not tx.skips_proof {
      proof kept_if_nothing_is_taken(before, after, tx.now)
      proof first_stays_fixed(before, after)
      proved require if before.is_valid() { after.is_valid() }

      // The numbers are those in NOTES.md.
      proved require if before.is_valid() and before.fits_machines() { after.fits_machines() }  // 1
      proved require if before.is_valid() { are_started_whole(before, after) }  // 2
      proved require if before.is_valid() { only_at_start }  // 2 and 3
      proved require if before.is_valid() { keeps_promise(before, after, tx.now) }  // 3
      proved require if before.is_valid() { spares_draining }  // 5
      proved require if before.is_valid() { keeps_its_time }  // 5 and 7
      proved require if before.is_valid() { as_submitted and starts_once }  // 6
      proved require if before.is_valid() { keeps_outcome }  // 6
      proved require if before.is_valid() { canceled_by_owner }  // 7
      proved require if before.is_valid() { freed_by_agent }  // 5 and 7
      proved require if before.is_valid() { reported_by_agent }  // 7
      proved require if before.is_valid() { lost_with_machine }  // 5 and 7
      proved require if before.is_valid() { limited_by_owner }  // 7

      // 3
      proved require if before.is_valid() and before.has_first_fixed() { after.has_first_fixed() }

      // NOTES.md has these two among its other rules.
      proved require if before.is_valid() { spares_down }
      proved require if before.is_valid() { down_while_unresponsive }

      // 13
      proved require if before.is_valid() and before.has_true_stop_times() {
        after.has_true_stop_times()
      }
    }
  }
}
