// What each event does to the stored queue. Each function is given the time, and uses no port.
import error
import ./dispatch { dispatch }
import ./state { everyone, Job, Machine, Outcome, State }

// These limit the jobs that haven't ended, counting each once for every machine that it needs. That
// also bounds the work of one round of scheduling, and the rows that it writes.
const max_parts_per_user = 2_000
const max_parts = 10_000

pub fn submit(edit state: State, id: Str, take job: Job, now: Moment) {
  // Machines that are out of service count here, since the job can wait for them.
  large_enough = state.machines.all().values().count(it => it.capacity.covers(job.need.share))
  if large_enough < job.need.machines {
    fail error.new(
      422,
      "The cluster doesn't have enough machines of that size.",
      code: "never_fits",
    )
  }

  if state.jobs.sum_by(it => it.unended_parts, job.owner) + job.need.machines > max_parts_per_user {
    fail error.conflict("You have too much in the queue.", code: "over_quota")
  }

  if state.jobs.sum_by(it => it.unended_parts, everyone) + job.need.machines > max_parts {
    fail error.conflict("The queue is full.", code: "queue_full")
  }

  state.jobs.insert(id, job)
  dispatch(edit state, now)
}

pub fn cancel(edit state: State, id: Str, now: Moment) {
  var job = error.found(state.jobs.get(id))
  if job.outcome == :canceled { return }
  if job.outcome is not none {
    fail error.conflict("The job is already over.", code: "over")
  }

  stop(edit state, id, edit job, :canceled, now)
  save_job(edit state, id, job, now)
  dispatch(edit state, now)
}

// It dispatches only at the end, so that none of these jobs starts in place of another.
pub fn cancel_all_of(edit state: State, owner: Str, now: Moment) {
  for id in state.jobs.all_with_key(it => it.unended_parts, owner).keys() {
    var job = state.jobs.get(id) else panic("an indexed job is stored")
    stop(edit state, id, edit job, :canceled, now)
    save_job(edit state, id, job, now)
  }

  dispatch(edit state, now)
}

// Records that a job's part on `machine` is over. With no `exit_code`, the agent stopped it.
pub fn report(edit state: State, machine: Str, id: Str, exit_code: Int?, now: Moment) {
  var job = error.found(state.jobs.get(id)), run = error.found(job.run)
  at = error.found(run.parts.find_where(part => part.machine == machine))
  if not state.assignments.has((machine, id)) { return }  // It was already reported.

  run.parts[at].exit_code = exit_code
  job.run = run
  state.assignments.remove((machine, id))
  match exit_code {
    some(0) => {}
    none if job.should_stop(now) => stop(edit state, id, edit job, :timed_out, now)
    _ => stop(edit state, id, edit job, :failed, now)
  }

  save_job(edit state, id, job, now)
  dispatch(edit state, now)
}

// Settles a job's outcome, unless something else already has, and has its agents stop what's left.
// The scheduler then expects those shares back at once.
fn stop(edit state: State, id: Str, edit job: Job, outcome: Outcome, now: Moment) {
  if job.outcome is not none { return }
  job.outcome = outcome
  for key in state.assignments.all_with_key(it => it.job, id).keys() {
    _ = state.assignments.update(key, held => { held.stop_at = min(held.stop_at, now) })
  }
}

// Saves a job that has started or been stopped, and ends it if it has no machine left.
fn save_job(edit state: State, id: Str, take job: Job, now: Moment) {
  if state.assignments.count_by(it => it.job, id) == 0 {
    job.outcome = job.outcome else :succeeded
    job.ended_at = now
  }

  state.jobs.put(id, job)
}

const max_machines = 1_000

pub fn add_machine(edit state: State, name: Str, take machine: Machine, now: Moment) {
  if state.machines.has(name) { fail error.conflict("That name is taken.", code: "taken") }
  if state.machines.size() >= max_machines {
    fail error.conflict("The cluster has too many machines.", code: "too_many_machines")
  }

  state.machines.insert(name, machine)
  dispatch(edit state, now)
}

pub fn set_draining(edit state: State, name: Str, is_draining: Bool, now: Moment) {
  is_found = state.machines.update(name, machine => { machine.is_draining = is_draining })
  if not is_found { fail error.not_found() }
  dispatch(edit state, now)
}

// Gives up on any jobs that the machine still has, which is how those of a dead one are ended.
pub fn remove_machine(edit state: State, name: Str, now: Moment) {
  if not error.found(state.machines.get(name)).is_draining {
    fail error.conflict("Drain the machine first.", code: "not_draining")
  }

  for (_, id) in state.assignments.all().under(name).keys() {
    var job = state.jobs.get(id) else panic("an assignment has its job")
    state.assignments.remove((name, id))
    stop(edit state, id, edit job, :machine_removed, now)
    save_job(edit state, id, job, now)
  }

  state.machines.remove(name)
  dispatch(edit state, now)
}

// A machine is unresponsive once its agent has gone this long without polling, or without reporting
// a job that it should have stopped.
const patience = 120s

// Polls are saved no more often than this, so that most of them write nothing.
const poll_saved_every = 30s

pub fn note_poll(edit state: State, name: Str, now: Moment) {
  var machine = state.machines.get(name) else panic("an agent's machine is registered")
  var until = now + patience
  for held in state.assignments.all().under(name).values() {
    until = min(until, held.stop_at + patience)
  }

  is_saved = machine.responsive_until is some(saved) and saved <= until < saved + poll_saved_every
  if is_saved or until <= now { return }

  was_unresponsive = machine.responsive_until is none
  machine.responsive_until = until
  state.machines.put(name, machine)
  if was_unresponsive { dispatch(edit state, now) }
}

// No agent could poll while the server was down, so that time isn't held against them.
pub fn note_restart(edit state: State, now: Moment) {
  for name in state.machines.all().keys() {
    _ = state.machines.update(name, machine => {
      if machine.responsive_until is not none { machine.responsive_until = now + patience }
    })
  }
}

pub fn mark_unresponsive(edit state: State, name: Str, now: Moment) {
  _ = state.machines.update(name, machine => { machine.responsive_until = none })
  dispatch(edit state, now)
}
