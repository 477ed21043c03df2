// A job's life, from its submission until it's forgotten, and what each event in it does to the
// stored data. Each function is given the time, and uses no port.
part proofs/limit, proofs/queue

import error
import ./dispatch {
  assignment_for, delays_first, dispatch, fixing_keeps_promise, is_start, only_starts,
}
import ./line { counts_the_same, keeps_order, line_to_act_on, only_fixes, same_turns }
import ./liveness
import ./promise {
  delays_no_first, fixes_nothing, holds_no_more, in_service, is_first, keeps_promise, kept_in_turn,
  kept_if_nothing_is_taken, takes_nothing,
}
import ./resources { Need, Seconds }
import ./state { Assignment, everyone, Job, max_bytes_per_user, Outcome, State, Weight }

// These limit the jobs that haven't ended, counting each once for every machine that it needs. That
// also bounds the work of one round of scheduling, and the rows that it writes.
const max_parts_per_user = 2_000
const max_parts = 10_000

pub fn submit(edit state: State, id: Str, take job: Job, now: Moment) {
  require job.ended_at is none
  claim if succeeds and (old state).is_valid() { keeps_promise(old state, state, now) }

  accept(edit state, id, job)
  dispatch(edit state, now)
}

fn accept(edit state: State, id: Str, take job: Job) {
  require job.ended_at is none
  claim identical(state.machines, old state.machines)
    and identical(state.assignments, old state.assignments)
  claim if succeeds {
    (old state).jobs.row(id) is none and state.jobs.row(id) == old job
  }

  claim every other: Text {
    other == id
      or state.jobs.row(other) == (old state).jobs.row(other)
      or (state.jobs.row(other) is none and (old state).jobs.row(other)?.ended_at is not none)
  }

  claim if succeeds and (old state).is_valid() {
    state.is_valid() and takes_nothing(old state, state)
  }

  // Machines that are out of service count here, since the job can wait for them.
  large_enough = state.machines.all().values().count(it => it.capacity.covers(job.need.share))
  if large_enough < job.need.machines {
    fail error.new(
      422,
      "The cluster doesn't have enough machines of that size.",
      code: "never_fits",
    )
  }

  if state.jobs.sum_by(it => it.unended_parts, job.owner) + job.need.machines > max_parts_per_user {
    fail error.conflict("You have too much in the queue.", code: "over_quota")
  }

  if state.jobs.sum_by(it => it.unended_parts, everyone) + job.need.machines > max_parts {
    fail error.conflict("The queue is full.", code: "queue_full")
  }

  // The store promises that new ids sort last, but the proof of rule 11 can't see that.
  if not state.jobs.all().from(id).keys().is_empty() {
    fail error.other("a new job's id doesn't sort after all the others")
  }

  make_room_for(edit state, job)
  state.jobs.insert(id, job)
}

// Forgets the owner's jobs that ended longest ago. To refuse the new one instead could lock a busy
// user out for 90 days.
fn make_room_for(edit state: State, job: Job) {
  claim only_forgets(old state, state, job.owner)

  allowed = max(max_bytes_per_user, state.bytes_of(job.owner))
  while state.bytes_of(job.owner) + job.stored_bytes() > allowed {
    invariant only_forgets(old state, state, job.owner)

    oldest = state.jobs.all_by(it => it.ended).under(job.owner).limit(1).keys()
    [id] = oldest else panic("the jobs that haven't ended take far less than the allowance")
    forget(edit state, id)
  }
}

pub fn cancel(edit state: State, id: Str, now: Moment) {
  job = error.found(state.jobs.get(id))
  if job.outcome == :canceled { return }
  if job.outcome is not none {
    fail error.conflict("The job is already over.", code: "over")
  }

  cut_short(edit state, id, :canceled, now)
  dispatch(edit state, now)
}

pub fn set_limit(edit state: State, id: Str, limit: Seconds, now: Moment) {
  claim if succeeds and (old state).is_valid() { keeps_promise(old state, state, now) }
  claim if succeeds and (old state).is_valid() and (old state).fits_machines() {
    state.fits_machines()
  }

  claim if succeeds and (old state).is_valid() and not identical(state, old state) {
    state.is_valid()
      and state.has_first_fixed()
      and sets_limit_and_starts(old state, state, id, limit, now)
  }

  // Rule 12.
  claim if succeeds and (old state).is_valid() and (old state).is_line_upgraded {
    keeps_order(old state, state)
  }

  claim if succeeds and (old state).is_valid() {
    (old state).jobs.row(id) is some(was)
      and state.jobs.row(id) is some(job)
      and job
        == Job { ..was, need: Need { ..was.need, limit_seconds: limit }, run: was.run else job.run }
  }

  job = error.found(state.jobs.get(id))
  if job.should_stop(now) {
    fail error.conflict("The job is stopping or has ended.", code: "over")
  }

  if limit == job.need.limit_seconds { return }
  if job.with_limit(limit).should_stop(now) {
    fail error.conflict(
      "That limit has already run out. To stop the job, cancel it.",
      code: "limit_passed",
    )
  }

  line = line_to_act_on(edit state)
  lined_up = copy state
  save_limit(edit state, id, limit)

  // Rule 3. The store discards the edits of a change that fails.
  if delays_first(lined_up, state, line, now) {
    fail error.conflict(
      "Running to that limit would delay the job that's first in line.",
      code: "would_delay_first",
    )
  }

  spec edited = state
  proof limit_disturbs_nothing(lined_up, edited, id, limit, now)
  dispatch(edit state, now)
  proof limit_keeps_line(old state, lined_up, edited, state, id, limit, now)
  proof limit_then_round(old state, lined_up, edited, state, id, limit, now)
}

fn save_limit(edit state: State, id: Str, limit: Seconds) {
  claim if (old state).is_valid() { only_sets_limit(old state, state, id, limit) }
  claim holds_the_same(old state, state)

  job = (state.jobs.get(id) else panic("it was just found")).with_limit(limit)
  state.jobs.put(id, job)
  stop_at = job.deadline() else return
  keys = state.assignments.all_with_key(it => it.job, id).keys()
  for done, key in keys {
    invariant holds_the_same(old state, state)
    invariant every other: (Text, Text) {
      was = (old state).assignments.row(other)
      state.assignments.row(other)
        == if keys[..done].has(other) { stopping_at(was, stop_at) } else { was }
    }

    _ = state.assignments.update(key, held => { held.stop_at = stop_at })
  }
}

// Cancels their jobs and forgets their weight. It dispatches only at the end, so that none of these
// jobs starts in place of another.
pub fn remove_user(edit state: State, owner: Str, now: Moment) {
  for id in state.jobs.all_with_key(it => it.unended_parts, owner).keys() {
    invariant identical(state.machines, old state.machines) and only_frees(old state, state)
    invariant if (old state).is_valid() { state.is_valid() }
    invariant only_ends_as(old state, state, :canceled) and keeps_time(old state, state)

    cut_short(edit state, id, :canceled, now)
  }

  state.weights.remove(owner)
  prove takes_nothing(old state, state)
  dispatch(edit state, now)
}

// Records that a job's part on `machine` is over. With no `exit_code`, the agent stopped it.
pub fn report(edit state: State, machine: Str, id: Str, exit_code: Int?, now: Moment) {
  run = error.found(error.found(state.jobs.get(id)).run)
  at = error.found(run.parts.find_where(part => part.machine == machine))
  held = state.assignments.get((machine, id)) else return  // It was already reported.

  end_part(edit state, machine, id, at, exit_code, now)
  liveness.note_report(edit state, machine, held, now)
  prove takes_nothing(old state, state)
  prove if (old state).is_valid() { state.is_valid() }
  dispatch(edit state, now)
}

fn end_part(edit state: State, machine: Str, id: Str, at: Size, exit_code: Int?, now: Moment) {
  claim identical(state.machines, old state.machines) and only_frees(old state, state)
  claim if (old state).is_valid() { state.is_valid() }
  claim state.jobs.differs_only_at(old state.jobs, id) and keeps_time(old state, state)
  claim if state.jobs.row(id)?.outcome == :canceled {
    (old state).jobs.row(id)?.outcome == :canceled
  }

  claim every key: (Text, Text) {
    (state.assignments.row(key) is none)
      == ((key.0 == machine and key.1 == id) or (old state).assignments.row(key) is none)
  }

  var job = state.jobs.get(id) else panic("an assignment has its job")
  var run = job.run else panic("an assigned job has started")
  run.parts[at].exit_code = exit_code
  job.run = run
  free_share(edit state, machine, id)
  match exit_code {
    some(0) => {}
    none if job.should_stop(now) => stop(edit state, id, edit job, :timed_out, now)
    _ => stop(edit state, id, edit job, :failed, now)
  }

  save_job(edit state, id, job, now)
}

fn free_share(edit state: State, machine: Str, id: Str) {
  claim identical(state.machines, old state.machines) and identical(state.jobs, old state.jobs)
  claim only_frees(old state, state)
  claim state.assignments.row((machine, id)) is none
  claim state.assignments.differs_only_at(old state.assignments, (machine, id))

  state.assignments.remove((machine, id))
}

// Ends a job early, or has its agents stop it if it has any.
fn cut_short(edit state: State, id: Str, outcome: Outcome, now: Moment) {
  claim identical(state.machines, old state.machines) and only_frees(old state, state)
  claim if (old state).is_valid() { state.is_valid() }
  claim only_ends_as(old state, state, outcome) and state.jobs.differs_only_at(old state.jobs, id)
  claim keeps_time(old state, state)
  claim has_same_shares(old state, state)

  var job = state.jobs.get(id) else panic("a job that hasn't ended is stored")
  stop(edit state, id, edit job, outcome, now)
  save_job(edit state, id, job, now)
  state.fixed_places.remove(id)
}

// Settles a job's outcome, unless something else already has, and has its agents stop what's left.
// The scheduler then expects those shares back at once.
fn stop(edit state: State, id: Str, edit job: Job, outcome: Outcome, now: Moment) {
  claim job == Job { ..old job, outcome: (old job).outcome else outcome }
  claim identical(state.machines, old state.machines) and identical(state.jobs, old state.jobs)
  claim only_frees(old state, state)
  claim has_same_shares(old state, state)
  claim every key: (Text, Text) {
    if key.1 != id {
      state.assignments.row(key) == (old state).assignments.row(key)
    }
  }

  if job.outcome is not none { return }
  job.outcome = outcome
  for key in state.assignments.all_with_key(it => it.job, id).keys() {
    invariant only_frees(old state, state)

    _ = state.assignments.update(key, held => { held.stop_at = min(held.stop_at, now) })
  }
}

// Saves a job that has started or been stopped, and ends it if it has no machine left.
fn save_job(edit state: State, id: Str, take job: Job, now: Moment) {
  if state.assignments.count_by(it => it.job, id) == 0 {
    job.outcome = job.outcome else :succeeded
    job.ended_at = now
  }

  state.jobs.put(id, job)
}

pub fn forget(edit state: State, id: Str) {
  if state.jobs.get(id)?.ended_at is none { panic("only a job that has ended expires") }
  state.jobs.remove(id)
}

pub fn set_weight(edit state: State, owner: Str, weight: Weight, now: Moment) {
  state.weights.put(owner, weight)
  dispatch(edit state, now)
}

// Frees every share of a machine that's being removed, and stops the jobs that had them.
pub fn give_up_on(edit state: State, name: Str, now: Moment) {
  claim identical(state.machines, old state.machines) and only_frees(old state, state)
  claim if (old state).is_valid() { state.is_valid() }
  claim only_ends_as(old state, state, :machine_removed) and keeps_time(old state, state)
  claim every key: (Text, Text) {
    (state.assignments.row(key) is none)
      == (key.0 == name or (old state).assignments.row(key) is none)
  }

  claim every id: Text {
    if (old state).assignments.row((name, id)) is none {
      state.jobs.row(id) == (old state).jobs.row(id)
    }
  }

  claim state.cores_on(name) == 0 and state.memory_on(name) == 0

  keys = state.assignments.all().under(name).keys()
  for done, (_, id) in keys {
    invariant every key: (Text, Text) {
      (state.assignments.row(key) is none)
        == (keys[..done].has(key) or (old state).assignments.row(key) is none)
    }

    free_share(edit state, name, id)
    cut_short(edit state, id, :machine_removed, now)
  }

  prove every (key, _) in state.assignments.entries() { key.0 != name }
}
