// What each event does to the stored queue. Each function is given the time, and uses no port.
part proofs/limit, proofs/queue

import error
import ./dispatch { delays_first, dispatch, fixing_keeps_promise, only_starts }
import ./line { counts_the_same, keeps_order, only_fixes, same_turns, upgrade_line }
import ./promise {
  delays_no_first, fixes_nothing, holds_no_more, in_service, is_first, is_in_line, keeps_promise,
  kept_in_turn, kept_if_nothing_is_taken, takes_nothing,
}
import ./resources { Need, Resources, Seconds }
import ./state {
  Assignment, everyone, first_stays_fixed, Job, Machine, max_bytes_per_user, Outcome, State, Weight,
}

// These limit the jobs that haven't ended, counting each once for every machine that it needs. That
// also bounds the work of one round of scheduling, and the rows that it writes.
const max_parts_per_user = 2_000
const max_parts = 10_000

pub fn submit(edit state: State, id: Str, take job: Job, now: Moment) {
  require job.ended_at is none
  claim if succeeds and (old state).is_valid() { keeps_promise(old state, state, now) }

  accept(edit state, id, job)
  dispatch(edit state, now)
}

fn accept(edit state: State, id: Str, take job: Job) {
  require job.ended_at is none
  claim identical(state.machines, old state.machines)
    and identical(state.assignments, old state.assignments)
  claim if succeeds {
    (old state).jobs.row(id) is none and state.jobs.row(id) == old job
  }

  claim every other: Text {
    other == id
      or state.jobs.row(other) == (old state).jobs.row(other)
      or (state.jobs.row(other) is none and (old state).jobs.row(other)?.ended_at is not none)
  }

  claim if succeeds and (old state).is_valid() {
    state.is_valid() and takes_nothing(old state, state)
  }

  // Machines that are out of service count here, since the job can wait for them.
  large_enough = state.machines.all().values().count(it => it.capacity.covers(job.need.share))
  if large_enough < job.need.machines {
    fail error.new(
      422,
      "The cluster doesn't have enough machines of that size.",
      code: "never_fits",
    )
  }

  if state.jobs.sum_by(it => it.unended_parts, job.owner) + job.need.machines > max_parts_per_user {
    fail error.conflict("You have too much in the queue.", code: "over_quota")
  }

  if state.jobs.sum_by(it => it.unended_parts, everyone) + job.need.machines > max_parts {
    fail error.conflict("The queue is full.", code: "queue_full")
  }

  // The store promises that new ids sort last, but the proof of rule 11 can't see that.
  if not state.jobs.all().from(id).keys().is_empty() {
    fail error.other("a new job's id doesn't sort after all the others")
  }

  make_room_for(edit state, job)
  state.jobs.insert(id, job)
}

// Forgets the owner's jobs that ended longest ago. To refuse the new one instead could lock a busy
// user out for 90 days.
fn make_room_for(edit state: State, job: Job) {
  claim only_forgets(old state, state, job.owner)

  allowed = max(max_bytes_per_user, state.bytes_of(job.owner))
  while state.bytes_of(job.owner) + job.stored_bytes() > allowed {
    invariant only_forgets(old state, state, job.owner)

    oldest = state.jobs.all_by(it => it.ended).under(job.owner).limit(1).keys()
    [id] = oldest else panic("the jobs that haven't ended take far less than the allowance")
    forget(edit state, id)
  }
}

pub fn cancel(edit state: State, id: Str, now: Moment) {
  job = error.found(state.jobs.get(id))
  if job.outcome == :canceled { return }
  if job.outcome is not none {
    fail error.conflict("The job is already over.", code: "over")
  }

  cut_short(edit state, id, :canceled, now)
  dispatch(edit state, now)
}

pub fn set_limit(edit state: State, id: Str, limit: Seconds, now: Moment) {
  claim if succeeds and (old state).is_valid() { keeps_promise(old state, state, now) }

  // Rule 12.
  claim if succeeds and (old state).is_valid() and (old state).is_line_upgraded {
    keeps_order(old state, state)
  }

  claim if succeeds and (old state).is_valid() {
    (old state).jobs.row(id) is some(was)
      and state.jobs.row(id) is some(job)
      and job
        == Job { ..was, need: Need { ..was.need, limit_seconds: limit }, run: was.run else job.run }
  }

  job = error.found(state.jobs.get(id))
  if job.should_stop(now) {
    fail error.conflict("The job is stopping or has ended.", code: "over")
  }

  if limit == job.need.limit_seconds { return }
  if job.with_limit(limit).should_stop(now) {
    fail error.conflict(
      "That limit has already run out. To stop the job, cancel it.",
      code: "limit_passed",
    )
  }

  // Older data has the right job first only once it's been upgraded.
  upgrade_line(edit state)
  upgraded = copy state
  save_limit(edit state, id, limit)

  // Rule 3. The store discards the edits of a change that fails.
  if delays_first(upgraded, state, now) {
    fail error.conflict(
      "Running to that limit would delay the job that's first in line.",
      code: "would_delay_first",
    )
  }

  spec edited = state
  proof limit_disturbs_nothing(upgraded, edited, id, limit, now)
  dispatch(edit state, now)
  proof limit_keeps_line(old state, upgraded, edited, state, id, limit, now)
}

fn save_limit(edit state: State, id: Str, limit: Seconds) {
  claim if (old state).is_valid() { only_sets_limit(old state, state, id, limit) }
  claim holds_the_same(old state, state)

  job = (state.jobs.get(id) else panic("it was just found")).with_limit(limit)
  state.jobs.put(id, job)
  stop_at = job.deadline() else return
  keys = state.assignments.all_with_key(it => it.job, id).keys()
  for done, key in keys {
    invariant holds_the_same(old state, state)
    invariant every other: (Text, Text) {
      was = (old state).assignments.row(other)
      state.assignments.row(other)
        == if keys[..done].has(other) { stopping_at(was, stop_at) } else { was }
    }

    _ = state.assignments.update(key, held => { held.stop_at = stop_at })
  }
}

// Cancels their jobs and forgets their weight. It dispatches only at the end, so that none of these
// jobs starts in place of another.
pub fn remove_user(edit state: State, owner: Str, now: Moment) {
  for id in state.jobs.all_with_key(it => it.unended_parts, owner).keys() {
    invariant identical(state.machines, old state.machines) and only_frees(old state, state)
    invariant if (old state).is_valid() { state.is_valid() }
    invariant only_ends_as(old state, state, :canceled) and keeps_time(old state, state)
    invariant has_same_shares(old state, state)

    cut_short(edit state, id, :canceled, now)
  }

  state.weights.remove(owner)
  prove takes_nothing(old state, state)
  dispatch(edit state, now)
}

// Records that a job's part on `machine` is over. With no `exit_code`, the agent stopped it.
pub fn report(edit state: State, machine: Str, id: Str, exit_code: Int?, now: Moment) {
  run = error.found(error.found(state.jobs.get(id)).run)
  at = error.found(run.parts.find_where(part => part.machine == machine))
  held = state.assignments.get((machine, id)) else return  // It was already reported.

  end_part(edit state, machine, id, at, exit_code, now)

  // Polls earned the agent no time while this job was overdue, so the report makes up for them.
  if held.due_at() < now and is_responsive(state, machine) { hear_from(edit state, machine, now) }
  prove takes_nothing(old state, state)
  prove if (old state).is_valid() { state.is_valid() }
  dispatch(edit state, now)
}

fn end_part(edit state: State, machine: Str, id: Str, at: Size, exit_code: Int?, now: Moment) {
  claim identical(state.machines, old state.machines) and only_frees(old state, state)
  claim if (old state).is_valid() { state.is_valid() }
  claim state.jobs.differs_only_at(old state.jobs, id) and keeps_time(old state, state)
  claim if state.jobs.row(id)?.outcome == :canceled {
    (old state).jobs.row(id)?.outcome == :canceled
  }

  claim every key: (Text, Text) {
    (state.assignments.row(key) is none)
      == ((key.0 == machine and key.1 == id) or (old state).assignments.row(key) is none)
  }

  var job = state.jobs.get(id) else panic("an assignment has its job")
  var run = job.run else panic("an assigned job has started")
  run.parts[at].exit_code = exit_code
  job.run = run
  free_share(edit state, machine, id)
  match exit_code {
    some(0) => {}
    none if job.should_stop(now) => stop(edit state, id, edit job, :timed_out, now)
    _ => stop(edit state, id, edit job, :failed, now)
  }

  save_job(edit state, id, job, now)
}

fn free_share(edit state: State, machine: Str, id: Str) {
  claim identical(state.machines, old state.machines) and identical(state.jobs, old state.jobs)
  claim only_frees(old state, state)
  claim state.assignments.row((machine, id)) is none
  claim state.assignments.differs_only_at(old state.assignments, (machine, id))

  state.assignments.remove((machine, id))
}

// Ends a job early, or has its agents stop it if it has any.
fn cut_short(edit state: State, id: Str, outcome: Outcome, now: Moment) {
  claim identical(state.machines, old state.machines) and only_frees(old state, state)
  claim if (old state).is_valid() { state.is_valid() }
  claim only_ends_as(old state, state, outcome) and state.jobs.differs_only_at(old state.jobs, id)
  claim keeps_time(old state, state)
  claim has_same_shares(old state, state)

  var job = state.jobs.get(id) else panic("a job that hasn't ended is stored")
  stop(edit state, id, edit job, outcome, now)
  save_job(edit state, id, job, now)
  state.fixed_places.remove(id)
}

// Settles a job's outcome, unless something else already has, and has its agents stop what's left.
// The scheduler then expects those shares back at once.
fn stop(edit state: State, id: Str, edit job: Job, outcome: Outcome, now: Moment) {
  claim job == Job { ..old job, outcome: (old job).outcome else outcome }
  claim identical(state.machines, old state.machines) and identical(state.jobs, old state.jobs)
  claim only_frees(old state, state)
  claim has_same_shares(old state, state)
  claim every key: (Text, Text) {
    if key.1 != id {
      state.assignments.row(key) == (old state).assignments.row(key)
    }
  }

  if job.outcome is not none { return }
  job.outcome = outcome
  for key in state.assignments.all_with_key(it => it.job, id).keys() {
    invariant only_frees(old state, state)

    _ = state.assignments.update(key, held => { held.stop_at = min(held.stop_at, now) })
  }
}

// Saves a job that has started or been stopped, and ends it if it has no machine left.
fn save_job(edit state: State, id: Str, take job: Job, now: Moment) {
  if state.assignments.count_by(it => it.job, id) == 0 {
    job.outcome = job.outcome else :succeeded
    job.ended_at = now
  }

  state.jobs.put(id, job)
}

pub fn forget(edit state: State, id: Str) {
  if state.jobs.get(id)?.ended_at is none { panic("only a job that has ended expires") }
  state.jobs.remove(id)
}

pub fn set_weight(edit state: State, owner: Str, weight: Weight, now: Moment) {
  state.weights.put(owner, weight)
  dispatch(edit state, now)
}

// Frees every share of a machine that's being removed, and stops the jobs that had them.
pub fn give_up_on(edit state: State, name: Str, now: Moment) {
  claim identical(state.machines, old state.machines) and only_frees(old state, state)
  claim if (old state).is_valid() { state.is_valid() }
  claim only_ends_as(old state, state, :machine_removed) and keeps_time(old state, state)
  claim every key: (Text, Text) {
    (state.assignments.row(key) is none)
      == (key.0 == name or (old state).assignments.row(key) is none)
  }

  claim every id: Text {
    if (old state).assignments.row((name, id)) is none {
      state.jobs.row(id) == (old state).jobs.row(id)
    }
  }

  claim state.cores_on(name) == 0 and state.memory_on(name) == 0

  keys = state.assignments.all().under(name).keys()
  for done, (_, id) in keys {
    invariant every key: (Text, Text) {
      (state.assignments.row(key) is none)
        == (keys[..done].has(key) or (old state).assignments.row(key) is none)
    }

    free_share(edit state, name, id)
    cut_short(edit state, id, :machine_removed, now)
  }

  prove every (key, _) in state.assignments.entries() { key.0 != name }
}

// A machine is unresponsive once its agent has gone this long without polling, or without reporting
// a job that it should have stopped.
const patience = 120s

// Polls are saved no more often than this, so that most of them write nothing.
const poll_saved_every = 30s

// A gap can open just because the clock has moved, so polls run a round, but at most this often.
const round_every = 1s

pub fn note_poll(edit state: State, name: Str, now: Moment) {
  claim if (old state).is_valid() { disturbs_no_job(old state, state) }
  claim if (old state).is_valid() { state.is_valid() and keeps_promise(old state, state, now) }
  claim if (old state).is_valid() and (old state).has_first_fixed() { state.has_first_fixed() }
  claim if (old state).is_valid() {
    only_starts(State { ..old state, machines: state.machines }, state, now)
  }

  claim only_hears(old state, state, name)
  claim if (old state).is_valid() and (old state).fits_machines() { state.fits_machines() }

  was_responsive = is_responsive(state, name)
  hear_from(edit state, name, now)
  if (is_responsive(state, name) and not was_responsive) or is_round_due(state, now) {
    state.polled_round_at = now
    dispatch(edit state, now)
  }
}

fn is_round_due(state: State, now: Moment) -> Bool {
  is_recent = state.polled_round_at is some(last) and last <= now < last + round_every
  not is_recent and state.jobs.count_by(it => it.waiting, everyone) > 0
}

fn is_responsive(state: State, name: Str) -> Bool {
  state.machines.get(name)?.responsive_until is not none
}

// Gives the agent more time, as far as the jobs that it has yet to report allow.
fn hear_from(edit state: State, name: Str, now: Moment) {
  claim only_hears(old state, state, name)
  claim if (old state).is_valid() { state.is_valid() }

  // Only a machine that has just become responsive can have come back into service.
  claim if (old state).is_valid() and is_responsive(state, name) == is_responsive(old state, name) {
    every share: Resources { state.machines_for(share) == (old state).machines_for(share) }
  }

  var machine = state.machines.get(name) else panic("an agent's machine is registered")
  var until = now + patience
  for held in state.assignments.all().under(name).values() {
    awaited_since = max(held.due_at(), state.up_since else held.due_at())
    until = min(until, awaited_since + patience)
  }

  is_saved = machine.responsive_until is some(saved) and saved <= until < saved + poll_saved_every
  if is_saved or until <= now { return }

  machine.responsive_until = until
  machine.down_at = none
  machine.is_down = false
  state.machines.put(name, machine)
}

// No agent could poll while the server was down, so that time isn't held against them.
pub fn note_restart(edit state: State, now: Moment, down_after: Duration) {
  claim if (old state).is_valid() { keeps_promise(old state, state, now) }
  claim if (old state).is_valid() and (old state).has_first_fixed() { state.has_first_fixed() }

  upgrade_line(edit state)
  spec upgraded = state
  state.up_since = now
  for name in state.machines.all().keys() {
    invariant every share: Resources { state.machines_for(share) == upgraded.machines_for(share) }

    _ = state.machines.update(name, machine => {
      if machine.responsive_until is not none {
        machine.responsive_until = now + patience
      } else if not machine.is_down {
        machine.down_at = now + down_after
      }
    })
  }

  proof fixing_keeps_promise(old state, state, now)
}

// The waits are stored as times, so setting the clock back stretches them. This begins again any
// that would now end later than a new one, and otherwise changes nothing.
pub fn shorten_waits(edit state: State, now: Moment, down_after: Duration) {
  claim if (old state).is_valid() { state.is_valid() and takes_nothing(old state, state) }
  claim if (old state).has_first_fixed() { state.has_first_fixed() }

  state.up_since = state.up_since.map(time => min(time, now))
  (quiet_at, down_at) = (now + patience, now + down_after)
  stretched = state.machines.all_by(it => it.goes_quiet.index).after(quiet_at).keys()
    + state.machines.all_by(it => it.goes_down.index).after(down_at).keys()
  for name in stretched {
    invariant every share: Resources {
      state.machines_for(share) == (old state).machines_for(share)
    }

    _ = state.machines.update(name, machine => {
      machine.responsive_until = machine.responsive_until.map(time => min(time, quiet_at))
      machine.down_at = machine.down_at.map(time => min(time, down_at))
    })
  }

  await_stops_again(edit state, now)
  proof first_stays_fixed(old state, state)
}

// A time limit follows the clock, but a job that has an outcome is due to stop whatever that says.
fn await_stops_again(edit state: State, now: Moment) {
  claim identical(state, State { ..old state, assignments: state.assignments })
  claim only_frees(old state, state) and keeps_stop_times(old state, state)

  for (key, held) in state.assignments.all().to_list() {
    invariant only_frees(old state, state) and keeps_stop_times(old state, state)

    if held.due_at() > now and state.has_outcome(key.1) {
      _ = state.assignments.update(key, it => { it.due_again_at = now })
    }
  }
}

pub fn mark_unresponsive(edit state: State, name: Str, now: Moment, down_after: Duration) {
  if not is_responsive(state, name) { return }
  _ = state.machines.update(name, machine => {
    machine.responsive_until = none
    machine.down_at = now + down_after
  })

  dispatch(edit state, now)
}

// Marks every machine whose wait has run out. After a restart that may be all of them at once, and
// a round for each would take too long. The waits go by the `clock`, which is behind `now` for up
// to a minute after it's set back.
pub fn mark_down(edit state: State, now: Moment, clock: Moment) {
  claim if (old state).is_valid() { disturbs_no_job(old state, state) }

  end_waits(edit state, clock)
  prove takes_nothing(old state, state)
  prove if (old state).is_valid() { state.is_valid() }
  dispatch(edit state, now)
}

fn end_waits(edit state: State, now: Moment) {
  claim identical(state.jobs, old state.jobs)
    and identical(state.assignments, old state.assignments)
  claim every name: Text {
    state.machines.row(name) == after_wait((old state).machines.row(name), now)
  }

  due = state.machines.all_by(it => it.goes_down.index).through(now).keys()
  for done, name in due {
    invariant every other: Text {
      was = (old state).machines.row(other)
      state.machines.row(other) == if due[..done].has(other) { after_wait(was, now) } else { was }
    }

    _ = state.machines.update(name, machine => {
      machine.down_at = none
      machine.is_down = true
    })
  }
}
