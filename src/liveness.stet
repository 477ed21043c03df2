// Times each machine's agent. A machine is:
// - responsive until `responsive_until`, which its agent's polls keep moving on;
// - then unresponsive until `down_at`. It gets no new work, but may come back at any moment;
// - then down, and out of service.
// A new machine begins as unresponsive, and a poll can make it responsive from either state.
//
// The functions that edit the state are given the time, and use no port. The timer that calls each
// comes just after it.
part proofs/liveness

import settings
import tasks
import server/http
import server/jobs as timers
import server/rules
import ./dispatch { dispatch, fixing_keeps_promise, only_starts }
import ./line { keeps_order }
import ./older_data { upgrade_line }
import ./promise { keeps_promise, takes_nothing }
import ./queue { only_frees }
import ./resources { Resources }
import ./state { Assignment, database, everyone, first_stays_fixed, Job, Machine, State }

// Each timer is started again if it fails.
pub fn add_timers(edit router: http.Router<Text>, is_restart_saved: Bool) {
  router.background(watch_for_unresponsive)
  router.background(() => watch_for_down(is_restart_saved))
  router.background(watch_the_clock)
}

// ## Responsive

// A machine is unresponsive once its agent has gone this long without polling, or without reporting
// a job that it should have stopped.
const patience = 120s

// Polls are saved no more often than this, so that most of them write nothing.
const poll_saved_every = 30s

// A gap can open just because the clock has moved, so polls run a round, but at most this often.
const round_every = 1s

pub fn note_poll(edit state: State, name: Str, now: Moment) {
  claim if (old state).is_valid() { disturbs_no_job(old state, state) }
  claim if (old state).is_valid() { state.is_valid() and keeps_promise(old state, state, now) }
  claim if (old state).is_valid() and (old state).has_first_fixed() { state.has_first_fixed() }
  claim if (old state).is_valid() {
    only_starts(State { ..old state, machines: state.machines }, state, now)
  }

  claim only_hears(old state, state, name)
  claim if (old state).is_valid() and (old state).fits_machines() { state.fits_machines() }

  was_responsive = is_responsive(state, name)
  hear_from(edit state, name, now)
  if (is_responsive(state, name) and not was_responsive) or is_round_due(state, now) {
    state.polled_round_at = now
    dispatch(edit state, now)
  }
}

fn is_round_due(state: State, now: Moment) -> Bool {
  is_recent = state.polled_round_at is some(last) and last <= now < last + round_every
  not is_recent and state.jobs.count_by(it => it.waiting, everyone) > 0
}

// Polls earned the agent no time while this share was overdue, so its report makes up for them.
pub fn note_report(edit state: State, name: Str, freed: Assignment, now: Moment) {
  if freed.due_at() < now and is_responsive(state, name) { hear_from(edit state, name, now) }
}

fn is_responsive(state: State, name: Str) -> Bool {
  state.machines.get(name)?.responsive_until is not none
}

// Gives the agent more time, as far as the jobs that it has yet to report allow.
fn hear_from(edit state: State, name: Str, now: Moment) {
  claim only_hears(old state, state, name)
  claim if (old state).is_valid() { state.is_valid() }

  // Only a machine that has just become responsive can have come back into service.
  claim if (old state).is_valid() and is_responsive(state, name) == is_responsive(old state, name) {
    every share: Resources { state.machines_for(share) == (old state).machines_for(share) }
  }

  var machine = state.machines.get(name) else panic("an agent's machine is registered")
  var until = now + patience
  for held in state.assignments.all().under(name).values() {
    awaited_since = max(held.due_at(), state.up_since else held.due_at())
    until = min(until, awaited_since + patience)
  }

  is_saved = machine.responsive_until is some(saved) and saved <= until < saved + poll_saved_every
  if is_saved or until <= now { return }

  machine.responsive_until = until
  machine.down_at = none
  machine.is_down = false
  state.machines.put(name, machine)
}

// ## Unresponsive

pub fn mark_unresponsive(edit state: State, name: Str, now: Moment, down_after: Duration) {
  if not is_responsive(state, name) { return }
  _ = state.machines.update(name, machine => {
    machine.responsive_until = none
    machine.down_at = now + down_after
  })

  dispatch(edit state, now)
}

fn watch_for_unresponsive() {
  timers.when_due(
    database,
    s => s.machines.times(it => it.goes_unresponsive),
    (state, tx, name) => {
      tx.allow_when_full()
      mark_unresponsive(edit state, name, tx.now, down_after())
    },
  )
}

// ## Down

// How long a machine may be unresponsive before it's down.
pub data DownAfter { wait: Duration }

pub fn DownAfter.from_env() -> DownAfter {
  seconds = settings.int("DOWN_AFTER_SECONDS", 1, 86_400)
  if seconds is none and Env.get("DOWN_AFTER_SECONDS") is not none {
    fail settings.invalid("DOWN_AFTER_SECONDS", "it's set, but empty")
  }

  DownAfter { wait: 1s * (seconds else 900) }
}

// The wait that main read as the server started.
pub fn down_after() -> Duration { settings.Given<DownAfter>.get().wait }

// Marks every machine whose wait has run out by `due_by`, and then runs a round as of `now`. After
// a restart that may be all of them at once, and a round for each would take too long.
pub fn mark_down(edit state: State, due_by: Moment, now: Moment) {
  claim if (old state).is_valid() { disturbs_no_job(old state, state) }
  claim if (old state).is_valid() {
    state.is_valid() and state.has_first_fixed() and keeps_promise(old state, state, now)
  }

  claim if (old state).is_valid() {
    only_starts(State { ..old state, machines: state.machines }, state, now)
  }

  end_waits(edit state, due_by)
  prove takes_nothing(old state, state)
  prove if (old state).is_valid() { state.is_valid() }
  dispatch(edit state, now)
}

fn end_waits(edit state: State, due_by: Moment) {
  claim identical(state.jobs, old state.jobs)
    and identical(state.assignments, old state.assignments)
  claim every name: Text {
    state.machines.row(name) == after_wait((old state).machines.row(name), due_by)
  }

  due = state.machines.all_by(it => it.goes_down.index).through(due_by).keys()
  for done, name in due {
    invariant every other: Text {
      was = (old state).machines.row(other)
      state.machines.row(other)
        == if due[..done].has(other) { after_wait(was, due_by) } else { was }
    }

    _ = state.machines.update(name, machine => {
      machine.down_at = none
      machine.is_down = true
    })
  }
}

fn watch_for_down(is_restart_saved: Bool) {
  // Until the restart is saved, the stored waits are those from before it.
  if not is_restart_saved { save_restart() }
  timers.when_due(
    database,
    s => s.machines.times(it => it.goes_down),
    (state, tx, _) => {
      tx.allow_when_full()

      // The waits go by the clock, which is behind `tx.now` for up to a minute after it's set back.
      mark_down(edit state, due_by: Clock.now(), now: tx.now)
    },
  )
}

// ## When the server restarts

// No agent could poll while the server was down, so that time isn't held against them.
pub fn note_restart(edit state: State, now: Moment, down_after: Duration) {
  claim if (old state).is_valid() { keeps_promise(old state, state, now) }
  claim if (old state).is_valid() and (old state).has_first_fixed() { state.has_first_fixed() }

  upgrade_line(edit state)
  spec upgraded = state
  state.up_since = now
  for name in state.machines.all().keys() {
    invariant every share: Resources { state.machines_for(share) == upgraded.machines_for(share) }

    _ = state.machines.update(name, machine => {
      if machine.responsive_until is not none {
        machine.responsive_until = now + patience
      } else if not machine.is_down {
        machine.down_at = now + down_after
      }
    })
  }

  proof fixing_keeps_promise(old state, state, now)
}

pub fn save_restart() {
  database.change(rules.no_caller(), (state, tx) => {
    tx.allow_when_full()
    note_restart(edit state, tx.now, down_after())
  })
}

// ## When the clock is set back

// The waits are stored as times, so setting the clock back stretches them. This begins again any
// that would end later than a new one, going by this reading of the `clock`, and otherwise changes
// nothing.
pub fn shorten_waits(edit state: State, clock: Moment, down_after: Duration) {
  claim if (old state).is_valid() { state.is_valid() and takes_nothing(old state, state) }
  claim if (old state).has_first_fixed() { state.has_first_fixed() }

  state.up_since = state.up_since.map(time => min(time, clock))
  (unresponsive_at, down_at) = (clock + patience, clock + down_after)
  stretched = state.machines.all_by(it => it.goes_unresponsive.index).after(unresponsive_at).keys()
    + state.machines.all_by(it => it.goes_down.index).after(down_at).keys()
  for name in stretched {
    invariant every share: Resources {
      state.machines_for(share) == (old state).machines_for(share)
    }

    _ = state.machines.update(name, machine => {
      machine.responsive_until = machine.responsive_until.map(time => min(time, unresponsive_at))
      machine.down_at = machine.down_at.map(time => min(time, down_at))
    })
  }

  await_stops_again(edit state, clock)
  proof first_stays_fixed(old state, state)
}

// A time limit follows the clock, but a job that has an outcome is due to stop whatever that says.
fn await_stops_again(edit state: State, clock: Moment) {
  claim identical(state, State { ..old state, assignments: state.assignments })
  claim only_frees(old state, state) and keeps_stop_times(old state, state)

  for (key, held) in state.assignments.all().to_list() {
    invariant only_frees(old state, state) and keeps_stop_times(old state, state)

    if held.due_at() > clock and state.has_outcome(key.1) {
      _ = state.assignments.update(key, it => { it.due_again_at = clock })
    }
  }
}

// Nothing tells the server that its clock has been set back, and every agent may be dead, so this
// looks every few seconds.
fn watch_the_clock() {
  while tasks.sleep(5s) is :woke {
    database.change(rules.no_caller(), (state, tx) => {
      tx.allow_when_full()

      // `tx.now` stands still through a step back of up to a minute, which stretches a wait too.
      shorten_waits(edit state, Clock.now(), down_after())
    }) catch e {
      Log.line("couldn't check the machines' waits against the clock: {e}")
    }
  }
}
