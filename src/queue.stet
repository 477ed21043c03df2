// What each event does to the stored queue. Each function is given the time, and uses no port.
import error
import ./dispatch { dispatch }
import ./state { Job, State }

pub fn submit(edit state: State, id: Str, take job: Job, now: Moment) {
  // Machines that are out of service count here, since the job can wait for them.
  large_enough = state.machines.all().values().count(it => it.capacity.covers(job.need.share))
  if large_enough < job.need.machines {
    fail error.new(
      422,
      "The cluster doesn't have enough machines of that size.",
      code: "never_fits",
    )
  }

  state.jobs.insert(id, job)
  dispatch(edit state, now)
}

// A machine is unresponsive once this long has passed without a poll.
const patience = 120s

// Polls are saved no more often than this, so that most of them write nothing.
const poll_saved_every = 30s

pub fn note_poll(edit state: State, name: Str, now: Moment) {
  var machine = state.machines.get(name) else panic("an agent's machine is registered")
  until = now + patience
  if machine.responsive_until is some(saved) and saved <= until < saved + poll_saved_every {
    return
  }

  was_unresponsive = machine.responsive_until is none
  machine.responsive_until = until
  state.machines.put(name, machine)
  if was_unresponsive { dispatch(edit state, now) }
}

pub fn mark_unresponsive(edit state: State, name: Str, now: Moment) {
  _ = state.machines.update(name, machine => { machine.responsive_until = none })
  dispatch(edit state, now)
}
