// What adding, draining and removing a machine do to the stored data. Each function is given the
// time, and uses no port.
import error
import ./dispatch { dispatch }
import ./promise { keeps_promise, takes_nothing }
import ./queue { give_up_on }
import ./state { Machine, State }

const max_machines = 1_000

pub fn add_machine(
  edit state: State,
  name: Str,
  take machine: Machine,
  now: Moment,
  down_after: Duration,
) {
  if state.machines.has(name) { fail error.conflict("That name is taken.", code: "taken") }
  if state.machines.size() >= max_machines {
    fail error.conflict("The cluster has too many machines.", code: "too_many_machines")
  }

  machine.down_at = now + down_after
  state.machines.insert(name, machine)
  dispatch(edit state, now)
}

pub fn set_draining(edit state: State, name: Str, is_draining: Bool, now: Moment) {
  // Every job that has started goes on just as it was.
  claim if (old state).is_valid() {
    every key: (Text, Text) {
      if (old state).assignments.row(key) is some(held) {
        state.assignments.row(key) == held and state.jobs.row(key.1) == (old state).jobs.row(key.1)
      }
    }
  }

  claim if succeeds and (old state).is_valid() {
    state.machines.row(name)?.is_draining == is_draining
  }

  claim if succeeds and (old state).is_valid() {
    state.is_valid() and state.has_first_fixed() and keeps_promise(old state, state, now)
  }

  is_found = state.machines.update(name, machine => { machine.is_draining = is_draining })
  if not is_found { fail error.not_found() }
  prove takes_nothing(old state, state)
  prove if (old state).is_valid() { state.is_valid() }
  dispatch(edit state, now)
}

// Gives up on any jobs that the machine still has, which is how those of a dead one are ended.
pub fn remove_machine(edit state: State, name: Str, now: Moment) {
  if not error.found(state.machines.get(name)).is_draining {
    fail error.conflict("Drain the machine first.", code: "not_draining")
  }

  give_up_on(edit state, name, now)
  state.machines.remove(name)
  prove takes_nothing(old state, state)
  prove if (old state).is_valid() { state.is_valid() }
  dispatch(edit state, now)
}
