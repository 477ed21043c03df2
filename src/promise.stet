// Rule 3 in NOTES.md from one change to the next, in terms of the stored rows alone.
part proofs/promise

import ./resources { Need, Resources }
import ./state { Machine, State }

// No change puts back the first blocked job. It stays first, and could start no later. Both sides
// are judged on the machines as the change leaves them, so this covers the jobs that start as a
// machine becomes unresponsive or comes back.
pub spec fn keeps_promise(before: State, after: State, now: Moment) -> Bool {
  opaque

  was = State { ..before, machines: after.machines }
  keeps_fixed(before, after) and every id: Text {
    if is_first(was, id) and after.jobs.row(id) is some(job) and job.is_waiting() {
      is_first(after, id) and starts_no_later(was, after, job.need, now)
    }
  }
}

// Whichever machines come back, the job could still start at any time at which it could have.
pub spec fn starts_no_later(before: State, after: State, need: Need, now: Moment) -> Bool {
  every back: List<Text> {
    every time: Moment {
      if time >= now and can_start_with_these_back(before, need, back, time) {
        can_start_with_these_back(after, need, back, time)
      }
    }
  }
}

pub spec fn delays_no_first(before: State, after: State, now: Moment) -> Bool {
  every id: Text {
    if is_first(before, id) and before.jobs.row(id) is some(job) {
      starts_no_later(before, after, job.need, now)
    }
  }
}

// A waiting job keeps its fixed place, and no job gets ahead of it.
pub spec fn keeps_fixed(before: State, after: State) -> Bool {
  every id: Text {
    if after.waits(id) and before.fixed_places.row(id) is some(place) {
      after.fixed_places.row(id) == place and every other: Text {
        if after.fixed_places.row(other) is some(it) and it <= place {
          before.fixed_places.row(other) == it
        }
      }
    }
  }
}

pub spec data Host { name: Text, capacity: Resources, is_responsive: Bool }

pub spec fn in_service(state: State) -> [Host] {
  state.machines.entries()
    .filter(row => not row.1.is_draining and not row.1.is_down)
    .map(row => host_of(row.0, row.1))
}

pub spec fn host_of(name: Text, machine: Machine) -> Host {
  Host { name, capacity: machine.capacity, is_responsive: machine.responsive_until is not none }
}

// It's the first job in line that the machines in service could hold. `State.has_first_fixed` says
// that there's no such job whose place isn't fixed.
pub spec fn is_first(state: State, id: Text) -> Bool {
  state.could_hold(id) and state.fixed_places.row(id) is not none and every other: Text {
    if state.is_fixed_ahead(other, id) { not state.could_hold(other) }
  }
}

// Whether the job could start at `time`, on the responsive machines and those that come `back`, if
// every job runs until it has to stop and no other starts.
pub spec fn can_start_with_these_back(
  state: State,
  need: Need,
  back: [Text],
  time: Moment,
) -> Bool {
  hosts_ready(state, back, need.share, time) >= need.machines
}

pub spec fn hosts_ready(state: State, back: [Text], share: Resources, time: Moment) -> Int {
  in_service(state).count(host => {
    (host.is_responsive or back.has(host.name)) and has_room(state, host, share, time)
  })
}

pub spec fn has_room(state: State, host: Host, share: Resources, time: Moment) -> Bool {
  share.cores + state.cores_held(host.name, time) <= host.capacity.cores
    and share.memory_mb + state.memory_held(host.name, time) <= host.capacity.memory_mb
}

// Nothing is held for longer, and no new waiting job has a fixed place.
pub spec fn takes_nothing(before: State, after: State) -> Bool {
  holds_no_more(before, after) and fixes_nothing(before, after) and every id: Text {
    if after.jobs.row(id) is some(job) and job.is_waiting() {
      before.jobs.row(id) == job or after.fixed_places.row(id) is none
    }
  }
}

// The fixed places are as they were, except for those of jobs that no longer wait.
pub spec fn fixes_nothing(before: State, after: State) -> Bool {
  every id: Text {
    after.fixed_places.row(id) == before.fixed_places.row(id)
      or (after.fixed_places.row(id) is none and not after.waits(id))
  }
}

pub spec fn holds_no_more(before: State, after: State) -> Bool {
  every name: Text {
    every time: Moment {
      after.cores_held(name, time) <= before.cores_held(name, time)
        and after.memory_held(name, time) <= before.memory_held(name, time)
    }
  }
}
