// Rule 3 in NOTES.md from one change to the next, in terms of the stored rows alone.
part proofs/promise

import ./resources { Need, Resources }
import ./state { Machine, State }

// No change puts back the first blocked job, unless it changes which machines are in service or
// answering. It stays first, and could still start at any time at which it could have before.
pub spec fn keeps_promise(before: State, after: State, now: Moment) -> Bool {
  opaque

  if in_service(after) == in_service(before) {
    every id: Text {
      if is_first(before, id) and after.jobs.row(id) is some(job) and job.is_waiting() {
        is_first(after, id) and every time: Moment {
          if time >= now and can_start(before, job.need, time) { can_start(after, job.need, time) }
        }
      }
    }
  }
}

pub spec data Host { name: Text, capacity: Resources, is_responsive: Bool }

pub spec fn in_service(state: State) -> [Host] {
  state.machines.entries()
    .filter(row => not row.1.is_draining and not row.1.is_down)
    .map(row => host_of(row.0, row.1))
}

pub spec fn host_of(name: Text, machine: Machine) -> Host {
  Host { name, capacity: machine.capacity, is_responsive: machine.responsive_until is not none }
}

// It's the oldest waiting job that the machines in service could hold.
pub spec fn is_first(state: State, id: Text) -> Bool {
  is_in_line(state, id) and every older: Text {
    if older < id { not is_in_line(state, older) }
  }
}

pub spec fn is_in_line(state: State, id: Text) -> Bool {
  state.jobs.row(id) is some(job)
    and job.is_waiting()
    and in_service(state).count(host => host.capacity.covers(job.need.share)) >= job.need.machines
}

// Whether the job could start at `time`, on as few unresponsive machines as it can, if every job
// runs until it has to stop and no other starts.
pub spec fn can_start(state: State, need: Need, time: Moment) -> Bool {
  answering =
    in_service(state).count(host => host.is_responsive and host.capacity.covers(need.share))
  unresponsive = max(need.machines - answering, 0)
  hosts_ready(state, true, need.share, time) >= need.machines - unresponsive
    and hosts_ready(state, false, need.share, time) >= unresponsive
}

pub spec fn hosts_ready(state: State, is_responsive: Bool, share: Resources, time: Moment) -> Int {
  in_service(state)
    .count(host => host.is_responsive == is_responsive and has_room(state, host, share, time))
}

pub spec fn has_room(state: State, host: Host, share: Resources, time: Moment) -> Bool {
  share.cores + state.cores_held(host.name, time) <= host.capacity.cores
    and share.memory_mb + state.memory_held(host.name, time) <= host.capacity.memory_mb
}

// Nothing is held for longer, and any new waiting job is at the back of the line.
pub spec fn takes_nothing(before: State, after: State) -> Bool {
  holds_no_more(before, after) and every id: Text {
    if after.jobs.row(id) is some(job) and job.is_waiting() {
      before.jobs.row(id) == job or every other: Text {
        if before.jobs.row(other) is not none { other < id }
      }
    }
  }
}

pub spec fn holds_no_more(before: State, after: State) -> Bool {
  every name: Text {
    every time: Moment {
      after.cores_held(name, time) <= before.cores_held(name, time)
        and after.memory_held(name, time) <= before.memory_held(name, time)
    }
  }
}
