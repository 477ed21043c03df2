// The terms in which the rules are proved of the stored data. They read the rows, and no index.
part of state

// How many machines the job has a share of.
pub spec fn State.machine_count(self, id: Str) -> Int {
  @assignments.entries().count(((key, _)) => key.1 == id)
}

pub spec fn State.cores_on(self, name: Str) -> Int {
  @assignments.entries().sum(((key, held)) => if key.0 == name { held.share.cores } else { 0 })
}

pub spec fn State.memory_on(self, name: Str) -> Int {
  @assignments.entries().sum(((key, held)) => if key.0 == name { held.share.memory_mb } else { 0 })
}

// What's still held at `time`, if every job runs until it has to stop.
pub spec fn State.cores_held(self, name: Str, time: Moment) -> Int {
  @assignments.entries()
    .sum(((key, held)) => if key.0 == name and held.stop_at > time { held.share.cores } else { 0 })
}

pub spec fn State.memory_held(self, name: Str, time: Moment) -> Int {
  @assignments.entries().sum(((key, held)) => if key.0 == name and held.stop_at > time {
    held.share.memory_mb
  } else {
    0
  })
}

// No machine is assigned more than it has. One that isn't registered has nothing.
pub spec fn State.fits_machines(self) -> Bool {
  every name: Text {
    @cores_on(name) <= (@machines.row(name)?.capacity.cores else 0)
      and @memory_on(name) <= (@machines.row(name)?.capacity.memory_mb else 0)
  }
}

// What's true of the stored data between changes. The proofs of the rules below start from this.
pub spec fn State.is_valid(self) -> Bool {
  every name: Text {
    every id: Text {
      if @assignments.row((name, id)) is not none {
        @machines.row(name) is not none
          and @jobs.row(id) is some(job)
          and job.run is not none
          and job.ended_at is none
      }
    }
  }
    and every id: Text {
      if @jobs.row(id) is some(job) and job.ended_at is not none { job.outcome is not none }
    }
    and every name: Text {
      if @machines.row(name) is some(machine) and machine.responsive_until is not none {
        machine.down_at is none and not machine.is_down
      }
    }
}

// Each job that has started since `before` has a share of as many machines as it asked for.
pub spec fn are_started_whole(before: State, after: State) -> Bool {
  every id: Text {
    if before.jobs.row(id)?.run is none
        and after.jobs.row(id) is some(job)
        and job.run is not none {
      after.machine_count(id) == job.need.machines
    }
  }
}

pub proof fn new_state_is_valid() { claim State {}.is_valid() and State {}.fits_machines() }
