// The terms in which the rules are proved of the stored data. They read the rows, and no index.
part of state

// How many machines the job has a share of.
pub spec fn State.machine_count(self, id: Str) -> Int {
  @assignments.entries().count(((key, _)) => key.1 == id)
}

pub spec fn State.cores_on(self, name: Str) -> Int {
  @assignments.entries().sum(((key, held)) => if key.0 == name { held.share.cores } else { 0 })
}

pub spec fn State.memory_on(self, name: Str) -> Int {
  @assignments.entries().sum(((key, held)) => if key.0 == name { held.share.memory_mb } else { 0 })
}

// What's still held at `time`, if every job runs until it has to stop.
pub spec fn State.cores_held(self, name: Str, time: Moment) -> Int {
  @assignments.entries()
    .sum(((key, held)) => if key.0 == name and held.stop_at > time { held.share.cores } else { 0 })
}

pub spec fn State.memory_held(self, name: Str, time: Moment) -> Int {
  @assignments.entries().sum(((key, held)) => if key.0 == name and held.stop_at > time {
    held.share.memory_mb
  } else {
    0
  })
}

// The cores of the job's shares that haven't been freed.
pub spec fn State.cores_held_by(self, id: Str) -> Int {
  claim result >= 0

  @assignments.entries().sum(((key, held)) => if key.1 == id { held.share.cores } else { 0 })
}

pub spec fn State.waits(self, id: Str) -> Bool { @jobs.row(id) is some(job) and job.is_waiting() }

// What the job adds to the backlog of `owner`'s newer jobs.
pub spec fn State.cores_counted(self, id: Str, owner: Str) -> Int {
  claim result >= 0

  job = @jobs.row(id) else return 0
  if job.owner != owner or job.ended_at is not none { return 0 }
  if job.is_waiting() { job.need.share.cores * job.need.machines } else { @cores_held_by(id) }
}

pub spec fn State.job_ids(self) -> [Text] { @jobs.entries().map(row => row.0) }

pub spec fn State.backlog_of(self, id: Str, owner: Str) -> Int {
  opaque

  @job_ids().sum(older => if older < id { @cores_counted(older, owner) } else { 0 })
}

// Job `a` has a fixed place that's ahead of `b`'s, whether or not that's fixed.
pub spec fn State.is_fixed_ahead(self, a: Str, b: Str) -> Bool {
  first = @fixed_places.row(a) else return false
  second = @fixed_places.row(b) else return true
  first < second or (first == second and a < b)
}

// Job `a` has the lower backlog for its owner's weight, or the same and is older.
pub spec fn State.has_earlier_turn(self, a: Str, b: Str) -> Bool {
  opaque

  first = @jobs.row(a)?.owner else return false
  second = @jobs.row(b)?.owner else return false
  ours = @backlog_of(a, first) * (@weights.row(second) else 10)
  theirs = @backlog_of(b, second) * (@weights.row(first) else 10)
  ours < theirs or (ours == theirs and a < b)
}

// The order of the line.
pub spec fn State.is_ahead(self, a: Str, b: Str) -> Bool {
  @is_fixed_ahead(a, b) or (@fixed_places.row(b) is none and @has_earlier_turn(a, b))
}

// No machine is assigned more than it has. One that isn't registered has nothing.
pub spec fn State.fits_machines(self) -> Bool {
  every name: Text {
    @cores_on(name) <= (@machines.row(name)?.capacity.cores else 0)
      and @memory_on(name) <= (@machines.row(name)?.capacity.memory_mb else 0)
  }
}

// Until a job has an outcome, each of its shares is due to stop at its start plus its limit.
pub spec fn State.has_true_stop_times(self) -> Bool {
  every name: Text {
    every id: Text {
      if @assignments.row((name, id)) is some(held)
          and @jobs.row(id) is some(job)
          and job.outcome is none {
        job.run is some(run) and held.stop_at == run.started_at + 1s * job.need.limit_seconds
      }
    }
  }
}

// What's true of the stored data between changes. The proofs in stored_rules.stet start from this.
pub spec fn State.is_valid(self) -> Bool {
  every name: Text {
    every id: Text {
      if @assignments.row((name, id)) is not none {
        @machines.row(name) is not none
          and @jobs.row(id) is some(job)
          and job.run is not none
          and job.ended_at is none
      }
    }
  }
    and every id: Text {
      if @jobs.row(id) is some(job) and job.ended_at is not none { job.outcome is not none }
    }
    and every name: Text {
      if @machines.row(name) is some(machine) and machine.responsive_until is not none {
        machine.down_at is none and not machine.is_down
      }
    }
    and @has_valid_places()
}

// Only waiting jobs have fixed places, and each user's were fixed in the order submitted.
pub spec fn State.has_valid_places(self) -> Bool {
  opaque

  every id: Text {
    if @fixed_places.row(id) is not none {
      @waits(id) and every older: Text {
        if @are_own_in_line(older, id) { @is_fixed_ahead(older, id) }
      }
    }
  }
}

// Both jobs are waiting, and one user submitted them in this order.
pub spec fn State.are_own_in_line(self, older: Str, newer: Str) -> Bool {
  older < newer
    and @waits(older)
    and @waits(newer)
    and @jobs.row(older)?.owner == @jobs.row(newer)?.owner
}

// The job is waiting, and the machines in service could hold it.
pub spec fn State.could_hold(self, id: Str) -> Bool {
  @jobs.row(id) is some(job)
    and job.is_waiting()
    and @machines_for(job.need.share) >= job.need.machines
}

pub spec fn State.machines_for(self, share: Resources) -> Int {
  @machines.entries()
    .count(row => not row.1.is_draining and not row.1.is_down and row.1.capacity.covers(share))
}

// If there's a first blocked job, its place is fixed, since fixed places come before all others.
pub spec fn State.has_first_fixed(self) -> Bool {
  opaque

  every id: Text {
    if @could_hold(id) {
      any first: Text { @could_hold(first) and @fixed_places.row(first) is not none }
    }
  }
}

// Each job that has started since `before` has a share of as many machines as it asked for.
pub spec fn are_started_whole(before: State, after: State) -> Bool {
  every id: Text {
    if before.jobs.row(id)?.run is none
        and after.jobs.row(id) is some(job)
        and job.run is not none {
      after.machine_count(id) == job.need.machines
    }
  }
}

pub proof fn new_state_is_valid() {
  claim State {}.is_valid() and State {}.fits_machines() and State {}.has_first_fixed()
  claim State {}.has_true_stop_times()
}

// A change that leaves the line and the machines in service alone needs no round of scheduling.
pub proof fn first_stays_fixed(before: State, after: State) {
  claim if before.has_first_fixed()
      and identical(after.fixed_places, before.fixed_places)
      and every id: Text {
        if before.waits(id) or after.waits(id) { after.jobs.row(id) == before.jobs.row(id) }
      }
      and every share: Resources { after.machines_for(share) == before.machines_for(share) } {
    after.has_first_fixed()
  }
}
