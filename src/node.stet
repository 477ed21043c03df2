// A machine as the scheduler sees it: what it has, and what jobs hold of that until when.
import ./resources { Resources, Room }

// `until` is when the job has to have stopped. It keeps its share until that's been reported.
pub data Hold { share: Resources, until: Moment }

pub type Node {
  pub readonly name: Text,
  pub readonly capacity: Resources,
  pub readonly is_responsive: Bool,
  pub readonly holds: List<Hold>,
  pub readonly free_cores: Int,
  pub readonly free_memory_mb: Int,
}
  // No more is held than the machine has.
  claim 0 <= @free_cores == @capacity.cores - total_cores(@holds)
  claim 0 <= @free_memory_mb == @capacity.memory_mb - total_memory(@holds)
  // The hold that ends last comes first.
  claim every i in 0..@holds.size {
    every j in i..@holds.size { @holds[i].until >= @holds[j].until }
  }

pub fn Node.new(name: Str, capacity: Resources, is_responsive: Bool = true) -> Node {
  Node {
    name,
    capacity,
    is_responsive,
    holds: [],
    free_cores: capacity.cores,
    free_memory_mb: capacity.memory_mb,
  }
}

// Whether `share` fits at `time`, if every job runs until it has to stop and no other starts.
pub spec fn Node.fits_at(self, share: Resources, time: Moment) -> Bool {
  share.cores + held_cores(@holds, time) <= @capacity.cores
    and share.memory_mb + held_memory(@holds, time) <= @capacity.memory_mb
}

spec fn total_cores(holds: [Hold]) -> Int { holds.sum(hold => hold.share.cores) }
spec fn total_memory(holds: [Hold]) -> Int { holds.sum(hold => hold.share.memory_mb) }

pub spec fn held_cores(holds: [Hold], time: Moment) -> Int {
  holds.sum(hold => if hold.until > time { hold.share.cores } else { 0 })
}

pub spec fn held_memory(holds: [Hold], time: Moment) -> Int {
  holds.sum(hold => if hold.until > time { hold.share.memory_mb } else { 0 })
}

// Whether `share` fits beside all that's held, even by jobs that should have stopped by now.
pub fn Node.has_room(self, share: Resources) -> Bool {
  claim result
    == (share.cores + total_cores(@holds) <= @capacity.cores
      and share.memory_mb + total_memory(@holds) <= @capacity.memory_mb)

  share.cores <= @free_cores and share.memory_mb <= @free_memory_mb
}

// Whether this is `before` with one more hold.
pub spec fn Node.adds(self, before: Node, hold: Hold) -> Bool {
  @name == before.name
    and @capacity == before.capacity
    and @is_responsive == before.is_responsive
    and is_permutation(@holds, before.holds + [hold])
}

pub fn Node.hold(edit self, hold: Hold) {
  require @has_room(hold.share)
  claim @adds(old self, hold)

  at = @holds.partition_point(other => other.until >= hold.until)
  @holds.insert(at, hold)
  @free_cores -= hold.share.cores
  @free_memory_mb -= hold.share.memory_mb
}

pub fn Node.next_end(self) -> Moment? { @holds.last()?.until }

// Drops the holds that end by `time`.
pub fn Node.release_through(edit self, time: Moment) {
  while @holds.last() is some(last) and last.until <= time {
    @free_cores += last.share.cores
    @free_memory_mb += last.share.memory_mb
    _ = @holds.pop()
  }
}

// What would be free at `time`, if every job runs until it has to stop and no other starts.
pub fn Node.free_at(self, time: Moment) -> Room {
  claim result.cores == @capacity.cores - held_cores(@holds, time)
  claim result.memory_mb == @capacity.memory_mb - held_memory(@holds, time)

  var room = Room { cores: @capacity.cores, memory_mb: @capacity.memory_mb }
  for hold in @holds {
    if hold.until > time { room = room.less(hold.share) }
  }

  room
}

// Returns the first time from `now` on at which `share` fits, or none if the machine is too small.
pub fn Node.room_from(self, share: Resources, now: Moment) -> Moment? {
  claim (result is not none) == @capacity.covers(share)
  claim if result is some(first) { first >= now }
  claim every time: Moment {
    if time >= now {
      @fits_at(share, time) == (result is some(first) and first <= time)
    }
  }

  if not @capacity.covers(share) { return none }
  var cores = @capacity.cores - share.cores, memory_mb = @capacity.memory_mb - share.memory_mb
  for at, hold in @holds {
    invariant 0 <= cores == @capacity.cores - share.cores - total_cores(@holds[..at])
    invariant 0 <= memory_mb == @capacity.memory_mb - share.memory_mb - total_memory(@holds[..at])

    cores -= hold.share.cores
    memory_mb -= hold.share.memory_mb
    if cores < 0 or memory_mb < 0 {
      prove every time: Moment { @fits_at(share, time) == (time >= hold.until) } by {
        held_at_most(@holds, at, time)
        held_at_least(@holds, at + 1, time)
      }

      return max(hold.until, now)
    }
  }

  now
}

// If only the first `count` holds may outlast `time`, no more than their total is held then.
proof fn held_at_most(holds: [Hold], count: Int, time: Moment) {
  require 0 <= count <= holds.size
  claim if every i in count..holds.size { holds[i].until <= time } {
    held_cores(holds, time) <= total_cores(holds[..count])
      and held_memory(holds, time) <= total_memory(holds[..count])
  }
}

// If the first `count` holds all outlast `time`, at least their total is held then.
proof fn held_at_least(holds: [Hold], count: Int, time: Moment) {
  require 0 <= count <= holds.size
  claim if every i in 0..count { holds[i].until > time } {
    held_cores(holds, time) >= total_cores(holds[..count])
      and held_memory(holds, time) >= total_memory(holds[..count])
  }
}
