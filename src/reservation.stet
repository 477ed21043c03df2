// The earliest start of a job that can't start now.
import ./node { Hold, Node, held_cores, held_memory }
import ./resources { Need }

// The machines that a reservation relies on.
pub type Pool = responsive | with_unresponsive

pub fn Pool.has(self, node: Node) -> Bool { node.is_responsive or self is :with_unresponsive }

// A promise that enough of the pool's machines will have room for `need` at `start`. It doesn't
// name them, so a later job may take any one that the rest can do without.
pub data Reservation { need: Need, start: Moment, pool: Pool }

// Whether the job could have this machine when it's due to start.
pub fn Reservation.can_use(self, node: Node) -> Bool {
  claim result == is_usable(self, node)

  @pool.has(node) and node.free_at(@start).fits(@need.share)
}

pub spec fn is_usable(reservation: Reservation, node: Node) -> Bool {
  reservation.pool.has(node) and node.fits_at(reservation.need.share, reservation.start)
}

// Whether the job could have this machine, but not once it has `hold` too.
pub fn Reservation.would_lose(self, node: Node, hold: Hold) -> Bool {
  claim result == is_lost(self, node, hold)

  if hold.until <= @start or not @pool.has(node) { return false }
  room = node.free_at(@start)
  room.fits(@need.share) and not room.less(hold.share).fits(@need.share)
}

pub spec fn is_lost(reservation: Reservation, node: Node, hold: Hold) -> Bool {
  Reservation { need, start, .. } = reservation
  cores = need.share.cores + hold.share.cores + held_cores(node.holds, start)
  memory_mb = need.share.memory_mb + hold.share.memory_mb + held_memory(node.holds, start)
  is_usable(reservation, node)
    and hold.until > start
    and (cores > node.capacity.cores or memory_mb > node.capacity.memory_mb)
}

// Whether the job could start at `time`, if every job runs until it has to stop and no other
// starts.
pub spec fn could_start(nodes: [Node], pool: Pool, need: Need, time: Moment) -> Bool {
  nodes.count(node => pool.has(node) and node.fits_at(need.share, time)) >= need.machines
}

// Returns none if the job wouldn't fit even on idle machines.
//
// A machine that has stopped answering is only relied on if the job can't do without it. If it
// always were, a dead machine would look idle, and the job would wait for it while later jobs kept
// the live ones busy. If it never were, a short outage would give away the machines held so far.
pub fn reserve(nodes: [Node], need: Need, now: Moment) -> Reservation? {
  claim (result is none) == (nodes.count(node => node.capacity.covers(need.share)) < need.machines)
  claim if result is some(made) {
    made.need == need and made.start >= now and is_earliest(nodes, made, now)
  }

  claim if result is some(made) {
    (made.pool is :responsive) == has_enough(nodes, :responsive, need)
  }

  if earliest_start(nodes, :responsive, need, now) is some(start) {
    return Reservation { need, start, pool: :responsive }
  }

  start = try earliest_start(nodes, :with_unresponsive, need, now)
  Reservation { need, start, pool: :with_unresponsive }
}

pub spec fn has_enough(nodes: [Node], pool: Pool, need: Need) -> Bool {
  nodes.count(node => pool.has(node) and node.capacity.covers(need.share)) >= need.machines
}

// The job could start when it's promised, and at no time before that.
pub spec fn is_earliest(nodes: [Node], reservation: Reservation, now: Moment) -> Bool {
  Reservation { need, start, pool } = reservation
  could_start(nodes, pool, need, start) and every time: Moment {
    if now <= time < start { not could_start(nodes, pool, need, time) }
  }
}

fn earliest_start(nodes: [Node], pool: Pool, need: Need, now: Moment) -> Moment? {
  claim (result is not none) == has_enough(nodes, pool, need)
  claim if result is some(start) {
    start >= now and is_earliest(nodes, Reservation { need, start, pool }, now)
  }

  var openings = List<Moment>()
  for at, node in nodes {
    invariant openings.size
      == nodes[..at].count(each => pool.has(each) and each.capacity.covers(need.share))
    invariant every opening in openings { opening >= now }
    invariant every time: Moment {
      if time >= now {
        openings.count(opening => opening <= time)
          == nodes[..at].count(each => pool.has(each) and each.fits_at(need.share, time))
      }
    }

    if pool.has(node) and node.room_from(need.share, now) is some(opening) {
      openings.push(opening)
    }
  }

  openings.sort()
  start = try openings.get(need.machines - 1)
  prove every time: Moment {
    (openings.count(opening => opening <= time) >= need.machines) == (start <= time)
  } by {
    count_up_to(openings, need.machines - 1, time)
  }

  start
}

proof fn count_up_to(times: [Moment], at: Int, time: Moment) {
  require 0 <= at < times.size
  require every i in 0..times.size {
    every j in i..times.size { times[i] <= times[j] }
  }

  claim (times.count(each => each <= time) > at) == (times[at] <= time)
}
