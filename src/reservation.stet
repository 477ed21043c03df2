// The earliest start of a job that can't start now.
import ./node { Hold, Node, held_cores, held_memory }
import ./resources { Need, Resources }

// A promise that enough machines will have room for `need` at `start`. It doesn't name them, so a
// later job may take any one that the rest can do without.
pub data Reservation {
  need: Need,
  start: Moment,
  unresponsive: Size = 0,  // how many of those machines aren't answering
}

// Whether the job could have this machine when it's due to start.
pub fn Reservation.can_use(self, node: Node) -> Bool {
  claim result == ((node.is_responsive or @unresponsive > 0) and node.fits_at(@need.share, @start))

  (node.is_responsive or @unresponsive > 0) and node.free_at(@start).fits(@need.share)
}

// Whether the job could have this machine, but not once it has `hold` too.
pub fn Reservation.would_lose(self, node: Node, hold: Hold) -> Bool {
  claim result == is_lost(self, node, hold)

  if hold.until <= @start { return false }
  room = node.free_at(@start)
  room.fits(@need.share) and not room.less(hold.share).fits(@need.share)
}

pub spec fn is_lost(reservation: Reservation, node: Node, hold: Hold) -> Bool {
  Reservation { need, start, .. } = reservation
  cores = need.share.cores + hold.share.cores + held_cores(node.holds, start)
  memory_mb = need.share.memory_mb + hold.share.memory_mb + held_memory(node.holds, start)
  node.fits_at(need.share, start)
    and hold.until > start
    and (cores > node.capacity.cores or memory_mb > node.capacity.memory_mb)
}

// How many of the machines that are answering, or of those that aren't, have room at `time`.
pub spec fn count_ready(nodes: [Node], is_responsive: Bool, share: Resources, time: Moment) -> Int {
  nodes.count(node => node.is_responsive == is_responsive and node.fits_at(share, time))
}

// The same, if they were idle.
pub spec fn count_large(nodes: [Node], is_responsive: Bool, share: Resources) -> Int {
  nodes.count(node => node.is_responsive == is_responsive and node.capacity.covers(share))
}

pub spec fn has_enough(nodes: [Node], need: Need) -> Bool {
  nodes.count(node => node.capacity.covers(need.share)) >= need.machines
}

// How many unresponsive machines the job can't do without.
pub spec fn shortfall(nodes: [Node], need: Need) -> Int {
  max(need.machines - count_large(nodes, true, need.share), 0)
}

// Whether the job could start at `time`, if every job runs until it has to stop and no other
// starts.
pub spec fn could_start(nodes: [Node], made: Reservation, time: Moment) -> Bool {
  count_ready(nodes, true, made.need.share, time) >= made.need.machines - made.unresponsive
    and count_ready(nodes, false, made.need.share, time) >= made.unresponsive
}

// The job could start when it's promised, and at no time before that.
pub spec fn is_earliest(nodes: [Node], made: Reservation, now: Moment) -> Bool {
  made.start >= now and every time: Moment {
    if time >= now { could_start(nodes, made, time) == (time >= made.start) }
  }
}

// Returns none if the job wouldn't fit even on idle machines.
//
// It relies on as few unresponsive machines as it can. If it relied on more, a dead machine would
// look idle, and the job would wait for it while later jobs kept the live ones busy. If it relied
// on none, a short outage would give away the machines held so far.
pub fn reserve(nodes: [Node], need: Need, now: Moment) -> Reservation? {
  claim (result is not none) == has_enough(nodes, need)
  claim if result is some(made) {
    made.need == need
      and made.unresponsive == shortfall(nodes, need)
      and is_earliest(nodes, made, now)
  }

  answering = nodes.count(node => node.is_responsive and node.capacity.covers(need.share))
  unresponsive = max(need.machines - answering, 0)
  start = max(
    try earliest_room(nodes, true, need.share, need.machines - unresponsive, now),
    try earliest_room(nodes, false, need.share, unresponsive, now),
  )

  Reservation { need, start, unresponsive }
}

// When `wanted` of the machines that are answering, or of those that aren't, first have room.
fn earliest_room(
  nodes: [Node],
  is_responsive: Bool,
  share: Resources,
  wanted: Size,
  now: Moment,
) -> Moment? {
  claim (result is not none) == (count_large(nodes, is_responsive, share) >= wanted)
  claim if result is some(start) {
    start >= now and every time: Moment {
      if time >= now {
        (count_ready(nodes, is_responsive, share, time) >= wanted) == (time >= start)
      }
    }
  }

  if wanted == 0 { return now }
  var openings = List<Moment>()
  for at, node in nodes {
    invariant openings.size == count_large(nodes[..at], is_responsive, share)
    invariant every time: Moment {
      if time >= now {
        openings.count(opening => opening <= time)
          == count_ready(nodes[..at], is_responsive, share, time)
      }
    }

    if node.is_responsive == is_responsive and node.room_from(share, now) is some(opening) {
      openings.push(opening)
    }
  }

  openings.sort()
  start = try openings.get(wanted - 1)
  prove every time: Moment {
    (openings.count(opening => opening <= time) >= wanted) == (start <= time)
  } by {
    count_up_to(openings, wanted - 1, time)
  }

  start
}

proof fn count_up_to(times: [Moment], at: Int, time: Moment) {
  require 0 <= at < times.size
  require every i in 0..times.size {
    every j in i..times.size { times[i] <= times[j] }
  }

  claim (times.count(each => each <= time) > at) == (times[at] <= time)
}
