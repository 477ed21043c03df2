// The earliest start of a job that can't start now.
part proofs/reservation

import ./node { Node }
import ./resources { Need, Resources }

// A promise that enough machines will have room for `need` at `start`. It doesn't name them, so a
// later job may take any one that the rest can do without.
pub data Reservation {
  need: Need,
  start: Moment,
  unresponsive: Size = 0,  // how many of those machines are unresponsive
  soonest: Moment,         // when it could start if every unresponsive machine came back
}

// Whether the job could have this machine when it's due to start.
pub fn Reservation.can_use(self, node: Node) -> Bool {
  claim result == ((node.is_responsive or @unresponsive > 0) and node.fits_at(@need.share, @start))

  (node.is_responsive or @unresponsive > 0) and node.free_at(@start).fits(@need.share)
}

// Whether the job would fit on these machines if they were idle, and all responsive.
pub fn could_hold(nodes: [Node], need: Need) -> Bool {
  claim result == could_hold_spec(nodes, need)

  nodes.count(node => node.capacity.covers(need.share)) >= need.machines
}

// Returns none if the machines couldn't hold the job.
//
// Its start relies on as few unresponsive machines as it can. If it relied on more, a dead machine
// would look idle, and the job would wait for it while later jobs kept the live ones busy.
pub fn reserve(nodes: [Node], need: Need, now: Moment) -> Reservation? {
  claim (result is not none) == could_hold_spec(nodes, need)
  claim if result is some(made) { made.need == need and is_earliest(nodes, made, now) }

  responsive_times = openings(nodes, true, need.share, now)
  unresponsive_times = openings(nodes, false, need.share, now)
  unresponsive = max(need.machines - responsive_times.size, 0)
  start = max(
    try first_with(responsive_times, need.machines - unresponsive, now),
    try first_with(unresponsive_times, unresponsive, now),
  )

  soonest = if unresponsive_times.is_empty() {
    start
  } else {
    first_with(responsive_times + unresponsive_times, need.machines, now)
      else panic("there are enough machines")
  }

  Reservation { need, start, unresponsive, soonest }
}

// Whether the job's earliest start is later on the nodes `after` than it was on those `before`, if
// all of the unresponsive machines come back, or some of them, or none.
pub fn is_put_back(before: [Node], after: [Node], need: Need, now: Moment) -> Bool {
  proved require are_same_machines(before, after)
  claim result or keeps_start(before, after, need, now)

  soonest = reserve(before, need, now)?.soonest else return false

  // As in backfill.stet, no set of machines lets it start before `soonest`. From then until the
  // responsive ones are enough by themselves, it may need any machine that has room.
  assured = first_with(openings(after, true, need.share, now), need.machines, now)
  for index, node in before {
    invariant every i in 0..index {
      keeps_room(before[i], after[i], need.share, soonest, assured)
    }

    time = node.room_from(need.share, soonest) else continue
    is_assured = assured is some(start) and start <= time
    if not is_assured and not after[index].free_at(time).fits(need.share) { return true }
  }

  proof loses_nothing(before, after, need, now, soonest, assured)
  false
}

// When each large enough machine first has room, of the responsive ones or the unresponsive.
fn openings(nodes: [Node], is_responsive: Bool, share: Resources, now: Moment) -> List<Moment> {
  claim result.size == count_large(nodes, is_responsive, share)
  claim every time: Moment {
    if time >= now {
      result.count(opening => opening <= time) == count_ready(nodes, is_responsive, share, time)
    }
  }

  var found = List<Moment>()
  for node in nodes {
    if node.is_responsive == is_responsive and node.room_from(share, now) is some(opening) {
      found.push(opening)
    }
  }

  found
}

// The first time from `now` on by which `wanted` of these times have come.
fn first_with(times: [Moment], wanted: Size, now: Moment) -> Moment? {
  claim (result is not none) == (times.size >= wanted)
  claim if result is some(first) {
    first >= now and every time: Moment {
      if time >= now {
        (times.count(each => each <= time) >= wanted) == (time >= first)
      }
    }
  }

  if wanted == 0 { return now }
  sorted = times.sorted()
  first = try sorted.get(wanted - 1)
  prove every time: Moment {
    (sorted.count(each => each <= time) >= wanted) == (first <= time)
  } by {
    count_up_to(sorted, wanted - 1, time)
  }

  max(first, now)
}

// ## The terms of the claims

// How many of the responsive machines, or of the unresponsive ones, have room at `time`.
pub spec fn count_ready(nodes: [Node], is_responsive: Bool, share: Resources, time: Moment) -> Int {
  nodes.count(node => node.is_responsive == is_responsive and node.fits_at(share, time))
}

// The same, if they were idle.
pub spec fn count_large(nodes: [Node], is_responsive: Bool, share: Resources) -> Int {
  nodes.count(node => node.is_responsive == is_responsive and node.capacity.covers(share))
}

pub spec fn could_hold_spec(nodes: [Node], need: Need) -> Bool {
  nodes.count(node => node.capacity.covers(need.share)) >= need.machines
}

// How many unresponsive machines the job can't do without.
pub spec fn shortfall(nodes: [Node], need: Need) -> Int {
  max(need.machines - count_large(nodes, true, need.share), 0)
}

// Whether the job could start at `time`, if only as many unresponsive machines come back as it
// can't do without. That supposes that every job runs until it has to stop, and no other starts.
pub spec fn can_start_with_fewest_back(nodes: [Node], made: Reservation, time: Moment) -> Bool {
  count_ready(nodes, true, made.need.share, time) >= made.need.machines - made.unresponsive
    and count_ready(nodes, false, made.need.share, time) >= made.unresponsive
}

// The same, if every unresponsive machine came back.
pub spec fn can_start_with_all_back(nodes: [Node], need: Need, time: Moment) -> Bool {
  count_ready(nodes, true, need.share, time) + count_ready(nodes, false, need.share, time)
    >= need.machines
}

// The job could start when it's promised, and at no time before that. So too for its `soonest`.
pub spec fn is_earliest(nodes: [Node], made: Reservation, now: Moment) -> Bool {
  made.unresponsive == shortfall(nodes, made.need)
    and now <= made.soonest <= made.start
    and every time: Moment {
      if time >= now {
        can_start_with_fewest_back(nodes, made, time) == (time >= made.start)
          and can_start_with_all_back(nodes, made.need, time) == (time >= made.soonest)
      }
    }
}

pub spec fn are_same_machines(before: [Node], after: [Node]) -> Bool {
  after.size == before.size and every i in 0..before.size {
    after[i].name == before[i].name and after[i].is_responsive == before[i].is_responsive
  }
}

// Whichever machines come back, the job could still start at any time at which it could have.
pub spec fn keeps_start(before: [Node], after: [Node], need: Need, now: Moment) -> Bool {
  every back: List<Text> {
    every time: Moment {
      if time >= now and count_usable(before, back, need.share, time) >= need.machines {
        count_usable(after, back, need.share, time) >= need.machines
      }
    }
  }
}

// How many machines have room at `time`, of those that are responsive or that come `back`.
pub spec fn count_usable(nodes: [Node], back: [Text], share: Resources, time: Moment) -> Int {
  nodes.count(node => (node.is_responsive or back.has(node.name)) and node.fits_at(share, time))
}
