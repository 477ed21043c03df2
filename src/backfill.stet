// The backfill rule, which says what a later job may take without delaying the first blocked job.
//
// That job's reservation has two times. It could start at `soonest` if every unresponsive machine
// came back, and at `start` if as few came back as it can do with. A later job may take:
// - from `soonest` until `start`, none of the room that the blocked job could use;
// - at `start`, only such room on spare machines, which are those beyond the number that it needs.
//
// That covers every set of machines that might come back, without trying each. A later job only
// gets responsive machines, so it leaves those in the set alone. Take any time at which the blocked
// job could have started with that set:
// - It isn't before `soonest`, since no set does better than all of them.
// - If it's before `start`, every machine that had room for the job then still has.
// - If it's later, the responsive machines that were left for the job at `start` still have room.
//   Either they're enough by themselves, or they're all that are large enough, and none was spare.
//
// Nor is the rule too strict. At any time from `soonest` until `start`, the responsive machines are
// too few, and just enough others might come back. The job would then need every one that has room.
import ./node { Hold, Node, held_cores, held_memory }
import ./reservation { Reservation }
import ./resources { Resources }

// The machine can be given a job that needs `share` now.
pub fn can_take(node: Node, share: Resources) -> Bool {
  node.is_responsive and node.has_room(share)
}

// The machine can take `hold`, and the first blocked job loses nothing by that.
pub fn costs_nothing(node: Node, hold: Hold, made: Reservation) -> Bool {
  claim result == costs_nothing_spec(node, hold, made)

  can_take(node, hold.share)
    and not takes_room_at(node, made.need.share, hold, made.start)
    and not takes_room_before_start(node, hold, made)
}

// The machine can take `hold`, but the first blocked job then needs another one at its start.
pub fn costs_a_spare(node: Node, hold: Hold, made: Reservation) -> Bool {
  claim result == costs_a_spare_spec(node, hold, made)

  can_take(node, hold.share)
    and takes_room_at(node, made.need.share, hold, made.start)
    and not takes_room_before_start(node, hold, made)
}

// Whether `hold` takes the first blocked job's room at any time from `soonest` until `start`. Room
// only grows as jobs end, so it's enough to look when the machine first has room.
fn takes_room_before_start(node: Node, hold: Hold, made: Reservation) -> Bool {
  claim result == takes_room_before_start_spec(node, hold, made)

  if made.soonest >= min(made.start, hold.until) { return false }
  time = node.room_from(made.need.share, made.soonest) else return false
  time < made.start and takes_room_at(node, made.need.share, hold, time)
}

// The machine has room for `share` at `time`, but not once it has `hold` too.
fn takes_room_at(node: Node, share: Resources, hold: Hold, time: Moment) -> Bool {
  claim result == takes_room_at_spec(node, share, hold, time)

  if hold.until <= time { return false }
  room = node.free_at(time)
  room.fits(share) and not room.less(hold.share).fits(share)
}

// ## The specs
// A name that ends in `_spec` says, for the proofs, what the function of that name above has to
// return. Each is written apart from that code, so that one slip can't change both.

pub spec fn costs_nothing_spec(node: Node, hold: Hold, made: Reservation) -> Bool {
  costs_at_most_a_spare(node, hold, made)
    and not takes_room_at_spec(node, made.need.share, hold, made.start)
}

pub spec fn costs_a_spare_spec(node: Node, hold: Hold, made: Reservation) -> Bool {
  costs_at_most_a_spare(node, hold, made)
    and takes_room_at_spec(node, made.need.share, hold, made.start)
}

// Either of those two. No other machine may be taken.
pub spec fn costs_at_most_a_spare(node: Node, hold: Hold, made: Reservation) -> Bool {
  can_take(node, hold.share) and not takes_room_before_start_spec(node, hold, made)
}

pub spec fn takes_room_before_start_spec(node: Node, hold: Hold, made: Reservation) -> Bool {
  any time: Moment {
    made.soonest <= time < made.start and takes_room_at_spec(node, made.need.share, hold, time)
  }
}

pub spec fn takes_room_at_spec(node: Node, share: Resources, hold: Hold, time: Moment) -> Bool {
  cores = share.cores + hold.share.cores + held_cores(node.holds, time)
  memory_mb = share.memory_mb + hold.share.memory_mb + held_memory(node.holds, time)
  node.fits_at(share, time)
    and hold.until > time
    and (cores > node.capacity.cores or memory_mb > node.capacity.memory_mb)
}
