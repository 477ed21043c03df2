// One round of scheduling, which decides about each waiting job in the order of the line.
part proofs/round

import ./backfill {
  can_take, costs_a_spare, costs_at_most_a_spare, costs_nothing, costs_nothing_spec,
  takes_room_at_spec, takes_room_before_start_spec,
}
import ./node { Hold, Node }
import ./reservation {
  Reservation, can_start_with_fewest_back, count_back, count_large, count_ready, count_usable,
  could_hold, could_hold_spec, is_earliest, keeps_start, reserve, shortfall, usable_adds_up,
}
import ./resources { Need, Resources }

pub type Decision =
  | start(List<Size>)  // on the nodes at these indexes
  | first_blocked(Reservation)
  | no_room
  | would_delay_first
  | too_few_machines

pub type Round {
  pub readonly now: Moment,
  pub readonly nodes: List<Node>,
  pub readonly reservation: Reservation?,  // for the first blocked job, once it's been reached
  // how many more responsive machines than it needs have room for that job at its start
  spare: Int,
  // the smallest jobs that `try_start` has turned down since the last start
  refused: List<Need>,
}
  claim every need in @refused {
    @reservation is some(made) and must_wait(@nodes, need, @now, made)
  }
  // Whatever has started since, the first blocked job's earliest start is still as it was promised.
  claim if @reservation is some(made) { is_earliest(@nodes, made, @now) }
  claim if @reservation is some(made) {
    @spare
      == count_ready(@nodes, true, made.need.share, made.start)
        - (made.need.machines - made.unresponsive)
  }

pub fn Round.new(take nodes: List<Node>, now: Moment) -> Round {
  claim result.nodes == old nodes and result.now == now and result.reservation is none

  Round { now, nodes, reservation: none, spare: 0, refused: [] }
}

pub fn Round.into_nodes(take self) -> List<Node> { take @nodes }

// Past this many, looking through them would cost about as much as looking at the machines.
const max_refused = 100

// This is `decide` for a caller that needs no reason. It doesn't look at the machines for a job
// that's no smaller than one that has to wait, which is most of a long line.
pub fn Round.try_start(edit self, need: Need) -> List<Size>? {
  claim @now == old @now
  claim if result is not none { could_hold_spec(old @nodes, need) }
  claim if result is some(chosen) {
    is_gang(old @nodes, chosen, need) and is_held(old @nodes, @nodes, chosen, hold_for(need, @now))
  } else {
    @nodes == old @nodes
  }

  // The first job that's blocked is promised its earliest start, and no later job changes that.
  claim if result is none and old @reservation is none and could_hold_spec(old @nodes, need) {
    @promises(old @nodes, need)
  } else {
    @reservation == old @reservation
  }

  // Nor does a later job put back its start, whichever unresponsive machines come back.
  claim if old @reservation is some(made) { keeps_start(old @nodes, @nodes, made.need, @now) }

  // A job that has room starts, unless every choice of machines would delay the first blocked job.
  claim if result is none
      and @nodes.count(node => node.is_responsive and node.has_room(need.share)) >= need.machines {
    @reservation is some(made) and always_delays(@nodes, need, made.need, @now)
  }

  if @reservation is some(made)
      and @refused.first_where(other => is_no_smaller(need, other, @now, made)) is some(smaller) {
    proof larger_waits_too(@nodes, need, smaller, @now, made)
    return none
  }

  if @decide(need) is :start(chosen) { return chosen }
  made = try @reservation
  now = @now
  @refused.retain(other => not is_no_smaller(other, need, now, made))
  if @refused.size < max_refused { @refused.push(need) }
  none
}

// Time limits differ only if one ends between the first blocked job's soonest start and its start.
fn is_no_smaller(need: Need, other: Need, now: Moment, made: Reservation) -> Bool {
  need.machines >= other.machines
    and need.share.covers(other.share)
    and (need.limit_seconds >= other.limit_seconds
      or need.deadline(now) > made.start
      or other.deadline(now) <= made.soonest)
}

pub fn Round.decide(edit self, need: Need) -> Decision {
  claim @now == old @now

  // A job is held on all of its machines until its limit, or else nothing changes.
  claim if result is :start(chosen) {
    is_gang(old @nodes, chosen, need) and is_held(old @nodes, @nodes, chosen, hold_for(need, @now))
  } else {
    @nodes == old @nodes
  }

  // The first job that's blocked is promised its earliest start, and no later job changes that.
  claim if result is :first_blocked(made) {
    old @reservation is none
      and @reservation == made
      and made.need == need
      and is_earliest(@nodes, made, @now)
  } else {
    @reservation == old @reservation
  }

  // Nor does a later job put back its start, whichever unresponsive machines come back.
  claim if old @reservation is some(made) { keeps_start(old @nodes, @nodes, made.need, @now) }

  // A blocked job goes without that promise only if one ahead of it has it, or if it could never
  // fit.
  claim if result is :no_room { old @reservation is not none }
  claim (result is :too_few_machines) == not could_hold_spec(old @nodes, need)

  // A job that has room starts, unless every choice of machines would delay the first blocked job.
  claim (result is :start(_) | :would_delay_first)
    == ((old @nodes).count(node => node.is_responsive and node.has_room(need.share))
      >= need.machines)
  claim if result is :would_delay_first {
    @reservation is some(made)
      and need.deadline(@now) > made.soonest
      and always_delays(@nodes, need, made.need, @now)
  }

  claim if result is not :start(_) and @reservation is some(made) {
    must_wait(@nodes, need, @now, made)
  }

  if @nodes.count(node => can_take(node, need.share)) < need.machines { return @block(need) }

  hold = hold_for(need, @now)
  reservation = @reservation else {
    chosen = tightest(@nodes, need.machines, node => can_take(node, need.share))
    hold_on(edit @nodes, chosen, hold)
    return :start(chosen)
  }

  // The job takes machines that cost the first blocked job nothing, and then any that it can spare.
  // backfill.stet says why that delays nothing.
  gap_count = @nodes.count(node => costs_nothing(node, hold, reservation))
  spares_needed = max(need.machines - gap_count, 0)
  if spares_needed > @spare
      or (spares_needed > 0
        and spares_needed > @nodes.count(node => costs_a_spare(node, hold, reservation))) {
    proof no_better_choice(@nodes, need, @now, reservation)
    return :would_delay_first
  }

  gaps =
    tightest(@nodes, need.machines - spares_needed, node => costs_nothing(node, hold, reservation))
  spares = tightest(@nodes, spares_needed, node => costs_a_spare(node, hold, reservation))
  spec before = @nodes
  spec (share, start) = (reservation.need.share, reservation.start)
  prove gaps.count(index => takes_room_at_spec(before[index], share, hold, start)) == 0
  prove spares.count(index => takes_room_at_spec(before[index], share, hold, start))
    == spares_needed
  chosen = gaps + spares
  hold_on(edit @nodes, chosen, hold)
  proof delays_nothing(before, @nodes, chosen, hold, reservation, @now)
  @spare -= spares_needed
  @refused.clear()
  :start(chosen)
}

// Decides about a job that has no room now.
fn Round.block(edit self, need: Need) -> Decision {
  if not could_hold(@nodes, need) { return :too_few_machines }
  if @reservation is not none { return :no_room }
  made = reserve(@nodes, need, @now) else panic("there are enough machines")
  @reservation = made
  ready = @nodes.count(node => node.is_responsive and made.can_use(node))
  @spare = ready - (need.machines - made.unresponsive)
  :first_blocked(made)
}

fn hold_for(need: Need, start: Moment) -> Hold {
  claim result.share == need.share and result.until == start + 1s * need.limit_seconds

  Hold { share: need.share, until: need.deadline(start) }
}

// Returns the indexes of `wanted` suitable nodes. It takes the fullest, which leaves whole machines
// for large jobs.
fn tightest(nodes: [Node], wanted: Size, is_suitable: pure fn(Node) -> Bool) -> List<Size> {
  require nodes.count(is_suitable) >= wanted
  claim result.size == wanted and are_distinct(result)
  claim every index in result { index < nodes.size and is_suitable(nodes[index]) }

  var found = List<Size>()
  for index, node in nodes {
    invariant found.size == nodes[..index].count(is_suitable) and are_distinct(found)
    invariant every each in found { each < index and is_suitable(nodes[each]) }

    if is_suitable(node) { found.push(index) }
  }

  found.sort_by(index => (nodes[index].free_cores, nodes[index].free_memory_mb))
  found.truncate(wanted)
  found
}

fn hold_on(edit nodes: List<Node>, chosen: [Size], hold: Hold) {
  proved require are_distinct(chosen)
  proved require every index in chosen { index < nodes.size and nodes[index].has_room(hold.share) }
  claim is_held(old nodes, nodes, chosen, hold)

  for at, index in chosen {
    invariant is_held(old nodes, nodes, chosen[..at], hold)

    nodes[index].hold(hold)
  }
}

// ## The terms of the claims

spec fn are_distinct(indexes: [Size]) -> Bool {
  every i in 0..indexes.size {
    every j in 0..i { indexes[i] != indexes[j] }
  }
}

// `chosen` is as many different machines as the job needs, and each is responsive.
pub spec fn is_gang(nodes: [Node], chosen: [Size], need: Need) -> Bool {
  chosen.size == need.machines
    and are_distinct(chosen)
    and every index in chosen { index < nodes.size and nodes[index].is_responsive }
}

// The chosen nodes have gained `hold`, and nothing else has changed.
pub spec fn is_held(before: [Node], after: [Node], chosen: [Size], hold: Hold) -> Bool {
  after.size == before.size and every index in 0..before.size {
    if chosen.has(index) {
      after[index].adds(before[index], hold)
    } else {
      after[index] == before[index]
    }
  }
}

// Whichever machines the job was given, the `first` blocked job's earliest start could be put back.
spec fn always_delays(nodes: [Node], need: Need, first: Need, now: Moment) -> Bool {
  every chosen: List<Size> {
    every after: List<Node> {
      if is_gang(nodes, chosen, need) and is_held(nodes, after, chosen, hold_for(need, now)) {
        any time: Moment { time >= now and is_delayed(nodes, after, first, time) }
      }
    }
  }
}

// If just enough unresponsive machines came back, which may be none, the job could have started at
// `time`, and no longer can.
spec fn is_delayed(before: [Node], after: [Node], need: Need, time: Moment) -> Bool {
  back = max(need.machines - count_ready(before, true, need.share, time), 0)
  back <= count_ready(before, false, need.share, time)
    and count_ready(after, true, need.share, time) + back < need.machines
}

// Too few machines are left for the job, or it would take more than the first blocked job can
// spare.
spec fn must_wait(nodes: [Node], need: Need, now: Moment, made: Reservation) -> Bool {
  hold = hold_for(need, now)
  usable = nodes.count(node => costs_at_most_a_spare(node, hold, made))
  gaps = nodes.count(node => costs_nothing_spec(node, hold, made))
  spare =
    count_ready(nodes, true, made.need.share, made.start) - (made.need.machines - made.unresponsive)
  usable < need.machines or need.machines - gaps > spare
}

// The round has promised this job the earliest start that it had on the `loaded` nodes, and has
// put that back in no event.
pub spec fn Round.promises(self, loaded: [Node], need: Need) -> Bool {
  @reservation is some(made)
    and made.need == need
    and is_earliest(loaded, made, @now)
    and keeps_start(loaded, @nodes, need, @now)
}
