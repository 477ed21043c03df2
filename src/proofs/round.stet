// The lemmas behind the claims in round.stet.
part of round

// Any choice takes the first blocked job's room before its start, or more than it can spare.
proof fn no_better_choice(nodes: [Node], need: Need, now: Moment, made: Reservation) {
  require is_earliest(nodes, made, now) and must_wait(nodes, need, now, made)
  claim always_delays(nodes, need, made.need, now)

  prove every chosen: List<Size> {
    every after: List<Node> {
      if is_gang(nodes, chosen, need) and is_held(nodes, after, chosen, hold_for(need, now)) {
        any time: Moment { time >= now and is_delayed(nodes, after, made.need, time) }
      }
    }
  } by {
    choice_delays(nodes, after, chosen, need, now, made)
  }
}

proof fn choice_delays(
  nodes: [Node],
  after: [Node],
  chosen: [Size],
  need: Need,
  now: Moment,
  made: Reservation,
) {
  require is_earliest(nodes, made, now) and must_wait(nodes, need, now, made)
  require is_gang(nodes, chosen, need) and is_held(nodes, after, chosen, hold_for(need, now))
  claim any time: Moment { time >= now and is_delayed(nodes, after, made.need, time) }

  spec hold = hold_for(need, now)
  if chosen.find_where(index => takes_room_before_start_spec(nodes[index], hold, made))
      is some(at) {
    prove every time: Moment {
      if made.soonest <= time < made.start
          and takes_room_at_spec(nodes[chosen[at]], made.need.share, hold, time) {
        is_delayed(nodes, after, made.need, time)
      }
    } by {
      usable_after(nodes, after, chosen, hold, made.need.share, time)
      one_is_lost(nodes, chosen, at, hold, made.need.share, time)
      ready_is_large(nodes, made.need.share, time)
    }
  } else {
    usable_after(nodes, after, chosen, hold, made.need.share, made.start)
    prove every index in chosen { costs_at_most_a_spare(nodes[index], hold, made) } by {
      had_room(nodes[index], after[index], hold)
    }

    fewest_lost(nodes, chosen, hold, made)
  }
}

proof fn one_is_lost(
  nodes: [Node],
  chosen: [Size],
  at: Int,
  hold: Hold,
  share: Resources,
  time: Moment,
) {
  require 0 <= at < chosen.size and every index in chosen { index < nodes.size }
  require takes_room_at_spec(nodes[chosen[at]], share, hold, time)
  claim chosen.count(index => takes_room_at_spec(nodes[index], share, hold, time)) >= 1
}

proof fn ready_is_large(nodes: [Node], share: Resources, time: Moment) {
  claim count_ready(nodes, true, share, time) <= count_large(nodes, true, share)
}

// Only so many machines cost nothing, so a choice takes the rest from the first blocked job.
proof fn fewest_lost(nodes: [Node], chosen: [Size], hold: Hold, made: Reservation) {
  require are_distinct(chosen)
  require every index in chosen {
    index < nodes.size and costs_at_most_a_spare(nodes[index], hold, made)
  }

  claim chosen.size <= nodes.count(node => costs_at_most_a_spare(node, hold, made))
  claim chosen.count(index => takes_room_at_spec(nodes[index], made.need.share, hold, made.start))
    >= chosen.size - nodes.count(node => costs_nothing_spec(node, hold, made))

  spec usable = nodes.map(node => costs_at_most_a_spare(node, hold, made))
  count_chosen(usable, chosen)
  spec gaps = nodes.map(node => costs_nothing_spec(node, hold, made))
  count_chosen(gaps, chosen)
}

// No more of the chosen flags are set than of them all.
proof fn count_chosen(flags: [Bool], chosen: [Size]) {
  require are_distinct(chosen) and every index in chosen { index < flags.size }
  claim chosen.count(index => flags[index]) <= flags.count(flag => flag)

  if chosen.last() is some(last) {
    spec others = chosen[..chosen.size - 1]
    spec cleared = flags.with_item_at(last, false)
    count_chosen(cleared, others)
  }
}

// A start that costs the first blocked job nothing, or only spares, leaves it as it was.
proof fn delays_nothing(
  before: [Node],
  after: [Node],
  chosen: [Size],
  hold: Hold,
  made: Reservation,
  now: Moment,
) {
  spec lost =
    chosen.count(index => takes_room_at_spec(before[index], made.need.share, hold, made.start))
  spec ready = count_ready(before, true, made.need.share, made.start)

  require are_distinct(chosen) and is_held(before, after, chosen, hold)
  require every index in chosen {
    index < before.size and costs_at_most_a_spare(before[index], hold, made)
  }

  require is_earliest(before, made, now) and ready - lost >= made.need.machines - made.unresponsive

  claim is_earliest(after, made, now) and keeps_start(before, after, made.need, now)
  claim count_ready(after, true, made.need.share, made.start) == ready - lost

  usable_after(before, after, chosen, hold, made.need.share, made.start)
  same_large(before, after, chosen, hold, made.need.share)
  prove every time: Moment {
    if time >= now { stays_ready(before, after, made, time) }
  } by {
    ready_at(before, after, chosen, hold, made, time)
  }

  prove every back: List<Text> {
    every time: Moment {
      if time >= now and count_usable(before, back, made.need.share, time) >= made.need.machines {
        count_usable(after, back, made.need.share, time) >= made.need.machines
      }
    }
  } by {
    usable_adds_up(before, back, made.need.share, time)
    usable_adds_up(after, back, made.need.share, time)
    same_back(before, after, chosen, hold, back, made.need.share, time)
    ready_is_large(before, made.need.share, time)
  }
}

// No responsive machine is lost from the job's soonest start until its start, and then enough are
// left.
spec fn stays_ready(before: [Node], after: [Node], made: Reservation, time: Moment) -> Bool {
  share = made.need.share
  count_ready(after, false, share, time) == count_ready(before, false, share, time)
    and count_ready(after, true, share, time) <= count_ready(before, true, share, time)
    and if time >= made.start {
      can_start_with_fewest_back(after, made, time)
    } else {
      time < made.soonest
        or count_ready(after, true, share, time) == count_ready(before, true, share, time)
    }
}

proof fn ready_at(
  before: [Node],
  after: [Node],
  chosen: [Size],
  hold: Hold,
  made: Reservation,
  time: Moment,
) {
  require are_distinct(chosen) and is_held(before, after, chosen, hold)
  require every index in chosen {
    index < before.size and costs_at_most_a_spare(before[index], hold, made)
  }

  require can_start_with_fewest_back(after, made, made.start)
  claim stays_ready(before, after, made, time)

  usable_after(before, after, chosen, hold, made.need.share, time)
  if time >= made.start {
    ready_stays(after, made.need.share, made.start, time)
  } else if time >= made.soonest {
    prove every index in chosen {
      not takes_room_at_spec(before[index], made.need.share, hold, time)
    }
  }
}

// While nothing starts, a machine that has room goes on having it.
proof fn ready_stays(nodes: [Node], share: Resources, time: Moment, later: Moment) {
  require time <= later
  claim count_ready(nodes, true, share, time) <= count_ready(nodes, true, share, later)
  claim count_ready(nodes, false, share, time) <= count_ready(nodes, false, share, later)

  prove every node in nodes {
    if node.fits_at(share, time) { node.fits_at(share, later) }
  }
}

proof fn same_large(before: [Node], after: [Node], chosen: [Size], hold: Hold, share: Resources) {
  require is_held(before, after, chosen, hold)
  claim count_large(after, true, share) == count_large(before, true, share)
}

proof fn same_back(
  before: [Node],
  after: [Node],
  chosen: [Size],
  hold: Hold,
  back: [Text],
  share: Resources,
  time: Moment,
) {
  require is_held(before, after, chosen, hold)
  require every index in chosen { index < before.size and before[index].is_responsive }
  claim count_back(after, back, share, time) == count_back(before, back, share, time)
}

// The machines that lose their room are just those of the chosen that `takes_room_at_spec` says do.
proof fn usable_after(
  before: [Node],
  after: [Node],
  chosen: [Size],
  hold: Hold,
  share: Resources,
  time: Moment,
) {
  require are_distinct(chosen) and is_held(before, after, chosen, hold)
  require every index in chosen { index < before.size and before[index].is_responsive }
  claim count_ready(after, true, share, time)
    == count_ready(before, true, share, time)
      - chosen.count(index => takes_room_at_spec(before[index], share, hold, time))
  claim count_ready(after, false, share, time) == count_ready(before, false, share, time)

  if chosen.last() is some(last) {
    usable_after_one(before[last], after[last], hold, share, time)
    usable_after(
      before,
      after.with_item_at(last, before[last]),
      chosen[..chosen.size - 1],
      hold,
      share,
      time,
    )
  }
}

proof fn usable_after_one(before: Node, after: Node, hold: Hold, share: Resources, time: Moment) {
  require after.adds(before, hold)
  claim Int(after.fits_at(share, time))
    == Int(before.fits_at(share, time)) - Int(takes_room_at_spec(before, share, hold, time))
}

proof fn had_room(before: Node, after: Node, hold: Hold) {
  require after.adds(before, hold)
  claim before.has_room(hold.share)
}

// Any machine that would do for the larger job would do for the smaller.
proof fn larger_waits_too(
  nodes: [Node],
  need: Need,
  smaller: Need,
  now: Moment,
  made: Reservation,
) {
  require is_no_smaller(need, smaller, now, made) and must_wait(nodes, smaller, now, made)
  require is_earliest(nodes, made, now)
  claim always_delays(nodes, need, made.need, now)

  no_better_choice(nodes, need, now, made)
}
