// The lemmas behind the claims in round.stet.
part of round

// Any choice takes a machine that the first blocked job could miss, or more than it can spare.
proof fn no_better_choice(nodes: [Node], need: Need, now: Moment, made: Reservation) {
  require is_earliest(nodes, made, now) and must_wait(nodes, need, now, made)
  claim always_delays(nodes, need, made.need, now)

  prove every chosen: List<Size> {
    every after: List<Node> {
      if is_gang(nodes, chosen, need) and is_held(nodes, after, chosen, hold_for(need, now)) {
        any time: Moment { time >= now and is_delayed(nodes, after, made.need, time) }
      }
    }
  } by {
    choice_delays(nodes, after, chosen, need, now, made)
  }
}

proof fn choice_delays(
  nodes: [Node],
  after: [Node],
  chosen: [Size],
  need: Need,
  now: Moment,
  made: Reservation,
) {
  require is_earliest(nodes, made, now) and must_wait(nodes, need, now, made)
  require is_gang(nodes, chosen, need) and is_held(nodes, after, chosen, hold_for(need, now))
  claim any time: Moment { time >= now and is_delayed(nodes, after, made.need, time) }

  spec hold = hold_for(need, now)
  if chosen.find_where(index => is_missed(made, nodes[index], hold)) is some(at) {
    prove every time: Moment {
      if made.soonest <= time < made.start
          and is_lost(nodes[chosen[at]], made.need.share, hold, time) {
        is_delayed(nodes, after, made.need, time)
      }
    } by {
      usable_after(nodes, after, chosen, hold, made.need.share, time)
    }
  } else {
    usable_after(nodes, after, chosen, hold, made.need.share, made.start)
    prove every index in chosen { is_allowed(nodes[index], hold, made) } by {
      had_room(nodes[index], after[index], hold)
    }

    count_chosen(nodes.map(node => is_allowed(node, hold, made)), chosen)
    count_chosen(nodes.map(node => is_harmless(node, hold, made)), chosen)
    prove is_delayed(nodes, after, made.need, made.start)
  }
}

// No more of the chosen flags are set than of them all.
proof fn count_chosen(flags: [Bool], chosen: [Size]) {
  require are_distinct(chosen) and every index in chosen { index < flags.size }
  claim chosen.count(index => flags[index]) <= flags.count(flag => flag)

  if chosen.last() is some(last) {
    spec others = chosen[..chosen.size - 1]
    spec cleared = flags.with_item_at(last, false)
    count_chosen(cleared, others)
  }
}

// A start that takes only what the first blocked job won't miss or can spare leaves it as it was.
proof fn delays_nothing(
  before: [Node],
  after: [Node],
  chosen: [Size],
  hold: Hold,
  made: Reservation,
  now: Moment,
) {
  spec lost = chosen.count(index => is_lost(before[index], made.need.share, hold, made.start))
  spec ready = count_ready(before, true, made.need.share, made.start)

  require are_distinct(chosen) and is_held(before, after, chosen, hold)
  require every index in chosen {
    index < before.size and is_allowed(before[index], hold, made)
  }

  require is_earliest(before, made, now) and ready - lost >= made.need.machines - made.unresponsive

  claim is_earliest(after, made, now) and keeps_start(before, after, made.need, now)
  claim count_ready(after, true, made.need.share, made.start) == ready - lost

  usable_after(before, after, chosen, hold, made.need.share, made.start)
}

// The machines that lose their room are just those of the chosen that `is_lost` says do.
proof fn usable_after(
  before: [Node],
  after: [Node],
  chosen: [Size],
  hold: Hold,
  share: Resources,
  time: Moment,
) {
  require are_distinct(chosen) and is_held(before, after, chosen, hold)
  require every index in chosen { index < before.size and before[index].is_responsive }
  claim count_ready(after, true, share, time)
    == count_ready(before, true, share, time)
      - chosen.count(index => is_lost(before[index], share, hold, time))
  claim count_ready(after, false, share, time) == count_ready(before, false, share, time)

  if chosen.last() is some(last) {
    usable_after_one(before[last], after[last], hold, share, time)
    usable_after(
      before,
      after.with_item_at(last, before[last]),
      chosen[..chosen.size - 1],
      hold,
      share,
      time,
    )
  }
}

proof fn usable_after_one(before: Node, after: Node, hold: Hold, share: Resources, time: Moment) {
  require after.adds(before, hold)
  claim Int(after.fits_at(share, time))
    == Int(before.fits_at(share, time)) - Int(is_lost(before, share, hold, time))
}

proof fn had_room(before: Node, after: Node, hold: Hold) {
  require after.adds(before, hold)
  claim before.has_room(hold.share)
}

// Any machine that would do for the larger job would do for the smaller.
proof fn larger_waits_too(
  nodes: [Node],
  need: Need,
  smaller: Need,
  now: Moment,
  made: Reservation,
) {
  require is_no_smaller(need, smaller, now, made) and must_wait(nodes, smaller, now, made)
  require is_earliest(nodes, made, now)
  claim always_delays(nodes, need, made.need, now)

  no_better_choice(nodes, need, now, made)
}
