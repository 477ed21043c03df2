// The lemmas behind the claims in round.stet.
part of round

// Any choice has at most the harmless machines, so it takes the rest from the first blocked job.
proof fn no_better_choice(nodes: [Node], need: Need, hold: Hold, made: Reservation) {
  spec harmless = nodes.count(node => can_take(node, need) and not is_lost(made, node, hold))
  spec spare =
    count_ready(nodes, true, made.need.share, made.start) - (made.need.machines - made.unresponsive)

  require hold.share == need.share and need.machines - harmless > spare

  claim always_delays(nodes, need, hold, made)

  prove every chosen: List<Size> {
    every after: List<Node> {
      if is_gang(nodes, chosen, need) and is_held(nodes, after, chosen, hold) {
        not could_start(after, made, made.start)
      }
    }
  } by {
    usable_after(nodes, after, chosen, hold, made)
    prove every index in chosen { can_take(nodes[index], need) } by {
      had_room(nodes[index], after[index], hold)
    }

    spec flags = nodes.map(node => can_take(node, need) and not is_lost(made, node, hold))
    count_chosen(flags, chosen)
    prove flags.count(flag => flag) == harmless
  }
}

// No more of the chosen flags are set than of them all.
proof fn count_chosen(flags: [Bool], chosen: [Size]) {
  require are_distinct(chosen) and every index in chosen { index < flags.size }
  claim chosen.count(index => flags[index]) <= flags.count(flag => flag)

  if chosen.last() is some(last) {
    spec others = chosen[..chosen.size - 1]
    spec cleared = flags.with_item_at(last, false)
    count_chosen(cleared, others)
  }
}

// A reservation loses just those of the chosen machines that `would_lose` says it does.
proof fn usable_after(
  before: [Node],
  after: [Node],
  chosen: [Size],
  hold: Hold,
  made: Reservation,
) {
  require are_distinct(chosen) and is_held(before, after, chosen, hold)
  require every index in chosen { index < before.size and before[index].is_responsive }
  claim count_ready(after, true, made.need.share, made.start)
    == count_ready(before, true, made.need.share, made.start)
      - chosen.count(index => is_lost(made, before[index], hold))
  claim count_ready(after, false, made.need.share, made.start)
    == count_ready(before, false, made.need.share, made.start)

  if chosen.last() is some(last) {
    usable_after_one(before[last], after[last], hold, made)
    usable_after(
      before,
      after.with_item_at(last, before[last]),
      chosen[..chosen.size - 1],
      hold,
      made,
    )
  }
}

proof fn usable_after_one(before: Node, after: Node, hold: Hold, made: Reservation) {
  require after.adds(before, hold)
  claim Int(after.fits_at(made.need.share, made.start))
    == Int(before.fits_at(made.need.share, made.start)) - Int(is_lost(made, before, hold))
}

proof fn had_room(before: Node, after: Node, hold: Hold) {
  require after.adds(before, hold)
  claim before.has_room(hold.share)
}

// Any machine that would do for the larger job would do for the smaller.
proof fn larger_waits_too(
  nodes: [Node],
  need: Need,
  smaller: Need,
  now: Moment,
  made: Reservation,
) {
  require is_no_smaller(need, smaller, now, made) and must_wait(nodes, smaller, now, made)
  claim if nodes.count(node => can_take(node, need)) >= need.machines {
    always_delays(nodes, need, hold_for(need, now), made)
  }

  if nodes.count(node => can_take(node, need)) >= need.machines {
    no_better_choice(nodes, need, hold_for(need, now), made)
  }
}
