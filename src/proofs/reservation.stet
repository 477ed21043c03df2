// The terms and the lemmas behind the claims in reservation.stet.
part of reservation

proof fn count_up_to(times: [Moment], at: Int, time: Moment) {
  require 0 <= at < times.size
  require every i in 0..times.size {
    every j in i..times.size { times[i] <= times[j] }
  }

  claim (times.count(each => each <= time) > at) == (times[at] <= time)
}

// From `soonest` until the job's start is `assured`, the machine has room whenever it had before.
spec fn keeps_room(
  before: Node,
  after: Node,
  share: Resources,
  soonest: Moment,
  assured: Moment?,
) -> Bool {
  every time: Moment {
    if time >= soonest and before.fits_at(share, time) {
      after.fits_at(share, time) or (assured is some(start) and start <= time)
    }
  }
}

// How many of the unresponsive machines that come `back` have room at `time`.
pub spec fn count_back(nodes: [Node], back: [Text], share: Resources, time: Moment) -> Int {
  nodes.count(node => not node.is_responsive and back.has(node.name) and node.fits_at(share, time))
}

pub proof fn usable_adds_up(nodes: [Node], back: [Text], share: Resources, time: Moment) {
  claim count_usable(nodes, back, share, time)
    == count_ready(nodes, true, share, time) + count_back(nodes, back, share, time)
  claim 0 <= count_back(nodes, back, share, time) <= count_ready(nodes, false, share, time)
}

proof fn loses_nothing(
  before: [Node],
  after: [Node],
  need: Need,
  now: Moment,
  soonest: Moment,
  assured: Moment?,
) {
  require are_same_machines(before, after)
  require every i in 0..before.size {
    keeps_room(before[i], after[i], need.share, soonest, assured)
  }

  require every time: Moment {
    if time >= now and can_start_with_all_back(before, need, time) { time >= soonest }
  }

  require every time: Moment {
    if assured is some(start) and start <= time {
      count_ready(after, true, need.share, time) >= need.machines
    }
  }

  claim keeps_start(before, after, need, now)

  prove every back: List<Text> {
    every time: Moment {
      if time >= now and count_usable(before, back, need.share, time) >= need.machines {
        count_usable(after, back, need.share, time) >= need.machines
      }
    }
  }
}
