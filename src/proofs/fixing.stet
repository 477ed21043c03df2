// The lemmas that join the steps of `dispatch`: starting jobs, and then fixing places.
part of dispatch

// What `start_jobs` does to a valid state.
spec fn has_started_jobs(
  before: State,
  after: State,
  line: [Waiting],
  first_blocked: Size?,
  now: Moment,
) -> Bool {
  after.is_valid()
    and only_starts(before, after, now)
    and keeps_promise(before, after, now)
    and counts_the_same(before, after)
    and fixes_nothing(before, after)
    and if first_blocked is some(at) {
      at < line.size and after.could_hold(line[at].id)
    } else {
      every i in 0..line.size { not after.could_hold(line[i].id) }
    }
}

spec fn front_of(line: [Waiting], first_blocked: Size?) -> [Waiting] {
  if first_blocked is some(at) and at < line.size { line[..=at] } else { [] }
}

proof fn front_has_own_in_order(
  before: State,
  started: State,
  line: [Waiting],
  first_blocked: Size?,
  now: Moment,
) {
  require has_each_job(line, before) and is_in_order(line, before)
  require if before.is_valid() { has_started_jobs(before, started, line, first_blocked, now) }
  claim if before.is_valid() { has_own_in_order(front_of(line, first_blocked), started) }

  if before.is_valid() {
    prove every j in 0..line.size {
      every older: Text {
        if started.are_own_in_line(older, line[j].id) {
          any i in 0..j { line[i].id == older }
        }
      }
    } by {
      own_jobs_stay_in_order(before, older, line[j].id)
    }
  }
}

proof fn comes_earlier(state: State, line: [Waiting], id: Text, at: Int) {
  require state.is_valid() and has_each_job(line, state) and is_in_order(line, state)
  require 0 <= at < line.size and state.waits(id) and state.is_ahead(id, line[at].id)
  claim any i in 0..at { line[i].id == id }
}

proof fn first_is_fixed(
  before: State,
  started: State,
  after: State,
  line: [Waiting],
  first_blocked: Size?,
  now: Moment,
) {
  require has_each_job(line, before) and is_in_order(line, before)
  require if before.is_valid() { has_started_jobs(before, started, line, first_blocked, now) }
  require if before.is_valid() {
    only_fixes(started, after) and fixes(started, after, front_of(line, first_blocked))
  }

  claim if before.is_valid() { after.has_first_fixed() }
}

proof fn order_is_kept(
  before: State,
  started: State,
  after: State,
  line: [Waiting],
  first_blocked: Size?,
  now: Moment,
) {
  require has_each_job(line, before) and is_in_order(line, before)
  require if before.is_valid() { has_started_jobs(before, started, line, first_blocked, now) }
  require if before.is_valid() {
    only_fixes(started, after) and fixes(started, after, front_of(line, first_blocked))
  }

  claim if before.is_valid() { keeps_order(before, after) }

  if before.is_valid() {
    spec front = front_of(line, first_blocked)
    same_turns(before, after)
    prove every a: Text {
      every b: Text {
        if after.waits(a) and after.waits(b) and before.is_ahead(a, b) { after.is_ahead(a, b) }
      }
    } by {
      prove before.waits(a) and before.waits(b)
      prove every j in 0..front.size {
        if front[j].id == b {
          any i in 0..j { front[i].id == a }
        }
      } by {
        comes_earlier(before, line, a, j)
      }
    }
  }
}

proof fn promise_is_kept(
  before: State,
  lined_up: State,
  started: State,
  after: State,
  now: Moment,
) {
  require only_fixes(before, lined_up) and only_fixes(started, after)
  require if before.is_valid() {
    only_starts(lined_up, started, now) and keeps_promise(lined_up, started, now)
  }

  claim if before.is_valid() { only_starts(before, after, now) }
  claim every earlier: State {
    if before.is_valid() and takes_nothing(earlier, before) { keeps_promise(earlier, after, now) }
  }

  fixing_keeps_promise(before, lined_up, now)
  fixing_keeps_promise(started, after, now)
  prove every earlier: State {
    if before.is_valid() and takes_nothing(earlier, before) { keeps_promise(earlier, after, now) }
  } by {
    // The promise is carried through the caller's edit, and then through each step of the round.
    kept_if_nothing_is_taken(earlier, before, now)
    kept_in_turn(earlier, before, lined_up, now)   // reading the line
    kept_in_turn(earlier, lined_up, started, now)  // starting jobs
    kept_in_turn(earlier, started, after, now)     // fixing places
  }
}

pub proof fn fixing_keeps_promise(before: State, after: State, now: Moment) {
  require only_fixes(before, State { ..after, machines: before.machines })
  claim keeps_promise(before, after, now)
}
