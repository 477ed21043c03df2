// The lemmas that lead to `keeps_promise`.
part of promise

pub proof fn kept_if_nothing_is_taken(before: State, after: State, now: Moment) {
  claim if takes_nothing(before, after) { keeps_promise(before, after, now) }

  if takes_nothing(before, after) and in_service(after) == in_service(before) {
    prove every need: Need {
      every time: Moment {
        if can_start(before, need, time) { can_start(after, need, time) }
      }
    } by {
      // No fewer machines of either kind have room.
      ready_no_later(before, after, true, need.share, time)
      ready_no_later(before, after, false, need.share, time)
    }
  }
}

proof fn ready_no_later(
  before: State,
  after: State,
  is_responsive: Bool,
  share: Resources,
  time: Moment,
) {
  require holds_no_more(before, after) and in_service(after) == in_service(before)
  claim hosts_ready(after, is_responsive, share, time)
    >= hosts_ready(before, is_responsive, share, time)
}

// An edit that keeps the promise, and then another step that keeps it too.
pub proof fn kept_in_turn(before: State, edited: State, after: State, now: Moment) {
  require keeps_promise(before, edited, now) and keeps_promise(edited, after, now)
  require identical(after.machines, edited.machines)
  require every id: Text {
    if after.jobs.row(id) is some(job) and job.is_waiting() {
      edited.jobs.row(id) is some(was) and job == was.with_limit(job.need.limit_seconds)
    }
  }

  claim keeps_promise(before, after, now)
}
