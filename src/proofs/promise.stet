// The lemmas that lead to `keeps_promise`.
part of promise

pub proof fn kept_if_nothing_is_taken(before: State, after: State, now: Moment) {
  claim if takes_nothing(before, after) { keeps_promise(before, after, now) }

  if takes_nothing(before, after) {
    spec was = State { ..before, machines: after.machines }
    prove every need: Need { starts_no_later(was, after, need, now) } by {
      ready_no_later(was, after, need.share)
    }
  }
}

proof fn ready_no_later(before: State, after: State, share: Resources) {
  require holds_no_more(before, after) and identical(after.machines, before.machines)
  claim every back: List<Text> {
    every time: Moment {
      hosts_ready(after, back, share, time) >= hosts_ready(before, back, share, time)
    }
  }
}

// An edit that keeps the promise, and then another step that keeps it too.
pub proof fn kept_in_turn(before: State, edited: State, after: State, now: Moment) {
  require keeps_promise(before, edited, now) and keeps_promise(edited, after, now)
  require identical(after.machines, edited.machines)
  require every id: Text {
    if after.jobs.row(id) is some(job) and job.is_waiting() {
      edited.jobs.row(id) is some(was) and job == was.with_limit(job.need.limit_seconds)
    }
  }

  claim keeps_promise(before, after, now)
}
