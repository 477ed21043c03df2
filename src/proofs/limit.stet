// The terms and the lemmas behind the claims on `set_limit`.
part of queue

// The job has this limit, its shares are due to stop when that runs out, and nothing else has
// changed.
spec fn only_sets_limit(before: State, after: State, id: Str, limit: Seconds) -> Bool {
  identical(after, State { ..before, jobs: after.jobs, assignments: after.assignments })
    and after.jobs.differs_only_at(before.jobs, id)
    and before.jobs.row(id) is some(was)
    and after.jobs.row(id) == was.with_limit(limit)
    and every key: (Text, Text) {
      held = before.assignments.row(key)
      if key.1 == id and was.with_limit(limit).deadline() is some(time) {
        after.assignments.row(key) == stopping_at(held, time)
      } else {
        after.assignments.row(key) == held
      }
    }
}

// The same, for a job that wasn't due to stop, except that waiting jobs may then have started. This
// is what the rules on stored data need to know of `set_limit`.
spec fn sets_limit_and_starts(
  before: State,
  after: State,
  id: Str,
  limit: Seconds,
  now: Moment,
) -> Bool {
  identical(after.machines, before.machines)
    and before.jobs.row(id) is some(limited)
    and not limited.should_stop(now)
    and every other: Text {
      row = if other == id { some(limited.with_limit(limit)) } else { before.jobs.row(other) }
      after.jobs.row(other) == row
        or (row is some(was)
          and after.jobs.row(other) is some(job)
          and is_start(was, job, now)
          and after.machine_count(other) == job.need.machines)
    }
    and every name: Text {
      every other: Text {
        (was, held) = (before.assignments.row((name, other)), after.assignments.row((name, other)))
        if was is none {
          held is none
            or (before.machines.row(name)?.is_in_service() == true
              and before.waits(other)
              and after.jobs.row(other) is some(job)
              and job.run is not none
              and held == assignment_for(job.need, now))
        } else if other == id and limited.with_limit(limit).deadline() is some(time) {
          held == stopping_at(was, time)
        } else {
          held == was
        }
      }
    }
}

spec fn stopping_at(row: Assignment?, stop_at: Moment) -> Assignment? {
  held = row else return none
  Assignment { ..held, stop_at }
}

// Each machine and each job holds as much as it did, though maybe not for as long.
spec fn holds_the_same(before: State, after: State) -> Bool {
  every name: Text {
    after.cores_on(name) == before.cores_on(name)
      and after.memory_on(name) == before.memory_on(name)
  } and every id: Text { after.cores_held_by(id) == before.cores_held_by(id) }
}

proof fn limit_disturbs_nothing(before: State, after: State, id: Str, limit: Seconds, now: Moment) {
  require holds_the_same(before, after)
  require if before.is_valid() {
    only_sets_limit(before, after, id, limit) and delays_no_first(before, after, now)
  }

  claim if before.is_valid() { after.is_valid() and keeps_promise(before, after, now) }
  claim if before.is_valid() {
    every a: Text {
      every b: Text { after.is_ahead(a, b) == before.is_ahead(a, b) }
    }
  }

  if before.is_valid() {
    prove every other: Text { after.could_hold(other) == before.could_hold(other) }
    same_turns(before, after)
  }
}

// Joins the steps of `set_limit`: reading the line, the edit and the round.
proof fn limit_keeps_line(
  before: State,
  lined_up: State,
  edited: State,
  after: State,
  id: Str,
  limit: Seconds,
  now: Moment,
) {
  require only_fixes(before, lined_up)
  require if before.is_valid() {
    only_sets_limit(lined_up, edited, id, limit)
      and keeps_promise(lined_up, edited, now)
      and only_starts(edited, after, now)
      and keeps_promise(edited, after, now)
  }

  claim if before.is_valid() { keeps_promise(before, after, now) }

  if before.is_valid() {
    fixing_keeps_promise(before, lined_up, now)
    kept_in_turn(before, lined_up, edited, now)  // through the edit
    kept_in_turn(before, edited, after, now)     // and through the round
  }
}

// Joins the same steps, for what they do to the rows.
proof fn limit_then_round(
  before: State,
  lined_up: State,
  edited: State,
  after: State,
  id: Str,
  limit: Seconds,
  now: Moment,
) {
  require only_fixes(before, lined_up) and before.jobs.row(id)?.should_stop(now) == false
  require if before.is_valid() {
    only_sets_limit(lined_up, edited, id, limit) and only_starts(edited, after, now)
  }

  claim if before.is_valid() { sets_limit_and_starts(before, after, id, limit, now) }
}
