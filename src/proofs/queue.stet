// The terms of the claims in queue.stet.
part of queue

// Nothing has changed, except that some of this owner's ended jobs are gone.
spec fn only_forgets(before: State, after: State, owner: Str) -> Bool {
  identical(after.machines, before.machines)
    and identical(after.assignments, before.assignments)
    and every id: Text {
      after.jobs.row(id) == before.jobs.row(id)
        or (after.jobs.row(id) is none
          and before.jobs.row(id) is some(was)
          and was.owner == owner
          and was.ended_at is not none)
    }
}

// Jobs may have ended, and shares may have been freed or become due sooner, but nothing has
// started.
pub spec fn only_frees(before: State, after: State) -> Bool {
  every name: Text {
    every id: Text {
      if after.assignments.row((name, id)) is some(held) {
        before.assignments.row((name, id)) is some(was)
          and held.share == was.share
          and held.stop_at <= was.stop_at
      }
    }
  }
    and holds_no_more(before, after)
    and fixes_nothing(before, after)
    and every name: Text {
      after.cores_on(name) <= before.cores_on(name)
        and after.memory_on(name) <= before.memory_on(name)
    }
    and every id: Text {
      after.jobs.row(id) == before.jobs.row(id)
        or (before.jobs.row(id) is some(was)
          and after.jobs.row(id) is some(job)
          and goes_on(was, job))
    }
}

// It's the same job, with the same start, and any outcome that it had.
spec fn goes_on(was: Job, job: Job) -> Bool {
  not job.is_waiting()
    and job.run?.started_at == was.run?.started_at
    and job
      == Job { ..was, run: job.run, outcome: was.outcome else job.outcome, ended_at: job.ended_at }
}

// No share has been given out or freed.
spec fn has_same_shares(before: State, after: State) -> Bool {
  every key: (Text, Text) {
    (after.assignments.row(key) is none) == (before.assignments.row(key) is none)
  }
}

// Only a job that has an outcome is due to stop any sooner.
spec fn keeps_time(before: State, after: State) -> Bool {
  every key: (Text, Text) {
    if after.assignments.row(key) is some(held) {
      before.assignments.row(key) == held or after.jobs.row(key.1)?.outcome is not none
    }
  }
}

// No job has been given any other outcome.
spec fn only_ends_as(before: State, after: State, outcome: Outcome) -> Bool {
  every id: Text {
    after.jobs.row(id)?.outcome == before.jobs.row(id)?.outcome
      or after.jobs.row(id)?.outcome == outcome
  }
}
