// The terms and the lemmas behind the claims in line.stet.
part of line

pub spec fn describes(entry: Waiting, state: State) -> Bool {
  state.jobs.row(entry.id) is some(job)
    and job.is_waiting()
    and entry.owner == job.owner
    and entry.need == job.need
    and entry.backlog == state.backlog_of(entry.id, job.owner)
    and entry.weight == (state.weights.row(job.owner) else 10)
    and entry.fixed_place == state.fixed_places.row(entry.id)
}

// It has every waiting job once, as it's stored, and nothing else.
pub spec fn has_each_job(line: [Waiting], state: State) -> Bool {
  every entry in line { describes(entry, state) }
    and every id: Text {
      if state.waits(id) and state.jobs.row(id)?.ended_at is none {
        any i in 0..line.size { line[i].id == id }
      }
    }
    and every j in 0..line.size {
      every i in 0..j { line[i].id != line[j].id }
    }
}

pub spec fn is_in_order(line: [Waiting], state: State) -> Bool {
  every j in 0..line.size {
    every i in 0..j { state.is_ahead(line[i].id, line[j].id) }
  }
}

spec fn is_oldest_first(line: [Waiting]) -> Bool {
  every j in 0..line.size {
    every i in 0..j { line[i].id < line[j].id }
  }
}

proof fn backlog_is_total(state: State, ids: [Text], at: Int, owner: Text) {
  require 0 <= at < ids.size and ids.strictly_sorted((a, b) => a < b)
  require every id: Text {
    ids.has(id) == (state.jobs.row(id) is some(job) and job.ended_at is none)
  }

  claim state.backlog_of(ids[at], owner)
    == ids[..at].sum(older => state.cores_counted(older, owner))

  spec all = state.job_ids()
  spec older = all.filter(id => id < ids[at] and state.jobs.row(id)?.ended_at is none)
  prove older.strictly_sorted((a, b) => a < b)
  prove every id in ids[..at] { all.has(id) }
  same_members_sorted(older, ids[..at], (a, b) => a < b)
}

// Rounding a turn down changes no comparison.
proof fn turns_are_exact(a: Int, a_weight: Int, b: Int, b_weight: Int) {
  require a >= 0 and b >= 0 and 1 <= a_weight <= 100 and 1 <= b_weight <= 100
  claim (a * 10_000 / a_weight < b * 10_000 / b_weight) == (a * b_weight < b * a_weight)

  scaled_turn(a, a_weight, b_weight)
  scaled_turn(b, b_weight, a_weight)
}

proof fn scaled_turn(backlog: Int, weight: Int, other: Int) {
  require backlog >= 0 and weight >= 1 and other >= 1

  spec turn = backlog * 10_000 / weight
  claim turn * (weight * other) <= 10_000 * (backlog * other) < (turn + 1) * (weight * other)
}

proof fn sorted_into_order(line: [Waiting], by_age: [Waiting], state: State) {
  require has_each_job(by_age, state) and is_oldest_first(by_age)
  require is_permutation(line, by_age)
  require every j in 0..line.size {
    every i in 0..j { stands_before(line[i], line[j]) }
  }

  claim has_each_job(line, state) and is_in_order(line, state)

  prove every j in 0..line.size {
    every i in 0..j {
      state.is_ahead(line[i].id, line[j].id) and line[i].id != line[j].id
    }
  } by {
    standing_is_order(line[i], line[j], state)
  }
}

spec fn stands_before(a: Waiting, b: Waiting) -> Bool {
  match (a.fixed_place, b.fixed_place) {
    (some(first), some(second)) => first < second or (first == second and a.id < b.id)
    (none, none) => {
      (first, second) = (a.backlog * 10_000 / a.weight, b.backlog * 10_000 / b.weight)
      first < second or (first == second and a.id < b.id)
    }
    (first, _) => first is not none
  }
}

proof fn standing_is_order(a: Waiting, b: Waiting, state: State) {
  require describes(a, state) and describes(b, state) and stands_before(a, b)
  claim state.is_ahead(a.id, b.id) and a.id != b.id

  turns_are_exact(a.backlog, a.weight, b.backlog, b.weight)
  turns_are_exact(b.backlog, b.weight, a.backlog, a.weight)
}

// Rule 11. A user's own waiting jobs stand in the order submitted.
pub proof fn own_jobs_stay_in_order(state: State, older: Text, newer: Text) {
  require state.is_valid() and state.are_own_in_line(older, newer)
  claim state.is_ahead(older, newer) and not state.is_ahead(newer, older)
}

// Half of rule 10. Once a job's owner has no older job left, a newer job is only ahead of it if
// that one's place is fixed. The other half is that fixing a place changes no order
// (`keeps_order`).
pub proof fn first_of_user_is_not_passed(state: State, id: Text, newer: Text) {
  require state.waits(id) and id < newer
  require every older: Text {
    if older < id
        and state.jobs.row(older) is some(job)
        and job.owner == state.jobs.row(id)?.owner {
      job.ended_at is not none
    }
  }

  claim if state.is_ahead(newer, id) { state.fixed_places.row(newer) is not none }
}

pub proof fn one_is_ahead(state: State, a: Text, b: Text) {
  require state.waits(a) and state.waits(b)
  claim if a == b { not state.is_ahead(a, b) } else { state.is_ahead(a, b) != state.is_ahead(b, a) }
}

// The jobs that are still waiting stand in the order that they had.
pub spec fn keeps_order(before: State, after: State) -> Bool {
  opaque

  every a: Text {
    every b: Text {
      if after.waits(a) and after.waits(b) and before.is_ahead(a, b) { after.is_ahead(a, b) }
    }
  }
}

// Each job counts for as much as it did.
pub spec fn counts_the_same(before: State, after: State) -> Bool {
  identical(after.weights, before.weights) and every id: Text {
    after.jobs.row(id)?.owner == before.jobs.row(id)?.owner and every owner: Text {
      after.cores_counted(id, owner) == before.cores_counted(id, owner)
    }
  }
}

pub proof fn same_turns(before: State, after: State) {
  require counts_the_same(before, after)
  claim every a: Text {
    every b: Text {
      after.has_earlier_turn(a, b) == before.has_earlier_turn(a, b)
    }
  }

  spec (was, ids) = (before.job_ids(), after.job_ids())
  same_members_sorted(was, ids, (a, b) => a < b)
}

// Nothing has changed, except that waiting jobs have had their places fixed, behind any others.
pub spec fn only_fixes(before: State, after: State) -> Bool {
  identical(after.jobs, before.jobs)
    and identical(after.machines, before.machines)
    and identical(after.assignments, before.assignments)
    and identical(after.weights, before.weights)
    and every id: Text {
      after.fixed_places.row(id) == before.fixed_places.row(id)
        or (before.fixed_places.row(id) is none
          and before.waits(id)
          and after.fixed_places.row(id) is some(place)
          and every other: Text {
            if before.fixed_places.row(other) is some(it) { it < place }
          })
    }
}

// The places that have been fixed are just those of the waiting jobs in `front`, in that order.
pub spec fn fixes(before: State, after: State, front: [Waiting]) -> Bool {
  every j in 0..front.size {
    if before.waits(front[j].id) { after.fixed_places.row(front[j].id) is not none }
  }
    and every id: Text {
      if before.fixed_places.row(id) is none and after.fixed_places.row(id) is not none {
        any j in 0..front.size {
          front[j].id == id and every i in 0..j {
            if before.waits(front[i].id) { after.is_fixed_ahead(front[i].id, id) }
          }
        }
      }
    }
}

// No waiting job is in `front` without its owner's older ones before it.
pub spec fn has_own_in_order(front: [Waiting], state: State) -> Bool {
  every j in 0..front.size {
    every older: Text {
      if state.are_own_in_line(older, front[j].id) {
        any i in 0..j { front[i].id == older }
      }
    }
  }
}
