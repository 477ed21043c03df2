// The order of the line: first the fixed places, and then each user in turn, by their weights.
part proofs/line

import ./older_data { upgrade_line }
import ./resources { Need }
import ./state { everyone, State, Weight }

pub data Waiting {
  id: Text,
  owner: Text,
  need: Need,
  backlog: Int,  // the cores that its owner's older jobs hold or wait for
  weight: Weight,
  fixed_place: Int?,
}

// The backlog for each unit of weight, in ten-thousandths. Rounding down changes no comparison,
// since two such fractions that differ at all differ by more than that.
pub fn turn_of(backlog: Int, weight: Weight) -> Int { backlog * 10_000 / weight }

// The waiting jobs, from the first place to the last, for a change that goes by that order. Older
// data has the right order only once it's been upgraded.
pub fn line_to_act_on(edit state: State) -> List<Waiting> {
  upgrade_line(edit state)
  waiting_line(state)
}

// The same, for a read, which can save nothing.
pub fn line_to_show(state: State) -> List<Waiting> {
  if state.is_line_upgraded { return waiting_line(state) }
  var unsaved = copy state

  // allow(lost-edit): the first change that can be saved upgrades the stored data.
  line_to_act_on(edit unsaved)
}

fn waiting_line(state: State) -> List<Waiting> {
  claim has_each_job(result, state) and is_in_order(result, state)

  var line = oldest_first(state)
  spec by_age = line

  // The sort is stable, so a tie goes to the older job.
  line.sort_by(job => job.standing())
  proof sorted_into_order(line, by_age, state)
  line
}

fn Waiting.standing(self) -> (Int, Int) {
  if @fixed_place is some(place) { (0, place) } else { (1, turn_of(@backlog, @weight)) }
}

pub fn oldest_first(state: State) -> List<Waiting> {
  claim has_each_job(result, state) and is_oldest_first(result)

  var line = List<Waiting>(), totals = Map<Text, Int>()
  if state.jobs.count_by(it => it.waiting, everyone) == 0 { return line }

  // On a long line, it's quicker to read these whole than to search them for each job.
  (held, fixed_places) = (state.held_cores_by_job(), state.fixed_places.all().to_map())
  ids = state.jobs.all_with_key(it => it.unended_parts, everyone).keys()
  for at, id in ids {
    invariant every owner: Text {
      (totals.get(owner) else 0) == ids[..at].sum(older => state.cores_counted(older, owner))
    }

    invariant every job in line { describes(job, state) and ids[..at].has(job.id) }
    invariant every i in 0..at {
      if state.waits(ids[i]) {
        any job in line { job.id == ids[i] }
      }
    }

    invariant is_oldest_first(line)

    (owner, need, is_waiting) = state.jobs.read(id, job => (job.owner, job.need, job.is_waiting()))
      else panic("an indexed job is stored")
    proof backlog_is_total(state, ids, at, owner)
    edit total = totals.get_or_insert(owner, 0)
    if is_waiting {
      (weight, fixed_place) = (state.weight_of(owner), fixed_places.get(id))
      line.push(Waiting { id, owner, need, backlog: total, weight, fixed_place })
      total += need.total_cores()
    } else {
      total += held.get(id) else 0
    }
  }

  line
}

// Fixes the places of those jobs at the `front` of the line that are still waiting. They keep their
// order, behind any that were fixed earlier.
pub fn fix_places(edit state: State, front: [Waiting]) {
  claim only_fixes(old state, state) and fixes(old state, state, front)
  claim if (old state).is_valid() and has_own_in_order(front, old state) { state.is_valid() }

  last = state.fixed_places.all().values().max() else 0
  for at, job in front {
    invariant only_fixes(old state, state) and fixes(old state, state, front[..at])
    invariant every id: Text {
      if state.fixed_places.row(id) is some(place) { place <= last + at }
    }

    invariant if (old state).is_valid() and has_own_in_order(front, old state) { state.is_valid() }

    if not state.fixed_places.has(job.id) and state.is_waiting(job.id) {
      state.fixed_places.put(job.id, last + 1 + at)
    }
  }
}
