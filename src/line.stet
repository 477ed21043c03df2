// The order of the line: first the fixed places, and then each user in turn, by their weights.
import ./resources { Need }
import ./state { everyone, State, Weight }

pub data Waiting {
  id: Text,
  owner: Text,
  need: Need,
  backlog: Int,  // the cores that its owner's older jobs hold or wait for
  weight: Weight,
  fixed_place: Int?,
}

// The backlog for each unit of weight, in ten-thousandths. Rounding down changes no comparison,
// since two such fractions that differ at all differ by more than that.
pub fn turn_of(backlog: Int, weight: Weight) -> Int { backlog * 10_000 / weight }

// The waiting jobs, from the first place to the last.
pub fn waiting_line(state: State) -> List<Waiting> {
  var line = oldest_first(state)

  // The sort is stable, so a tie goes to the older job.
  line.sort_by(job => match job.fixed_place {
    some(place) => (0, place)
    none => (1, turn_of(job.backlog, job.weight))
  })

  line
}

fn oldest_first(state: State) -> List<Waiting> {
  var line = List<Waiting>(), totals = Map<Text, Int>()
  if state.jobs.count_by(it => it.waiting, everyone) == 0 { return line }

  // On a long line, it's quicker to read these whole than to search them for each job.
  (held, fixed_places) = (state.held_cores_by_job(), state.fixed_places.all().to_map())
  for id in state.jobs.all_with_key(it => it.unended_parts, everyone).keys() {
    (owner, need, is_waiting) = state.jobs.read(id, job => (job.owner, job.need, job.is_waiting()))
      else panic("an indexed job is stored")
    edit total = totals.get_or_insert(owner, 0)
    if is_waiting {
      (weight, fixed_place) = (state.weight_of(owner), fixed_places.get(id))
      line.push(Waiting { id, owner, need, backlog: total, weight, fixed_place })
      total += need.total_cores()
    } else {
      total += held.get(id) else 0
    }
  }

  line
}

// Fixes the places of those jobs at the `front` of the line that are still waiting. They keep their
// order, behind any that were fixed earlier.
pub fn fix_places(edit state: State, front: [Waiting]) {
  last = state.fixed_places.all().values().max() else 0
  for at, job in front {
    if job.fixed_place is none and state.is_waiting(job.id) {
      state.fixed_places.put(job.id, last + 1 + at)
    }
  }
}

// In an older build's data the oldest job came first, and no place was fixed. This fixes them up to
// the job that was first blocked, so that it stays first. The server does that as it starts, but on
// a full disk it's left to the first round that can be saved.
pub fn upgrade_line(edit state: State) {
  if state.is_line_upgraded { return }
  state.is_line_upgraded = true
  machines = state.machines.all().values().filter(machine => machine.is_in_service())
  line = oldest_first(state)
  first = line.find_where(job => {
    machines.count(machine => machine.capacity.covers(job.need.share)) >= job.need.machines
  })

  if first is some(at) { fix_places(edit state, line[..=at]) }
}
