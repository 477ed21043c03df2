// The order of the line.
import ./resources { Need }
import ./state { everyone, State }

pub data Waiting { id: Text, need: Need, fixed_place: Int? }

// The waiting jobs, from the first place to the last.
pub fn waiting_line(state: State) -> List<Waiting> {
  state.jobs.all_with_key(it => it.waiting, everyone).keys().map(id => Waiting {
    id,
    need: state.jobs.read(id, job => job.need) else panic("an indexed job is stored"),
    fixed_place: state.fixed_places.get(id),
  })
}

// Fixes the places of those jobs at the `front` of the line that are still waiting. They keep their
// order, behind any that were fixed earlier.
pub fn fix_places(edit state: State, front: [Waiting]) {
  last = state.fixed_places.all().values().max() else 0
  for at, job in front {
    if job.fixed_place is none and state.is_waiting(job.id) {
      state.fixed_places.put(job.id, last + 1 + at)
    }
  }
}
