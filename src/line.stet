// The order of the line.
import ./resources { Need }
import ./state { everyone, State }

pub data Waiting { id: Text, need: Need, fixed_place: Int? }

// The waiting jobs, from the first place to the last.
pub fn waiting_line(state: State) -> List<Waiting> {
  state.jobs.all_with_key(it => it.waiting, everyone).keys().map(id => Waiting {
    id,
    need: state.jobs.read(id, job => job.need) else panic("an indexed job is stored"),
    fixed_place: state.fixed_places.get(id),
  })
}

// Fixes the places of those jobs at the `front` of the line that are still waiting. They keep their
// order, behind any that were fixed earlier.
pub fn fix_places(edit state: State, front: [Waiting]) {
  last = state.fixed_places.all().values().max() else 0
  for at, job in front {
    if job.fixed_place is none and state.is_waiting(job.id) {
      state.fixed_places.put(job.id, last + 1 + at)
    }
  }
}

// In an older build's data the oldest job came first, and no place was fixed. This fixes them up to
// the job that was first blocked, so that it stays first. The server does that as it starts, but on
// a full disk it's left to the first round that can be saved.
pub fn upgrade_line(edit state: State) {
  if state.is_line_upgraded { return }
  state.is_line_upgraded = true
  machines = state.machines.all().values().filter(machine => machine.is_in_service())
  line = waiting_line(state)
  first = line.find_where(job => {
    machines.count(machine => machine.capacity.covers(job.need.share)) >= job.need.machines
  })

  if first is some(at) { fix_places(edit state, line[..=at]) }
}
