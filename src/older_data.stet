// In an older build's data the oldest job came first, and no place was fixed. The server upgrades
// that as it starts. On a full disk it can't, so line.stet does whenever it's asked for the line.
import ./dispatch { nodes_in_service }
import ./line { fix_places, oldest_first, only_fixes }
import ./reservation { could_hold }
import ./state { State }

// Fixes the places up to the job that was first blocked, so that it stays first.
pub fn upgrade_line(edit state: State) {
  claim only_fixes(old state, state) and state.is_line_upgraded
  claim if (old state).is_line_upgraded { identical(state, old state) }
  claim if (old state).is_valid() { state.is_valid() }
  claim if (old state).is_valid()
      and ((old state).has_first_fixed() or not (old state).is_line_upgraded) {
    state.has_first_fixed()
  }

  if state.is_line_upgraded { return }
  state.is_line_upgraded = true
  (nodes, line) = (nodes_in_service(state), oldest_first(state))
  if line.find_where(job => could_hold(nodes, job.need)) is some(at) {
    fix_places(edit state, line[..=at])
    prove state.could_hold(line[at].id) and state.fixed_places.row(line[at].id) is not none
  }
}
