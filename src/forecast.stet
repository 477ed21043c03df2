// When each waiting job is expected to start. It plays the real scheduler forward, supposing that
// every job runs to its limit, no more are submitted, and no machine comes or goes.
import ./node { Node }
import ./resources { Need }
import ./round { Round }

// How many machines and holds a forecast may look at in search of gaps. Past that, it supposes
// that the jobs which are left start strictly in order, which is far quicker to work out.
const usual_effort = 30_000_000

// A job has no start if it can only run, or only has its turn, once some machine is back in
// service.
pub fn expected_starts(
  take nodes: List<Node>,
  line: [Need],
  now: Moment,
  effort: Int = usual_effort,
) -> List<Moment?> {
  var starts = List<Moment?>.filled(line.size, none), waiting = List.filled_by(line.size, i => i)
  var time = now, effort_left = effort
  while not waiting.is_empty() {
    effort_per_job = nodes.sum(node => 1 + node.holds.size)
    var round = Round(nodes, time)
    waiting.retain(index => {
      if effort_left <= 0 and round.reservation is not none { return true }
      effort_left -= effort_per_job
      match round.decide(line[index]) {
        :start(_) => {
          starts[index] = time
          false
        }
        :too_few_machines => false
        :first_blocked(_) | :no_room | :would_delay_first => true
      }
    })

    // In strict order, nothing can happen before the first blocked job's start.
    if effort_left <= 0 and round.reservation is some(made) { time = made.start }
    nodes = round.into_nodes()
    time = max(time, nodes.filter_map(node => node.next_end()).min() else break)
    for edit node in nodes { node.release_through(time) }
  }

  starts
}
