// Runs the scheduler on the stored queue, and saves what it starts.
import ./node { Hold, Node }
import ./resources { Need }
import ./round { Round }
import ./state { Assignment, Part, Run, State }

// Starts every job that may start. Call it after each edit that could change the scheduler's mind.
pub fn dispatch(edit state: State, now: Moment) {
  var round = Round(nodes_in_service(state), now)
  for (id, need) in waiting_line(state) {
    if round.decide(need) is :start(chosen) {
      start(edit state, id, chosen.map(index => round.nodes[index].name), now)
    }
  }
}

pub fn nodes_in_service(state: State) -> List<Node> {
  state.machines.all().to_list().filter_map(((name, machine)) => {
    if machine.is_draining { return none }
    var node = Node(name, machine.capacity, is_responsive: machine.responsive_until is not none)
    for assignment in state.assignments.all().under(name).values() {
      node.hold(Hold { share: assignment.share, until: assignment.stop_at })
    }

    some(node)
  })
}

// The id and the need of each waiting job, oldest first.
pub fn waiting_line(state: State) -> List<(Text, Need)> {
  state.jobs.all_by(it => it.waiting_id).map(row => (row.key(), row.read(job => job.need)))
}

fn start(edit state: State, id: Str, machines: [Text], now: Moment) {
  var job = state.jobs.get(id) else panic("a waiting job is stored")
  for machine in machines {
    assignment = Assignment { share: job.need.share, stop_at: job.need.deadline(now) }
    state.assignments.insert((machine, id), assignment)
  }

  job.run = Run { started_at: now, parts: machines.map(machine => Part { machine }) }
  state.jobs.put(id, job)
}
