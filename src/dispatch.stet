// Runs the scheduler on the stored queue, and saves what it starts.
part proofs/dispatch

import ./node { Hold, Node }
import ./resources { Need }
import ./round { Round, is_held }
import ./state { Assignment, everyone, Job, Machine, Part, Run, State }

// Starts every job that may start. Call it after each edit that could change the scheduler's mind.
pub fn dispatch(edit state: State, now: Moment) {
  claim if (old state).is_valid() { state.is_valid() and only_starts(old state, state, now) }
  claim if (old state).fits_machines() { state.fits_machines() }

  var round = Round(nodes_in_service(state), now)
  line = waiting_line(state)
  for at, (id, need) in line {
    invariant identical(state.machines, old state.machines)
      and mirrors(round.nodes, state)
      and round.now == now
    invariant every i in at..line.size {
      state.jobs.row(line[i].0) == (old state).jobs.row(line[i].0)
    }

    invariant if (old state).is_valid() { state.is_valid() }
    invariant if (old state).fits_machines() { state.fits_machines() }
    invariant if (old state).is_valid() { only_starts(old state, state, now) }

    spec nodes = round.nodes
    if round.decide(need) is :start(chosen) {
      spec before = state
      names = chosen.map(index => round.nodes[index].name)
      start(edit state, id, names, now)
      prove if before.is_valid() { before.machine_count(id) == 0 }
      prove names.size == need.machines
      prove every name in names { before.machines.row(name)?.is_draining == false }
      proof still_mirrors(
        nodes,
        round.nodes,
        chosen,
        names,
        before,
        state,
        id,
        assignment_for(need, now),
      )
    }
  }
}

// Some waiting jobs have started, and nothing else has changed. Each has all of its machines, none
// of which is draining.
pub spec fn only_starts(before: State, after: State, now: Moment) -> Bool {
  identical(after.machines, before.machines)
    and every id: Text {
      after.jobs.row(id) == before.jobs.row(id)
        or (before.jobs.row(id) is some(was)
          and after.jobs.row(id) is some(job)
          and is_start(was, job, now)
          and after.machine_count(id) == job.need.machines)
    }
    and every name: Text {
      every id: Text {
        after.assignments.row((name, id)) == before.assignments.row((name, id))
          or (before.assignments.row((name, id)) is none
            and before.machines.row(name)?.is_draining == false
            and before.jobs.row(id) is some(was)
            and was.is_waiting()
            and after.jobs.row(id)?.run is not none
            and after.assignments.row((name, id)) == assignment_for(was.need, now))
      }
    }
}

spec fn is_start(was: Job, job: Job, now: Moment) -> Bool {
  was.is_waiting() and job.run?.started_at == now and job == Job { ..was, run: job.run }
}

// Each node stands for a different machine that's in service.
spec fn mirrors(nodes: [Node], state: State) -> Bool {
  every j in 0..nodes.size {
    stands_for(nodes[j], state) and every i in 0..j { nodes[i].name != nodes[j].name }
  }
}

spec fn stands_for(node: Node, state: State) -> Bool {
  state.machines.row(node.name) is some(machine)
    and not machine.is_draining
    and node.capacity == machine.capacity
    and has_load(node, state)
}

// The node's holds add up to its machine's assignments.
spec fn has_load(node: Node, state: State) -> Bool {
  node.free_cores == node.capacity.cores - state.cores_on(node.name)
    and node.free_memory_mb == node.capacity.memory_mb - state.memory_on(node.name)
}

pub fn nodes_in_service(state: State) -> List<Node> {
  claim mirrors(result, state)

  in_service = state.machines.all().to_list().filter(((_, machine)) => not machine.is_draining)
  in_service.map(((name, machine)) => node_for(state, name, machine))
}

fn node_for(state: State, name: Str, machine: Machine) -> Node {
  claim result.name == name and result.capacity == machine.capacity and has_load(result, state)

  var node = Node(name, machine.capacity, is_responsive: machine.responsive_until is not none)
  rows = state.assignments_on(name)
  for at, (_, assignment) in rows {
    invariant node.name == name and node.capacity == machine.capacity
    invariant node.free_cores == machine.capacity.cores - rows[..at].sum(row => row.1.share.cores)
    invariant node.free_memory_mb
      == machine.capacity.memory_mb - rows[..at].sum(row => row.1.share.memory_mb)

    node.hold(Hold { share: assignment.share, until: assignment.stop_at })
  }

  node
}

// The id and the need of each waiting job, oldest first.
pub fn waiting_line(state: State) -> List<(Text, Need)> {
  claim every (id, need) in result {
    state.jobs.row(id) is some(job) and job.is_waiting() and job.need == need
  }

  claim every j in 0..result.size {
    every i in 0..j { result[i].0 < result[j].0 }
  }

  state.jobs.all_with_key(it => it.waiting, everyone).keys().map(id => {
    (id, state.jobs.read(id, job => job.need) else panic("an indexed job is stored"))
  })
}

fn assignment_for(need: Need, start: Moment) -> Assignment {
  Assignment { share: need.share, stop_at: need.deadline(start) }
}

fn start(edit state: State, id: Str, machines: [Text], now: Moment) {
  claim identical(state.machines, old state.machines)
  claim state.jobs.differs_only_at(old state.jobs, id)
  claim (old state).jobs.row(id) is some(was)
    and state.jobs.row(id) is some(job)
    and job.run?.started_at == now
    and job == Job { ..was, run: job.run }
  claim (old state).jobs.row(id) is some(was)
    and assigns(old state, state, id, machines, assignment_for(was.need, now))

  var job = state.jobs.get(id) else panic("a waiting job is stored")
  assignment = assignment_for(job.need, now)
  for at, machine in machines {
    invariant assigns(old state, state, id, machines[..at], assignment)

    state.assignments.insert((machine, id), assignment)
  }

  job.run = Run { started_at: now, parts: machines.map(machine => Part { machine }) }
  state.jobs.put(id, job)
}

// The job has gained this assignment on each of these machines, and no other has changed.
spec fn assigns(before: State, after: State, id: Str, machines: [Text], new: Assignment) -> Bool {
  every name: Text {
    every other: Text {
      if other == id and machines.has(name) {
        before.assignments.row((name, other)) is none
          and after.assignments.row((name, other)) == new
      } else {
        after.assignments.row((name, other)) == before.assignments.row((name, other))
      }
    }
  }
    and every other: Text {
      after.machine_count(other)
        == before.machine_count(other) + if other == id { machines.size } else { 0 }
    }
    and every name: Text {
      after.cores_on(name)
          == before.cores_on(name) + (if machines.has(name) { new.share.cores } else { 0 })
        and after.memory_on(name)
          == before.memory_on(name) + (if machines.has(name) { new.share.memory_mb } else { 0 })
    }
}
