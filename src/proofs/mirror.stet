// What it means for the scheduler's values to agree with the stored rows.
part of dispatch

// There's one node for each machine that's in service.
spec fn mirrors(nodes: [Node], state: State) -> Bool {
  nodes.size == in_service(state).size
    and every i in 0..nodes.size { is_host(nodes[i], in_service(state)[i]) }
    and every j in 0..nodes.size {
      stands_for(nodes[j], state) and every i in 0..j { nodes[i].name != nodes[j].name }
    }
}

spec fn is_host(node: Node, host: promise.Host) -> Bool {
  node.name == host.name
    and node.capacity == host.capacity
    and node.is_responsive == host.is_responsive
}

spec fn stands_for(node: Node, state: State) -> Bool {
  state.machines.row(node.name) is some(machine)
    and machine.is_in_service()
    and node.capacity == machine.capacity
    and has_load(node, state)
}

// The node's holds add up to its machine's assignments.
spec fn has_load(node: Node, state: State) -> Bool {
  node.free_cores == node.capacity.cores - state.cores_on(node.name)
    and node.free_memory_mb == node.capacity.memory_mb - state.memory_on(node.name)
    and every time: Moment {
      held_cores(node.holds, time) == state.cores_held(node.name, time)
        and held_memory(node.holds, time) == state.memory_held(node.name, time)
    }
}

// The job has gained this assignment on each of these machines, and no other has changed.
spec fn assigns(before: State, after: State, id: Str, machines: [Text], new: Assignment) -> Bool {
  every name: Text {
    every other: Text {
      if other == id and machines.has(name) {
        before.assignments.row((name, other)) is none
          and after.assignments.row((name, other)) == new
      } else {
        after.assignments.row((name, other)) == before.assignments.row((name, other))
      }
    }
  }
    and every other: Text {
      after.machine_count(other)
          == before.machine_count(other) + if other == id { machines.size } else { 0 }
        and after.cores_held_by(other)
          == before.cores_held_by(other)
            + if other == id { new.share.cores * machines.size } else { 0 }
    }
    and every name: Text {
      after.cores_on(name)
          == before.cores_on(name) + (if machines.has(name) { new.share.cores } else { 0 })
        and after.memory_on(name)
          == before.memory_on(name) + (if machines.has(name) { new.share.memory_mb } else { 0 })
    }
    and every name: Text {
      every time: Moment {
        is_added = machines.has(name) and new.stop_at > time
        after.cores_held(name, time)
            == before.cores_held(name, time) + (if is_added { new.share.cores } else { 0 })
          and after.memory_held(name, time)
            == before.memory_held(name, time) + (if is_added { new.share.memory_mb } else { 0 })
      }
    }
}
