// The lemmas behind the claims in dispatch.stet.
part of dispatch

// Saving a start does to the rows just what the round did to its nodes.
proof fn still_mirrors(
  nodes: [Node],
  held: [Node],
  chosen: [Size],
  names: [Text],
  before: State,
  after: State,
  id: Str,
  new: Assignment,
) {
  require mirrors(nodes, before) and identical(after.machines, before.machines)
  require is_held(nodes, held, chosen, Hold { share: new.share, until: new.stop_at })
  require names.size == chosen.size
  require every i in 0..chosen.size { chosen[i] < nodes.size and names[i] == nodes[chosen[i]].name }
  require assigns(before, after, id, names, new)
  claim mirrors(held, after)
  claim if before.fits_machines() { after.fits_machines() }

  prove every i in 0..nodes.size { names.has(nodes[i].name) == chosen.has(i) }
  prove every i in 0..nodes.size { stands_for(held[i], after) } by {
    if chosen.has(i) {
      added_load(nodes[i], held[i], Hold { share: new.share, until: new.stop_at })
    }
  }

  prove every i in 0..names.size { fits_machine(after, names[i]) } by {
    prove held[chosen[i]].name == names[i] and stands_for(held[chosen[i]], after)
  }
}

spec fn fits_machine(state: State, name: Str) -> Bool {
  state.machines.row(name) is some(machine)
    and state.cores_on(name) <= machine.capacity.cores
    and state.memory_on(name) <= machine.capacity.memory_mb
}

proof fn added_load(before: Node, after: Node, hold: Hold) {
  require after.adds(before, hold)
  claim after.free_cores == before.free_cores - hold.share.cores
  claim after.free_memory_mb == before.free_memory_mb - hold.share.memory_mb
}
