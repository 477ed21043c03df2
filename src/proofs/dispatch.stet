// The lemmas behind the claims in dispatch.stet.
part of dispatch

// Saving a start does to the rows just what the round did to its nodes.
proof fn still_mirrors(
  nodes: [Node],
  held: [Node],
  chosen: [Size],
  names: [Text],
  before: State,
  after: State,
  id: Str,
  new: Assignment,
) {
  require mirrors(nodes, before) and identical(after.machines, before.machines)
  require is_held(nodes, held, chosen, Hold { share: new.share, until: new.stop_at })
  require names.size == chosen.size
  require every i in 0..chosen.size { chosen[i] < nodes.size and names[i] == nodes[chosen[i]].name }
  require assigns(before, after, id, names, new)
  claim mirrors(held, after)
  claim if before.fits_machines() { after.fits_machines() }

  prove every i in 0..nodes.size { names.has(nodes[i].name) == chosen.has(i) }
  prove every i in 0..nodes.size { stands_for(held[i], after) } by {
    if chosen.has(i) {
      added_load(nodes[i], held[i], Hold { share: new.share, until: new.stop_at })
    }
  }

  prove every i in 0..names.size { fits_machine(after, names[i]) }
}

spec fn fits_machine(state: State, name: Str) -> Bool {
  state.machines.row(name) is some(machine)
    and state.cores_on(name) <= machine.capacity.cores
    and state.memory_on(name) <= machine.capacity.memory_mb
}

proof fn added_load(before: Node, after: Node, hold: Hold) {
  require after.adds(before, hold)
  claim after.free_cores == before.free_cores - hold.share.cores
  claim after.free_memory_mb == before.free_memory_mb - hold.share.memory_mb
  claim every time: Moment {
    held_cores(after.holds, time)
        == held_cores(before.holds, time) + (if hold.until > time { hold.share.cores } else { 0 })
      and held_memory(after.holds, time)
        == held_memory(before.holds, time)
          + (if hold.until > time { hold.share.memory_mb } else { 0 })
  }
}

// What the round promised on its nodes is true of the rows.
proof fn promise_is_saved(
  before: State,
  after: State,
  loaded: [Node],
  line: [Waiting],
  first: Int,
  round: Round,
) {
  require mirrors(loaded, before) and mirrors(round.nodes, after)
  require has_each_job(line, before) and is_in_order(line, before) and fixes_nothing(before, after)
  require identical(after.machines, before.machines)
  require first == (line.find_where(job => could_hold_spec(loaded, job.need)) else line.size)
  require if first < line.size {
    after.jobs.row(line[first].id)?.is_waiting() == false
      or round.promises(loaded, line[first].need)
  }

  claim if before.is_valid() and only_starts(before, after, round.now) {
    keeps_promise(before, after, round.now)
  }

  if before.is_valid() and only_starts(before, after, round.now) {
    prove every id: Text {
      if after.jobs.row(id)?.is_waiting() == true { after.jobs.row(id) == before.jobs.row(id) }
    }

    prove every id: Text {
      if is_first(before, id) and after.jobs.row(id) is some(job) and job.is_waiting() {
        is_first(after, id) and starts_no_later(before, after, job.need, round.now)
      }
    } by {
      first_is_found(before, loaded, line, id)
      start_is_kept(before, after, loaded, round.nodes, line[first].need, round.now)
    }
  }
}

proof fn first_is_found(state: State, nodes: [Node], line: [Waiting], id: Text) {
  require mirrors(nodes, state) and state.is_valid() and is_first(state, id)
  require has_each_job(line, state) and is_in_order(line, state)
  claim line.find_where(job => could_hold_spec(nodes, job.need)) is some(first)
    and line[first].id == id

  prove every i in 0..line.size {
    could_hold_spec(nodes, line[i].need) == state.could_hold(line[i].id)
  } by {
    same_sizes(nodes, state, line[i].need.share)
  }
}

// What's true of the nodes is true of the rows that they mirror.
proof fn start_is_kept(
  before: State,
  after: State,
  loaded: [Node],
  nodes: [Node],
  need: Need,
  now: Moment,
) {
  require mirrors(loaded, before) and mirrors(nodes, after)
  claim if keeps_start(loaded, nodes, need, now) { starts_no_later(before, after, need, now) }

  prove every back: List<Text> {
    every time: Moment {
      count_usable(loaded, back, need.share, time) == hosts_ready(before, back, need.share, time)
        and count_usable(nodes, back, need.share, time)
          == hosts_ready(after, back, need.share, time)
    }
  } by {
    // Each count of nodes is the same count of rows, before and after.
    same_room(loaded, before, back, need.share, time)
    same_room(nodes, after, back, need.share, time)
  }
}

// The nodes could hold just the jobs that `State.could_hold` says of the rows.
proof fn same_sizes(nodes: [Node], state: State, share: Resources) {
  require mirrors(nodes, state)
  claim nodes.count(node => node.capacity.covers(share)) == state.machines_for(share)

  prove nodes.count(node => node.capacity.covers(share))
    == in_service(state).count(host => host.capacity.covers(share))
}

proof fn same_room(nodes: [Node], state: State, back: [Text], share: Resources, time: Moment) {
  require mirrors(nodes, state)
  claim count_usable(nodes, back, share, time) == hosts_ready(state, back, share, time)

  prove every i in 0..nodes.size {
    nodes[i].fits_at(share, time) == has_room(state, in_service(state)[i], share, time)
  }
}
