// Runs the scheduler on the stored queue, and saves what it starts and the places that it fixes.
part proofs/dispatch, proofs/fixing, proofs/mirror

import ./line {
  Waiting, counts_the_same, fix_places, fixes, has_each_job, has_own_in_order, is_in_order,
  keeps_order, line_to_act_on, one_is_ahead, only_fixes, own_jobs_stay_in_order, same_turns,
}
import ./node { Hold, Node, held_cores, held_memory }
import ./promise {
  delays_no_first, hosts_ready, fixes_nothing, keeps_fixed, kept_if_nothing_is_taken, has_room,
  host_of, in_service, is_first, keeps_promise, kept_in_turn, starts_no_later, takes_nothing,
}
import ./reservation { could_hold, count_usable, could_hold_spec, is_put_back, keeps_start }
import ./resources { Need, Resources }
import ./round { Round, is_held }
import ./state { Assignment, Job, Machine, Part, Run, State }

// Starts every job that may start. Call it after each edit that could change the scheduler's mind.
pub fn dispatch(edit state: State, now: Moment) {
  claim if (old state).is_valid() { state.is_valid() and only_starts(old state, state, now) }
  claim if (old state).fits_machines() { state.fits_machines() }
  claim if (old state).is_valid() { state.has_first_fixed() }
  claim if (old state).is_valid() and (old state).is_line_upgraded { keeps_order(old state, state) }

  // `earlier` is the state before the caller's own edits.
  claim every earlier: State {
    if (old state).is_valid() and takes_nothing(earlier, old state) {
      keeps_promise(earlier, state, now)
    }
  }

  line = line_to_act_on(edit state)
  spec lined_up = state
  first_blocked = start_jobs(edit state, line, now)
  spec started = state
  proof front_has_own_in_order(lined_up, started, line, first_blocked, now)
  if first_blocked is some(at) { fix_places(edit state, line[..=at]) }

  proof first_is_fixed(lined_up, started, state, line, first_blocked, now)
  proof order_is_kept(lined_up, started, state, line, first_blocked, now)
  proof promise_is_kept(old state, lined_up, started, state, now)
}

// Returns where the first blocked job is in the line, if there is one.
fn start_jobs(edit state: State, line: [Waiting], now: Moment) -> Size? {
  proved require has_each_job(line, state) and is_in_order(line, state)
  claim if (old state).is_valid() { has_started_jobs(old state, state, line, result, now) }
  claim if (old state).fits_machines() { state.fits_machines() }

  var round = Round(nodes_in_service(state), now), first_blocked: Size? = none
  spec loaded = round.nodes

  // The first job that the machines could hold either starts or is promised a start.
  spec first = line.find_where(job => could_hold_spec(loaded, job.need)) else line.size
  for at, Waiting { id, need, .. } in line {
    // The round's nodes and the stored rows stay in step.
    invariant identical(state.machines, old state.machines)
      and mirrors(round.nodes, state)
      and round.now == now
    invariant every i in at..line.size {
      state.jobs.row(line[i].id) == (old state).jobs.row(line[i].id)
    }

    invariant if (old state).is_valid() { state.is_valid() }
    invariant if (old state).is_valid() { only_starts(old state, state, now) }
    invariant if (old state).is_valid() { counts_the_same(old state, state) }
    invariant fixes_nothing(old state, state)
    invariant (first_blocked is none) == (round.reservation is none)
    invariant if first_blocked is some(index) {
      index < at and state.could_hold(line[index].id)
    } else {
      every i in 0..at { not state.could_hold(line[i].id) }
    }

    invariant if at <= first {
      round.reservation is none and round.nodes == loaded
    } else {
      state.jobs.row(line[first].id)?.is_waiting() == false
        or round.promises(loaded, line[first].need)
    }

    spec nodes = round.nodes
    proof same_sizes(nodes, state, need.share)
    if round.try_start(need) is some(chosen) {
      spec before = state
      names = chosen.map(index => round.nodes[index].name)
      start(edit state, id, names, now)
      prove if before.is_valid() { before.machine_count(id) == 0 }
      prove if before.is_valid() { before.cores_held_by(id) == 0 }
      prove names.size == need.machines
      prove every name in names { before.machines.row(name)?.is_in_service() == true }
      proof still_mirrors(
        nodes,
        round.nodes,
        chosen,
        names,
        before,
        state,
        id,
        assignment_for(need, now),
      )
    } else if first_blocked is none and round.reservation is not none {
      first_blocked = at
    }
  }

  proof promise_is_saved(old state, state, loaded, line, first, round)
  first_blocked
}

// Some waiting jobs have started, and nothing else has changed. Each has all of its machines, none
// of which is draining or down.
pub spec fn only_starts(before: State, after: State, now: Moment) -> Bool {
  identical(after.machines, before.machines)
    and every id: Text {
      after.jobs.row(id) == before.jobs.row(id)
        or (before.jobs.row(id) is some(was)
          and after.jobs.row(id) is some(job)
          and is_start(was, job, now)
          and after.machine_count(id) == job.need.machines)
    }
    and every name: Text {
      every id: Text {
        after.assignments.row((name, id)) == before.assignments.row((name, id))
          or (before.assignments.row((name, id)) is none
            and before.machines.row(name)?.is_in_service() == true
            and before.jobs.row(id) is some(was)
            and was.is_waiting()
            and after.jobs.row(id)?.run is not none
            and after.assignments.row((name, id)) == assignment_for(was.need, now))
      }
    }
}

spec fn needs_no_down_machine(state: State, need: Need) -> Bool {
  state.machines.entries().count(row => not row.1.is_down and row.1.capacity.covers(need.share))
    >= need.machines
}

pub spec fn is_start(was: Job, job: Job, now: Moment) -> Bool {
  was.is_waiting() and job.run?.started_at == now and job == Job { ..was, run: job.run }
}

// Whether an edit to running jobs' shares puts back the first blocked job's earliest start.
pub fn delays_first(before: State, after: State, line: [Waiting], now: Moment) -> Bool {
  proved require has_each_job(line, before) and is_in_order(line, before)
  proved require identical(after.machines, before.machines)
  claim if before.is_valid() and not result { delays_no_first(before, after, now) }

  nodes = nodes_in_service(before)
  prove every id: Text {
    if before.is_valid() and is_first(before, id) {
      line.find_where(job => could_hold_spec(nodes, job.need)) is some(at) and line[at].id == id
    }
  } by {
    // The search below finds the job that the rule is about.
    first_is_found(before, nodes, line, id)
  }

  first = line.find_where(job => could_hold(nodes, job.need)) else return false

  edited = nodes_in_service(after)
  proof start_is_kept(before, after, nodes, edited, line[first].need, now)
  is_put_back(nodes, edited, line[first].need, now)
}

pub fn nodes_in_service(state: State) -> List<Node> {
  claim mirrors(result, state)
  claim every need: Need {
    could_hold_spec(result, need) == (state.machines_for(need.share) >= need.machines)
  } by {
    same_sizes(result, state, need.share)
  }

  // Rule 8. A round holds machines only for a job that its nodes are enough for.
  claim every need: Need {
    if could_hold_spec(result, need) { needs_no_down_machine(state, need) }
  }

  rows = state.machines.all().to_list().filter(((_, machine)) => machine.is_in_service())
  rows.map(((name, machine)) => node_for(state, name, machine))
}

fn node_for(state: State, name: Str, machine: Machine) -> Node {
  claim is_host(result, host_of(name, machine)) and has_load(result, state)

  var node = Node(name, machine.capacity, is_responsive: machine.responsive_until is not none)
  rows = state.assignments_on(name)
  for at, (_, assignment) in rows {
    invariant is_host(node, host_of(name, machine))
    invariant every time: Moment {
      held_cores(node.holds, time)
          == rows[..at].sum(row => if row.1.stop_at > time { row.1.share.cores } else { 0 })
        and held_memory(node.holds, time)
          == rows[..at].sum(row => if row.1.stop_at > time { row.1.share.memory_mb } else { 0 })
    }

    invariant node.free_cores == machine.capacity.cores - rows[..at].sum(row => row.1.share.cores)
    invariant node.free_memory_mb
      == machine.capacity.memory_mb - rows[..at].sum(row => row.1.share.memory_mb)

    node.hold(Hold { share: assignment.share, until: assignment.stop_at })
  }

  node
}

pub fn assignment_for(need: Need, start: Moment) -> Assignment {
  Assignment { share: need.share, stop_at: need.deadline(start) }
}

fn start(edit state: State, id: Str, machines: [Text], now: Moment) {
  claim identical(state.machines, old state.machines)
  claim state.fixed_places.differs_only_at(old state.fixed_places, id)
    and state.fixed_places.row(id) is none
  claim state.jobs.differs_only_at(old state.jobs, id)
  claim (old state).jobs.row(id) is some(was)
    and state.jobs.row(id) is some(job)
    and job.run?.started_at == now
    and job == Job { ..was, run: job.run }
  claim (old state).jobs.row(id) is some(was)
    and assigns(old state, state, id, machines, assignment_for(was.need, now))

  var job = state.jobs.get(id) else panic("a waiting job is stored")
  assignment = assignment_for(job.need, now)
  for at, machine in machines {
    invariant assigns(old state, state, id, machines[..at], assignment)

    assign(edit state, machine, id, assignment)
  }

  job.run = Run { started_at: now, parts: machines.map(machine => Part { machine }) }
  state.jobs.put(id, job)
  state.fixed_places.remove(id)
}

fn assign(edit state: State, machine: Text, id: Str, new: Assignment) {
  claim identical(state.machines, old state.machines) and identical(state.jobs, old state.jobs)
  claim assigns(old state, state, id, [machine], new)

  state.assignments.insert((machine, id), new)
}
