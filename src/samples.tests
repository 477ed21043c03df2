// Short ways to write stored data and the scheduler's values in tests.
import ./node { Hold, Node }
import ./resources { Cores, MachineCount, Megabytes, Need, Resources, Seconds }
import ./state { Command, Job, Machine, State }

pub fn at(seconds: Int) -> Moment { Moment.from_seconds(seconds) }
pub fn share(cores: Cores, memory_mb: Megabytes) -> Resources { Resources { cores, memory_mb } }

pub fn need(machines: MachineCount, cores: Cores, seconds: Seconds) -> Need {
  Need { machines, share: share(cores, 1), limit_seconds: seconds }
}

pub fn job_of(owner: Str, wanted: Need, now: Moment = at(0), command: Command = "make") -> Job {
  Job { owner, owner_name: owner, command, need: wanted, submitted_at: now }
}

// Machines m0, m1 and so on, with 4 cores each. Their agents haven't polled yet.
pub fn with_machines(size: Int) -> State {
  var state = State {}
  for i in 0..size {
    state.machines.insert("m{i}", Machine { capacity: share(4, 100), key_hash: "{i}" })
  }

  state
}

// A machine with 4 cores. Each hold is its cores, and the second at which it ends.
pub fn four_cores(holds: [(Cores, Int)], is_responsive: Bool = true) -> Node {
  var node = Node("m", share(4, 100), is_responsive)
  for (cores, until) in holds { node.hold(Hold { share: share(cores, 1), until: at(until) }) }
  node
}
