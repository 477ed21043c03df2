import ./samples { at, four_cores, need, share }

fn decide_all(take nodes: List<Node>, line: [Need]) -> List<Decision> {
  var round = Round(nodes, at(0))
  line.map(each => round.decide(each))
}

fn promised(wanted: Need, second: Int) -> Decision {
  :first_blocked(Reservation { need: wanted, start: at(second), soonest: at(second) })
}

test "jobs start in order, on the fullest machines that have room" {
  nodes = [four_cores([]), four_cores([(2, 10)]), four_cores([(3, 10)])]
  expect decide_all(nodes, [need(1, 2, 60), need(2, 1, 60)]) == [:start([1]), :start([2, 0])]
}

test "a job that's short of one machine takes none of them" {
  var round = Round([four_cores([]), four_cores([(1, 10)])], at(0))
  expect round.decide(need(2, 4, 60)) == promised(need(2, 4, 60), 10)
  expect round.nodes == [four_cores([]), four_cores([(1, 10)])]
}

test "a job that the machines could never hold doesn't block the line" {
  expect decide_all([four_cores([])], [need(2, 1, 60), need(1, 4, 60)])
    == [:too_few_machines, :start([0])]
}

test "nothing starts on an unresponsive machine" {
  expect decide_all([four_cores([], is_responsive: false)], [need(1, 1, 60)]) is [:first_blocked(_)]
}

test "a later job uses a held machine only if it ends by the promised start" {
  nodes = [four_cores([]), four_cores([(4, 100)])]
  expect decide_all(nodes, [need(2, 4, 60), need(1, 4, 101), need(1, 4, 100), need(1, 1, 1)])
    == [promised(need(2, 4, 60), 100), :would_delay_first, :start([0]), :no_room]
}

test "long jobs may take the cores that the blocked job leaves, and no more" {
  nodes = [four_cores([]), four_cores([(4, 100)])]
  expect decide_all(nodes, [need(2, 3, 60), need(1, 1, 999), need(1, 1, 999)])
    == [promised(need(2, 3, 60), 100), :start([0]), :would_delay_first]
}

test "long jobs may take the machines that the blocked job can spare, and no more" {
  nodes = [four_cores([(3, 100)]), four_cores([(3, 100)]), four_cores([(3, 100)])]
  expect decide_all(nodes, [need(2, 4, 60), need(2, 1, 999), need(1, 1, 999), need(1, 1, 999)])
    == [promised(need(2, 4, 60), 100), :would_delay_first, :start([0]), :would_delay_first]
}

test "nothing takes a held machine while the blocked job waits for an overdue one" {
  nodes = [four_cores([]), four_cores([(4, -5)])]
  expect decide_all(nodes, [need(2, 4, 60), need(1, 1, 1)])
    == [promised(need(2, 4, 60), 0), :would_delay_first]
}

test "a job leaves any machine that the blocked job could use if an unresponsive one came back" {
  unresponsive = four_cores([(4, 50)], is_responsive: false)
  nodes = [unresponsive, four_cores([(4, 900)]), four_cores([(2, 70)]), four_cores([])]
  line = [need(3, 4, 60), need(1, 4, 71), need(2, 2, 71), need(1, 2, 70), need(1, 4, 70)]
  expect decide_all(nodes, line)[1..]
    == [:would_delay_first, :would_delay_first, :start([2]), :start([3])]
}

// The rest of this file is a slow model of the spec, which tries every second and every set of
// machines. The round runs at second 0.
type Few = Int where 1 <= it <= 3
type Second = Int where -1 <= it <= 4

data Task { cores: Few, memory: Few, end: Second }
data Host { extra_cores: Few, extra_memory: Few, is_up: Bool, tasks: List<Task> }
data Ask { hosts: Few, cores: Few, memory: Few, seconds: Few }

// With no `second`, this is about now, when even an overdue task is in the way.
fn Host.admits(self, cores: Int, memory: Int, second: Int? = none) -> Bool {
  tasks = @tasks.filter(task => second is not some(then) or task.end > then)
  tasks.sum(task => task.cores) + cores <= 1 + @extra_cores
    and tasks.sum(task => task.memory) + memory <= 1 + @extra_memory
}

// When the job could start, if just the machines in `back` become responsive.
fn model_start(hosts: [Host], ask: Ask, back: [Size]) -> Int? {
  for second in 0..=4 {
    var ready = 0
    for index, host in hosts {
      if (host.is_up or back.has(index)) and host.admits(ask.cores, ask.memory, second) {
        ready += 1
      }
    }

    if ready >= ask.hosts { return second }
  }

  none
}

// Every set of the unresponsive machines: all, some or none.
fn recoveries(hosts: [Host]) -> List<List<Size>> {
  var sets: List<List<Size>> = [[]]
  for index, host in hosts {
    if not host.is_up { sets += sets.map(back => back + [index]) }
  }

  sets
}

// When it could start after each recovery that would let it.
fn model_starts(hosts: [Host], ask: Ask) -> List<Int> {
  recoveries(hosts).filter_map(back => model_start(hosts, ask, back))
}

// The start that it's told, which relies on as few unresponsive machines as it can.
fn model_promise(hosts: [Host], ask: Ask) -> Int? {
  recoveries(hosts)
    .filter_map(back => model_start(hosts, ask, back).map(second => (back.size, second)))
    .min()?.1
}

// Every set of machines on which the job has room now.
fn model_placements(hosts: [Host], ask: Ask) -> List<List<Size>> {
  var sets: List<List<Size>> = [[]]
  for index, host in hosts {
    if host.is_up and host.admits(ask.cores, ask.memory) { sets += sets.map(set => set + [index]) }
  }

  sets.filter(set => set.size == ask.hosts)
}

fn model_run(take hosts: List<Host>, ask: Ask, chosen: [Size]) -> List<Host> {
  for index in chosen {
    hosts[index].tasks.push(Task { cores: ask.cores, memory: ask.memory, end: ask.seconds })
  }

  hosts
}

// Leaves out the generated tasks that the machine has no room for.
fn Host.within_capacity(self) -> Host {
  var host = Host { ..self, tasks: [] }
  for task in @tasks {
    if host.admits(task.cores, task.memory) { host.tasks.push(task) }
  }

  host
}

fn Host.to_node(self) -> Node {
  var node = Node("m", share(1 + @extra_cores, 1 + @extra_memory), @is_up)
  for task in @tasks {
    node.hold(Hold { share: share(task.cores, task.memory), until: at(task.end) })
  }

  node
}

fn Ask.to_need(self) -> Need {
  Need { machines: @hosts, share: share(@cores, @memory), limit_seconds: @seconds }
}

test "a job starts just when some set of machines wouldn't delay the first blocked job" (
  drawn: [Host; 5],
  line: List<Ask>,
) {
  var hosts = drawn.map(host => host.within_capacity())
  var round = Round(hosts.map(host => host.to_node()), at(0)), first: (Ask, List<Int>)? = none
  var quick = copy round
  for ask in line {
    possible = model_placements(hosts, ask)
    allowed = possible.filter(chosen => {
      first is not some((blocked, starts))
        or model_starts(model_run(hosts, ask, chosen), blocked) == starts
    })

    decision = round.decide(ask.to_need())
    expect quick.try_start(ask.to_need()) == if decision is :start(on) { some(on) } else { none }
    if not allowed.is_empty() {
      :start(chosen) = decision else panic("it should have started")
      expect allowed.has(chosen.sorted())
      hosts = model_run(hosts, ask, chosen)
    } else if not possible.is_empty() {
      expect decision == :would_delay_first
    } else if model_starts(hosts, ask).is_empty() {
      expect decision == :too_few_machines
    } else if first is not none {
      expect decision == :no_room
    } else {
      expect decision is :first_blocked(made) and made.start.seconds() == model_promise(hosts, ask)
      first = (ask, model_starts(hosts, ask))
    }
  }
}
