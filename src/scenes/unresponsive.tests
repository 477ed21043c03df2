// When a machine is unresponsive, and what's held for the first blocked job in case it comes back.
import server/scenarios { kill, send_sigterm, set_disk_fault, start, wait }
import ../main { with_server }
import ./helpers {
  add_machine, assigned, condition_of, log_in, pass, poll, reason, register, report, status, submit,
}
import ./test_cluster { TestCluster, long_job_behind_b1 }

with scenarios

test "a machine is responsive for as long as its agent keeps polling" {
  with_server(() => {
    root = log_in("root")
    m1 = add_machine(root, "m1")
    for _ in 0..5 {
      wait(60s)
      expect condition_of(root, "m1") == :responsive
      _ = poll(m1)
    }

    wait(125s)
    expect condition_of(root, "m1") == :unresponsive
    _ = poll(m1)
    expect condition_of(root, "m1") == :responsive
  })
}

test "a machine that can't stop a job gets no more work until it has" {
  with_server(() => {
    root = log_in("root")
    m1 = add_machine(root, "m1")
    stuck = submit(root, 1, 1, 10)
    pass(3m, polling: [m1], interval: 1m)
    next = submit(root, 1, 1, 60)
    expect assigned(m1) == [stuck]

    report(m1, stuck, `{}`)
    expect assigned(m1) == [next]
  })
}

test "a machine that was slow to stop a job stays responsive once it has reported it" {
  with_server(() => {
    var it = long_job_behind_b1(a1_cores: 3)
    it.add("D1", 1, 1)
    pass(1m, polling: it.agents, interval: 1m)
    wait(10s)
    report(it.agents[0], it.id("D1"), `{}`)

    wait(55s)
    expect condition_of(it.root, "m1") == :responsive and it.running_on(2) == ""
  })
}

test "an agent has its full time to report a job that fell due while the server was down" {
  with_server(() => {
    var it = long_job_behind_b1(a1_cores: 3)
    it.add("D1", 1, 10)
    kill()
    wait(125s)
    start([])
    for agent in it.agents { _ = poll(agent) }

    wait(10s)
    expect condition_of(it.root, "m1") == :responsive and it.running_on(2) == ""
  })
}

// ## The first blocked job keeps its turn

type Blackout = no_network | full_disk | restart_on_full_disk

test "a large job keeps its hold through an outage, until the dead machine is drained" {
  with_server(() => {
    root = log_in("root")
    (m1, _) = (add_machine(root, "m1"), add_machine(root, "m2"))
    pass(3m, polling: [m1], interval: 1m)
    (large, small) = (submit(root, 2, 4, 60), submit(root, 1, 1, 900))
    expect assigned(m1) == []

    _ = root.post("/machines/m2/drain", "")
    expect assigned(m1) == [small] and status(root, large) == "waiting"
  })
}

test "a large job keeps its hold through an outage, even if another machine is dead for good" {
  with_server(() => {
    root = log_in("root")
    (m1, m2) = (add_machine(root, "m1"), add_machine(root, "m2"))
    _ = register(root, "dead")
    (first, large) = (submit(root, 1, 2, 600), submit(root, 2, 4, 60))
    _ = submit(root, 1, 2, 9_000)
    pass(3m, polling: [m1], interval: 1m)
    expect reason(root, large) == "machine_unresponsive" and assigned(m1) == [first]

    report(m1, first)
    expect assigned(m1) == []
    expect assigned(m2) == [large] and assigned(m1) == [large]
  })
}

test "a reboot doesn't cost the first blocked job its turn, though it could do without that machine" {
  with_server(() => {
    it = long_job_behind_b1()
    pass(125s, polling: it.agents[1..])
    expect status(it.root, it.id("C1")) == "waiting"
    expect it.reasons("B1 C1") == "first_in_line would_delay_first"
    expect it.start_of("B1") == it.stop_of("A2")
    expect it.job("B1").json_at("outlook.held_machines") == `["m2","m3"]`

    _ = poll(it.agents[0])
    it.expect_b1_keeps_its_turn()
    report(it.agents[0], it.id("A1"))
    expect it.running_on(0) == "B1" and it.running_on(2) == "B1"
  })
}

test "during an outage, a job that's harmless whichever machines come back starts at once" {
  with_server(() => {
    var it = long_job_behind_b1()
    pass(125s, polling: it.agents[1..])
    it.add("D1", 4, 600)
    expect it.running_on(2) == "D1" and it.reasons("C1") == "no_room"
  })
}

test "a machine that has never polled keeps a short job out of a gap, until it's drained" {
  with_server(() => {
    var it = TestCluster(machines: 2)
    it.add("A1", 4)
    it.add("A2", 4, 600, machines: 2)
    expect register(it.root, "m3").status() == 201
    it.add("A3", 4, 60)
    expect it.running_on(0) == "A1" and it.reasons("A2 A3") == "first_in_line would_delay_first"

    expect it.root.post("/machines/m3/drain", "").status() == 200
    expect status(it.root, it.id("A3")) == "running" and it.running_on(1) == "A3"
    expect it.start_of("A2") == it.stop_of("A1")
  })
}

test "the server's own outage doesn't give away the machines that are held for a job" {
  with_server(() => {
    it = long_job_behind_b1()
    kill()
    wait(300s)
    start([])
    wait(5s)

    // m1 polls last, and isn't taken for dead meanwhile.
    expect condition_of(it.root, "m1") == :responsive
    expect it.running_on(1) == "A2" and it.running_on(2) == "" and it.running_on(0) == "A1"
    report(it.agents[0], it.id("A1"))
    expect it.running_on(2) == "B1"
  })
}

test "the first blocked job keeps its turn when no poll gets through, whichever agent is back first" {
  set_time_limit(120s)

  blackout = each(Blackout.all)
  order = each([0, 1, 2], [0, 2, 1], [1, 0, 2], [1, 2, 0], [2, 0, 1], [2, 1, 0])
  with_server(() => {
    it = long_job_behind_b1()
    match blackout {
      :no_network => wait(130s)
      :full_disk => {
        set_disk_fault(:full)
        pass(125s, polling: it.agents)
      }
      :restart_on_full_disk => {
        send_sigterm()
        wait(130s)
        set_disk_fault(:full)
        start([])
        wait(5s)
      }
    }

    set_disk_fault(:ok)
    for machine in order {
      wait(3s)
      _ = poll(it.agents[machine])
    }

    pass(10s, polling: it.agents)
    it.expect_b1_keeps_its_turn()
  })
}
