// When a machine is down, and what that does to the line.
import tasks
import server/scenarios {
  TestClient, becomes_true, checkpoint, kill, power_loss, send_sigterm, set_disk_fault, start, wait,
}
import ../main { with_down_after, with_server }
import ./helpers {
  add_machine, add_machines, agent_with_key, assigned, condition_of, job_body, listed_machine,
  log_in, new_agent, pass, poll, reason, register, report, status, submit,
}
import ./test_cluster { long_job_behind_b1 }

with scenarios

test "a machine is down after 900 unresponsive seconds, and its job goes on" {
  with_server(() => {
    root = log_in("root")
    agents = add_machines(root, 3)
    id = submit(root, 3, 4, 86_400)
    work = poll(agents[2])
    expect work.text_at("assignments.0.action") == "run"

    // The second outage gets a whole new wait.
    for _ in 0..2 {
      pass(1m, polling: agents[..2], interval: 1m)
      while condition_of(root, "m3") == :responsive { wait(500ms) }
      pass(14m, polling: agents[..2], interval: 1m)
      wait(59s)
      expect condition_of(root, "m3") == :unresponsive
      wait(6s)
      expect condition_of(root, "m3") == :down and status(root, id) == "running"
      expect root.get("/machines").int_at("machines.2.assigned_cores") == 4
      expect poll(agents[2]).body == work.body and condition_of(root, "m3") == :responsive
      for agent in agents[..2] { expect assigned(agent) == [id] }
    }
  })
}

test "a machine that polls but can't stop a job goes down after the same wait" {
  with_down_after(100, () => {
    root = log_in("root")
    agents = add_machines(root, 3)
    stuck = submit(root, 3, 1, 10)
    for agent in agents[..2] { report(agent, stuck) }
    pass(3m, polling: agents, interval: 1m)
    expect condition_of(root, "m3") == :unresponsive
    pass(1m, polling: agents, interval: 1m)
    expect condition_of(root, "m3") == :down and assigned(agents[2]) == [stuck]

    report(agents[2], stuck, `{}`)
    expect condition_of(root, "m3") == :down
    expect assigned(agents[2]) == [] and condition_of(root, "m3") == :responsive
  })
}

test "a machine that polls just as its wait runs out isn't left down" {
  with_down_after(5, () => {
    root = log_in("root")
    m1 = add_machine(root, "m1")
    m2 = new_agent(root, "m2")
    due = checkpoint().at + 5_000
    (wide, small) = (submit(root, 2, 4, 3_600), submit(root, 1, 1, 600))
    simulate(only: [], () => {
      wait(Duration.from_ms(due - checkpoint().at))
      _ = tasks.all(() => poll(m1), () => poll(m2))
    })

    wait(10s)
    expect condition_of(root, "m2") == :responsive
    if assigned(m1) == [small] { report(m1, small) }
    expect assigned(m1) == [wide] and assigned(m2) == [wide]
  })
}

test "whatever fails as a machine's wait runs out, it goes down and the next job starts" {
  with_down_after(2, () => {
    root = log_in("root")
    _ = (add_machines(root, 2), register(root, "m3"))
    (wide, small) = (submit(root, 3, 4, 3_600), submit(root, 1, 1, 3_600))
    simulate(() => wait(3s))
    expect becomes_true(70s, () => condition_of(root, "m3") == :down)
    expect status(root, small) == "running" and reason(root, wide) == "too_few_machines"
  })
}

test "after a restart, a machine that was only unresponsive begins its wait again" {
  with_down_after(each(60, 86_400), () => {
    root = log_in("root")
    _ = (add_machines(root, 2), register(root, "m3"))
    wait(50s)
    send_sigterm()
    wait(1h)
    start(["DOWN_AFTER_SECONDS=60"])
    wait(55s)
    expect condition_of(root, "m3") == :unresponsive
    wait(10s)
    expect condition_of(root, "m3") == :down
  })
}

test "a machine begins its wait again even if the server restarts on a full disk" {
  with_down_after(60, () => {
    root = log_in("root")
    _ = (add_machines(root, 2), register(root, "m3"))
    kill()
    wait(1h)
    set_disk_fault(:full)
    start([])
    wait(5s)
    expect condition_of(root, "m3") == :unresponsive

    set_disk_fault(:ok)
    wait(50s)
    expect condition_of(root, "m3") == :unresponsive
    wait(15s)
    expect condition_of(root, "m3") == :down
  })
}

// ## Jobs that need a down machine

fn expect_outlook(user: TestClient, id: Str, why: Str, place: Int, start_json: Str, held: Str) {
  job = user.get("/jobs/{id}")
  expect job.text_at("outlook.reason") == why and job.int_at("outlook.place_in_line") == place
  expect job.json_at("outlook.expected_start") == start_json
  expect job.json_at("outlook.held_machines") == held
}

// Submits a job that needs m3 and a small one behind it, and returns them once m3 has gone down.
fn wait_out_m3(root: TestClient) -> (Text, Text) {
  (wide, small) = (submit(root, 3, 4, 3_600), submit(root, 1, 1, 600))
  expect reason(root, wide) == "machine_unresponsive" and reason(root, small) == "would_delay_first"
  expect condition_of(root, "m3") == :unresponsive
  wait(10s)
  (wide, small)
}

test "once a machine is down, nothing is held for a job that needs it" {
  with_down_after(5, () => {
    root = log_in("root")
    _ = (add_machines(root, 2), register(root, "m3"))
    (wide, small) = wait_out_m3(root)
    expect status(root, small) == "running"
      and condition_of(root, "m3") == :down
      and not listed_machine(root, "m3").is_draining
    expect_outlook(root, wide, "too_few_machines", 1, "null", "[]")
    expect root.post("/jobs", job_body(3, 4, 3_600)).status() == 201
    expect root.delete("/machines/m3").status() == 409
  })
}

test "once an unresponsive machine is down, nothing more is held in case it comes back" {
  with_down_after(10, () => {
    it = long_job_behind_b1()
    pass(125s, polling: it.agents[1..])
    expect condition_of(it.root, "m1") == :unresponsive and it.running_on(2) == ""

    pass(10s, polling: it.agents[1..])
    expect condition_of(it.root, "m1") == :down
    expect it.running_on(2) == "C1" and it.reasons("B1") == "first_in_line"
    expect it.start_of("B1") == it.stop_of("A2")
  })
}

test "when a down machine comes back, the job that needs it is first again" {
  with_down_after(5, () => {
    root = log_in("root")
    agents = add_machines(root, 2) + [new_agent(root, "m3")]
    (wide, small) = wait_out_m3(root)
    pair = submit(root, 2, 4, 3_600)
    stop_at = poll(agents[0]).json_at("assignments.0.stop_at")
    expect_outlook(root, pair, "first_in_line", 2, stop_at, `["m1","m2"]`)

    _ = poll(agents[2])
    expect condition_of(root, "m3") == :responsive and status(root, small) == "running"
    expect_outlook(root, wide, "first_in_line", 1, stop_at, `["m1","m2","m3"]`)
    expect reason(root, pair) == "would_delay_first"

    report(agents[0], small)
    expect agents.all(agent => assigned(agent) == [wide])
  })
}

test "only its agent brings a down machine back, and that leaves it draining" {
  with_down_after(5, () => {
    root = log_in("root")
    _ = add_machines(root, 2)
    var m3 = new_agent(root, "m3")
    (wide, _) = wait_out_m3(root)
    for action in ["drain", "resume", "key"] {
      reply = root.post("/machines/m3/{action}", "")
      expect reply.json_at("is_down") == "true" and reason(root, wide) == "too_few_machines"
      if action == "key" { m3 = agent_with_key("m3", reply) }
    }

    power_loss()
    start([])
    expect condition_of(root, "m3") == :down and reason(root, wide) == "too_few_machines"

    _ = (root.post("/machines/m3/drain", ""), poll(m3))
    expect condition_of(root, "m3") == :responsive and listed_machine(root, "m3").is_draining
    expect reason(root, wide) == "too_few_machines"
  })
}
