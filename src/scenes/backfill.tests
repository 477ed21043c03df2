// Filling the gaps before the first blocked job, and what each waiting job is told.
import server/scenarios { TestClient, wait }
import ../main { with_server }
import ./helpers {
  add_machine, add_machines, assigned, cancel, log_in, poll, reason, report, status, submit,
  time_at,
}
import ./test_cluster { TestCluster }

with scenarios

test "a short job fills the gap before a large one, and a long job waits behind it" {
  with_server(() => {
    root = log_in("root")
    (m1, m2) = (add_machine(root, "m1"), add_machine(root, "m2"))
    (first, large) = (submit(root, 1, 4, 600), submit(root, 2, 4, 600))
    (long, short) = (submit(root, 1, 1, 900), submit(root, 1, 1, 300))
    expect assigned(m1) == [first] and assigned(m2) == [short]

    report(m2, short)
    expect assigned(m2) == []
    report(m1, first)
    expect assigned(m1) == [large] and assigned(m2) == [large]

    report(m1, large)
    expect status(root, large) == "running" and assigned(m1) == [long]
    report(m2, large)
    expect status(root, large) == "ended"
    expect root.get("/jobs/{large}").text_at("outcome") == "succeeded"
  })
}

test "a long job may take the memory that the first blocked job leaves, and no more" {
  with_server(() => {
    var it = TestCluster(machines: 1)
    it.add("A1", 1, memory_mb: 3_000)
    it.add("A2", 1, 600, memory_mb: 3_500)
    it.add("A3", 1, 7_200, memory_mb: 501)
    expect it.running_on(0) == "A1" and it.reasons("A2 A3") == "first_in_line would_delay_first"

    it.add("A4", 1, 7_200, memory_mb: 500)
    expect status(it.root, it.id("A4")) == "running" and it.running_on(0) == "A1 A4"
    expect it.reasons("A2 A3") == "first_in_line no_room" and it.start_of("A2") == it.stop_of("A1")
  })
}

test "a job that's said to be about to start does start, though only time has passed" {
  with_server(() => {
    root = log_in("root")
    agents = add_machines(root, 3)
    _ = (submit(root, 1, 4, 10), submit(root, 1, 4, 20), submit(root, 2, 4, 60))
    long = submit(root, 1, 4, 900)

    // Once both running jobs are due, the large job can do without m3.
    wait(25s)
    expect reason(root, long) == "starting"
    expect assigned(agents[2]) == [long]
  })
}

test "a job that's due to stop counts as gone, even if its agent then fails to stop it" {
  with_server(() => {
    root = log_in("root")
    agents = add_machines(root, 3)
    (wide, large) = (submit(root, 2, 4, 600), submit(root, 2, 4, 60))
    _ = cancel(root, wide)
    long = submit(root, 1, 4, 900)
    report(agents[0], wide, `{}`)
    expect assigned(agents[2]) == [long] and reason(root, large) == "awaiting_stop"
  })
}

// ## Expected starts

fn stop_what_is_due(agent: TestClient) {
  work = poll(agent)
  for i in 0..work.int_at("assignments.size") {
    if work.text_at("assignments.{i}.action") == "stop" {
      report(agent, work.text_at("assignments.{i}.job"), `{}`)
    }
  }
}

test "each waiting job shows its expected start, and why it isn't sooner" {
  with_server(() => {
    root = log_in("root")
    _ = add_machines(root, 2)
    _ = submit(root, 1, 4, 600)
    waiting = [
      (submit(root, 2, 4, 1_000), "first_in_line", 600s),
      (submit(root, 1, 4, 2_000), "would_delay_first", 1_600s),
      (submit(root, 2, 1, 60), "no_room", 3_600s),
    ]

    for index, (id, why, delay) in waiting {
      job = root.get("/jobs/{id}")
      expect job.text_at("outlook.reason") == why
        and job.is_time_near("outlook.expected_start", delay)
      expect job.int_at("outlook.place_in_line") == index + 1
    }

    listed = root.get("/jobs")
    expect listed.json_at("jobs.2.outlook.held_machines") == `["m1","m2"]`
    expect not listed.json_at("jobs.3").contains("outlook")
  })
}

test "the first job in line says when it waits for an agent or an administrator" {
  with_server(() => {
    root = log_in("root")
    _ = add_machine(root, "m1")
    (_, id) = (submit(root, 1, 4, 10), submit(root, 1, 4, 60))
    wait(20s)
    expect reason(root, id) == "awaiting_stop"

    wait(120s)
    expect reason(root, id) == "machine_unresponsive"
    expect root.get("/jobs/{id}").json_at("outlook.expected_start") == "null"

    _ = root.post("/machines/m1/drain", "")
    expect reason(root, id) == "too_few_machines"
  })
}

test "jobs that run to their limits start when their owners were told that they would" {
  with_server(() => {
    root = log_in("root")
    agents = add_machines(root, 2)
    ids = [(1, 4, 120), (2, 4, 60), (1, 4, 180), (1, 4, 60), (1, 3, 120), (2, 2, 60)].map(
      ((machines, cores, seconds)) => submit(root, machines, cores, seconds)
    )
    waiting = ids.filter(id => status(root, id) == "waiting")
    expected = waiting.map(id => time_at(root.get("/jobs/{id}"), "outlook.expected_start"))
    expect waiting.size == 4

    for _ in 0..7 {
      wait(61s)
      for agent in agents { stop_what_is_due(agent) }
    }

    // Each job that it waited for was reported a second or two late.
    for index, id in waiting {
      expect 0s <= time_at(root.get("/jobs/{id}"), "started_at") - expected[index] < 10s
    }
  })
}
