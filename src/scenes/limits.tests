// Changing a job's time limit.
import tasks
import server/scenarios { anonymous, power_loss, start, wait }
import ../main { with_server }
import ./helpers {
  add_machines, cancel, log_in, pass, poll, register, report, set_limit, status, submit, time_at,
}
import ./test_cluster { TestCluster, ann_then_bo }

with scenarios

test "a limit takes the job's owner or an administrator, and a value that a submission could have" {
  with_server(() => {
    var it = TestCluster(machines: 1)
    it.add("A1", 4)
    (id, bo) = (it.id("A1"), it.users[1])
    hidden = set_limit(bo, id, 60)
    expect hidden.status() == 404 and hidden.body == set_limit(bo, "unknown", 60).body
    for stranger in [it.agents[0], anonymous()] {
      expect set_limit(stranger, id, 60).status() == 401
    }

    for bad in ["0", "7776001", "1.5", "null", `"60"`, `60,"cores":1`] {
      expect it.users[0].post("/jobs/{id}/limit", "\{\"limit_seconds\":{bad}}").status() == 400
    }

    expect it.users[0].post("/jobs/{id}/limit", `{}`).status() == 400
    expect it.job("A1").int_at("limit_seconds") == 3_600
    expect set_limit(it.root, id, 7_776_000).int_at("limit_seconds") == 7_776_000
  })
}

test "a limit is refused if it has run out, or if its job is stopping or has ended" {
  with_server(() => {
    var it = TestCluster(machines: 2)
    it.add("A1", 4)
    it.add("A2", 4, 2)
    wait(5s)
    it.expect_refused("A1", 3, "limit_passed")
    expect status(it.root, it.id("A1")) == "running" and status(it.root, it.id("A2")) == "stopping"
    for seconds in [3_600, 2] { it.expect_refused("A2", seconds, "over") }

    _ = cancel(it.users[0], it.id("A1"))
    it.expect_refused("A1", 7_200, "over")
    report(it.agents[0], it.id("A1"), `{}`)
    it.expect_refused("A1", 7_200, "over")
  })
}

test "expected starts follow a new limit at once" {
  with_server(() => {
    var it = TestCluster(machines: 1)
    it.add("A1", 4)
    it.add("B1 C1", 4, 600)
    first = time_at(it.set_limit("A1", 1_000), "started_at") + 1_000s
    expect it.start_of("B1") == first and it.start_of("C1") == first + 600s

    expect it.set_limit("B1", 2_000).status() == 200 and it.line() == "B1* (0), C1 (0)"
    expect it.start_of("B1") == first and it.start_of("C1") == first + 2_000s
  })
}

// ## Waiting jobs

test "a waiting job starts at once if its new limit lets it fill a gap" {
  with_server(() => {
    var it = TestCluster(machines: 1)
    it.add("A1", 2)
    it.add("B1", 4, 600)
    it.add("C1", 2, 7_200)
    expect it.line() == "B1* (0), C1 (0)" and it.reasons("C1") == "would_delay_first"

    expect it.set_limit("C1", 5_000).int_at("limit_seconds") == 5_000
    expect it.line() == "B1* (0), C1 (0)" and it.reasons("C1") == "would_delay_first"

    reply = it.set_limit("C1", 600)
    expect reply.status() == 200 and reply.text_at("status") == "running"
    expect it.orders(0) == [("run", it.stop_of("A1")), ("run", time_at(reply, "started_at") + 600s)]
  })
}

test "a waiting job keeps its place, fixed or not, whatever its limit" {
  with_server(() => {
    it = ann_then_bo()
    for name, seconds in Map.of_pairs([("A3", 7_776_000), ("B1", 1), ("A4", 3_600), ("A5", 9)]) {
      expect it.set_limit(name, seconds).text_at("status") == "waiting"
      power_loss()
      start([])
      expect it.job(name).int_at("limit_seconds") == seconds
      expect it.line() == "A3* (4), B1 (0), B2 (2), A4 (6), A5 (8)"
    }

    expect cancel(it.root, it.id("A5")).status() == 200 and it.set_limit("A5", 9).status() == 409
  })
}

// ## Running jobs

test "a running job's new limit counts from its assignment, and outlasts a restart" {
  with_server(() => {
    var it = TestCluster(machines: 1)
    it.add("A1", 4)
    started = time_at(it.job("A1"), "started_at")
    wait(10s)
    for round in 0..3 {
      for reply in [it.set_limit("A1", 7_200), it.job("A1")] {
        expect reply.status() == 200 and reply.int_at("limit_seconds") == 7_200
        expect reply.text_at("status") == "running" and time_at(reply, "started_at") == started
      }

      if round == 1 {
        power_loss()
        start([])
      }

      expect it.orders(0) == [("run", started + 7_200s)]
    }
  })
}

test "a new limit goes to each machine that hasn't reported the job, and to no other" {
  with_server(() => {
    var it = TestCluster(machines: 2)
    it.add("A1", 4, 5, machines: 2)
    started = time_at(it.set_limit("A1", 3_600), "started_at")
    wait(10s)
    expect status(it.root, it.id("A1")) == "running"
    for machine in 0..2 { expect it.orders(machine) == [("run", started + 3_600s)] }

    report(it.agents[0], it.id("A1"))
    expect it.set_limit("A1", 7_200).status() == 200
    expect it.orders(0).is_empty() and it.orders(1) == [("run", started + 7_200s)]
    expect it.root.get("/machines").int_at("machines.0.assigned_cores") == 0
  })
}

test "a job on a draining machine may have more time, and fails if its agent misses that" {
  with_server(() => {
    var it = TestCluster(machines: 1)
    it.add("A1", 4, 20)
    it.add("B1", 4)
    _ = it.root.post("/machines/m1/drain", "")
    expect it.set_limit("A1", 600).status() == 200

    wait(20s)
    report(it.agents[0], it.id("A1"), `{}`)
    expect it.job("A1").text_at("outcome") == "failed"
  })
}

test "when two limits and a submission come at once, both machines are told the one that's shown" {
  with_server(() => {
    var it = TestCluster(machines: 2)
    it.add("A1", 4, machines: 2)
    (longer, shorter, next) = simulate(
      only: [],
      () => tasks.all(
        () => it.set_limit("A1", 7_200),
        () => set_limit(it.root, it.id("A1"), 1_000),
        () => submit(it.users[1], 1, 4, 600),
      ),
    )
    expect shorter.status() == 200
    expect longer.status() == 200 or longer.text_at("error") == "would_delay_first"
    limit = it.job("A1").int_at("limit_seconds")
    expect limit == 1_000 or (limit == 7_200 and longer.status() == 200)
    for machine in 0..2 { expect it.orders(machine) == [("run", it.stop_of("A1"))] }
    expect time_at(it.root.get("/jobs/{next}"), "outlook.expected_start") == it.stop_of("A1")
  })
}

test "whatever fails, a new limit reaches the job and all of its machines, or none of them" {
  with_server(() => {
    root = log_in("root")
    agents = add_machines(root, 2)
    id = submit(root, 2, 4, 3_600)
    reply = simulate(() => set_limit(root, id, 7_200))
    job = root.get("/jobs/{id}")
    limit = job.int_at("limit_seconds")
    expect limit == 7_200 or (limit == 3_600 and reply.end is not :status(200))
    for agent in agents {
      expect time_at(poll(agent), "assignments.0.stop_at")
        == time_at(job, "started_at") + 1s * limit
    }
  })
}

// ## The first blocked job

test "a job that filled a gap may use the rest of it, and no more" {
  with_server(() => {
    var it = TestCluster(machines: 1)
    it.add("A1", 2)
    it.add("B1", 4, 600)
    wait(10s)
    it.add("C1", 2, 600)
    promised = it.start_of("B1")
    gap = (promised - time_at(it.job("C1"), "started_at")).seconds()
    it.expect_refused("C1", gap + 1, "would_delay_first")
    expect set_limit(it.root, it.id("C1"), gap + 1).status() == 409
    expect it.set_limit("C1", gap).status() == 200 and it.start_of("B1") == promised
  })
}

test "a job that never jumped the line can't put back the first blocked job either" {
  with_server(() => {
    var it = TestCluster(machines: 1)
    it.add("A1", 4)
    it.add("B1", 4, 600)
    it.expect_refused("A1", 3_601, "would_delay_first")
    expect it.set_limit("A1", 3_600).status() == 200

    _ = cancel(it.users[1], it.id("B1"))
    expect it.set_limit("A1", 3_601).status() == 200
  })
}

test "a shorter limit that brings the first blocked job forward can't be raised back" {
  with_server(() => {
    var it = TestCluster(machines: 1)
    it.add("A1", 4)
    it.add("A2", 4, 600)
    expect it.set_limit("A1", 1_000).status() == 200
    it.expect_refused("A1", 3_600, "would_delay_first")
    expect it.start_of("A2") == time_at(it.job("A1"), "started_at") + 1_000s
  })
}

test "a job that filled a gap can't have more time just because its machine is unresponsive" {
  newcomers = each("m3", "m3 m4")
  with_server(() => {
    var it = TestCluster(machines: 2)
    it.add("A1", 4)
    it.add("B1", 4, 600, machines: 2)
    it.add("C1", 4, 3_000)
    expect it.running_on(1) == "C1"
    for name in newcomers.words() { expect register(it.root, name).status() == 201 }
    it.expect_refused("C1", 7_776_000, "would_delay_first")

    pass(125s, polling: [it.agents[0]])
    refusal = it.set_limit("C1", 7_776_000)
    expect refusal.status() == 409 and refusal.text_at("error") == "would_delay_first"
    expect it.set_limit("C1", 2_000).status() == 200

    _ = poll(it.agents[1])
    expect it.start_of("B1") == it.stop_of("A1")
  })
}

test "a longer limit may put back a job that isn't the first blocked one" {
  with_server(() => {
    var it = TestCluster(machines: 2)
    it.add("A1", 4, 1_000)
    it.add("A2", 4)
    it.add("B1", 4, 600)
    it.add("C1", 4, 600, machines: 2)
    started = time_at(it.job("A2"), "started_at")
    expect it.running_on(1) == "A2" and it.start_of("C1") == started + 3_600s
    expect it.set_limit("A2", 7_200).status() == 200 and it.start_of("C1") == started + 7_200s
  })
}

test "a running job's new limit can open a gap, which is filled at once" {
  with_server(() => {
    var it = TestCluster(machines: 2)
    it.add("A1", 4)
    it.add("A2", 2, 1_000)
    it.add("B1", 4, 600)
    it.add("C1", 2, 7_200)
    expect it.reasons("B1 C1") == "first_in_line would_delay_first"

    // B1 can now have m1 first, so it no longer needs m2.
    expect it.set_limit("A1", 500).status() == 200 and status(it.root, it.id("C1")) == "running"
    expect it.start_of("B1") == it.stop_of("A1")
  })
}
