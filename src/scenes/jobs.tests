// A job's life, from its submission until it's forgotten.
import tasks
import server/scenarios { Reply, TestClient, day, wait }
import ../main { with_server }
import ./helpers {
  add_machine, add_machines, add_user, assigned, cancel, job_body, log_in, new_agent, pass, poll,
  register, report, status, submit,
}
import ./test_cluster { TestCluster }

with scenarios

// ## Submitting and listing

fn submit_with_key(user: TestClient, i: Int) -> Reply {
  user.with_header("idempotency-key", "key-{i}").post("/jobs", job_body(2, 4, 3_600))
}

test "a job is refused if it makes no sense, or if the cluster could never run it" {
  with_server(() => {
    root = log_in("root")
    _ = add_machine(root, "m1")
    for body in [job_body(0, 1, 1), job_body(1, 0, 1), job_body(1, 1, 0), job_body(1, 1, 1, "")] {
      expect root.post("/jobs", body).status() == 400
    }

    too_much_memory = `{"command":"make","cores":1,"memory_mb":4001,"limit_seconds":1}`
    for body in [job_body(2, 1, 60), job_body(1, 5, 60), too_much_memory] {
      expect root.post("/jobs", body).status() == 422
    }
  })
}

test "jobs are listed in pages, newest first" {
  with_server(() => {
    root = log_in("root")
    _ = add_machine(root, "m1")
    ids = [submit(root, 1, 1, 60), submit(root, 1, 1, 60), submit(root, 1, 1, 60)]
    first = root.get("/jobs?limit=2")
    expect first.text_at("jobs.0.id") == ids[2] and first.text_at("jobs.1.id") == ids[1]
    last = root.get("/jobs?limit=2&from={first.text_at("next")}")
    expect last.text_at("jobs.0.id") == ids[0] and last.json_at("next") == "null"
  })
}

test "a job waits until all of its machines answer, and then each agent is told of it" {
  with_server(() => {
    root = log_in("root")
    m1 = add_machine(root, "m1")
    m2 = new_agent(root, "m2")
    id = submit(root, 2, 3, 600)
    expect status(root, id) == "waiting" and assigned(m1) == []

    for agent in [m2, m1] {
      work = poll(agent)
      expect work.text_at("assignments.0.job") == id and work.int_at("assignments.0.cores") == 3
      expect work.text_at("assignments.0.command") == "make"
      expect work.int_at("assignments.0.memory_mb") == 100
      expect work.json_at("assignments.0.machines") == `["m1","m2"]`
      expect work.is_time_near("assignments.0.stop_at", 600s)
    }

    expect status(root, id) == "running"
    expect root.get("/machines").int_at("machines.1.assigned_cores") == 3
  })
}

test "jobs that are submitted at once never take more than a machine has" {
  with_server(() => {
    root = log_in("root")
    m1 = add_machine(root, "m1")
    ids = simulate(only: [], () => tasks.map_index(4, _ => submit(root, 1, 2, 60)))
    expect assigned(m1) == ids.sorted()[..2]
  })
}

// This runs many times, each with a different crash, power loss or disk fault inside `simulate`.
test "whatever fails, an accepted job is kept once, and is on all of its machines or none" {
  with_server(() => {
    root = log_in("root")
    (m1, m2) = (add_machine(root, "m1"), add_machine(root, "m2"))
    replies = simulate(() => tasks.map_index(2, i => submit_with_key(root, i)))
    for reply in replies {
      if reply.end is :status(201) { expect root.get("/jobs").contains(reply.text_at("id")) }
    }

    expect assigned(m1) == assigned(m2)

    // A client that got no reply can't tell if its job was saved, so it tries again.
    ids = tasks.map_index(2, i => submit_with_key(root, i).text_at("id")).sorted()
    expect root.get("/jobs").int_at("jobs.size") == 2
    expect assigned(m1) == ids[..1] and assigned(m2) == ids[..1]
  })
}

// ## Reports

test "when one part of a job fails, its other agents are told to stop" {
  with_server(() => {
    root = log_in("root")
    (m1, m2) = (add_machine(root, "m1"), add_machine(root, "m2"))
    id = submit(root, 2, 4, 600)
    expect poll(m2).text_at("assignments.0.action") == "run"
    report(m1, id, `{"exit_code":3}`)
    expect status(root, id) == "stopping" and poll(m2).text_at("assignments.0.action") == "stop"

    report(m2, id, `{}`)
    job = root.get("/jobs/{id}")
    expect job.text_at("status") == "ended" and job.text_at("outcome") == "failed"
    expect job.json_at("parts") == `[{"machine":"m1","exit_code":3},{"machine":"m2"}]`
  })
}

test "a job that reaches its limit keeps its share until its agent has stopped it" {
  with_server(() => {
    root = log_in("root")
    m1 = add_machine(root, "m1")
    (slow, next) = (submit(root, 1, 4, 50), submit(root, 1, 4, 60))
    pass(1m, polling: [m1], interval: 1m)
    expect assigned(m1) == [slow] and poll(m1).text_at("assignments.0.action") == "stop"

    report(m1, slow, `{}`)
    expect root.get("/jobs/{slow}").text_at("outcome") == "timed_out" and assigned(m1) == [next]
  })
}

test "a job has timed out only if its agent stopped it once its limit had passed" {
  with_server(() => {
    var it = TestCluster(machines: 1)
    it.add("A1 A2 A3 A4", 1, 5)
    pass(4s, polling: it.agents, interval: 2s)
    report(it.agents[0], it.id("A1"), `{}`)

    pass(2s, polling: it.agents, interval: 2s)
    for (name, body) in [("A2", `{}`), ("A3", `{"exit_code":0}`), ("A4", `{"exit_code":1}`)] {
      expect status(it.root, it.id(name)) == "stopping"
      report(it.agents[0], it.id(name), body)
    }

    expect ["A1", "A2", "A3", "A4"].map(name => it.job(name).text_at("outcome"))
      == ["failed", "timed_out", "succeeded", "failed"]
  })
}

test "an agent reports only its own work, and a repeated report changes nothing" {
  with_server(() => {
    root = log_in("root")
    (m1, m2) = (add_machine(root, "m1"), add_machine(root, "m2"))
    (id, waiting) = (submit(root, 1, 4, 600), submit(root, 2, 4, 600))
    for other in [id, waiting, "unknown"] {
      expect m2.post("/agent/jobs/{other}/report", `{"exit_code":0}`).status() == 404
    }

    report(m1, id)
    report(m1, id, `{"exit_code":1}`)
    expect root.get("/jobs/{id}").text_at("outcome") == "succeeded"
  })
}

test "whatever fails, agents that repeat their reports end one job and start the next" {
  with_server(() => {
    root = log_in("root")
    agents = add_machines(root, 2)
    (first, next) = (submit(root, 2, 4, 3_600), submit(root, 2, 4, 3_600))
    replies = simulate(() => {
      tasks.map_index(2, i => agents[i].post("/agent/jobs/{first}/report", `{"exit_code":0}`))
    })

    for i, reply in replies {
      if reply.end is not :status(204) { report(agents[i], first) }
    }

    expect root.get("/jobs/{first}").text_at("outcome") == "succeeded"
    for agent in agents { _ = poll(agent) }
    expect agents.all(agent => assigned(agent) == [next])
  })
}

// ## Canceling and forgetting

test "canceling the first blocked job frees the machines that were held for it" {
  with_server(() => {
    root = log_in("root")
    (ann, bo) = (add_user(root, "ann"), add_user(root, "bo"))
    m1 = add_machine(root, "m1")
    (first, large, long) = (submit(bo, 1, 2, 60), submit(ann, 1, 4, 60), submit(bo, 1, 2, 900))
    expect cancel(bo, large).status() == 404 and assigned(m1) == [first]

    for _ in 0..2 { expect cancel(ann, large).text_at("outcome") == "canceled" }
    expect status(ann, large) == "ended" and assigned(m1) == [first, long]
  })
}

test "a canceled job keeps its share until it has stopped, and nothing jumps in meanwhile" {
  with_server(() => {
    root = log_in("root")
    m1 = add_machine(root, "m1")
    (first, large) = (submit(root, 1, 2, 900), submit(root, 1, 4, 60))
    expect cancel(root, first).text_at("status") == "stopping"
    _ = submit(root, 1, 2, 600)
    expect assigned(m1) == [first] and poll(m1).text_at("assignments.0.action") == "stop"

    report(m1, first, `{}`)
    expect root.get("/jobs/{first}").text_at("outcome") == "canceled" and assigned(m1) == [large]
  })
}

test "when a job is canceled just as it finishes, it has one outcome" {
  with_server(() => {
    root = log_in("root")
    m1 = add_machine(root, "m1")
    id = submit(root, 1, 4, 60)
    (canceled, _) =
      simulate(only: [], () => tasks.all(() => cancel(root, id), () => report(m1, id)))
    outcome = root.get("/jobs/{id}").text_at("outcome")
    expect (canceled.status(), outcome[..]) is (200, "canceled") | (409, "succeeded")
    expect assigned(m1) == []
  })
}

test "a job is forgotten 90 days after it ends, but never before it ends" {
  with_server(() => {
    root = log_in("root")
    _ = register(root, "m1")
    (ended, waiting) = (submit(root, 1, 1, 60), submit(root, 1, 1, 60))
    _ = cancel(root, ended)
    wait(day * 89)
    expect status(log_in("root"), ended) == "ended"

    wait(day * 2)
    expect log_in("root").get("/jobs/{ended}").status() == 404
    expect status(log_in("root"), waiting) == "waiting"
  })
}
