// Registering, draining and removing machines.
import tasks
import server/scenarios { anonymous, kill, start }
import ../main { with_server }
import ./helpers {
  add_machine, agent_with_key, assigned, job_body, log_in, new_agent, poll, register, report,
  status, submit,
}
import ./test_cluster { TestCluster }

with scenarios

test "an administrator registers a machine, whose name is then taken" {
  with_server(() => {
    root = log_in("root")
    expect register(anonymous(), "m1").status() == 401
    expect register(root, "m1").status() == 201

    kill()
    start([])
    expect register(root, "m1").status() == 409
    expect root.get("/machines").json_at("machines")
      == `[{"name":"m1","cores":4,"memory_mb":4000,"assigned_cores":0,"assigned_memory_mb":0,`
        + `"is_responsive":false,"is_down":false,"is_draining":false}]`
  })
}

test "a machine needs a plain name, some cores and some memory" {
  with_server(() => {
    root = log_in("root")
    for name in ["", "..", "a/b", "Big", "a".repeat(64)] {
      expect register(root, name).status() == 400
    }

    expect register(root, "m1", cores: 0).status() == 400
    expect register(root, "m1", memory_mb: -1).status() == 400
  })
}

test "a draining machine finishes what it has, and gets nothing new until it's resumed" {
  with_server(() => {
    root = log_in("root")
    m1 = add_machine(root, "m1")
    first = submit(root, 1, 1, 60)
    expect root.post("/machines/m1/drain", "").json_at("is_draining") == "true"
    next = submit(root, 1, 1, 60)
    expect assigned(m1) == [first] and poll(m1).text_at("assignments.0.action") == "run"

    report(m1, first)
    expect assigned(m1) == []
    expect root.post("/machines/m1/resume", "").status() == 200 and assigned(m1) == [next]
    expect root.post("/machines/m2/drain", "").status() == 404
  })
}

test "removing a drained machine ends its jobs and its key" {
  with_server(() => {
    root = log_in("root")
    (m1, m2) = (add_machine(root, "m1"), add_machine(root, "m2"))
    id = submit(root, 2, 4, 600)
    expect root.delete("/machines/m1").status() == 409

    _ = root.post("/machines/m1/drain", "")
    expect root.delete("/machines/m1").status() == 204 and poll(m1).status() == 401
    expect poll(m2).text_at("assignments.0.action") == "stop"
    report(m2, id, `{}`)
    expect root.get("/jobs/{id}").text_at("outcome") == "machine_removed"
  })
}

test "a machine that's removed and registered again has a new key, and none of its old jobs" {
  with_server(() => {
    var it = TestCluster(machines: 1)
    it.add("A1", 4)
    it.add("A2", 4, 600)
    expect it.root.post("/machines/m1/drain", "").status() == 200
    expect it.root.delete("/machines/m1").status() == 204
    ended = it.job("A1")
    expect ended.text_at("status") == "ended" and ended.text_at("outcome") == "machine_removed"
    expect it.reasons("A2") == "too_few_machines"
    refusal = it.users[0].post("/jobs", job_body(1, 4, 600))
    expect refusal.status() == 422 and refusal.text_at("error") == "never_fits"

    m1 = new_agent(it.root, "m1")
    expect it.reasons("A2") == "machine_unresponsive"
    expect poll(it.agents[0]).status() == 401 and assigned(m1) == [it.id("A2")]
    report(m1, it.id("A1"))
    expect it.job("A1").body == ended.body
  })
}

test "a machine's job goes on when its key is replaced, and only the new key can report it" {
  with_server(() => {
    var it = TestCluster(machines: 1)
    it.add("A1", 4)
    (id, work) = (it.id("A1"), poll(it.agents[0]))
    m1 = agent_with_key("m1", it.root.post("/machines/m1/key", ""))
    expect it.agents[0].post("/agent/jobs/{id}/report", `{"exit_code":0}`).status() == 401
    expect status(it.root, id) == "running"

    expect assigned(m1) == [id] and poll(m1).body == work.body
    report(m1, id)
    expect it.job("A1").text_at("outcome") == "succeeded"
  })
}

test "when a machine is removed just as its agent calls, the job ends in one way or the other" {
  with_server(() => {
    root = log_in("root")
    m1 = add_machine(root, "m1")
    id = submit(root, 1, 4, 60)
    _ = root.post("/machines/m1/drain", "")
    (removed, polled, reported) = simulate(
      only: [],
      () => tasks.all(
        () => root.delete("/machines/m1"),
        () => poll(m1),
        () => m1.post("/agent/jobs/{id}/report", `{"exit_code":0}`),
      ),
    )
    outcome = root.get("/jobs/{id}").text_at("outcome")
    expect removed.status() == 204 and polled.status() is 200 | 401
    expect (reported.status(), outcome[..]) is (204, "succeeded") | (401, "machine_removed")
  })
}
