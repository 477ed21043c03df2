// Registering, draining and removing machines.
import tasks
import server/scenarios { anonymous, kill, start }
import ../main { with_server }
import ./helpers { add_machine, assigned, log_in, poll, register, report, submit }

with scenarios

test "an administrator registers a machine, whose name is then taken" {
  with_server(() => {
    root = log_in("root")
    expect register(anonymous(), "m1").status() == 401
    expect register(root, "m1").status() == 201

    kill()
    start([])
    expect register(root, "m1").status() == 409
    expect root.get("/machines").json_at("machines")
      == `[{"name":"m1","cores":4,"memory_mb":4000,"assigned_cores":0,"assigned_memory_mb":0,`
        + `"is_responsive":false,"is_down":false,"is_draining":false}]`
  })
}

test "a machine needs a plain name, some cores and some memory" {
  with_server(() => {
    root = log_in("root")
    for name in ["", "..", "a/b", "Big", "a".repeat(64)] {
      expect register(root, name).status() == 400
    }

    expect register(root, "m1", cores: 0).status() == 400
    expect register(root, "m1", memory_mb: -1).status() == 400
  })
}

test "a draining machine finishes what it has, and gets nothing new until it's resumed" {
  with_server(() => {
    root = log_in("root")
    m1 = add_machine(root, "m1")
    first = submit(root, 1, 1, 60)
    expect root.post("/machines/m1/drain", "").json_at("is_draining") == "true"
    next = submit(root, 1, 1, 60)
    expect assigned(m1) == [first] and poll(m1).text_at("assignments.0.action") == "run"

    report(m1, first)
    expect assigned(m1) == []
    expect root.post("/machines/m1/resume", "").status() == 200 and assigned(m1) == [next]
    expect root.post("/machines/m2/drain", "").status() == 404
  })
}

test "removing a drained machine ends its jobs and its key" {
  with_server(() => {
    root = log_in("root")
    (m1, m2) = (add_machine(root, "m1"), add_machine(root, "m2"))
    id = submit(root, 2, 4, 600)
    expect root.delete("/machines/m1").status() == 409

    _ = root.post("/machines/m1/drain", "")
    expect root.delete("/machines/m1").status() == 204 and poll(m1).status() == 401
    expect poll(m2).text_at("assignments.0.action") == "stop"
    report(m2, id, `{}`)
    expect root.get("/jobs/{id}").text_at("outcome") == "machine_removed"
  })
}

test "when a machine is removed just as its agent calls, the job ends in one way or the other" {
  with_server(() => {
    root = log_in("root")
    m1 = add_machine(root, "m1")
    id = submit(root, 1, 4, 60)
    _ = root.post("/machines/m1/drain", "")
    (removed, polled, reported) = simulate(
      only: [],
      () => tasks.all(
        () => root.delete("/machines/m1"),
        () => poll(m1),
        () => m1.post("/agent/jobs/{id}/report", `{"exit_code":0}`),
      ),
    )
    outcome = root.get("/jobs/{id}").text_at("outcome")
    expect removed.status() == 204 and polled.status() is 200 | 401
    expect (reported.status(), outcome[..]) is (204, "succeeded") | (401, "machine_removed")
  })
}
