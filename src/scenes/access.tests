// What each user and agent may see and do.
import server/access_test { Customer }
import server/request_search
import server/scenarios { anonymous }
import server/two_worlds
import ../main { with_server }
import ./helpers {
  add_machine, add_user, agent_with_key, assigned, id_of, job_body, log_in, poll, report, set_limit,
  set_weight, status, submit,
}

with scenarios

test "a job is shown to its owner and to administrators, and to nobody else" {
  with_server(() => {
    root = log_in("root")
    (ann, bo) = (add_user(root, "ann"), add_user(root, "bo"))
    _ = add_machine(root, "m1")
    id = submit(ann, 1, 2, 60)
    for viewer in [ann, root] {
      expect viewer.get("/jobs/{id}").int_at("cores") == 2
      expect viewer.get("/jobs").text_at("jobs.0.id") == id
    }

    expect bo.get("/jobs/{id}").status() == 404 and bo.get("/jobs").int_at("jobs.size") == 0
  })
}

test "an agent's key works only on the agent's routes, and only until it's replaced" {
  with_server(() => {
    root = log_in("root")
    m1 = add_machine(root, "m1")
    expect m1.get("/machines").status() == 401 and poll(root).status() == 401

    renewed = agent_with_key("m1", root.post("/machines/m1/key", ""))
    expect poll(m1).status() == 401 and poll(renewed).status() == 200
  })
}

test "an agent's key opens no route of a user's, and no user can act as an agent" {
  with_server(() => {
    root = log_in("root")
    (ann, m1) = (add_user(root, "ann"), add_machine(root, "m1"))
    id = submit(ann, 1, 4, 60)
    for path in ["/jobs", "/jobs/{id}", "/machines", "/users"] {
      expect m1.get(path).status() == 401
    }

    for path in ["/jobs", "/jobs/{id}/cancel", "/machines/m1/key", "/machines/m1/drain", "/users"] {
      expect m1.post(path, "").status() == 401
    }

    for user in [ann, root, anonymous()] {
      expect poll(user).status() == 401
      expect user.post("/agent/jobs/{id}/report", `{"exit_code":0}`).status() == 401
    }

    expect status(ann, id) == "running"
  })
}

// The secret job runs on m1 or waits, and Bo and m2 have work of their own.
test "nobody but its owner, its agent and the administrators can tell what a job runs" {
  set_time_limit(5m)

  machines = each(1, 2)
  two_worlds.run(with_server, worlds => {
    root = log_in("root")
    (ann, bo) = (add_user(root, "ann"), add_user(root, "bo"))
    m2 = add_machine(root, "m2")
    _ = (submit(bo, 1, 4, 600), add_machine(root, "m1"))
    secret = worlds.secretly_either(
      owner: ann,
      outsiders: [bo, m2, anonymous()],
      () => ann.post("/jobs", job_body(machines, 4, 600, "pay the bonuses")),
      () => ann.post("/jobs", job_body(machines, 4, 600, "plan the layoffs")),
    )
    _ = (submit(bo, 1, 4, 900), poll(m2))
    for outsider in [bo, m2, anonymous()] { _ = set_limit(outsider, secret.text_at("id"), 60) }
  })
}

// ## Searches of every route

// Every user's jobs go to the same machine.
fn with_cluster(scene: fn()) {
  with_server(() => {
    _ = add_machine(log_in("root"), "shared", cores: 100)
    scene()
  })
}

fn set_up_user(name: Str, job_cores: [Int]) -> Customer {
  root = log_in("root")
  (user, spare) = (add_user(root, name), log_in(name))
  ids = job_cores.map(
    cores => user.post("/jobs", job_body(1, cores, 60, "make {name}")).text_at("id")
  )
  expect set_limit(user, ids[ids.size - 1], 90).status() == 200

  Customer {
    people: [user],
    staff: [root],
    staff_only: ["/users/*", "POST DELETE /machines/*"],
    leavers: [(spare, spare.new_request("POST", "/logout", ""))],
  }
}

// A place in line may depend on other users' newer jobs, which this test would take for a leak. So
// each user's first job runs at once, and the weights keep the second user's others at the back.
fn set_up_weighted_user(name: Str) -> Customer {
  root = log_in("root")
  customer = set_up_user(name, [1, 60, 60])
  _ = set_weight(root, id_of(name), if name == access_test.names[0] { 100 } else { 1 })
  customer
}

// Here a customer is one machine. Its jobs fill it, so the next customer's go to the next machine.
fn set_up_machine(name: Str) -> Customer {
  root = log_in("root")
  agent = add_machine(root, "machine-{name}")
  for _ in 0..2 { _ = root.post("/jobs", job_body(1, 2, 9_000, "make {name}")) }
  expect assigned(agent).size == 2
  Customer { people: [agent] }
}

fn set_up_user_and_agent(name: Str) -> Customer {
  agent = add_machine(log_in("root"), "machine-{name}")
  var customer = set_up_user(name, [4, 4])
  for id in assigned(agent) { report(agent, id) }
  customer.people.push(agent)
  customer
}

test "each route keeps users apart" {
  set_time_limit(5m)

  // Everyone sees the machines' load. Agents serve all users, so the next test keeps them apart.
  access_test.run(with_cluster, set_up_weighted_user, [
    :shared_reply("GET /machines"),
    :untested("/agent/*"),
  ])
}

test "each agent's route keeps machines apart" {
  set_time_limit(5m)

  access_test.run(with_server, set_up_machine, [
    :untested("/jobs/*"),
    :untested("/machines/*"),
    :untested("/users/*"),
    :untested("/usage"),
    :untested("/password"),
    :untested("/logout"),
  ])
}

// This fails if a generated request breaks a rule in stored_rules.stet, causes a panic or gets
// a 500.
test "no sequence of requests breaks a rule" (seed: request_search.Seed) {
  request_search.run(with_server, seed, set_up_user_and_agent)
}
