// These tests run the real server on a simulated network, disk and clock.
import json
import server/scenarios { Reply, TestClient, anonymous, as_user, kill, start, wait }

with scenarios

const admin_settings: List<Text> = ["ADMIN_NAME=root", "ADMIN_PASSWORD=root password"]

fn with_server(scene: fn()) { scenarios.run(main, settings: admin_settings, scene) }

fn login_of(name: Str) -> Text {
  json.object().put("name", name).put("password", "{name} password").finish()
}

fn log_in(name: Str) -> TestClient {
  as_user(name).with_login(anonymous().post("/login", login_of(name)))
}

fn add_user(admin: TestClient, name: Str) -> TestClient {
  expect admin.post("/users", login_of(name)).status() == 201
  log_in(name)
}

fn register(admin: TestClient, name: Str, cores: Int = 4, memory_mb: Int = 4_000) -> Reply {
  body = json.object().put("name", name).put("cores", cores).put("memory_mb", memory_mb).finish()
  admin.post("/machines", body)
}

fn agent_with_key(name: Str, issued: Reply) -> TestClient {
  as_user(name).with_header("authorization", "Bearer {issued.text_at("key")}")
}

fn poll(agent: TestClient) -> Reply { agent.post("/agent/poll", "") }

// Registers a machine, and returns its agent, which has polled once.
fn add_machine(admin: TestClient, name: Str, cores: Int = 4) -> TestClient {
  agent = agent_with_key(name, register(admin, name, cores))
  expect poll(agent).status() == 200
  agent
}

test "an administrator registers a machine, whose name is then taken" {
  with_server(() => {
    root = log_in("root")
    expect register(anonymous(), "m1").status() == 401
    expect register(root, "m1").status() == 201

    kill()
    start([])
    expect register(root, "m1").status() == 409
    expect root.get("/machines").json_at("machines")
      == `[{"name":"m1","cores":4,"memory_mb":4000,"is_responsive":false}]`
  })
}

test "a machine needs a plain name, some cores and some memory" {
  with_server(() => {
    root = log_in("root")
    for name in ["", "..", "a/b", "Big", "a".repeat(64)] {
      expect register(root, name).status() == 400
    }

    expect register(root, "m1", cores: 0).status() == 400
    expect register(root, "m1", memory_mb: -1).status() == 400
  })
}

test "only an administrator adds users and machines" {
  with_server(() => {
    ann = add_user(log_in("root"), "ann")
    expect anonymous().post("/users", login_of("bo")).status() == 401
    expect ann.post("/users", login_of("bo")).status() == 403
    expect register(ann, "m1").status() == 403
  })
}

test "a user replaces the password that they were given" {
  with_server(() => {
    ann = add_user(log_in("root"), "ann")
    change = `{"old_password":"ann password","password":"only ann knows"}`
    expect ann.post("/password", change).status() == 200
    expect anonymous().post("/login", login_of("ann")).status() == 401
    expect anonymous().post("/login", `{"name":"ann","password":"only ann knows"}`).status() == 200
  })
}

test "an agent's key works only on the agent's routes, and only until it's replaced" {
  with_server(() => {
    root = log_in("root")
    m1 = add_machine(root, "m1")
    expect m1.get("/machines").status() == 401 and poll(root).status() == 401

    renewed = agent_with_key("m1", root.post("/machines/m1/key", ""))
    expect poll(m1).status() == 401 and poll(renewed).status() == 200
  })
}

test "a machine is responsive for as long as its agent keeps polling" {
  with_server(() => {
    root = log_in("root")
    m1 = add_machine(root, "m1")
    for _ in 0..5 {
      wait(60s)
      expect root.get("/machines").json_at("machines.0.is_responsive") == "true"
      _ = poll(m1)
    }

    wait(125s)
    expect root.get("/machines").json_at("machines.0.is_responsive") == "false"
    _ = poll(m1)
    expect root.get("/machines").json_at("machines.0.is_responsive") == "true"
  })
}
