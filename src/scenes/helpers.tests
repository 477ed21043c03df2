// The calls that the scenes make to the server, and what they read from its replies.
import json { Json }
import time
import server/scenarios { Reply, TestClient, anonymous, as_user, wait }

// ## Accounts

pub fn login_of(name: Str) -> Text {
  json.object().put("name", name).put("password", "{name} password").finish()
}

pub fn try_log_in(name: Str, password: Str) -> Reply {
  anonymous().post("/login", json.object().put("name", name).put("password", password).finish())
}

pub fn log_in(name: Str) -> TestClient {
  as_user(name).with_login(anonymous().post("/login", login_of(name)))
}

pub fn id_of(name: Str) -> Text { try_log_in(name, "{name} password").text_at("id") }

pub fn add_user(admin: TestClient, name: Str) -> TestClient {
  expect admin.post("/users", login_of(name)).status() == 201
  log_in(name)
}

pub const new_password: Str = "a brand new password"

pub fn reset_password(caller: TestClient, id: Str, password: Str = new_password) -> Reply {
  caller.post("/users/{id}/password", json.object().put("password", password).finish())
}

pub fn set_weight(caller: TestClient, id: Str, weight: Int) -> Reply {
  caller.post("/users/{id}/weight", json.object().put("weight", weight).finish())
}

// Each account's name, weight, assigned cores and waiting cores.
pub fn usage(caller: TestClient) -> List<(Text, Int, Int, Int)> {
  reply = caller.get("/usage")
  List.filled_by(
    reply.int_at("users.size"),
    i => (
      reply.text_at("users.{i}.name"),
      reply.int_at("users.{i}.weight"),
      reply.int_at("users.{i}.assigned_cores"),
      reply.int_at("users.{i}.waiting_cores"),
    ),
  )
}

// ## Machines

pub fn register(admin: TestClient, name: Str, cores: Int = 4, memory_mb: Int = 4_000) -> Reply {
  body = json.object().put("name", name).put("cores", cores).put("memory_mb", memory_mb).finish()
  admin.post("/machines", body)
}

pub fn agent_with_key(name: Str, issued: Reply) -> TestClient {
  as_user(name).with_header("authorization", "Bearer {issued.text_at("key")}")
}

// Registers a machine, and returns its agent, which hasn't polled.
pub fn new_agent(
  admin: TestClient,
  name: Str,
  cores: Int = 4,
  memory_mb: Int = 4_000,
) -> TestClient {
  agent_with_key(name, register(admin, name, cores, memory_mb))
}

// Registers a machine, and returns its agent, which has polled once.
pub fn add_machine(admin: TestClient, name: Str, cores: Int = 4) -> TestClient {
  agent = new_agent(admin, name, cores)
  expect poll(agent).status() == 200
  agent
}

// The same for m1, m2 and so on.
pub fn add_machines(admin: TestClient, count: Size) -> List<TestClient> {
  List.filled_by(count, i => add_machine(admin, "m{i + 1}"))
}

pub data ListedMachine is Json { name: Text, is_responsive: Bool, is_down: Bool, is_draining: Bool }

pub fn listed_machine(user: TestClient, name: Str) -> ListedMachine {
  machines = json.decode<List<ListedMachine>>(user.get("/machines").json_at("machines"))
  machines.first_where(machine => machine.name == name) else panic("it isn't listed")
}

pub type Condition = responsive | unresponsive | down

pub fn condition_of(user: TestClient, name: Str) -> Condition {
  shown = listed_machine(user, name)
  match (shown.is_responsive, shown.is_down) {
    (true, false) => :responsive
    (false, false) => :unresponsive
    (false, true) => :down
    (true, true) => panic("it's shown as both responsive and down")
  }
}

// ## Jobs

pub fn job_body(
  machines: Int,
  cores: Int,
  seconds: Int,
  command: Str = "make",
  memory_mb: Int = 100,
) -> Text {
  json.object()
    .put("command", command)
    .put("machines", machines)
    .put("cores", cores)
    .put("memory_mb", memory_mb)
    .put("limit_seconds", seconds)
    .finish()
}

// Returns the new job's id.
pub fn submit(
  user: TestClient,
  machines: Int,
  cores: Int,
  seconds: Int,
  memory_mb: Int = 100,
) -> Text {
  reply = user.post("/jobs", job_body(machines, cores, seconds, memory_mb: memory_mb))
  expect reply.status() == 201
  reply.text_at("id")
}

pub fn cancel(user: TestClient, id: Str) -> Reply { user.post("/jobs/{id}/cancel", "") }

pub fn set_limit(caller: TestClient, id: Str, seconds: Int) -> Reply {
  caller.post("/jobs/{id}/limit", json.object().put("limit_seconds", seconds).finish())
}

pub fn status(user: TestClient, id: Str) -> Text { user.get("/jobs/{id}").text_at("status") }

pub fn reason(user: TestClient, id: Str) -> Text {
  user.get("/jobs/{id}").text_at("outlook.reason")
}

pub fn is_fixed(user: TestClient, id: Str) -> Bool {
  json.decode<Bool>(user.get("/jobs/{id}").json_at("outlook.is_place_fixed"))
}

pub fn time_at(reply: Reply, path: Str) -> Moment {
  time.parse(reply.text_at(path)) else panic("that isn't a time")
}

// ## Agents

pub fn poll(agent: TestClient) -> Reply { agent.post("/agent/poll", "") }

// The ids of the jobs that a poll lists.
pub fn assigned(agent: TestClient) -> List<Text> {
  work = poll(agent)
  List.filled_by(work.int_at("assignments.size"), i => work.text_at("assignments.{i}.job"))
}

pub fn report(agent: TestClient, id: Str, body: Str = `{"exit_code":0}`) {
  expect agent.post("/agent/jobs/{id}/report", body).status() == 204
}

// Lets time pass while these agents go on polling.
pub fn pass(duration: Duration, polling: [TestClient], interval: Duration = 5s) {
  for _ in 0..duration.seconds() / interval.seconds() {
    wait(interval)
    for agent in polling { _ = poll(agent) }
  }
}
