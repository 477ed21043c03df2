// A server with four users and some machines, whose jobs go by name. Jobs A1, A2 and so on are
// ann's, B are bo's, C are cy's and D are di's.
import server/scenarios { Reply, TestClient }
import ./helpers {
  add_machines, add_user, assigned, is_fixed, log_in, poll, reason, set_limit, status, submit,
  time_at,
}

// `agents` are those of m1, m2 and so on. `ids` has each job's id, by its name.
pub data TestCluster {
  root: TestClient,
  agents: List<TestClient>,
  users: List<TestClient>,
  ids: Map<Text, Text>,
}

pub fn TestCluster.new(machines: Size) -> TestCluster {
  root = log_in("root")
  users = ["ann", "bo", "cy", "di"].map(name => add_user(root, name))
  TestCluster { root, agents: add_machines(root, machines), users, ids: Map() }
}

pub fn TestCluster.add(
  edit self,
  names: Str,
  cores: Int,
  seconds: Int = 3_600,
  machines: Int = 1,
  memory_mb: Int = 100,
) {
  for name in names.words() {
    @ids[name] = submit(@users[name[0] - 'A'], machines, cores, seconds, memory_mb)
  }
}

pub fn TestCluster.id(self, name: Str) -> Text { @ids.get(name) else panic("there's no such job") }

pub fn TestCluster.job(self, name: Str) -> Reply { @root.get("/jobs/{@id(name)}") }

pub fn TestCluster.start_of(self, name: Str) -> Moment {
  time_at(@job(name), "outlook.expected_start")
}

pub fn TestCluster.stop_of(self, name: Str) -> Moment {
  job = @job(name)
  time_at(job, "started_at") + 1s * job.int_at("limit_seconds")
}

pub fn TestCluster.reasons(self, names: Str) -> Text {
  names.words().map(name => reason(@root, @id(name))).join(" ")
}

pub fn TestCluster.running_on(self, machine: Size) -> Text {
  ids = assigned(@agents[machine])
  @ids.keys().filter(name => ids.has(@id(name))).join(" ")
}

// What each of the machine's assignments says to do, and when to stop.
pub fn TestCluster.orders(self, machine: Size) -> List<(Text, Moment)> {
  work = poll(@agents[machine])
  List.filled_by(work.int_at("assignments.size"), i => {
    (work.text_at("assignments.{i}.action"), time_at(work, "assignments.{i}.stop_at"))
  })
}

// Each waiting job with its backlog, and a star if its place is fixed.
pub fn TestCluster.line(self) -> Text {
  waiting = @ids.keys().filter(name => status(@root, @id(name)) == "waiting")
  var shown = List<Text>.filled(waiting.size, "")
  for name in waiting {
    (job, star) = (@job(name), if is_fixed(@root, @id(name)) { "*" } else { "" })
    shown[job.int_at("outlook.place_in_line") - 1] =
      "{name}{star} ({job.int_at("outlook.backlog_cores")})"
  }

  shown.join(", ")
}

// The job's owner asks.
pub fn TestCluster.set_limit(self, name: Str, seconds: Int) -> Reply {
  set_limit(@users[name[0] - 'A'], @id(name), seconds)
}

// The reply is a 409 with this code, and the job and every poll are as they were.
pub fn TestCluster.expect_refused(self, name: Str, seconds: Int, code: Str) {
  (job, polls) = (@job(name).body, @agents.map(agent => poll(agent).body))
  reply = @set_limit(name, seconds)
  expect reply.status() == 409 and reply.text_at("error") == code
  expect not reply.text_at("message").is_empty()
  expect @job(name).body == job and @agents.map(agent => poll(agent).body) == polls
}

// ## Scenes that several files begin with

pub fn ann_then_bo() -> TestCluster {
  var it = TestCluster(machines: 1)
  it.add("A1", 2, 1_000)
  it.add("A2", 2, 2_000)
  it.add("A3 A4 A5 B1 B2", 2)
  it
}

// B1 is held m1, once A1 ends there in an hour, and m3. C1 would take m3 for 30 days.
pub fn long_job_behind_b1(a1_cores: Int = 4) -> TestCluster {
  var it = TestCluster(machines: 3)
  it.add("A1", a1_cores)
  it.add("A2", 4, 7_776_000)
  it.add("B1", 4, 600, machines: 2)
  it.add("C1", 4, 2_592_000)
  expect it.running_on(0) == "A1" and it.running_on(1) == "A2"
  it.expect_b1_keeps_its_turn()
  it
}

pub fn TestCluster.expect_b1_keeps_its_turn(self) {
  expect status(@root, @id("C1")) == "waiting"
  expect @reasons("B1 C1") == "first_in_line would_delay_first"
  expect @start_of("B1") == @stop_of("A1")
}
