// These tests run the real server on a simulated network, disk and clock.
import random
import tasks
import server/rules
import server/scenarios {
  TestClient, becomes_true, checkpoint, count_writes_containing, day, kill, move_clock, power_loss,
  run_command, send_sigterm, set_disk_fault, start, wait,
}
import ./samples { need }
import ./state { Job }
import ./scenes/helpers {
  add_machine, add_machines, add_user, agent_with_key, assigned, cancel, condition_of, id_of,
  job_body, listed_machine, log_in, new_agent, pass, poll, reason, register, report, set_limit,
  set_weight, status, submit, usage,
}
import ./scenes/test_cluster { TestCluster, long_job_behind_b1 }

with scenarios

const admin_settings: List<Text> = ["ADMIN_NAME=root", "ADMIN_PASSWORD=root password"]

pub fn with_server(scene: fn()) { scenarios.run(main, settings: admin_settings, scene) }

pub fn with_down_after(seconds: Int, scene: fn()) {
  scenarios.run(main, settings: admin_settings + ["DOWN_AFTER_SECONDS={seconds}"], scene)
}

// The scene can run `program` on the server's disk, with `run_command`.
pub fn with_other_program(program: concurrent fn(Str) -> u8, autostart: Bool, scene: fn()) {
  scenarios.run(main, autostart, settings: admin_settings, other_programs: program, scene)
}

test "a machine is responsive for as long as its agent keeps polling" {
  with_server(() => {
    root = log_in("root")
    m1 = add_machine(root, "m1")
    for _ in 0..5 {
      wait(60s)
      expect condition_of(root, "m1") == :responsive
      _ = poll(m1)
    }

    wait(125s)
    expect condition_of(root, "m1") == :unresponsive
    _ = poll(m1)
    expect condition_of(root, "m1") == :responsive
  })
}

test "a machine that can't stop a job gets no more work until it has" {
  with_server(() => {
    root = log_in("root")
    m1 = add_machine(root, "m1")
    stuck = submit(root, 1, 1, 10)
    pass(3m, polling: [m1], interval: 1m)
    next = submit(root, 1, 1, 60)
    expect assigned(m1) == [stuck]

    report(m1, stuck, `{}`)
    expect assigned(m1) == [next]
  })
}

test "a large job keeps its hold through an outage, until the dead machine is drained" {
  with_server(() => {
    root = log_in("root")
    (m1, _) = (add_machine(root, "m1"), add_machine(root, "m2"))
    pass(3m, polling: [m1], interval: 1m)
    (large, small) = (submit(root, 2, 4, 60), submit(root, 1, 1, 900))
    expect assigned(m1) == []

    _ = root.post("/machines/m2/drain", "")
    expect assigned(m1) == [small] and status(root, large) == "waiting"
  })
}

test "the server's own outage doesn't give away the machines that are held for a job" {
  with_server(() => {
    it = long_job_behind_b1()
    kill()
    wait(300s)
    start([])
    wait(5s)

    // m1 polls last, and isn't taken for dead meanwhile.
    expect condition_of(it.root, "m1") == :responsive
    expect it.running_on(1) == "A2" and it.running_on(2) == "" and it.running_on(0) == "A1"
    report(it.agents[0], it.id("A1"))
    expect it.running_on(2) == "B1"
  })
}

test "a large job keeps its hold through an outage, even if another machine is dead for good" {
  with_server(() => {
    root = log_in("root")
    (m1, m2) = (add_machine(root, "m1"), add_machine(root, "m2"))
    _ = register(root, "dead")
    (first, large) = (submit(root, 1, 2, 600), submit(root, 2, 4, 60))
    _ = submit(root, 1, 2, 9_000)
    pass(3m, polling: [m1], interval: 1m)
    expect reason(root, large) == "machine_unresponsive" and assigned(m1) == [first]

    report(m1, first)
    expect assigned(m1) == []
    expect assigned(m2) == [large] and assigned(m1) == [large]
  })
}

type Restart = no_restart | after_sigterm | after_kill | after_power_loss

test "the line keeps its order when the clock is set back, even across a restart" {
  (restart, step) = (each(Restart.all), each(10s, day * 400))
  with_server(() => {
    var root = log_in("root")
    m1 = add_machine(root, "m1")
    var ids: List<Text> = [submit(root, 1, 4, 60)]
    for _ in 0..2 {
      ids.push(submit(root, 1, 4, 60))
      match restart {
        :no_restart => {}
        :after_sigterm => send_sigterm()
        :after_kill => kill()
        :after_power_loss => power_loss()
      }

      move_clock(-step)
      if restart is not :no_restart { start([]) }
      root = log_in("root")  // A session that began far in the future is no longer accepted.
      ids.push(submit(root, 1, 4, 60))
    }

    for place, id in ids[1..] {
      expect root.get("/jobs/{id}").int_at("outlook.place_in_line") == place + 1
    }

    for id in ids {
      expect assigned(m1) == [id]
      report(m1, id)
    }
  })
}

test "a machine that was slow to stop a job stays responsive once it has reported it" {
  with_server(() => {
    var it = long_job_behind_b1(a1_cores: 3)
    it.add("D1", 1, 1)
    pass(1m, polling: it.agents, interval: 1m)
    wait(10s)
    report(it.agents[0], it.id("D1"), `{}`)

    wait(55s)
    expect condition_of(it.root, "m1") == :responsive and it.running_on(2) == ""
  })
}

test "an agent has its full time to report a job that fell due while the server was down" {
  with_server(() => {
    var it = long_job_behind_b1(a1_cores: 3)
    it.add("D1", 1, 10)
    kill()
    wait(125s)
    start([])
    for agent in it.agents { _ = poll(agent) }

    wait(10s)
    expect condition_of(it.root, "m1") == :responsive and it.running_on(2) == ""
  })
}

test "a machine is down after 900 unresponsive seconds, and its job goes on" {
  with_server(() => {
    root = log_in("root")
    agents = add_machines(root, 3)
    id = submit(root, 3, 4, 86_400)
    work = poll(agents[2])
    expect work.text_at("assignments.0.action") == "run"

    // The second outage gets a whole new wait.
    for _ in 0..2 {
      pass(1m, polling: agents[..2], interval: 1m)
      while condition_of(root, "m3") == :responsive { wait(500ms) }
      pass(14m, polling: agents[..2], interval: 1m)
      wait(59s)
      expect condition_of(root, "m3") == :unresponsive
      wait(6s)
      expect condition_of(root, "m3") == :down and status(root, id) == "running"
      expect root.get("/machines").int_at("machines.2.assigned_cores") == 4
      expect poll(agents[2]).body == work.body and condition_of(root, "m3") == :responsive
      for agent in agents[..2] { expect assigned(agent) == [id] }
    }
  })
}

test "a machine that polls but can't stop a job goes down after the same wait" {
  with_down_after(100, () => {
    root = log_in("root")
    agents = add_machines(root, 3)
    stuck = submit(root, 3, 1, 10)
    for agent in agents[..2] { report(agent, stuck) }
    pass(3m, polling: agents, interval: 1m)
    expect condition_of(root, "m3") == :unresponsive
    pass(1m, polling: agents, interval: 1m)
    expect condition_of(root, "m3") == :down and assigned(agents[2]) == [stuck]

    report(agents[2], stuck, `{}`)
    expect condition_of(root, "m3") == :down
    expect assigned(agents[2]) == [] and condition_of(root, "m3") == :responsive
  })
}

test "after a restart, a machine that was only unresponsive begins its wait again" {
  with_down_after(each(60, 86_400), () => {
    root = log_in("root")
    _ = (add_machines(root, 2), register(root, "m3"))
    wait(50s)
    send_sigterm()
    wait(1h)
    start(["DOWN_AFTER_SECONDS=60"])
    wait(55s)
    expect condition_of(root, "m3") == :unresponsive
    wait(10s)
    expect condition_of(root, "m3") == :down
  })
}

test "a bad wait stops the server before it touches its data" {
  scenarios.run(main, autostart: false, settings: admin_settings, () => {
    for value in ["0", "86401", "soon", "-5", "1.5", "5s", ""] {
      ended = run_command("DOWN_AFTER_SECONDS={value}")
      expect ended.exit_code == 2 and ended.stderr.contains("DOWN_AFTER_SECONDS")
    }

    expect count_writes_containing("root") == 0
    start(["DOWN_AFTER_SECONDS=1"])
    expect count_writes_containing("root") > 0
  })
}

fn expect_outlook(user: TestClient, id: Str, why: Str, place: Int, start_json: Str, held: Str) {
  job = user.get("/jobs/{id}")
  expect job.text_at("outlook.reason") == why and job.int_at("outlook.place_in_line") == place
  expect job.json_at("outlook.expected_start") == start_json
  expect job.json_at("outlook.held_machines") == held
}

// Submits a job that needs m3 and a small one behind it, and returns them once m3 has gone down.
fn wait_out_m3(root: TestClient) -> (Text, Text) {
  (wide, small) = (submit(root, 3, 4, 3_600), submit(root, 1, 1, 600))
  expect reason(root, wide) == "machine_unresponsive" and reason(root, small) == "would_delay_first"
  expect condition_of(root, "m3") == :unresponsive
  wait(10s)
  (wide, small)
}

test "once a machine is down, nothing is held for a job that needs it" {
  with_down_after(5, () => {
    root = log_in("root")
    _ = (add_machines(root, 2), register(root, "m3"))
    (wide, small) = wait_out_m3(root)
    expect status(root, small) == "running"
      and condition_of(root, "m3") == :down
      and not listed_machine(root, "m3").is_draining
    expect_outlook(root, wide, "too_few_machines", 1, "null", "[]")
    expect root.post("/jobs", job_body(3, 4, 3_600)).status() == 201
    expect root.delete("/machines/m3").status() == 409
  })
}

test "when a down machine comes back, the job that needs it is first again" {
  with_down_after(5, () => {
    root = log_in("root")
    agents = add_machines(root, 2) + [new_agent(root, "m3")]
    (wide, small) = wait_out_m3(root)
    pair = submit(root, 2, 4, 3_600)
    stop_at = poll(agents[0]).json_at("assignments.0.stop_at")
    expect_outlook(root, pair, "first_in_line", 2, stop_at, `["m1","m2"]`)

    _ = poll(agents[2])
    expect condition_of(root, "m3") == :responsive and status(root, small) == "running"
    expect_outlook(root, wide, "first_in_line", 1, stop_at, `["m1","m2","m3"]`)
    expect reason(root, pair) == "would_delay_first"

    report(agents[0], small)
    expect agents.all(agent => assigned(agent) == [wide])
  })
}

test "only its agent brings a down machine back, and that leaves it draining" {
  with_down_after(5, () => {
    root = log_in("root")
    _ = add_machines(root, 2)
    var m3 = new_agent(root, "m3")
    (wide, _) = wait_out_m3(root)
    for action in ["drain", "resume", "key"] {
      reply = root.post("/machines/m3/{action}", "")
      expect reply.json_at("is_down") == "true" and reason(root, wide) == "too_few_machines"
      if action == "key" { m3 = agent_with_key("m3", reply) }
    }

    power_loss()
    start([])
    expect condition_of(root, "m3") == :down and reason(root, wide) == "too_few_machines"

    _ = (root.post("/machines/m3/drain", ""), poll(m3))
    expect condition_of(root, "m3") == :responsive and listed_machine(root, "m3").is_draining
    expect reason(root, wide) == "too_few_machines"
  })
}

test "a machine that polls just as its wait runs out isn't left down" {
  with_down_after(5, () => {
    root = log_in("root")
    m1 = add_machine(root, "m1")
    m2 = new_agent(root, "m2")
    due = checkpoint().at + 5_000
    (wide, small) = (submit(root, 2, 4, 3_600), submit(root, 1, 1, 600))
    simulate(only: [], () => {
      wait(Duration.from_ms(due - checkpoint().at))
      _ = tasks.all(() => poll(m1), () => poll(m2))
    })

    wait(10s)
    expect condition_of(root, "m2") == :responsive
    if assigned(m1) == [small] { report(m1, small) }
    expect assigned(m1) == [wide] and assigned(m2) == [wide]
  })
}

test "whatever fails as a machine's wait runs out, it goes down and the next job starts" {
  with_down_after(2, () => {
    root = log_in("root")
    _ = (add_machines(root, 2), register(root, "m3"))
    (wide, small) = (submit(root, 3, 4, 3_600), submit(root, 1, 1, 3_600))
    simulate(() => wait(3s))
    expect becomes_true(70s, () => condition_of(root, "m3") == :down)
    expect status(root, small) == "running" and reason(root, wide) == "too_few_machines"
  })
}

test "a machine begins its wait again even if the server restarts on a full disk" {
  with_down_after(60, () => {
    root = log_in("root")
    _ = (add_machines(root, 2), register(root, "m3"))
    kill()
    wait(1h)
    set_disk_fault(:full)
    start([])
    wait(5s)
    expect condition_of(root, "m3") == :unresponsive

    set_disk_fault(:ok)
    wait(50s)
    expect condition_of(root, "m3") == :unresponsive
    wait(15s)
    expect condition_of(root, "m3") == :down
  })
}

test "a reboot doesn't cost the first blocked job its turn, though it could do without that machine" {
  with_server(() => {
    it = long_job_behind_b1()
    pass(125s, polling: it.agents[1..])
    expect status(it.root, it.id("C1")) == "waiting"
    expect it.reasons("B1 C1") == "first_in_line would_delay_first"
    expect it.start_of("B1") == it.stop_of("A2")
    expect it.job("B1").json_at("outlook.held_machines") == `["m2","m3"]`

    _ = poll(it.agents[0])
    it.expect_b1_keeps_its_turn()
    report(it.agents[0], it.id("A1"))
    expect it.running_on(0) == "B1" and it.running_on(2) == "B1"
  })
}

test "during an outage, a job that's harmless whichever machines come back starts at once" {
  with_server(() => {
    var it = long_job_behind_b1()
    pass(125s, polling: it.agents[1..])
    it.add("D1", 4, 600)
    expect it.running_on(2) == "D1" and it.reasons("C1") == "no_room"
  })
}

test "once a silent machine is down, nothing more is held in case it comes back" {
  with_down_after(10, () => {
    it = long_job_behind_b1()
    pass(125s, polling: it.agents[1..])
    expect condition_of(it.root, "m1") == :unresponsive and it.running_on(2) == ""

    pass(10s, polling: it.agents[1..])
    expect condition_of(it.root, "m1") == :down
    expect it.running_on(2) == "C1" and it.reasons("B1") == "first_in_line"
    expect it.start_of("B1") == it.stop_of("A2")
  })
}

type Blackout = no_network | full_disk | restart_on_full_disk

test "the first blocked job keeps its turn when no poll gets through, whichever agent is back first" {
  set_time_limit(120s)

  blackout = each(Blackout.all)
  order = each([0, 1, 2], [0, 2, 1], [1, 0, 2], [1, 2, 0], [2, 0, 1], [2, 1, 0])
  with_server(() => {
    it = long_job_behind_b1()
    match blackout {
      :no_network => wait(130s)
      :full_disk => {
        set_disk_fault(:full)
        pass(125s, polling: it.agents)
      }
      :restart_on_full_disk => {
        send_sigterm()
        wait(130s)
        set_disk_fault(:full)
        start([])
        wait(5s)
      }
    }

    set_disk_fault(:ok)
    for machine in order {
      wait(3s)
      _ = poll(it.agents[machine])
    }

    pass(10s, polling: it.agents)
    it.expect_b1_keeps_its_turn()
  })
}

// Saves 8,990 small jobs with the longest command, for each user in turn. It runs no round, so this
// is far quicker than submitting them.
fn add_small_jobs(_name: Str) -> u8 {
  store = database.open() catch _ { return 1 }
  operator = store.operator()
  with saved_state.Store = take store {
    users = database.members().list().items.filter(member => member.role == 0)
    for user in users {
      database.change(rules.no_caller(), (state, tx) => {
        tx.act_for(operator, user.id)
        for _ in 0..8_990 / users.size {
          state.jobs.insert(tx.new_id(), Job {
            owner: user.id,
            owner_name: user.name,
            command: "x".repeat(4_096),
            need: need(1, 1, 7_200),
            submitted_at: tx.now,
          })
        }
      })
    }

    database.close()
  } catch _ {
    return 1
  }

  0
}

// Registers five users, and 1,000 of the largest machines, of which m0 has the most memory. Returns
// the agents.
fn add_largest_cluster(root: TestClient) -> List<TestClient> {
  for name in ["ann", "bo", "cy", "di", "ed"] { _ = add_user(root, name) }
  var rng = random.new(1)
  List.filled_by(1_000, i => {
    memory_mb = if i == 0 { 40_000_000 } else { 9_980_000 + rng.below(20_001) }
    new_agent(root, "m{i}", 4_096, memory_mb)
  })
}

fn fill_the_line(settings: [Text] = []) {
  send_sigterm()
  expect run_command("", program: "filler").exit_code == 0
  start(settings)
}

fn submit_to_m0(user: TestClient, cores: Int) {
  body = job_body(1, cores, 3_600).replace(`"memory_mb":100`, `"memory_mb":30000000`)
  expect user.post("/jobs", body).status() == 201
}

// The five users' running jobs take one core each.
fn small_jobs_running(root: TestClient) -> Int { usage(root)[1..].sum(row => row.2) }

test "on a full queue, the first blocked job can be canceled, or lose a machine that it needs" {
  set_time_limit(5m)

  trigger = each(Trigger.cancellation, :machine_drained, :machine_down)
  scenarios.run(main, settings: admin_settings, other_programs: add_small_jobs, () => {
    root = log_in("root")
    for index, agent in add_largest_cluster(root) {
      if index != 1 or trigger is not :machine_down { _ = poll(agent) }
    }

    submit_to_m0(root, 1)
    wide = submit(root, 1_000, 4_096, 3_600)
    submit_to_m0(log_in("ann"), 4_096)
    fill_the_line(["DOWN_AFTER_SECONDS=5"])
    expect root.post("/machines/m1/resume", "").status() == 200 and small_jobs_running(root) == 0

    match trigger {
      :cancellation => expect cancel(root, wide).status() == 200
      :machine_drained => expect root.post("/machines/m1/drain", "").status() == 200
      else => wait(10s)
    }

    expect small_jobs_running(root) == 8_990
  })
}

type Trigger =
  | submission
  | cancellation
  | new_limit
  | new_weight
  | user_removed
  | machine_added
  | machine_drained
  | machine_resumed
  | machine_removed
  | poll
  | report
  | machine_silent
  | machine_down

// No round has seen the small jobs, so they all start in whichever change runs the next one.
test "whichever request or timer lets a full line start, it goes through" {
  set_time_limit(10m)

  trigger = each(Trigger.all)
  scenarios.run(main, settings: admin_settings, other_programs: add_small_jobs, () => {
    root = log_in("root")
    for name in ["ann", "bo", "cy", "di", "ed"] { _ = add_user(root, name) }
    agents = List.filled_by(4, i => new_agent(root, "m{i}", 4_096, 500_000))
    for agent in agents { _ = poll(agent) }
    job = submit(root, 1, 1, 600)
    _ = (register(root, "spare"), root.post("/machines/spare/drain", ""))
    fill_the_line(if trigger is :machine_down { ["DOWN_AFTER_SECONDS=5"] } else { [] })
    _ = add_user(root, "fay")
    wait(2s)
    expect small_jobs_running(root) == 0

    match trigger {
      :submission => _ = submit(root, 1, 1, 60)
      :cancellation => expect cancel(root, job).status() == 200
      :new_limit => expect set_limit(root, job, 60).status() == 200
      :new_weight => expect set_weight(root, id_of("fay"), 1).status() == 204
      :user_removed => expect root.delete("/users/{id_of("fay")}").status() == 204
      :machine_added => expect register(root, "new").status() == 201
      :machine_drained => expect root.post("/machines/m0/drain", "").status() == 200
      :machine_resumed => expect root.post("/machines/spare/resume", "").status() == 200
      :machine_removed => expect root.delete("/machines/spare").status() == 204
      :poll => expect poll(agents[0]).status() == 200
      :report => report(agents[0], job)
      :machine_silent => wait(125s)
      :machine_down => wait(10s)
    }

    expect small_jobs_running(root) == 8_990
  })
}

test "after the clock is set back, a dead machine gets no new job, and goes down" {
  with_server(() => {
    var it = TestCluster(machines: 2)
    move_clock(-1h)
    pass(150s, polling: [it.agents[1]])
    expect condition_of(it.root, "m1") == :unresponsive
      and condition_of(it.root, "m2") == :responsive
    it.add("A1", 4, 60)
    expect it.running_on(1) == "A1"

    report(it.agents[1], it.id("A1"))
    pass(910s, polling: [it.agents[1]])
    expect condition_of(it.root, "m1") == :down and condition_of(it.root, "m2") == :responsive
  })
}

// The ways in which a machine can keep the server waiting. In the last two, its agent goes on
// polling.
type Trouble = never_polled | died | ignores_cancel | ignores_limit

test "however a machine fails, setting the clock back only begins its waits again" {
  set_time_limit(5m)

  (trouble, step) = (each(Trouble.all), each(45s, 200s, 1h))
  (delay, is_restarted) = (each(0s, 60s, 140s), each(false, true))
  with_down_after(60, () => {
    root = log_in("root")
    m1 = new_agent(root, "m1")
    if trouble is not :never_polled { _ = poll(m1) }
    job = submit(root, 1, 1, 86_400)
    if trouble is :ignores_cancel { _ = cancel(root, job) }
    is_polling = trouble is :ignores_cancel | :ignores_limit
    stop_at = if is_polling { poll(m1).json_at("assignments.0.stop_at") } else { "" }
    wait(delay)

    if is_restarted { send_sigterm() }
    move_clock(-step)
    if is_restarted { start([]) }
    if trouble is :ignores_limit {
      _ = poll(m1)
      _ = submit(root, 1, 1, 1)

      // Its limit follows the clock, and the wait for its report begins only then.
      while poll(m1).text_at("assignments.1.action") == "run" { wait(1s) }
    }

    // It stays down, even as the clock passes the old times again.
    for seconds in 10..=450 by 10 {
      wait(10s)
      if is_polling { expect poll(m1).json_at("assignments.0.stop_at") == stop_at }
      condition = condition_of(root, "m1")
      (is_responsive, is_down) = (condition == :responsive, condition == :down)
      if trouble is not :never_polled and delay + 1s * seconds < 90s { expect is_responsive }
      if delay + 1s * seconds < if trouble is :never_polled { 60s } else { 150s } {
        expect not is_down
      }

      if seconds >= 120 + 30 { expect not is_responsive }
      if seconds >= (if trouble is :never_polled { 0 } else { 120 }) + 60 + 30 { expect is_down }
    }
  })
}

test "a small step back of the clock cuts no machine's wait short" {
  with_down_after(30, () => {
    root = log_in("root")
    _ = register(root, "m1")
    move_clock(-55s)
    wait(20s)
    _ = register(root, "m2")
    wait(25s)
    expect condition_of(root, "m1") == :down and condition_of(root, "m2") == :unresponsive
    wait(15s)
    expect condition_of(root, "m2") == :down
  })
}
