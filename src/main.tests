// These tests run the real server on a simulated network, disk and clock.
import random
import server/rules
import server/scenarios {
  TestClient, count_writes_containing, day, kill, move_clock, power_loss, run_command, send_sigterm,
  start, wait,
}
import ./samples { need }
import ./state { Job }
import ./scenes/helpers {
  add_machine, add_user, assigned, cancel, condition_of, id_of, job_body, log_in, new_agent, pass,
  poll, register, report, set_limit, set_weight, submit, usage,
}
import ./scenes/test_cluster { TestCluster }

with scenarios

const admin_settings: List<Text> = ["ADMIN_NAME=root", "ADMIN_PASSWORD=root password"]

pub fn with_server(scene: fn()) { scenarios.run(main, settings: admin_settings, scene) }

pub fn with_down_after(seconds: Int, scene: fn()) {
  scenarios.run(main, settings: admin_settings + ["DOWN_AFTER_SECONDS={seconds}"], scene)
}

// The scene can run `program` on the server's disk, with `run_command`.
pub fn with_other_program(program: concurrent fn(Str) -> u8, autostart: Bool, scene: fn()) {
  scenarios.run(main, autostart, settings: admin_settings, other_programs: program, scene)
}

type Restart = no_restart | after_sigterm | after_kill | after_power_loss

test "the line keeps its order when the clock is set back, even across a restart" {
  (restart, step) = (each(Restart.all), each(10s, day * 400))
  with_server(() => {
    var root = log_in("root")
    m1 = add_machine(root, "m1")
    var ids: List<Text> = [submit(root, 1, 4, 60)]
    for _ in 0..2 {
      ids.push(submit(root, 1, 4, 60))
      match restart {
        :no_restart => {}
        :after_sigterm => send_sigterm()
        :after_kill => kill()
        :after_power_loss => power_loss()
      }

      move_clock(-step)
      if restart is not :no_restart { start([]) }
      root = log_in("root")  // A session that began far in the future is no longer accepted.
      ids.push(submit(root, 1, 4, 60))
    }

    for place, id in ids[1..] {
      expect root.get("/jobs/{id}").int_at("outlook.place_in_line") == place + 1
    }

    for id in ids {
      expect assigned(m1) == [id]
      report(m1, id)
    }
  })
}

test "a bad wait stops the server before it touches its data" {
  scenarios.run(main, autostart: false, settings: admin_settings, () => {
    for value in ["0", "86401", "soon", "-5", "1.5", "5s", ""] {
      ended = run_command("DOWN_AFTER_SECONDS={value}")
      expect ended.exit_code == 2 and ended.stderr.contains("DOWN_AFTER_SECONDS")
    }

    expect count_writes_containing("root") == 0
    start(["DOWN_AFTER_SECONDS=1"])
    expect count_writes_containing("root") > 0
  })
}

// Saves 8,990 small jobs with the longest command, for each user in turn. It runs no round, so this
// is far quicker than submitting them.
fn add_small_jobs(_name: Str) -> u8 {
  store = database.open() catch _ { return 1 }
  operator = store.operator()
  with saved_state.Store = take store {
    users = database.members().list().items.filter(member => member.role == 0)
    for user in users {
      database.change(rules.no_caller(), (state, tx) => {
        tx.act_for(operator, user.id)
        for _ in 0..8_990 / users.size {
          state.jobs.insert(tx.new_id(), Job {
            owner: user.id,
            owner_name: user.name,
            command: "x".repeat(4_096),
            need: need(1, 1, 7_200),
            submitted_at: tx.now,
          })
        }
      })
    }

    database.close()
  } catch _ {
    return 1
  }

  0
}

// Registers five users, and 1,000 of the largest machines, of which m0 has the most memory. Returns
// the agents.
fn add_largest_cluster(root: TestClient) -> List<TestClient> {
  for name in ["ann", "bo", "cy", "di", "ed"] { _ = add_user(root, name) }
  var rng = random.new(1)
  List.filled_by(1_000, i => {
    memory_mb = if i == 0 { 40_000_000 } else { 9_980_000 + rng.below(20_001) }
    new_agent(root, "m{i}", 4_096, memory_mb)
  })
}

fn fill_the_line(settings: [Text] = []) {
  send_sigterm()
  expect run_command("", program: "filler").exit_code == 0
  start(settings)
}

fn submit_to_m0(user: TestClient, cores: Int) {
  body = job_body(1, cores, 3_600).replace(`"memory_mb":100`, `"memory_mb":30000000`)
  expect user.post("/jobs", body).status() == 201
}

// The five users' running jobs take one core each.
fn small_jobs_running(root: TestClient) -> Int { usage(root)[1..].sum(row => row.2) }

test "on a full queue, the first blocked job can be canceled, or lose a machine that it needs" {
  set_time_limit(5m)

  trigger = each(Trigger.cancellation, :machine_drained, :machine_down)
  scenarios.run(main, settings: admin_settings, other_programs: add_small_jobs, () => {
    root = log_in("root")
    for index, agent in add_largest_cluster(root) {
      if index != 1 or trigger is not :machine_down { _ = poll(agent) }
    }

    submit_to_m0(root, 1)
    wide = submit(root, 1_000, 4_096, 3_600)
    submit_to_m0(log_in("ann"), 4_096)
    fill_the_line(["DOWN_AFTER_SECONDS=5"])
    expect root.post("/machines/m1/resume", "").status() == 200 and small_jobs_running(root) == 0

    match trigger {
      :cancellation => expect cancel(root, wide).status() == 200
      :machine_drained => expect root.post("/machines/m1/drain", "").status() == 200
      else => wait(10s)
    }

    expect small_jobs_running(root) == 8_990
  })
}

type Trigger =
  | submission
  | cancellation
  | new_limit
  | new_weight
  | user_removed
  | machine_added
  | machine_drained
  | machine_resumed
  | machine_removed
  | poll
  | report
  | machine_silent
  | machine_down

// No round has seen the small jobs, so they all start in whichever change runs the next one.
test "whichever request or timer lets a full line start, it goes through" {
  set_time_limit(10m)

  trigger = each(Trigger.all)
  scenarios.run(main, settings: admin_settings, other_programs: add_small_jobs, () => {
    root = log_in("root")
    for name in ["ann", "bo", "cy", "di", "ed"] { _ = add_user(root, name) }
    agents = List.filled_by(4, i => new_agent(root, "m{i}", 4_096, 500_000))
    for agent in agents { _ = poll(agent) }
    job = submit(root, 1, 1, 600)
    _ = (register(root, "spare"), root.post("/machines/spare/drain", ""))
    fill_the_line(if trigger is :machine_down { ["DOWN_AFTER_SECONDS=5"] } else { [] })
    _ = add_user(root, "fay")
    wait(2s)
    expect small_jobs_running(root) == 0

    match trigger {
      :submission => _ = submit(root, 1, 1, 60)
      :cancellation => expect cancel(root, job).status() == 200
      :new_limit => expect set_limit(root, job, 60).status() == 200
      :new_weight => expect set_weight(root, id_of("fay"), 1).status() == 204
      :user_removed => expect root.delete("/users/{id_of("fay")}").status() == 204
      :machine_added => expect register(root, "new").status() == 201
      :machine_drained => expect root.post("/machines/m0/drain", "").status() == 200
      :machine_resumed => expect root.post("/machines/spare/resume", "").status() == 200
      :machine_removed => expect root.delete("/machines/spare").status() == 204
      :poll => expect poll(agents[0]).status() == 200
      :report => report(agents[0], job)
      :machine_silent => wait(125s)
      :machine_down => wait(10s)
    }

    expect small_jobs_running(root) == 8_990
  })
}

test "after the clock is set back, a dead machine gets no new job, and goes down" {
  with_server(() => {
    var it = TestCluster(machines: 2)
    move_clock(-1h)
    pass(150s, polling: [it.agents[1]])
    expect condition_of(it.root, "m1") == :unresponsive
      and condition_of(it.root, "m2") == :responsive
    it.add("A1", 4, 60)
    expect it.running_on(1) == "A1"

    report(it.agents[1], it.id("A1"))
    pass(910s, polling: [it.agents[1]])
    expect condition_of(it.root, "m1") == :down and condition_of(it.root, "m2") == :responsive
  })
}

// The ways in which a machine can keep the server waiting. In the last two, its agent goes on
// polling.
type Trouble = never_polled | died | ignores_cancel | ignores_limit

test "however a machine fails, setting the clock back only begins its waits again" {
  set_time_limit(5m)

  (trouble, step) = (each(Trouble.all), each(45s, 200s, 1h))
  (delay, is_restarted) = (each(0s, 60s, 140s), each(false, true))
  with_down_after(60, () => {
    root = log_in("root")
    m1 = new_agent(root, "m1")
    if trouble is not :never_polled { _ = poll(m1) }
    job = submit(root, 1, 1, 86_400)
    if trouble is :ignores_cancel { _ = cancel(root, job) }
    is_polling = trouble is :ignores_cancel | :ignores_limit
    stop_at = if is_polling { poll(m1).json_at("assignments.0.stop_at") } else { "" }
    wait(delay)

    if is_restarted { send_sigterm() }
    move_clock(-step)
    if is_restarted { start([]) }
    if trouble is :ignores_limit {
      _ = poll(m1)
      _ = submit(root, 1, 1, 1)

      // Its limit follows the clock, and the wait for its report begins only then.
      while poll(m1).text_at("assignments.1.action") == "run" { wait(1s) }
    }

    // It stays down, even as the clock passes the old times again.
    for seconds in 10..=450 by 10 {
      wait(10s)
      if is_polling { expect poll(m1).json_at("assignments.0.stop_at") == stop_at }
      condition = condition_of(root, "m1")
      (is_responsive, is_down) = (condition == :responsive, condition == :down)
      if trouble is not :never_polled and delay + 1s * seconds < 90s { expect is_responsive }
      if delay + 1s * seconds < if trouble is :never_polled { 60s } else { 150s } {
        expect not is_down
      }

      if seconds >= 120 + 30 { expect not is_responsive }
      if seconds >= (if trouble is :never_polled { 0 } else { 120 }) + 60 + 30 { expect is_down }
    }
  })
}

test "a small step back of the clock cuts no machine's wait short" {
  with_down_after(30, () => {
    root = log_in("root")
    _ = register(root, "m1")
    move_clock(-55s)
    wait(20s)
    _ = register(root, "m2")
    wait(25s)
    expect condition_of(root, "m1") == :down and condition_of(root, "m2") == :unresponsive
    wait(15s)
    expect condition_of(root, "m2") == :down
  })
}
