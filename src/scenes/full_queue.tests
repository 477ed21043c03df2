// Rule 14 in NOTES.md: a change goes through even if it lets a full line start.
import random
import server/rules
import server/saved_state
import server/scenarios { TestClient, run_command, send_sigterm, start, wait }
import ../main { with_other_program }
import ../samples { job_of, need }
import ../state { database }
import ./helpers {
  add_user, cancel, id_of, log_in, new_agent, poll, register, report, set_limit, set_weight, submit,
  usage,
}

with scenarios

// Saves 8,990 small jobs with the longest command, for each user in turn. It runs no round, so this
// is far quicker than submitting them.
fn add_small_jobs(_name: Str) -> u8 {
  store = database.open() catch _ { return 1 }
  operator = store.operator()
  with saved_state.Store = take store {
    users = database.members().list().items.filter(member => member.role == 0)
    for user in users {
      database.change(rules.no_caller(), (state, tx) => {
        tx.act_for(operator, user.id)
        var job = job_of(user.id, need(1, 1, 7_200), tx.now, command: "x".repeat(4_096))
        job.owner_name = user.name
        for _ in 0..8_990 / users.size { state.jobs.insert(tx.new_id(), job) }
      })
    }

    database.close()
  } catch _ {
    return 1
  }

  0
}

// Registers five users, and 1,000 of the largest machines, of which m0 has the most memory. Returns
// the agents.
fn add_largest_cluster(root: TestClient) -> List<TestClient> {
  for name in ["ann", "bo", "cy", "di", "ed"] { _ = add_user(root, name) }
  var rng = random.new(1)
  List.filled_by(1_000, i => {
    memory_mb = if i == 0 { 40_000_000 } else { 9_980_000 + rng.below(20_001) }
    new_agent(root, "m{i}", 4_096, memory_mb)
  })
}

fn fill_the_line(settings: [Text] = []) {
  send_sigterm()
  expect run_command("", program: "filler").exit_code == 0
  start(settings)
}

fn submit_to_m0(user: TestClient, cores: Int) {
  _ = submit(user, 1, cores, 3_600, memory_mb: 30_000_000)
}

// The five users' running jobs take one core each.
fn small_jobs_running(root: TestClient) -> Int { usage(root)[1..].sum(row => row.2) }

type Trigger =
  | submission
  | cancellation
  | new_limit
  | new_weight
  | user_removed
  | machine_added
  | machine_drained
  | machine_resumed
  | machine_removed
  | poll
  | report
  | machine_unresponsive
  | machine_down

test "on a full queue, the first blocked job can be canceled, or lose a machine that it needs" {
  set_time_limit(5m)

  trigger = each(Trigger.cancellation, :machine_drained, :machine_down)
  with_other_program(add_small_jobs, autostart: true, () => {
    root = log_in("root")
    for index, agent in add_largest_cluster(root) {
      if index != 1 or trigger is not :machine_down { _ = poll(agent) }
    }

    submit_to_m0(root, 1)
    wide = submit(root, 1_000, 4_096, 3_600)
    submit_to_m0(log_in("ann"), 4_096)
    fill_the_line(["DOWN_AFTER_SECONDS=5"])
    expect root.post("/machines/m1/resume", "").status() == 200 and small_jobs_running(root) == 0

    match trigger {
      :cancellation => expect cancel(root, wide).status() == 200
      :machine_drained => expect root.post("/machines/m1/drain", "").status() == 200
      else => wait(10s)
    }

    expect small_jobs_running(root) == 8_990
  })
}

// No round has seen the small jobs, so they all start in whichever change runs the next one.
test "whichever request or timer lets a full line start, it goes through" {
  set_time_limit(10m)

  trigger = each(Trigger.all)
  with_other_program(add_small_jobs, autostart: true, () => {
    root = log_in("root")
    for name in ["ann", "bo", "cy", "di", "ed"] { _ = add_user(root, name) }
    agents = List.filled_by(4, i => new_agent(root, "m{i}", 4_096, 500_000))
    for agent in agents { _ = poll(agent) }
    job = submit(root, 1, 1, 600)
    _ = (register(root, "spare"), root.post("/machines/spare/drain", ""))
    fill_the_line(if trigger is :machine_down { ["DOWN_AFTER_SECONDS=5"] } else { [] })
    _ = add_user(root, "fay")
    wait(2s)
    expect small_jobs_running(root) == 0

    match trigger {
      :submission => _ = submit(root, 1, 1, 60)
      :cancellation => expect cancel(root, job).status() == 200
      :new_limit => expect set_limit(root, job, 60).status() == 200
      :new_weight => expect set_weight(root, id_of("fay"), 1).status() == 204
      :user_removed => expect root.delete("/users/{id_of("fay")}").status() == 204
      :machine_added => expect register(root, "new").status() == 201
      :machine_drained => expect root.post("/machines/m0/drain", "").status() == 200
      :machine_resumed => expect root.post("/machines/spare/resume", "").status() == 200
      :machine_removed => expect root.delete("/machines/spare").status() == 204
      :poll => expect poll(agents[0]).status() == 200
      :report => report(agents[0], job)
      :machine_unresponsive => wait(125s)
      :machine_down => wait(10s)
    }

    expect small_jobs_running(root) == 8_990
  })
}
