// These tests break each rule in stored_rules.stet on purpose, which the routes never do.
import ./samples { at, job_of, need, share }

// Ann's job "a" has 3 cores of m1's 4, and her job "b" is waiting for 2 cores on each machine.
fn sample() -> State {
  var state = State {}
  for name in ["m1", "m2"] {
    state.machines.insert(name, Machine { capacity: share(4, 100), key_hash: name })
  }

  add_job(edit state, "a", need(1, 3, 60))
  add_job(edit state, "b", need(2, 2, 60))
  start(edit state, "a", ["m1"])
  state
}

fn add_job(edit state: State, id: Str, wanted: Need) {
  state.jobs.insert(id, job_of("ann", wanted))
}

fn start(edit state: State, id: Str, machines: [Str], second: Int = 0) {
  var job = state.jobs.get(id) else panic("there's no such job")
  job.run = Run { started_at: at(second), parts: machines.map(machine => Part { machine }) }
  for machine in machines {
    state.assignments.put((machine, id), Assignment { share: job.need.share, stop_at: at(60) })
  }

  state.jobs.put(id, job)
}

// Returns the rule that refuses this edit, or "" if none does. It's an edit of the sample, unless
// there's another state to begin `from`.
fn broken_by(
  make_edit: fn(edit State),
  user: Str = "ann",
  role: Int = 0,
  from: State? = none,
  second: Int = 0,
) -> Text {
  before = from else sample()
  var after = copy before, tx = saved_state.fake_tx(user, at(second), role)
  make_edit(edit after)
  saved_state.run_rules(before, after, edit tx)
  tx.broken_rule.map(rule => "{rule.text()}") else ""
}

test "only an administrator manages machines" {
  expect broken_by(state => state.machines.remove("m2")).contains("administrator")
}

test "only an administrator changes a weight" {
  expect broken_by(state => state.weights.put("ann", 50)).contains("changes a weight")
  expect broken_by(state => state.weights.put("ann", 50), "root", admin_role) == ""
}

test "a job stays as its owner submitted it" {
  expect broken_by(state => add_job(edit state, "c", need(1, 1, 1))) == ""
  expect broken_by(state => add_job(edit state, "c", need(1, 1, 1)), "bo").contains("its owner")
  expect broken_by(state => state.jobs.remove("b")).contains("its owner")
  expect broken_by(state => _ = state.jobs.update("b", job => { job.command = "rm" }))
    .contains("its owner")
}

test "a job keeps its machines, cores and memory" {
  changed = each(need(1, 2, 60), need(2, 3, 60), Need { ..need(2, 2, 60), share: share(2, 2) })
  expect broken_by(state => _ = state.jobs.update("b", job => { job.need = changed }))
    .contains("submitted it")
}

fn set_limit(edit state: State, id: Str, seconds: Seconds) {
  _ = state.jobs.update(id, job => { job.need.limit_seconds = seconds })
}

test "only its owner or an administrator changes a job's limit" {
  (user, role) = each(("ann", 0), ("root", admin_role), ("bo", 0), ("machine:m1", 0), ("", 0))
  broken = broken_by(state => set_limit(edit state, "b", 90), user, role)
  expect if user is "ann" | "root" { broken == "" } else { broken.contains("a job's limit") }
}

test "a job's limit is final once it should stop" {
  var before = sample()
  _ = before.jobs.update("b", job => { job.outcome = :canceled })
  id = each("a", "b")
  expect broken_by(state => set_limit(edit state, id, 90), from: before, second: 60)
    .contains("once it should stop")
}

test "a new limit reaches every machine that has the job" {
  var before = sample()
  add_job(edit before, "c", need(2, 1, 60))
  start(edit before, "c", ["m1", "m2"])
  (limit, second) = (each(30, 90), each(30, 60, 90))
  broken = broken_by(state => {
    set_limit(edit state, "c", limit)
    _ = state.assignments.update(("m1", "c"), held => { held.stop_at = at(limit) })
    _ = state.assignments.update(("m2", "c"), held => { held.stop_at = at(second) })
  }, from: before)

  expect (broken == "") == (second == limit)
}

test "a machine is never assigned more than it has" {
  expect broken_by(state => start(edit state, "b", ["m1", "m2"])).contains("more than it has")
  expect broken_by(state => start(edit state, "b", ["m2", "m3"])).contains("more than it has")
  for memory_mb in [99, 100] {
    broken = broken_by(state => {
      add_job(edit state, "c", Need { ..need(1, 1, 60), share: share(1, memory_mb) })
      start(edit state, "c", ["m1"])
    })

    expect broken.contains("more than it has") == (memory_mb == 100)
  }
}

test "a job starts once, with all of its machines" {
  expect broken_by(state => start(edit state, "b", ["m2", "m2"])).contains("all of its machines")
  expect broken_by(state => start(edit state, "a", ["m1"], second: 5)).contains("starts once")
}

test "a job is given what it asked for as it starts, and no more later" {
  for (key, cores, second) in [(("m2", "a"), 3, 60), (("m2", "b"), 2, 60), (("m1", "a"), 3, 61)] {
    assignment = Assignment { share: share(cores, 1), stop_at: at(second) }
    expect broken_by(state => state.assignments.put(key, assignment)).contains("no more later")
  }
}

test "a job holds nothing once it has ended" {
  expect broken_by(state => _ = state.jobs.update("a", job => { job.ended_at = at(5) }))
    .contains("holds nothing")
}

test "only its owner cancels a job" {
  for user in ["ann", "bo"] {
    broken =
      broken_by(state => _ = state.jobs.update("b", job => { job.outcome = :canceled }), user)
    expect broken.contains("cancels") == (user == "bo")
  }
}

test "a draining machine gets no new work" {
  var before = sample()
  _ = before.machines.update("m2", machine => { machine.is_draining = true })
  add_job(edit before, "c", need(1, 1, 60))
  expect broken_by(state => start(edit state, "c", ["m2"]), from: before).contains("draining")
}

test "a job's outcome is final" {
  var before = sample()
  _ = before.jobs.update("a", job => { job.outcome = :failed })
  broken = broken_by(state => {
    _ = state.jobs.update("a", job => { job.outcome = :succeeded })
  }, from: before)

  expect broken.contains("final")
}

test "a share is freed only by its own agent" {
  for caller in ["machine:m1", "machine:m2", "m1", "ann"] {
    broken = broken_by(state => state.assignments.remove(("m1", "a")), caller)
    expect broken.contains("its own agent") == (caller != "machine:m1")
  }
}

test "only a job's own agents say how it went" {
  outcome = each(Outcome.succeeded, :failed, :timed_out)
  for caller in ["machine:m1", "machine:m2", "ann"] {
    broken =
      broken_by(state => _ = state.jobs.update("a", job => { job.outcome = outcome }), caller)
    expect broken.contains("how it went") == (caller != "machine:m1")
  }
}

test "a job's share is planned for its full limit" {
  for seconds in [59, 60, 61] {
    broken = broken_by(state => {
      add_job(edit state, "c", need(1, 1, seconds))
      start(edit state, "c", ["m2"])
    })

    expect broken.contains("what it asked for") == (seconds != 60)
  }
}

test "a job keeps its full time until it has an outcome" {
  for outcome in [none, some(Outcome.canceled)] {
    broken = broken_by(state => {
      _ = state.jobs.update("a", job => { job.outcome = outcome })
      _ = state.assignments.update(("m1", "a"), held => { held.stop_at = at(59) })
    })

    expect if outcome is none { broken.contains("its full time") } else { broken == "" }
  }
}

// Job "a" is on m1 alone, and "b" is on no machine.
test "a job is given up on only if it loses a machine" {
  (id, removed) = (each("a", "b"), each("none", "m1", "m2"))
  broken = broken_by(state => {
    _ = state.jobs.update(id, job => { job.outcome = :machine_removed })
    state.assignments.remove((removed, "a"))
    state.machines.remove(removed)
  }, "root", admin_role)

  expect if id == "a" and removed == "m1" { broken == "" } else { broken.contains("given up on") }
}

test "a user's jobs take no more than their share of the store" {
  count = each(497, 498)
  broken = broken_by(state => {
    for i in 0..count { add_job(edit state, "c{i}", need(1_000, 1, 60)) }
  })

  expect if count == 497 { broken == "" } else { broken.contains("share of the store") }
}

test "a down machine gets no new work" {
  broken = broken_by(state => {
    _ = state.machines.update("m2", machine => { machine.is_down = true })
    add_job(edit state, "c", need(1, 1, 60))
    start(edit state, "c", ["m2"])
  })

  expect broken.contains("down machine gets no")
}

test "a down machine is unresponsive, and stays down until it isn't" {
  (was_down, is_down, is_responsive) = (each(false, true), each(false, true), each(false, true))
  var before = sample()
  _ = before.machines.update("m2", machine => { machine.is_down = was_down })
  broken = broken_by(state => {
    _ = state.machines.update("m2", machine => {
      machine.is_down = is_down
      if is_responsive { machine.responsive_until = at(120) }
    })
  }, "root", admin_role, from: before)

  is_wrong = (was_down, is_down, is_responsive) is (_, true, true) | (true, false, false)
  expect broken.contains("stays down") == is_wrong
}

test "a place stays fixed for as long as its job waits" {
  (place, is_canceled) = (each(none, some(1), some(2)), each(false, true))
  var before = sample()
  before.fixed_places.put("b", 1)
  broken = broken_by(state => {
    if is_canceled {
      _ = state.jobs.update("b", job => { job.outcome = :canceled })
    }

    if place is some(number) {
      state.fixed_places.put("b", number)
    } else {
      state.fixed_places.remove("b")
    }
  }, from: before)

  is_wrong = (place, is_canceled) is (some(2), _) | (none, false)
  expect broken.contains("stays fixed") == is_wrong
}
