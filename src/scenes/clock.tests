// Setting the server's clock back.
import server/scenarios { day, kill, move_clock, power_loss, send_sigterm, start, wait }
import ../main { with_down_after, with_server }
import ./helpers {
  add_machine, assigned, cancel, condition_of, log_in, new_agent, pass, poll, register, report,
  submit,
}
import ./test_cluster { TestCluster }

with scenarios

type Restart = no_restart | after_sigterm | after_kill | after_power_loss

// The ways in which a machine can keep the server waiting. In the last two, its agent goes on
// polling.
type Trouble = never_polled | died | ignores_cancel | ignores_limit

test "the line keeps its order when the clock is set back, even across a restart" {
  (restart, step) = (each(Restart.all), each(10s, day * 400))
  with_server(() => {
    var root = log_in("root")
    m1 = add_machine(root, "m1")
    var ids: List<Text> = [submit(root, 1, 4, 60)]
    for _ in 0..2 {
      ids.push(submit(root, 1, 4, 60))
      match restart {
        :no_restart => {}
        :after_sigterm => send_sigterm()
        :after_kill => kill()
        :after_power_loss => power_loss()
      }

      move_clock(-step)
      if restart is not :no_restart { start([]) }
      root = log_in("root")  // A session that began far in the future is no longer accepted.
      ids.push(submit(root, 1, 4, 60))
    }

    for place, id in ids[1..] {
      expect root.get("/jobs/{id}").int_at("outlook.place_in_line") == place + 1
    }

    for id in ids {
      expect assigned(m1) == [id]
      report(m1, id)
    }
  })
}

test "after the clock is set back, a dead machine gets no new job, and goes down" {
  with_server(() => {
    var it = TestCluster(machines: 2)
    move_clock(-1h)
    pass(150s, polling: [it.agents[1]])
    expect condition_of(it.root, "m1") == :unresponsive
      and condition_of(it.root, "m2") == :responsive
    it.add("A1", 4, 60)
    expect it.running_on(1) == "A1"

    report(it.agents[1], it.id("A1"))
    pass(910s, polling: [it.agents[1]])
    expect condition_of(it.root, "m1") == :down and condition_of(it.root, "m2") == :responsive
  })
}

test "however a machine fails, setting the clock back only begins its waits again" {
  set_time_limit(5m)

  (trouble, step) = (each(Trouble.all), each(45s, 200s, 1h))
  (delay, is_restarted) = (each(0s, 60s, 140s), each(false, true))
  with_down_after(60, () => {
    root = log_in("root")
    m1 = new_agent(root, "m1")
    if trouble is not :never_polled { _ = poll(m1) }
    job = submit(root, 1, 1, 86_400)
    if trouble is :ignores_cancel { _ = cancel(root, job) }
    is_polling = trouble is :ignores_cancel | :ignores_limit
    stop_at = if is_polling { poll(m1).json_at("assignments.0.stop_at") } else { "" }
    wait(delay)

    if is_restarted { send_sigterm() }
    move_clock(-step)
    if is_restarted { start([]) }
    if trouble is :ignores_limit {
      _ = poll(m1)
      _ = submit(root, 1, 1, 1)

      // Its limit follows the clock, and the wait for its report begins only then.
      while poll(m1).text_at("assignments.1.action") == "run" { wait(1s) }
    }

    // It stays down, even as the clock passes the old times again.
    for seconds in 10..=450 by 10 {
      wait(10s)
      if is_polling { expect poll(m1).json_at("assignments.0.stop_at") == stop_at }
      condition = condition_of(root, "m1")
      (is_responsive, is_down) = (condition == :responsive, condition == :down)
      if trouble is not :never_polled and delay + 1s * seconds < 90s { expect is_responsive }
      if delay + 1s * seconds < if trouble is :never_polled { 60s } else { 150s } {
        expect not is_down
      }

      if seconds >= 120 + 30 { expect not is_responsive }
      if seconds >= (if trouble is :never_polled { 0 } else { 120 }) + 60 + 30 { expect is_down }
    }
  })
}

test "a small step back of the clock cuts no machine's wait short" {
  with_down_after(30, () => {
    root = log_in("root")
    _ = register(root, "m1")
    move_clock(-55s)
    wait(20s)
    _ = register(root, "m2")
    wait(25s)
    expect condition_of(root, "m1") == :down and condition_of(root, "m2") == :unresponsive
    wait(15s)
    expect condition_of(root, "m2") == :down
  })
}
