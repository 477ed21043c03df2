// Events that every machine can send at once have to stay quick on a full line.
import random
import tasks
import ./cluster { set_draining }
import ./liveness { mark_down, mark_unresponsive, note_poll, note_restart }
import ./queue { report, try_submit }
import ./resources { Need }
import ./samples { at, job_of, need, share, with_machines }
import ./state { State }

// 1,000 machines run job "0000", and job "0001" waits for them all. These jobs wait behind it.
fn behind_widest_jobs(line: [Need]) -> State {
  var state = with_machines(1_000)
  for name in state.machines.all().keys() {
    _ = state.machines.update(name, machine => { machine.responsive_until = at(120) })
  }

  for cores in [1, 4] { _ = try_submit(edit state, "ann", need(1_000, cores, 60)) }
  for index, wanted in line {
    state.jobs.insert((2 + index).zero_pad(4), job_of("bo", wanted))
  }

  state
}

// Returns how many shares are left after the reports, or fails if they take more CPU time.
fn shares_after_reports(line: [Need], reports: Int, cpu: Duration) -> Int {
  tasks.isolated(limits: tasks.Limits { cpu: :total(cpu) }, () => {
    var state = behind_widest_jobs(line)
    for i in 0..reports { report(edit state, "m{i}", "0000", 0, at(1)) }
    state.assignments.size()
  })
}

test "a wide job's agents can report it quickly, however long the line is" {
  set_time_limit(120s)

  line = List.filled_by(8_000, i => need(1, 1 + i % 4, 1_000 + i))
  expect shares_after_reports(line, 100, cpu: 12s) == 900
}

// A network fault or a rolling upgrade sends one of these for every machine.
test "no event that each machine can send at once is slow, on a long line of mixed sizes" {
  set_time_limit(120s)

  var rng = random.new(each(1, 2, 3)), line = List<Need>()
  for _ in 0..8_000 {
    wanted = share(1 + rng.below(4), 1 + rng.below(100))
    line.push(Need {
      machines: 1 + rng.below(3),
      share: wanted,
      limit_seconds: 61 + rng.below(9_000),
    })
  }

  left = tasks.isolated(limits: tasks.Limits { cpu: :total(12s) }, () => {
    var state = behind_widest_jobs(line)
    for name in state.machines.all().limit(25).keys() {
      mark_unresponsive(edit state, name, at(1), 900s)
      note_poll(edit state, name, at(1))
      report(edit state, name, "0000", 0, at(1))
      set_draining(edit state, name, false, at(1))
    }

    state.assignments.size()
  })

  expect left == 975
}

test "all of the machines can go down at once quickly, however long the line is" {
  set_time_limit(120s)

  line = List.filled_by(8_000, i => need(1, 1 + i % 4, 1_000 + i))
  down = tasks.isolated(limits: tasks.Limits { cpu: :total(12s) }, () => {
    var state = behind_widest_jobs(line)

    // This is how an older build saved an unresponsive machine, with no wait.
    for name in state.machines.all().keys() {
      _ = state.machines.update(name, machine => { machine.responsive_until = none })
    }

    note_restart(edit state, at(10), 5s)
    mark_down(edit state, due_by: at(14), now: at(14))
    early = state.machines.all().values().count(it => it.is_down)
    mark_down(edit state, due_by: at(15), now: at(15))
    (early, state.machines.all().values().count(it => it.is_down))
  })

  expect down == (0, 1_000)
}
