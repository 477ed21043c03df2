import random
import tasks
import ./cluster { set_draining }
import ./play { Play, Which }
import ./resources { Need }
import ./samples { at, job_of, need, share, with_machines }

// Returns the new job's id, or the code that it's refused with.
fn try_submit(edit state: State, owner: Str, wanted: Need, now: Moment = at(0)) -> Text {
  id = state.jobs.size().zero_pad(4)
  submit(edit state, id, job_of(owner, wanted, now), now) catch e { return e.client_code() }
  id
}

test "quotas count each machine of each job that hasn't ended" {
  var state = with_machines(1_000)
  for owner in ["a", "b", "c", "d", "e"] {
    for _ in 0..2 { _ = try_submit(edit state, owner, need(1_000, 1, 60)) }
    expect try_submit(edit state, owner, need(1, 1, 60)) == "over_quota"
  }

  expect state.jobs.size() == 10 and try_submit(edit state, "f", need(1, 1, 60)) == "queue_full"
  cancel(edit state, "0000", at(0))
  expect try_submit(edit state, "a", need(1_000, 1, 60)) == "0010"
}

test "a stream of small jobs can't keep a large one waiting" {
  var play = Play { state: with_machines(3) }
  for which in 0..3 { play.apply(:polled(which)) }
  for seconds in [10, 20, 30] { _ = try_submit(edit play.state, "ann", need(1, 3, seconds)) }
  large = try_submit(edit play.state, "bo", need(3, 4, 5))
  for second in 0..40 {
    play.report_due_parts()
    _ = try_submit(edit play.state, "ann", need(1, 1, 7), at(second))
    play.apply(:second_passed)
  }

  expect play.state.jobs.get(large)?.run?.started_at == at(30)
  passed_it = play.state.jobs.all()
    .after(large)
    .values()
    .count(job => { job.run is some(run) and run.started_at < at(30) })

  // The three free cores each fit four, m0's other cores two each, and m1's other cores one each.
  expect passed_it == 3 * 4 + 3 * 2 + 3
}

test "a job whose id would jump the line isn't saved" {
  var state = with_machines(1)
  _ = try_submit(edit state, "ann", need(1, 1, 60))
  job = state.jobs.get("0000") else panic("it was just submitted")
  expect submit(edit state, "0", job, at(0)) fails error.Error { status: 500, .. }
}

type Pause = Int where 1 <= it <= 130
type AgentEvent = polled | given_job(Pause) | reported(Which) | waited(Pause) | server_down(Pause)

// What the server has seen of m0's agent, in seconds.
data Seen {
  now: Int = 0,
  up_since: Int = 0,
  polled: Int = 0,
  heard: Int = 0,
  went_quiet: Int = 0,
  is_down: Bool = false,
}

const short_wait = 60s

// How long the server has been up and waiting, either since `last` or for a job that's due.
fn Seen.wait_since(self, last: Int, state: State) -> Int {
  due = state.assignments.all().values().map(held => held.stop_at.seconds()).min() else last
  @now - max(min(last, due), @up_since)
}

// Lets a second pass, and does what the timers would.
fn Seen.tick(edit self, edit state: State) {
  @now += 1
  if not is_responsive(state, "m0") and @now - max(@went_quiet, @up_since) >= 60 { @is_down = true }
  mark_down(edit state, at(@now), clock: at(@now))
  expect state.machines.get("m0")?.is_down == @is_down

  until = state.machines.get("m0")?.responsive_until else return
  if until <= at(@now) {
    expect @wait_since(@polled, state) >= 90
    mark_unresponsive(edit state, "m0", at(@now), short_wait)
    @went_quiet = @now
  } else {
    expect @wait_since(@heard, state) < 120
  }
}

test "a machine turns unresponsive just when it has kept the server waiting for 90 to 120 seconds" (
  first_limit: Pause,
  events: List<AgentEvent>,
) {
  var state = with_machines(1), seen = Seen {}
  for event in [AgentEvent.polled, :given_job(first_limit)] + events + [AgentEvent.waited(130)] {
    now = at(seen.now)
    match event {
      :polled => {
        note_poll(edit state, "m0", now)
        seen = Seen { ..seen, polled: seen.now, heard: seen.now }
        expect is_responsive(state, "m0")
          or state.assignments.all().values().any(it => it.stop_at < now)
      }
      :given_job(seconds) => _ = try_submit(edit state, "ann", need(1, 1, seconds), now)
      :reported(which) => if state.assignments.all().to_list().get(which) is some((key, held)) {
        report(edit state, "m0", key.1, 0, now)
        if held.stop_at < now { seen.heard = seen.now }
      }
      :waited(seconds) => for _ in 0..seconds { seen.tick(edit state) }
      :server_down(seconds) => {
        seen.now += seconds
        seen.up_since = seen.now
        note_restart(edit state, at(seen.now), short_wait)
      }
    }

    // It goes down only as time passes, and comes back only by being responsive.
    if is_responsive(state, "m0") { seen.is_down = false }
    expect state.machines.get("m0")?.is_down == seen.is_down
  }
}

// 1,000 machines run job "0000", and job "0001" waits for them all. These jobs wait behind it.
fn behind_widest_jobs(line: [Need]) -> State {
  var state = with_machines(1_000)
  for name in state.machines.all().keys() {
    _ = state.machines.update(name, machine => { machine.responsive_until = at(120) })
  }

  for cores in [1, 4] { _ = try_submit(edit state, "ann", need(1_000, cores, 60)) }
  for index, wanted in line {
    state.jobs.insert((2 + index).zero_pad(4), job_of("bo", wanted))
  }

  state
}

// Returns how many shares are left after the reports, or fails if they take more CPU time.
fn shares_after_reports(line: [Need], reports: Int, cpu: Duration) -> Int {
  tasks.isolated(limits: tasks.Limits { cpu: :total(cpu) }, () => {
    var state = behind_widest_jobs(line)
    for i in 0..reports { report(edit state, "m{i}", "0000", 0, at(1)) }
    state.assignments.size()
  })
}

test "a wide job's agents can report it quickly, however long the line is" {
  set_time_limit(120s)

  line = List.filled_by(8_000, i => need(1, 1 + i % 4, 1_000 + i))
  expect shares_after_reports(line, 100, cpu: 12s) == 900
}

// A network fault or a rolling upgrade sends one of these for every machine.
test "no event that each machine can send at once is slow, on a long line of mixed sizes" {
  set_time_limit(120s)

  var rng = random.new(each(1, 2, 3)), line = List<Need>()
  for _ in 0..8_000 {
    wanted = share(1 + rng.below(4), 1 + rng.below(100))
    line.push(Need {
      machines: 1 + rng.below(3),
      share: wanted,
      limit_seconds: 61 + rng.below(9_000),
    })
  }

  left = tasks.isolated(limits: tasks.Limits { cpu: :total(12s) }, () => {
    var state = behind_widest_jobs(line)
    for name in state.machines.all().limit(25).keys() {
      mark_unresponsive(edit state, name, at(1), 900s)
      note_poll(edit state, name, at(1))
      report(edit state, name, "0000", 0, at(1))
      set_draining(edit state, name, false, at(1))
    }

    state.assignments.size()
  })

  expect left == 975
}

test "all of the machines can go down at once quickly, however long the line is" {
  set_time_limit(120s)

  line = List.filled_by(8_000, i => need(1, 1 + i % 4, 1_000 + i))
  down = tasks.isolated(limits: tasks.Limits { cpu: :total(12s) }, () => {
    var state = behind_widest_jobs(line)

    // This is how an older build saved an unresponsive machine, with no wait.
    for name in state.machines.all().keys() {
      _ = state.machines.update(name, machine => { machine.responsive_until = none })
    }

    note_restart(edit state, at(10), 5s)
    mark_down(edit state, at(14), clock: at(14))
    early = state.machines.all().values().count(it => it.is_down)
    mark_down(edit state, at(15), clock: at(15))
    (early, state.machines.all().values().count(it => it.is_down))
  })

  expect down == (0, 1_000)
}

test "submitting and canceling jobs doesn't fill the store" {
  var state = with_machines(1)
  largest = job_of("ann", need(1, 1, 60), command: "x".repeat(4_096))
  for i in 0..15_000 {
    submit(edit state, i.zero_pad(5), largest, at(0))
    cancel(edit state, i.zero_pad(5), at(0))
  }

  expect state.jobs.all().values().sum(job => job.command.size) <= 50_000_000
}

test "a user can always submit more, and loses only their own jobs that ended longest ago" {
  set_time_limit(120s)

  var rng = random.new(each(1, 2)), state = with_machines(1_000)
  for id, owner in ["bo", "ann", "ann"] {
    submit(edit state, "0{id}", job_of(owner, need(1, 1, 60), command: "x"), at(0))
  }

  cancel(edit state, "00", at(0))
  ids = List.filled_by(800, i => "1{i.zero_pad(3)}")
  for second, id in ids {
    command = "x".repeat(1 + rng.below(4_096))
    job = job_of("ann", need(1_000 - rng.below(500), 1, 60), command: command)
    submit(edit state, id, job, at(second))
    expect state.bytes_of("ann") <= 50_000_000
    cancel(edit state, id, at(second))
    if second == 500 { cancel(edit state, "01", at(second)) }  // It's old, but ends late.
  }

  kept = state.jobs.all().keys()
  expect kept[..3] == ["00", "01", "02"] and kept[3..] == ids.last_items(kept.size - 3)
  expect state.bytes_of("ann") > 49_890_000
}
