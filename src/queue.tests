import random
import ./play { Play }
import ./resources { Need }
import ./samples { at, job_of, need, with_machines }

// Returns the new job's id, or the code that it's refused with.
pub fn try_submit(edit state: State, owner: Str, wanted: Need, now: Moment = at(0)) -> Text {
  id = state.jobs.size().zero_pad(4)
  submit(edit state, id, job_of(owner, wanted, now), now) catch e { return e.client_code() }
  id
}

test "quotas count each machine of each job that hasn't ended" {
  var state = with_machines(1_000)
  for owner in ["a", "b", "c", "d", "e"] {
    for _ in 0..2 { _ = try_submit(edit state, owner, need(1_000, 1, 60)) }
    expect try_submit(edit state, owner, need(1, 1, 60)) == "over_quota"
  }

  expect state.jobs.size() == 10 and try_submit(edit state, "f", need(1, 1, 60)) == "queue_full"
  cancel(edit state, "0000", at(0))
  expect try_submit(edit state, "a", need(1_000, 1, 60)) == "0010"
}

test "a stream of small jobs can't keep a large one waiting" {
  var play = Play { state: with_machines(3) }
  for which in 0..3 { play.apply(:polled(which)) }
  for seconds in [10, 20, 30] { _ = try_submit(edit play.state, "ann", need(1, 3, seconds)) }
  large = try_submit(edit play.state, "bo", need(3, 4, 5))
  for second in 0..40 {
    play.report_due_parts()
    _ = try_submit(edit play.state, "ann", need(1, 1, 7), at(second))
    play.apply(:second_passed)
  }

  expect play.state.jobs.get(large)?.run?.started_at == at(30)
  passed_it = play.state.jobs.all()
    .after(large)
    .values()
    .count(job => { job.run is some(run) and run.started_at < at(30) })

  // The three free cores each fit four, m0's other cores two each, and m1's other cores one each.
  expect passed_it == 3 * 4 + 3 * 2 + 3
}

test "a job whose id would jump the line isn't saved" {
  var state = with_machines(1)
  _ = try_submit(edit state, "ann", need(1, 1, 60))
  job = state.jobs.get("0000") else panic("it was just submitted")
  expect submit(edit state, "0", job, at(0)) fails error.Error { status: 500, .. }
}

test "submitting and canceling jobs doesn't fill the store" {
  var state = with_machines(1)
  largest = job_of("ann", need(1, 1, 60), command: "x".repeat(4_096))
  for i in 0..15_000 {
    submit(edit state, i.zero_pad(5), largest, at(0))
    cancel(edit state, i.zero_pad(5), at(0))
  }

  expect state.jobs.all().values().sum(job => job.command.size) <= 50_000_000
}

test "a user can always submit more, and loses only their own jobs that ended longest ago" {
  set_time_limit(120s)

  var rng = random.new(each(1, 2)), state = with_machines(1_000)
  for id, owner in ["bo", "ann", "ann"] {
    submit(edit state, "0{id}", job_of(owner, need(1, 1, 60), command: "x"), at(0))
  }

  cancel(edit state, "00", at(0))
  ids = List.filled_by(800, i => "1{i.zero_pad(3)}")
  for second, id in ids {
    command = "x".repeat(1 + rng.below(4_096))
    job = job_of("ann", need(1_000 - rng.below(500), 1, 60), command: command)
    submit(edit state, id, job, at(second))
    expect state.bytes_of("ann") <= 50_000_000
    cancel(edit state, id, at(second))
    if second == 500 { cancel(edit state, "01", at(second)) }  // It's old, but ends late.
  }

  kept = state.jobs.all().keys()
  expect kept[..3] == ["00", "01", "02"] and kept[3..] == ids.last_items(kept.size - 3)
  expect state.bytes_of("ann") > 49_890_000
}
