import ./resources { Need }
import ./samples { at, need, share }

// Machines m0, m1 and so on, with 4 cores each. Their agents haven't polled yet.
fn cluster(size: Int) -> State {
  var state = State {}
  for i in 0..size {
    state.machines.insert("m{i}", Machine { capacity: share(4, 100), key_hash: "{i}" })
  }

  state
}

// Returns the new job's id, or the code that it's refused with.
fn try_submit(edit state: State, owner: Str, wanted: Need, now: Moment = at(0)) -> Text {
  id = state.jobs.size().zero_pad(4)
  job = Job { owner, owner_name: owner, command: "make", need: wanted, submitted_at: now }
  submit(edit state, id, job, now) catch e { return e.client_code() }
  id
}

test "quotas count each machine of each job that hasn't ended" {
  var state = cluster(1_000)
  for owner in ["a", "b", "c", "d", "e"] {
    for _ in 0..2 { _ = try_submit(edit state, owner, need(1_000, 1, 60)) }
    expect try_submit(edit state, owner, need(1, 1, 60)) == "over_quota"
  }

  expect state.jobs.size() == 10 and try_submit(edit state, "f", need(1, 1, 60)) == "queue_full"
  cancel(edit state, "0000", at(0))
  expect try_submit(edit state, "a", need(1_000, 1, 60)) == "0010"
}

test "a cluster has at most 1,000 machines" {
  var state = cluster(999)
  machine = Machine { capacity: share(1, 1), key_hash: "new" }
  add_machine(edit state, "last", machine, at(0))
  expect add_machine(edit state, "extra", machine, at(0)) fails error.Error { status: 409, .. }
}
