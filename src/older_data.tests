import error
import ./outlook { outlooks }
import ./liveness
import ./queue
import ./samples { at, job_of, need, share }
import ./state { Assignment, Machine, Part, Run }

// What an older build saved, with one machine of 4 cores. Each job is its id, its machines and its
// limit, and takes 2 cores. The id ends with its owner. The first two jobs are running.
fn older_data(jobs: [(Text, Int, Int)]) -> State {
  var state = State {}
  state.machines.insert("m1", Machine {
    capacity: share(4, 100),
    key_hash: "m1",
    responsive_until: at(120),
  })

  for index, (id, machines, seconds) in jobs {
    wanted = need(machines, 2, seconds)
    var job = job_of(id[1..], wanted)
    if index < 2 {
      job.run = Run { started_at: at(0), parts: [Part { machine: "m1" }] }
      state.assignments.insert(("m1", id), Assignment { share: wanted.share, stop_at: at(seconds) })
    }

    state.jobs.insert(id, job)
  }

  state
}

// The ids in line, with a star for each fixed place.
fn shown_line(state: State) -> List<Text> {
  rows = outlooks(state, state.jobs.all().keys(), at(0)).entry_list()
  rows
    .sorted_by(row => row.value.place_in_line)
    .map(row => if row.value.is_place_fixed { "{row.key}*" } else { row.key })
}

type Opening = nothing_saved | restart_saved | poll_saved

fn open_older(jobs: [(Text, Int, Int)], how: Opening) -> State {
  var state = older_data(jobs)
  match how {
    :nothing_saved => {}
    :restart_saved => liveness.note_restart(edit state, at(0), 900s)
    :poll_saved => liveness.note_poll(edit state, "m1", at(0))
  }

  expect state.is_line_upgraded == (how is not :nothing_saved)
  state
}

test "in older data, the first blocked job and those ahead of it keep their places" {
  jobs: List<(Text, Int, Int)> = [
    ("1a", 1, 60),
    ("2a", 1, 60),
    ("3a", 2, 60),
    ("4a", 1, 60),
    ("5b", 1, 60),
  ]
  expect shown_line(open_older(jobs, each(Opening.all))) == ["3a*", "4a*", "5b"]
  expect shown_line(open_older(jobs[..3], each(Opening.all))) == ["3a"]
}

test "in older data, the jobs behind the first blocked one take turns" {
  later: List<(Text, Int, Int)> = ["3a", "4a", "5a", "6b", "7b"].map(id => (id, 1, 3_600))
  running: List<(Text, Int, Int)> = [("1a", 1, 1_000), ("2a", 1, 2_000)]
  state = open_older(running + later, each(Opening.all))
  expect shown_line(state) == ["3a*", "6b", "7b", "4a", "5a"]
  found = outlooks(state, state.jobs.all().keys(), at(0)).values()
  expect found.map(it => it.backlog_cores) == [4, 0, 2, 6, 8]
  expect found.filter_map(it => it.expected_start) == [1_000, 2_000, 8_200, 4_600, 5_600].map(at)
}

test "in older data, a longer limit can't put back the job that was first blocked" {
  var state = older_data([("1a", 1, 60), ("2a", 1, 90), ("3a", 1, 60), ("4b", 1, 60)])

  // By backlog alone this would be first, and it has to wait for both jobs anyway.
  _ = state.jobs.update("4b", job => { job.need = need(1, 4, 60) })
  expect queue.set_limit(edit state, "1a", 61, at(0)) fails error.Error { status: 409, .. }
}
