import ./resources { Need }
import ./samples { at, four_cores, need }

// The start of each job in seconds, or -1 if it has none.
fn seconds_of(starts: [Moment?]) -> List<Int> { starts.map(start => start?.seconds() else -1) }

// Forecasts one user's jobs.
fn starts_of(
  nodes: [Node],
  needs: [Need],
  now: Moment,
  effort: Int = usual_effort,
) -> List<Moment?> {
  var jobs = List<Waiting>(), backlog = 0
  for index, each in needs {
    id = index.zero_pad(6)
    jobs.push(Waiting { id, owner: "ann", need: each, backlog, weight: 10, fixed_place: none })
    backlog += each.share.cores * each.machines
  }

  expected_starts(nodes, jobs, [], now, effort)
}

const five_jobs = [need(2, 4, 60), need(1, 4, 200), need(1, 4, 50), need(1, 4, 50), need(1, 4, 50)]

test "a forecast sees the gaps that open later" {
  starts = starts_of([four_cores([]), four_cores([(4, 100)])], five_jobs, at(0))
  expect seconds_of(starts) == [100, 160, 0, 50, 160]
}

test "a forecast that has used up its effort goes on in strict order" {
  starts = starts_of([four_cores([]), four_cores([(4, 100)])], five_jobs, at(0), effort: 0)
  expect seconds_of(starts) == [100, 160, 160, 210, 260]
}

test "an overdue job is expected to stop at once" {
  expect seconds_of(starts_of([four_cores([(4, -5)])], [need(1, 4, 9)], at(0))) == [0]
}

test "a job has no start if it's too large, or waits on an unresponsive machine" {
  expect seconds_of(starts_of([four_cores([])], five_jobs[..2], at(0))) == [-1, 0]
  nodes = [four_cores([]), four_cores([], is_responsive: false)]
  expect seconds_of(starts_of(nodes, five_jobs[..2], at(0))) == [-1, -1]
}

type Few = Int where 1 <= it <= 4
type Effort = Int where 0 <= it <= 500

test "every job gets a start, and the first blocked job gets the one that it was promised" (
  busy: [(Few, Few); 4],
  asked: List<(Few, Few, Few)>,
  effort: Effort,
) {
  nodes = busy.map(((cores, until)) => four_cores([(cores, until)]))
  needs = asked.map(((machines, cores, seconds)) => need(machines, cores, seconds))
  starts = starts_of(nodes, needs, at(0), effort)
  var round = Round(nodes, at(0))
  for index, each in needs {
    expect starts[index] is not none
    if round.decide(each) is :first_blocked(made) { expect starts[index] == made.start }
  }
}

// Ann's running job makes her backlog the larger, but only until it ends.
test "a forecast reorders the line as jobs end, until it has used up its effort" {
  jobs = [("3", "cy", 0), ("4", "bo", 0), ("5", "bo", 4), ("2", "ann", 8)].map(
    ((id, owner, backlog)) => {
      Waiting { id, owner, need: need(1, 4, 100), backlog, weight: 10, fixed_place: none }
    }
  )

  held: List<Held> = [Held { job: "1", owner: "ann", cores: 8, until: at(50) }]
  nodes = [four_cores([(4, 100)])]
  expect seconds_of(expected_starts(nodes, jobs, held, at(0))) == [100, 300, 400, 200]
  expect seconds_of(expected_starts(nodes, jobs, held, at(0), effort: 0)) == [100, 200, 300, 400]
}
