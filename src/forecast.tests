import ./samples { at, four_cores, need }

// The start of each job in seconds, or -1 if it has none.
fn seconds_of(starts: [Moment?]) -> List<Int> { starts.map(start => start?.seconds() else -1) }

const line = [need(2, 4, 60), need(1, 4, 200), need(1, 4, 50), need(1, 4, 50), need(1, 4, 50)]

test "a forecast sees the gaps that open later" {
  starts = expected_starts([four_cores([]), four_cores([(4, 100)])], line, at(0))
  expect seconds_of(starts) == [100, 160, 0, 50, 160]
}

test "a forecast that has used up its effort goes on in strict order" {
  starts = expected_starts([four_cores([]), four_cores([(4, 100)])], line, at(0), effort: 0)
  expect seconds_of(starts) == [100, 160, 160, 210, 260]
}

test "an overdue job is expected to stop at once" {
  expect seconds_of(expected_starts([four_cores([(4, -5)])], [need(1, 4, 9)], at(0))) == [0]
}

test "a job has no start if it's too large, or waits on a machine that isn't answering" {
  expect seconds_of(expected_starts([four_cores([])], line[..2], at(0))) == [-1, 0]
  nodes = [four_cores([]), four_cores([], is_responsive: false)]
  expect seconds_of(expected_starts(nodes, line[..2], at(0))) == [-1, -1]
}

type Few = Int where 1 <= it <= 4
type Effort = Int where 0 <= it <= 500

test "every job gets a start, and the first blocked job gets the one that it was promised" (
  busy: [(Few, Few); 4],
  asked: List<(Few, Few, Few)>,
  effort: Effort,
) {
  nodes = busy.map(((cores, until)) => four_cores([(cores, until)]))
  needs = asked.map(((machines, cores, seconds)) => need(machines, cores, seconds))
  starts = expected_starts(nodes, needs, at(0), effort)
  var round = Round(nodes, at(0))
  for index, each in needs {
    expect starts[index] is not none
    if round.decide(each) is :first_blocked(made) { expect starts[index] == made.start }
  }
}
