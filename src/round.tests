import ./samples { at, four_cores, need }

fn decide_all(take nodes: List<Node>, line: [Need]) -> List<Decision> {
  var round = Round(nodes, at(0))
  line.map(each => round.decide(each))
}

fn promised(wanted: Need, second: Int) -> Decision {
  :first_blocked(Reservation { need: wanted, start: at(second), pool: :responsive })
}

test "jobs start in order, on the fullest machines that have room" {
  nodes = [four_cores([]), four_cores([(2, 10)]), four_cores([(3, 10)])]
  expect decide_all(nodes, [need(1, 2, 60), need(2, 1, 60)]) == [:start([1]), :start([2, 0])]
}

test "a job that's short of one machine takes none of them" {
  var round = Round([four_cores([]), four_cores([(1, 10)])], at(0))
  expect round.decide(need(2, 4, 60)) == promised(need(2, 4, 60), 10)
  expect round.nodes == [four_cores([]), four_cores([(1, 10)])]
}

test "a job that the machines could never hold doesn't block the line" {
  expect decide_all([four_cores([])], [need(2, 1, 60), need(1, 4, 60)])
    == [:too_few_machines, :start([0])]
}

test "nothing starts on a machine that isn't answering" {
  expect decide_all([four_cores([], is_responsive: false)], [need(1, 1, 60)]) is [:first_blocked(_)]
}
