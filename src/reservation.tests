import ./samples { at, four_cores, need }

test "a job is promised the time when the last of its machines has room" {
  nodes = [four_cores([(4, 30)]), four_cores([(2, 10), (1, 50)]), four_cores([(4, 20)])]
  expect reserve(nodes, need(1, 3, 60), at(0))?.start == at(10)
  expect reserve(nodes, need(2, 3, 60), at(0))?.start == at(20)
  expect reserve(nodes, need(2, 4, 60), at(0))?.start == at(30)
  expect reserve(nodes, need(3, 4, 60), at(0))?.start == at(50)
}

test "a job that wouldn't fit on idle machines is promised nothing" {
  expect reserve([], need(1, 1, 60), at(0)) is none
  expect reserve([four_cores([])], need(1, 5, 60), at(0)) is none
  expect reserve([four_cores([])], need(2, 1, 60), at(0)) is none
}

test "an unresponsive machine is relied on only if the job can't do without it" {
  nodes = [four_cores([], is_responsive: false), four_cores([(4, 30)])]
  (one, two) = (need(1, 4, 60), need(2, 4, 60))
  expect reserve(nodes, one, at(0))
    == Reservation { need: one, start: at(30), unresponsive: 0, soonest: at(0) }
  expect reserve(nodes, two, at(0))?.unresponsive == 1
}

test "a job relies on no more unresponsive machines than it has to" {
  dead = four_cores([], is_responsive: false)
  expect reserve([dead, dead, four_cores([(4, 30)])], need(2, 4, 60), at(0))
    == Reservation { need: need(2, 4, 60), start: at(30), unresponsive: 1, soonest: at(0) }
}
