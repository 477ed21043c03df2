import ./samples { at, share }

// It has 8 cores and 800 MB, of which 1 core and 100 MB are free.
fn busy_node() -> Node {
  var node = Node("m1", share(8, 800))
  node.hold(Hold { share: share(2, 100), until: at(20) })
  node.hold(Hold { share: share(1, 500), until: at(30) })
  node.hold(Hold { share: share(4, 100), until: at(10) })
  node
}

test "a share needs room in both cores and memory" {
  expect busy_node().has_room(share(1, 100))
  expect not busy_node().has_room(share(2, 100)) and not busy_node().has_room(share(1, 101))
}

test "room opens when enough holds have ended" {
  node = busy_node()
  expect node.room_from(share(1, 100), at(5)) == at(5)
  expect node.room_from(share(5, 200), at(5)) == at(10)
  expect node.room_from(share(6, 200), at(5)) == at(20)
  expect node.room_from(share(1, 301), at(5)) == at(30)
  expect node.room_from(share(9, 1), at(5)) is none
}

test "a hold that's overdue is expected to end at once, but still takes room" {
  expect busy_node().room_from(share(8, 800), at(99)) == at(99)
  expect not busy_node().has_room(share(8, 800))
}
