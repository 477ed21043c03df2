import ./samples { at, share, with_machines }

test "a cluster has at most 1,000 machines" {
  var state = with_machines(999)
  machine = Machine { capacity: share(1, 1), key_hash: "new" }
  add_machine(edit state, "last", machine, at(0), 900s)
  expect add_machine(edit state, "extra", machine, at(0), 900s) fails error.Error {
    status: 409,
    ..,
  }
}
