// The order of the line, and the weights and usage behind it.
import tasks
import server/scenarios { anonymous, power_loss, start }
import ../main { with_server }
import ./helpers {
  add_machine, add_machines, add_user, cancel, id_of, is_fixed, log_in, login_of, report,
  set_weight, submit, usage,
}
import ./test_cluster { TestCluster, ann_then_bo }

with scenarios

test "users take turns, and expected starts allow for the order changing" {
  with_server(() => {
    it = ann_then_bo()
    expect it.running_on(0) == "A1 A2" and it.line() == "A3* (4), B1 (0), B2 (2), A4 (6), A5 (8)"
    expect it.reasons("A3 B1 B2 A4 A5") == "first_in_line no_room no_room no_room no_room"
    expect not it.job("B1").text_at("outlook.explanation").contains("older")
    (a3, b1) = (it.start_of("A3"), it.start_of("B1"))
    expect a3 == it.stop_of("A1") and b1 == it.stop_of("A2")
    expect ["A4", "A5", "B2"].map(name => it.start_of(name))
      == [a3 + 3_600s, b1 + 3_600s, a3 + 7_200s]
  })
}

test "a newcomer goes just behind the first blocked job, and a restart changes nothing" {
  with_server(() => {
    var it = ann_then_bo()
    report(it.agents[0], it.id("A1"))
    expect it.running_on(0) == "A2 A3"
    report(it.agents[0], it.id("A2"))
    expect it.running_on(0) == "A3 B1" and it.line() == "A4* (2), B2 (2), A5 (4)"

    promised = it.start_of("A4")
    it.add("C1", 2)
    for _ in 0..2 {
      expect it.line() == "A4* (2), C1 (0), B2 (2), A5 (4)" and it.start_of("A4") == promised
      power_loss()
      start([])
    }
  })
}

test "gaps are filled in the order of the line" {
  with_server(() => {
    var it = TestCluster(machines: 2)
    it.add("A1", 4)
    it.add("A2", 4, machines: 2)
    it.add("B1", 4, 7_200)
    expect it.running_on(0) == "A1" and it.line() == "A2* (4), B1 (0)"
    expect it.reasons("B1") == "would_delay_first" and it.start_of("A2") == it.stop_of("A1")

    it.add("C1 C2 A3 B2 D1", 2, 600)
    expect it.running_on(1) == "C1 C2" and it.line() == "A2* (4), B1 (0), D1 (0), B2 (4), A3 (12)"
    expect it.start_of("A2") == it.stop_of("A1")

    report(it.agents[1], it.id("C1"))
    expect it.running_on(1) == "C2 D1" and it.line() == "A2* (4), B1 (0), B2 (4), A3 (12)"
    expect it.start_of("A2") == it.stop_of("A1")
  })
}

test "a backlog falls as each machine's share is freed" {
  with_server(() => {
    var it = TestCluster(machines: 2)
    it.add("A1", 3, machines: 2)
    it.add("C1", 4, machines: 2)
    it.add("A2 B1 B2", 4, 7_200)
    expect it.line() == "C1* (0), B1 (0), B2 (4), A2 (6)"

    report(it.agents[0], it.id("A1"))
    expect it.running_on(0) == "" and it.line() == "C1* (0), B1 (0), A2 (3), B2 (4)"
    expect usage(it.users[1]) == [("bo", 10, 0, 8)]
    expect usage(it.root) == [
      ("root", 10, 0, 0),
      ("ann", 10, 3, 4),
      ("bo", 10, 0, 8),
      ("cy", 10, 0, 8),
      ("di", 10, 0, 0),
    ]
  })
}

// ## Fixed places

test "the first blocked job's place is fixed, with those ahead of it, and stays so" {
  with_server(() => {
    root = log_in("root")
    _ = add_machines(root, 2)
    _ = (submit(root, 1, 4, 600), root.post("/machines/m2/drain", ""))
    wide = submit(root, 2, 4, 600)
    expect not is_fixed(root, wide)  // No job is blocked yet.

    (first, next, last) =
      (submit(root, 1, 4, 900), submit(root, 1, 4, 900), submit(root, 1, 4, 900))
    expect [wide, first, next].map(id => is_fixed(root, id)) == [true, true, false]

    _ = (cancel(root, first), root.post("/machines/m1/drain", ""))
    power_loss()
    start([])
    expect [wide, next, last].map(id => is_fixed(root, id)) == [true, true, false]
  })
}

test "a place stays fixed when a machine comes back and another job is first again" {
  with_server(() => {
    var it = TestCluster(machines: 2)
    it.add("A1", 4)
    _ = it.root.post("/machines/m2/drain", "")
    it.add("A2", 4, machines: 2)
    it.add("A3 B1", 4, 7_200)
    expect it.running_on(0) == "A1" and it.line() == "A2* (4), A3* (12), B1 (0)"
    expect it.reasons("A2 A3") == "too_few_machines first_in_line"

    _ = it.root.post("/machines/m2/resume", "")
    expect it.line() == "A2* (4), A3* (12), B1 (0)"
    expect it.reasons("A2 A3 B1") == "first_in_line would_delay_first would_delay_first"

    report(it.agents[0], it.id("A1"))
    expect it.running_on(1) == "A2" and it.line() == "A3* (8), B1 (0)"
  })
}

// ## Weights

test "a weight takes an administrator, a whole number from 1 to 100 and any account's id" {
  with_server(() => {
    root = log_in("root")
    (bo, m1) = (add_user(root, "bo"), add_machine(root, "m1"))
    id = id_of("bo")
    expect set_weight(bo, id, 50).status() == 403
    for stranger in [m1, anonymous()] {
      expect set_weight(stranger, id, 50).status() == 401 and stranger.get("/usage").status() == 401
    }

    for bad in ["0", "101", "1.5", "-1", "null", "true", `"5"`] {
      expect root.post("/users/{id}/weight", "\{\"weight\":{bad}}").status() == 400
    }

    expect root.post("/users/{id}/weight", `{}`).status() == 400
    for other in ["unknown", "machine:m1", "bo"] {
      expect set_weight(root, other, 50).status() == 404
    }

    expect usage(root) == [("root", 10, 0, 0), ("bo", 10, 0, 0)]

    expect set_weight(root, id_of("root"), 1).status() == 204
    expect set_weight(root, id, 100).status() == 204
    power_loss()
    start([])
    expect usage(root) == [("root", 1, 0, 0), ("bo", 100, 0, 0)]
  })
}

test "a weight reorders the waiting jobs at once, but not the first blocked one" {
  with_server(() => {
    it = ann_then_bo()
    _ = set_weight(it.root, id_of("ann"), 29)
    expect it.line() == "A3* (4), B1 (0), B2 (2), A4 (6), A5 (8)"

    _ = set_weight(it.root, id_of("ann"), 30)
    for _ in 0..2 {
      expect it.line() == "A3* (4), B1 (0), A4 (6), B2 (2), A5 (8)"
      power_loss()
      start([])
    }

    _ = (set_weight(it.root, id_of("ann"), 1), set_weight(it.root, id_of("bo"), 100))
    expect it.line() == "A3* (4), B1 (0), B2 (2), A4 (6), A5 (8)"
    expect it.start_of("A3") == it.stop_of("A1") and it.start_of("B2") == it.stop_of("A1") + 3_600s
  })
}

test "a new account with a removed one's name has neither its weight nor its usage" {
  name = each("bo", "bo@example.com")
  with_server(() => {
    root = log_in("root")
    (bo, _) = (add_user(root, name), add_machine(root, "m1"))
    (id, _) = (id_of(name), submit(bo, 1, 4, 600))
    expect set_weight(root, id, 50).status() == 204 and usage(bo) == [(name, 50, 4, 0)]
    expect root.delete("/users/{id}").status() == 204 and set_weight(root, id, 50).status() == 404
    expect usage(add_user(root, name)) == [(name, 10, 0, 0)]
  })
}

test "when a report, a submission and a new weight come at once, the first blocked job starts" {
  with_server(() => {
    it = ann_then_bo()
    ann = id_of("ann")
    (_, newcomer, _) = simulate(
      only: [],
      () => tasks.all(
        () => report(it.agents[0], it.id("A1")),
        () => submit(it.users[2], 1, 2, 3_600),
        () => set_weight(it.root, ann, 100),
      ),
    )
    expect it.running_on(0) == "A2 A3" and is_fixed(it.root, it.id("B1"))
    for index, id in [it.id("B1"), newcomer, it.id("A4"), it.id("A5"), it.id("B2")] {
      expect it.root.get("/jobs/{id}").int_at("outlook.place_in_line") == index + 1
    }
  })
}

// ## Usage

test "usage counts a share until it's freed, even if it's stopping or its machine is draining" {
  with_server(() => {
    root = log_in("root")
    (ann, bo) = (add_user(root, "ann"), add_user(root, "bo"))
    (m1, m2) = (add_machine(root, "m1"), add_machine(root, "m2"))
    (wide, _, _) = (submit(ann, 2, 3, 600), submit(ann, 2, 4, 600), submit(bo, 2, 2, 900))
    _ = (cancel(ann, wide), root.post("/machines/m2/drain", ""))
    expect usage(root) == [("root", 10, 0, 0), ("ann", 10, 6, 8), ("bo", 10, 0, 4)]

    report(m1, wide, `{}`)
    expect usage(ann) == [("ann", 10, 3, 8)] and usage(bo) == [("bo", 10, 0, 4)]
    report(m2, wide, `{}`)
    expect usage(ann) == [("ann", 10, 0, 8)]
  })
}

test "usage is paged like the list of users" {
  set_time_limit(120s)

  with_server(() => {
    root = log_in("root")
    for i in 0..200 {
      expect root.post("/users", login_of("user{i}")).status() == 201
    }

    next = root.get("/users").text_at("next")
    expect root.get("/usage").text_at("next") == next
    for (query, size) in [("", 200), ("?from={next}", 1)] {
      (users, rows) = (root.get("/users{query}"), root.get("/usage{query}"))
      expect rows.int_at("users.size") == size and rows.contains("next") == users.contains("next")
      for i in 0..size {
        expect rows.text_at("users.{i}.id") == users.text_at("users.{i}.id")
      }
    }

    expect usage(log_in("user199")) == [("user199", 10, 0, 0)]
  })
}
