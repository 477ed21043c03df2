// Users' accounts and passwords.
import tasks
import server/scenarios {
  anonymous, as_user, checkpoint, count_writes_containing, power_loss, start, wait,
}
import ../main { with_server }
import ./helpers {
  add_machine, add_user, assigned, id_of, log_in, login_of, new_password, register, reset_password,
  status, submit, try_log_in,
}

with scenarios

test "only an administrator adds users and machines" {
  with_server(() => {
    ann = add_user(log_in("root"), "ann")
    expect anonymous().post("/users", login_of("bo")).status() == 401
    expect ann.post("/users", login_of("bo")).status() == 403
    expect register(ann, "m1").status() == 403
  })
}

test "a user replaces the password that they were given" {
  with_server(() => {
    ann = add_user(log_in("root"), "ann")
    change = `{"old_password":"ann password","password":"only ann knows"}`
    expect ann.post("/password", change).status() == 200
    expect anonymous().post("/login", login_of("ann")).status() == 401
    expect anonymous().post("/login", `{"name":"ann","password":"only ann knows"}`).status() == 200
  })
}

// ## Resetting a password

test "a reset ends a user's password and tokens, and leaves them their jobs" {
  name = each("ann", "ann@example.com")
  with_server(() => {
    root = log_in("root")
    (ann, elsewhere, m1) = (add_user(root, name), log_in(name), add_machine(root, "m1"))
    (running, waiting) = (submit(ann, 1, 4, 600), submit(ann, 1, 4, 600))
    jobs_before = ann.get("/jobs").json_at("jobs")
    expect reset_password(root, id_of(name)).status() == 204

    for _ in 0..2 {
      expect ann.get("/jobs").status() == 401 and elsewhere.get("/jobs").status() == 401
      expect try_log_in(name, "{name} password").status() == 401
      back = as_user(name).with_login(try_log_in(name, new_password))
      expect back.get("/jobs").json_at("jobs") == jobs_before
      expect assigned(m1) == [running] and status(back, waiting) == "waiting"

      power_loss()
      start([])
    }
  })
}

test "a reset takes an administrator, a good password and an ordinary user's id" {
  with_server(() => {
    root = log_in("root")
    (ann, bo, m1) = (add_user(root, "ann"), add_user(root, "bo"), add_machine(root, "m1"))
    for id in [id_of("ann"), id_of("bo"), id_of("root"), "unknown"] {
      expect reset_password(bo, id).status() == 403
      for stranger in [m1, anonymous()] { expect reset_password(stranger, id).status() == 401 }
    }

    for bad in ["x", "", "password", "x".repeat(4_097)] {
      expect reset_password(root, id_of("ann"), bad).status() == 400
    }

    for id in ["unknown", "machine:m1"] { expect reset_password(root, id).status() == 404 }
    expect reset_password(root, id_of("root")).status() == 403

    for (name, user) in [("ann", ann), ("bo", bo), ("root", root)] {
      expect user.get("/jobs").status() == 200
      expect try_log_in(name, "{name} password").status() == 200
    }
  })
}

test "a new password isn't logged or saved, whether or not the reset is refused" {
  with_server(() => {
    root = log_in("root")
    (ann, since) = (add_user(root, "ann"), checkpoint())
    id = id_of("ann")
    expect reset_password(ann, id).status() == 403 and reset_password(root, "no").status() == 404
    for body in [`{"password":["NEW"]}`, `{"password":"NEW"`, `{"pasword":"NEW"}`] {
      expect root.post("/users/{id}/password", body.replace("NEW", new_password)).status() == 400
    }

    expect reset_password(root.with_header("idempotency-key", "reset"), id).status() == 204
    wait(10s)
    expect since.was_logged(id) and count_writes_containing(id) > 0
    expect since.places_reached(new_password) == [] and count_writes_containing(new_password) == 0
  })
}

test "whoever uses the old password during a reset is shut out too" {
  with_server(() => {
    root = log_in("root")
    ann = add_user(root, "ann")
    id = id_of("ann")
    (reset, login, change) = simulate(
      only: [],
      () => tasks.all(
        () => reset_password(root, id),
        () => try_log_in("ann", "ann password"),
        () => ann.post(
          "/password",
          `{"old_password":"ann password","password":"a thief's choice"}`,
        ),
      ),
    )
    expect reset.status() == 204 and try_log_in("ann", new_password).status() == 200
    for reply in [login, change] {
      if reply.status() == 200 {
        expect as_user("ann").with_login(reply).get("/jobs").status() == 401
      }
    }
  })
}

// ## Removing a user

test "removing a user cancels their jobs, and nobody else's" {
  with_server(() => {
    root = log_in("root")
    (ann, bo) = (add_user(root, "ann"), add_user(root, "bo"))
    m1 = add_machine(root, "m1")
    (running, waiting, other) = (submit(ann, 1, 2, 60), submit(ann, 1, 4, 60), submit(bo, 1, 2, 90))
    ann_id = root.get("/users").text_at("users.1.id")
    expect bo.delete("/users/{ann_id}").status() == 403
    expect root.delete("/users/{ann_id}").status() == 204 and ann.get("/jobs").status() == 401

    expect [running, waiting, other].map(id => status(root, id)) == ["stopping", "ended", "running"]
    expect root.get("/jobs/{running}").text_at("owner") == "ann"
    expect assigned(m1) == [running, other]
  })
}

test "a user can be removed even if their name is an email address" {
  with_server(() => {
    root = log_in("root")
    id = root.post("/users", login_of("ann@example.com")).text_at("id")
    expect root.get("/users").contains(id) and root.delete("/users/{id}").status() == 204
    expect root.get("/users").int_at("users.size") == 1
      and root.delete("/users/{id}").status() == 404
  })
}
