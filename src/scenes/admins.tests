// Adding administrators, and who may remove whom.
import tasks
import server/members
import server/saved_state
import server/scenarios { as_user, move_clock, run_command, start, wait }
import ../main { with_other_program, with_server }
import ../state { database }
import ./helpers { add_user, id_of, log_in, register, reset_password, submit, try_log_in }

with scenarios

// Restarts the server with this as its ADMIN_NAME.
fn appoint(name: Str) {
  start(["ADMIN_NAME={name}", "ADMIN_PASSWORD={name} password"])
}

// Adds an administrator as older builds did, with the same role as any other.
fn older_build(_name: Str) -> u8 {
  with saved_state.Store = database.open() {
    members.add_admin_from_env("OLDER_NAME", "OLDER_PASSWORD", database, role: 1)
    database.close()
  } catch _ {
    return 1
  }

  0
}

test "a new administrator removes the one who has left, for good" {
  with_server(() => {
    root = log_in("root")
    _ = register(root, "m1")
    (job, root_id) = (submit(root, 1, 4, 600), id_of("root"))
    appoint("boss")
    (boss, boss_id) = (log_in("boss"), id_of("boss"))
    for refusal in [
      root.delete("/users/{boss_id}"),
      boss.delete("/users/{boss_id}"),
      reset_password(boss, root_id),
    ] {
      expect refusal.status() == 403 and refusal.text_at("error") == "outranked"
    }

    expect boss.delete("/users/{root_id}").status() == 204
    for name in ["boss", "root", "chief"] {
      expect boss.get("/jobs/{job}").text_at("outcome") == "canceled"
      expect root.get("/jobs").status() == 401
        and try_log_in("root", "root password").status() == 401
      appoint(name)
    }

    expect log_in("chief").delete("/users/{boss_id}").status() == 204
    expect boss.get("/jobs").status() == 401
  })
}

test "a user who has a removed administrator's name stays a user, whatever ADMIN_NAME says" {
  with_server(() => {
    appoint("boss")
    boss = log_in("boss")
    expect boss.delete("/users/{id_of("root")}").status() == 204
    expect boss.post("/users", `{"name":"root","password":"another password"}`).status() == 201

    appoint("root")
    expect try_log_in("root", "root password").status() == 401
    login = try_log_in("root", "another password")
    expect login.status() == 200 and as_user("root").with_login(login).get("/users").status() == 403

    users = boss.get("/users")
    expect users.int_at("users.size") == 2
    expect users.text_at("users.0.name") == "boss" and users.int_at("users.0.role") == 2
    expect users.text_at("users.1.name") == "root" and users.int_at("users.1.role") == 0
  })
}

test "an account is removed just by a later administrator, or by any if it isn't one itself" {
  set_time_limit(120s)

  // They join in this order, which isn't that of their names, nor of the clock.
  (names, admins) = (["root", "ann", "zed", "boss", "bo"], ["root", "zed", "boss"])
  (caller, target) = (each(0..5), each(0..5))
  with_server(() => {
    for name in names[1..] {
      move_clock(-1h)
      if admins.has(name) { appoint(name) } else { _ = add_user(log_in("root"), name) }
    }

    (client, id) = (log_in(names[caller]), id_of(names[target]))
    (by_admin, of_admin) = (admins.has(names[caller]), admins.has(names[target]))
    if of_admin { expect reset_password(client, id).status() == 403 }

    is_allowed = by_admin and (not of_admin or target < caller)
    expect client.delete("/users/{id}").status() == if is_allowed { 204 } else { 403 }
    for index, name in names {
      expect try_log_in(name, "{name} password").status()
        == if is_allowed and index == target { 401 } else { 200 }
    }
  })
}

test "when all of the administrators remove each other at once, just the latest is left" {
  set_time_limit(120s)

  names = ["root", "zed", "boss"]
  with_server(() => {
    for name in names[1..] { appoint(name) }
    (admins, ids) = (names.map(name => log_in(name)), names.map(name => id_of(name)))
    _ = simulate(
      only: [],
      () => tasks.map_index(9, i => admins[i / 3].delete("/users/{ids[i % 3]}")),
    )
    expect admins.map(admin => admin.get("/users").status()) == [401, 401, 200]
  })
}

test "the administrators that an older build added are in order too, and before any new one" {
  with_other_program(older_build, autostart: false, () => {
    for name in ["root", "zed", "boss"] {
      settings = "DATA=data OLDER_NAME={name} 'OLDER_PASSWORD={name} password'"
      expect run_command(settings, program: "older").exit_code == 0
      wait(1s)
    }

    appoint("boss")
    (root, zed, boss) = (id_of("root"), id_of("zed"), id_of("boss"))
    expect log_in("boss").get("/users").int_at("users.2.role") == 1
    expect reset_password(log_in("zed"), root).status() == 403
    expect [boss, zed, root].map(id => log_in("zed").delete("/users/{id}").status())
      == [403, 403, 204]

    appoint("chief")
    expect log_in("boss").delete("/users/{id_of("chief")}").status() == 403
    for id in [boss, zed] { expect log_in("chief").delete("/users/{id}").status() == 204 }
  })
}
