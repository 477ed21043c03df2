// Accounts. A job runs a command on the company's machines, so nobody can sign up by themselves.
import error
import json { Json }
import server/account { Password }
import server/http { Anyone, NoLimit, Request, Response, SignedIn, Staff }
import server/members
import server/store
import server/verbs { Verbs }
import ./admins
import ./queue
import ./round_limits { runs_a_round }
import ./state { admin_role, database, State, Weight }

pub fn add_routes(edit router: http.Router<Text>) {
  router.write("POST /logout", log_out)
  router.read("GET /users", list_users)
  router.read("GET /usage", list_usage)
  router.with(runs_a_round, group => {
    group.write("DELETE /users/:id", remove_user)
    group.write("POST /users/:id/weight", set_weight)
  })

  // These hash a password, so they get a longer time limit.
  router.with(members.slow, group => {
    group.write("POST /login", log_in)
    group.write("POST /password", change_password)
    group.with(http.Options { sensitive: true }, secret => {
      secret.write("POST /users", add_user)
      secret.write("POST /users/:id/password", reset_password)
    })
  })
}

// server/members limits the rate of logins itself.
fn log_in(_: Anyone<NoLimit>, request: Request) -> Response {
  members.log_in_by_name(request, database)
}

fn log_out(caller: SignedIn<Text>, request: Request) -> Response {
  members.log_out(request, caller, database)
}

data PasswordChange is Json { old_password: Password, password: Password }

fn change_password(caller: SignedIn<Text>, request: Request, change: PasswordChange) -> Response {
  PasswordChange { old_password, password } = change
  members.new_password(request, caller, old_password, password, database, (_, member) => {
    member.to_response()
  })
}

data NewUser is Json { name: Text, password: Text }

fn add_user(admin: Staff<Text>, request: Request, new: NewUser) -> Response {
  hash = members.hash_password(new.password, database)
  database.write(request, admin, (_, tx) => {
    members.add_account(edit tx, new.name, hash, database).to_member().to_response(201)
  })
}

data PasswordReset is Json { password: Text }

// This ends the user's sessions.
fn reset_password(admin: Staff<Text>, request: Request, id: Str, new: PasswordReset) -> Response {
  hash = members.hash_password(new.password, database)
  database.write(request, admin, (_, tx) => {
    // `as_staff` would cover an earlier administrator.
    if tx.members.get(id) is some(member) and member.role >= admin_role {
      fail error.new(403, code: "outranked")
    }

    members.set_password(edit tx, id, hash, members.as_staff(admin), database)
    http.empty(204)
  })
}

data NewWeight is Json { weight: Weight }

fn set_weight(admin: Staff<Text>, request: Request, id: Str, new: NewWeight) -> Response {
  database.write(request, admin, (state, tx) => {
    _ = error.found(tx.members.get(id))
    queue.set_weight(edit state, id, new.weight, tx.now)
    http.empty(204)
  })
}

const page_size = 200

data Wanted is http.Query { from: Text = "" }
data UserList is Json { users: List<members.Member>, next: Text? }

fn list_users(_: Staff<Text>, wanted: Wanted) -> UserList {
  page = database.members().list(after: wanted.from, limit: page_size)
  UserList { users: page.items, next: page.next }
}

data Usage { id: Text, name: Text, weight: Int, assigned_cores: Int = 0, waiting_cores: Int = 0 }
data UsageList is Json { users: List<Usage>, next: Text? }

fn list_usage(caller: SignedIn<Text>, request: Request, wanted: Wanted) -> UsageList {
  page = if caller.role >= admin_role {
    database.members().list(after: wanted.from, limit: page_size)
  } else {
    store.Page { items: if database.members().get(caller.id) is some(own) { [own] } else { [] } }
  }

  database.read(request, state => {
    held = state.held_cores_by_job()
    UsageList { users: page.items.map(member => usage_of(state, held, member)), next: page.next }
  })
}

fn usage_of(state: State, held: Map<Text, Int>, member: members.Member) -> Usage {
  var usage = Usage { id: member.id, name: member.name, weight: state.weight_of(member.id) }
  for (id, job) in state.jobs.all_with_key(it => it.unended_parts, member.id).to_list() {
    if job.is_waiting() { usage.waiting_cores += job.need.total_cores() }
    usage.assigned_cores += held.get(id) else 0
  }

  usage
}

// Their commands stop running along with their access.
fn remove_user(admin: Staff<Text>, request: Request, id: Str) -> Response {
  database.write(request, admin, (state, tx) => {
    admins.remove_account(edit tx, admin, id)
    queue.remove_user(edit state, id, tx.now)
    http.empty(204)
  })
}
