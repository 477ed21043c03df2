// Accounts. A job runs a command on the company's machines, so nobody can sign up by themselves.
import json { Json }
import server/account { Password }
import server/http { Anyone, NoLimit, Request, Response, SignedIn, Staff }
import server/members
import server/verbs { Verbs }
import ./queue
import ./state { database }

pub fn add_routes(edit router: http.Router<Text>) {
  router.write("POST /logout", log_out)
  router.read("GET /users", list_users)
  router.write("DELETE /users/:id", remove_user)

  // These hash a password, so they get a longer time limit.
  router.with(members.slow, group => {
    group.write("POST /login", log_in)
    group.write("POST /password", change_password)
    group.with(http.Options { sensitive: true }, secret => {
      secret.write("POST /users", add_user)
      secret.write("POST /users/:id/password", reset_password)
    })
  })
}

// server/members limits the rate of logins itself.
fn log_in(_: Anyone<NoLimit>, request: Request) -> Response {
  members.log_in_by_name(request, database)
}

fn log_out(caller: SignedIn<Text>, request: Request) -> Response {
  members.log_out(request, caller, database)
}

data PasswordChange is Json { old_password: Password, password: Password }

fn change_password(caller: SignedIn<Text>, request: Request, change: PasswordChange) -> Response {
  PasswordChange { old_password, password } = change
  members.new_password(request, caller, old_password, password, database, (_, member) => {
    member.to_response()
  })
}

data NewUser is Json { name: Text, password: Text }

fn add_user(admin: Staff<Text>, request: Request, new: NewUser) -> Response {
  hash = members.hash_password(new.password, database)
  database.write(request, admin, (_, tx) => {
    members.add_account(edit tx, new.name, hash, database).to_member().to_response(201)
  })
}

data PasswordReset is Json { password: Text }

// This ends the user's sessions. `as_staff` doesn't cover an administrator's account.
fn reset_password(admin: Staff<Text>, request: Request, id: Str, new: PasswordReset) -> Response {
  hash = members.hash_password(new.password, database)
  database.write(request, admin, (_, tx) => {
    members.set_password(edit tx, id, hash, members.as_staff(admin), database)
    http.empty(204)
  })
}

data Wanted is http.Query { from: Text = "" }
data UserList is Json { users: List<members.Member>, next: Text? }

fn list_users(_: Staff<Text>, wanted: Wanted) -> UserList {
  page = database.members().list(after: wanted.from, limit: 200)
  UserList { users: page.items, next: page.next }
}

// Their commands stop running along with their access.
fn remove_user(admin: Staff<Text>, request: Request, id: Str) -> Response {
  database.write(request, admin, (state, tx) => {
    members.remove_account(edit tx, id, members.as_staff(admin), database)
    queue.cancel_all_of(edit state, id, tx.now)
    http.empty(204)
  })
}
