// Runs the built server with real sockets and files: the widest job, with the longest command, on
// the most machines, and a kill in the middle. slow/full_queue.py fills the line too.
//
// It's run in an empty folder, with the program's path in PROGRAM, a free port in PORT, and its
// address in URL.
import exec
import json { Json }
import settings
import web

data Session is Json { token: Text }
data Machine is Json { key: Text }
data Outlook is Json { reason: Text, held_machines: List<Text> }
data Job is Json { id: Text, status: Text, outlook: Outlook? }
data Assignment is Json { job: Text, command: Text, machines: List<Text> }
data Work is Json { assignments: List<Assignment> }

const most_machines = 1_000
const longest_command = 4_096

// Starts the server, and waits until it says that it's ready.
fn start() -> exec.Child {
  program = settings.program("PROGRAM") else panic("PROGRAM isn't set")
  options = exec.Start {
    output: :pipe,
    env: [
      exec.Variable { name: "ADMIN_NAME", value: "root" },
      exec.Variable { name: "ADMIN_PASSWORD", value: "a long password" },
    ],
    overrides: exec.any_environment(),
  }

  :started(server) = exec.start(program, options) else panic("the server didn't start")
  if Exec.stream(server, :output)?.next() is none { panic("the server didn't start") }
  server
}

fn client(token: Str? = none) -> web.Client {
  url = settings.url("URL") else panic("URL isn't set")
  var api = web.Client { site: web.site(url) }
  if token is some(secret) { api.auth = web.bearer_from_secret(secret, url) }
  api
}

fn add_agent(admin: web.Client, name: Str) -> web.Client {
  body = json.object().put("name", name).put("cores", 4_096).put("memory_mb", 1_000_000_000)
  client(admin.post_json<Machine>("/machines", body.finish()).key)
}

fn poll(agent: web.Client) -> List<Assignment> {
  agent.post_json<Work>("/agent/poll", `{}`).assignments
}

fn submit_widest(user: web.Client) -> Text {
  body = json.object()
    .put("command", "x".repeat(longest_command))
    .put("machines", most_machines)
    .put("cores", 4_096)
    .put("memory_mb", 1_000_000_000)
    .put("limit_seconds", 7_776_000)
  user.post_json<Job>("/jobs", body.finish()).id
}

fn main() {
  var server = start()
  login = `{"name":"root","password":"a long password"}`
  root = client(client().post_json<Session>("/login", login).token)
  agents = List.filled_by(most_machines, i => add_agent(root, "m{i}"))
  for agent in agents { _ = poll(agent) }
  (first, second) = (submit_widest(root), submit_widest(root))

  _ = exec.stop(server, :kill, 0s)
  server = start()
  if root.get_json<Job>("/jobs/{second}").outlook?.held_machines.size != most_machines {
    panic("the machines aren't held for the second job")
  }

  for agent in agents {
    [only] = poll(agent) else panic("a machine doesn't have just one job")
    if only.job != first
        or only.machines.size != most_machines
        or only.command.size != longest_command {
      panic("a machine has the wrong assignment")
    }

    _ = agent.post("/agent/jobs/{first}/report", :json(`{"exit_code":0}`))
  }

  if root.get_json<Job>("/jobs/{second}").status != "running" {
    panic("the second job didn't start")
  }

  if exec.stop(server, :term, 10s) is not :exited(0) { panic("the server didn't stop cleanly") }
}
