// The routes for the cluster's machines.
import codec
import error
import json { Json }
import server/auth
import server/http { Created, Reply, Request, Response, SignedIn, Staff }
import server/verbs { Verbs }
import ./cluster
import ./liveness { down_after }
import ./resources { Cores, Megabytes, Resources }
import ./round_limits { runs_a_round }
import ./state { database, Machine, State }

pub fn add_routes(edit router: http.Router<Text>) {
  router.read("GET /machines", list)
  router.write("POST /machines/:name/key", replace_key)
  router.with(runs_a_round, group => {
    group.write("POST /machines", add)
    group.write("POST /machines/:name/drain", drain)
    group.write("POST /machines/:name/resume", resume)
    group.write("DELETE /machines/:name", remove)
  })
}

// A name goes in paths, so it has no characters that would need escaping there.
fn is_machine_name(name: Str) -> Bool {
  1 <= name.size <= 63
    and name[0] is 'a'..='z' | '0'..='9'
    and name.bytes.all(c => c is 'a'..='z' | '0'..='9' | '-' | '_' | '.')
}

type MachineName = Text
  where is_machine_name(it), "must be a host name in lower case, of at most 63 characters"

data NewMachine is Json { name: MachineName, cores: Cores, memory_mb: Megabytes }

data MachineView is Json {
  name: Text,
  cores: Int,
  memory_mb: Int,
  assigned_cores: Int,
  assigned_memory_mb: Int,
  is_responsive: Bool,
  is_down: Bool,
  is_draining: Bool,
}

data MachineList is Json { machines: List<MachineView> }

fn view(state: State, name: Str, machine: Machine) -> MachineView {
  MachineView {
    name,
    cores: machine.capacity.cores,
    memory_mb: machine.capacity.memory_mb,
    assigned_cores: state.assigned_cores(name),
    assigned_memory_mb: state.assigned_memory_mb(name),
    is_responsive: machine.responsive_until is not none,
    is_down: machine.is_down,
    is_draining: machine.is_draining,
  }
}

fn list(_: SignedIn<Text>, request: Request) -> MachineList {
  database.read(request, state => {
    MachineList {
      machines: state.machines.all().to_list().map(((name, row)) => view(state, name, row)),
    }
  })
}

fn add(admin: Staff<Text>, request: Request, new: NewMachine) -> Response {
  database.write(request, admin, (state, tx) => {
    key = auth.new_token()
    capacity = Resources { cores: new.cores, memory_mb: new.memory_mb }
    machine = Machine { capacity, key_hash: codec.hex(key.hash) }
    cluster.add_machine(edit state, new.name, machine, tx.now, down_after())
    Created(view(state, new.name, machine)).respond().with_token("key", key)
  })
}

fn replace_key(admin: Staff<Text>, request: Request, name: Str) -> Response {
  database.write(request, admin, (state, _) => {
    key = auth.new_token()
    var machine = error.found(state.machines.get(name))
    machine.key_hash = codec.hex(key.hash)
    state.machines.put(name, machine)
    http.json_of(200, view(state, name, machine)).with_token("key", key)
  })
}

fn drain(admin: Staff<Text>, request: Request, name: Str) -> Response {
  set_draining(admin, request, name, true)
}

fn resume(admin: Staff<Text>, request: Request, name: Str) -> Response {
  set_draining(admin, request, name, false)
}

fn set_draining(admin: Staff<Text>, request: Request, name: Str, is_draining: Bool) -> Response {
  database.write(request, admin, (state, tx) => {
    cluster.set_draining(edit state, name, is_draining, tx.now)
    http.json_of(200, view(state, name, error.found(state.machines.get(name))))
  })
}

fn remove(admin: Staff<Text>, request: Request, name: Str) -> Response {
  database.write(request, admin, (state, tx) => {
    cluster.remove_machine(edit state, name, tx.now)
    http.empty(204)
  })
}
