// The stored data, and the rules that every change to it has to follow.
import error
import server/saved_state { Tx }
import server/store
import ./resources { Need, Resources }

pub const admin_role = 1

pub data Machine {
  capacity: Resources,
  key_hash: Text,                    // of its agent's key
  responsive_until: Moment? = none,  // This is none before its first poll, and once it has passed.
}

pub data MachineIndexes { key_hash: store.Index<Text>, goes_quiet: store.Due }

pub MachineIndexes is store.Indexes<Text, Machine> {
  fn add_keys(edit self, _name: Text, machine: Machine) {
    @key_hash.add_unique(machine.key_hash)
    @goes_quiet.add(machine.responsive_until)
  }
}

pub type Command = Text where 1 <= it.size <= 4_096

pub data Job { owner: Text, command: Command, need: Need, submitted_at: Moment }

pub data JobIndexes { owner: store.Index<Text> }

pub JobIndexes is store.Indexes<Text, Job> {
  fn add_keys(edit self, _id: Text, job: Job) { @owner.add(job.owner) }
}

pub type State {
  // by name
  pub machines: store.Table<Text, Machine, store.InMemory, MachineIndexes> = store.Table(),

  // By id. Later ids sort after earlier ones, so this is the order of the line.
  pub jobs: store.Table<Text, Job, store.InMemory, JobIndexes> = store.Table(),
}

pub State is store.Tables

pub const database = saved_state.Database<State>.new()

pub State is saved_state.Stored {
  keeps_members = true

  // An agent's key may be replaced while one of its requests is under way.
  fn check_caller(self, user: saved_state.AppUser, _now: Moment) {
    hash = user.key_hash else return
    if @machines.count_by(it => it.key_hash, hash) == 0 { fail error.new(401, code: "key_revoked") }
  }

  // This runs after every change, whichever route made it. If a rule is broken, nothing is saved.
  fn rules(before: State, after: State, edit tx: Tx) {
    State { machines, jobs } = after  // A new table won't compile until it's listed here.

    by_admin = tx.role >= admin_role or machines.all_changes(before.machines, (_, was, now) => {
      was?.capacity == now?.capacity and was?.key_hash == now?.key_hash
    })

    tx.guard_rule("only an administrator manages machines", by_admin)

    as_submitted = jobs.all_changes(before.jobs, (_, was, now) => match (was, now) {
      (none, some(job)) => job.owner == tx.user_id
      (some(a), some(b)) => a.owner == b.owner and a.command == b.command and a.need == b.need
      (_, none) => false
    })

    tx.guard_rule("a job stays as its owner submitted it", as_submitted)
  }
}
