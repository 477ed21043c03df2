// Plays random events on a stored queue. Its machines differ, run short of memory as well as cores,
// and come and go. An agent only reports when an event says so, and so may be late.
import ./cluster
import ./liveness
import ./queue
import ./resources { Need }
import ./samples { at, job_of, share }
import ./state { Machine, State, Weight }

pub type Few = Int where 1 <= it <= 3
pub type Which = Int where 0 <= it <= 3
pub type Limit = Int where 1 <= it <= 5

pub data Ask { machines: Few, cores: Few, memory: Few, seconds: Few, user: Few }
pub data Extra { cores: Few, memory: Few }  // what a machine has beyond one of each

pub type Event =
  | submitted(Ask)
  | reported(Which, exit_code: Few)  // whether or not it's due
  | reported_due(Which)
  | canceled(Which)
  | limited(job: u8, Limit)
  | user_removed
  | weighed(user: Few, Weight)
  | polled(Which)
  | went_unresponsive(Which)
  | waits_checked  // Those that went unresponsive a second ago or more go down.
  | drained(Which, Bool)
  | replaced(Which, Extra)  // It's removed if it's draining, and added if it's missing.
  | second_passed
  | clock_set_back

const down_after = 1s

pub data Play { state: State = State {}, now: Int = 0 }

// The events that set up four responsive machines, and then submit these jobs.
pub fn opening(machines: [Extra; 4], line: [Ask]) -> List<Event> {
  var events = List<Event>()
  for index, extra in machines { events += [Event.replaced(index, extra), :polled(index)] }
  events + line.map(ask => Event.submitted(ask))
}

// The events that take these machines down together.
pub fn outage(machines: [Which]) -> List<Event> {
  machines.map(which => Event.went_unresponsive(which)) + [Event.second_passed, :waits_checked]
}

// The machine and the job of each part that should have stopped.
pub fn Play.due_parts(self) -> List<(Text, Text)> {
  @state.assignments.all().to_list().filter(((_, held)) => held.stop_at <= at(@now)).map(it => it.0)
}

fn pick(parts: [(Text, Text)], which: Which) -> (Text, Text)? {
  if parts.is_empty() { none } else { parts[which % parts.size] }
}

pub fn Play.unended_job(self, which: u8) -> Text? {
  ids = @state.jobs.all().keys().filter(id => @state.jobs.get(id)?.ended_at is none)
  if ids.is_empty() { none } else { ids[Int(which) % ids.size] }
}

// Each event is at most one change, as one request or one timer would make.
pub fn Play.apply(edit self, event: Event) {
  now = at(@now)
  match event {
    :submitted(ask) => @submit(ask)
    :reported(which, code) => if pick(@state.assignments.all().keys(), which) is some((name, id)) {
      queue.report(edit @state, name, id, code - 1, now)
    }
    :reported_due(which) => if pick(@due_parts(), which) is some((name, id)) {
      queue.report(edit @state, name, id, none, now)
    }
    :canceled(which) => {
      live = @state.jobs.all().to_list().filter(((_, job)) => job.outcome is none)
      if live.get(which) is some((id, _)) { queue.cancel(edit @state, id, now) }
    }
    :limited(which, seconds) => if @unended_job(which) is some(id) {
      // As in the store, a change that fails is discarded.
      saved = copy @state
      queue.set_limit(edit @state, id, seconds, now) catch e {
        expect e.status == 409
        @state = saved
      }
    }
    :user_removed => queue.remove_user(edit @state, "u1", now)
    :weighed(user, weight) => queue.set_weight(edit @state, "u{user}", weight, now)
    :polled(which) => if @state.machines.has("m{which}") {
      liveness.note_poll(edit @state, "m{which}", now)
    }
    :went_unresponsive(which) =>
      liveness.mark_unresponsive(edit @state, "m{which}", now, down_after)
    :waits_checked => liveness.mark_down(edit @state, due_by: now, now: now)
    :drained(which, is_draining) => if @state.machines.has("m{which}") {
      cluster.set_draining(edit @state, "m{which}", is_draining, now)
    }
    :replaced(which, extra) => @replace("m{which}", extra)
    :second_passed => @now += 1
    :clock_set_back => @now -= 2
  }
}

// Plays agents that never run late. Each report is a change of its own.
pub fn Play.report_due_parts(edit self) {
  while not @due_parts().is_empty() { @apply(:reported_due(0)) }
}

fn Play.submit(edit self, ask: Ask) {
  need = Need {
    machines: ask.machines,
    share: share(ask.cores, ask.memory),
    limit_seconds: ask.seconds,
  }

  job = job_of("u{ask.user}", need, at(@now))
  large = @state.machines.all().values().count(machine => {
    machine.capacity.cores >= ask.cores and machine.capacity.memory_mb >= ask.memory
  })

  queue.submit(edit @state, @state.jobs.size().zero_pad(4), job, at(@now)) catch e {
    expect e.client_code() == "never_fits" and large < ask.machines
  }
}

fn Play.replace(edit self, name: Str, extra: Extra) {
  found = @state.machines.get(name) else {
    machine = Machine { capacity: share(1 + extra.cores, 1 + extra.memory), key_hash: name }
    return cluster.add_machine(edit @state, name, machine, at(@now), down_after)
  }

  if found.is_draining { cluster.remove_machine(edit @state, name, at(@now)) }
}
