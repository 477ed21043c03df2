import ./play { Which }
import ./queue { report, try_submit }
import ./samples { at, need, with_machines }

type Pause = Int where 1 <= it <= 130

type AgentEvent = polled | given_job(Pause) | reported(Which) | waited(Pause) | server_down(Pause)

// What the server has seen of m0's agent, in seconds.
data Seen {
  now: Int = 0,
  up_since: Int = 0,
  polled: Int = 0,
  heard: Int = 0,
  went_unresponsive: Int = 0,
  is_down: Bool = false,
}

const short_wait = 60s

// How long the server has been up and waiting, either since `last` or for a job that's due.
fn Seen.wait_since(self, last: Int, state: State) -> Int {
  due = state.assignments.all().values().map(held => held.stop_at.seconds()).min() else last
  @now - max(min(last, due), @up_since)
}

// Lets a second pass, and does what the timers would.
fn Seen.tick(edit self, edit state: State) {
  @now += 1
  if not is_responsive(state, "m0") and @now - max(@went_unresponsive, @up_since) >= 60 {
    @is_down = true
  }

  mark_down(edit state, due_by: at(@now), now: at(@now))
  expect state.machines.get("m0")?.is_down == @is_down

  until = state.machines.get("m0")?.responsive_until else return
  if until <= at(@now) {
    expect @wait_since(@polled, state) >= 90
    mark_unresponsive(edit state, "m0", at(@now), short_wait)
    @went_unresponsive = @now
  } else {
    expect @wait_since(@heard, state) < 120
  }
}

test "a machine turns unresponsive just when it has kept the server waiting for 90 to 120 seconds" (
  first_limit: Pause,
  events: List<AgentEvent>,
) {
  var state = with_machines(1), seen = Seen {}
  for event in [AgentEvent.polled, :given_job(first_limit)] + events + [AgentEvent.waited(130)] {
    now = at(seen.now)
    match event {
      :polled => {
        note_poll(edit state, "m0", now)
        seen = Seen { ..seen, polled: seen.now, heard: seen.now }
        expect is_responsive(state, "m0")
          or state.assignments.all().values().any(it => it.stop_at < now)
      }
      :given_job(seconds) => _ = try_submit(edit state, "ann", need(1, 1, seconds), now)
      :reported(which) => if state.assignments.all().to_list().get(which) is some((key, held)) {
        report(edit state, "m0", key.1, 0, now)
        if held.stop_at < now { seen.heard = seen.now }
      }
      :waited(seconds) => for _ in 0..seconds { seen.tick(edit state) }
      :server_down(seconds) => {
        seen.now += seconds
        seen.up_since = seen.now
        note_restart(edit state, at(seen.now), short_wait)
      }
    }

    // It goes down only as time passes, and comes back only by being responsive.
    if is_responsive(state, "m0") { seen.is_down = false }
    expect state.machines.get("m0")?.is_down == seen.is_down
  }
}
