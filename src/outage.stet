// How long a machine may be unresponsive before it's down, and the timers that keep to that.
import settings
import tasks
import server/jobs as timers
import server/rules
import ./queue
import ./state { database }

pub data DownAfter { wait: Duration }

pub fn DownAfter.from_env() -> DownAfter {
  seconds = settings.int("DOWN_AFTER_SECONDS", 1, 86_400)
  if seconds is none and Env.get("DOWN_AFTER_SECONDS") is not none {
    fail settings.invalid("DOWN_AFTER_SECONDS", "it's set, but empty")
  }

  DownAfter { wait: 1s * (seconds else 900) }
}

// The wait that main read as the server started.
pub fn down_after() -> Duration { settings.Given<DownAfter>.get().wait }

pub fn note_restart() {
  database.change(rules.no_caller(), (state, tx) => {
    tx.allow_when_full()
    queue.note_restart(edit state, tx.now, down_after())
  })
}

// Run this in the background, where it's started again if it fails.
pub fn mark_machines_down(is_restart_noted: Bool) {
  // Until the restart is saved, the stored waits are those from before it.
  if not is_restart_noted { note_restart() }
  timers.when_due(
    database,
    s => s.machines.times(it => it.goes_down),
    (state, tx, _) => {
      tx.allow_when_full()
      queue.mark_down(edit state, tx.now, clock: Clock.now())
    },
  )
}

// Run this in the background. Nothing tells the server that its clock has been set back, and every
// agent may be dead, so it looks every few seconds.
pub fn watch_the_clock() {
  while tasks.sleep(5s) is :woke {
    database.change(rules.no_caller(), (state, tx) => {
      tx.allow_when_full()

      // `tx.now` stands still through a step back of up to a minute, which stretches a wait too.
      queue.shorten_waits(edit state, Clock.now(), down_after())
    }) catch e {
      Log.line("couldn't check the machines' waits against the clock: {e}")
    }
  }
}
