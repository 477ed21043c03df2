// How long a machine may be unresponsive before it's down, and the timer that then marks it.
import settings
import server/jobs as timers
import server/rules
import ./queue
import ./state { database }

pub data DownAfter { wait: Duration }

pub fn DownAfter.from_env() -> DownAfter {
  seconds = settings.int("DOWN_AFTER_SECONDS", 1, 86_400)
  if seconds is none and Env.get("DOWN_AFTER_SECONDS") is not none {
    fail settings.invalid("DOWN_AFTER_SECONDS", "it's set, but empty")
  }

  DownAfter { wait: 1s * (seconds else 900) }
}

// The wait that main read as the server started.
pub fn down_after() -> Duration { settings.Given<DownAfter>.get().wait }

pub fn note_restart() {
  database.change(rules.no_caller(), (state, tx) => {
    tx.allow_when_full()
    queue.note_restart(edit state, tx.now, down_after())
  })
}

// Run this in the background, where it's started again if it fails.
pub fn mark_machines_down(is_restart_noted: Bool) {
  // Until the restart is saved, the stored waits are those from before it.
  if not is_restart_noted { note_restart() }
  timers.when_due(
    database,
    s => s.machines.times(it => it.goes_down),
    (state, tx, _) => {
      tx.allow_when_full()
      queue.mark_down(edit state, tx.now)
    },
  )
}
