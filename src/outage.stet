// The setting for how long a machine may be unresponsive before it's down.
import settings

pub data DownAfter { wait: Duration }

pub fn DownAfter.from_env() -> DownAfter {
  seconds = settings.int("DOWN_AFTER_SECONDS", 1, 86_400)
  if seconds is none and Env.get("DOWN_AFTER_SECONDS") is not none {
    fail settings.invalid("DOWN_AFTER_SECONDS", "it's set, but empty")
  }

  DownAfter { wait: 1s * (seconds else 900) }
}

// The wait that main read as the server started.
pub fn down_after() -> Duration { settings.Given<DownAfter>.get().wait }
