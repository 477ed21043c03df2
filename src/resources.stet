// The amounts that machines have and jobs ask for.

pub type Cores = Int where 1 <= it <= 4_096
pub type Megabytes = Int where 1 <= it <= 1_000_000_000

// What one machine has, or what a job takes of each of its machines.
pub data Resources { cores: Cores, memory_mb: Megabytes }

pub fn Resources.covers(self, other: Resources) -> Bool {
  other.cores <= @cores and other.memory_mb <= @memory_mb
}

// What's left of a machine, which may be nothing.
pub data Room { cores: Int, memory_mb: Int }

pub fn Room.fits(self, share: Resources) -> Bool {
  share.cores <= @cores and share.memory_mb <= @memory_mb
}

pub fn Room.less(self, share: Resources) -> Room {
  Room { cores: @cores - share.cores, memory_mb: @memory_mb - share.memory_mb }
}

pub type MachineCount = Int where 1 <= it <= 1_000

// Up to 90 days, so that even the end of a full line has a date with a four-digit year.
pub type Seconds = Int where 1 <= it <= 7_776_000

// What a job asks for. It takes `share` on each of its machines.
pub data Need { machines: MachineCount, share: Resources, limit_seconds: Seconds }

pub fn Need.total_cores(self) -> Int { @share.cores * @machines }

// When a job that starts at `start` has to have stopped.
pub fn Need.deadline(self, start: Moment) -> Moment {
  claim result == start + 1s * @limit_seconds

  start + Duration.from_seconds(@limit_seconds)
}
