// The amounts that machines have and jobs ask for.

pub type Cores = Int where 1 <= it <= 4_096
pub type Megabytes = Int where 1 <= it <= 1_000_000_000

// What one machine has, or what a job takes of each of its machines.
pub data Resources { cores: Cores, memory_mb: Megabytes }

pub fn Resources.covers(self, other: Resources) -> Bool {
  other.cores <= @cores and other.memory_mb <= @memory_mb
}
