// The amounts that machines have and jobs ask for.

pub type Cores = Int where 1 <= it <= 65_536
pub type Megabytes = Int where 1 <= it <= 1_000_000_000

// What one machine has, or what a job takes of each of its machines.
pub data Resources { cores: Cores, memory_mb: Megabytes }
