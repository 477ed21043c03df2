// A change that runs a round may start the whole line, and its caller can't ask for less. The
// quotas keep that to a few seconds, which is more than the server usually allows.
import server/http

pub const round_cpu = 60s  // the most that the server can allow

// For each route that runs a round. On a busy server it takes far longer than its CPU time.
pub const runs_a_round = http.Options { cpu: round_cpu, time_limit: 5m }
