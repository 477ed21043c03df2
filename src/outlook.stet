// What a user is told about a waiting job: when it's expected to start, and why not sooner.
import json { Json }
import ./dispatch { nodes_in_service }
import ./forecast { Held, expected_starts }
import ./line { line_to_show }
import ./node { Node }
import ./reservation { Reservation }
import ./round { Decision, Round }
import ./state { State }

pub table Reason       | explanation: Str {
  starting             | "It has room, and is about to start."
  first_in_line        | "It's first in line. Machines are held for it, and it starts once their jobs have ended."
  awaiting_stop        | "It's first in line, and starts once agents report the jobs that are due to stop."
  machine_unresponsive | "It's first in line, and needs a machine that isn't responding."
  no_room              | "It's behind another job, and too few machines have the cores and memory free."
  would_delay_first    | "It has room now, but running to its limit would delay the job that's first in line."
  too_few_machines     | "Too few machines of its size are in service. It stays in line until they're back."
}

pub data Outlook {
  expected_start: Moment?,
  reason: Reason,
  explanation: Text,
  place_in_line: Int,
  is_place_fixed: Bool,
  backlog_cores: Int,
  held_machines: List<Text>,
}

pub Outlook is Json { writes_null = true }

// Returns the outlook of each of these jobs that's waiting.
pub fn outlooks(state: State, ids: [Text], now: Moment) -> Map<Text, Outlook> {
  wanted = Set.of(ids.filter(id => state.is_waiting(id)))
  if wanted.is_empty() { return Map() }

  var found = Map<Text, Outlook>()
  (nodes, line) = (nodes_in_service(state), line_to_show(state))
  starts = expected_starts(nodes, line, held_shares(state), now)
  var round = Round(nodes, now), decisions = List<Decision>()
  for job in line { decisions.push(round.decide(job.need)) }

  for index, job in line {
    if not wanted.has(job.id) { continue }
    reason = reason_for(decisions[index], now)
    found[job.id] = Outlook {
      expected_start: starts[index],
      reason,
      explanation: reason.explanation,
      place_in_line: index + 1,
      is_place_fixed: job.fixed_place is not none,
      backlog_cores: job.backlog,
      held_machines: if decisions[index] is :first_blocked(made) {
        held_for(made, round.nodes)
      } else {
        []
      },
    }
  }

  found
}

// Those on machines that are out of service count too.
fn held_shares(state: State) -> List<Held> {
  state.assignments.all().to_list().map((((_, id), assignment)) => Held {
    job: id,
    owner: state.jobs.read(id, job => job.owner) else panic("an assignment has its job"),
    cores: assignment.share.cores,
    until: assignment.stop_at,
  })
}

fn reason_for(decision: Decision, now: Moment) -> Reason {
  match decision {
    :start(_) => :starting
    :first_blocked(made) if made.unresponsive > 0 => :machine_unresponsive
    :first_blocked(made) if made.start == now => :awaiting_stop
    :first_blocked(_) => :first_in_line
    :no_room => :no_room
    :would_delay_first => :would_delay_first
    :too_few_machines => :too_few_machines
  }
}

// Every machine that the job could have at its start. That may be more than it needs.
fn held_for(reservation: Reservation, nodes: [Node]) -> List<Text> {
  nodes.filter_map(node => if reservation.can_use(node) { some(node.name) } else { none })
}
