// The rules that every change to the stored data has to follow. The numbers are those in NOTES.md.
//
// `guard_rule` and `keeps_rule` check a rule as the server runs, and refuse a change that breaks
// it. `proved require` proves that no route or timer can break it, including any that's added
// later. The proofs start from valid data. Only the tests that break a rule on purpose skip them.
part of state

fn machine_rules(before: State, after: State, edit tx: Tx) {
  State { machines, assignments, .. } = after

  by_admin = tx.role >= admin_role or machines.all_changes(before.machines, (_, was, now) => {
    was?.capacity == now?.capacity
      and was?.key_hash == now?.key_hash
      and was?.is_draining == now?.is_draining
  })

  kept_by_admin = tx.keeps_rule("only an administrator manages machines", by_admin)
  proved require kept_by_admin

  // Rule 1.
  within_capacity = assignments.all_changes(
    before.assignments,
    ((name, _), _, _) => after.is_within_capacity(name),
  ) and machines.all_changes(before.machines, (name, _, _) => after.is_within_capacity(name))
  tx.guard_rule("a machine is never assigned more than it has", within_capacity)
  if not tx.skips_proof {
    proved require if before.is_valid() and before.fits_machines() { after.fits_machines() }
  }

  // Rule 5.
  spares_draining = assignments.all_changes(before.assignments, ((name, _), was, _) => {
    was is not none or machines.get(name)?.is_draining == false
  })

  tx.guard_rule("a draining machine gets no new work", spares_draining)
  if not tx.skips_proof {
    proved require if before.is_valid() { spares_draining }
  }

  spares_down = assignments.all_changes(before.assignments, ((name, _), was, _) => {
    was is not none or machines.get(name)?.is_down == false
  })

  tx.guard_rule("a down machine gets no new work", spares_down)
  if not tx.skips_proof {
    proved require if before.is_valid() { spares_down }
  }

  down_while_unresponsive = machines.all_changes(before.machines, (_, was, now) => match now {
    some(machine) if was?.is_down == true => machine.is_down == (machine.responsive_until is none)
    some(machine) => not machine.is_down or machine.responsive_until is none
    none => true
  })

  tx.guard_rule(
    "a down machine is unresponsive, and stays down until it isn't",
    down_while_unresponsive,
  )
  if not tx.skips_proof {
    proved require if before.is_valid() { down_while_unresponsive }
  }
}

fn job_rules(before: State, after: State, edit tx: Tx) {
  State { jobs, assignments, .. } = after

  // Rules 6 and 12.
  as_submitted = jobs.all_changes(before.jobs, (_, was, now) => match (was, now) {
    (none, some(job)) => job.owner == tx.user_id
    (some(a), some(b)) => a.owner == b.owner
      and a.command == b.command
      and b.need == Need { ..a.need, limit_seconds: b.need.limit_seconds }
    (_, none) => was?.ended_at is not none
  })

  tx.guard_rule(
    "a job stays as its owner submitted it, but for its limit, and is kept until it has ended",
    as_submitted,
  )
  if not tx.skips_proof {
    proved require if before.is_valid() { as_submitted }
  }

  // Rule 7.
  limited_by_owner = jobs.all_changes(before.jobs, (_, was, now) => match (was, now) {
    (some(a), some(b)) if a.need.limit_seconds != b.need.limit_seconds => {
      (a.owner == tx.user_id or tx.role >= admin_role) and not a.should_stop(tx.now)
    }
    _ => true
  })

  tx.guard_rule(
    "only its owner or an administrator changes a job's limit, and not once it should stop",
    limited_by_owner,
  )
  if not tx.skips_proof {
    proved require if before.is_valid() { limited_by_owner }
  }

  // An older build may have saved more, which then mustn't grow.
  within_allowance =
    after.bytes_of(tx.user_id) <= max(max_bytes_per_user, before.bytes_of(tx.user_id))
  tx.guard_rule("a user's jobs take no more than their share of the store", within_allowance)

  // Rules 2 and 6.
  starts_once = jobs.all_changes(before.jobs, (_, was, now) => match (was, now) {
    (some(a), some(b)) if not a.is_waiting() => a.run?.started_at == b.run?.started_at
    _ => true
  })

  starts_whole = jobs.all_changes(before.jobs, (id, was, now) => {
    was?.run is not none
      or now?.run is none
      or assignments.count_by(it => it.job, id) == now?.need.machines
  })

  tx.guard_rule("a job starts once, with all of its machines", starts_once and starts_whole)
  if not tx.skips_proof {
    proved require if before.is_valid() { starts_once }
    proved require if before.is_valid() { are_started_whole(before, after) }
  }
}

fn share_rules(before: State, after: State, edit tx: Tx) {
  State { machines, jobs, assignments, .. } = after

  // Rules 2 and 3.
  only_at_start = assignments.all_changes(
    before.assignments,
    ((_, id), was, now) => match (was, now) {
      (_, none) => true
      (some(a), some(b)) => a.share == b.share
        and (b.stop_at <= a.stop_at
          or (after.is_deadline(id, b.stop_at) and not before.has_outcome(id)))
      (none, some(new)) => not before.has_started(id)
        and after.has_started(id)
        and jobs.read(id, job => job.need.share) == new.share
        and jobs.read(id, job => job.need.deadline(tx.now)) == new.stop_at
    },
  )
  tx.guard_rule("a job is given what it asked for as it starts, and no more later", only_at_start)
  if not tx.skips_proof {
    proved require if before.is_valid() { only_at_start }
  }

  // Rules 5 and 7.
  keeps_its_time = assignments.all_changes(before.assignments, ((_, id), was, now) => {
    was is none
      or now is none
      or was?.stop_at == now?.stop_at
      or after.has_outcome(id)
      or after.is_deadline(id, now?.stop_at)
  })

  tx.guard_rule("a job keeps its full time until it has an outcome", keeps_its_time)
  if not tx.skips_proof {
    proved require if before.is_valid() { keeps_its_time }
  }

  // Rule 13.
  moves_together = jobs.all_changes(before.jobs, (id, was, now) => {
    was?.run is none
      or now is none
      or was?.need == now?.need
      or after.machines_of(id)
        .all(name => after.is_deadline(id, assignments.get((name, id))?.stop_at))
  })

  tx.guard_rule("a new limit reaches every machine that has the job", moves_together)
  if not tx.skips_proof {
    proved require if before.is_valid() and before.has_true_stop_times() {
      after.has_true_stop_times()
    }
  }

  // Rules 5 and 7.
  agent = machine_of_agent(tx.user_id)
  freed_by_agent = assignments.all_changes(before.assignments, ((name, _), _, now) => {
    now is not none or agent == name or not machines.has(name)
  })

  tx.guard_rule("a share is freed only by its own agent, or with its machine", freed_by_agent)
  if not tx.skips_proof {
    proved require if before.is_valid() { freed_by_agent }
  }
}

fn outcome_rules(before: State, after: State, edit tx: Tx) {
  State { machines, jobs, assignments, .. } = after

  // Rule 6.
  keeps_outcome = jobs.all_changes(before.jobs, (_, was, now) => {
    was?.outcome is none or now is none or was?.outcome == now?.outcome
  })

  ends_once = keeps_outcome and jobs.all_changes(before.jobs, (id, _, now) => {
    now?.ended_at is none or assignments.count_by(it => it.job, id) == 0
  })

  tx.guard_rule("a job's outcome is final, and it holds nothing once it has ended", ends_once)
  if not tx.skips_proof {
    proved require if before.is_valid() { keeps_outcome }
  }

  // Rule 7.
  canceled_by_owner = tx.role >= admin_role or jobs.all_changes(before.jobs, (_, was, now) => {
    now?.outcome != :canceled or was?.outcome == :canceled or now?.owner == tx.user_id
  })

  tx.guard_rule("only its owner or an administrator cancels a job", canceled_by_owner)
  if not tx.skips_proof {
    proved require if before.is_valid() { canceled_by_owner }
  }

  // Rule 7.
  agent = machine_of_agent(tx.user_id)
  reported_by_agent = jobs.all_changes(before.jobs, (id, was, now) => {
    was?.outcome is not none
      or now?.outcome is not some(:succeeded | :failed | :timed_out)
      or (agent is some(name) and before.assignments.has((name, id)))
  })

  tx.guard_rule("only a job's own agents say how it went", reported_by_agent)
  if not tx.skips_proof {
    proved require if before.is_valid() { reported_by_agent }
  }

  // Rules 5 and 7.
  lost_with_machine = jobs.all_changes(before.jobs, (id, was, now) => {
    was?.outcome is not none
      or now?.outcome != :machine_removed
      or before.machines_of(id).any(name => not machines.has(name))
  })

  tx.guard_rule("a job is given up on only if it loses a machine", lost_with_machine)
  if not tx.skips_proof {
    proved require if before.is_valid() { lost_with_machine }
  }
}

fn line_rules(before: State, after: State, edit tx: Tx) {
  State { fixed_places, weights, .. } = after

  weighed_by_admin =
    tx.role >= admin_role or weights.all_changes(before.weights, (_, was, now) => was == now)
  kept_weights = tx.keeps_rule("only an administrator changes a weight", weighed_by_admin)
  proved require kept_weights

  stays_fixed = fixed_places.all_changes(before.fixed_places, (id, was, now) => {
    if after.is_waiting(id) { was is none or was == now } else { now is none }
  })

  tx.guard_rule("a place stays fixed for as long as its job waits", stays_fixed)

  // Rule 3, which is proved but not checked. The first blocked job's place is always fixed, and no
  // change puts that job back.
  if not tx.skips_proof {
    proof first_stays_fixed(before, after)
    proved require if before.is_valid() and before.has_first_fixed() { after.has_first_fixed() }

    proof kept_if_nothing_is_taken(before, after, tx.now)
    proved require if before.is_valid() { keeps_promise(before, after, tx.now) }
  }
}
