// The terms of the claims in liveness.stet.
part of liveness

// No machine has changed, except that this one may be responsive for longer, and no longer down.
spec fn only_hears(before: State, after: State, name: Str) -> Bool {
  every other: Text {
    after.machines.row(other) == before.machines.row(other)
      or (other == name
        and before.machines.row(other) is some(was)
        and after.machines.row(other) is some(machine)
        and machine.responsive_until is not none
        and machine == Machine {
          ..was,
          responsive_until: machine.responsive_until,
          down_at: none,
          is_down: false,
        })
  }
}

spec fn after_wait(row: Machine?, due_by: Moment) -> Machine? {
  if row is some(machine) and machine.down_at is some(time) and time <= due_by {
    Machine { ..machine, down_at: none, is_down: true }
  } else {
    row
  }
}

spec fn keeps_stop_times(before: State, after: State) -> Bool {
  every key: (Text, Text) {
    after.assignments.row(key)?.stop_at == before.assignments.row(key)?.stop_at
  }
}

// Rule 9. Every job and share is as it was, except that waiting jobs may have started. The others
// keep their order.
spec fn disturbs_no_job(before: State, after: State) -> Bool {
  every key: (Text, Text) {
    if before.assignments.row(key) is some(held) { after.assignments.row(key) == held }
  }
    and every id: Text {
      after.jobs.row(id) == before.jobs.row(id)
        or (before.jobs.row(id) is some(was)
          and after.jobs.row(id) is some(job)
          and was.is_waiting()
          and job == Job { ..was, run: job.run })
    }
    and if before.is_line_upgraded { keeps_order(before, after) }
}
