# Notes

## Rules that must always hold
1. A machine is never assigned more cores or memory than it has.
2. A job gets all of its machines together, or none.
3. No submission, ending job, or change of a weight or a limit ever puts another job ahead of the
   first blocked job, or puts back its start. So a job starts out of turn, or gets more time, only if
   running to its full limit wouldn't delay that job, whichever of the unresponsive machines in
   service come back: all, some or none.
4. A job isn't kept waiting if it fits now and wouldn't delay the first blocked job in any of those
   events.
5. A draining machine gets no new work, and finishes what it has.
6. A job that was accepted is never lost, and never started twice.
7. Only a job's owner and the administrators can see it, cancel it or change its limit. An agent can
   only see and report the work of its own machine.
8. No machine is ever held for a job that can't start without a down machine.
9. A machine going down, or coming back, never costs a job its place in line, and never stops or
   restarts a running one.
10. Once a waiting job's owner has no older job left, no newer job ever moves ahead of it in line.
11. A user's own waiting jobs always stand in the order submitted.
12. Changing a limit never costs a job its place in line, never restarts it, and never changes its
    command, machines, cores or memory.
13. While a job is running, every machine that still has it is told the same `stop_at`: its start plus
    the limit that the job shows.
14. A request within the documented limits is never refused because of the jobs that it lets start,
    and nor is a timer's change.
15. Only an administrator can set someone else's password.
16. Only a later administrator can remove an administrator, so there is always one left.

## Other rules
README.md gives the rest, including the limits and the order of the line.

### Machines
- A machine turns unresponsive once it has kept the server waiting for 90 to 120 seconds, for a poll
  or for a report that's due, and then gets no new work. A poll that can't be saved, as on a full
  disk, doesn't count. While the machine is responsive, reporting an overdue job counts as a poll.
- A restart gives every agent its full time again, to poll and to report. So a machine that's
  unresponsive or down over a job that it can't stop is responsive again if it polls then.
- The wait for down begins when a machine is registered or turns unresponsive. It begins again at
  each restart, even in older data, or once that can be saved if the disk is full. Within 5 seconds of
  its end, and with no request, the machine is down and the jobs that can then start have started.
  It stays down, even through a restart, until it's responsive.
- If the clock is set back, then within 5 seconds any wait for unresponsive or for down that would
  end later than a new one begins again. That includes the wait for a job that has been told to stop,
  though its `stop_at` stays as it was. A job that had only passed its limit follows the clock.

### Jobs
- Machines that are out of service count toward whether a new job could ever fit. If its machines are
  removed later, it waits until others are added or it's canceled.
- A job's share of a machine is freed only by that machine's report, or by removing the machine. The
  first blocked job relies on each share coming back when it's due, so a late report does delay it.
- If one part of a job fails, the others are told to stop, and the first thing that went wrong is the
  outcome. Nothing is retried.
- An agent is believed: exit code 0 is a success, even if it's reported after the limit.
- Canceling a job that already has another outcome gets 409.
- A longer limit may put back any waiting job but the first blocked one. That one is protected from
  administrators too, and even while it shows no expected start. So a shorter limit that brings its
  start forward can't be raised back.
- A longer limit isn't new work, so a job on a draining or down machine may have one.
- Toward its owner's 50 MB, a job counts as its command, 400 bytes, and 100 for each machine. A
  submission that would pass that pushes out their jobs that ended longest ago.

### The line
- A backlog counts an older waiting job whatever it's waiting for. It counts a started job's cores on
  each machine until that share is freed, even if the job is stopping or the machine is out of service.
- Newly fixed places keep their order, behind those fixed earlier. Until its place is fixed, a job
  that lacks machines in service can be overtaken like any other.
- In older data every weight is 10, and the job that was first blocked when the oldest came first
  stays first. Its place is fixed, as are those of the jobs ahead of it. If the disk is full as the
  data is opened, that's saved with the first change that can be, for the line as that change leaves it.
- Of the machines that a job may take, it gets the fullest, and those that cost the first blocked job
  nothing come first.
- An idle machine that's unresponsive could come back at any moment. If the first blocked job could
  then start, even a one-second job waits for the room that it would use, until that machine polls, is
  drained or is down.
- If a gap opens only because the clock was set back, or because a job has passed its limit
  unreported, any agent's poll fills it. Polls look for such gaps at most once a second.

### Expected starts
- The first blocked job's outlook relies on as few unresponsive machines as it can, and never on
  those that are out of service. So if it needs any, it holds every responsive machine that's large
  enough. If it needs none, it's told the start that the responsive ones allow.
- A forecast supposes that each share leaves its owner's backlog at its `stop_at`, even on a machine
  that's out of service. It also supposes that an unresponsive machine neither returns nor goes down.
- When the line is too long to forecast exactly, the rest of it is forecast strictly in the order that
  it then has.

### Accounts
- A new account inherits nothing from a removed one of the same name, such as its weight or its role.
- Each new administrator's `role` is one higher than any other, so they're later whatever the clock
  says. Those in older data all have role 1, and are in the order of the clock when each was added.
- A password that an administrator sets is never logged, or saved as it was sent.
