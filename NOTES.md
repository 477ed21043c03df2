# Notes

## Rules that must always hold
1. A machine is never assigned more cores or memory than it has.
2. A job gets all of its machines together, or none.
3. No submission, ending job, or change of a weight or a limit ever puts another job ahead of the
   first blocked job, or puts back its start. So a job starts out of turn, or gets more time, only if
   running to its full limit wouldn't delay that job, whichever of the unresponsive machines in
   service come back: all, some or none.
4. A job isn't kept waiting if it fits now and wouldn't delay the first blocked job in any of those
   events.
5. A draining machine gets no new work, and finishes what it has.
6. A job that was accepted is never lost, and never started twice.
7. Only a job's owner and the administrators can see it, cancel it or change its limit. An agent can
   only see and report the work of its own machine.
8. No machine is ever held for a job that can't start without a down machine.
9. A machine going down, or coming back, never costs a job its place in line, and never stops or
   restarts a running one.
10. Once a waiting job's owner has no older job left, no newer job ever moves ahead of it in line.
11. A user's own waiting jobs always stand in the order submitted.
12. Changing a limit never costs a job its place in line, never restarts it, and never changes its
    command, machines, cores or memory.
13. While a job is running, every machine that still has it is told the same `stop_at`: its start plus
    the limit that the job shows.
14. A request within the documented limits is never refused because of the jobs that it lets start,
    and nor is a timer's change.
15. Only an administrator can set someone else's password.
16. Only a later administrator can remove an administrator, so there is always one left.

## Other rules
- A machine is unresponsive until its first poll. It's unresponsive again after 90 to 120 seconds
  without one, or that long without reporting a job that it should have stopped. The time that the
  server was down doesn't count. While it's responsive, reporting an overdue job counts as a poll. An
  unresponsive machine gets no new work.
- A machine is down once it has been unresponsive, for whatever reason, for `DOWN_AFTER_SECONDS` on
  end. If it has never polled, that counts from its registration. Within 5 seconds, and with no
  request, it's down and the jobs that can then start have started.
- A machine stops being down as soon as it's responsive, and in no other way. A later outage gets a
  whole new wait. Draining is separate, and only an administrator changes it.
- After a restart, a down machine is still down. One that was only unresponsive begins its wait
  again, as does one in older data. If the disk is full then, the wait begins once it can be saved.
- If the clock is set back, then within 5 seconds any wait for unresponsive or for down that would
  end later than a new one begins again. That includes the wait for a job that has been told to stop,
  though its `stop_at` stays as it was. A job that had only passed its limit follows the clock.
- A poll that can't be saved, as on a full disk, doesn't count.
- A restart gives every agent its full time to report overdue jobs. So a machine that's down over a
  job that it can't stop is responsive again if it polls then, and later gets a whole new wait.
- A machine that's down or draining is out of service. A job that can't do without it holds nothing
  and stays in line, and later jobs pass it until enough machines are back.
- A backlog counts an older waiting job whatever it's waiting for. It counts a started job's cores on
  each machine until that share is freed, even if the job is stopping or the machine is out of
  service. Memory, time limits and past use don't count.
- A fixed place lasts through restarts, changes of weight, and machines coming and going. Newly fixed
  places keep their order, behind those fixed earlier.
- A job that lacks machines in service has its place fixed only once it, or a job behind it, is the
  first blocked job. Until then, other users' jobs may move ahead of it as they would of any other.
- A new account's weight is 10, even if it has a removed account's name.
- In older data every weight is 10, and the job that was first blocked when the oldest came first
  stays first. Its place is fixed, as are those of the jobs ahead of it. If the disk is full as the
  data is opened, that's saved with the first change that can be, for the line as that change leaves it.
- The first blocked job's outlook relies on as few unresponsive machines as it can, and never on
  those that are out of service. So if it needs any, it holds every responsive machine that's large
  enough. If it needs none, it's told the start that the responsive ones allow.
- An idle machine that's silent, or has never polled, could come back at any moment. If the first
  blocked job could then start, even a one-second job waits for the room that it would use, until
  that machine polls, is drained or is down.
- The first blocked job may rely on a job that's due to stop, but hasn't been reported.
- A time limit counts from the job's assignment, and not from its launch.
- A longer limit may put back any waiting job but the first blocked one. That one is protected from
  administrators too, and even while it needs an unresponsive machine and shows no expected start.
- A shorter limit may bring the first blocked job's start forward, and then can't be raised back.
- A longer limit isn't new work, so a job on a draining or down machine may have one.
- If an agent misses a longer limit, and stops the job at the old `stop_at`, the job has `failed`.
- A job's share of a machine is freed only by that machine's report, or by removing the machine. So
  an agent that reports late does delay the first blocked job.
- If a gap opens only because the clock was set back, or because a job has passed its limit
  unreported, any agent's poll fills it. Polls look for such gaps at most once a second.
- Each machine's share is freed as its own agent reports. If one part of a job fails, the others are
  told to stop, and the first thing that went wrong is the outcome. Nothing is retried.
- An agent is believed: exit code 0 is a success, even if it's reported after the limit.
- Of the machines that a job may take, it gets the fullest, and those that the first blocked job
  won't miss come first.
- A job that the registered machines could never hold is refused with 422. Those that are out of
  service count. If its machines are removed later, it waits until others are added or it's canceled.
- Canceling a job that already has another outcome gets 409.
- A forecast supposes that each share leaves its owner's backlog at its `stop_at`, even on a machine
  that's out of service. It also supposes that an unresponsive machine neither returns nor goes down.
- When the line is too long to forecast exactly, the rest of it is forecast strictly in the order that
  it then has, so a job far back may be told a start well before or after the one that it gets.
- A job is forgotten 90 days after it ends, or sooner if its owner's jobs would take over 50 MB. A
  submission then pushes out their jobs that ended longest ago. A job counts as its command, 400
  bytes, and 100 for each machine.
- There may be 1,000 machines, each with up to 4,096 cores and 1,000,000,000 MB. A command may have
  4,096 bytes, and a time limit may be 90 days.
- Counting each job once for every machine that it needs, a user may have 2,000 that haven't ended,
  and the whole queue 10,000. Past that, a submission gets 409.
- Administrators make the accounts. A job runs a command on the company's machines, so nobody can
  sign up.
- Each new administrator's `role` is one higher than any other, so they're later whatever the clock
  says. Those in older data all have role 1, and are in the order of the clock when each was added.
- An administrator can set an ordinary user's password, but no administrator's. The old password and
  all of that user's tokens stop working, and their jobs go on. The new password is never logged, or
  saved as it was sent.
