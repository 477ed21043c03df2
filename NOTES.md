# Notes

## Open questions
- **Does a job keep its place while the machines that it needs are out of service?** If they're
  draining, it holds nothing, and later jobs pass it until enough machines are back. If their agents
  have only stopped answering, it goes on holding the others, since a short outage shouldn't cost it
  its turn. That can leave machines idle until an administrator drains the dead one.
- **May a short outage cost a job its turn, if it could do without that machine?** Today it may. The
  job is then promised the later start that the responsive machines allow, and a job that fits before
  that may take a machine that was held. If the silent one comes back, the first job is left
  waiting for the one that passed it. The alternative is to hold machines for both starts, which leaves
  more of them idle while one is dead.
- **May the first blocked job rely on a job that's due to stop, but hasn't been reported?** Today it
  may, so a long job can take an idle machine that the first would need if that job turned out to be
  stuck. The alternative is to spare no machine until those reports are in.
- **Is a job's time limit counted from its assignment, or from its launch?** From its assignment,
  since that's the only end that can be planned for. So the wait for the agent's next poll comes out
  of the job's time. A job whose limit is shorter than that wait, or than an outage of the server just
  then, ends as `timed_out` without ever running. The alternative is to plan an allowance for launching.
- **Is 50 MB of history enough for a user?** That's about 90,000 short jobs. Past it, their oldest are
  forgotten early, so a user can also push a job out of an administrator's sight. The alternatives are
  to refuse their new jobs, or to keep the history on disk.
- **Who may submit jobs?** A job runs a command on the company's machines, so nobody can sign up.
  An administrator makes each account.

## Rules that must always hold
1. A machine is never assigned more cores or memory than it has.
2. A job gets all of its machines together, or none.
3. A job passes the first blocked job only if running to its full limit wouldn't delay that job.
4. A job isn't kept waiting if it fits now and wouldn't delay the first blocked job.
5. A draining machine gets no new work, and finishes what it has.
6. A job that was accepted is never lost, and never started twice.
7. Only a job's owner and the administrators can see or cancel it, and an agent can only see and
   report the work of its own machine.

## Other rules
- A machine is unresponsive until its first poll. It's unresponsive again after 90 to 120 seconds
  without one, or that long without reporting a job that it should have stopped. The time that the
  server was down doesn't count. While it's responsive, reporting an overdue job counts as a poll. An
  unresponsive machine gets no new work.
- The first blocked job relies on as few unresponsive machines as it can, and never on draining
  ones. So if it needs any, it holds every responsive machine that's large enough.
- A job's share of a machine is freed only by that machine's report, or by removing the machine. So
  an agent that reports late does delay the first blocked job.
- If a gap opens only because the clock was set back, or because a job has passed its limit
  unreported, any agent's poll fills it. Polls look for such gaps at most once a second.
- Each machine's share is freed as its own agent reports. If one part of a job fails, the others are
  told to stop, and the first thing that went wrong is the outcome. Nothing is retried.
- An agent is believed: exit code 0 is a success, even if it's reported after the limit.
- Of the machines that a job may take, it gets the fullest, and those that the first blocked job
  won't miss come first.
- A job that the registered machines could never hold is refused with 422. If its machines are
  removed later, it waits until others are added or it's canceled.
- Canceling a job that already has another outcome gets 409.
- When the line is too long to forecast exactly, the rest of it is forecast in strict order, so a
  small job far back may be told a later start than it gets.
- A job is forgotten 90 days after it ends, or sooner if its owner's jobs would take over 50 MB. A
  submission then pushes out their jobs that ended longest ago. A job counts as its command, 400
  bytes, and 100 for each machine.
- There may be 1,000 machines, each with up to 4,096 cores and 1,000,000,000 MB. A command may have
  4,096 bytes, and a time limit may be 90 days.
- Counting each job once for every machine that it needs, a user may have 2,000 that haven't ended,
  and the whole queue 10,000. Past that, a submission gets 409.
