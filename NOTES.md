# Notes

## Open questions
- **Does a job keep its place while the machines that it needs are out of service?** If they're
  draining, it holds nothing, and later jobs pass it until enough machines are back. If their agents
  have only stopped answering, it goes on holding the others, since a short outage shouldn't cost it
  its turn. That can leave machines idle until an administrator drains the dead one.
- **Is a job's time limit counted from its assignment, or from its launch?** From its assignment,
  since that's the only end that can be planned for. So the wait for the agent's next poll comes out
  of the job's time.
- **Who may submit jobs?** A job runs a command on the company's machines, so nobody can sign up.
  An administrator makes each account.

## Rules that must always hold
1. A machine is never assigned more cores or memory than it has.
2. A job gets all of its machines together, or none.
3. A job passes the first blocked job only if running to its full limit wouldn't delay that job.
4. A job isn't kept waiting if it fits now and wouldn't delay the first blocked job.
5. A draining machine gets no new work, and finishes what it has.
6. A job that was accepted is never lost, and never started twice.
7. Only a job's owner and the administrators can see or cancel it, and an agent can only see and
   report the work of its own machine.
