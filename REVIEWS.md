# Reviews

## 2027-01-07, at df1f73d

I drove the built server over HTTP, on four cores. These found nothing wrong:
- 7,500 random submissions, limits, cancellations, reports, drains, weights and restarts, compared
  with a model of my own for capacity, backlogs, order, backfill, `stop_at` and refused limits.
- Eight users submitting, changing limits and reporting at once, through eight `kill -9`s. Each of
  the 4,197 accepted jobs was there once, with its last accepted limit.
- Strangers, agents' keys, repeated idempotency keys, and odd numbers, names, commands and cursors.
- 10,000 jobs of 90 days on one core, and a poll that lists 4,096 commands of 4,096 bytes.

I didn't try a full disk, a clock that's set back, or an older build's data.

### Bugs

**1. While two machines are silent, a job that jumped the line can delay the first blocked job by 90 days.**
Machines have 4 cores, and each job asks for 4 on each of its machines.
1. m1 and m2 poll. Ann submits A1 (3,600 s), which runs on m1. Bo submits B1 (2 machines, 600 s),
   which is first in line, and expected in an hour. Cy submits C1 (3,000 s), which fills the gap on m2.
2. Register m3, whose agent never polls. A limit of 7,776,000 for C1 rightly gets 409
   `would_delay_first`.
3. m2 doesn't poll for 125 s, while m1 goes on. B1 is still first, shows `machine_unresponsive`, and
   has m2 among its `held_machines`.
4. Cy sends the same limit again, and then m2 polls.

*Right answer:* 409 in step 4, and B1 expected in an hour as before. Rules 3 and 11 say so, and NOTES.md
says that the first blocked job is protected "even while it needs an unresponsive machine and shows no
expected start".

*What happened:* 200. B1 was then `first_in_line`, and expected 90 days later. Unless m3 comes up,
it waits for the job that passed it, and m1 is held for it meanwhile.

**2. On a full queue, canceling the first blocked job, or draining a machine that it needs, can be refused.**
1. Register 1,000 machines of 4,096 cores, and poll each. One has 40,000,000 MB, and the others a
   random amount from 9,980,000 to 10,000,000.
2. The administrator submits A (1 core, 30,000,000 MB, 3,600 s), which runs, and B (1,000 machines,
   4,096 cores, 100 MB, 3,600 s). A user submits C (4,096 cores, 30,000,000 MB, 3,600 s).
3. Five users submit 8,990 jobs in turn (1 core, 100 MB, 7,200 s, a command of 4,096 bytes). They all
   wait, since they would delay B.
4. Cancel B, or drain one of the smaller machines.

*Right answer:* 200, and the small jobs start. All of this is within the limits in NOTES.md, and
README.md says that a waiting job can be canceled and a machine drained.

*What happened:* three cancellations in a row, and then the drain, each got 422 `over_cpu` after a
second: "nothing was saved, so ask for less at once". There's no way to ask for less. B stayed
first, and the cluster stayed idle. This depends on the machine's speed. I saw it in 2 of 12 runs of
about this shape, and in one of those a retry worked. In the others the cancellation took 0.8 to
1.1 s, as it did with machines of 128 cores, so expect it more often on a slower server.

### For the owner to decide
README.md or NOTES.md allows each of these. I tried them, and each could hurt a user.
- **A short drain lets a job that jumped the line keep the machine.** After step 1 of bug 1, drain m2,
  set C1's limit to 7,776,000 (200), and resume m2. B1 is then expected in 90 days, and not in an hour.
  Any job's owner can put off the end of a drain in the same way.
- **A mistyped limit can't be undone.** On one machine, Ann's job runs (3,600 s), and her second one
  waits. A limit of 36 gets 200, and going back to 3,600 gets 409, so the work is lost. Even 3,601 was
  refused, to the administrator too, though the only job that it would delay is her own.
- **One agent that misses a longer limit fails the whole job.** A job on two machines was raised from
  2 s to 3,600 s, with 200. One agent stopped it at the old `stop_at`, and the other was told to stop.
- **On a long line, an expected start can be days out, and the answer doesn't say so.** On 200 machines,
  a job was expected in under 15 minutes, in a gap before the first blocked job. Once others had submitted
  3,000 jobs that couldn't use that gap, it was told 3 days.
- **A wide job's reports can stall every agent.** With 8,000 waiting jobs, each smaller than all before
  it, the reports of a 1,000-machine job took 48 s in all, and a poll waited 24 s.
- **Many readers make expected starts slow.** With 9,900 jobs on 20 machines, one reader waited 0.06 s.
  With 100 at once, they usually waited 1.5 s, and at worst 12 s. None failed, and polls stayed quick.

## 2027-01-07, second review, at 035e0f3

I looked where the review above didn't, and didn't retry its two bugs. The code hasn't changed since.
These found nothing wrong:
- Opening 48 random queues that four older builds had saved (58cf3ad, aedab4a, 3812e79 and ff17728).
  Jobs, polls, tokens, idempotency keys and the first blocked job's start were kept, and every job ended.
- Over 48,000 expected starts, places and reasons, compared with a model of my own that plays the line
  forward, with machines that were draining, silent, down, or removed and registered again.
- 1,000 agents polling every 5 s for four minutes, while 20 users kept the queue full. No request
  took over 0.3 s, and every machine was responsive at the end.
- Data files that were cut short, changed or missing, a linked data folder, and a second server on
  the same one. It kept every job or refused to start, except that a journal cut in half after a
  `kill -9` lost its later jobs, with a line in the log.
- Filling a memory limit of 256 MB. Submissions got 507, and polls and reports went on.

To fill the disk, I set the built server's file size limit to 0, and also used `set_disk_fault(:full)`
in a scene. Both fail every write. I didn't fill a real file system, where the store's small reserve
may put off bug 1. I moved the clock only in scenes.

### Bugs

**1. A full disk is held against the agents, and the first blocked job loses its machines for 30 days.**
Machines have 4 cores, and each job asks for 4 on each of its machines.
1. m1, m2 and m3 poll, in that order. Ann submits A1 (3,600 s), which runs on m1, and A2 (7,776,000 s),
   which runs on m2.
2. Bo submits B1 (2 machines, 600 s), which is expected in an hour, and holds m1 and m3. Cy submits
   C1 (2,592,000 s), which waits with `would_delay_first`.
3. Do either of these:
   - (a) Stop the server for 130 s, start it on a full disk, and free the disk 5 s later. The agents
     next poll 3 s after that.
   - (b) Leave the server running, with the disk full for 125 s, and then free it. All three agents
     poll every few seconds throughout.

*Right answer:* C1 still waits, and B1 is expected at the same time as before, as they are after (a)
with a good disk. NOTES.md says that a machine is unresponsive after 90 to 120 seconds without a
poll, and that "the time that the server was down doesn't count". In (a) the server has been up for
8 s, and in (b) no agent has missed a poll. So rule 3 still protects B1.

*What happened:* in both, C1 started on m3 once the disk was freed, and B1 was then expected in 30 days.
That lasts after every agent has polled. In (a), all three machines showed `is_responsive: false` 8 s
after the start. Polls got 507 and no assignments while the disk was full, though other reads worked.
This depends on timing. On the built server, I saw (a) in 6 of 8 runs with the disk full for 2 to 30 s,
and (b) in 3 of 3. Scenes showed both.

**2. After the clock is set back, a dead machine stays responsive, and is given new jobs.**
1. m1 and m2 poll. Set the server's clock back an hour (`move_clock(-1h)`).
2. m1 never polls again, while m2 polls every minute for 30 minutes.
3. Submit a job (1 machine, 4 cores, 60 s).

*Right answer:* m1 is unresponsive after two minutes, and down 900 s later, as NOTES.md says. The job
runs on m2, which is idle. NOTES.md and README.md allow for a clock that's set back, and make no
exception here.

*What happened:* after 30 minutes, m1 showed `is_responsive: true` and `is_down: false`. The job was
shown as `running` on m1, where nothing will launch it, and jobs aren't retried.

### For the owner to decide
README.md or NOTES.md allows each of these, or doesn't say. I tried them, and each could hurt a user.
- **A two-minute reboot can cost the first blocked job a month.** After step 2 of bug 1, m1 is silent
  for 125 s. C1 takes m3, and B1 goes from an hour to 30 days, though m1 is back long before A1 ends.
  The same happened when no agent could reach the server for 130 s, when its process was paused that
  long, and when its clock jumped 150 s forward. The job keeps its hold only if no other
  machine is large enough, however long that one is busy for.
- **A job that's slow to stop lets a long one past.** On three machines, A (2 machines) runs and
  B (2 machines) waits. A is canceled, and a 30-day job at once takes the idle machine. One of A's
  agents reported and the other had died, so B was then expected in 30 days.
- **An administrator can never be shut out.** A new `ADMIN_NAME` adds a second one, but the first's
  token still works. Removing the first, or setting their password, gets 403 `outranked`. So someone
  who has left, or a leaked password, can go on running commands on every machine.
- **Ten jobs that can't start can close the queue.** On 1,000 machines, with one drained, five users each
  submitted two jobs that need them all. Every core was idle, and even the administrator's one-core job
  got 409 `queue_full`.
- **A job that ran out of time can show `failed`.** It did when an agent reported `{}` 50 ms before
  `stop_at`, as one with a fast clock would. It also did when one part exited with 1 after the limit,
  just before the other was reported as stopped. The user isn't told that a longer limit would help.
- **A server that's short of memory can refuse its agents.** With `STET_MEMORY=64M` filled by 5,278
  waiting jobs, a report that would have started 4,096 of them got 507, and so did the next poll.
  README.md doesn't say how much memory to allow.
