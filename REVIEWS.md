# Reviews

## 2027-01-07, at df1f73d

I drove the built server over HTTP, on four cores. These found nothing wrong:
- 7,500 random submissions, limits, cancellations, reports, drains, weights and restarts, compared
  with a model of my own for capacity, backlogs, order, backfill, `stop_at` and refused limits.
- Eight users submitting, changing limits and reporting at once, through eight `kill -9`s. Each of
  the 4,197 accepted jobs was there once, with its last accepted limit.
- Strangers, agents' keys, repeated idempotency keys, and odd numbers, names, commands and cursors.
- 10,000 jobs of 90 days on one core, and a poll that lists 4,096 commands of 4,096 bytes.

I didn't try a full disk, a clock that's set back, or an older build's data.

### Bugs

**1. While two machines are silent, a job that jumped the line can delay the first blocked job by 90 days.**
Machines have 4 cores, and each job asks for 4 on each of its machines.
1. m1 and m2 poll. Ann submits A1 (3,600 s), which runs on m1. Bo submits B1 (2 machines, 600 s),
   which is first in line, and expected in an hour. Cy submits C1 (3,000 s), which fills the gap on m2.
2. Register m3, whose agent never polls. A limit of 7,776,000 for C1 rightly gets 409
   `would_delay_first`.
3. m2 doesn't poll for 125 s, while m1 goes on. B1 is still first, shows `machine_unresponsive`, and
   has m2 among its `held_machines`.
4. Cy sends the same limit again, and then m2 polls.

*Right answer:* 409 in step 4, and B1 expected in an hour as before. Rules 3 and 11 say so, and NOTES.md
says that the first blocked job is protected "even while it needs an unresponsive machine and shows no
expected start".

*What happened:* 200. B1 was then `first_in_line`, and expected 90 days later. Unless m3 comes up,
it waits for the job that passed it, and m1 is held for it meanwhile.

**2. On a full queue, canceling the first blocked job, or draining a machine that it needs, can be refused.**
1. Register 1,000 machines of 4,096 cores, and poll each. One has 40,000,000 MB, and the others a
   random amount from 9,980,000 to 10,000,000.
2. The administrator submits A (1 core, 30,000,000 MB, 3,600 s), which runs, and B (1,000 machines,
   4,096 cores, 100 MB, 3,600 s). A user submits C (4,096 cores, 30,000,000 MB, 3,600 s).
3. Five users submit 8,990 jobs in turn (1 core, 100 MB, 7,200 s, a command of 4,096 bytes). They all
   wait, since they would delay B.
4. Cancel B, or drain one of the smaller machines.

*Right answer:* 200, and the small jobs start. All of this is within the limits in NOTES.md, and
README.md says that a waiting job can be canceled and a machine drained.

*What happened:* three cancellations in a row, and then the drain, each got 422 `over_cpu` after a
second: "nothing was saved, so ask for less at once". There's no way to ask for less. B stayed
first, and the cluster stayed idle. This depends on the machine's speed. I saw it in 2 of 12 runs of
about this shape, and in one of those a retry worked. In the others the cancellation took 0.8 to
1.1 s, as it did with machines of 128 cores, so expect it more often on a slower server.

### For the owner to decide
README.md or NOTES.md allows each of these. I tried them, and each could hurt a user.
- **A short drain lets a job that jumped the line keep the machine.** After step 1 of bug 1, drain m2,
  set C1's limit to 7,776,000 (200), and resume m2. B1 is then expected in 90 days, and not in an hour.
  Any job's owner can put off the end of a drain in the same way.
- **A mistyped limit can't be undone.** On one machine, Ann's job runs (3,600 s), and her second one
  waits. A limit of 36 gets 200, and going back to 3,600 gets 409, so the work is lost. Even 3,601 was
  refused, to the administrator too, though the only job that it would delay is her own.
- **One agent that misses a longer limit fails the whole job.** A job on two machines was raised from
  2 s to 3,600 s, with 200. One agent stopped it at the old `stop_at`, and the other was told to stop.
- **On a long line, an expected start can be days out, and the answer doesn't say so.** On 200 machines,
  a job was expected in under 15 minutes, in a gap before the first blocked job. Once others had submitted
  3,000 jobs that couldn't use that gap, it was told 3 days.
- **A wide job's reports can stall every agent.** With 8,000 waiting jobs, each smaller than all before
  it, the reports of a 1,000-machine job took 48 s in all, and a poll waited 24 s.
- **Many readers make expected starts slow.** With 9,900 jobs on 20 machines, one reader waited 0.06 s.
  With 100 at once, they usually waited 1.5 s, and at worst 12 s. None failed, and polls stayed quick.
