# Batch queue with backfill

This is an HTTP service for a company whose people share a set of machines, and run both quick scripts
and large jobs that need several machines at once. A user submits a command with the cores, memory and
time that it needs, and is told when it should start and why it has to wait. An administrator makes
the accounts and registers the machines. On each machine an *agent*, which you supply, polls for its
jobs, runs them and reports how they ended.

Users take turns in one line. The first job in it that can't start yet, but that the machines could
hold, is the *first blocked job*. The queue works out its earliest start and holds machines for it, so
small jobs can't keep a large one waiting. Jobs behind it fill the idle capacity, but only if running
to their full limits wouldn't delay it. That's called *backfill*.

## Running it

Build the server, which takes a few minutes, and start it with its first administrator:

    stet build
    ADMIN_NAME=root ADMIN_PASSWORD='a long password' tmp/main

It listens on `HOST` and `PORT` (127.0.0.1:8080), and keeps its data in the folder `DATA` (data).
`DOWN_AFTER_SECONDS` (900) is how long a machine may be unresponsive before it's down. The server
won't start unless that's a whole number from 1 to 86,400. Allow it 512 MB of memory for a full queue,
and more for the jobs that have ended, since it refuses writes with 507 when memory is short.

In another shell, log in, register a machine, and play its agent with `curl`:

    api() { curl -s "127.0.0.1:8080$2" -H "Authorization: Bearer $1" ${3:+--json "$3"}; echo; }
    field() { sed "s/.*\"$1\":\"\([^\"]*\)\".*/\1/"; }

    ROOT=$(curl -s 127.0.0.1:8080/login --json '{"name":"root","password":"a long password"}' | field token)
    KEY=$(api $ROOT /machines '{"name":"m1","cores":8,"memory_mb":32000}' | field key)
    api $KEY /agent/poll '{}'

Within two minutes, submit three jobs. `build` takes half of the machine, `train` has to wait for all
of it, and `lint` is short enough to fill the gap:

    job() { api $ROOT /jobs "{\"command\":\"$1\",\"cores\":$2,\"memory_mb\":1000,\"limit_seconds\":$3}" | field id; }
    BUILD=$(job build 4 3600)
    TRAIN=$(job train 8 7200)
    LINT=$(job lint 2 300)
    api $ROOT /jobs/$TRAIN

The reply says that `train` is `first_in_line`, and is expected to start in an hour. The agent's next
poll lists `build` and `lint`. Once it has reported those, the poll after that lists `train`:

    api $KEY /agent/poll '{}'
    for id in $BUILD $LINT; do api $KEY /agent/jobs/$id/report '{"exit_code":0}'; done
    api $KEY /agent/poll '{}'

Nobody can sign up by themselves, since a job runs a command on the company's machines. Add each user
with `POST /users`.

**When an administrator leaves,** a later one can remove them. If there isn't one yet:

1. Restart the server with an `ADMIN_NAME` that's new, and isn't any account's name, and a new
   `ADMIN_PASSWORD`. That adds an administrator.
2. Log in as that one, and find the old one's `id` in `GET /users`.
3. `DELETE /users/:id`. Their password and tokens stop working, and their jobs are canceled. Starting
   with their name again doesn't bring them back.
4. Remove any accounts that they made for themselves, and replace any passwords and machine keys that
   they know.

Removing yourself or a later administrator gets 403, as does setting any administrator's password.

## Limits

- There may be 1,000 machines, each with up to 4,096 cores and 1,000,000,000 MB.
- A command may have 4,096 bytes, and a time limit may be 90 days.
- A job that the registered machines could never hold is refused with 422.
- A user may have 2,000 jobs that haven't ended, and the whole queue 10,000. Each job counts once for
  every machine that it needs. Past that, a submission gets 409.
- Jobs that can't start still count toward a full queue. So ten jobs that each need all 1,000 machines
  fill it while one is draining, and then nobody can submit another.
- A job is forgotten 90 days after it ends, or sooner if its owner's jobs would take over 50 MB.
- On a very long line, an expected start can be days out, and the answer doesn't say so. Many readers
  at once also make it slow. With 9,900 jobs, 100 readers usually waited 1.5 s, and at worst 12 s.

`slow/full_queue.py tmp/main` fills the queue to these limits, in about ten minutes. On four cores, a
write then took up to about 0.3 s, and reading expected starts up to about 0.7 s. A write that starts
9,000 jobs takes about a second, or 6 s on a very busy server, and other writes wait for it. In the
worst case, each job in a full line is smaller than all before it. The reports of a 1,000-machine job
can then hold up other writes for about a minute.

## The order of the line

A waiting job's *backlog* is the cores that its owner's older jobs hold or are waiting for. Each
account has a *weight*, which is 10 until an administrator changes it. Jobs stand in line by backlog
divided by weight, lowest first, and a tie goes to the older job. So each user's own jobs are oldest
first, and the line is reordered as jobs end.

The exception is a *fixed* place. As soon as a job is the first blocked job, its place is fixed, along
with those of any jobs ahead of it that lack machines in service. Fixed places come before all
others, and last until the job starts or is canceled.

A machine is *in service* unless it's draining or down. A job that can't do without one that's out of
service holds nothing and stays in line, and later jobs pass it until enough machines are back.

Say that there's one machine with 4 cores, and each job takes 2. Ann submits A1 to A5, and then Bo
submits B1 and B2. A1 and A2 run, and the line is:

| Place | 1 | 2 | 3 | 4 | 5 |
|-|-|-|-|-|-|
| Job | A3 (fixed) | B1 | B2 | A4 | A5 |
| Backlog | 4 | 0 | 2 | 6 | 8 |

If Ann's weight were 30, A4 would tie with B2 (6/30 and 2/10), and go ahead of it as the older job.

**A newcomer still waits for cores to come free,** since nothing that's running is stopped. Here B1
is second in line, but it can't start until both A1 and A2 have ended.

## The API

Bodies are JSON, and a token or a key goes in `Authorization: Bearer`. To retry a submission safely,
send an `Idempotency-Key` header. A list that has a `next` goes on at `?from=NEXT`.

| Who | Route | What it does |
|-|-|-|
| Anyone | `POST /login` | Takes `name` and `password`, and returns a `token` |
| Users | `POST /jobs` | Takes `command`, `limit_seconds`, `machines` (1 if left out), and the `cores` and `memory_mb` for each machine |
| | `GET /jobs`, `GET /jobs/:id` | Your jobs, newest first. An administrator sees everyone's |
| | `POST /jobs/:id/cancel` | Cancels a waiting or running job |
| | `POST /jobs/:id/limit` | Takes a new `limit_seconds` for a waiting or running job |
| | `GET /machines` | Each machine's size and load, and whether it `is_responsive`, `is_down` or `is_draining` |
| | `GET /usage` | Lists `users`, each with its `id`, `name`, `weight`, `assigned_cores` and `waiting_cores`. An administrator sees every account, and others just their own |
| | `POST /password`, `POST /logout` | The first takes `old_password` and `password` |
| Administrators | `POST /machines` | Takes `name`, `cores` and `memory_mb`, and returns the agent's `key`, just once |
| | `POST /machines/:name/drain`, `/resume` | Stops giving it new work, or starts again |
| | `POST /machines/:name/key` | Replaces its key |
| | `DELETE /machines/:name` | Removes a draining machine, and gives up on any jobs that it still has |
| | `POST /users`, `GET /users`, `DELETE /users/:id` | The first takes `name` and `password`. Removing a user, or an earlier administrator, cancels their jobs |
| | `POST /users/:id/password` | Takes a new `password` for a user who isn't an administrator. Their tokens stop working, and their jobs go on. Whoever sets it can log in as them, until they change it |
| | `POST /users/:id/weight` | Takes any account's new `weight`, from 1 to 100. It applies at once, also to jobs that are waiting |
| Agents | `POST /agent/poll` | Lists the machine's `assignments` |
| | `POST /agent/jobs/:id/report` | Takes `exit_code`, or `{}` if the agent stopped the job or never launched it |

A job's `status` is `waiting`, `running`, `stopping` or `ended`. Its `outcome` is `succeeded`,
`failed`, `timed_out`, `canceled` or `machine_removed`. A job that its agent stops before `stop_at`,
unasked, shows `failed` and not `timed_out`. That can happen if the agent's clock is fast, or if it has
missed a longer limit.

**A time limit counts from assignment,** and the job is only launched at its agent's next poll. So
allow for that wait in `limit_seconds`, or a very short job may time out without ever running.

**Changing a limit.** A job's owner or an administrator can move its limit up or down. A waiting job
keeps its place, and starts at once if it can now fill a gap. A running job's limit still counts from
its assignment. Ask in good time, since an agent that hasn't polled still has the old `stop_at`, and
stops the job then. A change that can't be made gets 409, and leaves everything as it was.

| `error` | Why |
|-|-|
| `over` | The job is stopping or has ended |
| `limit_passed` | The new limit has already run out. To stop a job, cancel it |
| `would_delay_first` | The job is running, and the longer limit would put back the first blocked job's start, or could if unresponsive machines come back |

**Expected starts.** When you `GET` a waiting job, its `outlook` has its `place_in_line`, its
`backlog_cores`, whether `is_place_fixed`, an `expected_start`, a `reason` and an `explanation` in
words. The first blocked job also has `held_machines`, which are those that it could start on.

| `reason` | The job |
|-|-|
| `first_in_line` | Is the first blocked job. Later jobs and longer limits can't push its start back, while agents answer and report on time |
| `awaiting_stop` | Is that job, and only waits for agents to report jobs that are due to stop |
| `machine_unresponsive` | Is that job, and needs a machine that's unresponsive, but isn't down yet |
| `no_room` | Is behind that job, and doesn't fit now |
| `would_delay_first` | Fits now, but would delay that job, or could if unresponsive machines come back |
| `too_few_machines` | Wouldn't fit on the machines that aren't draining or down, even if they were idle |
| `starting` | Is about to start |

The expected start supposes that every job runs to its limit, that parts which end together are
reported together, and that no more jobs arrive. So for jobs behind the first it can move either way.
It allows for the line being reordered as jobs end, so a job further back may be told an earlier
start. It's null if it depends on a machine coming back into service.

**An agent** should poll every few seconds. Each assignment has the `job`, its `command`, `cores`,
`memory_mb` and `machines`, a `stop_at` time, and an `action`, which is `run` or `stop`. It's listed
in every poll until it's reported, so the agent has to remember what it has launched. The agent
enforces the limits: it kills the job at `stop_at` or on `stop`, and then reports. Follow the
`stop_at` of the latest poll, since a new limit moves it either way. Repeating a report is harmless.

**A dead machine.** A machine is unresponsive until its first poll, and again after about two minutes
without one, or without reporting a job that it should have stopped. Until it's down, it may come
back, as after a reboot. So no job passes the first blocked job, or gets more time, if that would
delay it when all, some or none of the unresponsive machines return. After `DOWN_AFTER_SECONDS` of
that, the machine is *down*, and out of service until it's responsive again. Jobs that are already on
it keep their shares. To give up on those, drain the machine and remove it.

## How sure it is

The numbers are those of the rules in NOTES.md. Every rule on who may see or do something trusts
sign-in, and each route to pass on the real caller. Those two are only tested.

**Proved of the stored data,** for every route and timer, including any that's added later
(src/stored_rules.stet):
- No machine is assigned more cores or memory than it has (1).
- A job starts on exactly as many machines as it asked for, with the share that it asked for on each,
  planned for its full limit. It gets nothing more later, except time from a new limit (2).
- Until a job has an outcome, each share that it still has is due to stop at its start plus its
  limit (13).
- Only its owner or an administrator changes a job's limit, and not once it's stopping or has
  ended (7).
- The first blocked job stays first until it starts or is canceled, or machines enter or leave service.
  No job that starts or gets more time puts back its earliest start, whichever of the unresponsive
  machines in service come back (3). That includes the change in which a machine falls silent or
  returns. A new limit is checked against those starts on every call. The real start can still be later:
  - The earliest start supposes that agents report each job by its limit.
  - A machine that it would have used may not come back.
  - A job isn't protected until it's first, or while it lacks machines in service, as during a drain.
    Jobs that start or get more time meanwhile can delay it.
- The first blocked job's place is always fixed. A fixed place lasts as long as its job waits, and no
  job moves ahead of it in line (3).
- A user's own waiting jobs stand in the order submitted (11, with src/proofs/line.stet).
- Only an administrator changes a weight.
- A machine that's draining or down gets no new job, though those that it has may get more time (5).
- A job keeps its share of a machine until that agent reports it, or the machine is removed. Its
  `stop_at` comes forward only with a shorter limit, or once it has an outcome (5).
- A down machine stays down until it's responsive again, and no longer.
- A job is kept until it has ended, with the owner, command, machine count, cores and memory that it
  was submitted with. It starts at most once, and its outcome is final (6 and 12).
- Only its owner or an administrator cancels a job, and only its own agents say that it succeeded,
  failed or timed out. Its one other outcome needs the removal of a machine that it's on, and only an
  administrator manages machines (7).

These proofs start from an empty store, and show that each change leaves it in order
(src/stored_facts.stet). Nothing checks that of data which an older build saved. They trust Stet's
store, and say nothing of a change that's refused or panics, which saves nothing.

**Proved of one round of scheduling** (src/node.stet, src/reservation.stet and src/round.stet), for
any machines and any line of jobs:
- It promises the first blocked job the earliest time at which that could start on the machines that
  it may rely on (NOTES.md says which). Whatever it starts later in the same round, that job can still
  start as early, whichever unresponsive machines come back, even if every job runs to its limit (3).
- A job that has room starts, unless every choice of machines would delay the first blocked job in
  one of those events (4).

**Proved of single functions:**
- The scheduler is given just the machines in service, with their stored loads, and every waiting job
  in the order described above, with the right backlogs, compared exactly (src/dispatch.stet and
  src/line.stet).
- A round leaves the jobs that still wait in the order that they had, whatever it starts or fixes,
  once older data has been upgraded (src/dispatch.stet).
- If a job's owner has no older job left, any newer job that's ahead of it has a fixed place
  (src/proofs/line.stet). Rule 10 follows from these two, but that last step is only tested.
- A round holds machines only for a job that can do without any that's down (8, src/dispatch.stet and
  src/round.stet).
- The timer marks as down just the machines whose stored wait has run out. Neither that nor a poll
  disturbs a running job or reorders the line, though waiting jobs may start (9, src/queue.stet).
- A limit that's accepted is the one that the job then has, and the jobs that still wait keep their
  order, once older data has been upgraded (12, src/queue.stet).
- Draining a machine leaves every running job as it was (5, src/queue.stet).
- Making room for a user's new job forgets only their own jobs that have ended (6, src/queue.stet).
- Looking up or listing jobs gives a user only their own, unless they're an administrator, and someone
  else's job gets the very same refusal as one that doesn't exist (7, src/jobs.stet).
- A poll lists all of that machine's jobs, and no others, with the cores, memory and `stop_at` that
  were assigned. It says to stop any that has an outcome (1 and 7, src/agents.stet). That it says
  `run` for the others, until their limits pass, is only tested.

The last two trust each route to send that answer. They don't hide how busy the queue is, which any
user can tell from the machines' load and their own jobs' outlooks.

**Checked on every change,** which is refused otherwise: the rules on stored data above, apart from
those on the first blocked job and on a user's own order. That a fixed place lasts is checked too. That
a user's jobs take at most 50 MB is only checked. Each submission checks that its id sorts after all
others, so that it counts as the newest.

**Only tested:**
- That a round is run after every event that could let a job start, and is asked about every waiting
  job. So that's rule 4 from one event to the next, and rule 3 in a change that makes another job the
  first. Random events on an uneven cluster are compared with a model that tries every choice of
  machines, and every set of silent ones that could come back (src/dispatch.tests).
- That no place is fixed beyond the first blocked job's, and what an outlook and `GET /usage` show.
  The same random events, with three users and changing weights, are compared with a slow model of the
  order (src/order_model.tests).
- That a limit is refused only when it has to be, that one which has run out is refused, and that no
  other job is disturbed. The same random events include new limits. That a job shows its stored limit
  is tested through the routes.
- That the first blocked job of older data stays first (src/older_data.tests).
- Which outcome a job gets, that its agents are told its other machines, and that a list of jobs
  leaves none out.
- The expected starts, by playing the queue forward (src/outlook.tests).
- That new ids do sort last, even across a restart with the clock set back.
- That valid requests are accepted, signing in, and what each route sends to other users and agents.
- That only an administrator sets someone else's password (15), and what a reset does. Stet's
  server/members checks the role, and package.stet keeps the opt-out from that check to
  src/admins.stet, which may not set passwords.
- That only a later administrator removes an administrator (16). Among those that an older build added,
  that trusts the clock not to have been set back past the earlier one in between.
- When a machine counts as unresponsive, when its wait begins and ends, and that the timer then runs,
  also after the clock is set back.
- That each route and timer goes through when it lets 8,990 jobs start (14). Such a change may take
  60 s of CPU time (src/round_limits.stet), and a new route that runs a round has to ask for that.
- The quotas, and surviving crashes and disk faults.
