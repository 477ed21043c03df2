# Batch queue with backfill

This is an HTTP service for a company whose people share a set of machines, and run both quick scripts
and large jobs that need several machines at once. A user submits a command with the cores, memory and
time that it needs, and is told when it should start and why it has to wait. An administrator makes
the accounts and registers the machines. On each machine an *agent*, which you supply, polls for its
jobs, runs them and reports how they ended.

Users take turns in one line. The first job in it that can't start yet, but that the machines could
hold, is the *first blocked job*. The queue works out its earliest start and holds machines for it, so
small jobs can't keep a large one waiting. Jobs behind it fill the idle capacity, but only if running
to their full limits wouldn't delay it. That's called *backfill*.

## Running it

Build the server, which takes a few minutes, and start it with its first administrator:

    stet build
    ADMIN_NAME=root ADMIN_PASSWORD='a long password' tmp/main

It listens on `HOST` and `PORT` (127.0.0.1:8080), and keeps its data in the folder `DATA` (data).
`DOWN_AFTER_SECONDS` (900) is how long a machine may be unresponsive before it's down. The server
won't start unless that's a whole number from 1 to 86,400. Allow it 512 MB of memory for a full queue,
and more for the jobs that have ended, since it refuses writes with 507 when memory is short.

In another shell, log in, register a machine, and play its agent with `curl`:

    api() { curl -s "127.0.0.1:8080$2" -H "Authorization: Bearer $1" ${3:+--json "$3"}; echo; }
    field() { sed "s/.*\"$1\":\"\([^\"]*\)\".*/\1/"; }

    ROOT=$(curl -s 127.0.0.1:8080/login --json '{"name":"root","password":"a long password"}' | field token)
    KEY=$(api $ROOT /machines '{"name":"m1","cores":8,"memory_mb":32000}' | field key)
    api $KEY /agent/poll '{}'

Within two minutes, submit three jobs. `build` takes half of the machine, `train` has to wait for all
of it, and `lint` is short enough to fill the gap:

    job() { api $ROOT /jobs "{\"command\":\"$1\",\"cores\":$2,\"memory_mb\":1000,\"limit_seconds\":$3}" | field id; }
    BUILD=$(job build 4 3600)
    TRAIN=$(job train 8 7200)
    LINT=$(job lint 2 300)
    api $ROOT /jobs/$TRAIN

The reply says that `train` is `first_in_line`, and is expected to start in an hour. The agent's next
poll lists `build` and `lint`. Once it has reported those, the poll after that lists `train`:

    api $KEY /agent/poll '{}'
    for id in $BUILD $LINT; do api $KEY /agent/jobs/$id/report '{"exit_code":0}'; done
    api $KEY /agent/poll '{}'

Nobody can sign up by themselves, since a job runs a command on the company's machines. Add each user
with `POST /users`.

**When an administrator leaves,** a later one can remove them. If there isn't one yet:

1. Restart the server with an `ADMIN_NAME` that's new, and isn't any account's name, and a new
   `ADMIN_PASSWORD`. That adds an administrator.
2. Log in as that one, and find the old one's `id` in `GET /users`.
3. `DELETE /users/:id`. Their password and tokens stop working, and their jobs are canceled. Starting
   with their name again doesn't bring them back.
4. Remove any accounts that they made for themselves, and replace any passwords and machine keys that
   they know.

Removing yourself or a later administrator gets 403, as does setting any administrator's password.

## Limits

- There may be 1,000 machines, each with up to 4,096 cores and 1,000,000,000 MB.
- A command may have 4,096 bytes, and a time limit may be 90 days.
- A job that the registered machines could never hold is refused with 422.
- A user may have 2,000 jobs that haven't ended, and the whole queue 10,000. Each job counts once for
  every machine that it needs. Past that, a submission gets 409.
- Jobs that can't start still count toward a full queue. So ten jobs that each need all 1,000 machines
  fill it while one is draining, and then nobody can submit another.
- A job is forgotten 90 days after it ends, or sooner if its owner's jobs would take over 50 MB.
- On a very long line, an expected start can be days out, and the answer doesn't say so. Many readers
  at once also make it slow. With 9,900 jobs, 100 readers usually waited 1.5 s, and at worst 12 s.

`slow/full_queue.py tmp/main` fills the queue to these limits, in about ten minutes. On four cores, a
write then took up to about 0.3 s, and reading expected starts up to about 0.7 s. A write that starts
9,000 jobs takes about a second, or 6 s on a very busy server, and other writes wait for it. In the
worst case, each job in a full line is smaller than all before it. The reports of a 1,000-machine job
can then hold up other writes for about a minute.

## The order of the line

A waiting job's *backlog* is the cores that its owner's older jobs hold or are waiting for. Each
account has a *weight*, which is 10 until an administrator changes it. Jobs stand in line by backlog
divided by weight, lowest first, and a tie goes to the older job. So each user's own jobs are oldest
first, and the line is reordered as jobs end.

The exception is a *fixed* place. As soon as a job is the first blocked job, its place is fixed, along
with those of any jobs ahead of it that lack machines in service. Fixed places come before all
others, and last until the job starts or is canceled.

A machine is *in service* unless it's draining or down. A job that can't do without one that's out of
service holds nothing and stays in line, and later jobs pass it until enough machines are back.

Say that there's one machine with 4 cores, and each job takes 2. Ann submits A1 to A5, and then Bo
submits B1 and B2. A1 and A2 run, and the line is:

| Place | 1 | 2 | 3 | 4 | 5 |
|-|-|-|-|-|-|
| Job | A3 (fixed) | B1 | B2 | A4 | A5 |
| Backlog | 4 | 0 | 2 | 6 | 8 |

If Ann's weight were 30, A4 would tie with B2 (6/30 and 2/10), and go ahead of it as the older job.

**A newcomer still waits for cores to come free,** since nothing that's running is stopped. Here B1
is second in line, but it can't start until both A1 and A2 have ended.

## The API

Bodies are JSON, and a token or a key goes in `Authorization: Bearer`. To retry a submission safely,
send an `Idempotency-Key` header. A list that has a `next` goes on at `?from=NEXT`.

| Who | Route | What it does |
|-|-|-|
| Anyone | `POST /login` | Takes `name` and `password`, and returns a `token` |
| Users | `POST /jobs` | Takes `command`, `limit_seconds`, `machines` (1 if left out), and the `cores` and `memory_mb` for each machine |
| | `GET /jobs`, `GET /jobs/:id` | Your jobs, newest first. An administrator sees everyone's |
| | `POST /jobs/:id/cancel` | Cancels a waiting or running job |
| | `POST /jobs/:id/limit` | Takes a new `limit_seconds` for a waiting or running job |
| | `GET /machines` | Each machine's size and load, and whether it `is_responsive`, `is_down` or `is_draining` |
| | `GET /usage` | Lists `users`, each with its `id`, `name`, `weight`, `assigned_cores` and `waiting_cores`. An administrator sees every account, and others just their own |
| | `POST /password`, `POST /logout` | The first takes `old_password` and `password` |
| Administrators | `POST /machines` | Takes `name`, `cores` and `memory_mb`, and returns the agent's `key`, just once |
| | `POST /machines/:name/drain`, `/resume` | Stops giving it new work, or starts again |
| | `POST /machines/:name/key` | Replaces its key |
| | `DELETE /machines/:name` | Removes a draining machine, and gives up on any jobs that it still has |
| | `POST /users`, `GET /users`, `DELETE /users/:id` | The first takes `name` and `password`. Removing a user, or an earlier administrator, cancels their jobs |
| | `POST /users/:id/password` | Takes a new `password` for a user who isn't an administrator. Their tokens stop working, and their jobs go on. Whoever sets it can log in as them, until they change it |
| | `POST /users/:id/weight` | Takes any account's new `weight`, from 1 to 100. It applies at once, also to jobs that are waiting |
| Agents | `POST /agent/poll` | Lists the machine's `assignments` |
| | `POST /agent/jobs/:id/report` | Takes `exit_code`, or `{}` if the agent stopped the job or never launched it |

A job's `status` is `waiting`, `running`, `stopping` or `ended`. Its `outcome` is `succeeded`,
`failed`, `timed_out`, `canceled` or `machine_removed`. A job that its agent stops before `stop_at`,
unasked, shows `failed` and not `timed_out`. That can happen if the agent's clock is fast, or if it has
missed a longer limit.

**A time limit counts from assignment,** and the job is only launched at its agent's next poll. So
allow for that wait in `limit_seconds`, or a very short job may time out without ever running.

**Changing a limit.** A job's owner or an administrator can move its limit up or down. A waiting job
keeps its place, and starts at once if it can now fill a gap. A running job's limit still counts from
its assignment. Ask in good time, since an agent that hasn't polled still has the old `stop_at`, and
stops the job then. A change that can't be made gets 409, and leaves everything as it was.

| `error` | Why |
|-|-|
| `over` | The job is stopping or has ended |
| `limit_passed` | The new limit has already run out. To stop a job, cancel it |
| `would_delay_first` | The job is running, and the longer limit would put back the first blocked job's start, or could if unresponsive machines come back |

**Expected starts.** When you `GET` a waiting job, its `outlook` has its `place_in_line`, its
`backlog_cores`, whether `is_place_fixed`, an `expected_start`, a `reason` and an `explanation` in
words. The first blocked job also has `held_machines`, which are those that it could start on.

| `reason` | The job |
|-|-|
| `first_in_line` | Is the first blocked job. Later jobs and longer limits can't push its start back, while agents answer and report on time |
| `awaiting_stop` | Is that job, and only waits for agents to report jobs that are due to stop |
| `machine_unresponsive` | Is that job, and needs a machine that's unresponsive, but isn't down yet |
| `no_room` | Is behind that job, and doesn't fit now |
| `would_delay_first` | Fits now, but would delay that job, or could if unresponsive machines come back |
| `too_few_machines` | Wouldn't fit on the machines that aren't draining or down, even if they were idle |
| `starting` | Is about to start |

The expected start supposes that every job runs to its limit, that parts which end together are
reported together, and that no more jobs arrive. So for jobs behind the first it can move either way.
It allows for the line being reordered as jobs end, so a job further back may be told an earlier
start. It's null if it depends on a machine coming back into service.

**An agent** should poll every few seconds. Each assignment has the `job`, its `command`, `cores`,
`memory_mb` and `machines`, a `stop_at` time, and an `action`, which is `run` or `stop`. It's listed
in every poll until it's reported, so the agent has to remember what it has launched. The agent
enforces the limits: it kills the job at `stop_at` or on `stop`, and then reports. Follow the
`stop_at` of the latest poll, since a new limit moves it either way. Repeating a report is harmless.

**A dead machine.** A machine is unresponsive until its first poll, and again after about two minutes
without one, or without reporting a job that it should have stopped. Until it's down, it may come
back, as after a reboot. So no job passes the first blocked job, or gets more time, if that would
delay it when all, some or none of the unresponsive machines return. After `DOWN_AFTER_SECONDS` of
that, the machine is *down*, and out of service until it's responsive again. Jobs that are already on
it keep their shares. To give up on those, drain the machine and remove it.

## How sure it is

**These are proved of every route and timer,** including any that's added later (src/stored_rules.stet):
- No machine is assigned more cores or memory than it has. One that's draining or down gets no new job.
- A job starts at most once, on all of its machines together, with the cores and memory that it asked
  for. It's kept until it has ended, and its outcome is final.
- Until a job has an outcome, it's due to stop on every machine at its start plus its limit. It keeps
  its share of a machine until that agent reports it, or the machine is removed.
- The first blocked job stays first until it starts or is canceled, or machines enter or leave service.
  No job that starts or gets more time puts back its earliest start, whichever unresponsive machines
  come back. For a new limit, that holds because it's checked on every call.
- No job moves ahead of a fixed place, and a user's own waiting jobs stand in the order submitted.
- Only its owner or an administrator cancels a job or changes its limit, and only its own agents say
  whether it succeeded. Only an administrator manages machines or changes a weight.

The first blocked job can still start late, if an agent reports late or a machine doesn't come back.
A job also isn't protected until it's first, or while it lacks machines in service, as during a drain.

**These are proved of the functions that do the work,** but using them correctly is only tested:
- The line is in the order described above, and a round of scheduling doesn't reorder it.
- In a round, a job that has room starts, unless every choice of machines could delay the first
  blocked job. Machines are never held for a job that needs one that's down.
- A new limit that's accepted is the one that the job then has, and costs no job its place.
- Draining a machine, or its going down or coming back, disturbs no running job.
- A user who isn't an administrator finds only their own jobs, and someone else's seems not to exist.
  Any user can still tell how busy the queue is.
- A poll lists all of that machine's jobs and no others, with the share and `stop_at` that were assigned.

The proofs start from an empty store, so they don't cover data that an older build saved. They trust
Stet's store, and that each route passes on the real caller. The server also checks most of the first
list on every change, and refuses a change that fails. That a user's jobs take at most 50 MB, and that
a new job counts as the newest, are checked in that way but not proved.

**Everything else is only tested.** Random events are compared with slow models of the scheduler
(src/dispatch.tests), and the whole server runs on a simulated network, disk and clock (src/scenes).
Those and the other tests cover:
- that a job starts as soon as any event lets it, even if 8,990 start at once;
- that the first blocked job isn't delayed in the very change that makes it first;
- that no newer job overtakes a waiting job whose owner has no older one left;
- that valid requests are accepted, and a new limit is refused only when it has to be;
- expected starts and their reasons, `GET /usage`, and which outcome a job gets;
- when a machine becomes unresponsive or down, also after the clock is set back;
- signing in, what each route sends to whom, and who may set a password or remove an administrator;
- the limits, opening older data, and surviving crashes and disk faults.

`stet prove --thorough` checks the proofs, and `stet test --thorough --scripts` runs the tests.
NOTES.md lists the exact rules.
