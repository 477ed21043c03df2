// Checks rules 3, 4 and 8 to 13 in NOTES.md after each of many random events, with a slow model
// that reads the stored rows, and tries every second at which a task ends, and every set of
// machines.
import ./line { line_to_show }
import ./order_model { line_between }
import ./play { Ask, Event, Extra, Few, Limit, Play, Which, opening, outage }
import ./resources { Resources }

data Task { job: Text, share: Resources, end: Int }
data Host { name: Text, capacity: Resources, is_up: Bool, tasks: List<Task> }

fn hosts_in_service(state: State) -> List<Host> {
  in_service = state.machines.all()
    .to_list()
    .filter(((_, machine)) => not (machine.is_draining or machine.is_down))
  in_service.map(((name, machine)) => {
    held = state.assignments.all().to_list().filter((((on, _), _)) => on == name)
    tasks = held.map((((_, job), it)) => Task { job, share: it.share, end: it.stop_at.seconds() })
    Host { name, capacity: machine.capacity, is_up: machine.responsive_until is not none, tasks }
  })
}

// With no `second`, this is about now, when even an overdue task is in the way.
fn Host.admits(self, share: Resources, second: Int? = none) -> Bool {
  tasks = @tasks.filter(task => second is not some(then) or task.end > then)
  tasks.sum(task => task.share.cores) + share.cores <= @capacity.cores
    and tasks.sum(task => task.share.memory_mb) + share.memory_mb <= @capacity.memory_mb
}

fn subsets(hosts: [Host]) -> List<List<Text>> {
  var sets: List<List<Text>> = [[]]
  for host in hosts { sets += sets.map(set => set + [host.name]) }
  sets
}

// When the job could start, if just the machines in `back` become responsive.
fn first_fit(hosts: [Host], need: Need, back: [Text], now: Int) -> Int? {
  ends = hosts.flat_map(host => host.tasks.map(task => task.end)).filter(end => end > now)
  for second in [now] + ends.sorted() {
    ready = hosts.count(it => (it.is_up or back.has(it.name)) and it.admits(need.share, second))
    if ready >= need.machines { return second }
  }

  none
}

// When it could start after each recovery that would let it, whether all of the unresponsive
// machines come back, some or none.
fn first_fits(hosts: [Host], need: Need, now: Int) -> List<Int> {
  subsets(hosts.filter(host => not host.is_up))
    .filter_map(back => first_fit(hosts, need, back, now))
}

// The machines as they'd be after each way of starting the job now.
fn placements(hosts: [Host], need: Need, now: Int) -> List<List<Host>> {
  task = Task { job: "", share: need.share, end: now + need.limit_seconds }
  sets = subsets(hosts.filter(host => host.is_up and host.admits(need.share)))
  sets.filter(set => set.size == need.machines).map(set => {
    hosts.map(host => if set.has(host.name) {
      Host { ..host, tasks: host.tasks + [task] }
    } else {
      host
    })
  })
}

data Blocked { id: Text, need: Need, fits: List<Int> }

// The waiting jobs that the machines in service could hold, in the order of the line.
fn blocked_jobs(play: Play) -> List<Blocked> {
  hosts = hosts_in_service(play.state)
  line_between(play.state, play.state)
    .map(place => {
      need = play.state.jobs.get(place.id)?.need else panic("it's in line")
      Blocked { id: place.id, need, fits: first_fits(hosts, need, play.now) }
    })
    .filter(job => not job.fits.is_empty())
}

// Without the jobs that have just passed it, the first blocked job couldn't start any sooner.
fn expect_no_delay(before: Play, after: Play) {
  first = blocked_jobs(after).first() else return
  met = line_between(before.state, after.state).map(place => place.id)
  behind = met[(met.find(first.id) else panic("it's in line"))..]
  without = hosts_in_service(after.state)
    .map(host => Host { ..host, tasks: host.tasks.filter(task => not behind.has(task.job)) })

  expect first_fits(without, first.need, after.now) == first.fits
  expect placements(without, first.need, after.now).is_empty()
}

// Any job that could start now would delay the first blocked job.
fn expect_no_idle_wait(play: Play) {
  (hosts, blocked) = (hosts_in_service(play.state), blocked_jobs(play))
  first = blocked.first() else return
  for job in blocked[1..] {
    for placed in placements(hosts, job.need, play.now) {
      expect first_fits(placed, first.need, play.now) != first.fits
    }
  }
}

// The first blocked job stays first until it starts or is canceled, and its start isn't put back.
fn expect_promise_kept(before: Play, after: Play) {
  first = blocked_jobs(before).first() else return
  if after.state.jobs.get(first.id)?.is_waiting() != true { return }
  still_first = blocked_jobs(after).first() else panic("it's still waiting")
  expect still_first.id == first.id
  for index, second in still_first.fits { expect second <= max(first.fits[index], after.now) }
}

// Whether the job may have this limit, going by README.md and by rule 3.
fn allows_limit(play: Play, id: Str, seconds: Limit) -> Bool {
  job = play.state.jobs.get(id) else panic("it's stored")
  if job.outcome is not none { return false }
  start = job.run?.started_at.seconds() else return true
  if start + min(seconds, job.need.limit_seconds) <= play.now { return false }

  first = blocked_jobs(play).first() else return true
  hosts = hosts_in_service(play.state).map(host => Host {
    ..host,
    tasks: host.tasks.map(task => if task.job == id {
      Task { ..task, end: start + seconds }
    } else {
      task
    }),
  })

  for index, second in first_fits(hosts, first.need, play.now) {
    if second > first.fits[index] { return false }
  }

  true
}

// The limit is changed if it may be. Apart from that, and from jobs that start, all is as it was.
fn expect_only_limit_changed(before: Play, after: Play, id: Str, seconds: Limit) {
  var expected = copy before
  if allows_limit(before, id, seconds) {
    _ = expected.state.jobs.update(id, job => { job.need.limit_seconds = seconds })
    for key in expected.state.assignments.all().keys().filter(key => key.1 == id) {
      start = before.state.jobs.get(id)?.run?.started_at else panic("it has a share")
      _ = expected.state.assignments.update(key, held => { held.stop_at = start + 1s * seconds })
    }
  }

  expect_jobs_go_on(expected, after)
}

fn expect_true_stop_times(play: Play) {
  for ((_, id), held) in play.state.assignments.all().to_list() {
    job = play.state.jobs.get(id) else panic("an assignment has its job")
    if job.outcome is none {
      expect job.run?.started_at == held.stop_at - 1s * job.need.limit_seconds
    }
  }
}

// Blocked jobs may start, but no job is lost or stopped, and those that had started are as they
// were. The rest keep their order.
fn expect_jobs_go_on(before: Play, after: Play) {
  for (key, held) in before.state.assignments.all().to_list() {
    expect after.state.assignments.get(key) == held
  }

  for (id, was) in before.state.jobs.all().to_list() {
    job = after.state.jobs.get(id)
    expect job == Job { ..was, run: was.run else job?.run }
  }

  still_waiting = line_to_show(before.state).filter(job => after.state.is_waiting(job.id))
  expect line_to_show(after.state).map(job => job.id) == still_waiting.map(job => job.id)
}

// The line is the model's, and just the places up to the first blocked job's have been fixed.
fn expect_fair_order(before: Play, after: Play) {
  line = line_to_show(after.state)
  met = line_between(before.state, after.state).filter(place => after.state.is_waiting(place.id))
  expect line.map(job => (job.id, job.backlog)) == met.map(place => (place.id, place.backlog))

  first = blocked_jobs(after).first()?.id
  fixed_through = line.find_where(job => job.id == first) else -1
  for index, job in line {
    expect (job.fixed_place is not none)
      == (index <= fixed_through or before.state.fixed_places.has(job.id))
  }

  expect after.state.fixed_places.size() == line.count(job => job.fixed_place is not none)
}

// Rules 3, 10 and 11, which say nothing of backlogs, weights or fixed places.
fn expect_nobody_overtaken(before: Play, after: Play) {
  (was, line) = (line_to_show(before.state).map(job => job.id), line_to_show(after.state))
  (first, jobs) = (blocked_jobs(before).first()?.id, before.state.jobs.all().to_list())
  for index, job in line {
    expect line[..index].all(ahead => ahead.owner != job.owner or ahead.id < job.id)

    place = was.find(job.id) else continue
    passers = line[..index].filter(ahead => not was[..place].has(ahead.id))
    if job.id == first { expect passers.is_empty() }
    if not jobs.any(((id, it)) => id < job.id and it.owner == job.owner and it.ended_at is none) {
      expect passers.all(passer => passer.id < job.id)
    }
  }
}

fn machines_in_service(play: Play) -> List<(Text, Bool)> {
  hosts_in_service(play.state).map(host => (host.name, host.is_up))
}

fn play_and_check(events: [Event]) -> Play {
  var play = Play {}, is_decided = true, seconds_polled = Set<Int>()
  for event in events {
    before = copy play
    play.apply(event)
    expect_fair_order(before, play)
    expect_nobody_overtaken(before, play)
    expect_no_delay(before, play)
    if event is :waits_checked | :polled(_) { expect_jobs_go_on(before, play) }
    if event is :limited(which, seconds) and before.unended_job(which) is some(id) {
      expect_only_limit_changed(before, play, id, seconds)
    }

    expect_true_stop_times(play)
    is_same_cluster = machines_in_service(before) == machines_in_service(play)
    if is_same_cluster { expect_promise_kept(before, play) }

    // Once the clock is set back, or passes the end of a job that hasn't been reported, a job may
    // wait until the next change, or the first poll of a new second.
    if event is :clock_set_back or (event is :second_passed and not play.due_parts().is_empty()) {
      is_decided = false
    } else if not is_same_cluster
        or before.state.jobs.all().values() != play.state.jobs.all().values() {
      is_decided = true
    }

    if event is :polled(which) and play.state.machines.has("m{which}") {
      if not seconds_polled.has(play.now) { is_decided = true }
      seconds_polled.add(play.now)
    }

    if is_decided { expect_no_idle_wait(play) }
  }

  play
}

test "whatever happens, no job delays the first blocked one, and none waits for nothing" (
  machines: [Extra; 4],
  line: [Ask; 6],
  events: List<Event>,
) {
  set_time_limit(120s)

  _ = play_and_check(opening(machines, line) + events)
}

test "if agents are punctual, the first blocked job starts by the time that it could first fit" (
  machines: [Extra; 4],
  line: [Ask; 6],
  events: List<Event>,
) {
  set_time_limit(120s)

  var play = Play {}
  for event in opening(machines, line) + events + List.filled(10, Event.second_passed) {
    before = copy play
    play.apply(event)
    play.report_due_parts()

    // Only a change to the machines in service may put it back.
    if machines_in_service(before) == machines_in_service(play) {
      expect_promise_kept(before, play)
    }

    // Once the responsive machines have room for it, it isn't left waiting.
    first = blocked_jobs(play).first() else continue
    if first_fit(hosts_in_service(play.state), first.need, [], play.now) is some(second) {
      expect second > play.now
    }
  }
}

test "wherever the clock moves, the next poll fills any gap that it has opened" (
  machines: [Extra; 4],
  line: [Ask; 10],
  goes_back: List<Bool>,
) {
  set_time_limit(120s)

  var events = opening(machines, line)
  for is_back in goes_back {
    events += [if is_back { Event.clock_set_back } else { :second_passed }, :polled(0)]
  }

  _ = play_and_check(events)
}

test "as machines go down and come back, no job is delayed, stopped or left waiting for nothing" (
  machines: [Extra; 4],
  line: [Ask; 10],
  dead: [Which; 2],
  events: List<Event>,
) {
  set_time_limit(120s)

  returns = dead.map(which => Event.polled(which))
  _ = play_and_check(opening(machines, line) + outage(dead) + events + returns)
}

test "a limit is refused only if it has to be, and then any job that can start does" (
  machines: [Extra; 4],
  line: [Ask; 8],
  unresponsive: List<Which>,
  limits: [(u8, Limit); 8],
) {
  set_time_limit(120s)

  outages = unresponsive.first_items(3).map(which => Event.went_unresponsive(which))
  changes = limits.map(((which, seconds)) => Event.limited(which, seconds))
  _ = play_and_check(
    opening(machines, line) + changes[..4] + outages + [Event.second_passed] + changes[4..]
  )
}

test "whichever unresponsive machines come back, no start or longer limit delays the first job" (
  machines: [Extra; 4],
  line: [Ask; 5],
  unresponsive: [Which; 2],
  later: [(Ask, u8, Limit); 5],
  events: List<Event>,
) {
  set_time_limit(120s)

  var during = unresponsive.map(which => Event.went_unresponsive(which))
  for (ask, which, seconds) in later { during += [Event.submitted(ask), :limited(which, seconds)] }
  _ = play_and_check(opening(machines, line) + during + events)
}

// Random events seldom reach the two cases below.
const four_of_each = Extra { cores: 3, memory: 3 }

fn submitted(machines: Few, cores: Few, seconds: Few) -> Event {
  :submitted(Ask { machines, cores, memory: 1, seconds, user: 1 })
}

test "a new machine can make an older job the first, which leaves other gaps" {
  play = play_and_check([
    :replaced(0, Extra { cores: 2, memory: 3 }),
    :polled(0),
    :replaced(1, four_of_each),
    :drained(1, true),
    submitted(1, 1, 1),
    submitted(2, 1, 1),
    submitted(1, 3, 1),
    submitted(1, 1, 3),
    :replaced(2, four_of_each),
  ])
  expect play.state.jobs.all().values().map(job => job.is_waiting()) == [false, true, true, false]
}

test "removing a machine stops a job elsewhere, which can leave a gap there" {
  play = play_and_check([
    :replaced(0, four_of_each),
    :polled(0),
    :replaced(1, four_of_each),
    :polled(1),
    submitted(2, 1, 3),
    :drained(1, true),
    submitted(1, 2, 1),
    submitted(1, 3, 1),
    submitted(1, 1, 3),
    :replaced(1, four_of_each),
  ])
  expect play.state.jobs.all().values().map(job => job.is_waiting()) == [false, false, true, false]
}
