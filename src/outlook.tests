// These tests note each waiting job's expected start, and then play the queue forward as the
// forecast supposes that it goes: every job runs to its limit, and nothing else happens.
import sim
import ./dispatch { dispatch }
import ./play { Ask, Event, Extra, Play, opening }
import ./queue
import ./samples { at, job_of, need, share }
import ./state { Machine }

fn after_events(events: [Event]) -> Play {
  var play = Play {}
  for event in events { play.apply(event) }
  dispatch(edit play.state, at(play.now))  // The last event may only have moved the clock.
  play
}

fn all_outlooks(play: Play) -> Map<Text, Outlook> {
  outlooks(play.state, play.state.jobs.all().keys(), at(play.now))
}

// Moves the clock on to the next end of a job, or returns false if none is running.
fn skip_to_next_end(edit play: Play) -> Bool {
  end = play.state.assignments.all().values().map(held => held.stop_at).min() else return false
  play.now = max(play.now, end.seconds())
  true
}

fn real_start(play: Play, id: Str) -> Moment? { play.state.jobs.get(id)?.run?.started_at }

test "every job starts just when expected, if the shares that end together are freed together" (
  machines: [Extra; 4],
  line: [Ask; 10],
  events: List<Event>,
) {
  var play = after_events(opening(machines, line) + events)
  expected = all_outlooks(play)
  expect expected.size == play.state.jobs.all().values().count(job => job.is_waiting())

  while skip_to_next_end(edit play) {
    for key in play.due_parts() { play.state.assignments.remove(key) }
    dispatch(edit play.state, at(play.now))
  }

  for id, outlook in expected { expect real_start(play, id) == outlook.expected_start }
}

// Really each agent reports by itself, and a job takes whichever machine is freed first. No
// forecast can know that order, so the jobs behind the first are only exact until two parts tie.
test "whichever agent reports first, the first job starts when expected, as do all before a tie" (
  machines: [Extra; 4],
  line: [Ask; 10],
  events: List<Event>,
) {
  var play = after_events(opening(machines, line) + events), first_tie: Moment? = none
  expected = all_outlooks(play)
  while skip_to_next_end(edit play) {
    due = play.due_parts()
    if due.size > 1 { first_tie = first_tie else at(play.now) }
    (name, id) = due[Sim.below(due.size)]
    queue.report(edit play.state, name, id, 0, at(play.now))
  }

  for id, outlook in expected {
    (start, promised) = (real_start(play, id), outlook.expected_start)
    is_first = outlook.reason is :first_in_line | :awaiting_stop
    is_before_tie =
      first_tie is not some(tie) or [start, promised].any(it => it is some(time) and time < tie)
    if is_first or is_before_tie { expect start == promised }
    if outlook.reason is :too_few_machines | :machine_unresponsive { expect start is none }
  }
}

test "a script behind someone's sweep of 1,500 jobs waits one hour, and not 37" {
  set_time_limit(120s)

  var play = Play {}
  for i in 0..10 {
    machine = Machine { capacity: share(4, 100), key_hash: "{i}", responsive_until: at(120) }
    play.state.machines.insert("m{i}", machine)
  }

  for i in 0..=1_500 {
    (owner, seconds) = if i < 1_500 { ("ann", 3_600) } else { ("bo", 60) }
    queue.submit(edit play.state, i.zero_pad(4), job_of(owner, need(1, 1, seconds)), at(0))
  }

  script = all_outlooks(play).get("1500") else panic("it's waiting")
  expect script.place_in_line == 2 and script.expected_start == at(3_600)
}
