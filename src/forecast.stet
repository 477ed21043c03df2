// When each waiting job is expected to start. It plays the real scheduler forward, supposing that
// every job runs to its limit, no more are submitted, and no machine comes or goes.
import ./line { Waiting, turn_of }
import ./node { Node }
import ./round { Round }

// How many machines and holds a forecast may look at in search of gaps. Past that, it supposes
// that the jobs which are left start strictly in the order that they then have, which is far
// quicker to work out.
const usual_effort = 30_000_000

// Cores that a started job holds, which count in the backlog of its owner's newer jobs.
pub data Held { job: Text, owner: Text, cores: Int, until: Moment }

fn ends_sooner(a: Held, b: Held) -> Bool { a.until < b.until }

// The waiting jobs' backlogs as time goes by. A job is known by its index in the line as it is now.
type Backlogs {
  line: [Waiting],
  held: Heap<Held>,
  owned: Map<Text, List<Size>>,  // oldest first
  ages: List<Size>,              // how many of the jobs are older
  cores: List<Int>,
  ranks: List<Int>,  // Each is a turn and an age in one number, which is quick to sort by.
}

fn Backlogs.new(line: [Waiting], take held: List<Held>) -> Backlogs {
  var backlogs = Backlogs {
    line,
    held: Heap.of(held, ends_sooner),
    owned: Map(),
    ages: List.filled(line.size, 0),
    cores: List.filled(line.size, 0),
    ranks: List.filled(line.size, 0),
  }

  for age, index in List.filled_by(line.size, i => i).sorted_by(i => line[i].id[..]) {
    backlogs.owned.get_or_insert(line[index].owner, []).push(index)
    backlogs.ages[index] = age
    backlogs.set(index, line[index].backlog)
  }

  backlogs
}

fn Backlogs.set(edit self, index: Size, cores: Int) {
  @cores[index] = cores
  @ranks[index] = turn_of(cores, @line[index].weight) * @line.size + @ages[index]
}

// This changes no backlog yet, since the job holds just the cores that it waited for.
fn Backlogs.start(edit self, job: Waiting, time: Moment) {
  (cores, until) = (job.need.total_cores(), job.need.deadline(time))
  @held.push(Held { job: job.id, owner: job.owner, cores, until }, ends_sooner)
}

fn Backlogs.release_through(edit self, time: Moment) {
  while @held.peek() is some(next) and next.until <= time {
    ended = @held.pop(ends_sooner) else panic("it isn't empty")
    own = @owned.get(ended.owner) else continue
    for index in own[own.partition_point(i => @line[i].id <= ended.job)..] {
      @set(index, @cores[index] - ended.cores)
    }
  }
}

// Sorts the jobs that a round has left waiting. The one in front is the first blocked job, so its
// place is fixed by now, like any that were to begin with.
fn Backlogs.reorder(self, edit waiting: List<Int>) {
  if waiting.is_empty() { return }
  fixed = 1 + waiting[1..].partition_point(i => @line[i].fixed_place is not none)
  waiting[fixed..].sort_by_int(i => @ranks[i])
}

// A job has no start if it can only run, or only has its turn, once some machine is back in
// service.
pub fn expected_starts(
  take nodes: List<Node>,
  line: [Waiting],
  take held: List<Held>,
  now: Moment,
  effort: Int = usual_effort,
) -> List<Moment?> {
  var starts = List<Moment?>.filled(line.size, none), waiting = List.filled_by(line.size, i => i)
  var time = now, effort_left = effort, backlogs = Backlogs(line, held)
  while not waiting.is_empty() {
    effort_per_job = nodes.sum(node => 1 + node.holds.size)
    var round = Round(nodes, time)
    waiting.retain(index => {
      if effort_left <= 0 and round.reservation is not none { return true }
      effort_left -= effort_per_job
      match round.decide(line[index].need) {
        :start(_) => {
          starts[index] = time
          backlogs.start(line[index], time)
          false
        }
        :too_few_machines => false
        :first_blocked(_) | :no_room | :would_delay_first => true
      }
    })

    // In strict order, nothing can happen before the first blocked job's start.
    if effort_left <= 0 and round.reservation is some(made) { time = made.start }
    nodes = round.into_nodes()
    time = max(time, nodes.filter_map(node => node.next_end()).min() else break)
    for edit node in nodes { node.release_through(time) }
    if effort_left > 0 {
      backlogs.release_through(time)
      backlogs.reorder(edit waiting)
    }
  }

  starts
}
