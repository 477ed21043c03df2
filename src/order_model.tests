// A slow model of the order of the line, written from its description in README.md.
import ./state { State }

pub data Place { id: Text, owner: Text, backlog: Int, weight: Int }

// The order in which the round that led from `before` to `after` met the jobs, including those that
// it started. If the two are the same, it's just the line.
pub fn line_between(before: State, after: State) -> List<Place> {
  (jobs, shares) = (after.jobs.all().to_list(), after.assignments.all().to_list())
  cores = jobs.map(((id, job)) => if job.run is none and job.outcome is none {
    job.need.share.cores * job.need.machines
  } else {
    shares.sum((((_, of), held)) => if of == id { held.share.cores } else { 0 })
  })

  var fixed = List<Place>(), rest = List<Place>()
  for index, (id, job) in jobs {
    if job.outcome is not none or before.jobs.get(id)?.run is not none { continue }
    var place = Place {
      id,
      owner: job.owner,
      backlog: 0,
      weight: after.weights.get(job.owner) else 10,
    }

    for older in 0..index {
      if jobs[older].1.owner == job.owner { place.backlog += cores[older] }
    }

    if before.fixed_places.has(id) { fixed.push(place) } else { rest.push(place) }
  }

  fixed.sort_by(place => before.fixed_places.get(place.id) else panic("it's fixed"))
  rest.sort_with((a, b) => (a.backlog * b.weight, a.id[..]) < (b.backlog * a.weight, b.id[..]))
  fixed + rest
}
