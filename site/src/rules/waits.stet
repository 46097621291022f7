// Which jobs wait for which. Each waits for one other at the most, so its waits form a chain.
import ./job { Job }

// No job waits for one that's missing, or for itself, directly or not.
pub spec fn are_in_chains(jobs: [Job]) -> Bool {
  names_only_listed(jobs) and every ids: List<Int> { not is_ring(ids, jobs) }
}

spec fn names_only_listed(jobs: [Job]) -> Bool {
  every job in jobs {
    job.waits_for is none or any awaited in jobs { job.waits_for == awaited.id }
  }
}

// Each of these jobs waits for one of them, so none could ever start.
spec fn is_ring(ids: [Int], jobs: [Job]) -> Bool {
  jobs.any(job => ids.has(job.id)) and every job in jobs {
    if ids.has(job.id) { job.waits_for is some(awaited) and ids.has(awaited) }
  }
}

// Taking out a job that nothing waits for leaves the other chains as they were.
pub proof fn stay_in_chains_without(before: [Job], after: [Job], removed: Job) {
  claim if are_in_chains(before)
      and before.all(job => job.waits_for != removed.id and (job == removed or after.has(job)))
      and after.all(job => before.has(job) and job.id != removed.id) {
    are_in_chains(after)
  }

  prove every ids: List<Int> {
    if is_ring(ids, after)
        and before.all(job => job.waits_for != removed.id and (job == removed or after.has(job)))
        and after.all(job => before.has(job) and job.id != removed.id) {
      is_ring(ids.filter(id => id != removed.id), before)
    }
  }
}

pub fn are_sound(jobs: [Job]) -> Bool {
  claim if result { are_in_chains(jobs) }

  jobs.all(job => has_first_link(jobs, job))
}

// Whether the job's waits lead to a job that waits for nothing.
fn has_first_link(jobs: [Job], job: Job) -> Bool {
  claim if result {
    job.waits_for is none or any it in jobs { job.waits_for == it.id }
  }

  claim if result and jobs.has(job) {
    every ids: List<Int> { not (is_ring(ids, jobs) and ids.has(job.id)) }
  }

  var next = job.waits_for
  for _ in jobs {
    invariant next == job.waits_for or any it in jobs { job.waits_for == it.id }

    // Following the waits never leads out of a ring.
    invariant every ids: List<Int> {
      if jobs.has(job) and is_ring(ids, jobs) and ids.has(job.id) {
        next is some(id) and ids.has(id)
      }
    }

    id = next else return true
    awaited = jobs.first_where(it => it.id == id) else return false
    next = awaited.waits_for
  }

  false
}

pub fn awaited_by(jobs: [Job], job: Job) -> read Job? {
  id = try job.waits_for
  jobs.first_where(it => it.id == id)
}

pub fn waiting_for(jobs: [Job], id: Int) -> List<Job> { jobs.filter(job => job.waits_for == id) }

// The jobs that this one may be made to wait for: all but itself, and those that wait on it.
pub fn choices_for(jobs: [Job], id: Int?) -> List<Job> {
  others = jobs.filter(job => job.id != id)
  others.filter(job => has_first_link(others, job))
}

// The list's order, except that an awaited job moves up to just ahead of the first that waits on
// it.
pub fn pick_order(jobs: [Job]) -> List<Job> {
  claim every job in result { jobs.has(job) }
  claim every job in jobs { result.has(job) }

  var order = List<Job>(), is_ordered = List.filled(jobs.size, false)
  for index in 0..jobs.size {
    invariant every at, job in jobs { not is_ordered[at] or order.has(job) }

    place = order.size
    var next: Size? = index
    while next is some(link) and not is_ordered[link] {
      invariant is_ordered[index] or next == index

      order.insert(place, jobs[link])
      is_ordered[link] = true
      id = jobs[link].waits_for else break
      next = jobs.find_where(job => job.id == id)
    }
  }

  order
}

// How many jobs at the front of these go together: the first, and then each that waits on it.
pub fn chain_length(jobs: [Job]) -> Size {
  for length in 1..jobs.size {
    if awaited_by(jobs[..length], jobs[length]) is none { return length }
  }

  jobs.size
}
