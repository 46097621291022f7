// The list of jobs, in order of importance.
import json { Json }
import ./job { Job, Kind, Length }

pub type Logbook { pub readonly jobs: List<Job>, next_id: Int }
pub Logbook is Json

pub fn Logbook.new() -> Logbook { Logbook { jobs: [], next_id: 1 } }

pub fn Logbook.add(edit self, name: Str, kind: Kind, seconds: Length) {
  @jobs.push(Job { id: @next_id, name, kind, seconds })
  @next_id += 1
}

// Another tab may have removed a job by now, so these all do nothing for an id that's gone.
pub fn Logbook.revise(edit self, id: Int, name: Str, kind: Kind, seconds: Length) {
  if edit @jobs.first_where(it => it.id == id) is some(job) {
    (job.name, job.kind, job.seconds) = (name, kind, seconds)
  }
}

pub fn Logbook.set_done(edit self, id: Int, is_done: Bool) {
  if edit @jobs.first_where(it => it.id == id) is some(job) { job.is_done = is_done }
}

// Returns the job and where it was, for `insert` to put back.
pub fn Logbook.remove(edit self, id: Int) -> (Size, Job)? {
  position = try @jobs.find_where(job => job.id == id)
  (position, @jobs.remove(position))
}

pub fn Logbook.insert(edit self, position: Size, take job: Job) {
  if @jobs.any(other => other.id == job.id) { return }
  @jobs.insert(min(position, @jobs.size), job)
}

pub fn Logbook.move_to(edit self, id: Int, position: Size) {
  from = @jobs.find_where(job => job.id == id) else return
  @insert(position, @jobs.remove(from))
}
