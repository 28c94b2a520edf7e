// The jobs that are waiting. The page tells them apart by id, so no two may share one.
import json { Json }
import ./job { Job }

pub type Backlog { pub readonly jobs: List<Job> = [], next_id: Int = 1 }
  claim every job in @jobs { job.id < @next_id }
  // allow(slow-guard): a backlog is typed in by hand, so it stays small.
  claim every later in 0..@jobs.size {
    every earlier in 0..later { @jobs[earlier].id != @jobs[later].id }
  }

pub Backlog is Json

pub fn Backlog.of(jobs: [Job]) -> Backlog {
  var backlog = Backlog {}
  for job in jobs { backlog.add(job) }
  backlog
}

// The job is given an id that has never been used.
pub fn Backlog.add(edit self, job: Job) {
  claim @jobs == old @jobs + [Job { ..job, id: old @next_id }]

  @jobs.push(Job { ..job, id: @next_id })
  @next_id += 1
}

// A job that another tab has removed is added again, so that the edit isn't lost.
pub fn Backlog.update(edit self, job: Job) {
  claim every i, other in old @jobs {
    @jobs[i] == if other.id == job.id { job } else { other }
  }

  claim if (old @jobs).any(other => other.id == job.id) {
    @jobs.size == old @jobs.size
  } else {
    @jobs == old @jobs + [Job { ..job, id: old @next_id }]
  }

  if @jobs.find_where(other => other.id == job.id) is some(at) {
    @jobs[at] = job
  } else {
    @add(job)
  }
}

// Unlike an edit, a mark doesn't bring back a job that another tab has removed.
pub fn Backlog.mark(edit self, id: Int, is_left_out: Bool) {
  claim @jobs.size == old @jobs.size
  claim every i, job in old @jobs {
    @jobs[i] == if job.id == id { Job { ..job, is_left_out } } else { job }
  }

  if @jobs.find_where(job => job.id == id) is some(at) { @jobs[at].is_left_out = is_left_out }
}

pub fn Backlog.remove(edit self, id: Int) {
  claim @jobs == (old @jobs).filter(job => job.id != id)

  if @jobs.find_where(job => job.id == id) is some(at) { _ = @jobs.remove(at) }
}

// The jobs are all `other`'s, but the ids that this backlog has given out stay used.
pub fn Backlog.replaced_by(self, other: Backlog) -> Backlog {
  claim result.jobs == other.jobs and result.next_id >= @next_id

  Backlog { jobs: other.jobs, next_id: max(@next_id, other.next_id) }
}
