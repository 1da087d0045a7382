// The changes to the jobs in the queue. jobs.stet has what a single job does.
part of state

// Submitting the same job again returns its ID, so a client may retry.
pub fn State.submit(edit self, name: Name, operations: Operations) -> JobId {
  claim keeps_every_job(old self, self)
  claim if succeeds {
    @jobs.row(result) is some(job) and job.name == name and job.operations == operations
  }

  // A job that's sent again is accepted, and changes nothing. A new one is accepted if there's
  // room.
  claim every id: JobId {
    if (old @jobs).row(id) is some(job) and job.name == name {
      identical(self, old self) and succeeds == (job.operations == operations)
    }
  }

  claim if (old @jobs).size() < 1_000 and (every id: JobId { (old @jobs).row(id)?.name != name }) {
    succeeds
  }

  claim if (old self).is_valid() { is_safe_change(old self, self) }

  if @jobs.find(it => it.name, name) is some((id, existing)) {
    if existing.operations != operations { fail Rejection.taken }
    return id
  }

  if @jobs.size() >= max_jobs { fail Rejection.full }
  @submitted += 1
  id = JobId(@submitted)
  @jobs.insert(id, Job(name, operations))
  id
}

pub fn State.job_named(self, name: Name) -> Job? {
  (_, job) = try @jobs.find(it => it.name, name)
  job
}

pub fn State.drop_job(edit self, name: Name) {
  claim every id: JobId {
    (old @jobs).row(id)?.name == name or identical(@jobs.row(id), (old @jobs).row(id))
  }

  claim if (old self).is_valid() { is_safe_change(old self, self) }

  (id, _) = @jobs.find(it => it.name, name) else fail Rejection.no_job
  @jobs.remove(id)
}

// Also gives a skipped job another try.
pub fn State.rush_job(edit self, name: Name) {
  claim keeps_every_job(old self, self)
  claim if (old self).is_valid() { is_safe_change(old self, self) }

  id = @unfinished_job(name)
  @rushes += 1
  place = @rushes
  @edit_job(id, job => {
    job.mark_rushed(place)
    job.retry()
  })
}

pub fn State.unrush_job(edit self, name: Name) {
  claim keeps_every_job(old self, self)
  claim if (old self).is_valid() { is_safe_change(old self, self) }

  @edit_job(@unfinished_job(name), job => job.unmark())
}

fn State.unfinished_job(self, name: Name) -> JobId {
  (id, job) = @jobs.find(it => it.name, name) else fail Rejection.no_job
  if job.status() is :done { fail Rejection.done }
  id
}

fn State.job(self, id: JobId) -> Job {
  proved require @jobs.row(id) is not none
  claim identical(@jobs.row(id), some(result))

  @jobs.get(id) else panic("the ID came from the table")
}

// Every edit of a job is made here, so that the log can't miss one that loses cuts or becomes done.
// Nothing edits a job after that.
fn State.edit_job(edit self, id: JobId, make_edit: fn(edit Job)) {
  proved require @jobs.row(id) is not none

  var job = @job(id)
  (cuts_before, doubted_before) = (job.cuts.size, job.doubted)
  make_edit(edit job)
  if job.cuts.size < cuts_before {
    word = if job.doubted > doubted_before { "doubt" } else { "recut" }
    @journal.record("{word} {job.name} from operation {job.cuts.size + 1}")
  } else if job.status() is :done {
    @journal.record("done {job.name}")
  }

  @jobs.put(id, job)
}
