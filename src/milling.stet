// What the mill does by itself, one step at a time. A step is never less than a whole operation.
part of state

const disc_swap_seconds = 45

// Also puts the skipped jobs back in the queue, since there may be new cutters for them.
pub fn State.start(edit self) {
  claim every id: JobId { @jobs.row(id)?.cuts == (old @jobs).row(id)?.cuts }
  claim keeps_every_job(old self, self)
  claim if (old self).is_valid() { is_safe_change(old self, self) }

  @is_running = true
  @journal.record("start")
  for id in @jobs_that_are(:skipped).keys() {
    invariant if (old self).is_valid() { is_safe_change(old self, self) }
    invariant keeps_every_job(old self, self)
    invariant every other: JobId { @jobs.row(other)?.cuts == (old @jobs).row(other)?.cuts }

    @edit_job(id, job => job.retry())
  }
}

// Checks the cutters first, so that a stopped mill has no unchecked work.
pub fn State.stop(edit self) {
  claim if (old self).is_valid() and old @is_running { @has_no_unchecked_cuts() }
  claim keeps_every_job(old self, self)
  claim if (old self).is_valid() { is_safe_change(old self, self) }

  if not @is_running { return }
  pockets = @magazine.unchecked()
  for at, pocket in pockets {
    invariant every later in at..pockets.size { @magazine.cutters.has(pockets[later]) }
    invariant if (old self).is_valid() { is_safe_change(old self, self) }

    // Two safe changes needn't make one, but two checks do.
    invariant only_checks(old self, self) and keeps_every_job(old self, self)
    invariant every other, cutter in @magazine.cutters {
      cutter.life >= cutter.checked_life or pockets[at..].has(other)
    }

    spec earlier = self
    @check_cutter(pocket)
    proof one_check_after_another(old self, earlier, self)
  }

  prove if (old self).is_valid() { @has_no_unchecked_cuts() } by { nothing_waits(self) }
  @is_running = false
  @stops += 1
  @journal.record("stop")
}

pub fn State.has_work(self) -> Bool {
  // A running mill only rests once every job is done or skipped.
  claim if @is_valid() and @is_running and not result {
    every id: JobId {
      if @jobs.row(id) is some(job) { job.status() is :done | :skipped }
    }
  }

  claim result
    == (@is_running and (not @magazine.is_all_checked() or any id: JobId { @is_queued(id) }))

  prove if @is_valid() and @magazine.is_all_checked() { @has_no_unchecked_cuts() } by {
    nothing_waits(self)
  }

  @is_running and (@oldest_queued_job() is not none or not @magazine.unchecked().is_empty())
}

pub type Activity = stopped | working | idle

pub fn State.activity(self) -> Activity {
  if not @is_running { :stopped } else if @has_work() { :working } else { :idle }
}

// A pass that has been booked, and whose real time may still be passing. It holds the job's ID,
// since a name may be used again, and where the pass is among the job's cuts.
pub data BookedPass { job: JobId, at: Size }

// Whether the pass's job has been dropped, or no longer has that cut. Only the next step can give
// it another.
pub fn State.has_lost(self, pass: BookedPass) -> Bool {
  @jobs.read(pass.job, job => pass.at < job.cuts.size) != true
}

// Checks one cutter that's due, or else cuts or skips the next job's next operation. Returns the
// pass, if it cut one.
pub fn State.step(edit self, check_every: Wear) -> BookedPass? {
  // A panic would hold up the whole queue. Only a count that overflows or the store can cause one.
  claim never panics except [
    Journal.record,
    Job.doubt,
    store.panic_row_is_left_out,
    store.panic_key_is_taken,
    store.panic_index_is_not_built,
    store.RawIndexes.check_has_all_entries,
    store.panic_too_many_rows,
    store.panic_key_has_wrong_type,
  ]

  // If there's work it does some, and it never checks a cutter twice for the same wear.
  claim if (old self).has_work() { State.work_on called or State.check_cutter called }
  claim before State.check_cutter(_, pocket) {
    (old @magazine.cutters).get(pocket) is some(cutter) and cutter.life < cutter.checked_life
  }

  // **Rushing.** No job is cut or skipped out of turn.
  claim if (old self).is_valid() and result is some(pass) { is_in_turn(old self, pass.job) }
  claim before State.work_on(_, id) { not (old self).is_valid() or is_in_turn(old self, id) }

  claim names_the_pass(old self, self, result)
  claim keeps_every_job(old self, self)
  claim if (old self).is_valid() { is_safe_change(old self, self) }

  if not @is_running { return none }
  if @due_for_check(check_every) is some(pocket) {
    @check_cutter(pocket)
    return none
  }

  @work_on(try @next_job())
}

// Checks take time, so a cutter only gets one after `check_every` wear, when it's worn out, when
// the queue is empty, or when a rushed job has nothing else to wait for.
fn State.due_for_check(self, check_every: Wear) -> Pocket? {
  claim if result is some(pocket) {
    @magazine.cutters.get(pocket) is some(cutter) and cutter.life < cutter.checked_life
  }

  claim if result is none {
    @magazine.is_all_checked() or any id: JobId { @is_queued(id) }
  }

  claim if result is none and @is_valid() { not @has_rushed_job_to_check() }

  is_queue_empty = @oldest_queued_job() is none
  urgent = @cutters_holding_up_a_rush()
  pockets = @magazine.unchecked()
  due = pockets.first_where(pocket => {
    cutter = @magazine.cutters[pocket]
    cutter.unchecked_wear() >= check_every
      or cutter.life == 0
      or is_queue_empty
      or urgent.has(cutter.id)
  })

  prove if due is none {
    every pocket, cutter in @magazine.cutters {
      not pockets.has(pocket) or not (is_queue_empty or urgent.has(cutter.id))
    }
  }

  due
}

// The cutters that are waited on by the rushed jobs that are all cut.
fn State.cutters_holding_up_a_rush(self) -> List<CutterId> {
  claim result.is_empty() == not @has_rushed_job_to_check()
  claim if @is_valid() and result.size > 0 { @magazine.owes_check(result[0]) }

  ids = @jobs.all_by(it => it.rushed_to_check).keys()
  prove every id: JobId {
    if @jobs.row(id) is some(job) and job.rush is some(place) and job.status() is :unchecked {
      @jobs.rows_with(it => it.rushed_to_check, place).get(id) is not none and not ids.is_empty()
    }
  }

  var cutters = List<CutterId>()
  for at, id in ids {
    invariant at == 0 or cutters.size > 0
    invariant if @is_valid() {
      every cutter in cutters { @magazine.owes_check(cutter) }
    }

    cutters.append(@job(id).unchecked_cutters())
  }

  cutters
}

// Of the queued jobs, the one that was rushed first, or else the oldest. So a recut goes ahead of
// later jobs.
fn State.next_job(self) -> JobId? {
  claim if result is some(id) {
    @is_queued(id) and is_first_of_the_rushed(self, id)
  } else {
    every id: JobId { not @is_queued(id) }
  }

  rushed = @jobs.all_by(it => it.rushed_to_cut).limit(1).keys().first()
  prove if rushed is some(id) { @is_queued(id) and @jobs.row(id)?.rush is not none }
  prove every other: JobId {
    if @is_queued(other) and @jobs.row(other)?.rush is some(place) {
      @jobs.rows_with(it => it.rushed_to_cut, place).get(other) is not none and rushed is not none
    }
  }

  prove if rushed is some(id) { is_first_of_the_rushed(self, id) }
  rushed else @oldest_queued_job()
}

fn State.oldest_queued_job(self) -> JobId? {
  claim if result is some(id) {
    @is_queued(id)
  } else {
    every id: JobId { not @is_queued(id) }
  }

  @jobs_that_are(:queued).limit(1).keys().first()
}

spec fn State.is_queued(self, id: JobId) -> Bool { @jobs.row(id)?.status() == :queued }

// The whole rest of the job is budgeted before each operation, so no wear is spent on a job that
// can't be finished.
fn State.work_on(edit self, id: JobId) -> BookedPass? {
  proved require @is_queued(id)

  // **Skipping.** The job gets its next cut if there's any way to finish it, and otherwise leaves
  // the queue.
  claim (old @jobs).row(id) is some(was)
    and @jobs.row(id) is some(now)
    and if (old @magazine).can_finish(was.remaining()) {
      now.cuts.size == was.cuts.size + 1 and now.short_of is none
    } else {
      now.cuts == was.cuts and now.status() is :skipped
    }

  claim if result is some(pass) { pass.job == id }
  claim names_the_pass(old self, self, result)
  claim keeps_every_job(old self, self)
  claim if (old self).is_valid() { is_safe_change(old self, self) }

  job = @job(id)
  if @magazine.first_lacking_kind(job.remaining()) is some(kind) {
    @edit_job(id, skipped => skipped.skip(kind))
    @journal.record("skip {job.name} short of {kind}")
    return none
  }

  @cut_next(id, job)
}

fn State.cut_next(edit self, id: JobId, job: Job) -> BookedPass {
  proved require job.cuts.size < job.operations.size
  proved require @jobs.row(id) == job and @magazine.can_finish(job.remaining())
  claim @jobs.row(id) is some(now)
    and now.short_of == job.short_of
    and has_cut_the_next(job, now, old @magazine, @magazine)
  claim @magazine.can_finish(job.remaining()[1..])
  claim result.job == id
  claim names_the_pass(old self, self, result)
  claim keeps_every_job(old self, self)
  claim if (old self).is_valid() { is_safe_change(old self, self) }

  operation = job.remaining()[0]
  @mount(operation.disc)
  stints = @magazine.cut(operation, job.remaining()[1..])
  cutters = @run_stints(job, operation, stints)
  @edit_job(id, advanced => advanced.record_cut(cutters))

  spec now = @jobs.row(id) else job
  prove now.cuts == job.cuts + [jobs.Cut { unchecked: cutters }]
    and now.operations == job.operations
  prove every pocket, cutter in old @magazine.cutters {
    cutters.has(cutter.id) == stints.any(stint => stint.pocket == pocket)
  }

  prove every pocket, cutter in old @magazine.cutters {
    now.waits_on(job.cuts.size, cutter.id) == (@magazine.cutters[pocket].life != cutter.life)
  }

  prove has_cut_the_next(job, now, old @magazine, @magazine)
  prove if (old self).is_valid() {
    @will_check_every_cut() and keeps_jobs_honest(old self, self)
  } by {
    recording_a_cut(job, now, old @magazine, @magazine, jobs.Cut { unchecked: cutters })
  }

  prove if (old self).is_valid() { @has_each_cutter_once() }
  BookedPass { job: id, at: job.cuts.size }
}

// Puts each stint's cutter in the spindle and logs its work. Returns those cutters.
fn State.run_stints(edit self, job: Job, operation: Operation, stints: [Stint]) -> List<CutterId> {
  proved require every stint in stints { @magazine.cutters.has(stint.pocket) }
  claim result.size == stints.size
  claim every at in 0..stints.size { @magazine.cutters.get(stints[at].pocket)?.id == result[at] }
  claim identical(@magazine.cutters, old @magazine.cutters)
    and @magazine.loaded == old @magazine.loaded

  var cutters = List<CutterId>()
  for at, stint in stints {
    invariant cutters.size == at

    @change_tool(stint.pocket)
    cutter = @magazine.cutters[stint.pocket].id
    cutters.push(cutter)
    @journal.record(
      "{operation.pass.name} {job.name} operation {job.cuts.size + 1} cutter {cutter} wear {stint.wear}",
      operation.material.seconds_to_wear(stint.wear),
    )
  }

  cutters
}

fn State.mount(edit self, disc: Name) {
  if @mounted == disc { return }
  @mounted = disc
  @journal.record("mount {disc}", disc_swap_seconds)
}
