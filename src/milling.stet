// What the mill does by itself, one step at a time. A step is never less than a whole operation.
part of state

const disc_swap_seconds = 45
const tool_change_seconds = 15

// Also puts the skipped jobs back in the queue, since there may be new cutters for them.
pub fn State.start(edit self) {
  @is_running = true
  @journal.record("start")
  for id in @jobs_that_are(:skipped).keys() { @edit_job(id, job => job.retry()) }
}

pub fn State.stop(edit self) {
  if not @is_running { return }
  @is_running = false
  @journal.record("stop")
}

pub fn State.has_work(self) -> Bool { @is_running and @next_job() is not none }

pub fn State.step(edit self) {
  if not @is_running { return }
  if @next_job() is some(id) { @work_on(id) }
}

// The oldest job that has something left to cut.
fn State.next_job(self) -> JobId? { @jobs_that_are(:queued).limit(1).keys().first() }

// The whole rest of the job is budgeted before each operation, so no wear is spent on a job that
// can't be finished.
fn State.work_on(edit self, id: JobId) {
  job = @job(id)
  if @magazine.shortage(job.remaining()) is some(kind) {
    @edit_job(id, skipped => skipped.skip(kind))
    return @journal.record("skip {job.name} short of {kind}")
  }

  operation = job.remaining()[0]
  @mount(operation.disc)
  for stint in @magazine.cut(operation, job.remaining()[1..]) {
    @change_tool(stint.pocket)
    cutter = @magazine.cutters[stint.pocket].id
    @journal.record(
      "{operation.pass.name} {job.name} operation {job.cut_count() + 1} cutter {cutter} wear {stint.wear}",
      operation.material.seconds_to_wear(stint.wear),
    )
  }

  @edit_job(id, advanced => advanced.record_cut())
}

fn State.mount(edit self, disc: Name) {
  if @mounted == disc { return }
  @mounted = disc
  @journal.record("mount {disc}", disc_swap_seconds)
}

fn State.change_tool(edit self, pocket: Pocket) {
  if @magazine.spindle == pocket { return }
  @magazine.pick_up(pocket)
  @journal.record("change to cutter {@magazine.cutters[pocket].id}", tool_change_seconds)
}
