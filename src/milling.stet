// What the mill does by itself, one step at a time. A step is never less than a whole operation.
part of state

const disc_swap_seconds = 45
const tool_change_seconds = 15
const check_seconds = 20

// Also puts the skipped jobs back in the queue, since there may be new cutters for them.
pub fn State.start(edit self) {
  @is_running = true
  @journal.record("start")
  for id in @jobs_that_are(:skipped).keys() { @edit_job(id, job => job.retry()) }
}

// Checks the cutters first, so that a stopped mill has no unchecked work.
pub fn State.stop(edit self) {
  claim if (old self).is_valid() { is_safe_change(old self, self) }

  if not @is_running { return }
  for pocket in @magazine.unchecked() {
    invariant if (old self).is_valid() { is_safe_change(old self, self) }

    @check_cutter(pocket)
  }

  @is_running = false
  @stops += 1
  @journal.record("stop")
}

pub fn State.has_work(self) -> Bool {
  @is_running and (@next_job() is not none or not @magazine.unchecked().is_empty())
}

pub type Activity = stopped | working | idle

pub fn State.activity(self) -> Activity {
  if not @is_running { :stopped } else if @has_work() { :working } else { :idle }
}

// Checks one cutter, or else cuts or skips the next job's next operation. Checks take time, so a
// cutter only gets one after `check_every` wear, when it's worn out, or when the queue is empty.
pub fn State.step(edit self, check_every: Wear) {
  claim if (old self).is_valid() { is_safe_change(old self, self) }

  if not @is_running { return }
  next_job = @next_job()
  for pocket in @magazine.unchecked() {
    cutter = @magazine.cutters[pocket]
    if cutter.unchecked_wear() >= check_every or cutter.life == 0 or next_job is none {
      return @check_cutter(pocket)
    }
  }

  if next_job is some(id) { @work_on(id) }
}

// The oldest job that has something left to cut, so a recut goes ahead of later jobs.
fn State.next_job(self) -> JobId? { @jobs_that_are(:queued).limit(1).keys().first() }

// The whole rest of the job is budgeted before each operation, so no wear is spent on a job that
// can't be finished.
fn State.work_on(edit self, id: JobId) {
  claim if (old self).is_valid() { is_safe_change(old self, self) }

  job = @job(id)
  if @magazine.shortage(job.remaining()) is some(kind) {
    @edit_job(id, skipped => skipped.skip(kind))
    return @journal.record("skip {job.name} short of {kind}")
  }

  operation = job.remaining()[0]
  proof jobs.the_rest_is_small(job.remaining(), 1)
  prove job.remaining() == [operation] + job.remaining()[1..]
  @mount(operation.disc)
  var cutters = List<CutterId>()
  for stint in @magazine.cut(operation, job.remaining()[1..]) {
    invariant @is_valid() or not (old self).is_valid()

    @change_tool(stint.pocket)
    cutter = @magazine.cutters[stint.pocket].id
    cutters.push(cutter)
    @journal.record(
      "{operation.pass.name} {job.name} operation {job.cuts.size + 1} cutter {cutter} wear {stint.wear}",
      operation.material.seconds_to_wear(stint.wear),
    )
  }

  @edit_job(id, advanced => advanced.record_cut(cutters))
}

// Finds out whether a cutter is whole, which settles all that it has cut since its last check.
fn State.check_cutter(edit self, pocket: Pocket) {
  claim if (old self).is_valid() { is_safe_change(old self, self) }

  @change_tool(pocket)
  cutter = @magazine.cutters[pocket]
  is_whole = @magazine.probe()
  @journal.record(
    "check cutter {cutter.id} {if is_whole { "good" } else { "broken" }}",
    check_seconds,
  )

  for id in @jobs.all_with_key(it => it.unchecked, cutter.id).keys() {
    var job = @job(id)
    if is_whole {
      job.trust(cutter.id)
      if job.status() is :done { @journal.record("done {job.name}") }
    } else {
      job.doubt(cutter.id)
      @journal.record("doubt {job.name} from operation {job.cuts.size + 1}")
    }

    @jobs.put(id, job)
  }

  if not is_whole {
    @scrap_cutter(pocket, :broken)
  } else if cutter.life == 0 {
    @scrap_cutter(pocket, :worn_out)
  }
}

fn State.mount(edit self, disc: Name) {
  if @mounted == disc { return }
  @mounted = disc
  @journal.record("mount {disc}", disc_swap_seconds)
}

fn State.change_tool(edit self, pocket: Pocket) {
  if @magazine.spindle == pocket { return }
  @magazine.pick_up(pocket)
  @journal.record("change to cutter {@magazine.cutters[pocket].id}", tool_change_seconds)
}
