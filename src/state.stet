// The saved state of the mill, and the rules that every change to it has to follow.
part milling, forecast, safety, proofs/changes

import server/saved_state
import server/store
import ./jobs { Job, Operation, Operations, Status }
import ./journal { Journal }
import ./magazine { Cutter, Magazine, Stint }
import ./rejection { Rejection }
import ./units { CutterId, JobId, Life, Material, Name, Pocket, Wear }

const max_jobs = 1_000
const max_discs = 1_000
const max_cutters = 1_000_000  // This includes the scrap list, which is never emptied.

pub type ScrapReason = broken | worn_out | removed
pub data Scrapped { cutter: Cutter, pocket: Pocket, reason: ScrapReason }

pub data JobIndexes {
  name: store.Index<Text>,
  status: store.Index<Text>,
  unchecked: store.Index<CutterId>,
  rushed: store.Index<Text>,  // The status again, for just the rushed jobs.
  turn: store.Index<Int>,     // The place of each rushed job that's queued.
}

JobIndexes is store.Indexes<JobId, Job> {
  fn add_keys(edit self, _id: JobId, job: Job) {
    claim every name: Text {
      @name.has(name) == ((old @name).has(name) or name == job.name)
    }

    claim every name: Text {
      @status.has(name) == ((old @status).has(name) or name == job.status().name)
    }

    claim every cutter: CutterId {
      @unchecked.has(cutter) == ((old @unchecked).has(cutter) or job.awaits(cutter))
    }

    claim every name: Text {
      @rushed.has(name)
        == ((old @rushed).has(name) or (job.rush is not none and name == job.status().name))
    }

    claim every place: Int {
      @turn.has(place)
        == ((old @turn).has(place) or (job.rush == place and job.status() is :queued))
    }

    @name.add_unique(job.name)
    @status.add(job.status().name)
    if job.rush is not none { @rushed.add(job.status().name) }
    if job.rush is some(place) and job.status() is :queued { @turn.add(place) }
    add_unchecked_cutters(edit @unchecked, job)
  }
}

// If this loop were in `add_keys`, a proof wouldn't know the order of any index.
fn add_unchecked_cutters(edit index: store.Index<CutterId>, job: Job) {
  claim every cutter: CutterId {
    index.has(cutter) == ((old index).has(cutter) or job.awaits(cutter))
  }

  cutters = Set.of(job.cuts.flat_map(cut => cut.unchecked))
  for cutter in cutters {
    invariant every other: CutterId {
      index.has(other) == ((old index).has(other) or (cutters.has(other) and not _rest.has(other)))
    }

    index.add(cutter)
  }
}

pub type State {
  pub readonly is_running: Bool = false,
  pub readonly stops: Size = 0,  // How many times the mill has been stopped.
  pub readonly journal: Journal = Journal.new(),
  pub readonly mounted: Name? = none,  // The disc that is being cut, or was cut last.
  pub readonly discs: store.Table<Name, Material> = store.Table(max_rows: max_discs),
  pub readonly magazine: Magazine = Magazine.new(),
  pub readonly scrap: store.Table<CutterId, Scrapped> = store.Table(max_rows: max_cutters),
  // The pockets whose cutters broke or wore out, until a technician sees to them.
  pub readonly vacancies: Map<Pocket, CutterId> = Map(),
  pub readonly jobs: store.Table<JobId, Job, store.InMemory, JobIndexes> =
    store.Table(max_rows: max_jobs),
  submitted: Size = 0,  // How many jobs there have ever been. Their IDs count from 1.
  rushes: Size = 0,     // How many RUSHes there have ever been, which gives each its place.
}

pub State is store.Tables

pub const database = saved_state.Database<State>.new()

pub fn State.new() -> State { State {} }

pub State is saved_state.Stored {
  // This runs after every change, and nothing is saved if a rule is broken.
  fn rules(before: State, after: State, edit tx: saved_state.Tx) {
    has_one_place = keeps_every_cutter(before, after)
    tx.guard_rule("every cutter is in exactly one place", has_one_place)
    is_undone = undoes_doubtful_work(before, after)
    tx.guard_rule("a broken cutter's unchecked work is undone", is_undone)

    done_is_final =
      after.jobs.all_changes(before.jobs, (_, was, now) => was?.status() != :done or now is none)
    tx.guard_rule("a job that's done is never reopened", done_is_final)

    // These are proved of every change, including any that's added later.
    if not tx.skips_proof {
      proved require if before.is_valid() {
        is_safe_change(before, after) and has_one_place and is_undone and done_is_final
      }
    }
  }
}

// The magazine's IDs are distinct, and so are the scrap list's. So if all of them have been issued,
// none is in both, and their numbers add up, each cutter is in exactly one.
fn keeps_every_cutter(before: State, after: State) -> Bool {
  claim if is_safe_change(before, after) { result }

  Magazine { cutters, loaded, .. } = after.magazine
  loaded >= before.magazine.loaded
    and after.scrap.all_changes(
      before.scrap,
      (id, was, _) => was is none and 1 <= Int(id) <= loaded,
    )
    and cutters.all((_, cutter) => not after.scrap.has(cutter.id))
    and cutters.size + after.scrap.size() == loaded
}

fn undoes_doubtful_work(before: State, after: State) -> Bool {
  claim if before.is_valid() and is_safe_change(before, after) { result }

  proof broken_cutters_leave_no_cuts(before, after)
  after.scrap.all_changes(before.scrap, (cutter, _, scrapped) => {
    if scrapped?.reason != :broken { return true }
    before.jobs.all_with_key(it => it.unchecked, cutter).to_list().all(((id, job)) => {
      kept = after.jobs.get(id)?.cuts.size else 0
      job.cuts.first_items(kept).all(cut => not cut.unchecked.has(cutter))
    })
  })
}

// ## Discs

// Adding the same disc again does nothing, so a client may retry.
pub fn State.add_disc(edit self, disc: Name, material: Material) {
  claim if (old self).is_valid() { is_safe_change(old self, self) }

  if @discs.get(disc) is some(existing) {
    if existing != material { fail Rejection.taken }
    return
  }

  if @discs.size() >= max_discs { fail Rejection.full }
  @discs.insert(disc, material)
}

pub fn State.eject_disc(edit self, disc: Name) {
  claim if (old self).is_valid() {
    every pass: BookedPass { leaves_pass_whole(old self, self, pass) }
  }

  claim if (old self).is_valid() { is_safe_change(old self, self) }

  if not @discs.has(disc) { fail Rejection.no_disc }
  for row in @jobs.all() {
    job = row.value()
    if job.status() is not :done and job.operations.any(operation => operation.disc == disc) {
      fail Rejection.in_use
    }
  }

  if @mounted == disc { @mounted = none }
  @discs.remove(disc)
}

// A fresh blank has taken the disc's place in the rack.
pub fn State.renew_disc(edit self, disc: Name, under_way: BookedPass?) {
  claim if (old @discs).row(disc) is none {
    fails :no_disc and identical(self, old self)
  } else {
    succeeds
      and @mounted == (if old @mounted == disc { none } else { old @mounted })
      and every id: JobId { is_renewed(old self, self, id, disc, under_way) }
  }

  // It takes no time, and leaves the rack, the cutters and whether the mill is running.
  claim @journal.seconds == old @journal.seconds
  claim identical(self, State { ..old self, mounted: @mounted, journal: @journal, jobs: @jobs })

  claim if (old self).is_valid() and under_way is some(pass) {
    leaves_pass_whole(old self, self, pass)
  }

  claim keeps_every_job(old self, self)
  claim if (old self).is_valid() { is_safe_change(old self, self) }

  if not @discs.has(disc) { fail Rejection.no_disc }
  if @mounted == disc { @mounted = none }
  @journal.record("renew {disc}")
  ids = @jobs.all().keys()
  for at, id in ids {
    invariant every other: JobId {
      if ids[..at].has(other) {
        is_renewed(old self, self, other, disc, under_way)
      } else {
        identical(@jobs.row(other), (old @jobs).row(other))
      }
    }

    job = @job(id)
    if job.status() is :done or not job.has_cut_in(disc) { continue }
    @edit_job(id, begun => {
      if under_way is some(pass) and pass.job == id and begun.is_cut_in(pass.at, disc) {
        begun.go_back_to(pass.at)
      }

      begun.lose_blank(disc)
    })
  }
}

// ## Jobs

// Submitting the same job again returns its ID, so a client may retry.
pub fn State.submit(edit self, name: Name, operations: Operations) -> JobId {
  claim keeps_every_job(old self, self)
  claim if succeeds {
    @jobs.row(result) is some(job) and job.name == name and job.operations == operations
  }

  // A job that's sent again is accepted, and changes nothing. A new one is accepted if there's
  // room.
  claim every id: JobId {
    if (old @jobs).row(id) is some(job) and job.name == name {
      identical(self, old self) and succeeds == (job.operations == operations)
    }
  }

  claim if (old @jobs).size() < 1_000 and (every id: JobId { (old @jobs).row(id)?.name != name }) {
    succeeds
  }

  claim if (old self).is_valid() { is_safe_change(old self, self) }

  if @jobs.find(it => it.name, name) is some((id, existing)) {
    if existing.operations != operations { fail Rejection.taken }
    return id
  }

  if @jobs.size() >= max_jobs { fail Rejection.full }
  @submitted += 1
  id = JobId(@submitted)
  @jobs.insert(id, Job(name, operations))
  id
}

pub fn State.job_named(self, name: Name) -> Job? {
  (_, job) = try @jobs.find(it => it.name, name)
  job
}

pub fn State.drop_job(edit self, name: Name) {
  claim every id: JobId {
    (old @jobs).row(id)?.name == name or identical(@jobs.row(id), (old @jobs).row(id))
  }

  claim if (old self).is_valid() { is_safe_change(old self, self) }

  (id, _) = @jobs.find(it => it.name, name) else fail Rejection.no_job
  @jobs.remove(id)
}

// Also gives a skipped job another try.
pub fn State.rush_job(edit self, name: Name) {
  claim keeps_every_job(old self, self)
  claim if (old self).is_valid() { is_safe_change(old self, self) }

  id = @unfinished_job(name)
  @rushes += 1
  place = @rushes
  @edit_job(id, job => {
    job.mark_rushed(place)
    job.retry()
  })
}

pub fn State.unrush_job(edit self, name: Name) {
  claim keeps_every_job(old self, self)
  claim if (old self).is_valid() { is_safe_change(old self, self) }

  @edit_job(@unfinished_job(name), job => job.unmark())
}

fn State.unfinished_job(self, name: Name) -> JobId {
  (id, job) = @jobs.find(it => it.name, name) else fail Rejection.no_job
  if job.status() is :done { fail Rejection.done }
  id
}

fn State.jobs_that_are(
  self,
  status: Status,
) -> store.Iter<JobId, Job, store.InMemory, store.ByIndex<JobId>> {
  @jobs.all_with_key(it => it.status, status.name)
}

fn State.rushed_jobs_that_are(
  self,
  status: Status,
) -> store.Iter<JobId, Job, store.InMemory, store.ByIndex<JobId>> {
  @jobs.all_with_key(it => it.rushed, status.name)
}

fn State.job(self, id: JobId) -> Job {
  proved require @jobs.row(id) is not none
  claim identical(@jobs.row(id), some(result))

  @jobs.get(id) else panic("the ID came from the table")
}

// Every edit of a job is made here, so that the log can't miss one that loses cuts or becomes done.
// Nothing edits a job after that.
fn State.edit_job(edit self, id: JobId, make_edit: fn(edit Job)) {
  proved require @jobs.row(id) is not none

  var job = @job(id)
  (cuts_before, doubted_before) = (job.cuts.size, job.doubted)
  make_edit(edit job)
  if job.cuts.size < cuts_before {
    word = if job.doubted > doubted_before { "doubt" } else { "recut" }
    @journal.record("{word} {job.name} from operation {job.cuts.size + 1}")
  } else if job.status() is :done {
    @journal.record("done {job.name}")
  }

  @jobs.put(id, job)
}

// ## Cutters

pub fn State.load_cutter(edit self, pocket: Pocket, kind: Name, life: Wear) -> CutterId {
  // Any empty pocket takes a cutter, until the mill has had its million.
  claim if old @magazine.loaded >= 1_000_000 {
    fails :full and identical(self, old self)
  } else {
    succeeds == not (old @magazine.cutters).has(pocket)
  }

  claim if (old self).is_valid() { is_safe_change(old self, self) }

  if @magazine.loaded >= max_cutters { fail Rejection.full }
  @vacancies.swap_remove(pocket)
  id = @magazine.load(pocket, kind, life)
  proof leaving_the_jobs_alone(old self, self)
  id
}

pub fn State.weaken_cutter(edit self, pocket: Pocket, after: Life) {
  claim if (old self).is_valid() { is_safe_change(old self, self) }

  @magazine.weaken(pocket, after)
  proof leaving_the_jobs_alone(old self, self)
}

// If the mill has scrapped the cutter already, this just takes the pocket off the report.
pub fn State.remove_cutter(edit self, pocket: Pocket, under_way: BookedPass?) {
  claim if (old self).is_valid() and under_way is some(pass) {
    leaves_pass_whole(old self, self, pass)
  }

  claim keeps_every_job(old self, self)
  claim if (old self).is_valid() { is_safe_change(old self, self) }

  if @vacancies.swap_remove(pocket) is not none { return }
  cutter = (@magazine.cutters.get(pocket) else fail Rejection.empty).id
  if under_way is some(pass)
      and @jobs.get(pass.job) is some(job)
      and job.is_unchecked_cut_by(pass.at, cutter) {
    @edit_job(pass.job, spoiled => spoiled.go_back_to(pass.at))
  }

  @check_and_scrap(pocket)
}

// The cutter is checked on its way out, or nobody would ever know whether its last cuts were good.
fn State.check_and_scrap(edit self, pocket: Pocket) {
  proved require @magazine.cutters.has(pocket)
  spec was = (old @magazine.cutters)[pocket]
  claim identical(@jobs, old @jobs)
    or settles_every_job(old self, self, was.id, not was.has_snapped())
  claim only_checks(old self, self)
  claim keeps_every_job(old self, self)
  claim if (old self).is_valid() { is_safe_change(old self, self) }

  if @magazine.cutters[pocket].unchecked_wear() > 0 { @check_cutter(pocket) }
  if @magazine.cutters.has(pocket) {
    spec checked = self
    prove if (old self).is_valid() { not @magazine.owes_check(@magazine.cutters[pocket].id) }
    @scrap_cutter(pocket, :removed)
    proof leaving_the_jobs_alone(checked, self)
    prove only_checks(checked, self)
    prove if (old self).is_valid() { scraps_for_cause(checked, self) }
    prove if (old self).is_valid() { is_safe_change(checked, self) }
    proof one_check_after_another(old self, checked, self)
  }
}

fn State.scrap_cutter(edit self, pocket: Pocket, reason: ScrapReason) {
  proved require @magazine.cutters.has(pocket)
  claim if (old self).has_each_cutter_once() { @has_each_cutter_once() }
  claim keeps_scrap(old self, self)

  cutter = @magazine.unload(pocket)
  @scrap.insert(cutter.id, Scrapped { cutter, pocket, reason })
  if reason is not :removed { @vacancies[pocket] = cutter.id }
  @journal.record("scrap cutter {cutter.id} {reason.name}")
}
