// The saved state of the mill, and the rules that every change to it has to follow.
part rack, job_queue, job_indexes, milling, forecast, save_rules, safety, proofs/changes

import server/saved_state
import server/store
import ./jobs { Job, Operation, Operations, Status }
import ./journal { Journal }
import ./magazine { Cutter, Magazine, Stint }
import ./rejection { Rejection }
import ./units { CutterId, JobId, Life, Material, Name, Pocket, Wear }

const max_jobs = 1_000
const max_discs = 1_000
const max_cutters = 1_000_000  // This includes the scrap list, which is never emptied.

pub type ScrapReason = broken | worn_out | removed
pub data Scrapped { cutter: Cutter, pocket: Pocket, reason: ScrapReason }

pub type State {
  pub readonly is_running: Bool = false,
  pub readonly stops: Size = 0,  // How many times the mill has been stopped.
  pub readonly journal: Journal = Journal.new(),
  pub readonly mounted: Name? = none,  // The disc that is being cut, or was cut last.
  pub readonly discs: store.Table<Name, Material> = store.Table(max_rows: max_discs),
  pub readonly magazine: Magazine = Magazine.new(),
  pub readonly scrap: store.Table<CutterId, Scrapped> = store.Table(max_rows: max_cutters),
  // The pockets whose cutters broke or wore out, until a technician sees to them.
  pub readonly vacancies: Map<Pocket, CutterId> = Map(),
  pub readonly jobs: store.Table<JobId, Job, store.InMemory, JobIndexes> =
    store.Table(max_rows: max_jobs),
  submitted: Size = 0,  // How many jobs there have ever been. Their IDs count from 1.
  rushes: Size = 0,     // How many RUSHes there have ever been, which gives each its place.
}

pub State is store.Tables

pub const database = saved_state.Database<State>.new()

pub fn State.new() -> State { State {} }

// ## Cutters

pub fn State.load_cutter(edit self, pocket: Pocket, kind: Name, life: Wear) -> CutterId {
  // Any empty pocket takes a cutter, until the mill has had its million.
  claim if old @magazine.loaded >= 1_000_000 {
    fails :full and identical(self, old self)
  } else {
    succeeds == not (old @magazine.cutters).has(pocket)
  }

  claim if (old self).is_valid() { is_safe_change(old self, self) }

  if @magazine.loaded >= max_cutters { fail Rejection.full }
  @vacancies.swap_remove(pocket)
  id = @magazine.load(pocket, kind, life)
  proof leaving_the_jobs_alone(old self, self)
  id
}

pub fn State.weaken_cutter(edit self, pocket: Pocket, after: Life) {
  claim if (old self).is_valid() { is_safe_change(old self, self) }

  @magazine.weaken(pocket, after)
  proof leaving_the_jobs_alone(old self, self)
}

// If the mill has scrapped the cutter already, this just takes the pocket off the report.
pub fn State.remove_cutter(edit self, pocket: Pocket, under_way: BookedPass?) {
  claim if (old self).is_valid() and under_way is some(pass) {
    leaves_pass_whole(old self, self, pass)
  }

  claim keeps_every_job(old self, self)
  claim if (old self).is_valid() { is_safe_change(old self, self) }

  if @vacancies.swap_remove(pocket) is not none { return }
  cutter = (@magazine.cutters.get(pocket) else fail Rejection.empty).id
  if under_way is some(pass)
      and @jobs.get(pass.job) is some(job)
      and job.is_unchecked_cut_by(pass.at, cutter) {
    @edit_job(pass.job, spoiled => spoiled.go_back_to(pass.at))
  }

  @check_and_scrap(pocket)
}

// The cutter is checked on its way out, or nobody would ever know whether its last cuts were good.
fn State.check_and_scrap(edit self, pocket: Pocket) {
  proved require @magazine.cutters.has(pocket)
  spec was = (old @magazine.cutters)[pocket]
  claim identical(@jobs, old @jobs)
    or settles_every_job(old self, self, was.id, not was.has_snapped())
  claim only_checks(old self, self)
  claim keeps_every_job(old self, self)
  claim if (old self).is_valid() { is_safe_change(old self, self) }

  if @magazine.cutters[pocket].unchecked_wear() > 0 { @check_cutter(pocket) }
  if @magazine.cutters.has(pocket) {
    spec checked = self
    prove if (old self).is_valid() { not @magazine.owes_check(@magazine.cutters[pocket].id) }
    @scrap_cutter(pocket, :removed)
    proof leaving_the_jobs_alone(checked, self)
    prove only_checks(checked, self)
    prove if (old self).is_valid() { scraps_for_cause(checked, self) }
    prove if (old self).is_valid() { is_safe_change(checked, self) }
    proof one_check_after_another(old self, checked, self)
  }
}

fn State.scrap_cutter(edit self, pocket: Pocket, reason: ScrapReason) {
  proved require @magazine.cutters.has(pocket)
  claim if (old self).has_each_cutter_once() { @has_each_cutter_once() }
  claim keeps_scrap(old self, self)

  cutter = @magazine.unload(pocket)
  @scrap.insert(cutter.id, Scrapped { cutter, pocket, reason })
  if reason is not :removed { @vacancies[pocket] = cutter.id }
  @journal.record("scrap cutter {cutter.id} {reason.name}")
}
