// The saved state of the mill. Its parts have the changes to it, and the rules that they follow.
part rack, job_queue, job_indexes, cutters, milling, forecast, save_rules, safety, proofs/changes

import server/saved_state
import server/store
import ./jobs { Job, Operation, Operations, Status }
import ./journal { Journal }
import ./magazine { Cutter, Magazine, Stint }
import ./rejection { Rejection }
import ./units { CutterId, JobId, Life, Material, Name, Pocket, Wear }

const max_jobs = 1_000
const max_discs = 1_000
const max_cutters = 1_000_000  // This includes the scrap list, which is never emptied.

pub type ScrapReason = broken | worn_out | removed
pub data Scrapped { cutter: Cutter, pocket: Pocket, reason: ScrapReason }

pub type State {
  pub readonly is_running: Bool = false,
  pub readonly stops: Size = 0,  // How many times the mill has been stopped.
  pub readonly journal: Journal = Journal.new(),
  pub readonly mounted: Name? = none,  // The disc that is being cut, or was cut last.
  pub readonly discs: store.Table<Name, Material> = store.Table(max_rows: max_discs),
  pub readonly magazine: Magazine = Magazine.new(),
  pub readonly scrap: store.Table<CutterId, Scrapped> = store.Table(max_rows: max_cutters),
  // The pockets whose cutters broke or wore out, until a technician sees to them.
  pub readonly vacancies: Map<Pocket, CutterId> = Map(),
  pub readonly jobs: store.Table<JobId, Job, store.InMemory, JobIndexes> =
    store.Table(max_rows: max_jobs),
  submitted: Size = 0,  // How many jobs there have ever been. Their IDs count from 1.
  rushes: Size = 0,     // How many RUSHes there have ever been, which gives each its place.
}

pub State is store.Tables

pub const database = saved_state.Database<State>.new()

pub fn State.new() -> State { State {} }
