// The saved state of the mill, and the rules that every change to it has to follow.
import server/saved_state
import server/store
import ./magazine { Cutter, Magazine }
import ./rejection { Rejection }
import ./units { CutterId, Material, Name, Pocket, Wear }

const max_discs = 1_000
const max_cutters = 1_000_000  // This includes the scrap list, which is never emptied.

pub type ScrapReason = | removed
pub data Scrapped { cutter: Cutter, pocket: Pocket, reason: ScrapReason }

pub type State {
  pub readonly discs: store.Table<Name, Material> = store.Table(max_rows: max_discs),
  pub readonly magazine: Magazine = Magazine.new(),
  pub readonly scrap: store.Table<CutterId, Scrapped> = store.Table(max_rows: max_cutters),
}

pub State is store.Tables

pub const database = saved_state.Database<State>.new()

pub fn State.new() -> State { State {} }

pub State is saved_state.Stored {
  // This runs after every change, and nothing is saved if a rule is broken.
  fn rules(before: State, after: State, edit tx: saved_state.Tx) {
    tx.guard_rule("every cutter is in exactly one place", keeps_every_cutter(before, after))
  }
}

// The magazine's IDs are distinct, and so are the scrap list's. So if all of them have been issued,
// none is in both, and their numbers add up, each cutter is in exactly one.
fn keeps_every_cutter(before: State, after: State) -> Bool {
  Magazine { cutters, loaded, .. } = after.magazine
  loaded >= before.magazine.loaded
    and after.scrap.all_changes(
      before.scrap,
      (id, was, _) => was is none and 1 <= Int(id) <= loaded,
    )
    and cutters.all((_, cutter) => not after.scrap.has(cutter.id))
    and cutters.size + after.scrap.size() == loaded
}

// ## Discs

// Adding the same disc again does nothing, so a client may retry.
pub fn State.add_disc(edit self, disc: Name, material: Material) {
  if @discs.get(disc) is some(existing) {
    if existing != material { fail Rejection.taken }
    return
  }

  if @discs.size() >= max_discs { fail Rejection.full }
  @discs.insert(disc, material)
}

// ## Cutters

pub fn State.load_cutter(edit self, pocket: Pocket, kind: Name, life: Wear) -> CutterId {
  if @magazine.loaded >= max_cutters { fail Rejection.full }
  @magazine.load(pocket, kind, life)
}

pub fn State.remove_cutter(edit self, pocket: Pocket) {
  if not @magazine.cutters.has(pocket) { fail Rejection.empty }
  @scrap_cutter(pocket, :removed)
}

fn State.scrap_cutter(edit self, pocket: Pocket, reason: ScrapReason) {
  cutter = @magazine.unload(pocket)
  @scrap.insert(cutter.id, Scrapped { cutter, pocket, reason })
}
