// The saved state of the mill, and the rules that every change to it has to follow.
import server/saved_state
import server/store
import ./rejection { Rejection }
import ./units { Material, Name }

const max_discs = 1_000

pub type State {
  pub readonly discs: store.Table<Name, Material> = store.Table(max_rows: max_discs),
}

pub State is store.Tables

pub const database = saved_state.Database<State>.new()

pub fn State.new() -> State { State {} }

pub State is saved_state.Stored {
  fn rules(_before: State, _after: State, edit _tx: saved_state.Tx) {}
}

// ## Discs

// Adding the same disc again does nothing, so a client may retry.
pub fn State.add_disc(edit self, disc: Name, material: Material) {
  if @discs.get(disc) is some(existing) {
    if existing != material { fail Rejection.taken }
    return
  }

  if @discs.size() >= max_discs { fail Rejection.full }
  @discs.insert(disc, material)
}
