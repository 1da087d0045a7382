// The rules of NOTES.md, as they're proved of every change that's saved. None of this runs.
part of state

// What's true of a new mill, and stays true.
pub spec fn State.is_valid(self) -> Bool { @has_each_cutter_once() }

pub proof fn a_new_mill_is_valid() { claim State.new().is_valid() }

// What every change to a valid mill has to do.
pub spec fn is_safe_change(before: State, after: State) -> Bool {
  after.is_valid() and keeps_scrap(before, after)
}

// ## Rule 3: one place for each cutter

// The magazine's own claims say that a cutter in the mill is in just one pocket or the spindle.
spec fn State.has_each_cutter_once(self) -> Bool {
  @magazine.loaded <= max_cutters
    and @magazine.cutters.size + @scrap.size() == @magazine.loaded
    and every id: CutterId {
      if 1 <= Int(id) <= @magazine.loaded {
        @magazine.holds(id) == (@scrap.row(id) is none)
      } else {
        @scrap.row(id) is none
      }
    }
}

// No cutter is forgotten, and none comes back from the scrap list.
spec fn keeps_scrap(before: State, after: State) -> Bool {
  before.magazine.loaded <= after.magazine.loaded and every id: CutterId {
    before.scrap.row(id) is none or identical(after.scrap.row(id), before.scrap.row(id))
  }
}
