// These tests break each rule in `State.rules` on purpose, which the commands never do.
import ./helpers { broken_rule, given }

// Returns whether the rules allow this edit to a mill with cutter 1 in pocket 1 and 2 scrapped.
fn is_allowed(make_edit: fn(edit State)) -> Bool {
  var before = State.new()
  given(edit before, ["LOAD 1 ball 100", "LOAD 2 ball 100", "REMOVE 2"])
  var after = copy before
  make_edit(edit after)
  broken_rule(before, after) is none
}

test "a cutter can't vanish, be in two places or come back from scrap" {
  expect is_allowed(state => state.scrap_cutter(1, :removed))
  expect not is_allowed(state => { _ = state.magazine.unload(1) })
  expect not is_allowed(state => state.scrap.remove(CutterId(2)))
  expect not is_allowed(state => {
    cutter = state.magazine.cutters[1]
    state.scrap.insert(cutter.id, Scrapped { cutter, pocket: 1, reason: :removed })
  })
}
