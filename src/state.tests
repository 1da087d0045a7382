// These tests break each rule in `State.rules` on purpose, which the commands never do.
import ./helpers { ask, broken_rule, given, run_night, step }

// Returns whether the rules allow this edit. Cutter 2 is scrapped, job 1 is done, and job 2 is
// waiting for cutter 1 to be checked.
fn is_allowed(make_edit: fn(edit State)) -> Bool {
  var before = State.new()
  given(edit before, ["LOAD 1 ball 100", "LOAD 2 ball 100", "REMOVE 2", "DISC w wax"])
  given(edit before, ["JOB a finish:w:ball:5"])
  run_night(edit before)
  given(edit before, ["JOB b finish:w:ball:5"])
  step(edit before)

  var after = copy before
  make_edit(edit after)
  broken_rule(before, after) is none
}

test "a cutter can't vanish, be in two places or come back from scrap" {
  expect is_allowed(state => state.scrap_cutter(1, :removed))
  expect not is_allowed(state => { _ = state.magazine.unload(1) })
  expect not is_allowed(state => state.scrap.remove(CutterId(2)))
  expect not is_allowed(state => {
    cutter = state.magazine.cutters[1]
    state.scrap.insert(cutter.id, Scrapped { cutter, pocket: 1, reason: :removed })
  })
}

test "a cutter can't be scrapped as broken while its unchecked work stands" {
  expect not is_allowed(state => state.scrap_cutter(1, :broken))
  expect is_allowed(state => {
    state.scrap_cutter(1, :broken)
    state.edit_job(JobId(2), job => job.doubt(CutterId(1)))
  })
}

test "a job that's done can be dropped, but not changed" {
  expect is_allowed(state => state.jobs.remove(JobId(1)))
  expect not is_allowed(state => state.edit_job(JobId(1), job => job.skip("ball")))
}

// slow/cutter_quota.py does this through the built server, with a real scrap list.
test "the millionth cutter is the last" {
  var state = State.new()
  for _ in 1..1_000_000 {
    _ = state.magazine.load(1, "ball", 5)
    _ = state.magazine.unload(1)
  }

  expect state.load_cutter(1, "ball", 5) == CutterId(1_000_000)
  expect ask(edit state, "LOAD 2 ball 5") == "ERR full"
  expect ask(edit state, "CUTTERS") == "OK 1\ncutter 1000000 ball life 5/5 in pocket 1"
}
