import random
import ./helpers { ask, given, listing, run_night, step, tight_jobs }

test "the report names what broke, wore out, is low or is missing" {
  var state = State.new()
  given(edit state, [
    "DISC z zirconia",
    "LOAD 1 flat 200",
    "LOAD 2 flat 1000",
    "LOAD 3 ball 500",
    "LOAD 4 ball 210",
    "BREAK 4 0",
    "JOB a rough:z:flat:560 finish:z:ball:100",
    "JOB b finish:z:ball:151 finish:z:fine:20 rough:z:fine:5",
  ])
  run_night(edit state)
  expect listing(edit state, "REPORT") == [
    "mill idle after 0:04:13",
    "jobs queued 0 unchecked 0 done 1 skipped 1",
    "doubted a operations 1",
    "skipped b short of fine",
    "replace pocket 1 flat worn_out",
    "replace pocket 4 ball broken",
    "low pocket 2 flat life 80/1000",
    "need ball life 302 longest finish 302",
    "need fine life 50 longest finish 40",
  ]

  // Pocket 1 is to stay empty.
  given(edit state, ["REMOVE 1", "REMOVE 2", "LOAD 4 ball 5000", "LOAD 5 fine 5000"])
  run_night(edit state)
  expect listing(edit state, "REPORT")[1..]
    == ["jobs queued 0 unchecked 0 done 2 skipped 0", "doubted a operations 1"]
}

test "a cutter with just a tenth of its life left isn't low" {
  var state = State.new()
  given(edit state, ["DISC w wax", "LOAD 1 ball 1000", "LOAD 2 flat 1000"])
  given(edit state, ["JOB a rough:w:ball:900 rough:w:flat:901"])
  run_night(edit state)
  expect listing(edit state, "REPORT")[2..] == ["low pocket 2 flat life 99/1000"]
}

test "needs come in the order of first use, and may be for more life than a cutter can have" {
  var state = State.new()
  given(edit state, ["DISC c cocr", "JOB a{" rough:c:flat:10000000".repeat(13)}"])
  given(edit state, ["JOB b finish:c:ball:10"])
  flat = "need flat life 1040000000"
  ball = "need ball life 80 longest finish 80"
  expect listing(edit state, "REPORT")[2..] == [flat, ball]

  given(edit state, ["RUSH b"])
  expect listing(edit state, "REPORT")[2..] == [ball, flat]
  expect ask(edit state, "LOAD 1 flat 1040000000") == "ERR bad_life"
}

test "before the start, it warns of a cutter that's enough for each job but not for all" {
  var state = State.new()
  given(edit state, ["DISC w wax", "LOAD 1 flat 150", "JOB a rough:w:flat:100"])
  expect listing(edit state, "REPORT")
    == ["mill stopped after 0:00:00", "jobs queued 1 unchecked 0 done 0 skipped 0"]

  given(edit state, ["JOB b rough:w:flat:100"])
  expect listing(edit state, "REPORT")[2..] == ["need flat life 200"]
}

// If the bridge were cut, the first crown would go to another cutter, and all the rest would fit.
test "before the start, it warns of a cutter that only runs out because a job will be skipped" {
  var state = State.new()
  given(edit state, ["DISC w wax", "LOAD 1 ball 7", "LOAD 2 ball 12", "LOAD 3 ball 13"])
  given(edit state, ["JOB bridge finish:w:ball:2 finish:w:fine:1"])
  for at, length in [6, 8, 5, 6, 5] { given(edit state, ["JOB crown-{at} finish:w:ball:{length}"]) }
  forecast = listing(edit state, "REPORT")

  run_night(edit state)
  expect listing(edit state, "REPORT")[2..4]
    == ["skipped bridge short of fine", "skipped crown-4 short of ball"]
  expect forecast[2..]
    == ["need ball life 32 longest finish 8", "need fine life 1 longest finish 1"]
}

test "it warns of a cutter that only runs out because of a rush" {
  var state = State.new()
  given(edit state, tight_jobs)
  expect listing(edit state, "REPORT")[2..] == []

  given(edit state, ["RUSH b"])
  expect listing(edit state, "REPORT")[2..] == ["need ball life 1600 longest finish 600"]

  // With both rushed, it's the order of the rushes that counts.
  given(edit state, ["RUSH a"])
  expect listing(edit state, "REPORT")[2..] == ["need ball life 1600 longest finish 600"]
  given(edit state, ["UNRUSH b", "RUSH b"])
  expect listing(edit state, "REPORT")[2..] == []
}

// If s were cut, a would go to another cutter, and all the rest would fit.
test "a running mill warns of a cutter that only runs out because a job stays skipped" {
  var state = State.new()
  given(edit state, ["DISC w wax", "LOAD 1 ball 6000", "LOAD 2 ball 8000", "LOAD 3 ball 16000"])
  given(edit state, ["LOAD 4 flat 90000", "JOB s finish:w:ball:1000 finish:w:fine:100"])
  given(edit state, ["JOB long rough:w:flat:30000"])
  for (name, length) in [("a", 6000), ("b", 11000), ("c", 2000), ("d", 5000), ("e", 5000)] {
    given(edit state, ["JOB {name} finish:w:ball:{length}"])
  }

  given(edit state, ["START"])
  for _ in 0..2 { step(edit state) }
  given(edit state, ["LOAD 5 fine 1000"])
  expect listing(edit state, "REPORT")[2..]
    == ["skipped s short of fine", "need ball life 30000 longest finish 11000"]

  given(edit state, ["STOP"])
  expect listing(edit state, "REPORT")[2..] == ["skipped s short of fine"]
}

// The second word of each of the report's `need` lines.
fn needed_kinds(edit state: State) -> List<Text> {
  listing(edit state, "REPORT").filter_map(line => {
    ["need", kind, ..] = line.words().list()[..] else return none
    "{kind}"
  })
}

// A warning is only hard to get right when there's no life to spare. So this queue has as many jobs
// as the report says that the ball cutters can take. The first also needs a cutter that's missing.
// If the mill is running, it has skipped that job, and the cutter has been loaded since.
fn packed_queue(edit rng: random.Rng, is_running: Bool) -> State {
  var state = State.new()
  given(edit state, ["DISC w wax", "JOB first finish:w:ball:{1 + rng.below(5)} finish:w:fine:1"])
  for pocket in 1..=5 {
    given(edit state, ["LOAD {pocket} ball {10 + rng.below(11)}"])
  }

  if is_running {
    run_night(edit state)
    given(edit state, ["LOAD 7 fine 1"])
  }

  for number in 0..30 {
    pass = if rng.chance(0.95) { "finish" } else { "rough" }
    given(edit state, ["JOB j{number} {pass}:w:ball:{3 + rng.below(8)}"])
    if needed_kinds(edit state).has("ball") { given(edit state, ["DROP j{number}"]) }
  }

  state
}

test "no job is skipped for a cutter that the report didn't ask for" (seed: u32) {
  var rng = random.new(seed)
  is_running = each(false, true)
  for _ in 0..25 {
    var state = packed_queue(edit rng, is_running)
    if rng.chance(0.2) { given(edit state, ["LOAD 6 fine 1"]) }
    expect_no_surprises(copy state)

    for _ in 0..3 {
      expect ask(edit state, "RUSH j{rng.below(12)}") is "OK" | "ERR no_job"
    }

    expect_no_surprises(state)
  }
}

// The night goes on from here, both with a START and without one.
fn expect_no_surprises(take state: State) {
  needed = needed_kinds(edit state)
  earlier_events = state.journal.events.size()
  for is_started in [true, false] {
    var night = copy state
    if is_started { given(edit night, ["START"]) }
    while night.has_work() { step(edit night) }
    for line in listing(edit night, "LOG {earlier_events}") {
      [_, _, "skip", _, "short", "of", kind] = line.words().list()[..] else continue
      expect needed.any(each => each == kind)
    }
  }
}
