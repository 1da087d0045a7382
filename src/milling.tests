import ./helpers { ask, given, listing, run_night }

// A mill with a wax disc, where a millimeter costs one point of life.
fn mill(lines: [Str]) -> State {
  var state = State.new()
  given(edit state, ["DISC w wax"])
  given(edit state, lines)
  state
}

// The events that begin with this word, without their numbers and times.
fn events(state: State, word: Str) -> List<Text> {
  state.journal.events.all().values().map(event => event.text).filter(it => it.starts_with(word))
}

test "discs and cutters are swapped only when they have to be, and each takes its time" {
  var state = mill([
    "DISC z zirconia",
    "LOAD 1 flat 90000",
    "LOAD 2 ball 90000",
    "JOB a rough:z:flat:2400 finish:z:ball:1200",
    "JOB b finish:w:ball:3000",
  ])
  run_night(edit state)
  expect listing(edit state, "LOG") == [
    "1 0:00:00 start",
    "2 0:00:00 mount z",
    "3 0:00:45 change to cutter 1",
    "4 0:01:00 rough a operation 1 cutter 1 wear 4800",
    "5 0:03:00 change to cutter 2",
    "6 0:03:15 finish a operation 2 cutter 2 wear 2400",
    "7 0:04:15 mount w",
    "8 0:05:00 finish b operation 1 cutter 2 wear 3000",
  ]
  expect listing(edit state, "LOG 8") == []
  expect listing(edit state, "CUTTERS") == [
    "cutter 1 flat life 85200/90000 in pocket 1",
    "cutter 2 ball life 84600/90000 in spindle from pocket 2",
  ]
  expect listing(edit state, "DISCS") == ["w wax mounted", "z zirconia"]
}

test "a roughing pass goes on with a spare, but a finishing pass starts on it" {
  var state =
    mill(["LOAD 1 ball 99", "LOAD 2 ball 500", "JOB a finish:w:ball:100", "JOB b rough:w:ball:100"])
  run_night(edit state)
  expect events(state, "finish") == ["finish a operation 1 cutter 2 wear 100"]
  expect events(state, "rough")
    == ["rough b operation 1 cutter 1 wear 99", "rough b operation 1 cutter 2 wear 1"]
}

test "a job that can't be finished is skipped uncut, and is tried again at the next start" {
  var state = mill([
    "LOAD 1 flat 500",
    "LOAD 2 ball 99",
    "JOB a rough:w:flat:100 finish:w:ball:100",
    "JOB b finish:w:ball:99",
  ])
  run_night(edit state)
  expect listing(edit state, "JOBS")
    == ["job a skipped cut 0/2 short of ball", "job b done cut 1/1"]
  expect state.magazine.cutters[1].life == 500

  given(edit state, ["LOAD 3 ball 100"])
  run_night(edit state)
  expect listing(edit state, "JOBS") == ["job a done cut 2/2", "job b done cut 1/1"]
}

test "a stopped mill cuts nothing, and goes on from where it was" {
  var state = mill(["LOAD 1 ball 500", "JOB a rough:w:ball:100 finish:w:ball:100", "START"])
  state.step()
  given(edit state, ["STOP"])
  state.step()
  expect listing(edit state, "JOBS") == ["job a queued cut 1/2"]

  run_night(edit state)
  expect state.magazine.cutters[1].life == 300
}

test "the mounted disc and the spindle's cutter can be taken out once the job is done" {
  var state = mill(["LOAD 1 ball 500", "JOB a finish:w:ball:100"])
  run_night(edit state)
  given(edit state, ["EJECT w", "REMOVE 1"])
  expect state.mounted is none and state.magazine.spindle is none
}
