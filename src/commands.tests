import ./helpers { ask, given, listing, run_night, step }

test "a cutter goes from its pocket to the scrap list" {
  var state = State.new()
  expect ask(edit state, "LOAD 24 ball 500") == "OK 1"
  expect ask(edit state, "LOAD 1 flat 900") == "OK 2"
  expect ask(edit state, "LOAD 1 ball 500") == "ERR occupied"
  expect listing(edit state, "CUTTERS")
    == ["cutter 2 flat life 900/900 in pocket 1", "cutter 1 ball life 500/500 in pocket 24"]

  given(edit state, ["REMOVE 24"])
  expect ask(edit state, "REMOVE 24") == "ERR empty"
  expect ask(edit state, "LOAD 24 ball 700") == "OK 3"
  expect listing(edit state, "SCRAP") == ["cutter 1 ball life 500/500 removed from pocket 24"]
  expect listing(edit state, "SCRAP 1") == []
}

test "an argument that's out of range is refused" {
  var state = State.new()
  for line in ["LOAD 0 ball 5", "LOAD 25 ball 5", "REMOVE -1", "REMOVE 99999999999999999999"] {
    expect ask(edit state, line) == "ERR bad_pocket"
  }

  expect ask(edit state, "LOAD 1 ball 0") == "ERR bad_life"
  expect ask(edit state, "LOAD 1 ball 1000000001") == "ERR bad_life"
  expect ask(edit state, "LOAD 1 a:b 5") == "ERR bad_name"
  expect ask(edit state, "DISC z1 cheese") == "ERR bad_material"
  expect ask(edit state, "BREAK 1 {each("-1", "1000000001")}") == "ERR bad_wear"
  expect ask(edit state, "BREAK 1 0") == "ERR empty"
  expect ask(edit state, "SCRAP x") == "ERR bad_number"
  expect ask(edit state, "LOAD 1 ball") == "ERR arguments"
}

test "the scrap list comes in pages" {
  var state = State.new()
  for _ in 0..1_001 { given(edit state, ["LOAD 1 ball 5", "REMOVE 1"]) }
  expect listing(edit state, "SCRAP").size == 1_000
  expect listing(edit state, "SCRAP 1000") == ["cutter 1001 ball life 5/5 removed from pocket 1"]
}

test "jobs are listed in the order they came, and a repeat isn't queued twice" {
  var state = State.new()
  given(edit state, ["DISC z1 zirconia"])
  expect ask(edit state, "JOB molar rough:z1:flat:800 finish:z1:ball:300") == "OK 1"
  expect ask(edit state, "JOB bridge finish:z1:ball:900") == "OK 2"
  expect ask(edit state, "JOB molar rough:z1:flat:800 finish:z1:ball:300") == "OK 1 repeat queued"
  expect ask(edit state, "JOB molar rough:z1:flat:800") == "ERR taken"
  expect listing(edit state, "JOBS") == ["job molar queued cut 0/2", "job bridge queued cut 0/1"]

  given(edit state, ["DROP molar"])
  expect ask(edit state, "DROP molar") == "ERR no_job"
  expect ask(edit state, "JOB molar rough:z1:flat:800") == "OK 3"
}

test "a job that's sent again after its disc was ejected gets its number, and isn't cut again" {
  var state = State.new()
  given(edit state, ["DISC z1 zirconia", "LOAD 1 ball 900", "JOB molar finish:z1:ball:300"])
  run_night(edit state)
  given(edit state, ["EJECT z1"])
  expect ask(edit state, "JOB molar finish:z1:ball:300") == "OK 1 repeat done"
  expect ask(edit state, "JOB inlay finish:z1:ball:300") == "ERR no_disc"

  // The same words now ask for a wax crown, which hasn't been cut.
  given(edit state, ["DISC z1 wax"])
  expect ask(edit state, "JOB molar finish:z1:ball:300") == "ERR taken"
  expect listing(edit state, "JOBS") == ["job molar done cut 1/1"]
}

test "a repeat gives the status of a job that's unchecked or skipped, and doesn't retry it" {
  var state = State.new()
  given(edit state, ["DISC w wax", "LOAD 1 ball 900"])
  given(edit state, ["JOB a finish:w:flat:5", "JOB b finish:w:ball:5", "START"])
  step(edit state)
  step(edit state)
  expect ask(edit state, "JOB a finish:w:flat:5") == "OK 1 repeat skipped"
  expect ask(edit state, "JOB b finish:w:ball:5") == "OK 2 repeat unchecked"
  expect listing(edit state, "JOBS")
    == ["job a skipped cut 0/1 short of flat", "job b unchecked cut 1/1"]
}

test "a rush has to name one job" {
  var state = State.new()
  word = each("RUSH", "UNRUSH")
  expect ask(edit state, "{word} x") == "ERR no_job"
  expect ask(edit state, "{word} a:b") == "ERR bad_name"
  expect ask(edit state, word) == "ERR arguments"
  expect ask(edit state, "{word} a b") == "ERR arguments"
}

test "a job with a bad operation is refused" {
  var state = State.new()
  given(edit state, ["DISC z1 zirconia"])
  expect ask(edit state, "JOB a") == "ERR arguments"
  expect ask(edit state, "JOB a rough:z1:flat") == "ERR bad_operation"
  expect ask(edit state, "JOB a polish:z1:flat:5") == "ERR bad_operation"
  expect ask(edit state, "JOB a rough:z1::5") == "ERR bad_name"
  expect ask(edit state, "JOB a rough:z1:flat:0") == "ERR bad_length"
  expect ask(edit state, "JOB a rough:z1:flat:10000001") == "ERR bad_length"
  expect ask(edit state, "JOB a rough:z1:flat:5 rough:z2:flat:5") == "ERR no_disc"
  expect listing(edit state, "JOBS") == []
}

test "a job and the queue may be as large as their limits, and no larger" {
  var state = State.new()
  given(edit state, ["DISC z1 zirconia"])
  rough = " rough:z1:ball:5"
  finish = " finish:z1:ball:5"
  expect ask(edit state, "JOB a{rough.repeat(33)}") == "ERR too_many"
  expect ask(edit state, "JOB a{finish.repeat(11)}") == "ERR too_many"
  given(edit state, ["JOB a{rough.repeat(21)}{finish.repeat(10)} finish:z1:flat:5"])

  for number in 2..=1_000 { given(edit state, ["JOB j{number}{rough}"]) }
  expect ask(edit state, "JOB b{rough}") == "ERR full"
}

test "a full rack takes no new disc, but still knows its own" {
  var state = State.new()
  for number in 1..=1_000 { given(edit state, ["DISC d{number} wax"]) }
  expect ask(edit state, "DISC x wax") == "ERR full"
  expect ask(edit state, "DISC d1 wax") == "OK"
  expect ask(edit state, "DISC d1 pmma") == "ERR taken"

  given(edit state, ["EJECT d1"])
  expect ask(edit state, "DISC x wax") == "OK"
}

test "a disc stays in the rack while a job needs it" {
  var state = State.new()
  given(edit state, ["DISC z1 zirconia", "JOB a rough:z1:flat:5"])
  expect ask(edit state, "EJECT z1") == "ERR in_use"
  given(edit state, ["DROP a", "EJECT z1"])
  expect ask(edit state, "EJECT z1") == "ERR no_disc"
}

test "a renewal has to name one disc in the rack" {
  var state = State.new()
  given(edit state, ["DISC w wax"])
  expect ask(edit state, "RENEW x") == "ERR no_disc"
  expect ask(edit state, "RENEW a/b") == "ERR bad_name"
  expect ask(edit state, "RENEW") == "ERR arguments"
  expect ask(edit state, "RENEW w wax") == "ERR arguments"

  given(edit state, ["EJECT w"])
  expect ask(edit state, "RENEW w") == "ERR no_disc"
  expect listing(edit state, "LOG") == []
}

// Loads 20 cutters, cuts until they're all used up, and returns how many of them broke.
fn breakages(flawed: Percent) -> Int {
  var state = State.new()
  for pocket in 1..=20 {
    _ = run(edit state, :load(pocket, "ball", 100), flawed, none)
  }

  given(edit state, ["DISC w wax", "JOB a rough:w:ball:2000"])
  run_night(edit state)
  listing(edit state, "SCRAP").count(line => line.contains(" broken "))
}

test "a flawed cutter snaps before it wears out, and a sound one never does" {
  expect breakages(0) == 0
  expect 0 < breakages(50) < 20
  expect breakages(100) == 20
}
