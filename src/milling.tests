import ./helpers { ask, given, listing, run_night, step, three_jobs, wax_mill }

// The events that begin with this word, without their numbers and times.
fn events(state: State, word: Str) -> List<Text> {
  state.journal.events.all().values().map(event => event.text).filter(it => it.starts_with(word))
}

test "discs and cutters are swapped only when they have to be, and each takes its time" {
  var state = wax_mill([
    "DISC z zirconia",
    "LOAD 1 flat 90000",
    "LOAD 2 ball 90000",
    "JOB a rough:z:flat:2400 finish:z:ball:1200",
    "JOB b finish:w:ball:3000",
  ])
  run_night(edit state)
  expect listing(edit state, "LOG") == [
    "1 0:00:00 start",
    "2 0:00:00 mount z",
    "3 0:00:45 change to cutter 1",
    "4 0:01:00 rough a operation 1 cutter 1 wear 4800",
    "5 0:03:00 change to cutter 2",
    "6 0:03:15 finish a operation 2 cutter 2 wear 2400",
    "7 0:04:15 mount w",
    "8 0:05:00 finish b operation 1 cutter 2 wear 3000",
    "9 0:06:00 check cutter 2 good",
    "10 0:06:20 done b",
    "11 0:06:20 change to cutter 1",
    "12 0:06:35 check cutter 1 good",
    "13 0:06:55 done a",
  ]
  expect listing(edit state, "LOG 12") == ["13 0:06:55 done a"]
  expect listing(edit state, "CUTTERS") == [
    "cutter 1 flat life 85200/90000 in spindle from pocket 1",
    "cutter 2 ball life 84600/90000 in pocket 2",
  ]
  expect listing(edit state, "DISCS") == ["w wax mounted", "z zirconia"]
}

test "a roughing pass goes on with a spare, but a finishing pass starts on it" {
  var state = wax_mill([
    "LOAD 1 ball 99",
    "LOAD 2 ball 500",
    "JOB a finish:w:ball:100",
    "JOB b rough:w:ball:100",
  ])
  run_night(edit state)
  expect events(state, "finish") == ["finish a operation 1 cutter 2 wear 100"]
  expect events(state, "rough")
    == ["rough b operation 1 cutter 1 wear 99", "rough b operation 1 cutter 2 wear 1"]
}

test "a job that can't be finished is skipped uncut, and is tried again at the next start" {
  var state = wax_mill([
    "LOAD 1 flat 500",
    "LOAD 2 ball 99",
    "JOB a rough:w:flat:100 finish:w:ball:100",
    "JOB b finish:w:ball:99",
  ])
  run_night(edit state)
  expect listing(edit state, "JOBS")
    == ["job a skipped cut 0/2 short of ball", "job b done cut 1/1"]
  expect state.magazine.cutters[1].life == 500

  given(edit state, ["LOAD 3 ball 100"])
  run_night(edit state)
  expect listing(edit state, "JOBS") == ["job a done cut 2/2", "job b done cut 1/1"]
}

test "a stopped mill cuts nothing, and goes on from where it was" {
  var state = wax_mill(["LOAD 1 ball 500", "JOB a rough:w:ball:100 finish:w:ball:100", "START"])
  step(edit state)
  given(edit state, ["STOP"])
  step(edit state)
  expect listing(edit state, "JOBS") == ["job a queued cut 1/2"]

  run_night(edit state)
  expect state.magazine.cutters[1].life == 300
}

test "the mounted disc and the spindle's cutter can be taken out once the job is done" {
  var state = wax_mill(["LOAD 1 ball 500", "JOB a finish:w:ball:100"])
  run_night(edit state)
  given(edit state, ["EJECT w", "REMOVE 1"])
  expect state.mounted is none and state.magazine.spindle is none
}

// ## Checks and breakages

test "a breakage costs all that the cutter cut since its last good check, and nothing before" {
  var state = wax_mill(["LOAD 1 ball 900", "LOAD 2 ball 2000", "BREAK 1 550"])
  for name in "a b c d e f g".words() { given(edit state, ["JOB {name} finish:w:ball:100"]) }
  run_night(edit state, check_every: 300)

  // It only snapped in f, but the mill can't know that.
  expect events(state, "doubt")
    == ["doubt d from operation 1", "doubt e from operation 1", "doubt f from operation 1"]
  expect events(state, "done").size == 7
  expect listing(edit state, "SCRAP") == ["cutter 1 ball life 300/900 broken from pocket 1"]
  expect state.magazine.cutters[2].life == 1600
}

test "what followed a doubtful cut in its job is recut too, but other cutters' work stands" {
  var state = wax_mill([
    "LOAD 1 flat 500",
    "LOAD 2 flat 600",
    "LOAD 3 ball 900",
    "BREAK 1 0",
    "JOB a rough:w:ball:10 rough:w:flat:10 finish:w:ball:10",
    "JOB b finish:w:ball:10",
  ])
  run_night(edit state, check_every: 40)
  expect events(state, "doubt") == ["doubt a from operation 2"]
  expect listing(edit state, "JOBS") == ["job a done cut 3/3 doubted 2", "job b done cut 1/1"]
}

test "a shared roughing pass is recut whole if either cutter broke" {
  var state =
    wax_mill(["LOAD 1 flat 40", "LOAD 2 flat 200", "LOAD 3 flat 900", "JOB a rough:w:flat:100"])
  given(edit state, ["BREAK {each(1, 2)} 39"])
  run_night(edit state)
  expect events(state, "rough").size == 3
  expect events(state, "rough")[2].ends_with("wear 100")
  expect listing(edit state, "JOBS") == ["job a done cut 1/1 doubted 1"]
}

test "a job is skipped if its cutter breaks and there's no spare" {
  var state = wax_mill(["LOAD 1 ball 500", "BREAK 1 99", "JOB a finish:w:ball:100"])
  run_night(edit state)
  expect listing(edit state, "JOBS") == ["job a skipped cut 0/1 doubted 1 short of ball"]
}

test "a cutter is checked before it's scrapped as worn out" {
  var state = wax_mill(["LOAD 1 ball 100", "JOB a finish:w:ball:100"])
  run_night(edit state)
  expect listing(edit state, "JOBS") == ["job a done cut 1/1"]
  expect listing(edit state, "SCRAP") == ["cutter 1 ball life 0/100 worn_out from pocket 1"]
}

test "stopping the mill or removing the cutter doesn't hide a breakage" {
  var state = wax_mill(["LOAD 1 ball 500", "BREAK 1 0", "JOB a finish:w:ball:100", "START"])
  step(edit state)
  expect listing(edit state, "JOBS") == ["job a unchecked cut 1/1"]
  expect ask(edit state, "EJECT w") == "ERR in_use"

  given(edit state, ["BREAK 1 500"])  // This mustn't mend it.
  given(edit state, [each("STOP", "REMOVE 1")])
  expect listing(edit state, "JOBS") == ["job a queued cut 0/1 doubted 1"]
  expect listing(edit state, "SCRAP") == ["cutter 1 ball life 400/500 broken from pocket 1"]
}

// ## Rushing

// The jobs of the log's passes, in order, for a mill where no pass is shared.
fn order_of_cutting(state: State) -> Text {
  events(state, "finish").map(event => "{event.words().list()[1]}").join(" ")
}

fn four_crowns() -> State {
  var state = wax_mill(["LOAD 1 ball 900"])
  for name in "a b c d".words() { given(edit state, ["JOB {name} finish:w:ball:100"]) }
  state
}

test "rushed jobs go first, in the order they were rushed, and the others by arrival" {
  (requests, order) = each(
    ("RUSH d,RUSH b", "d b a c"),
    ("RUSH d,RUSH b,RUSH d", "d b a c"),
    ("RUSH d,RUSH c,UNRUSH d", "c a b d"),
    ("RUSH d,RUSH b,UNRUSH d,RUSH d", "b d a c"),
    ("UNRUSH a", "a b c d"),
  )
  var state = four_crowns()
  for request in requests.split(',') { expect ask(edit state, request) == "OK" }
  expect state.activity() is :stopped

  run_night(edit state)
  expect order_of_cutting(state) == order
}

test "a job that's overtaken keeps its cuts, and is skipped if the rush used up its cutter" {
  var state = wax_mill(["LOAD 1 ball 250", "JOB a finish:w:ball:100 finish:w:ball:100", "START"])
  step(edit state)
  given(edit state, ["JOB b finish:w:ball:100", "RUSH b"])
  run_night(edit state)
  expect listing(edit state, "JOBS")
    == ["job a skipped cut 1/2 short of ball", "job b done cut 1/1 rush"]
}

test "a rushed job that's skipped holds up nobody, and only a RUSH or a START retries it" {
  var state =
    wax_mill(["LOAD 1 ball 900", "JOB a finish:w:ball:5", "JOB b finish:w:fine:5", "RUSH b"])
  run_night(edit state)
  expect listing(edit state, "JOBS")
    == ["job a done cut 1/1", "job b skipped cut 0/1 short of fine rush"]

  given(edit state, ["RUSH b"])
  expect listing(edit state, "JOBS")[1] == "job b queued cut 0/1 rush"
  step(edit state)
  given(edit state, ["UNRUSH b"])
  expect listing(edit state, "JOBS")[1] == "job b skipped cut 0/1 short of fine"
}

test "the mark lasts through a repeat, a breakage and being done, and goes with a DROP" {
  job = "JOB a finish:w:ball:100"
  var state = wax_mill(["LOAD 1 ball 500", "LOAD 2 ball 900", "BREAK 1 0", job, "RUSH a"])
  expect ask(edit state, job) == "OK 1 repeat queued"
  run_night(edit state)
  expect ask(edit state, "{each("RUSH", "UNRUSH")} a") == "ERR done"
  expect listing(edit state, "JOBS") == ["job a done cut 1/1 doubted 1 rush"]

  given(edit state, ["DROP a", job])
  expect listing(edit state, "JOBS") == ["job a queued cut 0/1"]
}

test "a rushed job is recut and checked before any other job is begun" {
  var state = wax_mill(three_jobs + ["LOAD 3 ball 200000", "BREAK 2 100", "RUSH c"])
  run_night(edit state)
  expect listing(edit state, "LOG")[5..16] == [
    "6 0:02:15 finish c operation 2 cutter 2 wear 3000",
    "7 0:03:15 check cutter 2 broken",
    "8 0:03:35 doubt c from operation 2",
    "9 0:03:35 scrap cutter 2 broken",
    "10 0:03:35 change to cutter 3",
    "11 0:03:50 finish c operation 2 cutter 3 wear 3000",
    "12 0:04:50 check cutter 3 good",
    "13 0:05:10 change to cutter 1",
    "14 0:05:25 check cutter 1 good",
    "15 0:05:45 done c",
    "16 0:05:45 rough a operation 1 cutter 1 wear 3000",
  ]
  expect listing(edit state, "JOBS")
    == ["job a done cut 2/2", "job b done cut 2/2", "job c done cut 2/2 doubted 1 rush"]
}

test "rushing a job that's all cut has just its cutters checked, before anything is skipped" {
  var state = wax_mill(["LOAD 1 w 99", "LOAD 2 x 99", "LOAD 3 y 99", "LOAD 4 z 99"])
  given(edit state, ["JOB a finish:w:x:5", "JOB b finish:w:y:5 finish:w:w:5 finish:w:z:5"])
  given(edit state, ["JOB c finish:w:missing:5", "START"])
  for _ in 0..4 { step(edit state) }
  given(edit state, ["RUSH b"])
  for _ in 0..3 { step(edit state) }
  expect events(state, "check")
    == ["check cutter 4 good", "check cutter 1 good", "check cutter 3 good"]
  expect listing(edit state, "JOBS")
    == ["job a unchecked cut 1/1", "job b done cut 3/3 rush", "job c queued cut 0/1"]

  step(edit state)
  expect events(state, "skip") == ["skip c short of missing"]
}

// ## Renewing a disc

// Starts a mill with the discs w and z, and takes that many steps.
fn mill_after(steps: Int, lines: [Str]) -> State {
  var state = wax_mill(["DISC z wax", "LOAD 1 flat 900", "LOAD 2 ball 900", "LOAD 3 ball 2000"])
  given(edit state, lines + ["START"])
  for _ in 0..steps { step(edit state) }
  state
}

test "a job that was roughed in the old blank is cut from its start in the new one" {
  var state = mill_after(0, ["JOB a finish:w:ball:50", "JOB b rough:w:flat:50 finish:w:ball:50"])
  given(edit state, ["RUSH b"])
  step(edit state)
  if each(false, true) { given(edit state, ["STOP"]) }  // Its cut is then known to be good.
  given(edit state, ["RENEW w"])
  expect listing(edit state, "JOBS") == ["job a queued cut 0/1", "job b queued cut 0/2 rush"]

  run_night(edit state)
  expect events(state, "rough").size == 2 and order_of_cutting(state) == "b a"
  expect listing(edit state, "JOBS") == ["job a done cut 1/1", "job b done cut 2/2 rush"]
}

test "a job that was skipped partway stays skipped, and the report asks for its recut too" {
  var state = mill_after(1, ["JOB a rough:w:flat:50 finish:w:ball:50"])
  given(edit state, ["REMOVE 1", "REMOVE 2", "REMOVE 3"])
  step(edit state)
  expect listing(edit state, "JOBS") == ["job a skipped cut 1/2 short of ball"]

  given(edit state, ["RENEW w"])
  expect listing(edit state, "JOBS") == ["job a skipped cut 0/2 short of ball"]
  expect listing(edit state, "REPORT").last_items(2)
    == ["need flat life 50", "need ball life 50 longest finish 50"]
}

test "a job that was all cut in the old blank isn't cut again if its cutters are whole" {
  var state = mill_after(2, ["JOB a rough:w:flat:50 finish:w:ball:50"])
  given(edit state, ["RENEW w"])
  expect listing(edit state, "JOBS") == ["job a unchecked cut 2/2"]

  run_night(edit state)
  expect listing(edit state, "JOBS") == ["job a done cut 2/2"]
  expect events(state, "mount").size == 1 and events(state, "rough").size == 1
}

test "a breakage that's found after a renewal costs a job all its work in the old blank" {
  job = "JOB a rough:z:flat:50 rough:w:flat:50 finish:w:ball:50"
  var state = mill_after(3, [job, "BREAK 2 0"])
  given(edit state, ["RENEW w"])
  if each(false, true) { given(edit state, [each("STOP", "REMOVE 2")]) }
  run_night(edit state)
  expect events(state, "doubt") == ["doubt a from operation 2"]
  expect listing(edit state, "JOBS") == ["job a done cut 3/3 doubted 2"]
}

test "a breakage in the new blank costs no more than it would in any other" {
  var state = mill_after(1, ["JOB a rough:w:flat:50 finish:w:ball:50", "BREAK 2 0"])
  given(edit state, ["RENEW w"])
  run_night(edit state)
  expect listing(edit state, "JOBS") == ["job a done cut 2/2 doubted 1"]
}

test "a job on two discs only goes back as far as it has to" {
  (discs, cut, renewals, kept) = each(
    ("z w w", 2, "w", 1),
    ("z w w", 1, "w", 1),
    ("w w z", 2, "w", 2),
    ("w z w", 2, "w", 0),
    ("w z w", 2, "z", 2),
    ("w z w z", 3, "w", 3),
    ("w z w z", 3, "z", 1),
    ("w z w z", 3, "w z", 0),  // Going back for z undoes half of what's in w's old blank.
    ("w z w z", 3, "z w", 0),
  )
  operations = discs.words().map(disc => "rough:{disc}:flat:5")
  var state = mill_after(cut, ["JOB a {operations.join(" ")}"])
  for disc in renewals.words() { given(edit state, ["RENEW {disc}"]) }
  expect listing(edit state, "JOBS") == ["job a queued cut {kept}/{operations.size}"]
}

test "each job that a renewal costs cuts is logged once, in order of arrival" {
  var state = mill_after(1, ["JOB a rough:w:flat:5 rough:w:flat:5"])
  given(edit state, ["JOB b rough:z:flat:5 rough:w:flat:5 rough:w:flat:5", "RUSH b"])
  for _ in 0..3 { step(edit state) }
  expect ask(edit state, "RENEW w", under_way: BookedPass { job: JobId(2), at: 2 }) == "OK"
  expect events(state, "re") == ["renew w", "recut a from operation 1", "recut b from operation 2"]
}

// ## Losing the pass under way

test "a shared roughing pass is lost with either of its cutters" {
  var state = mill_after(1, ["JOB a rough:w:ball:1000"])
  expect ask(edit state, "REMOVE {each(2, 3)}", under_way: BookedPass { job: JobId(1), at: 0 })
    == "OK"
  expect listing(edit state, "JOBS") == ["job a queued cut 0/1"]
}

test "a cutter that's removed during the pass that wears it out leaves its job short" {
  var state = wax_mill(["LOAD 1 ball 100", "JOB a rough:w:ball:60 finish:w:ball:40", "START"])
  for _ in 0..2 { step(edit state) }
  expect ask(edit state, "REMOVE 1", under_way: BookedPass { job: JobId(1), at: 1 }) == "OK"
  step(edit state)
  expect listing(edit state, "SCRAP") == ["cutter 1 ball life 0/100 worn_out from pocket 1"]
  expect listing(edit state, "JOBS") == ["job a skipped cut 1/2 short of ball"]
}

test "a pass that's lost with a broken cutter isn't doubted, but that cutter's earlier cuts are" {
  job = "JOB a rough:w:flat:50 rough:w:ball:50 finish:w:ball:50"
  var state = mill_after(3, [job, "BREAK 2 0"])
  expect ask(edit state, "REMOVE 2", under_way: BookedPass { job: JobId(1), at: 2 }) == "OK"
  expect listing(edit state, "JOBS") == ["job a queued cut 1/3 doubted 1"]
}

test "a job that loses its pass to a renewal keeps its earlier work on another disc" {
  var state = mill_after(3, ["JOB a rough:z:flat:50 rough:w:flat:50 finish:w:ball:50"])
  under_way = BookedPass { job: JobId(1), at: 2 }
  expect ask(edit state, "RENEW z", under_way) == "OK"
  expect listing(edit state, "JOBS") == ["job a unchecked cut 3/3"]
  expect ask(edit state, "RENEW w", under_way) == "OK"
  expect listing(edit state, "JOBS") == ["job a queued cut 1/3"]
}
