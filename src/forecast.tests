import ./helpers { ask, given, listing, run_night, step, three_jobs, tight_jobs, wax_mill }

test "a plan lists each job, changes nothing and gives no flaw away" {
  var state = State.new()
  expect ask(edit state, "PLAN") == "OK 1\nidle in 0:00:00"
  expect ask(edit state, "PLAN now") == "ERR arguments"

  given(edit state, three_jobs)
  plan = "OK 4\ndone a in 0:09:10\ndone b in 0:09:10\ndone c in 0:09:10\nidle in 0:09:10"
  expect ask(edit state, "PLAN") == plan

  given(edit state, ["BREAK 2 0"])
  expect ask(edit state, "PLAN") == plan
  expect listing(edit state, "LOG") == []
}

test "an unchecked cut is taken to be good, even if its cutter has snapped" {
  var state = wax_mill(["LOAD 1 ball 500", "BREAK 1 0", "JOB a finish:w:ball:50"])
  given(edit state, ["START"])
  step(edit state)
  expect listing(edit state, "PLAN") == ["done a in 0:00:20", "idle in 0:00:20"]
}

test "the mill has to check a dropped job's cutter before it rests" {
  var state = wax_mill(["LOAD 1 ball 500", "JOB a finish:w:ball:50", "START"])
  step(edit state)
  given(edit state, ["DROP a"])
  expect listing(edit state, "PLAN") == ["idle in 0:00:20"]
}

test "a rushed job is done at its planned time, and so are the others" {
  var state = wax_mill(three_jobs + ["RUSH c", "RUSH b", "UNRUSH c"])
  expect listing(edit state, "PLAN")
    == ["done b in 0:04:10", "done a in 0:09:50", "done c in 0:09:50", "idle in 0:09:50"]

  run_night(edit state)
  expect listing(edit state, "LOG").filter(line => line.contains(" done "))
    == ["10 0:04:10 done b", "21 0:09:50 done a", "22 0:09:50 done c"]
  expect ask(edit state, "RUSH a") == "ERR done"
  expect ask(edit state, "UNRUSH b") == "ERR done"
  expect ask(edit state, "RUSH x") == "ERR no_job"
  expect listing(edit state, "PLAN") == ["idle in 0:00:00"]
}

test "a plan shows the job that a rush will cost" {
  var state = wax_mill(tight_jobs)
  expect listing(edit state, "PLAN")
    == ["done a in 0:01:32", "done b in 0:02:27", "done c in 0:02:27", "idle in 0:02:27"]

  given(edit state, ["RUSH b"])
  expect listing(edit state, "PLAN")
    == ["done b in 0:01:30", "skipped c short of ball", "done a in 0:02:17", "idle in 0:02:17"]
}

test "a plan tries a skipped job again, but leaves it skipped" {
  var state = wax_mill(tight_jobs + ["RUSH b"])
  run_night(edit state)
  given(edit state, ["STOP", "LOAD 3 ball 500"])
  expect listing(edit state, "PLAN") == ["done c in 0:00:45", "idle in 0:00:45"]
  expect listing(edit state, "JOBS")[2] == "job c skipped cut 0/1 short of ball"

  given(edit state, ["RUSH c"])
  expect listing(edit state, "JOBS")[2] == "job c queued cut 0/1 rush"
  expect state.activity() is :stopped

  given(edit state, ["DROP c", "JOB c finish:w:ball:500"])
  expect listing(edit state, "JOBS")[2] == "job c queued cut 0/1"
}
