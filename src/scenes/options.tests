// The options --check-every and --flawed.
import server/scenarios
import ../main { given, send, with_server }

with scenarios

// Cuts three jobs of 1,000 points each, with a cutter that snaps during the second. Lists them.
fn night_with_breakage() -> Text {
  given(["DISC w wax", "LOAD 1 ball 10000", "LOAD 2 ball 20000", "BREAK 1 1500"])
  for name in ["a", "b", "c"] { given(["JOB {name} finish:w:ball:1000"]) }
  given(["START", "WAIT 9"])
  send("ann", "JOBS")
}

test "a cutter is checked after the wear that --check-every gives" {
  with_server(["--flawed", "0", "--check-every", "1000"], () => {
    expect night_with_breakage().lines()
      == ["OK 3", "job a done cut 1/1", "job b done cut 1/1 doubted 1", "job c done cut 1/1"]
  })
}

test "a plan counts the checks that --check-every calls for" {
  with_server(["--flawed", "0", "--check-every", "1000"], () => {
    given(["DISC w wax", "LOAD 1 ball 9000"])
    given(["JOB a finish:w:ball:1000", "JOB b finish:w:ball:1000"])
    expect send("ann", "PLAN") == "OK 3\ndone a in 0:01:40\ndone b in 0:02:20\nidle in 0:02:20"
  })
}

test "without --check-every, a breakage puts all of a short night in doubt" {
  with_server(() => {
    expect night_with_breakage().count(" done cut 1/1 doubted 1") == 3
  })
}

test "with --flawed 100, a new cutter snaps" {
  with_server(["--flawed", "100"], () => {
    given(["DISC w wax", "LOAD 1 ball 1000", "JOB a finish:w:ball:1000", "START", "WAIT 9"])
    expect send("ann", "JOBS") == "OK 1\njob a skipped cut 0/1 doubted 1 short of ball"
    expect send("ann", "SCRAP") == "OK 1\ncutter 1 ball life 0/1000 broken from pocket 1"
  })
}
