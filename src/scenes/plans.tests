// How a plan counts the step under way. forecast.tests has the rest of planning.
import tasks
import server/scenarios { set_disk_fault, wait }
import ../main {
  begin_long_pass, given, life_for_two_passes, restart_after_power_loss, send, with_server,
}

with scenarios

// The seconds in each line of a plan that skips no job.
fn planned_seconds(plan: Str) -> List<Int> {
  plan.lines()[1..].map(line => {
    clock = line.words().last() else panic("an empty line")
    parts = clock.split(':').map(part => part.to_int() else panic("not a time"))
    3600 * parts[0] + 60 * parts[1] + parts[2]
  })
}

test "a plan counts what's left of the pass under way, until that's cut short" {
  ending = each("STOP", "DROP bar", "REMOVE 1", "restart")
  with_server(() => {
    begin_long_pass(life_for_two_passes)
    given(["JOB crown finish:c:ball:400", "LOAD 2 ball 9000000"])
    [bar, crown, idle] = planned_seconds(send("ann", "PLAN"))[..] else panic("three lines")
    expect 5 * 3600 - 60 <= bar <= 5 * 3600 + 20
    expect crown == bar + 80 and idle == crown

    if ending == "restart" { restart_after_power_loss() } else { given([ending]) }

    if ending == "STOP" {
      expect send("bo", "PLAN") == "OK 2\ndone crown in 0:01:20\nidle in 0:01:20"
    } else if ending == "REMOVE 1" {
      // The bar's pass has begun again on the spare, with a tool change before it and a check
      // after.
      [recut, after, _] = planned_seconds(send("bo", "PLAN"))[..] else panic("three lines")
      expect 5 * 3600 + 20 <= recut <= 5 * 3600 + 35 and after == recut + 80
    } else {
      // The mill has gone on, with the crown's 80 s and at most 20 s of something else to do.
      plan = send("bo", "PLAN")
      expect plan.starts_with("OK 2\ndone crown in ") and 60 <= planned_seconds(plan)[0] <= 100
    }
  })
}

test "a plan rounds up, and leaves out the time of a check that a REMOVE made" {
  with_server(["--flawed", "0", "--speed", "1"], () => {
    given(["DISC w wax", "LOAD 1 flat 900", "LOAD 2 ball 9000"])
    given(["JOB a rough:w:flat:50 finish:w:ball:3000"])
    expect send("ann", "PLAN") == "OK 2\ndone a in 0:03:11\nidle in 0:03:11"
    given(["START"])
    expect send("ann", "PLAN") == "OK 2\ndone a in 0:03:11\nidle in 0:03:11"

    wait(100s)
    expect send("ann", "PLAN") == "OK 2\ndone a in 0:01:31\nidle in 0:01:31"
    given(["REMOVE 1"])  // That saves a check, but not the change of tool.
    expect send("ann", "PLAN") == "OK 2\ndone a in 0:01:11\nidle in 0:01:11"
  })
}

test "a mill that says it's idle plans nothing, but a new job waits for its last check" {
  with_server(["--flawed", "0", "--speed", "1"], () => {
    given(["DISC w wax", "LOAD 1 ball 900", "JOB a finish:w:ball:50", "START"])
    wait(65s)  // The pass is over after 61 s, and the check after 81.
    expect send("ann", "WAIT 0") == "OK idle"
    expect send("ann", "PLAN") == "OK 1\nidle in 0:00:00"

    given(["JOB b finish:w:ball:50"])
    expect send("ann", "PLAN") == "OK 2\ndone b in 0:00:37\nidle in 0:00:37"
  })
}

test "plans that race with the saving of a pass all count its time" {
  with_server(["--flawed", "0", "--speed", "1"], () => {
    given(["DISC c cocr", "LOAD 1 ball 2000000", "JOB bar finish:c:ball:120000"])
    set_disk_fault(each(:ok, :slow(100ms)))
    replies = simulate(only: [], () => tasks.map_index(8, i => {
      if i == 0 { return send("starter", "START\nPLAN").replace("OK\n", "") }

      wait(50ms * i)
      send("planner-{i}", "PLAN")
    }))

    for reply in replies {
      expect 5 * 3600 + 70 <= planned_seconds(reply)[0] <= 5 * 3600 + 80
    }
  })
}
