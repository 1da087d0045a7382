// A fresh blank in a disc's place. passes.tests has what that does to the pass under way.
import tasks
import server/scenarios { wait }
import ../helpers { three_jobs }
import ../main { given, recuts_logged, restart_after_power_loss, send, with_server, work_logged }

with scenarios

const fast_and_sound: [Str] = ["--flawed", "0", "--speed", "6000"]
const job_d = "JOB d rough:w:flat:3000 finish:w:ball:3000"

test "a renewal keeps the waiting jobs, with their places and their marks" {
  with_server(fast_and_sound, () => {
    given(three_jobs + ["RUSH c"])
    plan = "OK 4\ndone c in 0:04:10\ndone a in 0:09:50\ndone b in 0:09:50\nidle in 0:09:50"
    expect send("ann", "PLAN") == plan
    expect send("ann", "EJECT w").starts_with("ERR in_use ")
    expect send("ann", "RENEW w") == "OK"
    expect send("ann", "LOG") == "OK 1\n1 0:00:00 renew w"
    expect send("ann", "WAIT 0") == "OK stopped"
    expect send("ann", "PLAN") == plan
    expect send("ann", "JOB a rough:w:flat:3000 finish:w:ball:3000") == "OK 1 repeat queued"
  })
}

test "a fresh blank has to be mounted, even after a power failure" {
  with_server(fast_and_sound, () => {
    given(three_jobs + ["START", "WAIT 9", "STOP", job_d])
    expect send("ann", "DISCS") == "OK 1\nw wax mounted"
    expect send("ann", "PLAN").lines()[1] == "done d in 0:03:10"

    given(["RENEW w"])
    for _ in 0..2 {
      expect send("ann", "DISCS") == "OK 1\nw wax"
      expect send("ann", "PLAN").lines()[1] == "done d in 0:03:55"
      restart_after_power_loss()
    }

    given(["START", "WAIT 9"])
    log = send("ann", "LOG").lines()
    expect log[22] == "22 0:09:10 renew w"
    expect log[24] == "24 0:09:10 mount w"
    expect log[31] == "31 0:13:05 done d"
    expect send("ann", "JOBS").count(" done cut 2/2") == 4
  })
}

test "each renewal is logged, and leaves another disc mounted" {
  with_server(fast_and_sound, () => {
    given(three_jobs + ["DISC z zirconia", "START", "WAIT 9", "STOP", job_d])
    for _ in 0..2 { expect send("ann", "RENEW z") == "OK" }
    expect send("ann", "LOG").ends_with("\n22 0:09:10 renew z\n23 0:09:10 renew z")
    expect send("ann", "DISCS") == "OK 2\nw wax mounted\nz zirconia"
    expect send("ann", "PLAN").lines()[1] == "done d in 0:03:10"
  })
}

test "a renewal doesn't give a skipped job another try" {
  with_server(fast_and_sound, () => {
    given(three_jobs + ["JOB e finish:w:fine:100", "START", "WAIT 9"])
    given(["LOAD 3 fine 1000", "RENEW w"])
    expect send("ann", "WAIT 0") == "OK idle"
    expect send("ann", "JOBS").ends_with("\njob e skipped cut 0/1 short of fine")

    given(["START", "WAIT 9"])
    expect send("ann", "JOBS").ends_with("\njob e done cut 1/1")
  })
}

test "the log says which job a renewal cost its cuts, and says nothing if it cost none" {
  with_server(() => {
    given(["DISC w wax", "LOAD 1 flat 40000", "LOAD 2 ball 9000"])
    given(["JOB a rough:w:flat:30000 finish:w:ball:100", "JOB b finish:w:ball:100", "START"])
    wait(1s)
    given(["RENEW w", "WAIT 5", "RENEW w"])
    log = send("ann", "LOG").lines()
    expect log[5] == "5 0:11:00 renew w" and log[7] == "7 0:11:00 skip a short of flat"
    expect recuts_logged() == ["6 0:11:00 recut a from operation 1"]
    expect log.last() == "15 0:12:57 renew w"
  })
}

test "whatever fails, a renewal during a pass is saved whole or not at all" {
  with_server(() => {
    given(["DISC w wax", "LOAD 1 ball 900000", "JOB a rough:w:ball:30000 finish:w:ball:50"])
    given(["START"])
    wait(1s)
    reply = simulate(() => send("ann", "RENEW w"))
    wait(30s)
    expect send("bo", "JOBS") == "OK 1\njob a done cut 2/2"
    work = work_logged()
    if reply == "OK" or work.contains("renew") {
      expect work == "mount rough renew recut mount rough finish"
    } else {
      expect work == "mount rough finish"
    }
  })
}

test "renewals that race with the mill never split a job between blanks" {
  with_server(fast_and_sound, () => {
    given(["DISC w wax", "LOAD 1 ball 900000", "JOB a rough:w:ball:3000 finish:w:ball:3000"])
    delay = each(0ms, 20ms, 25ms)  // The first pass takes 20 ms.
    replies = simulate(only: [], () => tasks.map_index(3, i => {
      if i > 0 { wait(delay) }
      send("client-{i}", if i == 0 { "START" } else { "RENEW w" })
    }))

    expect replies == ["OK", "OK", "OK"]
    expect send("bo", "WAIT 9") == "OK idle"
    expect send("bo", "JOBS") == "OK 1\njob a done cut 2/2"
    work = work_logged()

    // It's only finished again if a renewal came during that pass.
    expect work.count("finish") == 1 + work.count("finish renew recut")
    expect work.replace(" renew", "").ends_with("mount rough finish")
    expect work.count("mount rough finish") == work.count("finish")
  })
}
