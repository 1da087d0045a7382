// These tests run the real main on a simulated network, disk and clock.
import tasks
import server/scenarios {
  checkpoint, close, power_loss, send_sigterm, set_disk_fault, start, wait, write_bytes,
}
import ./helpers { three_jobs }

with scenarios

fn with_server(flags: [Str] = ["--flawed", "0"], scenario: fn()) {
  scenarios.run(main, settings: ["--listen", "127.0.0.1:8090"] + flags, scenario)
}

// Sends a request on the named connection, which stays open. Returns the reply, which is empty if
// there wasn't one.
fn send(connection: Str, request: Str) -> Text {
  write_bytes(connection, "{request}\n", 10s).bytes().utf8_lossy().trim_end()
}

// Sends requests that all have to succeed.
fn given(requests: [Str]) {
  for request in requests { expect send("ann", request).starts_with("OK") }
}

test "clients share the rack, which survives a power failure" {
  with_server(() => {
    expect send("ann", "DISC z1 zirconia") == "OK"
    expect send("bo", "DISC z1 zirconia") == "OK"
    expect send("bo", "DISC z1 wax").starts_with("ERR taken ")

    power_loss()
    start([])
    expect send("cy", "DISCS") == "OK 1\nz1 zirconia"
  })
}

test "a line that isn't a command closes the connection, and the lines after it aren't run" {
  with_server(() => {
    reply = write_bytes("stranger", "HELLO\nDISC z1 wax\n", 1s)
    expect reply.bytes() == "ERR unknown there's no such command\n"
    expect reply.is_closed()
    expect send("ann", "DISCS") == "OK 0"
  })
}

test "a command with the wrong number of arguments leaves the connection open" {
  others = "DISC DISCS EJECT RENEW DROP RUSH UNRUSH JOBS LOAD REMOVE BREAK CUTTERS SCRAP START "
    + "STOP WAIT PLAN REPORT LOG"
  with_server(() => {
    for request in ["JOB a"] + others.words().map(word => "{word} 1 1 1 1") {
      reply = write_bytes("ann", "{request}\n", 1s)
      expect reply.bytes().starts_with("ERR arguments ") and not reply.is_closed()
    }

    lowercase = write_bytes("ann", "start\n", 1s)
    expect lowercase.bytes().starts_with("ERR unknown ") and lowercase.is_closed()
  })
}

test "a line that's too long is refused" {
  with_server(() => {
    expect send("ann", "DISC {"z".repeat(9_000)} wax").starts_with("ERR too_long ")
  })
}

test "a write that can't be saved is refused, and works once the disk has room" {
  with_server(() => {
    set_disk_fault(:full)
    expect send("ann", "DISC z1 wax").starts_with("ERR unsaved ")
    expect send("bo", "DISCS") == "OK 0"

    set_disk_fault(:ok)
    expect send("ann", "DISC z1 wax") == "OK"
  })
}

test "a shutdown doesn't wait for an idle client" {
  with_server(() => {
    expect send("ann", "DISCS") == "OK 0"
    since = checkpoint()
    send_sigterm()
    expect since.exit_codes() == [0]
    expect checkpoint().at - since.at < 1000
  })
}

test "when clients take one pocket or one job name at once, only one gets it" {
  with_server(() => {
    expect send("ann", "DISC z1 zirconia") == "OK"
    simulate(only: [], () => {
      loads = tasks.map_index(3, i => send("client-{i}", "LOAD 1 ball 500"))
      expect loads.count(reply => reply == "OK 1") == 1
      expect loads.count(reply => reply.starts_with("ERR occupied ")) == 2

      jobs = tasks.map_index(3, i => send("client-{i}", "JOB crown finish:z1:ball:{i + 1}"))
      expect jobs.count(reply => reply == "OK 1") == 1
      expect jobs.count(reply => reply.starts_with("ERR taken ")) == 2

      twins = tasks.map_index(3, i => send("client-{i}", "JOB inlay finish:z1:ball:5"))
      expect twins.sorted() == ["OK 2", "OK 2 repeat queued", "OK 2 repeat queued"]
    })
  })
}

// ## The running mill

// Queues a job whose one pass takes ten minutes, which is ten seconds at the default speed.
fn queue_crown() {
  for request in ["DISC w wax", "LOAD 1 ball 100000", "JOB crown finish:w:ball:30000"] {
    expect send("ann", request).starts_with("OK")
  }
}

test "the mill takes its time over a job, and cuts a later one without being started again" {
  with_server(() => {
    queue_crown()
    expect send("ann", "WAIT 5") == "OK stopped"
    expect send("ann", "START") == "OK"
    expect send("ann", "WAIT 9") == "OK working"
    expect send("ann", "WAIT 9") == "OK idle"
    expect send("ann", "JOBS") == "OK 1\njob crown done cut 1/1"

    expect send("bo", "JOB inlay finish:w:ball:3000") == "OK 2"
    expect send("bo", "WAIT 9") == "OK idle"
    expect send("bo", "JOBS").ends_with("job inlay done cut 1/1")
    expect send("bo", "WAIT 3601").starts_with("ERR bad_wait ")
  })
}

test "a night in PMMA and titanium takes the time and the wear that those materials call for" {
  with_server(() => {
    given(["DISC p pmma", "DISC t titanium", "LOAD 1 ball 90000"])
    given(["JOB a finish:p:ball:2001", "JOB b finish:t:ball:1200"])
    expect send("ann", "PLAN") == "OK 3\ndone a in 0:05:06\ndone b in 0:05:06\nidle in 0:05:06"

    given(["START", "WAIT 9"])
    expect send("ann", "LOG").lines()[5] == "5 0:02:01 mount t"
    expect send("ann", "CUTTERS") == "OK 1\ncutter 1 ball life 81999/90000 in spindle from pocket 1"
  })
}

test "every START is logged, but a STOP only if the mill was running" {
  with_server(() => {
    for request in ["STOP", "START", "START", "STOP", "STOP"] {
      expect send("ann", request) == "OK"
    }

    expect send("ann", "LOG") == "OK 3\n1 0:00:00 start\n2 0:00:00 start\n3 0:00:00 stop"
  })
}

test "a repeat says that it is one, and a remake is cut after a DROP" {
  with_server(() => {
    given(["DISC z zirconia", "LOAD 1 ball 2000000"])
    job = "JOB m finish:z:ball:500"
    expect send("ann", job) == "OK 1"
    expect send("ann", job) == "OK 1 repeat queued"

    given(["START", "WAIT 9"])
    expect send("ann", job) == "OK 1 repeat done"
    expect send("ann", "CUTTERS").contains(" life 1999000/2000000 ")

    given(["DROP m"])
    expect send("ann", job) == "OK 2"
    given(["WAIT 9"])
    expect send("ann", "CUTTERS").contains(" life 1998000/2000000 ")
  })
}

test "a stop frees the mill from a very long pass" {
  with_server(() => {
    queue_crown()
    for request in ["LOAD 2 flat 99000000", "JOB typo rough:w:flat:10000000", "START"] {
      expect send("ann", request).starts_with("OK")
    }

    wait(30s)
    expect send("ann", "JOB inlay finish:w:ball:3000") == "OK 3"
    expect send("ann", "WAIT 5") == "OK working"
    _ = send("ann", "STOP\nSTART")
    expect send("ann", "WAIT 5") == "OK idle"
  })
}

// Takes the mill one second into five hours of cobalt-chrome.
fn begin_long_pass() {
  given(["DISC c cocr", "LOAD 1 ball 2000000", "JOB bar finish:c:ball:120000", "START"])
  wait(1s)
}

test "dropping its job ends a pass, whose wear and time stay booked" {
  with_server(() => {
    begin_long_pass()
    given(["JOB crown finish:c:ball:400", "DROP bar"])
    expect send("ann", "WAIT 9") == "OK idle"
    expect send("ann", "JOBS") == "OK 1\njob crown done cut 1/1"
    expect send("ann", "CUTTERS").contains(" life 1036800/2000000 ")
    expect send("ann", "REPORT").lines()[1] == "mill idle after 5:02:40"
  })
}

test "removing its cutter ends a pass" {
  with_server(() => {
    begin_long_pass()
    given(["REMOVE 1", "LOAD 1 ball 5000", "JOB crown finish:c:ball:400"])
    expect send("ann", "WAIT 9") == "OK idle"
    expect send("ann", "JOBS")
      == "OK 2\njob bar skipped cut 0/1 short of ball\njob crown done cut 1/1"
  })
}

test "another job, another cutter or a refused request doesn't end a pass" {
  with_server(() => {
    begin_long_pass()
    given(["LOAD 2 flat 100", "JOB crown finish:c:ball:400", "DROP crown", "REMOVE 2"])
    expect send("ann", "DROP nobody").starts_with("ERR no_job ")
    expect send("ann", "WAIT 3") == "OK working"
    expect send("ann", "JOBS") == "OK 1\njob bar unchecked cut 1/1"
  })
}

test "a DROP that can't be saved doesn't end a pass" {
  with_server(() => {
    begin_long_pass()
    set_disk_fault(:full)
    expect send("ann", "DROP bar").starts_with("ERR unsaved ")
    set_disk_fault(:ok)
    expect send("ann", "WAIT 9") == "OK working"
  })
}

test "a DROP doesn't shorten the check that follows its job's pass" {
  with_server(["--flawed", "0", "--speed", "1"], () => {
    given(["DISC w wax", "LOAD 1 ball 900", "JOB a finish:w:ball:50", "START"])
    wait(65s)  // The pass is over after 61 s, and the check after 81.
    given(["DROP a", "JOB b finish:w:ball:50"])
    wait(10s)
    expect send("ann", "JOBS") == "OK 1\njob b queued cut 0/1"
    wait(10s)
    expect send("ann", "JOBS").ends_with(" cut 1/1")
  })
}

type JobName = bar | earlier | later | nobody
type NearPocket = Int where 1 <= it <= 6

// When the bar is cut on the disc z, if its long pass is on w.
type OtherDisc = unused | before | before_and_after

type Interruption =
  | drop(JobName)
  | submit(JobName)
  | rush(JobName)
  | unrush(JobName)
  | remove(NearPocket)
  | load(NearPocket)
  | weaken(NearPocket)
  | eject
  | renew(is_mounted: Bool)
  | start
  | stop_and_start

type Interruptions = List<Interruption> where it.size <= 5

fn Interruption.request(self) -> Text {
  match self {
    :drop(job) => "DROP {job.name}"
    :submit(job) => "JOB {job.name} finish:w:flat:50"
    :rush(job) => "RUSH {job.name}"
    :unrush(job) => "UNRUSH {job.name}"
    :remove(pocket) => "REMOVE {pocket}"
    :load(pocket) => "LOAD {pocket} ball 900000"
    :weaken(pocket) => "BREAK {pocket} 0"
    :eject => "EJECT w"
    :renew(is_mounted) => if is_mounted { "RENEW w" } else { "RENEW z" }
    :start => "START"
    :stop_and_start => "STOP\nSTART"
  }
}

fn cuts_logged() -> Int { send("ann", "LOG").count(" wear ") }

// The bar's second pass takes a real minute. Pocket 3 has a spare, pocket 4 has the cutter of its
// first pass, and the one in pocket 5 has been scrapped. A crown is always waiting.
test "a pass takes its whole time, unless the mill is stopped or the pass no longer counts" (
  is_rough: Bool,
  other_disc: OtherDisc,
  snapping: NearPocket,
  interruptions: Interruptions,
) {
  with_server(() => {
    given(["DISC w wax", "LOAD 1 ball 90000", "LOAD 2 ball 180000", "LOAD 3 ball 900000"])
    given(["LOAD 4 flat 900", "LOAD 5 tiny 50", "LOAD 6 fine 900", "LOAD 7 crown 900"])
    given(["DISC z wax"])
    pass = if is_rough { "rough" } else { "finish" }
    pockets: List<Int> = if is_rough { [1, 2] } else { [2] }
    first_disc = if other_disc is :unused { "w" } else { "z" }
    rest = if other_disc is :before_and_after { " finish:z:fine:50" } else { "" }
    given(["BREAK {snapping} 0", "JOB earlier finish:{first_disc}:tiny:50"])
    given(["JOB bar rough:{first_disc}:flat:50 {pass}:w:ball:180000{rest}"])
    given(["JOB crown finish:w:crown:50", "JOB later finish:w:fine:50", "START"])
    wait(5s)
    booked = 2 + pockets.size
    expect cuts_logged() == booked

    // They're sent together, so a name or a pocket may be in use again before the mill looks.
    _ = send("ann", (interruptions.map(each => each.request()) + ["JOBS"]).join("\n"))
    is_ended = interruptions.any(each => match each {
      :drop(job) => job is :bar
      :remove(pocket) => pockets.has(pocket) or (pocket == 4 and snapping == 4)
      :renew(is_mounted) => is_mounted or other_disc is :before_and_after
      :stop_and_start => true
      :submit(_) | :rush(_) | :unrush(_) | :load(_) | :weaken(_) | :eject | :start => false
    })

    if not is_ended {
      wait(55s)
      expect cuts_logged() == booked

      // However the pass might have been lost, the mill has only waited for one that counts.
      expect send("ann", "JOBS")
        .lines()
        .any(it => it.starts_with("job bar ") and it.contains(" 2/"))
    }

    wait(5s)
    expect cuts_logged() > booked
  })
}

test "the mill goes on by itself after a full disk" {
  with_server(() => {
    queue_crown()
    expect send("ann", "START") == "OK"
    set_disk_fault(:full)
    wait(30s)
    expect send("ann", "JOBS") == "OK 1\njob crown unchecked cut 1/1"

    set_disk_fault(:ok)
    expect send("ann", "WAIT 9") == "OK idle"
  })
}

test "a shutdown answers a client that's waiting" {
  with_server(() => {
    queue_crown()
    expect send("ann", "START") == "OK"
    since = checkpoint()
    (reply, _) = tasks.all(
      () => send("bo", "WAIT 3600"),
      () => {
        wait(100ms)
        send_sigterm()
      },
    )
    expect reply == "OK working"
    expect since.exit_codes() == [0]
  })
}

// This runs many times, each with a different fault inside `simulate`: a crash, a power loss, a
// full disk or a failed sync, at each write and sync in turn.
test "whatever fails, an accepted job is kept, and its breakage and its wear are counted once" {
  with_server(() => {
    for request in ["DISC w wax", "LOAD 1 ball 500", "LOAD 2 ball 900", "BREAK 1 0", "START"] {
      expect send("ann", request).starts_with("OK")
    }

    job = "JOB crown rough:w:ball:100 finish:w:ball:50"
    reply = simulate(() => {
      accepted = send("ann", job)
      wait(4s)
      accepted
    })

    is_kept = send("bo", "JOBS").starts_with("OK 1\n")
    if reply == "OK 1" { expect is_kept }
    again = send("bo", job)
    if is_kept { expect again.starts_with("OK 1 repeat ") } else { expect again == "OK 1" }
    expect send("bo", "WAIT 9") == "OK idle"
    expect send("bo", "JOBS") == "OK 1\njob crown done cut 2/2 doubted 2"
    expect send("bo", "SCRAP") == "OK 1\ncutter 1 ball life 350/500 broken from pocket 1"
    expect send("bo", "CUTTERS") == "OK 1\ncutter 2 ball life 750/900 in spindle from pocket 2"
  })
}

test "a technician and a designer can both act while the mill is cutting" {
  with_server(() => {
    queue_crown()
    for request in ["LOAD 2 ball 200000", "BREAK 1 0"] {
      expect send("ann", request).starts_with("OK")
    }

    requests = ["START", "REMOVE 1", "JOB inlay finish:w:ball:3000"]
    replies = simulate(only: [], () => tasks.map_index(3, i => send("client-{i}", requests[i])))
    expect replies == ["OK", "OK", "OK 2"]

    wait(30s)
    expect send("ann", "JOBS").count(" done ") == 2
    expect send("ann", "CUTTERS")
      == "OK 1\ncutter 2 ball life 167000/200000 in spindle from pocket 2"
  })
}

// ## Rushing and planning

test "the marks and the order of the rushes survive a power failure" {
  with_server(["--flawed", "0", "--speed", "6000"], () => {
    given(three_jobs + ["RUSH c", "RUSH b", "RUSH c"])
    for _ in 0..2 {
      expect send("bo", "PLAN").lines()[1..]
        == ["done c in 0:04:10", "done b in 0:07:20", "done a in 0:10:30", "idle in 0:10:30"]
      expect send("bo", "JOBS").lines()[1..]
        == ["job a queued cut 0/2", "job b queued cut 0/2 rush", "job c queued cut 0/2 rush"]
      power_loss()
      start([])
      close("bo")
    }

    expect send("bo", "RUSH a") == "OK"
    expect send("bo", "PLAN").lines()[3] == "done a in 0:10:30"
  })
}

test "a rush waits for the pass under way, and may use up the life that its job needed" {
  with_server(() => {
    given(["DISC c cocr", "LOAD 1 flat 1000000", "LOAD 2 ball 4000"])
    given(["JOB bar rough:c:flat:1200 finish:c:ball:400", "START"])
    wait(1s)
    given(["JOB crown finish:c:ball:400", "RUSH crown"])
    wait(2s)  // The pass takes four.
    expect send("ann", "JOBS") == "OK 2\njob bar queued cut 1/2\njob crown queued cut 0/1 rush"

    given(["WAIT 9"])
    expect send("ann", "JOBS")
      == "OK 2\njob bar skipped cut 1/2 short of ball\njob crown done cut 1/1 rush"
    expect send("ann", "REPORT").lines()[1] == "mill idle after 0:06:10"
  })
}

// The seconds in each line of a plan that skips no job.
fn planned_seconds(plan: Str) -> List<Int> {
  plan.lines()[1..].map(line => {
    clock = line.words().last() else panic("an empty line")
    parts = clock.split(':').map(part => part.to_int() else panic("not a time"))
    3600 * parts[0] + 60 * parts[1] + parts[2]
  })
}

test "a plan counts what's left of the pass under way, until that's cut short" {
  ending = each("STOP", "DROP bar", "REMOVE 1", "restart")
  with_server(() => {
    begin_long_pass()
    given(["JOB crown finish:c:ball:400", "LOAD 2 ball 9000000"])
    [bar, crown, idle] = planned_seconds(send("ann", "PLAN"))[..] else panic("three lines")
    expect 5 * 3600 - 60 <= bar <= 5 * 3600 + 20
    expect crown == bar + 80 and idle == crown

    if ending == "restart" {
      power_loss()
      start([])
    } else {
      given([ending])
    }

    if ending == "STOP" {
      expect send("bo", "PLAN") == "OK 2\ndone crown in 0:01:20\nidle in 0:01:20"
    } else if ending == "REMOVE 1" {
      // The bar's pass has begun again on the spare, with a tool change before it and a check
      // after.
      [recut, after, _] = planned_seconds(send("bo", "PLAN"))[..] else panic("three lines")
      expect 5 * 3600 + 20 <= recut <= 5 * 3600 + 35 and after == recut + 80
    } else {
      // The mill has gone on, with the crown's 80 s and at most 20 s of something else to do.
      plan = send("bo", "PLAN")
      expect plan.starts_with("OK 2\ndone crown in ") and 60 <= planned_seconds(plan)[0] <= 100
    }
  })
}

test "a plan rounds up, and leaves out the time of a check that a REMOVE made" {
  with_server(["--flawed", "0", "--speed", "1"], () => {
    given(["DISC w wax", "LOAD 1 flat 900", "LOAD 2 ball 9000"])
    given(["JOB a rough:w:flat:50 finish:w:ball:3000"])
    expect send("ann", "PLAN") == "OK 2\ndone a in 0:03:11\nidle in 0:03:11"
    given(["START"])
    expect send("ann", "PLAN") == "OK 2\ndone a in 0:03:11\nidle in 0:03:11"

    wait(100s)
    expect send("ann", "PLAN") == "OK 2\ndone a in 0:01:31\nidle in 0:01:31"
    given(["REMOVE 1"])  // That saves a check, but not the change of tool.
    expect send("ann", "PLAN") == "OK 2\ndone a in 0:01:11\nidle in 0:01:11"
  })
}

test "a mill that says it's idle plans nothing, but a new job waits for its last check" {
  with_server(["--flawed", "0", "--speed", "1"], () => {
    given(["DISC w wax", "LOAD 1 ball 900", "JOB a finish:w:ball:50", "START"])
    wait(65s)  // The pass is over after 61 s, and the check after 81.
    expect send("ann", "WAIT 0") == "OK idle"
    expect send("ann", "PLAN") == "OK 1\nidle in 0:00:00"

    given(["JOB b finish:w:ball:50"])
    expect send("ann", "PLAN") == "OK 2\ndone b in 0:00:37\nidle in 0:00:37"
  })
}

test "plans that race with the saving of a pass all count its time" {
  with_server(["--flawed", "0", "--speed", "1"], () => {
    given(["DISC c cocr", "LOAD 1 ball 2000000", "JOB bar finish:c:ball:120000"])
    set_disk_fault(each(:ok, :slow(100ms)))
    replies = simulate(only: [], () => tasks.map_index(8, i => {
      if i == 0 { return send("starter", "START\nPLAN").replace("OK\n", "") }

      wait(50ms * i)
      send("planner-{i}", "PLAN")
    }))

    for reply in replies {
      expect 5 * 3600 + 70 <= planned_seconds(reply)[0] <= 5 * 3600 + 80
    }
  })
}

// ## Renewing a disc

const fast_and_sound: [Str] = ["--flawed", "0", "--speed", "6000"]
const job_d = "JOB d rough:w:flat:3000 finish:w:ball:3000"

test "a renewal keeps the waiting jobs, with their places and their marks" {
  with_server(fast_and_sound, () => {
    given(three_jobs + ["RUSH c"])
    plan = "OK 4\ndone c in 0:04:10\ndone a in 0:09:50\ndone b in 0:09:50\nidle in 0:09:50"
    expect send("ann", "PLAN") == plan
    expect send("ann", "EJECT w").starts_with("ERR in_use ")
    expect send("ann", "RENEW w") == "OK"
    expect send("ann", "LOG") == "OK 1\n1 0:00:00 renew w"
    expect send("ann", "WAIT 0") == "OK stopped"
    expect send("ann", "PLAN") == plan
    expect send("ann", "JOB a rough:w:flat:3000 finish:w:ball:3000") == "OK 1 repeat queued"
  })
}

test "a fresh blank has to be mounted, even after a power failure" {
  with_server(fast_and_sound, () => {
    given(three_jobs + ["START", "WAIT 9", "STOP", job_d])
    expect send("ann", "DISCS") == "OK 1\nw wax mounted"
    expect send("ann", "PLAN").lines()[1] == "done d in 0:03:10"

    given(["RENEW w"])
    for _ in 0..2 {
      expect send("ann", "DISCS") == "OK 1\nw wax"
      expect send("ann", "PLAN").lines()[1] == "done d in 0:03:55"
      power_loss()
      start([])
      close("ann")
    }

    given(["START", "WAIT 9"])
    log = send("ann", "LOG").lines()
    expect log[22] == "22 0:09:10 renew w"
    expect log[24] == "24 0:09:10 mount w"
    expect log[31] == "31 0:13:05 done d"
    expect send("ann", "JOBS").count(" done cut 2/2") == 4
  })
}

test "each renewal is logged, and leaves another disc mounted" {
  with_server(fast_and_sound, () => {
    given(three_jobs + ["DISC z zirconia", "START", "WAIT 9", "STOP", job_d])
    for _ in 0..2 { expect send("ann", "RENEW z") == "OK" }
    expect send("ann", "LOG").ends_with("\n22 0:09:10 renew z\n23 0:09:10 renew z")
    expect send("ann", "DISCS") == "OK 2\nw wax mounted\nz zirconia"
    expect send("ann", "PLAN").lines()[1] == "done d in 0:03:10"
  })
}

test "a renewal doesn't give a skipped job another try" {
  with_server(fast_and_sound, () => {
    given(three_jobs + ["JOB e finish:w:fine:100", "START", "WAIT 9"])
    given(["LOAD 3 fine 1000", "RENEW w"])
    expect send("ann", "WAIT 0") == "OK idle"
    expect send("ann", "JOBS").ends_with("\njob e skipped cut 0/1 short of fine")

    given(["START", "WAIT 9"])
    expect send("ann", "JOBS").ends_with("\njob e done cut 1/1")
  })
}

test "a renewal doesn't disturb a pass on another disc" {
  with_server(() => {
    given(["DISC c cocr", "DISC w wax", "LOAD 1 ball 2000000"])
    given(["JOB bar finish:c:ball:120000", "JOB crown finish:w:ball:3000", "START"])
    wait(1s)
    expect send("ann", "RENEW w") == "OK"
    expect send("ann", "WAIT 1") == "OK working"
    expect send("ann", "JOBS") == "OK 2\njob bar unchecked cut 1/1\njob crown queued cut 0/1"
    expect send("ann", "DISCS") == "OK 2\nc cocr mounted\nw wax"
  })
}

test "renewing its disc ends a job's last pass, which is cut again in the fresh blank" {
  with_server(["--flawed", "0", "--speed", "1"], () => {
    begin_long_pass()
    given(["JOB crown finish:c:ball:400", "RENEW c"])

    // The cutter's check has begun, and the bar then needs a disc swap, its pass and a check.
    expect send("ann", "PLAN")
      == "OK 3\ndone bar in 5:01:25\ndone crown in 5:02:45\nidle in 5:02:45"
    for time in [20s, 5h, 145s] { wait(time) }  // A long wait goes in jumps.
    expect send("bo", "JOBS") == "OK 2\njob bar done cut 1/1\njob crown done cut 1/1"
  })
}

// The job's passes and its mounts, with the renewals and recuts among them.
fn work_logged() -> Text {
  words = send("bo", "LOG").lines()[1..].map(line => "{line.words().list()[2]}")
  words.filter(word => word is "mount" | "rough" | "finish" | "renew" | "recut").join(" ")
}

test "whatever fails, a renewal during a pass is saved whole or not at all" {
  with_server(() => {
    given(["DISC w wax", "LOAD 1 ball 900000", "JOB a rough:w:ball:30000 finish:w:ball:50"])
    given(["START"])
    wait(1s)
    reply = simulate(() => send("ann", "RENEW w"))
    wait(30s)
    expect send("bo", "JOBS") == "OK 1\njob a done cut 2/2"
    work = work_logged()
    if reply == "OK" or work.contains("renew") {
      expect work == "mount rough renew recut mount rough finish"
    } else {
      expect work == "mount rough finish"
    }
  })
}

test "renewals that race with the mill never split a job between blanks" {
  with_server(fast_and_sound, () => {
    given(["DISC w wax", "LOAD 1 ball 900000", "JOB a rough:w:ball:3000 finish:w:ball:3000"])
    delay = each(0ms, 20ms, 25ms)  // The first pass takes 20 ms.
    replies = simulate(only: [], () => tasks.map_index(3, i => {
      if i > 0 { wait(delay) }
      send("client-{i}", if i == 0 { "START" } else { "RENEW w" })
    }))

    expect replies == ["OK", "OK", "OK"]
    expect send("bo", "WAIT 9") == "OK idle"
    expect send("bo", "JOBS") == "OK 1\njob a done cut 2/2"
    work = work_logged()

    // It's only finished again if a renewal came during that pass.
    expect work.count("finish") == 1 + work.count("finish renew recut")
    expect work.replace(" renew", "").ends_with("mount rough finish")
    expect work.count("mount rough finish") == work.count("finish")
  })
}

// ## Losing the pass under way

// The bar's one pass takes five hours, and its cutter hasn't the life to make it twice.
fn begin_only_pass() {
  given(["DISC c cocr", "LOAD 1 ball 1000000", "JOB bar finish:c:ball:120000", "START"])
  wait(1s)
}

const two_passes: [Str] = [
  "DISC c cocr",
  "LOAD 1 flat 90000",
  "LOAD 2 ball 1000000",
  "JOB bar rough:c:flat:10 finish:c:ball:120000",
]

fn recuts_logged() -> List<Text> {
  send("ann", "LOG").lines().filter(line => line.contains(" recut ")).map(line => "{line}")
}

test "a pass doesn't count if its blank or its cutter comes out while it's under way" {
  request = each("RENEW c", "REMOVE 1")
  with_server(() => {
    begin_only_pass()
    given([request])
    expect send("ann", "WAIT 5") == "OK idle"
    expect send("ann", "JOBS") == "OK 1\njob bar skipped cut 0/1 short of ball"
    expect send("ann", "REPORT").ends_with("\nneed ball life 960000 longest finish 960000")
    expect send("ann", "LOG 4").lines()[1..]
      == if request == "RENEW c" {
        [
          "5 5:01:00 renew c",
          "6 5:01:00 recut bar from operation 1",
          "7 5:01:00 check cutter 1 good",
          "8 5:01:20 skip bar short of ball",
        ]
      } else {
        [
          "5 5:01:00 recut bar from operation 1",
          "6 5:01:00 check cutter 1 good",
          "7 5:01:20 scrap cutter 1 removed",
          "8 5:01:20 skip bar short of ball",
        ]
      }
  })
}

test "a REMOVE costs a job just the pass under way, and only if that used the cutter" {
  with_server(() => {
    given(two_passes + ["START"])
    wait(3s)
    given(["REMOVE 1"])
    expect send("ann", "WAIT 1") == "OK working"
    expect send("ann", "JOBS") == "OK 1\njob bar unchecked cut 2/2"
    expect send("ann", "CUTTERS") == "OK 1\ncutter 2 ball life 40000/1000000 in pocket 2"

    given(["REMOVE 2", "WAIT 5"])
    expect send("ann", "JOBS") == "OK 1\njob bar skipped cut 1/2 short of ball"
    expect recuts_logged() == ["10 5:01:52 recut bar from operation 2"]
  })
}

test "a job that loses its pass to a REMOVE keeps its finished work in an old blank" {
  with_server(() => {
    given(["DISC w wax", "DISC c cocr", "LOAD 1 flat 9000", "LOAD 2 ball 1000000"])
    given(["JOB bar rough:w:flat:50 finish:c:ball:120000", "START"])
    wait(3s)
    given(["RENEW w"])
    expect send("ann", "WAIT 1") == "OK working"
    expect send("ann", "JOBS") == "OK 1\njob bar unchecked cut 2/2"

    given(["REMOVE 2", "WAIT 5"])
    expect send("ann", "JOBS") == "OK 1\njob bar skipped cut 1/2 short of ball"
    expect send("ann", "LOG").lines()[8..10]
      == ["8 5:02:01 renew w", "9 5:02:01 recut bar from operation 2"]
  })
}

test "a RENEW during a job's last pass costs it all its work on that disc" {
  with_server(() => {
    given(two_passes + ["START"])
    wait(3s)
    given(["RENEW c", "WAIT 5"])
    expect send("ann", "JOBS") == "OK 1\njob bar skipped cut 0/2 short of ball"
    expect recuts_logged() == ["8 5:01:17 recut bar from operation 1"]
  })
}

test "a pass that a stop or a restart finished is no longer under way" {
  is_restart = each(false, true)
  with_server(() => {
    begin_only_pass()
    if is_restart {
      power_loss()
      start([])
      close("ann")
    }

    given([if is_restart { "WAIT 5" } else { "STOP" }, "RENEW c", "REMOVE 1"])
    expect send("ann", "JOBS") == "OK 1\njob bar done cut 1/1"
    expect recuts_logged() == []
  })
}

test "a pass ends at once when a renewal of its job's other disc undoes it" {
  with_server(() => {
    given(["DISC c cocr", "DISC w wax", "LOAD 1 ball 1000000"])
    given(["JOB bar rough:w:ball:100 finish:c:ball:120000 finish:w:ball:100"])
    given(["JOB crown finish:w:ball:100", "START"])
    wait(3s)
    given(["RUSH crown", "RENEW w"])
    expect send("ann", "WAIT 5") == "OK idle"
    expect send("ann", "JOBS")
      == "OK 2\njob bar skipped cut 0/3 short of ball\njob crown done cut 1/1 rush"
    expect recuts_logged() == ["8 5:01:47 recut bar from operation 1"]
    expect send("ann", "LOG").lines()[13] == "13 5:03:14 done crown"
  })
}

test "a pass ends at once when a REMOVE finds that an earlier pass's cutter broke" {
  with_server(() => {
    given(two_passes + ["BREAK 1 5", "JOB crown finish:c:ball:10", "START"])
    wait(3s)
    given(["REMOVE 1"])
    expect send("ann", "WAIT 5") == "OK idle"
    expect send("ann", "JOBS")
      == "OK 2\njob bar skipped cut 0/2 doubted 2 short of flat\njob crown done cut 1/1"
    log = send("ann", "LOG").lines()
    expect log[9] == "9 5:01:52 doubt bar from operation 1" and log[16] == "16 5:02:49 done crown"
    expect recuts_logged() == []
  })
}

test "the log says which job a renewal cost its cuts, and says nothing if it cost none" {
  with_server(() => {
    given(["DISC w wax", "LOAD 1 flat 40000", "LOAD 2 ball 9000"])
    given(["JOB a rough:w:flat:30000 finish:w:ball:100", "JOB b finish:w:ball:100", "START"])
    wait(1s)
    given(["RENEW w", "WAIT 5", "RENEW w"])
    log = send("ann", "LOG").lines()
    expect log[5] == "5 0:11:00 renew w" and log[7] == "7 0:11:00 skip a short of flat"
    expect recuts_logged() == ["6 0:11:00 recut a from operation 1"]
    expect log.last() == "15 0:12:57 renew w"
  })
}

test "a pass whose time is up counts, even if the mill couldn't save its next step" {
  request = each("RENEW w", "REMOVE 1")
  with_server(() => {
    queue_crown()
    given(["START"])
    wait(1s)
    set_disk_fault(:full)
    wait(30s)
    set_disk_fault(:ok)
    given([request, "WAIT 9"])
    expect send("ann", "JOBS") == "OK 1\njob crown done cut 1/1"
    expect cuts_logged() == 1
  })
}

test "a RENEW and a REMOVE that race with the saving of a pass never leave it counted" {
  requests = each(["RENEW c"], ["REMOVE 1"], ["RENEW c", "REMOVE 1"])
  delay = each(100ms, 150ms, 250ms)  // The START is saved by 100 ms, and the pass by 200.
  with_server(() => {
    given(["DISC c cocr", "LOAD 1 ball 1000000", "JOB bar finish:c:ball:120000"])
    set_disk_fault(:slow(100ms))
    replies = simulate(only: [], () => tasks.map_index(requests.size + 1, i => {
      if i == requests.size { return send("starter", "START") }
      wait(delay)
      send("technician-{i}", requests[i])
    }))

    expect replies.all(reply => reply == "OK")
    wait(5s)

    // The pass only stands if it began in the fresh blank, and still has its cutter.
    stands = requests.size == 1 and work_logged() == "renew mount finish"
    expect send("bo", "JOBS").lines()[1]
      == if stands { "job bar unchecked cut 1/1" } else { "job bar skipped cut 0/1 short of ball" }
  })
}

test "REMOVEs that come together are saved together, if the mill has no work" {
  with_server(() => {
    for pocket in 1..=20 { given(["LOAD {pocket} ball 100"]) }
    given([each("START", "STOP")])
    set_disk_fault(:slow(100ms))
    since = checkpoint()
    replies = tasks.map_index(20, i => send("technician-{i}", "REMOVE {i + 1}"))
    expect replies.all(reply => reply == "OK")
    expect checkpoint().at - since.at < 1000
  })
}

// ## Waiting

// Reads what has been sent to that connection since its last request.
fn hear(connection: Str) -> Text { write_bytes(connection, "", 100ms).bytes().utf8_lossy() }

test "when 256 clients are waiting, another is refused, and can still stop the mill" {
  with_server(() => {
    begin_long_pass()
    early = tasks.map_index(256, i => write_bytes("waiter-{i}", "WAIT 3600\n", 100ms))
    expect early.all(reply => reply.bytes().is_empty())
    expect write_bytes("bo", "WAIT 5\n", 100ms).bytes().starts_with("ERR full ")
    expect send("bo", "WAIT 0") == "OK working"
    expect send("bo", "STOP") == "OK"
    expect tasks.map_index(256, i => hear("waiter-{i}")).all(reply => reply == "OK stopped\n")

    given(["JOB bar2 finish:c:ball:120000", "START"])
    expect send("bo", "WAIT 1") == "OK working"
  })
}

// Has 300 new clients send a WAIT at once. Returns the connections of those that weren't refused.
fn crowd_in(group: Str, seconds: Int) -> List<Text> {
  names = List.filled_by(300, i => "{group}-{i}")
  replies = tasks.map(names, name => write_bytes(name, "WAIT {seconds}\n", 100ms).bytes())
  var waiting = List<Text>()
  for at, reply in replies {
    if reply.is_empty() { waiting.push(names[at]) } else { expect reply.starts_with("ERR full ") }
  }

  waiting
}

type WaitEnding = time_up | hang_up_then_time_up | stop | hang_up_then_stop | out_of_work

test "just 256 WAITs get a place, and all give it up, however they end" {
  ending = each(WaitEnding.all)
  with_server(() => {
    begin_long_pass()
    waiting = crowd_in("first", if ending is :time_up | :hang_up_then_time_up { 3 } else { 3600 })
    expect waiting.size == 256

    if ending is :hang_up_then_time_up | :hang_up_then_stop {
      for name in waiting { close(name) }
    }

    match ending {
      :time_up | :hang_up_then_time_up => wait(3s)
      :stop | :hang_up_then_stop => given(["STOP"])
      :out_of_work => {
        given(["DROP bar"])
        wait(1s)
      }
    }

    given(["JOB bar2 finish:c:ball:120000", "START"])
    expect crowd_in("second", 3600).size == 256
  })
}

// ## The options

// Cuts three jobs of 1,000 points each, with a cutter that snaps during the second. Lists them.
fn night_with_breakage() -> Text {
  given(["DISC w wax", "LOAD 1 ball 10000", "LOAD 2 ball 20000", "BREAK 1 1500"])
  for name in ["a", "b", "c"] { given(["JOB {name} finish:w:ball:1000"]) }
  given(["START", "WAIT 9"])
  send("ann", "JOBS")
}

test "a cutter is checked after the wear that --check-every gives" {
  with_server(["--flawed", "0", "--check-every", "1000"], () => {
    expect night_with_breakage().lines()
      == ["OK 3", "job a done cut 1/1", "job b done cut 1/1 doubted 1", "job c done cut 1/1"]
  })
}

test "a plan counts the checks that --check-every calls for" {
  with_server(["--flawed", "0", "--check-every", "1000"], () => {
    given(["DISC w wax", "LOAD 1 ball 9000"])
    given(["JOB a finish:w:ball:1000", "JOB b finish:w:ball:1000"])
    expect send("ann", "PLAN") == "OK 3\ndone a in 0:01:40\ndone b in 0:02:20\nidle in 0:02:20"
  })
}

test "without --check-every, a breakage puts all of a short night in doubt" {
  with_server(() => {
    expect night_with_breakage().count(" done cut 1/1 doubted 1") == 3
  })
}

test "with --flawed 100, a new cutter snaps" {
  with_server(["--flawed", "100"], () => {
    given(["DISC w wax", "LOAD 1 ball 1000", "JOB a finish:w:ball:1000", "START", "WAIT 9"])
    expect send("ann", "JOBS") == "OK 1\njob a skipped cut 0/1 doubted 1 short of ball"
    expect send("ann", "SCRAP") == "OK 1\ncutter 1 ball life 0/1000 broken from pocket 1"
  })
}
