// The pass under way: what ends it, what doesn't, and whether it counts.
import tasks
import server/scenarios { set_disk_fault, wait }
import ../main {
  begin_long_pass, cuts_logged, given, life_for_one_pass, life_for_two_passes, queue_crown,
  recuts_logged, restart_after_power_loss, send, with_server, work_logged,
}

with scenarios

// ## A STOP, a restart or a DROP

test "a stop frees the mill from a very long pass" {
  with_server(() => {
    queue_crown()
    given(["LOAD 2 flat 99000000", "JOB typo rough:w:flat:10000000", "START"])

    wait(30s)
    expect send("ann", "JOB inlay finish:w:ball:3000") == "OK 3"
    expect send("ann", "WAIT 5") == "OK working"
    _ = send("ann", "STOP\nSTART")
    expect send("ann", "WAIT 5") == "OK idle"
  })
}

test "a pass that a stop or a restart finished is no longer under way" {
  is_restart = each(false, true)
  with_server(() => {
    begin_long_pass(life_for_one_pass)
    if is_restart { restart_after_power_loss() }

    given([if is_restart { "WAIT 5" } else { "STOP" }, "RENEW c", "REMOVE 1"])
    expect send("ann", "JOBS") == "OK 1\njob bar done cut 1/1"
    expect recuts_logged() == []
  })
}

test "dropping its job ends a pass, whose wear and time stay booked" {
  with_server(() => {
    begin_long_pass(life_for_two_passes)
    given(["JOB crown finish:c:ball:400", "DROP bar"])
    expect send("ann", "WAIT 9") == "OK idle"
    expect send("ann", "JOBS") == "OK 1\njob crown done cut 1/1"
    expect send("ann", "CUTTERS").contains(" life 1036800/2000000 ")
    expect send("ann", "REPORT").lines()[1] == "mill idle after 5:02:40"
  })
}

test "a DROP that can't be saved doesn't end a pass" {
  with_server(() => {
    begin_long_pass(life_for_two_passes)
    set_disk_fault(:full)
    expect send("ann", "DROP bar").starts_with("ERR unsaved ")
    set_disk_fault(:ok)
    expect send("ann", "WAIT 9") == "OK working"
  })
}

test "a DROP doesn't shorten the check that follows its job's pass" {
  with_server(["--flawed", "0", "--speed", "1"], () => {
    given(["DISC w wax", "LOAD 1 ball 900", "JOB a finish:w:ball:50", "START"])
    wait(65s)  // The pass is over after 61 s, and the check after 81.
    given(["DROP a", "JOB b finish:w:ball:50"])
    wait(10s)
    expect send("ann", "JOBS") == "OK 1\njob b queued cut 0/1"
    wait(10s)
    expect send("ann", "JOBS").ends_with(" cut 1/1")
  })
}

// ## A REMOVE or a RENEW

const two_passes: [Str] = [
  "DISC c cocr",
  "LOAD 1 flat 90000",
  "LOAD 2 ball 1000000",
  "JOB bar rough:c:flat:10 finish:c:ball:120000",
]

test "a pass doesn't count if its blank or its cutter comes out while it's under way" {
  request = each("RENEW c", "REMOVE 1")
  with_server(() => {
    begin_long_pass(life_for_one_pass)
    given([request])
    expect send("ann", "WAIT 5") == "OK idle"
    expect send("ann", "JOBS") == "OK 1\njob bar skipped cut 0/1 short of ball"
    expect send("ann", "REPORT").ends_with("\nneed ball life 960000 longest finish 960000")
    expect send("ann", "LOG 4").lines()[1..]
      == if request == "RENEW c" {
        [
          "5 5:01:00 renew c",
          "6 5:01:00 recut bar from operation 1",
          "7 5:01:00 check cutter 1 good",
          "8 5:01:20 skip bar short of ball",
        ]
      } else {
        [
          "5 5:01:00 recut bar from operation 1",
          "6 5:01:00 check cutter 1 good",
          "7 5:01:20 scrap cutter 1 removed",
          "8 5:01:20 skip bar short of ball",
        ]
      }
  })
}

test "removing its cutter ends a pass" {
  with_server(() => {
    begin_long_pass(life_for_two_passes)
    given(["REMOVE 1", "LOAD 1 ball 5000", "JOB crown finish:c:ball:400"])
    expect send("ann", "WAIT 9") == "OK idle"
    expect send("ann", "JOBS")
      == "OK 2\njob bar skipped cut 0/1 short of ball\njob crown done cut 1/1"
  })
}

test "a REMOVE costs a job just the pass under way, and only if that used the cutter" {
  with_server(() => {
    given(two_passes + ["START"])
    wait(3s)
    given(["REMOVE 1"])
    expect send("ann", "WAIT 1") == "OK working"
    expect send("ann", "JOBS") == "OK 1\njob bar unchecked cut 2/2"
    expect send("ann", "CUTTERS") == "OK 1\ncutter 2 ball life 40000/1000000 in pocket 2"

    given(["REMOVE 2", "WAIT 5"])
    expect send("ann", "JOBS") == "OK 1\njob bar skipped cut 1/2 short of ball"
    expect recuts_logged() == ["10 5:01:52 recut bar from operation 2"]
  })
}

test "a job that loses its pass to a REMOVE keeps its finished work in an old blank" {
  with_server(() => {
    given(["DISC w wax", "DISC c cocr", "LOAD 1 flat 9000", "LOAD 2 ball 1000000"])
    given(["JOB bar rough:w:flat:50 finish:c:ball:120000", "START"])
    wait(3s)
    given(["RENEW w"])
    expect send("ann", "WAIT 1") == "OK working"
    expect send("ann", "JOBS") == "OK 1\njob bar unchecked cut 2/2"

    given(["REMOVE 2", "WAIT 5"])
    expect send("ann", "JOBS") == "OK 1\njob bar skipped cut 1/2 short of ball"
    expect send("ann", "LOG").lines()[8..10]
      == ["8 5:02:01 renew w", "9 5:02:01 recut bar from operation 2"]
  })
}

test "a pass ends at once when a REMOVE finds that an earlier pass's cutter broke" {
  with_server(() => {
    given(two_passes + ["BREAK 1 5", "JOB crown finish:c:ball:10", "START"])
    wait(3s)
    given(["REMOVE 1"])
    expect send("ann", "WAIT 5") == "OK idle"
    expect send("ann", "JOBS")
      == "OK 2\njob bar skipped cut 0/2 doubted 2 short of flat\njob crown done cut 1/1"
    log = send("ann", "LOG").lines()
    expect log[9] == "9 5:01:52 doubt bar from operation 1" and log[16] == "16 5:02:49 done crown"
    expect recuts_logged() == []
  })
}

test "renewing its disc ends a job's last pass, which is cut again in the fresh blank" {
  with_server(["--flawed", "0", "--speed", "1"], () => {
    begin_long_pass(life_for_two_passes)
    given(["JOB crown finish:c:ball:400", "RENEW c"])

    // The cutter's check has begun, and the bar then needs a disc swap, its pass and a check.
    expect send("ann", "PLAN")
      == "OK 3\ndone bar in 5:01:25\ndone crown in 5:02:45\nidle in 5:02:45"
    for time in [20s, 5h, 145s] { wait(time) }  // A long wait goes in jumps.
    expect send("bo", "JOBS") == "OK 2\njob bar done cut 1/1\njob crown done cut 1/1"
  })
}

test "a RENEW during a job's last pass costs it all its work on that disc" {
  with_server(() => {
    given(two_passes + ["START"])
    wait(3s)
    given(["RENEW c", "WAIT 5"])
    expect send("ann", "JOBS") == "OK 1\njob bar skipped cut 0/2 short of ball"
    expect recuts_logged() == ["8 5:01:17 recut bar from operation 1"]
  })
}

test "a pass ends at once when a renewal of its job's other disc undoes it" {
  with_server(() => {
    given(["DISC c cocr", "DISC w wax", "LOAD 1 ball 1000000"])
    given(["JOB bar rough:w:ball:100 finish:c:ball:120000 finish:w:ball:100"])
    given(["JOB crown finish:w:ball:100", "START"])
    wait(3s)
    given(["RUSH crown", "RENEW w"])
    expect send("ann", "WAIT 5") == "OK idle"
    expect send("ann", "JOBS")
      == "OK 2\njob bar skipped cut 0/3 short of ball\njob crown done cut 1/1 rush"
    expect recuts_logged() == ["8 5:01:47 recut bar from operation 1"]
    expect send("ann", "LOG").lines()[13] == "13 5:03:14 done crown"
  })
}

test "a RENEW and a REMOVE that race with the saving of a pass never leave it counted" {
  requests = each(["RENEW c"], ["REMOVE 1"], ["RENEW c", "REMOVE 1"])
  delay = each(100ms, 150ms, 250ms)  // The START is saved by 100 ms, and the pass by 200.
  with_server(() => {
    given(["DISC c cocr", "LOAD 1 ball 1000000", "JOB bar finish:c:ball:120000"])
    set_disk_fault(:slow(100ms))
    replies = simulate(only: [], () => tasks.map_index(requests.size + 1, i => {
      if i == requests.size { return send("starter", "START") }
      wait(delay)
      send("technician-{i}", requests[i])
    }))

    expect replies.all(reply => reply == "OK")
    wait(5s)

    // The pass only stands if it began in the fresh blank, and still has its cutter.
    stands = requests.size == 1 and work_logged() == "renew mount finish"
    expect send("bo", "JOBS").lines()[1]
      == if stands { "job bar unchecked cut 1/1" } else { "job bar skipped cut 0/1 short of ball" }
  })
}

// ## What leaves a pass alone

test "another job, another cutter or a refused request doesn't end a pass" {
  with_server(() => {
    begin_long_pass(life_for_two_passes)
    given(["LOAD 2 flat 100", "JOB crown finish:c:ball:400", "DROP crown", "REMOVE 2"])
    expect send("ann", "DROP nobody").starts_with("ERR no_job ")
    expect send("ann", "WAIT 3") == "OK working"
    expect send("ann", "JOBS") == "OK 1\njob bar unchecked cut 1/1"
  })
}

test "a renewal doesn't disturb a pass on another disc" {
  with_server(() => {
    given(["DISC c cocr", "DISC w wax", "LOAD 1 ball 2000000"])
    given(["JOB bar finish:c:ball:120000", "JOB crown finish:w:ball:3000", "START"])
    wait(1s)
    expect send("ann", "RENEW w") == "OK"
    expect send("ann", "WAIT 1") == "OK working"
    expect send("ann", "JOBS") == "OK 2\njob bar unchecked cut 1/1\njob crown queued cut 0/1"
    expect send("ann", "DISCS") == "OK 2\nc cocr mounted\nw wax"
  })
}

test "a rush waits for the pass under way, and may use up the life that its job needed" {
  with_server(() => {
    given(["DISC c cocr", "LOAD 1 flat 1000000", "LOAD 2 ball 4000"])
    given(["JOB bar rough:c:flat:1200 finish:c:ball:400", "START"])
    wait(1s)
    given(["JOB crown finish:c:ball:400", "RUSH crown"])
    wait(2s)  // The pass takes four.
    expect send("ann", "JOBS") == "OK 2\njob bar queued cut 1/2\njob crown queued cut 0/1 rush"

    given(["WAIT 9"])
    expect send("ann", "JOBS")
      == "OK 2\njob bar skipped cut 1/2 short of ball\njob crown done cut 1/1 rush"
    expect send("ann", "REPORT").lines()[1] == "mill idle after 0:06:10"
  })
}

test "a pass whose time is up counts, even if the mill couldn't save its next step" {
  request = each("RENEW w", "REMOVE 1")
  with_server(() => {
    queue_crown()
    given(["START"])
    wait(1s)
    set_disk_fault(:full)
    wait(30s)
    set_disk_fault(:ok)
    given([request, "WAIT 9"])
    expect send("ann", "JOBS") == "OK 1\njob crown done cut 1/1"
    expect cuts_logged() == 1
  })
}

// ## Any requests at all

type JobName = bar | earlier | later | nobody
type NearPocket = Int where 1 <= it <= 6

// When the bar is cut on the disc z, if its long pass is on w.
type OtherDisc = unused | before | before_and_after

type Interruption =
  | drop(JobName)
  | submit(JobName)
  | rush(JobName)
  | unrush(JobName)
  | remove(NearPocket)
  | load(NearPocket)
  | weaken(NearPocket)
  | eject
  | renew(is_mounted: Bool)
  | start
  | stop_and_start

type Interruptions = List<Interruption> where it.size <= 5

fn Interruption.request(self) -> Text {
  match self {
    :drop(job) => "DROP {job.name}"
    :submit(job) => "JOB {job.name} finish:w:flat:50"
    :rush(job) => "RUSH {job.name}"
    :unrush(job) => "UNRUSH {job.name}"
    :remove(pocket) => "REMOVE {pocket}"
    :load(pocket) => "LOAD {pocket} ball 900000"
    :weaken(pocket) => "BREAK {pocket} 0"
    :eject => "EJECT w"
    :renew(is_mounted) => if is_mounted { "RENEW w" } else { "RENEW z" }
    :start => "START"
    :stop_and_start => "STOP\nSTART"
  }
}

// The bar's second pass takes a real minute. Pocket 3 has a spare, pocket 4 has the cutter of its
// first pass, and the one in pocket 5 has been scrapped. A crown is always waiting.
test "a pass takes its whole time, unless the mill is stopped or the pass no longer counts" (
  is_rough: Bool,
  other_disc: OtherDisc,
  snapping: NearPocket,
  interruptions: Interruptions,
) {
  with_server(() => {
    given(["DISC w wax", "LOAD 1 ball 90000", "LOAD 2 ball 180000", "LOAD 3 ball 900000"])
    given(["LOAD 4 flat 900", "LOAD 5 tiny 50", "LOAD 6 fine 900", "LOAD 7 crown 900"])
    given(["DISC z wax"])
    pass = if is_rough { "rough" } else { "finish" }
    pockets: List<Int> = if is_rough { [1, 2] } else { [2] }
    first_disc = if other_disc is :unused { "w" } else { "z" }
    rest = if other_disc is :before_and_after { " finish:z:fine:50" } else { "" }
    given(["BREAK {snapping} 0", "JOB earlier finish:{first_disc}:tiny:50"])
    given(["JOB bar rough:{first_disc}:flat:50 {pass}:w:ball:180000{rest}"])
    given(["JOB crown finish:w:crown:50", "JOB later finish:w:fine:50", "START"])
    wait(5s)
    booked = 2 + pockets.size
    expect cuts_logged() == booked

    // They're sent together, so a name or a pocket may be in use again before the mill looks.
    _ = send("ann", (interruptions.map(each => each.request()) + ["JOBS"]).join("\n"))
    is_ended = interruptions.any(each => match each {
      :drop(job) => job is :bar
      :remove(pocket) => pockets.has(pocket) or (pocket == 4 and snapping == 4)
      :renew(is_mounted) => is_mounted or other_disc is :before_and_after
      :stop_and_start => true
      :submit(_) | :rush(_) | :unrush(_) | :load(_) | :weaken(_) | :eject | :start => false
    })

    if not is_ended {
      wait(55s)
      expect cuts_logged() == booked

      // However the pass might have been lost, the mill has only waited for one that counts.
      expect send("ann", "JOBS")
        .lines()
        .any(it => it.starts_with("job bar ") and it.contains(" 2/"))
    }

    wait(5s)
    expect cuts_logged() > booked
  })
}
