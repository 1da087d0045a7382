// A mill that works through its queue in real time.
import server/scenarios
import ../main { given, queue_crown, send, with_server }

with scenarios

test "the mill takes its time over a job, and cuts a later one without being started again" {
  with_server(() => {
    queue_crown()
    expect send("ann", "WAIT 5") == "OK stopped"
    expect send("ann", "START") == "OK"
    expect send("ann", "WAIT 9") == "OK working"
    expect send("ann", "WAIT 9") == "OK idle"
    expect send("ann", "JOBS") == "OK 1\njob crown done cut 1/1"

    expect send("bo", "JOB inlay finish:w:ball:3000") == "OK 2"
    expect send("bo", "WAIT 9") == "OK idle"
    expect send("bo", "JOBS").ends_with("job inlay done cut 1/1")
    expect send("bo", "WAIT 3601").starts_with("ERR bad_wait ")
  })
}

test "a night in PMMA and titanium takes the time and the wear that those materials call for" {
  with_server(() => {
    given(["DISC p pmma", "DISC t titanium", "LOAD 1 ball 90000"])
    given(["JOB a finish:p:ball:2001", "JOB b finish:t:ball:1200"])
    expect send("ann", "PLAN") == "OK 3\ndone a in 0:05:06\ndone b in 0:05:06\nidle in 0:05:06"

    given(["START", "WAIT 9"])
    expect send("ann", "LOG").lines()[5] == "5 0:02:01 mount t"
    expect send("ann", "CUTTERS") == "OK 1\ncutter 1 ball life 81999/90000 in spindle from pocket 1"
  })
}

test "every START is logged, but a STOP only if the mill was running" {
  with_server(() => {
    for request in ["STOP", "START", "START", "STOP", "STOP"] {
      expect send("ann", request) == "OK"
    }

    expect send("ann", "LOG") == "OK 3\n1 0:00:00 start\n2 0:00:00 start\n3 0:00:00 stop"
  })
}

test "a repeat says that it is one, and a remake is cut after a DROP" {
  with_server(() => {
    given(["DISC z zirconia", "LOAD 1 ball 2000000"])
    job = "JOB m finish:z:ball:500"
    expect send("ann", job) == "OK 1"
    expect send("ann", job) == "OK 1 repeat queued"

    given(["START", "WAIT 9"])
    expect send("ann", job) == "OK 1 repeat done"
    expect send("ann", "CUTTERS").contains(" life 1999000/2000000 ")

    given(["DROP m"])
    expect send("ann", job) == "OK 2"
    given(["WAIT 9"])
    expect send("ann", "CUTTERS").contains(" life 1998000/2000000 ")
  })
}
