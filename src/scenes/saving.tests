// What survives a full disk, a crash or a power failure.
import server/scenarios { set_disk_fault, wait }
import ../helpers { three_jobs }
import ../main { given, queue_crown, restart_after_power_loss, send, with_server }

with scenarios

test "clients share the rack, which survives a power failure" {
  with_server(() => {
    expect send("ann", "DISC z1 zirconia") == "OK"
    expect send("bo", "DISC z1 zirconia") == "OK"
    expect send("bo", "DISC z1 wax").starts_with("ERR taken ")

    restart_after_power_loss()
    expect send("cy", "DISCS") == "OK 1\nz1 zirconia"
  })
}

test "a write that can't be saved is refused, and works once the disk has room" {
  with_server(() => {
    set_disk_fault(:full)
    expect send("ann", "DISC z1 wax").starts_with("ERR unsaved ")
    expect send("bo", "DISCS") == "OK 0"

    set_disk_fault(:ok)
    expect send("ann", "DISC z1 wax") == "OK"
  })
}

test "the mill goes on by itself after a full disk" {
  with_server(() => {
    queue_crown()
    expect send("ann", "START") == "OK"
    set_disk_fault(:full)
    wait(30s)
    expect send("ann", "JOBS") == "OK 1\njob crown unchecked cut 1/1"

    set_disk_fault(:ok)
    expect send("ann", "WAIT 9") == "OK idle"
  })
}

// This runs many times, each with a different fault inside `simulate`: a crash, a power loss, a
// full disk or a failed sync, at each write and sync in turn.
test "whatever fails, an accepted job is kept, and its breakage and its wear are counted once" {
  with_server(() => {
    given(["DISC w wax", "LOAD 1 ball 500", "LOAD 2 ball 900", "BREAK 1 0", "START"])

    job = "JOB crown rough:w:ball:100 finish:w:ball:50"
    reply = simulate(() => {
      accepted = send("ann", job)
      wait(4s)
      accepted
    })

    is_kept = send("bo", "JOBS").starts_with("OK 1\n")
    if reply == "OK 1" { expect is_kept }
    again = send("bo", job)
    if is_kept { expect again.starts_with("OK 1 repeat ") } else { expect again == "OK 1" }
    expect send("bo", "WAIT 9") == "OK idle"
    expect send("bo", "JOBS") == "OK 1\njob crown done cut 2/2 doubted 2"
    expect send("bo", "SCRAP") == "OK 1\ncutter 1 ball life 350/500 broken from pocket 1"
    expect send("bo", "CUTTERS") == "OK 1\ncutter 2 ball life 750/900 in spindle from pocket 2"
  })
}

test "the marks and the order of the rushes survive a power failure" {
  with_server(["--flawed", "0", "--speed", "6000"], () => {
    given(three_jobs + ["RUSH c", "RUSH b", "RUSH c"])
    for _ in 0..2 {
      expect send("bo", "PLAN").lines()[1..]
        == ["done c in 0:04:10", "done b in 0:07:20", "done a in 0:10:30", "idle in 0:10:30"]
      expect send("bo", "JOBS").lines()[1..]
        == ["job a queued cut 0/2", "job b queued cut 0/2 rush", "job c queued cut 0/2 rush"]
      restart_after_power_loss("bo")
    }

    expect send("bo", "RUSH a") == "OK"
    expect send("bo", "PLAN").lines()[3] == "done a in 0:10:30"
  })
}
