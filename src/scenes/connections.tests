// What a connection accepts, and clients that act at once.
import tasks
import server/scenarios { checkpoint, send_sigterm, set_disk_fault, wait, write_bytes }
import ../main { given, queue_crown, send, with_server }

with scenarios

test "a line that isn't a command closes the connection, and the lines after it aren't run" {
  with_server(() => {
    reply = write_bytes("stranger", "HELLO\nDISC z1 wax\n", 1s)
    expect reply.bytes() == "ERR unknown there's no such command\n"
    expect reply.is_closed()
    expect send("ann", "DISCS") == "OK 0"
  })
}

test "a command with the wrong number of arguments leaves the connection open" {
  others = "DISC DISCS EJECT RENEW DROP RUSH UNRUSH JOBS LOAD REMOVE BREAK CUTTERS SCRAP START "
    + "STOP WAIT PLAN REPORT LOG"
  with_server(() => {
    for request in ["JOB a"] + others.words().map(word => "{word} 1 1 1 1") {
      reply = write_bytes("ann", "{request}\n", 1s)
      expect reply.bytes().starts_with("ERR arguments ") and not reply.is_closed()
    }

    lowercase = write_bytes("ann", "start\n", 1s)
    expect lowercase.bytes().starts_with("ERR unknown ") and lowercase.is_closed()
  })
}

test "a line that's too long is refused" {
  with_server(() => {
    expect send("ann", "DISC {"z".repeat(9_000)} wax").starts_with("ERR too_long ")
  })
}

test "a shutdown doesn't wait for an idle client" {
  with_server(() => {
    expect send("ann", "DISCS") == "OK 0"
    since = checkpoint()
    send_sigterm()
    expect since.exit_codes() == [0]
    expect checkpoint().at - since.at < 1000
  })
}

// ## Clients that act at once

test "when clients take one pocket or one job name at once, only one gets it" {
  with_server(() => {
    expect send("ann", "DISC z1 zirconia") == "OK"
    simulate(only: [], () => {
      loads = tasks.map_index(3, i => send("client-{i}", "LOAD 1 ball 500"))
      expect loads.count(reply => reply == "OK 1") == 1
      expect loads.count(reply => reply.starts_with("ERR occupied ")) == 2

      jobs = tasks.map_index(3, i => send("client-{i}", "JOB crown finish:z1:ball:{i + 1}"))
      expect jobs.count(reply => reply == "OK 1") == 1
      expect jobs.count(reply => reply.starts_with("ERR taken ")) == 2

      twins = tasks.map_index(3, i => send("client-{i}", "JOB inlay finish:z1:ball:5"))
      expect twins.sorted() == ["OK 2", "OK 2 repeat queued", "OK 2 repeat queued"]
    })
  })
}

test "a technician and a designer can both act while the mill is cutting" {
  with_server(() => {
    queue_crown()
    given(["LOAD 2 ball 200000", "BREAK 1 0"])

    requests = ["START", "REMOVE 1", "JOB inlay finish:w:ball:3000"]
    replies = simulate(only: [], () => tasks.map_index(3, i => send("client-{i}", requests[i])))
    expect replies == ["OK", "OK", "OK 2"]

    wait(30s)
    expect send("ann", "JOBS").count(" done ") == 2
    expect send("ann", "CUTTERS")
      == "OK 1\ncutter 2 ball life 167000/200000 in spindle from pocket 2"
  })
}

test "REMOVEs that come together are saved together, if the mill has no work" {
  with_server(() => {
    for pocket in 1..=20 { given(["LOAD {pocket} ball 100"]) }
    given([each("START", "STOP")])
    set_disk_fault(:slow(100ms))
    since = checkpoint()
    replies = tasks.map_index(20, i => send("technician-{i}", "REMOVE {i + 1}"))
    expect replies.all(reply => reply == "OK")
    expect checkpoint().at - since.at < 1000
  })
}
