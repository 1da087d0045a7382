// These tests run the real main on a simulated network, disk and clock.
import tasks
import server/scenarios { checkpoint, power_loss, send_sigterm, set_disk_fault, start, write_bytes }

with scenarios

fn with_server(scenario: fn()) {
  scenarios.run(main, settings: ["--listen", "127.0.0.1:8090"], scenario)
}

// Sends a request on the named connection, which stays open. Returns the reply, which is empty if
// there wasn't one.
fn send(connection: Str, request: Str) -> Text {
  write_bytes(connection, "{request}\n", 10s).bytes().utf8_lossy().trim_end()
}

test "clients share the rack, which survives a power failure" {
  with_server(() => {
    expect send("ann", "DISC z1 zirconia") == "OK"
    expect send("bo", "DISC z1 zirconia") == "OK"
    expect send("bo", "DISC z1 wax").starts_with("ERR taken ")

    power_loss()
    start([])
    expect send("cy", "DISCS") == "OK 1\nz1 zirconia"
  })
}

test "a line that isn't a command closes the connection, and the lines after it aren't run" {
  with_server(() => {
    reply = write_bytes("stranger", "HELLO\nDISC z1 wax\n", 1s)
    expect reply.bytes() == "ERR unknown there's no such command\n"
    expect reply.is_closed()
    expect send("ann", "DISCS") == "OK 0"
  })
}

test "a line that's too long is refused" {
  with_server(() => {
    expect send("ann", "DISC {"z".repeat(9_000)} wax").starts_with("ERR too_long ")
  })
}

test "a write that can't be saved is refused, and works once the disk has room" {
  with_server(() => {
    set_disk_fault(:full)
    expect send("ann", "DISC z1 wax").starts_with("ERR unsaved ")
    expect send("bo", "DISCS") == "OK 0"

    set_disk_fault(:ok)
    expect send("ann", "DISC z1 wax") == "OK"
  })
}

test "a shutdown doesn't wait for an idle client" {
  with_server(() => {
    expect send("ann", "DISCS") == "OK 0"
    since = checkpoint()
    send_sigterm()
    expect since.exit_codes() == [0]
    expect checkpoint().at - since.at < 1000
  })
}

test "when clients take one pocket or one job name at once, only one gets it" {
  with_server(() => {
    expect send("ann", "DISC z1 zirconia") == "OK"
    simulate(only: [], () => {
      loads = tasks.map_index(3, i => send("client-{i}", "LOAD 1 ball 500"))
      expect loads.count(reply => reply == "OK 1") == 1
      expect loads.count(reply => reply.starts_with("ERR occupied ")) == 2

      jobs = tasks.map_index(3, i => send("client-{i}", "JOB crown finish:z1:ball:{i + 1}"))
      expect jobs.count(reply => reply == "OK 1") == 1
      expect jobs.count(reply => reply.starts_with("ERR taken ")) == 2
    })
  })
}
