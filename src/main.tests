// The helpers for the tests in scenes/, which run the real main on a simulated network, disk and
// clock. They're here because only this file can see `main`.
import server/scenarios { close, power_loss, start, wait, write_bytes }

pub fn with_server(flags: [Str] = ["--flawed", "0"], scenario: fn()) {
  scenarios.run(main, settings: ["--listen", "127.0.0.1:8090"] + flags, scenario)
}

// Sends a request on the named connection, which stays open. Returns the reply, which is empty if
// there wasn't one.
pub fn send(connection: Str, request: Str) -> Text {
  write_bytes(connection, "{request}\n", 10s).bytes().utf8_lossy().trim_end()
}

// Sends requests that all have to succeed.
pub fn given(requests: [Str]) {
  for request in requests { expect send("ann", request).starts_with("OK") }
}

// The named connection has to be open. Its next request opens it again.
pub fn restart_after_power_loss(connection: Str = "ann") {
  power_loss()
  start([])
  close(connection)
}

// ## Work for the mill

// Queues a job whose one pass takes ten minutes, which is ten seconds at the default speed.
pub fn queue_crown() {
  given(["DISC w wax", "LOAD 1 ball 100000", "JOB crown finish:w:ball:30000"])
}

// The lives of cutters that can make the long pass just once, and twice.
pub const life_for_one_pass = 1_000_000
pub const life_for_two_passes = 2_000_000

// Takes the mill one second into the bar's only pass, which is five hours of cobalt-chrome.
pub fn begin_long_pass(cutter_life: Int) {
  given(["DISC c cocr", "LOAD 1 ball {cutter_life}", "JOB bar finish:c:ball:120000", "START"])
  wait(1s)
}

// ## Reading the log

// It has a connection of its own, since a fault may have broken the others.
fn log_lines() -> List<Text> {
  log = send("log reader", "LOG")
  close("log reader")
  log.lines()[1..].map(line => "{line}")
}

pub fn cuts_logged() -> Int { log_lines().count(line => line.contains(" wear ")) }

pub fn recuts_logged() -> List<Text> { log_lines().filter(line => line.contains(" recut ")) }

// The passes and the mounts, with the renewals and recuts among them.
pub fn work_logged() -> Text {
  words = log_lines().map(line => "{line.words().list()[2]}")
  words.filter(word => word is "mount" | "rough" | "finish" | "renew" | "recut").join(" ")
}
