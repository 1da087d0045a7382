// Handles one connection. A write gets its reply only once it's on disk, and a read sees only
// what's on disk.
import cores
import error
import net
import semaphore
import tasks
import server/listener
import server/rules
import ./commands
import ./protocol { Command }
import ./queries
import ./rejection { Rejection }
import ./runner { Speed }
import ./state { Activity, database }
import ./units { Percent, Wear }

const max_line_size = 8_192
const max_waits = 256

// If every operation names a different missing cutter, the report has 33,000 lines.
const max_report_memory = 32 << 20

// A plan works on its own copy of every job.
const max_plan_memory = 32 << 20

pub data Settings { flawed: Percent, check_every: Wear, speed: Speed }

pub const options: listener.Options = listener.Options {
  idle_timeout: 10m,
  request_read_timeout: 30s,
  shutdown_timeout: 4s,
  files_per_connection: 0,
  memory_per_connection: 512 << 10,  // This is enough for any listing but a report or a plan.
  // Otherwise a burst of WAITs holds later clients in a line, which fills every connection.
  queues_new_callers: false,
}

// A WAIT holds one of these permits while it waits, since it keeps its connection even if its
// client has hung up.
pub shared port WaitPlaces = semaphore.Semaphore

// With little memory the listener has few connections, and some have to be left for a STOP.
pub fn new_wait_places() -> semaphore.Semaphore {
  semaphore.Semaphore.new(min(max_waits, options.effective_max_connections() * 7 / 8))
}

pub fn handle_connection(edit connection: listener.Connection, settings: Settings) {
  loop {
    connection.mark_idle()  // A shutdown doesn't wait for a connection that is between requests.
    line = connection.read_line(max_line_size)
    reply = respond(edit connection, line, settings) catch e {
      match e {
        listener.EndReason(reason) => fail reason
        // The client may be speaking another protocol, so its later lines mustn't run as commands.
        Rejection(:unknown) => return connection.send("{refusal(:unknown)}\n")
        Rejection(reason) => refusal(reason)
        error.Error(failure) => {
          Log.line("can't save a change: {failure}")
          if failure.had_no_effect() {
            "ERR unsaved the change couldn't be saved"
          } else {
            "ERR unsure the change may or may not have been saved"
          }
        }
      }
    }

    connection.send("{reply}\n")
  }
}

fn respond(edit connection: listener.Connection, line: [u8], settings: Settings) -> Text {
  match protocol.parse(line) {
    :query(query) => {
      if query is :report { connection.reserve_memory(max_report_memory) }
      queries.run(database.state(), query)
    }
    :plan => plan(edit connection, settings)
    :wait(timeout) => "OK {wait_for_mill(edit connection, timeout).name}"
    :command(command) => obey(command, settings)
  }
}

type Attempt = obeyed(reply: Text) | needs_pass_under_way

// Most commands are simply saved, several at once. But the state doesn't say whether a pass's real
// time is up, so a command that could spoil one has to ask the runner, and hold back the next step
// until it's saved. A mill with no work has no pass, so there it needn't ask. That's tested inside
// the change, since another client could give the mill work just before it.
fn obey(command: Command, settings: Settings) -> Text {
  attempt = database.change(rules.no_caller(), (state, _) => {
    if commands.can_spoil_a_pass(command) and state.has_work() {
      return Attempt.needs_pass_under_way
    }

    Attempt.obeyed(commands.run(edit state, command, settings.flawed, under_way: none))
  })

  match attempt {
    :obeyed(reply) => reply
    :needs_pass_under_way => obey_during_step(command, settings)
  }
}

fn obey_during_step(command: Command, settings: Settings) -> Text {
  runner.with_latest_step(step => database.change(rules.no_caller(), (state, _) => {
    under_way = step?.pass_under_way(state, settings.speed)
    commands.run(edit state, command, settings.flawed, under_way)
  })) catch tasks.CancelReason(_) {
    fail listener.EndReason.aborted
  }
}

// A full queue can take a second to plan, and meanwhile the mill and the other clients carry on.
fn plan(edit connection: listener.Connection, settings: Settings) -> Text {
  connection.reserve_memory(max_plan_memory)
  (state, step_left) = runner.snapshot(settings.speed) catch tasks.CancelReason(_) {
    fail listener.EndReason.aborted
  }

  cores.compute(() => queries.plan(state, settings.check_every, step_left))
    else fail listener.EndReason.aborted
}

// Only a WAIT that has to wait needs a place. A client that has closed its sending side may still
// be reading, so that doesn't end the wait.
fn wait_for_mill(edit connection: listener.Connection, timeout: Duration) -> Activity {
  deadline = Clock.monotonic() + timeout
  if answer_to_wait(deadline) is some(activity) { return activity }

  semaphore.with_permit(WaitPlaces, 0s, () => {
    connection.flush()
    loop {
      if answer_to_wait(deadline) is some(activity) { return activity }

      // A shutdown doesn't end this wait, so it's kept short.
      news = database.watch(state => not state.has_work())
      _ = connection.wait_for(news.key, min(deadline - Clock.monotonic(), 1s), () => news.is_due())
    }
  }) catch tasks.CancelReason(reason) {
    if reason is :timed_out { fail Rejection.full }
    fail listener.EndReason.aborted
  }
}

// This is none until the mill has nothing to do, the time is up or the server is shutting down.
fn answer_to_wait(deadline: MonotonicTime) -> Activity? {
  activity = database.state().activity()
  is_over = activity is not :working or Clock.monotonic() >= deadline or listener.is_draining()
  if is_over { activity } else { none }
}

fn refusal(reason: Rejection) -> Text { "ERR {reason.name} {reason.explanation}" }

pub fn send_goodbye(socket: net.Conn, reason: listener.EndReason) {
  match reason {
    :full => _ = Net.write(socket, "ERR busy the server has too many connections\n")
    :too_long => _ = Net.write(socket, "ERR too_long a line may have {max_line_size} bytes\n")
    :draining | :idle | :stopped(_) | :closed | :aborted => {}
  }
}
