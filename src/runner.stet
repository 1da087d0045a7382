// Drives the mill in the background. Each step is saved as it begins, and its time then passes.
import tasks
import server/rules
import ./state { database, State }
import ./units { Wear }

const retry_delay = 5s

pub type Speed = Int where 1 <= it <= 1_000_000  // The mill's seconds in each real one.

pub fn run(speed: Speed, check_every: Wear) {
  while not tasks.is_canceled() {
    // If a step panics, clients can still stop the mill and drop the job.
    tasks.isolated(() => take_step(speed, check_every)) catch e {
      if tasks.is_canceled() { return }
      Log.line("the mill is held up: {e}")
      _ = tasks.sleep(retry_delay)
    }
  }
}

fn take_step(speed: Speed, check_every: Wear) {
  if not wait_until(forever, state => state.has_work()) { return }
  (seconds, stops, booked) = database.change(rules.no_caller(), (state, _) => {
    began = state.journal.seconds
    pass = state.step(check_every)
    (state.journal.seconds - began, state.stops, pass)
  })

  // A stop ends the wait, so that a pass whose length was mistyped can't tie the mill up for days.
  // So does the loss of the pass's job or cutter, which leaves nothing to wait for.
  _ = wait_until(Duration.from_seconds(seconds) / speed, state => {
    state.stops != stops or (booked is some(pass) and state.has_lost(pass))
  })
}

// Returns false if the time runs out first, or if the task is canceled.
fn wait_until(timeout: Duration, test: pure fn(State) -> Bool uses nothing) -> Bool {
  began = Clock.monotonic()
  while not test(database.state()) {
    news = database.watch(state => test(state))
    left = timeout - (Clock.monotonic() - began)
    if left <= 0s or not news.key.wait_until(left, () => news.is_due()) { return false }
  }

  true
}
