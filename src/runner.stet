// Drives the mill in the background. Each step is saved as it begins, and its time then passes.
import semaphore
import tasks
import server/rules
import ./state { BookedPass, database, State }
import ./units { JobId, Wear }

const retry_delay = 5s

pub type Speed = Int where 1 <= it <= 1_000_000  // The mill's seconds in each real one.

// A step that has been saved. Its real time isn't, so a restart cuts that short.
pub type Step { began: MonotonicTime, seconds: Size, stops: Size, pass: BookedPass? }

// A stop ends the step, so that a pass whose length was mistyped can't tie the mill up for days.
// So does the loss of its pass, for whatever reason, which leaves nothing to wait for.
fn Step.is_cut_short(self, state: State) -> Bool {
  state.stops != @stops or (@pass is some(pass) and state.has_lost(pass))
}

// The mill's seconds that are left of it, rounded up.
fn Step.seconds_left(self, state: State, speed: Speed) -> Size {
  if @is_cut_short(state) { return 0 }
  passed = (Clock.monotonic() - @began) * speed
  max(@seconds - passed.seconds(), 0)
}

// Its pass, if it has one whose time isn't up.
pub fn Step.pass_under_way(self, state: State, speed: Speed) -> BookedPass? {
  if @seconds_left(state, speed) > 0 { @pass } else { none }
}

pub type StepSlot { step: Step? = none }

pub fn StepSlot.new() -> StepSlot { StepSlot {} }

fn StepSlot.get(self) -> Step? { @step }

fn StepSlot.set(edit self, step: Step) { @step = step }

pub shared port LatestStep = StepSlot { get, set }

// It's held from before a step is saved until LatestStep has it. Otherwise a plan or a command
// could see a pass in the state, and take it to be over.
pub shared port StepLock = semaphore.Semaphore

pub fn run(speed: Speed, check_every: Wear) {
  while not tasks.is_canceled() {
    // If a step panics, clients can still stop the mill and drop the job.
    tasks.isolated(() => take_step(speed, check_every)) catch e {
      if tasks.is_canceled() { return }
      Log.line("the mill is held up: {e}")
      _ = tasks.sleep(retry_delay)
    }
  }
}

fn take_step(speed: Speed, check_every: Wear) {
  if not wait_until(forever, state => state.has_work()) { return }
  step = semaphore.with_permit(StepLock, () => book_step(check_every))
  _ = wait_until(Duration.from_seconds(step.seconds) / speed, state => step.is_cut_short(state))
}

fn book_step(check_every: Wear) -> Step {
  (seconds, stops, pass) = database.change(rules.no_caller(), (state, _) => {
    began = state.journal.seconds
    booked = state.step(check_every)
    (state.journal.seconds - began, state.stops, booked)
  })

  step = Step { began: Clock.monotonic(), seconds, stops, pass }
  LatestStep.set(step)
  step
}

// The mill begins no other step until `act` returns.
pub fn with_latest_step<R: Owned, E>(act: fn(Step?) -> R fails E) -> R {
  semaphore.with_permit(StepLock, () => act(LatestStep.get()))
}

// Returns the state, and the mill's seconds that are left of the step under way.
pub fn snapshot(speed: Speed) -> (Frozen<State>, Size) {
  with_latest_step(step => {
    state = database.state()
    (state, step?.seconds_left(state, speed) else 0)
  })
}

// Returns false if the time runs out first, or if the task is canceled.
fn wait_until(timeout: Duration, test: pure fn(State) -> Bool uses nothing) -> Bool {
  began = Clock.monotonic()
  while not test(database.state()) {
    news = database.watch(state => test(state))
    left = timeout - (Clock.monotonic() - began)
    if left <= 0s or not news.key.wait_until(left, () => news.is_due()) { return false }
  }

  true
}
