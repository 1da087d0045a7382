// What would happen after a START. A copy of the mill takes the mill's own steps, so the two can't
// follow different rules.
part of state

pub type Outcome = done(job: Name, seconds: Size) | skipped(job: Name, short_of: Name)

// Its times are the mill's seconds from now.
pub data Forecast { outcomes: List<Outcome>, seconds_to_rest: Size }

// `step_left` is how many seconds are left of the step under way.
pub fn State.forecast(self, check_every: Wear, step_left: Size) -> Forecast {
  var trial = @trial_copy(), outcomes = List<Outcome>()

  // allow(lost-edit): it's a dry run.
  trial.start()

  // A mill with no work is idle, even if its last check's time hasn't all passed.
  var seconds: Size = if trial.has_work() { step_left } else { 0 }
  while trial.has_work() {
    trial.journal = Journal.new()  // A whole night's log would take a lot of memory.
    _ = trial.step(check_every)
    seconds += trial.journal.seconds
    outcomes.append(trial.remove_settled_jobs(seconds))
  }

  Forecast { outcomes, seconds_to_rest: seconds }
}

// The mill with just the jobs that aren't done, and with cutters that will never snap.
fn State.trial_copy(self) -> State {
  var trial = State { mounted: @mounted, magazine: @magazine.without_flaws(), jobs: copy @jobs }
  for id in @jobs_that_are(:done).keys() { trial.jobs.remove(id) }
  trial
}

// Nothing more happens to these jobs in a night with no breakage, and they hold up no others.
fn State.remove_settled_jobs(edit self, seconds: Size) -> List<Outcome> {
  var outcomes = List<Outcome>()
  for (id, job) in @jobs_that_are(:done).to_list() + @jobs_that_are(:skipped).to_list() {
    outcomes.push(
      if job.short_of is some(kind) { :skipped(job.name, kind) } else { :done(job.name, seconds) }
    )
    @jobs.remove(id)
  }

  outcomes
}
