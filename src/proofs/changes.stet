// Lemmas that put a change together from its parts.
part of state

// No cutter is loaded or worn, and no job is added, removed, cut further or skipped.
spec fn only_checks(before: State, after: State) -> Bool {
  opaque
  after.magazine.loaded == before.magazine.loaded
    and (every pocket, cutter in after.magazine.cutters {
      before.magazine.cutters.get(pocket) is some(was)
        and was.id == cutter.id
        and was.has_snapped() == cutter.has_snapped()
        and was.life == cutter.life
        and (was.life < was.checked_life or cutter.life >= cutter.checked_life)
    })
    and every id: JobId {
      if before.jobs.row(id) is some(was) {
        after.jobs.row(id) is some(now)
          and now.cuts.size <= was.cuts.size
          and now.short_of == was.short_of
      } else {
        after.jobs.row(id) is none
      }
    }
}

proof fn one_check_after_another(first: State, second: State, third: State) {
  require only_checks(first, second), only_checks(second, third)
  claim only_checks(first, third)
  claim if is_safe_change(first, second) and is_safe_change(second, third) {
    is_safe_change(first, third)
  }

  if is_safe_change(first, second) and is_safe_change(second, third) {
    prove every cutter: CutterId {
      second.magazine.owes_check(cutter) or not third.magazine.owes_check(cutter)
    }

    prove keeps_jobs_honest(first, third)
    prove scraps_for_cause(first, third)
  }
}

// Every cutter that's owed a check still is, and every one that has snapped still has.
spec fn keeps_debts(before: Magazine, after: Magazine) -> Bool {
  after.counts_wear_since_checks() and every cutter: CutterId {
    if before.owes_check(cutter) {
      after.owes_check(cutter) and (after.has_snapped(cutter) or not before.has_snapped(cutter))
    }
  }
}

proof fn leaving_the_jobs_alone(before: State, after: State) {
  require identical(before.jobs, after.jobs)
  claim if before.is_valid() and keeps_debts(before.magazine, after.magazine) {
    after.will_check_every_cut() and keeps_jobs_honest(before, after)
  }
}

// ## Checking a cutter

// `after` is the magazine once the cutter in this pocket has been checked, and maybe scrapped.
spec fn leaves_the_others(before: Magazine, after: Magazine, pocket: Pocket) -> Bool {
  every other, cutter in before.cutters { other == pocket or after.cutters.get(other) == cutter }
}

proof fn settling_a_job(was: Job, now: Job, before: Magazine, after: Magazine, pocket: Pocket) {
  require before.cutters.has(pocket), leaves_the_others(before, after, pocket)
  require is_row_settled(
    was,
    now,
    before.cutters[pocket].id,
    not before.cutters[pocket].has_snapped(),
  )
  require will_be_checked(was, before), not after.owes_check(before.cutters[pocket].id)
  claim will_be_checked(now, after) and is_honest(was, now, before, after)
}

proof fn checking_a_cutter(before: State, after: State, pocket: Pocket) {
  require before.magazine.cutters.has(pocket),
    leaves_the_others(before.magazine, after.magazine, pocket)
  require settles_every_job(
    before,
    after,
    before.magazine.cutters[pocket].id,
    not before.magazine.cutters[pocket].has_snapped(),
  )
  require not after.magazine.owes_check(before.magazine.cutters[pocket].id)
  claim keeps_done_jobs(before, after) and skips_only_for_shortage(before, after)
  claim if before.is_valid() and after.magazine.counts_wear_since_checks() {
    after.will_check_every_cut() and keeps_jobs_honest(before, after)
  }

  prove every id: JobId {
    if before.is_valid() and before.jobs.row(id) is some(was) and after.jobs.row(id) is some(now) {
      will_be_checked(now, after.magazine) and is_honest(was, now, before.magazine, after.magazine)
    }
  } by {
    if before.jobs.row(id) is some(earlier) and after.jobs.row(id) is some(later) {
      settling_a_job(earlier, later, before.magazine, after.magazine, pocket)
    }
  }
}

proof fn nothing_waits(state: State) {
  require state.is_valid(), state.magazine.is_all_checked()
  claim state.has_no_unchecked_cuts()

  prove every id: JobId {
    if state.jobs.row(id) is some(job) {
      every at in 0..job.cuts.size {
        if job.cuts[at].unchecked.first() is some(cutter) { not job.waits_on(at, cutter) }
      }
    }
  }
}

// ## Cutting an operation

proof fn recording_a_cut(was: Job, now: Job, before: Magazine, after: Magazine, cut: jobs.Cut) {
  require keeps_debts(before, after), will_be_checked(was, before)
  require now.cuts == was.cuts + [cut], now.operations == was.operations
  require has_cut_the_next(was, now, before, after)
  require every cutter in cut.unchecked { after.owes_check(cutter) }
  claim will_be_checked(now, after) and is_honest(was, now, before, after)
}

// ## The rules that are also checked at run time

proof fn broken_cutters_leave_no_cuts(before: State, after: State) {
  claim if before.is_valid() and is_safe_change(before, after) {
    every cutter: CutterId {
      if before.scrap.row(cutter) is none and after.scrap.row(cutter)?.reason == :broken {
        every id: JobId {
          if before.jobs.row(id) is some(was) and after.jobs.row(id) is some(now) {
            every at in 0..now.cuts.size { not was.waits_on(at, cutter) }
          }
        }
      }
    }
  }
}

// ## A whole night

spec fn is_spoiled(state: State, id: JobId, at: Int, cutter: CutterId) -> Bool {
  state.jobs.row(id) is some(job)
    and job.waits_on(at, cutter)
    and state.magazine.has_snapped(cutter)
}

proof fn stays_spoiled(night: [State], id: JobId, at: Int, cutter: CutterId, end: Int) {
  require 0 <= end < night.size, is_spoiled(night[0], id, at, cutter)
  require every step in 1..night.size { is_safe_change(night[step - 1], night[step]) }
  require every state in night { state.jobs.row(id) is some(job) and job.cuts.size > at }
  claim is_spoiled(night[end], id, at, cutter)

  if end > 0 { stays_spoiled(night, id, at, cutter, end - 1) }
}
