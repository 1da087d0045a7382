// The rules of NOTES.md, for the prover. `State.rules` has every change prove `is_safe_change`.
part of state

// What's true of a new mill, and stays true.
pub spec fn State.is_valid(self) -> Bool { @has_each_cutter_once() and @will_check_every_cut() }

pub proof fn a_new_mill_is_valid() { claim State.new().is_valid() }

// What every change to a valid mill has to do.
pub spec fn is_safe_change(before: State, after: State) -> Bool {
  after.is_valid()
    and renews_no_cutter(before.magazine, after.magazine)
    and keeps_scrap(before, after)
    and keeps_jobs_honest(before, after)
    and scraps_for_cause(before, after)
    and keeps_done_jobs(before, after)
    and skips_only_for_shortage(before, after)
}

// ## Rule 1: life

// `has_cut_the_next` has the rule itself. This says that the life which it counts on is real.
spec fn renews_no_cutter(before: Magazine, after: Magazine) -> Bool {
  every _, was in before.cutters {
    every _, now in after.cutters { now.id != was.id or now.life <= was.life }
  }
}

// ## Rule 3: one place for each cutter

// The magazine's own claims say that a cutter in the mill is in just one pocket or the spindle.
spec fn State.has_each_cutter_once(self) -> Bool {
  @magazine.loaded <= max_cutters
    and @magazine.cutters.size + @scrap.size() == @magazine.loaded
    and every id: CutterId {
      if 1 <= Int(id) <= @magazine.loaded {
        @magazine.holds(id) == (@scrap.row(id) is none)
      } else {
        @scrap.row(id) is none
      }
    }
}

// No cutter is forgotten, and none comes back from the scrap list.
spec fn keeps_scrap(before: State, after: State) -> Bool {
  before.magazine.loaded <= after.magazine.loaded and every id: CutterId {
    before.scrap.row(id) is none or identical(after.scrap.row(id), before.scrap.row(id))
  }
}

// ## Rules 2 and 4: doubt

// Each cutter that a cut waits on is still in the mill, and is known to be owed a check.
spec fn State.will_check_every_cut(self) -> Bool {
  @magazine.counts_wear_since_checks() and every id: JobId {
    if @jobs.row(id) is some(job) { will_be_checked(job, @magazine) }
  }
}

spec fn State.has_no_unchecked_cuts(self) -> Bool {
  every id: JobId {
    if @jobs.row(id) is some(job) {
      every cut in job.cuts { cut.unchecked.size == 0 }
    }
  }
}

spec fn will_be_checked(job: Job, magazine: Magazine) -> Bool {
  every at in 0..job.cuts.size {
    every cutter: CutterId {
      if job.waits_on(at, cutter) { magazine.owes_check(cutter) }
    }
  }
}

// A job begins uncut, and is cut one whole operation at a time, in order.
spec fn keeps_jobs_honest(before: State, after: State) -> Bool {
  every id: JobId {
    if after.jobs.row(id) is some(now) {
      if before.jobs.row(id) is some(was) {
        is_honest(was, now, before.magazine, after.magazine)
      } else {
        now.cuts.size == 0
      }
    }
  }
}

spec fn is_honest(was: Job, now: Job, before: Magazine, after: Magazine) -> Bool {
  now.operations == was.operations
    and keeps_doubt(was, now, before, after)
    and (now.cuts.size <= was.cuts.size or has_cut_the_next(was, now, before, after))
}

// A cut that stands only stops waiting on a cutter if that's whole, and has no unchecked wear left.
spec fn keeps_doubt(was: Job, now: Job, before: Magazine, after: Magazine) -> Bool {
  every at in 0..now.cuts.size {
    every cutter: CutterId {
      if was.waits_on(at, cutter) {
        if before.has_snapped(cutter) {
          now.waits_on(at, cutter) and after.has_snapped(cutter)
        } else {
          now.waits_on(at, cutter) or not after.owes_check(cutter)
        }
      }
    }
  }
}

// The cutters lost all of the next operation's wear, and its record names just those that lost any.
// A finishing pass was all on one cutter, which had the life for it.
spec fn has_cut_the_next(was: Job, now: Job, before: Magazine, after: Magazine) -> Bool {
  opaque
  at = was.cuts.size
  operation = was.operations.get(at) else return false
  now.cuts.size == at + 1
    and before.total_life() - after.total_life() == operation.wear()
    and every pocket, cutter in before.cutters {
      after.cutters.get(pocket) is some(worn)
        and worn.id == cutter.id
        and now.waits_on(at, cutter.id) == (worn.life != cutter.life)
        and if worn.life != cutter.life {
          cutter.kind == operation.kind
            and (operation.pass is :rough or cutter.life - worn.life == operation.wear())
        }
    }
}

// **The harm.** Say that a cutter works on a job's cut, and has snapped by the end of it. However
// the night goes on, the job isn't done for as long as that cut stands.
pub proof fn a_spoiled_job_is_never_done(
  start: State,
  night: [State],
  id: JobId,
  at: Int,
  pocket: Pocket,
) {
  require night.size > 0, is_safe_change(start, night[0])
  require every step in 1..night.size { is_safe_change(night[step - 1], night[step]) }
  require start.jobs.row(id)?.cuts.size == at
  require every state in night { state.jobs.row(id) is some(job) and job.cuts.size > at }
  require start.magazine.cutters.get(pocket) is some(was)
    and night[0].magazine.cutters.get(pocket) is some(now)
    and now.life < was.life
    and now.has_snapped()
  claim every state in night { state.jobs.row(id) is some(job) and not job.is_done() }

  cutter = start.magazine.cutters[pocket].id
  prove every step in 0..night.size { is_spoiled(night[step], id, at, cutter) } by {
    stays_spoiled(night, id, at, cutter, step)
  }
}

// What a check of this cutter has to make of a job.
spec fn is_settled(was: Job, now: Job, cutter: CutterId, is_whole: Bool) -> Bool {
  now.name == was.name
    and now.operations == was.operations
    and now.short_of == was.short_of
    and now.cuts.size <= was.cuts.size
    and (now.cuts.size == was.cuts.size
      or (not is_whole and was.must_go_back_to(now.cuts.size, cutter)))
    and every at in 0..now.cuts.size {
      (is_whole or not was.waits_on(at, cutter)) and every other: CutterId {
        now.waits_on(at, other) == (other != cutter and was.waits_on(at, other))
      }
    }
}

// A check reaches every job that waits on the cutter, and no other.
spec fn settles_every_job(before: State, after: State, cutter: CutterId, is_whole: Bool) -> Bool {
  every id: JobId {
    is_row_settled(before.jobs.row(id), after.jobs.row(id), cutter, is_whole)
  }
}

spec fn is_row_settled(was: Job?, now: Job?, cutter: CutterId, is_whole: Bool) -> Bool {
  if was is some(job) and job.awaits(cutter) {
    now is some(settled) and is_settled(job, settled, cutter, is_whole)
  } else {
    identical(now, was)
  }
}

// A cutter is scrapped as broken exactly if it had snapped.
spec fn scraps_for_cause(before: State, after: State) -> Bool {
  every id: CutterId {
    if before.scrap.row(id) is none and after.scrap.row(id) is some(scrapped) {
      (scrapped.reason is :broken) == before.magazine.has_snapped(id)
    }
  }
}

spec fn keeps_done_jobs(before: State, after: State) -> Bool {
  every id: JobId {
    if before.jobs.row(id) is some(was) and after.jobs.row(id) is some(now) and was.is_done() {
      identical(now, was)
    }
  }
}

// Either the pass under way is taken back, or its blank is still mounted, and each cutter that it
// used is still in the mill and has yet to vouch for it.
pub spec fn leaves_pass_whole(before: State, after: State, pass: BookedPass) -> Bool {
  was = before.jobs.row(pass.job) else return true
  now = after.jobs.row(pass.job) else return true
  now.cuts.size <= pass.at or every cutter: CutterId {
    if was.waits_on(pass.at, cutter) {
      now.waits_on(pass.at, cutter)
        and after.magazine.holds(cutter)
        and (after.mounted == before.mounted or before.mounted != was.operations[pass.at].disc)
    }
  }
}

// ## Rule 5: skipping

spec fn skips_only_for_shortage(before: State, after: State) -> Bool {
  every id: JobId {
    if after.jobs.row(id)?.short_of is some(kind) {
      before.jobs.row(id) is some(was)
        and (was.short_of == kind or not before.magazine.has_enough(kind, was.remaining()))
    }
  }
}

// ## Rule 6: no job is lost or queued twice

pub spec fn keeps_every_job(before: State, after: State) -> Bool {
  every id: JobId {
    if before.jobs.row(id) is some(was) {
      after.jobs.row(id) is some(now) and now.name == was.name and now.operations == was.operations
    }
  }
}

// ## Rule 8: the pass that the mill waits for

// It's the cut that a job has just got, which waits on just those of the mill's cutters that were
// worn. If there's no pass, no cutter was.
spec fn names_the_pass(before: State, after: State, booked: BookedPass?) -> Bool {
  if booked is some(pass) {
    before.jobs.row(pass.job)?.cuts.size == pass.at
      and after.jobs.row(pass.job) is some(now)
      and now.cuts.size == pass.at + 1
      and every pocket, cutter in before.magazine.cutters {
        now.waits_on(pass.at, cutter.id)
          == (after.magazine.cutters.get(pocket)?.life != cutter.life)
      }
  } else {
    every pocket, cutter in after.magazine.cutters {
      before.magazine.cutters.get(pocket)?.life == cutter.life
    }
  }
}

// ## Rule 10: rushed jobs go first

// Whether this job may be cut or skipped. No rushed job waits for a check, and any that's queued
// was rushed no earlier than this one.
spec fn is_in_turn(state: State, id: JobId) -> Bool {
  not state.has_rushed_job_to_check() and is_first_of_the_rushed(state, id)
}

spec fn State.has_rushed_job_to_check(self) -> Bool {
  any id: JobId {
    @jobs.row(id) is some(job) and job.rush is not none and job.status() is :unchecked
  }
}

spec fn is_first_of_the_rushed(state: State, id: JobId) -> Bool {
  every other: JobId {
    if state.is_queued(other) and state.jobs.row(other)?.rush is some(place) {
      state.jobs.row(id)?.rush is some(own) and own <= place
    }
  }
}

// ## Rule 13: a fresh blank

// A renewal reaches every job that isn't done and has a cut on that disc, and no other. The job
// loses a pass that's under way on the disc, and otherwise no cut unless it has more to cut there.
spec fn is_renewed(
  before: State,
  after: State,
  id: JobId,
  disc: Name,
  under_way: BookedPass?,
) -> Bool {
  if before.jobs.row(id) is some(was) and not was.is_done() and was.has_cut_in(disc) {
    after.jobs.row(id) is some(now)
      and jobs.has_lost_blank(was, now, disc)
      and if under_way is some(pass)
          and pass.job == id
          and pass.at < was.cuts.size
          and was.operations[pass.at].disc == disc {
            now.cuts.size <= pass.at
          } else {
            now.cuts.size == was.cuts.size or was.has_more_to_cut_in(disc)
          }
  } else {
    identical(after.jobs.row(id), before.jobs.row(id))
  }
}
