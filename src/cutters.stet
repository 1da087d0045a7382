// Loading, checking and scrapping cutters, and what that does to the jobs and the log.
// magazine.stet has the pockets and the spindle themselves.
part of state

const tool_change_seconds = 15
const check_seconds = 20

pub fn State.load_cutter(edit self, pocket: Pocket, kind: Name, life: Wear) -> CutterId {
  // Any empty pocket takes a cutter, until the mill has had its million.
  claim if old @magazine.loaded >= 1_000_000 {
    fails :full and identical(self, old self)
  } else {
    succeeds == not (old @magazine.cutters).has(pocket)
  }

  claim if (old self).is_valid() { is_safe_change(old self, self) }

  if @magazine.loaded >= max_cutters { fail Rejection.full }
  @vacancies.swap_remove(pocket)
  id = @magazine.load(pocket, kind, life)
  proof leaving_the_jobs_alone(old self, self)
  id
}

pub fn State.weaken_cutter(edit self, pocket: Pocket, after: Life) {
  claim if (old self).is_valid() { is_safe_change(old self, self) }

  @magazine.weaken(pocket, after)
  proof leaving_the_jobs_alone(old self, self)
}

// If the mill has scrapped the cutter already, this just takes the pocket off the report.
pub fn State.remove_cutter(edit self, pocket: Pocket, under_way: BookedPass?) {
  claim if (old self).is_valid() and under_way is some(pass) {
    leaves_pass_whole(old self, self, pass)
  }

  claim keeps_every_job(old self, self)
  claim if (old self).is_valid() { is_safe_change(old self, self) }

  if @vacancies.swap_remove(pocket) is not none { return }
  cutter = (@magazine.cutters.get(pocket) else fail Rejection.empty).id
  if under_way is some(pass)
      and @jobs.get(pass.job) is some(job)
      and job.is_unchecked_cut_by(pass.at, cutter) {
    @edit_job(pass.job, spoiled => spoiled.go_back_to(pass.at))
  }

  @check_and_scrap(pocket)
}

// The cutter is checked on its way out, or nobody would ever know whether its last cuts were good.
fn State.check_and_scrap(edit self, pocket: Pocket) {
  proved require @magazine.cutters.has(pocket)
  spec was = (old @magazine.cutters)[pocket]
  claim identical(@jobs, old @jobs)
    or settles_every_job(old self, self, was.id, not was.has_snapped())
  claim only_checks(old self, self)
  claim keeps_every_job(old self, self)
  claim if (old self).is_valid() { is_safe_change(old self, self) }

  if @magazine.cutters[pocket].unchecked_wear() > 0 { @check_cutter(pocket) }
  if @magazine.cutters.has(pocket) {
    spec checked = self
    prove if (old self).is_valid() { not @magazine.owes_check(@magazine.cutters[pocket].id) }
    @scrap_cutter(pocket, :removed)
    proof leaving_the_jobs_alone(checked, self)
    prove only_checks(checked, self)
    prove if (old self).is_valid() { scraps_for_cause(checked, self) }
    prove if (old self).is_valid() { is_safe_change(checked, self) }
    proof one_check_after_another(old self, checked, self)
  }
}

// Finds out whether a cutter is whole, which settles all that it has cut since its last check.
fn State.check_cutter(edit self, pocket: Pocket) {
  proved require @magazine.cutters.has(pocket)

  // **Doubt.** Its cuts are trusted if it hasn't snapped, and otherwise undone, in every job.
  spec was = (old @magazine.cutters)[pocket]
  claim settles_every_job(old self, self, was.id, not was.has_snapped())

  // A cutter that has snapped is scrapped as broken. One that stays has no unchecked wear.
  claim (@scrap.row(was.id)?.reason == :broken) == was.has_snapped()
    or (old @scrap).row(was.id) is not none
  claim if @magazine.cutters.get(pocket) is some(now) {
    now.id == was.id and now.checked_life == now.life and not now.has_snapped()
  }

  claim leaves_the_others(old @magazine, @magazine, pocket)
  claim only_checks(old self, self)

  claim keeps_every_job(old self, self)
  claim if (old self).is_valid() { is_safe_change(old self, self) }

  @change_tool(pocket)
  cutter = @magazine.cutters[pocket]
  is_whole = @magazine.probe()
  @journal.record(
    "check cutter {cutter.id} {if is_whole { "good" } else { "broken" }}",
    check_seconds,
  )

  @settle_cuts(cutter.id, is_whole)
  if not is_whole {
    @scrap_cutter(pocket, :broken)
  } else if cutter.life == 0 {
    @scrap_cutter(pocket, :worn_out)
  }

  proof checking_a_cutter(old self, self, pocket)
  prove scraps_for_cause(old self, self)
  prove if (old self).is_valid() { @has_each_cutter_once() and keeps_scrap(old self, self) }
}

fn State.settle_cuts(edit self, cutter: CutterId, is_whole: Bool) {
  claim settles_every_job(old self, self, cutter, is_whole)

  ids = @jobs.all_with_key(it => it.unchecked, cutter).keys()
  prove every id: JobId {
    ids.has(id) == (@jobs.row(id) is some(job) and job.awaits(cutter))
  }

  for at, id in ids {
    invariant every other: JobId {
      if ids[..at].has(other) {
        is_row_settled((old @jobs).row(other), @jobs.row(other), cutter, is_whole)
      } else {
        identical(@jobs.row(other), (old @jobs).row(other))
      }
    }

    @edit_job(id, job => if is_whole { job.trust(cutter) } else { job.doubt(cutter) })
  }
}

fn State.scrap_cutter(edit self, pocket: Pocket, reason: ScrapReason) {
  proved require @magazine.cutters.has(pocket)
  claim if (old self).has_each_cutter_once() { @has_each_cutter_once() }
  claim keeps_scrap(old self, self)

  cutter = @magazine.unload(pocket)
  @scrap.insert(cutter.id, Scrapped { cutter, pocket, reason })
  if reason is not :removed { @vacancies[pocket] = cutter.id }
  @journal.record("scrap cutter {cutter.id} {reason.name}")
}

fn State.change_tool(edit self, pocket: Pocket) {
  proved require @magazine.cutters.has(pocket)

  if @magazine.spindle == pocket { return }
  @magazine.pick_up(pocket)
  @journal.record("change to cutter {@magazine.cutters[pocket].id}", tool_change_seconds)
}
