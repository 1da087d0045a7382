// The changes to the discs in the rack.
part of state

// Adding the same disc again does nothing, so a client may retry.
pub fn State.add_disc(edit self, disc: Name, material: Material) {
  claim if (old self).is_valid() { is_safe_change(old self, self) }

  if @discs.get(disc) is some(existing) {
    if existing != material { fail Rejection.taken }
    return
  }

  if @discs.size() >= max_discs { fail Rejection.full }
  @discs.insert(disc, material)
}

pub fn State.eject_disc(edit self, disc: Name) {
  claim if (old self).is_valid() {
    every pass: BookedPass { leaves_pass_whole(old self, self, pass) }
  }

  claim if (old self).is_valid() { is_safe_change(old self, self) }

  if not @discs.has(disc) { fail Rejection.no_disc }
  for row in @jobs.all() {
    job = row.value()
    if job.status() is not :done and job.operations.any(operation => operation.disc == disc) {
      fail Rejection.in_use
    }
  }

  if @mounted == disc { @mounted = none }
  @discs.remove(disc)
}

// A fresh blank has taken the disc's place in the rack.
pub fn State.renew_disc(edit self, disc: Name, under_way: BookedPass?) {
  claim if (old @discs).row(disc) is none {
    fails :no_disc and identical(self, old self)
  } else {
    succeeds
      and @mounted == (if old @mounted == disc { none } else { old @mounted })
      and every id: JobId { is_renewed(old self, self, id, disc, under_way) }
  }

  // It takes no time, and leaves the rack, the cutters and whether the mill is running.
  claim @journal.seconds == old @journal.seconds
  claim identical(self, State { ..old self, mounted: @mounted, journal: @journal, jobs: @jobs })

  claim if (old self).is_valid() and under_way is some(pass) {
    leaves_pass_whole(old self, self, pass)
  }

  claim keeps_every_job(old self, self)
  claim if (old self).is_valid() { is_safe_change(old self, self) }

  if not @discs.has(disc) { fail Rejection.no_disc }
  if @mounted == disc { @mounted = none }
  @journal.record("renew {disc}")
  ids = @jobs.all().keys()
  for at, id in ids {
    invariant every other: JobId {
      if ids[..at].has(other) {
        is_renewed(old self, self, other, disc, under_way)
      } else {
        identical(@jobs.row(other), (old @jobs).row(other))
      }
    }

    job = @job(id)
    if job.status() is :done or not job.has_cut_in(disc) { continue }
    @edit_job(id, begun => {
      if under_way is some(pass) and pass.job == id and begun.disc_of_cut(pass.at) == disc {
        begun.go_back_to(pass.at)
      }

      begun.lose_blank(disc)
    })
  }
}
