// The rules that are checked each time that a change is saved.
part of state

pub State is saved_state.Stored {
  // This runs after every change, and nothing is saved if a rule is broken.
  fn rules(before: State, after: State, edit tx: saved_state.Tx) {
    has_one_place = keeps_every_cutter(before, after)
    tx.guard_rule("every cutter is in exactly one place", has_one_place)
    is_undone = undoes_doubtful_work(before, after)
    tx.guard_rule("a broken cutter's unchecked work is undone", is_undone)

    done_is_final =
      after.jobs.all_changes(before.jobs, (_, was, now) => was?.status() != :done or now is none)
    tx.guard_rule("a job that's done is never reopened", done_is_final)

    // These are proved of every change, including any that's added later.
    if not tx.skips_proof {
      proved require if before.is_valid() {
        is_safe_change(before, after) and has_one_place and is_undone and done_is_final
      }
    }
  }
}

// The magazine's IDs are distinct, and so are the scrap list's. So if all of them have been issued,
// none is in both, and their numbers add up, each cutter is in exactly one.
fn keeps_every_cutter(before: State, after: State) -> Bool {
  claim if is_safe_change(before, after) { result }

  Magazine { cutters, loaded, .. } = after.magazine
  loaded >= before.magazine.loaded
    and after.scrap.all_changes(
      before.scrap,
      (id, was, _) => was is none and 1 <= Int(id) <= loaded,
    )
    and cutters.all((_, cutter) => not after.scrap.has(cutter.id))
    and cutters.size + after.scrap.size() == loaded
}

fn undoes_doubtful_work(before: State, after: State) -> Bool {
  claim if before.is_valid() and is_safe_change(before, after) { result }

  proof broken_cutters_leave_no_cuts(before, after)
  after.scrap.all_changes(before.scrap, (cutter, _, scrapped) => {
    if scrapped?.reason != :broken { return true }
    before.jobs.all_with_key(it => it.unchecked, cutter).to_list().all(((id, job)) => {
      kept = after.jobs.get(id)?.cuts.size else 0
      job.cuts.first_items(kept).all(cut => not cut.unchecked.has(cutter))
    })
  })
}
