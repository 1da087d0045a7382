// How the magazine's pockets line up with the lists of lives that budget.stet works on.
part of magazine

proof fn is_small_for(magazine: Magazine, operations: [Operation], kind: Name) {
  require jobs.is_small(operations)
  claim budget.is_small(magazine.lives_of(kind), needs_of(operations, kind))
}

proof fn first_operation(operation: Operation, later: [Operation]) {
  claim every kind: Name {
    needs_of([operation] + later, kind)
      == if kind == operation.kind {
        [need(operation)] + needs_of(later, kind)
      } else {
        needs_of(later, kind)
      }
  }
}

// `after` is `before` once these stints have been cut.
spec fn is_worn_by(before: Magazine, after: Magazine, stints: [Stint]) -> Bool {
  every pocket: Pocket {
    if before.cutters.get(pocket) is some(was) {
      after.cutters.get(pocket) is some(now)
        and now.kind == was.kind
        and now.life == was.life - wear_in(stints, pocket)
    } else {
      not after.cutters.has(pocket)
    }
  }
}

spec fn are_stints_for(stints: [Stint], shares: [Share], pockets: [Int]) -> Bool {
  stints.size == shares.size and every at in 0..shares.size {
    pockets.get(shares[at].index) == stints[at].pocket and stints[at].wear == shares[at].wear
  }
}

proof fn stints_match_shares(stints: [Stint], shares: [Share], pockets: [Int], index: Int) {
  require are_stints_for(stints, shares, pockets),
    pockets.all_distinct(it => it),
    0 <= index < pockets.size
  claim wear_in(stints, pockets[index]) == budget.wear_on(shares, index)
}

proof fn worn_lives(
  before: Magazine,
  after: Magazine,
  stints: [Stint],
  shares: [Share],
  used: Name,
  kind: Name,
) {
  require is_worn_by(before, after, stints), are_stints_for(stints, shares, before.pockets_of(used))
  claim after.lives_of(kind)
    == if kind == used {
      budget.lives_after(before.lives_of(kind), shares)
    } else {
      before.lives_of(kind)
    }

  pockets = before.pockets_of(kind)
  prove after.pockets_of(kind) == pockets by {
    // Wear doesn't change a cutter's kind.
    filter_same(
      range_list(1, 25),
      it => after.cutter_in(it)?.kind == kind,
      it => before.cutter_in(it)?.kind == kind,
    )
  }

  if kind == used {
    prove every index in 0..pockets.size {
      wear_in(stints, pockets[index]) == budget.wear_on(shares, index)
    }
  } else {
    prove every pocket in pockets { wear_in(stints, pocket) == 0 }
  }
}
