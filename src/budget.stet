// Budgets one job's wear across a set of duplicate cutters, given the life that each has left.
//
// A finishing pass needs one cutter from start to end, but a roughing pass may use up one and go
// on with the next. Life is held for the job's finishing passes first, and roughing takes what's
// spare. Both go to the most worn cutters that they can, which saves the fresh ones for long
// finishing passes.
part proofs/packing, proofs/possible

import ./jobs { Pass }
import ./units { Life, Wear }

pub data Need { pass: Pass, wear: Wear }

// Part or all of a pass, for the cutter at `index` in the lives.
pub data Share { index: Size, wear: Wear }

// Whether there's any way for these cutters to make all of the passes, one after another.
pub spec fn is_possible(lives: [Int], needs: [Need]) -> Bool {
  opaque
  any way: Way { meets(lives, needs, way.lives_after) }
}

// The lives that the cutters have left after each pass.
spec data Way { lives_after: List<List<Int>> }

spec fn meets(lives: [Int], needs: [Need], after: [List<Int>]) -> Bool {
  if needs.size == 0 { return true }
  after.size > 0
    and can_leave(lives, needs[0], after[0])
    and meets(after[0], needs[1..], after[1..])
}

// Whether a pass could leave the cutters with these lives. A finishing pass wears only one.
spec fn can_leave(lives: [Int], need: Need, left: [Int]) -> Bool {
  left.size == lives.size
    and (every index in 0..lives.size { 0 <= left[index] <= lives[index] })
    and left.sum() == lives.sum() - need.wear
    and (need.pass is :rough
      or any index in 0..lives.size { left == worn(lives, index, need.wear) })
}

// Within these limits, no sum overflows and the search for a packing is short.
pub spec fn is_small(lives: [Life], needs: [Need]) -> Bool {
  lives.size <= 24
    and needs.size <= jobs.max_operations
    and needs.count(need => need.pass is :finish) <= jobs.max_finishes_per_kind
}

pub fn can_meet(lives: [Life], needs: [Need]) -> Bool {
  proved require is_small(lives, needs)
  claim result == is_possible(lives, needs)
  claim never panics

  proof possible_exactly_when(lives, needs)
  needs.sum(need => need.wear) <= lives.sum() and can_pack(lives, finishes(needs))
}

pub spec fn wear_on(shares: [Share], index: Int) -> Int {
  shares.sum(share => if share.index == index { share.wear } else { 0 })
}

pub spec fn lives_after(lives: [Int], shares: [Share]) -> List<Int> {
  claim result.size == lives.size
  claim every index in 0..lives.size { result[index] == lives[index] - wear_on(shares, index) }
  claim if shares.all(share => share.index < lives.size) {
    result.sum() == lives.sum() - shares.sum(share => share.wear)
  }

  last = shares.last() else return lives
  worn(lives_after(lives, shares[..shares.size - 1]), last.index, last.wear)
}

// Chooses the cutters for one pass.
pub fn share_out(lives: [Life], need: Need, later: [Need]) -> List<Share> {
  proved require is_small(lives, later) and is_possible(lives, [need] + later)
  claim never panics

  // It leaves enough for the passes that come later, and runs no cutter past its life.
  claim is_possible(lives_after(lives, result), later)
  claim every life in lives_after(lives, result) { life >= 0 }

  claim every share in result {
    share.index < lives.size and share.wear <= lives[share.index]
  }

  claim result.sum(share => share.wear) == need.wear
  claim if need.pass is :finish { result.size == 1 }

  proof possible_exactly_when(lives, [need] + later)
  proof first_need([need] + later)
  prove ([need] + later)[1..] == later
  prove finishes_of(later).sum() <= total_wear(later)
  shares: List<Share> = match need.pass {
    :finish => [
      Share { index: choose_finisher(lives, need.wear, finishes(later)), wear: need.wear },
    ]
    :rough => {
      spare = spare_lives(lives, finishes(later))
      parts = spread(lives, spare, need.wear)
      proof more_life_fits(held_back(lives, spare), lives_after(lives, parts), finishes_of(later))
      parts
    }
  }

  proof possible_exactly_when(lives_after(lives, shares), later)
  shares
}

fn finishes(needs: [Need]) -> List<Wear> {
  needs.filter(need => need.pass is :finish).map(need => need.wear)
}

fn most_worn_first(lives: [Life]) -> List<Size> {
  claim is_permutation(result, range_list(0, lives.size))

  List<Size>.filled_by(lives.size, index => index).sorted_by(index => lives[index])
}

// The most worn cutter that can complete this finishing pass and leave room for the later ones.
fn choose_finisher(lives: [Life], wear: Wear, later: [Wear]) -> Size {
  proved require later.size <= jobs.max_finishes_per_kind and fits(lives, [wear] + later)
  claim never panics
  claim result < lives.size and wear <= lives[result]
  claim fits(worn(lives, result, wear), later)

  for index in most_worn_first(lives) {
    if lives[index] < wear { continue }
    var left = copy lives
    left[index] -= wear
    if can_pack(left, later) { return index }
  }

  panic("the finishing passes fit on the cutters")
}

// What each cutter has left once these finishing passes have been provided for.
fn spare_lives(lives: [Life], wears: [Wear]) -> List<Life> {
  proved require wears.size <= jobs.max_finishes_per_kind and fits(lives, wears)
  claim never panics
  claim result.size == lives.size and every i in 0..lives.size { result[i] <= lives[i] }
  claim result.sum() == lives.sum() - wears.sum() and fits(held_back(lives, result), wears)

  var spare = copy lives
  for at, wear in wears {
    // The passes so far fit in what's held back, and the rest fit in what's spare.
    invariant fits(held_back(lives, spare), wears[..at]) and fits(spare, wears[at..])

    index = choose_finisher(spare, wear, wears[at + 1..])
    proof one_more_fits(held_back(lives, spare), wears[..at], index, wear)
    spare[index] -= wear
  }

  spare
}

// Spreads a roughing pass over the cutters' spare life.
fn spread(lives: [Life], spare: [Life], wear: Wear) -> List<Share> {
  proved require spare.size == lives.size and wear <= spare.sum()
  claim never panics
  claim result.sum(share => share.wear) == wear
  claim every share in result {
    share.index < spare.size and share.wear <= spare[share.index]
  }

  claim every index in 0..spare.size { wear_on(result, index) <= spare[index] }

  var shares = List<Share>(), left: Life = wear
  order = most_worn_first(lives)
  for at, index in order {
    invariant left == max(0, wear - order[..at].sum(it => spare.get(it) else 0))
    invariant shares.sum(share => share.wear) == wear - left
    invariant every later in at..order.size { wear_on(shares, order[later]) == 0 }

    part = min(left, spare[index])
    if part > 0 { shares.push(Share { index, wear: part }) }
    left -= part
  }

  if left > 0 { panic("the cutters have enough life in total") }
  shares
}

// ## Packing finishing passes

// Whether each pass can be given whole to some cutter, found by trying every way.
spec fn fits(lives: [Int], wears: [Wear]) -> Bool {
  decreases wears.size

  wears.size == 0 or any index in 0..lives.size {
    wears[0] <= lives[index] and fits(worn(lives, index, wears[0]), wears[1..])
  }
}

spec fn worn(lives: [Int], index: Int, wear: Int) -> List<Int> {
  if 0 <= index < lives.size { lives.with_item_at(index, lives[index] - wear) } else { lives }
}

// How far a packing has got, when cutters are filled one after another: the index of the cutter
// that's being filled, and how much of its life is taken.
type Progress = (Size, Life)

// Whether each pass can be given whole to some cutter. This is bin packing, where a greedy choice
// would skip jobs that could be finished. So it finds the least progress that packs each subset of
// the passes, since less progress never leaves less room.
fn can_pack(lives: [Life], wears: [Wear]) -> Bool {
  require wears.size <= jobs.max_finishes_per_kind
  claim result == fits(lives, wears)
  claim never panics

  total = wears.sum()
  proof one_cutter_takes_all(lives, wears)
  if lives.any(life => life >= total) { return true }

  var least = List<Progress?>.filled(1 << wears.size, none)
  least[0] = (0, 0)
  proof reaches_nothing(lives, wears)
  for subset in 0..least.size {
    invariant least.size == 1 << wears.size and is_at_most(least[0], 0, 0)
    invariant is_sound(lives, wears, least)
    invariant has_tried_below(lives, wears, least, subset)

    proof every_pass_can_be_added(wears.size, subset)
    progress = least[subset] else continue
    for at, wear in wears {
      invariant is_sound(lives, wears, least) and least[subset] == progress
      invariant has_tried_below(lives, wears, least, subset)
      invariant every earlier in 0..at { has_tried(lives, wears, least, subset, earlier) }

      larger = subset | (1 << at)
      proof adding_a_pass(wears.size, subset, at, larger)
      if larger == subset { continue }
      next = pack_one(lives, progress, wear) else continue
      proof reaches_one_more(lives, wears, subset, at, progress, next)
      proof still_tried(lives, wears, least, larger, min(next, least[larger] else next))
      least[larger] = min(next, least[larger] else next)
    }
  }

  proof the_last_entry_decides(lives, wears, least)
  least[least.size - 1] is not none
}

fn pack_one(lives: [Life], progress: Progress, wear: Wear) -> Progress? {
  claim is_least_step(lives, progress, wear, result)
  claim if result is some((index, needed)) {
    progress.0 <= index < lives.size
      and needed == taken_after(progress, index, wear)
      and needed <= lives[index]
  }

  (current, taken) = progress
  for index in current..lives.size {
    needed = if index == current { taken + wear } else { wear }
    if needed <= lives[index] { return (index, needed) }
  }

  none
}
