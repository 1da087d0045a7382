// Why it's enough to add up the wear and to pack the finishing passes: roughing can have whatever
// those leave, in any order.
part of budget

spec fn total_wear(needs: [Need]) -> Int { needs.sum(need => need.wear) }

spec fn finishes_of(needs: [Need]) -> List<Wear> {
  needs.filter(need => need.pass is :finish).map(need => need.wear)
}

spec fn adds_up_and_fits(lives: [Int], needs: [Need]) -> Bool {
  total_wear(needs) <= lives.sum() and fits(lives, finishes_of(needs))
}

// Each cutter has at least nothing in `less`, and at least that much in `more`.
spec fn is_within(less: [Int], more: [Int]) -> Bool {
  less.size == more.size and every index in 0..less.size { 0 <= less[index] <= more[index] }
}

proof fn first_need(needs: [Need]) {
  require needs.size > 0
  claim total_wear(needs) == needs[0].wear + total_wear(needs[1..])
  claim if needs[0].pass is :finish {
    finishes_of(needs).size > 0
      and finishes_of(needs)[0] == needs[0].wear
      and finishes_of(needs)[1..] == finishes_of(needs[1..])
  } else {
    finishes_of(needs) == finishes_of(needs[1..])
  }

  claim finishes_of(needs).sum() <= total_wear(needs)
}

proof fn more_life_fits(less: [Int], more: [Int], wears: [Wear]) {
  require is_within(less, more), fits(less, wears)
  claim fits(more, wears)

  a_plan_fits(more, wears, plan_for(less, wears))
}

// The life that some packing of the passes takes from each cutter.
spec fn reserved(lives: [Int], wears: [Wear]) -> List<Int> {
  claim if fits(lives, wears) and is_within(lives, lives) {
    is_within(result, lives) and result.sum() == wears.sum() and fits(result, wears)
  }

  decreases wears.size

  if wears.size == 0 { return lives.map(_ => 0) }
  first = range_list(0, lives.size).find_where(index => {
    wears[0] <= (lives.get(index) else 0) and fits(worn(lives, index, wears[0]), wears[1..])
  }) else return []

  rest = reserved(worn(lives, first, wears[0]), wears[1..])
  prove worn(worn(rest, first, -wears[0]), first, wears[0]) == rest
  worn(rest, first, -wears[0])
}

// Takes this much wear from the first cutters, and leaves each what's to be kept of it.
spec fn roughed(lives: [Int], kept: [Int], wear: Int) -> List<Int> {
  claim if is_within(kept, lives) and 0 <= wear <= lives.sum() - kept.sum() {
    is_within(kept, result) and is_within(result, lives) and result.sum() == lives.sum() - wear
  }

  decreases lives.size

  if lives.size == 0 or kept.size == 0 { return [] }
  part = min(wear, lives[0] - kept[0])
  prove if is_within(kept, lives) { kept[1..].sum() <= lives[1..].sum() }
  [lives[0] - part] + roughed(lives[1..], kept[1..], wear - part)
}

proof fn needs_that_are_met_fit(lives: [Int], needs: [Need], after: [List<Int>]) {
  require is_within(lives, lives), meets(lives, needs, after)
  claim adds_up_and_fits(lives, needs)
  decreases needs.size

  if needs.size > 0 {
    first_need(needs)
    needs_that_are_met_fit(after[0], needs[1..], after[1..])
    more_life_fits(after[0], lives, finishes_of(needs[1..]))
  }
}

proof fn possible_by(lives: [Int], needs: [Need], way: Way) {
  require meets(lives, needs, way.lives_after)
  claim is_possible(lives, needs)
}

proof fn possible_after(lives: [Int], needs: [Need], left: [Int]) {
  require needs.size > 0, can_leave(lives, needs[0], left), is_possible(left, needs[1..])
  claim is_possible(lives, needs)

  prove every way: Way {
    if meets(left, needs[1..], way.lives_after) { is_possible(lives, needs) }
  } by {
    prove ([left] + way.lives_after)[1..] == way.lives_after
    possible_by(lives, needs, Way { lives_after: [left] + way.lives_after })
  }
}

proof fn fitting_needs_are_possible(lives: [Int], needs: [Need]) {
  require is_within(lives, lives), adds_up_and_fits(lives, needs)
  claim is_possible(lives, needs)
  decreases needs.size

  if needs.size > 0 {
    first_need(needs)
    wear = needs[0].wear
    later = finishes_of(needs[1..])
    if needs[0].pass is :finish {
      prove every index in 0..lives.size {
        if wear <= lives[index] and fits(worn(lives, index, wear), later) {
          is_possible(lives, needs)
        }
      } by {
        fitting_needs_are_possible(worn(lives, index, wear), needs[1..])
        possible_after(lives, needs, worn(lives, index, wear))
      }
    } else {
      prove later.sum() <= total_wear(needs[1..])
      kept = reserved(lives, later)
      left = roughed(lives, kept, wear)
      more_life_fits(kept, left, later)
      fitting_needs_are_possible(left, needs[1..])
      possible_after(lives, needs, left)
    }
  }
}

proof fn possible_exactly_when(lives: [Int], needs: [Need]) {
  require is_within(lives, lives)
  claim is_possible(lives, needs) == adds_up_and_fits(lives, needs)

  prove every way: Way {
    if meets(lives, needs, way.lives_after) { adds_up_and_fits(lives, needs) }
  } by {
    needs_that_are_met_fit(lives, needs, way.lives_after)
  }

  if adds_up_and_fits(lives, needs) { fitting_needs_are_possible(lives, needs) }
}

// ## Sharing out

spec fn held_back(lives: [Int], spare: [Int]) -> List<Int> {
  range_list(0, lives.size).map(index => (lives.get(index) else 0) - (spare.get(index) else 0))
}

proof fn one_more_fits(lives: [Int], wears: [Wear], index: Int, wear: Wear) {
  require is_within(lives, lives), fits(lives, wears), 0 <= index < lives.size
  claim fits(worn(lives, index, -wear), wears + [wear])
  decreases wears.size

  more = worn(lives, index, -wear)
  if wears.size > 0 {
    prove every first in 0..lives.size {
      if wears[0] <= lives[first] and fits(worn(lives, first, wears[0]), wears[1..]) {
        fits(more, wears + [wear])
      }
    } by {
      one_more_fits(worn(lives, first, wears[0]), wears[1..], index, wear)
    }
  }
}
