// Why `can_pack` is exact. Each entry of its table is reached by some packing, so it never says yes
// wrongly. No packing makes less progress than its entry, so it never says no wrongly.
part of budget

// ## Subsets of the passes, as bits

spec fn is_in(subset: Int, at: Int) -> Bool {
  opaque
  0 <= subset < 1024 and 0 <= at < 10 and subset | (1 << at) == subset
}

proof fn adding_a_pass(count: Int, subset: Int, at: Int, larger: Int) {
  require 0 <= at < count <= 10, 0 <= subset < 1 << count, larger == subset | (1 << at)
  claim is_in(subset, at) == (larger == subset)
  claim subset <= larger < 1 << count
  claim is_in(subset, at) or larger == subset + (1 << at)
  claim every other in 0..10 {
    is_in(larger, other) == (other == at or is_in(subset, other))
  }
}

proof fn every_pass_can_be_added(count: Int, subset: Int) {
  require 0 <= count <= 10, 0 <= subset < 1 << count
  claim every at in 0..count { is_in(subset, at) or subset + (1 << at) < 1 << count } by {
    adding_a_pass(count, subset, at, subset | (1 << at))
  }
}

proof fn removing_a_pass(subset: Int, at: Int, smaller: Int) {
  require 0 <= at < 10, is_in(subset, at), smaller == subset - (1 << at)
  claim 0 <= smaller < subset
  claim every other in 0..10 {
    is_in(smaller, other) == (other != at and is_in(subset, other))
  }
}

proof fn none_and_all(count: Int) {
  require 0 <= count <= 10
  claim every at in 0..count { not is_in(0, at) and is_in((1 << count) - 1, at) }
}

proof fn only_zero_is_empty(count: Int, subset: Int) {
  require 0 <= count <= 10, 0 < subset < 1 << count
  claim any at in 0..count { is_in(subset, at) }
}

// ## Plans

// The index of each pass's cutter, or -1 for a pass that has none yet.
spec data Plan { cutters: List<Int> }

// The wear that a plan puts on one cutter.
spec fn load(wears: [Wear], plan: [Int], cutter: Int) -> Int {
  claim 0 <= result <= wears.sum()
  claim plan.has(cutter) or result == 0

  if wears.size == 0 or plan.size == 0 { return 0 }
  load(wears[1..], plan[1..], cutter) + if plan[0] == cutter { wears[0] } else { 0 }
}

proof fn moving_a_pass(wears: [Wear], plan: [Int], at: Int, to: Int, cutter: Int) {
  require 0 <= at < plan.size == wears.size
  claim load(wears, plan.with_item_at(at, to), cutter)
    == load(wears, plan, cutter)
      + (if to == cutter { wears[at] } else { 0 })
      - (if plan[at] == cutter { wears[at] } else { 0 })

  if at > 0 { moving_a_pass(wears[1..], plan[1..], at - 1, to, cutter) }
}

spec fn is_full_plan(lives: [Int], wears: [Wear], plan: [Int]) -> Bool {
  plan.size == wears.size
    and (every cutter in plan { 0 <= cutter < lives.size })
    and every cutter in 0..lives.size { load(wears, plan, cutter) <= lives[cutter] }
}

proof fn a_plan_fits(lives: [Int], wears: [Wear], plan: [Int]) {
  require is_full_plan(lives, wears, plan)
  claim fits(lives, wears)
  decreases wears.size

  if wears.size > 0 {
    a_plan_fits(worn(lives, plan[0], wears[0]), wears[1..], plan[1..])
  }
}

spec fn plan_for(lives: [Int], wears: [Wear]) -> List<Int> {
  claim if fits(lives, wears) and (every life in lives { life >= 0 }) {
    is_full_plan(lives, wears, result)
  }

  decreases wears.size

  if wears.size == 0 { return [] }
  first = range_list(0, lives.size).find_where(index => {
    wears[0] <= (lives.get(index) else 0) and fits(worn(lives, index, wears[0]), wears[1..])
  }) else return []

  rest = plan_for(worn(lives, first, wears[0]), wears[1..])
  prove ([first] + rest)[1..] == rest
  [first] + rest
}

// ## The table

// The plan packs just this subset, on no cutter after `current`, and takes at most `taken` of that.
spec fn packs(
  lives: [Life],
  wears: [Wear],
  plan: [Int],
  subset: Int,
  current: Int,
  taken: Int,
) -> Bool {
  plan.size == wears.size
    and (every at in 0..plan.size {
      if is_in(subset, at) {
        0 <= plan[at] <= current and plan[at] < lives.size
      } else {
        plan[at] == -1
      }
    })
    and (every cutter in 0..lives.size { load(wears, plan, cutter) <= lives[cutter] })
    and load(wears, plan, current) <= taken
}

spec fn is_reached(lives: [Life], wears: [Wear], subset: Int, progress: Progress) -> Bool {
  opaque
  any plan: Plan {
    packs(lives, wears, plan.cutters, subset, progress.0, progress.1)
  }
}

proof fn reached_by(lives: [Life], wears: [Wear], subset: Int, progress: Progress, plan: Plan) {
  require packs(lives, wears, plan.cutters, subset, progress.0, progress.1)
  claim is_reached(lives, wears, subset, progress)
}

// What's taken of the cutter at `index`, if one more pass goes on it.
spec fn taken_after(progress: Progress, index: Int, wear: Wear) -> Int {
  if index == progress.0 { progress.1 + wear } else { wear }
}

spec fn is_at_most(entry: Progress?, current: Int, taken: Int) -> Bool {
  entry is some(progress)
    and (progress.0 < current or (progress.0 == current and progress.1 <= taken))
}

// `to` is no further on than any way of adding this pass to `from`.
spec fn is_least_step(lives: [Life], from: Progress?, wear: Wear, to: Progress?) -> Bool {
  if from is some(progress) {
    every index in progress.0..lives.size {
      needed = taken_after(progress, index, wear)
      needed > lives[index] or is_at_most(to, index, needed)
    }
  }
}

// The table has taken account of adding this pass to this subset.
spec fn has_tried(lives: [Life], wears: [Wear], least: [Progress?], subset: Int, at: Int) -> Bool {
  opaque
  0 <= at < wears.size <= 10
    and 0 <= subset < least.size
    and (is_in(subset, at)
      or subset + (1 << at) < least.size
        and is_least_step(lives, least[subset], wears[at], least[subset + (1 << at)]))
}

spec fn has_tried_below(lives: [Life], wears: [Wear], least: [Progress?], end: Int) -> Bool {
  every subset in 0..end {
    every at in 0..wears.size { has_tried(lives, wears, least, subset, at) }
  }
}

spec fn is_sound(lives: [Life], wears: [Wear], least: [Progress?]) -> Bool {
  every subset in 0..least.size {
    if least[subset] is some(progress) { is_reached(lives, wears, subset, progress) }
  }
}

proof fn reaches_nothing(lives: [Life], wears: [Wear]) {
  require wears.size <= 10
  claim is_reached(lives, wears, 0, (0, 0))

  none_and_all(wears.size)
  reached_by(lives, wears, 0, (0, 0), Plan { cutters: wears.map(_ => -1) })
}

proof fn reaches_one_more(
  lives: [Life],
  wears: [Wear],
  subset: Int,
  at: Int,
  progress: Progress,
  next: Progress,
) {
  require 0 <= at < wears.size <= 10, 0 <= subset < 1 << wears.size, not is_in(subset, at)
  require is_reached(lives, wears, subset, progress), progress.0 <= next.0 < lives.size
  require next.1 == taken_after(progress, next.0, wears[at]), next.1 <= lives[next.0]
  claim is_reached(lives, wears, subset + (1 << at), next)

  larger = subset + (1 << at)
  adding_a_pass(wears.size, subset, at, subset | (1 << at))
  prove every plan: Plan {
    if packs(lives, wears, plan.cutters, subset, progress.0, progress.1) {
      is_reached(lives, wears, larger, next)
    }
  } by {
    longer = plan.cutters.with_item_at(at, next.0)
    prove load(wears, plan.cutters, next.0) + wears[at] <= next.1
    prove every cutter in 0..lives.size {
      load(wears, longer, cutter)
        == load(wears, plan.cutters, cutter) + if cutter == next.0 { wears[at] } else { 0 }
    } by {
      moving_a_pass(wears, plan.cutters, at, next.0, cutter)
    }

    reached_by(lives, wears, larger, next, Plan { cutters: longer })
  }
}

// An entry that's lowered doesn't undo what was tried from the subsets before it.
proof fn still_tried(
  lives: [Life],
  wears: [Wear],
  least: [Progress?],
  larger: Int,
  lower: Progress,
) {
  require 0 <= larger < least.size
  require if least[larger] is some(was) { is_at_most(lower, was.0, was.1) }
  claim every subset in 0..larger {
    every at in 0..wears.size {
      if has_tried(lives, wears, least, subset, at) {
        has_tried(lives, wears, least.with_item_at(larger, lower), subset, at)
      }
    }
  }
}

// Takes the passes off the plan one at a time, from its last cutter back.
proof fn no_plan_beats_the_table(
  lives: [Life],
  wears: [Wear],
  least: [Progress?],
  plan: [Int],
  subset: Int,
  current: Int,
) {
  require wears.size <= 10, least.size == 1 << wears.size, is_at_most(least[0], 0, 0)
  require has_tried_below(lives, wears, least, least.size)
  require 0 <= subset < least.size, 0 <= current
  require packs(lives, wears, plan, subset, current, load(wears, plan, current))
  claim is_at_most(least[subset], current, load(wears, plan, current))
  decreases (subset, current)

  if plan.find(current) is some(at) {
    smaller = subset - (1 << at)
    shorter = plan.with_item_at(at, -1)
    removing_a_pass(subset, at, smaller)
    prove every cutter in 0..lives.size {
      load(wears, shorter, cutter)
        == load(wears, plan, cutter) - if cutter == current { wears[at] } else { 0 }
    } by {
      moving_a_pass(wears, plan, at, -1, cutter)
    }

    no_plan_beats_the_table(lives, wears, least, shorter, smaller, current)
    prove has_tried(lives, wears, least, smaller, at)
  } else if current > 0 {
    no_plan_beats_the_table(lives, wears, least, plan, subset, current - 1)
  } else if subset > 0 {
    only_zero_is_empty(wears.size, subset)
  }
}

proof fn the_last_entry_decides(lives: [Life], wears: [Wear], least: [Progress?]) {
  require wears.size <= 10, least.size == 1 << wears.size, is_at_most(least[0], 0, 0)
  require has_tried_below(lives, wears, least, least.size)
  require is_sound(lives, wears, least)
  claim fits(lives, wears) == (least[least.size - 1] is not none)

  all = least.size - 1
  none_and_all(wears.size)
  if fits(lives, wears) {
    no_plan_beats_the_table(lives, wears, least, plan_for(lives, wears), all, lives.size)
  }

  if least[all] is some(progress) {
    prove every plan: Plan {
      if packs(lives, wears, plan.cutters, all, progress.0, progress.1) { fits(lives, wears) }
    } by {
      a_plan_fits(lives, wears, plan.cutters)
    }
  }
}

proof fn one_cutter_takes_all(lives: [Life], wears: [Wear]) {
  claim if lives.any(life => life >= wears.sum()) { fits(lives, wears) }

  if lives.find_where(life => life >= wears.sum()) is some(index) {
    a_plan_fits(lives, wears, wears.map(_ => index))
  }
}
