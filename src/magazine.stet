// The tool changer: the pockets, the spindle and the cutters in them.
part proofs/duplicates

import server/store
import ./budget { Need, Share }
import ./jobs { Operation }
import ./rejection { Rejection }
import ./units { CutterId, Life, Name, Pocket, Wear }

pub type Cutter {
  pub readonly id: CutterId,
  pub readonly kind: Name,  // Cutters of one kind are duplicates.
  pub readonly rated_life: Wear,
  pub readonly life: Life,
  pub readonly checked_life: Life,  // Its life at its last good check, or when it was loaded.
  // This is the simulation's secret. The mill only learns of a breakage through `probe`.
  snaps_below: Life = 0,
}

pub Cutter is store.Row, Equal

pub fn Cutter.unchecked_wear(self) -> Int { @checked_life - @life }

// Whether it has really snapped, which the mill may not know yet.
pub spec fn Cutter.has_snapped(self) -> Bool { @life < @snaps_below }

// A cutter keeps its pocket for life. It's in that pocket unless `spindle` names the pocket, so it
// can't be in both, and it always has somewhere to go back to.
pub type Magazine {
  pub readonly cutters: Map<Pocket, Cutter> = Map(),
  pub readonly spindle: Pocket? = none,
  pub readonly loaded: Size = 0,  // How many cutters it has ever had. Their IDs count from 1.
}
  claim if @spindle is some(pocket) { @cutters.has(pocket) }
  claim every _, cutter in @cutters { 1 <= Int(cutter.id) <= @loaded }

  // No cutter is in two pockets.
  // allow(slow-guard): there are only 24 pockets.
  claim every a, first in @cutters {
    every b, second in @cutters { a == b or first.id != second.id }
  }

  // Only loading and unloading change which cutter belongs to a pocket.
  claim every method except [load, unload] {
    every pocket: Pocket { @cutters.get(pocket)?.id == (old @cutters).get(pocket)?.id }
  }

  claim every method except [load, unload] {
    @cutters.size == (old @cutters).size and @loaded == old @loaded
  }

  // A cutter never gets life back, never changes its kind, and is never mended.
  claim every method {
    every pocket, was in old @cutters {
      if @cutters.get(pocket) is some(now) {
        now.life <= was.life
          and now.kind == was.kind
          and (now.has_snapped() or not was.has_snapped())
      }
    }
  }

  // Only cutting wears a cutter or snaps it.
  claim every method except [cut] {
    every pocket, was in old @cutters {
      if @cutters.get(pocket) is some(now) {
        now.life == was.life and now.has_snapped() == was.has_snapped()
      }
    }
  }

  claim every method {
    if (old self).counts_wear_since_checks() { @counts_wear_since_checks() }
  }

  // Only a check clears a cutter's unchecked wear.
  claim every method except [probe] {
    every pocket, was in old @cutters {
      if @cutters.get(pocket) is some(now) { now.checked_life == was.checked_life }
    }
  }

pub Magazine is store.Row

pub fn Magazine.new() -> Magazine { Magazine {} }

pub spec fn Magazine.total_life(self) -> Int {
  @cutters.entry_list().sum(entry => entry.value.life)
}

pub spec fn Magazine.holds(self, id: CutterId) -> Bool {
  any _, cutter in @cutters { cutter.id == id }
}

pub spec fn Magazine.has_snapped(self, id: CutterId) -> Bool {
  any _, cutter in @cutters { cutter.id == id and cutter.has_snapped() }
}

pub spec fn Magazine.owes_check(self, id: CutterId) -> Bool {
  any _, cutter in @cutters { cutter.id == id and cutter.life < cutter.checked_life }
}

pub spec fn Magazine.is_all_checked(self) -> Bool {
  every _, cutter in @cutters { cutter.life >= cutter.checked_life }
}

// Every cutter was whole at its last good check, and has gained no life since.
pub spec fn Magazine.counts_wear_since_checks(self) -> Bool {
  every _, cutter in @cutters { max(cutter.life, cutter.snaps_below) <= cutter.checked_life }
}

// The pockets that have a cutter, in order. One of those cutters may be in the spindle.
pub fn Magazine.pockets(self) -> List<Pocket> {
  claim every pocket: Pocket { result.has(pocket) == @cutters.has(pocket) }
  claim every at in 0..result.size {
    every earlier in 0..at { result[earlier] < result[at] }
  }

  @cutters.keys().sorted()
}

pub fn Magazine.load(edit self, pocket: Pocket, kind: Name, life: Wear) -> CutterId {
  claim succeeds == not (old @cutters).has(pocket)
  claim if succeeds {
    @cutters[pocket].id == result and Int(result) == old @loaded + 1
  }

  // It has just the life that it was loaded with, and none of that is unchecked.
  claim if succeeds {
    @cutters[pocket] == Cutter { id: result, kind, rated_life: life, life, checked_life: life }
  }

  claim every other, cutter in old @cutters { @cutters.get(other) == cutter }

  if @cutters.has(pocket) { fail Rejection.occupied }
  @loaded += 1
  id = CutterId(@loaded)
  @cutters[pocket] = Cutter { id, kind, rated_life: life, life, checked_life: life }
  id
}

// Takes a cutter out of the mill, from its pocket or from the spindle.
pub fn Magazine.unload(edit self, pocket: Pocket) -> Cutter {
  require @cutters.has(pocket)
  claim result == (old @cutters)[pocket] and not @cutters.has(pocket)
  claim every other: Pocket {
    other == pocket or @cutters.get(other) == (old @cutters).get(other)
  }

  if @spindle == pocket { @spindle = none }
  @cutters.swap_remove(pocket) else panic("the pocket has a cutter")
}

// Puts this pocket's cutter in the spindle, and the one that was there back in its own pocket.
pub fn Magazine.pick_up(edit self, pocket: Pocket) {
  require @cutters.has(pocket)

  @spindle = pocket
}

// ## Breakage

// Makes a cutter snap once it has taken more than `after` further wear, unless it would sooner.
pub fn Magazine.weaken(edit self, pocket: Pocket, after: Life) {
  if not @cutters.has(pocket) { fail Rejection.empty }
  edit cutter = @cutters[pocket]
  cutter.snaps_below = max(cutter.snaps_below, cutter.life - after)
}

// The magazine as the mill believes it to be, with no cutter that has snapped or will.
pub fn Magazine.without_flaws(self) -> Magazine {
  // Nothing is left of the secret, and all the rest is the same.
  claim result.spindle == @spindle and result.loaded == @loaded
  claim every pocket: Pocket {
    if @cutters.get(pocket) is some(cutter) {
      result.cutters.get(pocket) == Cutter { ..cutter, snaps_below: 0 }
    } else {
      not result.cutters.has(pocket)
    }
  }

  var believed = copy self
  for pocket in @pockets() { believed.cutters[pocket].snaps_below = 0 }
  believed
}

// Checks the cutter that's in the spindle, and returns whether it's whole.
pub fn Magazine.probe(edit self) -> Bool {
  proved require @spindle is not none

  // A check is never wrong. A good one clears that cutter's unchecked wear, and no other's.
  claim @spindle is some(pocket) and result == not (old @cutters)[pocket].has_snapped()
  claim every pocket, was in old @cutters {
    is_cleared = result and @spindle == pocket
    @cutters[pocket].checked_life == if is_cleared { was.life } else { was.checked_life }
  }

  claim @spindle == old @spindle

  pocket = @spindle else panic("there's a cutter in the spindle")
  edit cutter = @cutters[pocket]
  if cutter.life < cutter.snaps_below { return false }
  cutter.checked_life = cutter.life
  true
}

// The cutters that have cut since their last check. The spindle's is first, to save a change.
pub fn Magazine.unchecked(self) -> List<Pocket> {
  claim result.all_distinct(it => it)
  claim every pocket: Pocket {
    result.has(pocket)
      == (@cutters.get(pocket) is some(cutter) and cutter.life < cutter.checked_life)
  }

  @pockets()
    .filter(pocket => @cutters[pocket].unchecked_wear() > 0)
    .sorted_by(pocket => @spindle != pocket)
}

// ## Cutting

// The part of an operation that one cutter does.
pub data Stint { pocket: Pocket, wear: Wear }

pub spec fn wear_in(stints: [Stint], pocket: Int) -> Int {
  stints.sum(stint => if stint.pocket == pocket { stint.wear } else { 0 })
}

spec fn Magazine.cutter_in(self, pocket: Int) -> Cutter? {
  if 1 <= pocket <= 24 { @cutters.get(pocket) } else { none }
}

spec fn Magazine.pockets_of(self, kind: Name) -> List<Int> {
  claim result.size <= 24 and result.all_distinct(it => it) and result.is_sorted()
  claim every pocket in result { @cutter_in(pocket)?.kind == kind }
  claim every pocket, cutter in @cutters {
    if cutter.kind == kind { result.has(pocket) }
  } by {
    prove range_list(1, 25)[pocket - 1] == pocket
  }

  range_list(1, 25).filter(pocket => @cutter_in(pocket)?.kind == kind)
}

spec fn Magazine.lives_of(self, kind: Name) -> List<Life> {
  @pockets_of(kind).map(pocket => @cutter_in(pocket)?.life else 0)
}

spec fn needs_of(operations: [Operation], kind: Name) -> List<Need> {
  operations.filter(it => it.kind == kind).map(it => Need { pass: it.pass, wear: it.wear() })
}

// Whether there's any way for the cutters of this kind to do their part of these operations.
pub spec fn Magazine.has_enough(self, kind: Name, operations: [Operation]) -> Bool {
  budget.is_possible(@lives_of(kind), needs_of(operations, kind))
}

pub spec fn Magazine.can_finish(self, operations: [Operation]) -> Bool {
  every kind: Name { @has_enough(kind, operations) }
}

// The first kind of cutter that can't do its part of these operations, if there is one.
pub fn Magazine.first_lacking_kind(self, operations: [Operation]) -> Name? {
  proved require jobs.is_small(operations)
  claim if result is some(kind) {
    not @has_enough(kind, operations)
  } else {
    @can_finish(operations)
  }

  claim never panics

  prove every kind: Name {
    if every operation in operations { operation.kind != kind } { @has_enough(kind, operations) }
  }

  jobs.kinds(operations).first_where(kind => not @can_do(kind, operations))
}

fn Magazine.can_do(self, kind: Name, operations: [Operation]) -> Bool {
  proved require jobs.is_small(operations)
  claim result == @has_enough(kind, operations)
  claim never panics

  proof is_small_for(self, operations, kind)
  budget.can_meet(@lives(@duplicates(kind)), needs(operations, kind))
}

// Wears the cutters for an operation.
pub fn Magazine.cut(edit self, operation: Operation, later: [Operation]) -> List<Stint> {
  proved require jobs.is_small(later) and @can_finish([operation] + later)

  // **Budget.** Its choice of cutters never strands a job.
  claim never panics
  claim @can_finish(later)

  // **Finishing.** One cutter does the whole of a finishing pass, and had the life for it.
  claim if operation.pass is :finish {
    result is [only]
      and only.wear == operation.wear()
      and (old @cutters)[only.pocket].life >= only.wear
  }

  // Any pass is cut to its end, by cutters of the kind that it asked for.
  claim result.sum(stint => stint.wear) == operation.wear()
  claim every stint in result {
    @cutters.has(stint.pocket) and (old @cutters)[stint.pocket].kind == operation.kind
  }

  // Each cutter loses just the life that it used.
  claim @total_life() == (old self).total_life() - operation.wear()
  claim every pocket, cutter in old @cutters {
    @cutters[pocket].life == cutter.life - wear_in(result, pocket)
  }

  proof is_small_for(self, later, operation.kind)
  proof first_operation(operation, later)
  prove @has_enough(operation.kind, [operation] + later)
  pockets = @duplicates(operation.kind)
  shares = budget.share_out(@lives(pockets), need(operation), needs(later, operation.kind))
  prove every share in shares { share.index < pockets.size }
  stints = shares.map(share => Stint { pocket: pockets[share.index], wear: share.wear })
  prove are_stints_for(stints, shares, pockets)
  prove every stint in stints { @cutters.has(stint.pocket) }
  prove every index in 0..pockets.size {
    wear_in(stints, pockets[index]) == budget.wear_on(shares, index)
  } by {
    stints_match_shares(stints, shares, pockets, index)
  }

  prove every pocket, cutter in @cutters { wear_in(stints, pocket) <= cutter.life } by {
    // Either it's one of the duplicates, or it has no stint.
    if pockets.find(pocket) is some(index) {
      prove budget.lives_after(@lives_of(operation.kind), shares)[index] >= 0
    } else {
      prove wear_in(stints, pocket) == 0
    }
  }

  for at, stint in stints {
    invariant @total_life() == (old self).total_life() - stints[..at].sum(it => it.wear)
    invariant every pocket, cutter in old @cutters {
      @cutters.get(pocket) is some(now)
        and now == Cutter { ..cutter, life: now.life }
        and now.life == cutter.life - wear_in(stints[..at], pocket)
    }

    prove wear_in(stints[..at + 1], stint.pocket) <= wear_in(stints, stint.pocket)
    prove wear_in(stints[..at + 1], stint.pocket)
      == wear_in(stints[..at], stint.pocket) + stint.wear
    prove @cutters.has(stint.pocket) and stint.wear <= @cutters[stint.pocket].life
    edit cutter = @cutters[stint.pocket]
    prove stint.wear <= cutter.life
    cutter.life -= stint.wear
  }

  prove is_worn_by(old self, self, stints)
  prove every kind: Name { @has_enough(kind, later) } by {
    worn_lives(old self, self, stints, shares, operation.kind, kind)
    prove (old self).has_enough(kind, [operation] + later)
  }

  stints
}

fn Magazine.duplicates(self, kind: Name) -> List<Pocket> {
  claim result == @pockets_of(kind) and every pocket in result { @cutters.has(pocket) }
  claim never panics

  found = @pockets().filter(pocket => @cutters[pocket].kind == kind)
  prove every pocket in found { @pockets_of(kind).has(pocket) }
  prove every pocket in @pockets_of(kind) { found.has(pocket) }
  proof same_members_sorted(found, @pockets_of(kind), (a, b) => a < b)
  found
}

fn Magazine.lives(self, pockets: [Pocket]) -> List<Life> {
  proved require every pocket in pockets { @cutters.has(pocket) }
  claim result == pockets.map(pocket => @cutter_in(pocket)?.life else 0)
  claim never panics

  pockets.map(pocket => @cutters[pocket].life)
}

fn need(operation: Operation) -> Need { Need { pass: operation.pass, wear: operation.wear() } }

fn needs(operations: [Operation], kind: Name) -> List<Need> {
  operations.filter(operation => operation.kind == kind).map(need)
}
