// The tool changer: the pockets, the spindle and the cutters in them.
import server/store
import ./budget { Need }
import ./jobs { Operation }
import ./rejection { Rejection }
import ./units { CutterId, Life, Name, Pocket, Wear }

pub type Cutter {
  pub readonly id: CutterId,
  pub readonly kind: Name,  // Cutters of one kind are duplicates.
  pub readonly rated_life: Wear,
  pub readonly life: Life,
  pub readonly checked_life: Life,  // Its life at its last good check, or when it was loaded.
  // This is the simulation's secret. The mill only learns of a breakage through `probe`.
  snaps_below: Life = 0,
}

pub Cutter is store.Row, Equal

pub fn Cutter.unchecked_wear(self) -> Int { @checked_life - @life }

// Whether it has really snapped, which the mill may not know yet.
pub spec fn Cutter.has_snapped(self) -> Bool { @life < @snaps_below }

// A cutter keeps its pocket for life. It's in that pocket unless `spindle` names the pocket, so it
// can't be in both, and it always has somewhere to go back to.
pub type Magazine {
  pub readonly cutters: Map<Pocket, Cutter> = Map(),
  pub readonly spindle: Pocket? = none,
  pub readonly loaded: Size = 0,  // How many cutters it has ever had. Their IDs count from 1.
}
  claim if @spindle is some(pocket) { @cutters.has(pocket) }
  claim every _, cutter in @cutters { 1 <= Int(cutter.id) <= @loaded }

  // No cutter is in two pockets.
  // allow(slow-guard): there are only 24 pockets.
  claim every a, first in @cutters {
    every b, second in @cutters { a == b or first.id != second.id }
  }

  // Only loading and unloading change which cutter belongs to a pocket.
  claim every method except [load, unload] {
    every pocket: Pocket { @cutters.get(pocket)?.id == (old @cutters).get(pocket)?.id }
  }

  // A cutter never gets life back, never changes its kind, and is never mended.
  claim every method {
    every pocket, was in old @cutters {
      if @cutters.get(pocket) is some(now) {
        now.life <= was.life
          and now.kind == was.kind
          and (now.has_snapped() or not was.has_snapped())
      }
    }
  }

  // Only cutting wears a cutter or snaps it.
  claim every method except [cut] {
    every pocket, was in old @cutters {
      if @cutters.get(pocket) is some(now) {
        now.life == was.life and now.has_snapped() == was.has_snapped()
      }
    }
  }

  // Only a check clears a cutter's unchecked wear.
  claim every method except [probe] {
    every pocket, was in old @cutters {
      if @cutters.get(pocket) is some(now) { now.checked_life == was.checked_life }
    }
  }

pub Magazine is store.Row

pub fn Magazine.new() -> Magazine { Magazine {} }

// The pockets that have a cutter, in order. One of those cutters may be in the spindle.
pub fn Magazine.pockets(self) -> List<Pocket> { @cutters.keys().sorted() }

pub fn Magazine.load(edit self, pocket: Pocket, kind: Name, life: Wear) -> CutterId {
  claim succeeds == not (old @cutters).has(pocket)
  claim if succeeds {
    @cutters[pocket].id == result and Int(result) == old @loaded + 1
  }

  // It has just the life that it was loaded with, and none of that is unchecked.
  claim if succeeds {
    @cutters[pocket] == Cutter { id: result, kind, rated_life: life, life, checked_life: life }
  }

  claim every other, cutter in old @cutters { @cutters.get(other) == cutter }

  if @cutters.has(pocket) { fail Rejection.occupied }
  @loaded += 1
  id = CutterId(@loaded)
  @cutters[pocket] = Cutter { id, kind, rated_life: life, life, checked_life: life }
  id
}

// Takes a cutter out of the mill, from its pocket or from the spindle.
pub fn Magazine.unload(edit self, pocket: Pocket) -> Cutter {
  require @cutters.has(pocket)
  claim result == (old @cutters)[pocket] and not @cutters.has(pocket)
  claim every other: Pocket {
    other == pocket or @cutters.get(other) == (old @cutters).get(other)
  }

  if @spindle == pocket { @spindle = none }
  @cutters.swap_remove(pocket) else panic("the pocket has a cutter")
}

// Puts this pocket's cutter in the spindle, and the one that was there back in its own pocket.
pub fn Magazine.pick_up(edit self, pocket: Pocket) {
  require @cutters.has(pocket)

  @spindle = pocket
}

// ## Breakage

// Makes a cutter snap once it has taken more than `after` further wear, unless it would sooner.
pub fn Magazine.weaken(edit self, pocket: Pocket, after: Life) {
  if not @cutters.has(pocket) { fail Rejection.empty }
  edit cutter = @cutters[pocket]
  cutter.snaps_below = max(cutter.snaps_below, cutter.life - after)
}

// Checks the cutter that's in the spindle, and returns whether it's whole.
pub fn Magazine.probe(edit self) -> Bool {
  // A check is never wrong. A good one clears that cutter's unchecked wear, and no other's.
  claim @spindle is some(pocket) and result == not (old @cutters)[pocket].has_snapped()
  claim every pocket, was in old @cutters {
    is_cleared = result and @spindle == pocket
    @cutters[pocket].checked_life == if is_cleared { was.life } else { was.checked_life }
  }

  claim @spindle == old @spindle

  pocket = @spindle else panic("there's a cutter in the spindle")
  edit cutter = @cutters[pocket]
  if cutter.life < cutter.snaps_below { return false }
  cutter.checked_life = cutter.life
  true
}

// The cutters that have cut since their last check. The spindle's is first, to save a change.
pub fn Magazine.unchecked(self) -> List<Pocket> {
  @pockets()
    .filter(pocket => @cutters[pocket].unchecked_wear() > 0)
    .sorted_by(pocket => @spindle != pocket)
}

// ## Cutting

// The part of an operation that one cutter does.
pub data Stint { pocket: Pocket, wear: Wear }

// The first kind of cutter that can't do its part of these operations, if there is one.
pub fn Magazine.shortage(self, operations: [Operation]) -> Name? {
  jobs.kinds(operations).first_where(kind => {
    not budget.can_meet(@lives(@duplicates(kind)), needs(operations, kind))
  })
}

// Wears the cutters for an operation, and leaves enough life for the job's later ones. There must
// be no shortage.
pub fn Magazine.cut(edit self, operation: Operation, later: [Operation]) -> List<Stint> {
  // **Finishing.** One cutter does the whole of a finishing pass, and had the life for it.
  claim if operation.pass is :finish {
    result is [only]
      and only.wear == operation.wear()
      and (old @cutters)[only.pocket].life >= only.wear
  }

  // Any pass is cut to its end, by cutters of the kind that it asked for.
  claim result.sum(stint => stint.wear) == operation.wear()
  claim every stint in result { (old @cutters)[stint.pocket].kind == operation.kind }

  // Each cutter loses just the life that it used.
  claim every pocket, cutter in old @cutters {
    @cutters[pocket].life
      == cutter.life - result.sum(it => if it.pocket == pocket { it.wear } else { 0 })
  }

  pockets = @duplicates(operation.kind)
  shares = budget.share_out(@lives(pockets), need(operation), needs(later, operation.kind))
  stints = shares.map(share => Stint { pocket: pockets[share.index], wear: share.wear })
  for at, stint in stints {
    invariant every pocket, cutter in old @cutters {
      @cutters.get(pocket) is some(now)
        and now == Cutter { ..cutter, life: now.life }
        and now.life
          == cutter.life - stints[..at].sum(it => if it.pocket == pocket { it.wear } else { 0 })
    }

    @cutters[stint.pocket].life -= stint.wear
  }

  stints
}

fn Magazine.duplicates(self, kind: Name) -> List<Pocket> {
  @pockets().filter(pocket => @cutters[pocket].kind == kind)
}

fn Magazine.lives(self, pockets: [Pocket]) -> List<Life> {
  pockets.map(pocket => @cutters[pocket].life)
}

fn need(operation: Operation) -> Need { Need { pass: operation.pass, wear: operation.wear() } }

fn needs(operations: [Operation], kind: Name) -> List<Need> {
  operations.filter(operation => operation.kind == kind).map(need)
}
