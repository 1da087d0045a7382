// A job, and how far the mill has got with it.
import server/store
import ./units { CutterId, Length, Material, Name, Wear }

pub const max_operations = 32

// The time that budget.stet takes can double with each of these.
pub const max_finishes_per_kind = 10

pub type Pass = rough | finish

pub data Operation { pass: Pass, disc: Name, material: Material, kind: Name, length: Length }

pub fn Operation.wear(self) -> Wear {
  // These are README.md's rates. They're written out, so that a slip in the table is noticed.
  claim result == match @material {
    :wax | :pmma => @length
    :zirconia => 2 * @length
    :titanium => 5 * @length
    :cocr => 8 * @length
  }

  @length * @material.wear_per_mm
}

// The kinds of cutter that these operations use, in the order of their first use.
pub fn kinds(operations: [Operation]) -> List<Name> {
  claim every operation in operations { result.has(operation.kind) }

  Set.of(operations.map(operation => operation.kind)).keys()
}

pub type Operations = List<Operation> where is_within_limits(it)

// This is true of a job's operations, and of any part of them.
pub spec fn is_small(operations: [Operation]) -> Bool {
  operations.size <= max_operations and every kind: Name {
    operations.count(it => it.pass is :finish and it.kind == kind) <= max_finishes_per_kind
  }
}

pub proof fn the_rest_is_small(operations: [Operation], from: Int) {
  require is_small(operations), 0 <= from <= operations.size
  claim is_small(operations[from..])
}

fn is_within_limits(operations: [Operation]) -> Bool {
  claim if result { is_small(operations) }

  1 <= operations.size <= max_operations and operations.all(operation => {
    finishes = operations.count(other => other.pass is :finish and other.kind == operation.kind)
    finishes <= max_finishes_per_kind
  })
}

pub type Status =
  | queued     // It has operations left to cut.
  | unchecked  // All are cut, but a cutter that cut one hasn't been checked since.
  | done
  | skipped

// An operation that has been cut.
pub data Cut {
  unchecked: List<CutterId>,      // Those of its cutters that haven't been checked since.
  is_in_old_blank: Bool = false,  // Whether its disc was renewed before the job was done.
}

pub type Job {
  pub readonly name: Name,
  pub readonly operations: Operations,
  pub readonly cuts: List<Cut> = [],    // One for each of the first operations.
  pub readonly doubted: Size = 0,       // How many cuts breakages have cost it.
  pub readonly short_of: Name? = none,  // The kind of cutter that it was skipped for.
  pub readonly rush: Size? = none,      // Its place among the rushed jobs, where lower is sooner.
} where cuts.size <= operations.size
  claim every method except [mark_rushed, unmark] { @rush == old @rush }

  // **One blank.** It has nothing left to cut on a disc whose old blank has any of its cuts.
  claim can_go_on(@cuts, @operations, from: @cuts.size)

  // A cut is made in the present blank, and only a renewal changes that.
  claim every method except [lose_blank] {
    every at in 0..@cuts.size {
      @cuts[at].is_in_old_blank == (at < (old @cuts).size and (old @cuts)[at].is_in_old_blank)
    }
  }

pub Job is store.Row, Equal

pub fn Job.new(name: Name, operations: Operations) -> Job { Job { name, operations } }

// Whether a job could keep just its first cuts, and finish without going back to an old blank.
pub spec fn can_go_on(cuts: [Cut], operations: [Operation], from: Int) -> Bool {
  0 <= from <= cuts.size <= operations.size and every at in 0..from {
    every later in from..operations.size {
      not cuts[at].is_in_old_blank or operations[later].disc != operations[at].disc
    }
  }
}

pub fn Job.remaining(self) -> [Operation] {
  claim result == @operations[@cuts.size..] and is_small(result)

  @operations[@cuts.size..]
}

pub spec fn Job.is_done(self) -> Bool {
  @cuts.size == @operations.size and every cut in @cuts { cut.unchecked.size == 0 }
}

pub fn Job.status(self) -> Status {
  claim (result is :done) == @is_done()
  claim (result is :queued) == (@cuts.size < @operations.size and @short_of is none)
  claim (result is :skipped) == (@cuts.size < @operations.size and @short_of is not none)

  if not @remaining().is_empty() {
    return if @short_of is none { :queued } else { :skipped }
  }

  if @cuts.all(cut => cut.unchecked.is_empty()) { :done } else { :unchecked }
}

// Whether this cut was made by that cutter, which hasn't been checked since.
pub spec fn Job.waits_on(self, at: Int, cutter: CutterId) -> Bool {
  0 <= at < @cuts.size and @cuts[at].unchecked.has(cutter)
}

pub spec fn Job.awaits(self, cutter: CutterId) -> Bool {
  @cuts.any(cut => cut.unchecked.has(cutter))
}

// Whether keeping any more cuts than this would keep one that waits on that broken cutter, or leave
// work to do in an old blank.
pub spec fn Job.must_go_back_to(self, kept: Int, cutter: CutterId) -> Bool {
  every more in kept + 1..=@cuts.size {
    (any at in 0..more { @waits_on(at, cutter) }) or not can_go_on(@cuts, @operations, from: more)
  }
}

pub fn Job.unchecked_cutters(self) -> List<CutterId> {
  claim every cutter: CutterId { result.has(cutter) == @awaits(cutter) }
  claim if @status() is :unchecked { result.size > 0 }

  @cuts.flat_map(cut => cut.unchecked)
}

pub fn Job.record_cut(edit self, cutters: List<CutterId>) {
  proved require @cuts.size < @operations.size

  @cuts.push(Cut { unchecked: cutters })
}

// The cutter has passed a check, so it was whole for all that it has cut.
pub fn Job.trust(edit self, cutter: CutterId) {
  // A good check vouches for this cutter, and for no other.
  claim @cuts.size == (old @cuts).size
  claim every at in 0..@cuts.size {
    every id: CutterId {
      @cuts[at].unchecked.has(id) == (id != cutter and (old @cuts)[at].unchecked.has(id))
    }
  }

  for edit cut in @cuts { cut.unchecked.retain(other => other != cutter) }
}

// Takes back the cut at `at` and all the later ones, which counted on its material being gone. Work
// in an old blank can't be finished in a new one, so earlier cuts may go too. This is the only way
// that a job loses cuts.
pub fn Job.go_back_to(edit self, at: Size) {
  proved require at <= @cuts.size
  claim @cuts.size <= at and @cuts == (old @cuts)[..@cuts.size]

  // It keeps all that it can.
  claim every more in @cuts.size + 1..=at { not can_go_on(old @cuts, @operations, from: more) }

  @cuts.truncate(cuts_to_keep(@cuts[..at], @operations))
}

// How many of these cuts a job can go on from, given that what it began in an old blank can't be
// finished in a new one. Going back for one disc may undo work on another, so this works backward.
fn cuts_to_keep(cuts: [Cut], operations: [Operation]) -> Size {
  proved require cuts.size <= operations.size

  // It's the most that can be kept.
  claim can_go_on(cuts, operations, from: result)
  claim every more in result + 1..=cuts.size { not can_go_on(cuts, operations, from: more) }
  claim result == cuts.size or cuts[result].is_in_old_blank

  var kept = cuts.size
  for at, cut in reverse cuts {
    if cut.is_in_old_blank and operations[kept..].any(later => later.disc == operations[at].disc) {
      kept = at
    }
  }

  kept
}

// The cutter has been found broken, and may have been since just after its last good check.
pub fn Job.doubt(edit self, cutter: CutterId) {
  // **Doubt.** Nothing stands that it cut unchecked, and nothing stands out of order.
  claim every cut in @cuts { not cut.unchecked.has(cutter) }
  claim @cuts.size <= (old @cuts).size and @cuts == (old @cuts)[..@cuts.size]

  // Good work before that isn't thrown away, unless it's in an old blank and can't be finished.
  claim (old self).must_go_back_to(@cuts.size, cutter)

  first = @cuts.find_where(cut => cut.unchecked.has(cutter)) else return
  had = @cuts.size
  @go_back_to(first)
  @doubted += had - @cuts.size
}

// Whether the job has this cut, and a check of that cutter has yet to vouch for it.
pub fn Job.is_unchecked_cut_by(self, at: Size, cutter: CutterId) -> Bool {
  claim result == @waits_on(at, cutter)

  @cuts.get(at) is some(cut) and cut.unchecked.has(cutter)
}

// This is none unless the job has that cut.
pub fn Job.disc_of_cut(self, at: Size) -> Name? {
  if at < @cuts.size { @operations[at].disc } else { none }
}

pub fn Job.has_cut_in(self, disc: Name) -> Bool {
  claim result == any at in 0..@cuts.size { @operations[at].disc == disc }

  @operations[..@cuts.size].any(operation => operation.disc == disc)
}

// A fresh blank has taken this disc's place, and has none of the job's cuts in it. They only stand
// if the job has no more to cut on that disc.
pub fn Job.lose_blank(edit self, disc: Name) {
  claim has_lost_blank(old self, self, disc)
  claim @cuts.size == (old @cuts).size or (old self).has_more_to_cut_in(disc)

  if @remaining().any(operation => operation.disc == disc) {
    first = @operations[..@cuts.size].find_where(operation => operation.disc == disc) else return
    @go_back_to(first)
  } else {
    for at, edit cut in @cuts {
      if @operations[at].disc == disc { cut.is_in_old_blank = true }
    }
  }
}

pub spec fn Job.has_more_to_cut_in(self, disc: Name) -> Bool {
  any later in @cuts.size..@operations.size { @operations[later].disc == disc }
}

// What a renewal has to make of a job. Only its cuts change, and those that stand on that disc are
// known to be in an old blank.
pub spec fn has_lost_blank(was: Job, now: Job, disc: Name) -> Bool {
  now.name == was.name
    and now.operations == was.operations
    and now.rush == was.rush
    and now.short_of == was.short_of
    and now.doubted == was.doubted
    and now.cuts.size <= was.cuts.size
    and every at in 0..now.cuts.size {
      now.cuts[at].unchecked == was.cuts[at].unchecked
        and now.cuts[at].is_in_old_blank
          == (was.cuts[at].is_in_old_blank or was.operations[at].disc == disc)
    }
}

pub fn Job.skip(edit self, short_of: Name) { @short_of = short_of }

pub fn Job.retry(edit self) { @short_of = none }

// A job that's rushed already keeps its place.
pub fn Job.mark_rushed(edit self, place: Size) { @rush = @rush else place }

pub fn Job.unmark(edit self) { @rush = none }
