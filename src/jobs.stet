// A job, and how far the mill has got with it.
import server/store
import ./units { Length, Material, Name, Wear }

pub const max_operations = 32

// The time that budget.stet takes can double with each of these.
pub const max_finishes_per_kind = 10

pub type Pass = rough | finish

pub data Operation { pass: Pass, disc: Name, material: Material, kind: Name, length: Length }

pub fn Operation.wear(self) -> Wear { @length * @material.wear_per_mm }

// The kinds of cutter that these operations use, in the order of their first use.
pub fn kinds(operations: [Operation]) -> List<Name> {
  Set.of(operations.map(operation => operation.kind)).keys()
}

pub type Operations = List<Operation> where is_within_limits(it)

fn is_within_limits(operations: [Operation]) -> Bool {
  1 <= operations.size <= max_operations and operations.all(operation => {
    finishes = operations.count(other => other.pass is :finish and other.kind == operation.kind)
    finishes <= max_finishes_per_kind
  })
}

pub type Status = queued | done | skipped

pub type Job {
  pub readonly name: Name,
  pub readonly operations: Operations,
  cuts: Size = 0,
  pub readonly short_of: Name? = none,  // The kind of cutter that it was skipped for.
} where cuts <= operations.size

pub Job is store.Row, Equal

pub fn Job.new(name: Name, operations: Operations) -> Job { Job { name, operations } }

pub fn Job.cut_count(self) -> Size { @cuts }

pub fn Job.remaining(self) -> [Operation] { @operations[@cut_count()..] }

pub fn Job.status(self) -> Status {
  if @remaining().is_empty() { :done } else if @short_of is none { :queued } else { :skipped }
}

pub fn Job.record_cut(edit self) { @cuts += 1 }

pub fn Job.skip(edit self, short_of: Name) { @short_of = short_of }

pub fn Job.retry(edit self) { @short_of = none }
