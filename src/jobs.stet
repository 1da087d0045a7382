// A job, and how far the mill has got with it.
import server/store
import ./units { Length, Material, Name, Wear }

pub const max_operations = 32

// The time that budget.stet takes can double with each of these.
pub const max_finishes_per_kind = 10

pub type Pass = rough | finish

pub data Operation { pass: Pass, disc: Name, material: Material, kind: Name, length: Length }

pub fn Operation.wear(self) -> Wear { @length * @material.wear_per_mm }

pub type Operations = List<Operation> where is_within_limits(it)

fn is_within_limits(operations: [Operation]) -> Bool {
  1 <= operations.size <= max_operations and operations.all(operation => {
    finishes = operations.count(other => other.pass is :finish and other.kind == operation.kind)
    finishes <= max_finishes_per_kind
  })
}

pub type Status = | queued

pub type Job { pub readonly name: Name, pub readonly operations: Operations }

pub Job is store.Row, Equal

pub fn Job.new(name: Name, operations: Operations) -> Job { Job { name, operations } }

pub fn Job.status(self) -> Status { :queued }
