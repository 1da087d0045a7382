// The requests that write. Each edits a draft of the State, which is discarded if the request is
// rejected.
import ./jobs { Operation, Operations }
import ./protocol { Command, Order }
import ./rejection { Rejection }
import ./state { BookedPass, is_safe_change, keeps_every_job, leaves_pass_whole, State }
import ./units { JobId, Percent }

// Whether the command has to be told of the pass under way.
pub fn can_spoil_a_pass(command: Command) -> Bool { command is :renew(_) | :remove(_) }

// Returns the reply. `flawed` is the chance that a new cutter will snap before it wears out.
pub fn run(edit state: State, command: Command, flawed: Percent, under_way: BookedPass?) -> Text {
  // A stop finishes the pass under way. After anything else, it only counts if it's still whole.
  claim if (old state).is_valid() and command is not :stop {
    every pass: BookedPass {
      if under_way == pass or not can_spoil_a_pass(command) {
        leaves_pass_whole(old state, state, pass)
      }
    }
  }

  // Only a job's own DROP takes it away.
  claim if command is :drop(name) {
    every id: JobId {
      (old state).jobs.row(id)?.name == name
        or identical(state.jobs.row(id), (old state).jobs.row(id))
    }
  } else {
    keeps_every_job(old state, state)
  }

  // A job that's sent again is accepted and changes nothing, whatever has become of it since.
  claim if command is :submit(name, orders) {
    every id: JobId {
      if (old state).jobs.row(id) is some(job)
          and job.name == name
          and asks_for(orders, job.operations, old state) {
        succeeds and identical(state, old state)
      }
    }
  }

  // No job is accepted as anything but what was asked for.
  claim if command is :submit(name, orders) and succeeds {
    any id: JobId {
      state.jobs.row(id) is some(job)
        and job.name == name
        and asks_for(orders, job.operations, old state)
    }
  }

  // The reply is a bare number only for new work, and otherwise says how the earlier job stands.
  claim if command is :submit(name, _) and succeeds {
    any id: JobId {
      state.jobs.row(id) is some(job)
        and job.name == name
        and if (old state).jobs.row(id) is none {
          job.status() is :queued and result == "OK {id}"
        } else {
          identical(state, old state) and result == "OK {id} repeat {job.status().name}"
        }
    }
  }

  // A new job is only queued if its discs are in the rack.
  claim if command is :submit(_, orders) {
    identical(state, old state)
      or every order in orders { (old state).discs.row(order.disc) is not none }
  }

  claim if (old state).is_valid() { is_safe_change(old state, state) }

  match command {
    :add_disc(disc, material) => state.add_disc(disc, material)
    :eject(disc) => state.eject_disc(disc)
    :renew(disc) => state.renew_disc(disc, under_way)
    :submit(job, orders) => {
      existing = state.job_named(job)
      earlier = existing?.operations else []
      found = List.filled_by(orders.size, at => look_up(state, orders[at], earlier.get(at)))
      prove if asks_for(orders, earlier, state) { identical(found, earlier) }
      operations = Operations.of(found) else fail Rejection.too_many
      id = state.submit(job, operations)
      if existing is some(repeated) { return "OK {id} repeat {repeated.status().name}" }
      return "OK {id}"
    }
    :drop(job) => state.drop_job(job)
    :rush(job) => state.rush_job(job)
    :unrush(job) => state.unrush_job(job)
    :load(pocket, kind, life) => {
      id = state.load_cutter(pocket, kind, life)
      if Random.below(100) < flawed { state.weaken_cutter(pocket, after: Random.below(life)) }
      return "OK {id}"
    }
    :remove(pocket) => state.remove_cutter(pocket, under_way)
    :weaken(pocket, after) => state.weaken_cutter(pocket, after)
    :start => state.start()
    :stop => state.stop()
  }

  "OK"
}

// Whether these are the operations that were ordered, on the material of any disc that's in the
// rack.
spec fn asks_for(orders: [Order], operations: [Operation], state: State) -> Bool {
  orders.size == operations.size and every at in 0..orders.size {
    Operation { pass, disc, material, kind, length } = operations[at]
    orders[at] == Order { pass, disc, kind, length }
      and (state.discs.row(disc) else material) == material
  }
}

// A job that's sent again may be done and its disc ejected, and then only the `earlier` operation
// has the material.
fn look_up(state: State, order: Order, earlier: read Operation?) -> Operation {
  Order { pass, disc, kind, length } = order
  material = state.discs.get(disc) else earlier?.material else fail Rejection.no_disc
  Operation { pass, disc, material, kind, length }
}
