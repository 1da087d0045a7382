// The morning report: how the jobs stand, and what the technician has to replace.
import ./jobs { Job, Operation, Status }
import ./journal { clock_text }
import ./magazine { Magazine }
import ./state { State }
import ./units { Name }

const low_percent = 10  // A cutter with less of its life left than this is worth replacing.

pub fn lines(state: State) -> List<Text> {
  all_jobs = state.jobs.all().values()
  counts = Status.all.map(status => "{status.name} {all_jobs.count(job => job.status() == status)}")
  var report: List<Text> = [
    "mill {state.activity().name} after {clock_text(state.journal.seconds)}",
    "jobs {counts.join(" ")}",
  ]

  for job in all_jobs {
    if job.short_of is some(kind) { report.push("skipped {job.name} short of {kind}") }
    if job.doubted > 0 { report.push("doubted {job.name} operations {job.doubted}") }
  }

  report + replace_lines(state) + low_lines(state.magazine) + need_lines(state, all_jobs)
}

fn replace_lines(state: State) -> List<Text> {
  state.vacancies.keys().sorted().map(pocket => {
    scrapped = state.scrap.get(state.vacancies[pocket]) else panic("it was scrapped")
    "replace pocket {pocket} {scrapped.cutter.kind} {scrapped.reason.name}"
  })
}

fn low_lines(magazine: Magazine) -> List<Text> {
  magazine.pockets().filter_map(pocket => {
    cutter = magazine.cutters[pocket]
    if cutter.life * 100 >= cutter.rated_life * low_percent { return none }
    "low pocket {pocket} {cutter.kind} life {cutter.life}/{cutter.rated_life}"
  })
}

// ## What's needed

// The work that's left is tried in three ways, and a kind of cutter is needed if it runs out in
// any. None covers the others, since skipping a job changes which cutters the later ones get.
fn need_lines(state: State, all_jobs: [Job]) -> List<Text> {
  // The sort is stable, so the ordinary jobs stay in order of arrival.
  queue = all_jobs.sorted_by(job => (job.rush is none, job.rush else 0))
  work = work_left(queue)

  // 1. As things stand, after a START, which gives the skipped jobs another try.
  out_after_start = kinds_that_run_out(state.magazine, work)

  // 2. As things stand, on a running mill that goes on without the jobs that it has skipped.
  out_without_start = if state.is_running and queue.any(job => job.status() is :skipped) {
    kinds_that_run_out(state.magazine, work_left(queue.filter(job => job.status() is :queued)))
  } else {
    Set<Name>()
  }

  split_by_kind(work).filter_map((kind, own_work) => {
    is_needed = out_after_start.has(kind)
      or out_without_start.has(kind)
      // 3. Once the other needs are met, so that no job is skipped for another kind.
      or not kinds_that_run_out(state.magazine, own_work).is_empty()
    if is_needed { need_line(kind, own_work) } else { none }
  })
}

// It asks for the work's whole wear, since the cutters' leftovers may be too small for its
// finishing passes.
fn need_line(kind: Name, work: [List<Operation>]) -> Text {
  operations = work.flat_map(part => part)
  total = operations.sum(operation => operation.wear())
  longest = operations.filter(it => it.pass is :finish).map(it => it.wear()).max()
  "need {kind} life {total}{if longest is some(wear) { " longest finish {wear}" } else { "" }}"
}

fn work_left(queue: [Job]) -> List<List<Operation>> { queue.map(job => copy job.remaining()) }

// Each kind of cutter's part of each job. The kinds are in the order of their first use.
fn split_by_kind(work: [List<Operation>]) -> Map<Name, List<List<Operation>>> {
  proved require every operations in work { jobs.is_small(operations) }
  claim every _, parts in result {
    every each in parts { jobs.is_small(each) }
  }

  var by_kind = Map<Name, List<List<Operation>>>()
  for operations in work {
    invariant every _, parts in by_kind {
      every each in parts { jobs.is_small(each) }
    }

    for kind, part in operations.group_by(operation => operation.kind) {
      by_kind.get_or_insert(kind, []).push(part)
    }
  }

  by_kind
}

// Tries the work on a copy of the magazine, just as the mill would cut it. Returns the kinds of
// cutter that jobs would be skipped for.
fn kinds_that_run_out(magazine: Magazine, work: [List<Operation>]) -> Set<Name> {
  proved require every operations in work { jobs.is_small(operations) }

  var trial = copy magazine, kinds = Set<Name>()
  for operations in work {
    if trial.first_lacking_kind(operations) is some(kind) {
      kinds.add(kind)
      continue
    }

    for at, operation in operations {
      // Asking once for each job is enough, since each cut leaves a way to finish.
      invariant trial.can_finish(operations[at..])

      _ = trial.cut(operation, operations[at + 1..])
    }
  }

  kinds
}
