// The morning report: how the jobs stand, and what the technician has to replace.
import ./jobs { Job, Operation, Status }
import ./journal { clock_text }
import ./magazine { Magazine }
import ./state { State }
import ./units { Name }

const low_percent = 10  // A cutter with less of its life left than this is worth replacing.

pub fn lines(state: State) -> List<Text> {
  all_jobs = state.jobs.all().values()
  counts = Status.all.map(status => "{status.name} {all_jobs.count(job => job.status() == status)}")
  var report: List<Text> = [
    "mill {state.activity().name} after {clock_text(state.journal.seconds)}",
    "jobs {counts.join(" ")}",
  ]

  for job in all_jobs {
    if job.short_of is some(kind) { report.push("skipped {job.name} short of {kind}") }
    if job.doubted > 0 { report.push("doubted {job.name} operations {job.doubted}") }
  }

  // The sort is stable, so the ordinary jobs stay in order of arrival.
  in_cutting_order = all_jobs.sorted_by(job => (job.rush is none, job.rush else 0))
  work = work_left(in_cutting_order)
  var short_tonight = shortages(state.magazine, work)

  // Without another START, a running mill goes on with just the jobs that it hasn't skipped.
  if state.is_running and all_jobs.any(job => job.status() is :skipped) {
    queued = in_cutting_order.filter(job => job.status() is :queued)
    short_tonight.add_all(shortages(state.magazine, work_left(queued)))
  }

  report
    + replacements(state)
    + low_cutters(state.magazine)
    + shortfalls(state.magazine, work, short_tonight)
}

fn work_left(queue: [Job]) -> List<List<Operation>> { queue.map(job => copy job.remaining()) }

fn replacements(state: State) -> List<Text> {
  state.vacancies.keys().sorted().map(pocket => {
    scrapped = state.scrap.get(state.vacancies[pocket]) else panic("it was scrapped")
    "replace pocket {pocket} {scrapped.cutter.kind} {scrapped.reason.name}"
  })
}

fn low_cutters(magazine: Magazine) -> List<Text> {
  magazine.pockets().filter_map(pocket => {
    cutter = magazine.cutters[pocket]
    if cutter.life * 100 >= cutter.rated_life * low_percent { return none }
    "low pocket {pocket} {cutter.kind} life {cutter.life}/{cutter.rated_life}"
  })
}

// A line for each kind of cutter that would run out during this work, either as things stand, which
// `short_tonight` gives, or once the other kinds have been supplied. Neither covers the other,
// since skipping a job changes which cutters the later ones get. It asks for the work's whole wear,
// since the cutters' leftovers may be too small for its finishing passes.
fn shortfalls(magazine: Magazine, work: [List<Operation>], short_tonight: Set<Name>) -> List<Text> {
  proved require every operations in work { jobs.is_small(operations) }

  var by_kind = Map<Name, List<List<Operation>>>()
  for operations in work {
    invariant every _, parts in by_kind {
      every each in parts { jobs.is_small(each) }
    }

    for kind, part in operations.group_by(operation => operation.kind) {
      by_kind.get_or_insert(kind, []).push(part)
    }
  }

  by_kind.filter_map((kind, parts) => {
    if not short_tonight.has(kind) and shortages(magazine, parts).is_empty() { return none }
    operations = parts.flat_map(part => part)
    total = operations.sum(operation => operation.wear())
    longest = operations.filter(it => it.pass is :finish).map(it => it.wear()).max()
    "need {kind} life {total}{if longest is some(wear) { " longest finish {wear}" } else { "" }}"
  })
}

// Tries the work on a copy of the magazine, just as the mill would cut it. Returns the kinds of
// cutter that jobs would be skipped for.
fn shortages(magazine: Magazine, work: [List<Operation>]) -> Set<Name> {
  proved require every operations in work { jobs.is_small(operations) }

  var trial = copy magazine, kinds = Set<Name>()
  for operations in work {
    if trial.shortage(operations) is some(kind) {
      kinds.add(kind)
      continue
    }

    for at, operation in operations {
      // One test for a shortage is enough, since each cut leaves a way to finish.
      invariant trial.can_finish(operations[at..])

      _ = trial.cut(operation, operations[at + 1..])
    }
  }

  kinds
}
