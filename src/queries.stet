// The requests that only read.
import ./jobs { Job }
import ./journal { clock_text }
import ./magazine { Cutter, Magazine }
import ./protocol { Query }
import ./report
import ./state { Outcome, Scrapped, State }
import ./units { Material, Name, Pocket, Wear }

const page_size = 1_000

pub fn run(state: State, query: Query) -> Text {
  lines = match query {
    :report => report.lines(state)
    :discs => state.discs.all().map(row => disc_line(state, row.key(), row.value()))
    :jobs => state.jobs.all().values().map(job_line)
    :cutters => state.magazine.pockets().map(pocket => cutter_line(state.magazine, pocket))
    :scrap(after) => state.scrap.all().after(after).limit(page_size).values().map(scrap_line)
    :log(after) => state.journal.events.all().after(after).limit(page_size).map(row => {
      "{row.key()} {clock_text(row.value().seconds)} {row.value().text}"
    })
  }

  listing(lines)
}

pub fn plan(state: State, check_every: Wear, step_left: Size) -> Text {
  forecast = state.forecast(check_every, step_left)
  listing(forecast.outcomes.map(outcome_line) + ["idle in {clock_text(forecast.seconds_to_rest)}"])
}

// Returns the reply, which says how many lines follow it.
fn listing(lines: [Text]) -> Text {
  var reply = "OK {lines.size}"
  for line in lines { reply.add("\n{line}") }
  reply
}

fn disc_line(state: State, disc: Name, material: Material) -> Text {
  "{disc} {material.name}{if state.mounted == disc { " mounted" } else { "" }}"
}

fn job_line(job: Job) -> Text {
  var line = "job {job.name} {job.status().name} cut {job.cuts.size}/{job.operations.size}"
  if job.doubted > 0 { line.add(" doubted {job.doubted}") }
  if job.short_of is some(kind) { line.add(" short of {kind}") }
  if job.rush is not none { line.add(" rush") }
  line
}

fn outcome_line(outcome: Outcome) -> Text {
  match outcome {
    :done(job, seconds) => "done {job} in {clock_text(seconds)}"
    :skipped(job, kind) => "skipped {job} short of {kind}"
  }
}

fn cutter_line(magazine: Magazine, pocket: Pocket) -> Text {
  place = if magazine.spindle == pocket { "spindle from pocket" } else { "pocket" }
  "{describe(magazine.cutters[pocket])} in {place} {pocket}"
}

fn scrap_line(scrapped: Scrapped) -> Text {
  "{describe(scrapped.cutter)} {scrapped.reason.name} from pocket {scrapped.pocket}"
}

fn describe(cutter: Cutter) -> Text {
  "cutter {cutter.id} {cutter.kind} life {cutter.life}/{cutter.rated_life}"
}
