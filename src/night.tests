// Random nights, followed by an auditor who only sees what goes over the wire. The auditor is
// written from SPEC.md, uses none of the mill's code, and knows when each cutter really snapped.
import random
import ./helpers { ask, given, listing, run_night, step }
import ./journal { clock_text }
import ./queries
import ./state { BookedPass, State }
import ./units { JobId }

data Pass { is_finish: Bool, disc: Text, kind: Text, wear: Int }
data Tool { kind: Text, life: Int, wear_to_snap: Int, last_good_check: Int = 0 }
data Stroke { event: Int, operation: Int, tool: Int, blank: Int, wear: Int, is_spoiled: Bool }

data Order {
  id: JobId,
  passes: List<Pass>,
  strokes: List<Stroke> = [],
  is_done: Bool = false,
  is_skipped: Bool = false,
}

type Auditor {
  tools: Map<Int, Tool> = Map(),
  pockets: Map<Int, Int> = Map(),  // The tool that each was last loaded with.
  scrapped: List<Int> = [],
  orders: Map<Text, Order> = Map(),
  arrivals: List<Text> = [],
  rushed: List<Text> = [],
  spindle: Int = 0,
  disc: Text = "",
  blanks: Map<Text, Int> = Map.of_pairs([("w", 1), ("z", 1)]),  // Each disc's count from 1.
  cutting: Text? = none,  // The order whose pass is under way.
  owed: List<Text> = [],  // The events that have to come next.
  seen: Int = 0,
  last_upset: Int = 0,  // The latest event that could spoil a job's budget.
}

fn number(word: Str) -> Int { word.to_int() else panic("not a number") }

fn Order.wear_of(self, operation: Int) -> Int {
  @strokes.filter(stroke => stroke.operation == operation).sum(stroke => stroke.wear)
}

fn Order.whole_passes(self) -> Int {
  for at, pass in @passes {
    if @wear_of(at) != pass.wear { return at }
  }

  @passes.size
}

// Whether going on from here would put its work on some disc in two blanks.
fn Order.would_be_split(self, blanks: Map<Text, Int>) -> Bool {
  @strokes.any(stroke => {
    disc = @passes[stroke.operation].disc
    stroke.blank != blanks[disc] and @passes[@whole_passes()..].any(pass => pass.disc == disc)
  })
}

// Takes back one pass at a time, until every order can be finished.
fn Auditor.take_back_split_work(edit self) {
  for name in @arrivals {
    while @orders[name].would_be_split(@blanks) {
      last = @orders[name].whole_passes() - 1
      @orders[name].strokes.retain(stroke => stroke.operation < last)
      if @cutting == name { @cutting = none }
      @last_upset = @seen  // The recut wasn't in anyone's budget.
    }
  }
}

// The strokes of the pass under way.
fn Auditor.strokes_under_way(self) -> List<Stroke> {
  order = @orders[@cutting else return []]
  order.strokes.filter(stroke => stroke.operation == order.whole_passes() - 1)
}

fn Auditor.take_back_pass_under_way(edit self) {
  name = @cutting.take() else panic("no pass is under way")
  last = @orders[name].whole_passes() - 1
  @orders[name].strokes.retain(stroke => stroke.operation < last)
  @last_upset = @seen  // Its wear stays spent, even if that was all that its cutter had left.
}

// Wherever work is undone, the log has to go on to name each order that lost any, and from where.
fn Auditor.undo(edit self, word: Str, take_back: fn(edit Auditor)) {
  before = @arrivals.map(name => @orders[name].whole_passes())
  take_back(edit self)
  for at, name in @arrivals {
    kept = @orders[name].whole_passes()
    if kept < before[at] { @owed.push("{word} {name} from operation {kept + 1}") }
  }
}

// Tries every cutter for every finishing pass. Roughing can have whatever is left.
fn is_possible(lives: [Int], passes: [Pass]) -> Bool {
  at = passes.find_where(pass => pass.is_finish)
    else return passes.sum(pass => pass.wear) <= lives.sum()
  for index, life in lives {
    if life < passes[at].wear { continue }
    var left = copy lives, rest = copy passes
    left[index] -= rest.remove(at).wear
    if is_possible(left, rest) { return true }
  }

  false
}

// Whether the cutters of this kind could do their part of what's left of the order.
fn Auditor.has_enough(self, kind: Str, order: Order) -> Bool {
  lives = @tools.values().filter(tool => tool.kind == kind).map(tool => tool.life)
  is_possible(lives, order.passes[order.whole_passes()..].filter(pass => pass.kind == kind))
}

// A job may only be cut or skipped in its turn, and never while a rushed job waits for a check.
fn Auditor.expect_turn(self, name: Str) {
  is_all_cut = Set.of(@arrivals.filter(it => @orders[it].whole_passes() == @orders[it].passes.size))
  expect @rushed.all(it => @orders[it].is_done or not is_all_cut.has(it))

  queue = (@rushed + @arrivals).filter(it => not is_all_cut.has(it) and not @orders[it].is_skipped)
  expect queue[0] == name
}

fn Auditor.see_cut(edit self, name: Str, operation: Int, id: Int, wear: Int) {
  @expect_turn(name)
  @cutting = name
  edit order = @orders[name]
  edit tool = @tools[id]
  pass = order.passes[operation]
  expect operation == order.whole_passes()
  expect @spindle == id and @disc == pass.disc and tool.kind == pass.kind
  expect wear <= tool.life
  if pass.is_finish { expect wear == pass.wear }

  tool.life -= wear
  tool.wear_to_snap -= wear
  is_spoiled = tool.wear_to_snap < 0
  blank = @blanks[pass.disc]
  order.strokes.push(Stroke { event: @seen, operation, tool: id, blank, wear, is_spoiled })

  // Each operation leaves a way to finish its job, even if a spare or a breakage hides that later.
  cut = @orders[name]
  if cut.whole_passes() > operation { expect cut.passes.all(each => @has_enough(each.kind, cut)) }
}

fn Auditor.see_check(edit self, id: Int, is_good: Bool) {
  expect @spindle == id
  expect is_good == (@tools[id].wear_to_snap >= 0)

  // No operation is partway through.
  expect @orders.all((_, order) => order.wear_of(order.whole_passes()) == 0)

  if is_good {
    @tools[id].last_good_check = @seen
  } else {
    @undo("doubt", auditor => auditor.take_back_doubtful_work(id))
  }
}

fn Auditor.take_back_doubtful_work(edit self, id: Int) {
  since = @tools[id].last_good_check
  for name in @orders.keys() {
    edit order = @orders[name]
    first = order.strokes.find_where(it => it.tool == id and it.event > since) else continue
    operation = order.strokes[first].operation
    order.strokes.retain(stroke => stroke.operation < operation)
    if @cutting == name { @cutting = none }
  }

  @take_back_split_work()
}

fn Auditor.take_back_blank(edit self, disc: Str) {
  @blanks[disc] += 1
  if @disc == disc {
    @disc = ""
    if @cutting is not none { @take_back_pass_under_way() }
  }

  @take_back_split_work()
}

fn Auditor.see(edit self, line: Str) {
  words = line.words().list()
  @seen = number(words[0])
  if not @owed.is_empty() {
    expect words[2..].join(" ") == @owed.remove(0)
    return
  }

  match words[2..] {
    ["mount", disc] => {
      expect @disc != disc
      @disc = disc
    }
    ["renew", disc] => @undo("recut", auditor => auditor.take_back_blank(disc))
    ["change", "to", "cutter", id] => @spindle = number(id)
    ["rough" | "finish", name, "operation", operation, "cutter", id, "wear", wear] =>
      @see_cut(name, number(operation) - 1, number(id), number(wear))
    ["check", "cutter", id, verdict] => @see_check(number(id), verdict == "good")
    ["scrap", "cutter", id, reason] => {
      tool = @tools.swap_remove(number(id)) else panic("it was scrapped twice")
      expect (reason == "broken") == (tool.wear_to_snap < 0)
      if reason == "worn_out" { expect tool.life == 0 }
      if reason != "worn_out" { @last_upset = @seen }
      @scrapped.push(number(id))
    }
    ["done", name] => {
      edit order = @orders[name]
      expect order.whole_passes() == order.passes.size
      expect not order.strokes.any(stroke => stroke.is_spoiled)
      for _, strokes in order.strokes.group_by(stroke => order.passes[stroke.operation].disc) {
        expect strokes.all(stroke => stroke.blank == strokes[0].blank)
      }

      order.is_done = true
    }
    ["skip", name, "short", "of", kind] => {
      order = @orders[name]

      // The mill's own choice of cutters never strands a job that it has begun.
      expect order.strokes.all(stroke => stroke.event < @last_upset)

      expect not @has_enough(kind, order)
      @expect_turn(name)
      @orders[name].is_skipped = true
    }
    ["start"] => {
      @last_upset = @seen  // Older jobs that were skipped now go first.
      for name in @arrivals { @orders[name].is_skipped = false }
    }
    ["stop"] => @cutting = none
    else => panic("an event that nothing called for")
  }
}

// Reads the new events, and then compares the mill's listings with the auditor's own books.
fn Auditor.catch_up(edit self, edit state: State) {
  for line in listing(edit state, "LOG {@seen}") { @see(line) }
  expect @owed == []

  job_lines = listing(edit state, "JOBS")
  expect job_lines.map(line => "{line.words().list()[1]}") == @arrivals
  for line in job_lines {
    words = line.words().list()
    order = @orders[words[1]]
    expect (words[2] == "done") == order.is_done
    expect words[4] == "{order.whole_passes()}/{order.passes.size}"
    expect (words[2] == "skipped") == order.is_skipped
    expect line.ends_with(" rush") == @rushed.any(name => name == words[1])
  }

  in_mill = listing(edit state, "CUTTERS")
  expect cutter_ids(in_mill) == @tools.keys().sorted()
  expect cutter_ids(listing(edit state, "SCRAP")) == @scrapped.sorted()
  expect in_mill.count(line => line.contains(" spindle "))
    == if @tools.has(@spindle) { 1 } else { 0 }
}

fn cutter_ids(lines: [Text]) -> List<Int> {
  lines.map(line => number(line.words().list()[1])).sorted()
}

// Returns false if the pocket is occupied.
fn Auditor.load(edit self, edit state: State, pocket: Int, take tool: Tool) -> Bool {
  reply = ask(edit state, "LOAD {pocket} {tool.kind} {tool.life}")
  if reply == "ERR occupied" { return false }
  given(edit state, ["BREAK {pocket} {tool.wear_to_snap}"])
  id = number(reply.trim_prefix("OK "))
  @tools[id] = tool
  @pockets[pocket] = id
  true
}

// Sends a request as the server would, while the pass under way goes on.
fn Auditor.send(self, edit state: State, line: Str) -> Text {
  under_way = @cutting.map(name => {
    BookedPass { job: @orders[name].id, at: @orders[name].whole_passes() - 1 }
  })

  ask(edit state, line, under_way)
}

fn Auditor.remove(edit self, edit state: State, pocket: Int) {
  expect @send(edit state, "REMOVE {pocket}") is "OK" | "ERR empty"
  if @strokes_under_way().any(stroke => @pockets.get(pocket) == stroke.tool) {
    @undo("recut", auditor => auditor.take_back_pass_under_way())
  }
}

fn random_kind(edit rng: random.Rng) -> Text {
  if rng.chance(0.5) { "flat" } else { "ball" }
}

fn Auditor.submit(edit self, edit state: State, edit rng: random.Rng, name: Str) {
  var line = "JOB {name}", passes = List<Pass>()
  for _ in 0..1 + rng.below(5) {
    (disc, wear_per_mm) = if rng.chance(0.7) { ("w", 1) } else { ("z", 2) }
    length = 1 + rng.below(6)
    pass = Pass {
      is_finish: rng.chance(0.5),
      disc,
      kind: random_kind(edit rng),
      wear: length * wear_per_mm,
    }

    line.add(" {if pass.is_finish { "finish" } else { "rough" }}:{disc}:{pass.kind}:{length}")
    passes.push(pass)
  }

  id = JobId(number(ask(edit state, line).trim_prefix("OK ")))
  @orders[name] = Order { id, passes }
  @arrivals.push(name)
}

fn Auditor.drop(edit self, edit state: State, name: Str) {
  if @orders.swap_remove(name) is none { return }
  given(edit state, ["DROP {name}"])
  if @cutting == name { @cutting = none }
  @arrivals.retain(it => it != name)
  @rushed.retain(it => it != name)
}

fn Auditor.set_rush(edit self, edit state: State, name: Str, is_rushed: Bool) {
  reply = ask(edit state, "{if is_rushed { "RUSH" } else { "UNRUSH" }} {name}")
  expect reply == match @orders.get(name)?.is_done {
    none => "ERR no_job"
    some(true) => "ERR done"
    some(false) => "OK"
  }

  if reply != "OK" { return }
  @last_upset = @seen + 1  // A job that has been begun may now be overtaken.
  if is_rushed {
    @rushed.push_unique(name)
    @orders[name].is_skipped = false
  } else {
    @rushed.retain(it => it != name)
  }
}

// One thing that a designer, a technician or the mill might do next.
fn Auditor.act(edit self, edit state: State, edit rng: random.Rng, check_every: Int) {
  name = "job-{rng.below(12)}"
  pocket = 1 + rng.below(8)
  match rng.below(38) {
    0..=5 => {
      life = 1 + rng.below(30)
      tool = Tool { kind: random_kind(edit rng), life, wear_to_snap: rng.below(2 * life) }
      _ = @load(edit state, pocket, tool)
    }
    6..=9 => if not @orders.has(name) { @submit(edit state, edit rng, name) }
    10 => @drop(edit state, name)
    11 => @remove(edit state, pocket)
    12 => given(edit state, ["STOP"])
    13..=15 => given(edit state, ["START"])
    16..=19 => @set_rush(edit state, name, is_rushed: rng.chance(0.7))
    20 => expect @send(edit state, "RENEW w") == "OK"
    21 => expect @send(edit state, "RENEW z") == "OK"
    22 => if @strokes_under_way().first() is some(stroke) {
      @remove(edit state, @pockets.keys().filter(it => @pockets[it] == stroke.tool)[0])
    }
    23 => @cutting = none  // Its time is up.
    else => {
      @cutting = none
      step(edit state, check_every)
    }
  }
}

// Loads a sound cutter for each need in the report, and runs the mill. Returns whether any broke.
fn Auditor.follow_report(edit self, edit state: State, check_every: Int) -> Bool {
  for line in listing(edit state, "REPORT") {
    ["need", kind, "life", life, ..] = line.words().list()[..] else continue
    var pocket = 1
    while not @load(edit state, pocket, Tool {
      kind,
      life: number(life),
      wear_to_snap: number(life),
    }) {
      pocket += 1
    }
  }

  since = @seen
  run_night(edit state, check_every)
  @catch_up(edit state)
  listing(edit state, "LOG {since}").any(line => line.ends_with(" broken"))
}

fn audit_random_night(seed: u32) {
  var rng = random.new(seed), state = State.new(), auditor = Auditor {}
  check_every = 1 + rng.below(30)
  given(edit state, ["DISC w wax", "DISC z zirconia"])
  for _ in 0..200 {
    auditor.act(edit state, edit rng, check_every)
    auditor.catch_up(edit state)
  }

  // The mill ends with no job left waiting.
  run_night(edit state, check_every)
  auditor.catch_up(edit state)
  expect listing(edit state, "JOBS")
    .all(line => line.contains(" done ") or line.contains(" skipped "))

  while auditor.follow_report(edit state, check_every) {}
  expect auditor.orders.all((_, order) => order.is_done)
}

test "a random night keeps every rule, and following its report finishes every job" (seed: u32) {
  audit_random_night(seed)
}

test "the auditor follows a night where a cutter is removed during the pass that wore it out" {
  audit_random_night(33)
}

fn plan_lines(state: State, check_every: Int) -> List<Text> {
  queries.plan(state, check_every, step_left: 0).lines()[1..].map(line => "{line}")
}

// Runs the night, and words its log as a plan. That stops short at a breakage, with no `idle`.
fn what_happens(take state: State, check_every: Int) -> List<Text> {
  began = state.journal.seconds
  earlier_events = state.journal.events.size()
  run_night(edit state, check_every)

  var lines = List<Text>()
  for event in state.journal.events.all().after(earlier_events).values() {
    match event.text.words().list()[..] {
      ["done", name] => lines.push("done {name} in {clock_text(event.seconds - began)}")
      ["skip", name, "short", "of", kind] => lines.push("skipped {name} short of {kind}")
      ["check", "cutter", _, "broken"] => return lines
      else => {}
    }
  }

  lines + ["idle in {clock_text(state.journal.seconds - began)}"]
}

test "at any point in a random night, the plan comes true until a cutter is found broken" (
  seed: u32,
) {
  var rng = random.new(seed), state = State.new(), auditor = Auditor {}
  check_every = 1 + rng.below(30)
  given(edit state, ["DISC w wax", "DISC z zirconia"])
  for _ in 0..25 {
    for _ in 0..8 {
      auditor.act(edit state, edit rng, check_every)
      auditor.catch_up(edit state)
    }

    plan = plan_lines(state, check_every)
    outcome = what_happens(copy state, check_every)
    expect plan.first_items(outcome.size) == outcome

    unfinished = auditor.arrivals.filter(name => not auditor.orders[name].is_done)
    planned = plan[..plan.size - 1].map(line => "{line.words().list()[1]}")
    expect planned.sorted() == unfinished.sorted()

    // It's the same plan if every cutter is about to snap.
    var doomed = copy state
    for pocket in state.magazine.pockets() { given(edit doomed, ["BREAK {pocket} 0"]) }
    expect plan_lines(doomed, check_every) == plan
  }
}

// A random night seldom has just enough life for a job, and only then does the choice of cutters
// matter. So these cutters are made to measure, by dealing the job's own passes out among them.
test "a job is finished by cutters that have no life to spare" (seed: u32) {
  var rng = random.new(seed)
  for _ in 0..40 {
    var state = State.new(), auditor = Auditor {}
    given(edit state, ["DISC w wax", "DISC z zirconia"])
    auditor.submit(edit state, edit rng, "tight")
    for kind, passes in auditor.orders["tight"].passes.group_by(pass => pass.kind) {
      for life in deal_out(passes, edit rng) {
        tool = Tool { kind, life, wear_to_snap: life }
        expect auditor.load(edit state, auditor.tools.size + 1, tool)
      }
    }

    run_night(edit state)
    auditor.catch_up(edit state)
    expect auditor.orders["tight"].is_done
    expect auditor.tools.is_empty()
  }
}

// The lives of up to three cutters that can just make these passes.
fn deal_out(passes: [Pass], edit rng: random.Rng) -> List<Int> {
  var lives: List<Int> = [0, 0, 0]
  for pass in passes {
    if pass.is_finish {
      lives[rng.below(3)] += pass.wear
    } else {
      for _ in 0..pass.wear { lives[rng.below(3)] += 1 }
    }
  }

  lives.filter(life => life > 0)
}
