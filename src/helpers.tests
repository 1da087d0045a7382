// Lets a test send requests to a plain State, with no server.
import server/saved_state
import ./commands
import ./protocol
import ./queries
import ./state { BookedPass, State }
import ./units { Wear }

// Returns the reply, or just "ERR" and its word. As in the server, a rejected command changes
// nothing, and the State's rules are run after any other.
pub fn ask(edit state: State, line: Str, under_way: BookedPass? = none) -> Text {
  request = protocol.parse(line) catch reason { return "ERR {reason.name}" }
  match request {
    :wait(_) => panic("only a server can wait")
    :plan => queries.plan(state, check_every: 50_000, step_left: 0)
    :query(query) => queries.run(state, query)
    :command(command) => {
      before = copy state
      reply = commands.run(edit state, command, flawed: 0, under_way) catch reason {
        state = before
        return "ERR {reason.name}"
      }

      expect broken_rule(before, state) == none
      reply
    }
  }
}

// Sends requests that all have to succeed.
pub fn given(edit state: State, lines: [Str]) {
  for line in lines { expect ask(edit state, line).starts_with("OK") }
}

// A new mill that has been sent these requests. It has the wax disc w, where a millimeter costs one
// point of life.
pub fn wax_mill(lines: [Str]) -> State {
  var state = State.new()
  given(edit state, ["DISC w wax"] + lines)
  state
}

// The lines of a listing, without the first, which counts them.
pub fn listing(edit state: State, line: Str) -> List<Text> {
  reply = ask(edit state, line)
  lines = reply.lines()
  expect lines[0] == "OK {lines.size - 1}"
  lines[1..].map(each => "{each}")
}

// Three jobs that each take a minute of roughing and a minute of finishing.
pub const three_jobs: [Str] = [
  "DISC w wax",
  "LOAD 1 flat 100000",
  "LOAD 2 ball 100000",
  "JOB a rough:w:flat:3000 finish:w:ball:3000",
  "JOB b rough:w:flat:3000 finish:w:ball:3000",
  "JOB c rough:w:flat:3000 finish:w:ball:3000",
]

// Three jobs that only fit on the cutters if the first is cut first.
pub const tight_jobs: [Str] = [
  "DISC w wax",
  "LOAD 1 ball 600",
  "LOAD 2 ball 1000",
  "JOB a finish:w:ball:600",
  "JOB b finish:w:ball:500",
  "JOB c finish:w:ball:500",
]

// Starts the mill, and runs it until it has nothing left to do.
pub fn run_night(edit state: State, check_every: Wear = 50_000) {
  given(edit state, ["START"])
  while state.has_work() { step(edit state, check_every) }
}

pub fn step(edit state: State, check_every: Wear = 50_000) {
  before = copy state
  _ = state.step(check_every)
  expect broken_rule(before, state) == none
}

pub fn broken_rule(before: State, after: State) -> Text? {
  var tx = saved_state.fake_tx("", Moment.epoch())
  saved_state.run_rules(before, after, edit tx)
  tx.broken_rule.map(rule => "{rule.text()}")
}
