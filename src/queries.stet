// The requests that only read.
import ./protocol { Query }
import ./state { State }

// Returns the reply, which says how many lines follow it.
pub fn run(state: State, query: Query) -> Text {
  lines = match query {
    :discs => state.discs.all().map(row => "{row.key()} {row.value().name}")
  }

  var reply = "OK {lines.size}"
  for line in lines { reply.add("\n{line}") }
  reply
}
