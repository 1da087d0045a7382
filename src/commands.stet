// The requests that write. Each edits a draft of the State, which is discarded if the request is
// rejected.
import ./protocol { Command }
import ./state { State }

// Returns the reply.
pub fn run(edit state: State, command: Command) -> Text {
  match command {
    :add_disc(disc, material) => state.add_disc(disc, material)
    :load(pocket, kind, life) => return "OK {state.load_cutter(pocket, kind, life)}"
    :remove(pocket) => state.remove_cutter(pocket)
  }

  "OK"
}
