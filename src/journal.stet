// What the mill has done, and how long it has worked. Its clock stands still while it's idle.
import server/store

const max_events = 100_000  // Older ones are forgotten.

pub data Event { seconds: Size, text: Text }

pub type Journal {
  pub readonly seconds: Size = 0,
  pub readonly events: store.Table<Int, Event> = store.Table(max_rows: max_events),
  recorded: Size = 0,
}

pub Journal is store.Tables

pub fn Journal.new() -> Journal { Journal {} }

// Records something that begins now, and moves the clock to its end.
pub fn Journal.record(edit self, text: Str, seconds: Size = 0) {
  @recorded += 1
  @events.remove(@recorded - max_events)
  @events.insert(@recorded, Event { seconds: @seconds, text })
  @seconds += seconds
}

pub fn clock_text(seconds: Size) -> Text {
  "{seconds / 3600}:{(seconds / 60 % 60).zero_pad(2)}:{(seconds % 60).zero_pad(2)}"
}

expect clock_text(100 * 3600 + 61) == "100:01:01"

test "only the latest events are kept" {
  var journal = Journal.new()
  for _ in 0..=max_events { journal.record("mount z1") }
  expect journal.events.size() == max_events
  expect not journal.events.has(1) and journal.events.has(2)
}
