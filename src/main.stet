// mill --listen HOST:PORT [--data DIR] [--speed N] [--check-every POINTS] [--flawed PERCENT]
//
// A simulated dental mill, with a line-based protocol over TCP. README.md lists the commands.
import cli
import net
import semaphore
import system
import tasks
import server/listener
import server/saved_state
import ./runner { Speed }
import ./state { database }
import ./talk
import ./units { Percent, Wear }

data Options is cli.Cli {
  listen: net.Address,         // where clients connect
  data: cli.File?,             // the folder that holds the mill's state (data by default)
  speed: Speed = 60,           // how many times faster than a real mill to run
  check_every: Wear = 50_000,  // the wear after which a cutter is checked for breakage
  flawed: Percent = 10,        // the percentage of new cutters that will snap at a random point
}

fn serve(options: Options) {
  address = options.listen
  settings = talk.Settings {
    flawed: options.flawed,
    check_every: options.check_every,
    speed: options.speed,
  }

  has_listened = listener.serve(
    address.host,
    address.port,
    talk.options,
    port => Console.line("listening on {address.line_with_port(port)}"),
    connection => talk.handle_connection(edit connection, settings),
    talk.send_goodbye,
    background: () => runner.run(options.speed, options.check_every),
  )
  if not has_listened { tasks.quit(1) }
}

// The exit code is 2 for a bad option, 3 if the data is in use, 4 if it's damaged, and 1 for any
// other failure.
fn main() {
  system.private_file_modes()  // so that this machine's other users can't read what it saves
  options = cli.read<Options>("mill")
  data: Path = options.data?.path() else "data"
  with saved_state.Store = database.open_in(data, saved_state.Options {}) {
    with talk.WaitPlaces = talk.new_wait_places(),
        runner.LatestStep = runner.StepSlot.new(),
        runner.StepLock = semaphore.Semaphore.new(1) {
      database.upkeep().run(() => serve(options))
    }
  }
}
