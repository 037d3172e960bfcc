// consolidate run FOLDER
import cli
import io
import settings
import sockets
import tasks
import ./booking
import ./folders { Folders }
import ./gateway { Gateway }
import ./inbox
import ./ledger { Ledger }
import ./planner
import ./printing
import ./terms { Terms }

// Holds suppliers' parcels for overseas clients, and ships them in combined boxes.
data Options { command: Command }

type Command =
  | run(folder: cli.File)  // take in parcels, and pack, book and print boxes, until stopped

Options is cli.Cli { command as "COMMAND" }

const time_to_stop = 5s

fn work(layout: Folders, agreed: Terms, carriers: Gateway) {
  layout.create()
  with Ledger = ledger.open(layout.of(:journal)) {
    _ = tasks.all(
      () => inbox.watch(layout, agreed),
      () => planner.run(agreed),
      () => booking.run(carriers),
      () => printing.run(layout),
    )
  }
}

// Every step is safe to cut short, so a signal just cancels the tasks.
fn work_until_signal(layout: Folders, agreed: Terms, carriers: Gateway) {
  _ = sockets.until_signal([:int, :term, :hup], time_to_stop, () => {
    work(layout, agreed, carriers) catch e {
      if not tasks.is_canceled() { fail e }
    }
  })
}

fn main() -> u8 {
  options = cli.read<Options>("consolidate") catch e { return cli.report(e) }
  layout = match options.command {
    :run(folder) => Folders { top: folder.path() }
  }

  agreed = settings.json_file<Terms>(layout.terms()) catch e {
    return io.report(2, "consolidate: {e}")
  }

  carriers = gateway.from_env() catch e { return io.report(2, "consolidate: {e}") }
  work_until_signal(layout, agreed, carriers) catch e { return io.report(1, "consolidate: {e}") }
  0
}
