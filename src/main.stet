// consolidate run FOLDER
// consolidate status FOLDER
import cli
import io
import settings
import sockets
import tasks
import ./booking
import ./folders { Folders }
import ./gateway { Gateway }
import ./inbox
import ./ledger { Ledger }
import ./planner
import ./printing
import ./status
import ./terms { Terms }

// Every box that the worker packs is priced from the tables that it read at the start.
claim before Ledger.record(event) {
  if event is :packed(shipment) {
    any read_terms(_) returned agreed { shipment.packed.is_priced_from(agreed.services) }
  }
}

// Every booking that the worker records can be traced. An old journal may hold one that can't.
claim before Ledger.record(event) {
  if event is :booked(_, tracking) { not tracking.is_blank() }
}

// Holds suppliers' parcels for overseas clients, and ships them in combined boxes.
data Options { command: Command }

type Command =
  | run(folder: cli.File)     // take in parcels, and pack, book and print boxes, until stopped
  | status(folder: cli.File)  // list the parcels that haven't shipped, and why

Options is cli.Cli { command as "COMMAND" }

data BadSetting { message: LogLine }

const time_to_stop = 5s

fn read_terms(layout: Folders) -> Terms {
  settings.json_file<Terms>(layout.terms()) catch e { fail BadSetting { message: "{e}" } }
}

fn work(layout: Folders, agreed: Terms, carriers: Gateway) {
  claim before Ledger.record(event) {
    if event is :packed(shipment) { shipment.packed.is_priced_from(agreed.services) }
  }

  layout.create()
  with Ledger = ledger.open(layout.of(:journal)) {
    _ = tasks.all(
      () => inbox.watch(layout, agreed),
      () => planner.run(agreed),
      () => booking.run(carriers),
      () => printing.run(layout),
      () => ledger.watch_disk(),
    )
  }
}

fn run_worker(layout: Folders) {
  agreed = read_terms(layout)
  carriers = gateway.from_env() catch e { fail BadSetting { message: "{e}" } }

  // Every step is safe to cut short, so a signal just cancels the tasks.
  _ = sockets.until_signal([:int, :term, :hup], time_to_stop, () => {
    work(layout, agreed, carriers) catch e {
      if not tasks.is_canceled() { fail e }
    }
  })
}

fn print_status(layout: Folders) {
  agreed = read_terms(layout)
  io.write_stdout(status.report(ledger.read_saved(layout.of(:journal)), agreed, Clock.now()))
}

fn run(command: Command) {
  match command {
    :run(folder) => run_worker(Folders { top: folder.path() })
    :status(folder) => print_status(Folders { top: folder.path() })
  }
}

fn main() -> u8 {
  options = cli.read<Options>("consolidate") catch e { return cli.report(e) }
  run(options.command) catch e {
    if e is BadSetting(bad) { return io.report(2, "consolidate: {bad.message}") }
    return io.report(1, "consolidate: {e}")
  }

  0
}
