// The state that the worker's tasks share. Each event is checked, synced to the journal and applied
// with no other task running in between, so no task acts on something that a crash could undo.
import error
import json
import server/wal
import ./warehouse { Event, Problem, Stored, Warehouse }

const journal_name = "events"

pub shared port Ledger = OpenLedger { record, stored }

pub type OpenLedger { state: Warehouse, journal: wal.BlockingLog }

// Fails with :busy if another worker has this journal.
pub fn open(folder: Path) -> OpenLedger {
  var state = Warehouse.new()
  journal = wal.open_blocking(folder, journal_name, saved => replay(edit state, saved))
  if not journal.is_ok() {
    fail error.other("the disk has no room to recover the journal")
  }

  OpenLedger { state, journal }
}

fn replay(edit state: Warehouse, saved: [u8]) -> Bool {
  state.apply(json.decode_saved<Event>(saved)) catch _ { return false }
  true
}

// Returns why the event was turned down, or none once it's saved. Fails if the disk does.
pub fn OpenLedger.record(edit self, event: Event) -> Problem? fails error.Error {
  if @state.problem(event) is some(problem) { return problem }
  @journal.append(json.encode(event))
  @state.apply(event) catch _ { panic("the event was just checked") }
  none
}

pub fn OpenLedger.stored(self, id: Str) -> Stored? { @state.stored.get(id) }
