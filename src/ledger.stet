// The state that the worker's tasks share. Each event is checked, synced to the journal and applied
// with no other task running in between, so no task acts on something that a crash could undo.
import error
import json
import tasks
import server/wal
import ./boxes { PackedBox }
import ./replay
import ./terms { Terms }
import ./timing { Shelf }
import ./warehouse { Event, Problem, Shipment, Stored, Warehouse }

const journal_name = "events"

pub const changed = tasks.Notify.new()
pub const inbox_read = tasks.Notify.new()

pub shared port Ledger = OpenLedger {
  record,
  disk_failure,
  stored,
  awaiting_notice,
  version,
  unreleased,
  mark_inbox_read,
  is_inbox_read,
  survey,
  pending_after,
  has_box,
  may_offer,
  next_to_print,
}

pub type OpenLedger {
  state: Warehouse,
  journal: wal.BlockingLog,
  events_recorded: Int = 0,
  last_look: InboxLook? = none,  // none at the start, and while a batch is partly taken
  failure: error.Error? = none,
}

// What was known of the inbox when its last batch of messages ended.
data InboxLook {
  taken_up_to: Moment,  // every message from before this has been taken
  objected: Set<Text>,  // the parcels named by objections that are still waiting
}

// A shelf as of a time before which every message in the inbox has been taken. Only `survey` makes
// one.
pub type Snapshot { pub readonly shelf: Shelf, pub readonly as_of: Moment }

pub data Survey { version: Int, snapshots: List<Snapshot> }

// Fails with :busy if another worker has this journal.
pub fn open(folder: Path) -> OpenLedger {
  var state = Warehouse.new()
  journal = wal.open_blocking(folder, journal_name, saved => replay.apply_saved(edit state, saved))
  if not journal.is_ok() {
    fail error.other("the disk has no room to recover the journal")
  }

  OpenLedger { state, journal }
}

// This takes no lock, so it can run beside the worker.
pub fn read_saved(folder: Path) -> Warehouse {
  var state = Warehouse.new()
  wal.read(folder, journal_name, saved => replay.apply_saved(edit state, saved)) catch e {
    if e.cause is :missing {
      fail error.other("there's no journal, so no worker has run here")
    }

    fail e
  }

  state
}

// Returns why the event was turned down, or none once it's saved. Fails if the disk does.
pub fn OpenLedger.record(edit self, event: Event) -> Problem? fails error.Error {
  // An event is journaled before it takes effect, and only if the records accept it.
  claim before Warehouse.apply(_, _) { wal.BlockingLog.append returned _ }
  claim if (old @state).problem(event) is not none { wal.BlockingLog.append never called }

  // A message stops planning until the rest of its batch, which may hold an objection, is taken.
  claim if succeeds and result is none and event is :received(_, _) { @last_look is none }

  // No box is packed or released while an objection to it may be waiting.
  claim if succeeds and result is none {
    (if event is :packed(shipment) { (old self).has_none_waiting(shipment.packed) })
      and if event is :released(number) {
        (old @state).boxes.get(number) is some(booked)
          and (old self).has_none_waiting(booked.shipment.packed)
      }
  }

  // Nothing else is turned down, unless the records do so.
  claim if succeeds and (old @state).problem(event) is none {
    match event {
      :packed(shipment) => if (old self).has_none_waiting(shipment.packed) { result is none }
      :released(number) => if (old @state).boxes.get(number) is some(booked)
          and (old self).has_none_waiting(booked.shipment.packed) {
        result is none
      }
      else => result is none
    }
  }

  claim if fails { @failure is not none }

  if @state.problem(event) is some(problem) { return problem }
  if @might_overtake_objection(event) { return :maybe_disputed }
  @journal.append(json.encode(event)) catch e {
    @failure = e
    changed.wake_all()
    fail e
  }

  @state.apply(event) catch _ { panic("the event was just checked") }
  if event is :received(_, _) { @last_look = none }
  @events_recorded += 1
  changed.wake_all()
  none
}

fn OpenLedger.might_overtake_objection(self, event: Event) -> Bool {
  match event {
    :packed(shipment) => not @is_unopposed(shipment.packed)
    :released(number) => not @is_unopposed(@state.boxes[number].shipment.packed)
    else => false
  }
}

fn OpenLedger.is_unopposed(self, packed: PackedBox) -> Bool {
  @last_look is some(look) and not packed.contents.any(parcel => look.objected.has(parcel.id))
}

// The inbox has been looked at since the last message was taken, and had no objection to this box.
spec fn OpenLedger.has_none_waiting(self, packed: PackedBox) -> Bool {
  @last_look is some(look) and every parcel in packed.contents { not look.objected.has(parcel.id) }
}

// Records an event that no other task could have made impossible.
pub fn record_own(event: Event) {
  if Ledger.record(event) is some(problem) { panic("{problem.message}") }
}

// Fails as soon as any task can't save an event, since a task in a pool can't stop the worker.
pub fn watch_disk() {
  if changed.wait_for_item(() => Ledger.disk_failure()) is :ok(failure) { fail failure }
}

pub fn OpenLedger.disk_failure(self) -> error.Error? { @failure }
pub fn OpenLedger.stored(self, id: Str) -> Stored? { @state.stored.get(id) }
pub fn OpenLedger.has_box(self, number: Int) -> Bool { @state.boxes.has(number) }
pub fn OpenLedger.version(self) -> Int { @events_recorded }
pub fn OpenLedger.is_inbox_read(self) -> Bool { @last_look is not none }

pub fn OpenLedger.unreleased(self) -> List<Int> {
  @state.unlisted.filter(number => @state.boxes[number].stage is :booked(_))
}

pub fn OpenLedger.awaiting_notice(self) -> List<Text> {
  @state.stored.filter_map((id, held) => {
    if held.box is none and held.object_by is none { id } else { none }
  })
}

pub fn OpenLedger.mark_inbox_read(edit self, listed_at: Moment, take objected: Set<Text>) {
  claim @last_look is some(look) and look.taken_up_to == listed_at and look.objected == old objected

  @last_look = InboxLook { taken_up_to: listed_at, objected }
  inbox_read.wake_all()
}

// Planning goes by the inbox's time and not the clock's. Otherwise a window could close while an
// objection was still waiting to be read.
pub fn OpenLedger.survey(self, agreed: Terms) -> Survey? {
  claim (result is none) == (@last_look is none)
  claim if result is some(found) {
    every each in found.snapshots { each.as_of == @last_look?.taken_up_to }
  }

  as_of = try @last_look?.taken_up_to
  var snapshots = List<Snapshot>()
  for shelf in @state.shelves(as_of, agreed) { snapshots.push(Snapshot { shelf, as_of }) }
  Survey { version: @events_recorded, snapshots }
}

// The next box after this one that isn't booked yet.
pub fn OpenLedger.pending_after(self, previous: Int) -> (Int, Shipment)? {
  claim if result is some((number, shipment)) {
    number > previous
      and @state.boxes.get(number) is some(sealed)
      and sealed.stage is :unconfirmed
      and identical(sealed.shipment, shipment)
  }

  // It skips none.
  claim every number, sealed in @state.boxes {
    if number > previous and sealed.stage is :unconfirmed {
      result is some((next, _)) and next <= number
    }
  }

  for number in previous + 1..=@state.last_box {
    sealed = @state.boxes.get(number) else continue
    if sealed.stage is :unconfirmed { return (number, sealed.shipment) }
  }

  none
}

// An unread inbox may hold an objection or a cancellation that was made while the worker was down.
pub fn OpenLedger.may_offer(self, number: Int) -> Bool {
  claim result
    == (@state.boxes.get(number) is some(sealed)
      and @has_none_waiting(sealed.shipment.packed)
      and every parcel in sealed.shipment.packed.contents {
        @state.stored[parcel.id].dispute is none
      })

  sealed = @state.boxes.get(number) else return false
  @is_unopposed(sealed.shipment.packed) and not @state.is_held_back(number)
}

// The first box whose packing list is due, with its tracking number.
pub fn OpenLedger.next_to_print(self) -> (Int, Shipment, Text)? {
  claim if result is some((number, shipment, tracking)) {
    @state.has_shipped(number)
      and identical(shipment, @state.boxes[number].shipment)
      and @state.boxes[number].stage == :released(tracking)
  }

  for number in @state.unlisted {
    sealed = @state.boxes[number]
    if sealed.stage is :released(tracking) { return (number, sealed.shipment, tracking) }
  }

  none
}
