// Packs each box whose wait is over. Each client is planned in a task of its own, since a large
// shelf can take minutes.
import cores
import queue
import system
import tasks
import uuid
import ./boxes { PackedBox }
import ./ledger { Ledger, Snapshot, Survey }
import ./terms { Terms }
import ./timing
import ./warehouse { Shipment }

// Time alone closes windows, ends holds and makes parcels overdue, so the shelves are reviewed this
// often even if nothing happens.
const review_interval = 1m

const panic_exit_code = 101

// The clients who are being planned. Each has one plan under way at a time.
shared port Planning = BusyClients { begin, end, is_busy }

type BusyClients { ids: Set<Text> = Set() }

fn BusyClients.begin(edit self, client: Str) -> Bool { @ids.add(client) }
fn BusyClients.is_busy(self, client: Str) -> Bool { @ids.has(client) }

fn BusyClients.end(edit self, client: Str) {
  @ids.swap_remove(client)
  ledger.changed.wake_all()
}

pub fn run(agreed: Terms) {
  claim before Ledger.record(event) {
    event is :packed(shipment) and shipment.packed.is_priced_from(agreed.services)
  }

  with Planning = BusyClients {} {
    queue.Queue<Snapshot>.new(1).feed_workers(
      max_tasks: tasks.unlimited,
      start => while ledger.inbox_read.wait_for_item(() => Ledger.survey(agreed)) is :ok(survey) {
        review(survey, start)
      },
      snapshot => {
        plan_or_quit(snapshot, agreed)
        Planning.end(snapshot.shelf.client.id)
      },
    )
  }
}

// Starts a plan for each shelf as soon as its client's last one has ended. Returns once the survey
// is out of date.
fn review(take survey: Survey, start: fn(take Snapshot) -> Bool) {
  expires = Clock.monotonic() + review_interval
  var waiting = take survey.snapshots
  loop {
    // `start` may wait, and a plan that ended meanwhile would outdate its client's snapshot.
    var begun = List<Snapshot>()
    for snapshot in replace(edit waiting, []) {
      if Planning.begin(snapshot.shelf.client.id) {
        begun.push(snapshot)
      } else {
        waiting.push(snapshot)
      }
    }

    for snapshot in take begun {
      if not start(snapshot) { return }
    }

    is_in_time = ledger.changed.wait_until(expires - Clock.monotonic(), () => {
      Ledger.version() != survey.version
        or waiting.any(snapshot => not Planning.is_busy(snapshot.shelf.client.id))
    })

    if not is_in_time or Ledger.version() != survey.version { return }
  }
}

// A pool would outlive a panic, and that client's parcels would be left behind without a word.
fn plan_or_quit(snapshot: Snapshot, agreed: Terms) {
  tasks.isolated(() => plan(snapshot, agreed)) catch e {
    // If it's the disk that failed, `ledger.watch_disk` stops the worker.
    if e is tasks.StopReport(report) and not tasks.is_canceled() {
      Log.line("planning for {snapshot.shelf.client.id} failed: {report}")
      tasks.quit(panic_exit_code)
    }
  }
}

fn plan(snapshot: Snapshot, agreed: Terms) {
  // Deadlines are judged by the inbox's time, and not the clock's.
  claim before Ledger.record(event) {
    event is :packed(shipment) and shipment.packed_at == snapshot.as_of
  }

  // The search runs on another thread, so that no other task is held up.
  decided = cores.compute(() => timing.plan(snapshot.shelf, agreed, snapshot.as_of)) else return
  prove every packed in decided.send { packed.is_priced_from(agreed.services) }
  for packed in decided.send { seal(packed, agreed, snapshot.as_of) }
}

// A box that has gone out of date, or has an objection waiting, is dropped until the next review.
fn seal(packed: PackedBox, agreed: Terms, now: Moment) {
  if not ledger.inbox_read.wait_until(() => Ledger.is_inbox_read()) { return }
  storage = packed.contents.map(parcel => agreed.storage_until(parcel, now))
  key = "{uuid.v4(Random.bytes(16))}"
  if Ledger.record(:packed(Shipment { packed, packed_at: now, storage, key })) is none {
    count = system.unquoted_line(packed.contents.size.with_noun("parcel", "parcels"))
    Log.line("packed {count} for {packed.client.id}, by {packed.service.id} at {packed.freight}")
  }
}
