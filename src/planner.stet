// Packs each box whose wait is over.
import cores
import system
import tasks
import uuid
import ./boxes { PackedBox }
import ./ledger { Ledger }
import ./terms { Terms }
import ./timing
import ./warehouse { Shipment }

// Time alone closes windows, ends holds and makes parcels overdue, so the shelves are reviewed this
// often even if nothing happens.
const review_interval = 1m

pub fn run(agreed: Terms) {
  claim before Ledger.record(event) {
    event is :packed(shipment) and shipment.packed.is_priced_from(agreed.services)
  }

  // Deadlines are judged by the inbox's time, and not the clock's.
  claim before Ledger.record(event) {
    event is :packed(shipment)
      and any Ledger.survey(_) returned found {
        found is some(survey) and survey.as_of == shipment.packed_at
      }
  }

  while ledger.inbox_read.wait_for_item(() => Ledger.survey(agreed)) is :ok(survey) {
    for shelf in survey.shelves {
      // The search runs on another thread, so that the benches and the bookings aren't held up.
      plan = cores.compute(() => timing.plan(shelf, agreed, survey.as_of)) else return
      prove every packed in plan.send { packed.is_priced_from(agreed.services) }
      for packed in plan.send { seal(packed, agreed, survey.as_of) }
    }

    _ = ledger.changed.wait_until(review_interval, () => Ledger.version() != survey.version)
    if tasks.is_canceled() { return }
  }
}

// A box that has gone out of date, or has an objection waiting, is dropped until the next review.
fn seal(packed: PackedBox, agreed: Terms, now: Moment) {
  if not ledger.inbox_read.wait_until(() => Ledger.is_inbox_read()) { return }
  storage = packed.contents.map(parcel => agreed.storage_until(parcel, now))
  key = "{uuid.v4(Random.bytes(16))}"
  if Ledger.record(:packed(Shipment { packed, packed_at: now, storage, key })) is none {
    count = system.unquoted_line(packed.contents.size.with_noun("parcel", "parcels"))
    Log.line("packed {count} for {packed.client.id}, by {packed.service.id} at {packed.freight}")
  }
}
