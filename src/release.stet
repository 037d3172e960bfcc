// Releases booked boxes for their packing lists. An objection counts from when it's written, so a
// box has to wait for a look at the inbox that begins after its booking. That comes at the end of
// each batch, so a long batch or a half-written file makes a packing list late.
import ./folders { Folders }
import ./ledger { Ledger }
import ./letters

// Objections may have come while the batch was being taken. They wait their turn, but their parcels
// go no further meanwhile. Waiting for an empty inbox instead would let any stream of messages stop
// every box.
pub fn look_and_release(listed_at: Moment, layout: Folders) {
  claim before Ledger.mark_inbox_read(_, objected) {
    last letters.list returned waiting and every letter in waiting {
      if letter.message is some(:object(objection)) { objected.has(objection.parcel) }
    }
  }

  // A box is released only on a listing that began after it was booked.
  claim before Ledger.unreleased() { not letters.list called }
  claim before Ledger.record(event) {
    event is :released(number)
      and (last Ledger.unreleased returned booked and booked.has(number))
      and Ledger.mark_inbox_read called
  }

  booked = Ledger.unreleased()
  var objected = Set<Text>()
  for letter in letters.list(layout) {
    if letter.message is some(:object(objection)) { objected.add(objection.parcel) }
  }

  Ledger.mark_inbox_read(listed_at, objected)

  // The ledger turns down those that are held back or objected to.
  for number in booked.sorted() { _ = Ledger.record(:released(number)) }
}
