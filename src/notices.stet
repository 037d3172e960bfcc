// Writes the notice that tells a client of a weighing, and so starts their time to object.
import io
import ./documents
import ./folders { Folders }
import ./ledger { Ledger }
import ./terms { Terms }

// The last run may have stopped between a weighing and its notice, and the message may be gone.
pub fn write_missing(layout: Folders, agreed: Terms) {
  for id in Ledger.awaiting_notice() { notify(id, layout, agreed) }
}

// The time to object starts only once the notice is on disk.
pub fn notify(id: Str, layout: Folders, agreed: Terms) {
  claim before Ledger.record(event) {
    io.save returned _
      and event is :notified(_, end)
      and any Clock.now() returned now { end == now + 1h * agreed.objection_hours }
  }

  held = Ledger.stored(id) else panic("only the inbox's task removes parcels")
  if held.object_by is not none { return }
  object_by = Clock.now() + agreed.objection_time()
  name = "{held.parcel.client}.{id}.txt"
  io.save(layout.file(:notices, name), documents.notice(held, object_by))
  ledger.record_own(:notified(id, object_by))
}
