import ./messages { Weighing }
import ./parcels { Client }
import ./samples { ana, day }

// Skipping a record could forget an objection or a booking.
test "replay refuses a record that it can't read, or that can't have happened" {
  var state = Warehouse.new()
  expect replay(edit state, json.encode(Event.received(day(0), :client(ana()))))
  expect not replay(edit state, "what?")
  expect not replay(edit state, json.encode(Event.booked(1, "T1")))
  expect state.clients.get("ana") == ana()
}

test "a journaled approval with no number stands for the weighing before it, and no later one" (
  weighing: Weighing,
) {
  var state = Warehouse.new()
  parcel = weighing.parcel
  state.apply(:received(day(0), :client(Client { ..ana(), id: weighing.client })))
  for number in 1..=3 {
    state.apply(:received(day(0), :weigh(Weighing { ..weighing, photo: "{number}.jpg" })))
    misnamed = Approval { parcel, weighing: number - 1 }
    expect not replay(edit state, json.encode(Event.received(day(0), :approve(misnamed))))
    expect not state.stored[parcel].is_approved
    expect replay(edit state, json.encode(Event.received(day(0), :approve(Approval { parcel }))))
    expect state.stored[parcel].is_approved
  }
}
