import ./samples { ana, day }

// Skipping a record could forget an objection or a booking.
test "replay refuses a record that it can't read, or that can't have happened" {
  var state = Warehouse.new()
  expect replay(edit state, json.encode(Event.received(day(0), :client(ana()))))
  expect not replay(edit state, "what?")
  expect not replay(edit state, json.encode(Event.booked(1, "T1")))
  expect state.clients.get("ana") == ana()
}
