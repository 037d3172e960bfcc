// Brings the records back from the journal. All of the care for journals that earlier versions
// wrote is here, so the records themselves only take events as today's worker would write them.
import json
import ./messages { Approval }
import ./warehouse { Event, Warehouse }

// Returns false if the event can't be read, or can't have happened.
pub fn apply_saved(edit state: Warehouse, saved: [u8]) -> Bool {
  event = json.decode_saved<Event>(saved) catch _ { return false }
  apply_in_todays_form(edit state, event) catch _ { return false }
  true
}

fn apply_in_todays_form(edit state: Warehouse, take event: Event) {
  // Before boxes were released, a list was printed straight after the booking.
  if event is :printed(number) and not state.is_released(number) { state.apply(:released(number)) }

  state.apply(with_refusals_on_record(with_weighing_named(event, state), state))
}

// A journaled approval with no number was taken for the weighing that was then the latest. That's
// the first, unless the journal is from before weighings had numbers.
fn with_weighing_named(take event: Event, state: Warehouse) -> Event {
  :received(at, :approve(Approval { parcel, weighing: none })) = event else return event
  :received(at, :approve(Approval { parcel, weighing: state.stored.get(parcel)?.weighing_number }))
}

// In a journal from before corrections forgot refusals, a box's parcels may carry some that the
// records no longer have. That box was sealed all the same, and may have been booked.
fn with_refusals_on_record(take event: Event, state: Warehouse) -> Event {
  if edit event is :packed(shipment) {
    for at in 0..shipment.packed.contents.size {
      held = state.stored.get(shipment.packed.contents[at].id) else continue
      shipment.packed.set_box_limits_for_replay(at, held.parcel.box_limits)
    }
  }

  event
}
