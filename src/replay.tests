import ./boxes { PackedBox }
import ./messages { Objection, Weighing }
import ./parcels { Client, Parcel }
import ./samples { ana, day, usual_terms }
import ./warehouse { Shipment }

// Ana may object to her parcel, a, until day 1.
fn with_one_parcel() -> Warehouse {
  weighing = Weighing {
    parcel: "a",
    client: "ana",
    bench: "1",
    photo: "a.jpg",
    description: "toys",
    grams: 1000,
    cm: [9, 9, 9],
    goods: Map(),
  }

  var state = Warehouse.new()
  state.apply(:received(day(0), :client(ana())))
  state.apply(:received(day(0), :weigh(weighing)))
  state.apply(:notified("a", day(1)))
  state
}

// Skipping a record could forget an objection or a booking.
test "replay refuses a record that it can't read, or that can't have happened" {
  var state = Warehouse.new()
  expect apply_saved(edit state, json.encode(Event.received(day(0), :client(ana()))))
  expect not apply_saved(edit state, "what?")
  expect not apply_saved(edit state, json.encode(Event.booked(1, "T1")))
  expect state.clients.get("ana") == ana()
}

test "a journaled approval with no number stands for the weighing before it, and no later one" (
  weighing: Weighing,
) {
  var state = Warehouse.new()
  parcel = weighing.parcel
  state.apply(:received(day(0), :client(Client { ..ana(), id: weighing.client })))
  for number in 1..=3 {
    state.apply(:received(day(0), :weigh(Weighing { ..weighing, photo: "{number}.jpg" })))
    misnamed = Approval { parcel, weighing: number - 1 }
    expect not apply_saved(edit state, json.encode(Event.received(day(0), :approve(misnamed))))
    expect not state.stored[parcel].is_approved
    expect apply_saved(
      edit state,
      json.encode(Event.received(day(0), :approve(Approval { parcel }))),
    )
    expect state.stored[parcel].is_approved
  }
}

test "a journaled box may differ from the records in its parcels' refusals, but not their weights" {
  grams = each(1000, 999)
  var state = with_one_parcel()
  barred = Parcel { ..state.stored["a"].parcel, grams, box_limits: Map.of_pairs([("air", 0)]) }
  packed = PackedBox.of(ana(), [barred], usual_terms().services) else panic("special takes it")
  saved = json.encode(Event.packed(Shipment { packed, packed_at: day(1), storage: [5], key: "k" }))
  expect apply_saved(edit state, saved) == (grams == 1000)
  if grams == 1000 {
    sealed = state.boxes[1].shipment
    expect sealed.packed.service.id == "special" and sealed.key == "k"
    expect sealed.packed.freight == 170 and sealed.packed.alone == packed.alone
  }

  expect state.stored["a"].parcel.box_limits.is_empty()
}

test "a list that was printed with no release counts as one, unless its box couldn't have gone" {
  (is_booked, is_disputed) = (each(true, false), each(false, true))
  var state = with_one_parcel()
  packed = PackedBox.of(ana(), [state.stored["a"].parcel], usual_terms().services)
    else panic("air takes it")
  state.apply(:packed(Shipment { packed, packed_at: day(1), storage: [5], key: "k" }))
  objection = Event.received(day(0), :object(Objection { parcel: "a" }))
  if is_booked { state.apply(:booked(1, "T1")) }
  if is_disputed { state.apply(objection) }
  has_gone = is_booked and not is_disputed
  expect apply_saved(edit state, json.encode(Event.printed(1))) == has_gone
  expect state.is_released(1) == has_gone
    and (state.problem(objection) is :already_shipped) == has_gone
  if has_gone { expect state.boxes[1].stage == :listed("T1") }
}
