import time
import ./messages { About, Announcement, Cancellation, Hold, Objection, ShipBy }
import ./parcels { Grams, Id }
import ./samples { air, ana, day, usual_terms }

fn weighing(take parcel: Id, grams: Grams = 100, take client: Id = "ana") -> Message {
  :weigh(Weighing {
    parcel,
    client,
    bench: "1",
    photo: "a.jpg",
    description: "toys",
    grams,
    cm: [9, 9, 9],
    goods: Map(),
  })
}

fn announcement(take parcel: Id, on_day: Int) -> Message {
  due = time.date(day(on_day))
  :announce(Announcement { parcel, client: "ana", due, grams: 100, cm: [9, 9, 9], goods: Map() })
}

fn objection(take parcel: Id) -> Message { :object(Objection { parcel }) }

fn cancellation(box: Int) -> Message { :cancel(Cancellation { box }) }

// It ends 8 hours before that day begins in UTC.
fn hold_until(on_day: Int) -> Message {
  :hold(Hold { client: "ana", until: some(time.date(day(on_day))) })
}

fn ship_by(named: [Id], on_day: Int) -> Message {
  :ship_by(ShipBy { parcels: named, date: some(time.date(day(on_day))) })
}

fn Warehouse.tell(edit self, message: Message, at: Moment = day(0)) {
  @apply(:received(at, message))
}

// Ana has parcels a, b and c, and may object until day 1.
fn stocked() -> Warehouse {
  var state = Warehouse.new()
  state.tell(:client(ana()))
  state.tell(:client(Client { ..ana(), id: "bo" }))
  for id in ["a", "b", "c"] {
    state.tell(weighing(id))
    state.apply(:notified(id, day(1)))
  }

  state
}

fn Warehouse.free_at(self, now: Moment) -> Text {
  @shelves(now, usual_terms())
    .flat_map(shelf => shelf.approved)
    .map(parcel => parcel.id)
    .sorted()
    .join("")
}

test "a parcel is free to go once it's approved, or the time to object has run out" {
  var state = stocked()
  state.tell(:approve(Approval { parcel: "b" }))
  state.tell(weighing("never-notified"))
  expect state.free_at(day(1) - 1ms) == "b" and state.free_at(day(1)) == "abc"
}

test "an objection in time holds a parcel until it's settled, and a late one is rejected" {
  var state = stocked()
  state.tell(objection("a"), day(1) - 1ms)
  expect state.tell(objection("b"), day(1)) fails :too_late
  state.tell(:approve(Approval { parcel: "a" }))
  expect state.free_at(day(900)) == "bc"
  state.tell(:settle(About { parcel: "a" }))
  expect state.free_at(day(900)) == "abc"
}

test "an objection made at the last instant is still in time when it's replayed" {
  var state = stocked()
  deadline = day(1) + 999us
  state.tell(weighing("d"))
  for event in [Event.notified("d", deadline), :received(deadline - 1us, objection("d"))] {
    state.apply(json.decode_saved<Event>(json.encode(event)))
  }

  expect state.free_at(day(2)) == "abc"
}

test "weighing again opens a new window but keeps a dispute, and a repeat changes nothing" {
  var state = stocked()
  state.tell(weighing("a"), day(5))
  expect state == stocked()

  state.tell(objection("a"))
  state.tell(:approve(Approval { parcel: "b" }))
  for id in ["a", "b"] { state.tell(weighing(id, 90), day(5)) }
  expect state.free_at(day(5)) == "c"
  expect state.stored["a"].dispute is not none and state.stored["a"].parcel.arrived == day(0)
}

test "a deadline isn't moved once the client has been told it" {
  var state = stocked()
  expect state.apply(:notified("a", day(each(0, 2)))) fails :has_deadline
  state.tell(weighing("a", 90))
  state.apply(:notified("a", day(2)))
  expect state.free_at(day(1)) == "bc" and state.free_at(day(2)) == "abc"
}

test "a parcel never changes hands, and needs a client who is known" {
  var state = stocked()
  state.tell(announcement("d", 3))
  expect state.tell(weighing(each("a", "d"), client: "bo")) fails :other_client
  expect state.tell(weighing("e", client: "nobody")) fails :unknown_client
  expect state.tell(announcement("a", 3)) fails :already_arrived
  expect state.tell(objection("d")) fails :unknown_parcel
}

test "an announced parcel is expected until its day ends in Shenzhen, or it's removed" {
  var state = stocked()
  state.tell(announcement("d", 3))
  expect state.shelves(day(3) + 15h, usual_terms())[0].expected.map(one => one.ready_at)
    == [day(4) + 16h]
  expect state.shelves(day(3) + 16h, usual_terms())[0].expected.is_empty()
  for parcel in ["a", "d"] { state.tell(:remove(About { parcel })) }
  expect state.shelves(day(2), usual_terms())[0].expected.is_empty()
    and state.free_at(day(2)) == "bc"
}

fn Warehouse.packing(self, ids: [Str], now: Moment = day(1)) -> Event? {
  packed = try PackedBox.of(ana(), ids.map(id => @stored[id].parcel), [air()])
  :packed(Shipment { packed, packed_at: now, storage: ids.map(_ => Yuan.units(0)), key: "k" })
}

fn Warehouse.box_up(edit self, ids: [Str], now: Moment = day(1)) {
  @apply(@packing(ids, now) else panic("they fit in a box"))
}

test "a box that was planned before something changed isn't packed" {
  var state = stocked()
  planned = state.packing(["a", "b"]) else panic("they fit in a box")
  changes = [
    objection("a"),
    weighing("a", 5000),
    :remove(About { parcel: "a" }),
    :client(Client { ..ana(), country: "DE" }),
    hold_until(2),
  ]
  state.tell(changes[each(0..5)])
  expect state.apply(planned) fails :out_of_date
}

test "a parcel isn't packed early or twice, and can't change once it's in a box" {
  var state = stocked()
  expect state.box_up(["a"], day(1) - 1ms) fails :out_of_date
  expect state.box_up(["a", "a"]) fails :out_of_date
  state.box_up(["a", "b"])
  expect state.free_at(day(1)) == "c"
  expect state.box_up(["b", "c"]) fails :out_of_date
  for message in [weighing("a", 5), :remove(About { parcel: "a" })] {
    expect state.tell(message) fails :already_boxed
  }

  state.apply(:booked(1, "T1"))
  expect state.apply(:refused(1, Refusal { reason: "no" })) fails :not_pending
  expect state.tell(cancellation(1)) fails :not_cancelable
  expect state.problem(:received(day(0), objection("a"))) is none
  expect state.apply(:printed(1)) fails :not_released
  state.apply(:released(1))
  if each(false, true) { state.apply(:printed(1)) }
  expect state.tell(objection("a")) fails :already_shipped
}

test "a hold lasts until its date begins in Shenzhen, and a new date replaces it" {
  var state = stocked()
  state.tell(hold_until(each(0, 3, 900)))
  state.tell(hold_until(5))
  state.tell(:client(Client { ..ana(), address: "Rua 1" }))
  end = day(5) - 8h
  expect state.free_at(end - 1us) == "" and state.free_at(end) == "abc"
  expect state.box_up(["a"], end - 1us) fails :out_of_date
  state.box_up(["a"], end)
}

test "a hold covers the parcels of a refused box" {
  var state = stocked()
  state.box_up(["a", "b"])
  state.tell(hold_until(5))
  state.apply(:refused(1, Refusal { reason: "no" }))
  expect state.free_at(day(4)) == "" and state.free_at(day(5)) == "abc"
}

test "a date is rejected for the first parcel at fault, or for naming none" {
  var state = stocked()
  state.box_up(["b"])
  expect state.tell(ship_by(["a", "b", "zz"], 5)) fails :already_boxed
  expect state.tell(ship_by(["a", "zz", "b"], 5)) fails :unknown_parcel
  expect state.tell(ship_by([], 5)) fails :no_parcels
  expect state.ship_by.is_empty()
}

test "a date lasts through announcing, weighing, refusal and cancellation, until removal" {
  var state = stocked()
  for message in [
    announcement("d", 2),
    ship_by(["d"], 5),
    announcement("d", 3),
    weighing("d"),
    weighing("d", 90),
  ] {
    state.tell(message)
  }

  state.apply(:notified("d", day(1)))
  state.box_up(["a", "d"])
  state.apply(:refused(1, Refusal { reason: "no" }))
  state.box_up(["d"])
  state.tell(cancellation(2))
  expect state.ship_by.get("d") == time.date(day(5))
  state.tell(:remove(About { parcel: "d" }))
  state.tell(weighing("d"))
  expect state.ship_by.is_empty()
}

test "a box that was planned while its parcel was exempt isn't packed once the hold covers it" {
  var state = stocked()
  state.tell(hold_until(5))
  state.tell(ship_by(["a"], 4))
  expect state.free_at(day(1)) == "a"
  state.tell(
    each(ship_by(["a"], 5), hold_until(4), :ship_by(ShipBy { parcels: ["a"], date: some(none) }))
  )
  expect state.box_up(["a"]) fails :out_of_date
}

test "a booked box that one dispute holds back can still be held by another" {
  var state = stocked()
  state.box_up(["a", "b"])
  state.tell(objection("a"))
  state.apply(:booked(1, "T1"))
  state.tell(objection("b"))
  state.tell(:settle(About { parcel: "a" }))
  expect state.apply(:released(1)) fails :not_releasable
  state.tell(:settle(About { parcel: "b" }))
  expect not state.is_released(1)
  state.apply(:released(1))
  expect state.is_released(1)
}

test "a blamed parcel is barred from that service until it's retried" {
  var state = stocked()
  state.box_up(["a", "b", "c"])
  state.apply(:refused(1, Refusal { reason: "magnet", parcels: ["b"] }))
  expect state.free_at(day(1)) == "abc" and state.packing(["b"]) is none
  state.box_up(["a", "c"])
  state.tell(:retry(About { parcel: "b" }))
  state.box_up(["b"])
  expect state.boxes.keys() == [2, 3]
}

test "a refusal that blames nothing in the box halves it" {
  var state = stocked()
  ids: [Str] = ["a", "b", "c"]
  for size in [3, 2, 1] {
    state.box_up(ids[..size])
    state.apply(:refused(state.last_box, Refusal { reason: "no", parcels: ["elsewhere"] }))
    expect state.packing(ids[..size]) is none
  }
}

test "after five parcels are refused together, three may share a box and four may not" {
  var state = stocked()
  ids: [Str] = ["a", "b", "c", "d", "e"]
  for id in ["d", "e"] {
    state.tell(weighing(id))
    state.apply(:notified(id, day(1)))
  }

  state.box_up(ids)
  state.apply(:refused(1, Refusal { reason: "no" }))
  expect state.packing(ids[..3]) is not none and state.packing(ids[..4]) is none
}

fn moved_to(address: Str) -> Message { :client(Client { ..ana(), address }) }

test "a box that was planned with a refusal isn't packed once that's forgotten" {
  var state = stocked()
  state.box_up(["a", "b"])
  state.apply(:refused(1, Refusal { reason: "no" }))
  planned = state.packing(["a"]) else panic("it may go alone")
  for address in ["Rua 2", ana().address] { state.tell(moved_to(address)) }
  expect state.apply(planned) fails :out_of_date
  state.box_up(["a", "b"])
}

test "a box that was sealed before a correction comes back with no refusals" {
  var state = stocked()
  state.box_up(["a", "b", "c"])
  state.apply(:refused(1, Refusal { reason: "no" }))
  state.box_up(["a", "b"])
  ending = each("refused", "blamed", "canceled", "held back")
  if ending == "held back" {
    state.tell(objection("a"))
    state.apply(:booked(2, "T2"))
  }

  sealed = state.boxes[2]
  state.tell(moved_to("Rua 2"))
  expect state.boxes[2] == sealed and state.free_at(day(1)) == "c"
  match ending {
    "refused" => state.apply(:refused(2, Refusal { reason: "no" }))
    "blamed" => state.apply(:refused(2, Refusal { reason: "no", parcels: ["a"] }))
    else => state.tell(cancellation(2))
  }

  for _, held in state.stored {
    expect held.box is none and held.last_refusal is none and held.parcel.box_limits.is_empty()
  }
}

test "a refusal counts if the details were changed back to its box's before it came" {
  var state = stocked()
  state.box_up(["a"])
  for address in ["Rua 2", ana().address] { state.tell(moved_to(address)) }
  state.apply(:refused(1, Refusal { reason: "no" }))
  expect state.packing(["a"]) is none
}
