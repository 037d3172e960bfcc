import time
import ./messages { About, Announcement, Objection }
import ./parcels { Grams, Id }
import ./samples { ana, day }

fn weighing(take parcel: Id, grams: Grams = 100, take client: Id = "ana") -> Message {
  :weigh(Weighing {
    parcel,
    client,
    bench: "1",
    photo: "a.jpg",
    description: "toys",
    grams,
    cm: [9, 9, 9],
    goods: Map(),
  })
}

fn announcement(take parcel: Id, on_day: Int) -> Message {
  due = time.date(day(on_day))
  :announce(Announcement { parcel, client: "ana", due, grams: 100, cm: [9, 9, 9], goods: Map() })
}

fn objection(take parcel: Id) -> Message { :object(Objection { parcel }) }

fn Warehouse.tell(edit self, message: Message, at: Moment = day(0)) {
  @apply(:received(at, message))
}

// Ana has parcels a, b and c, and may object until day 1.
fn stocked() -> Warehouse {
  var state = Warehouse.new()
  state.tell(:client(ana()))
  state.tell(:client(Client { ..ana(), id: "bo" }))
  for id in ["a", "b", "c"] {
    state.tell(weighing(id))
    state.apply(:notified(id, day(1)))
  }

  state
}

fn Warehouse.free_at(self, now: Moment) -> Text {
  @shelves(now, 24h).flat_map(shelf => shelf.approved).map(parcel => parcel.id).sorted().join("")
}

test "a parcel is free to go once it's approved, or the time to object has run out" {
  var state = stocked()
  state.tell(:approve(About { parcel: "b" }))
  state.tell(weighing("never-notified"))
  expect state.free_at(day(1) - 1ms) == "b" and state.free_at(day(1)) == "abc"
}

test "an objection in time holds a parcel until it's settled, and a late one is rejected" {
  var state = stocked()
  state.tell(objection("a"), day(1) - 1ms)
  expect state.tell(objection("b"), day(1)) fails :too_late
  state.tell(:approve(About { parcel: "a" }))
  expect state.free_at(day(900)) == "bc"
  state.tell(:settle(About { parcel: "a" }))
  expect state.free_at(day(900)) == "abc"
}

test "weighing again opens a new window but keeps a dispute, and a repeat changes nothing" {
  var state = stocked()
  state.tell(weighing("a"), day(5))
  expect state == stocked()

  state.tell(objection("a"))
  state.tell(:approve(About { parcel: "b" }))
  for id in ["a", "b"] { state.tell(weighing(id, 90), day(5)) }
  expect state.free_at(day(5)) == "c"
  expect state.stored["a"].dispute is not none and state.stored["a"].parcel.arrived == day(0)
}

test "a parcel never changes hands, and needs a client who is known" {
  var state = stocked()
  state.tell(announcement("d", 3))
  expect state.tell(weighing(each("a", "d"), client: "bo")) fails :other_client
  expect state.tell(weighing("e", client: "nobody")) fails :unknown_client
  expect state.tell(announcement("a", 3)) fails :already_arrived
  expect state.tell(objection("d")) fails :unknown_parcel
}

test "an announced parcel is expected until its day ends in Shenzhen, or it's removed" {
  var state = stocked()
  state.tell(announcement("d", 3))
  expect state.shelves(day(3) + 15h, 24h)[0].expected.map(one => one.ready_at) == [day(4) + 16h]
  expect state.shelves(day(3) + 16h, 24h)[0].expected.is_empty()
  for parcel in ["a", "d"] { state.tell(:remove(About { parcel })) }
  expect state.shelves(day(2), 24h)[0].expected.is_empty() and state.free_at(day(2)) == "bc"
}
