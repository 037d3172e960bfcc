// Long drawn histories, with two clients and boxes of several parcels, run beside a plain model.
import json
import random { Rng }
import time
import ./messages {
  About, Announcement, Approval, Cancellation, Hold, Message, Objection, ShipBy, Weighing,
}
import ./model { Carton, Model, midnight }
import ./packing { pack }
import ./parcels { Client, Id, Yuan }
import ./samples { ana, day, usual_terms }
import ./terms { Terms }
import ./warehouse { Event, Refusal, SealedBox, Shipment, Stage, Warehouse }

const client_ids: List<Id> = ["ana", "bo"]
const objection_time = 24h

type History {
  rng: Rng,
  agreed: Terms,
  now: Moment = day(0),
  live: Warehouse = Warehouse.new(),
  replayed: Warehouse = Warehouse.new(),
  plain: Model = Model {},
  planned: List<Shipment> = [],  // These may go out of date before they're packed.
  seen: Set<Text> = Set(),
}

// Some have begun already.
fn History.draw_date(edit self) -> time.Date? {
  if @rng.below(4) == 0 { none } else { time.date(@now + 24h * (@rng.below(4) - 1)) }
}

fn History.draw_message(edit self, number: Int) -> Message {
  parcel: Id = "p{number}"
  client = client_ids[(number + @rng.below(12) / 11) % 2]  // Now and then it's the wrong one.
  grams = 1500 * (1 + @rng.below(3))
  goods = Map<Text, parcels.Count>.of_pairs([("battery", @rng.below(4) / 3)])
  cm: [parcels.Centimeters; 3] = [10 + @rng.below(2), 9, 8]
  match @rng.below(24) {
    0 => :client(Client { ..ana(), id: client, address: "Rua {@rng.below(3)}" })
    1..=2 => :announce(Announcement {
      parcel,
      client,
      due: time.date(@now + 12h * @rng.below(4)),
      grams,
      cm,
      goods,
    })
    3..=8 => :weigh(Weighing {
      parcel,
      client,
      bench: "1",
      photo: "p.jpg",
      description: "toys",
      grams,
      cm,
      goods,
    })
    9..=14 => :approve(Approval { parcel, weighing: @plain.latest_weighing(parcel) })
    15 => :object(Objection { parcel, reason: "dent {@rng.below(2)}" })
    16..=17 => :settle(About { parcel })
    18 => :retry(About { parcel })
    19 => :approve(Approval { parcel, weighing: [none, some(1), some(2), some(3)][@rng.below(4)] })
    20 => :hold(Hold { client: [client, "nobody"][@rng.below(8) / 7], until: some(@draw_date()) })
    21..=22 => {
      named = List.filled_by(@rng.below(4), _ => Id("p{number + @rng.below(2)}"))
      :ship_by(ShipBy { parcels: named, date: some(@draw_date()) })
    }
    else => :remove(About { parcel })
  }
}

// Events fall on a few recent parcels and boxes, so that they often meet.
fn History.take_turn(edit self, turn: Int) {
  number = turn / 25 + @rng.below(8)
  box = @plain.cartons_made - @rng.below(3)
  match @rng.below(42) {
    0..=1 => @now += 8h  // This lands on deadlines exactly, and on midnight in Shenzhen.
    2..=3 => @plan_boxes(turn)
    4..=7 => if @planned.pop() is some(shipment) { @offer(:packed(shipment)) }
    8..=12 => @offer(:notified("p{number}", @now + objection_time))
    13 => @offer(:booked(box, "T{turn}"))
    14..=16 => {
      blamed = List.filled_by(1 + @rng.below(4), step => "p{number - step}")
      @offer(:refused(box, Refusal { reason: "no", parcels: blamed }))
    }
    17 => {
      if turn % 2 == 1 { @offer(:printed(box)) }  // This is usually too early.
      @offer(:released(box))
      if turn % 2 == 1 { @offer(:printed(box)) }
    }
    18..=19 => @offer(:received(@now, :cancel(Cancellation { box })))
    else => {
      event = Event.received(@now, @draw_message(number))
      for _ in 0..1 + @rng.below(2) { @offer(event) }
    }
  }

  @compare_records()
  @compare_shelves()
}

fn History.plan_boxes(edit self, turn: Int) {
  @planned.clear()
  for shelf in @live.shelves(@now, @agreed) {
    for packed in pack(shelf.client, shelf.approved, usual_terms().services) {
      packed_at = @now - 8h * (@rng.below(4) / 3)  // Some are packed too early.
      @planned.push(Shipment {
        packed,
        packed_at,
        storage: packed.contents.map(_ => Yuan.units(turn)),
        key: "k{turn}",
      })
    }
  }

  @rng.shuffle(edit @planned)
}

// An event that passed the check and then panicked would do so again at every start.
fn History.offer(edit self, event: Event) {
  is_taken = @plain.offer(event)
  expect (@live.problem(event) is none) == is_taken
  @note(event, is_taken)
  if not is_taken { return }
  @live.apply(event)
  @replayed.apply(json.decode_saved<Event>(json.encode(event)))

  // A crash can deliver a message twice, which must change nothing. Only `live` gets this repeat.
  if event is :received(_, _) and @live.problem(event) is none { @live.apply(event) }
}

fn as_sealed_box(carton: Carton) -> SealedBox {
  stage: Stage = match carton.tracking {
    none => :unconfirmed
    some(tracking) if carton.is_listed => :listed(tracking)
    some(tracking) if carton.is_released => :released(tracking)
    some(tracking) => :booked(tracking)
  }

  SealedBox { shipment: carton.shipment, stage }
}

fn History.compare_records(self) {
  expect @replayed == @live
  expect @live.clients == @plain.clients and @live.stored.size == @plain.items.size
  for id, item in @plain.items {
    held = @live.stored[id]
    expect held.parcel == item.parcel() and held.box == @plain.box_of(id)
    expect (held.last_refusal is none) == item.limits.is_empty()
    expect held.weighing_number == @plain.latest_weighing(id)
    expect (held.object_by, held.is_approved, held.dispute)
      == (item.deadline, item.is_approved, item.dispute)
  }

  expect @live.boxes == Map.of(@plain.cartons, carton => (carton.number, as_sealed_box(carton)))
  for carton in @plain.cartons {
    expect @live.is_released(carton.number) == carton.is_released
  }

  to_print = @plain.cartons.filter(one => one.tracking is not none and not one.is_listed)
  expect @live.unlisted.sorted() == to_print.map(carton => carton.number)
}

fn History.compare_shelves(self) {
  shelves = @live.shelves(@now, @agreed)
  expect @replayed.shelves(@now, @agreed) == shelves
  var shown = List<Text>()
  for shelf in shelves {
    client = shelf.client.id
    expect shelf.client == @plain.clients[client]
    for one in shelf.approved + shelf.expected.map(each => each.parcel) {
      expect shelf.limits.get(one.id) == @plain.limit(one.id, @agreed.longest_wait_days)
    }

    for one in shelf.approved { shown.push("{client} {one.id} {one.grams} now") }
    for one in shelf.expected {
      shown.push("{client} {one.parcel.id} {one.parcel.grams} {one.ready_at}")
    }
  }

  expect shown.sorted() == client_ids.flat_map(client => @plain_shelf(client)).sorted()
}

fn History.plain_shelf(self, client: Str) -> List<Text> {
  var ready = List<Text>(), later = List<Text>()
  for id, item in @plain.items {
    if item.weighing.client != client or @plain.is_held(id, client, @now) { continue }
    line = "{client} {id} {item.weighing.grams}"
    if @plain.may_go(id, @now) {
      ready.push("{line} now")
    } else if @plain.is_on_shelf(id) and item.dispute is none {
      later.push("{line} {item.deadline else (@now + objection_time)}")
    }
  }

  for news in @plain.coming {
    arrival = midnight(news.due) + 24h
    if news.client == client and @now < arrival and not @plain.is_held(news.parcel, client, @now) {
      later.push("{client} {news.parcel} {news.grams} {arrival + objection_time}")
    }
  }

  if ready.is_empty() { [] } else { ready + later }
}

// Notes what happens to boxes of several parcels, to show that the histories reach those cases.
fn History.note(edit self, event: Event, is_taken: Bool) {
  if event is :packed(shipment) and shipment.packed.contents.size > 1 {
    @seen.add(if is_taken { "packed for {shipment.packed.client.id}" } else { "out of date" })
  }

  if is_taken and event is :received(_, :cancel(Cancellation { box })) {
    shipment = @live.boxes[box].shipment
    if shipment.packed.contents.size < 2 { return }
    @seen.add(if @live.is_held_back(box) { "canceled in dispute" } else { "canceled" })
  }

  if is_taken and event is :booked(box, _) | :refused(box, _) {
    packed = @live.boxes[box].shipment.packed
    contents = packed.contents
    if contents.size < 3 { return }
    @seen.add(match event {
      :refused(_, _) if not @plain.clients.values().has(packed.client) =>
        "refused under old details"
      :refused(_, refusal) if contents.any(one => refusal.parcels.has(one.id)) => "blamed"
      :refused(_, _) => "halved"
      else => "booked"
    })
  }
}

fn run_history(seed: u64) -> Set<Text> {
  longest_wait_days = [none, some(parcels.Count(0)), some(2)][Int(seed % 3)]
  var history = History {
    rng: random.new(seed),
    agreed: Terms { ..usual_terms(), longest_wait_days },
  }

  for id in client_ids {
    history.offer(:received(day(0), :client(Client { ..ana(), id })))
  }

  for turn in 0..300 { history.take_turn(turn) }
  history.seen
}

test "any history agrees with the plain model at each step, and with its own replay" (seed: u64) {
  _ = run_history(seed)
}

test "the histories reach all that can happen to a box of several parcels" {
  var seen = Set<Text>()
  for seed in 0..200 { seen.add_all(run_history(u64(seed))) }
  expect seen.keys().sorted().join(", ")
    == "blamed, booked, canceled, canceled in dispute, halved, out of date, packed for ana, "
      + "packed for bo, refused under old details"
}
