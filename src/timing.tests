import random
import ./parcels { Centimeters, Count, Grams }
import ./samples { ana, bulk, day, packet, parcel, stepped_terms, usual_terms }
import ./tariffs { Service }

fn due(grams: Grams, on_day: Int) -> Expected {
  Expected { parcel: parcel("due{on_day}", grams), ready_at: day(on_day) }
}

fn plan_for(weights: [Grams], expected: [Expected], agreed: Terms = usual_terms()) -> Plan {
  approved = List.filled_by(weights.size, at => parcel("p{at}", weights[at]))
  plan(Shelf { client: ana(), approved, expected }, agreed, day(0))
}

test "a parcel waits while ¥50 of freight is more than ¥5 a day, and goes on a tie" {
  [wait] = plan_for([1000], [due(1000, 9)]).waits else panic("it should wait")
  expect wait.until == day(9) and wait.saving == 50 and wait.storage == 45
  expect plan_for([1000], [due(1000, 10)]).send.size == 1
  expect plan_for([1000], []).send.size == 1
}

test "each parcel in a box pays for the wait, except on its free days" {
  expect plan_for([100, 100], [due(100, 4)]).waits.size == 1
  expect plan_for([100, 100, 100], [due(100, 4)]).waits.is_empty()
  generous = Terms { ..usual_terms(), free_storage_days: 1 }
  expect plan_for([100, 100, 100], [due(100, 4)], generous).waits.size == 1
}

test "nothing waits for a parcel that can't share its box, even if storage is free" {
  free = Terms { ..usual_terms(), storage_fee: 0 }
  expect plan_for([6000], [due(6000, 1), due(99_000, 2)], free).waits.is_empty()
}

test "a full box goes while one with room waits" {
  decided = plan_for([9900, 2000], [due(1000, 1)])
  expect decided.send.map(each => each.grams()) == [9900]
  expect decided.waits.map(wait => wait.packed.grams()) == [2000]
}

test "two boxes don't both wait for the same parcel" {
  expect plan_for([6000, 6000], [due(1000, 1)]).waits.size == 1
}

test "a near arrival is waited for, and one far in the future isn't, in any order" {
  [wait] = plan_for([100], [due(100, 900_000), due(100, 2), due(9999, 1)]).waits
    else panic("it should wait")
  expect wait.until == day(2)
}

fn plan_within(limits: [(Text, Moment)], approved: [Parcel], expected: [Expected]) -> Plan {
  plan(
    Shelf { client: ana(), approved, expected, limits: Map.of_pairs(limits) },
    usual_terms(),
    day(0),
  )
}

fn Plan.waits_by_parcel(self) -> List<(Text, Moment)> {
  @waits.flat_map(wait => wait.packed.contents.map(one => (Text(one.id), wait.until))).sorted()
}

test "a box may wait until exactly its earliest limit, and otherwise goes whole" {
  approved = [parcel("a", 100), parcel("b", 100)]
  on_time = plan_within([("a", day(9)), ("b", day(2))], approved, [due(100, 2)])
  expect on_time.waits_by_parcel() == [("a", day(2)), ("b", day(2))]
  too_late = plan_within([("a", day(9)), ("b", day(2) - 1us)], approved, [due(100, 2)])
  expect too_late.waits.is_empty() and too_late.send.map(each => each.contents.size) == [2]
}

test "a box that's past its limit leaves the expected parcel to another" {
  (late, other) = [("a", "b"), ("b", "a")][each(0, 1)]
  decided = plan_within([(late, day(-1))], [parcel("a", 6000), parcel("b", 6000)], [due(1000, 1)])
  expect decided.waits_by_parcel() == [(other, day(1))] and decided.send.size == 1
}

test "the last parcel that's ready by a box's limit is tried, though others follow that day" {
  expected = [(99_000, 1), (100, 2), (100, 3), (100, 5)].map(((grams, hour)) => {
    Expected { parcel: parcel("due{hour}", grams), ready_at: day(1) + 1h * hour }
  })

  expect plan_within([("a", day(1) + 4h)], [parcel("a", 100)], expected).waits_by_parcel()
    == [("a", day(1) + 3h)]
}

test "a wait counts on an expected parcel until its limit or its ready time, whichever is later" {
  shelf = Shelf { client: ana(), approved: [parcel("a", 100)], expected: [due(100, 2)] }
  for (limit, last) in [(1, 2), (2, 2), (4, 4)] {
    limited = Shelf { ..shelf, limits: Map.of_pairs([("due2", day(limit))]) }
    ready = pack(ana(), shelf.approved, usual_terms().services)
    expect plan_until(ready, limited, usual_terms(), day(0), day(last)).waits.size == 1
    expect plan_until(ready, limited, usual_terms(), day(0), day(last) + 1us).waits.is_empty()
  }
}

// The plain parcels can share a box, and so can those with a battery, but it's dearer to mix them.
test "a limit on one box, or on the parcel that it waits for, doesn't make another go" {
  agreed = Terms { ..usual_terms(), free_storage_days: 3 }
  var shelf = Shelf {
    client: ana(),
    approved: [parcel("a", 2000), parcel("b", 2000, batteries: 1)],
    expected: [
      due(2000, 1),
      Expected { parcel: parcel("u", 2000, batteries: 1), ready_at: day(3) },
    ],
  }

  // This one pays storage, so the other's wait is best.
  shelf.approved[each(0, 1)].arrived = day(-3)
  expect plan(shelf, agreed, day(0)).waits_by_parcel() == [("a", day(3)), ("b", day(3))]
  shelf.limits[each("a", "due1")] = day(2)
  expect plan(shelf, agreed, day(0)).waits_by_parcel() == [("a", day(1)), ("b", day(3))]
}

test "two boxes don't both wait for the same parcel, though they could wait until different times" {
  approved = [parcel("a", 6000), parcel("b", 7000)]
  decided = plan_within([(each("a", "b"), day(2))], approved, [due(1000, 1), due(99_000, 3)])
  expect decided.waits.size == 1
}

test "with any limits, each parcel goes or waits within its own, and distant ones change nothing" (
  weights: [(Weight, u8); 5],
  coming: [(Weight, u8, u8); 4],
) {
  var shelf = Shelf { client: ana() }
  for at, (grams, limit) in weights {
    shelf.approved.push(parcel("p{at}", grams))
    if limit % 2 == 0 { shelf.limits["p{at}"] = day(Int(limit) % 9 - 1) }
  }

  for at, (grams, ready, limit) in coming {
    shelf.expected.push(Expected {
      parcel: parcel("e{at}", grams),
      ready_at: day(1 + Int(ready) % 6),
    })

    if limit % 2 == 0 { shelf.limits["e{at}"] = day(Int(limit) % 9 - 1) }
  }

  decided = plan(shelf, usual_terms(), day(0))
  waiting = decided.waits_by_parcel()
  sent = decided.send.flat_map(packed => packed.contents.map(one => Text(one.id)))
  expect (sent + waiting.map(pair => pair.0)).sorted().join("") == "p0p1p2p3p4"
  expect waiting.all(((id, until)) => until <= (shelf.limits.get(id) else until))

  distant = Map.of(shelf.limits.keys(), id => (id, day(6)))
  expect plan(Shelf { ..shelf, limits: distant }, usual_terms(), day(0))
    == plan(Shelf { ..shelf, limits: Map() }, usual_terms(), day(0))
}

type Weight = Int where 1 <= it <= 10_000

test "each approved parcel goes or waits, and waiting never raises the client's whole bill" (
  weights: [Weight; 6],
  coming: [(Weight, u8); 3],
) {
  services = usual_terms().services
  expected = coming.map(((grams, days)) => due(grams, 1 + Int(days) % 12))
  decided = plan_for(weights.map(grams => Grams(grams)), expected)
  waiting = decided.waits.flat_map(wait => wait.packed.contents)
  all = waiting + decided.send.flat_map(each => each.contents)
  expect all.map(each => each.id).sorted().join("") == "p0p1p2p3p4p5"

  until = decided.waits.first()?.until else return
  awaited = expected.filter(each => each.ready_at <= until).map(each => each.parcel)
  storage = Yuan.units(500 * waiting.size * ((until - day(0)).seconds() / 86_400))
  sent_now = decided.waits.sum(wait => wait.packed.freight)
  expect total_freight(pack(ana(), awaited + waiting, services)) + storage
    < total_freight(pack(ana(), awaited, services)) + sent_now
}

// Follows the plan as the worker does, reviewing the shelf whenever boxes leave it, and ships
// what's left once the expected parcel is ready. Returns the freight and storage that the client
// pays.
fn bill_for_following(approved: [Parcel], coming: Expected, agreed: Terms) -> Yuan {
  var shelf = Shelf { client: ana(), approved, expected: [coming] }, bill: Yuan = 0
  loop {
    sent = plan(shelf, agreed, day(0)).send
    if sent.is_empty() { break }
    bill += total_freight(sent)
    shelf.approved.retain(one => not sent.any(packed => packed.contents.has(one)))
  }

  bill += shelf.approved.sum(one => agreed.storage_until(one, coming.ready_at))
  bill + total_freight(pack(ana(), shelf.approved + [coming.parcel], agreed.services))
}

fn bill_without_waiting(approved: [Parcel], coming: Expected, agreed: Terms) -> Yuan {
  total_freight(
    pack(ana(), approved, agreed.services) + pack(ana(), [coming.parcel], agreed.services)
  )
}

// Each row is a parcel's weight, length and batteries.
fn measured(rows: [(Grams, Centimeters, Count)]) -> List<Parcel> {
  List.filled_by(rows.size, at => {
    (grams, length, batteries) = rows[at]
    Parcel { ..parcel("p{at}", grams, batteries), cm: [length, 30, 20] }
  })
}

// The search once broke ties by position, so it promised a grouping that it didn't find again.
test "a wait delivers the saving that it promised, though the shelf is in another order by then" {
  approved = measured([
    (500, 30, 0),
    (5500, 33, 0),
    (1500, 19, 0),
    (1500, 34, 0),
    (3000, 16, 0),
    (5500, 20, 0),
    (3000, 6, 0),
    (3000, 34, 0),
  ])
  coming = due(9500, 1)
  promised =
    plan(Shelf { client: ana(), approved, expected: [coming] }, stepped_terms(), day(0)).gain()
  expect promised > 0
  expect bill_for_following(approved, coming, stepped_terms())
    == bill_without_waiting(approved, coming, stepped_terms()) - promised
}

// One of these boxes is cheaper split in two, which at first looks like a reason to wait.
test "a saving that comes only from regrouping is taken at the next review, with no storage" {
  approved = measured([
    (4248, 33, 1),
    (3116, 40, 1),
    (1013, 29, 0),
    (1920, 21, 1),
    (5475, 36, 0),
    (898, 35, 0),
    (6797, 35, 0),
    (2524, 29, 0),
    (6069, 8, 1),
    (1946, 20, 0),
    (1310, 25, 0),
    (1369, 15, 1),
  ])
  anvil = due(99_000, 1)
  expect bill_for_following(approved, anvil, stepped_terms())
    == bill_without_waiting(approved, anvil, stepped_terms()) - 9.5
}

test "a split that merging pairs misses is found with or without a parcel to wait for" {
  approved = measured([
    (6176, 23, 0),
    (1823, 15, 1),
    (297, 24, 1),
    (2530, 14, 0),
    (5805, 25, 0),
    (6145, 18, 0),
    (4490, 38, 0),
    (3985, 12, 0),
    (1855, 3, 0),
    (2260, 1, 1),
  ])
  anvil = due(99_000, 1)
  expect bill_for_following(approved, anvil, stepped_terms()) == 2754
  expect bill_without_waiting(approved, anvil, stepped_terms()) == 2754
}

// The search lines the pillow up between the parcels that bulk has refused and those that it
// hasn't.
test "the parcels that go share one box, though one that stays hid it from the search" {
  services: List<Service> = [packet(), Service { ..bulk(), cubic_cm_per_kg: 5000 }]
  var approved = List.filled_by(7, at => parcel("p{at}", 1500))
  for edit one in approved[3..] { one.box_limits["bulk"] = 10 }
  approved.push(Parcel { ..parcel("p2-pillow", 1500), cm: [60, 45, 50] })
  expect pack(ana(), approved, services).size == 8
  limits = Map.of(approved[..7], one => (Text(one.id), day(0)))
  shelf = Shelf { client: ana(), approved, expected: [due(100, 1)], limits }
  decided = plan(shelf, Terms { ..usual_terms(), services }, day(0))
  expect decided.waits_by_parcel() == [("p2-pillow", day(1))]
  expect decided.send.map(packed => packed.freight) == [945]
}

test "following the plan costs no more than never waiting, and often less" {
  var rng = random.new(1), times_cheaper = 0
  for _ in 0..300 {
    var rows = List<(Grams, Centimeters, Count)>()
    for _ in 0..1 + rng.below(8) {
      rows.push((500 + 500 * rng.below(12), 1 + rng.below(50), rng.below(3) / 2))
    }

    coming = due(500 + 500 * rng.below(20), 1 + rng.below(60))
    followed = bill_for_following(measured(rows), coming, stepped_terms())
    at_once = bill_without_waiting(measured(rows), coming, stepped_terms())
    expect followed <= at_once
    if followed < at_once { times_cheaper += 1 }
  }

  expect times_cheaper >= 100
}

// Reviews the shelf as the worker does, whenever boxes leave it or parcels become ready, until all
// have shipped.
fn bill_over_time(take shelf: Shelf, agreed: Terms) -> Yuan {
  var bill: Yuan = 0, now = day(0)
  loop {
    sent = plan(shelf, agreed, now).send
    gone = sent.flat_map(packed => packed.contents)
    bill += total_freight(sent) + gone.sum(one => agreed.storage_until(one, now))
    shelf.approved.retain(one => not gone.has(one))
    if not sent.is_empty() { continue }
    now = shelf.expected.map(each => each.ready_at).min() else return bill
    shelf.approved.extend(ready_on(now, shelf.expected))
    shelf.expected.retain(each => each.ready_at > now)
  }
}

fn ready_on(moment: Moment, expected: [Expected]) -> List<Parcel> {
  expected.filter(each => each.ready_at == moment).map(each => each.parcel)
}

// A wait may count on another parcel that then doesn't wait. So it can cost more than it saves.
test "with several parcels coming, waiting often costs less, and very seldom more" {
  agreed = Terms { ..stepped_terms(), storage_fee: 1.5, free_storage_days: 3 }
  var rng = random.new(1), times_cheaper = 0, times_dearer = 0
  for _ in 0..2000 {
    var shelf = Shelf { client: ana() }
    for at in 0..3 + rng.below(5) {
      one = parcel("p{at}", 500 + 500 * rng.below(19), rng.below(4) / 3)
      if at == 0 or rng.below(4) == 0 {
        shelf.approved.push(one)
      } else {
        ready_at = day(1 + rng.below(30))
        shelf.expected.push(Expected { parcel: Parcel { ..one, arrived: ready_at }, ready_at })
      }
    }

    var at_once = total_freight(pack(ana(), shelf.approved, agreed.services))
    for moment in Set.of(shelf.expected.map(each => each.ready_at)) {
      at_once += total_freight(pack(ana(), ready_on(moment, shelf.expected), agreed.services))
    }

    followed = bill_over_time(shelf, agreed)
    if followed < at_once { times_cheaper += 1 }
    if followed > at_once { times_dearer += 1 }
  }

  expect times_cheaper >= 1500 and times_dearer <= 2
}

// Light parcels always share a box, which saves ¥50. The storage is counted here hour by hour.
test "light parcels wait exactly when ¥50 is more than the storage still to come" (
  hours_stored: [u8; 2],
  hours_to_wait: u8,
) {
  free_days = each(0, 3)
  var approved = List<Parcel>(), storage: Yuan = 0
  for at, age in hours_stored {
    approved.push(Parcel { ..parcel("p{at}", 100), arrived: day(20) - 1h * Int(age) })
    for hour in Int(age) + 1..=Int(age) + hours_to_wait {
      if hour % 24 == 0 and hour > 24 * free_days { storage += 5 }
    }
  }

  coming = Expected { parcel: parcel("due", 100), ready_at: day(20) + 1h * Int(hours_to_wait) }
  agreed = Terms { ..usual_terms(), free_storage_days: free_days }
  decided = plan(Shelf { client: ana(), approved, expected: [coming] }, agreed, day(20))
  expect decided.waits.first()?.storage == (if storage < 50 { storage } else { none })
  expect decided.send.size + decided.waits.size == 1
}
