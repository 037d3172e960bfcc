import ./parcels { Grams }
import ./samples { ana, day, parcel, usual_terms }

fn due(grams: Grams, on_day: Int) -> Expected {
  Expected { parcel: parcel("due{on_day}", grams), ready_at: day(on_day) }
}

fn plan_for(weights: [Grams], expected: [Expected], agreed: Terms = usual_terms()) -> Plan {
  approved = List.filled_by(weights.size, at => parcel("p{at}", weights[at]))
  plan(Shelf { client: ana(), approved, expected }, agreed, day(0))
}

test "a parcel waits while ¥50 of freight is more than ¥5 a day, and goes on a tie" {
  [wait] = plan_for([1000], [due(1000, 9)]).waits else panic("it should wait")
  expect wait.until == day(9) and wait.saving == 50 and wait.storage == 45
  expect plan_for([1000], [due(1000, 10)]).send.size == 1
  expect plan_for([1000], []).send.size == 1
}

test "each parcel in a box pays for the wait, except on its free days" {
  expect plan_for([100, 100], [due(100, 4)]).waits.size == 1
  expect plan_for([100, 100, 100], [due(100, 4)]).waits.is_empty()
  generous = Terms { ..usual_terms(), free_storage_days: 1 }
  expect plan_for([100, 100, 100], [due(100, 4)], generous).waits.size == 1
}

test "nothing waits for a parcel that can't share its box, even if storage is free" {
  free = Terms { ..usual_terms(), storage_fee: 0 }
  expect plan_for([6000], [due(6000, 1), due(99_000, 2)], free).waits.is_empty()
}

test "a full box goes while one with room waits" {
  decided = plan_for([9900, 2000], [due(1000, 1)])
  expect decided.send.map(each => each.grams()) == [9900]
  expect decided.waits.map(wait => wait.held.grams()) == [2000]
}

test "two boxes don't both wait for the same parcel" {
  expect plan_for([6000, 6000], [due(1000, 1)]).waits.size == 1
}

test "a near arrival is waited for, and one far in the future isn't, in any order" {
  [wait] = plan_for([100], [due(100, 900_000), due(100, 2), due(9999, 1)]).waits
    else panic("it should wait")
  expect wait.until == day(2)
}

type Weight = Int where 1 <= it <= 10_000

test "each approved parcel goes or waits, and waiting never raises the client's whole bill" (
  weights: [Weight; 6],
  coming: [(Weight, u8); 3],
) {
  services = usual_terms().services
  expected = coming.map(((grams, days)) => due(grams, 1 + Int(days) % 12))
  decided = plan_for(weights.map(grams => Grams(grams)), expected)
  held = decided.waits.flat_map(wait => wait.held.contents)
  all = held + decided.send.flat_map(each => each.contents)
  expect all.map(each => each.id).sorted().join("") == "p0p1p2p3p4p5"

  until = decided.waits.first()?.until else return
  awaited = expected.filter(each => each.ready_at <= until).map(each => each.parcel)
  storage = Yuan.units(500 * held.size * ((until - day(0)).seconds() / 86_400))
  sent_now = decided.waits.sum(wait => wait.held.freight)
  expect total_freight(pack(ana(), awaited + held, services)) + storage
    < total_freight(pack(ana(), awaited, services)) + sent_now
}
