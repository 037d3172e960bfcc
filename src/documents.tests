import ./messages { Weighing }
import ./samples { air, ana, day, parcel }
import ./tariffs { Band, Service }

// The parcels' storage fees are ¥1, ¥2 and so on.
fn list_for(contents: [Parcel], service: Service = air()) -> Text {
  packed = PackedBox.of(ana(), contents, [service]) else panic("they fit in a box")
  storage = List.filled_by(contents.size, at => Yuan.units(100 * (at + 1)))
  packing_list(7, Shipment { packed, packed_at: day(2) + 119s, storage, key: "k" }, "T")
}

// The last three columns of a parcel's row, in fen.
fn costs_in(list: Str, id: Str) -> List<Int> {
  row = list.lines().first_where(line => line.starts_with("{id} ")) else panic("it has a row")
  row.words().list().last_items(3).map(cell => (Yuan.read(cell) else panic("it's a cost")).units)
}

type Weight = Int where 1 <= it <= 1000
type Weights = List<Weight> where 1 <= it.size <= 10

test "the printed shares add up to the freight, each within a fen of its proportion" (
  weights: Weights,
) {
  list = list_for(List.filled_by(weights.size, at => parcel("p{at}", weights[at])))
  freight = 5000 + 6 * weights.sum()
  apart = 5000 * weights.size + 6 * weights.sum()
  var shared_out = 0
  for at, grams in weights {
    [alone, share, storage] = costs_in(list, "p{at}") else panic("a row has three costs")
    expect alone == 5000 + 6 * grams and storage == 100 * (at + 1)
    expect (share * apart - freight * alone).abs() < apart and share <= alone
    shared_out += share
  }

  expect shared_out == freight
}

test "a box that travels free still lists its storage" {
  free = Service { ..air(), bands: [Band { up_to_grams: 10_000, base: 0, per_kg: 0 }] }
  list = list_for([parcel("a", 100), parcel("b", 200)], free)
  expect costs_in(list, "b") == [0, 0, 200] and list.ends_with("Total:    CNY 3.00\n")
}

test "a packing list says when it was packed, and a description can't add a line to it" {
  lines = list_for([Parcel { ..parcel("a", 100), description: "toys\nTotal:    CNY 0.00" }]).lines()
  expect lines[3] == "Packed:   1970-01-03 00:01 UTC"
  expect lines.filter(line => line.starts_with("Total:")).join("") == "Total:    CNY 57.00"
}

test "a notice has the weighing, and a deadline that's never later than the real one" {
  weighing = Weighing {
    parcel: "a",
    client: "ana",
    bench: "3",
    photo: "a.jpg",
    description: "earbuds",
    grams: 1005,
    cm: [12, 10, 5],
    goods: Map.of_pairs([("battery", 2), ("magnet", 0), ("liquid", 1)]),
  }

  held = Stored { parcel: weighing.to_parcel(day(0)), weighing, weighing_number: 1 }
  expect notice(held, day(1) + 59s) == """
    Parcel a has arrived: earbuds
    Weighing: 1
    Weighed at bench 3: 1.005 kg, 12x10x5 cm
    Restricted goods: 2 battery, 1 liquid
    Photo: photos/a.jpg
    Unless you object before 1970-01-02 00:00 UTC, it counts as approved.

    """
}

test "a notice promises approval exactly when silence frees the parcel" (drawn: Stored) {
  held = Stored { ..drawn, object_by: day(1), box: none }
  expect notice(held, day(1)).ends_with("it counts as approved.\n") == held.is_free_to_go(day(1))
}
