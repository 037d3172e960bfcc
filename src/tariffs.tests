import ./samples { air, parcel, special }

test "a box pays for its weight, rounded up to the step" {
  expect air().quote("BR", [parcel("a", 1000), parcel("b", 500)]) == 140
  stepped = Service { ..air(), step_grams: 500 }
  expect stepped.quote("BR", [parcel("a", 500)]) == 80
  expect stepped.quote("BR", [parcel("a", 501)]) == 110
}

test "a bulky box pays for its bulk, with the padding" {
  pillow = Parcel { ..parcel("a", 300), cm: [50, 20, 10] }
  by_bulk = Service { ..air(), cubic_cm_per_kg: 5000 }
  expect air().quote("BR", [pillow]) == 68
  expect by_bulk.quote("BR", [pillow]) == 170
  expect Service { ..by_bulk, padding_percent: 10 }.quote("BR", [pillow]) == 182
  expect by_bulk.quote("BR", [parcel("a", 3000)]) == 230
  expect by_bulk.quote("BR", [Parcel { ..pillow, cm: [100, 100, 100] }]) is none
}

test "the first band that covers the weight sets the price, and part of a fen is rounded up" {
  banded = Service {
    ..air(),
    bands: [
      Band { up_to_grams: 2000, base: 20, per_kg: 100 },
      Band { up_to_grams: 9000, base: 0, per_kg: 71 },
    ],
  }

  expect banded.price(2000) == 220 and banded.price(2001) == 142.08 and banded.price(9001) is none
}

test "the carton counts toward the weight limit" {
  service = Service { ..air(), carton_grams: 400 }
  expect service.quote("BR", [parcel("a", 9600)]) == 650
  expect not service.carries("BR", [parcel("a", 9600), parcel("b", 1)])
}

test "restricted goods are counted over the whole box, and unlisted kinds are forbidden" {
  one = parcel("a", 100, batteries: 1)
  expect not air().carries("BR", [one])
  expect special().carries("BR", [one, parcel("b", 100, batteries: 1)])
  expect not special().carries("BR", [one, parcel("b", 100, batteries: 2)])
  expect not special().carries("BR", [Parcel { ..one, goods: Map.of_pairs([("liquid", 1)]) }])
}

test "a service keeps to its countries, its longest side and its earlier refusals" {
  expect not air().carries("DE", [parcel("a", 100)])
  expect Service { ..air(), max_side_cm: 10 }.carries("BR", [parcel("a", 100)])
  expect not Service { ..air(), max_side_cm: 9 }.carries("BR", [parcel("a", 100)])

  refused = Parcel { ..parcel("a", 100), box_limits: Map.of_pairs([("air", 1)]) }
  expect air().carries("BR", [refused]) and not air().carries("BR", [refused, parcel("b", 100)])
  expect special().carries("BR", [refused, parcel("b", 100)])
}

test "no table or parcel overflows a quote" (service: Service, contents: List<Parcel>) {
  expect (Service { ..service, countries: ["BR"] }.quote("BR", contents) else 0) >= 0
}
