import random
import ./samples { air, ana, parcel, special }
import ./tariffs { Band }

fn grouping(waiting: [Parcel], services: [Service]) -> Text {
  pack(ana(), waiting, services)
    .map(packed => "{packed.service.id}:{packed.contents.map(each => each.id).sorted().join("")}")
    .sorted()
    .join(" ")
}

test "a battery doesn't drag other goods onto the dear service" {
  waiting = [parcel("a", 700, batteries: 1), parcel("b", 600), parcel("c", 600), parcel("d", 600)]
  expect grouping(waiting, [air(), special()]) == "air:bcd special:a"
}

test "boxes are split at the limits, and what no service takes is left out" {
  heavy = [parcel("a", 6000), parcel("b", 5000), parcel("c", 4000), parcel("d", 10_001)]
  expect grouping(heavy, [air()]) == "air:ac air:b"
  cells = [
    parcel("a", 30, batteries: 1),
    parcel("b", 20, batteries: 1),
    parcel("c", 10, batteries: 1),
  ]
  expect grouping(cells, [air(), special()]) == "special:ab special:c"
  expect grouping(cells, []) == "" and grouping([], [air()]) == ""
}

test "parcels are combined to reach a cheaper band, though no two of them save anything" {
  bands: List<Band> = [
    Band { up_to_grams: 5000, base: 0, per_kg: 90 },
    Band { up_to_grams: 10_000, base: 0, per_kg: 50 },
  ]
  waiting = [parcel("a", 2000), parcel("b", 2000), parcel("c", 2000)]
  expect grouping(waiting, [Service { ..air(), bands }]) == "air:abc"
}

data Sample { grams: Int, side: Int, batteries: Int, refused_at: Int }
  where 1 <= grams <= 6000 and 1 <= side <= 40 and 0 <= batteries <= 3 and 0 <= refused_at <= 9

data Rate { base: u8, per_kg: u8 }

fn Rate.band(self, up_to_grams: parcels.Grams) -> Band {
  Band { up_to_grams, base: Yuan.units(Int(@base) * 100), per_kg: Yuan.units(Int(@per_kg) * 100) }
}

fn realistic(service: Service) -> Service {
  Service { ..service, carton_grams: 200, cubic_cm_per_kg: 6000, step_grams: 500, max_side_cm: 38 }
}

test "whatever the rates, each parcel that can go is in one box, at no more than apart" (
  drawn: List<Sample>,
  rates: [Rate; 3],
) {
  services = [
    Service { ..realistic(air()), bands: [rates[0].band(3000), rates[1].band(12_000)] },
    Service { ..special(), bands: [rates[2].band(8000)] },
  ]
  waiting = List.filled_by(drawn.size, at => Parcel {
    ..parcel("p{at}", drawn[at].grams, drawn[at].batteries),
    cm: [drawn[at].side, 20, 20],
    box_limits: Map.of_pairs([("air", drawn[at].refused_at)]),
  })

  packed = pack(ana(), waiting, services)
  var apart: Yuan = 0
  for one in waiting {
    alone = services.filter_map(service => service.quote("BR", [one])).min()
    apart += alone else 0
    copies = packed.sum(each => each.contents.count(inside => inside.id == one.id))
    expect copies == (if alone is none { 0 } else { 1 })
  }

  expect total_freight(packed) <= apart
}

test "the grouping doesn't depend on the parcels' order, even where merges tie" (seed: u64) {
  var rng = random.new(seed), waiting = List<Parcel>()
  for at in 0..10 {
    waiting.push(parcel("p{at}", 1000 * (1 + rng.below(5)), rng.below(3) / 2))
  }

  services = [realistic(air()), special()]
  first = grouping(waiting, services)
  rng.shuffle(edit waiting)
  expect grouping(waiting, services) == first
}

// Tries every way to group the parcels.
fn cheapest_possible(waiting: [Parcel], services: [Service]) -> Yuan {
  var best: List<Yuan> = [0]
  for all in 1..(1 << waiting.size) {
    var contents = List<Parcel>()
    for at, one in waiting {
      if ((all >> at) & 1) == 1 { contents.push(one) }
    }

    var prices = services.filter_map(service => service.quote("BR", contents))
    for part in 1..all {
      if (part & all) == part { prices.push(best[part] + best[all - part]) }
    }

    best.push(prices.min() else panic("each parcel can go alone"))
  }

  best[best.size - 1]
}

test "over many small shelves, the freight is within 2% of the cheapest possible" {
  services = [realistic(air()), realistic(special())]
  var rng = random.new(1), found: Yuan = 0, possible: Yuan = 0
  for _ in 0..100 {
    var waiting = List<Parcel>()
    for at in 0..8 {
      waiting.push(parcel("p{at}", 1 + rng.below(4000), rng.below(5) / 4))
    }

    found += total_freight(pack(ana(), waiting, services))
    possible += cheapest_possible(waiting, services)
  }

  expect possible <= found and found * 100 <= possible * 102
}
