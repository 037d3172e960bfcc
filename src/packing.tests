import random
import ./samples { air, ana, bulk, packet, parcel, special, stepped_terms }
import ./tariffs { Band }

fn grouping(waiting: [Parcel], services: [Service]) -> Text {
  pack(ana(), waiting, services)
    .map(packed => "{packed.service.id}:{packed.contents.map(each => each.id).sorted().join("")}")
    .sorted()
    .join(" ")
}

test "a battery doesn't drag other goods onto the dear service" {
  waiting = [parcel("a", 700, batteries: 1), parcel("b", 600), parcel("c", 600), parcel("d", 600)]
  expect grouping(waiting, [air(), special()]) == "air:bcd special:a"
}

test "boxes are split at the limits, and what no service takes is left out" {
  heavy = [parcel("a", 6000), parcel("b", 5000), parcel("c", 4000), parcel("d", 10_001)]
  expect grouping(heavy, [air()]) == "air:ac air:b"
  cells = [
    parcel("a", 30, batteries: 1),
    parcel("b", 20, batteries: 1),
    parcel("c", 10, batteries: 1),
  ]
  expect grouping(cells, [air(), special()]) == "special:ab special:c"
  expect grouping(cells, []) == "" and grouping([], [air()]) == ""
}

test "parcels are combined to reach a cheaper band, though no two of them save anything" {
  bands: List<Band> = [
    Band { up_to_grams: 5000, base: 0, per_kg: 90 },
    Band { up_to_grams: 10_000, base: 0, per_kg: 50 },
  ]
  waiting = [parcel("a", 2000), parcel("b", 2000), parcel("c", 2000)]
  expect grouping(waiting, [Service { ..air(), bands }]) == "air:abc"
}

data Sample { grams: Int, side: Int, batteries: Int, refused_at: Int }
  where 1 <= grams <= 6000 and 1 <= side <= 40 and 0 <= batteries <= 3 and 0 <= refused_at <= 9

data Rate { base: u8, per_kg: u8 }

fn Rate.band(self, up_to_grams: parcels.Grams) -> Band {
  Band { up_to_grams, base: Yuan.units(Int(@base) * 100), per_kg: Yuan.units(Int(@per_kg) * 100) }
}

fn realistic(service: Service) -> Service {
  Service { ..service, carton_grams: 200, cubic_cm_per_kg: 6000, step_grams: 500, max_side_cm: 38 }
}

test "whatever the rates, each parcel that can go is in one box, at no more than apart" (
  drawn: List<Sample>,
  rates: [Rate; 3],
) {
  services = [
    Service { ..realistic(air()), bands: [rates[0].band(3000), rates[1].band(12_000)] },
    Service { ..special(), bands: [rates[2].band(8000)] },
  ]
  waiting = List.filled_by(drawn.size, at => Parcel {
    ..parcel("p{at}", drawn[at].grams, drawn[at].batteries),
    cm: [drawn[at].side, 20, 20],
    box_limits: Map.of_pairs([("air", drawn[at].refused_at)]),
  })

  packed = pack(ana(), waiting, services)
  var apart: Yuan = 0
  for one in waiting {
    alone = services.filter_map(service => service.quote("BR", [one])).min()
    apart += alone else 0
    copies = packed.sum(each => each.contents.count(inside => inside.id == one.id))
    expect copies == (if alone is none { 0 } else { 1 })
  }

  expect total_freight(packed) <= apart
}

test "the grouping doesn't depend on the parcels' order, even where merges tie" (seed: u64) {
  var rng = random.new(seed), waiting = List<Parcel>()
  for at in 0..10 {
    waiting.push(parcel("p{at}", 1000 * (1 + rng.below(5)), rng.below(3) / 2))
  }

  services = [realistic(air()), special()]
  first = grouping(waiting, services)
  rng.shuffle(edit waiting)
  expect grouping(waiting, services) == first
}

// Tries every way to group the parcels.
fn cheapest_possible(waiting: [Parcel], services: [Service]) -> Yuan {
  var best: List<Yuan> = [0]
  for all in 1..(1 << waiting.size) {
    var contents = List<Parcel>()
    for at, one in waiting {
      if ((all >> at) & 1) == 1 { contents.push(one) }
    }

    var prices = services.filter_map(service => service.quote("BR", contents))
    for part in 1..all {
      if (part & all) == part { prices.push(best[part] + best[all - part]) }
    }

    best.push(prices.min() else panic("each parcel can go alone"))
  }

  best[best.size - 1]
}

test "over many small shelves, the freight is within 2% of the cheapest possible" {
  services = [realistic(air()), realistic(special())]
  var rng = random.new(1), found: Yuan = 0, possible: Yuan = 0
  for _ in 0..100 {
    var waiting = List<Parcel>()
    for at in 0..8 {
      waiting.push(parcel("p{at}", 1 + rng.below(4000), rng.below(5) / 4))
    }

    found += total_freight(pack(ana(), waiting, services))
    possible += cheapest_possible(waiting, services)
  }

  expect possible <= found and found * 100 <= possible * 102
}

type Light = Int where 1 <= it <= 2500
type Misfit = battery | too_long | barred | too_heavy

fn Misfit.to_parcel(self, take id: parcels.Id) -> Parcel {
  match self {
    :battery => parcel(id, 1500, batteries: 1)
    :too_long => Parcel { ..parcel(id, 1500), cm: [90, 5, 5] }
    :barred => Parcel { ..parcel(id, 1500), box_limits: Map.of_pairs([("bulk", 0)]) }
    :too_heavy => parcel(id, 31_000)
  }
}

// A small-packet service beside a bulk one with a minimum charge, in either order.
fn drawn_services(rates: [Rate; 3], is_bulk_first: Bool) -> List<Service> {
  small = Service { ..packet(), allows: special().allows, bands: [rates[0].band(2000)] }
  minimum = Band { up_to_grams: 21_000, base: Yuan.units(Int(rates[1].base) * 500), per_kg: 0 }
  large = Service { ..bulk(), max_side_cm: 60, bands: [minimum, rates[2].band(30_000)] }
  if is_bulk_first { [large, small] } else { [small, large] }
}

test "whatever the rates, parcels cost no more than one box, beside any that can't go in it" (
  weights: [Light; 12],
  misfits: List<Misfit>,
  rates: [Rate; 3],
  is_bulk_first: Bool,
) {
  services = drawn_services(rates, is_bulk_first)
  plain = List.filled_by(weights.size, at => parcel("p{at}", weights[at]))
  others = List.filled_by(misfits.size, at => misfits[at].to_parcel("p{at}-other"))
  apart = others.sum(one => boxes.best_offer(services, "BR", [one])?.freight else 0)
  together = boxes.best_offer(services, "BR", plain) else panic("bulk takes them all")
  expect total_freight(pack(ana(), plain + others, services)) <= together.freight + apart
}

test "whatever the rates, parcels that are alike cost the least possible, in however many boxes" (
  count: u8,
  grams: Light,
  rates: [Rate; 3],
) {
  services = drawn_services(rates, false)
  waiting = List.filled_by(Int(count) % 70, at => parcel("p{at}", grams))
  var least: List<Yuan> = [0]  // for each number of parcels
  for all in 1..=waiting.size {
    var prices = List<Yuan>()
    for boxed in 1..=all {
      offer = boxes.best_offer(services, "BR", waiting[..boxed]) else continue
      prices.push(offer.freight + least[all - boxed])
    }

    least.push(prices.min() else panic("each parcel can go alone"))
  }

  expect total_freight(pack(ana(), waiting, services)) == least[waiting.size]
}

test "with a minimum charge too, the freight is within 2% of the cheapest possible" {
  services = [
    Service {
      ..packet(),
      max_grams: 6000,
      bands: [Band { up_to_grams: 6000, base: 25, per_kg: 80 }],
    },
    Service { ..bulk(), cubic_cm_per_kg: 5000, allows: Map.of_pairs([("battery", 1)]) },
    special(),
  ]
  var rng = random.new(1), found: Yuan = 0, possible: Yuan = 0
  for _ in 0..100 {
    waiting = List.filled_by(8, at => Parcel {
      ..parcel("p{at}", 1 + rng.below(6000), rng.below(5) / 4),
      cm: [1 + rng.below(60), 20, 20],
    })

    found += total_freight(pack(ana(), waiting, services))
    possible += cheapest_possible(waiting, services)
  }

  expect possible <= found and found * 100 <= possible * 102
}

test "on the demo's tables, shelves of up to 60 parcels get no dearer in total" {
  var rng = random.new(1), found: Yuan = 0
  for count in 1..=60 {
    waiting = List.filled_by(count, at => Parcel {
      ..parcel("p{at}", 1 + rng.below(3000), rng.below(10) / 9),
      cm: [1 + rng.below(40), 20, 15],
    })

    found += total_freight(pack(ana(), waiting, stepped_terms().services))
  }

  expect found <= 208_829  // by merging pairs and sharing out alone
}
