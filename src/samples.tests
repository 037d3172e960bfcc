// Clients, parcels and services that the tests share.
import ./parcels { Client, Count, Grams, Id, Parcel }
import ./tariffs { Band, Service }
import ./terms { Terms }

pub fn ana() -> Client {
  Client { id: "ana", name: "Ana Lima", country: "BR", address: "Rua 1" }
}

pub fn day(number: Int) -> Moment { Moment.epoch() + 24h * number }

pub fn parcel(take id: Id, grams: Grams, batteries: Count = 0) -> Parcel {
  var goods = Map<Text, Count>()
  if batteries > 0 { goods["battery"] = batteries }
  Parcel { id, client: "ana", description: "toys", grams, cm: [10, 10, 5], goods, arrived: day(0) }
}

// ¥50 a box and ¥60 a kilogram, up to 10 kg, with no restricted goods.
pub fn air() -> Service {
  Service {
    id: "air",
    countries: ["BR"],
    max_grams: 10_000,
    bands: [Band { up_to_grams: 10_000, base: 50, per_kg: 60 }],
  }
}

// Twice as much a kilogram, but it takes two batteries in a box.
pub fn special() -> Service {
  Service {
    ..air(),
    id: "special",
    allows: Map.of_pairs([("battery", 2)]),
    bands: [Band { up_to_grams: 10_000, base: 50, per_kg: 120 }],
  }
}

pub fn usual_terms() -> Terms {
  Terms { objection_hours: 24, free_storage_days: 0, storage_fee: 5, services: [air(), special()] }
}

// Air alone, with a carton and a charge for bulk, so that a box's three weights all differ.
pub fn bulk_terms() -> Terms {
  service = Service {
    ..air(),
    carton_grams: 300,
    padding_percent: 10,
    cubic_cm_per_kg: 5000,
    step_grams: 100,
  }

  Terms { ..usual_terms(), services: [service] }
}

// The demo's tables, whose steps and bands make the search's choices matter.
pub fn stepped_terms() -> Terms {
  by_air = Service {
    ..air(),
    max_grams: 30_000,
    carton_grams: 300,
    padding_percent: 15,
    cubic_cm_per_kg: 6000,
    step_grams: 500,
    bands: [
      Band { up_to_grams: 20_500, base: 60, per_kg: 70 },
      Band { up_to_grams: 45_000, base: 0, per_kg: 62 },
    ],
  }

  by_post = Service {
    ..special(),
    carton_grams: 200,
    step_grams: 100,
    bands: [Band { up_to_grams: 10_000, base: 45, per_kg: 125 }],
  }

  Terms { ..usual_terms(), storage_fee: 0.5, services: [by_air, by_post] }
}

// Small packets of up to 2 kg, at ¥25 and ¥80 a kilogram.
pub fn packet() -> Service {
  Service {
    id: "packet",
    countries: ["BR", "DE"],
    max_grams: 2000,
    bands: [Band { up_to_grams: 2000, base: 25, per_kg: 80 }],
  }
}

// ¥45 a kilogram up to 30 kg, with a minimum charge for 21 kg.
pub fn bulk() -> Service {
  Service {
    id: "bulk",
    countries: ["BR", "DE"],
    max_grams: 30_000,
    step_grams: 1000,
    bands: [
      Band { up_to_grams: 21_000, base: 945, per_kg: 0 },
      Band { up_to_grams: 30_000, base: 0, per_kg: 45 },
    ],
  }
}
