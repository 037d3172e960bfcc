// A box that may be shipped. Only `PackedBox.of` makes one, so whatever proposes a grouping, the
// rules below hold for everything that's booked. They're tested again when one is read from disk.
import json { Json }
import ./parcels { Client, Parcel, Yuan }
import ./tariffs { Service }

pub type PackedBox {
  pub readonly client: Client,
  pub readonly service: Service,
  pub readonly contents: List<Parcel>,
  pub readonly alone: List<Yuan>,  // each parcel's cheapest quote in a box of its own
  pub readonly freight: Yuan,
}
  claim @contents.size > 0 and @alone.size == @contents.size

  // It holds only one client's goods.
  claim every parcel in @contents { parcel.client == @client.id }

  // It's within its carrier's limits on weight and content.
  claim @contents.sum(parcel => parcel.grams) + @service.carton_grams <= @service.max_grams
  // allow(slow-guard): the inner sum runs only for restricted goods, of which a box holds few.
  claim every parcel in @contents {
    every kind, _ in parcel.goods {
      @contents.sum(other => other.units_of(kind)) <= (@service.allows.get(kind) else 0)
    }
  }

  // It costs no more than sending its parcels separately.
  claim @freight <= @alone.sum()

pub PackedBox is Json

pub data Offer { service: Size, freight: Yuan }

// The lowest quote for one box of these parcels, and which of the services makes it.
pub fn best_offer(services: [Service], country: Str, contents: [Parcel]) -> Offer? {
  claim if result is some(offer) {
    offer.service < services.size
      and services[offer.service].quote(country, contents) == offer.freight
  }

  claim every service in services {
    if service.quote(country, contents) is some(quote) {
      result is some(offer) and offer.freight <= quote
    }
  }

  var best: Offer? = none
  for at, service in services {
    freight = service.quote(country, contents) else continue
    if best is some(so_far) and so_far.freight <= freight { continue }
    best = Offer { service: at, freight }
  }

  best
}

// Each parcel's cheapest quote in a box of its own, or none if no service takes one of them.
pub fn prices_alone(services: [Service], country: Str, contents: [Parcel]) -> List<Yuan>? {
  claim if result is some(prices) {
    prices.size == contents.size and every i in 0..contents.size {
      best_offer(services, country, contents[i..i + 1])?.freight == prices[i]
    }
  } else {
    any i in 0..contents.size { best_offer(services, country, contents[i..i + 1]) is none }
  }

  var alone = List<Yuan>()
  for i in 0..contents.size {
    alone.push((try best_offer(services, country, contents[i..i + 1])).freight)
  }

  alone
}

pub spec fn PackedBox.holds(self, id: Str) -> Bool {
  any parcel in @contents { parcel.id == id }
}

// It goes by one of these services, within that one's limits and at its quote. The separate prices
// come from the same tables.
pub spec fn PackedBox.is_priced_from(self, services: [Service]) -> Bool {
  (any service in services { identical(service, @service) })
    and @service.is_within_limits(@client.country, @contents)
    and @service.quote(@client.country, @contents) == @freight
    and prices_alone(services, @client.country, @contents) == @alone
}

// Boxes these parcels for the cheapest service that takes them. Returns none if a rule forbids it.
pub fn PackedBox.of(client: Client, contents: [Parcel], services: [Service]) -> PackedBox? {
  claim if result is some(packed) {
    packed.client == client
      and identical(packed.contents, contents)
      and packed.service.quote(client.country, contents) == packed.freight
  }

  // The separate prices that it's compared with aren't inflated: no service quotes less.
  claim if result is some(packed) {
    every i in 0..contents.size {
      every service in services {
        if service.quote(client.country, contents[i..i + 1]) is some(quote) {
          packed.alone[i] <= quote
        }
      }
    }
  }

  claim if result is some(packed) { packed.is_priced_from(services) }

  // One client's parcels are always boxed if a service takes them together for no more than they
  // cost apart, and at no more than that service's quote.
  claim if contents.size > 0
      and contents.all(parcel => parcel.client == client.id)
      and prices_alone(services, client.country, contents) is some(apart) {
    every service in services {
      if service.quote(client.country, contents) is some(quote) and quote <= apart.sum() {
        result is some(packed) and packed.freight <= quote
      }
    }
  }

  if contents.is_empty() or contents.any(parcel => parcel.client != client.id) { return none }
  together = try best_offer(services, client.country, contents)
  alone = try prices_alone(services, client.country, contents)
  if together.freight > alone.sum() { return none }
  service = services[together.service]
  PackedBox { client, service, contents, alone, freight: together.freight }
}

// Changes what's noted of one parcel's refusals. The box keeps its service and its prices. Only an
// old journal needs this, so package.stet keeps it to replay.stet.
pub fn PackedBox.set_box_limits_for_replay(edit self, at: Size, take limits: Map<Text, Size>) {
  @contents[at].box_limits = limits
}

pub fn PackedBox.grams(self) -> Int {
  @contents.sum(parcel => parcel.grams) + @service.carton_grams
}

pub fn PackedBox.charged_grams(self) -> Int {
  grams = @contents.sum(parcel => parcel.grams)
  @service.charged_grams(grams, @contents.sum(parcel => parcel.cubic_cm()))
}
