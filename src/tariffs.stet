// The carriers' tables: what each service takes, and what it charges.
import json { Json }
import ./parcels { Centimeters, Count, Country, Goods, Grams, Id, Parcel, Price, Yuan }

// A box that's charged for at most `up_to_grams` costs `base`, and `per_kg` for all of that weight.
pub data Band { up_to_grams: Grams, base: Price, per_kg: Price }

pub type Bands = List<Band> where are_rising(it), "must be one or more bands, lightest first"
pub type Divisor = Int where 1 <= it <= 1_000_000
pub type Percent = Int where 0 <= it <= 1000

pub data Service {
  id: Id,
  countries: List<Country>,
  max_grams: Grams,                  // on the scale, with the carton
  max_side_cm: Centimeters? = none,  // of any one parcel
  allows: Goods = Map(),             // in one box. A kind that isn't listed is forbidden.
  carton_grams: Count = 0,
  padding_percent: Percent = 0,      // how much bulkier a box is than its parcels
  cubic_cm_per_kg: Divisor? = none,  // none if the service charges by weight alone
  step_grams: Grams = 1,             // the charged weight is rounded up to this
  bands: Bands,
}

pub Service is Json

pub fn are_rising(bands: [Band]) -> Bool {
  bands.size > 0 and every i in 1..bands.size { bands[i - 1].up_to_grams < bands[i].up_to_grams }
}

pub fn Service.allowance(self, kind: Str) -> Count { @allows.get(kind) else 0 }

// The most parcels that may be in a box with this one in it, leaving aside what they hold.
pub fn Service.box_limit(self, parcel: Parcel) -> Int {
  if @max_side_cm is some(side) and parcel.longest_side() > side { return 0 }
  parcel.box_limits.get(@id) else Int.max_value()
}

pub fn Service.serves(self, country: Str) -> Bool { @countries.any(served => served == country) }

// All of a service's limits on a box, stated without the helpers that the code uses.
pub spec fn Service.is_within_limits(self, country: Str, contents: [Parcel]) -> Bool {
  (any served in @countries { served == country })
    and contents.sum(parcel => parcel.grams) + @carton_grams <= @max_grams
    and every parcel in contents {
      (if @max_side_cm is some(longest) {
        every side in parcel.cm { side <= longest }
      })
        and (if parcel.box_limits.get(@id) is some(most) { contents.size <= most })
        and every kind, _ in parcel.goods {
          contents.sum(other => other.units_of(kind)) <= (@allows.get(kind) else 0)
        }
    }
}

pub fn Service.carries(self, country: Str, contents: [Parcel]) -> Bool {
  claim result == @is_within_limits(country, contents)

  @serves(country)
    and contents.sum(parcel => parcel.grams) + @carton_grams <= @max_grams
    and contents.all(parcel => contents.size <= @box_limit(parcel))
    and contents.all(parcel => @allows_goods_of(parcel, contents))
}

fn Service.allows_goods_of(self, parcel: Parcel, contents: [Parcel]) -> Bool {
  for kind, _ in parcel.goods {
    if contents.sum(other => other.units_of(kind)) > @allowance(kind) { return false }
  }

  true
}

// The weight that's paid for when parcels of this total weight and bulk share a box.
pub fn Service.charged_grams(self, grams: Int, cubic_cm: Int) -> Int {
  // It's the fewest whole steps that cover both.
  claim result % @step_grams == 0 and @covers(result, grams, cubic_cm)
  claim not @covers(result - @step_grams, grams, cubic_cm)

  by_weight = grams + @carton_grams
  divisor = @cubic_cm_per_kg else return by_weight.round_up(@step_grams)

  // The 10 is 1,000 grams to the kilogram, over 100 percent.
  by_bulk = (cubic_cm * (100 + @padding_percent) * 10).ceil_div(divisor)
  max(by_weight, by_bulk).round_up(@step_grams)
}

spec fn Service.covers(self, charged_grams: Int, grams: Int, cubic_cm: Int) -> Bool {
  charged_grams >= grams + @carton_grams
    and if @cubic_cm_per_kg is some(per_kg) {
      charged_grams * per_kg * 100 >= cubic_cm * (100 + @padding_percent) * 1000
    }
}

// Returns none for a weight that's beyond the table. Part of a fen is rounded up.
pub fn Service.price(self, charged_grams: Int) -> Yuan? {
  claim (result is none) == every band in @bands { band.up_to_grams < charged_grams }

  // The first band that covers the weight sets the price, to within a fen above.
  claim every at, band in @bands {
    if charged_grams <= band.up_to_grams
        and every i in 0..at { @bands[i].up_to_grams < charged_grams } {
      result is some(price)
        and 0 <= (price.units - band.base.units) * 1000 - band.per_kg.units * charged_grams < 1000
    }
  }

  band = try @bands.first_where(band => charged_grams <= band.up_to_grams)
  band.base + Yuan.units((band.per_kg.units * charged_grams).ceil_div(1000))
}

// The charge for one box of these parcels, or none if the service doesn't take it.
pub fn Service.quote(self, country: Str, contents: [Parcel]) -> Yuan? {
  spec weight = contents.sum(parcel => parcel.grams)
  spec bulk = contents.sum(parcel => parcel.cm[0] * parcel.cm[1] * parcel.cm[2])
  claim if @is_within_limits(country, contents) {
    result == @price(@charged_grams(weight, bulk))
  } else {
    result is none
  }

  if not @carries(country, contents) { return none }
  grams = contents.sum(parcel => parcel.grams)
  @price(@charged_grams(grams, contents.sum(parcel => parcel.cubic_cm())))
}
