// The agent's terms and the carriers' tables, as the operator supplies them.
import json { Json }
import ./parcels { Count, Parcel, Price, Yuan }
import ./tariffs { Service }

pub type Services = List<Service> where have_distinct_ids(it), "must each have a different id"

pub data Terms {
  objection_hours: Count,
  free_storage_days: Count,
  storage_fee: Price,  // for each parcel, for each whole day after the free ones
  services: Services,
  longest_wait_days: Count? = none,  // for other parcels, from a parcel's arrival
}

pub Terms is Json

pub fn have_distinct_ids(services: [Service]) -> Bool {
  Set.of(services.map(service => service.id)).size == services.size
}

pub fn Terms.objection_time(self) -> Duration { 1h * @objection_hours }

pub fn Terms.end_of_longest_wait(self, parcel: Parcel) -> Moment? {
  parcel.arrived + 24h * (try @longest_wait_days)
}

// The fee for having stored a parcel from its arrival until then.
pub fn Terms.storage_until(self, parcel: Parcel, end: Moment) -> Yuan {
  claim result.units == @fen_for_storing(parcel, end)

  whole_days = (end - parcel.arrived).seconds() / 86_400
  @storage_fee * max(whole_days - @free_storage_days, 0)
}

pub spec fn Terms.fen_for_storing(self, parcel: Parcel, end: Moment) -> Int {
  day = 86_400_000_000
  charged_from = parcel.arrived.micros() + @free_storage_days * day
  if end.micros() < charged_from {
    0
  } else {
    @storage_fee.units * ((end.micros() - charged_from) / day)
  }
}
