// What the benches, the clients and the agent tell the worker.
import json { Json }
import time
import ./parcels { Centimeters, Client, Goods, Grams, Id, Parcel }

pub type Message =
  | client(Client)  // a change to a known client is a correction, and forgets their refusals
  | announce(Announcement)
  | weigh(Weighing)
  | approve(Approval)
  | object(Objection)
  | settle(About)         // the dispute is over, and the parcel may go
  | retry(About)          // forget the carriers' refusals of this parcel
  | remove(About)         // it was sent back, or isn't coming after all
  | cancel(Cancellation)  // the agent vouches that the carrier holds no live booking for this box
  | hold(Hold)            // keep this client's parcels on the shelf
  | ship_by(ShipBy)       // these parcels mustn't wait past this date

pub Message is Json { tag = :member("type") }

pub const no_reason = "no reason given"

pub data About { parcel: Id }
pub data Approval { parcel: Id, weighing: Int? = none }  // none means the first
pub data Cancellation { box: Int }
pub data Objection { parcel: Id, reason: Text? = no_reason }

// In these two, null clears the date, so leaving it out by mistake mustn't mean the same.
pub data Hold { client: Id, until: time.Date?? }
  where until is not none, "needs `until`, as a date or null"

pub data ShipBy { parcels: List<Id>, date: time.Date?? }
  where date is not none, "needs `date`, as a date or null"

// The supplier's own figures. They decide whether to wait, and never what's booked.
pub data Announcement {
  parcel: Id,
  client: Id,
  due: time.Date,
  grams: Grams,
  cm: [Centimeters; 3],
  goods: Goods,
}

// `goods` has no default, so that a bench can't pass batteries off as plain goods by omission.
pub data Weighing {
  parcel: Id,
  client: Id,
  bench: Id,
  photo: Text,
  description: Text,
  grams: Grams,
  cm: [Centimeters; 3],
  goods: Goods,
}

const shenzhen_utc_offset = 8h

pub fn start_in_shenzhen(date: time.Date) -> Moment { date.start_of_day() - shenzhen_utc_offset }
pub fn end_in_shenzhen(date: time.Date) -> Moment { start_in_shenzhen(date) + 24h }

// The parcel that's expected, which is taken to arrive as its day ends in Shenzhen.
pub fn Announcement.to_parcel(self) -> Parcel {
  Parcel {
    id: @parcel,
    client: @client,
    description: "",
    grams: @grams,
    cm: @cm,
    goods: @goods,
    arrived: end_in_shenzhen(@due),
  }
}

pub fn Weighing.to_parcel(self, arrived: Moment) -> Parcel {
  Parcel {
    id: @parcel,
    client: @client,
    description: @description,
    grams: @grams,
    cm: @cm,
    goods: @goods,
    arrived,
  }
}
