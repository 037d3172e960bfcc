// The texts that clients and packers read.
import printf { replace_control_chars }
import time
import ./parcels { Goods, Parcel }
import ./warehouse { Stored }

pub fn kilograms(grams: Int) -> Text { "{grams / 1000}.{(grams % 1000).zero_pad(3)}" }

// Drops the seconds, so a deadline is never shown as later than it is.
pub fn minute(moment: Moment) -> Text {
  "{time.format(moment).first_bytes(16).replace("T", " ")} UTC"
}

fn dimensions(parcel: Parcel) -> Text { parcel.cm.map(side => "{side}").join("x") }

fn restricted(goods: Goods) -> Text {
  kinds = goods.filter_map((kind, units) => if units > 0 { "{units} {kind}" } else { none })
  if kinds.is_empty() { "none" } else { replace_control_chars(kinds.join(", ")) }
}

pub fn notice(held: Stored, object_by: Moment) -> Text {
  parcel = held.parcel
  """
    Parcel {parcel.id} has arrived: {replace_control_chars(parcel.description)}
    Weighed at bench {held.weighing.bench}: {kilograms(parcel.grams)} kg, {dimensions(parcel)} cm
    Restricted goods: {restricted(parcel.goods)}
    Photo: photos/{replace_control_chars(held.weighing.photo)}
    Unless you object before {minute(object_by)}, it counts as approved.

    """
}
