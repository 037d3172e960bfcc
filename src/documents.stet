// The texts that clients and packers read.
import printf { replace_control_chars }
import time
import unicode
import ./boxes { PackedBox }
import ./parcels { Goods, Parcel, Yuan }
import ./warehouse { Shipment, Stored }

pub fn kilograms(grams: Int) -> Text { "{grams / 1000}.{(grams % 1000).zero_pad(3)}" }

// Drops the seconds, so a deadline is never shown as later than it is.
pub fn minute(moment: Moment) -> Text {
  "{time.format(moment).first_bytes(16).replace("T", " ")} UTC"
}

fn dimensions(parcel: Parcel) -> Text { parcel.cm.map(side => "{side}").join("x") }

fn restricted(goods: Goods) -> Text {
  kinds = goods.filter_map((kind, units) => if units > 0 { "{units} {kind}" } else { none })
  if kinds.is_empty() { "none" } else { replace_control_chars(kinds.join(", ")) }
}

pub fn notice(held: Stored, object_by: Moment) -> Text {
  parcel = held.parcel
  outcome = if held.dispute is none {
    "Unless you object before {minute(object_by)}, it counts as approved."
  } else {
    "Your objection stands, so it stays here until you and the agent have settled it."
  }

  """
    Parcel {parcel.id} has arrived: {replace_control_chars(parcel.description)}
    Weighing: {held.weighing_number}
    Weighed at bench {held.weighing.bench}: {kilograms(parcel.grams)} kg, {dimensions(parcel)} cm
    Restricted goods: {restricted(parcel.goods)}
    Photo: photos/{replace_control_chars(held.weighing.photo)}
    {outcome}

    """
}

// The freight is shared in proportion to what each parcel would have cost alone.
fn freight_shares(packed: PackedBox) -> List<Yuan> {
  if packed.freight == 0 { return List.filled(packed.contents.size, packed.freight) }
  packed.freight.split_by_weights(packed.alone.map(price => price.units))
    else panic("a box costs no more than its parcels alone")
}

fn contents_table(shipment: Shipment) -> Text {
  shares = freight_shares(shipment.packed)
  var rows: List<List<Text>> = [
    ["Parcel", "Contents", "Restricted", "cm", "kg", "Alone", "Freight", "Storage"],
  ]
  for at, parcel in shipment.packed.contents {
    rows.push([
      parcel.id,
      replace_control_chars(parcel.description),
      restricted(parcel.goods),
      dimensions(parcel),
      kilograms(parcel.grams),
      shipment.packed.alone[at].text(),
      shares[at].text(),
      shipment.storage[at].text(),
    ])
  }

  unicode.format_table(rows, [:left, :left, :left, :left, :right, :right, :right, :right])
}

pub fn packing_list(number: Int, shipment: Shipment, tracking: Str) -> Text {
  packed = shipment.packed
  client = packed.client
  storage = shipment.storage.sum()
  """
    PACKING LIST, box {number}
    To:       {replace_control_chars("{client.name} ({client.id}), {client.address}, {client.country}")}
    Service:  {packed.service.id}, tracking {replace_control_chars(tracking)}
    Packed:   {minute(shipment.packed_at)}
    Weight:   {kilograms(packed.grams())} kg, charged as {kilograms(packed.charged_grams())} kg

    {contents_table(shipment)}
    Freight:  CNY {packed.freight} ({packed.alone.sum()} if sent separately)
    Storage:  CNY {storage}
    Total:    CNY {packed.freight + storage}

    """
}
