import ./samples { air, ana, parcel, special }
import ./tariffs { Band }

test "a box goes by the cheapest service that takes it" {
  services = [special(), air()]
  plain = PackedBox.of(ana(), [parcel("a", 1000), parcel("b", 500)], services) else panic("it fits")
  expect plain.service.id == "air" and plain.freight == 140 and plain.alone.sum() == 190

  mixed = PackedBox.of(ana(), [parcel("a", 100), parcel("b", 100, batteries: 1)], services)
  expect mixed?.service.id == "special"
}

test "parcels are combined at the same price as apart, and not for a fen more" {
  services = [air(), Service { ..special(), bands: [Band { ..air().bands[0], per_kg: 110 }] }]
  battery = parcel("b", 100, batteries: 1)
  expect PackedBox.of(ana(), [parcel("a", 1000), battery], services)?.freight == 171
  expect PackedBox.of(ana(), [parcel("a", 1001), battery], services) is none
}

test "no box is empty, overweight or shared with another client" {
  expect PackedBox.of(ana(), [], [air()]) is none
  expect PackedBox.of(ana(), [parcel("a", 6000), parcel("b", 4001)], [air()]) is none
  others = Parcel { ..parcel("b", 1), client: "bo" }
  expect PackedBox.of(ana(), [parcel("a", 1), others], [air()]) is none
}

test "a saved box that breaks a rule can't be read" {
  saved = json.encode(PackedBox.of(ana(), [parcel("a", 777)], [air()]) else panic("it fits"))
  expect json.try_decode<PackedBox>(saved) is not none
  expect json.try_decode<PackedBox>(saved.replace("777", "77777")) is none
}
