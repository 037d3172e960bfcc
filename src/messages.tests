import random

// A rejected objection lets its parcel ship, so nothing that's optional may cause that.
test "an objection is read however its optional parts are written" (words: Text, seed: u64) {
  quoted = json.quote(words)
  var members: List<Text> = [`"type":"object"`, `"parcel":"a"`]
  if each(false, true) { members.push("\"reason\":{[quoted, "null"][each(0, 1)]}") }
  if each(false, true) { members.push("\"note\":{quoted}") }
  var rng = random.new(seed)
  rng.shuffle(edit members)
  written = each("", "\u{feff}") + "\{{members.join(",\r\n")}}\n"
  expect json.decode<Message>(written) is :object(objection) and objection.parcel == "a"
}
