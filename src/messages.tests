import random

// A rejected objection lets its parcel ship, so nothing that's optional may cause that.
test "an objection is read however its optional parts are written" (words: Text, seed: u64) {
  quoted = json.quote(words)
  var members: List<Text> = [`"type":"object"`, `"parcel":"a"`]
  if each(false, true) { members.push("\"reason\":{[quoted, "null"][each(0, 1)]}") }
  if each(false, true) { members.push("\"note\":{quoted}") }
  var rng = random.new(seed)
  rng.shuffle(edit members)
  written = each("", "\u{feff}") + "\{{members.join(",\r\n")}}\n"
  expect json.decode<Message>(written) is :object(objection) and objection.parcel == "a"
}

test "an announcement may have members that only a weighing needs" {
  written = `{"type":"announce","parcel":"a","client":"ana","due":"2027-03-10","grams":1,`
    + `"cm":[1,1,1],"goods":{"battery":0},"bench":"2","photo":"p.jpg","description":"toys"}`
  expect json.decode<Message>(written) is :announce(coming) and coming.parcel == "a"
}
