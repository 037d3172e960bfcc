// What the benches, the clients and the agent put in the inbox. Each message is written member by
// member as README.md gives it, so that a change to the program's own types can't go unnoticed.
import json
import server/scenarios { wait, write_file }

pub shared port Names = Counter { next }

pub data Counter { used: Int = 0 }

pub fn Counter.next(edit self) -> Int {
  @used += 1
  @used
}

// The simulated clock moves only while a story waits. So files that it writes together have one
// time, and are taken by name, except that a `cancel` goes first and an `object` last. These names
// sort in the order of writing.
pub fn next_name() -> Text { Names.next().zero_pad(4) }

pub fn post_as(name: Str, message: Str) { write_file("w/inbox/{name}", message) }

pub fn post(message: Str) { post_as(next_name(), message) }

// Gives a running worker time to act on the message.
pub fn tell(message: Str) {
  post(message)
  wait(3s)
}

pub fn weigh_and_approve(ids: [Text], grams: Int = 1000, client: Str = "ana") {
  for id in ids { post(weighing(id, grams, client)) }
  for id in ids { post(about("approve", id)) }
}

// What else may come to the inbox, beside the messages that a story is about.
pub type Traffic = good | unknown_parcel | out_of_range | garbage | empty | rewritten

pub fn post_traffic(traffic: Traffic, turn: Int) {
  id = "bo{turn}"
  match traffic {
    :good => post(weighing(id, client: "bo"))
    :unknown_parcel => post(about("approve", "nothing{turn}"))
    :out_of_range => post(weighing(id, 0, "bo"))
    :garbage => post("what?")
    :empty => post("")
    :rewritten => post_as("unfinished", weighing(id).first_bytes(turn))
  }
}

// Ids from p01 on, if the prefix is "p".
pub fn numbered(prefix: Str, count: Size) -> List<Text> {
  List.filled_by(count, at => "{prefix}{(at + 1).zero_pad(2)}")
}

fn of_type(verb: Str) -> json.Writer { json.object().put("type", verb) }

pub fn client_details(id: Str, address: Str = "Rua 1", name: Str = "N") -> Text {
  of_type("client")
    .put("id", id)
    .put("name", name)
    .put("country", "BR")
    .put("address", address)
    .finish()
}

const usual_cm: [Int; 3] = [20, 10, 5]

pub fn weighing(
  id: Str,
  grams: Int = 1000,
  client: Str = "ana",
  batteries: Int = 0,
  cm: [Int; 3] = usual_cm,
  description: Str = "toys",
  photo: Str = "p.jpg",
) -> Text {
  of_type("weigh")
    .put("parcel", id)
    .put("client", client)
    .put("bench", "2")
    .put("photo", photo)
    .put("description", description)
    .put("grams", grams)
    .put("cm", cm)
    .object("goods", json.object().put("battery", batteries))
    .finish()
}

pub fn pillow_weighing() -> Text {
  weighing("pillow", 300, cm: [50, 30, 20], description: "foam")
}

pub fn announcement(id: Str, due: Str, grams: Int = 1000) -> Text {
  of_type("announce")
    .put("parcel", id)
    .put("client", "ana")
    .put("due", due)
    .put("grams", grams)
    .put("cm", usual_cm)
    .object("goods", json.object())
    .finish()
}

// An `approve`, `object`, `settle`, `retry` or `remove` that has nothing but its parcel.
pub fn about(verb: Str, id: Str) -> Text { of_type(verb).put("parcel", id).finish() }

// From here on, none is written as null.
pub fn approval(id: Str, number: Int?) -> Text {
  of_type("approve").put("parcel", id).put("weighing", number).finish()
}

pub fn objection(id: Str, reason: Text?) -> Text {
  of_type("object").put("parcel", id).put("reason", reason).finish()
}

pub fn hold(until: Text?) -> Text {
  of_type("hold").put("client", "ana").put("until", until).finish()
}

pub fn ship_by(ids: [Text], date: Text?) -> Text {
  of_type("ship_by").texts("parcels", ids).put("date", date).finish()
}

pub fn cancellation(box: Int) -> Text { of_type("cancel").put("box", box).finish() }
