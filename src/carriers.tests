// A fake booking gateway. It also checks each order against the rules that a carrier could see.
import json
import server/scenarios { FakeResponse, PeerRequest, Peers }

// The carriers refuse a box with the parcel "magnet" and say so, and one with "mystery" without
// saying why. The ids of Bo's parcels begin with "bo", and those that mustn't ship have
// "disputed" in them.
pub shared type Carriers {
  pub orders: Map<Text, Text> = Map(),  // by key, as they were sent
  pub answers: Map<Text, FakeResponse> = Map(),
  pub shipped: Set<Text> = Set(),
  pub booked: List<Text> = [],
  pub garbled: FakeResponse? = none,
  pub scripted: Deque<FakeResponse> = Deque(),
  pub bad_addresses: List<Text> = [],
}

pub fn Carriers.refuse_addresses(edit self, addresses: [Text]) { @bad_addresses = addresses }

// An order gets this answer, and nothing is shipped for it.
pub fn Carriers.script(edit self, status: Int, body: Str, delay_ms: Int = 0) {
  @scripted.push_back(FakeResponse { status, body, delay_ms })
}

pub fn Carriers.void_bookings(edit self) {
  @shipped.clear()
  @booked.clear()
}

// The next order is dealt with as usual, but its answer is replaced by an error.
pub fn Carriers.garble_next_answer(edit self, status: Int) {
  @garbled = FakeResponse { status, body: `{"reason":"try later"}` }
}

pub Carriers is Peers {
  fn respond(edit self, request: PeerRequest) -> FakeResponse {
    expect request.route == ["POST", "bookings"]
    expect request.header("authorization") == "Bearer test-token"
    key = request.header("idempotency-key") else panic("every booking has a key")
    if @scripted.pop_front() is some(answer) { return answer }
    if not @answers.has(key) {
      order = json.try_decode<Order>(request.body) else panic("the order is well formed")
      @orders[key] = request.body
      @answers[key] = @decide(order)
    }

    expect @orders[key] == request.body  // A key is never used for another order.
    @garbled.take() else @answers[key]
  }
}

data Order is json.Json { service: Text, client: Named, grams: Int, parcels: List<Item> }
data Named { id: Text, address: Text }
data Item { id: Text, grams: Int, goods: Map<Text, Int> }

fn Carriers.decide(edit self, order: Order) -> FakeResponse {
  ids = order.parcels.map(item => item.id).sorted()
  batteries = order.parcels.sum(item => item.goods.get("battery") else 0)
  expect ids.all(id => id.starts_with("bo") == (order.client.id == "bo"))
  expect order.parcels.sum(item => item.grams) <= order.grams <= 10_000
  expect batteries <= (if order.service == "special" { 2 } else { 0 })
  expect not ids.any(id => id.contains("disputed"))

  if @bad_addresses.has(order.client.address) {
    return FakeResponse { status: 422, body: `{"reason":"bad postcode"}` }
  }

  if ids.has("mystery") {
    return FakeResponse { status: 422, body: `{"reason":"failed the scan"}` }
  }

  if ids.has("magnet") and order.service == "air" {
    return FakeResponse { status: 422, body: `{"reason":"magnetic","parcels":["magnet"]}` }
  }

  for id in ids { expect @shipped.add(id) }  // No parcel ships twice.
  @booked.push("{order.service}:{ids.join("+")}")
  FakeResponse { status: 201, body: json.object().put("tracking", "T{@booked.size}").finish() }
}

with Peers = Carriers {}

// The boxes that are booked, as in "air:a+b special:c".
pub fn booked() -> Text { Peers.booked.sorted().join(" ") }

// Each box that the carriers have answered, in order.
pub fn offers_made() -> List<Text> {
  Peers.orders.values().map(sent => {
    order = json.try_decode<Order>(sent) else panic("the order is well formed")
    "{order.parcels.size} by {order.service} to {order.client.address}"
  })
}
