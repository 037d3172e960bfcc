// The carriers' booking API, which README.md describes.
import error
import json { Json }
import web
import ./parcels { Centimeters, Client, Goods, Yuan }
import ./warehouse { Refusal, Shipment }

pub type Gateway { api: web.Client }
pub type Tracking = Text where not it.is_blank(), "can't be blank"
pub type Answer = booked(tracking: Tracking) | refused(Refusal)

data Order is Json {
  box: Int,
  service: Text,
  client: Client,
  grams: Int,
  charged_grams: Int,
  freight: Yuan,
  parcels: List<Declared>,
}

data Declared { id: Text, description: Text, grams: Int, cm: [Centimeters; 3], goods: Goods }
data Confirmation is Json { tracking: Tracking }

pub fn from_env() -> Gateway {
  Gateway { api: web.from_env(url: "BOOKING_URL", bearer: "BOOKING_TOKEN") }
}

// Fails unless the answer is definite. The box may have been booked even so.
pub fn Gateway.book(self, number: Int, shipment: Shipment) -> Answer {
  call = web.Request {
    method: "POST",
    headers: [("idempotency-key", shipment.key)],
    body: :json(json.encode(order_for(number, shipment))),
  }

  sent = @api.send("/bookings", call)
  :response(response) = sent else fail error.other("{sent.describe()}")
  match response.status {
    200 | 201 => :booked(response.parse_json<Confirmation>().tracking)
    422 => :refused(response.parse_json<Refusal>())
    else => fail error.other("the gateway answered {response.status}")
  }
}

fn order_for(number: Int, shipment: Shipment) -> Order {
  packed = shipment.packed
  Order {
    box: number,
    service: packed.service.id,
    client: packed.client,
    grams: packed.grams(),
    charged_grams: packed.charged_grams(),
    freight: packed.freight,
    parcels: packed.contents.map(parcel => Declared {
      id: parcel.id,
      description: parcel.description,
      grams: parcel.grams,
      cm: parcel.cm,
      goods: parcel.goods,
    }),
  }
}
