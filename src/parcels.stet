// Clients and their parcels. The ranges are far beyond any real parcel or price. They're here so
// that a slip of the keyboard is refused where it comes in, and can't overflow a charge.
import json { Json }

pub type Yuan = Decimal(2)
pub type Price = Yuan where 0 <= it <= 1_000_000
pub type Grams = Int where 1 <= it <= 100_000_000
pub type Centimeters = Int where 1 <= it <= 10_000
pub type Count = Int where 0 <= it <= 1_000_000

// Names a client, a parcel, a bench or a service. Ids become file names, so they're kept plain.
pub type Id = Text where is_id(it), "must be 1 to 100 letters, digits, dashes or underscores"

pub type Country = Text where is_country(it), "must be two capital letters, such as DE"

// The number of units of each kind of restricted goods, such as "battery".
pub type Goods = Map<Text, Count>

pub fn is_id(text: Str) -> Bool {
  1 <= text.size <= 100 and text.bytes.all(c => c is 'a'..='z' | 'A'..='Z' | '0'..='9' | '-' | '_')
}

pub fn is_country(text: Str) -> Bool { text.size == 2 and text.bytes.all(c => c is 'A'..='Z') }

pub data Client { id: Id, name: Text, country: Country, address: Text }
pub Client is Json

pub data Parcel {
  id: Id,
  client: Id,
  description: Text,
  grams: Grams,
  cm: [Centimeters; 3],
  goods: Goods,
  arrived: Moment,
  // For each service that has refused this parcel, the most parcels that may be in its next box
  // there. With 0, that service isn't offered it again.
  box_limits: Map<Text, Size> = Map(),
}

pub fn Parcel.cubic_cm(self) -> Int { @cm[0] * @cm[1] * @cm[2] }
pub fn Parcel.longest_side(self) -> Int { max(@cm[0], max(@cm[1], @cm[2])) }

pub fn Parcel.units_of(self, kind: Str) -> Count {
  claim if @goods.has(kind) { result == @goods[kind] } else { result == 0 }

  @goods.get(kind) else 0
}
