// A slow, plain warehouse, written from README.md and NOTES.md. It shares the real one's types, and
// none of its code.
import time
import ./boxes { PackedBox }
import ./messages { Announcement, Message, Weighing }
import ./parcels { Client, Parcel }
import ./warehouse { Event, Refusal, Shipment }

pub data Item {
  weighing: Weighing,
  arrived: Moment,
  deadline: Moment? = none,
  is_approved: Bool = false,
  dispute: Text? = none,
  limits: Map<Text, Size> = Map(),
}

pub data Carton {
  number: Int,
  shipment: Shipment,
  tracking: Text? = none,
  is_released: Bool = false,
  is_listed: Bool = false,
}

pub data Model {
  clients: Map<Text, Client> = Map(),
  coming: List<Announcement> = [],
  items: Map<Text, Item> = Map(),
  weighings: List<Weighing> = [],  // all that took a number, in order
  cartons: List<Carton> = [],
  cartons_made: Int = 0,
  holds: Map<Text, time.Date?> = Map(),
  dates: Map<Text, time.Date?> = Map(),
}

pub fn midnight(date: time.Date) -> Moment {
  time.parse("{date}T00:00:00+08:00") else panic("that's a time")
}

pub fn Item.parcel(self) -> Parcel {
  Weighing { parcel, client, description, grams, cm, goods, .. } = @weighing
  Parcel {
    id: parcel,
    client,
    description,
    grams,
    cm,
    goods,
    arrived: @arrived,
    box_limits: @limits,
  }
}

pub fn Model.box_of(self, id: Str) -> Int? {
  @cartons.first_where(carton => carton.shipment.packed.contents.any(one => one.id == id))?.number
}

pub fn Model.latest_weighing(self, id: Str) -> Int { @weighings.count(one => one.parcel == id) }

pub fn Model.is_on_shelf(self, id: Str) -> Bool { @items.has(id) and @box_of(id) is none }

fn Model.has_shipped(self, id: Str) -> Bool {
  @cartons.any(carton => carton.is_released and carton.number == @box_of(id))
}

pub fn Model.is_held(self, id: Str, client: Str, now: Moment) -> Bool {
  some(some(until)) = @holds.get(client) else return false
  if @dates.get(id) is some(some(date)) and date < until { return false }
  now < midnight(until)
}

fn Model.arrival(self, id: Str) -> Moment {
  if @items.has(id) { return @items[id].arrived }
  news = @coming.first_where(one => one.parcel == id) else panic("it's announced")
  midnight(news.due) + 24h
}

pub fn Model.limit(self, id: Str, longest_wait_days: Int?) -> Moment? {
  var ends = List<Moment>()
  if longest_wait_days is some(days) {
    ends.push(@arrival(id) + Duration.from_seconds(86_400 * days))
  }

  if @dates.get(id) is some(some(date)) { ends.push(midnight(date)) }
  ends.min()
}

pub fn Model.may_go(self, id: Str, now: Moment) -> Bool {
  if not @is_on_shelf(id) or @items[id].dispute is not none { return false }
  if @is_held(id, @items[id].weighing.client, now) { return false }
  @items[id].is_approved or (@items[id].deadline is some(deadline) and now >= deadline)
}

// Returns whether the event was taken.
pub fn Model.offer(edit self, event: Event) -> Bool {
  match event {
    :received(at, message) => return @read(message, at)
    :notified(id, deadline) => {
      if not @items.has(id) or @items[id].deadline is not none { return false }
      @items[id].deadline = deadline
    }
    :packed(shipment) => {
      if not @clients.values().has(shipment.packed.client) { return false }
      for one in shipment.packed.contents {
        if not @may_go(one.id, shipment.packed_at) or @items[one.id].parcel() != one {
          return false
        }
      }

      @cartons_made += 1
      @cartons.push(Carton { number: @cartons_made, shipment })
    }
    :booked(number, tracking) => {
      at = @find_unanswered(number) else return false
      @cartons[at].tracking = tracking
    }
    :refused(number, refusal) => {
      at = @find_unanswered(number) else return false
      refused = @cartons.remove(at)
      if @clients.values().has(refused.shipment.packed.client) {
        @restrict(refused.shipment.packed, refusal)
      }
    }
    :released(number) => {
      at = @cartons.find_where(carton => carton.number == number) else return false
      shipment = @cartons[at].shipment
      if @cartons[at].tracking is none { return false }
      if shipment.packed.contents.any(one => @items[one.id].dispute is not none) { return false }
      @cartons[at].is_released = true
    }
    :printed(number) => {
      at = @cartons.find_where(carton => carton.number == number) else return false
      if not @cartons[at].is_released { return false }
      @cartons[at].is_listed = true
    }
  }

  true
}

fn Model.find_unanswered(self, number: Int) -> Size? {
  @cartons.find_where(carton => carton.number == number and carton.tracking is none)
}

fn Model.restrict(edit self, refused: PackedBox, refusal: Refusal) {
  size = refused.contents.size
  blamed = refused.contents.filter(one => size == 1 or refusal.parcels.has(one.id))
  for one in blamed { @items[one.id].limits[refused.service.id] = 0 }
  if blamed.is_empty() {
    for one in refused.contents { @items[one.id].limits[refused.service.id] = (size + 1) / 2 }
  }
}

fn Model.may_own(self, client: Str, id: Str) -> Bool {
  owner = @items.get(id)?.weighing.client else @coming.first_where(one => one.parcel == id)?.client
  @clients.has(client) and (owner is none or owner == client)
}

fn Model.read(edit self, message: Message, at: Moment) -> Bool {
  match message {
    :client(client) => {
      if @clients.values().has(client) { return true }
      @clients[client.id] = client
      for id in @items.keys() {
        if @items[id].weighing.client == client.id { @items[id].limits = Map() }
      }
    }
    :announce(news) => {
      if @items.has(news.parcel) or not @may_own(news.client, news.parcel) { return false }
      @coming.retain(one => one.parcel != news.parcel)
      @coming.push(news)
    }
    :weigh(weighing) => {
      id = weighing.parcel
      earlier = @items.get(id)
      if earlier?.weighing == weighing { return true }
      if @box_of(id) is not none or not @may_own(weighing.client, id) { return false }
      @coming.retain(one => one.parcel != id)
      @weighings.push(weighing)
      @items[id] = Item { weighing, arrived: earlier?.arrived else at, dispute: earlier?.dispute }
    }
    :approve(approval) => {
      if (approval.weighing else 1) != @latest_weighing(approval.parcel) { return false }
      edit item = @items.get(approval.parcel) else return false
      item.is_approved = true
    }
    :object(objection) => {
      if not @items.has(objection.parcel) or @has_shipped(objection.parcel) { return false }
      edit item = @items[objection.parcel]
      if item.deadline is some(deadline) and at >= deadline { return false }
      item.dispute = objection.reason else "no reason given"
      item.is_approved = false
    }
    :settle(about) => {
      edit item = @items.get(about.parcel) else return false
      item.dispute = none
    }
    :retry(about) => {
      if not @is_on_shelf(about.parcel) { return false }
      @items[about.parcel].limits = Map()
    }
    :remove(about) => {
      if not @is_on_shelf(about.parcel) and not @coming.any(one => one.parcel == about.parcel) {
        return false
      }

      @coming.retain(one => one.parcel != about.parcel)
      @items.retain((id, _) => id != about.parcel)
      @dates[about.parcel] = none
    }
    :cancel(cancellation) => {
      place = @cartons.find_where(carton => carton.number == cancellation.box) else return false
      shipment = @cartons[place].shipment
      is_held_back = shipment.packed.contents.any(one => @items[one.id].dispute is not none)
      if @cartons[place].tracking is not none and not is_held_back { return false }
      @cartons.remove(place)
    }
    :hold(hold) => {
      if not @clients.has(hold.client) { return false }
      @holds[hold.client] = hold.until else return false
    }
    :ship_by(dating) => {
      fit = dating.parcels.count(id => @is_on_shelf(id) or @coming.any(one => one.parcel == id))
      if fit == 0 or fit < dating.parcels.size { return false }
      for id in dating.parcels { @dates[id] = dating.date else return false }
    }
  }

  true
}
