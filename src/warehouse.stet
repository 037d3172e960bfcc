// All that the worker knows, and the events that change it. It uses no ports, so the same code
// takes a live event and replays the journal.
import json { Json }
import ./messages { Message, Weighing }
import ./parcels { Client, Parcel }
import ./timing { Expected, Shelf }

// A parcel that has arrived.
pub data Stored {
  parcel: Parcel,
  weighing: Weighing,
  object_by: Moment? = none,  // none until the client's notice is written
  is_approved: Bool = false,
  dispute: Text? = none,
}

pub type Warehouse {
  pub readonly clients: Map<Text, Client> = Map(),
  pub readonly announced: Map<Text, Parcel> = Map(),
  pub readonly stored: Map<Text, Stored> = Map(),
}

pub type Event = received(at: Moment, message: Message) | notified(parcel: Text, object_by: Moment)

pub Event is Json { is_saved = true }

pub table Problem | message: Str {
  unknown_client  | "no such client"
  unknown_parcel  | "no such parcel has arrived"
  other_client    | "that parcel is another client's"
  already_arrived | "that parcel has already arrived"
  too_late        | "the time to object has run out"
}

pub fn Warehouse.new() -> Warehouse { Warehouse {} }

fn Stored.is_window_closed(self, now: Moment) -> Bool { @object_by is some(end) and end <= now }

pub fn Stored.is_free_to_go(self, now: Moment) -> Bool {
  @dispute is none and (@is_approved or @is_window_closed(now))
}

// Why this event can't happen now, or none if it can. A message may come twice after a crash, so
// repeating one changes nothing.
pub fn Warehouse.problem(self, event: Event) -> Problem? {
  match event {
    :received(at, message) => @message_problem(message, at)
    :notified(id, _) => @missing_parcel(id)
  }
}

fn Warehouse.message_problem(self, message: Message, at: Moment) -> Problem? {
  match message {
    :client(_) => none
    :announce(coming) => {
      if @stored.has(coming.parcel) { return :already_arrived }
      @owner_problem(coming.parcel, coming.client)
    }
    :weigh(weighing) => @owner_problem(weighing.parcel, weighing.client)
    :object(objection) => {
      held = @stored.get(objection.parcel) else return :unknown_parcel
      if held.is_window_closed(at) { :too_late } else { none }
    }
    :approve(about) | :settle(about) => @missing_parcel(about.parcel)
    :remove(about) => if @announced.has(about.parcel) {
      none
    } else {
      @missing_parcel(about.parcel)
    }
  }
}

fn Warehouse.missing_parcel(self, id: Str) -> Problem? {
  if @stored.has(id) { none } else { :unknown_parcel }
}

fn Warehouse.owner_problem(self, id: Str, client: Str) -> Problem? {
  if not @clients.has(client) { return :unknown_client }
  if @announced.get(id) is some(coming) and coming.client != client { return :other_client }
  if @stored.get(id) is some(held) and held.parcel.client != client { return :other_client }
  none
}

pub fn Warehouse.apply(edit self, event: Event) {
  if @problem(event) is some(problem) { fail problem }
  match event {
    :received(at, message) => @receive(message, at)
    :notified(id, object_by) => @stored[id].object_by = object_by
  }
}

fn Warehouse.receive(edit self, message: Message, at: Moment) {
  match message {
    :client(client) => @clients[client.id] = client
    :announce(coming) => @announced[coming.parcel] = coming.to_parcel()
    :weigh(weighing) => @weigh(weighing, at)
    :approve(about) => @stored[about.parcel].is_approved = true
    :object(objection) => {
      @stored[objection.parcel].dispute = objection.reason
      @stored[objection.parcel].is_approved = false
    }
    :settle(about) => @stored[about.parcel].dispute = none
    :remove(about) => {
      @announced.swap_remove(about.parcel)
      @stored.swap_remove(about.parcel)
    }
  }
}

// A parcel that's weighed again needs approving again, but keeps its arrival time and any dispute.
fn Warehouse.weigh(edit self, weighing: Weighing, at: Moment) {
  @announced.swap_remove(weighing.parcel)
  var fresh = Stored { parcel: weighing.to_parcel(at), weighing }
  if @stored.get(weighing.parcel) is some(earlier) {
    if earlier.weighing == weighing { return }
    fresh.parcel.arrived = earlier.parcel.arrived
    fresh.dispute = earlier.dispute
  }

  @stored[weighing.parcel] = fresh
}

// A shelf for each client who has something that's free to go. Nobody waits for a disputed parcel,
// or for one that's overdue.
pub fn Warehouse.shelves(self, now: Moment, objection_time: Duration) -> List<Shelf> {
  var by_client = Map<Text, Shelf>()
  for id, client in @clients { by_client[id] = Shelf { client } }
  for _, held in @stored {
    if held.dispute is not none { continue }
    edit shelf = by_client[held.parcel.client]
    if held.is_free_to_go(now) {
      shelf.approved.push(held.parcel)
    } else {
      ready_at = held.object_by else (now + objection_time)
      shelf.expected.push(Expected { parcel: held.parcel, ready_at })
    }
  }

  for _, parcel in @announced {
    if parcel.arrived <= now { continue }
    ready_at = parcel.arrived + objection_time
    by_client[parcel.client].expected.push(Expected { parcel, ready_at })
  }

  by_client.values().filter(shelf => not shelf.approved.is_empty())
}
