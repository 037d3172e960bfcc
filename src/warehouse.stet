// All that the worker knows, and the events that change it. It uses no ports, so the same code
// takes a live event and replays the journal.
part warehouse_rules

import json { Json }
import time
import ./boxes { PackedBox }
import ./messages { Approval, Cancellation, Message, Weighing, start_in_shenzhen }
import ./parcels { Client, Id, Parcel, Yuan }
import ./terms { Terms }
import ./timing { Expected, Shelf }

// A parcel that has arrived.
pub data Stored {
  parcel: Parcel,
  weighing: Weighing,
  weighing_number: Int,
  object_by: Moment? = none,  // none until the client's notice is written
  is_approved: Bool = false,
  dispute: Text? = none,
  box: Int? = none,
  last_refusal: Text? = none,
}

// What a box is offered to its carrier with. None of it changes once the box is sealed.
pub data Shipment {
  packed: PackedBox,
  packed_at: Moment,
  storage: List<Yuan>,  // each parcel's fee, up to packed_at
  key: Text,            // the same for every attempt to book it
}

// No journal has a value for this field, since a shipment is saved only before it's booked.
pub Shipment is Json { removed = ["tracking"] }

// A box goes through these in order. Until it's released, a dispute can hold it back at its stage.
pub type Stage =
  | unconfirmed               // its carrier hasn't said yes or no
  | booked(tracking: Text)    // an objection to it may still be waiting in the inbox
  | released(tracking: Text)  // it's too late to object, and its packing list is due
  | listed(tracking: Text)

pub data SealedBox { shipment: Shipment, stage: Stage = :unconfirmed }

// `parcels` are the ones that the carrier blames, if it says.
pub data Refusal { reason: Text, parcels: List<Text> = [] }
pub Refusal is Json

pub type Warehouse {
  pub readonly clients: Map<Text, Client> = Map(),
  pub readonly announced: Map<Text, Parcel> = Map(),
  pub readonly stored: Map<Text, Stored> = Map(),
  pub readonly times_weighed: Map<Text, Int> = Map(),  // This outlasts `remove`.
  pub readonly boxes: Map<Int, SealedBox> = Map(),     // by number, unless refused or canceled
  pub readonly last_box: Int = 0,
  pub readonly unlisted: List<Int> = [],  // the booked and released ones, in the order of booking
  pub readonly holds: Map<Text, time.Date> = Map(),  // by client, even once they've ended
  pub readonly ship_by: Map<Text, time.Date> = Map(),  // by parcel
}
  // No parcel is in two boxes.
  claim every number, sealed in @boxes {
    every parcel in sealed.shipment.packed.contents {
      @stored.get(parcel.id) is some(held) and held.box == number
    }
  }

  claim every _, sealed in @boxes {
    sealed.shipment.packed.contents.all_distinct(parcel => parcel.id)
  }

  // A box's copy of a parcel is the one on record, less any refusals that a correction forgot.
  claim every _, sealed in @boxes {
    every parcel in sealed.shipment.packed.contents {
      @stored.get(parcel.id) is some(held) and is_record_of(held, parcel)
    }
  }

  // A parcel's record agrees with its weighing, which `apply` keeps up to date.
  claim every id, held in @stored {
    held.parcel.id == id and is_as_weighed(held.parcel, held.weighing)
  }

  // A parcel's client is known, and each client is on record under their own id.
  claim every _, held in @stored { @clients.has(held.parcel.client) }
  claim every id, client in @clients { client.id == id }

  // A parcel's record has the last number that its id was given.
  claim every id, held in @stored { @times_weighed.get(id) == held.weighing_number }

  // A parcel that's off the shelf is in a box that's booked, or waiting to be.
  claim every id, held in @stored {
    if held.box is some(number) {
      @boxes.get(number) is some(sealed) and sealed.shipment.packed.holds(id)
    }
  }

  // A parcel that has arrived is no longer announced.
  claim every id, coming in @announced { coming.id == id and not @stored.has(id) }

  // A box's number is never used again.
  claim every number, _ in @boxes { number <= @last_box }

  // `unlisted` only saves looking through every box, and agrees with their stages.
  claim every number: Int {
    @unlisted.has(number) == (@boxes.get(number)?.stage is some(:booked(_) | :released(_)))
  }

  // A released box has no disputed parcel.
  claim every _, sealed in @boxes {
    if sealed.stage is :released(_) | :listed(_) {
      every parcel in sealed.shipment.packed.contents { @stored.get(parcel.id)?.dispute is none }
    }
  }

pub type Event =
  | received(at: Moment, message: Message)
  | notified(parcel: Text, object_by: Moment)
  | packed(Shipment)
  | booked(box: Int, tracking: Text)
  | refused(box: Int, refusal: Refusal)
  | released(box: Int)  // no objection to it was waiting, and from now on it's too late for one
  | printed(box: Int)

pub Event is Json { is_saved = true }

pub table Problem | message: Str {
  unknown_client  | "no such client"
  unknown_parcel  | "no such parcel has arrived"
  no_parcels      | "no parcel is named"
  other_client    | "that parcel is another client's"
  already_arrived | "that parcel has already arrived"
  too_late        | "the time to object has run out"
  not_latest      | "that isn't the parcel's latest weighing"
  already_boxed   | "that parcel is already in a box"
  already_shipped | "that parcel's box is already booked"
  out_of_date     | "the box's parcels or client have changed"
  not_pending     | "that box isn't waiting to be booked"
  not_releasable  | "that box isn't booked, or is held back"
  not_released    | "that box isn't released"
  maybe_disputed  | "the inbox may hold an objection to that box"
  not_cancelable  | "that box can't be canceled"
  has_deadline    | "that parcel's time to object has already begun"
}

pub fn Warehouse.new() -> Warehouse { Warehouse {} }

fn Stored.is_window_closed(self, now: Moment) -> Bool { @object_by is some(end) and end <= now }

pub fn Stored.is_free_to_go(self, now: Moment) -> Bool {
  @box is none and @dispute is none and (@is_approved or @is_window_closed(now))
}

fn Stored.forget_refusals(edit self) {
  @parcel.box_limits.clear()
  @last_refusal = none
}

// When the hold that covers this parcel ends, or none if no hold covers it now.
pub fn Warehouse.hold_end(self, parcel: Parcel, now: Moment) -> Moment? {
  claim (result is not none) == @is_covered(parcel, now)

  end = start_in_shenzhen(try @holds.get(parcel.client))
  is_exempt = @ship_by.get(parcel.id) is some(date) and start_in_shenzhen(date) < end
  if now < end and not is_exempt { end } else { none }
}

// The latest that this parcel may wait for others.
fn Warehouse.limit(self, parcel: Parcel, agreed: Terms) -> Moment? {
  claim @is_limit_of(parcel, agreed, result)

  by_terms = agreed.end_of_longest_wait(parcel)
  by_date = start_in_shenzhen(@ship_by.get(parcel.id) else return by_terms)
  min(by_date, by_terms else by_date)
}

// A client who approved early can still object once the box is sealed. It can't be reopened, since
// it may have been booked, so the whole box waits until the dispute is settled or it's canceled.
pub fn Warehouse.is_held_back(self, number: Int) -> Bool {
  @boxes[number].shipment.packed.contents.any(parcel => @stored[parcel.id].dispute is not none)
}

// Such a box can't be canceled, but may still have to be released.
pub fn Warehouse.is_booked_and_undisputed(self, number: Int) -> Bool {
  claim result == @has_undisputed_booking(number)

  @boxes.get(number)?.stage is some(stage)
    and stage is not :unconfirmed
    and not @is_held_back(number)
}

// Whether the packers may have this box's list, after which nothing can stop it.
pub fn Warehouse.is_released(self, number: Int) -> Bool {
  claim result == @has_shipped(number)

  @boxes.get(number)?.stage is some(:released(_) | :listed(_))
}

// Why this event can't happen now, or none if it can. A message may come twice after a crash, so
// repeating one changes nothing.
pub fn Warehouse.problem(self, event: Event) -> Problem? {
  match event {
    :received(at, message) => @message_problem(message, at)
    :notified(id, _) => {
      held = @stored.get(id) else return :unknown_parcel
      if held.object_by is none { none } else { :has_deadline }
    }
    :packed(shipment) => if @can_pack(shipment.packed, shipment.packed_at) {
      none
    } else {
      :out_of_date
    }
    :booked(number, _) | :refused(number, _) => {
      if @boxes.get(number)?.stage is some(:unconfirmed) { none } else { :not_pending }
    }
    :released(number) => if @is_booked_and_undisputed(number) { none } else { :not_releasable }
    :printed(number) => if @is_released(number) { none } else { :not_released }
  }
}

fn Warehouse.message_problem(self, message: Message, at: Moment) -> Problem? {
  match message {
    :client(_) => none
    :announce(coming) => {
      if @stored.has(coming.parcel) { return :already_arrived }
      @owner_problem(coming.parcel, coming.client)
    }
    :weigh(weighing) => {
      if @stored.get(weighing.parcel)?.weighing == weighing { return none }
      @boxed_parcel(weighing.parcel) else @owner_problem(weighing.parcel, weighing.client)
    }
    :object(objection) => {
      held = @stored.get(objection.parcel) else return :unknown_parcel
      if held.is_window_closed(at) { return :too_late }
      if held.box is some(number) and @is_released(number) { :already_shipped } else { none }
    }
    :approve(approval) => {
      held = @stored.get(approval.parcel) else return :unknown_parcel
      if (approval.weighing else 1) == held.weighing_number { none } else { :not_latest }
    }
    :settle(about) => @missing_parcel(about.parcel)
    :retry(about) => @boxed_parcel(about.parcel) else @missing_parcel(about.parcel)
    :remove(about) => @unknown_or_boxed(about.parcel)
    :cancel(Cancellation { box }) => {
      if @boxes.has(box) and not @is_booked_and_undisputed(box) { none } else { :not_cancelable }
    }
    :hold(hold) => if @clients.has(hold.client) { none } else { :unknown_client }
    :ship_by(dating) => {
      if dating.parcels.is_empty() { return :no_parcels }
      dating.parcels.filter_map(id => @unknown_or_boxed(id)).first()
    }
  }
}

// A box is planned while other tasks run, so what it was planned from may have changed since.
fn Warehouse.can_pack(self, packed: PackedBox, now: Moment) -> Bool {
  @clients.get(packed.client.id) == packed.client
    and Set.of(packed.contents.map(parcel => parcel.id)).size == packed.contents.size
    and packed.contents.all(parcel => {
      @stored.get(parcel.id) is some(held) and held.parcel == parcel and held.is_free_to_go(now)
    })
    and packed.contents.all(parcel => @hold_end(parcel, now) is none)
}

fn Warehouse.boxed_parcel(self, id: Str) -> Problem? {
  if @stored.get(id) is some(held) and held.box is not none { :already_boxed } else { none }
}

fn Warehouse.unknown_or_boxed(self, id: Str) -> Problem? {
  if @announced.has(id) or @stored.has(id) { @boxed_parcel(id) } else { :unknown_parcel }
}

fn Warehouse.missing_parcel(self, id: Str) -> Problem? {
  if @stored.has(id) { none } else { :unknown_parcel }
}

fn Warehouse.owner_problem(self, id: Str, client: Str) -> Problem? {
  if not @clients.has(client) { return :unknown_client }
  if @announced.get(id) is some(coming) and coming.client != client { return :other_client }
  if @stored.get(id) is some(held) and held.parcel.client != client { return :other_client }
  none
}

// warehouse_rules.stet states each of the rules that are named here, under the same headings.
pub fn Warehouse.apply(edit self, event: Event) {
  // An event is turned down exactly when it has a problem, and then nothing changes.
  claim fails == ((old self).problem(event) is not none)
  claim if fails { identical(self, old self) }

  // Weighings and approvals
  claim keeps_latest_weighing(self, event, succeeds)
  claim numbers_each_weighing(old self, self, event, succeeds)
  claim takes_only_approval_of_latest(old self, self, event, succeeds)
  claim every id, held in @stored { is_explained(held, id, old @stored, event) }

  // Objections and releases
  claim takes_objection_in_time(old self, self, event, succeeds)
  claim keeps_disputes_until_settled(old self, self, event)
  claim ships_only_by_release(old self, self, event, succeeds)
  claim keeps_shipped_boxes_shipped(old self, self)

  // Packing and booking
  claim packs_only_what_may_go(old self, event, succeeds)
  claim packs_whatever_may_go(old self, self, event, succeeds)
  claim adds_only_the_packed_box(old self, self, event)
  claim every number, sealed in old @boxes { is_kept(sealed, number, @boxes, event) }
  claim takes_no_answer_without_a_box(old self, event, succeeds)

  // Canceling and removing
  claim cancels_if_unconfirmed_or_held_back(old self, self, event, succeeds)
  claim removes_any_shelved_parcel(old self, self, event, succeeds)
  claim loses_no_parcel(old self, self, event)

  // Holds and dates
  claim keeps_latest_hold(old self, self, event, succeeds)
  claim takes_date_for_unboxed_parcels(old self, event, succeeds)
  claim keeps_latest_date(old self, self, event, succeeds)

  // Corrections and refusals
  claim changes_only_that_client(old self, self, event, succeeds)
  claim keeps_only_current_refusals(old self, self, event)

  if @problem(event) is some(problem) { fail problem }
  match event {
    :received(at, message) => @receive(message, at)
    :notified(id, object_by) => @stored[id].object_by = object_by
    :packed(shipment) => @pack(shipment)
    :booked(number, tracking) => @set_stage(number, :booked(tracking))
    :refused(number, refusal) => @refuse(number, refusal)
    :released(number) => if @boxes[number].stage is :booked(tracking) {
      @set_stage(number, :released(tracking))
    }
    :printed(number) => if @boxes[number].stage is :released(tracking) {
      @set_stage(number, :listed(tracking))
    }
  }
}

fn Warehouse.set_stage(edit self, number: Int, take stage: Stage) {
  proved require match stage {
    :unconfirmed => false
    :booked(_) => true
    :released(_) | :listed(_) => @has_undisputed_booking(number) and @unlisted.has(number)
  }

  if stage is :booked(_) { @unlisted.push(number) }
  if stage is :listed(_) { @unlisted.retain(other => other != number) }
  @boxes[number].stage = stage
}

fn Warehouse.receive(edit self, message: Message, at: Moment) {
  proved require @message_problem(message, at) is none
  claim every id, held in @stored {
    if has_refusals(held) {
      @clients.get(held.parcel.client) == (old @clients).get(held.parcel.client)
        and had_same_refusals(held, (old @stored).get(id))
    }
  }

  match message {
    :client(client) => @set_client(client)
    :announce(coming) => @announced[coming.parcel] = coming.to_parcel()
    :weigh(weighing) => @weigh(weighing, at)
    :approve(approval) => @stored[approval.parcel].is_approved = true
    :object(objection) => {
      @stored[objection.parcel].dispute = objection.reason else messages.no_reason
      @stored[objection.parcel].is_approved = false
    }
    :settle(about) => @stored[about.parcel].dispute = none
    :retry(about) => @stored[about.parcel].forget_refusals()
    :remove(about) => {
      @announced.swap_remove(about.parcel)
      @stored.swap_remove(about.parcel)
      @ship_by.swap_remove(about.parcel)
    }
    :cancel(Cancellation { box }) => _ = @unpack(box)
    :hold(hold) => set_dates(edit @holds, [hold.client], hold.until else none)
    :ship_by(dating) => set_dates(edit @ship_by, dating.parcels, dating.date else none)
  }
}

// A correction opens no box, since even an unconfirmed one may have been booked. Its parcels lose
// their refusals with the rest, so they start over if it's refused or canceled.
fn Warehouse.set_client(edit self, client: Client) {
  if @clients.get(client.id) is some(known) and known != client {
    forget_refusals_of(edit @stored, client.id)
  }

  @clients[client.id] = client
}

fn forget_refusals_of(edit stored: Map<Text, Stored>, client: Str) {
  claim are_forgotten(old stored, stored, client)

  for _, edit held in stored {
    invariant every id, earlier in old stored {
      stored.get(id) is some(now)
        and if _rest.has(id) { identical(now, earlier) } else { is_forgotten(now, earlier, client) }
    }

    if held.parcel.client == client { held.forget_refusals() }
  }
}

fn set_dates(edit dates: Map<Text, time.Date>, ids: [Id], date: time.Date?) {
  claim are_dated(old dates, dates, ids, date)

  for at, id in ids {
    invariant are_dated(old dates, dates, ids[..at], date)

    if date is some(given) { dates[id] = given } else { dates.swap_remove(id) }
  }
}

// A parcel that's weighed again needs approving again, but keeps its arrival time and any dispute.
fn Warehouse.weigh(edit self, weighing: Weighing, at: Moment) {
  proved require @clients.has(weighing.client)
  proved require if @stored.get(weighing.parcel) is some(held) {
    held.box is none or held.weighing == weighing
  }

  @announced.swap_remove(weighing.parcel)
  weighing_number = (@times_weighed.get(weighing.parcel) else 0) + 1
  var fresh = Stored { parcel: weighing.to_parcel(at), weighing, weighing_number }
  if @stored.get(weighing.parcel) is some(earlier) {
    if earlier.weighing == weighing { return }
    fresh.parcel.arrived = earlier.parcel.arrived
    fresh.dispute = earlier.dispute
  }

  @times_weighed[weighing.parcel] = weighing_number
  @stored[weighing.parcel] = fresh
}

fn Warehouse.pack(edit self, shipment: Shipment) {
  proved require shipment.packed.contents.all_distinct(parcel => parcel.id)
  proved require every parcel in shipment.packed.contents {
    @stored.get(parcel.id) is some(held)
      and held.parcel == parcel
      and held.is_free_to_go(shipment.packed_at)
  }

  @last_box += 1
  move_parcels(edit @stored, shipment.packed.contents, @last_box)
  @boxes[@last_box] = SealedBox { shipment }
}

// Puts a box's parcels back on the shelf, where they're grouped afresh.
fn Warehouse.unpack(edit self, number: Int) -> PackedBox {
  packed = (@boxes.swap_remove(number) else panic("the box is on record")).shipment.packed
  @unlisted.retain(other => other != number)
  prove every _, other in @boxes {
    every parcel in other.shipment.packed.contents { not packed.holds(parcel.id) }
  }

  move_parcels(edit @stored, packed.contents, none)
  prove every _, other in @boxes {
    every parcel in other.shipment.packed.contents {
      @stored.get(parcel.id) is some(held) and is_record_of(held, parcel)
    }
  }

  packed
}

// A refusal under details that have since been corrected counts against no parcel.
fn Warehouse.refuse(edit self, number: Int, refusal: Refusal) {
  claim every id, held in @stored {
    if has_refusals(held) {
      had_same_refusals(held, (old @stored).get(id))
        or is_refusal_under(
          @clients.get(held.parcel.client),
          id,
          :refused(number, refusal),
          old @boxes,
        )
    }
  }

  packed = @unpack(number)
  if @clients.get(packed.client.id) != packed.client { return }
  spec moved = @stored
  note_refusal(edit @stored, packed, refusal)
  prove every _, other in @boxes {
    every parcel in other.shipment.packed.contents {
      identical(@stored.get(parcel.id), moved.get(parcel.id))
    }
  }
}

fn move_parcels(edit stored: Map<Text, Stored>, moved: [Parcel], box: Int?) {
  claim are_moved(old stored, stored, moved, box)

  for at, parcel in moved {
    invariant are_moved(old stored, stored, moved[..at], box)

    stored[parcel.id].box = box
  }
}

fn note_refusal(edit stored: Map<Text, Stored>, packed: PackedBox, refusal: Refusal) {
  claim only_refusals_differ(old stored, stored, packed)

  for parcel in packed.contents {
    invariant only_refusals_differ(old stored, stored, packed)

    limit = refusal.box_limit(parcel, packed.contents) else continue
    edit held = stored[parcel.id]
    held.parcel.box_limits[packed.service.id] = limit
    held.last_refusal = "{packed.service.id}: {refusal.reason}"
  }
}

// A blamed parcel is barred from that service. If none is blamed, the service is next offered boxes
// of half the size, so a few refusals find the culprit, and the same box is never offered again.
fn Refusal.box_limit(self, parcel: Parcel, contents: [Parcel]) -> Size? {
  if contents.size == 1 or @parcels.has(parcel.id) { return 0 }
  if contents.any(other => @parcels.has(other.id)) { none } else { contents.size.ceil_div(2) }
}

// A shelf for each client who has something that's free to go. Nobody waits for a disputed parcel,
// or for one that's overdue or on hold.
pub fn Warehouse.shelves(self, now: Moment, agreed: Terms) -> List<Shelf> {
  // No shelf has a parcel that a hold covers, and each parcel that may go has its limit.
  claim every shelf in result { @keeps_to_dates(shelf, agreed, now) }

  var by_client = Map<Text, Shelf>()
  for id, client in @clients {
    invariant every _, shelf in by_client { @keeps_to_dates(shelf, agreed, now) }

    by_client[id] = Shelf { client }
  }

  for _, held in @stored {
    invariant every _, shelf in by_client { @keeps_to_dates(shelf, agreed, now) }

    if held.box is not none or held.dispute is not none { continue }
    if @hold_end(held.parcel, now) is not none { continue }
    edit shelf = by_client[held.parcel.client]
    if @limit(held.parcel, agreed) is some(limit) { shelf.limits[held.parcel.id] = limit }
    if held.is_free_to_go(now) {
      shelf.approved.push(held.parcel)
    } else {
      ready_at = held.object_by else (now + agreed.objection_time())
      shelf.expected.push(Expected { parcel: held.parcel, ready_at })
    }
  }

  for _, parcel in @announced {
    invariant every _, shelf in by_client { @keeps_to_dates(shelf, agreed, now) }

    if parcel.arrived <= now or @hold_end(parcel, now) is not none { continue }
    edit shelf = by_client[parcel.client]
    if @limit(parcel, agreed) is some(limit) { shelf.limits[parcel.id] = limit }
    shelf.expected.push(Expected { parcel, ready_at: parcel.arrived + agreed.objection_time() })
  }

  by_client.values().filter(shelf => not shelf.approved.is_empty())
}
