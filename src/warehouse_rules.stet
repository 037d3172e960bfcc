// The rules that warehouse.stet claims, by subject, and the terms that they're stated in. In a
// rule, `was` and `now` are the records before and after an event, and `is_taken` is false if the
// event was turned down.
part of warehouse

// --- Weighings and approvals ---

// The weighing on record is the latest that was accepted.
spec fn keeps_latest_weighing(now: Warehouse, event: Event, is_taken: Bool) -> Bool {
  if is_taken and event is :received(_, :weigh(weighing)) {
    now.stored.get(weighing.parcel)?.weighing == weighing
  }
}

// Each new weighing of an id takes the next number, from 1, and nothing else changes the count.
spec fn numbers_each_weighing(
  was: Warehouse,
  now: Warehouse,
  event: Event,
  is_taken: Bool,
) -> Bool {
  every id: Text {
    count = was.times_weighed.get(id) else 0
    is_weighed = is_taken and is_new_weighing(event, id, was.stored)
    (now.times_weighed.get(id) else 0) == if is_weighed { count + 1 } else { count }
  }
}

// An approval is taken exactly when it names its parcel's latest weighing.
spec fn takes_only_approval_of_latest(
  was: Warehouse,
  now: Warehouse,
  event: Event,
  is_taken: Bool,
) -> Bool {
  if event is :received(_, :approve(approval)) {
    if was.stored.get(approval.parcel) is some(held) and is_approval_of(approval, held) {
      is_taken and now.stored.get(approval.parcel)?.is_approved == true
    } else {
      not is_taken
    }
  }
}

// A parcel's weighing, approval and deadline each come from this event, or else it had them before.
// So an approval or a deadline doesn't outlive the weighing that it was for.
spec fn is_explained(held: Stored, id: Str, was: Map<Text, Stored>, event: Event) -> Bool {
  earlier = was.get(id)
  is_same = earlier is some(before)
    and identical(before.weighing, held.weighing)
    and before.weighing_number == held.weighing_number
  (is_same or is_new_weighing(event, id, was))
    and (if held.is_approved {
      (is_same and earlier?.is_approved == true)
        or (event is :received(_, :approve(approval)) and is_approval_of(approval, held))
    })
    and if held.object_by is some(end) {
      (is_same and earlier?.object_by == end)
        or (event is :notified(parcel, object_by) and parcel == id and object_by == end)
    }
}

spec fn is_new_weighing(event: Event, id: Str, was: Map<Text, Stored>) -> Bool {
  event is :received(_, :weigh(weighing))
    and weighing.parcel == id
    and was.get(id)?.weighing != weighing
}

spec fn is_approval_of(approval: Approval, held: Stored) -> Bool {
  approval.parcel == held.parcel.id and match approval.weighing {
    some(named) => named == held.weighing_number
    none => held.weighing_number == 1
  }
}

spec fn is_as_weighed(parcel: Parcel, weighing: Weighing) -> Bool {
  parcel.id == weighing.parcel
    and parcel.client == weighing.client
    and parcel.description == weighing.description
    and parcel.grams == weighing.grams
    and parcel.cm == weighing.cm
    and parcel.goods == weighing.goods
}

// --- Objections and releases ---

// An objection that's made in time takes effect, unless the parcel has already shipped.
spec fn takes_objection_in_time(
  was: Warehouse,
  now: Warehouse,
  event: Event,
  is_taken: Bool,
) -> Bool {
  if event is :received(at, :object(objection))
      and was.stored.get(objection.parcel) is some(held)
      and not (held.box is some(number) and was.has_shipped(number))
      and not (held.object_by is some(end) and end <= at) {
    is_taken and now.stored.get(objection.parcel)?.dispute is not none
  }
}

// A dispute stands until that parcel is settled or removed.
spec fn keeps_disputes_until_settled(was: Warehouse, now: Warehouse, event: Event) -> Bool {
  every id, held in was.stored {
    if held.dispute is not none {
      now.stored.get(id)?.dispute is not none
        or (event is :received(_, :settle(about) | :remove(about)) and about.parcel == id)
    }
  }
}

// A booking or a settlement alone doesn't ship a box, since an objection may be waiting.
spec fn ships_only_by_release(
  was: Warehouse,
  now: Warehouse,
  event: Event,
  is_taken: Bool,
) -> Bool {
  (if is_taken and event is :booked(number, _) { now.awaits_release(number) })
    and every number, _ in was.boxes {
      if was.awaits_release(number) {
        now.awaits_release(number)
          or not now.boxes.has(number)
          or (event is :released(box) and box == number and now.has_shipped(number))
      }
    }
}

// No parcel of a box that has shipped is ever disputed.
spec fn keeps_shipped_boxes_shipped(was: Warehouse, now: Warehouse) -> Bool {
  every number, _ in was.boxes {
    if was.has_shipped(number) { now.has_shipped(number) }
  }
}

pub spec fn Warehouse.has_shipped(self, number: Int) -> Bool {
  @has_undisputed_booking(number) and not @awaits_release(number)
}

spec fn Warehouse.awaits_release(self, number: Int) -> Bool {
  @boxes.get(number)?.stage is some(:booked(_))
}

spec fn Warehouse.has_undisputed_booking(self, number: Int) -> Bool {
  @boxes.get(number) is some(sealed)
    and sealed.stage is not :unconfirmed
    and every parcel in sealed.shipment.packed.contents { @stored.get(parcel.id)?.dispute is none }
}

// --- Packing and booking ---

// A parcel is packed only if it's undisputed, was approved or its time to object had run out, and
// no hold covers it.
spec fn packs_only_what_may_go(was: Warehouse, event: Event, is_taken: Bool) -> Bool {
  if is_taken and event is :packed(shipment) {
    are_free_to_pack(shipment.packed.contents, was.stored, shipment.packed_at)
      and was.covers_none_of(shipment)
  }
}

// An up-to-date box is packed if its parcels are all different, free to go and not on hold.
spec fn packs_whatever_may_go(
  was: Warehouse,
  now: Warehouse,
  event: Event,
  is_taken: Bool,
) -> Bool {
  if event is :packed(shipment)
      and was.clients.get(shipment.packed.client.id) == shipment.packed.client
      and are_free_to_pack(shipment.packed.contents, was.stored, shipment.packed_at)
      and was.covers_none_of(shipment) {
    is_taken and now.boxes.has(was.last_box + 1)
  }
}

// A new box is the one in the event, under a new number.
spec fn adds_only_the_packed_box(was: Warehouse, now: Warehouse, event: Event) -> Bool {
  now.last_box >= was.last_box and every number, sealed in now.boxes {
    was.boxes.has(number)
      or (number > was.last_box
        and event is :packed(added)
        and identical(added, sealed.shipment)
        and sealed.stage is :unconfirmed)
  }
}

// A box stays as it was packed until it's refused or canceled, and a booking only gives it the
// tracking number that was answered.
spec fn is_kept(sealed: SealedBox, number: Int, now: Map<Int, SealedBox>, event: Event) -> Bool {
  is_pending = sealed.stage is :unconfirmed
  if is_pending and event is :refused(box, _) and box == number { return not now.has(number) }
  kept = now.get(number)
    else return event is :received(_, :cancel(cancellation)) and cancellation.box == number

  identical(kept.shipment, sealed.shipment) and match sealed.stage {
    :unconfirmed => if event is :booked(box, tracking) and box == number {
      has_tracking(kept.stage, tracking)
    } else {
      kept.stage is :unconfirmed
    }
    :booked(tracking) | :released(tracking) | :listed(tracking) =>
      has_tracking(kept.stage, tracking)
  }
}

// An answer for a box that's gone is turned down.
spec fn takes_no_answer_without_a_box(was: Warehouse, event: Event, is_taken: Bool) -> Bool {
  if event is :booked(number, _) | :refused(number, _) and not was.boxes.has(number) {
    not is_taken
  }
}

spec fn are_free_to_pack(contents: [Parcel], stored: Map<Text, Stored>, now: Moment) -> Bool {
  contents.all_distinct(parcel => parcel.id) and every parcel in contents {
    stored.get(parcel.id) is some(held)
      and held.parcel == parcel
      and held.box is none
      and held.dispute is none
      and (held.is_approved or (held.object_by is some(end) and end <= now))
  }
}

spec fn has_tracking(stage: Stage, expected: Text) -> Bool {
  stage is :booked(tracking) | :released(tracking) | :listed(tracking) and tracking == expected
}

spec fn is_record_of(held: Stored, boxed: Parcel) -> Bool {
  held.parcel == Parcel { ..boxed, box_limits: held.parcel.box_limits }
    and (held.parcel.box_limits == boxed.box_limits or not has_refusals(held))
}

// These parcels are now in that box, the rest are where they were, and nothing else has changed.
spec fn are_moved(
  was: Map<Text, Stored>,
  now: Map<Text, Stored>,
  moved: [Parcel],
  box: Int?,
) -> Bool {
  (every id, _ in now { was.has(id) }) and every id, earlier in was {
    now.get(id) is some(held)
      and identical(held, Stored { ..earlier, box: held.box })
      and held.box == (if moved.any(parcel => parcel.id == id) { box } else { earlier.box })
  }
}

// --- Canceling and removing ---

// No parcel is trapped. Exactly the boxes that are unconfirmed or held back can be canceled, which
// puts their parcels back on the shelf just as they are.
spec fn cancels_if_unconfirmed_or_held_back(
  was: Warehouse,
  now: Warehouse,
  event: Event,
  is_taken: Bool,
) -> Bool {
  if event is :received(_, :cancel(cancellation)) {
    number = cancellation.box
    if was.boxes.get(number) is some(sealed) and not was.has_undisputed_booking(number) {
      is_taken
        and not now.boxes.has(number)
        and are_moved(was.stored, now.stored, sealed.shipment.packed.contents, none)
    } else {
      not is_taken
    }
  }
}

// Any parcel on the shelf can be removed.
spec fn removes_any_shelved_parcel(
  was: Warehouse,
  now: Warehouse,
  event: Event,
  is_taken: Bool,
) -> Bool {
  if event is :received(_, :remove(about))
      and was.stored.get(about.parcel) is some(held)
      and held.box is none {
    is_taken and not now.stored.has(about.parcel)
  }
}

// A parcel leaves the records only by `remove`.
spec fn loses_no_parcel(was: Warehouse, now: Warehouse, event: Event) -> Bool {
  every id, _ in was.stored {
    now.stored.has(id) or (event is :received(_, :remove(about)) and about.parcel == id)
  }
}

// --- Holds and dates ---

// A known client's hold is always taken, and it stands until that client's next one.
spec fn keeps_latest_hold(was: Warehouse, now: Warehouse, event: Event, is_taken: Bool) -> Bool {
  (if event is :received(_, :hold(hold)) { is_taken == was.clients.has(hold.client) })
    and every client: Text {
      if is_taken and event is :received(_, :hold(hold)) and hold.client == client {
        hold.until == some(now.holds.get(client))
      } else {
        now.holds.get(client) == was.holds.get(client)
      }
    }
}

// A date is taken exactly when it names some parcels, and each is announced or on the shelf.
spec fn takes_date_for_unboxed_parcels(was: Warehouse, event: Event, is_taken: Bool) -> Bool {
  if event is :received(_, :ship_by(dating)) {
    is_taken == (dating.parcels.size > 0 and every id in dating.parcels { was.is_datable(id) })
  }
}

// A parcel keeps its date until it's given another, or is removed.
spec fn keeps_latest_date(was: Warehouse, now: Warehouse, event: Event, is_taken: Bool) -> Bool {
  every id: Text {
    if is_taken
        and event is :received(_, :ship_by(dating))
        and any named in dating.parcels { named == id } {
      dating.date == some(now.ship_by.get(id))
    } else if is_taken and event is :received(_, :remove(about)) and about.parcel == id {
      not now.ship_by.has(id)
    } else {
      now.ship_by.get(id) == was.ship_by.get(id)
    }
  }
}

// In microseconds. A date begins at 16:00 UTC on the day before.
spec fn beginning_of(date: time.Date) -> Int {
  date.start_of_day().micros() + (16 - 24) * 3_600_000_000
}

spec fn Warehouse.is_covered(self, parcel: Parcel, now: Moment) -> Bool {
  @holds.get(parcel.client) is some(until)
    and now.micros() < beginning_of(until)
    and if @ship_by.get(parcel.id) is some(date) { beginning_of(date) >= beginning_of(until) }
}

spec fn Warehouse.covers_none_of(self, shipment: Shipment) -> Bool {
  every parcel in shipment.packed.contents { not @is_covered(parcel, shipment.packed_at) }
}

spec fn Warehouse.is_datable(self, id: Str) -> Bool {
  if @stored.get(id) is some(held) { held.box is none } else { @announced.has(id) }
}

// The limit is no later than the parcel's date, or than the end of its longest wait.
spec fn Warehouse.is_limit_of(self, parcel: Parcel, agreed: Terms, limit: Moment?) -> Bool {
  (if @ship_by.get(parcel.id) is some(date) {
    limit is some(end) and end.micros() <= beginning_of(date)
  })
    and if agreed.longest_wait_days is some(days) {
      limit is some(end) and end.micros() <= parcel.arrived.micros() + days * 86_400_000_000
    }
}

spec fn Warehouse.keeps_to_dates(self, shelf: Shelf, agreed: Terms, now: Moment) -> Bool {
  (every each in shelf.expected { not @is_covered(each.parcel, now) })
    and every parcel in shelf.approved {
      @stored.get(parcel.id) is some(held)
        and identical(held.parcel, parcel)
        and not @is_covered(parcel, now)
        and @is_limit_of(parcel, agreed, shelf.limits.get(parcel.id))
    }
}

// These ids now have that date, and the rest have what they had.
spec fn are_dated(
  was: Map<Text, time.Date>,
  now: Map<Text, time.Date>,
  ids: [Id],
  date: time.Date?,
) -> Bool {
  every id: Text {
    now.get(id) == if any named in ids { named == id } { date } else { was.get(id) }
  }
}

// --- Corrections and refusals ---

// A `client` message is always taken. It sets that client's details, and forgets their refusals if
// it's a correction. It changes nothing else, for them or for anyone.
spec fn changes_only_that_client(
  was: Warehouse,
  now: Warehouse,
  event: Event,
  is_taken: Bool,
) -> Bool {
  if event is :received(_, :client(client)) {
    is_taken
      and identical(now, Warehouse { ..was, clients: now.clients, stored: now.stored })
      and (every id: Text {
        now.clients.get(id) == if id == client.id { some(client) } else { was.clients.get(id) }
      })
      and if is_correction(client, was.clients) {
        are_forgotten(was.stored, now.stored, client.id)
      } else {
        identical(now.stored, was.stored)
      }
  }
}

// No refusal outlasts the details that it was made under, or is noted once they've changed.
spec fn keeps_only_current_refusals(was: Warehouse, now: Warehouse, event: Event) -> Bool {
  every id, held in now.stored {
    if has_refusals(held) {
      details = now.clients.get(held.parcel.client)
      details == was.clients.get(held.parcel.client)
        and (had_same_refusals(held, was.stored.get(id))
          or is_refusal_under(details, id, event, was.boxes))
    }
  }
}

spec fn is_correction(client: Client, clients: Map<Text, Client>) -> Bool {
  clients.get(client.id) is some(known)
    and (known.name != client.name
      or known.country != client.country
      or known.address != client.address)
}

spec fn has_refusals(held: Stored) -> Bool {
  held.last_refusal is not none or held.parcel.box_limits.size > 0
}

spec fn had_same_refusals(held: Stored, earlier: Stored?) -> Bool {
  earlier is some(before)
    and before.parcel.client == held.parcel.client
    and before.last_refusal == held.last_refusal
    and identical(before.parcel.box_limits, held.parcel.box_limits)
}

// The event refuses a box that holds this parcel, and was addressed with these details.
spec fn is_refusal_under(
  details: Client?,
  id: Str,
  event: Event,
  sealed_boxes: Map<Int, SealedBox>,
) -> Bool {
  event is :refused(number, _)
    and sealed_boxes.get(number) is some(sealed)
    and sealed.shipment.packed.holds(id)
    and details == sealed.shipment.packed.client
}

spec fn is_same_but_for_refusals(held: Stored, earlier: Stored) -> Bool {
  identical(held, Stored { ..earlier, parcel: held.parcel, last_refusal: held.last_refusal })
    and identical(held.parcel, Parcel { ..earlier.parcel, box_limits: held.parcel.box_limits })
}

// Nothing has changed but what's noted about refusals of this box's parcels.
spec fn only_refusals_differ(
  was: Map<Text, Stored>,
  now: Map<Text, Stored>,
  packed: PackedBox,
) -> Bool {
  (every id, _ in now { was.has(id) }) and every id, earlier in was {
    now.get(id) is some(held)
      and is_same_but_for_refusals(held, earlier)
      and (packed.holds(id) or identical(held, earlier))
  }
}

// This client's parcels have no refusals, and nothing else has changed.
spec fn are_forgotten(was: Map<Text, Stored>, now: Map<Text, Stored>, client: Str) -> Bool {
  (every id, _ in now { was.has(id) }) and every id, earlier in was {
    now.get(id) is some(held) and is_forgotten(held, earlier, client)
  }
}

spec fn is_forgotten(held: Stored, earlier: Stored, client: Str) -> Bool {
  if earlier.parcel.client != client { return identical(held, earlier) }
  is_same_but_for_refusals(held, earlier) and not has_refusals(held)
}
