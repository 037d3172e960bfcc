// The terms in which warehouse.stet's claims are stated.
part of warehouse

spec fn is_as_weighed(parcel: Parcel, weighing: Weighing) -> Bool {
  parcel.id == weighing.parcel
    and parcel.client == weighing.client
    and parcel.description == weighing.description
    and parcel.grams == weighing.grams
    and parcel.cm == weighing.cm
    and parcel.goods == weighing.goods
}

spec fn is_record_of(held: Stored, boxed: Parcel) -> Bool {
  held.parcel == Parcel { ..boxed, box_limits: held.parcel.box_limits }
    and (held.parcel.box_limits == boxed.box_limits or not has_refusals(held))
}

spec fn is_new_weighing(event: Event, id: Str, was: Map<Text, Stored>) -> Bool {
  event is :received(_, :weigh(weighing))
    and weighing.parcel == id
    and was.get(id)?.weighing != weighing
}

spec fn is_approval_of(approval: Approval, held: Stored) -> Bool {
  approval.parcel == held.parcel.id and match approval.weighing {
    some(named) => named == held.weighing_number
    none => held.weighing_number == 1
  }
}

// A parcel's weighing, approval and deadline each come from this event, or else it had them before.
// So an approval or a deadline doesn't outlive the weighing that it was for.
spec fn is_explained(held: Stored, id: Str, was: Map<Text, Stored>, event: Event) -> Bool {
  earlier = was.get(id)
  is_same = earlier is some(before)
    and identical(before.weighing, held.weighing)
    and before.weighing_number == held.weighing_number
  (is_same or is_new_weighing(event, id, was))
    and (if held.is_approved {
      (is_same and earlier?.is_approved == true)
        or (event is :received(_, :approve(approval)) and is_approval_of(approval, held))
    })
    and if held.object_by is some(end) {
      (is_same and earlier?.object_by == end)
        or (event is :notified(parcel, object_by) and parcel == id and object_by == end)
    }
}

spec fn are_free_to_pack(contents: [Parcel], stored: Map<Text, Stored>, now: Moment) -> Bool {
  contents.all_distinct(parcel => parcel.id) and every parcel in contents {
    stored.get(parcel.id) is some(held)
      and held.parcel == parcel
      and held.box is none
      and held.dispute is none
      and (held.is_approved or (held.object_by is some(end) and end <= now))
  }
}

// In microseconds. A date begins at 16:00 UTC on the day before.
spec fn beginning_of(date: time.Date) -> Int {
  date.start_of_day().micros() + (16 - 24) * 3_600_000_000
}

spec fn Warehouse.is_covered(self, parcel: Parcel, now: Moment) -> Bool {
  @holds.get(parcel.client) is some(until)
    and now.micros() < beginning_of(until)
    and if @ship_by.get(parcel.id) is some(date) { beginning_of(date) >= beginning_of(until) }
}

spec fn Warehouse.is_datable(self, id: Str) -> Bool {
  if @stored.get(id) is some(held) { held.box is none } else { @announced.has(id) }
}

spec fn Warehouse.covers_none_of(self, shipment: Shipment) -> Bool {
  every parcel in shipment.packed.contents { not @is_covered(parcel, shipment.packed_at) }
}

// The limit is no later than the parcel's date, or than the end of its longest wait.
spec fn Warehouse.is_limit_of(self, parcel: Parcel, agreed: Terms, limit: Moment?) -> Bool {
  (if @ship_by.get(parcel.id) is some(date) {
    limit is some(end) and end.micros() <= beginning_of(date)
  })
    and if agreed.longest_wait_days is some(days) {
      limit is some(end) and end.micros() <= parcel.arrived.micros() + days * 86_400_000_000
    }
}

spec fn Warehouse.keeps_to_dates(self, shelf: Shelf, agreed: Terms, now: Moment) -> Bool {
  (every each in shelf.expected { not @is_covered(each.parcel, now) })
    and every parcel in shelf.approved {
      @stored.get(parcel.id) is some(held)
        and identical(held.parcel, parcel)
        and not @is_covered(parcel, now)
        and @is_limit_of(parcel, agreed, shelf.limits.get(parcel.id))
    }
}

// These ids now have that date, and the rest have what they had.
spec fn are_dated(
  was: Map<Text, time.Date>,
  now: Map<Text, time.Date>,
  ids: [Id],
  date: time.Date?,
) -> Bool {
  every id: Text {
    now.get(id) == if any named in ids { named == id } { date } else { was.get(id) }
  }
}

pub spec fn Warehouse.has_shipped(self, number: Int) -> Bool {
  @has_undisputed_booking(number) and not @awaits_release(number)
}

spec fn Warehouse.awaits_release(self, number: Int) -> Bool {
  @boxes.get(number)?.stage is some(:booked(_))
}

spec fn Warehouse.has_undisputed_booking(self, number: Int) -> Bool {
  @boxes.get(number) is some(sealed)
    and sealed.stage is not :unconfirmed
    and every parcel in sealed.shipment.packed.contents { @stored.get(parcel.id)?.dispute is none }
}

spec fn has_tracking(stage: Stage, expected: Text) -> Bool {
  stage is :booked(tracking) | :released(tracking) | :listed(tracking) and tracking == expected
}

spec fn is_kept(sealed: SealedBox, number: Int, now: Map<Int, SealedBox>, event: Event) -> Bool {
  is_pending = sealed.stage is :unconfirmed
  if is_pending and event is :refused(box, _) and box == number { return not now.has(number) }
  kept = now.get(number)
    else return event is :received(_, :cancel(cancellation)) and cancellation.box == number

  identical(kept.shipment, sealed.shipment) and match sealed.stage {
    :unconfirmed => if event is :booked(box, tracking) and box == number {
      has_tracking(kept.stage, tracking)
    } else {
      kept.stage is :unconfirmed
    }
    :booked(tracking) | :released(tracking) | :listed(tracking) =>
      has_tracking(kept.stage, tracking)
  }
}

// These parcels are now in that box, the rest are where they were, and nothing else has changed.
spec fn are_moved(
  was: Map<Text, Stored>,
  now: Map<Text, Stored>,
  moved: [Parcel],
  box: Int?,
) -> Bool {
  (every id, _ in now { was.has(id) }) and every id, earlier in was {
    now.get(id) is some(held)
      and identical(held, Stored { ..earlier, box: held.box })
      and held.box == (if moved.any(parcel => parcel.id == id) { box } else { earlier.box })
  }
}

spec fn is_same_but_for_refusals(held: Stored, earlier: Stored) -> Bool {
  identical(held, Stored { ..earlier, parcel: held.parcel, last_refusal: held.last_refusal })
    and identical(held.parcel, Parcel { ..earlier.parcel, box_limits: held.parcel.box_limits })
}

// Nothing has changed but what's noted about refusals of this box's parcels.
spec fn only_refusals_differ(
  was: Map<Text, Stored>,
  now: Map<Text, Stored>,
  packed: PackedBox,
) -> Bool {
  (every id, _ in now { was.has(id) }) and every id, earlier in was {
    now.get(id) is some(held)
      and is_same_but_for_refusals(held, earlier)
      and (packed.holds(id) or identical(held, earlier))
  }
}

spec fn is_correction(client: Client, clients: Map<Text, Client>) -> Bool {
  clients.get(client.id) is some(known)
    and (known.name != client.name
      or known.country != client.country
      or known.address != client.address)
}

spec fn has_refusals(held: Stored) -> Bool {
  held.last_refusal is not none or held.parcel.box_limits.size > 0
}

spec fn had_same_refusals(held: Stored, earlier: Stored?) -> Bool {
  earlier is some(before)
    and before.parcel.client == held.parcel.client
    and before.last_refusal == held.last_refusal
    and identical(before.parcel.box_limits, held.parcel.box_limits)
}

// The event refuses a box that holds this parcel, and was addressed with these details.
spec fn is_refusal_under(
  details: Client?,
  id: Str,
  event: Event,
  sealed_boxes: Map<Int, SealedBox>,
) -> Bool {
  event is :refused(number, _)
    and sealed_boxes.get(number) is some(sealed)
    and sealed.shipment.packed.holds(id)
    and details == sealed.shipment.packed.client
}

// This client's parcels have no refusals, and nothing else has changed.
spec fn are_forgotten(was: Map<Text, Stored>, now: Map<Text, Stored>, client: Str) -> Bool {
  (every id, _ in now { was.has(id) }) and every id, earlier in was {
    now.get(id) is some(held) and is_forgotten(held, earlier, client)
  }
}

spec fn is_forgotten(held: Stored, earlier: Stored, client: Str) -> Bool {
  if earlier.parcel.client != client { return identical(held, earlier) }
  is_same_but_for_refusals(held, earlier) and not has_refusals(held)
}
