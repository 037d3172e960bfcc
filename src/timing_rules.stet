// The terms in which timing.stet's claims are stated. Amounts are in fen, and exact.
part of timing

// Each of these boxes either goes or waits, and no other does.
spec fn Plan.divides(self, ready: [PackedBox]) -> Bool {
  @send.size + @waits.size == ready.size
    and (every sent in @send {
      any packed in ready { identical(packed, sent) }
    })
    and every packed in ready {
      (any sent in @send { identical(sent, packed) })
        or any wait in @waits { identical(wait.packed, packed) }
    }
}

// Each wait saves more than it costs, by the real amounts, and takes no parcel past its limit.
spec fn are_justified(waits: [Wait], shelf: Shelf, agreed: Terms, now: Moment) -> Bool {
  every wait in waits {
    wait.saving > wait.storage
      and is_costed(wait, shelf, agreed, now)
      and counts_on_no_more(wait, waits, shelf)
      and is_within_limits(wait.packed, shelf, wait.until)
  }
}

// So nothing waits when nothing is coming.
spec fn end_at_ready_times(waits: [Wait], shelf: Shelf) -> Bool {
  every wait in waits {
    any each in shelf.expected { each.ready_at == wait.until }
  }
}

// The storage is what the terms add, and the saving is the difference between the search's
// groupings of the parcels that the wait counts on.
spec fn is_costed(wait: Wait, shelf: Shelf, agreed: Terms, now: Moment) -> Bool {
  wait.storage.units == fen_added(wait.packed, agreed, now, wait.until)
    and wait.saving.units
      == wait.packed.freight.units
        + fen_to_ship(wait.beside, shelf, agreed)
        - fen_to_ship(wait.beside + wait.packed.contents, shelf, agreed)
}

// Each saving is worked out beside all that will be there, and the boxes of the waits before it.
spec fn count_on_every_parcel(waits: [Wait], shelf: Shelf, agreed: Terms) -> Bool {
  every at, wait in waits {
    wait.saving.units == fen_saved(wait.packed, waits[..at], shelf, agreed, wait.until)
  }
}

// It counts only on parcels that will be there.
spec fn counts_on_no_more(wait: Wait, waits: [Wait], shelf: Shelf) -> Bool {
  every parcel in wait.beside { will_be_there(parcel, wait.until, waits, shelf) }
}

// It's ready by then and won't have gone, or it's in a box that waits until then.
spec fn will_be_there(parcel: Parcel, until: Moment, waits: [Wait], shelf: Shelf) -> Bool {
  (any each in shelf.expected {
    each.parcel.id == parcel.id
      and each.ready_at <= until
      and not will_have_gone(each, shelf, until)
  }) or any other in waits { other.until == until and other.packed.holds(parcel.id) }
}

spec fn Shelf.is_part_of(self, whole: Shelf) -> Bool {
  identical(@client, whole.client)
    and identical(@limits, whole.limits)
    and every each in @expected {
      any other in whole.expected { identical(each, other) }
    }
}

proof fn justified_together(
  first: [Wait],
  next: [Wait],
  shelf: Shelf,
  rest: Shelf,
  agreed: Terms,
  now: Moment,
) {
  require rest.is_part_of(shelf)
  require are_justified(first, shelf, agreed, now) and are_justified(next, rest, agreed, now)
  claim are_justified(first + next, shelf, agreed, now)
}

spec fn has_reason_to_wait(packed: PackedBox, shelf: Shelf, agreed: Terms, now: Moment) -> Bool {
  any each in shelf.expected {
    is_tried_for(packed, each.ready_at, shelf)
      and gains_by_waiting(packed, shelf, agreed, now, each.ready_at)
  }
}

spec fn has_no_early_limit(shelf: Shelf) -> Bool {
  every _, limit in shelf.limits {
    every each in shelf.expected { each.ready_at <= limit }
  }
}

spec fn gains_by_waiting(
  packed: PackedBox,
  shelf: Shelf,
  agreed: Terms,
  now: Moment,
  until: Moment,
) -> Bool {
  is_within_limits(packed, shelf, until)
    and fen_saved(packed, [], shelf, agreed, until) > fen_added(packed, agreed, now, until)
}

spec fn is_within_limits(packed: PackedBox, shelf: Shelf, until: Moment) -> Bool {
  every parcel in packed.contents {
    if shelf.limits.get(parcel.id) is some(limit) { until <= limit }
  }
}

// Its limit and its ready time both come before then.
spec fn will_have_gone(each: Expected, shelf: Shelf, until: Moment) -> Bool {
  shelf.limits.get(each.parcel.id) is some(limit) and limit < until and each.ready_at < until
}

spec fn fen_added(packed: PackedBox, agreed: Terms, now: Moment, until: Moment) -> Int {
  packed.contents.sum(
    parcel => agreed.fen_for_storing(parcel, until) - agreed.fen_for_storing(parcel, now)
  )
}

// The box's freight now, less what its parcels would add to the freight of those that go later:
// the ones that are ready by then and haven't gone, and the ones that are already waiting.
spec fn fen_saved(
  packed: PackedBox,
  others: [Wait],
  shelf: Shelf,
  agreed: Terms,
  until: Moment,
) -> Int {
  later = going_later(others, shelf, until)
  packed.freight.units
    + fen_to_ship(later, shelf, agreed)
    - fen_to_ship(later + packed.contents, shelf, agreed)
}

spec fn going_later(waits: [Wait], shelf: Shelf, until: Moment) -> [Parcel] {
  shelf.expected
      .filter(each => each.ready_at <= until and not will_have_gone(each, shelf, until))
      .map(each => each.parcel)
    + waits.flat_map(wait => wait.packed.contents)
}

// No real list is too long to pack, but a proof's may be.
spec fn fen_to_ship(goods: [Parcel], shelf: Shelf, agreed: Terms) -> Int {
  if goods.size <= 1 << 48 { freight_for(goods, shelf.client, agreed).units } else { 0 }
}

// Nothing is ready before it, or nothing is ready later on its day, in UTC.
spec fn is_horizon(moment: Moment, expected: [Expected]) -> Bool {
  (every other in expected { moment <= other.ready_at }) or every other in expected {
    other.ready_at <= moment or time.date(other.ready_at) != time.date(moment)
  }
}

// It's a horizon, or the last ready time that's within the box's limit.
spec fn is_tried_for(packed: PackedBox, moment: Moment, shelf: Shelf) -> Bool {
  is_horizon(moment, shelf.expected)
    or (is_within_limits(packed, shelf, moment) and every other in shelf.expected {
      other.ready_at <= moment or not is_within_limits(packed, shelf, other.ready_at)
    })
}
