// Decides which of a client's boxes go now, and which wait for parcels that are on their way.
part timing_rules

import time
import ./boxes { PackedBox }
import ./packing { pack, total_freight }
import ./parcels { Client, Parcel, Yuan }
import ./terms { Terms }

// A parcel that's announced, or whose client may still object, and when it should be free to go.
pub data Expected { parcel: Parcel, ready_at: Moment }

pub data Shelf {
  client: Client,
  approved: List<Parcel> = [],
  expected: List<Expected> = [],
  limits: Map<Text, Moment> = Map(),  // by parcel, the latest that it may wait until
}

// A box that could go now, with the freight that waiting saves and the storage that it adds.
// `beside` is what it counts on being grouped with by then.
pub data Wait {
  packed: PackedBox,
  until: Moment,
  beside: List<Parcel>,
  saving: Yuan,
  storage: Yuan,
}

pub data Plan { send: List<PackedBox> = [], waits: List<Wait> = [] }

pub fn plan(shelf: Shelf, agreed: Terms, now: Moment) -> Plan {
  // A box waits only within its limits, if that saves more freight than it adds in storage, and
  // until an expected parcel is ready.
  claim are_justified(result.waits, shelf, agreed, now) and end_at_ready_times(result.waits, shelf)

  // If no limit gets in the way, a wait counts on every parcel that will be there.
  claim if has_no_early_limit(shelf) { count_on_every_parcel(result.waits, shelf, agreed) }

  // If a box may wait until one of its horizons, and would gain by it, then some box waits.
  claim every packed in pack(shelf.client, shelf.approved, agreed.services) {
    if has_reason_to_wait(packed, shelf, agreed, now) { not result.waits.is_empty() }
  }

  // Exactly the parcels of the boxes that don't wait go, at the tables' prices.
  spec chosen = choose_waits(shelf, agreed, now)
  claim identical(result.waits, chosen.waits)
  claim identical(result.send, chosen.send)
    or (result.send.size == 1
      and identical(result.send[0].contents, packing.contents_of(chosen.send)))
  claim every packed in result.send { packed.is_priced_from(agreed.services) }

  // The parcels that go never cost more than one box that takes them all.
  claim every service in agreed.services {
    if service.quote(shelf.client.country, packing.contents_of(chosen.send)) is some(quote) {
      result.send.sum(packed => packed.freight) <= quote
    }
  }

  // No approved parcel is overlooked, if any service takes it.
  claim every parcel in shelf.approved {
    if any service in agreed.services {
      service.quote(shelf.client.country, [parcel]) is not none
    } {
      (any packed in result.send { packed.holds(parcel.id) })
        or any wait in result.waits { wait.packed.holds(parcel.id) }
    }
  }

  // The search saw all the parcels, so it may have missed a box that takes just those that go.
  Plan { send, waits } = choose_waits(shelf, agreed, now)
  Plan { send: packing.combine(shelf.client, send, agreed.services), waits }
}

fn choose_waits(shelf: Shelf, agreed: Terms, now: Moment) -> Plan {
  // The boxes that go are the search's, and each of its other boxes waits.
  claim result.divides(pack(shelf.client, shelf.approved, agreed.services))

  ready = pack(shelf.client, shelf.approved, agreed.services).sorted_by(each => each.grams())
  var decided = plan_for_one_time(ready, shelf, agreed, now)
  if not shelf.is_split_by_limits(ready) { return decided }

  // One box's limit mustn't decide for another, so those that would go get another turn, with the
  // expected parcels that no waiting box will take.
  var rest = copy shelf, waited = 0
  while decided.waits.size > waited and not decided.send.is_empty() {
    invariant decided.divides(ready) and end_at_ready_times(decided.waits, shelf)
    invariant are_justified(decided.waits, shelf, agreed, now)

    waited = decided.waits.size
    taken = decided.waits[waited - 1].partners(shelf, agreed)
    rest.expected.retain(each => not taken.has(each.parcel.id))
    next = plan_for_one_time(decided.send, rest, agreed, now)
    proof justified_together(decided.waits, next.waits, shelf, rest, agreed, now)
    decided = Plan { send: next.send, waits: decided.waits + next.waits }
  }

  decided
}

// Whether a limit rules out some of the times that a box could wait until, or ends a parcel's stay
// before the last of them.
fn Shelf.is_split_by_limits(self, ready: [PackedBox]) -> Bool {
  claim if has_no_early_limit(self) { not result }

  last = @expected.map(each => each.ready_at).max() else return false
  @expected.any(each => @has_gone(each, last))
    or ready.any(packed => @last_chance(packed) is some(moment) and moment < last)
}

// The parcels that are forecast to share a box with this one's, or with others that wait with it.
fn Wait.partners(self, shelf: Shelf, agreed: Terms) -> Set<Text> {
  waiting = Set.of(shelf.approved.map(parcel => Text(parcel.id)))
  Set.of(
    pack(shelf.client, @beside + @packed.contents, agreed.services)
      .filter(packed => packed.contents.any(parcel => waiting.has(parcel.id)))
      .flat_map(packed => packed.contents.map(parcel => Text(parcel.id)))
  )
}

// All the boxes that wait do so until the one time that gains the most.
fn plan_for_one_time(ready: [PackedBox], shelf: Shelf, agreed: Terms, now: Moment) -> Plan {
  claim result.divides(ready) and count_on_every_parcel(result.waits, shelf, agreed)
  claim are_justified(result.waits, shelf, agreed, now) and end_at_ready_times(result.waits, shelf)
  claim every packed in ready {
    if has_reason_to_wait(packed, shelf, agreed, now) { not result.waits.is_empty() }
  }

  var best = Plan { send: ready }
  if ready.is_empty() or shelf.expected.is_empty() { return best }
  times = shelf.times_to_try(ready)
  for at, until in times {
    invariant best.divides(ready) and count_on_every_parcel(best.waits, shelf, agreed)
    invariant are_justified(best.waits, shelf, agreed, now)
      and end_at_ready_times(best.waits, shelf)
    invariant if best.waits.is_empty() {
      every tried in times[..at] {
        every packed in ready { not gains_by_waiting(packed, shelf, agreed, now, tried) }
      }
    }

    candidate = plan_until(ready, shelf, agreed, now, until)
    if candidate.gain() > best.gain() { best = candidate }
  }

  best
}

fn freight_for(goods: [Parcel], client: Client, agreed: Terms) -> Yuan {
  claim result == pack(client, goods, agreed.services).sum(packed => packed.freight)

  total_freight(pack(client, goods, agreed.services))
}

fn Plan.gain(self) -> Yuan { @waits.sum(wait => wait.saving - wait.storage) }

fn Shelf.may_wait(self, parcel: Parcel, until: Moment) -> Bool {
  limit = @limits.get(parcel.id) else return true
  until <= limit
}

fn Shelf.box_may_wait(self, packed: PackedBox, until: Moment) -> Bool {
  claim result == is_within_limits(packed, self, until)

  packed.contents.all(parcel => @may_wait(parcel, until))
}

fn Shelf.times_to_try(self, ready: [PackedBox]) -> List<Moment> {
  claim every moment in result {
    any each in @expected { each.ready_at == moment }
  }

  claim every packed in ready {
    every each in @expected {
      if is_tried_for(packed, each.ready_at, self) { result.has(each.ready_at) }
    }
  }

  var times = horizons(@expected) + ready.filter_map(packed => @last_chance(packed))
  times.sort()
  times.dedup()
  times
}

// When the last expected parcel that this box may wait for is ready.
fn Shelf.last_chance(self, packed: PackedBox) -> Moment? {
  claim if result is some(moment) {
    is_within_limits(packed, self, moment) and any each in @expected { each.ready_at == moment }
  }

  claim every each in @expected {
    if is_within_limits(packed, self, each.ready_at) {
      result is some(moment) and each.ready_at <= moment
    }
  }

  @expected.map(each => each.ready_at).filter(moment => @box_may_wait(packed, moment)).max()
}

// A parcel that's past its limit goes as soon as it's ready.
fn Shelf.has_gone(self, each: Expected, moment: Moment) -> Bool {
  claim result == will_have_gone(each, self, moment)

  each.ready_at < moment and not @may_wait(each.parcel, moment)
}

// The times that are worth waiting until: for the very next parcel, and for the last of each day.
fn horizons(expected: [Expected]) -> List<Moment> {
  claim every moment in result {
    any each in expected { each.ready_at == moment }
  }

  claim every next in expected {
    if is_horizon(next.ready_at, expected) { result.has(next.ready_at) }
  }

  times = expected.map(each => each.ready_at).sorted()
  prove every moment in times {
    any each in expected { each.ready_at == moment }
  }

  var chosen = List<Moment>()
  for at, moment in times {
    invariant every each in chosen { times.has(each) }
    invariant if at > 0 { chosen.has(times[0]) }
    invariant every i in 0..at {
      if is_horizon(times[i], expected) { chosen.has(times[i]) or times.get(at) == times[i] }
    }

    is_last_of_day = at == times.size - 1 or time.date(times[at + 1]) != time.date(moment)
    if at == 0 or is_last_of_day { chosen.push(moment) }
  }

  chosen.dedup()
  chosen
}

// Each box has to earn its own wait, beside those already waiting. So two boxes can't both count on
// the same saving, and a full one isn't kept back by one that has room.
fn plan_until(ready: [PackedBox], shelf: Shelf, agreed: Terms, now: Moment, until: Moment) -> Plan {
  claim result.divides(ready) and count_on_every_parcel(result.waits, shelf, agreed)
  claim are_justified(result.waits, shelf, agreed, now)
  claim every wait in result.waits { wait.until == until }
  claim if result.waits.is_empty() {
    every packed in ready { not gains_by_waiting(packed, shelf, agreed, now, until) }
  }

  var later = shelf.expected
    .filter(each => each.ready_at <= until and not shelf.has_gone(each, until))
    .map(each => each.parcel)
  var later_freight = freight_for(later, shelf.client, agreed)
  var decided = Plan {}
  for at, packed in ready {
    invariant identical(later, going_later(decided.waits, shelf, until))
    invariant later_freight.units == fen_to_ship(later, shelf, agreed)

    // Each box so far goes or waits, and those that wait have their real amounts.
    invariant decided.divides(ready[..at]) and count_on_every_parcel(decided.waits, shelf, agreed)
    invariant every wait in decided.waits {
      wait.until == until and is_costed(wait, shelf, agreed, now)
    }

    invariant every wait in decided.waits { counts_on_no_more(wait, decided.waits, shelf) }
    invariant every parcel in later { will_be_there(parcel, until, decided.waits, shelf) }
    invariant if decided.waits.is_empty() {
      every sent in ready[..at] { not gains_by_waiting(sent, shelf, agreed, now, until) }
    }

    if not shelf.box_may_wait(packed, until) {
      decided.send.push(packed)
      continue
    }

    later.extend(packed.contents)
    joint_freight = freight_for(later, shelf.client, agreed)
    saving = packed.freight + later_freight - joint_freight
    storage = packed.contents.sum(parcel => {
      agreed.storage_until(parcel, until) - agreed.storage_until(parcel, now)
    })

    if saving > storage {
      beside = later[..later.size - packed.contents.size]
      decided.waits.push(Wait { packed, until, beside, saving, storage })
      later_freight = joint_freight
    } else {
      decided.send.push(packed)
      later.truncate(later.size - packed.contents.size)
    }
  }

  decided
}
