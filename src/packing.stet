// Groups one client's parcels into boxes. Finding the cheapest grouping is bin packing, so this
// only looks for a good one, and `PackedBox.of` has the last word on each box.
//
// `pack` begins with a load for each parcel, and runs three searches. None makes the total dearer.
// 1. Merging (`merge_by_savings`) joins the pair of loads that saves the most, again and again.
// 2. Sharing out (`dissolve_light_loads`) empties a load into the others, a parcel at a time.
// 3. Regrouping (`regroup_for`) starts afresh for each service, to find bulk boxes that only pay
//    when they're well filled. If that's cheaper, merging and sharing out run again on the result.
// `combine` comes later, once timing.stet has chosen the boxes that go, and tries them all as one.
//
// A `member` is a parcel's position in the list that's being packed, and a `service_index` is a
// position among the services to the client's country. `singles` has each member as a load of its
// own, or none if no service takes it.
import ./boxes { PackedBox }
import ./parcels { Client, Parcel, Yuan }
import ./tariffs { Service }

// A box that's being filled. It keeps totals, so that pricing a merge needn't visit its parcels.
type Load {
  members: List<Size>,
  grams: Int,
  cubic_cm: Int,
  goods: Map<Text, Int>,
  max_members: List<Int>,  // by service index, and 0 if that service won't take one of its parcels
  freight: Yuan,
  freight_apart: Yuan,
}

// A parcel that no service takes is left out.
pub fn pack(client: Client, waiting: [Parcel], all_services: [Service]) -> List<PackedBox> {
  claim every packed in result {
    packed.client == client and packed.is_priced_from(all_services)
  }

  // Every parcel that some service takes is in a box.
  claim every parcel in waiting {
    if any service in all_services { service.quote(client.country, [parcel]) is not none } {
      any packed in result { packed.holds(parcel.id) }
    }
  }

  services = all_services.filter(service => service.serves(client.country))
  singles =
    List.filled_by(waiting.size, member => Load.of(member, waiting[member], client, services))

  // Ties are broken by id and not by position. A wait is planned from the same parcels in another
  // order, and the grouping that it counted on has to be found again.
  by_id =
    singles.filter_map(single => single).sorted_by(single => waiting[single.members[0]].id[..])
  var loads = merge_by_savings(by_id, services)
  dissolve_light_loads(edit loads, singles, services)
  for service_index in 0..services.size {
    invariant are_all_loaded(singles, loads)

    regroup_for(service_index, edit loads, singles, services)
  }

  // The search loses no parcel that can go alone.
  prove every member, parcel in waiting {
    if any service in all_services { service.quote(client.country, [parcel]) is not none } {
      is_loaded(loads, member)
    }
  }

  loads.map(load => load.to_box(client, waiting, all_services))
}

pub fn total_freight(packed: [PackedBox]) -> Yuan { packed.sum(each => each.freight) }

pub fn contents_of(packed: [PackedBox]) -> List<Parcel> {
  claim identical(result, packed.flat_map(each => each.contents))
  claim every each in packed {
    every parcel in each.contents {
      any listed in result { listed.id == parcel.id }
    }
  }

  var contents = List<Parcel>()
  for next in packed { contents.extend(next.contents) }

  contents
}

// These boxes, or else one box of all their parcels if that's cheaper.
pub fn combine(client: Client, packed: [PackedBox], services: [Service]) -> List<PackedBox> {
  claim identical(result, packed)
    or (result.size == 1
      and identical(result[0].contents, contents_of(packed))
      and result[0].is_priced_from(services))
  claim every each in packed {
    every parcel in each.contents {
      any sent in result { sent.holds(parcel.id) }
    }
  }

  claim every service in services {
    if service.quote(client.country, contents_of(packed)) is some(quote) {
      result.sum(each => each.freight) <= quote
    }
  }

  contents = contents_of(packed)
  offer = boxes.best_offer(services, client.country, contents) else return packed
  if offer.freight >= total_freight(packed) { return packed }
  [PackedBox.of(client, contents, services) else panic("it beats boxes that beat going alone")]
}

// --- Loads ---

fn Load.of(member: Size, parcel: Parcel, client: Client, services: [Service]) -> Load? {
  claim if result is some(load) {
    load.members.has(member)
  } else {
    every service in services { service.quote(client.country, [parcel]) is none }
  }

  alone = [parcel]
  offer = try boxes.best_offer(services, client.country, alone)
  var goods = Map<Text, Int>()
  for kind, units in parcel.goods { goods[kind] = units }
  Load {
    members: [member],
    grams: parcel.grams,
    cubic_cm: parcel.cubic_cm(),
    goods,
    max_members: services.map(service => {
      if service.quote(client.country, alone) is none { 0 } else { service.box_limit(parcel) }
    }),
    freight: offer.freight,
    freight_apart: offer.freight,
  }
}

fn Load.to_box(self, client: Client, waiting: [Parcel], services: [Service]) -> PackedBox {
  claim result.client == client and result.is_priced_from(services)
  claim every member in @members { member < waiting.size and result.holds(waiting[member].id) }

  contents = @members.sorted().map(member => waiting[member])
  PackedBox.of(client, contents, services) else panic("a load keeps the rules of a box")
}

spec fn Load.includes(self, other: Load) -> Bool {
  every member in other.members { @members.has(member) }
}

spec fn is_loaded(loads: [Load], member: Int) -> Bool {
  any load in loads { load.members.has(member) }
}

spec fn are_all_loaded(singles: [Load?], loads: [Load]) -> Bool {
  every member, single in singles {
    if single is some(load) { load.members.has(member) and is_loaded(loads, member) }
  }
}

// Its parcels as loads of their own, heaviest first.
fn Load.pieces(self, singles: [Load?]) -> List<Load> {
  proved require every member, single in singles {
    if single is some(load) { load.members.has(member) }
  }

  claim every member in @members { is_loaded(result, member) }

  @members
    .map(member => singles[member] else panic("only a parcel that can go alone is loaded"))
    .sorted_by(one => -one.grams)
}

// Whether that service would take each of its parcels alone.
fn Load.is_taken_by(self, service_index: Size) -> Bool { @max_members[service_index] > 0 }

fn Load.goods_fit_beside(self, other: Load, service: Service) -> Bool {
  @goods.all((kind, units) => units + (other.goods.get(kind) else 0) <= service.allowance(kind))
}

// What one of the services charges for both loads in one box, or none if it doesn't take that.
fn Load.joint_quote_by(self, other: Load, services: [Service], service_index: Size) -> Yuan? {
  service = services[service_index]
  grams = @grams + other.grams
  fits = grams + service.carton_grams <= service.max_grams
    and @members.size + other.members.size
      <= min(@max_members[service_index], other.max_members[service_index])
    and @goods_fit_beside(other, service)
    and other.goods_fit_beside(self, service)
  if not fits { return none }
  service.price(service.charged_grams(grams, @cubic_cm + other.cubic_cm))
}

// The least that any service charges for both, even if they'd cost less apart.
fn Load.cheapest_joint_quote(self, other: Load, services: [Service]) -> Yuan? {
  var best: Yuan? = none
  for service_index in 0..services.size {
    freight = @joint_quote_by(other, services, service_index) else continue
    best = min(freight, best else freight)
  }

  best
}

// The same, but none if it's more than their parcels would cost separately.
fn Load.joint_quote_if_no_dearer(self, other: Load, services: [Service]) -> Yuan? {
  freight = try @cheapest_joint_quote(other, services)
  if freight <= @freight_apart + other.freight_apart { freight } else { none }
}

fn Load.absorb(edit self, other: Load, freight: Yuan) {
  claim @members == old @members + other.members

  @members.extend(other.members)
  @grams += other.grams
  @cubic_cm += other.cubic_cm
  for kind, units in other.goods { @goods.get_or_insert(kind, 0) += units }
  for service_index, limit in other.max_members {
    @max_members[service_index] = min(@max_members[service_index], limit)
  }

  @freight = freight
  @freight_apart += other.freight_apart
}

// --- 1. Merging ---

data Merge { first: Size, second: Size, freight: Yuan, saving: Yuan, grams: Int }

// Among equal savings the heavier box goes first, so that one box fills before another is begun.
fn is_better(a: Merge, b: Merge) -> Bool { (a.saving, a.grams) > (b.saving, b.grams) }

fn Merge.is_stale(self, loads: [Load?]) -> Bool { loads[@first] is none or loads[@second] is none }

// Nearly all merges go stale, and sweeping a large heap is far quicker than popping each of those.
const min_pops_per_sweep = 1000

// Keeps merging the two loads that save the most. A merge that saves nothing is made too, since it
// may lead to a cheaper band.
fn merge_by_savings(take singles: List<Load>, services: [Service]) -> List<Load> {
  claim every member: Size {
    if is_loaded(old singles, member) { is_loaded(result, member) }
  }

  var loads = List<Load?>(), merges = Heap<Merge>()
  for at, single in take singles {
    invariant every member: Size {
      if is_loaded((old singles)[..at], member) { is_in_a_slot(loads, member) }
    }

    add_load(edit loads, edit merges, single, services)
  }

  var wasted_pops = 0
  while merges.pop(is_better) is some(merge) {
    invariant every member: Size {
      if is_loaded(old singles, member) { is_in_a_slot(loads, member) }
    }

    if merge.is_stale(loads) {
      wasted_pops += 1
      if wasted_pops > max(merges.size / 16, min_pops_per_sweep) {
        merges.retain(each => not each.is_stale(loads), is_better)
        wasted_pops = 0
      }

      continue
    }

    var merged = loads[merge.first].take() else panic("it's still there")
    merged.absorb(loads[merge.second].take() else panic("it's still there"), merge.freight)
    add_load(edit loads, edit merges, merged, services)
  }

  loads.filter_map(load => load)
}

spec fn is_in_a_slot(slots: [Load?], member: Int) -> Bool {
  any slot in slots { slot is some(load) and load.members.has(member) }
}

fn add_load(
  edit loads: List<Load?>,
  edit merges: Heap<Merge>,
  take added: Load,
  services: [Service],
) {
  claim every member: Size {
    if is_in_a_slot(old loads, member) or (old added).members.has(member) {
      is_in_a_slot(loads, member)
    }
  }

  for first, slot in loads {
    load = slot else continue
    freight = load.joint_quote_if_no_dearer(added, services) else continue
    saving = load.freight + added.freight - freight
    if saving < 0 { continue }
    grams = load.grams + added.grams
    merges.push(Merge { first, second: loads.size, freight, saving, grams }, is_better)
  }

  loads.push(added)
}

// --- 2. Sharing out ---

// Merging leaves boxes that are too full to pair up, but that have room for single parcels. So each
// is shared out among the others, if that's cheaper.
fn dissolve_light_loads(edit loads: List<Load>, singles: [Load?], services: [Service]) {
  proved require are_all_loaded(singles, loads)
  claim are_all_loaded(singles, loads)

  loads.sort_by(load => -load.grams)
  for at in reverse 0..loads.size {
    pieces = loads[at].pieces(singles)
    grown = share_out(loads, at, pieces, services) else continue
    hand_over(edit loads, at, grown)
  }
}

// Takes away a load that has been shared out, and puts in those that grew.
fn hand_over(edit loads: List<Load>, from: Size, grown: Map<Size, Load>) {
  proved require have_only_grown(loads, from, grown)
  proved require from < loads.size and every member in loads[from].members {
    any _, load in grown { load.members.has(member) }
  }

  claim every member: Size {
    if is_loaded(old loads, member) { is_loaded(loads, member) }
  }

  for position, load in grown {
    invariant every at, each in loads {
      each.members
        == (if grown.has(at) and not _rest.has(at) {
          grown[at].members
        } else {
          (old loads)[at].members
        })
    }

    loads[position] = load
  }

  prove every at, each in grown {
    at != from and at < loads.size and loads[at].members == each.members
  }

  _ = loads.remove(from)
}

// Puts each piece of one load where it adds the least freight. Returns the loads that grew, by
// position, or none unless that saves something.
fn share_out(loads: [Load], from: Size, pieces: [Load], services: [Service]) -> Map<Size, Load>? {
  claim if result is some(grown) { are_shared_out(loads, from, pieces, grown) }

  var grown = Map<Size, Load>(), saving = loads[from].freight
  for done, piece in pieces {
    invariant are_shared_out(loads, from, pieces[..done], grown)

    var best: (Size, Yuan)? = none
    for at, original in loads {
      invariant if best is some((chosen, _)) { chosen != from and chosen < loads.size }

      if at == from { continue }
      load = grown.get(at) else original
      extra = (load.joint_quote_if_no_dearer(piece, services) else continue) - load.freight
      if best is some((_, least)) and least <= extra { continue }
      best = (at, extra)
    }

    (position, added) = try best
    edit target = grown.get_or_insert_by(position, () => loads[position])
    target.absorb(piece, target.freight + added)
    saving -= added
  }

  if saving > 0 { grown } else { none }
}

spec fn are_shared_out(loads: [Load], from: Size, pieces: [Load], grown: Map<Size, Load>) -> Bool {
  have_only_grown(loads, from, grown) and every piece in pieces {
    any _, load in grown { load.includes(piece) }
  }
}

spec fn have_only_grown(loads: [Load], from: Size, grown: Map<Size, Load>) -> Bool {
  every at, load in grown { at != from and at < loads.size and load.includes(loads[at]) }
}

// --- 3. Regrouping ---

// A service with a minimum charge may pay only for many parcels at once, which merging pairs never
// finds. So the parcels that it takes are lined up to fill its boxes, and grouped afresh if that's
// cheaper.
fn regroup_for(service_index: Size, edit loads: List<Load>, singles: [Load?], services: [Service]) {
  proved require are_all_loaded(singles, loads)
  claim are_all_loaded(singles, loads)

  regrouped = cut_cheapest(
    line_up(break_up(loads, singles, service_index), services, service_index),
    services,
  )
  if regrouped.sum(load => load.freight) >= loads.sum(load => load.freight) { return }
  loads = merge_by_savings(regrouped, services)
  dissolve_light_loads(edit loads, singles, services)
}

// A load stays whole if that service takes none of its parcels.
fn break_up(loads: [Load], singles: [Load?], service_index: Size) -> List<Load> {
  proved require are_all_loaded(singles, loads)
  claim every member: Size {
    if is_loaded(loads, member) { is_loaded(result, member) }
  }

  var broken = List<Load>()
  for load in loads {
    pieces = load.pieces(singles)
    if pieces.any(one => one.is_taken_by(service_index)) {
      broken.append(pieces)
    } else {
      broken.push(load)
    }
  }

  broken
}

// Puts each piece in the first of one service's boxes that has room, and lists them box by box.
// Those that it takes in the largest boxes go first, and then those that have the most to save.
fn line_up(pieces: [Load], services: [Service], service_index: Size) -> List<Load> {
  claim every member: Size {
    if is_loaded(pieces, member) { is_loaded(result, member) }
  }

  unrounded = Service { ..services[service_index], carton_grams: 0, step_grams: 1 }
  ranked = pieces.sorted_by(piece => {
    grams = unrounded.charged_grams(piece.grams, piece.cubic_cm)
    (-piece.max_members[service_index], -F64(piece.freight.units) / F64(grams))
  })

  var filling = List<Load>(), box_of = Map<Size, Size>()  // by a piece's first member
  for piece in ranked {
    box_of[piece.members[0]] = first_fit(edit filling, piece, services, service_index)
  }

  ranked.sorted_by(piece => box_of[piece.members[0]])
}

// Returns the position of the load that the piece joined or began.
fn first_fit(
  edit filling: List<Load>,
  piece: Load,
  services: [Service],
  service_index: Size,
) -> Size {
  for position, edit load in filling {
    freight = load.joint_quote_by(piece, services, service_index) else continue
    load.absorb(piece, freight)
    return position
  }

  filling.push(piece)
  filling.size - 1
}

// The cheapest way to cut a line into loads, by any services, without changing its order.
fn cut_cheapest(line: [Load], services: [Service]) -> List<Load> {
  claim every member: Size {
    if is_loaded(line, member) { is_loaded(result, member) }
  }

  ends = cheapest_ends(line, services)
  var loads = List<Load>(), end = 0
  for at, piece in line {
    if at == end {
      loads.push(piece)
      end = ends[at]
    } else {
      edit load = loads[loads.size - 1]
      load.absorb(piece, load.cheapest_joint_quote(piece, services) else panic("it fitted before"))
    }
  }

  loads
}

// For a load that begins at each position, where it ends if the rest is to cost the least. A load
// that's dearer than its pieces is never chosen, though it may grow into one that's cheaper.
fn cheapest_ends(line: [Load], services: [Service]) -> List<Int> {
  var ends = List.filled_by(line.size, start => start + 1)
  var least = List.filled(line.size + 1, Yuan.units(0))  // from each position on
  for start in reverse 0..line.size {
    var load = copy line[start]
    least[start] = load.freight + least[start + 1]
    for last in start + 1..line.size {
      load.absorb(line[last], load.cheapest_joint_quote(line[last], services) else break)
      total = load.freight + least[last + 1]
      if total <= least[start] {
        least[start] = total
        ends[start] = last + 1
      }
    }
  }

  ends
}
