// Groups one client's parcels into boxes. Finding the cheapest grouping is bin packing, so this
// only looks for a good one, and `PackedBox.of` has the last word on each box.
import ./boxes { PackedBox }
import ./parcels { Client, Parcel, Yuan }
import ./tariffs { Service }

// A box that's being filled. It keeps totals, so that pricing a merge needn't visit its parcels.
type Load {
  members: List<Size>,  // positions in the list of parcels
  grams: Int,
  cubic_cm: Int,
  goods: Map<Text, Int>,
  box_limits: List<Int>,  // for each service, the most parcels that this load may grow to
  freight: Yuan,
  freight_apart: Yuan,
}

// A parcel that no service takes is left out.
pub fn pack(client: Client, waiting: [Parcel], all_services: [Service]) -> List<PackedBox> {
  services = all_services.filter(service => service.serves(client.country))
  singles = List.filled_by(waiting.size, at => Load.of(at, waiting[at], client, services))
  var loads = merge_by_savings(singles.filter_map(single => single), services)
  dissolve_light_loads(edit loads, singles, services)
  loads.map(load => {
    contents = load.members.sorted().map(at => waiting[at])
    PackedBox.of(client, contents, services) else panic("a load keeps the rules of a box")
  })
}

pub fn total_freight(packed: [PackedBox]) -> Yuan { packed.sum(each => each.freight) }

fn Load.of(at: Size, parcel: Parcel, client: Client, services: [Service]) -> Load? {
  offer = try boxes.best_offer(services, client.country, [parcel])
  var goods = Map<Text, Int>()
  for kind, units in parcel.goods { goods[kind] = units }
  Load {
    members: [at],
    grams: parcel.grams,
    cubic_cm: parcel.cubic_cm(),
    goods,
    box_limits: services.map(service => service.box_limit(parcel)),
    freight: offer.freight,
    freight_apart: offer.freight,
  }
}

fn Load.goods_fit_beside(self, other: Load, service: Service) -> Bool {
  @goods.all((kind, units) => units + (other.goods.get(kind) else 0) <= service.allowance(kind))
}

// The freight for both loads in one box, or none if they may not share one.
fn Load.freight_with(self, other: Load, services: [Service]) -> Yuan? {
  grams = @grams + other.grams
  size = @members.size + other.members.size
  var best: Yuan? = none
  for at, service in services {
    fits = grams + service.carton_grams <= service.max_grams
      and size <= min(@box_limits[at], other.box_limits[at])
      and @goods_fit_beside(other, service)
      and other.goods_fit_beside(self, service)
    if not fits { continue }
    freight = service.price(service.charged_grams(grams, @cubic_cm + other.cubic_cm)) else continue
    if freight <= (best else (@freight_apart + other.freight_apart)) { best = freight }
  }

  best
}

fn Load.absorb(edit self, other: Load, freight: Yuan) {
  @members.extend(other.members)
  @grams += other.grams
  @cubic_cm += other.cubic_cm
  for kind, units in other.goods { @goods.get_or_insert(kind, 0) += units }
  for at, limit in other.box_limits { @box_limits[at] = min(@box_limits[at], limit) }
  @freight = freight
  @freight_apart += other.freight_apart
}

data Merge { first: Size, second: Size, freight: Yuan, saving: Yuan, grams: Int }

// Among equal savings the heavier box goes first, so that one box fills before another is begun.
fn is_better(a: Merge, b: Merge) -> Bool { (a.saving, a.grams) > (b.saving, b.grams) }

// Keeps merging the two loads that save the most. A merge that saves nothing is made too, since it
// may lead to a cheaper band.
fn merge_by_savings(take singles: List<Load>, services: [Service]) -> List<Load> {
  var loads = List<Load?>(), merges = Heap<Merge>()
  for single in take singles { add_load(edit loads, edit merges, single, services) }
  while merges.pop(is_better) is some(merge) {
    if loads[merge.first] is none or loads[merge.second] is none { continue }
    var merged = loads[merge.first].take() else panic("it's still there")
    merged.absorb(loads[merge.second].take() else panic("it's still there"), merge.freight)
    add_load(edit loads, edit merges, merged, services)
  }

  loads.filter_map(load => load)
}

fn add_load(
  edit loads: List<Load?>,
  edit merges: Heap<Merge>,
  take added: Load,
  services: [Service],
) {
  for first, slot in loads {
    load = slot else continue
    freight = load.freight_with(added, services) else continue
    saving = load.freight + added.freight - freight
    if saving < 0 { continue }
    grams = load.grams + added.grams
    merges.push(Merge { first, second: loads.size, freight, saving, grams }, is_better)
  }

  loads.push(added)
}

// Merging leaves boxes that are too full to pair up, but that have room for single parcels. So each
// is shared out among the others, if that's cheaper.
fn dissolve_light_loads(edit loads: List<Load>, singles: [Load?], services: [Service]) {
  loads.sort_by(load => -load.grams)
  for at in reverse 0..loads.size {
    pieces = loads[at].members.filter_map(member => singles[member]).sorted_by(one => -one.grams)
    grown = share_out(loads, at, pieces, services) else continue
    for position, load in grown { loads[position] = load }
    _ = loads.remove(at)
  }
}

// Puts each piece of one load where it adds the least freight. Returns the loads that grew, by
// position, or none unless that saves something.
fn share_out(loads: [Load], from: Size, pieces: [Load], services: [Service]) -> Map<Size, Load>? {
  var grown = Map<Size, Load>(), saving = loads[from].freight
  for piece in pieces {
    var best: (Size, Yuan)? = none
    for at, original in loads {
      if at == from { continue }
      load = grown.get(at) else original
      extra = (load.freight_with(piece, services) else continue) - load.freight
      if best is some((_, least)) and least <= extra { continue }
      best = (at, extra)
    }

    (position, added) = try best
    edit target = grown.get_or_insert_by(position, () => loads[position])
    target.absorb(piece, target.freight + added)
    saving -= added
  }

  if saving > 0 { grown } else { none }
}
