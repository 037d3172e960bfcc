// Decides which of a client's boxes go now, and which wait for parcels that are on their way.
import time
import ./boxes { PackedBox }
import ./packing { pack, total_freight }
import ./parcels { Client, Parcel, Yuan }
import ./terms { Terms }

// A parcel that's announced, or whose client may still object, and when it should be free to go.
pub data Expected { parcel: Parcel, ready_at: Moment }

pub data Shelf { client: Client, approved: List<Parcel> = [], expected: List<Expected> = [] }

// A box that could go now, with the freight that waiting saves and the storage that it adds.
pub data Wait { held: PackedBox, until: Moment, saving: Yuan, storage: Yuan }

pub data Plan { send: List<PackedBox> = [], waits: List<Wait> = [] }

pub fn plan(shelf: Shelf, agreed: Terms, now: Moment) -> Plan {
  // A box waits only if that saves more freight than it adds in storage.
  claim every wait in result.waits { wait.saving > wait.storage }

  // Nothing is held back when nothing is coming.
  claim if shelf.expected.is_empty() { result.waits.is_empty() }

  ready = pack(shelf.client, shelf.approved, agreed.services).sorted_by(each => each.grams())
  var best = Plan { send: ready }
  if ready.is_empty() or shelf.expected.is_empty() { return best }
  for until in horizons(shelf.expected) {
    candidate = plan_until(ready, shelf, agreed, now, until)
    if candidate.gain() > best.gain() { best = candidate }
  }

  best
}

fn Plan.gain(self) -> Yuan { @waits.sum(wait => wait.saving - wait.storage) }

// The times that are worth waiting until: for the very next parcel, and for the last of each day.
fn horizons(expected: [Expected]) -> List<Moment> {
  times = expected.map(each => each.ready_at).sorted()
  var chosen = List<Moment>()
  for at, moment in times {
    is_last_of_day = at == times.size - 1 or time.date(times[at + 1]) != time.date(moment)
    if at == 0 or is_last_of_day { chosen.push(moment) }
  }

  chosen.dedup()
  chosen
}

// Each box has to earn its own wait, beside those already held. So two boxes can't both count on
// the same saving, and a full one isn't kept back by one that has room.
fn plan_until(ready: [PackedBox], shelf: Shelf, agreed: Terms, now: Moment, until: Moment) -> Plan {
  claim every wait in result.waits { wait.saving > wait.storage }

  var later = shelf.expected.filter(each => each.ready_at <= until).map(each => each.parcel)
  var later_freight = total_freight(pack(shelf.client, later, agreed.services))
  var decided = Plan {}
  for packed in ready {
    later.extend(packed.contents)
    joint_freight = total_freight(pack(shelf.client, later, agreed.services))
    saving = packed.freight + later_freight - joint_freight
    storage = packed.contents.sum(parcel => {
      agreed.storage_until(parcel, until) - agreed.storage_until(parcel, now)
    })

    if saving > storage {
      decided.waits.push(Wait { held: packed, until, saving, storage })
      later_freight = joint_freight
    } else {
      decided.send.push(packed)
      later.truncate(later.size - packed.contents.size)
    }
  }

  decided
}
