// Says where each parcel that hasn't shipped stands, and why.
import printf { replace_control_chars }
import unicode
import ./boxes
import ./documents { minute }
import ./messages
import ./terms { Terms }
import ./timing
import ./warehouse { Stored, Warehouse }

pub fn report(state: Warehouse, agreed: Terms, now: Moment) -> Text {
  plans = plans_by_parcel(state, agreed, now)
  var rows = List<List<Text>>()
  for id, parcel in state.announced {
    standing = if parcel.arrived > now { "due by" } else { "overdue since" }
    rows.push([parcel.client, id, "{standing} {minute(parcel.arrived)}{date_note(id, state, now)}"])
  }

  for id, held in state.stored {
    if held.box is some(number) and state.is_booked_and_undisputed(number) { continue }
    standing =
      plans.get(id) else why_on_hold(held, state, agreed, now) else why_unplanned(held, state, now)
    rows.push([held.parcel.client, id, replace_control_chars(standing) + date_note(id, state, now)])
  }

  booked = state.boxes.count((_, sealed) => sealed.stage is not :unconfirmed)
  unicode.format_table(rows.sorted(), [:left, :left, :left])
    + "{rows.size.with_noun("parcel", "parcels")} to ship, {booked.with_noun("box", "boxes")} booked\n"
}

fn date_note(id: Str, state: Warehouse, now: Moment) -> Text {
  date = state.ship_by.get(id) else return ""
  if now < messages.end_in_shenzhen(date) { " (ship by {date})" } else { " (late: ship by {date})" }
}

fn plans_by_parcel(state: Warehouse, agreed: Terms, now: Moment) -> Map<Text, Text> {
  var plans = Map<Text, Text>()
  for shelf in state.shelves(now, agreed) {
    plan = timing.plan(shelf, agreed, now)
    for packed in plan.send {
      for parcel in packed.contents { plans[parcel.id] = "ready to go by {packed.service.id}" }
    }

    for wait in plan.waits {
      reason =
        "waiting until {minute(wait.until)}, to save {wait.saving} for {wait.storage} of storage"
      for parcel in wait.packed.contents { plans[parcel.id] = copy reason }
    }
  }

  plans
}

// Returns none unless a hold is all that keeps the parcel here.
fn why_on_hold(held: Stored, state: Warehouse, agreed: Terms, now: Moment) -> Text? {
  parcel = held.parcel
  end = try state.hold_end(parcel, now)
  if not held.is_free_to_go(now) { return none }
  _ = try boxes.best_offer(agreed.services, state.clients[parcel.client].country, [parcel])
  storage = agreed.storage_until(parcel, end) - agreed.storage_until(parcel, now)
  "on hold until {minute(end)}, for {storage} of storage"
}

fn why_unplanned(held: Stored, state: Warehouse, now: Moment) -> Text {
  if held.box is some(number) {
    if held.dispute is some(reason) { return "disputed: {reason}, which holds back box {number}" }
    if state.is_held_back(number) { return "in box {number}, which is held back by a dispute" }
    return "in box {number}, which its carrier hasn't confirmed"
  }

  if held.dispute is some(reason) { return "disputed: {reason}" }
  if held.is_free_to_go(now) {
    refusal = held.last_refusal else return "stuck: no service takes it"
    return "stuck: refused by {refusal}"
  }

  end = held.object_by else return "its notice isn't written yet"
  which = if held.weighing_number > 1 { " (weighing {held.weighing_number})" } else { "" }
  "open to objection until {minute(end)}{which}"
}
