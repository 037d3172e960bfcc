// Journals that the built program wrote, which every later version has to open.
import server/scenarios { Peers, write_file }
import ../carriers { Carriers, booked }
import ../main {
  expect_status, free_storage_terms, is_listed, set_terms, start_worker, stop, with_warehouse,
}
import ../senders { Counter, Names, cancellation, post }

with Peers = Carriers {}
with Names = Counter {}

const old_journals = embed "journals/"

fn with_old_journal(name: Str, story: fn()) {
  (_, events) = old_journals.first_where(file => file.0 == "{name}.txt") else panic("it's there")
  with_warehouse(() => {
    set_terms(free_storage_terms())
    write_file("w/journal/events.0", events)
    write_file("w/journal/events.1", "\n{"-".repeat(62)}\n")
    story()
  })
}

fn expect_old_status(name: Str, lines: [Str]) { with_old_journal(name, () => expect_status(lines)) }

// These journals are from before weighings had numbers, and before a box could be canceled.

test "an old journal's weighings are numbered, and a repeat takes no number" with scenarios {
  expect_old_status("reweighed", [
    "ana  a  open to objection until 2095-06-20 06:59 UTC",
    "ana  b  open to objection until 2095-06-20 06:59 UTC (weighing 2)",
    "ana  c  open to objection until 2095-06-20 06:59 UTC (weighing 3)",
    "3 parcels to ship, 0 boxes booked",
  ])
}

test "the count of weighings goes on after a removal, even under another client" with scenarios {
  expect_old_status("removed", [
    "ana  b  open to objection until 2095-06-20 06:59 UTC (weighing 2)",
    "ana  c  open to objection until 2095-06-20 06:59 UTC",
    "bo   a  open to objection until 2095-06-20 06:59 UTC (weighing 2)",
    "3 parcels to ship, 0 boxes booked",
  ])
}

test "an old journal's booking stands, with no tracking number and a second weighing"
    with scenarios {
  expect_old_status("booked", ["0 parcels to ship, 1 box booked"])
}

test "an old journal's sealed box and disputes stand" with scenarios {
  expect_old_status("held_back", [
    "ana  a  disputed: wrong colour, which holds back box 1",
    "ana  b  in box 1, which is held back by a dispute",
    "ana  c  disputed: too light",
    "3 parcels to ship, 0 boxes booked",
  ])
}

test "an old journal's box can be canceled, and its parcel's approval still stands" with scenarios {
  with_old_journal("held_back", () => {
    post(cancellation(1))
    stop(start_worker())
    expect booked() == "air:b" and is_listed(2, "165.00")
  })
}

// These are from before corrections forgot refusals.

test "an old journal's correction frees the parcels that were stuck" with scenarios {
  expect_old_status("new_address", [
    "ana  a  ready to go by air",
    "ana  b  ready to go by air",
    "2 parcels to ship, 0 boxes booked",
  ])
}

test "a client message that changes nothing frees nothing" with scenarios {
  expect_old_status("same_details", [
    "ana  a  stuck: refused by special-post: bad postcode",
    "1 parcel to ship, 0 boxes booked",
  ])
}

test "a corrected name frees that client's parcels, and no other's" with scenarios {
  expect_old_status("new_name", [
    "ana  a  ready to go by air",
    "bob  b  stuck: refused by special-post: bad postcode",
    "2 parcels to ship, 0 boxes booked",
  ])
}

test "a parcel that no service takes to its new country isn't shown as refused" with scenarios {
  expect_old_status("new_country", [
    "ana  a  stuck: no service takes it",
    "1 parcel to ship, 0 boxes booked",
  ])
}

test "a correction leaves holds, dates and disputes as they are" with scenarios {
  expect_old_status("corrected_on_hold", [
    "ana  a  ready to go by air (ship by 2090-01-10)",
    "ana  b  on hold until 2090-01-19 16:00 UTC, for 0.00 of storage",
    "ana  c  disputed: dented",
    "3 parcels to ship, 0 boxes booked",
  ])
}

test "a freed parcel may wait, and one that's refused since the correction is stuck"
    with scenarios {
  expect_old_status("refused_since", [
    "ana  a  waiting until 2090-01-12 16:00 UTC, to save 95.00 for 0.00 of storage",
    "ana  b  stuck: refused by special-post: bad postcode",
    "ana  t  due by 2090-01-10 16:00 UTC",
    "3 parcels to ship, 0 boxes booked",
  ])
}

test "an old journal's box stands, though a refusal from before a correction chose its service"
    with scenarios {
  expect_old_status("packed_since", [
    "ana  a  ready to go by air",
    "1 parcel to ship, 1 box booked",
  ])
}

// These are from since boxes have been released.

test "a listed box is counted, and an overdue announcement keeps its date" with scenarios {
  expect_old_status("listed", [
    "ana  u  overdue since 2020-01-10 16:00 UTC (late: ship by 2020-01-15)",
    "1 parcel to ship, 1 box booked",
  ])
}

test "a box that's booked but not yet released has nothing left to ship" with scenarios {
  expect_old_status("unreleased", ["0 parcels to ship, 1 box booked"])
}

test "an objection between the booking and the release holds the box back" with scenarios {
  expect_old_status("disputed_after_booking", [
    "ana  a  disputed: dented, which holds back box 1",
    "ana  b  in box 1, which is held back by a dispute",
    "2 parcels to ship, 1 box booked",
  ])
}

test "a canceled box's undisputed parcel is in the next box" with scenarios {
  expect_old_status("canceled", [
    "ana  a  disputed: dented",
    "ana  b  in box 2, which its carrier hasn't confirmed",
    "2 parcels to ship, 0 boxes booked",
  ])
}

test "a parcel that a refusal blamed goes by another service, and the other by the same"
    with scenarios {
  expect_old_status("blamed", [
    "ana  a  ready to go by special-post",
    "ana  b  ready to go by air",
    "2 parcels to ship, 0 boxes booked",
  ])
}

test "status says so if the worker stopped before a parcel's notice" with scenarios {
  expect_old_status("unnotified", [
    "ana  a  its notice isn't written yet",
    "1 parcel to ship, 0 boxes booked",
  ])
}
