// Waiting for announced parcels, and the terms' longest wait.
import json
import time
import server/scenarios { Peers, run_command, wait, write_file }
import ../carriers { Carriers, booked }
import ../main {
  beginning_at, boxes_packed, expect_status, free_storage_terms, set_terms, start_worker, stop,
  with_warehouse,
}
import ../senders {
  Counter, Names, about, announcement, objection, post, tell, weigh_and_approve, weighing,
}
import ../terms { Terms }

with Peers = Carriers {}
with Names = Counter {}

// Unlike `set_terms`, this can write null, or a number that's out of range.
fn set_longest_wait(days: Int?) {
  agreed = free_storage_terms()
  members = json.object()
    .put("objection_hours", agreed.objection_hours)
    .put("free_storage_days", agreed.free_storage_days)
    .put("storage_fee", agreed.storage_fee)
    .put("services", agreed.services)
  write_file("w/terms.json", members.put("longest_wait_days", days).finish())
}

// Leaves a journal in which "a" came on 2027-01-08, and waits for these parcels.
fn with_distant_parcels(grams: Int, dues: [(Str, Str)], story: fn()) {
  beginning_at("01-08 08:45", () => {
    set_terms(free_storage_terms())
    worker = start_worker()
    for (id, due) in dues { tell(announcement(id, due, grams)) }
    weigh_and_approve(["a"], grams)
    wait(3s)
    stop(worker)
    story()
  })
}

test "a parcel waits for an announced one, until that comes or is overdue" with scenarios {
  comes = each(true, false)
  with_warehouse(() => {
    weigh_and_approve(["a"])
    due = time.date(Clock.now() + 72h)
    post(announcement("b", "{due}"))
    worker = start_worker()
    wait(48h)
    expect boxes_packed(worker) == 0
    if comes { post(weighing("b")) }
    wait(48h)
    expect boxes_packed(worker) == 1 and worker.stderr().contains("packed 2 parcels") == comes
  })
}

test "announcements at the ends of the calendar hold nothing up" with scenarios {
  with_warehouse(() => {
    weigh_and_approve(["a"])
    for due in ["0001-01-01", "9999-12-30", "9999-12-31"] { post(announcement(due, due)) }

    stop(start_worker())
    expect booked() == "air:a"
    expect run_command("status w").stdout == """
      ana  0001-01-01  overdue since 0001-01-01 16:00 UTC
      ana  9999-12-30  due by 9999-12-30 16:00 UTC
      ana  9999-12-31  due by 9999-12-31 16:00 UTC
      3 parcels to ship, 1 box booked

      """
  })
}

test "a parcel waits only for one that's ready within the longest wait" with scenarios {
  with_distant_parcels(1000, [("t", "2090-01-10")], () => {
    waiting = "waiting until 2090-01-12 16:00 UTC, to save 95.00 for 0.00 of storage"
    for days in [none, some(23_016), some(23_015)] {
      standing = if days == 23_015 { "ready to go by air" } else { waiting }
      set_longest_wait(days)
      expect_status([
        "ana  a  {standing}",
        "ana  t  due by 2090-01-10 16:00 UTC",
        "2 parcels to ship, 0 boxes booked",
      ])
    }

    set_longest_wait(-1)
    refused = run_command("status w")
    expect refused.exit_code == 2 and refused.stdout == ""
    expect refused.stderr.contains("longest_wait_days")
  })
}

test "a longest wait that rules out the best parcel leaves an earlier one" with scenarios {
  with_distant_parcels(7000, [("t", "2080-01-10"), ("u", "2090-01-10")], () => {
    for (days, year, saving) in [(some(1_000_000), 2090, "327.00"), (some(19_363), 2080, "95.00")] {
      set_longest_wait(days)
      expect_status([
        "ana  a  waiting until {year}-01-12 16:00 UTC, to save {saving} for 0.00 of storage",
        "ana  t  due by 2080-01-10 16:00 UTC",
        "ana  u  due by 2090-01-10 16:00 UTC",
        "3 parcels to ship, 0 boxes booked",
      ])
    }
  })
}

test "a longest wait of 0 sends only what's free to go" with scenarios {
  beginning_at("01-08 08:45", () => {
    agreed = Terms { ..free_storage_terms(), objection_hours: 600_000 }
    set_terms(agreed)
    worker = start_worker()
    for id in ["a", "b", "c", "d"] { post(weighing(id)) }
    post(weighing("e", batteries: 3))
    for id in ["a", "d", "e"] { post(about("approve", id)) }
    post(objection("c", "dented"))
    wait(3s)
    stop(worker)
    set_terms(Terms { ..agreed, longest_wait_days: 0 })
    expect_status([
      "ana  a  ready to go by air",
      "ana  b  open to objection until 2095-06-20 08:45 UTC",
      "ana  c  disputed: dented",
      "ana  d  ready to go by air",
      "ana  e  stuck: no service takes it",
      "5 parcels to ship, 0 boxes booked",
    ])
    _ = start_worker()
    wait(72h)
    expect booked() == "air:a+d"
  })
}
