// A client's hold on their parcels.
import server/scenarios { Peers, read_file, set_peer, wait }
import ../carriers { Carriers, booked }
import ../main {
  boxes_packed, demo_terms, expect_line, expect_status, file_has, in_march, is_listed, kill,
  rejections, run_and_kill, set_terms, start_worker, wait_until,
}
import ../senders {
  Counter, Names, about, cancellation, client_details, hold, post, tell, weigh_and_approve,
  weighing,
}
import ../terms { Terms }

with Peers = Carriers {}
with Names = Counter {}

test "a hold gathers six parcels in one box, across a kill" with scenarios {
  in_march(() => {
    first = start_worker()
    tell(hold("2027-03-20"))
    weigh_and_approve(["a"])
    wait(3s)
    expect_status([
      "ana  a  on hold until 2027-03-19 16:00 UTC, for 22.50 of storage",
      "1 parcel to ship, 0 boxes booked",
    ])
    for (id, date) in [("b", "03-04"), ("c", "03-07")] {
      wait_until("{date} 02:00")
      weigh_and_approve([id])
      wait(3s)
    }

    wait_until("03-08 02:00")
    kill(first)
    second = start_worker()
    for (id, date) in [("d", "03-10"), ("e", "03-13"), ("f", "03-16")] {
      wait_until("{date} 02:00")
      weigh_and_approve([id])
      wait(3s)
    }

    wait_until("03-19 15:59")
    wait(59s)
    expect boxes_packed(first) + boxes_packed(second) == 0
    wait(65s)
    expect booked() == "air:a+b+c+d+e+f" and is_listed(1, "515.00")
    expect file_has("packing-lists/box-1.txt", "Storage:  CNY 67.50\n")
  })
}

test "a hold ends with null or a date that has begun, and needs a date and a client"
    with scenarios {
  ending = each(none, some("2027-03-01"), some("0000-01-01"))
  in_march(() => {
    _ = start_worker()
    tell(hold("9999-12-31"))
    weigh_and_approve(["a"])
    wait(3s)
    tell(`{"type":"hold","client":"nobody","until":null}`)
    expect rejections().last() == "no such client"
    tell(`{"type":"hold","client":"ana"}`)
    wait(5s)
    expect rejections().last() == "needs `until`, as a date or null" and booked() == ""
    tell(hold(ending))
    expect booked() == "air:a"
    expect_status(["0 parcels to ship, 1 box booked"])
  })
}

test "status shows a hold only where nothing else keeps the parcel here" with scenarios {
  in_march(() => {
    _ = start_worker()
    tell(hold("2027-03-20"))
    for id in ["a", "disputed"] { post(weighing(id)) }
    post(about("object", "disputed"))
    weigh_and_approve(["anvil"], 50_000)
    wait(3s)
    wait_until("03-11 02:01")
    post(weighing("b"))
    wait(3s)
    expect_status([
      "ana  a         on hold until 2027-03-19 16:00 UTC, for 12.00 of storage",
      "ana  anvil     stuck: no service takes it",
      "ana  b         open to objection until 2027-03-13 02:01 UTC",
      "ana  disputed  disputed: no reason given",
      "4 parcels to ship, 0 boxes booked",
    ])
  })
}

test "a hold leaves a sealed box alone, covers it once it's canceled, and outranks the longest wait"
    with scenarios {
  in_march(() => {
    set_terms(Terms { ..demo_terms(), longest_wait_days: 2 })
    set_peer("carriers", :status(503))
    worker = start_worker()
    weigh_and_approve(["a"])
    wait(3s)
    tell(hold("2027-03-10"))
    since_hold = scenarios.checkpoint()
    wait(1m)
    expect since_hold.outgoing_calls("").size > 0
    expect_line("ana  a  in box 1, which its carrier hasn't confirmed")
    post(cancellation(1))
    wait(3s)
    expect_line("ana  a  on hold until 2027-03-09 16:00 UTC, for 7.50 of storage")
    set_peer("carriers", :ok)
    wait_until("03-09 15:59")
    expect boxes_packed(worker) == 1 and booked() == ""
    wait(3m)
    expect booked() == "air:a" and is_listed(2, "165.00")
    expect file_has("packing-lists/box-2.txt", "Storage:  CNY 7.50\n")
  })
}

test "whatever fails, nothing that a hold covers is packed, and other clients' parcels are"
    with scenarios {
  in_march(() => {
    post(client_details("bo"))
    weigh_and_approve(["a", "b"])
    weigh_and_approve(["bo1"], client: "bo")
    tell(hold("2027-03-05"))
    simulate(run_and_kill)

    _ = start_worker()
    wait_until("03-04 15:59")
    expect booked() == "air:bo1" and read_file("w/rejected.log") is none
    wait(3m)
    expect booked() == "air:a+b air:bo1"
  })
}
