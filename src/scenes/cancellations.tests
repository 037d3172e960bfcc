// Canceling a box that's unconfirmed or held back.
import server/scenarios { Peers, read_file, set_peer, start_command, wait }
import ../carriers { Carriers, booked }
import ../main {
  expect_status, file_has, in_march, is_listed, object_during_booking, rejections, run_and_kill,
  start_worker, stop, with_warehouse,
}
import ../senders { Counter, Names, about, cancellation, post, weigh_and_approve }

with Peers = Carriers {}
with Names = Counter {}

test "a canceled box lets its disputed parcel go back, and the other one ship" with scenarios {
  in_march(() => {
    began = scenarios.checkpoint()
    set_peer("carriers", :status(503))
    weigh_and_approve(["a", "b"], 900)
    worker = start_worker()
    expect worker.stderr().contains("packed 2 parcels for ana, by air at 235.00")
    post(about("object", "a"))
    post(cancellation(1))
    wait(5s)
    expect_status([
      "ana  a  disputed: no reason given",
      "ana  b  in box 2, which its carrier hasn't confirmed",
      "2 parcels to ship, 0 boxes booked",
    ])
    post(about("remove", "a"))
    wait(5s)
    expect read_file("w/rejected.log") is none
    post(cancellation(1))
    wait(5s)
    expect rejections() == ["that box can't be canceled"]

    set_peer("carriers", :ok)
    wait(6m)
    expect booked() == "air:b" and is_listed(2, "165.00")
    post(cancellation(2))
    wait(5s)
    expect rejections()[1..] == ["that box can't be canceled"]
    stop(worker)
    stop(start_worker())
    expect Peers.orders.size == 1 and read_file("w/packing-lists/box-1.txt") is none
    expect Set.of(began.outgoing_calls("").map(call => call.header("idempotency-key"))).size == 2
    expect_status(["0 parcels to ship, 1 box booked"])
  })
}

test "whatever answer comes for a canceled box, it changes nothing" with scenarios {
  status = each(201, 422, 503)
  Peers.script(status, `{"tracking":"LATE1","reason":"no"}`, delay_ms: 8000)
  with_warehouse(() => {
    began = scenarios.checkpoint()
    weigh_and_approve(["a"])
    worker = start_command("run w")
    wait(2s)
    post(cancellation(1))
    wait(1h)
    stop(worker)
    expect booked() == "air:a" and began.outgoing_calls("").size == 2
    expect worker.stdout().count("PACKING LIST") == 1 and is_listed(2, "110.00")
    expect worker.stderr().lines().filter(line => line.contains("box 1")).size
      == if status == 201 { 1 } else { 0 }
    expect worker.stderr().contains("LATE1") == (status == 201)
    expect not worker.stderr().contains("panic")
    expect_status(["0 parcels to ship, 1 box booked"])
  })
}

test "a booked box that's held back can be canceled, and its storage then runs on" with scenarios {
  with_warehouse(() => {
    weigh_and_approve(["a", "b"])
    object_during_booking()
    expect booked() == "air:a+b"
    Peers.void_bookings()
    post(cancellation(1))
    wait(1m)
    post(about("settle", "a"))
    wait(1m)
    expect booked() == "air:a air:b" and read_file("w/packing-lists/box-1.txt") is none
    expect file_has("packing-lists/box-2.txt", "Storage:  CNY 10.00")
    expect_status(["0 parcels to ship, 2 boxes booked"])
  })
}

test "a box with a blank tracking number isn't listed, and can be canceled during its next offer"
    with scenarios {
  Peers.script(201, `{"tracking":" "}`)
  Peers.script(201, `{"tracking":"LATE1"}`, delay_ms: 8000)
  in_march(() => {
    weigh_and_approve(["a"])
    worker = start_command("run w")
    wait(4s)
    expect_status([
      "ana  a  in box 1, which its carrier hasn't confirmed",
      "1 parcel to ship, 0 boxes booked",
    ])
    expect Peers.scripted.is_empty() and worker.stdout() == ""
    post(cancellation(1))
    wait(1m)
    expect worker.stderr().contains("LATE1") and read_file("w/packing-lists/box-1.txt") is none
    expect booked() == "air:a" and is_listed(2, "165.00")
    stop(worker)
    expect worker.stdout().count("PACKING LIST") == 1
  })
}

test "whatever fails, a canceled box isn't offered or listed, and its parcels ship once"
    with scenarios {
  is_disputed = each(false, true)
  with_warehouse(() => {
    set_peer("carriers", :down)
    weigh_and_approve(["a", "b"])
    stop(start_worker())
    if is_disputed { post(about("object", "a")) }
    post(cancellation(1))
    set_peer("carriers", :ok)
    simulate(run_and_kill)

    stop(start_worker())
    expect booked() == if is_disputed { "air:b" } else { "air:a+b" }
    expect Peers.orders.all((_, order) => order.starts_with(`{"box":2,`))
    expect [1, 2, 3].map(number => file_has("packing-lists/box-{number}.txt", "Total"))
      == [false, true, false]
  })
}
