// What the gateway is sent, and what follows each kind of answer.
import server/scenarios { Peers, set_peer, wait }
import ../carriers { Carriers, booked }
import ../main { boxes_packed, file_has, set_terms, start_worker, stop, with_warehouse }
import ../samples { bulk_terms }
import ../senders {
  Counter, Names, about, approval, client_details, pillow_weighing, post, weigh_and_approve,
  weighing,
}

with Peers = Carriers {}
with Names = Counter {}

// With its carton the box weighs 1,100 g. Its 31,000 cm³ and padding count as 6,820 g.
test "a booking has the latest weighings and address, the carton and the bulk" with scenarios {
  with_warehouse(() => {
    set_terms(bulk_terms())
    post(weighing("a", 9000, batteries: 1))
    post(pillow_weighing())
    _ = start_worker()
    post(weighing("a", 500))
    post(client_details("ana", "Rua Nova 2", "Ana Lima"))
    post(approval("a", 2))
    post(about("approve", "pillow"))
    wait(10s)
    expect Peers.orders.values().join("\n")
      == `{"box":1,"service":"air",`
        + `"client":{"id":"ana","name":"Ana Lima","country":"BR","address":"Rua Nova 2"},`
        + `"grams":1100,"charged_grams":6900,"freight":464.00,"parcels":[`
        + `{"id":"a","description":"toys","grams":500,"cm":[20,10,5],"goods":{"battery":0}},`
        + `{"id":"pillow","description":"foam","grams":300,"cm":[50,30,20],"goods":{"battery":0}}]}`
  })
}

test "a sealed box keeps its address and price, and the next gets the new ones" with scenarios {
  with_warehouse(() => {
    set_peer("carriers", :down)
    weigh_and_approve(["a"])
    stop(start_worker())
    set_terms(bulk_terms())
    post(client_details("ana", "Rua Nova 2", "Ana Lima"))
    weigh_and_approve(["b"])
    _ = start_worker()
    set_peer("carriers", :ok)
    wait(6m)
    [sealed, next] = Peers.orders.values().sorted() else panic("both are booked")
    expect sealed.contains(`"Rua 1"},"grams":1000,"charged_grams":1000,"freight":110.00,`)
    expect next.contains(`"Rua Nova 2"},"grams":1300,"charged_grams":1300,"freight":128.00,`)
  })
}

test "slow bookings are made side by side" with scenarios {
  with_warehouse(() => {
    set_peer("carriers", :slow(8s))
    weigh_and_approve(["a"])
    weigh_and_approve(["bo1"], client: "bo")
    expect start_worker().stderr().count("is booked") == 2
  })
}

test "a refused box is regrouped without the parcel that's blamed" with scenarios {
  with_warehouse(() => {
    weigh_and_approve(["a", "b", "magnet"])
    stop(start_worker())
    expect booked() == "air:a+b special:magnet"
  })
}

test "refusals that blame no parcel come to an end, and the other parcels ship" with scenarios {
  with_warehouse(() => {
    weigh_and_approve(["a", "b", "c", "d", "e", "mystery"])
    _ = start_worker()
    offers = Peers.answers.size
    wait(1h)
    expect Peers.shipped.size == 5 and Peers.answers.size == offers
  })
}

test "a box with no definite answer stays sealed, even across a restart" with scenarios {
  troubles: [scenarios.PeerResponse] = [:down, :stall, :late(3s), :status(401), :status(422)]
  trouble = troubles[each(0..5)]
  with_warehouse(() => {
    set_peer("carriers", trouble)
    weigh_and_approve(["a"])
    worker = start_worker()
    weigh_and_approve(["b"])
    wait(5s)
    expect boxes_packed(worker) == 2  // The benches and the planner aren't held up.
    stop(worker)
    set_peer("carriers", :ok)
    stop(start_worker())
    expect booked() == "air:a air:b"
  })
}

test "an error that reads like a refusal doesn't reopen a box that was booked" with scenarios {
  Peers.garble_next_answer(each(400, 409, 503))
  with_warehouse(() => {
    weigh_and_approve(["a", "b"])
    stop(start_worker())
    expect booked() == "air:a+b" and Peers.orders.size == 1
    expect file_has("packing-lists/box-1.txt", "tracking T1")
  })
}

test "after an answer with no tracking number, the box is offered again with the same key"
    with scenarios {
  tracking = each(`""`, `" \t\r\n"`, `"\u00a0\u3000"`, `"\u200b"`, "null")
  Peers.script(each(200, 201), "\{\"tracking\":{tracking}}")
  with_warehouse(() => {
    began = scenarios.checkpoint()
    weigh_and_approve(["a"])
    stop(start_worker())
    [first, second] = began.outgoing_calls("") else panic("it's offered twice")
    expect first.header("idempotency-key") == second.header("idempotency-key")
    expect first.body == second.body and file_has("packing-lists/box-1.txt", "tracking T1\n")
  })
}
