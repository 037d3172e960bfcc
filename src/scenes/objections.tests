// The time to object, and objections that come at each stage of a parcel's box.
import server/scenarios { Peers, read_file, run_command, set_peer, start_command, wait }
import ../carriers { Carriers, booked }
import ../main {
  boxes_packed, expect_line, file_has, in_march, is_listed, kill, object_during_booking, rejections,
  start_worker, stop, with_warehouse,
}
import ../senders {
  Counter, Names, Traffic, about, client_details, next_name, numbered, objection, post, post_as,
  post_traffic, weigh_and_approve, weighing,
}

with Peers = Carriers {}
with Names = Counter {}

test "each client's parcels are packed together when the time to object runs out" with scenarios {
  with_warehouse(() => {
    for id in ["a", "b"] { post(weighing(id)) }
    post(weighing("bo1", client: "bo"))
    worker = start_worker()
    wait(23h)
    expect boxes_packed(worker) == 0
    wait(2h)
    expect boxes_packed(worker) == 2
    expect worker.stderr().contains("packed 2 parcels for ana, by air at 170.00")
  })
}

test "an objection counts if it was written in time, though the worker was down" with scenarios {
  with_warehouse(() => {
    post(weighing("a"))
    post(weighing("bo-late", client: "bo"))
    stop(start_worker())
    wait(23h)
    post(about("object", "a"))
    wait(2h)
    post(about("object", "bo-late"))
    worker = start_worker()
    wait(72h)
    expect boxes_packed(worker) == 1 and worker.stderr().contains("packed 1 parcel for bo")
    expect rejections() == ["the time to object has run out"]
    post(about("settle", "a"))
    wait(5s)
    expect boxes_packed(worker) == 2
  })
}

test "an objection counts though its reason is null" with scenarios {
  with_warehouse(() => {
    post(weighing("a"))
    post(objection("a", none))
    _ = start_worker()
    wait(48h)
    expect booked() == ""
    expect run_command("status w").stdout.starts_with("ana  a  disputed: no reason given\n")
  })
}

test "an objection made in time holds its parcel, though it's read after the deadline"
    with scenarios {
  with_warehouse(() => {
    post(weighing("disputed"))
    stop(start_worker())
    wait(24h - 12s)
    post(weighing("b").first_bytes(30))  // This holds the inbox up for 5 s.
    post_as("objection", about("object", "disputed"))
    wait(3s)
    expect boxes_packed(start_worker()) == 0 and read_file("w/rejected/objection") is none
  })
}

test "an objection that comes while a bad file holds up an approval's batch stops its parcel"
    with scenarios {
  (bad, approving) = [("m1", "m2"), ("m2", "m1")][each(0, 1)]
  in_march(() => {
    began = scenarios.checkpoint()
    post(weighing("a"))
    _ = start_worker()
    post_as(bad, `{oops`)
    post_as(approving, about("approve", "a"))
    wait(2s)
    post(about("object", "a"))
    wait(1m)
    expect rejections().size == 1 and file_has("rejected/{bad}", "oops")
    expect began.outgoing_calls("").is_empty()
    expect_line("ana  a  disputed: no reason given")
  })
}

test "an objection in time stops a sealed box from being booked, until it's settled"
    with scenarios {
  is_worker_down = each(false, true)
  with_warehouse(() => {
    set_peer("carriers", :down)
    weigh_and_approve(["a", "b"])
    worker = start_worker()
    if is_worker_down { stop(worker) }
    post(about("object", "a"))
    wait(2s)
    set_peer("carriers", :ok)
    if is_worker_down { _ = start_worker() }
    wait(48h)
    expect booked() == "" and read_file("w/rejected.log") is none
    expect run_command("status w").stdout == """
      ana  a  disputed: no reason given, which holds back box 1
      ana  b  in box 1, which is held back by a dispute
      2 parcels to ship, 0 boxes booked

      """
    post(about("settle", "a"))
    wait(6m)
    expect booked() == "air:a+b" and file_has("packing-lists/box-1.txt", "Total")
  })
}

test "a parcel that's disputed while its box is being refused isn't regrouped" with scenarios {
  with_warehouse(() => {
    weigh_and_approve(["a", "magnet"])
    object_during_booking()
    expect booked() == "special:magnet"
  })
}

test "a box that's disputed while it's being booked gets no packing list until that's settled"
    with scenarios {
  with_warehouse(() => {
    weigh_and_approve(["a", "b"])
    object_during_booking()
    weigh_and_approve(["bo1"], client: "bo")
    wait(1m)
    expect booked() == "air:a+b air:bo1" and file_has("packing-lists/box-2.txt", "bo1")
    expect read_file("w/packing-lists/box-1.txt") is none
    expect run_command("status w").stdout.ends_with("2 parcels to ship, 2 boxes booked\n")
    post(about("settle", "a"))
    wait(5s)
    expect file_has("packing-lists/box-1.txt", "Total")
  })
}

test "an objection just before the gateway's answer holds its box back, wherever a kill falls"
    with scenarios {
  time_to_kill = each(none, some(0ms), some(200ms), some(600ms), some(1s), some(2s))
  in_march(() => {
    set_peer("carriers", :slow(1200ms))
    weigh_and_approve(["a"])
    worker = start_command("run w")
    wait(1100ms)  // The worker has just read the inbox, and the answer is about to come.
    post(about("object", "a"))
    if time_to_kill is some(delay) {
      wait(delay)
      kill(worker)
      _ = start_worker()
    }

    wait(1h)
    expect read_file("w/packing-lists/box-1.txt") is none
    expect_line("ana  a  disputed: no reason given, which holds back box 1")
    post(about("settle", "a"))
    wait(5s)
    expect is_listed(1, "165.00") and Peers.orders.size == 1 and booked() == "air:a"
    post(about("object", "a"))
    wait(3s)
    expect rejections().last() == "that parcel's box is already booked"
  })
}

test "a settlement doesn't let a booked box go while a newer objection is waiting" with scenarios {
  id = each("a", "b")
  with_warehouse(() => {
    weigh_and_approve(["a", "b"])
    set_peer("carriers", :slow(8s))
    _ = start_command("run w")
    wait(2s)
    post(about("object", "a"))
    wait(1m)
    post(about("settle", "a"))
    post(about("object", id))
    wait(1m)
    expect booked() == "air:a+b" and read_file("w/packing-lists/box-1.txt") is none
    expect_line("ana  {id}  disputed: no reason given, which holds back box 1")
  })
}

// In tenths of a second.
type Pause = Int where 0 <= it <= 70

data Race {
  beside: Traffic,  // what's written along with the approval
  is_ahead: Bool,   // whether that's taken first
  behind: Traffic,  // what's written between those and the objection
  until_objection: Pause,
  until_answer: Pause,
  until_kill: Pause?,
}

test "whenever an objection comes, it stops the offer, or the list, or else the list is out" (
  race: Race,
) with scenarios {
  with_warehouse(() => {
    post(weighing("a"))
    worker = start_worker()
    began = scenarios.checkpoint()
    set_peer("carriers", :slow(100ms * race.until_answer), optional: true)
    if race.is_ahead { post_traffic(race.beside, 1) }
    approving = next_name()
    post_as(approving, about("approve", "a"))
    if not race.is_ahead { post_traffic(race.beside, 1) }
    wait(100ms * race.until_objection)
    post_traffic(race.behind, 2)
    post_as("objection", about("object", "a"))
    is_approved = read_file("w/inbox/{approving}") is none
    is_answered = worker.stderr().contains("box 1 is booked")
    if race.until_kill is some(pause) {
      wait(100ms * pause)
      kill(worker)
      _ = start_worker()
    }

    wait(30s)
    has_list = read_file("w/packing-lists/box-1.txt") is not none
    if not is_approved { expect began.outgoing_calls("").is_empty() }
    if not is_answered { expect not has_list }
    expect (read_file("w/rejected/objection") is not none) == has_list
    expect run_command("status w").stdout.contains("disputed: no reason given") != has_list

    post(about("settle", "a"))
    post(about("approve", "a"))
    wait(10s)
    expect booked() == "air:a" and file_has("packing-lists/box-1.txt", "tracking T1")
  })
}

test "whatever fails, an objection that's written during the offer keeps its box unlisted"
    with scenarios {
  with_warehouse(() => {
    set_peer("carriers", :slow(1200ms))
    weigh_and_approve(["a"])
    worker = start_command("run w")
    wait(1100ms)
    post(about("object", "a"))
    simulate(() => {
      wait(2s)
      kill(worker)
    })

    stop(start_worker())
    expect read_file("w/packing-lists/box-1.txt") is none
    expect_line("ana  a  disputed: no reason given, which holds back box 1")
  })
}

// With 503 the boxes are disputed between offers. With a stall, most are waiting their turn.
test "twenty held-back boxes delay no other, even after a restart" with scenarios {
  troubles: [(scenarios.PeerResponse, Duration)] = [
    (:status(503), 0s),
    (:status(503), 6m),
    (:stall, 6m),
  ]
  (trouble, lull) = troubles[each(0..3)]
  in_march(() => {
    set_peer("carriers", trouble)
    disputed = numbered("held", 20)
    for id in disputed + ["new", "next"] { post(client_details(id)) }
    for id in disputed { weigh_and_approve([id], 900, id) }
    worker = start_command("run w")
    wait(3s)
    expect boxes_packed(worker) == 20
    for id in disputed { post(about("object", id)) }
    wait(2s)
    set_peer("carriers", :ok)
    wait(lull)

    weigh_and_approve(["new"], 900, "new")
    wait(5s)
    expect booked() == "air:new" and is_listed(21, "165.00")
    stop(worker)
    _ = start_worker()
    weigh_and_approve(["next"], 900, "next")
    wait(5s)
    expect is_listed(22, "165.00")
    wait(1h)
    expect booked() == "air:new air:next"
  })
}
