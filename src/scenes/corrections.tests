// Correcting a client's details.
import server/scenarios { Peers, read_file, run_command, set_peer, start_command, wait }
import ../carriers { Carriers, booked, offers_made }
import ../main {
  expect_line, expect_status, file_has, in_march, is_listed, run_and_kill, start_worker, stop,
}
import ../senders {
  Counter, Names, about, client_details, numbered, post, tell, weigh_and_approve, weighing,
}

with Peers = Carriers {}
with Names = Counter {}

test "a corrected address sends twelve stuck parcels in one box" with scenarios {
  Peers.refuse_addresses(["Rua 1"])
  in_march(() => {
    weigh_and_approve(numbered("p", 12), 500)
    worker = start_worker()
    expect run_command("status w").stdout.count("stuck: refused by") == 12
    refused = offers_made().size
    tell(client_details("ana", "Rua 2"))
    expect offers_made()[refused..] == ["12 by air to Rua 2"] and is_listed(refused + 1, "515.00")
    expect file_has("packing-lists/box-{refused + 1}.txt", "Rua 2")
    stop(worker)
    _ = start_worker()
    expect_status(["0 parcels to ship, 1 box booked"])
  })
}

test "a refusal under the new details counts until the next correction" with scenarios {
  Peers.refuse_addresses(["Rua 1", "Rua 2"])
  stuck = "ana  a  stuck: refused by special-post: bad postcode"
  in_march(() => {
    worker = start_worker()
    weigh_and_approve(["a"])
    wait(3s)
    expect offers_made() == ["1 by air to Rua 1", "1 by special-post to Rua 1"]
    expect_line(stuck)
    tell(client_details("ana", "Rua 2"))
    expect offers_made()[2..] == ["1 by air to Rua 2", "1 by special-post to Rua 2"]
    expect_line(stuck)
    tell(client_details("ana", "Rua 2"))
    stop(worker)
    _ = start_worker()
    expect offers_made().size == 4
    tell(client_details("ana", "Rua 3"))
    expect offers_made()[4..] == ["1 by air to Rua 3"] and is_listed(5, "165.00")
  })
}

test "a correction changes no booked box, notice or deadline" with scenarios {
  in_march(() => {
    _ = start_worker()
    weigh_and_approve(["a"])
    wait(3s)
    post(weighing("b"))
    wait(1h)
    list = read_file("w/packing-lists/box-1.txt") else panic("box 1 is listed")
    notice = read_file("w/notices/ana.b.txt") else panic("b has a notice")
    tell(client_details("ana", "Rua 2"))
    expect list.contains("Rua 1") and read_file("w/packing-lists/box-1.txt") == list
    expect read_file("w/notices/ana.b.txt") == notice
    expect_line("ana  b  open to objection until 2027-03-03 02:00 UTC")
    post(about("approve", "b"))
    wait(3s)
    expect offers_made() == ["1 by air to Rua 1", "1 by air to Rua 2"] and is_listed(2, "165.00")
  })
}

test "a box that's with its carrier during a correction is regrouped only if it's refused"
    with scenarios {
  is_refused = each(true, false)
  if is_refused { Peers.refuse_addresses(["Rua 1"]) }
  in_march(() => {
    set_peer("carriers", :slow(8s))
    weigh_and_approve(["a", "b"])
    _ = start_command("run w")
    wait(2s)
    tell(client_details("ana", "Rua 2"))
    expect_line("ana  a  in box 1, which its carrier hasn't confirmed")
    wait(1m)
    expect booked() == "air:a+b"
    expect offers_made().join(", ")
      == if is_refused { "2 by air to Rua 1, 2 by air to Rua 2" } else { "2 by air to Rua 1" }
  })
}

test "at whatever point in the refusals a correction comes, every parcel goes by air"
    with scenarios {
  delay = 2s * each(1..8)
  Peers.refuse_addresses(["Rua 1"])
  in_march(() => {
    set_peer("carriers", :slow(2s))
    weigh_and_approve(["a", "b", "c", "d"])
    _ = start_command("run w")
    wait(delay)
    tell(client_details("ana", "Rua 2"))
    wait(1m)
    expect Peers.shipped.size == 4 and not booked().contains("special")
  })
}

test "whatever fails, a corrected client's parcels ship once, together, to the new address"
    with scenarios {
  is_sealed = each(false, true)
  Peers.refuse_addresses(["Rua 1"])
  in_march(() => {
    if is_sealed { set_peer("carriers", :down) }
    weigh_and_approve(["a", "b"])
    stop(start_worker())
    tell(client_details("ana", "Rua 2"))
    set_peer("carriers", :ok)
    simulate(run_and_kill)

    stop(start_worker())
    expect booked() == "air:a+b" and offers_made().last() == "2 by air to Rua 2"
    expect_status(["0 parcels to ship, 1 box booked"])
  })
}
