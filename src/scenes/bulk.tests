// Services with a minimum charge, which only pay for many parcels at once.
import server/scenarios { Peers, run_command }
import ../carriers { Carriers }
import ../main { demo_terms, expect_status, in_march, is_listed, set_terms, start_worker, stop }
import ../samples { bulk, packet }
import ../senders {
  Counter, Names, about, client_details, numbered, objection, post, weigh_and_approve, weighing,
}
import ../tariffs { Service }
import ../terms { Terms }

with Peers = Carriers {}
with Names = Counter {}

fn ready_lines(count: Int, service: Str, prefix: Str = "ana  p") -> List<Text> {
  List.filled_by(count, at => "{prefix}{(at + 1).zero_pad(2)}  ready to go by {service}")
}

// The worker takes the messages with no service to pack by, and `status` then plans with these.
fn expect_planned(services: [Service], lines: [Text]) {
  set_terms(Terms { ..demo_terms(), services: [] })
  stop(start_worker())
  set_terms(Terms { ..demo_terms(), services })
  expect run_command("status w").stdout
    == "{lines.join("\n")}\n{lines.size} parcels to ship, 0 boxes booked\n"
}

test "parcels go by bulk once there are enough to be worth its minimum charge" with scenarios {
  (count, grams) = [(20, 1500), (20, 1000), (7, 1500), (40, 1500)][each(0..4)]
  in_march(() => {
    weigh_and_approve(numbered("p", count), grams)
    expect_planned([packet(), bulk()], ready_lines(count, "bulk"))
  })
}

test "a disputed parcel doesn't count toward a bulk box" with scenarios {
  in_march(() => {
    weigh_and_approve(numbered("p", 7), 1500)
    post(objection("p07", "dented"))
    expect_planned([packet(), bulk()], ready_lines(6, "packet") + ["ana  p07  disputed: dented"])
  })
}

test "two clients' parcels don't make up a bulk box" with scenarios {
  in_march(() => {
    post(client_details("bo"))
    weigh_and_approve(numbered("p", 4), 1500)
    weigh_and_approve(numbered("q", 4), 1500, "bo")
    expect_planned(
      [packet(), bulk()],
      ready_lines(4, "packet") + ready_lines(4, "packet", "bo   q"),
    )
  })
}

test "a parcel that can't go by bulk doesn't keep the others out of it" with scenarios {
  in_march(() => {
    weigh_and_approve(numbered("p", 20), 1500)
    post(weighing("p21", 1500, batteries: 1))
    post(about("approve", "p21"))
    expect_planned(
      [Service { ..packet(), allows: Map.of_pairs([("battery", 1)]) }, bulk()],
      ready_lines(20, "bulk") + ["ana  p21  ready to go by packet"],
    )
  })
}

test "each twenty parcels of 1,500 g are booked in one bulk box, for 1,350.00" with scenarios {
  boxes = each(1, 10)
  for _ in 0..boxes { Peers.script(201, `{"tracking":"T"}`) }
  in_march(() => {
    set_terms(Terms { ..demo_terms(), services: [packet(), bulk()] })
    weigh_and_approve(numbered("p", 20 * boxes), 1500)
    worker = start_worker()
    expect worker.stderr().count("packed 20 parcels for ana, by bulk at 1350.00") == boxes
    for box in 1..=boxes { expect is_listed(box, "1350.00") }
    expect_status(["0 parcels to ship, {boxes.with_noun("box", "boxes")} booked"])
  })
}
