// Ship-by dates, and how they meet holds, waits and disputes.
import server/scenarios { Peers, run_command, set_peer, wait, write_file }
import ../carriers { Carriers, booked }
import ../main {
  boxes_packed, expect_line, in_march, is_listed, kill, rejections, start_worker, wait_until,
}
import ../senders {
  Counter, Names, about, announcement, approval, hold, objection, post, ship_by, tell,
  weigh_and_approve, weighing,
}

with Peers = Carriers {}
with Names = Counter {}

test "a dated parcel waits until its date begins, and no longer" with scenarios {
  in_march(() => {
    _ = start_worker()
    tell(announcement("t", "2027-03-10"))
    weigh_and_approve(["a"])
    wait(3s)
    tell(ship_by(["a"], "2027-03-13"))
    expect_line(
      "ana  a  waiting until 2027-03-12 16:00 UTC, to save 95.00 for 12.00 of storage (ship by 2027-03-13)"
    )
    tell(ship_by(["a"], "2027-03-12"))
    expect booked() == "air:a" and is_listed(1, "165.00")
    tell(ship_by(["a"], "2027-03-12"))
    expect rejections().last() == "that parcel is already in a box"
  })
}

test "parcels that are dated before a hold ends go without the rest" with scenarios {
  in_march(() => {
    _ = start_worker()
    tell(hold("2027-03-20"))
    weigh_and_approve(["a", "b", "c"])
    wait(3s)
    before = run_command("status w")
    tell(ship_by(["a", "b", "zz"], "2027-03-19"))
    expect rejections().last() == "no such parcel has arrived" and run_command("status w") == before
    tell(ship_by(["c"], "2027-03-20"))
    expect_line(
      "ana  c  on hold until 2027-03-19 16:00 UTC, for 22.50 of storage (ship by 2027-03-20)"
    )
    tell(ship_by(["a", "b"], "2027-03-19"))
    expect booked() == "air:a+b" and is_listed(1, "235.00")
    tell(`{"type":"hold","client":"ana"}`)
    wait(5s)
    expect rejections().last() == "needs `until`, as a date or null" and booked() == "air:a+b"
    tell(hold(none))
    expect booked() == "air:a+b air:c" and is_listed(2, "165.00")
  })
}

test "an exempt parcel waits for another that's exempt, and not for one that's held"
    with scenarios {
  is_exempt = each(false, true)
  in_march(() => {
    _ = start_worker()
    tell(hold("2027-03-20"))
    tell(announcement("t", "2027-03-02"))
    post(weighing("b"))
    weigh_and_approve(["a"])
    wait(3s)
    tell(ship_by(if is_exempt { ["a", "t"] } else { ["a"] }, "2027-03-19"))
    expect booked() == if is_exempt { "" } else { "air:a" }
  })
}

test "a date cuts short no time to object, and ships no disputed parcel" with scenarios {
  in_march(() => {
    worker = start_worker()
    post(weighing("a"))
    wait(3s)
    tell(ship_by(["a"], "2027-03-01"))
    expect_line("ana  a  open to objection until 2027-03-03 02:00 UTC (ship by 2027-03-01)")
    tell(objection("a", "dented"))
    wait_until("03-01 15:59")
    expect_line("ana  a  disputed: dented (ship by 2027-03-01)")
    wait_until("03-01 16:00")
    expect_line("ana  a  disputed: dented (late: ship by 2027-03-01)")
    tell(announcement("t", "2027-03-10"))
    write_file("w/photos/new.jpg", "jpeg")
    tell(weighing("a", photo: "new.jpg"))
    post(about("settle", "a"))
    wait(2m)
    expect_line(
      "ana  a  open to objection until 2027-03-03 16:00 UTC (weighing 2) (late: ship by 2027-03-01)"
    )
    expect boxes_packed(worker) == 0
    post(approval("a", 2))
    wait(3s)
    expect booked() == "air:a" and is_listed(1, "165.00")
  })
}

test "a wait doesn't count on a parcel that its date will have sent" with scenarios {
  in_march(() => {
    _ = start_worker()
    tell(announcement("t", "2027-03-02", 7000))
    tell(announcement("u", "2027-03-10", 7000))
    weigh_and_approve(["a"], 7000)
    wait(3s)
    expect_line("ana  a  waiting until 2027-03-12 16:00 UTC, to save 327.00 for 12.00 of storage")
    tell(ship_by(["t"], "2027-03-05"))
    expect_line("ana  a  waiting until 2027-03-04 16:00 UTC, to save 95.00 for 0.00 of storage")
    expect_line("ana  t  due by 2027-03-02 16:00 UTC (ship by 2027-03-05)")
  })
}

test "a date survives a kill, shows in a sealed box, and is cleared only by null" with scenarios {
  in_march(() => {
    set_peer("carriers", :down)
    worker = start_worker()
    tell(announcement("t", "2027-03-10"))
    weigh_and_approve(["a"])
    wait(3s)
    tell(ship_by(["a", "t"], "0000-01-01"))
    kill(worker)
    _ = start_worker()
    tell(`{"type":"ship_by","parcels":["t"]}`)
    wait(5s)
    expect rejections().last() == "needs `date`, as a date or null"
    expect_line("ana  a  in box 1, which its carrier hasn't confirmed (late: ship by 0000-01-01)")
    expect_line("ana  t  due by 2027-03-10 16:00 UTC (late: ship by 0000-01-01)")
    tell(ship_by(["t"], none))
    expect_line("ana  t  due by 2027-03-10 16:00 UTC")
  })
}
