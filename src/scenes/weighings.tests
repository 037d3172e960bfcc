// Weighings, their notices, and the approvals that name them.
import server/scenarios { Peers, read_file, wait, write_file }
import ../carriers { Carriers, booked }
import ../main {
  boxes_packed, expect_status, file_has, in_march, is_listed, rejections, start_worker, stop,
  with_warehouse,
}
import ../senders { Counter, Names, about, approval, post, post_as, weighing }

with Peers = Carriers {}
with Names = Counter {}

test "a weighed parcel's client gets a notice" with scenarios {
  with_warehouse(() => {
    post_as("a", weighing("a", 1250, batteries: 2))
    stop(start_worker())
    expect file_has(
      "notices/ana.a.txt",
      "bench 2: 1.250 kg, 20x10x5 cm\nRestricted goods: 2 battery",
    )
    expect read_file("w/inbox/a") is none and read_file("w/rejected.log") is none
  })
}

test "a parcel that's weighed again gets a new notice, and all its time to object" with scenarios {
  with_warehouse(() => {
    post(weighing("a"))
    _ = start_worker()
    wait(23h)
    post(weighing("a", 2000))
    wait(24h - 1m)
    expect booked() == "" and file_has("notices/ana.a.txt", "2.000 kg")
    wait(3m)
    expect booked() == "air:a"
  })
}

test "a disputed parcel's new notice doesn't say that silence will send it" with scenarios {
  with_warehouse(() => {
    post(weighing("disputed"))
    _ = start_worker()
    post(about("object", "disputed"))
    wait(1h)
    post(weighing("disputed", 500))
    wait(48h)
    expect booked() == "" and file_has("notices/ana.disputed.txt", "0.500 kg")
    expect not file_has("notices/ana.disputed.txt", "counts as approved")
  })
}

test "a parcel whose notice couldn't be saved gets one, though its photo is gone by the next start"
    with scenarios {
  with_warehouse(() => {
    post(weighing("a"))
    post(weighing("b"))
    post(about("approve", "a"))
    write_file("w/notices/ana.b.txt/in-the-way", "")
    expect start_worker().exit_code() == 1
    scenarios.main_host().edit_disk(disk => {
      disk.files.retain((path, _) => not path.contains("in-the-way"))
      disk.folders.retain((path, _) => not path.contains("ana.b.txt"))
    })

    scenarios.remove_file("w/photos/p.jpg")
    _ = start_worker()
    wait(720h)
    expect booked() == "air:a+b" and file_has("notices/ana.b.txt", "toys")
  })
}

test "an approval counts only for the weighing that it names" with scenarios {
  in_march(() => {
    post(weighing("a", 500))
    worker = start_worker()
    post(weighing("a", 9000))
    wait(5s)
    expect file_has("notices/ana.a.txt", "has arrived: toys\nWeighing: 2\n")
    post(about("approve", "a"))
    for number in [none, some(0), some(1), some(3)] { post(approval("a", number)) }
    wait(1h)
    expect boxes_packed(worker) == 0
    expect rejections() == List.filled(5, Text("that isn't the parcel's latest weighing"))
    post(approval("a", 2))
    wait(5s)
    expect booked() == "air:a" and is_listed(1, "725.00")
    stop(worker)
    expect_status(["0 parcels to ship, 1 box booked"])
  })
}

test "an approval whose number is left out or null is for the first weighing" with scenarios {
  in_march(() => {
    for id in ["a", "b", "c"] { post(weighing(id, 500)) }
    post(about("approve", "a"))
    post(approval("b", none))
    post(approval("c", 1))
    stop(start_worker())
    expect booked() == "air:a+b+c"
    expect_status(["0 parcels to ship, 1 box booked"])
  })
}
