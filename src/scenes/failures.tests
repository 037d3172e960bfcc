// Kills, failing disks and unreliable carriers. Other subjects have a "whatever fails" test too.
import tasks
import server/scenarios { Peers, read_file, run_command, set_peer, start_command, wait }
import ../carriers { Carriers, booked }
import ../main { file_has, kill, run_and_kill, start_worker, stop, with_warehouse }
import ../senders { Counter, Names, about, post, post_as, weigh_and_approve, weighing }

with Peers = Carriers {}
with Names = Counter {}

test "whatever fails, each parcel ships once, and a disputed one never" with scenarios {
  with_warehouse(() => {
    weigh_and_approve(["a", "b", "magnet", "disputed"])
    post(about("object", "disputed"))
    simulate(run_and_kill)

    wait(48h)
    stop(start_worker())
    expect booked() == "air:a+b special:magnet" and read_file("w/rejected.log") is none
    expect [1, 2, 3].map(number => file_has("packing-lists/box-{number}.txt", "Total"))
      == [false, true, true]
  })
}

test "benches and clients write at the same time, while the carriers are unreliable"
    with scenarios {
  with_warehouse(() => {
    _ = start_worker()
    set_peer("carriers", :flaky(40), optional: true)
    simulate(
      only: [],
      () => tasks.each_index(
        3,
        bench => for turn in 0..3 {
          client = if (bench + turn) % 2 == 0 { "ana" } else { "bo" }
          id = "{client}{bench}-{if turn == 1 { "disputed" } else { "{turn}" }}"
          post(weighing(id, 3000 * (bench + 1), client, batteries: turn))
          _ = tasks.sleep(700ms)
          post(about(if turn == 1 { "object" } else { "approve" }, id))
        },
      ),
    )
    set_peer("carriers", :ok)
    wait(6m)
    expect Peers.shipped.size == 6
  })
}

test "wherever the disk fails, the journal alone is enough to ship each parcel that's in it"
    with scenarios {
  good_syncs = each(0..8)
  lost = each("w/photos/p.jpg", "w/inbox/b")
  with_warehouse(() => {
    post(weighing("a"))
    worker = start_worker()
    post_as("b", weighing("b"))
    scenarios.set_disk_fault(:error_after(good_syncs), optional: true)
    wait(5s)
    kill(worker)
    scenarios.set_disk_fault(:ok)
    if read_file(lost) is not none { scenarios.remove_file(lost) }
    _ = start_worker()
    wait(25h)
    expect run_command("status w").stdout == "0 parcels to ship, 1 box booked\n"
  })
}

test "the worker stops if it can't save a carrier's answer" with scenarios {
  with_warehouse(() => {
    set_peer("carriers", :slow(8s))
    weigh_and_approve(["a"])
    worker = start_command("run w")
    wait(2s)
    scenarios.set_disk_fault(:full)
    expect worker.wait_for_exit(1m) == 1
    scenarios.set_disk_fault(:ok)
    stop(start_worker())
    expect booked() == "air:a" and file_has("packing-lists/box-1.txt", "tracking T1")
  })
}

test "wherever the disk fails, the worker has finished its work or exits with 1" with scenarios {
  good_syncs = each(0..30)
  with_warehouse(() => {
    worker = start_worker()
    weigh_and_approve(["magnet"])
    scenarios.set_disk_fault(:error_after(good_syncs), optional: true)
    wait(1m)
    expect worker.exit_code() == 1
      or (worker.exit_code() is none and worker.stdout().contains("PACKING LIST, box 2"))
    if good_syncs == 29 { expect worker.exit_code() is none }  // So every sync has been tried.
  })
}
