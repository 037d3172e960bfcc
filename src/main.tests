// These tests run the real main on a simulated machine.
import json
import time
import server/scenarios { HostProcess, read_file, run_command, start_command, wait, write_file }
import ./samples { usual_terms }

fn with_warehouse(story: fn()) {
  scenarios.run(main, autostart: false, files: [("w/photos/p.jpg", "jpeg")], () => {
    write_file("w/terms.json", json.encode(usual_terms()))
    for id in ["ana", "bo"] {
      post(
        "0-{id}",
        `{"type":"client","name":"N","country":"BR","address":"Rua 1","id":"` + id + `"}`,
      )
    }

    story()
  })
}

fn post(name: Str, message: Str) { write_file("w/inbox/{name}", message) }

fn weighing(id: Str, grams: Int = 1000, client: Str = "ana", batteries: Int = 0) -> Text {
  """
    \{"type":"weigh","parcel":"{id}","client":"{client}","bench":"2","photo":"p.jpg",
    "description":"toys","grams":{grams},"cm":[20,10,5],"goods":\{"battery":{batteries}}}
    """
}

fn weigh(id: Str, grams: Int = 1000, client: Str = "ana", batteries: Int = 0) {
  post("1-{id}", weighing(id, grams, client, batteries))
}

fn say(verb: Str, id: Str) {
  post("2-{verb}-{id}", json.object().put("type", verb).put("parcel", id).finish())
}

fn start_worker() -> HostProcess {
  worker = start_command("run w")
  wait(10s)
  worker
}

fn stop(worker: HostProcess) {
  worker.signal(:term)
  expect worker.wait_for_exit(4s) == 0
}

fn file_has(path: Str, text: Str) -> Bool { scenarios.holds(read_file("w/{path}"), text) }

test "a weighed parcel's client gets a notice" with scenarios {
  with_warehouse(() => {
    weigh("a", 1250, batteries: 2)
    stop(start_worker())
    expect file_has(
      "notices/ana.a.txt",
      "bench 2: 1.250 kg, 20x10x5 cm\nRestricted goods: 2 battery",
    )
    expect read_file("w/inbox/1-a") is none and read_file("w/rejected.log") is none
  })
}

test "a bad message is set aside with its reason, and the rest go on" with scenarios {
  with_warehouse(() => {
    post("1-garbage", "what?")
    post("1-no-photo", weighing("a").replace("p.jpg", "../terms.json"))
    weigh("weightless", 0)
    weigh("stray", client: "nobody")
    weigh("z")
    stop(start_worker())
    expect file_has("rejected/1-garbage", "what?") and file_has("notices/ana.z.txt", "toys")
    expect file_has("rejected.log", "1-no-photo: its photo isn't in photos/")
    expect file_has("rejected.log", "1-stray: no such client")
    expect file_has("rejected.log", `1-weightless: "grams": must be 1 to 100000000`)
  })
}

test "a message that's half written is given time" with scenarios {
  with_warehouse(() => {
    _ = start_worker()
    post("1-a", weighing("a").first_bytes(30))
    wait(3s)
    weigh("a")
    wait(3s)
    expect file_has("notices/ana.a.txt", "toys") and read_file("w/rejected.log") is none
  })
}

test "the worker won't start beside another, or with bad terms" with scenarios {
  with_warehouse(() => {
    _ = start_worker()
    expect run_command("run w").exit_code == 1
    write_file("w/terms.json", json.encode(usual_terms()).replace("allows", "alows"))
    refused = run_command("run w")
    expect refused.exit_code == 2 and refused.stderr.contains("alows")
  })
}

fn boxes_packed(worker: HostProcess) -> Int { worker.stderr().count("packed ") }

test "each client's parcels are packed together when the time to object runs out" with scenarios {
  with_warehouse(() => {
    for id in ["a", "b"] { weigh(id) }
    weigh("c", client: "bo")
    worker = start_worker()
    wait(23h)
    expect boxes_packed(worker) == 0
    wait(2h)
    expect boxes_packed(worker) == 2
    expect worker.stderr().contains("packed 2 parcels for ana, by air at 170.00")
  })
}

test "an objection counts if it was written in time, though the worker was down" with scenarios {
  with_warehouse(() => {
    weigh("a")
    weigh("late", client: "bo")
    stop(start_worker())
    wait(23h)
    say("object", "a")
    wait(2h)
    say("object", "late")
    worker = start_worker()
    wait(72h)
    expect boxes_packed(worker) == 1 and worker.stderr().contains("packed 1 parcel for bo")
    expect file_has("rejected.log", "2-object-late: the time to object has run out")
    say("settle", "a")
    wait(5s)
    expect boxes_packed(worker) == 2
  })
}

test "a parcel waits for an announced one, until that comes or is overdue" with scenarios {
  comes = each(true, false)
  with_warehouse(() => {
    weigh("a")
    say("approve", "a")
    due = time.date(Clock.now() + 72h)
    post("3-b", weighing("b").replace(`"weigh"`, "\"announce\",\"due\":\"{due}\""))
    worker = start_worker()
    wait(48h)
    expect boxes_packed(worker) == 0
    if comes { weigh("b") }
    wait(48h)
    expect boxes_packed(worker) == 1 and worker.stderr().contains("packed 2 parcels") == comes
  })
}
