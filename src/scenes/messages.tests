// Reading the inbox: the order that messages are taken in, and what becomes of bad ones.
import file_details
import system { FileTime }
import server/scenarios { Peers, read_file, set_peer, start_command, wait }
import ../carriers { Carriers, booked }
import ../main {
  app_time, boxes_packed, expect_line, expect_status, file_has, in_march, start_worker, stop,
  with_warehouse,
}
import ../senders {
  Counter, Names, Traffic, about, cancellation, post, post_as, post_traffic, weigh_and_approve,
  weighing,
}

with Peers = Carriers {}
with Names = Counter {}

fn set_time(name: Str, written: FileTime) {
  scenarios.main_host().run_function(() => {
    file_details.set_times("w/inbox/{name}", written, written) catch e { panic("{e}") }
  })
}

fn give_one_time(names: [Str]) {
  now = FileTime.of(app_time())
  for name in names { set_time(name, now) }
}

test "messages are taken oldest first, so an old settlement can't end a new dispute"
    with scenarios {
  with_warehouse(() => {
    post(weighing("disputed"))
    post(about("object", "disputed"))
    stop(start_worker())
    post_as("settlement", about("settle", "disputed"))
    wait(1m)
    post_as("objection", about("object", "disputed"))  // By name, this would come first.
    wait(48h)
    expect boxes_packed(start_worker()) == 0 and read_file("w/rejected.log") is none
  })
}

test "a cancel is taken before a remove with the same time, so the parcel doesn't ship"
    with scenarios {
  in_march(() => {
    set_peer("carriers", :status(503))
    worker = start_worker()
    weigh_and_approve(["a"])
    wait(3s)
    stop(worker)
    post_as("cancel-1", cancellation(1))
    post_as("a-remove", about("remove", "a"))
    give_one_time(["cancel-1", "a-remove"])
    set_peer("carriers", :ok)
    restarted = scenarios.checkpoint()
    stop(start_worker())
    expect read_file("w/rejected.log") is none and restarted.outgoing_calls("").is_empty()
    expect_status(["0 parcels to ship, 0 boxes booked"])
  })
}

test "an objection outlasts a settlement with the same time, and weighings go by name"
    with scenarios {
  (settling, objecting) = [("m2", "m1"), ("m1", "m2")][each(0, 1)]
  in_march(() => {
    post(weighing("a"))
    post(about("object", "a"))
    stop(start_worker())
    post_as(settling, about("settle", "a"))
    post_as(objecting, about("object", "a"))
    post_as("w2", weighing("b", batteries: 1))
    post_as("w1", weighing("b"))
    give_one_time(["m1", "m2", "w1", "w2"])
    stop(start_worker())
    expect_line("ana  a  disputed: no reason given")
    expect file_has("notices/ana.b.txt", "Weighing: 2\n")
    expect file_has("notices/ana.b.txt", "Restricted goods: 1 battery")
  })
}

type Verb = cancel | object | approve | settle | retry | remove | garbage

// These messages name nothing that's known, so rejected.log shows the order of taking.
test "files are taken by time, then cancels first and objections last, then by name" (
  files: [(Verb, u8, u8); 6],
) with scenarios {
  with_warehouse(() => {
    var posted = List<(Int, Int, Text)>()
    for at, (verb, initial, tick) in files {
      name = "{["B", "a", "b", "é"][Int(initial) % 4]}{at}"
      post_as(name, match verb {
        :cancel => cancellation(1)
        :garbage => "cancel"
        else => about(verb.name, "nothing")
      })

      nanos = [0, 1, 1_000_000_000][Int(tick) % 3]
      set_time(name, FileTime.from_nanos(nanos))
      posted.push((nanos, if verb is :cancel { -1 } else if verb is :object { 1 } else { 0 }, name))
    }

    stop(start_worker())
    log = read_file("w/rejected.log") else panic("they're all rejected")
    expect log.lines().map(line => line.words().list()[3].trim_suffix(":")).join(" ")
      == posted.sorted().map(file => file.2).join(" ")
  })
}

test "a bad message is set aside with its reason, and the rest go on" with scenarios {
  with_warehouse(() => {
    post_as("garbage", "what?")
    post_as("no-photo", weighing("a", photo: "../terms.json"))
    post_as("stray", weighing("stray", client: "nobody"))
    post_as("weightless", weighing("weightless", 0))
    post_as("z", weighing("z"))
    stop(start_worker())
    expect file_has("rejected/garbage", "what?") and file_has("notices/ana.z.txt", "toys")
    expect file_has("rejected.log", "no-photo: its photo isn't in photos/")
    expect file_has("rejected.log", "stray: no such client")
    expect file_has("rejected.log", `weightless: "grams": must be 1 to 100000000`)
  })
}

test "a message that's half written is given time" with scenarios {
  with_warehouse(() => {
    _ = start_worker()
    post_as("a", weighing("a").first_bytes(30))
    wait(3s)
    post_as("a", weighing("a"))
    wait(3s)
    expect file_has("notices/ana.a.txt", "toys") and read_file("w/rejected.log") is none
  })
}

test "a bench that keeps sending bad messages doesn't stop other parcels from shipping"
    with scenarios {
  with_warehouse(() => {
    post(weighing("a"))
    post(weighing("weightless", 0))
    post(about("approve", "a"))
    _ = start_command("run w")
    for turn in 0..20 {
      wait(3s)
      post(weighing("weightless{turn}", 0))
    }

    expect booked() == "air:a"
  })
}

test "whatever else keeps coming to the inbox, a parcel ships soon, and a disputed one never" (
  pattern: [Traffic; 3],
) with scenarios {
  with_warehouse(() => {
    weigh_and_approve(["a", "disputed"])
    post_traffic(pattern[0], 0)
    post(about("object", "disputed"))
    _ = start_command("run w")
    for turn in 1..10 {
      wait(1500ms)
      post_traffic(pattern[turn % 3], turn)
    }

    weigh_and_approve(["late"], 9500)
    for turn in 10..20 {
      wait(1500ms)
      post_traffic(pattern[turn % 3], turn)
    }

    expect booked() == "air:a air:late"
  })
}
