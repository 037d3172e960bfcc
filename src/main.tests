// These tests run the real main on a simulated machine.
import json
import time
import server/scenarios {
  HostProcess, Peers, peer_address, read_file, run_command, set_peer, start_command, wait,
  write_file,
}
import ./carriers { Carriers }
import ./samples { bulk, bulk_terms, packet, usual_terms }
import ./senders {
  Counter, Names, about, client_details, numbered, objection, pillow_weighing, post,
  weigh_and_approve, weighing,
}
import ./tariffs { Service }

with Peers = Carriers {}
with Names = Counter {}

const demo_terms_file: [u8] = embed "../demo/terms.json"

// Runs the story on a machine whose folder, w, has nothing in it but a photo.
pub fn on_machine(story: fn()) {
  environment: [Str] = ["BOOKING_URL={peer_address("carriers")}", "BOOKING_TOKEN=test-token"]
  scenarios.run(
    main,
    autostart: false,
    settings: environment,
    files: [("w/photos/p.jpg", "jpeg")],
    story,
  )
}

// The story has the samples' usual terms, and Ana and Bo as its clients.
pub fn with_warehouse(story: fn()) {
  on_machine(() => {
    set_terms(usual_terms())
    for id in ["ana", "bo"] { post(client_details(id)) }
    story()
  })
}

// The story has the demo's terms, and Ana as its only client. It begins at this time in 2027.
pub fn beginning_at(utc: Str, story: fn()) {
  on_machine(() => {
    scenarios.move_clock(moment(utc) - app_time())
    write_file("w/terms.json", demo_terms_file)
    post(client_details("ana"))
    story()
  })
}

pub fn in_march(story: fn()) { beginning_at("03-01 02:00", story) }

pub fn demo_terms() -> Terms {
  json.decode<Terms>(demo_terms_file) catch e { panic("{e}") }
}

// With these, what `status` says doesn't depend on how long a parcel has been stored.
pub fn free_storage_terms() -> Terms { Terms { ..demo_terms(), storage_fee: 0 } }

pub fn set_terms(agreed: Terms) { write_file("w/terms.json", json.encode(agreed)) }

// Reads a time in 2027, such as "03-01 02:00".
fn moment(utc: Str) -> Moment {
  time.parse("2027-{utc.replace(" ", "T")}:00Z") else panic("that's a time")
}

pub fn app_time() -> Moment { Moment.from_ms(scenarios.checkpoint().at) }

pub fn wait_until(utc: Str) { wait(moment(utc) - app_time()) }

// Gives it time to deal with what's in the inbox.
pub fn start_worker() -> HostProcess {
  worker = start_command("run w")
  wait(10s)
  worker
}

pub fn stop(worker: HostProcess) {
  worker.signal(:term)
  expect worker.wait_for_exit(4s) == 0
}

pub fn kill(worker: HostProcess) {
  worker.signal(:kill)
  _ = worker.wait_for_exit(1m)
}

// For `simulate`, which adds failures of its own.
pub fn run_and_kill() {
  worker = start_command("run w")
  wait(3s)
  kill(worker)
}

// Starts the worker, and objects to the parcel "a" while the carriers are considering its box.
pub fn object_during_booking() {
  set_peer("carriers", :slow(8s))
  _ = start_command("run w")
  wait(2s)
  post(about("object", "a"))
  wait(48h)
}

pub fn boxes_packed(worker: HostProcess) -> Int { worker.stderr().count("packed ") }

pub fn file_has(path: Str, text: Str) -> Bool { scenarios.holds(read_file("w/{path}"), text) }

pub fn is_listed(box: Int, freight: Str) -> Bool {
  file_has("packing-lists/box-{box}.txt", "Freight:  CNY {freight} ")
}

// The reasons in rejected.log, in order.
pub fn rejections() -> List<Text> {
  log = read_file("w/rejected.log") else return []
  log.lines().map(line => Text(line.cut_text(": ").1 else panic("a line has a reason")))
}

pub fn expect_status(lines: [Str]) {
  expect run_command("status w") == scenarios.CommandResult { stdout: lines.join("\n") + "\n" }
}

// Expects this among the lines of `status`.
pub fn expect_line(line: Str) { expect run_command("status w").stdout.lines().has(line) }

test "the worker won't start beside another, or with bad terms" with scenarios {
  with_warehouse(() => {
    _ = start_worker()
    expect run_command("run w").exit_code == 1
    write_file("w/terms.json", json.encode(usual_terms()).replace("allows", "alows"))
    refused = run_command("run w")
    expect refused.exit_code == 2 and refused.stderr.contains("alows")
  })
}

fn without_packing_time(list: Str) -> Text {
  list.lines().filter(line => not line.starts_with("Packed:")).join("\n")
}

test "a booked box's packing list is printed once and saved, with its costs" with scenarios {
  with_warehouse(() => {
    post(weighing("a", 500))
    post(weighing("b", 250, batteries: 1))
    stop(start_worker())
    wait(72h)
    worker = start_worker()
    stop(worker)
    expect without_packing_time(worker.stdout()) == """
      PACKING LIST, box 1
      To:       N (ana), Rua 1, BR
      Service:  special, tracking T1
      Weight:   0.750 kg, charged as 0.750 kg

      Parcel  Contents  Restricted  cm          kg  Alone  Freight  Storage
      a       toys      none        20x10x5  0.500  80.00    70.00    15.00
      b       toys      1 battery   20x10x5  0.250  80.00    70.00    15.00

      Freight:  CNY 140.00 (160.00 if sent separately)
      Storage:  CNY 30.00
      Total:    CNY 170.00

      """
    expect file_has("packing-lists/box-1.txt", worker.stdout().trim())
    expect start_worker().stdout() == ""
  })
}

test "each row of a packing list has its own parcel's share and storage" with scenarios {
  with_warehouse(() => {
    set_terms(Terms { ..bulk_terms(), objection_hours: 240 })
    post(weighing("z", 500))
    stop(start_worker())
    wait(24h)
    post(pillow_weighing())
    stop(start_worker())
    wait(48h)
    post(weighing("a", 2000))
    stop(start_worker())
    wait(24h)
    for id in ["a", "pillow", "z"] { post(about("approve", id)) }
    expect without_packing_time(start_worker().stdout()) == """
      PACKING LIST, box 1
      To:       N (ana), Rua 1, BR
      Service:  air, tracking T1
      Weight:   3.100 kg, charged as 7.100 kg

      Parcel  Contents  Restricted  cm           kg   Alone  Freight  Storage
      z       toys      none        20x10x5   0.500   98.00    63.73    20.00
      pillow  foam      none        50x30x20  0.300  446.00   290.02    15.00
      a       toys      none        20x10x5   2.000  188.00   122.25     5.00

      Freight:  CNY 476.00 (732.00 if sent separately)
      Storage:  CNY 40.00
      Total:    CNY 516.00

      """
  })
}

test "status says why each parcel is still here, while the worker runs" with scenarios {
  with_warehouse(() => {
    weigh_and_approve(["mystery"])
    weigh_and_approve(["bo1"], client: "bo")
    _ = start_worker()
    set_peer("carriers", :down)
    weigh_and_approve(["a"])
    weigh_and_approve(["bo2"], client: "bo")
    for id in ["b", "disputed"] { post(weighing(id)) }
    weigh_and_approve(["anvil"], 50_000)
    post(about("object", "disputed"))
    wait(10s)
    notice = read_file("w/notices/ana.b.txt") else panic("b has a notice")
    deadline = (notice.cut_text("before ").1 else panic("it has a deadline")).first_bytes(20)
    expect run_command("status w").stdout == """
      ana  a         waiting until {deadline}, to save 50.00 for 5.00 of storage
      ana  anvil     stuck: no service takes it
      ana  b         open to objection until {deadline}
      ana  disputed  disputed: no reason given
      ana  mystery   stuck: refused by special: failed the scan
      bo   bo2       in box 4, which its carrier hasn't confirmed
      6 parcels to ship, 1 box booked

      """
  })
}

test "status doesn't pass a missing journal off as an empty warehouse" with scenarios {
  with_warehouse(() => {
    result = run_command("status w")
    expect result.exit_code == 1
    expect result.stderr == "consolidate: there's no journal, so no worker has run here\n"
  })
}

fn ready_lines(count: Int, service: Str, prefix: Str = "ana  p") -> List<Text> {
  List.filled_by(count, at => "{prefix}{(at + 1).zero_pad(2)}  ready to go by {service}")
}

// The worker takes the messages with no service to pack by, and `status` then plans with these.
fn expect_planned(services: [Service], lines: [Text]) {
  set_terms(Terms { ..demo_terms(), services: [] })
  stop(start_worker())
  set_terms(Terms { ..demo_terms(), services })
  expect run_command("status w").stdout
    == "{lines.join("\n")}\n{lines.size} parcels to ship, 0 boxes booked\n"
}

test "parcels go by bulk once there are enough to be worth its minimum charge" with scenarios {
  (count, grams) = [(20, 1500), (20, 1000), (7, 1500), (40, 1500)][each(0..4)]
  in_march(() => {
    weigh_and_approve(numbered("p", count), grams)
    expect_planned([packet(), bulk()], ready_lines(count, "bulk"))
  })
}

test "a disputed parcel doesn't count toward a bulk box" with scenarios {
  in_march(() => {
    weigh_and_approve(numbered("p", 7), 1500)
    post(objection("p07", "dented"))
    expect_planned([packet(), bulk()], ready_lines(6, "packet") + ["ana  p07  disputed: dented"])
  })
}

test "two clients' parcels don't make up a bulk box" with scenarios {
  in_march(() => {
    post(client_details("bo"))
    weigh_and_approve(numbered("p", 4), 1500)
    weigh_and_approve(numbered("q", 4), 1500, "bo")
    expect_planned(
      [packet(), bulk()],
      ready_lines(4, "packet") + ready_lines(4, "packet", "bo   q"),
    )
  })
}

test "a parcel that can't go by bulk doesn't keep the others out of it" with scenarios {
  in_march(() => {
    weigh_and_approve(numbered("p", 20), 1500)
    post(weighing("p21", 1500, batteries: 1))
    post(about("approve", "p21"))
    expect_planned(
      [Service { ..packet(), allows: Map.of_pairs([("battery", 1)]) }, bulk()],
      ready_lines(20, "bulk") + ["ana  p21  ready to go by packet"],
    )
  })
}

test "each twenty parcels of 1,500 g are booked in one bulk box, for 1,350.00" with scenarios {
  boxes = each(1, 10)
  for _ in 0..boxes { Peers.script(201, `{"tracking":"T"}`) }
  in_march(() => {
    set_terms(Terms { ..demo_terms(), services: [packet(), bulk()] })
    weigh_and_approve(numbered("p", 20 * boxes), 1500)
    worker = start_worker()
    expect worker.stderr().count("packed 20 parcels for ana, by bulk at 1350.00") == boxes
    for box in 1..=boxes { expect is_listed(box, "1350.00") }
    expect_status(["0 parcels to ship, {boxes.with_noun("box", "boxes")} booked"])
  })
}
