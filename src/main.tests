// Helpers for the tests in scenes/, which has a file for each subject. Those run the real main on a
// simulated machine, with the gateway in carriers.tests and the messages in senders.tests.
import json
import time
import server/scenarios {
  HostProcess, Peers, peer_address, read_file, run_command, set_peer, start_command, wait,
  write_file,
}
import ./carriers { Carriers }
import ./samples { usual_terms }
import ./senders { Counter, Names, about, client_details, post }

with Peers = Carriers {}
with Names = Counter {}

const demo_terms_file: [u8] = embed "../demo/terms.json"

// Runs the story on a machine whose folder, w, has nothing in it but a photo.
fn on_machine(story: fn()) {
  environment: [Str] = ["BOOKING_URL={peer_address("carriers")}", "BOOKING_TOKEN=test-token"]
  scenarios.run(
    main,
    autostart: false,
    settings: environment,
    files: [("w/photos/p.jpg", "jpeg")],
    story,
  )
}

// The story has the samples' usual terms, and Ana and Bo as its clients.
pub fn with_warehouse(story: fn()) {
  on_machine(() => {
    set_terms(usual_terms())
    for id in ["ana", "bo"] { post(client_details(id)) }
    story()
  })
}

// The story has the demo's terms, and Ana as its only client. It begins at this time in 2027.
pub fn beginning_at(utc: Str, story: fn()) {
  on_machine(() => {
    scenarios.move_clock(moment(utc) - app_time())
    write_file("w/terms.json", demo_terms_file)
    post(client_details("ana"))
    story()
  })
}

pub fn in_march(story: fn()) { beginning_at("03-01 02:00", story) }

pub fn demo_terms() -> Terms {
  json.decode<Terms>(demo_terms_file) catch e { panic("{e}") }
}

// With these, what `status` says doesn't depend on how long a parcel has been stored.
pub fn free_storage_terms() -> Terms { Terms { ..demo_terms(), storage_fee: 0 } }

pub fn set_terms(agreed: Terms) { write_file("w/terms.json", json.encode(agreed)) }

// Reads a time in 2027, such as "03-01 02:00".
fn moment(utc: Str) -> Moment {
  time.parse("2027-{utc.replace(" ", "T")}:00Z") else panic("that's a time")
}

pub fn app_time() -> Moment { Moment.from_ms(scenarios.checkpoint().at) }

pub fn wait_until(utc: Str) { wait(moment(utc) - app_time()) }

// Gives it time to deal with what's in the inbox.
pub fn start_worker() -> HostProcess {
  worker = start_command("run w")
  wait(10s)
  worker
}

pub fn stop(worker: HostProcess) {
  worker.signal(:term)
  expect worker.wait_for_exit(4s) == 0
}

pub fn kill(worker: HostProcess) {
  worker.signal(:kill)
  _ = worker.wait_for_exit(1m)
}

// For `simulate`, which adds failures of its own.
pub fn run_and_kill() {
  worker = start_command("run w")
  wait(3s)
  kill(worker)
}

// Starts the worker, and objects to the parcel "a" while the carriers are considering its box.
pub fn object_during_booking() {
  set_peer("carriers", :slow(8s))
  _ = start_command("run w")
  wait(2s)
  post(about("object", "a"))
  wait(48h)
}

pub fn boxes_packed(worker: HostProcess) -> Int { worker.stderr().count("packed ") }

pub fn file_has(path: Str, text: Str) -> Bool { scenarios.holds(read_file("w/{path}"), text) }

pub fn is_listed(box: Int, freight: Str) -> Bool {
  file_has("packing-lists/box-{box}.txt", "Freight:  CNY {freight} ")
}

// The reasons in rejected.log, in order.
pub fn rejections() -> List<Text> {
  log = read_file("w/rejected.log") else return []
  log.lines().map(line => Text(line.cut_text(": ").1 else panic("a line has a reason")))
}

pub fn expect_status(lines: [Str]) {
  expect run_command("status w") == scenarios.CommandResult { stdout: lines.join("\n") + "\n" }
}

// Expects this among the lines of `status`.
pub fn expect_line(line: Str) { expect run_command("status w").stdout.lines().has(line) }
