// The `status` command, and the reasons that a command won't start.
import json
import server/scenarios { Peers, read_file, run_command, set_peer, wait, write_file }
import ../carriers { Carriers }
import ../main { start_worker, with_warehouse }
import ../samples { usual_terms }
import ../senders { Counter, Names, about, post, weigh_and_approve, weighing }

with Peers = Carriers {}
with Names = Counter {}

test "status says why each parcel is still here, while the worker runs" with scenarios {
  with_warehouse(() => {
    weigh_and_approve(["mystery"])
    weigh_and_approve(["bo1"], client: "bo")
    _ = start_worker()
    set_peer("carriers", :down)
    weigh_and_approve(["a"])
    weigh_and_approve(["bo2"], client: "bo")
    for id in ["b", "disputed"] { post(weighing(id)) }
    weigh_and_approve(["anvil"], 50_000)
    post(about("object", "disputed"))
    wait(10s)
    notice = read_file("w/notices/ana.b.txt") else panic("b has a notice")
    deadline = (notice.cut_text("before ").1 else panic("it has a deadline")).first_bytes(20)
    expect run_command("status w").stdout == """
      ana  a         waiting until {deadline}, to save 50.00 for 5.00 of storage
      ana  anvil     stuck: no service takes it
      ana  b         open to objection until {deadline}
      ana  disputed  disputed: no reason given
      ana  mystery   stuck: refused by special: failed the scan
      bo   bo2       in box 4, which its carrier hasn't confirmed
      6 parcels to ship, 1 box booked

      """
  })
}

test "status doesn't pass a missing journal off as an empty warehouse" with scenarios {
  with_warehouse(() => {
    result = run_command("status w")
    expect result.exit_code == 1 and result.stdout == ""
    expect result.stderr == "consolidate: there's no journal, so no worker has run here\n"
  })
}

test "the worker won't start beside another, or with bad terms" with scenarios {
  with_warehouse(() => {
    _ = start_worker()
    expect run_command("run w").exit_code == 1
    write_file("w/terms.json", json.encode(usual_terms()).replace("allows", "alows"))
    refused = run_command("run w")
    expect refused.exit_code == 2 and refused.stdout == "" and refused.stderr.contains("alows")
  })
}
