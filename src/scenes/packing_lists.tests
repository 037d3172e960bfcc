// What a packing list says, and where it goes.
import server/scenarios { Peers, wait }
import ../carriers { Carriers }
import ../main { file_has, set_terms, start_worker, stop, with_warehouse }
import ../samples { bulk_terms }
import ../senders { Counter, Names, about, pillow_weighing, post, weighing }
import ../tariffs { Service }
import ../terms { Terms }

with Peers = Carriers {}
with Names = Counter {}

fn without_packing_time(list: Str) -> Text {
  list.lines().filter(line => not line.starts_with("Packed:")).join("\n")
}

test "a booked box's packing list is printed once and saved, with its costs" with scenarios {
  with_warehouse(() => {
    post(weighing("a", 500))
    post(weighing("b", 250, batteries: 1))
    stop(start_worker())
    wait(72h)
    worker = start_worker()
    stop(worker)
    expect without_packing_time(worker.stdout()) == """
      PACKING LIST, box 1
      To:       N (ana), Rua 1, BR
      Service:  special, tracking T1
      Weight:   0.750 kg, charged as 0.750 kg

      Parcel  Contents  Restricted  cm          kg  Alone  Freight  Storage
      a       toys      none        20x10x5  0.500  80.00    70.00    15.00
      b       toys      1 battery   20x10x5  0.250  80.00    70.00    15.00

      Freight:  CNY 140.00 (160.00 if sent separately)
      Storage:  CNY 30.00
      Total:    CNY 170.00

      """
    expect file_has("packing-lists/box-1.txt", worker.stdout().trim())
    expect start_worker().stdout() == ""
  })
}

test "each row of a packing list has its own parcel's share and storage" with scenarios {
  with_warehouse(() => {
    set_terms(Terms { ..bulk_terms(), objection_hours: 240 })
    post(weighing("z", 500))
    stop(start_worker())
    wait(24h)
    post(pillow_weighing())
    stop(start_worker())
    wait(48h)
    post(weighing("a", 2000))
    stop(start_worker())
    wait(24h)
    for id in ["a", "pillow", "z"] { post(about("approve", id)) }
    expect without_packing_time(start_worker().stdout()) == """
      PACKING LIST, box 1
      To:       N (ana), Rua 1, BR
      Service:  air, tracking T1
      Weight:   3.100 kg, charged as 7.100 kg

      Parcel  Contents  Restricted  cm           kg   Alone  Freight  Storage
      z       toys      none        20x10x5   0.500   98.00    63.73    20.00
      pillow  foam      none        50x30x20  0.300  446.00   290.02    15.00
      a       toys      none        20x10x5   2.000  188.00   122.25     5.00

      Freight:  CNY 476.00 (732.00 if sent separately)
      Storage:  CNY 40.00
      Total:    CNY 516.00

      """
  })
}
