// Saves and prints the packing list of each box that's released. A crash may print one twice.
// release.stet decides when a box is released.
import io
import ./documents
import ./folders { Folders }
import ./ledger { Ledger }

pub fn run(layout: Folders) {
  claim before documents.packing_list(listed, _, _) {
    any Ledger.next_to_print() returned next { next is some((number, _, _)) and number == listed }
  }

  while ledger.changed.wait_for_item(() => Ledger.next_to_print()) is :ok(next) {
    (number, shipment, tracking) = next
    list = documents.packing_list(number, shipment, tracking)
    io.save(layout.file(:packing_lists, "box-{number}.txt"), list)
    io.write_stdout("{list}\n")
    ledger.record_own(:printed(number))
  }
}
