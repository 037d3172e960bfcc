#!/usr/bin/env python3
"""Two clients' 2,000 parcels are refused for their addresses. One client corrects theirs, and the
worker is killed while it books. Each of their parcels goes once, and the other client's stay."""
import sys

sys.dont_write_bytecode = True
from harness import Carrier, Warehouse


class StrictCarrier(Carrier):
    def decide(self, order):
        if order["client"]["address"] != "Weg 1":
            return super().decide(order)
        return 422, {"reason": "bad postcode", "parcels": [item["id"] for item in order["parcels"]]}


owners = {f"p{number:04}": "ana" if number % 20 else "bo" for number in range(2000)}

with Warehouse("w", ["ana", "bo"], StrictCarrier) as warehouse:
    for name, client in owners.items():
        warehouse.weigh_and_approve(name, client, grams=500)
    warehouse.start()
    warehouse.wait_for_empty_inbox()
    warehouse.wait_until("all are stuck", lambda: warehouse.status().count("stuck: refused") == 2000)
    warehouse.post(type="client", id="ana", name="N", country="DE", address="Weg 2")
    warehouse.kill_while_booking_and_restart()
    warehouse.wait_until("Ana's are booked", lambda: "\n100 parcels to ship" in warehouse.status())

assert sorted(warehouse.offered()) == [name for name, client in owners.items() if client == "ana"]
assert all(order["service"] == "air" for order in warehouse.orders())
assert warehouse.status().count("stuck: refused") == 100
