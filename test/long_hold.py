#!/usr/bin/env python3
"""One client holds 2,000 parcels, and dates half of them in one message. Those go, and the rest
stay through a kill, until the hold is cleared."""
import sys

sys.dont_write_bytecode = True
from harness import Warehouse


def count_on_hold():
    return warehouse.status().count("on hold until 2999-12-31 16:00 UTC")


names = [f"p{number:04}" for number in range(2000)]

with Warehouse("w", ["ana"]) as warehouse:
    warehouse.post(type="hold", client="ana", until="3000-01-01")
    for number, name in enumerate(names):
        warehouse.weigh_and_approve(name, "ana", grams=20 + number)
    warehouse.start()
    warehouse.wait_for_empty_inbox()
    assert count_on_hold() == 2000
    warehouse.post(type="ship_by", parcels=names[::2], date="2999-12-31")
    warehouse.kill_while_booking_and_restart()
    warehouse.wait_until("the dated ones are booked", lambda: len(warehouse.offered()) >= 1000)
    assert sorted(warehouse.offered()) == names[::2] and count_on_hold() == 1000
    warehouse.post(type="hold", client="ana", until=None)
    warehouse.wait_until("all are booked", lambda: len(warehouse.offered()) >= 2000)
    assert sorted(warehouse.offered()) == names
