#!/usr/bin/env python3
"""The worker starts on a full inbox that's still being written to. Each of 2,500 parcels is weighed
before it's approved, so nothing may be rejected. The argument is the number of runs."""
import sys

sys.dont_write_bytecode = True
from harness import Warehouse

CLIENTS = [f"c{number}" for number in range(50)]

for run in range(int(sys.argv[1]) if sys.argv[1:] else 2):
    with Warehouse(f"w{run}", CLIENTS) as warehouse:
        for number in range(2500):
            if number == 1000:
                warehouse.start()
            warehouse.weigh_and_approve(f"p{number}", CLIENTS[number % 50])
        warehouse.wait_for_empty_inbox()
        log = warehouse.top / "rejected.log"
        assert not log.exists(), log.read_text()
