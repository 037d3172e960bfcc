#!/usr/bin/env python3
"""Ana has 1,000 parcels approved and 1,000 announced. Bo's are offered within ten seconds, whether
they're approved before her planning or during it, and the worker still stops when it's told to."""
import sys
import time

sys.dont_write_bytecode = True
from harness import Warehouse

with Warehouse("w", ["ana", "bo"]) as warehouse:
    warehouse.stock_large_client("ana", 1000)
    warehouse.weigh_and_approve("b", "bo")
    warehouse.start()
    warehouse.wait_for_empty_inbox()
    warehouse.expect_prompt_offer("b")
    time.sleep(30)
    warehouse.weigh_and_approve("c", "bo")
    warehouse.expect_prompt_offer("c")
    warehouse.stop()
