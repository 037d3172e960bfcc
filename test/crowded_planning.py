#!/usr/bin/env python3
"""More large clients are being planned than the worker has cores. Whatever frees another client's
parcel, and wherever that client comes among them, it's offered within ten seconds."""
import os
import random
import sys
import time

sys.dont_write_bytecode = True
from harness import Warehouse

LARGE = ["large0", "large1", "large2"]
SMALL = ["approve", "settle", "hold", "ship_by", "remove", "client"]  # named for what frees them
rng = random.Random(1)


def keep_back(client):
    if client == "approve":
        return lambda: warehouse.weigh_and_approve(client, client)
    if client in ["hold", "ship_by"]:
        warehouse.post(type="hold", client=client, until="3000-01-01")
    if client == "client":
        warehouse.post(type="client", id=client, name="N", country="FR", address="Rue 1")
    if client == "remove":
        warehouse.weigh("other", client)
    warehouse.weigh_and_approve(client, client)
    if client == "settle":
        warehouse.post(type="object", parcel=client)
        warehouse.post(type="approve", parcel=client)
    fields = {
        "settle": {"parcel": client},
        "hold": {"client": client, "until": None},
        "ship_by": {"parcels": [client], "date": "2000-01-01"},
        "remove": {"parcel": "other"},
        "client": {"id": client, "name": "N", "country": "DE", "address": "Weg 1"},
    }
    return lambda: warehouse.post(type=client, **fields[client])


with Warehouse("w", rng.sample(LARGE + SMALL, len(LARGE + SMALL))) as warehouse:
    for client in LARGE:
        warehouse.stock_large_client(client, 800)
    ways_to_free = {client: keep_back(client) for client in rng.sample(SMALL, len(SMALL))}
    if hasattr(os, "sched_setaffinity"):
        os.sched_setaffinity(0, {max(os.sched_getaffinity(0))})
    warehouse.start()
    warehouse.wait_for_empty_inbox()
    for client, free in ways_to_free.items():
        time.sleep(rng.random())
        assert client not in warehouse.offered()
        free()
        warehouse.expect_prompt_offer(client)

    # So the large clients were being planned all along.
    assert warehouse.offered() == list(ways_to_free)
