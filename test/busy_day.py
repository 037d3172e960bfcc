#!/usr/bin/env python3
"""Four benches take in 2,000 parcels at once, half of them one client's. The worker is killed
while it books them, and then every booking is checked against the tables, worked out afresh."""
import datetime
import json
import math
import random
import sys
from concurrent.futures import ThreadPoolExecutor
from fractions import Fraction

sys.dont_write_bytecode = True
from harness import DEMO, Warehouse

TERMS = json.loads((DEMO / "terms.json").read_text())
SERVICES = {service["id"]: service for service in TERMS["services"]}
CLIENTS = [f"c{number}" for number in range(40)]

# The senders' clocks are decades slow, which mustn't count as storage.
LONG_AGO = 0

rng = random.Random(1)


def scale_grams(service, contents):
    return sum(parcel["grams"] for parcel in contents) + service["carton_grams"]


def charged_grams(service, contents):
    grams = scale_grams(service, contents)
    if "cubic_cm_per_kg" in service:
        bulk = sum(math.prod(parcel["cm"]) for parcel in contents)
        padded = bulk * (1 + Fraction(service["padding_percent"], 100))
        grams = max(grams, padded / service["cubic_cm_per_kg"] * 1000)
    return math.ceil(Fraction(grams, service["step_grams"])) * service["step_grams"]


def quote(service, contents):
    batteries = sum(parcel["goods"].get("battery", 0) for parcel in contents)
    if batteries > service.get("allows", {}).get("battery", 0):
        return math.inf
    if scale_grams(service, contents) > service["max_grams"]:
        return math.inf
    grams = charged_grams(service, contents)
    for band in service["bands"]:
        if grams <= band["up_to_grams"]:
            return band["base"] + Fraction(band["per_kg"] * grams, 1000)
    return math.inf


def addressee(client):
    return {"id": client, "name": f"Firma {client}", "country": "DE", "address": f"Weg {client}"}


def new_parcel(number):
    return {
        "parcel": f"p{number}",
        "client": rng.choice(CLIENTS) if number % 2 else CLIENTS[0],
        "grams": rng.randint(20, 3000),
        "cm": [rng.randint(3, 35) for _ in range(3)],
        "goods": {"battery": 1} if rng.random() < 0.1 else {},
    }


def packing_list(order):
    return warehouse.top / f"packing-lists/box-{order['box']}.txt"


parcels = {f"p{number}": new_parcel(number) for number in range(2000)}
approved = set(rng.sample(sorted(parcels), 1900))

with Warehouse("w", clients=[]) as warehouse:
    for client in CLIENTS:
        warehouse.post(written=LONG_AGO, type="client", **addressee(client))

    # These are too far off to be worth a wait, but the planner has to weigh each day's.
    for number in range(2000, 2200):
        due = datetime.date.today() + datetime.timedelta(days=rng.randint(1000, 1014))
        warehouse.post(type="announce", due=str(due), **new_parcel(number))

    warehouse.start()
    with ThreadPoolExecutor(4) as benches:
        list(benches.map(lambda one: warehouse.weigh(written=LONG_AGO, **one), parcels.values()))
    warehouse.wait_for_empty_inbox()
    for name in parcels:
        warehouse.post(type="approve" if name in approved else "object", parcel=name)
    warehouse.kill_while_booking_and_restart()
    warehouse.wait_until("all are booked", lambda: len(warehouse.offered()) >= len(approved))
    warehouse.wait_until(
        "all are printed", lambda: all(packing_list(order).exists() for order in warehouse.orders())
    )
    warehouse.stop()

assert sorted(warehouse.offered()) == sorted(approved)
for order in warehouse.orders():
    contents = [parcels[item["id"]] for item in order["parcels"]]
    apart = sum(min(quote(service, [one]) for service in SERVICES.values()) for one in contents)
    assert {parcel["client"] for parcel in contents} == {order["client"]["id"]}, order
    assert order["client"] == addressee(contents[0]["client"]), order
    service = SERVICES[order["service"]]
    assert order["grams"] == scale_grams(service, contents), order
    assert order["charged_grams"] == charged_grams(service, contents), order
    assert order["freight"] == quote(service, contents) <= apart, order
    for item, parcel in zip(order["parcels"], contents):
        assert all(item[field] == parcel[field] for field in ["grams", "cm", "goods"]), order
    assert "Storage:  CNY 0.00" in packing_list(order).read_text(), order
