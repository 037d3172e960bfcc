#!/usr/bin/env python3
"""Four benches take in 2,000 parcels at once, half of them one client's. The worker is killed
while it books them, and then every booking is checked against the tables, worked out afresh."""
import datetime
import json
import math
import os
import random
import subprocess
import sys
import threading
import time
from concurrent.futures import ThreadPoolExecutor
from fractions import Fraction
from pathlib import Path

DEMO = Path(__file__).resolve().parent.parent / "demo"
sys.dont_write_bytecode = True
sys.path.insert(0, str(DEMO))
from gateway import Gateway

TERMS = json.loads((DEMO / "terms.json").read_text())
SERVICES = {service["id"]: service for service in TERMS["services"]}
CLIENTS = [f"c{number}" for number in range(40)]
rng = random.Random(1)


def scale_grams(service, contents):
    return sum(parcel["grams"] for parcel in contents) + service["carton_grams"]


def charged_grams(service, contents):
    grams = scale_grams(service, contents)
    if "cubic_cm_per_kg" in service:
        bulk = sum(math.prod(parcel["cm"]) for parcel in contents)
        padded = bulk * (1 + Fraction(service["padding_percent"], 100))
        grams = max(grams, padded / service["cubic_cm_per_kg"] * 1000)
    return math.ceil(Fraction(grams, service["step_grams"])) * service["step_grams"]


def quote(service, contents):
    batteries = sum(parcel["goods"].get("battery", 0) for parcel in contents)
    if batteries > service.get("allows", {}).get("battery", 0):
        return math.inf
    if scale_grams(service, contents) > service["max_grams"]:
        return math.inf
    grams = charged_grams(service, contents)
    for band in service["bands"]:
        if grams <= band["up_to_grams"]:
            return band["base"] + Fraction(band["per_kg"] * grams, 1000)
    return math.inf


def addressee(client):
    return {"id": client, "name": f"Firma {client}", "country": "DE", "address": f"Weg {client}"}


def new_parcel(number):
    return {
        "parcel": f"p{number}",
        "client": rng.choice(CLIENTS) if number % 2 else CLIENTS[0],
        "grams": rng.randint(20, 3000),
        "cm": [rng.randint(3, 35) for _ in range(3)],
        "goods": {"battery": 1} if rng.random() < 0.1 else {},
    }


def post(name, /, written=None, **message):
    draft = Path(f"w/inbox/.{name}")
    draft.write_text(json.dumps(message))
    if written is not None:
        os.utime(draft, (written, written))
    draft.rename(f"w/inbox/{name}")


def weigh(parcel):
    name = f"2-{parcel['parcel']}"
    # The benches' clocks are decades slow, which mustn't count as storage.
    post(name, 0, type="weigh", bench="1", photo="p.jpg", description="toys", **parcel)


def wait_until(what, condition):
    began = time.monotonic()
    while not condition():
        assert worker.poll() is None, Path("log").read_text()[-2000:]
        assert time.monotonic() < began + 100, f"gave up waiting until {what}"
        time.sleep(0.05)
    print(f"{time.monotonic() - began:.1f} s until {what}")


def start_worker():
    settings = dict(os.environ, BOOKING_URL=gateway.url, BOOKING_TOKEN="test")
    with open("log", "a") as log:
        command = [os.environ["PROGRAM"], "run", "w"]
        return subprocess.Popen(command, env=settings, stdout=log, stderr=log)


def shipped():
    return [item["id"] for order in list(gateway.orders.values()) for item in order["parcels"]]


def packing_list(order):
    return Path(f"w/packing-lists/box-{order['box']}.txt")


parcels = {f"p{number}": new_parcel(number) for number in range(2000)}
approved = set(rng.sample(sorted(parcels), 1900))
for folder in ["w/inbox", "w/photos"]:
    os.makedirs(folder)
Path("w/photos/p.jpg").write_text("a photo")
Path("w/terms.json").write_text(json.dumps(TERMS))
for client in CLIENTS:
    post(f"0-{client}", 0, type="client", **addressee(client))

# These are too far off to be worth a wait, but the planner has to weigh each day's.
for number in range(2000, 2200):
    due = datetime.date.today() + datetime.timedelta(days=rng.randint(1000, 1014))
    post(f"1-{number}", type="announce", due=str(due), **new_parcel(number))

gateway = Gateway()
threading.Thread(target=gateway.serve_until_idle, daemon=True).start()
worker = start_worker()
try:
    with ThreadPoolExecutor(4) as benches:
        list(benches.map(weigh, parcels.values()))
    wait_until("all are weighed", lambda: not os.listdir("w/inbox"))
    for name in parcels:
        post(f"3-{name}", type="approve" if name in approved else "object", parcel=name)
    wait_until("some are booked", lambda: gateway.orders)
    worker.kill()
    worker.wait()
    worker = start_worker()
    wait_until("all are booked", lambda: len(shipped()) >= len(approved))
    wait_until("all are printed", lambda: all(packing_list(o).exists() for o in gateway.orders.values()))
    worker.terminate()
    assert worker.wait(10) == 0
finally:
    worker.kill()

assert sorted(shipped()) == sorted(approved)
for order in gateway.orders.values():
    contents = [parcels[item["id"]] for item in order["parcels"]]
    apart = sum(min(quote(service, [one]) for service in SERVICES.values()) for one in contents)
    assert {parcel["client"] for parcel in contents} == {order["client"]["id"]}, order
    assert order["client"] == addressee(contents[0]["client"]), order
    service = SERVICES[order["service"]]
    assert order["grams"] == scale_grams(service, contents), order
    assert order["charged_grams"] == charged_grams(service, contents), order
    assert order["freight"] == quote(service, contents) <= apart, order
    for item, parcel in zip(order["parcels"], contents):
        assert all(item[field] == parcel[field] for field in ["grams", "cm", "goods"]), order
    assert "Storage:  CNY 0.00" in packing_list(order).read_text(), order
