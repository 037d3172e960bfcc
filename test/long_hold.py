#!/usr/bin/env python3
"""One client holds 2,000 parcels, and dates half of them in one message. Those go, and the rest
stay through a kill, until the hold is cleared."""
import json
import os
import subprocess
import sys
import threading
import time
from pathlib import Path

DEMO = Path(__file__).resolve().parent.parent / "demo"
sys.dont_write_bytecode = True
sys.path.insert(0, str(DEMO))
from gateway import Gateway


def post(name, /, **message):
    draft = Path(f"w/inbox/.{name}")
    draft.write_text(json.dumps(message))
    draft.rename(f"w/inbox/{name}")


def wait_until(what, condition):
    began = time.monotonic()
    while not condition():
        assert worker.poll() is None, Path("log").read_text()[-2000:]
        assert time.monotonic() < began + 100, f"gave up waiting until {what}"
        time.sleep(0.05)
    print(f"{time.monotonic() - began:.1f} s until {what}")


def start_worker():
    settings = dict(os.environ, BOOKING_URL=gateway.url, BOOKING_TOKEN="test")
    with open("log", "a") as log:
        command = [os.environ["PROGRAM"], "run", "w"]
        return subprocess.Popen(command, env=settings, stdout=log, stderr=log)


def shipped():
    return sorted(item["id"] for order in list(gateway.orders.values()) for item in order["parcels"])


def count_on_hold():
    status = subprocess.check_output([os.environ["PROGRAM"], "status", "w"], text=True)
    return status.count("on hold until 2999-12-31 16:00 UTC")


names = [f"p{number:04}" for number in range(2000)]
for folder in ["w/inbox", "w/photos"]:
    os.makedirs(folder)
Path("w/photos/p.jpg").write_text("a photo")
Path("w/terms.json").write_text((DEMO / "terms.json").read_text())
post("0-client", type="client", id="ana", name="Ana", country="DE", address="Weg 1")
post("0-hold", type="hold", client="ana", until="3000-01-01")
for number, name in enumerate(names):
    figures = {"grams": 20 + number, "cm": [10, 10, 10], "goods": {}}
    post(f"1-{name}", type="weigh", parcel=name, client="ana", bench="1", photo="p.jpg",
         description="toys", **figures)
for name in names:
    post(f"2-{name}", type="approve", parcel=name)

gateway = Gateway()
threading.Thread(target=gateway.serve_until_idle, daemon=True).start()
worker = start_worker()
try:
    wait_until("all are approved", lambda: not os.listdir("w/inbox"))
    assert count_on_hold() == 2000
    post("3-date", type="ship_by", parcels=names[::2], date="2999-12-31")
    wait_until("some are booked", lambda: gateway.orders)
    worker.kill()
    worker.wait()
    worker = start_worker()
    wait_until("the dated ones are booked", lambda: len(shipped()) >= 1000)
    assert shipped() == names[::2] and count_on_hold() == 1000
    post("4-clear", type="hold", client="ana", until=None)
    wait_until("all are booked", lambda: len(shipped()) >= 2000)
    assert shipped() == names
finally:
    worker.kill()
