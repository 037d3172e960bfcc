#!/usr/bin/env python3
"""Two clients' 2,000 parcels are refused for their addresses. One client corrects theirs, and the
worker is killed while it books. Each of their parcels goes once, and the other client's stay."""
import json
import os
import subprocess
import sys
import threading
import time
from pathlib import Path

DEMO = Path(__file__).resolve().parent.parent / "demo"
sys.dont_write_bytecode = True
sys.path.insert(0, str(DEMO))
from gateway import Carrier, Gateway


class StrictCarrier(Carrier):
    def do_POST(self):
        order = json.loads(self.rfile.read(int(self.headers["content-length"])))
        if order["client"]["address"] == "Weg 1":
            blamed = [item["id"] for item in order["parcels"]]
            status, answer = 422, {"reason": "bad postcode", "parcels": blamed}
        else:
            self.server.orders.setdefault(self.headers["idempotency-key"], order)
            status, answer = 201, {"tracking": f"T{order['box']}"}
        body = json.dumps(answer).encode()
        self.send_response(status)
        self.send_header("content-length", str(len(body)))
        self.end_headers()
        self.wfile.write(body)


def post(name, /, **message):
    draft = Path(f"w/inbox/.{name}")
    draft.write_text(json.dumps(message))
    draft.rename(f"w/inbox/{name}")


def wait_until(what, condition):
    began = time.monotonic()
    while not condition():
        assert worker.poll() is None, Path("log").read_text()[-2000:]
        assert time.monotonic() < began + 100, f"gave up waiting until {what}"
        time.sleep(0.05)
    print(f"{time.monotonic() - began:.1f} s until {what}")


def start_worker():
    settings = dict(os.environ, BOOKING_URL=gateway.url, BOOKING_TOKEN="test")
    with open("log", "a") as log:
        command = [os.environ["PROGRAM"], "run", "w"]
        return subprocess.Popen(command, env=settings, stdout=log, stderr=log)


def status():
    return subprocess.check_output([os.environ["PROGRAM"], "status", "w"], text=True)


owners = {f"p{number:04}": "ana" if number % 20 else "bo" for number in range(2000)}
for folder in ["w/inbox", "w/photos"]:
    os.makedirs(folder)
Path("w/photos/p.jpg").write_text("a photo")
Path("w/terms.json").write_text((DEMO / "terms.json").read_text())
for client in ["ana", "bo"]:
    post(f"0-{client}", type="client", id=client, name="N", country="DE", address="Weg 1")
for name, client in owners.items():
    post(f"1-{name}", type="weigh", parcel=name, client=client, bench="1", photo="p.jpg",
         description="toys", grams=500, cm=[10, 10, 10], goods={})
for name in owners:
    post(f"2-{name}", type="approve", parcel=name)

gateway = Gateway()
gateway.RequestHandlerClass = StrictCarrier
threading.Thread(target=gateway.serve_until_idle, daemon=True).start()
worker = start_worker()
try:
    wait_until("all are approved", lambda: not os.listdir("w/inbox"))
    wait_until("all are stuck", lambda: status().count("stuck: refused") == 2000)
    post("3-ana", type="client", id="ana", name="N", country="DE", address="Weg 2")
    wait_until("some are booked", lambda: gateway.orders)
    worker.kill()
    worker.wait()
    worker = start_worker()
    wait_until("Ana's are booked", lambda: "\n100 parcels to ship" in status())
finally:
    worker.kill()

orders = list(gateway.orders.values())
shipped = sorted(item["id"] for order in orders for item in order["parcels"])
assert shipped == [name for name, client in owners.items() if client == "ana"]
assert all(order["service"] == "air" for order in orders)
assert status().count("stuck: refused") == 100
