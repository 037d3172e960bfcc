"""Runs the built program in a folder of its own, with the demo's terms and gateway."""
import datetime
import itertools
import json
import os
import subprocess
import sys
import threading
import time
from pathlib import Path

DEMO = Path(__file__).resolve().parent.parent / "demo"
sys.path.insert(0, str(DEMO))
from gateway import Carrier, Gateway


class Warehouse:
    def __init__(self, name, clients, carrier=Carrier):
        self.top = Path(name)
        for folder in ["inbox", "photos"]:
            os.makedirs(self.top / folder)
        (self.top / "photos/p.jpg").write_text("a photo")
        (self.top / "terms.json").write_text((DEMO / "terms.json").read_text())
        self.gateway = Gateway(carrier)
        threading.Thread(target=self.gateway.serve_until_idle, daemon=True).start()
        self.worker = None
        self.numbers = itertools.count(1)
        for client in clients:
            self.post(type="client", id=client, name="N", country="DE", address="Weg 1")

    def __enter__(self):
        return self

    def __exit__(self, *_):
        if self.worker:
            self.kill()

    def start(self):
        settings = dict(os.environ, BOOKING_URL=self.gateway.url, BOOKING_TOKEN="test")
        with open(self.top / "log", "a") as log:
            command = [os.environ["PROGRAM"], "run", self.top]
            self.worker = subprocess.Popen(command, env=settings, stdout=log, stderr=log)

    def kill(self):
        self.worker.kill()
        self.worker.wait()

    def stop(self):
        self.worker.terminate()
        assert self.worker.wait(10) == 0

    def kill_while_booking_and_restart(self):
        self.wait_until("some are booked", self.orders)
        self.kill()
        self.start()

    def status(self):
        return subprocess.check_output([os.environ["PROGRAM"], "status", self.top], text=True)

    def post(self, written=None, **message):
        """Several threads may post at once. `written` sets the file's time."""
        name = f"{next(self.numbers):06}"
        draft = self.top / f"inbox/.{name}"
        draft.write_text(json.dumps(message))
        if written is not None:
            os.utime(draft, (written, written))
        draft.rename(self.top / f"inbox/{name}")

    def weigh(self, parcel, client, grams=1000, cm=(10, 10, 10), goods=(), written=None):
        self.post(written, type="weigh", parcel=parcel, client=client, bench="1", photo="p.jpg",
                  description="toys", grams=grams, cm=cm, goods=dict(goods))

    def weigh_and_approve(self, parcel, client, **figures):
        self.weigh(parcel, client, **figures)
        self.post(type="approve", parcel=parcel)

    def stock_large_client(self, client, count):
        """Planning for this many approved parcels, and as many announced, is slow."""
        for number in range(count):
            due = datetime.date.today() + datetime.timedelta(days=1 + number % 30)
            figures = {"grams": 200 + 37 * number % 2800, "cm": (20, 20, 10)}
            self.post(type="announce", parcel=f"{client}-e{number}", client=client, due=str(due),
                      goods={}, **figures)
            self.weigh_and_approve(f"{client}-a{number}", client, **figures)

    def orders(self):
        return list(self.gateway.orders.values())

    def offered(self):
        return [item["id"] for order in self.orders() for item in order["parcels"]]

    def expect_prompt_offer(self, parcel):
        self.wait_until(f"{parcel} is offered", lambda: parcel in self.offered(), seconds=10)

    def wait_until(self, what, condition, seconds=100):
        began = time.monotonic()
        while not condition():
            assert self.worker.poll() is None, (self.top / "log").read_text()[-2000:]
            assert time.monotonic() < began + seconds, f"gave up waiting until {what}"
            time.sleep(0.05)
        print(f"{time.monotonic() - began:.1f} s until {what}")

    def wait_for_empty_inbox(self):
        self.wait_until("the inbox is empty", lambda: not os.listdir(self.top / "inbox"))
