"""A stand-in for the carriers, which books every box. It prints its URL, and ends when idle."""
import http.server
import json


class Carrier(http.server.BaseHTTPRequestHandler):
    def do_POST(self):
        order = json.loads(self.rfile.read(int(self.headers["content-length"])))
        status, answer = self.decide(order)
        body = json.dumps(answer).encode()
        self.send_response(status)
        self.send_header("content-length", str(len(body)))
        self.end_headers()
        self.wfile.write(body)

    def decide(self, order):
        order = self.server.orders.setdefault(self.headers["idempotency-key"], order)
        return 201, {"tracking": f"DEMO{order['box']:06}"}

    def log_message(self, *_):
        pass


class Gateway(http.server.HTTPServer):
    request_queue_size = 64
    timeout = 120

    def __init__(self, carrier=Carrier):
        super().__init__(("127.0.0.1", 0), carrier)
        self.url = f"http://127.0.0.1:{self.server_port}"
        self.orders = {}
        self.is_idle = False

    def handle_timeout(self):
        self.is_idle = True

    def serve_until_idle(self):
        while not self.is_idle:
            self.handle_request()


if __name__ == "__main__":
    gateway = Gateway()
    gateway.timeout = 3600  # Someone who follows README.md may stop to read.
    print(gateway.url, flush=True)
    gateway.serve_until_idle()
