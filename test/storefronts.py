# A storefront on a real socket, for the scripts in this folder.
import collections
import datetime
import http.server
import json
import os
import subprocess
import threading
import urllib.parse


class Store:
    def __init__(self, name, skus, lock, handler=None):
        self.name, self.lock, self.events = name, lock, []
        self.listings = {sku: {"sku": sku, "quantity": 0, "version": 1} for sku in skus}
        self.on_raise = lambda sku: None
        self.refuses_writes = False
        self.is_down = False
        server = http.server.ThreadingHTTPServer(("127.0.0.1", 0), handler or Handler)
        server.store = self
        self.url = f"http://127.0.0.1:{server.server_port}"
        threading.Thread(target=server.serve_forever, daemon=True).start()

    def quantity(self, sku):
        return self.listings[sku]["quantity"]

    def set(self, sku, quantity):
        self.listings[sku].update(quantity=quantity, version=self.listings[sku]["version"] + 1)

    def sell(self, basket):
        """Takes an order whose lines are pairs of a product and a quantity, if all of it is on offer."""
        wanted = collections.Counter()
        for sku, quantity in basket:
            wanted[sku] += quantity
        if any(self.quantity(sku) < quantity for sku, quantity in wanted.items()):
            return False
        for sku, quantity in wanted.items():
            self.set(sku, self.quantity(sku) - quantity)
        number = len(self.events) + 1
        self.events.append({
            "number": number,
            "type": "order",
            "order": f"order-{number}",
            "placed_at": datetime.datetime.now(datetime.timezone.utc).isoformat(),
            "lines": [{"sku": sku, "quantity": quantity} for sku, quantity in basket],
        })
        return True


class Handler(http.server.BaseHTTPRequestHandler):
    protocol_version = "HTTP/1.1"
    disable_nagle_algorithm = True

    def do_GET(self):
        store = self.server.store
        with store.lock:
            if store.is_down:
                self.reply(503, {})
            elif self.path == "/listings":
                listings = list(store.listings.values())
                self.reply(200, {"store": store.name, "last_event": len(store.events), "listings": listings})
            else:
                after = int(self.path.removeprefix("/events?after="))
                self.reply(200, {"events": store.events[after:after + 1000]})

    def do_PUT(self):
        store = self.server.store
        sku = urllib.parse.unquote(self.path.removeprefix("/listings/"))
        quantity = json.loads(self.rfile.read(int(self.headers["Content-Length"])))["quantity"]
        with store.lock:
            if store.refuses_writes:
                return self.reply(403, {})
            if self.headers["If-Match"] != f'"{store.listings[sku]["version"]}"':
                return self.reply(412, {})
            was = store.quantity(sku)
            store.set(sku, quantity)
            if quantity > was:
                store.on_raise(sku)
            self.reply(200, store.listings[sku])

    def reply(self, status, value):
        if self.headers["Authorization"] != f"Bearer {self.server.store.name}-token":
            status, value = 401, {}
        body = json.dumps(value).encode()
        self.send_response(status)
        self.send_header("Content-Length", str(len(body)))
        self.end_headers()
        self.wfile.write(body)

    def log_message(self, *_):
        pass


class Shop:
    """Two stores that list all of a catalog, and a stockroom in the folder `shop`."""

    def __init__(self, catalog):
        os.mkdir("shop")
        with open("shop/catalog.json", "w") as file:
            json.dump(catalog, file)
        self.parts = {item: {item: 1} for item in catalog["items"]} | catalog["bundles"]
        self.parts |= {sku: {} for sku in catalog.get("ignored", [])}
        self.lock = threading.Lock()
        self.stores = [Store(name, self.parts, self.lock) for name in ["north", "south"]]

    def run(self, *arguments, exit_codes=(0,)):
        settings = dict(os.environ)
        for letter, store in zip("AB", self.stores):
            settings[f"STORE_{letter}_URL"] = store.url
            settings[f"STORE_{letter}_TOKEN"] = f"{store.name}-token"
        command = [os.environ["PROGRAM"], "--dir", "shop", *arguments]
        done = subprocess.run(command, env=settings, capture_output=True, text=True, timeout=300)
        assert done.returncode in exit_codes, (arguments, done.returncode, done.stderr)
        return done.stdout

    def take_from(self, shelf, basket):
        for sku, quantity in basket:
            for item, count in self.parts[sku].items():
                shelf[item] -= count * quantity

    def on_offer(self):
        units = {}
        for store in self.stores:
            for sku, parts in self.parts.items():
                for item, count in parts.items():
                    units[item] = units.get(item, 0) + count * store.quantity(sku)
        return units

    def counts(self):
        rows = [line.rsplit(None, 1) for line in self.run("counts").splitlines()[1:]]
        return {item: int(count) for item, count in rows}
