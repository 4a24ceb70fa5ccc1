"""Two practice storefronts on this machine, for the example in README.md.

    eval "$(python3 test/practice.py start)"    starts north and south, and sets the STORE_ settings
    python3 test/practice.py sell south mug 4   has a shopper place an order
    python3 test/practice.py stop               stops both, as they do by themselves after an hour
"""
import json
import os
import sys
import threading
import urllib.error
import urllib.request

from storefronts import Handler, Store

letters = {"north": "A", "south": "B"}
products = ["mug", "tea", "gift-set"]
stopped = threading.Event()


class PracticeHandler(Handler):
    """Adds two calls that a real storefront doesn't have."""

    def do_POST(self):
        store = self.server.store
        basket = json.loads(self.rfile.read(int(self.headers["Content-Length"])))
        if self.path == "/stop":
            self.reply(200, {})
            return stopped.set()
        with store.lock:
            is_sold = all(sku in store.listings for sku, _ in basket) and store.sell(basket)
            self.reply(200 if is_sold else 409, {})


def start():
    if os.fork() != 0:
        return

    lock = threading.Lock()
    for name, letter in letters.items():
        store = Store(name, products, lock, PracticeHandler)
        print(f"export STORE_{letter}_URL={store.url} STORE_{letter}_TOKEN={name}-token", flush=True)

    # The shell waits for the settings until their stream is closed.
    nowhere = os.open(os.devnull, os.O_RDWR)
    for stream in range(3):
        os.dup2(nowhere, stream)
    stopped.wait(3600)


def post(name, path, basket):
    url = os.environ.get(f"STORE_{letters[name]}_URL", "")
    if not url.startswith("http://127.0.0.1:"):
        sys.exit("This shell has no settings for the practice storefronts, so start them first.")

    request = urllib.request.Request(url + path, json.dumps(basket).encode())
    request.add_header("Authorization", f"Bearer {name}-token")
    try:
        urllib.request.build_opener(urllib.request.ProxyHandler({})).open(request, timeout=10)
    except urllib.error.HTTPError:
        sys.exit(f"{name} doesn't have that many on offer.")
    except urllib.error.URLError:
        sys.exit("The practice storefronts aren't running.")


arguments = sys.argv[1:]
if arguments == ["start"]:
    start()
elif arguments == ["stop"]:
    post("north", "/stop", [])
elif len(arguments) == 4 and arguments[0] == "sell" and arguments[1] in letters and arguments[3].isdigit():
    post(arguments[1], "/sell", [(arguments[2], int(arguments[3]))])
else:
    sys.exit(__doc__)
