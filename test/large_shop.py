#!/usr/bin/env python3
# Syncs 2,000 items and 500 bundles after 100,000 orders of up to three lines, with one item at the
# largest count.
import json
import random
import time

from storefronts import Shop

choices = random.Random(1)
items = [f"item-{n}" for n in range(2000)]
bundles = {
    f"bundle-{n}": {item: choices.randint(1, 4) for item in choices.sample(items, 4)} for n in range(500)
}
shop = Shop({"items": items, "bundles": bundles})
shelf = {item: choices.randint(200, 100_000) for item in items} | {"item-0": 1_000_000_000}


def sync():
    start = time.monotonic()
    shop.run("sync")
    print(f"sync took {time.monotonic() - start:.1f} s")
    assert shop.counts() == shop.on_offer() == shelf


# This stands in for a `receive` of each item.
shop.run("init")
with open("shop/ledger.json") as file:
    ledger = json.load(file)
ledger["stock"]["counts"] = shelf
with open("shop/ledger.json", "w") as file:
    json.dump(ledger, file)
sync()

skus = list(shop.parts)
for _ in range(100_000):
    basket = [(sku, choices.randint(1, 3)) for sku in choices.choices(skus, k=choices.randint(1, 3))]
    if choices.choice(shop.stores).sell(basket):
        shop.take_from(shelf, basket)
sync()
sync()
