#!/usr/bin/env python3
# Syncs 2,000 items and 500 bundles after 100,000 orders of up to three lines, with one item at the
# largest count. Then a third of the stock is lost, while south refuses every write. Then more
# arrives while south is down. Last, every item has some kept back, and every listing gets limits of
# its own.
import json
import random
import time

from storefronts import Shop

choices = random.Random(1)
items = [f"item-{n}" for n in range(2000)]
bundles = {
    f"bundle-{n}": {item: choices.randint(1, 4) for item in choices.sample(items, 4)} for n in range(500)
}
shop = Shop({"items": items, "bundles": bundles})
shelf = {item: choices.randint(200, 100_000) for item in items} | {"item-0": 1_000_000_000}


def sync(exit_code=0, offers_all=True):
    start = time.monotonic()
    shop.run("sync", exit_codes=(exit_code,))
    print(f"sync took {time.monotonic() - start:.1f} s")
    assert shop.counts() == shelf
    if exit_code == 0 and offers_all:
        assert shop.on_offer() == shelf


def enter_counts():
    """This stands in for a `receive` or a `write-off` of each item."""
    with open("shop/ledger.json") as file:
        ledger = json.load(file)
    ledger["stock"]["counts"] = shelf
    with open("shop/ledger.json", "w") as file:
        json.dump(ledger, file)


shop.run("init")
enter_counts()
sync()

skus = list(shop.parts)
for _ in range(100_000):
    basket = [(sku, choices.randint(1, 3)) for sku in choices.choices(skus, k=choices.randint(1, 3))]
    if choices.choice(shop.stores).sell(basket):
        shop.take_from(shelf, basket)
sync()
sync()

north, south = shop.stores
south.refuses_writes = True
shelf = {item: count * 2 // 3 for item, count in shelf.items()}
enter_counts()
sync(exit_code=1)
oversold = {item for item, count in shop.on_offer().items() if count > shelf[item]}
assert not any(north.quantity(sku) and oversold & parts.keys() for sku, parts in shop.parts.items())

settled = json.dumps(north.listings)
sync(exit_code=1)
assert json.dumps(north.listings) == settled

south.refuses_writes = False
sync()

south.is_down = True
last_seen = json.dumps(south.listings)
shelf = {item: count + 1000 for item, count in shelf.items()}
enter_counts()
sync(exit_code=1)
assert shop.on_offer() == shelf and json.dumps(south.listings) == last_seen

south.is_down = False
sync()

kept = {item: max(count, 0) // 10 for item, count in shelf.items()}
bounds = {}
for store in shop.stores:
    for sku, parts in shop.parts.items():
        most = max(min(shelf[item] // count for item, count in parts.items()), 0)
        bounds[store, sku] = sorted(choices.randint(0, most) for _ in range(2))
limits = [
    {"product": sku, "store": store.name, "min": low, "max": high} for (store, sku), (low, high) in bounds.items()
]
with open("shop/catalog.json", "w") as file:
    json.dump({"items": items, "bundles": bundles, "keep_back": kept, "limits": limits}, file)
sync(offers_all=False)

spare = {item: max(shelf[item] - kept[item], 0) - count for item, count in shop.on_offer().items()}
assert min(spare.values()) >= 0
for (store, sku), (low, _) in bounds.items():
    for item, count in shop.parts[sku].items():
        spare[item] += count * max(store.quantity(sku) - low, 0)
for (store, sku), (low, high) in bounds.items():
    assert store.quantity(sku) <= high
    assert store.quantity(sku) >= low or any(spare[item] < count for item, count in shop.parts[sku].items())
