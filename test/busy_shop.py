#!/usr/bin/env python3
# Syncs again and again while shoppers buy from both stores, with up to three lines in an order.
# One name needs escaping in a URL.
import random
import threading
import time

from storefronts import Shop

tea = "thé vert 50g/?#%"
shop = Shop({"items": ["mug", tea], "bundles": {"gift-set": {"mug": 1, tea: 2}}, "ignored": ["card"]})
shelf = {"mug": 3000, tea: 4000}
oversold = []


def check_raise(sku):
    offered = shop.on_offer()
    oversold.extend(item for item in shop.parts[sku] if offered[item] > shelf[item])


def go_shopping():
    choices = random.Random(1)
    for _ in range(1500):
        store = choices.choice(shop.stores)
        basket = [(sku, 1) for sku in choices.choices(list(shop.parts), k=choices.randint(1, 3))]
        with shop.lock:
            if store.sell(basket):
                shop.take_from(shelf, basket)
        time.sleep(0.002)


for store in shop.stores:
    store.on_raise = check_raise
    store.set("card", 5000)
shop.run("init")
for item, count in shelf.items():
    shop.run("receive", item, str(count))
shop.run("sync")

shoppers = threading.Thread(target=go_shopping, daemon=True)
shoppers.start()
while shoppers.is_alive():
    shop.run("sync", exit_codes=(0, 1))  # It exits with 1 if sales beat it in every round.

shop.run("sync")
assert not oversold, oversold
assert shelf["mug"] < 3000
assert shop.counts() == shop.on_offer() == shelf, (shop.counts(), shop.on_offer(), shelf)
