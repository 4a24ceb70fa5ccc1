# Two Storefront Stock
A command that shares one stockroom between two online storefronts. It reads each site's new orders
and cancellations, updates the stock count, and divides what's left among single items and bundles
according to recent sales. It lowers quantities before it raises any, by conditional writes that
fail if a sale slipped in.

## Running it
Build it with `stet build`, which writes tmp/main, or with `stet release` to ship it. Put a
catalog.json in the current folder, or in the one that `--dir` names:

```json
{
  "items": ["mug", "tea"],
  "bundles": {"gift-set": {"mug": 1, "tea": 2}},
  "ignored": ["gift-card"],
  "recent_days": 14
}
```

Only `items` is required. `ignored` lists products that use no stock. Set STORE_A_URL,
STORE_A_TOKEN, STORE_B_URL and STORE_B_TOKEN, and then:

    tmp/main init              # once: starts ledger.json, which counts orders from now on
    tmp/main receive mug 30    # leave out units that are owed to orders from before init
    tmp/main receive tea 13
    tmp/main write-off tea 1   # lost or damaged
    tmp/main counts            # the stock count, without calling the sites
    tmp/main sync              # run this every few minutes
    tmp/main forget south mug  # after sync has reported a listing that you deleted for good

`sync` prints:

    Product   north  south  Limited by
    mug          13     13
    tea           2      2
    gift-set      2      2  tea

    Item  In stock  On offer
    mug         30        30
    tea         12        12

A `?` marks a quantity whose last write wasn't confirmed, or whose listing has gone missing, and `-` a
product that a site doesn't list. "On offer" includes the units inside bundles, those of unconfirmed
raises, and those that missing listings hold in case they come back.

| Exit code | Meaning |
|-|-|
| 0 | Done |
| 1 | Some listings aren't at their share yet. Standard error says why, and the next sync tries again |
| 2 | A problem with the command line, a setting or a file, or another run kept the folder for a minute |
| 3 | A site couldn't be read, or has a product that the catalog lacks. Nothing was changed |

It's safe to interrupt `sync` and run it again. If `receive` or `write-off` fails, look at `counts`
before you repeat it.

## What a storefront has to provide
Every call has a bearer token.

- `GET /listings` gives all of the listings as they stood when `last_event` was the latest event:
  `{"store": "north", "last_event": 2, "listings": [{"sku": "mug", "quantity": 5, "version": 7}]}`.
  A listing's version rises with every sale and every write, even one of the same quantity. A sale
  takes what it sold off the quantity, and a cancellation may put that back.
- `GET /events?after=N` gives the next page of events, which are numbered from 1 with no gaps. A site
  never reuses an order's id, and a cancellation is of the whole order.

      {"events": [
        {"number": 1, "type": "order", "order": "A1", "placed_at": "2027-01-06T09:00:00Z",
         "lines": [{"sku": "mug", "quantity": 2}]},
        {"number": 2, "type": "cancellation", "order": "A1"}
      ]}

- `PUT /listings/mug` with `If-Match: "7"` and `{"quantity": 3}` responds with 200 and
  `{"quantity": 3, "version": 8}`, or with 412 if the version is no longer 7.

## What's proved
- Before any write raises a quantity, the raise has been saved in the ledger, and the ledger's stock
  covers all that it counts as on offer of each item in that product, including inside bundles.
- Recording a new order takes exactly its units from the stock, and recording it again takes nothing.
  A cancellation gives back just those units, once.
- A write is recorded as done, which frees the units that it withdrew, only after it was confirmed.
  When a listing is read again at the same version, the step that merges the two readings keeps an
  unconfirmed raise counted.

## What's only tested
- That the ledger matches the sites: reading their listings and events, merging every listing,
  passing each order on to be recorded, and telling a confirmation from other responses.
- That writes are conditional, that anything is raised at all, the division by recent sales (against
  a slow model), the report, and deliveries and losses.
- The whole command, against fake storefronts that check each raise against the real stock, with
  shoppers between calls, late and lost writes, crashes, power losses and runs at the same time.
- Its size: a sync of 2,500 products after 100,000 orders takes about 2 seconds on loopback.

The ranges of numbers from outside are checked as they're read, and other arithmetic as it runs.
