# Two Storefront Stock
A command that shares one stockroom between two online storefronts. It reads each site's new orders
and cancellations, updates the stock count, and divides what's left among single items and bundles
according to recent sales, within any limits that the shop sets. It lowers quantities before it raises
any, by conditional writes that fail if a sale slipped in.

## Try it
This example uses two practice storefronts, north and south, which run on your own machine. It needs
Stet and Python 3. Run it in one shell, from the top of this checkout.

First build the program, and start the storefronts. They list mugs, tea and a gift set, with none on offer.

```sh
stet build
eval "$(python3 test/practice.py start)"
```

Next make a folder for the stockroom, with a catalog of what the shop sells. Start its ledger, enter the
stock, and sync.

```sh
shop=$(mktemp -d)
cat > "$shop/catalog.json" <<'END'
{"items": ["mug", "tea"], "bundles": {"gift-set": {"mug": 1, "tea": 2}}}
END
tmp/main --dir "$shop" init
tmp/main --dir "$shop" receive mug 30
tmp/main --dir "$shop" receive tea 12
tmp/main --dir "$shop" sync
```

```text
Counting orders from now on at north and south.
The count of mug is now 30. Run `sync` next.
The count of tea is now 12. Run `sync` next.
Product   north  south  Limited by
mug          13     13
tea           2      2
gift-set      2      2  tea

Item  In stock  On offer
mug         30        30
tea         12        12
```

Now have a shopper buy four mugs at south. The next sync counts that order, and moves most of the mugs to
the site that's selling them.

```sh
python3 test/practice.py sell south mug 4
tmp/main --dir "$shop" sync
```

```text
Product   north  south  Limited by
mug           4     18
tea           2      2
gift-set      2      2  tea

Item  In stock  On offer
mug         26        26
tea         12        12
```

Stop the storefronts when you're done. Otherwise they stop by themselves after an hour.

```sh
python3 test/practice.py stop
```

## Daily use
Build it with `stet build`, which writes tmp/main, or with `stet release` to ship it. Put a
catalog.json in the current folder, or in the one that `--dir` names:

```json
{
  "items": ["mug", "tea"],
  "bundles": {"gift-set": {"mug": 1, "tea": 2}},
  "ignored": ["gift-card"],
  "recent_days": 14
}
```

Only `items` is required. `ignored` lists products that use no stock. Set STORE_A_URL,
STORE_A_TOKEN, STORE_B_URL and STORE_B_TOKEN, and then:

    tmp/main init              # once: starts ledger.json, which counts orders from now on
    tmp/main receive mug 30    # leave out units that are owed to orders from before init
    tmp/main receive tea 13
    tmp/main write-off tea 1   # lost or damaged
    tmp/main counts            # the stock count, without calling the sites
    tmp/main sync              # run this every few minutes
    tmp/main forget south mug  # after sync has reported a listing that you deleted, or listed again

`sync` prints:

    Product   north  south  Limited by
    mug          13     13
    tea           2      2
    gift-set      2      2  tea

    Item  In stock  On offer
    mug         30        30
    tea         12        12

A `?` marks a quantity whose last write wasn't confirmed, whose listing has gone missing or whose site
is down, and `-` a product that a site doesn't list. A `!` marks any other quantity that's below its
minimum. "On offer" includes the units inside bundles, those of unconfirmed raises, those on a site
that's down, and those that missing listings hold in case they come back.

A listing is *stuck* if it holds more than its share, as a quantity or an unconfirmed raise, and the
sync can't get its lowering confirmed. What it holds comes off the stock, and the same sync divides the
rest among the other listings. One that can't be lowered to its new share is stuck too. Each sync tries
the stuck listings first, and if nothing has changed, rewrites none of those that gave way.

`forget` frees the units of a missing listing. For one that isn't missing, it frees nothing, and is how
you say that you've listed the product again. The next sync that reads its site then takes the listing
as new if its version has gone back, which would otherwise stop the sync. That sync uses up the
permission, whether or not it needed it.

Nothing is held for units that no reading has shown: those of a listing that was already missing at
`init`, of a change made by hand just before one went missing, or of an order from before `init` that's
canceled onto a missing one. So more can be on offer than in stock when such a listing comes back.

Sync just before you change a bundle, since an order is counted by the catalog at the sync that first
reads it. If the bundle has been given other contents since the last sync that read the order's site,
or is now an item or ignored, it warns once, naming the store, the order and the bundle. If you ship the
old contents, correct the count by `receive` or `write-off`.

| Exit code | Meaning |
|-|-|
| 0 | Done |
| 1 | A site is down, or some listings aren't at their share yet. Standard error says why, and the next sync tries again |
| 2 | A problem with the command line, a setting or a file, or another run kept the folder for a minute |
| 3 | Both sites are down (for `init`, either is), or one's answer was refused, as for a product that the catalog lacks or a version that has gone back. Nothing was changed |
| 101, 141 | The output couldn't be written, or its pipe was closed. The work may still have been done |

`receive` and `write-off` don't call the sites, so offers can exceed the stock from a loss until the next
sync. It's safe to interrupt `sync` and run it again. If `receive` or `write-off` fails, look at
`counts` before you repeat it.

## When a site refuses writes
A sync makes up to three rounds of reading and writing. A site gets no more writes in a round once its
failed ones have taken 20 s, or 50 s in the second round and 80 s in the third. Every try that isn't
confirmed counts, whatever the response, and so does the wait before the next. So however a site's writes
fail, they cost a sync only a few minutes, and the other site is updated in the first round.

Each round tries the listings that refuse again, in the catalog's order, and lowers before it raises. So a
sync gets past them only if they take less than 80 s in all: 15 that each take 5 s to refuse, say, or two
that hang. With more, the site's later listings stay as they are, sync after sync, until some of those
that refuse are mended.

The time limit counts only waits for a site. A sync takes longer when thousands of bundles share an item
and their writes are refused, since it divides again and again: about a minute for 2,000 at one site.

A raise that failed holds its units, since it may still arrive. If the listing's share is still at least
that much, the next round or sync raises it with no other write to it first. So a site that rations its
writes with 429s gets further in each sync. If the share has shrunk, the raise is first called off, by
writing the quantity that's already there, or less.

## When a site is down
A site is *down* if a call for its listings or its events, after the usual tries, gets no response, a
status of 400 or more, a redirect, or a response that's too large or isn't the expected JSON, such as a
maintenance page. Redirects aren't followed. The sync uses nothing from that reading and doesn't call the
site again. It counts the other site's orders and updates its listings as usual, and exits with 1. If each
site had 10 mugs and you receive 5 more, it prints:

    Product  north  south  Limited by
    mug         15    10?

    Item  In stock  On offer
    mug         25        25
    stockroom: south is down: the peer responded with 503

That last line, on standard error, is the only warning about the site. Its column has the last known
quantities, and "Limited by" goes by the site that answers.

Shoppers may still be buying at a site that's down. So what it last had on offer, with any unconfirmed
raises, comes off the stock before the rest is divided. After a loss, the site that answers gives way
first. If you ignore a product meanwhile, its listing there holds nothing until you put the product back,
and then holds what it did.

Nothing is held for a listing that the ledger doesn't have. So while a site is down, don't put stock on it
by hand, or take a product out of `ignored` if it was already there when the site was last read and the
site still offers it.

Each sync tries the site afresh. The first that reads it counts the orders that it took meanwhile, and
divides between both again.

## Minimums, maximums and stock to keep back
Two more keys in the catalog say what goes on sale. They take effect at the next sync.

```json
"keep_back": {"mug": 2},
"limits": [
  {"min": 1},
  {"product": "gift-set", "min": 3},
  {"product": "mug", "store": "south", "max": 5}
]
```

With those, the same shop's sync prints:

    Product   north  south  Limited by
    mug          18      5
    tea           1      1
    gift-set      3     2!  tea

    Item  In stock  Kept back  On offer
    mug         30          2        28
    tea         12          0        12

Units that are kept back stay in the count, but come off it before it's divided. An item that's down
to that number is withdrawn, with its bundles. The column is there only if `keep_back` names an item.

An entry in `limits` covers the listings that match its `product` and `store`, and leaving either out
matches all. A listing takes its minimum from the last entry that covers it and gives one, and likewise
its maximum, so put general entries first. A minimum above the listing's maximum is cut down to it.

Minimums go out first, as evenly as the stock allows, and the rest is divided by recent sales. What
nobody can take stays off sale. What stuck and missing listings hold comes off before any minimum is
met. Neither a `!` nor an item that's withdrawn for `keep_back` draws a warning or changes the exit code.

"Limited by" passes over a listing whose share is its maximum. It says `(maximum)` if the bundle's other
listing is also at its maximum, or is stuck, missing or not listed.

A command exits with 2, and changes nothing, if the catalog has:
- a name in `keep_back` that isn't an item, or a `product` that's unknown or ignored;
- a number in either key that isn't a whole one from 0 to 1,000,000,000;
- an entry with an unknown key, with neither `min` nor `max`, or with its `min` above its `max`;
- a `store` that's neither site's name. Only `init` and `sync` check this.

## What a storefront has to provide
Every call has a bearer token. An ignored product may have any quantity and version, or none, in its
listing or in an order.

- `GET /listings` gives all of the listings as they stood when `last_event` was the latest event:
  `{"store": "north", "last_event": 2, "listings": [{"sku": "mug", "quantity": 5, "version": 7}]}`.
  A listing's version rises with every sale and every write, even one of the same quantity. A sale
  takes what it sold off the quantity, and a cancellation may put that back. A whole quantity below zero
  is taken as 0.
- `GET /events?after=N` gives the next page of events, which are numbered from 1 with no gaps. A site
  never reuses an order's id, and a cancellation is of the whole order.

      {"events": [
        {"number": 1, "type": "order", "order": "A1", "placed_at": "2027-01-06T09:00:00Z",
         "lines": [{"sku": "mug", "quantity": 2}]},
        {"number": 2, "type": "cancellation", "order": "A1"}
      ]}

- `PUT /listings/mug` with `If-Match: "7"` and `{"quantity": 3}` responds with 200 and
  `{"quantity": 3, "version": 8}`, or with 412 if the version is no longer 7. It never creates a
  listing.

## What's proved
The proofs run from what the sites answered and what ledger.json held, to what's saved and sent. They
say what a sync may save and send, and not that it gets anything done. That the sites end at their
shares is only tested.

- **Raises fit the stock and the maximums.** A raise is saved in the ledger before it's sent, and is
  within the listing's maximum. For each item in that product, all that the ledger then has on offer,
  singly or inside bundles, fits the stock less what's kept back.
- **The last entry gives a limit.** The minimum for a product and a store is from the last entry that
  covers them and gives one, and so is the maximum. A minimum is cut down to its maximum.
- **Shares keep to their limits.** A division hands out no more of an item than it's given, and no share
  is above its maximum. A share is below its minimum only if one of its items is too short for one
  more, even with all the units that other shares have beyond their minimums. That a sync divides the
  right units, and hands out the rest by recent sales, is only tested.
- **Each order counts once.** A sync counts each site's events from where it last left off up to when
  it read the listings, and skips none. For a site that's down it counts none, and keeps its place. An
  order takes the units of all its lines, as the catalog gives them, and a repeat takes nothing. A
  cancellation gives back just those units, once. Nothing else in a sync changes a count.
- **What's held stays held.** The ledger counts as on offer all that a site has shown, and any
  unconfirmed raise, even if the listing then goes missing. A listing gives up units only when its site
  shows a later version of it, or confirms a write. The exceptions are your own doing: you `forget` a
  listing that's missing or listed again, ignore a product, or change a bundle's contents. This is
  proved for a site that answers. For a site that's down, it's only tested.
- **A site that's down is left alone.** Once a sync has found a site down, it doesn't read or write it
  again. Which failures mean that it's down is only tested.
- **Writes are conditional.** Each one has an `If-Match` with the listing's version in the ledger, and
  goes through the client for that listing's site. The program sends nothing else but GETs.
- **Shares are set aside.** The ledger sets aside each listing's whole share, unless one of its items
  has too few free units. That doesn't put them on sale, since the raise may fail.
- **Listings are lowered to their shares,** unless they're stuck, missing or on a site that's down.
  Which ones count as stuck is only tested.
- `init` starts counting at the event at which it read each site's listings, and never replaces a
  ledger.
- `receive` adds the amount that it's given to one item's count, and `write-off` takes it away. They
  change nothing else in the ledger. `forget` changes only the listing that it names, and frees
  nothing unless that's missing.

## What's only tested
- That the right URL and file are used, with the right token, and that the catalog, the command line
  and a site's quantities and versions are read as they're meant.
- That a listing's limits are looked up by its own product and store, and that a mistake in `keep_back`
  or `limits` is refused.
- That an ignored product's quantity and version change nothing.
- That a product which the catalog lacks stops the sync, as does a listing whose version has gone back.
  That `forget` lets such a listing through, once.
- Which listings are marked as stuck, that after a sync an item is offered beyond its stock less what's
  kept back only on stuck or missing listings or a site that's down, and that the next sync leaves alone
  those that gave way.
- That a sync carries on with one site while the other is down, and divides between both when it's back.
  That a listing there holds nothing while it's ignored, and then what it did.
- That after a sync that exits with 0, a listing is below its minimum only if one more couldn't be made
  from the unoffered units that aren't kept back and those that others have beyond their minimums.
- The warning about a bundle that has changed, become an item or been ignored.
- How much a missing listing holds for cancellations that the site may have put back on it.
- That `init` starts with no stock, and the lock that keeps two runs apart.
- That listings whose writes fail don't hold up the others, within the limit above, and that a sync
  gives up on a failing site within minutes, whatever it responds with.
- That a site which rations its writes reaches its shares over several syncs.
- That a sync goes on to save and write at all, the report and the exit codes.
- That a sync divides what isn't kept back or held by stuck and missing listings or a site that's down,
  and the order of turns for minimums and by recent sales (against a slow model).
- The whole command, against fake storefronts that check each raise against the real stock, with
  orders of several lines, shoppers between calls, listings that go missing, sites that go down, late
  and lost writes, crashes, power losses and runs at the same time.
- Its size: a sync of 2,500 products after 100,000 orders takes about 2 seconds on loopback, as does one
  with new limits on every listing or with one site down, or 7 if one site refuses every write. The
  division alone is also tested with 80,000 listings.

Nothing checks that a real site keeps to the API above, and rejects a write to an old version. The
ranges of numbers from outside are checked as they're read, and other arithmetic as it runs.
