# Two Storefront Stock
This command is for a shop that sells the same goods on two sites, singly and in bundles, from one
stockroom. It keeps as much on sale as it can, without offering the same unit twice.

Its main job is `sync`, which you run every few minutes. A sync reads each site's new orders and
cancellations, updates the stock count, and divides what's left among the listings according to recent
sales. It lowers quantities before it raises any, by conditional writes that fail if a sale slipped in.

## Try it
This example uses two practice storefronts, north and south, which run on your own machine. It needs
Stet and Python 3. Run it in one shell, from the top of this checkout.

First build the program, and start the storefronts. They list mugs, tea and a gift set, with none on offer.

```sh
stet build
eval "$(python3 test/practice.py start)"
```

Next make a folder for the stockroom, with a catalog of what the shop sells. Start its ledger, enter the
stock, and sync.

```sh
shop=$(mktemp -d)
cat > "$shop/catalog.json" <<'END'
{"items": ["mug", "tea"], "bundles": {"gift-set": {"mug": 1, "tea": 2}}}
END
tmp/main --dir "$shop" init
tmp/main --dir "$shop" receive mug 30
tmp/main --dir "$shop" receive tea 12
tmp/main --dir "$shop" sync
```

```text
Counting orders from now on at north and south.
The count of mug is now 30. Run `sync` next.
The count of tea is now 12. Run `sync` next.
Product   north  south  Limited by
mug          13     13
tea           2      2
gift-set      2      2  tea

Item  In stock  On offer
mug         30        30
tea         12        12
```

Now have a shopper buy four mugs at south. The next sync counts that order, and moves most of the mugs to
the site that's selling them.

```sh
python3 test/practice.py sell south mug 4
tmp/main --dir "$shop" sync
```

```text
Product   north  south  Limited by
mug           4     18
tea           2      2
gift-set      2      2  tea

Item  In stock  On offer
mug         26        26
tea         12        12
```

Stop the storefronts when you're done. Otherwise they stop by themselves after an hour.

```sh
python3 test/practice.py stop
```

## Daily use
`stet build` writes the program to tmp/main, and `stet release` makes a build to ship. The program works
in the current folder, or in the one that `--dir` names. You write catalog.json there, and it keeps
ledger.json. `init` and `sync` also need four settings: STORE_A_URL and STORE_A_TOKEN for site A, and
STORE_B_URL and STORE_B_TOKEN for site B.

| Command | What it does |
|-|-|
| `init` | It starts the ledger, with no stock. You run it once, and orders count from then on. |
| `receive mug 30` | It adds a delivery to the count. Leave out units that are owed to orders from before `init`. |
| `write-off mug 1` | It takes lost or damaged units off the count. |
| `sync` | It counts new orders, and divides the stock between the sites. |
| `counts` | It prints the stock count, without calling the sites. |
| `forget south mug` | It accepts that you deleted a listing, or listed it again, after a sync has reported that. |

`receive` and `write-off` don't call the sites, so offers can exceed the stock from a loss until the next
sync. If either fails, look at `counts` before you repeat it. It's safe to interrupt `sync` and run it again.

### Reading the report
The first table has each product's quantity at each site, and the items that limit each bundle.
- A `?` marks a quantity whose last write wasn't confirmed, whose listing has gone missing or whose site
  is down.
- A `!` marks any other quantity that's below its minimum.
- A `-` marks a product that the site doesn't list.

The second table has each item's count. "On offer" includes the units inside bundles, those of unconfirmed
raises, those on a site that's down, and those that missing listings hold in case they come back.

### The catalog
Only `items` is required. A change takes effect at the next sync.

```json
{
  "items": ["mug", "tea"],
  "bundles": {"gift-set": {"mug": 1, "tea": 2}},
  "ignored": ["gift-card"],
  "recent_days": 14,
  "keep_back": {"mug": 2},
  "limits": [
    {"min": 1},
    {"product": "gift-set", "min": 3},
    {"product": "mug", "store": "south", "max": 5}
  ]
}
```

- `items` names the things on your shelves, and `bundles` says how many of them go into each bundle.
- `ignored` names the products that use no stock. Every product that a site lists or sells has to be an
  item, a bundle or ignored.
- `recent_days` says how long a sale counts as recent, which is 14 days if you leave it out.
- `keep_back` names units that stay in the count, but come off it before it's divided. An item that's down
  to that number is withdrawn, with its bundles.
- `limits` gives listings a minimum or a maximum. An entry covers the listings that match its `product`
  and `store`, and leaving either out matches all. A listing takes its minimum from the last entry that
  covers it and gives one, and likewise its maximum, so put general entries first. A minimum above the
  listing's maximum is cut down to it.

Minimums go out first, as evenly as the stock allows, and the rest is divided by recent sales. What nobody
can take stays off sale. With that catalog, 30 mugs, 12 teas and no sales, a sync prints this:

    Product   north  south  Limited by
    mug          18      5
    tea           1      1
    gift-set      3     2!  tea

    Item  In stock  Kept back  On offer
    mug         30          2        28
    tea         12          0        12

Sync just before you change a bundle, since an order is counted by the catalog at the sync that first
reads it. If the bundle has been given other contents since the last sync that read the order's site,
or is now an item or ignored, the sync warns once, naming the site, the order and the bundle. If you ship
the old contents, correct the count by `receive` or `write-off`.

## When something goes wrong
Standard error says what happened, and the exit code says how much was done.

| Exit code | Meaning |
|-|-|
| 0 | The command is done. |
| 1 | A site is down, or some listings aren't at their share yet. The next sync tries again. |
| 2 | There's a problem with the command line, a setting or a file, or another run kept the folder for a minute. |
| 3 | Both sites are down (for `init`, either is), or one's answer was refused, as for a product that the catalog lacks or a version that has gone back. Nothing was changed. |
| 101, 141 | The output couldn't be written, or its pipe was closed. The work may still have been done. |

**A site is down** if a call for its listings or its events, after three tries at most, gets no response, a
status of 400 or more, a redirect, or a response that's too large or isn't the expected JSON, such as a
maintenance page. The sync uses nothing from that reading, doesn't call the site again, and shows its last
known quantities. It counts the other site's orders and updates its listings as usual. Shoppers may still
be buying at the site that's down, so what that last had on offer, with any unconfirmed raises, comes off
the stock before the rest is divided. After a loss, the site that answers gives way first. Each sync tries
the site afresh, and the first that reads it counts the orders that it took meanwhile.

**A write can fail.** A sync makes up to three rounds of reading and writing, and a site gets no more
writes in a round once its failed ones have taken 20 s, or 50 s in the second round and 80 s in the third.
So they cost a sync only a few minutes, and the other site is updated in the first round. A raise that
failed holds its units, since it may still arrive. A site that rations its writes with 429s gets further in
each sync.

**A listing is stuck** if it holds more than its share, as a quantity or an unconfirmed raise, and the sync
can't get its lowering confirmed. What it holds comes off the stock, even ahead of any minimum, and the
same sync divides the rest among the other listings.

**A listing is missing** if its site has stopped showing it. It holds its units in the same way, in case it
comes back. If you deleted it for good, run `forget` to free them.

**A listing whose version has gone back** stops the sync. If you've listed the product again, say so with
`forget`, which frees nothing for a listing that isn't missing. The next sync that reads its site then takes
the listing as new. That sync uses up the permission, whether or not it needed it.

## Limits
- A listing that's hidden once it sells out holds its units until `forget`, which takes one listing at a
  time.
- An item can't be renamed.
- An ignored bundle that's still on sale holds nothing, so its items can be oversold.
- A backlog of events is read in one sync or not at all.
- A site that reuses an order's id, or ignores `If-Match`, isn't noticed.
- Nothing is held for units that no reading has shown. Those are the units of a listing that was already
  missing at `init`, of a change made by hand just before one went missing, or of an order from before
  `init` that's canceled onto a missing one. So more can be on offer than in stock when such a listing
  comes back.
- Nothing is held for a listing that the ledger doesn't have. So while a site is down, don't put stock on
  it by hand, or take a product out of `ignored` if it was already there when the site was last read and
  the site still offers it.
- A sync gets past listings that refuse their writes only if they take less than 80 s in all, as 15 do that
  each take 5 s to refuse, or two that hang. With more, the site's later listings stay as they are, sync
  after sync, until some of those that refuse are mended.
- The time limit counts only waits for a site. A sync takes longer when thousands of bundles share an item
  and their writes are refused, since it divides again and again. That takes about a minute for 2,000
  bundles at one site.

## What a storefront has to provide
A site with another API needs an adapter. Every call has a bearer token. An ignored product may have any
quantity and version, or none, in its listing or in an order.

- `GET /listings` gives all of the listings as they stood when `last_event` was the latest event:
  `{"store": "north", "last_event": 2, "listings": [{"sku": "mug", "quantity": 5, "version": 7}]}`.
  A listing's version rises with every sale and every write, even one of the same quantity. A sale
  takes what it sold off the quantity, and a cancellation may put that back. A whole quantity below zero
  is taken as 0.
- `GET /events?after=N` gives the next page of events, which are numbered from 1 with no gaps. A site
  never reuses an order's id, and a cancellation is of the whole order.

      {"events": [
        {"number": 1, "type": "order", "order": "A1", "placed_at": "2027-01-06T09:00:00Z",
         "lines": [{"sku": "mug", "quantity": 2}]},
        {"number": 2, "type": "cancellation", "order": "A1"}
      ]}

- `PUT /listings/mug` with `If-Match: "7"` and `{"quantity": 3}` responds with 200 and
  `{"quantity": 3, "version": 8}`, or with 412 if the version is no longer 7. It never creates a
  listing.

## What's proved
The proofs run from what the sites answered and what ledger.json held, to what's saved and sent. They
say what a sync may save and send, and not that it gets anything done. That the sites end at their
shares is only tested.

- **Raises fit the stock and the maximums.** A raise is saved in the ledger before it's sent, and is
  within the listing's maximum. For each item in that product, all that the ledger then has on offer,
  singly or inside bundles, fits the stock less what's kept back.
- **The last entry gives a limit.** The minimum for a product and a store is from the last entry that
  covers them and gives one, and so is the maximum. A minimum is cut down to its maximum.
- **Shares keep to their limits.** A division hands out no more of an item than it's given, and no share
  is above its maximum. A share is below its minimum only if one of its items is too short for one
  more, even with all the units that other shares have beyond their minimums. That a sync divides the
  right units, and hands out the rest by recent sales, is only tested.
- **Each order counts once.** A sync counts each site's events from where it last left off up to when
  it read the listings, and skips none. For a site that's down it counts none, and keeps its place. An
  order takes the units of all its lines, as the catalog gives them, and a repeat takes nothing. A
  cancellation gives back just those units, once. Nothing else in a sync changes a count.
- **What's held stays held.** The ledger counts as on offer all that a site has shown, and any
  unconfirmed raise, even if the listing then goes missing. A listing gives up units only when its site
  shows a later version of it, or confirms a write. The exceptions are your own doing: you `forget` a
  listing that's missing or listed again, ignore a product, or change a bundle's contents. This is
  proved for a site that answers. For a site that's down, it's only tested.
- **A site that's down is left alone.** Once a sync has found a site down, it doesn't read or write it
  again. Which failures mean that it's down is only tested.
- **Writes are conditional.** Each one has an `If-Match` with the listing's version in the ledger, and
  goes through the client for that listing's site. The program sends nothing else but GETs.
- **Shares are set aside.** The ledger sets aside each listing's whole share, unless one of its items
  has too few free units. That doesn't put them on sale, since the raise may fail.
- **Listings are lowered to their shares,** unless they're stuck, missing or on a site that's down.
  Which ones count as stuck is only tested.
- **`init` skips nothing.** It starts counting at the event at which it read each site's listings, and
  never replaces a ledger.
- **The other commands change only what they name.** `receive` adds the amount that it's given to one
  item's count, and `write-off` takes it away. `forget` changes only the listing that it names, and frees
  nothing unless that's missing.

## What's only tested
The tests run the whole command against fake storefronts that check each raise against the real stock.
They use orders of several lines, shoppers between calls, listings that go missing, sites that go down, late
and lost writes, crashes, power losses and runs at the same time. No proof covers these:
- The right URL, token and file are used. The catalog, the command line and a site's quantities and
  versions are read as they're meant, and a mistake in `keep_back` or `limits` is refused.
- `init` starts with no stock, and a lock keeps two runs apart.
- A sync goes on to save and write at all, and its report and exit code are right.
- A sync divides what isn't kept back or held by stuck and missing listings or a site that's down, and looks
  up a listing's limits by its own product and store. The order of turns, for minimums and by recent sales,
  is compared with a slow model.
- After a sync that exits with 0, a listing is below its minimum only if one more couldn't be made from the
  unoffered units that aren't kept back and those that others have beyond their minimums.
- After a sync, an item is offered beyond its stock less what's kept back only on stuck or missing listings
  or a site that's down. The right listings are marked as stuck, and the next sync leaves alone those that
  gave way.
- A missing listing holds enough for the cancellations that the site may have put back on it.
- An ignored product's quantity and version change nothing.
- A product that the catalog lacks stops the sync, as does a listing whose version has gone back. `forget`
  lets such a listing through, once.
- An order draws its warning if its bundle has changed, become an item or been ignored.
- A sync carries on with one site while the other is down, and divides between both when it's back. A
  listing there holds nothing while it's ignored, and then holds what it did.
- Listings whose writes fail don't hold up the others, within the limits above. A sync gives up on a failing
  site within minutes, whatever it responds with, and a site that rations its writes reaches its shares over
  several syncs.
- A sync of 2,500 products after 100,000 orders takes about 2 seconds on loopback, as does one with new
  limits on every listing or with one site down. It takes about 7 if one site refuses every write. The
  division alone is also tested with 80,000 listings.

Nothing checks that a real site keeps to the API above. The ranges of numbers from outside are checked as
they're read, and other arithmetic is checked as it runs.

## Working on it
Run `stet prove` for the proofs, and `stet test --scripts` for the tests. NOTES.md has the rules that must
always hold, and the finer ones that this page leaves out.

Start reading at src/sync.stet. In each round, src/intake.stet brings the ledger up to date, src/plan.stet
works out the shares, src/writer.stet sends them, and src/report.stet words the result. The tests of the
whole command are in src/scenes/, with a file for each subject, and their shared helpers are in
src/scenes/steps.tests. The scripts in test/ run the built program, and one of them runs the example above.
