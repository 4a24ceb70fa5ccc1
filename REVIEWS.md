# Reviews

## 2027-01-07, of 329bdc9
Two bugs. Neither oversells or miscounts.

I ran the built program against storefronts on loopback. There were 8,000 syncs of random shops, with
shoppers between calls, refused and lost writes, missing listings and outages. Each raise was checked
against the real stock, and the syncs with no fault but an outage against a separate slow division.
All agreed. I also tried 30 ways for a site to fail, odd names, order ids, dates and catalogs, a ledger
that's cut short or reached through a link, 40 deliveries 20 at a time, rate limits and large shops.

### Bugs
**1. A site with a rate limit on writes never gets its stock, however often you sync.**
- Input: 200 items with 20 of each, and both sites at 0. South takes 60 writes in a minute, and
  responds to any more with 429. Run `sync` seven times, each over a minute after the last.
- Right: each sync gets further, and after a few every listing shows 10 and 10. South answers every
  reading and takes 60 writes each time. Rule 5 in NOTES.md has all that can be sold on offer once the
  sites answer.
- Seen: the first sync stocks 60 listings at south. Each of the other six spends all 60 writes on
  setting item-60 to item-119 from 0 to 0, raises nothing and exits with 1. So 140 listings stay sold
  out at south, and their 1,400 units aren't offered at north either. It's the same with and without
  `Retry-After`.
- Smallest case: 20 mugs and 20 teas, where south takes one write in each sync and then gives 429 with
  `Retry-After: 60`. From the second sync on, that write is tea from 0 to 0, and tea stays `10` and `0?`.

**2. A sync takes minutes if many bundles share an item and their writes are refused.**
- Input: 2,000 items with 200 to 1,000 of each, and an item `box` with 20,000. Each of 2,000 bundles is
  a box and three random items. After a clean sync with no sales, run `write-off box 1`. Both sites now
  respond to every write with 403 at once, as for tokens that can only read. Run `sync`.
- Right: exit with 1 in seconds. This shop's first sync, which stocks it, takes 2 or 3 s, and
  README.md gives 7 s for 2,500 products when a site refuses every write.
- Seen: 207 s, which is well past the minute that `receive` or the next sync waits for the folder. It
  takes 79 s if only south refuses, and north lists neither the box nor the bundles. It takes 57 s if
  south refuses while north is down. With 500 bundles, those three take 31, 15 and 10 s.

### For the owner to decide
Each of these follows README.md, NOTES.md or the ticket, and each could hurt. I saw them all. Unless it
says otherwise, the shop has 20 mugs, with 10 on each site.
- **Should a maintenance page count as down?** If south redirects, or gives a page of HTML with a 200,
  sync exits with 3 and leaves north alone. After all 20 mugs are written off, north still offers 10,
  which is the ticket's own complaint. A listing that south has oversold to -1 stops both sites too.
- **Should a listing that the ledger lacks be guarded against?** South offers 10 mugs, but they're
  missing from its listings since `init`, or mugs are taken out of `ignored` while it's down. North is
  raised to 20, so 30 are on sale. The report says 20, and in the first case sync exits with 0.
- **Should you be able to free what a site that's down holds?** Write off 10 while south is down, and
  north goes to 0 with 10 on the shelf. `forget` doesn't free them. This is NOTES.md's open question.
- **Should a plainly refused raise hold its units?** Both sites are at 0, and south gives 403 to every
  write. North gets only 10 of the 20, sync after sync, and the other 10 are on sale nowhere.
- **Should three listings that hang block the rest of their site?** With three ahead of the mug whose
  writes get no response, a sync takes 3 minutes and never lowers south's mugs, which stay at 10 after
  all are written off.
- **Should a long backlog of events be read over several syncs?** If south gives 429 with
  `Retry-After: 60` after five calls and has eight pages of events, every sync starts again from the
  first, finds it down and counts none. And a page over 16 MiB (200,000 orders) is refused, which stops
  both sites. README.md's API gives no limit for a page.
- **Should an order be counted by the contents that it was sold with?** Sell 2 of a bundle of 1 mug,
  make it 3 mugs, and sync. The count is 14 and not 18, with one warning and exit code 0.

## 2027-01-07, second review, of 085c13b
Two more bugs. No code has changed since the review above, and I didn't repeat its cases.

I ran the built program against storefronts on loopback, and found nothing wrong in these:
- 36,000 syncs of random shops with bundles, limits and listings that refuse writes. After a clean sync,
  the quantities and "Limited by" matched a separate slow division. After any other, the next sync
  rewrote nothing.
- 3,000 syncs, two at a time between sales, of which 2,119 were killed partway. A ledger that can't be
  saved, and closed or full output.
- Bad certificates, broken headers, and compressed or cut-off bodies. URLs with a path or a query,
  repeated keys in the catalog, dates in year 0, and odd ways to type a count.
- A million orders (6 s), 5,000 bundles that share an item while all writes succeed (5 s), and a sale
  ahead of 2% of a large sync's writes at one site (3 s).

I didn't try a real storefront, or a host name that doesn't resolve.

### Bugs
**1. A sync never gives up on a site that refuses its writes with a 4xx, such as 403 or 408.**
- Input: 1,000 items with 20 of each, and 10 on each site. Take every count to 0 (I edited ledger.json,
  in place of 1,000 write-offs). South answers readings, and responds to each write with 403 after
  0.3 s, as a distant site would to a token that can only read. North is healthy. Run `sync`.
- Right: exit with 1 in a few minutes, with north withdrawn early on. README.md says "that a sync gives
  up on a failing site within minutes", as did the ticket "One bad listing shouldn't oversell or stop
  the shop", whose cases refuse with 403. With 500 in place of 403, this sync takes 151 s, and north is
  done after 20 s. NOTES.md's time limit names only a 429, a 5xx and no response.
- Seen: 908 s, and 3,000 refused writes. North, which took every write, went on offering goods that were
  written off for up to 303 s. The folder was locked throughout, so a `receive` failed with exit code 2.
- A small shop shows it too: with 60 items, and 408 after 5 s, it takes 901 s and north is done after
  295 s. With 500, that's 150 s and 20 s. Unlike bug 2 above, it needs no bundles.

**2. An order of a bundle that has since become an item is counted the new way with no warning.**
- Input: README.md's shop, with 30 mugs, 12 teas and a gift-set of 1 mug and 2 teas, after a clean sync.
  South sells 2 gift-sets. The shop starts buying them ready packed, so move `gift-set` from `bundles` to
  `items`. Run `receive gift-set 10`, and `sync`.
- Right: one warning that names south, the order and gift-set. README.md promises it if a bundle's
  contents have changed since the last sync. It's given for the opposite change, from an item to a
  bundle, and if gift-set becomes a bundle of one new item.
- Seen: exit code 0, with standard error empty. It counts and offers 30 mugs, 12 teas and 8 gift-sets.
  If the order ships as it was sold, there are 28, 8 and 10, and nothing says to correct the count.

### For the owner to decide
Each of these follows README.md or NOTES.md, and each could hurt. I saw them all. The shop is the one
in bug 2, or has 20 mugs, with 10 on each site.
- **Should ignoring a retired bundle warn of its uncounted orders?** South sells 2 gift-sets, and you
  delete that product from both sites and the catalog. Sync stops, and says to add it "or list it as
  ignored". Ignore it, and the order is never counted: 30 mugs and 12 teas go on sale with 28 and 8 left,
  and sync exits with 0 and no warning. It's as silent if you ignore a bundle that's still on sale, and
  then 34 mugs and 20 teas are on offer.
- **Should a listing that's hidden once it sells out still hold what it sold?** South sells its 10 mugs
  and leaves them out of its listings. They come off the count and are held as well, so north goes to 0
  with 10 on the shelf, until you run `forget`.
- **Should there be a way to rename an item?** Sell 4 mugs, sync, rename `mug` to `cup` everywhere, and
  receive the 16 as cups. If that order is then canceled, its 4 go back to `mug`, which neither `counts`
  nor `sync` shows. There's no warning, and cups stay at 16.
- **Should one `forget` cover a whole site?** If south imports its 50 products afresh, at version 1, it
  takes 50 failed syncs and 50 `forget`s to go on, since each sync names one. North isn't updated meanwhile.
- **Should a site that breaks the API be noticed?** If south reuses an order's id for other lines, that
  order isn't counted. If it ignores `If-Match`, a sale of 10 that slips in after you receive 4 leaves 24
  on offer with 14 in stock, though the version in its response has jumped by two. Both syncs exit with 0 and
  no warning.
- **Should an ignored product that's listed twice stop both sites?** Two entries for a gift card make
  sync exit with 3 and "it lists a product twice", which doesn't say which product.
