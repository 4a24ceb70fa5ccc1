# Reviews

## 2027-01-07, of 329bdc9
Two bugs. Neither oversells or miscounts.

I ran the built program against storefronts on loopback. There were 8,000 syncs of random shops, with
shoppers between calls, refused and lost writes, missing listings and outages. Each raise was checked
against the real stock, and the syncs with no fault but an outage against a separate slow division.
All agreed. I also tried 30 ways for a site to fail, odd names, order ids, dates and catalogs, a ledger
that's cut short or reached through a link, 40 deliveries 20 at a time, rate limits and large shops.

### Bugs
**1. A site with a rate limit on writes never gets its stock, however often you sync.**
- Input: 200 items with 20 of each, and both sites at 0. South takes 60 writes in a minute, and
  responds to any more with 429. Run `sync` seven times, each over a minute after the last.
- Right: each sync gets further, and after a few every listing shows 10 and 10. South answers every
  reading and takes 60 writes each time. Rule 5 in NOTES.md has all that can be sold on offer once the
  sites answer.
- Seen: the first sync stocks 60 listings at south. Each of the other six spends all 60 writes on
  setting item-60 to item-119 from 0 to 0, raises nothing and exits with 1. So 140 listings stay sold
  out at south, and their 1,400 units aren't offered at north either. It's the same with and without
  `Retry-After`.
- Smallest case: 20 mugs and 20 teas, where south takes one write in each sync and then gives 429 with
  `Retry-After: 60`. From the second sync on, that write is tea from 0 to 0, and tea stays `10` and `0?`.

**2. A sync takes minutes if many bundles share an item and their writes are refused.**
- Input: 2,000 items with 200 to 1,000 of each, and an item `box` with 20,000. Each of 2,000 bundles is
  a box and three random items. After a clean sync with no sales, run `write-off box 1`. Both sites now
  respond to every write with 403 at once, as for tokens that can only read. Run `sync`.
- Right: exit with 1 in seconds. This shop's first sync, which stocks it, takes 2 or 3 s, and
  README.md gives 7 s for 2,500 products when a site refuses every write.
- Seen: 207 s, which is well past the minute that `receive` or the next sync waits for the folder. It
  takes 79 s if only south refuses, and north lists neither the box nor the bundles. It takes 57 s if
  south refuses while north is down. With 500 bundles, those three take 31, 15 and 10 s.

### For the owner to decide
Each of these follows README.md, NOTES.md or the ticket, and each could hurt. I saw them all. Unless it
says otherwise, the shop has 20 mugs, with 10 on each site.
- **Should a maintenance page count as down?** If south redirects, or gives a page of HTML with a 200,
  sync exits with 3 and leaves north alone. After all 20 mugs are written off, north still offers 10,
  which is the ticket's own complaint. A listing that south has oversold to -1 stops both sites too.
- **Should a listing that the ledger lacks be guarded against?** South offers 10 mugs, but they're
  missing from its listings since `init`, or mugs are taken out of `ignored` while it's down. North is
  raised to 20, so 30 are on sale. The report says 20, and in the first case sync exits with 0.
- **Should you be able to free what a site that's down holds?** Write off 10 while south is down, and
  north goes to 0 with 10 on the shelf. `forget` doesn't free them. This is NOTES.md's open question.
- **Should a plainly refused raise hold its units?** Both sites are at 0, and south gives 403 to every
  write. North gets only 10 of the 20, sync after sync, and the other 10 are on sale nowhere.
- **Should three listings that hang block the rest of their site?** With three ahead of the mug whose
  writes get no response, a sync takes 3 minutes and never lowers south's mugs, which stay at 10 after
  all are written off.
- **Should a long backlog of events be read over several syncs?** If south gives 429 with
  `Retry-After: 60` after five calls and has eight pages of events, every sync starts again from the
  first, finds it down and counts none. And a page over 16 MiB (200,000 orders) is refused, which stops
  both sites. README.md's API gives no limit for a page.
- **Should an order be counted by the contents that it was sold with?** Sell 2 of a bundle of 1 mug,
  make it 3 mugs, and sync. The count is 14 and not 18, with one warning and exit code 0.
