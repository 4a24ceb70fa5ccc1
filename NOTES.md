# Notes

## Open questions
- Should rule 14 cover the time that a sync spends dividing? The time limit counts only waits for a site.
  If thousands of bundles share an item and their writes are refused at once, a sync divides again and
  again: about a minute for 2,000 at one site. That's bug 2 of the first review in REVIEWS.md, which the
  ticket leaves as it is.

## Rules that must always hold
1. No quantity is raised above its maximum, or so that an item's units on offer, counting those inside
   bundles and unconfirmed ones, exceed its stock less what's kept back.
2. Each order reduces the stock exactly once, and its cancellation gives back just what it took, once.
3. Units whose withdrawal is unconfirmed aren't offered elsewhere. Nor are those of a raise that may
   still arrive, even after a crash, or those of a listing that's stuck, has gone missing or is on a
   site that's down.
4. A write never overwrites a sale that slipped in.
5. Once the sites answer, all that can be sold within the maximums, and isn't kept back, is on offer.
   Minimums go out first, and the rest is divided according to recent sales.
6. A sync that reads a site ends with more of an item on offer than its stock less what's kept back
   only if all of those units are on stuck or missing listings, or on a site that's down.
7. `forget` of a listing that isn't missing frees nothing by itself.
8. An ignored product's quantity or version never changes an answer.
9. After a sync that exits with 0, a listing is below its minimum only if one more couldn't be made from
   the unoffered units that aren't kept back, together with those that other listings have beyond their
   minimums.
10. One site being down never stops the other's orders from being counted, or its listings from being
    updated.
11. A site that's back needs nothing from the shop: the next sync catches up with it, and divides between
    both again.
12. Whatever a bundle is changed into, each order that may have been sold with its old contents draws one
    warning.
13. What a site that's down last held of a product in the catalog comes off the stock, however long it's
    down, and is never offered elsewhere. That's so even if the product was ignored for a while since the
    site was last read.
14. However one site's writes fail, a sync ends within minutes, and the other site is updated.

## Other rules
- The storefronts have the API that README.md defines. A site with another needs an adapter.
- The shop enters deliveries and losses by hand, and orders from before `init` aren't counted.
- Recent sales are those of the last 14 days, unless the catalog gives another number.
- Minimums go out one at a time, to the listing with the fewest so far, and then to the one with the
  most recent sales. The rules for stuck and missing listings outrank them.
- The Sainte-Laguë method goes on from those quantities, so a minimum counts toward a listing's share.
  A listing's weight is its recent sales on its own site, plus one.
- In both stages, a tie goes to the earlier product in the catalog (items before bundles), and then to
  site A.
- A bundle is limited by the items that were short at the first turn that it couldn't take in the
  division, even a turn for its minimum. They needn't be those with the smallest counts. If it's stuck
  on one site, that goes by its listing on the other.
- A listing that can't be lowered to its maximum is stuck like any other. For "Limited by", it counts
  as at its maximum if that's the share that it couldn't be lowered to.
- A null in `keep_back` or `limits` is a mistake, and isn't taken for a key that's left out. So is a
  number with a point or an exponent, even `2.0`.
- `sync` checks each `store` in `limits` against the names that `init` saw, before it calls a site.
- A canceled order isn't a sale. An order that's dated in the future counts from when it was read.
- An order is counted by the bundle's contents at the sync that first reads it. It draws one
  warning for each of its bundles that has changed since the last sync that read its site, or since
  `init`, even if it's placed during this sync or already canceled.
- A bundle that's ignored and then put back as it was, all while a site is down, hasn't changed for that
  site. One that had other contents in between has. An item that's now ignored draws no warning.
- A cancellation of an order from before `init` adds nothing to the stock, and draws one warning.
- What the sites have on offer at `init` is held like any other quantity, so `init` too refuses a
  product that the catalog lacks.
- A product that a site doesn't list gets no share there. Listings are never created.
- A listing that goes missing keeps all that it held, as a quantity or as an unconfirmed raise, and
  also holds what later cancellations may have put back on it. Each sync tries to write 0 to it, and
  exits with 1 until that's confirmed, the listing is back, or the shop runs `forget`. If it holds
  nothing it draws no warning, and may come back at any version. Here rule 3 outranks rule 5.
- What missing listings hold comes off the stock before it's divided, so others may be lowered for
  it. A sale from a missing listing doesn't reduce what it holds.
- Each round finds afresh which listings are stuck. A lowering that gets a 412 counts, and so does one
  that isn't tried because its site has been given up on. So others may give way in one round, and get
  their units back in the next.
- If the last lowering at a site got a 429, no listing there is raised in that round beyond the share that
  it would have had with none stuck. So units that a bundle frees in giving way may stay off sale until the
  site takes writes again.
- A stuck listing's warning gives the share that it couldn't be lowered to.
- A product holds nothing while it's in `ignored`, and its listings are left alone. The ledger drops each
  of them at the first sync that reads its site. Until then, `forget` can still name it.
- A quantity that was changed by hand on a site is put back to its share at the next sync.
- A count can go below zero, by a loss or an oversold order. The item is then withdrawn, and each
  sync warns of it without changing its exit code.
- `receive` and `write-off` don't call the sites, so offers can exceed the stock from a loss until the
  next sync.
- Each call is tried up to three times, for 10 s each.
- A 412 counts toward a site's time limit like any other failed write. So do the failed tries of a write
  that's confirmed in the end. The try that's confirmed doesn't, however slow it is.
- A raise that failed, even by a plain refusal, holds its units until the listing's version changes. So
  does one that wasn't tried because its site had been given up on.
- A site is refused if its store's name isn't the one that `init` saw, if its events have a gap, or
  if its events have gone back, or a version has without `forget`. If a site was reset for good,
  remove ledger.json and start again from `init`.
- A response whose body breaks off counts as none, so its site is down. So is a site whose response is
  over 16 MiB, or has an event of an unknown type or with a bad date. A bad quantity or version, or a
  product that's listed twice, is refused instead. Failed writes never make a site down.
- A listing that shows less than zero is reported as 0, and isn't written to if that's its share. An
  order's quantity below zero is refused.
- The listings of a site that's down hold what they did at its last reading or write, by the catalog's
  present contents for a bundle. One that's missing and holds nothing still shows `-`.
- A site that goes down in a later round is down from then on. If that leaves neither, or a site is
  refused in a later round, the sync stops there, reports the round before and exits with 1. Each site
  that's down still gets its line and its `?`s, and "Limited by" is from that round's division.
- A sync that exits with 3 prints one line, which gives the refusal or both sites' reasons.
- A sync prints none of the HTTP client's own lines about tries that got no response, so that a site
  that's down has just one. The runtime's warnings about a failed TLS handshake can't be turned off.
- A sync names one listing whose version has gone back at a time. One that exits with 3 uses up no
  `forget`, so several can be given in turn. Nor is one used up while its listing's site is down.
- A listing that's taken as new after `forget` holds nothing for a raise that was sent to the old one.
- The ledger keeps every order's id for good, and the lines of each that stands (about 170 bytes for
  an order of one line).
- So that totals fit in 64 bits, a quantity or a delivered count is at most 1,000,000,000, a bundle
  holds at most 10,000 of an item, and `recent_days` is at most 36,500. A ledger or an order that
  puts a count beyond 10^18 either way is refused.
- If cancellations take a count, less what's kept back, above 1,000,000,000, only minimums can put more
  than that on offer.
