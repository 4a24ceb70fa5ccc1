# Notes

## Rules that must always hold
1. No quantity is raised above its maximum, or so that an item's units on offer, counting those inside
   bundles and unconfirmed ones, exceed its stock less what's kept back.
2. Each order reduces the stock exactly once, and its cancellation gives back just what it took, once.
3. Units whose withdrawal is unconfirmed aren't offered elsewhere. Nor are those of a raise that may
   still arrive, even after a crash, or those of a listing that's stuck or has gone missing. Nor is what
   a site that's down last held of a product in the catalog, however long it's down, and even if the
   product was ignored for a while since the site was last read.
4. A write never overwrites a sale that slipped in.
5. Once the sites answer, all that can be sold within the maximums, and isn't kept back, is on offer.
   Minimums go out first, and the rest is divided according to recent sales. So after a sync that exits
   with 0, a listing is below its minimum only if one more couldn't be made from the unoffered units
   that aren't kept back, together with those that other listings have beyond their minimums. Rule 3
   outranks this one.
6. A sync that reads a site ends with more of an item on offer than its stock less what's kept back
   only if all of those units are on stuck or missing listings, or on a site that's down.
7. `forget` of a listing that isn't missing frees nothing by itself.
8. An ignored product's quantity or version never changes an answer.
9. While one site is down, the other's orders are counted and its listings are updated. A site that's
   back needs nothing from the shop: the next sync catches up with it, and divides between both again.
10. Whatever a bundle is changed into, each order that may have been sold with its old contents draws one
    warning.
11. However one site's writes fail, a sync waits for it no more than minutes, and the other site is
    updated.

## Other rules
### Counting
- A canceled order isn't a sale. An order that's dated in the future counts from when it was read.
- A cancellation of an order from before `init` adds nothing to the stock, and draws one warning.
- An order draws a warning for each of its bundles that has changed, even if it's placed during the sync
  or is already canceled. Until a site's first sync, a change is one since `init`.
- A bundle that's ignored and then put back as it was, all while a site is down, hasn't changed for that
  site. One that had other contents in between has. An item that's now ignored draws no warning.
- A count can go below zero, by a loss or an oversold order. The item is then withdrawn, and each
  sync warns of it without changing its exit code.
- The ledger keeps every order's id for good, and the lines of each that stands (about 170 bytes for
  an order of one line).

### Dividing
- Minimums go out one at a time, to the listing with the fewest so far, and then to the one with the
  most recent sales. The Sainte-Laguë method goes on from those quantities, so a minimum counts toward a
  listing's share. A listing's weight is its recent sales on its own site, plus one. In both stages, a
  tie goes to the earlier product in the catalog (items before bundles), and then to site A.
- A product that a site doesn't list gets no share there.
- A quantity that was changed by hand on a site is put back to its share at the next sync.
- A bundle is limited by the items that were short at the first turn that it couldn't take in the
  division, even a turn for its minimum. They needn't be those with the smallest counts. If it's stuck
  on one site, that goes by its listing on the other. If a site is down, it goes by the site that answers.
- "Limited by" passes over a listing whose share is its maximum. It says `(maximum)` if the bundle's other
  listing is also at its maximum, or is stuck, missing or not listed.
- The report has a "Kept back" column only if `keep_back` names an item. Neither a `!` nor an item that's
  withdrawn for `keep_back` draws a warning or changes the exit code.

### Writing
- Each call is tried up to three times, for 10 s each.
- Every try of a write that isn't confirmed counts toward its site's time limit, whatever the response, and
  so does the wait before the next. That's so even if a later try is confirmed. The try that's confirmed
  doesn't count, however slow it is. Failed writes never make a site down.
- Each round goes through the listings in the catalog's order. It tries the stuck ones first, and if nothing
  has changed, rewrites none of those that gave way. One that can't be lowered to its new share is stuck too.
- A raise that failed, even by a plain refusal, holds its units until the listing's version changes. So
  does one that wasn't tried because its site had been given up on. If the listing's share is still at least
  that much, the next round or sync raises it with no other write to it first. If the share has shrunk, the
  raise is first called off, by writing the quantity that's already there, or less.
- Each round finds afresh which listings are stuck. A lowering that gets a 412 counts, and so does one
  that isn't tried because its site has been given up on. So others may give way in one round, and get
  their units back in the next.
- A stuck listing's warning gives the share that it couldn't be lowered to. If that's its maximum, it
  counts as at its maximum for "Limited by".
- If the last lowering at a site got a 429, no listing there is raised in that round beyond the share that
  it would have had with none stuck. So units that a bundle frees in giving way may stay off sale until the
  site takes writes again.

### Listings that are missing, ignored or listed again
- What the sites have on offer at `init` is held like any other quantity, so `init` too refuses a
  product that the catalog lacks.
- A listing that goes missing keeps all that it held, whatever it then sells, and also holds what later
  cancellations may have put back on it. Others may be lowered for it. Each sync tries to write 0 to it,
  and exits with 1 until that's confirmed, the listing is back, or the shop runs `forget`.
- A missing listing that holds nothing draws no warning, shows as `-` even while its site is down, and
  may come back at any version.
- An ignored product's listings hold nothing, even on a site that's down, and are never written to. The
  ledger drops each of them at the first sync that reads its site. Until then, `forget` can still name it.
- A sync names one listing whose version has gone back at a time. One that exits with 3 uses up no
  `forget`, so several can be given in turn.
- A listing that's taken as new after `forget` holds nothing for a raise that was sent to the old one.

### Sites that are down or refused
- A site is down if its response breaks off, is over 16 MiB, or has an event of an unknown type or with a
  bad date. Redirects aren't followed.
- A site is refused if its name isn't the one that `init` saw, if its events have a gap or have gone back,
  if it lists a product twice, or if it gives a bad quantity or version, such as an order's quantity below
  zero. If a site was reset for good, remove ledger.json and start again from `init`.
- A listing that shows less than zero is reported as 0, and isn't written to if that's its share.
- A bundle on a site that's down holds its units by the catalog's present contents.
- If a later round finds neither site up, or a site is refused in it, the sync stops there, reports the
  round before and exits with 1. Each site that's down still gets its line and its `?`s, and "Limited by"
  is from that round's division.
- A sync that exits with 3 prints one line, which gives the refusal or both sites' reasons.
- A site that's down gets just one warning, and none for its listings. A sync prints none of the HTTP
  client's own lines about tries that got no response, but the runtime's warnings about a failed TLS
  handshake can't be turned off.

### The catalog and the ranges of numbers
- A command exits with 2, and changes nothing, if the catalog has:
  - a name in `keep_back` that isn't an item, or a `product` in `limits` that's unknown or ignored;
  - a number in either key that isn't a whole one from 0 to 1,000,000,000, or has a point or an exponent,
    even `2.0`;
  - a null in either key, which isn't taken for a key that's left out;
  - an entry with an unknown key, with neither `min` nor `max`, or with its `min` above its `max`;
  - a `store` that's neither site's name. Only `init` and `sync` check this, and `sync` goes by the names
    that `init` saw, before it calls a site.
- So that totals fit in 64 bits, a quantity or a delivered count is at most 1,000,000,000, a bundle
  holds at most 10,000 of an item, and `recent_days` is at most 36,500. A ledger or an order that
  puts a count beyond 10^18 either way is refused.
- If cancellations take a count, less what's kept back, above 1,000,000,000, only minimums can put more
  than that on offer.
