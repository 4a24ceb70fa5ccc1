# Notes

## Open questions
- **What API do the storefronts have?** SPEC.md names none, so README.md defines a small one. A real
  site needs an adapter, or changes to src/storefront.stet.
- **Where does the stock count come from?** SPEC.md doesn't say. The shop enters deliveries and
  losses by hand, and orders that were placed before the stockroom was set up aren't counted.
- **What are "recent" sales?** Those of the last 14 days, unless the catalog gives another number.
- **Which items "limit" a bundle?** Those that ran out first for it while the stock was divided. That
  needn't be the item with the smallest count, since other products have a share of each item too.

## Rules that must always hold
1. No quantity is raised so that the units on offer, counting those inside bundles, exceed the stock.
2. Each order reduces the stock exactly once, and its cancellation gives back just what it took, once.
3. Units whose withdrawal is unconfirmed aren't offered elsewhere. Nor are those of a raise that may
   still arrive, even after a crash.
4. A write never overwrites a sale that slipped in.
5. Once the sites answer, all that can be sold is on offer, divided according to recent sales.
