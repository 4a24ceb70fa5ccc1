// The least and the most of a product that the shop wants each listing to offer.
import json { Json }
import ./catalog { Quantity, max_quantity }

// One of the catalog's `limits`. A product or a store that's left out matches all.
pub data Entry { product: Text?, store: Text?, min: Quantity?, max: Quantity? }
  where min is not none or max is not none, "needs a min or a max",
    (min else 0) <= (max else max_quantity), "has a min above its max"

// A null in place of a name would otherwise cover every listing.
pub Entry is Json { null_is_none = false }

spec fn Entry.covers(self, product: Str, store: Str) -> Bool {
  (@product is none or @product == product) and (@store is none or @store == store)
}

// An entry's product and store.
type Scope = (Text?, Text?)

pub type Limits {
  pub readonly entries: List<Entry>,
  // The position of each scope's last entry that gives one. There may be an entry for every
  // listing, which is too many to search for each of them.
  last_minimums: Map<Scope, Size>,
  last_maximums: Map<Scope, Size>,
}
  claim is_index(@last_minimums, @entries, entry => entry.min)
  claim is_index(@last_maximums, @entries, entry => entry.max)

spec fn is_index(
  positions: Map<Scope, Size>,
  entries: [Entry],
  limit: fn(Entry) -> Quantity?,
) -> Bool {
  (every scope, at in positions {
    at < entries.size
      and scope == (entries[at].product, entries[at].store)
      and limit(entries[at]) is not none
  })
    and every at, entry in entries {
      limit(entry) is none
        or (positions.get((entry.product, entry.store)) is some(latest) and at <= latest)
    }
}

pub fn Limits.new(take entries: List<Entry>) -> Limits {
  var last_minimums = Map<Scope, Size>(), last_maximums = Map<Scope, Size>()
  for at, entry in entries {
    invariant is_index(last_minimums, entries[..at], done => done.min)
    invariant is_index(last_maximums, entries[..at], done => done.max)

    if entry.min is not none { last_minimums[(entry.product, entry.store)] = at }
    if entry.max is not none { last_maximums[(entry.product, entry.store)] = at }
  }

  Limits { entries, last_minimums, last_maximums }
}

// The limits of one listing.
pub data Bounds { min: Quantity = 0, max: Quantity? = none } where min <= (max else min)

pub spec fn Bounds.allows(self, quantity: Int) -> Bool {
  if @max is some(most) { quantity <= most } else { true }
}

pub fn Limits.of(self, product: Str, store: Str) -> Bounds {
  claim result.max == @maximum(product, store)
  claim result.min == min(@minimum(product, store) else 0, result.max else max_quantity)

  least = @minimum(product, store) else 0
  most = @maximum(product, store)
  Bounds { min: min(least, most else least), max: most }
}

fn Limits.minimum(self, product: Str, store: Str) -> Quantity? {
  claim result
    == @entries.last_where(entry => entry.covers(product, store) and entry.min is not none)?.min

  @entries[try last_covering(@last_minimums, product, store)].min
}

fn Limits.maximum(self, product: Str, store: Str) -> Quantity? {
  claim result
    == @entries.last_where(entry => entry.covers(product, store) and entry.max is not none)?.max

  @entries[try last_covering(@last_maximums, product, store)].max
}

fn last_covering(positions: Map<Scope, Size>, product: Str, store: Str) -> Size? {
  if positions.is_empty() { return none }  // Making the scopes copies both names.
  scopes: [Scope] = [(product, store), (product, none), (none, store), (none, none)]
  scopes.filter_map(scope => positions.get(scope)).max()
}
