// The least and the most of a product that the shop wants each listing to offer.
import json { Json }
import ./catalog { Quantity }

// One of the catalog's `limits`. A product or a store that's left out matches all.
pub data Entry { product: Text?, store: Text?, max: Quantity? } where max is not none, "needs a max"

// A null in place of a name would otherwise cover every listing.
pub Entry is Json { null_is_none = false }

// An entry's product and store.
type Scope = (Text?, Text?)

pub type Limits {
  pub readonly entries: List<Entry>,
  // The position of each scope's last entry that gives one. There may be an entry for every
  // listing, which is too many to search for each of them.
  last_maximums: Map<Scope, Size>,
}

pub fn Limits.new(take entries: List<Entry>) -> Limits {
  var last_maximums = Map<Scope, Size>()
  for at, entry in entries {
    if entry.max is not none { last_maximums[(entry.product, entry.store)] = at }
  }

  Limits { entries, last_maximums }
}

// The limits of one listing.
pub data Bounds { max: Quantity? = none }

pub fn Limits.of(self, product: Str, store: Str) -> Bounds {
  Bounds {
    max: if last_covering(@last_maximums, product, store) is some(at) {
      @entries[at].max
    } else {
      none
    },
  }
}

fn last_covering(positions: Map<Scope, Size>, product: Str, store: Str) -> Size? {
  scopes: [Scope] = [(product, store), (product, none), (none, store), (none, none)]
  scopes.filter_map(scope => positions.get(scope)).max()
}
