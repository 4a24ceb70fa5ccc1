// All that's kept between runs. It's saved as one file, so the counts always match the place that
// has been reached in each site's events.
import json { Json }
import ./catalog { Catalog, Parts, count_of }
import ./limits { Bounds }
import ./offers { Listing, offered }
import ./stock { Stock }
import ./storefront { EventNumber }

// A site's own name, and the last of its events that has been counted.
pub data Feed {
  store: Text,
  last_event: EventNumber,
  changed_bundles: Set<Text> = Set(),  // those that have changed while the site has been down
}

pub data Ledger {
  feeds: [Feed; 2],  // in the order of Site
  stock: Stock,
  listings: List<Listing>,
  bundles: Map<Text, Parts> = Map(),  // as the catalog had them at the last reading
}

pub Ledger is Json { is_saved = true }

// The bundles whose contents have changed since the last reading. Only its listings have those of a
// bundle that had left the catalog, or of any bundle in a ledger from before `bundles` was saved.
pub fn Ledger.changed_bundles(self, goods: Catalog) -> List<Text> {
  var before = copy @bundles
  for listing in @listings {
    if not goods.items.has(listing.sku) { before[listing.sku] = listing.parts }
  }

  goods.bundles().filter((sku, parts) => before.get(sku) is some(was) and was != parts).keys()
}

pub fn Ledger.bounds_of(self, goods: Catalog, listing: Listing) -> Bounds {
  goods.limits.of(listing.sku, @feeds[Int(listing.site)].store)
}

// Whether this quantity is set aside for the listing and is within its maximum, and the stock
// covers every offer of its items as well as what's kept back.
pub spec fn Ledger.has_room_for(self, goods: Catalog, listing: Listing, quantity: Int) -> Bool {
  quantity <= listing.ceiling
    and (any kept in @listings { identical(kept, listing) })
    and @bounds_of(goods, listing).allows(quantity)
    and every item, _ in listing.parts {
      offered(@listings, item) + goods.kept_back(item) <= count_of(@stock.counts, item)
    }
}
