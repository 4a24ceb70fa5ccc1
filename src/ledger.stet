// All that's kept between runs. It's saved as one file, so the counts always match the place that
// has been reached in each site's events.
import json { Json }
import ./catalog { Catalog, Parts, count_of }
import ./limits { Bounds }
import ./offers { Listing, offered }
import ./site { Site }
import ./stock { Stock }
import ./storefront { EventNumber }

// A site's own name, and the last of its events that has been counted.
pub data Feed {
  site_name: Text,
  last_event: EventNumber,
  changed_bundles: Set<Text> = Set(),  // those that have changed while the site has been down
  // The products that have left the catalog or been ignored in that time, with their last contents.
  // One that comes back with those hasn't changed.
  retired: Map<Text, Parts> = Map(),
}

pub Feed is Json { site_name as "store" }

// `former` has the contents that products had at the last sync, where those have changed.
pub fn Feed.note_changes(edit self, goods: Catalog, former: Map<Text, Parts>) {
  claim @site_name == old @site_name and @last_event == old @last_event

  for sku, parts in former { @retired[sku] = parts }
  for sku, parts in @retired {
    if goods.products.get(sku) is some(now) and now != parts { @changed_bundles.add(sku) }
  }

  @retired.retain((sku, _) => not goods.products.has(sku))
}

// The products whose unread orders may have been sold with other contents than the catalog gives.
pub fn Feed.in_doubt(self) -> List<Text> {
  // Only an item has itself as a part.
  @changed_bundles.keys() + @retired.filter((sku, parts) => not parts.has(sku)).keys()
}

pub data Ledger {
  feeds: [Feed; 2],  // in the order of Site
  stock: Stock,
  listings: List<Listing>,
  // Those whose products have been ignored while their site has been down. They hold nothing, but
  // the site may still be selling them if the products come back.
  ignored_listings: List<Listing> = [],
  bundles: Map<Text, Parts> = Map(),  // as the catalog had them at the last reading
}

pub Ledger is Json { is_saved = true }

pub fn Ledger.site_name(self, site: Site) -> Str { @feeds[Int(site)].site_name }

pub spec fn Ledger.all_listings(self) -> [Listing] { @listings + @ignored_listings }

// What products contained at the last sync, where the catalog no longer says the same. Only the
// listings have that for an item, for a bundle that had left the catalog, or for any bundle in a
// ledger from before `bundles` was saved.
pub fn Ledger.former_contents(self, goods: Catalog) -> Map<Text, Parts> {
  var before = copy @bundles
  for listing in @listings { before[listing.sku] = listing.parts }
  before.retain((sku, parts) => goods.products.get(sku) != parts)
  before
}

pub fn Ledger.bounds_of(self, goods: Catalog, listing: Listing) -> Bounds {
  goods.limits.of(listing.sku, @site_name(listing.site))
}

// Whether this quantity is set aside for the listing and is within its maximum, and the stock
// covers every offer of its items as well as what's kept back.
pub spec fn Ledger.has_room_for(self, goods: Catalog, listing: Listing, quantity: Int) -> Bool {
  quantity <= listing.ceiling
    and (any kept in @listings { identical(kept, listing) })
    and @bounds_of(goods, listing).allows(quantity)
    and every item, _ in listing.parts {
      offered(@listings, item) + goods.kept_back(item) <= count_of(@stock.counts, item)
    }
}
