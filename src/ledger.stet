// All that's kept between runs. It's saved as one file, so the counts always match the place that
// has been reached in each site's events.
import format { Flat }
import json { Json }
import ./bundle_watch { Changes }
import ./catalog { Catalog, Parts, count_of }
import ./limits { Bounds }
import ./offers { Listing, offered }
import ./site { Site }
import ./stock { Stock }
import ./storefront { EventNumber }

// A site's own name, and the last of its events that has been counted.
pub data Feed { site_name: Text, last_event: EventNumber, changes: Flat<Changes> = Flat(Changes()) }

pub Feed is Json { site_name as "store" }

pub spec fn Feed.is_at_same_place(self, other: Feed) -> Bool {
  @site_name == other.site_name and @last_event == other.last_event
}

// Records that the site has been read, which leaves no order from before the catalog's changes.
pub fn Feed.advance(edit self, last_event: EventNumber) {
  self = Feed { ..self, last_event, changes: Flat(Changes()) }
}

pub data Ledger {
  feeds: [Feed; 2],  // in the order of Site
  stock: Stock,
  listings: List<Listing>,
  // Those whose products have been ignored while their site has been down. They hold nothing, but
  // the site may still be selling them if the products come back.
  ignored_listings: List<Listing> = [],
  bundles: Map<Text, Parts> = Map(),  // as the catalog had them at the last sync, for bundle_watch
}

pub Ledger is Json { is_saved = true }

pub fn Ledger.site_name(self, site: Site) -> Str { @feeds[Int(site)].site_name }

pub spec fn Ledger.all_listings(self) -> [Listing] { @listings + @ignored_listings }

pub fn Ledger.bounds_of(self, goods: Catalog, listing: Listing) -> Bounds {
  goods.limits.of(listing.sku, @site_name(listing.site))
}

// Whether this quantity is set aside for the listing and is within its maximum, and the stock
// covers every offer of its items as well as what's kept back.
pub spec fn Ledger.has_room_for(self, goods: Catalog, listing: Listing, quantity: Int) -> Bool {
  quantity <= listing.ceiling
    and (any kept in @listings { identical(kept, listing) })
    and @bounds_of(goods, listing).allows(quantity)
    and every item, _ in listing.parts {
      offered(@listings, item) + goods.kept_back(item) <= count_of(@stock.counts, item)
    }
}
