// All that's kept between runs. It's saved as one file, so the counts always match the place that
// has been reached in each site's events.
import json { Json }
import ./catalog { Catalog, Parts, count_of }
import ./feed { Feed }
import ./limits { Bounds }
import ./offers { Listing, offered }
import ./site { Site }
import ./stock { Stock }

pub data Ledger {
  feeds: [Feed; 2],  // in the order of Site
  stock: Stock,
  listings: List<Listing>,
  ignored_listings: List<Listing> = [],  // those that `set_listings` has put aside
  // as the catalog had them at the last sync, which feed.stet compares
  bundles: Map<Text, Parts> = Map(),
}

pub Ledger is Json { is_saved = true }

pub fn Ledger.site_name(self, site: Site) -> Str { @feeds[Int(site)].site_name }

pub fn Ledger.bounds_of(self, goods: Catalog, listing: Listing) -> Bounds {
  goods.limits.of(listing.sku, @site_name(listing.site))
}

// Whether this quantity is set aside for the listing and is within its maximum, and the stock
// covers every offer of its items as well as what's kept back.
pub spec fn Ledger.has_room_for(self, goods: Catalog, listing: Listing, quantity: Int) -> Bool {
  quantity <= listing.ceiling
    and (any kept in @listings { identical(kept, listing) })
    and @bounds_of(goods, listing).allows(quantity)
    and every item, _ in listing.parts {
      offered(@listings, item) + goods.kept_back(item) <= count_of(@stock.counts, item)
    }
}

// ## Listings
// A listing whose product is ignored holds nothing and gets no share, so it's kept out of
// `listings`. But while its site is down, the site may still be selling it, and it has to hold its
// units again if the product comes back. So it waits in `ignored_listings` until a reading of its
// site drops it.

pub spec fn Ledger.all_listings(self) -> [Listing] { @listings + @ignored_listings }

pub fn Ledger.copy_listings(self) -> List<Listing> {
  claim identical(result, @all_listings())

  @listings + @ignored_listings
}

// Replaces all of the listings, and puts aside those that the catalog ignores.
pub fn Ledger.set_listings(edit self, goods: Catalog, take listings: List<Listing>) {
  claim @is_same_but_for_listings(old self)
  claim every given in old listings {
    if goods.is_ignored(given.sku) {
      any kept in @ignored_listings { identical(kept, given) }
    } else {
      any kept in @listings { identical(kept, given) }
    }
  }

  claim every kept in @listings {
    any given in old listings { identical(kept, given) }
  }

  @ignored_listings = listings.filter(listing => goods.is_ignored(listing.sku))
  listings.retain(listing => not goods.is_ignored(listing.sku))
  @listings = in_catalog_order(goods, listings)
}

spec fn Ledger.is_same_but_for_listings(self, was: Ledger) -> Bool {
  identical(self, Ledger { ..was, listings: @listings, ignored_listings: @ignored_listings })
}

// Ties go to the earlier listing, so a site's own order could move units back and forth.
fn in_catalog_order(goods: Catalog, take listings: List<Listing>) -> List<Listing> {
  claim is_permutation(result, old listings)

  var positions = Map<Text, Size>()
  for at, sku in goods.products.keys() { positions[sku] = at }
  listings.sort_by(listing => (positions.get(listing.sku) else positions.size, Int(listing.site)))
  listings
}

// A listing that's missing is dropped, and any other may be taken as new at the next reading.
// Returns whether it was missing, or none if the ledger doesn't have it.
pub fn Ledger.forget(edit self, site: Site, product: Str) -> Bool? {
  claim if result is none {
    identical(self, old self)
  } else {
    @has_forgotten(old self, site, product)
  }

  is_put_aside = not @listings.any(listing => listing.is_for(site, product))
  edit listings = if is_put_aside { @ignored_listings } else { @listings }
  at = try listings.find_where(listing => listing.is_for(site, product))
  was_missing = listings[at].is_missing
  if was_missing { listings.remove(at) } else { listings[at].may_be_relisted = true }
  was_missing
}

// Only this listing has changed, and none has been put aside or brought back.
pub spec fn Ledger.has_forgotten(self, was: Ledger, site: Site, product: Str) -> Bool {
  @is_same_but_for_listings(was)
    and (identical(@listings, was.listings) or identical(@ignored_listings, was.ignored_listings))
    and forgets_one(site, product, was.all_listings(), @all_listings())
}

// Nothing changes but this listing. It goes if it's missing, and otherwise holds all that it did.
spec fn forgets_one(site: Site, product: Str, was: [Listing], now: [Listing]) -> Bool {
  any at, named in was {
    named.sku == product
      and named.site == site
      and if named.is_missing {
        identical(now, was.without(at))
      } else {
        now.size == was.size and every other, kept in now {
          identical(kept, if other == at { named.as_forgotten() } else { was[other] })
        }
      }
  }
}
