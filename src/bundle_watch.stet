// Which orders draw the warning that a bundle has changed. An order is counted by the catalog at
// the sync that first reads it, but it may have been sold at any time since its site was last read.
// So a new order draws a warning for each product in it that, in that time:
// - has had other contents than it has now, or
// - was a bundle and is now ignored.
import json { Json }
import ./catalog { Catalog, Parts }
import ./ledger { Ledger }
import ./site { Site }

// What has become of the products since a site was last read. Its `Feed` keeps this while it's
// down.
pub type Changes {
  // Those that have been given other contents, even if they were then changed back.
  altered: Set<Text> = Set(),
  // Those that have left the catalog or been ignored, with their last contents. One that comes back
  // with those hasn't changed.
  retired: Map<Text, Parts> = Map(),
}

pub Changes is Json { altered as "changed_bundles" }

pub fn Changes.new() -> Changes { Changes {} }

fn Changes.is_in_doubt(self, sku: Str) -> Bool {
  // Only an item has itself as a part.
  @altered.has(sku) or (@retired.get(sku) is some(parts) and not parts.has(sku))
}

// These changes, followed by the step from the `former` contents to those in the catalog.
fn Changes.followed_by(self, former: Map<Text, Parts>, goods: Catalog) -> Changes {
  var last_contents = copy @retired
  for sku, parts in former { last_contents[sku] = parts }

  var altered = copy @altered
  for sku, parts in last_contents {
    if goods.products.get(sku) is some(now) and now != parts { altered.add(sku) }
  }

  Changes { altered, retired: last_contents.filter((sku, _) => not goods.products.has(sku)) }
}

// What products contained at the last sync, where the catalog no longer says the same. Only the
// listings have that for an item, for a bundle that had left the catalog, or for any bundle in a
// ledger from before `bundles` was saved.
fn former_contents(goods: Catalog, books: Ledger) -> Map<Text, Parts> {
  var before = copy books.bundles
  for listing in books.listings { before[listing.sku] = listing.parts }
  before.retain((sku, parts) => goods.products.get(sku) != parts)
  before
}

// The changes that one sync warns of. They're those that its first round found, since that round
// clears them from the ledger, and a later one can still read orders with the old contents.
pub type Watch { by_site: Map<Site, Changes> = Map() }

pub fn Watch.new() -> Watch { Watch {} }

// Adds the changes since the last sync to each site's. Call this before a round reads any orders or
// replaces the listings.
pub fn Watch.note_changes(edit self, goods: Catalog, edit books: Ledger) {
  claim identical(books, Ledger { ..old books, feeds: books.feeds, bundles: books.bundles })
  claim every at, feed in books.feeds { feed.is_at_same_place((old books).feeds[at]) }

  former = former_contents(goods, books)
  for site in Site.all {
    edit changes = books.feeds[Int(site)].changes.value
    changes = changes.followed_by(former, goods)
    if not @by_site.has(site) { @by_site[site] = changes }
  }

  books.bundles = goods.bundles()
}

// Whether a new order of this product draws a warning.
pub fn Watch.warns_of(self, site: Site, sku: Str) -> Bool { @by_site[site].is_in_doubt(sku) }
