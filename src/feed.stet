// How far each site's orders have been read, and which of the rest draw the warning that a bundle
// has changed.
//
// An order is counted by the catalog at the sync that first reads it, but it may have been sold at
// any time since its site was last read. So a new order draws a warning for each product in it
// that, in that time:
// - has had other contents than it has now, or
// - was a bundle and is now ignored.
import json { Json }
import ./catalog { Catalog, Parts }
import ./ledger { Ledger }
import ./site { Site }
import ./storefront { EventNumber }

pub type Feed {
  pub readonly site_name: Text,
  pub readonly last_event: EventNumber,  // the last that has been counted
  // The products that have been given other contents since then, even if they were changed back.
  altered: Set<Text> = Set(),
  // Those that have left the catalog or been ignored since then, with their last contents. One that
  // comes back with those hasn't changed.
  retired: Map<Text, Parts> = Map(),
}

pub Feed is Json { site_name as "store", altered as "changed_bundles" }

// The feed of a site that has just been read.
pub fn Feed.new(site_name: Str, last_event: EventNumber) -> Feed { Feed { site_name, last_event } }

pub spec fn Feed.is_new_at(self, site_name: Text, last_event: EventNumber) -> Bool {
  self == Feed { site_name, last_event }
}

pub spec fn Feed.is_at_same_place(self, other: Feed) -> Bool {
  @site_name == other.site_name and @last_event == other.last_event
}

fn Feed.is_in_doubt(self, sku: Str) -> Bool {
  // Only an item has itself as a part.
  @altered.has(sku) or (@retired.get(sku) is some(parts) and not parts.has(sku))
}

// This feed, after the step from the `former` contents to those in the catalog.
fn Feed.after_change(self, former: Map<Text, Parts>, goods: Catalog) -> Feed {
  claim result.is_at_same_place(self)

  var last_contents = copy @retired
  for sku, parts in former { last_contents[sku] = parts }

  var altered = copy @altered
  for sku, parts in last_contents {
    if goods.products.get(sku) is some(now) and now != parts { altered.add(sku) }
  }

  Feed { ..self, altered, retired: last_contents.filter((sku, _) => not goods.products.has(sku)) }
}

// What products contained at the last sync, where the catalog no longer says the same. Only the
// listings have that for an item, for a bundle that had left the catalog, or for any bundle in a
// ledger from before `bundles` was saved.
fn former_contents(goods: Catalog, books: Ledger) -> Map<Text, Parts> {
  var before = copy books.bundles
  for listing in books.listings { before[listing.sku] = listing.parts }
  before.retain((sku, parts) => goods.products.get(sku) != parts)
  before
}

// The feeds as a sync's first round found them. That round starts them afresh in the ledger, but a
// later one can still read orders that were sold with the old contents.
pub type Watch { feeds: Map<Site, Feed> = Map() }

pub fn Watch.new() -> Watch { Watch {} }

// Adds the changes since the last sync to each site's feed. Call this before a round reads any
// orders or replaces the listings.
pub fn Watch.note_changes(edit self, goods: Catalog, edit books: Ledger) {
  claim identical(books, Ledger { ..old books, feeds: books.feeds, bundles: books.bundles })
  claim every at, feed in books.feeds { feed.is_at_same_place((old books).feeds[at]) }

  former = former_contents(goods, books)
  for site in Site.all {
    edit feed = books.feeds[Int(site)]
    feed = feed.after_change(former, goods)
    if not @feeds.has(site) { @feeds[site] = feed }
  }

  books.bundles = goods.bundles()
}

// Whether a new order of this product draws a warning.
pub fn Watch.warns_of(self, site: Site, sku: Str) -> Bool { @feeds[site].is_in_doubt(sku) }
