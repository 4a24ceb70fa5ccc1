// Brings the ledger up to date with the storefronts.
import error
import ./catalog { Catalog }
import ./failure { Failure }
import ./ledger { Ledger }
import ./offers { Listing }
import ./site { Site }
import ./stock { Line, Order, OrderId, Stock }
import ./storefront { Placed, Snapshot, Storefront }

// Returns the canceled orders that were never counted, since they're older than the ledger. After a
// failure the ledger is only partly updated, and isn't to be saved.
pub fn catch_up(goods: Catalog, shops: [Storefront; 2], edit books: Ledger) -> List<OrderId> {
  var listings = List<Listing>(), uncounted = List<OrderId>()
  for shop in shops {
    {
      snapshot = shop.snapshot()
      uncounted += count_events(goods, shop, snapshot, edit books)
      listings += listings_in(goods, shop.site, snapshot, books.listings)
    } catch e {
      fail Failure.unreadable("can't read site {shop.site.label}: {e}")
    }
  }

  books.listings = in_catalog_order(goods, listings)
  uncounted
}

// Ties go to the earlier listing, so a site's own order could move units back and forth.
fn in_catalog_order(goods: Catalog, take listings: List<Listing>) -> List<Listing> {
  var positions = Map<Text, Size>()
  for at, sku in goods.products.keys() { positions[sku] = at }
  listings.sort_by(listing => (positions.get(listing.sku) else positions.size, Int(listing.site)))
  listings
}

// This stops at the snapshot's last event. A later cancellation may have put units back on offer,
// and counting them as stock beside the older listings would offer them twice.
fn count_events(
  goods: Catalog,
  shop: Storefront,
  snapshot: Snapshot,
  edit books: Ledger,
) -> List<OrderId> {
  edit feed = books.feeds[Int(shop.site)]
  if snapshot.store != feed.store {
    fail error.other("it's the store {snapshot.store}, but the ledger expects {feed.store}")
  }

  var uncounted = List<OrderId>()
  for event in shop.events(feed.last_event, snapshot.last_event) {
    match event {
      :order(placed) => {
        id = OrderId { site: shop.site, id: placed.order }
        order = order_of(goods, placed, Clock.now())
        books.stock.record_order(id, order)
        if order.lines.any(line => line.parts.any((item, _) => not books.stock.is_in_range(item))) {
          fail error.other("its order {placed.order} takes a count out of range")
        }
      }
      :cancellation(canceled) => {
        id = OrderId { site: shop.site, id: canceled.order }
        if not books.stock.has_seen(id) { uncounted.push(id) }
        books.stock.cancel_order(id)
      }
    }
  }

  feed.last_event = snapshot.last_event
  uncounted
}

fn order_of(goods: Catalog, placed: Placed, now: Moment) -> Order {
  var lines = List<Line>()
  for line in placed.lines {
    parts = goods.parts_of(line.sku) else continue
    lines.push(Line { sku: line.sku, quantity: line.quantity, parts })
  }

  // An order that's dated in the future would otherwise stay recent for too long.
  Order { placed_at: min(placed.placed_at, now), lines }
}

// A site's listings, along with those that held units before and are missing from the snapshot.
fn listings_in(
  goods: Catalog,
  site: Site,
  snapshot: Snapshot,
  earlier: [Listing],
) -> List<Listing> {
  var current = Map<Text, Listing>()
  for listed in snapshot.listings {
    parts = goods.parts_of(listed.sku) else continue
    current[listed.sku] = Listing(site, listed.sku, parts, listed.version, listed.quantity)
  }

  for known in earlier {
    if known.site != site or goods.is_ignored(known.sku) { continue }
    if edit current.get(known.sku) is some(listing) {
      listing.follow(known)
    } else if known.ceiling > 0 {
      current[known.sku] = known.as_missing(goods.products.get(known.sku) else known.parts)
    }
  }

  current.values()
}
