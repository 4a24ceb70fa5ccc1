// Brings the ledger up to date with the storefronts.
import error
import ./catalog { Catalog }
import ./failure { Failure }
import ./ledger { Ledger }
import ./offers { Listing }
import ./site { Site }
import ./stock { Line, Order, OrderId, Stock }
import ./storefront { Placed, Snapshot, Storefront }

type BySku = Map<(Site, Text), Listing>

// Returns the canceled orders that were never counted, since they're older than the ledger. After a
// failure the ledger is only partly updated, and isn't to be saved.
pub fn catch_up(goods: Catalog, shops: [Storefront; 2], edit books: Ledger) -> List<OrderId> {
  earlier: BySku = Map.of(books.listings, listing => ((listing.site, listing.sku), listing))
  var current: BySku = Map(), uncounted = List<OrderId>()
  for shop in shops {
    {
      snapshot = shop.snapshot()
      uncounted += count_events(goods, shop, snapshot, edit books)
      for listing in listings_in(goods, shop.site, snapshot, earlier) {
        current[(shop.site, listing.sku)] = listing
      }
    } catch e {
      fail Failure.unreadable("can't read site {shop.site.label}: {e}")
    }
  }

  // Ties go to the earlier listing, so a site's own order could move units back and forth.
  books.listings =
    goods.products.keys().flat_map(sku => { Site.all.filter_map(site => current.get((site, sku))) })
  uncounted
}

// This stops at the snapshot's last event. A later cancellation may have put units back on offer,
// and counting them as stock beside the older listings would offer them twice.
fn count_events(
  goods: Catalog,
  shop: Storefront,
  snapshot: Snapshot,
  edit books: Ledger,
) -> List<OrderId> {
  edit feed = books.feeds[Int(shop.site)]
  if snapshot.store != feed.store {
    fail error.other("it's the store {snapshot.store}, but the ledger expects {feed.store}")
  }

  var uncounted = List<OrderId>()
  for event in shop.events(feed.last_event, snapshot.last_event) {
    match event {
      :order(placed) => {
        id = OrderId { site: shop.site, id: placed.order }
        order = order_of(goods, placed, Clock.now())
        books.stock.record_order(id, order)
        if order.lines.any(line => line.parts.any((item, _) => not books.stock.is_in_range(item))) {
          fail error.other("its order {placed.order} takes a count out of range")
        }
      }
      :cancellation(canceled) => {
        id = OrderId { site: shop.site, id: canceled.order }
        if not books.stock.has_seen(id) { uncounted.push(id) }
        books.stock.cancel_order(id)
      }
    }
  }

  feed.last_event = snapshot.last_event
  uncounted
}

fn order_of(goods: Catalog, placed: Placed, now: Moment) -> Order {
  var lines = List<Line>()
  for line in placed.lines {
    parts = goods.parts_of(line.sku) else continue
    lines.push(Line { sku: line.sku, quantity: line.quantity, parts })
  }

  // An order that's dated in the future would otherwise stay recent for too long.
  Order { placed_at: min(placed.placed_at, now), lines }
}

fn listings_in(goods: Catalog, site: Site, snapshot: Snapshot, earlier: BySku) -> List<Listing> {
  var listings = List<Listing>()
  for listed in snapshot.listings {
    parts = goods.parts_of(listed.sku) else continue
    var listing = Listing(site, listed.sku, parts, listed.version, listed.quantity)
    if earlier.get((site, listed.sku)) is some(known) { listing.follow(known) }
    listings.push(listing)
  }

  listings
}
