// Brings the ledger up to date with the storefronts.
import error
import ./catalog { Catalog }
import ./failure { Failure }
import ./ledger { Feed, Ledger }
import ./merge
import ./offers { Listing }
import ./site { Site }
import ./stock { Line, Order, OrderId, Stock, units_ordered }
import ./storefront { Event, Placed, Snapshot, Storefront }

// Returns the canceled orders that were never counted, since they're older than the ledger. After a
// failure the ledger is only partly updated, and isn't to be saved.
pub fn catch_up(goods: Catalog, shops: [Storefront; 2], edit books: Ledger) -> List<OrderId> {
  var listings = List<Listing>(), uncounted = List<OrderId>()
  for shop in shops {
    {
      edit feed = books.feeds[Int(shop.site)]
      snapshot = shop.snapshot()
      events = new_events(shop, feed, snapshot)
      returned = books.stock.quantities_in(canceled_in(shop.site, events))
      listings += merge.listings(goods, shop.site, snapshot, books.listings, returned)
      uncounted += count_events(goods, shop.site, events, Clock.now(), edit books.stock)
      feed.last_event = snapshot.last_event
    } catch e {
      fail Failure.unreadable("can't read site {shop.site.label}: {e}")
    }
  }

  books.listings = in_catalog_order(goods, listings)
  uncounted
}

// Ties go to the earlier listing, so a site's own order could move units back and forth.
fn in_catalog_order(goods: Catalog, take listings: List<Listing>) -> List<Listing> {
  var positions = Map<Text, Size>()
  for at, sku in goods.products.keys() { positions[sku] = at }
  listings.sort_by(listing => (positions.get(listing.sku) else positions.size, Int(listing.site)))
  listings
}

// This stops at the snapshot's last event. A later cancellation may have put units back on offer,
// and counting them as stock beside the older listings would offer them twice.
fn new_events(shop: Storefront, feed: Feed, snapshot: Snapshot) -> List<Event> {
  if snapshot.store != feed.store {
    fail error.other("it's the store {snapshot.store}, but the ledger expects {feed.store}")
  }

  shop.events(feed.last_event, snapshot.last_event)
}

fn canceled_in(site: Site, events: [Event]) -> Set<OrderId> {
  var ids = Set<OrderId>()
  for event in events {
    if event is :cancellation(canceled) { ids.add(OrderId { site, id: canceled.order }) }
  }

  ids
}

// The units of an item that are in an order, on all of its lines.
spec fn units_placed(goods: Catalog, lines: [storefront.OrderLine], item: Text) -> Int {
  lines.sum(line => line.quantity * goods.units_of(line.sku, item))
}

// What an order should have taken of an item after its site's events, if it had taken `before`.
// Only its first event takes anything, and a cancellation leaves it with nothing for good.
spec fn due(goods: Catalog, events: [Event], order: Text, item: Text, before: Int?) -> Int? {
  latest = events.last() else return before
  so_far = due(goods, events[..events.size - 1], order, item, before)
  match latest {
    :order(placed) if placed.order == order and so_far is none =>
      some(units_placed(goods, placed.lines, item))
    :cancellation(canceled) if canceled.order == order => some(0)
    else => so_far
  }
}

// Whether each of a site's orders has taken just what these events call for.
spec fn has_counted(goods: Catalog, site: Site, events: [Event], was: Stock, now: Stock) -> Bool {
  every id: OrderId, item: Text {
    if id.site == site {
      now.taken_by(id, item) == due(goods, events, id.id, item, was.taken_by(id, item))
    }
  }
}

fn count_events(
  goods: Catalog,
  site: Site,
  events: [Event],
  now: Moment,
  edit stock: Stock,
) -> List<OrderId> {
  claim if succeeds { has_counted(goods, site, events, old stock, stock) }
  claim every id: OrderId, item: Text {
    id.site == site or stock.taken_by(id, item) == (old stock).taken_by(id, item)
  }

  claim every item: Text { stock.total(item) == (old stock).total(item) }

  var uncounted = List<OrderId>()
  for at, event in events {
    invariant has_counted(goods, site, events[..at], old stock, stock)

    match event {
      :order(placed) => {
        id = OrderId { site, id: placed.order }
        order = order_of(goods, placed, now)
        stock.record_order(id, order)
        if order.lines.any(line => line.parts.any((item, _) => not stock.is_in_range(item))) {
          fail error.other("its order {placed.order} takes a count out of range")
        }
      }
      :cancellation(canceled) => {
        id = OrderId { site, id: canceled.order }
        if not stock.has_seen(id) { uncounted.push(id) }
        stock.cancel_order(id)
      }
    }
  }

  uncounted
}

fn order_of(goods: Catalog, placed: Placed, now: Moment) -> Order {
  claim if succeeds {
    every item: Text {
      units_ordered(result.lines, item) == units_placed(goods, placed.lines, item)
    }
  }

  var lines = List<Line>()
  for at, line in placed.lines {
    invariant every item: Text {
      units_ordered(lines, item) == units_placed(goods, placed.lines[..at], item)
    }

    parts = goods.parts_of(line.sku) else continue
    lines.push(Line { sku: line.sku, quantity: line.quantity, parts })
  }

  // An order that's dated in the future would otherwise stay recent for too long.
  Order { placed_at: min(placed.placed_at, now), lines }
}
