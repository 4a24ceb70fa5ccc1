// Brings the ledger up to date with the storefronts.
import ./catalog { Catalog, max_quantity }
import ./failure { Failure }
import ./feed { Feed, Watch }
import ./ledger { Ledger }
import ./merge
import ./offers { Listing }
import ./site { Site }
import ./stock { Line, Order, OrderId, Stock, units_ordered }
import ./storefront {
  Event, OrderLine, Placed, Snapshot, Storefront, Storefronts, are_numbered, is_outage,
  outage_reason, read_quantity, refusal,
}

// A site's listings, and its events from where the ledger left off up to when those were taken.
pub data Reading { site: Site, snapshot: Snapshot, events: List<Event> }

// The sites that a sync has found to be down, each with the reason.
pub type Outages = Map<Site, Text>

// An event after which the shop may have to correct the count.
pub type Notice =
  | early_cancellation(OrderId)  // its order is older than the ledger, and so was never counted
  | changed_bundle(order: OrderId, bundle: Text)

// Whether a reading of the site has failed in a way that means it's down.
pub spec fn was_found_down(site: Site) -> Bool {
  any read(storefront, _) failed e { storefront.site == site and is_outage(e) }
}

// `known` has the sites that an earlier round found to be down.
pub spec fn is_down(known: Outages, site: Site) -> Bool { known.has(site) or was_found_down(site) }

// Whether `now` is the ledger `was`, brought up to date with a reading of each site that isn't
// down.
pub spec fn is_caught_up(goods: Catalog, known: Outages, was: Ledger, now: Ledger) -> Bool {
  is_settled(goods, known, :a, was, now)
    and is_settled(goods, known, :b, was, now)
    and remembers_ignored(goods, known, was, now)
    and (every item: Text { now.stock.total(item) == was.stock.total(item) })
    and every listing in now.listings { merge.has_its_parts(goods, was.all_listings(), listing) }
}

// The listings that `is_left_alone` lets go are kept as they were, in case their products come
// back.
spec fn remembers_ignored(goods: Catalog, known: Outages, was: Ledger, now: Ledger) -> Bool {
  every listing in was.all_listings() {
    if is_down(known, listing.site) and goods.is_ignored(listing.sku) {
      any kept in now.ignored_listings { identical(kept, listing) }
    }
  }
}

spec fn is_settled(goods: Catalog, known: Outages, site: Site, was: Ledger, now: Ledger) -> Bool {
  if is_down(known, site) {
    is_left_alone(goods, site, was, now)
  } else {
    has_taken_in(goods, site, was, now)
  }
}

// No event is counted or passed over, and the site's listings hold all that they did.
spec fn is_left_alone(goods: Catalog, site: Site, was: Ledger, now: Ledger) -> Bool {
  now.feeds[Int(site)].is_at_same_place(was.feeds[Int(site)])
    and has_counted(goods, site, [], was.stock, now.stock)
    and merge.holds_earlier(goods, site, [], was.all_listings(), now.listings)
}

spec fn has_taken_in(goods: Catalog, site: Site, was: Ledger, now: Ledger) -> Bool {
  any read(_, _) returned reading {
    reading.site == site
      and reflects(goods, reading, was, now.feeds[Int(site)], now.stock, now.listings)
  }
}

// The stock and the listings stand at the same point in the site's events, and nothing before that
// point is skipped.
pub spec fn reflects(
  goods: Catalog,
  reading: Reading,
  was: Ledger,
  feed: Feed,
  stock: Stock,
  listings: [Listing],
) -> Bool {
  Reading { site, snapshot, events } = reading
  feed.site_name == was.site_name(site)
    and feed.last_event == snapshot.last_event
    and are_numbered(events, was.feeds[Int(site)].last_event, feed.last_event)
    and has_counted(goods, site, events, was.stock, stock)
    and merge.holds_shown(goods, site, snapshot.listings, listings)
    and merge.holds_earlier(goods, site, snapshot.listings, was.all_listings(), listings)
}

// Reads each site that isn't down, and takes in its orders and listings. After a failure the ledger
// is only partly updated, and isn't to be saved.
pub fn catch_up(
  goods: Catalog,
  storefronts: Storefronts,
  edit watch: Watch,
  edit outages: Outages,
  edit books: Ledger,
) -> List<Notice> {
  claim if succeeds { is_caught_up(goods, old outages, old books, books) }
  claim every site: Site { outages.has(site) == is_down(old outages, site) }

  watch.note_changes(goods, edit books)
  earlier = books.copy_listings()
  prove identical(earlier, (old books).all_listings())
  var listings = List<Listing>(), notices = List<Notice>()
  for at, storefront in storefronts {
    invariant every item: Text { books.stock.total(item) == (old books).stock.total(item) }
    invariant every listing in listings { merge.has_its_parts(goods, earlier, listing) }
    invariant every site: Site { outages.has(site) == is_down(old outages, site) }
    invariant every site: Site {
      if Int(site) < at and outages.has(site) {
        merge.keeps_ignored(goods, site, earlier, listings)
      }
    }

    invariant every site: Site {
      if Int(site) < at {
        is_settled(goods, old outages, site, old books, Ledger { ..books, listings })
      } else {
        not was_found_down(site)
          and books.feeds[Int(site)].is_at_same_place((old books).feeds[Int(site)])
          and has_counted(goods, site, [], (old books).stock, books.stock)
      }
    }

    {
      edit feed = books.feeds[Int(storefront.site)]
      Reading { site, snapshot, events } = read_unless_down(storefront, feed, edit outages) else {
        listings += merge.unread(goods, storefront.site, earlier)
        continue
      }

      returned = books.stock.quantities_in(canceled_in(site, events))
      listings += merge.listings(goods, site, snapshot, earlier, returned)
      notices += count_events(goods, watch, site, events, Clock.now(), edit books.stock)
      feed = Feed(feed.site_name, snapshot.last_event)

      prove merge.holds_shown(goods, site, snapshot.listings, listings)
      prove merge.holds_earlier(goods, site, snapshot.listings, earlier, listings)
      prove reflects(
        goods,
        Reading { site, snapshot, events },
        old books,
        feed,
        books.stock,
        listings,
      )
    } catch e {
      fail Failure.unreadable("can't read site {storefront.site.label}: {e}")
    }
  }

  spec merged = listings
  books.set_listings(goods, listings)
  prove every reading: Reading, feed: Feed {
    if reflects(goods, reading, old books, feed, books.stock, merged) {
      reflects(goods, reading, old books, feed, books.stock, books.listings)
    }
  }

  notices
}

fn read_unless_down(storefront: Storefront, feed: Feed, edit outages: Outages) -> Reading? {
  if outages.has(storefront.site) { return none }
  read(storefront, feed) catch e {
    if not is_outage(e) { fail e }
    outages[storefront.site] = outage_reason(e)
    return none
  }
}

// This stops at the snapshot's last event. A later cancellation may have put units back on offer,
// and counting them as stock beside the older listings would offer them twice.
fn read(storefront: Storefront, feed: Feed) -> Reading {
  claim if succeeds {
    result.site == storefront.site
      and result.snapshot.store == feed.site_name
      and result.snapshot.lists_each_once()
      and are_numbered(result.events, feed.last_event, result.snapshot.last_event)
  }

  claim if succeeds {
    last Storefront.snapshot(_) returned given and identical(given, result.snapshot)
  }

  claim if succeeds {
    last Storefront.events(_, _, _) returned given and identical(given, result.events)
  }

  snapshot = storefront.snapshot()
  if snapshot.store != feed.site_name {
    fail refusal("it's the store {snapshot.store}, but the ledger expects {feed.site_name}")
  }

  Reading {
    site: storefront.site,
    snapshot,
    events: storefront.events(feed.last_event, snapshot.last_event),
  }
}

fn canceled_in(site: Site, events: [Event]) -> Set<OrderId> {
  var ids = Set<OrderId>()
  for event in events {
    if event is :cancellation(canceled) { ids.add(OrderId { site, id: canceled.order }) }
  }

  ids
}

// The units of an item that are in an order, on all of its lines.
spec fn units_placed(goods: Catalog, lines: [OrderLine], item: Text) -> Int {
  lines.sum(line => (read_quantity(line.quantity) else 0) * goods.units_of(line.sku, item))
}

// What an order should have taken of an item after its site's events, if it had taken `before`.
// Only its first event takes anything, and a cancellation leaves it with nothing for good.
spec fn due(goods: Catalog, events: [Event], order: Text, item: Text, before: Int?) -> Int? {
  latest = events.last() else return before
  so_far = due(goods, events[..events.size - 1], order, item, before)
  match latest {
    :order(placed) if placed.order == order and so_far is none =>
      some(units_placed(goods, placed.lines, item))
    :cancellation(canceled) if canceled.order == order => some(0)
    else => so_far
  }
}

// Whether each of a site's orders has taken just what these events call for.
spec fn has_counted(goods: Catalog, site: Site, events: [Event], was: Stock, now: Stock) -> Bool {
  every id: OrderId, item: Text {
    if id.site == site {
      now.taken_by(id, item) == due(goods, events, id.id, item, was.taken_by(id, item))
    }
  }
}

fn count_events(
  goods: Catalog,
  watch: Watch,
  site: Site,
  events: [Event],
  now: Moment,
  edit stock: Stock,
) -> List<Notice> {
  claim if succeeds { has_counted(goods, site, events, old stock, stock) }
  claim every id: OrderId, item: Text {
    id.site == site or stock.taken_by(id, item) == (old stock).taken_by(id, item)
  }

  claim every item: Text { stock.total(item) == (old stock).total(item) }

  var notices = List<Notice>()
  for at, event in events {
    invariant has_counted(goods, site, events[..at], old stock, stock)

    match event {
      :order(placed) => {
        id = OrderId { site, id: placed.order }
        order = order_of(goods, placed, now)
        if not stock.has_seen(id) {
          skus = placed.lines.filter(line => watch.warns_of(site, line.sku)).map(line => line.sku)
          for sku in Set.of(skus) { notices.push(:changed_bundle(id, sku)) }
        }

        stock.record_order(id, order)
        if order.lines.any(line => line.parts.any((item, _) => not stock.is_in_range(item))) {
          fail refusal("its order {placed.order} takes a count out of range")
        }
      }
      :cancellation(canceled) => {
        id = OrderId { site, id: canceled.order }
        if not stock.has_seen(id) { notices.push(:early_cancellation(id)) }
        stock.cancel_order(id)
      }
    }
  }

  notices
}

fn order_of(goods: Catalog, placed: Placed, now: Moment) -> Order {
  claim if succeeds {
    every item: Text {
      units_ordered(result.lines, item) == units_placed(goods, placed.lines, item)
    }
  }

  var lines = List<Line>()
  for at, line in placed.lines {
    invariant every item: Text {
      units_ordered(lines, item) == units_placed(goods, placed.lines[..at], item)
    }

    parts = goods.parts_of(line.sku) else continue
    quantity = read_quantity(line.quantity)
      else fail refusal("its order {placed.order} needs quantities from 0 to {max_quantity}")
    lines.push(Line { sku: line.sku, quantity, parts })
  }

  // An order that's dated in the future would otherwise stay recent for too long.
  Order { placed_at: min(placed.placed_at, now), lines }
}
