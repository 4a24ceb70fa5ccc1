// Each listing's share in one round. What's held by listings that are missing, stuck or on a site
// that's down comes off the stock, and the rest is divided among the others.
import ./catalog { Catalog, Quantity }
import ./intake { Outages }
import ./ledger { Ledger }
import ./offers { Listing }
import ./shares { Demand, Share }
import ./site { Site }

// Its lists go by the position of a listing in the ledger.
pub type Plan {
  for_sale: Map<Text, Int>,
  pub readonly demands: List<Demand>,
  // A listing that's missing or whose site is down has none. A stuck one keeps the share that it
  // couldn't be lowered to.
  pub readonly shares: List<Share?>,
  with_none_stuck: List<Quantity>,  // the quantities of the first division
}
  claim are_within_maximums(@demands, @shares)

spec fn are_within_maximums(demands: [Demand], division: [Share?]) -> Bool {
  division.size == demands.size
    and every at, share in division { demands[at].bounds.allows(share?.quantity else 0) }
}

fn quantity_of(share: Share?) -> Quantity { share?.quantity else 0 }

// The last round's stuck marks have to be cleared first.
pub fn Plan.new(goods: Catalog, books: Ledger, outages: Outages, now: Moment) -> Plan {
  claim result.is_for(goods, books)
  claim every at, listing in books.listings {
    (result.shares[at] is none) == (listing.is_missing or outages.has(listing.site))
  }

  for_sale = goods.for_sale(books.stock.counts)
  demands = demands_of(goods, books, now)
  var division = books.listings.map(listing => {
    if listing.is_missing or outages.has(listing.site) { none } else { some(Share {}) }
  })

  divide_within_reach(for_sale, demands, books.listings, edit division)
  with_none_stuck = division.map(share => quantity_of(share))
  Plan { for_sale, demands, shares: division, with_none_stuck }
}

// Whether it keeps each of the ledger's listings to that listing's own limits.
pub spec fn Plan.is_for(self, goods: Catalog, books: Ledger) -> Bool {
  @demands.size == books.listings.size and every at, listing in books.listings {
    @demands[at].bounds == books.bounds_of(goods, listing)
  }
}

// Returns a demand for each listing.
fn demands_of(goods: Catalog, books: Ledger, now: Moment) -> List<Demand> {
  claim result.size == books.listings.size
    and every at, listing in books.listings { result[at].bounds == books.bounds_of(goods, listing) }

  sales = books.stock.sales_since(now - goods.recent)
  books.listings.map(listing => Demand {
    parts: listing.parts,
    recent_sales: sales.get((listing.site, listing.sku)) else 0,
    bounds: books.bounds_of(goods, listing),
  })
}

// The most that a listing is to offer.
pub fn Plan.target(self, at: Size) -> Quantity { quantity_of(@shares[at]) }

// The listings that hold more than their shares, and aren't known to be stuck.
pub fn Plan.too_high(self, listings: [Listing]) -> List<Size> {
  require listings.size == @shares.size
  claim every at in result { at < listings.size }
  claim if result.is_empty() { @is_met_by(listings) }

  within_reach(listings, @shares).filter(at => listings[at].is_above(@target(at)))
}

// Whether each listing that has a share holds no more than that, unless it's stuck.
pub spec fn Plan.is_met_by(self, listings: [Listing]) -> Bool {
  listings.size == @shares.size and every at, listing in listings {
    if @shares[at] is some(share) { listing.is_stuck or listing.ceiling <= share.quantity }
  }
}

// Whether only the amounts of the shares differ.
pub spec fn Plan.revises(self, was: Plan) -> Bool {
  identical(@demands, was.demands) and has_same_gaps(was.shares, @shares)
}

spec fn has_same_gaps(was: [Share?], now: [Share?]) -> Bool {
  now.size == was.size and every at, share in now { (share is none) == (was[at] is none) }
}

// Divides the stock again, after more listings have been marked as stuck.
pub fn Plan.give_way(edit self, listings: [Listing]) {
  claim @revises(old self)

  divide_within_reach(@for_sale, @demands, listings, edit @shares)
}

// Takes back from a site's listings what they gained when others gave way, but none of what they
// already hold.
pub fn Plan.take_back_gains(edit self, site: Site, listings: [Listing]) {
  claim @revises(old self)
  claim if (old self).is_met_by(listings) { @is_met_by(listings) }

  for at, listing in listings {
    if listing.site == site and edit @shares[at] is some(share) {
      share.quantity = min(share.quantity, max(@with_none_stuck[at], listing.ceiling))
    }
  }
}

fn is_within_reach(listing: Listing, share: Share?) -> Bool {
  share is not none and not listing.is_stuck
}

fn within_reach(listings: [Listing], division: [Share?]) -> List<Size> {
  List
    .filled_by(listings.size, at => Size(at))
    .filter(at => is_within_reach(listings[at], division[at]))
}

// Divides what the listings that are out of reach don't hold among the others, and sets only their
// shares.
fn divide_within_reach(
  for_sale: Map<Text, Int>,
  demands: [Demand],
  listings: [Listing],
  edit division: [Share?],
) {
  proved require are_within_maximums(demands, division)
  claim are_within_maximums(demands, division) and has_same_gaps(old division, division)

  var out_of_reach = List<Listing>()
  for at, listing in listings {
    if not is_within_reach(listing, division[at]) { out_of_reach.push(listing) }
  }

  units = offers.free_units(for_sale, out_of_reach)
  sharing = within_reach(listings, division)
  for index, share in shares.divide(units, sharing.map(at => demands[at])) {
    division[sharing[index]] = share
  }
}
