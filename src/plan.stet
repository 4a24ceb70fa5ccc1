// Which listings share the stock in a round, and what each of them gets.
import ./catalog { Catalog }
import ./ledger { Ledger }
import ./offers { Listing }
import ./shares { Demand, Share }
import ./site { Site }

// Returns a demand for each listing.
pub fn demands_of(goods: Catalog, books: Ledger, now: Moment) -> List<Demand> {
  claim result.size == books.listings.size
    and every at, listing in books.listings { result[at].bounds == books.bounds_of(goods, listing) }

  sales = books.stock.sales_since(now - goods.recent)
  books.listings.map(listing => Demand {
    parts: listing.parts,
    recent_sales: sales.get((listing.site, listing.sku)) else 0,
    bounds: books.bounds_of(goods, listing),
  })
}

// Whether what it holds comes off the stock before that's divided among the others.
fn is_out_of_reach(listing: Listing, down: [Site]) -> Bool {
  listing.is_missing or listing.is_stuck or down.has(listing.site)
}

pub fn within_reach(listings: [Listing], down: [Site]) -> List<Size> {
  List
    .filled_by(listings.size, at => Size(at))
    .filter(at => not is_out_of_reach(listings[at], down))
}

pub spec fn are_within_maximums(demands: [Demand], division: [Share]) -> Bool {
  division.size == demands.size
    and every at, share in division { demands[at].bounds.allows(share.quantity) }
}

// Divides what the listings that are out of reach don't hold among the others, and sets only their
// shares.
pub fn divide_within_reach(
  counts: Map<Text, Int>,
  demands: [Demand],
  listings: [Listing],
  down: [Site],
  edit division: [Share],
) {
  proved require are_within_maximums(demands, division)
  claim are_within_maximums(demands, division)

  units = offers.free_units(counts, listings.filter(listing => is_out_of_reach(listing, down)))
  sharing = within_reach(listings, down)
  for index, share in shares.divide(units, sharing.map(at => demands[at])) {
    division[sharing[index]] = share
  }
}
