// What the commands print.
import unicode
import ./catalog { Catalog }
import ./offers
import ./site { Site }
import ./stock { Stock }
import ./sync { Outcome }

pub fn counts(goods: Catalog, stock: Stock) -> Text {
  var rows: List<List<Text>> = [["Item", "In stock"]]
  for item in goods.items { rows.push([item, "{stock.count(item)}"]) }
  unicode.format_table(rows, [:left, :right])
}

pub fn of_sync(goods: Catalog, outcome: Outcome) -> Text {
  products(goods, outcome) + "\n" + items(goods, outcome)
}

fn products(goods: Catalog, outcome: Outcome) -> Text {
  var positions = Map<(Site, Text), Size>()
  for at, listing in outcome.books.listings { positions[(listing.site, listing.sku)] = at }

  names = Site.all.map(site => outcome.books.site_name(site))
  var rows: List<List<Text>> = [["Product", names[0], names[1], "Limited by"]]
  for sku, _ in goods.products {
    a = positions.get((Site.a, sku))
    b = positions.get((Site.b, sku))
    var row: List<Text> = [sku, quantity(goods, outcome, a), quantity(goods, outcome, b)]
    if not goods.items.has(sku) { row.push(limited_by(outcome, [a, b])) }
    rows.push(row)
  }

  unicode.format_table(rows, [:left, :right, :right])
}

fn quantity(goods: Catalog, outcome: Outcome, position: Size?) -> Text {
  at = position else return "-"
  listing = outcome.books.listings[at]
  if listing.is_missing and listing.ceiling == 0 { return "-" }
  is_in_doubt = listing.is_missing
    or outcome.outages.has(listing.site)
    or listing.quantity < listing.ceiling
    or outcome.problems.get(at) is some(:changed | :unconfirmed(_))
  if is_in_doubt { return "{listing.quantity}?" }

  is_too_low = listing.quantity < outcome.books.bounds_of(goods, listing).min
  if is_too_low { "{listing.quantity}!" } else { "{listing.quantity}" }
}

// The shorter list is from the listing that dropped out first, before other items had run out too.
// A stuck listing's is from a division that has since been redone.
fn limited_by(outcome: Outcome, positions: [Size?]) -> Text {
  listings = outcome.books.listings
  listed = positions
    .filter_map(position => position)
    .filter(at => not listings[at].is_missing and not outcome.left_out.has(listings[at].site))
  if listed.is_empty() { return "(not listed)" }

  short = listed.filter(at => not outcome.shares[at].is_maximum())
  first = short.min_by(at => (listings[at].is_stuck, outcome.shares[at].limited_by.size))
    else return "(maximum)"
  if listings[first].is_stuck and short.size < listed.size { return "(maximum)" }
  outcome.shares[first].limited_by.join(", ")
}

fn items(goods: Catalog, outcome: Outcome) -> Text {
  stock = outcome.books.stock
  free = offers.free_units(stock.counts, outcome.books.listings)
  var rows: List<List<Text>> = [["Item", "In stock", "Kept back", "On offer"]]
  for item in goods.items {
    count = stock.count(item)
    rows.push([item, "{count}", "{goods.kept_back(item)}", "{count - (free.get(item) else 0)}"])
  }

  if goods.keep_back.is_empty() {
    for edit row in rows { row.remove(2) }
  }

  unicode.format_table(rows, [:left, :right, :right, :right])
}

// A line for each site that's down, each listing elsewhere that isn't at its share, and each item
// that's oversold.
pub fn warnings(goods: Catalog, outcome: Outcome) -> List<Text> {
  var lines = List<Text>()
  for site in Site.all {
    reason = outcome.outages.get(site) else continue
    lines.push("{outcome.books.site_name(site)} is down: {reason}")
  }

  for at, listing in outcome.books.listings {
    if outcome.outages.has(listing.site) { continue }
    problem = outcome.problems.get(at) else continue
    site_name = outcome.books.site_name(listing.site)
    trouble = if listing.is_missing {
      "is no longer listed, and holds {listing.ceiling} until it's back or you `forget` it"
    } else {
      "should be {outcome.shares[at].quantity}, but {problem}"
    }

    lines.push("{listing.sku} at {site_name} {trouble}")
  }

  for item in goods.items {
    count = outcome.books.stock.count(item)
    if count < 0 {
      lines.push("the stock of {item} is {-count} short of what has been ordered")
    }
  }

  lines
}
