// What `counts` and `sync` print, with the words of every warning.
import system
import unicode
import ./catalog { Catalog }
import ./intake { Notice }
import ./ledger { Ledger }
import ./offers
import ./outcome { Outcome, Problem }
import ./site { Site }
import ./stock { Stock }

pub fn counts(goods: Catalog, stock: Stock) -> Text {
  var rows: List<List<Text>> = [["Item", "In stock"]]
  for item in goods.items { rows.push([item, "{stock.count(item)}"]) }
  unicode.format_table(rows, [:left, :right])
}

pub fn of_sync(goods: Catalog, outcome: Outcome) -> Text {
  products(goods, outcome) + "\n" + items(goods, outcome)
}

fn products(goods: Catalog, outcome: Outcome) -> Text {
  var positions = Map<(Site, Text), Size>()
  for at, listing in outcome.books.listings { positions[(listing.site, listing.sku)] = at }

  names = Site.all.map(site => outcome.books.site_name(site))
  var rows: List<List<Text>> = [["Product", names[0], names[1], "Limited by"]]
  for sku, _ in goods.products {
    a = positions.get((Site.a, sku))
    b = positions.get((Site.b, sku))
    var row: List<Text> = [sku, quantity(goods, outcome, a), quantity(goods, outcome, b)]
    if not goods.items.has(sku) { row.push(limited_by(outcome, [a, b])) }
    rows.push(row)
  }

  unicode.format_table(rows, [:left, :right, :right])
}

fn quantity(goods: Catalog, outcome: Outcome, position: Size?) -> Text {
  at = position else return "-"
  listing = outcome.books.listings[at]
  if listing.is_missing and listing.ceiling == 0 { return "-" }
  is_in_doubt = listing.is_missing
    or outcome.outages.has(listing.site)
    or listing.quantity < listing.ceiling
    or outcome.problems.get(at) is some(:failed(_))
  if is_in_doubt { return "{listing.quantity}?" }

  is_too_low = listing.quantity < outcome.books.bounds_of(goods, listing).min
  if is_too_low { "{listing.quantity}!" } else { "{listing.quantity}" }
}

// The shorter list is from the listing that dropped out first, before other items had run out too.
// A stuck listing's is from a division that has since been redone.
fn limited_by(outcome: Outcome, positions: [Size?]) -> Text {
  listed = positions.filter_map(position => {
    at = try position
    some((try outcome.shares[at], outcome.books.listings[at].is_stuck))
  })

  if listed.is_empty() { return "(not listed)" }

  short = listed.filter(((share, _)) => not share.is_maximum())
  (first, is_first_stuck) =
    short.min_by(((share, is_stuck)) => (is_stuck, share.limited_by.size)) else return "(maximum)"
  if is_first_stuck and short.size < listed.size { return "(maximum)" }
  first.limited_by.join(", ")
}

fn items(goods: Catalog, outcome: Outcome) -> Text {
  stock = outcome.books.stock
  free = offers.free_units(stock.counts, outcome.books.listings)
  var rows: List<List<Text>> = [["Item", "In stock", "Kept back", "On offer"]]
  for item in goods.items {
    count = stock.count(item)
    rows.push([item, "{count}", "{goods.kept_back(item)}", "{count - (free.get(item) else 0)}"])
  }

  if goods.keep_back.is_empty() {
    for edit row in rows { row.remove(2) }
  }

  unicode.format_table(rows, [:left, :right, :right, :right])
}

// ## Warnings

pub fn warn(line: LogLine) { Log.line("stockroom: {line}") }

// A line for each site that's down, each listing elsewhere that isn't at its share, and each item
// that's oversold.
pub fn warnings(goods: Catalog, outcome: Outcome) -> List<Text> {
  var lines = List<Text>()
  for site in Site.all {
    reason = outcome.outages.get(site) else continue
    lines.push("{outcome.books.site_name(site)} is down: {reason}")
  }

  for at, listing in outcome.books.listings {
    if outcome.outages.has(listing.site) { continue }
    problem = outcome.problems.get(at) else continue
    site_name = outcome.books.site_name(listing.site)
    trouble = if outcome.shares[at] is some(share) {
      "should be {share.quantity}, but {of_problem(problem)}"
    } else {
      "is no longer listed, and holds {listing.ceiling} until it's back or you `forget` it"
    }

    lines.push("{listing.sku} at {site_name} {trouble}")
  }

  for item in goods.items {
    count = outcome.books.stock.count(item)
    if count < 0 {
      lines.push("the stock of {item} is {-count} short of what has been ordered")
    }
  }

  lines
}

fn of_problem(problem: Problem) -> Text {
  :failed(failure) = problem else return "the site had stopped taking writes"
  reason: Text = match failure {
    :status(412) => return "it changed just before the write, as it does in a sale"
    :status(status) => "it responded with {status}"
    :no_response(why) => why
    :not_shown => "its response doesn't show the new quantity at a later version"
  }

  "the write wasn't confirmed: {reason}"
}

pub fn of_notice(goods: Catalog, books: Ledger, notice: Notice) -> LogLine {
  match notice {
    // The order's lines aren't known, so nothing is held if the site puts them back on a missing
    // listing.
    :early_cancellation(order) => "site {order.site.label} canceled order {order.id} from before `init`. Use `receive` if its goods are in stock, but not while that site is missing a listing for them."
    :changed_bundle(order, bundle) => {
      site_name = books.site_name(order.site)
      advice: LogLine = if goods.is_ignored(bundle) {
        "took no stock for {bundle}, which was a bundle and is now ignored. If you ship its old contents, correct the count with `write-off`."
      } else if goods.items.has(bundle) {
        "was counted with {bundle} as an item, though it was a bundle. If you ship its old contents, correct the count with `receive` and `write-off`."
      } else {
        "was counted by the new contents of {bundle}. If you ship the old ones, correct the count with `receive` or `write-off`."
      }

      "order {order.id} at {site_name} {advice}"
    }
  }
}

pub fn both_down(at_a: Str, at_b: Str) -> LogLine {
  reasons = system.unquoted_line("site A: {at_a}, or site B: {at_b}")
  "can't read {reasons}"
}
