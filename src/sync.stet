// The sync command. Each round reads the sites, withdraws the listings that have gone missing, and
// divides the stock. It lowers the listings that have more than their share, and then raises the
// others.
import ./catalog { Catalog, Quantity }
import ./failure { Failure }
import ./folder { Folder }
import ./intake
import ./ledger { Ledger }
import ./offers { Listing, all_kept }
import ./shares { Demand, Share }
import ./stock { OrderId }
import ./storefront { Storefronts }

// A busy listing can lose any number of races, so what's left after these is for the next run.
const max_rounds = 3

// How long a round may spend on a site that's unavailable, since waiting at every listing could
// take hours. The fault may be one listing's alone, so each round can outlast one more that hangs
// for all three of its tries.
fn patience_in(round: Int) -> Duration { 20s + 30s * round }

// Why a listing isn't known to be at its share.
pub type Problem = changed | unconfirmed(Text) | not_tried | waiting

pub Problem is Shown {
  fn text(self) -> Text {
    match self {
      :changed => "it changed just before the write, as it does in a sale"
      :unconfirmed(reason) => "the write wasn't confirmed: {reason}"
      :not_tried => "the site had stopped taking writes"
      :waiting => "its units may still be on offer elsewhere"
    }
  }
}

// `shares` and `problems` go by the position of a listing in the ledger.
pub data Outcome { books: Ledger, shares: List<Share>, problems: Map<Size, Problem> }

pub fn run(stockroom: Folder, goods: Catalog, shops: Storefronts) -> Outcome {
  var outcome = run_round(stockroom, goods, shops, patience_in(0))
  for round in 1..max_rounds {
    if outcome.problems.is_empty() { break }

    // Quantities may have changed by now, so they're reported even if a site can't be read again.
    patience = patience_in(round)
    outcome = run_round(stockroom, goods, shops, patience) catch Failure.unreadable(message) {
      Log.line("stockroom: {message}")
      break
    }
  }

  outcome
}

fn run_round(stockroom: Folder, goods: Catalog, shops: Storefronts, patience: Duration) -> Outcome {
  // Whatever is saved, as before a raise, has all that was saved before and all that the sites
  // showed.
  claim before Folder.save(_, saved) {
    last Folder.load(_) returned was and intake.is_caught_up(goods, was, saved)
  }

  var books = stockroom.load(), writer = Writer { shops, patience_left: [patience; 2] }
  uncounted = intake.catch_up(goods, shops, edit books)
  stockroom.save(books)
  for order in uncounted { warn_of_cancellation(order) }

  writer.withdraw_missing(edit books.listings)
  division = divide_by_sales(books, Clock.now() - goods.recent)
  targets = division.map(share => share.quantity)
  writer.lower(edit books.listings, targets)
  writer.raise(stockroom, edit books, targets)
  stockroom.save(books)

  for at, listing in books.listings {
    if listing.quantity < targets[at] { _ = writer.problems.get_or_insert(at, :waiting) }
  }

  Outcome { books, shares: division, problems: writer.problems }
}

// The order's lines aren't known, so nothing is held if the site puts them back on a missing
// listing.
fn warn_of_cancellation(order: OrderId) {
  Log.line(
    "stockroom: site {order.site.label} canceled order {order.id} from before `init`. Use `receive` if its goods are in stock, but not while that site is missing a listing for them."
  )
}

// Returns a share for each listing. A missing one has none, and what it still holds isn't divided.
fn divide_by_sales(books: Ledger, since: Moment) -> List<Share> {
  units =
    offers.free_units(books.stock.counts, books.listings.filter(listing => listing.is_missing))
  sales = books.stock.sales_since(since)
  listed =
    List.filled_by(books.listings.size, at => at).filter(at => not books.listings[at].is_missing)
  demands = listed.map(at => {
    listing = books.listings[at]
    Demand { parts: listing.parts, recent_sales: sales.get((listing.site, listing.sku)) else 0 }
  })

  var division = List.filled(books.listings.size, Share {})
  for index, share in shares.divide(units, demands) { division[listed[index]] = share }
  division
}

// One round's writes.
type Writer {
  shops: Storefronts,
  patience_left: [Duration; 2],  // in the order of Site
  problems: Map<Size, Problem> = Map(),
}

fn Writer.withdraw_missing(edit self, edit listings: List<Listing>) {
  claim all_kept(old listings, listings)

  for at in 0..listings.size {
    if listings[at].is_missing and listings[at].ceiling > 0 { @write(at, edit listings[at], 0) }
  }
}

fn Writer.lower(edit self, edit listings: List<Listing>, targets: [Quantity]) {
  claim all_kept(old listings, listings)

  for at, target in targets {
    if listings[at].is_missing { continue }
    if listings[at].withdrawal(target) is some(quantity) { @write(at, edit listings[at], quantity) }
  }
}

spec fn is_same_but_for_writes(was: Ledger, now: Ledger) -> Bool {
  identical(now, Ledger { ..was, listings: now.listings }) and all_kept(was.listings, now.listings)
}

fn Writer.raise(edit self, stockroom: Folder, edit books: Ledger, targets: [Quantity]) {
  claim is_same_but_for_writes(old books, books)
  claim before Folder.save(_, saved) { is_same_but_for_writes(old books, saved) }

  raised = offers.reserve(books.stock.counts, edit books.listings, targets)
  if raised.is_empty() { return }

  // A raise can arrive after this run has died, so the next one has to know of it.
  stockroom.save(books)
  spec saved = books
  for done, at in raised {
    invariant every later in raised[done..] {
      identical(books.listings[later], saved.listings[later])
    }

    @write(at, edit books.listings[at], books.listings[at].ceiling)
  }
}

fn Writer.write(edit self, at: Size, edit listing: Listing, quantity: Quantity) {
  claim listing.keeps(old listing) and identical(listing.parts, (old listing).parts)

  site = Int(listing.site)
  if @patience_left[site] <= 0s {
    _ = @problems.get_or_insert(at, :not_tried)
    return
  }

  started = Clock.monotonic()
  match @shops[site].set_quantity(listing, quantity) {
    :confirmed(version) => {
      listing.confirm(version, quantity)
      _ = @problems.swap_remove(at)
    }
    :conflict => @problems[at] = :changed
    :unconfirmed(reason) => @problems[at] = :unconfirmed(reason)
    :unavailable(reason) => {
      @problems[at] = :unconfirmed(reason)
      @patience_left[site] -= Clock.monotonic() - started
    }
  }
}
