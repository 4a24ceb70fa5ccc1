// The sync command. Each round reads the sites, withdraws the listings that have gone missing, and
// divides the stock. It lowers the listings that have more than their share, dividing again without
// any that are stuck, and then raises the others. A site that's down is left out from then on, and
// what its listings hold comes off the stock.
import ./bundle_watch { Watch }
import ./catalog { Catalog, Quantity }
import ./failure { Failure }
import ./folder { Folder }
import ./intake { Outages }
import ./ledger { Ledger }
import ./offers { Listing, all_kept }
import ./outcome { Outcome, Problem }
import ./report
import ./shares { Demand, Share }
import ./site { Site }
import ./storefront { Storefront, Storefronts }

// A busy listing can lose any number of races, so what's left after these is for the next run.
const max_rounds = 3

// How long a round may spend on a site's writes that fail, since waiting at every listing could
// take hours. The fault may be one listing's alone, so each round can outlast one more that hangs
// for all three of its tries.
fn patience_in(round: Int) -> Duration { 20s + 30s * round }

pub fn run(stockroom: Folder, goods: Catalog, storefronts: Storefronts) -> Outcome {
  var watch = Watch()
  var outages = Outages()
  var outcome = run_round(stockroom, goods, storefronts, 0, edit watch, edit outages)
  for round in 1..max_rounds {
    if outcome.problems.is_empty() { break }

    // Quantities may have changed by now, so they're reported even if a site can't be read again.
    outcome = run_round(
      stockroom,
      goods,
      storefronts,
      round,
      edit watch,
      edit outages,
    ) catch reason {
      match reason {
        :local(_) => fail reason
        :unreadable(message) => report.warn(message)
        :both_down(_, _) => {}  // The report has a line for each.
      }

      return Outcome { ..outcome, outages }
    }
  }

  outcome
}

fn run_round(
  stockroom: Folder,
  goods: Catalog,
  storefronts: Storefronts,
  round: Int,
  edit watch: Watch,
  edit outages: Outages,
) -> Outcome {
  // Whatever is saved, as before a raise, has all that was saved before and all that the sites
  // showed, unless they're down.
  claim before Folder.save(_, saved) {
    last Folder.load(_) returned was and intake.is_caught_up(goods, old outages, was, saved)
  }

  // No write goes to a site that's down, and a raise has been saved where there's room for it.
  claim before Storefront.set_quantity(storefront, listing, quantity) {
    storefront.site == listing.site
      and not intake.is_down(old outages, storefront.site)
      and (quantity <= listing.quantity
        or (last Folder.save(_, saved) returned _ and saved.has_room_for(goods, listing, quantity)))
  }

  // The next round knows of just the sites that are down.
  claim every site: Site { outages.has(site) == intake.is_down(old outages, site) }

  var books = stockroom.load()
  goods.check_site_names(books.feeds.map(feed => feed.site_name)) catch e {
    fail Failure.local("catalog.json: {e}")
  }

  spec loaded = books
  notices = intake.catch_up(goods, storefronts, edit watch, edit outages, edit books)
  if outages.get(:a) is some(at_a) and outages.get(:b) is some(at_b) {
    fail Failure.both_down(at_a, at_b)
  }

  spec caught_up = books
  prove every later: Ledger {
    if is_same_but_for_writes(books, later) {
      intake.is_caught_up(goods, old outages, loaded, later)
    }
  }

  stockroom.save(books)
  for notice in notices { report.warn(report.of_notice(goods, books, notice)) }

  var writer = Writer { storefronts, outages: copy outages, patience_left: [patience_in(round); 2] }
  writer.withdraw_missing(edit books.listings)
  demands = demands_of(goods, books, Clock.now())
  division = writer.lower(goods.for_sale(books.stock.counts), demands, edit books.listings)
  targets = division.map(share => share.quantity)
  prove every later: Ledger {
    if is_same_but_for_writes(books, later) { is_same_but_for_writes(caught_up, later) }
  }

  prove every at, listing in books.listings {
    demands[at].bounds == books.bounds_of(goods, listing)
  }

  prove every at, listing in books.listings { books.bounds_of(goods, listing).allows(targets[at]) }
  writer.raise(stockroom, goods, edit books, targets)
  stockroom.save(books)

  Outcome { books, shares: division, problems: writer.problems, outages, left_out: outages.keys() }
}

// Returns a demand for each listing.
fn demands_of(goods: Catalog, books: Ledger, now: Moment) -> List<Demand> {
  claim result.size == books.listings.size
    and every at, listing in books.listings { result[at].bounds == books.bounds_of(goods, listing) }

  sales = books.stock.sales_since(now - goods.recent)
  books.listings.map(listing => Demand {
    parts: listing.parts,
    recent_sales: sales.get((listing.site, listing.sku)) else 0,
    bounds: books.bounds_of(goods, listing),
  })
}

// Whether what it holds comes off the stock before that's divided among the others.
fn is_out_of_reach(listing: Listing, outages: Outages) -> Bool {
  listing.is_missing or listing.is_stuck or outages.has(listing.site)
}

fn within_reach(listings: [Listing], outages: Outages) -> List<Size> {
  List
    .filled_by(listings.size, at => Size(at))
    .filter(at => not is_out_of_reach(listings[at], outages))
}

spec fn are_within_maximums(demands: [Demand], division: [Share]) -> Bool {
  division.size == demands.size
    and every at, share in division { demands[at].bounds.allows(share.quantity) }
}

// Divides what the listings that are out of reach don't hold among the others, and sets only their
// shares.
fn divide_within_reach(
  counts: Map<Text, Int>,
  demands: [Demand],
  listings: [Listing],
  outages: Outages,
  edit division: [Share],
) {
  proved require are_within_maximums(demands, division)
  claim are_within_maximums(demands, division)

  units = offers.free_units(counts, listings.filter(listing => is_out_of_reach(listing, outages)))
  sharing = within_reach(listings, outages)
  for index, share in shares.divide(units, sharing.map(at => demands[at])) {
    division[sharing[index]] = share
  }
}

// One round's writes.
type Writer {
  storefronts: Storefronts,
  outages: Outages,
  patience_left: [Duration; 2],         // in the order of Site
  is_rationed: [Bool; 2] = [false; 2],  // whether the last write to each site got a 429
  problems: Map<Size, Problem> = Map(),
}

spec fn may_call(outages: Outages, storefront: Storefront, listing: Listing) -> Bool {
  storefront.site == listing.site and not outages.has(storefront.site)
}

fn Writer.withdraw_missing(edit self, edit listings: List<Listing>) {
  claim all_kept(old listings, listings)
  claim before Storefront.set_quantity(storefront, listing, quantity) {
    may_call(old @outages, storefront, listing) and quantity <= listing.quantity
  }

  for at in 0..listings.size {
    if listings[at].is_missing and listings[at].ceiling > 0 { @write(at, edit listings[at], 0) }
  }
}

// Lowers each listing to its share, and returns the shares. A listing that's missing or whose site
// is down has none, and a stuck one keeps the share that it couldn't be lowered to.
fn Writer.lower(
  edit self,
  counts: Map<Text, Int>,
  demands: [Demand],
  edit listings: List<Listing>,
) -> List<Share> {
  require demands.size == listings.size
  claim all_kept(old listings, listings)
  claim before Storefront.set_quantity(storefront, listing, quantity) {
    may_call(old @outages, storefront, listing) and quantity <= listing.quantity
  }

  claim are_within_maximums(demands, result)
  claim result.size == listings.size and every at, listing in listings {
    listing.is_missing
      or listing.is_stuck
      or @outages.has(listing.site)
      or listing.ceiling <= result[at].quantity
  }

  was_stuck = listings.map(listing => listing.is_stuck)
  for edit listing in listings {
    if not @outages.has(listing.site) { listing.is_stuck = false }
  }

  var division = List.filled(listings.size, Share {})
  divide_within_reach(counts, demands, listings, @outages, edit division)
  first_shares = division.map(share => share.quantity)
  loop {
    too_high =
      within_reach(listings, @outages).filter(at => listings[at].ceiling > division[at].quantity)
    if too_high.is_empty() { break }

    // Those that were stuck go first, and alone. If they still are, the rest may be right as they
    // stand, since a listing can gain the units that a bundle gave up in giving way.
    retries = too_high.filter(at => was_stuck[at])
    batch = if retries.is_empty() { too_high } else { retries }
    for at in batch {
      @withdraw(at, edit listings[at], division[at].quantity)
      listings[at].is_stuck = listings[at].ceiling > division[at].quantity
    }

    if batch.any(at => listings[at].is_stuck) {
      divide_within_reach(counts, demands, listings, @outages, edit division)
    }
  }

  // A site that's out of writes gains nothing from others giving way. That raise would fail, and
  // the next sync could spend the site's whole ration on calling such raises off.
  for at, listing in listings {
    if @is_rationed[Int(listing.site)] {
      division[at].quantity = min(division[at].quantity, max(first_shares[at], listing.ceiling))
    }
  }

  division
}

fn Writer.withdraw(edit self, at: Size, edit listing: Listing, target: Quantity) {
  if listing.withdrawal(target) is some(quantity) { @write(at, edit listing, quantity) }
}

spec fn is_same_but_for_writes(was: Ledger, now: Ledger) -> Bool {
  identical(now, Ledger { ..was, listings: now.listings }) and all_kept(was.listings, now.listings)
}

fn Writer.raise(
  edit self,
  stockroom: Folder,
  goods: Catalog,
  edit books: Ledger,
  targets: [Quantity],
) {
  proved require targets.size == books.listings.size
    and every at, listing in books.listings { books.bounds_of(goods, listing).allows(targets[at]) }

  claim is_same_but_for_writes(old books, books)
  claim before Folder.save(_, saved) { is_same_but_for_writes(old books, saved) }
  claim before Storefront.set_quantity(storefront, listing, quantity) {
    may_call(old @outages, storefront, listing)
      and last Folder.save(_, saved) returned _
      and saved.has_room_for(goods, listing, quantity)
  }

  raised = offers.reserve(goods.for_sale(books.stock.counts), edit books.listings, targets)
  if raised.is_empty() { return }

  // A raise can arrive after this run has died, so the next one has to know of it.
  stockroom.save(books)
  spec saved = books
  for done, at in raised {
    invariant every later in raised[done..] {
      identical(books.listings[later], saved.listings[later])
    }

    @write(at, edit books.listings[at], books.listings[at].ceiling)
  }
}

fn Writer.write(edit self, at: Size, edit listing: Listing, quantity: Quantity) {
  claim listing.keeps(old listing) and identical(listing.parts, (old listing).parts)

  if @outages.has(listing.site) { return }

  site = Int(listing.site)
  if @patience_left[site] <= 0s {
    @problems[at] = :not_tried
    return
  }

  started = Clock.monotonic()
  answer = @storefronts[site].set_quantity(listing, quantity)
  @is_rationed[site] = answer is :failed(:status(429))
  match answer {
    :confirmed(version, time_lost) => {
      listing.confirm(version, quantity)
      @patience_left[site] -= time_lost
      return
    }
    :failed(failure) => @problems[at] = :failed(failure)
  }

  @patience_left[site] -= Clock.monotonic() - started
}
