// One round's writes to the sites, and how long it waits for those that fail.
import arrays
import ./catalog { Catalog, Quantity }
import ./folder { Folder }
import ./intake { Outages }
import ./ledger { Ledger }
import ./offers { Listing, all_kept }
import ./outcome { Problem }
import ./plan { are_within_maximums, divide_within_reach, within_reach }
import ./shares { Demand, Share }
import ./site { Site }
import ./storefront { Storefront, Storefronts }

// How long a round may spend on a site's writes that fail, since waiting at every listing could
// take hours. The fault may be one listing's alone, so each round can outlast one more that hangs
// for all three of its tries.
fn patience_in(round: Int) -> Duration { 20s + 30s * round }

// How a site stands in this round.
data SiteState {
  is_down: Bool,
  patience_left: Duration,
  is_rationed: Bool = false,  // whether the last write to it got a 429
}

pub type Writer {
  storefronts: Storefronts,
  sites: [SiteState; 2],                              // in the order of Site
  pub readonly problems: Map<Size, Problem> = Map(),  // by the position of a listing in the ledger
}

pub fn Writer.new(take storefronts: Storefronts, outages: Outages, round: Int) -> Writer {
  claim every site: Site { result.is_down(site) == outages.has(site) }

  sites = arrays.map([Site.a, :b], site => SiteState {
    is_down: outages.has(site),
    patience_left: patience_in(round),
  })

  Writer { storefronts, sites }
}

pub fn Writer.is_down(self, site: Site) -> Bool { @sites[Int(site)].is_down }

pub spec fn Writer.has_same_outages(self, was: Writer) -> Bool {
  every site: Site { @is_down(site) == was.is_down(site) }
}

pub spec fn Writer.may_call(self, storefront: Storefront, listing: Listing) -> Bool {
  storefront.site == listing.site and not @is_down(storefront.site)
}

pub fn Writer.withdraw_missing(edit self, edit listings: List<Listing>) {
  claim all_kept(old listings, listings) and @has_same_outages(old self)
  claim before Storefront.set_quantity(storefront, listing, quantity) {
    (old self).may_call(storefront, listing) and quantity <= listing.quantity
  }

  for at in 0..listings.size {
    if listings[at].is_missing and listings[at].ceiling > 0 { @write(at, edit listings[at], 0) }
  }
}

// Lowers each listing to its share, and returns the shares. A listing that's missing or whose site
// is down has none, and a stuck one keeps the share that it couldn't be lowered to.
pub fn Writer.lower(
  edit self,
  counts: Map<Text, Int>,
  demands: [Demand],
  edit listings: List<Listing>,
) -> List<Share> {
  require demands.size == listings.size
  claim all_kept(old listings, listings) and @has_same_outages(old self)
  claim before Storefront.set_quantity(storefront, listing, quantity) {
    (old self).may_call(storefront, listing) and quantity <= listing.quantity
  }

  claim are_within_maximums(demands, result)
  claim result.size == listings.size and every at, listing in listings {
    listing.is_missing
      or listing.is_stuck
      or @is_down(listing.site)
      or listing.ceiling <= result[at].quantity
  }

  down = Site.all.filter(site => @is_down(site))
  was_stuck = listings.map(listing => listing.is_stuck)
  for edit listing in listings {
    if not @is_down(listing.site) { listing.is_stuck = false }
  }

  var division = List.filled(listings.size, Share {})
  divide_within_reach(counts, demands, listings, down, edit division)
  first_shares = division.map(share => share.quantity)
  loop {
    too_high =
      within_reach(listings, down).filter(at => listings[at].is_above(division[at].quantity))
    if too_high.is_empty() { break }

    // Those that were stuck go first, and alone. If they still are, the rest may be right as they
    // stand, since a listing can gain the units that a bundle gave up in giving way.
    retries = too_high.filter(at => was_stuck[at])
    batch = if retries.is_empty() { too_high } else { retries }
    for at in batch {
      @write(at, edit listings[at], listings[at].withdrawal(division[at].quantity))
      listings[at].is_stuck = listings[at].is_above(division[at].quantity)
    }

    if batch.any(at => listings[at].is_stuck) {
      divide_within_reach(counts, demands, listings, down, edit division)
    }
  }

  // A site that's out of writes gains nothing from others giving way. That raise would fail, and
  // the next sync could spend the site's whole ration on calling such raises off.
  for at, listing in listings {
    if @sites[Int(listing.site)].is_rationed {
      division[at].quantity = min(division[at].quantity, max(first_shares[at], listing.ceiling))
    }
  }

  division
}

pub spec fn is_same_but_for_writes(was: Ledger, now: Ledger) -> Bool {
  identical(now, Ledger { ..was, listings: now.listings }) and all_kept(was.listings, now.listings)
}

pub fn Writer.raise(
  edit self,
  stockroom: Folder,
  goods: Catalog,
  edit books: Ledger,
  targets: [Quantity],
) {
  proved require targets.size == books.listings.size
    and every at, listing in books.listings { books.bounds_of(goods, listing).allows(targets[at]) }

  claim is_same_but_for_writes(old books, books)
  claim before Folder.save(_, saved) { is_same_but_for_writes(old books, saved) }
  claim before Storefront.set_quantity(storefront, listing, quantity) {
    (old self).may_call(storefront, listing)
      and last Folder.save(_, saved) returned _
      and saved.has_room_for(goods, listing, quantity)
  }

  raised = offers.reserve(goods.for_sale(books.stock.counts), edit books.listings, targets)
  if raised.is_empty() { return }

  // A raise can arrive after this run has died, so the next one has to know of it.
  stockroom.save(books)
  spec saved = books
  for done, at in raised {
    invariant every later in raised[done..] {
      identical(books.listings[later], saved.listings[later])
    }

    @write(at, edit books.listings[at], books.listings[at].ceiling)
  }
}

fn Writer.write(edit self, at: Size, edit listing: Listing, quantity: Quantity) {
  claim listing.keeps(old listing) and identical(listing.parts, (old listing).parts)
  claim @has_same_outages(old self)

  edit state = @sites[Int(listing.site)]
  if state.is_down { return }
  if state.patience_left <= 0s {
    @problems[at] = :not_tried
    return
  }

  started = Clock.monotonic()
  answer = @storefronts[Int(listing.site)].set_quantity(listing, quantity)
  state.is_rationed = answer is :failed(:status(429))
  match answer {
    :confirmed(version, time_lost) => {
      listing.confirm(version, quantity)
      state.patience_left -= time_lost
    }
    :failed(failure) => {
      @problems[at] = :failed(failure)
      state.patience_left -= Clock.monotonic() - started
    }
  }
}
