// One round's writes to the sites, and how long it waits for those that fail.
import ./catalog { Catalog, Quantity }
import ./folder { Folder }
import ./intake { Outages }
import ./ledger { Ledger }
import ./offers { Listing, all_kept }
import ./outcome { Problem }
import ./plan { Plan }
import ./site { Site }
import ./storefront { Storefront, Storefronts }

// How long a round may spend on a site's writes that fail, since waiting at every listing could
// take hours. The fault may be one listing's alone, so each round can outlast one more that hangs
// for all three of its tries.
fn patience_in(round: Int) -> Duration { 20s + 30s * round }

// How a site stands in this round.
data SiteState {
  is_down: Bool,
  patience_left: Duration,
  is_rationed: Bool = false,  // whether the last write to it got a 429
}

pub type Writer {
  storefronts: Storefronts,
  sites: [SiteState; 2],                              // in the order of Site
  pub readonly problems: Map<Size, Problem> = Map(),  // by the position of a listing in the ledger
}

pub fn Writer.new(take storefronts: Storefronts, outages: Outages, round: Int) -> Writer {
  claim every site: Site { result.is_down(site) == outages.has(site) }

  at_a = SiteState { is_down: outages.has(:a), patience_left: patience_in(round) }
  at_b = SiteState { is_down: outages.has(:b), patience_left: patience_in(round) }
  Writer { storefronts, sites: [at_a, at_b] }
}

pub fn Writer.is_down(self, site: Site) -> Bool { @sites[Int(site)].is_down }

pub fn Writer.is_rationed(self, site: Site) -> Bool { @sites[Int(site)].is_rationed }

pub spec fn Writer.has_same_outages(self, was: Writer) -> Bool {
  every site: Site { @is_down(site) == was.is_down(site) }
}

pub spec fn Writer.may_call(self, storefront: Storefront, listing: Listing) -> Bool {
  storefront.site == listing.site and not @is_down(storefront.site)
}

pub fn Writer.withdraw_missing(edit self, edit listings: List<Listing>) {
  claim all_kept(old listings, listings) and @has_same_outages(old self)
  claim before Storefront.set_quantity(storefront, listing, quantity) {
    (old self).may_call(storefront, listing) and quantity <= listing.quantity
  }

  for at in 0..listings.size {
    if listings[at].is_missing and listings[at].ceiling > 0 { @write(at, edit listings[at], 0) }
  }
}

// Lowers each listing to its share. One that can't be is marked as stuck, and the plan has the
// others give way. `was_stuck` says which were stuck in the last round.
pub fn Writer.lower(edit self, edit plan: Plan, was_stuck: [Bool], edit listings: List<Listing>) {
  claim all_kept(old listings, listings) and @has_same_outages(old self)
  claim before Storefront.set_quantity(storefront, listing, quantity) {
    (old self).may_call(storefront, listing) and quantity <= listing.quantity
  }

  claim every at, listing in listings { listing.is_missing == (old listings)[at].is_missing }
  claim plan.revises(old plan) and plan.is_met_by(listings)

  loop {
    too_high = plan.too_high(listings)
    if too_high.is_empty() { return }

    // Those that were stuck go first, and alone. If they still are, the rest may be right as they
    // stand, since a listing can gain the units that a bundle gave up in giving way.
    retries = too_high.filter(at => was_stuck[at])
    batch = if retries.is_empty() { too_high } else { retries }
    for at in batch {
      edit listing = listings[at]
      @write(at, edit listing, listing.withdrawal(plan.target(at)))
      listing.is_stuck = listing.is_above(plan.target(at))
    }

    if batch.any(at => listings[at].is_stuck) { plan.give_way(listings) }
  }
}

pub spec fn is_same_but_for_writes(was: Ledger, now: Ledger) -> Bool {
  identical(now, Ledger { ..was, listings: now.listings }) and all_kept(was.listings, now.listings)
}

pub fn Writer.raise(edit self, stockroom: Folder, goods: Catalog, edit books: Ledger, plan: Plan) {
  proved require plan.is_for(goods, books)
  claim is_same_but_for_writes(old books, books)
  claim before Folder.save(_, saved) { is_same_but_for_writes(old books, saved) }
  claim before Storefront.set_quantity(storefront, listing, quantity) {
    (old self).may_call(storefront, listing)
      and last Folder.save(_, saved) returned _
      and saved.has_room_for(goods, listing, quantity)
  }

  targets = List.filled_by(books.listings.size, at => plan.target(at))
  raised = offers.reserve(goods.for_sale(books.stock.counts), edit books.listings, targets)
  if raised.is_empty() { return }

  // A raise can arrive after this run has died, so the next one has to know of it.
  stockroom.save(books)
  spec saved = books
  for done, at in raised {
    invariant every later in raised[done..] {
      identical(books.listings[later], saved.listings[later])
    }

    @write(at, edit books.listings[at], books.listings[at].ceiling)
  }
}

fn Writer.write(edit self, at: Size, edit listing: Listing, quantity: Quantity) {
  claim listing.keeps(old listing) and identical(listing.parts, (old listing).parts)
  claim listing.is_missing == (old listing).is_missing and @has_same_outages(old self)

  edit state = @sites[Int(listing.site)]
  if state.is_down { return }
  if state.patience_left <= 0s {
    @problems[at] = :not_tried
    return
  }

  started = Clock.monotonic()
  answer = @storefronts[Int(listing.site)].set_quantity(listing, quantity)
  state.is_rationed = answer is :failed(:status(429))
  match answer {
    :confirmed(version, time_lost) => {
      listing.confirm(version, quantity)
      state.patience_left -= time_lost
    }
    :failed(failure) => {
      @problems[at] = :failed(failure)
      state.patience_left -= Clock.monotonic() - started
    }
  }
}
