// The sync command. Each round reads the sites, withdraws the listings that have gone missing,
// makes room by lowering those that have more than their share, and then raises the others. A site
// that's down is left out from then on.
import ./catalog { Catalog }
import ./failure { Failure }
import ./feed { Watch }
import ./folder { Folder }
import ./intake { Outages }
import ./ledger { Ledger }
import ./offers { Listing, all_kept }
import ./outcome { Outcome }
import ./plan { Plan }
import ./report
import ./site { Site }
import ./storefront { Storefront, Storefronts }
import ./writer { Writer, is_same_but_for_writes }

// A busy listing can lose any number of races, so what's left after these is for the next run.
const max_rounds = 3

pub fn run(stockroom: Folder, goods: Catalog, storefronts: Storefronts) -> Outcome {
  var watch = Watch()
  var outages = Outages()
  var outcome = run_round(stockroom, goods, storefronts, 0, edit watch, edit outages)
  for round in 1..max_rounds {
    if outcome.problems.is_empty() { break }

    // Quantities may have changed by now, so they're reported even if a site can't be read again.
    outcome = run_round(
      stockroom,
      goods,
      storefronts,
      round,
      edit watch,
      edit outages,
    ) catch reason {
      match reason {
        :local(_) => fail reason
        :unreadable(message) => report.warn(message)
        :both_down(_, _) => {}  // The report has a line for each.
      }

      return Outcome { ..outcome, outages }
    }
  }

  outcome
}

fn run_round(
  stockroom: Folder,
  goods: Catalog,
  storefronts: Storefronts,
  round: Int,
  edit watch: Watch,
  edit outages: Outages,
) -> Outcome {
  // Whatever is saved, as before a raise, has all that was saved before and all that the sites
  // showed, unless they're down.
  claim before Folder.save(_, saved) {
    last Folder.load(_) returned was and intake.is_caught_up(goods, old outages, was, saved)
  }

  // No write goes to a site that's down, and a raise has been saved where there's room for it.
  claim before Storefront.set_quantity(storefront, listing, quantity) {
    storefront.site == listing.site
      and not intake.is_down(old outages, storefront.site)
      and (quantity <= listing.quantity
        or (last Folder.save(_, saved) returned _ and saved.has_room_for(goods, listing, quantity)))
  }

  // The next round knows of just the sites that are down.
  claim every site: Site { outages.has(site) == intake.is_down(old outages, site) }

  var books = stockroom.load()
  goods.check_site_names(books.feeds.map(feed => feed.site_name)) catch e {
    fail Failure.local("catalog.json: {e}")
  }

  spec loaded = books
  notices = intake.catch_up(goods, storefronts, edit watch, edit outages, edit books)
  if outages.get(:a) is some(at_a) and outages.get(:b) is some(at_b) {
    fail Failure.both_down(at_a, at_b)
  }

  spec caught_up = books

  // Writes leave the ledger in step with each reading. Without this, the next step takes a long
  // search.
  prove every later: Ledger, reading: intake.Reading, site: Site {
    if is_same_but_for_writes(books, later)
        and intake.reflects(
          goods,
          reading,
          loaded,
          books.feeds[Int(site)],
          books.stock,
          books.listings,
        ) {
      intake.reflects(goods, reading, loaded, later.feeds[Int(site)], later.stock, later.listings)
    }
  }

  prove every later: Ledger {
    if is_same_but_for_writes(books, later) {
      intake.is_caught_up(goods, old outages, loaded, later)
    }
  }

  stockroom.save(books)
  for notice in notices { report.warn(report.of_notice(goods, books, notice)) }

  var writer = Writer(storefronts, outages, round)
  writer.withdraw_missing(edit books.listings)
  plan = make_room(goods, outages, edit writer, edit books)
  prove every later: Ledger {
    if is_same_but_for_writes(books, later) { is_same_but_for_writes(caught_up, later) }
  }

  writer.raise(stockroom, goods, edit books, plan)
  stockroom.save(books)

  Outcome { books, shares: plan.shares, problems: writer.problems, outages }
}

// Divides the stock and lowers the listings to their shares, which makes room for the raises.
fn make_room(goods: Catalog, outages: Outages, edit writer: Writer, edit books: Ledger) -> Plan {
  claim is_same_but_for_writes(old books, books) and writer.has_same_outages(old writer)
  claim before Storefront.set_quantity(storefront, listing, quantity) {
    (old writer).may_call(storefront, listing) and quantity <= listing.quantity
  }

  claim result.is_for(goods, books)
  claim every at, listing in books.listings {
    listing.is_missing
      or listing.is_stuck
      or outages.has(listing.site)
      or (result.shares[at] is some(share) and listing.ceiling <= share.quantity)
  }

  was_stuck = clear_stuck_marks(outages, edit books.listings)
  var plan = Plan(goods, books, outages, Clock.now())
  writer.lower(edit plan, was_stuck, edit books.listings)

  // A site that's out of writes gains nothing from others giving way. That raise would fail, and
  // the next sync could spend the site's whole ration on calling such raises off.
  spec lowered = plan
  for site in Site.all {
    invariant plan.revises(lowered) and plan.is_met_by(books.listings)

    if writer.is_rationed(site) { plan.take_back_gains(site, books.listings) }
  }

  plan
}

// A round finds afresh which listings are stuck, at the sites that it can write to. This returns
// the marks as they were.
fn clear_stuck_marks(outages: Outages, edit listings: List<Listing>) -> List<Bool> {
  claim all_kept(old listings, listings)

  was_stuck = listings.map(listing => listing.is_stuck)
  for edit listing in listings {
    if not outages.has(listing.site) { listing.is_stuck = false }
  }

  was_stuck
}
