// stockroom [--dir DIR] COMMAND
//
// Shares one stockroom between two storefronts. STORE_A_URL and STORE_B_URL say where they are, and
// STORE_A_TOKEN and STORE_B_TOKEN are their tokens.
import cli
import client
import io
import system
import web
import ./catalog { Catalog, max_quantity }
import ./failure { Failure }
import ./feed { Feed }
import ./folder { Folder }
import ./intake
import ./ledger { Ledger }
import ./merge
import ./offers { Listing }
import ./outcome { Outcome }
import ./report
import ./site { Site }
import ./stock { Stock }
import ./storefront { Storefront, Storefronts }
import ./sync

// A write that raises a quantity is within its maximum. It's already in the saved ledger, where all
// that may be on offer of each of its items is within the stock, less what's kept back.
claim before Storefront.set_quantity(_, listing, quantity) {
  quantity <= listing.quantity
    or (last Folder.read_catalog(_) returned goods
      and last Folder.save(_, saved) returned _
      and saved.has_room_for(goods, listing, quantity))
}

// A listing gives up units only to a write that the site has confirmed.
claim before Listing.confirm(listing, version, quantity) {
  last Storefront.set_quantity(_, written, sent) returned answer
    and answer is :confirmed(shown, _)
    and shown == version
    and sent == quantity
    and identical(written, listing)
}

// A write goes to the listing's own site.
claim before Storefront.set_quantity(storefront, listing, _) { storefront.site == listing.site }

// A site that a sync has found to be down isn't read or written again.
claim before intake.read(storefront, _) { not intake.was_found_down(storefront.site) }

claim before Storefront.set_quantity(storefront, _, _) {
  not intake.was_found_down(storefront.site)
}

// The first ledger stands at one reading of each site, and holds all that it showed.
claim before Folder.create(_, first) {
  last Folder.read_catalog(_) returned goods and every site: Site {
    any Storefront.snapshot(storefront) returned snapshot {
      storefront.site == site
        and first.feeds[Int(site)].is_new_at(snapshot.store, snapshot.last_event)
        and merge.holds_shown(goods, site, snapshot.listings, first.listings)
        and every listing in first.listings { merge.has_its_parts(goods, [], listing) }
    }
  }
}

// There's no way around the functions that have claims on what's sent, saved or freed.
claim never uses network except [web.Client.get_json, Storefront.set_quantity]
claim never uses files except [files.read, folder.open, Folder.create, Folder.save]
claim never uses Storefront.snapshot except [intake.read, first_reading]
claim never uses Storefront.events except [intake.read]
claim never uses Storefront.set_quantity except [sync.run_round]
claim never uses Folder.save except [sync.run_round, adjust, forget]
claim never uses Listing.new except [merge.listings]

// Shares one stockroom between two storefronts.
data Options {
  dir: cli.File?,  // the folder with catalog.json and ledger.json, if it isn't this one
  command: Command,
}

type Command =
  | init                                 // start a ledger, which counts orders from now on
  | receive(item: Text, count: Count)    // add a delivery to the stock
  | write_off(item: Text, count: Count)  // take lost or damaged units out of the stock
  | sync                                 // read new orders, and divide the stock between the sites
  | counts                               // print the stock count, as of the last sync
  | forget(store: Text, product: Text)   // accept that a listing was deleted, or listed again

type Count = Int where 1 <= it <= max_quantity

Options is cli.Cli { dir as "--dir DIR", command as "COMMAND" }

fn connect() -> Storefronts {
  [storefront.connect(:a), storefront.connect(:b)] catch e { fail Failure.local("{e}") }
}

// Where a site's events stand, and what it already has on offer.
fn first_reading(goods: Catalog, storefront: Storefront) -> (Feed, List<Listing>) {
  {
    snapshot = storefront.snapshot()
    feed = Feed(snapshot.store, snapshot.last_event)
    (feed, merge.listings(goods, storefront.site, snapshot, [], Map()))
  } catch e {
    fail Failure.unreadable("can't read site {storefront.site.label}: {e}")
  }
}

fn init(stockroom: Folder, goods: Catalog) {
  storefronts = connect()
  (a, listed_at_a) = first_reading(goods, storefronts[0])
  (b, listed_at_b) = first_reading(goods, storefronts[1])

  // Each of that site's orders would be counted twice.
  if a.site_name == b.site_name {
    fail Failure.local("both URLs lead to the store {a.site_name}")
  }

  goods.check_site_names([a.site_name, b.site_name]) catch e {
    fail Failure.local("catalog.json: {e}")
  }

  listings = listed_at_a + listed_at_b
  stockroom.create(Ledger { feeds: [a, b], stock: Stock(), listings, bundles: goods.bundles() })
  Console.line("Counting orders from now on at {a.site_name} and {b.site_name}.")
}

fn adjust(stockroom: Folder, goods: Catalog, item: Str, change: Int) {
  // Nothing changes but that item's count.
  claim before Folder.save(_, saved) {
    last Folder.load(_) returned was
      and identical(saved, Ledger { ..was, stock: saved.stock })
      and saved.stock.is_adjusted(was.stock, item, change)
  }

  if not goods.items.has(item) { fail Failure.local("the catalog has no item named {item}") }

  var books = stockroom.load()
  books.stock.adjust(item, change) catch _ {
    fail Failure.local("the stock can't hold more than {max_quantity} of an item")
  }

  stockroom.save(books)
  Console.line("The count of {item} is now {books.stock.count(item)}. Run `sync` next.")
}

// Only the shop can know that a missing listing will never come back, or that an older version is
// a new listing and not a stale reading.
fn forget(stockroom: Folder, site_name: Str, product: Str) {
  claim before Folder.save(_, saved) {
    last Folder.load(_) returned was and any site in Site.all {
      was.site_name(site) == site_name and saved.has_forgotten(was, site, product)
    }
  }

  var books = stockroom.load()
  site = Site.all.first_where(site => books.site_name(site) == site_name)
    else fail Failure.local("the ledger has no store named {site_name}")
  was_missing = books.forget(site, product)
    else fail Failure.local("the last sync didn't find {product} missing from {site_name}")

  stockroom.save(books)
  if was_missing {
    Console.line("Nothing is held for {product} at {site_name} now. Run `sync` next.")
  } else {
    Console.line("The next sync accepts {product} at {site_name} at any version. Run `sync` next.")
  }
}

fn print(lines: Str) { Console.print(lines.trim_suffix("\n")) }

// Prints a sync's report, and returns the exit code.
fn show(goods: Catalog, outcome: Outcome) -> u8 {
  print(report.of_sync(goods, outcome))
  for warning in report.warnings(goods, outcome) { report.warn(system.unquoted_line(warning)) }

  if outcome.problems.is_empty() and outcome.outages.is_empty() { 0 } else { 1 }
}

fn run(options: Options) -> u8 {
  // A count changes just as the command says, and a listing is forgotten only by name.
  claim before adjust(_, _, item, change) {
    match options.command {
      :receive(named, count) => item == named and change == count
      :write_off(named, count) => item == named and change == -count
      else => false
    }
  }

  claim before forget(_, site_name, product) {
    options.command is :forget(at, named) and site_name == at and product == named
  }

  stockroom = folder.open(options.dir?.path() else ".")
  goods = stockroom.read_catalog()
  match options.command {
    :init => init(stockroom, goods)
    :receive(item, count) => adjust(stockroom, goods, item, count)
    :write_off(item, count) => adjust(stockroom, goods, item, -count)
    :forget(store, product) => forget(stockroom, store, product)
    // The client would log each try that gets no response, but a sync says itself what failed.
    :sync => with Http = client.new_pool(quiet: true) {
      return show(goods, sync.run(stockroom, goods, connect()))
    }
    :counts => print(report.counts(goods, stockroom.load().stock))
  }

  0
}

fn main() -> u8 {
  options = cli.read<Options>("stockroom") catch e { return cli.report(e) }
  run(options) catch reason {
    match reason {
      :local(message) => io.report(2, "stockroom: {message}")
      :unreadable(message) => io.report(3, "stockroom: {message}")
      :both_down(at_a, at_b) => io.report(3, "stockroom: {report.both_down(at_a, at_b)}")
    }
  }
}
