// stockroom [--dir DIR] COMMAND
//
// Shares one stockroom between two storefronts. STORE_A_URL and STORE_B_URL say where they are, and
// STORE_A_TOKEN and STORE_B_TOKEN are their tokens.
import cli
import io
import ./failure { Failure }
import ./folder { Folder }
import ./ledger { Feed, Ledger }
import ./report
import ./stock { Stock }
import ./storefront { Storefront }

// Shares one stockroom between two storefronts.
data Options {
  dir: cli.File?,  // the folder with catalog.json and ledger.json, if it isn't this one
  command: Command,
}

type Command =
  | init    // start a ledger, which counts orders from now on
  | counts  // print the stock count, as of the last sync

Options is cli.Cli { dir as "--dir DIR", command as "COMMAND" }

fn connect() -> [Storefront; 2] {
  [storefront.connect(:a), storefront.connect(:b)] catch e { fail Failure.local("{e}") }
}

fn current_feed(shop: Storefront) -> Feed {
  snapshot = shop.snapshot() catch e {
    fail Failure.unreadable("can't read site {shop.site.label}: {e}")
  }

  Feed { store: snapshot.store, last_event: snapshot.last_event }
}

fn init(stockroom: Folder) {
  shops = connect()
  a = current_feed(shops[0])
  b = current_feed(shops[1])

  // Each of that store's orders would be counted twice.
  if a.store == b.store { fail Failure.local("both URLs lead to the store {a.store}") }

  stockroom.create(Ledger { feeds: [a, b], stock: Stock(), listings: [] })
  Console.line("Counting orders from now on at {a.store} and {b.store}.")
}

fn print(lines: Str) { Console.print(lines.trim_suffix("\n")) }

fn run(options: Options) -> u8 {
  stockroom = folder.open(options.dir?.path() else ".")
  goods = stockroom.read_catalog()
  match options.command {
    :init => init(stockroom)
    :counts => print(report.counts(goods, stockroom.load().stock))
  }

  0
}

fn main() -> u8 {
  options = cli.read<Options>("stockroom") catch e { return cli.report(e) }
  run(options) catch reason {
    match reason {
      :local(message) => io.report(2, "stockroom: {message}")
      :unreadable(message) => io.report(3, "stockroom: {message}")
    }
  }
}
