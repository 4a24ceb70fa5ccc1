// A site that rations its writes with 429s.
import server/scenarios { CommandResult, Peers, read_file, run_command, write_file }
import ./catalogs { sets_ignored }
import ./fake_sites { Sites }
import ./inputs { Calls, Few, Lost, Stocked, Store, recipes }
import ./steps {
  answer_writes, buy, deliver, extras, extras_at, lose, refused_write, rows, succeed, synced_rows,
  use_catalog, with_catalog, with_extras, with_ledger, with_restocked_shop,
}

with scenarios, Peers = Sites.new()

fn sync_with_ration(store: Str, writes: Int) -> CommandResult {
  Peers.ration_writes(store, writes)
  Peers.writes.clear()
  run_command("sync")
}

test "a raise that failed is made again with no other write first" {
  with_ledger(() => {
    use_catalog(sets_ignored)
    for item in ["mug", "tea"] { deliver(item, 20) }
    first = sync_with_ration("south", 1)
    expect first.exit_code == 1 and rows(first)[..2] == ["mug 10 10", "tea 10 0?"]
    expect sync_with_ration("south", 1).exit_code == 0 and Peers.writes == ["south tea 10"]
  })
}

test "a raise that failed is called off first if the share is now smaller" {
  with_restocked_shop(() => {
    expect sync_with_ration("south", 0).exit_code == 1
    lose("mug", 4)
    expect sync_with_ration("south", 2).exit_code == 0
    expect Peers.writes == ["north mug 8", "south mug 0", "south mug 8"]
  })
}

// Each site lists mugs, tea, a caddy of two teas, and a duo of two mugs and a tea.
fn with_two_bundles(mugs: Int, teas: Int, story: fn()) {
  with_ledger(() => {
    with_caddy = sets_ignored.with_bundle("caddy", [("tea", 2)])
    use_catalog(with_caddy.with_bundle("duo", [("mug", 2), ("tea", 1)]))
    for store in ["north", "south"] {
      for sku in ["caddy", "duo"] { Peers.list(store, sku, 0) }
    }

    deliver("mug", mugs)
    deliver("tea", teas)
    succeed("sync")
    story()
  })
}

// Each of its listings needs at most one write to lower it or call off a raise, and one to raise
// it.
fn expect_shares_at_one_write_a_sync(store: Str, listings: Int) {
  var syncs = 1
  while sync_with_ration(store, 1).exit_code != 0 {
    syncs += 1
    expect syncs <= 2 * listings
  }
}

test "a ration isn't spent for good on calling off raises that stuck listings make room for" {
  with_two_bundles(20, 54, () => {
    buy("south", "tea", 3)
    for (sku, quantity) in [("duo", 1), ("mug", 1), ("tea", 4)] { buy("north", sku, quantity) }
    lose("tea", 20)
    expect_shares_at_one_write_a_sync("south", 4)
  })
}

test "a site that's out of writes gets none of the units that a bundle frees in giving way" {
  with_catalog(() => {
    Peers.set_presence("south", "set", :removed)
    succeed("init")
    deliver("mug", 30)
    deliver("tea", 12)
    expect synced_rows()[..3] == ["mug 14 13", "tea 3 3", "set 3 - tea"]

    lose("tea", 8)
    (status, mugs_on_offer, mug_share) = each((429, 29, 14), (403, 30, 15))
    answer_writes("south", :status(status))
    outcome = run_command("sync")
    expect outcome.exit_code == 1
    expect rows(outcome)
      == ["mug 15 13?", "tea 1 3?", "set 0 - tea", "mug 30 {mugs_on_offer}", "tea 4 4"]
    expect outcome.stderr
      == refused_write("mug", "south", mug_share, status) + refused_write("tea", "south", 1, status)
  })
}

test "a site that takes 60 writes in each sync has 200 listings stocked by the fourth" {
  set_time_limit(120s)
  with_extras(200, 0, () => {
    // This stands in for 200 deliveries.
    for sku in extras(200) { Peers.deliver(sku, 20) }
    counted = extras(200).map(sku => "\"{sku}\":20").join(",")
    empty = read_file("ledger.json") else panic("init saves a ledger")
    write_file("ledger.json", empty.replace(`"counts":{}`, "\"counts\":\{{counted}}"))
    for (stocked, exit_code) in [(60, 1), (120, 1), (180, 1), (200, 0)] {
      expect sync_with_ration("south", 60).exit_code == exit_code
      expect extras_at("south", 200, 10) == stocked and extras_at("north", 200, 10) == 200
    }
  })
}

fn shown_at(store: Store) -> List<Int> {
  recipes.map(((sku, _)) => Peers.quantity(store.name, sku.name))
}

test "however few writes a site takes, each of them stocks a listing, until all are at their shares" (
  stock: (Stocked, Stocked),
  store: Store,
  rations: [Calls; 3],
) {
  set_time_limit(120s)
  with_ledger(() => {
    deliver("mug", stock.0)
    deliver("tea", stock.1)
    for ration in rations {
      stocked = shown_at(store).count(quantity => quantity > 0)
      outcome = sync_with_ration(store.name, ration)
      gained = shown_at(store).count(quantity => quantity > 0) - stocked
      expect gained == Peers.writes.count(write => write.starts_with(store.name))
      expect outcome.exit_code == 0 or gained == ration
    }

    expect sync_with_ration(store.name, 3).exit_code == 0
    for item in ["mug", "tea"] { expect Peers.on_offer(item) == Peers.unsold(item) }
  })
}

type Product = mug | tea | caddy | duo

test "whatever has to move, a site that takes one write in each sync needs two for each listing" (
  stock: (Stocked, Stocked),
  sales: [(Store, Product, Few); 5],
  lost: (Lost, Lost),
  store: Store,
) {
  set_time_limit(120s)
  with_two_bundles(stock.0, stock.1, () => {
    for (seller, product, quantity) in sales { buy(seller.name, product.name, quantity) }
    if lost.0 > 0 { lose("mug", lost.0) }
    if lost.1 > 0 { lose("tea", lost.1) }
    expect_shares_at_one_write_a_sync(store.name, Product.all.size)
  })
}
