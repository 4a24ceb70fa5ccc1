// Products that the catalog ignores.
import server/scenarios { CommandResult, Peers, run_command }
import ./catalogs { TestCatalog, gift_shop, mug_shop, sets_ignored }
import ./fake_sites { Presence, Sites }
import ./inputs { Few, Sku, Stocked, Store, Value, recipes }
import ./steps {
  buy, counts, deliver, expect_recovery, quantities, refusal, rows, rows_without_south, succeed,
  suggested_command, synced_rows, use_catalog, with_catalog, with_gift_shop, with_ledger,
}

with scenarios, Peers = Sites.new()

test "a gift card may show any quantity, or none" {
  row = each(
    `{"sku":"card","quantity":9999999999,"version":1}`,
    `{"sku":"card","quantity":-1,"version":1}`,
    `{"sku":"card","quantity":null,"version":1}`,
    `{"sku":"card","quantity":"unlimited","version":1}`,
    `{"sku":"card"}`,
  )
  if each(true, false) {
    with_gift_shop(() => {
      usual = run_command("sync").stdout
      Peers.show_as("south", "card", row)
      expect run_command("sync") == CommandResult { stdout: usual } and Peers.writes.is_empty()
    })
  } else {
    with_catalog(() => {
      Peers.show_as("south", "card", row)
      succeed("init")
    })
  }
}

test "an ignored product's numbers change nothing, in its listing or in an order" (
  quantity: Value,
  version: Value,
  ordered: Value,
) {
  set_time_limit(120s)
  with_gift_shop(() => {
    usual = run_command("sync").stdout
    start = `{"sku":"card"`
    Peers.show_as(
      "south",
      "card",
      start + quantity.as_member("quantity") + version.as_member("version") + "}",
    )
    Peers.announce_lines("south", "1", [start + ordered.as_member("quantity") + "}"], Clock.now())
    expect run_command("sync") == CommandResult { stdout: usual } and Peers.writes.is_empty()
  })
}

test "a product that becomes ignored is neither held nor withdrawn" {
  with_ledger(() => {
    deliver("tea", 2)
    succeed("sync")
    use_catalog(mug_shop)
    Peers.set_presence("north", "tea", each(Presence.all))
    succeed("sync")
    expect quantities("tea") == [1, 1]
  })
}

test "an item keeps its count while it's ignored, and its sales then aren't counted" {
  with_ledger(() => {
    use_catalog(sets_ignored)
    deliver("mug", 20)
    deliver("tea", 12)
    succeed("sync")

    use_catalog(mug_shop)
    buy("south", "tea", 2)
    expect synced_rows() == ["mug 10 10", "mug 20 20"] and counts() == [20]
    expect run_command("receive tea 1") == refusal(2, "the catalog has no item named tea")

    use_catalog(sets_ignored)
    expect synced_rows() == ["mug 10 10", "tea 6 6", "mug 20 20", "tea 12 12"]
  })
}

// ## While a site is down

test "a listing on a site that's down holds nothing while it's ignored, and then what it did" {
  with_gift_shop(() => {
    Peers.go_down("south")
    use_catalog(sets_ignored)
    for _ in 0..each(1, 2) {
      expect rows_without_south() == ["mug 17 13?", "tea 10 2?", "mug 30 30", "tea 12 12"]
    }

    use_catalog(gift_shop)
    expect rows_without_south()
      == ["mug 13 13?", "tea 2 2?", "set 2 2? tea", "mug 30 30", "tea 12 12"]

    Peers.come_back("south")
    buy("south", "set", 1)
    expect_recovery()
  })
}

test "a listing that was ignored while its site was down is still known when both are back" {
  with_gift_shop(() => {
    Peers.go_down("south")
    use_catalog(sets_ignored)
    expect run_command("sync").exit_code == 1

    use_catalog(gift_shop)
    Peers.come_back("south")
    if each(true, false) {
      Peers.set_presence("south", "set", :removed)
      expect run_command("sync").stderr.contains("set at south is no longer listed, and holds 2")
    } else {
      Peers.list_again("south", "set", 1)
      succeed(suggested_command(run_command("sync")))
      expect_recovery()
    }
  })
}

test "a raise that may still arrive holds its units again after its product was ignored" {
  with_gift_shop(() => {
    deliver("tea", 12)
    Peers.break_writes("south", "set", :broken)
    held = rows(run_command("sync"))
    expect held[2] == "set 4 2? tea"

    Peers.go_down("south")
    use_catalog(sets_ignored)
    expect run_command("sync").exit_code == 1
    use_catalog(gift_shop)
    expect rows_without_south()
      == ["mug 11 11?", "tea 4 4?", "set 4 2? tea", "mug 30 30", "tea 24 24"]
  })
}

test "a listing is forgotten if its site is read while it's ignored" {
  with_gift_shop(() => {
    Peers.go_down("south")
    use_catalog(sets_ignored)
    expect run_command("sync").exit_code == 1
    Peers.come_back("south")
    succeed("sync")

    Peers.go_down("south")
    use_catalog(gift_shop)
    expect rows_without_south()[2] == "set 2 - tea"
  })
}

// The products that the catalog ignores, beside the gift card.
table Ignoring | skus: List<Sku> | catalog: TestCatalog {
  nothing      | []              | gift_shop
  sets         | [:set]          | sets_ignored
  tea_and_sets | [:tea, :set]    | mug_shop
}

test "whatever is ignored while a site is down, the catalog's products offer just the stock" (
  stock: (Stocked, Stocked),
  down: Store,
  days: [(Ignoring, Few, Few); 4],
) {
  set_time_limit(120s)
  with_ledger(() => {
    deliver("mug", stock.0)
    deliver("tea", stock.1)
    succeed("sync")
    Peers.go_down(down.name)

    var counted: [Int; 2] = [stock.0, stock.1]
    for (ignoring, mugs, teas) in days {
      use_catalog(gift_shop)
      deliver("mug", mugs)
      deliver("tea", teas)
      counted = [counted[0] + mugs, counted[1] + teas]
      use_catalog(ignoring.catalog)
      expect run_command("sync").exit_code == 1

      in_catalog = recipes.filter(((sku, _)) => not ignoring.skus.has(sku))
      for item, sku in [Sku.mug, :tea] {
        offered = in_catalog.sum(((product, parts)) => quantities(product.name).sum() * parts[item])
        expect ignoring.skus.has(sku) or offered == counted[item]
      }
    }
  })
}
