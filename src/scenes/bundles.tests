// The warning for an order of a bundle that has changed.
import server/scenarios { Peers, run_command, write_file }
import ./catalogs {
  Parts, TestCatalog, gift_shop, gift_shop_with_pair, set_as_item, set_with_one_tea, sets_ignored,
}
import ./fake_sites { Basket, Sites }
import ./inputs { Few, Store }
import ./steps {
  announce, buy, counts, deliver, quantities, rows, south_is_down, succeed, use_catalog,
  with_catalog, with_gift_shop, with_ledger,
}

with scenarios, Peers = Sites.new()

fn changed_bundle(store: Str, order: Str, bundle: Str) -> Text {
  "stockroom: order {order} at {store} was counted by the new contents of {bundle}. If you ship the old ones, correct the count with `receive` or `write-off`.\n"
}

fn ignored_bundle(store: Str, order: Str, bundle: Str) -> Text {
  "stockroom: order {order} at {store} took no stock for {bundle}, which was a bundle and is now ignored. If you ship its old contents, correct the count with `write-off`.\n"
}

fn bundle_now_item(store: Str, order: Str, bundle: Str) -> Text {
  "stockroom: order {order} at {store} was counted with {bundle} as an item, though it was a bundle. If you ship its old contents, correct the count with `receive` and `write-off`.\n"
}

test "a new order of a bundle that has just changed draws one warning" {
  with_gift_shop(() => {
    announce("north", "A1", "set", 2)
    Peers.list("north", "set", 0)
    use_catalog(set_with_one_tea)
    outcome = run_command("sync")
    expect outcome.exit_code == 0 and counts() == [28, 10]
    expect outcome.stderr == changed_bundle("north", "A1", "set")

    announce("north", "A2", "set", 1)
    succeed("sync")
  })
}

test "an order that slips in during the sync after a change draws the warning too" {
  with_gift_shop(() => {
    use_catalog(set_with_one_tea)
    Peers.plan("PUT", :buy("south", [("set", 1)]))
    outcome = run_command("sync")
    expect outcome.exit_code == 0 and outcome.stderr == changed_bundle("south", "0", "set")
  })
}

test "an order draws a warning for each bundle that has changed, even if it's canceled" {
  with_ledger(() => {
    use_catalog(gift_shop_with_pair)
    for store in ["north", "south"] { Peers.list(store, "pair", 0) }
    deliver("mug", 30)
    deliver("tea", 12)
    succeed("sync")

    Peers.shop(:buy("south", [("set", 1), ("pair", 1)]), Clock.now())
    Peers.shop(:cancel(0, each(true, false)), Clock.now())
    use_catalog(set_with_one_tea.with_bundle("pair", [("mug", 3)]))
    outcome = run_command("sync")
    expect outcome.exit_code == 0 and counts() == [30, 12]
    for sku in ["mug", "tea", "set", "pair"] { expect quantities(sku) == [3, 3] }
    expect outcome.stderr
      == changed_bundle("south", "0", "set") + changed_bundle("south", "0", "pair")
    succeed("sync")
  })
}

test "the warning comes from the sync that counts the order, and not from one that fails" {
  with_gift_shop(() => {
    buy("north", "set", 1)
    use_catalog(set_with_one_tea)
    Peers.repack_orders()
    Peers.list("south", "cup", 0)
    failed = run_command("sync")
    expect failed.exit_code == 3 and not failed.stderr.contains("contents")

    Peers.set_presence("south", "cup", :removed)
    deliver("mug", 1)
    expect run_command("sync").stderr == changed_bundle("north", "0", "set")
  })
}

test "a change is noticed in a ledger that has a bundle's contents only in its listing" {
  with_catalog(() => {
    feeds = `"feeds":[{"store":"north","last_event":0},{"store":"south","last_event":0}]`
    stock = `"stock":{"counts":{"mug":1,"tea":1},"orders":[]}`
    listing =
      `{"site":"b","sku":"set","parts":{"mug":1,"tea":2},"version":1,"quantity":0,"ceiling":0}`
    write_file("ledger.json", "\{{feeds},{stock},\"listings\":[{listing}]}")
    for item in ["mug", "tea"] { Peers.deliver(item, 1) }
    announce("north", "A1", "set", 1)
    (catalog_now, warning) = each(
      (set_with_one_tea, changed_bundle("north", "A1", "set")),
      (sets_ignored, ignored_bundle("north", "A1", "set")),
      (set_as_item, bundle_now_item("north", "A1", "set")),
    )
    use_catalog(catalog_now)
    if catalog_now == set_as_item { deliver("set", 1) }
    expect run_command("sync").stderr == warning
  })
}

test "a ledger keeps a site's changes beside its name, as earlier releases saved them" {
  with_catalog(() => {
    (saved, catalog_now, warning) = each(
      (`"changed_bundles":["set"]`, gift_shop, changed_bundle("south", "A1", "set")),
      (`"retired":{"set":{"mug":1}}`, gift_shop, changed_bundle("south", "A1", "set")),
      (`"retired":{"set":{"mug":1}}`, sets_ignored, ignored_bundle("south", "A1", "set")),
      (`"retired":{"set":{"mug":1,"tea":2}}`, gift_shop, ""),
    )
    feeds = `[{"store":"north","last_event":0},{"store":"south","last_event":0,` + saved + "}]"
    stock = `"stock":{"counts":{},"orders":[]}`
    write_file("ledger.json", "\{\"feeds\":{feeds},{stock},\"listings\":[]}")
    use_catalog(catalog_now)
    for store in ["north", "south"] { announce(store, "A1", "set", 0) }
    expect run_command("sync").stderr == warning
  })
}

test "a new order of a bundle that's now ignored draws one warning, when its site is read" {
  with_gift_shop(() => {
    buy("south", "set", 2)
    buy("south", "card", 1)
    for store in ["north", "south"] { Peers.set_presence(store, "set", :removed) }
    use_catalog(sets_ignored)
    Peers.repack_orders()
    Peers.go_down("south")
    for _ in 0..each(0..3) { expect run_command("sync").stderr == south_is_down }

    Peers.come_back("south")
    outcome = run_command("sync")
    expect outcome.exit_code == 0 and outcome.stderr == ignored_bundle("south", "0", "set")
    expect rows(outcome) == ["mug 15 15", "tea 6 6", "mug 30 30", "tea 12 12"]
    succeed("sync")
  })
}

test "a new order of a bundle that's now an item draws one warning" {
  with_gift_shop(() => {
    buy("south", "set", 2)
    use_catalog(set_as_item)
    Peers.repack_orders()
    deliver("set", 10)
    outcome = run_command("sync")
    expect outcome.exit_code == 0 and outcome.stderr == bundle_now_item("south", "0", "set")
    expect counts() == [30, 12, 8]

    buy("south", "set", 1)
    succeed("sync")
    expect counts() == [30, 12, 7]
  })
}

test "a bundle that changes while a site is down draws its warning when that site is back" {
  with_gift_shop(() => {
    for store in ["north", "south"] { announce(store, "A1", "set", 1) }
    use_catalog(set_with_one_tea)
    Peers.go_down("south")
    expect run_command("sync").stderr == changed_bundle("north", "A1", "set") + south_is_down

    announce("north", "A2", "set", 1)
    expect run_command("sync").stderr == south_is_down

    Peers.come_back("south")
    announce("north", "A3", "set", 1)
    expect run_command("sync").stderr == changed_bundle("south", "A1", "set")

    announce("south", "A2", "set", 1)
    succeed("sync")
  })
}

type Contents = one_each | one_each_reversed | more_tea | no_tea

table Contents.parts(self) -> Parts {
  :one_each          => [("mug", 1), ("tea", 1)]
  :one_each_reversed => [("tea", 1), ("mug", 1)]
  :more_tea          => [("mug", 1), ("tea", 2)]
  :no_tea            => [("mug", 1)]
}

fn fill_box(contents: Contents) { use_catalog(gift_shop.with_bundle("box", contents.parts())) }

test "each new order of a changed bundle draws one warning, and no other order does" (
  was: Contents,
  now: Contents,
  listed_at: Store?,
  is_first_sync: Bool,
  orders: [(Store, Few, [Bool; 2]); 5],
) {
  set_time_limit(120s)
  with_catalog(() => {
    fill_box(was)
    if listed_at is some(store) { Peers.list(store.name, "box", 0) }
    succeed("init")
    for item in ["mug", "tea"] { deliver(item, 30) }

    var seen = Set<(Store, Int)>()
    if not is_first_sync {
      announce("north", "1", "box", 1)
      seen.add((:north, 1))
      succeed("sync")
    }

    is_same = was == now or [was, now].all(contents => contents is :one_each | :one_each_reversed)
    var warnings: List<Text> = ["", ""]
    for (store, id, are_boxes) in orders {
      var basket: Basket = []
      for is_box in are_boxes {
        basket.push((if is_box { "box" } else { "set" }, 1))
      }

      Peers.announce_order(store.name, "{id}", basket, Clock.now())
      if seen.add((store, id)) and are_boxes.has(true) and not is_same {
        warnings[Int(store)] += changed_bundle(store.name, "{id}", "box")
      }
    }

    fill_box(now)
    outcome = run_command("sync")
    expect outcome.exit_code == 0 and outcome.stderr == warnings.join("")

    announce("south", "later", "box", 1)
    succeed("sync")
  })
}

// What the catalog has a box as.
type Form = small_bundle | large_bundle | item | ignored

table Form.catalog(self) -> TestCatalog {
  :small_bundle => sets_ignored.with_bundle("box", [("mug", 1)])
  :large_bundle => sets_ignored.with_bundle("box", [("mug", 3)])
  :item         => sets_ignored.with_items(["box"])
  :ignored      => sets_ignored.with_ignored(["box"])
}

fn Form.is_bundle(self) -> Bool { self is :small_bundle | :large_bundle }

fn Form.warning(self, store: Store, order: Str) -> Text {
  match self {
    :small_bundle | :large_bundle => changed_bundle(store.name, order, "box")
    :item => bundle_now_item(store.name, order, "box")
    :ignored => ignored_bundle(store.name, order, "box")
  }
}

test "whatever a bundle becomes, each order that may have had other contents draws one warning" (
  first: Form,
  is_listed: Bool,
  syncs: [(Form, Store?); 5],
) {
  set_time_limit(120s)
  with_catalog(() => {
    use_catalog(first.catalog())
    if is_listed {
      for store in Store.all { Peers.list(store.name, "box", 0) }
    }

    succeed("init")

    // For each store, what the box has been since it was last read, and the orders since then.
    var forms: List<List<Form>> = [[first], [first]], unread: List<List<Text>> = [[], []]
    for number, (now, down) in syncs {
      use_catalog(now.catalog())
      var due = ""
      for at, store in Store.all {
        Peers.announce_order(
          store.name,
          "{number}",
          [("box", 1), ("card", 1), ("box", 2)],
          Clock.now(),
        )
        unread[at].push("{number}")
        if down == store {
          Peers.go_down(store.name)
          forms[at].push(now)
          continue
        }

        Peers.come_back(store.name)
        was_another_bundle = forms[at].any(was => was.is_bundle() and was != now)

        // The ledger knows of an item that no site lists only if it was a bundle first.
        first_bundle = forms[at].find_where(was => was.is_bundle()) else forms[at].size
        known = if is_listed { forms[at][..] } else { forms[at][first_bundle..] }
        was_sold_singly = now.is_bundle() and known.has(:item)
        if was_another_bundle or was_sold_singly {
          for order in unread[at] { due += now.warning(store, order) }
        }

        forms[at] = [now]
        unread[at].clear()
      }

      warnings = run_command("sync").stderr.lines().filter(line => line.contains(": order "))
      expect warnings == due.lines()
    }
  })
}
