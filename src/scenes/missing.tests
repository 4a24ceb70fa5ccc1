// Listings that go missing. The fake counts their units as on offer, since they can be shown again
// at any time.
import tasks
import server/scenarios { Behavior, CommandResult, Peers, run_command, set_peer_behavior, wait }
import ./catalogs { set_left_out, set_with_three_teas, sets_ignored }
import ./fake_sites { Presence, Sites }
import ./inputs { Few, Line, Sku, Stocked, Store }
import ./steps {
  answer_writes, buy, deliver, expect_recovery, lose, quantities, refusal, succeed, use_catalog,
  with_catalog, with_ledger, with_move_due,
}

with scenarios, Peers = Sites.new()

test "a raise that may still arrive keeps its units while its listing is missing" {
  with_ledger(() => {
    use_catalog(sets_ignored)
    deliver("mug", 10)
    answer_writes("south", :late(10m))
    expect run_command("sync").exit_code == 1 and quantities("mug") == [5, 0]

    Peers.set_presence("south", "mug", each(Presence.omitted, :removed))
    answer_writes("south", :status(each(404, 500)))
    for _ in 0..2 {
      expect run_command("sync").exit_code == 1 and quantities("mug") == [5, 0]
    }

    Peers.set_presence("south", "mug", :shown)
    if each(true, false) { expect run_command("sync").exit_code == 1 }
    wait(11m)
    expect quantities("mug") == [5, 5]

    answer_writes("south", :ok)
    expect_recovery()
  })
}

test "a listing that init saw keeps its units if it's missing at the first sync" {
  with_catalog(() => {
    (missing_from, other) = each(("north", "south"), ("south", "north"))
    Peers.list(missing_from, "mug", 7)
    succeed("init")
    deliver("mug", 10)
    Peers.set_presence(missing_from, "mug", :removed)
    expect run_command("sync").exit_code == 1 and Peers.quantity(other, "mug") == 3

    Peers.set_presence(missing_from, "mug", :shown)
    expect_recovery()
  })
}

test "a missing listing's units aren't offered elsewhere, and the report says so" {
  with_move_due(() => {
    if each(true, false) {
      answer_writes("north", :status(500))
      expect run_command("sync").exit_code == 1
      answer_writes("north", :ok)
    }

    Peers.set_presence("north", "mug", :removed)
    Peers.set_presence("north", "set", :removed)
    stdout = """
      Product  north  south  Limited by
      mug        10?      6
      tea          0      0
      set          -      0  tea

      Item  In stock  On offer
      mug         16        16
      tea          0         0

      """
    stderr = """
      stockroom: mug at north is no longer listed, and holds 10 until it's back or you `forget` it

      """
    expect run_command("sync") == CommandResult { exit_code: 1, stdout, stderr }

    Peers.set_presence("north", "mug", :shown)
    succeed("sync")
    expect quantities("mug") == [3, 13]
  })
}

test "what a missing listing doesn't hold is still divided by sales" {
  with_ledger(() => {
    deliver("mug", 12)
    deliver("tea", 24)
    succeed("sync")
    expect quantities("tea") == [6, 6] and quantities("set") == [3, 3]

    // North's sets keep 3 mugs and 6 teas. Of the other 6 mugs, south's single ones earn the most.
    Peers.set_presence("north", "set", :removed)
    buy("south", "mug", 3)
    expect run_command("sync").exit_code == 1
    expect quantities("mug") == [1, 4] and quantities("set") == [3, 1]
    expect quantities("tea") == [8, 8]
  })
}

test "after a loss, the units that a missing listing holds are withdrawn from the others" {
  with_move_due(() => {
    Peers.set_presence("north", "mug", :removed)
    lose("mug", 4)
    expect run_command("sync").exit_code == 1 and quantities("mug") == [10, 2]
  })
}

test "a missing listing gives up its units if the site confirms their withdrawal" {
  with_move_due(() => {
    Peers.set_presence("north", "mug", :omitted)
    succeed("sync")
    succeed("sync")
    expect Peers.writes == ["north mug 0", "south mug 16"]
  })
}

test "a missing bundle holds what the catalog says it contains, or else what it last contained" {
  with_ledger(() => {
    deliver("mug", 12)
    deliver("tea", 18)
    succeed("sync")
    expect quantities("set") == [3, 3]

    for store in ["north", "south"] { Peers.set_presence(store, "set", :removed) }
    (catalog_now, single_teas) = each((set_left_out, 3), (set_with_three_teas, 0))
    use_catalog(catalog_now)
    outcome = run_command("sync")
    expect outcome.exit_code == 1 and outcome.stdout.ends_with("18        18\n")
    expect quantities("mug") == [3, 3] and quantities("tea") == [single_teas, single_teas]
  })
}

test "a missing listing that comes back at an older version is refused" {
  with_move_due(() => {
    Peers.set_presence("north", "mug", :removed)
    expect run_command("sync").exit_code == 1

    body = `{"store":"north","last_event":0,"listings":[{"sku":"mug","quantity":0,"version":1}]}`
    set_peer_behavior("north", Behavior { body })
    outcome = run_command("sync")
    expect outcome.exit_code == 3 and outcome.stderr.contains("older")
  })
}

test "units that a cancellation may have put back on a missing listing aren't offered elsewhere" {
  with_ledger(() => {
    deliver("mug", 20)
    succeed("sync")
    Peers.shop(:buy("south", [("mug", 6), ("card", 1), ("mug", 4)]), Clock.now())
    succeed("sync")
    if each(true, false) {
      buy("south", "mug", Peers.quantity("south", "mug"))
      buy("north", "mug", Peers.quantity("north", "mug"))
      succeed("sync")
    }

    presence = each(Presence.omitted, :removed)
    Peers.set_presence("south", "mug", presence)
    if each(true, false) {
      is_stuck = presence == :removed and Peers.quantity("south", "mug") > 0
      expect run_command("sync").exit_code == if is_stuck { 1 } else { 0 }
    }

    Peers.shop(:cancel(0, true), Clock.now())
    Peers.announce_cancellation("south", "0")
    outcome = run_command("sync")
    expect outcome.exit_code == 1
      and outcome.stderr.contains("holds {Peers.quantity("south", "mug")} until")

    Peers.set_presence("south", "mug", :shown)
    expect_recovery()
  })
}

test "a missing listing that held nothing may come back as a new one, at any version" {
  with_ledger(() => {
    succeed("sync")
    Peers.set_presence("north", "mug", :removed)
    succeed("sync")

    body = `{"store":"north","last_event":0,"listings":[{"sku":"mug","quantity":0,"version":0}]}`
    set_peer_behavior("north", Behavior { body })
    succeed("sync")
  })
}

test "forget frees the units of one listing, and only if it's missing" {
  with_move_due(() => {
    deliver("tea", 2)
    succeed("sync")
    for sku in ["mug", "tea"] { Peers.set_presence("north", sku, :removed) }
    succeed("forget north mug")
    expect run_command("sync").exit_code == 1
    succeed("forget south mug")
    expect run_command("forget south jug")
      == refusal(2, "the last sync didn't find jug missing from south")
    expect run_command("forget west mug") == refusal(2, "the ledger has no store named west")

    expect run_command("forget north tea")
      == CommandResult { stdout: "Nothing is held for tea at north now. Run `sync` next.\n" }
    Peers.list("north", "tea", 0)
    expect run_command("sync").exit_code == 1
    expect Peers.quantity("south", "tea") == 2 and Peers.quantity("south", "mug") == 13

    succeed("forget north mug")
    Peers.list("north", "mug", 0)
    expect_recovery()
  })
}

test "forget and a delivery at once are both kept" {
  with_move_due(() => {
    Peers.set_presence("north", "mug", :removed)
    expect run_command("sync").exit_code == 1
    Peers.list("north", "mug", 0)
    Peers.deliver("mug", 5)
    commands = ["forget north mug", "receive mug 5"]
    outcomes = simulate(only: [], () => tasks.map_index(2, at => run_command(commands[at])))
    expect outcomes.all(outcome => outcome.exit_code == 0)
    expect_recovery()
  })
}

test "the listings that are shown share just the units that missing ones don't hold" (
  stock: (Stocked, Stocked),
  sales: [(Store, Line); 3],
  missing: [(Store, Sku, Presence); 3],
  lost_mugs: Few?,
) {
  set_time_limit(120s)
  with_ledger(() => {
    deliver("mug", stock.0)
    deliver("tea", stock.1)
    succeed("sync")
    for (store, (sku, quantity)) in sales { buy(store.name, sku.name, quantity) }
    succeed("sync")

    for (store, sku, presence) in missing { Peers.set_presence(store.name, sku.name, presence) }
    if lost_mugs is some(count) { lose("mug", count) }
    expect run_command("sync").exit_code is 0 | 1

    // If the missing listings and their units then vanish, there's nothing to put right.
    for item in ["mug", "tea"] {
      held = Peers.on_missing_listings(item)
      if held > 0 { lose(item, held) }
    }

    for (store, sku, _) in missing {
      was_missing = run_command("forget {store.name} {sku.name}").stdout.contains("Nothing is held")
      if was_missing { Peers.list(store.name, sku.name, 0) }
    }

    Peers.writes.clear()
    expect run_command("sync").exit_code == 0 and Peers.writes.is_empty()
  })
}
