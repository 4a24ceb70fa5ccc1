// Stock to keep back, maximums and minimums.
import server/scenarios { CommandResult, Peers, run_command, wait }
import ./catalogs { gift_shop, gift_shop_with_pair, mug_shop }
import ./days { Day, live_through }
import ./fake_sites { Sites }
import ./inputs { Stocked, Store }
import ./policies { Policy }
import ./steps {
  announce, answer_writes, counts, deliver, lose, quantities, refused_write, succeed, synced_rows,
  use_catalog, with_gift_shop, with_ledger, with_mug_shop,
}

with scenarios, Peers = Sites.new()

// ## Keeping stock back

test "an item that's down to what's kept back is withdrawn with its bundles, without a warning" {
  with_gift_shop(() => {
    use_catalog(gift_shop.keeping_back("tea", 15))
    stdout = """
      Product  north  south  Limited by
      mug         15     15
      tea          0      0
      set          0      0  tea

      Item  In stock  Kept back  On offer
      mug         30          0        30
      tea         12         15         0

      """
    expect run_command("sync") == CommandResult { stdout }

    use_catalog(gift_shop.keeping_back("tea", 8))
    succeed("sync")
    expect quantities("mug") == [15, 14] and quantities("tea") == [1, 1]
    expect quantities("set") == [1, 0] and counts() == [30, 12]
  })
}

test "the report has a column for what's kept back only if the catalog names an item" {
  with_gift_shop(() => {
    usual = run_command("sync")
    use_catalog(gift_shop.with_key("keep_back", `{}`))
    expect run_command("sync") == usual

    use_catalog(gift_shop.keeping_back("mug", 0))
    expect run_command("sync").stdout.contains("Kept back") and Peers.writes.is_empty()
  })
}

test "what's kept back comes off the stock along with what a missing listing holds" {
  with_mug_shop(() => {
    use_catalog(mug_shop.keeping_back("mug", 6))
    Peers.set_presence("south", "mug", :removed)
    expect run_command("sync").exit_code == 1 and quantities("mug") == [4, 10]
  })
}

// ## Maximums

test "what a bundle's maximum leaves goes to the single items" {
  with_gift_shop(() => {
    use_catalog(gift_shop.with_limits(`{"product":"set","max":1}`))
    stdout = """
      Product  north  south  Limited by
      mug         14     14
      tea          4      4
      set          1      1  (maximum)

      Item  In stock  On offer
      mug         30        30
      tea         12        12

      """
    expect run_command("sync") == CommandResult { stdout }
  })
}

test "the last entry gives a listing its maximum, and what nobody can take stays off sale" {
  with_mug_shop(() => {
    use_catalog(mug_shop.with_limits(`{"max":3},{"store":"north","max":8}`))
    outcome = run_command("sync")
    expect outcome.exit_code == 0 and outcome.stdout.ends_with("20        11\n")
    expect quantities("mug") == [8, 3]

    use_catalog(mug_shop.with_limits(`{"store":"north","max":8},{"max":3}`))
    succeed("sync")
    expect quantities("mug") == [3, 3]
  })
}

test "a bundle that's at its maximum on one site is limited by what ran out for the other" {
  with_gift_shop(() => {
    use_catalog(gift_shop.with_limits(`{"product":"set","store":"south","max":1}`))
    is_stuck = each(false, true)
    if is_stuck { Peers.break_writes("south", "set", :refused) }
    expect run_command("sync").stdout.lines()[3]
      == if is_stuck { "set          2     2?  tea" } else { "set          2      1  tea" }
  })
}

test "a bundle is limited by its maximum if its other listing is stuck or missing" {
  with_gift_shop(() => {
    use_catalog(gift_shop.with_limits(`{"product":"set","store":"north","max":0}`))
    lose("tea", 6)
    if each(true, false) {
      Peers.break_writes("south", "set", :refused)
    } else {
      Peers.set_presence("south", "set", :removed)
    }

    expect run_command("sync").stdout.lines()[3] == "set          0     2?  (maximum)"
  })
}

test "a limit creates no listing, and doesn't cover an ignored product" {
  with_gift_shop(() => {
    use_catalog(gift_shop_with_pair.with_limits(`{"max":1}`))
    expect run_command("sync").stdout.lines()[4] == "pair         -      -  (not listed)"

    Peers.list("south", "pair", 0)
    expect run_command("sync").stdout.lines()[4] == "pair         -      1  (maximum)"
    expect quantities("card") == [1000, 1000]
  })
}

// ## Minimums

// Leaves the stock as it was.
fn sell_and_restock(store: Str, item: Str, count: Int) {
  announce(store, "recent", item, count)
  succeed("receive {item} {count}")
}

test "minimums, a maximum and what's kept back all apply, and a second sync writes nothing" {
  with_gift_shop(() => {
    entries = `{"min":1},{"product":"set","min":3},{"product":"mug","store":"south","max":5}`
    counted = run_command("counts")
    use_catalog(gift_shop.keeping_back("mug", 2).with_limits(entries))
    stdout = """
      Product  north  south  Limited by
      mug         18      5
      tea          1      1
      set          3     2!  tea

      Item  In stock  Kept back  On offer
      mug         30          2        28
      tea         12          0        12

      """
    expect run_command("sync") == CommandResult { stdout }

    Peers.writes.clear()
    expect run_command("sync") == CommandResult { stdout } and Peers.writes.is_empty()
    expect run_command("counts") == counted
  })
}

test "a minimum keeps a best seller from taking everything" {
  with_gift_shop(() => {
    sell_and_restock("north", "tea", 40)
    succeed("sync")
    expect quantities("mug") == [15, 15] and quantities("tea") == [12, 0]
    expect quantities("set") == [0, 0]

    use_catalog(gift_shop.with_limits(`{"min":1}`))
    outcome = run_command("sync")
    expect outcome.exit_code == 0 and not outcome.stdout.contains("Kept back")
    expect quantities("mug") == [14, 14] and quantities("tea") == [7, 1]
    expect quantities("set") == [1, 1]
  })
}

test "minimums go to the listing with the fewest, then the most sales, and then to site A" {
  with_mug_shop(() => {
    (sold, left, row) = each((9, 20, "mug 5 15"), (9, 7, "mug 3! 4!"), (0, 7, "mug 4! 3!"))
    use_catalog(mug_shop.with_limits(`{"min":5}`))
    if sold > 0 { sell_and_restock("south", "mug", sold) }
    if left < 20 { lose("mug", 20 - left) }
    expect synced_rows() == [row, "mug {left} {left}"]
  })
}

test "a minimum is cut down to its listing's maximum" {
  with_gift_shop(() => {
    use_catalog(gift_shop.with_limits(`{"store":"south","max":0},{"min":2}`))
    expect synced_rows() == ["mug 26 0", "tea 4 0", "set 4 0 tea", "mug 30 30", "tea 12 12"]
  })
}

test "a stuck listing outranks a minimum" {
  with_mug_shop(() => {
    use_catalog(mug_shop.keeping_back("mug", 6).with_limits(`{"store":"north","min":8}`))
    answer_writes("south", :status(403))
    stdout = """
      Product  north  south  Limited by
      mug         4!    10?

      Item  In stock  Kept back  On offer
      mug         20          6        14

      """
    expected = CommandResult { exit_code: 1, stdout, stderr: refused_write("mug", "south", 6) }
    expect run_command("sync") == expected

    Peers.writes.clear()
    expect run_command("sync") == expected and Peers.writes.is_empty()

    answer_writes("south", :ok)
    succeed("sync")
    expect Peers.writes == ["south mug 6", "north mug 8"]
  })
}

test "the largest minimums don't slow a sync" {
  with_mug_shop(() => {
    deliver("mug", 999_999_980)
    use_catalog(mug_shop.with_limits(`{"min":400000000},{"store":"south","min":900000000}`))
    expect synced_rows() == ["mug 400000000 600000000!", "mug 1000000000 1000000000"]
  })
}

test "whatever the limits, no raise goes beyond them, and they're met once the trouble is over" (
  stock: (Stocked, Stocked),
  policy: Policy,
  days: [Day; 2],
) {
  set_time_limit(120s)
  with_ledger(() => {
    deliver("mug", stock.0)
    deliver("tea", stock.1)
    succeed("sync")
    policy.adopt()
    for day in days { live_through(day) }
    for store in Store.all { answer_writes(store.name, :ok) }

    wait(1m)
    succeed("sync")
    policy.expect_met()
    expect counts() == [Peers.unsold("mug"), Peers.unsold("tea")]
  })
}
