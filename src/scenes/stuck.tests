// Listings that can't be lowered, and how the others give way.
import server/scenarios { CommandResult, Peers, checkpoint, run_command }
import ./fake_sites { Fault, Presence, Sites }
import ./inputs { Line, Lost, Sku, Stocked, Store }
import ./policies { Policy }
import ./steps {
  answer_writes, buy, deliver, lose, quantities, refused_write, succeed, with_gift_shop,
  with_ledger, with_mug_shop,
}

with scenarios, Peers = Sites.new()

test "after a loss, the other site gives way to a listing that can't be lowered" {
  with_mug_shop(() => {
    lose("mug", 10)
    answer_writes("south", :status(403))
    stdout = """
      Product  north  south  Limited by
      mug          0    10?

      Item  In stock  On offer
      mug         10        10

      """
    stderr = refused_write("mug", "south", 5)
    expect run_command("sync") == CommandResult { exit_code: 1, stdout, stderr }

    answer_writes("south", :ok)
    Peers.writes.clear()
    succeed("sync")
    expect Peers.writes == ["south mug 5", "north mug 5"]
  })
}

test "each sync tries a stuck listing again, and leaves alone the one that gave way" {
  with_mug_shop(() => {
    lose("mug", 6)
    answer_writes("south", each(:status(503), :status(412), :stall))
    first = run_command("sync")
    expect first.exit_code == 1 and quantities("mug") == [4, 10]
    expect first.stderr.lines().size == 1
    expect first.stdout.contains("4    10?") and first.stdout.ends_with("14        14\n")

    since = checkpoint()
    expect run_command("sync") == first
    writes = since.outgoing_calls("PUT /listings/mug")
    expect not writes.is_empty() and writes.all(call => call.peer == "south")
  })
}

test "what a stuck bundle doesn't hold is divided among the other listings" {
  with_gift_shop(() => {
    lose("tea", 8)
    Peers.break_writes("south", "set", :refused)
    stdout = """
      Product  north  south  Limited by
      mug         14     14
      tea          0      0
      set          0     2?  tea

      Item  In stock  On offer
      mug         30        30
      tea          4         4

      """
    expected = CommandResult { exit_code: 1, stdout, stderr: refused_write("set", "south", 0) }
    expect run_command("sync") == expected

    Peers.writes.clear()
    expect run_command("sync") == expected and Peers.writes.is_empty()
  })
}

test "if stuck listings hold more than the stock, no other offers any" {
  with_gift_shop(() => {
    lose("tea", 8)
    answer_writes("south", :status(403))
    outcome = run_command("sync")
    expect outcome.exit_code == 1 and outcome.stdout.ends_with("tea          4         6\n")
    expect quantities("tea") == [0, 2] and quantities("set") == [0, 2]
  })
}

test "a listing that can't be lowered to its new share is stuck too" {
  with_gift_shop(() => {
    // North's 2 teas are its share of 8, but not of the 4 that south's sets leave.
    lose("tea", 4)
    Peers.break_writes("south", "set", :refused)
    Peers.break_writes("north", "tea", :refused)
    expect run_command("sync").stderr
      == refused_write("tea", "north", 1) + refused_write("set", "south", 1)
    expect quantities("tea") == [2, 2] and quantities("set") == [0, 2]
  })
}

test "a listing is stuck by a raise that can't be called off" {
  with_mug_shop(() => {
    answer_writes("south", :status(403))
    deliver("mug", 10)
    expect run_command("sync").exit_code == 1 and quantities("mug") == [15, 10]

    lose("mug", 10)
    expect run_command("sync").stderr == refused_write("mug", "south", 10)
    expect quantities("mug") == [5, 10]
  })
}

test "a bundle that's stuck on one site is limited by what ran out for the other" {
  with_gift_shop(() => {
    // At first only mugs are short for a set, but south's sets also hold all of the tea.
    lose("mug", 28)
    lose("tea", 8)
    Peers.break_writes("south", "set", :refused)
    expect run_command("sync").stdout.contains("0     2?  mug, tea\n")
  })
}

test "whichever listings can't be written, the others share just what's left, and stay there" (
  stock: (Stocked, Stocked),
  sales: [(Store, Line); 2],
  lost: (Lost, Lost),
  faults: [(Store, Sku, Fault); 4],
  missing: (Store, Sku, Presence),
  policy: Policy?,
) {
  set_time_limit(120s)
  with_ledger(() => {
    deliver("mug", stock.0)
    deliver("tea", stock.1)
    succeed("sync")
    for (store, (sku, quantity)) in sales { buy(store.name, sku.name, quantity) }
    if lost.0 > 0 { lose("mug", lost.0) }
    if lost.1 > 0 { lose("tea", lost.1) }
    if policy is some(given) { given.adopt() }

    // A sale takes a missing listing to a version that can't be read.
    Peers.set_presence(missing.0.name, missing.1.name, missing.2)
    was_sold = sales.any(((store, (sku, _))) => missing == (store, sku, :omitted))
    var unwritable = faults.map(((store, sku, _)) => (store, sku))
    if missing.2 == :removed or was_sold { unwritable.push((missing.0, missing.1)) }

    // A sync gets past at most two listings that hang, as README.md says.
    for index, (store, sku, fault) in faults {
      if fault != :hung or index < 2 { Peers.break_writes(store.name, sku.name, fault) }
    }

    outcome = run_command("sync")
    for item in ["mug", "tea"] {
      expect Peers.on_offer(item) <= Peers.for_sale(item) or Peers.on_writable_listings(item) == 0
    }

    Peers.writes.clear()
    expect run_command("sync") == outcome and Peers.writes.is_empty()

    // Only a listing that can't be written draws a warning, and it counts as a missing one does.
    var exit_code = 0
    for store in Store.all {
      for sku in Sku.all {
        if not outcome.stderr.contains("{sku.name} at {store.name}") { continue }
        expect unwritable.has((store, sku))
        Peers.set_presence(store.name, sku.name, :removed)
        exit_code = 1
      }
    }

    expect outcome.exit_code == exit_code
    expect run_command("sync").exit_code == exit_code and Peers.writes.is_empty()
  })
}
