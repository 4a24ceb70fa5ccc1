// These tests run the real main against two fake storefronts, on a simulated machine.
import tasks
import server/scenarios {
  Behavior, CommandResult, PeerResponse, Peers, checkpoint, read_file, run_command, set_peer,
  set_peer_behavior, wait,
}
import ./scenes/catalogs {
  gift_shop, gift_shop_with_pair, mug_shop, set_left_out, set_with_three_teas, sets_ignored,
}
import ./scenes/days { Act, Day, live_through }
import ./scenes/fake_sites { Sites }
import ./scenes/inputs { Lost, Status, Stocked, Store, Value }
import ./scenes/policies { Policy, offered_at }
import ./scenes/steps {
  announce, answer_writes, buy, counts, deliver, expect_recovery, lose, quantities, refusal,
  refused_write, rows, rows_without_south, south_is_down, succeed, suggested_command, synced_rows,
  use_catalog, with_catalog, with_gift_shop, with_ledger, with_move_due, with_mug_shop,
  with_restocked_shop,
}

with scenarios, Peers = Sites.new()

// Only this file can name main.
pub fn install(settings: [Str], files: [(Str, [u8])], story: fn()) {
  scenarios.run(main, autostart: false, settings: settings, files: files, story)
}

// ## Keeping stock back

test "an item that's down to what's kept back is withdrawn with its bundles, without a warning" {
  with_gift_shop(() => {
    use_catalog(gift_shop.keeping_back("tea", 15))
    stdout = """
      Product  north  south  Limited by
      mug         15     15
      tea          0      0
      set          0      0  tea

      Item  In stock  Kept back  On offer
      mug         30          0        30
      tea         12         15         0

      """
    expect run_command("sync") == CommandResult { stdout }

    use_catalog(gift_shop.keeping_back("tea", 8))
    succeed("sync")
    expect quantities("mug") == [15, 14] and quantities("tea") == [1, 1]
    expect quantities("set") == [1, 0] and counts() == [30, 12]
  })
}

test "the report has a column for what's kept back only if the catalog names an item" {
  with_gift_shop(() => {
    usual = run_command("sync")
    use_catalog(gift_shop.with_key("keep_back", `{}`))
    expect run_command("sync") == usual

    use_catalog(gift_shop.keeping_back("mug", 0))
    expect run_command("sync").stdout.contains("Kept back") and Peers.writes.is_empty()
  })
}

test "what's kept back comes off the stock along with what a missing listing holds" {
  with_mug_shop(() => {
    use_catalog(mug_shop.keeping_back("mug", 6))
    Peers.set_presence("south", "mug", :removed)
    expect run_command("sync").exit_code == 1 and quantities("mug") == [4, 10]
  })
}

fn expect_bad_catalog(command: Str, complaint: Str) {
  saved = read_file("ledger.json")
  expect run_command(command) == refusal(2, "catalog.json: {complaint}")
  expect Peers.writes.is_empty() and read_file("ledger.json") == saved
}

test "a mistake in keep_back is refused, and changes nothing" {
  with_gift_shop(() => {
    buy("north", "mug", 5)
    (kept, complaint) = each(
      (`{"set":1}`, `keep_back names set, which isn't an item`),
      (`{"card":1}`, `keep_back names card, which isn't an item`),
      (`{"mug":-1}`, `"keep_back.mug": must be 0 to 1000000000`),
      (`{"mug":1000000001}`, `"keep_back.mug": must be 0 to 1000000000`),
      (`{"mug":1,"tea":1.5}`, `"keep_back.tea": must be a whole number`),
      ("\{\n\"mug\":null}", `"keep_back.mug": is null`),
    )
    use_catalog(gift_shop.with_key("keep_back", kept))
    expect_bad_catalog(each("sync", "receive mug 1"), complaint)
  })
}

test "a bad number in a bundle is reported with the bundle and the item" {
  with_gift_shop(() => {
    use_catalog(gift_shop.with_bundle("set", [("mug", 1), ("tea", 0)]))
    expect_bad_catalog("sync", `"bundles.set.tea": must be 1 to 10000`)
  })
}

// ## Maximums

test "what a bundle's maximum leaves goes to the single items" {
  with_gift_shop(() => {
    use_catalog(gift_shop.with_limits(`{"product":"set","max":1}`))
    stdout = """
      Product  north  south  Limited by
      mug         14     14
      tea          4      4
      set          1      1  (maximum)

      Item  In stock  On offer
      mug         30        30
      tea         12        12

      """
    expect run_command("sync") == CommandResult { stdout }
  })
}

test "the last entry gives a listing its maximum, and what nobody can take stays off sale" {
  with_mug_shop(() => {
    use_catalog(mug_shop.with_limits(`{"max":3},{"store":"north","max":8}`))
    outcome = run_command("sync")
    expect outcome.exit_code == 0 and outcome.stdout.ends_with("20        11\n")
    expect quantities("mug") == [8, 3]

    use_catalog(mug_shop.with_limits(`{"store":"north","max":8},{"max":3}`))
    succeed("sync")
    expect quantities("mug") == [3, 3]
  })
}

test "a bundle that's at its maximum on one site is limited by what ran out for the other" {
  with_gift_shop(() => {
    use_catalog(gift_shop.with_limits(`{"product":"set","store":"south","max":1}`))
    is_stuck = each(false, true)
    if is_stuck { Peers.break_writes("south", "set", :refused) }
    expect run_command("sync").stdout.lines()[3]
      == if is_stuck { "set          2     2?  tea" } else { "set          2      1  tea" }
  })
}

test "a bundle is limited by its maximum if its other listing is stuck or missing" {
  with_gift_shop(() => {
    use_catalog(gift_shop.with_limits(`{"product":"set","store":"north","max":0}`))
    lose("tea", 6)
    if each(true, false) {
      Peers.break_writes("south", "set", :refused)
    } else {
      Peers.set_presence("south", "set", :removed)
    }

    expect run_command("sync").stdout.lines()[3] == "set          0     2?  (maximum)"
  })
}

test "a limit creates no listing, and doesn't cover an ignored product" {
  with_gift_shop(() => {
    use_catalog(gift_shop_with_pair.with_limits(`{"max":1}`))
    expect run_command("sync").stdout.lines()[4] == "pair         -      -  (not listed)"

    Peers.list("south", "pair", 0)
    expect run_command("sync").stdout.lines()[4] == "pair         -      1  (maximum)"
    expect quantities("card") == [1000, 1000]
  })
}

const unknown_west = "limits names the store west, which is neither site's name"

test "a mistake in limits is refused, and changes nothing" {
  with_gift_shop(() => {
    buy("north", "mug", 5)
    (entry, complaint) = each(
      (
        `{"product":"cup","min":1}`,
        "limits names the product cup, which isn't an item or a bundle",
      ),
      (`{"product":"card","max":1}`, "limits names the product card, which is ignored"),
      (`{"product":null,"max":1}`, `"limits[0].product": is null`),
      (`{"product":"mug"}`, `"limits[0]": needs a min or a max`),
      (`{"min":3,"max":2}`, `"limits[0]": has a min above its max`),
      (`{"min":-1}`, `"limits[0].min": must be 0 to 1000000000`),
      (
        `{"minimum":1}`,
        `"limits[0]": line 1: the name at column 90 isn't allowed here. Did you mean min?`,
      ),
      (`{"max":1.5}`, `"limits[0].max": must be a whole number`),
      (`{"max":1000000001}`, `"limits[0].max": must be 0 to 1000000000`),
      (`{"store":"west","max":0}`, unknown_west),
    )
    use_catalog(gift_shop.with_limits(entry))
    expect_bad_catalog("sync", complaint)
  })
}

test "init refuses a limit on a store that's neither site" {
  with_catalog(() => {
    use_catalog(gift_shop.with_limits(`{"store":"north","max":1},{"store":"west","max":1}`))
    expect_bad_catalog("init", unknown_west)

    use_catalog(gift_shop.with_limits(`{"store":"north","max":1},{"store":"south","max":1}`))
    succeed("init")
  })
}

// ## Minimums

// Leaves the stock as it was.
fn sell_and_restock(store: Str, item: Str, count: Int) {
  announce(store, "recent", item, count)
  succeed("receive {item} {count}")
}

test "minimums, a maximum and what's kept back all apply, and a second sync writes nothing" {
  with_gift_shop(() => {
    entries = `{"min":1},{"product":"set","min":3},{"product":"mug","store":"south","max":5}`
    counted = run_command("counts")
    use_catalog(gift_shop.keeping_back("mug", 2).with_limits(entries))
    stdout = """
      Product  north  south  Limited by
      mug         18      5
      tea          1      1
      set          3     2!  tea

      Item  In stock  Kept back  On offer
      mug         30          2        28
      tea         12          0        12

      """
    expect run_command("sync") == CommandResult { stdout }

    Peers.writes.clear()
    expect run_command("sync") == CommandResult { stdout } and Peers.writes.is_empty()
    expect run_command("counts") == counted
  })
}

test "a minimum keeps a best seller from taking everything" {
  with_gift_shop(() => {
    sell_and_restock("north", "tea", 40)
    succeed("sync")
    expect quantities("mug") == [15, 15] and quantities("tea") == [12, 0]
    expect quantities("set") == [0, 0]

    use_catalog(gift_shop.with_limits(`{"min":1}`))
    outcome = run_command("sync")
    expect outcome.exit_code == 0 and not outcome.stdout.contains("Kept back")
    expect quantities("mug") == [14, 14] and quantities("tea") == [7, 1]
    expect quantities("set") == [1, 1]
  })
}

test "minimums go to the listing with the fewest, then the most sales, and then to site A" {
  with_mug_shop(() => {
    (sold, left, row) = each((9, 20, "mug 5 15"), (9, 7, "mug 3! 4!"), (0, 7, "mug 4! 3!"))
    use_catalog(mug_shop.with_limits(`{"min":5}`))
    if sold > 0 { sell_and_restock("south", "mug", sold) }
    if left < 20 { lose("mug", 20 - left) }
    expect synced_rows() == [row, "mug {left} {left}"]
  })
}

test "a minimum is cut down to its listing's maximum" {
  with_gift_shop(() => {
    use_catalog(gift_shop.with_limits(`{"store":"south","max":0},{"min":2}`))
    expect synced_rows() == ["mug 26 0", "tea 4 0", "set 4 0 tea", "mug 30 30", "tea 12 12"]
  })
}

test "a stuck listing outranks a minimum" {
  with_mug_shop(() => {
    use_catalog(mug_shop.keeping_back("mug", 6).with_limits(`{"store":"north","min":8}`))
    answer_writes("south", :status(403))
    stdout = """
      Product  north  south  Limited by
      mug         4!    10?

      Item  In stock  Kept back  On offer
      mug         20          6        14

      """
    expected = CommandResult { exit_code: 1, stdout, stderr: refused_write("mug", "south", 6) }
    expect run_command("sync") == expected

    Peers.writes.clear()
    expect run_command("sync") == expected and Peers.writes.is_empty()

    answer_writes("south", :ok)
    succeed("sync")
    expect Peers.writes == ["south mug 6", "north mug 8"]
  })
}

test "the largest minimums don't slow a sync" {
  with_mug_shop(() => {
    deliver("mug", 999_999_980)
    use_catalog(mug_shop.with_limits(`{"min":400000000},{"store":"south","min":900000000}`))
    expect synced_rows() == ["mug 400000000 600000000!", "mug 1000000000 1000000000"]
  })
}

// ## A site that's down

test "the site that answers gets a delivery, and gives up half when the other is back" {
  with_restocked_shop(() => {
    Peers.go_down("south")
    stdout = """
      Product  north  south  Limited by
      mug         20     0?

      Item  In stock  On offer
      mug         20        20

      """
    since = checkpoint()
    for _ in 0..2 {
      expect run_command("sync") == CommandResult { exit_code: 1, stdout, stderr: south_is_down }
      expect since.outgoing_calls("PUT /listings/mug").map(call => call.peer) == ["north"]
    }

    Peers.come_back("south")
    expect synced_rows() == ["mug 10 10", "mug 20 20"]
    expect Peers.writes == ["north mug 20", "north mug 10", "south mug 10"]
  })
}

test "a site that refuses connections or its token, or never responds, gets one line" {
  with_restocked_shop(() => {
    (response, reason): (PeerResponse, Str) = each(
      (:down, "it wasn't sent, because the connection failed: connection refused"),
      (:status(401), "the peer refused it: 401"),
      (:stall, "no response arrived in time"),
    )
    set_peer("north", response)
    since = checkpoint()
    outcome = run_command("sync")
    expect outcome.exit_code == 1 and rows(outcome) == ["mug 0? 20", "mug 20 20"]
    expect outcome.stderr == "stockroom: north is down: {reason}\n"
    if response == :stall { expect calls_to("north", since) == [3, 0, 0] }
  })
}

// How many calls a store has had for its listings, for its events, and to write its mugs.
fn calls_to(store: Str, since: scenarios.Checkpoint) -> List<Int> {
  ["GET /listings", "GET /events", "PUT /listings/mug"].map(
    route => since.outgoing_calls(route).count(call => call.peer == store)
  )
}

test "orders and cancellations are counted at the site that answers" {
  with_restocked_shop(() => {
    Peers.go_down("south")
    expect rows_without_south() == ["mug 20 0?", "mug 20 20"]

    buy("north", "mug", 3)
    buy("north", "mug", 2)
    Peers.shop(:cancel(1, false), Clock.now())
    expect quantities("mug") == [15, 0]
    expect rows_without_south() == ["mug 17 0?", "mug 17 17"] and counts() == [17]
  })
}

test "the site that answers keeps to the limits, and says what a bundle is limited by" {
  with_ledger(() => {
    succeed("sync")
    deliver("mug", 30)
    deliver("tea", 12)
    (limit, products) = each(
      (`{"product":"set","min":5}`, ["mug 23 0?", "tea 2 0?", "set 5 0? tea"]),
      (`{"product":"set","max":1}`, ["mug 27 0?", "tea 10 0?", "set 1 0? (maximum)"]),
    )
    use_catalog(gift_shop.keeping_back("mug", 2).with_limits(limit))
    Peers.go_down("south")
    expect rows_without_south().join("; ") == products.join("; ") + "; mug 30 2 28; tea 12 0 12"
  })
}

test "a loss is withdrawn from the site that answers, and from the other when it's back" {
  with_mug_shop(() => {
    lose("mug", 20)
    Peers.go_down("south")
    expect rows_without_south() == ["mug 0 10?", "mug 0 10"]

    Peers.come_back("south")
    expect synced_rows() == ["mug 0 0", "mug 0 0"]
  })
}

test "nothing is used from a reading whose events fail" {
  with_mug_shop(() => {
    buy("south", "mug", 3)
    lose("mug", 20)
    set_peer_behavior("south", Behavior { response: :status(500), path: "/events" })
    outcome = run_command("sync")
    expect outcome.exit_code == 1 and rows(outcome) == ["mug 0 10?", "mug 0 10"]

    set_peer_behavior("south", Behavior { path: "/events" })
    back = run_command("sync")
    expect back.exit_code == 0 and rows(back) == ["mug 0 0", "mug -3 0"]
    expect back.stderr == "stockroom: the stock of mug is 3 short of what has been ordered\n"
  })
}

test "a sync changes nothing if both sites are down, or one is refused while the other is" {
  with_restocked_shop(() => {
    saved = read_file("ledger.json")
    unknown = `"cup" isn't in the catalog, so add it there or list it as ignored`
    busy = "the peer responded with 503"
    (down, lists_cup, complaint): (List<Text>, Str?, Text) = each(
      (["north", "south"], none, "can't read site A: {busy}, or site B: {busy}"),
      ([], "south", "can't read site B: {unknown}"),
      (["north"], "south", "can't read site B: {unknown}"),
      (["south"], "north", "can't read site A: {unknown}"),
    )
    for store in down { Peers.go_down(store) }
    if lists_cup is some(store) { Peers.list(store, "cup", 0) }
    expect run_command("sync") == refusal(3, complaint)
    expect Peers.writes.is_empty() and read_file("ledger.json") == saved
  })
}

// What a site might respond with during maintenance, and the reason that a sync gives for each.
fn maintenance_page() -> (Behavior, Text) {
  each(
    (
      Behavior { response: :status(302), headers: [("location", "/soon")] },
      "the peer responded with 302, a redirect",
    ),
    (
      Behavior { body: "<html>Back soon</html>" },
      "the response isn't the expected JSON: must be JSON, but has a syntax error at byte 0",
    ),
    (
      Behavior { body: `{"error": "maintenance"}` },
      "store: the response isn't the expected JSON: is needed",
    ),
  )
}

test "a site that shows a maintenance page is down, and a loss is withdrawn from the other" {
  with_mug_shop(() => {
    lose("mug", 20)
    (page, reason) = maintenance_page()
    set_peer_behavior("south", page)
    since = checkpoint()
    outcome = run_command("sync")
    expect outcome.exit_code == 1 and rows(outcome) == ["mug 0 10?", "mug 0 10"]
    expect outcome.stderr == "stockroom: south is down: {reason}\n"
    expect since.outgoing_calls("GET /soon").is_empty()
  })
}

test "a sync changes nothing if both sites show a maintenance page" {
  with_mug_shop(() => {
    lose("mug", 20)
    saved = read_file("ledger.json")
    (page, reason) = maintenance_page()
    for store in ["north", "south"] { set_peer_behavior(store, page) }
    expect run_command("sync") == refusal(3, "can't read site A: {reason}, or site B: {reason}")
    expect Peers.writes.is_empty() and read_file("ledger.json") == saved
  })
}

test "init needs both sites" {
  with_catalog(() => {
    store = each("north", "south")
    if each(true, false) {
      set_peer(store, each(:status(503), :down))
    } else {
      set_peer_behavior(store, maintenance_page().0)
    }

    expect run_command("init").exit_code == 3 and read_file("ledger.json") is none
  })
}

test "a site that's down isn't called again in a later round" {
  with_restocked_shop(() => {
    (path, calls) = each(("/listings", [3, 0, 0]), ("/events", [1, 3, 0]))
    announce("south", "1", "mug", 0)
    set_peer_behavior("south", Behavior { response: :status(503), path })
    for _ in 0..2 { Peers.plan("PUT", :list("north", "mug")) }
    since = checkpoint()
    expect rows_without_south() == ["mug 20 0?", "mug 20 20"]
    expect calls_to("north", since) == [3, 0, 3] and calls_to("south", since) == calls
  })
}

test "a site that goes down during a sync keeps its raise, and the other is still served" {
  with_mug_shop(() => {
    // North's raise to 15 loses a race, and south's gets no further than a 503.
    deliver("mug", 10)
    Peers.plan("PUT", :buy("north", [("mug", 2)]))
    Peers.plan("PUT", :go_down("south"))
    expect rows_without_south() == ["mug 13 10?", "mug 28 28"]

    Peers.come_back("south")
    expect synced_rows() == ["mug 21 7", "mug 28 28"]
  })
}

test "what was changed is reported even if both sites are down by the next round" {
  with_gift_shop(() => {
    deliver("mug", 10)
    if each(true, false) { Peers.go_down("south") }
    Peers.plan("PUT", :go_down("north"))
    Peers.plan("PUT", :go_down("south"))
    outcome = run_command("sync")
    expect outcome.exit_code == 1
    expect outcome.stderr == south_is_down.replace("south", "north") + south_is_down
    expect rows(outcome) == ["mug 13? 13?", "tea 2? 2?", "set 2? 2? tea", "mug 40 40", "tea 12 12"]
  })
}

test "a site that goes down is reported even if the other is refused in the same round" {
  with_restocked_shop(() => {
    Peers.plan("PUT", :go_down("north"))
    Peers.plan("PUT", :list("south", "cup"))
    outcome = run_command("sync")
    expect outcome.exit_code == 1 and rows(outcome) == ["mug 0? 10", "mug 20 20"]
    [refused, down] = outcome.stderr.lines() else panic("each site has one line")
    expect refused.contains("can't read site B") and down.contains("north is down")
  })
}

test "what a site that's down may be selling isn't offered on the other" {
  with_mug_shop(() => {
    Peers.go_down("south")
    expect rows_without_south() == ["mug 10 10?", "mug 20 20"] and Peers.writes.is_empty()

    buy("south", "mug", 4)
    deliver("mug", 5)
    expect rows_without_south() == ["mug 15 10?", "mug 25 25"]

    lose("mug", 12)
    expect rows_without_south() == ["mug 3 10?", "mug 13 13"]
  })
}

test "a bundle on a site that's down holds its present contents, or else its last" {
  with_gift_shop(() => {
    // Only south lists the set, so that it can leave the catalog.
    Peers.list("north", "set", 0)
    Peers.set_presence("north", "set", :removed)
    expect run_command("sync").exit_code == 1
    succeed("forget north set")

    (catalog_now, row) = each(
      (gift_shop, "tea 6 2?"),
      (set_with_three_teas, "tea 4 2?"),
      (set_left_out, "tea 6 2?"),
      (sets_ignored, "tea 10 2?"),
    )
    use_catalog(catalog_now)
    Peers.go_down("south")
    expect rows_without_south()[1] == row
  })
}

test "a bundle that only the site that's down lists is said not to be listed" {
  with_catalog(() => {
    for (store, sku) in [("north", "set"), ("south", "tea")] {
      Peers.set_presence(store, sku, :removed)
    }

    succeed("init")
    use_catalog(gift_shop.with_limits(`{"min":1}`))
    Peers.go_down("south")
    expect rows_without_south()[..3] == ["mug 0! 0?", "tea 0! -", "set - 0? (not listed)"]
  })
}

test "a stuck or missing listing on a site that's down gets no write and no warning" {
  with_mug_shop(() => {
    lose("mug", 6)
    if each(true, false) {
      Peers.break_writes("south", "mug", :refused)
    } else {
      Peers.set_presence("south", "mug", :removed)
    }

    expect run_command("sync").exit_code == 1
    Peers.go_down("south")
    since = checkpoint()
    expect rows_without_south() == ["mug 4 10?", "mug 14 14"]
    expect calls_to("south", since) == [3, 0, 0]
  })
}

test "forget lets a listing through at the site that answers" {
  with_mug_shop(() => {
    Peers.list_again("north", "mug", 3)
    Peers.go_down("south")
    succeed(suggested_command(run_command("sync")))
    expect rows_without_south() == ["mug 10 10?", "mug 20 20"]
  })
}

test "whatever fails in a sync while a site is down, the next one doesn't oversell or miscount" {
  set_time_limit(120s)
  with_move_due(() => {
    Peers.go_down("south")
    buy("north", "mug", 2)
    deliver("mug", 5)
    _ = simulate(() => run_command("sync"))
    Peers.come_back("south")
    expect_recovery()
  })
}

test "two syncs at once while a site is down count an order once, and write once" {
  with_mug_shop(() => {
    Peers.go_down("south")
    buy("north", "mug", 2)
    deliver("mug", 5)
    outcomes = simulate(only: [], () => tasks.map_index(2, _ => run_command("sync")))
    expect outcomes.all(outcome => outcome.exit_code == 1 and outcome.stderr == south_is_down)
    expect Peers.writes == ["north mug 13"] and counts() == [23]
  })
}

// ## Generated days

test "whatever the limits, no raise goes beyond them, and they're met once the trouble is over" (
  stock: (Stocked, Stocked),
  policy: Policy,
  days: [Day; 2],
) {
  set_time_limit(120s)
  with_ledger(() => {
    deliver("mug", stock.0)
    deliver("tea", stock.1)
    succeed("sync")
    policy.adopt()
    for day in days { live_through(day) }
    for store in Store.all { answer_writes(store.name, :ok) }

    wait(1m)
    succeed("sync")
    policy.expect_met()
    expect counts() == [Peers.unsold("mug"), Peers.unsold("tea")]
  })
}

test "whichever site is down, the other gets all that it doesn't hold, and both share on its return" (
  stock: (Stocked, Stocked),
  policy: Policy,
  down: Store,
  days: [(Stocked, Lost, [Act; 3]); 2],
) {
  set_time_limit(120s)
  with_ledger(() => {
    deliver("mug", stock.0)
    deliver("tea", stock.1)
    succeed("sync")
    held = offered_at([down])
    policy.adopt()
    Peers.go_down(down.name)

    // What its shoppers have taken from the shelf since then.
    var unseen = [0, 0]
    for (mugs, lost_teas, acts) in days {
      deliver("mug", mugs)
      if lost_teas > 0 { lose("tea", lost_teas) }
      for act in acts {
        (events, before) = (Peers.event_count(down.name), unsold())
        Peers.shop(act.shopping(), Clock.now())
        if Peers.event_count(down.name) == events { continue }
        for item in 0..2 { unseen[item] += before[item] - unsold()[item] }
      }

      outcome = run_command("sync")
      warnings = outcome.stderr.lines().filter(line => not line.contains("short of"))
      expect outcome.exit_code == 1
        and warnings == [south_is_down.replace("south", down.name).trim()]

      known = [0, 1].map(item => unsold()[item] + unseen[item])
      kept = [policy.kept_mugs, policy.kept_teas]
      expect counts() == known
      policy.expect_met_at(
        Store.all.filter(store => store != down),
        [0, 1].map(item => known[item] - kept[item] - held[item]),
      )
    }

    Peers.come_back(down.name)
    expect run_command("sync").exit_code == 0 and counts() == unsold()
    policy.expect_met()
  })
}

fn unsold() -> List<Int> { [Peers.unsold("mug"), Peers.unsold("tea")] }

type Page = text(Text) | json(Value) | html | endless

fn Page.body(self) -> Text {
  match self {
    :text(words) => words
    :json(value) => `{"error":"maintenance"` + value.as_member("listings") + "}"
    :html => "<html>\n<p>Back soon</p>\n</html>"
    :endless => " ".repeat(17 << 20)
  }
}

test "whatever a site gives in place of its listings or events, the other is updated" (
  store: Store,
  status: Status?,
  page: Page,
  is_events: Bool,
) {
  set_time_limit(120s)
  with_mug_shop(() => {
    lose("mug", 6)
    buy(store.name, "card", 1)
    set_peer_behavior(store.name, Behavior {
      response: :status(status else 200),
      path: if is_events { "/events" } else { "/listings" },
      body: page.body(),
    })

    outcome = run_command("sync")
    expect outcome.exit_code == 1 and Peers.quantity(store.name, "mug") == 10
    expect Peers.on_offer("mug") == 14 and outcome.stderr.lines().size == 1
    expect outcome.stderr.starts_with("stockroom: {store.name} is down: ")
  })
}
