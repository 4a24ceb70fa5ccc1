// A site that's down.
import tasks
import server/scenarios {
  Behavior, CommandResult, PeerResponse, Peers, checkpoint, read_file, run_command, set_peer,
  set_peer_behavior,
}
import ./catalogs { gift_shop, set_left_out, set_with_three_teas, sets_ignored }
import ./days { Act }
import ./fake_sites { Sites }
import ./inputs { Lost, Status, Stocked, Store, Value }
import ./policies { Policy, offered_at }
import ./steps {
  announce, buy, counts, deliver, expect_recovery, lose, quantities, refusal, rows,
  rows_without_south, south_is_down, succeed, suggested_command, synced_rows, use_catalog,
  with_catalog, with_gift_shop, with_ledger, with_move_due, with_mug_shop, with_restocked_shop,
}

with scenarios, Peers = Sites.new()

// How many calls a store has had for its listings, for its events, and to write its mugs.
fn calls_to(store: Str, since: scenarios.Checkpoint) -> List<Int> {
  ["GET /listings", "GET /events", "PUT /listings/mug"].map(
    route => since.outgoing_calls(route).count(call => call.peer == store)
  )
}

test "the site that answers gets a delivery, and gives up half when the other is back" {
  with_restocked_shop(() => {
    Peers.go_down("south")
    stdout = """
      Product  north  south  Limited by
      mug         20     0?

      Item  In stock  On offer
      mug         20        20

      """
    since = checkpoint()
    for _ in 0..2 {
      expect run_command("sync") == CommandResult { exit_code: 1, stdout, stderr: south_is_down }
      expect since.outgoing_calls("PUT /listings/mug").map(call => call.peer) == ["north"]
    }

    Peers.come_back("south")
    expect synced_rows() == ["mug 10 10", "mug 20 20"]
    expect Peers.writes == ["north mug 20", "north mug 10", "south mug 10"]
  })
}

test "a site that refuses connections or its token, or never responds, gets one line" {
  with_restocked_shop(() => {
    (response, reason): (PeerResponse, Str) = each(
      (:down, "it wasn't sent, because the connection failed: connection refused"),
      (:status(401), "the peer refused it: 401"),
      (:stall, "no response arrived in time"),
    )
    set_peer("north", response)
    since = checkpoint()
    outcome = run_command("sync")
    expect outcome.exit_code == 1 and rows(outcome) == ["mug 0? 20", "mug 20 20"]
    expect outcome.stderr == "stockroom: north is down: {reason}\n"
    if response == :stall { expect calls_to("north", since) == [3, 0, 0] }
  })
}

test "orders and cancellations are counted at the site that answers" {
  with_restocked_shop(() => {
    Peers.go_down("south")
    expect rows_without_south() == ["mug 20 0?", "mug 20 20"]

    buy("north", "mug", 3)
    buy("north", "mug", 2)
    Peers.shop(:cancel(1, false), Clock.now())
    expect quantities("mug") == [15, 0]
    expect rows_without_south() == ["mug 17 0?", "mug 17 17"] and counts() == [17]
  })
}

test "the site that answers keeps to the limits, and says what a bundle is limited by" {
  with_ledger(() => {
    succeed("sync")
    deliver("mug", 30)
    deliver("tea", 12)
    (limit, products) = each(
      (`{"product":"set","min":5}`, ["mug 23 0?", "tea 2 0?", "set 5 0? tea"]),
      (`{"product":"set","max":1}`, ["mug 27 0?", "tea 10 0?", "set 1 0? (maximum)"]),
    )
    use_catalog(gift_shop.keeping_back("mug", 2).with_limits(limit))
    Peers.go_down("south")
    expect rows_without_south().join("; ") == products.join("; ") + "; mug 30 2 28; tea 12 0 12"
  })
}

test "a loss is withdrawn from the site that answers, and from the other when it's back" {
  with_mug_shop(() => {
    lose("mug", 20)
    Peers.go_down("south")
    expect rows_without_south() == ["mug 0 10?", "mug 0 10"]

    Peers.come_back("south")
    expect synced_rows() == ["mug 0 0", "mug 0 0"]
  })
}

test "nothing is used from a reading whose events fail" {
  with_mug_shop(() => {
    buy("south", "mug", 3)
    lose("mug", 20)
    set_peer_behavior("south", Behavior { response: :status(500), path: "/events" })
    outcome = run_command("sync")
    expect outcome.exit_code == 1 and rows(outcome) == ["mug 0 10?", "mug 0 10"]

    set_peer_behavior("south", Behavior { path: "/events" })
    back = run_command("sync")
    expect back.exit_code == 0 and rows(back) == ["mug 0 0", "mug -3 0"]
    expect back.stderr == "stockroom: the stock of mug is 3 short of what has been ordered\n"
  })
}

test "a site is down for as long as its next event has an unknown type or a bad date" {
  with_mug_shop(() => {
    (event, field) = each(
      (`{"number":1,"type":"refund","order":"A1"}`, "events[0].type"),
      (
        `{"number":1,"type":"order","order":"A1","placed_at":"yesterday","lines":[]}`,
        "events[0].placed_at",
      ),
    )
    deliver("mug", 5)
    Peers.announce_event("south", event)
    outcome = run_command("sync")
    expect outcome.exit_code == 1 and rows(outcome) == ["mug 15 10?", "mug 25 25"]

    [warning] = outcome.stderr.lines() else panic("the site has one line")
    expect warning.starts_with("stockroom: south is down: ") and warning.contains(field)
    expect run_command("sync") == outcome
  })
}

test "a sync changes nothing if both sites are down, or one is refused while the other is" {
  with_restocked_shop(() => {
    saved = read_file("ledger.json")
    unknown = `"cup" isn't in the catalog, so add it there or list it as ignored`
    busy = "the peer responded with 503"
    (down, lists_cup, complaint): (List<Text>, Str?, Text) = each(
      (["north", "south"], none, "can't read site A: {busy}, or site B: {busy}"),
      ([], "south", "can't read site B: {unknown}"),
      (["north"], "south", "can't read site B: {unknown}"),
      (["south"], "north", "can't read site A: {unknown}"),
    )
    for store in down { Peers.go_down(store) }
    if lists_cup is some(store) { Peers.list(store, "cup", 0) }
    expect run_command("sync") == refusal(3, complaint)
    expect Peers.writes.is_empty() and read_file("ledger.json") == saved
  })
}

// What a site might respond with during maintenance, and the reason that a sync gives for each.
fn maintenance_page() -> (Behavior, Text) {
  each(
    (
      Behavior { response: :status(302), headers: [("location", "/soon")] },
      "the peer responded with 302, a redirect",
    ),
    (
      Behavior { body: "<html>Back soon</html>" },
      "the response isn't the expected JSON: must be JSON, but has a syntax error at byte 0",
    ),
    (
      Behavior { body: `{"error": "maintenance"}` },
      "store: the response isn't the expected JSON: is needed",
    ),
  )
}

test "a site that shows a maintenance page is down, and a loss is withdrawn from the other" {
  with_mug_shop(() => {
    lose("mug", 20)
    (page, reason) = maintenance_page()
    set_peer_behavior("south", page)
    since = checkpoint()
    outcome = run_command("sync")
    expect outcome.exit_code == 1 and rows(outcome) == ["mug 0 10?", "mug 0 10"]
    expect outcome.stderr == "stockroom: south is down: {reason}\n"
    expect since.outgoing_calls("GET /soon").is_empty()
  })
}

test "a sync changes nothing if both sites show a maintenance page" {
  with_mug_shop(() => {
    lose("mug", 20)
    saved = read_file("ledger.json")
    (page, reason) = maintenance_page()
    for store in ["north", "south"] { set_peer_behavior(store, page) }
    expect run_command("sync") == refusal(3, "can't read site A: {reason}, or site B: {reason}")
    expect Peers.writes.is_empty() and read_file("ledger.json") == saved
  })
}

test "init needs both sites" {
  with_catalog(() => {
    store = each("north", "south")
    if each(true, false) {
      set_peer(store, each(:status(503), :down))
    } else {
      set_peer_behavior(store, maintenance_page().0)
    }

    expect run_command("init").exit_code == 3 and read_file("ledger.json") is none
  })
}

test "a site that's down isn't called again in a later round" {
  with_restocked_shop(() => {
    (path, calls) = each(("/listings", [3, 0, 0]), ("/events", [1, 3, 0]))
    announce("south", "1", "mug", 0)
    set_peer_behavior("south", Behavior { response: :status(503), path })
    for _ in 0..2 { Peers.plan("PUT", :list("north", "mug")) }
    since = checkpoint()
    expect rows_without_south() == ["mug 20 0?", "mug 20 20"]
    expect calls_to("north", since) == [3, 0, 3] and calls_to("south", since) == calls
  })
}

test "a site that goes down during a sync keeps its raise, and the other is still served" {
  with_mug_shop(() => {
    // North's raise to 15 loses a race, and south's gets no further than a 503.
    deliver("mug", 10)
    Peers.plan("PUT", :buy("north", [("mug", 2)]))
    Peers.plan("PUT", :go_down("south"))
    expect rows_without_south() == ["mug 13 10?", "mug 28 28"]

    Peers.come_back("south")
    expect synced_rows() == ["mug 21 7", "mug 28 28"]
  })
}

test "what was changed is reported even if both sites are down by the next round" {
  with_gift_shop(() => {
    deliver("mug", 10)
    if each(true, false) { Peers.go_down("south") }
    Peers.plan("PUT", :go_down("north"))
    Peers.plan("PUT", :go_down("south"))
    outcome = run_command("sync")
    expect outcome.exit_code == 1
    expect outcome.stderr == south_is_down.replace("south", "north") + south_is_down
    expect rows(outcome) == ["mug 13? 13?", "tea 2? 2?", "set 2? 2? tea", "mug 40 40", "tea 12 12"]
  })
}

test "a site that goes down is reported even if the other is refused in the same round" {
  with_restocked_shop(() => {
    Peers.plan("PUT", :go_down("north"))
    Peers.plan("PUT", :list("south", "cup"))
    outcome = run_command("sync")
    expect outcome.exit_code == 1 and rows(outcome) == ["mug 0? 10", "mug 20 20"]
    [refused, down] = outcome.stderr.lines() else panic("each site has one line")
    expect refused.contains("can't read site B") and down.contains("north is down")
  })
}

test "what a site that's down may be selling isn't offered on the other" {
  with_mug_shop(() => {
    Peers.go_down("south")
    expect rows_without_south() == ["mug 10 10?", "mug 20 20"] and Peers.writes.is_empty()

    buy("south", "mug", 4)
    deliver("mug", 5)
    expect rows_without_south() == ["mug 15 10?", "mug 25 25"]

    lose("mug", 12)
    expect rows_without_south() == ["mug 3 10?", "mug 13 13"]
  })
}

test "a bundle on a site that's down holds its present contents, or else its last" {
  with_gift_shop(() => {
    // Only south lists the set, so that it can leave the catalog.
    Peers.list("north", "set", 0)
    Peers.set_presence("north", "set", :removed)
    expect run_command("sync").exit_code == 1
    succeed("forget north set")

    (catalog_now, row) = each(
      (gift_shop, "tea 6 2?"),
      (set_with_three_teas, "tea 4 2?"),
      (set_left_out, "tea 6 2?"),
      (sets_ignored, "tea 10 2?"),
    )
    use_catalog(catalog_now)
    Peers.go_down("south")
    expect rows_without_south()[1] == row
  })
}

test "a bundle that only the site that's down lists is said not to be listed" {
  with_catalog(() => {
    for (store, sku) in [("north", "set"), ("south", "tea")] {
      Peers.set_presence(store, sku, :removed)
    }

    succeed("init")
    use_catalog(gift_shop.with_limits(`{"min":1}`))
    Peers.go_down("south")
    expect rows_without_south()[..3] == ["mug 0! 0?", "tea 0! -", "set - 0? (not listed)"]
  })
}

test "a stuck or missing listing on a site that's down gets no write and no warning" {
  with_mug_shop(() => {
    lose("mug", 6)
    if each(true, false) {
      Peers.break_writes("south", "mug", :refused)
    } else {
      Peers.set_presence("south", "mug", :removed)
    }

    expect run_command("sync").exit_code == 1
    Peers.go_down("south")
    since = checkpoint()
    expect rows_without_south() == ["mug 4 10?", "mug 14 14"]
    expect calls_to("south", since) == [3, 0, 0]
  })
}

test "forget lets a listing through at the site that answers" {
  with_mug_shop(() => {
    Peers.list_again("north", "mug", 3)
    Peers.go_down("south")
    succeed(suggested_command(run_command("sync")))
    expect rows_without_south() == ["mug 10 10?", "mug 20 20"]
  })
}

test "whatever fails in a sync while a site is down, the next one doesn't oversell or miscount" {
  set_time_limit(120s)
  with_move_due(() => {
    Peers.go_down("south")
    buy("north", "mug", 2)
    deliver("mug", 5)
    _ = simulate(() => run_command("sync"))
    Peers.come_back("south")
    expect_recovery()
  })
}

test "two syncs at once while a site is down count an order once, and write once" {
  with_mug_shop(() => {
    Peers.go_down("south")
    buy("north", "mug", 2)
    deliver("mug", 5)
    outcomes = simulate(only: [], () => tasks.map_index(2, _ => run_command("sync")))
    expect outcomes.all(outcome => outcome.exit_code == 1 and outcome.stderr == south_is_down)
    expect Peers.writes == ["north mug 13"] and counts() == [23]
  })
}

fn unsold() -> List<Int> { [Peers.unsold("mug"), Peers.unsold("tea")] }

test "whichever site is down, the other gets all that it doesn't hold, and both share on its return" (
  stock: (Stocked, Stocked),
  policy: Policy,
  down: Store,
  days: [(Stocked, Lost, [Act; 3]); 2],
) {
  set_time_limit(120s)
  with_ledger(() => {
    deliver("mug", stock.0)
    deliver("tea", stock.1)
    succeed("sync")
    held = offered_at([down])
    policy.adopt()
    Peers.go_down(down.name)

    // What its shoppers have taken from the shelf since then.
    var unseen = [0, 0]
    for (mugs, lost_teas, acts) in days {
      deliver("mug", mugs)
      if lost_teas > 0 { lose("tea", lost_teas) }
      for act in acts {
        (events, before) = (Peers.event_count(down.name), unsold())
        Peers.shop(act.shopping(), Clock.now())
        if Peers.event_count(down.name) == events { continue }
        for item in 0..2 { unseen[item] += before[item] - unsold()[item] }
      }

      outcome = run_command("sync")
      warnings = outcome.stderr.lines().filter(line => not line.contains("short of"))
      expect outcome.exit_code == 1
        and warnings == [south_is_down.replace("south", down.name).trim()]

      known = [0, 1].map(item => unsold()[item] + unseen[item])
      kept = [policy.kept_mugs, policy.kept_teas]
      expect counts() == known
      policy.expect_met_at(
        Store.all.filter(store => store != down),
        [0, 1].map(item => known[item] - kept[item] - held[item]),
      )
    }

    Peers.come_back(down.name)
    expect run_command("sync").exit_code == 0 and counts() == unsold()
    policy.expect_met()
  })
}

type Page = text(Text) | json(Value) | html | endless

fn Page.body(self) -> Text {
  match self {
    :text(words) => words
    :json(value) => `{"error":"maintenance"` + value.as_member("listings") + "}"
    :html => "<html>\n<p>Back soon</p>\n</html>"
    :endless => " ".repeat(17 << 20)
  }
}

test "whatever a site gives in place of its listings or events, the other is updated" (
  store: Store,
  status: Status?,
  page: Page,
  is_events: Bool,
) {
  set_time_limit(120s)
  with_mug_shop(() => {
    lose("mug", 6)
    buy(store.name, "card", 1)
    set_peer_behavior(store.name, Behavior {
      response: :status(status else 200),
      path: if is_events { "/events" } else { "/listings" },
      body: page.body(),
    })

    outcome = run_command("sync")
    expect outcome.exit_code == 1 and Peers.quantity(store.name, "mug") == 10
    expect Peers.on_offer("mug") == 14 and outcome.stderr.lines().size == 1
    expect outcome.stderr.starts_with("stockroom: {store.name} is down: ")
  })
}
