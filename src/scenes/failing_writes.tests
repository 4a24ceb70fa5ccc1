// A site whose writes fail, and how long a sync waits for it.
import server/scenarios {
  Behavior, FakeResponse, PeerResponse, Peers, checkpoint, run_command, set_peer_behavior,
  start_command, wait,
}
import ./catalogs { TestCatalog, gift_shop, sets_ignored }
import ./fake_sites { Fault, Sites }
import ./inputs { Few, Status, Store }
import ./steps {
  deliver, expect_recovery, extras, extras_at, lose, quantities, succeed, use_catalog, with_extras,
  with_ledger,
}

with scenarios, Peers = Sites.new()

fn with_many_to_withdraw(story: fn()) { with_extras(100, 1, story) }

test "a site that stops answering writes is given up on in each round, and the other is served" {
  with_ledger(() => {
    use_catalog(gift_shop.with_items(["jug"]))
    Peers.list("north", "jug", 0)
    deliver("jug", 1)
    deliver("mug", 12)
    deliver("tea", 24)
    set_peer_behavior("north", Behavior { response: :stall, path: "/listings/" })
    since = checkpoint()
    outcome = run_command("sync")
    expect outcome.exit_code == 1 and outcome.stderr.contains("had stopped taking writes")

    // The rounds wait for one, two and three listings, and each is tried three times.
    expect since.outgoing_calls("PUT /listings/mug").count(call => call.peer == "north") == 9
    expect since.outgoing_calls("PUT /listings/tea").count(call => call.peer == "north") == 6
    expect since.outgoing_calls("PUT /listings/jug").size == 3
    expect since.outgoing_calls("PUT /listings/set").all(call => call.peer == "south")
    expect quantities("tea") == [0, 6] and outcome.stdout.contains("tea         0?      6")

    set_peer_behavior("north", Behavior { path: "/listings/" })
    use_catalog(gift_shop.with_ignored(["jug"]))
    expect_recovery()
  })
}

test "a site that's slow to refuse every write doesn't hold up the other, or keep the stockroom" {
  with_extras(60, 10, () => {
    response: PeerResponse = :status(each(403, 408))
    set_peer_behavior("south", Behavior { response, path: "/listings/", delay: 5s })
    running = start_command("sync")
    wait(30s)
    expect extras_at("north", 60, 0) == 60
    expect running.wait_for_exit(150s) == 1
  })
}

test "a sync gets past listings that refuse their writes for less than 80 s in all" {
  with_extras(60, 10, () => {
    (refusing, lowered) = each((5, 55), (15, 45), (16, 0))
    for sku in extras(refusing) { Peers.break_writes("south", sku, :slowly_refused) }
    expect start_command("sync").wait_for_exit(3m) == 1
    expect extras_at("south", 60, 0) == lowered and extras_at("north", 60, 0) == 60
  })
}

test "a site that's slow to confirm its writes gets them all" {
  with_extras(60, 10, () => {
    set_peer_behavior("south", Behavior { path: "/listings/", delay: 5s })
    expect start_command("sync").wait_for_exit(6m) == 0 and extras_at("south", 60, 0) == 60
  })
}

test "a site that asks for a wait at every write doesn't keep the stockroom locked" {
  with_many_to_withdraw(() => {
    set_peer_behavior("north", Behavior {
      response: :status(429),
      path: "/listings/",
      headers: [("retry-after", "10")],
    })

    started = Clock.now()
    expect start_command("sync").wait_for_exit(3h) == 1
    expect Clock.now() - started < 4m
  })
}

test "a listing whose writes get no answer doesn't stop the others on its site" {
  with_ledger(() => {
    deliver("mug", 12)
    deliver("tea", 24)
    succeed("sync")
    response: PeerResponse = each(:status(502), :drop, :stall)
    set_peer_behavior("north", Behavior { response, path: "/listings/mug" })
    lose("mug", 8)
    lose("tea", 24)
    expect run_command("sync").exit_code == 1
    expect Peers.on_offer("tea") == 0
  })
}

const five_items: List<Text> = ["mug", "tea", "jug", "pot", "tray"]

type FiveItems = Int where 0 <= it < 5

test "whichever writes fail, and however, each other product gets its shares" (
  faults: [(Store, FiveItems, Fault); 4],
  counts_now: [Few; 5],
) {
  set_time_limit(120s)
  with_ledger(() => {
    use_catalog(TestCatalog { ..sets_ignored, items: five_items })
    for at, item in five_items {
      // Some have to be lowered, and some raised.
      for store in Store.all { Peers.list(store.name, item, 2) }
      deliver(item, 2 * counts_now[at])
    }

    // A sync gets past at most two listings that hang, as README.md says.
    var broken = Set<Text>()
    for index, (store, at, fault) in faults {
      if fault == :hung and index >= 2 { continue }
      Peers.break_writes(store.name, five_items[at], fault)
      broken.add(five_items[at])
    }

    expect run_command("sync").exit_code is 0 | 1
    for at, item in five_items {
      expect broken.has(item) or quantities(item) == [counts_now[at], counts_now[at]]
    }
  })
}

type Seconds = Int where 0 <= it <= 12

test "however slowly a site fails its writes, a sync ends in minutes and serves the other site" (
  status: Status,
  seconds: Seconds,
  is_retry_after: Bool,
) {
  set_time_limit(120s)
  with_many_to_withdraw(() => {
    response: PeerResponse = each(:status(status), :status(429), :status(500), :status(503), :drop)
    var behavior = Behavior { response, path: "/listings/" }
    if is_retry_after {
      behavior.headers = [("retry-after", "{seconds}")]
    } else {
      behavior.delay = 1s * seconds
    }

    set_peer_behavior("north", behavior)
    started = Clock.now()
    expect start_command("sync").wait_for_exit(3h) == 1
    expect Clock.now() - started < 5m and Peers.quantity("south", "extra99") == 0
  })
}

test "a sync ends in minutes even if each write that fails goes through at its next try" (
  seconds: Seconds,
  is_retry_after: Bool,
) {
  set_time_limit(120s)
  with_many_to_withdraw(() => {
    var response = FakeResponse { status: each(0, 412, 429, 503) }
    if is_retry_after {
      response.headers = [("retry-after", "{seconds}")]
    } else {
      response.delay_ms = 1000 * seconds
    }

    Peers.fail_every_other_write("north", response)
    running = start_command("sync")
    wait(1m)
    expect extras_at("south", 100, 0) == 100
    expect running.wait_for_exit(3m) is some(0 | 1)
  })
}
