// Reading the sites' orders and cancellations.
import server/scenarios { Behavior, Peers, read_file, run_command, set_peer_behavior }
import ./catalogs { gift_shop, gift_shop_with_pair }
import ./fake_sites { Basket, Sites }
import ./inputs { Value }
import ./steps {
  announce, counts, deliver, succeed, use_catalog, with_catalog, with_gift_shop, with_ledger,
}

with scenarios, Peers = Sites.new()

test "each order and cancellation counts once, however often it's read or repeated" {
  with_ledger(() => {
    deliver("mug", 20)
    deliver("tea", 20)
    announce("north", "1", "mug", 1)
    announce("north", "2", "set", 2)
    announce("north", "1", "mug", 1)
    announce("north", "3", "card", 5)
    announce("south", "1", "set", 4)
    succeed("sync")
    succeed("sync")
    expect counts() == [13, 8]

    Peers.announce_cancellation("south", "1")
    Peers.announce_cancellation("south", "1")
    announce("south", "1", "set", 4)
    succeed("sync")
    expect counts() == [17, 16]
  })
}

test "every line of an order counts, and its cancellation gives back every line" {
  with_ledger(() => {
    deliver("mug", 30)
    deliver("tea", 30)
    var basket: Basket = [("mug", 1), ("set", 2), ("mug", 1), ("tea", 0), ("mug", 4), ("tea", 8)]
    basket.insert(each(0, 3, 6), ("card", 5))
    Peers.announce_order("north", "1", basket, Clock.now())
    Peers.announce_order("north", "empty", [], Clock.now())
    succeed("sync")
    expect counts() == [22, 18]

    Peers.announce_cancellation("north", "1")
    succeed("sync")
    expect counts() == [30, 30]
  })
}

test "an unknown product on a later line holds back the whole order" {
  with_ledger(() => {
    deliver("mug", 10)
    Peers.announce_order("north", "1", [("mug", 1), ("card", 1), ("pair", 3)], Clock.now())
    expect run_command("sync").exit_code == 3 and counts() == [10, 0]

    use_catalog(gift_shop_with_pair)
    succeed("sync")
    expect counts() == [3, 0]
  })
}

test "a cancellation gives back what its order took, though the bundle has changed" {
  with_ledger(() => {
    deliver("mug", 9)
    deliver("tea", 9)
    announce("north", "1", "set", 2)
    succeed("sync")
    use_catalog(gift_shop.with_bundle("set", [("mug", 1), ("tea", 5)]))
    Peers.announce_cancellation("north", "1")
    succeed("sync")
    expect counts() == [9, 9]
  })
}

test "an order from before init isn't counted, and the user is told if it's canceled" {
  with_catalog(() => {
    announce("north", "early", "mug", 1)
    succeed("init")
    Peers.announce_cancellation("north", "early")
    outcome = run_command("sync")
    expect outcome.exit_code == 0 and outcome.stderr.contains("canceled order early from before")
    expect outcome.stderr.contains("not while that site is missing a listing")
    succeed("sync")
    expect counts() == [0, 0]
  })
}

test "an unknown product stops the sync, and its order is counted once the catalog has it" {
  with_ledger(() => {
    deliver("mug", 10)
    announce("north", "1", "mug", 1)
    if each(true, false) {
      Peers.list("south", "pair", 1)
    } else {
      announce("south", "2", "pair", 3)
    }

    outcome = run_command("sync")
    expect outcome.exit_code == 3 and outcome.stderr.contains("isn't in the catalog")

    announce("south", "2", "pair", 3)
    use_catalog(gift_shop_with_pair)
    succeed("sync")
    expect counts() == [3, 0]
  })
}

test "a site that's another store, or has gone back in time, is refused" {
  with_ledger(() => {
    deliver("mug", 1)
    announce("south", "1", "mug", 1)
    succeed("sync")
    saved = read_file("ledger.json")

    (body, complaint) = each(
      (`{"store":"north","last_event":1,"listings":[]}`, "the ledger expects south"),
      (`{"store":"south","last_event":0,"listings":[]}`, "its events end at 0"),
      (
        `{"store":"south","last_event":1,"listings":[{"sku":"mug","quantity":0,"version":0}]}`,
        "older",
      ),
    )
    set_peer_behavior("south", Behavior { body })
    outcome = run_command("sync")
    expect outcome.exit_code == 3 and outcome.stderr.contains(complaint)
    expect read_file("ledger.json") == saved
  })
}

test "any other product's numbers have to be whole and in range" {
  with_gift_shop(() => {
    saved = read_file("ledger.json")
    bad: Value = each(:absent, :null, :whole(-1), :whole(1_000_000_001), :huge, :fraction, :word)
    row = `{"sku":"mug","version":2` + bad.as_member("quantity") + "}"

    // Only a listing's quantity may be below zero.
    if bad == :whole(-1) or each(true, false) {
      Peers.announce_lines("south", "1", [row], Clock.now())
    } else if bad is :whole(_) or each(true, false) {
      Peers.show_as("south", "mug", row)
    } else {
      Peers.show_as("south", "mug", `{"sku":"mug","quantity":13` + bad.as_member("version") + "}")
    }

    expect run_command("sync").exit_code == 3 and read_file("ledger.json") == saved
  })
}
