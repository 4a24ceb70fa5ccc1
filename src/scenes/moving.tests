// Dividing the stock by recent sales, and moving it between the sites.
import server/scenarios {
  Behavior, PeerResponse, Peers, checkpoint, move_clock, run_command, set_peer_behavior,
}
import ./catalogs { gift_shop }
import ./fake_sites { Sites }
import ./inputs { Few, Store }
import ./steps {
  announce, buy, counts, deliver, lose, quantities, succeed, synced_rows, use_catalog, with_catalog,
  with_ledger, with_move_due, with_mug_shop,
}

with scenarios, Peers = Sites.new()

test "stock moves to the site that sells, and is withdrawn before it's offered" {
  with_move_due(() => {
    succeed("sync")
    succeed("sync")
    expect Peers.writes == ["north mug 3", "south mug 13"]
  })
}

test "every line of an order is a sale of its own product, and a gift card is left alone" {
  with_ledger(() => {
    deliver("mug", 32)
    deliver("tea", 36)
    Peers.announce_order(
      "north",
      "1",
      [("card", 9), ("mug", 1), ("set", 2), ("mug", 3)],
      Clock.now(),
    )
    Peers.announce_order("south", "1", [("mug", 2), ("tea", 4)], Clock.now())
    succeed("sync")

    // The weights are 5 and 3 for mugs, 1 and 5 for tea, and 3 and 1 for sets, which all go twice.
    expect quantities("mug") == [10, 6]
      and quantities("tea") == [2, 10]
      and quantities("set") == [6, 2]
    expect quantities("card") == [1000, 1000]
  })
}

test "a canceled order is no longer a sale, and its units go back on offer" {
  with_mug_shop(() => {
    buy("south", "mug", 4)
    expect synced_rows() == ["mug 3 13", "mug 16 16"]

    Peers.shop(:cancel(0, false), Clock.now())
    Peers.writes.clear()
    expect synced_rows() == ["mug 10 10", "mug 20 20"]
    expect Peers.writes == ["south mug 10", "north mug 10"]
  })
}

test "sales stop counting once they aren't recent, even if they're dated in the future" {
  with_move_due(() => {
    Peers.announce_order("south", "future", [("mug", 2)], Clock.now() + 24h * 3650)
    succeed("sync")
    move_clock(24h * 13)
    succeed("sync")
    expect quantities("mug") == [2, 12]

    move_clock(24h * 2)
    succeed("sync")
    expect quantities("mug") == [7, 7]
  })
}

test "a sale is as old as its own date, and the catalog says how long it stays recent" {
  with_ledger(() => {
    use_catalog(gift_shop.with_key("recent_days", "3"))
    deliver("mug", 22)
    Peers.announce_order("north", "old", [("mug", 8)], Clock.now() - 73h)
    Peers.announce_order("south", "recent", [("mug", 2)], Clock.now() - 71h)
    succeed("sync")
    expect counts() == [12, 0] and quantities("mug") == [3, 9]
  })
}

test "a tie goes by the catalog's order and then to site A, whatever order the sites list in" {
  with_ledger(() => {
    (first, second) = each(("left", "right"), ("right", "left"))
    use_catalog(gift_shop.with_bundle(first, [("mug", 2)]).with_bundle(second, [("mug", 2)]))
    for store in ["north", "south"] {
      for sku in ["left", "right"] { Peers.list(store, sku, 0) }
    }

    deliver("mug", 4)
    succeed("sync")
    expect quantities("mug") == [1, 1]
      and quantities(first) == [1, 0]
      and quantities(second) == [0, 0]
  })
}

test "a listing that loses every race is tried in three rounds" {
  with_move_due(() => {
    set_peer_behavior("north", Behavior { response: :status(412), path: "/listings/mug" })
    since = checkpoint()
    expect run_command("sync").exit_code == 1
    expect since.outgoing_calls("PUT /listings/mug").size == 3
  })
}

test "a sale that slips in fails the write, and the stock is divided again" {
  with_move_due(() => {
    Peers.plan("PUT", :buy("north", [("mug", 9)]))
    succeed("sync")
    expect Peers.writes == ["south mug 2", "north mug 5"]
    expect counts() == [7, 0]
  })
}

test "a cancellation that's relisted between two reads isn't offered twice" {
  with_move_due(() => {
    buy("north", "mug", 9)
    for _ in 0..each(0..4) { Peers.plan("GET", :browse) }
    Peers.plan("GET", :cancel(0, true))
    succeed("sync")
    expect Peers.on_offer("mug") == 11
  })
}

test "units whose withdrawal is unconfirmed stay where they are" {
  with_move_due(() => {
    response: PeerResponse = each(:status(500), :status(412), :stall, :drop)
    set_peer_behavior("north", Behavior { response, path: "/listings/mug" })
    expect run_command("sync").exit_code == 1
    expect quantities("mug") == [10, 6]

    set_peer_behavior("north", Behavior { path: "/listings/mug" })
    succeed("sync")
    expect quantities("mug") == [3, 13]
  })
}

test "nothing is written while neither site can be read" {
  with_move_due(() => {
    for store in ["north", "south"] { Peers.go_down(store) }
    expect run_command("sync").exit_code == 3 and Peers.writes.is_empty()
  })
}

test "offers that exceed the stock are lowered, whether by a loss or by a change made by hand" {
  with_move_due(() => {
    Peers.list("north", "set", 50)
    lose("mug", 10)
    succeed("sync")
    expect quantities("mug") == [1, 5] and quantities("set") == [0, 0]
  })
}

// ## Listings that are oversold

// South takes an order for more mugs than its 10, and shows what's left as below zero.
fn oversell(count: Int) {
  announce("south", "1", "mug", count)
  Peers.list("south", "mug", 10 - count)
  Peers.deliver("mug", -count)
}

test "a listing that shows less than nothing is taken as empty" {
  with_mug_shop(() => {
    oversell(11)
    expect synced_rows() == ["mug 1 8", "mug 9 9"] and counts() == [9]
    expect Peers.writes == ["north mug 1", "south mug 8"]
  })
}

type Zeros = Int where 0 <= it <= 30

test "however far below zero a listing is, it's taken as 0" (
  store: Store,
  digit: Few,
  zeros: Zeros,
) {
  set_time_limit(120s)
  with_catalog(() => {
    below_zero = "-{digit}" + "0".repeat(zeros)
    Peers.show_as(store.name, "mug", `{"sku":"mug","version":1,"quantity":` + below_zero + "}")
    succeed("init")
    expect synced_rows()[0] == "mug 0 0" and Peers.writes.is_empty()

    deliver("mug", 20)
    expect synced_rows()[0] == "mug 10 10"
  })
}
