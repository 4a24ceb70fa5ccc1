// Products that are deleted and listed again, at an older version.
import server/scenarios { CommandResult, Peers, run_command }
import ./catalogs { gift_shop }
import ./fake_sites { Sites }
import ./inputs { Few, Sku, Store }
import ./steps {
  answer_writes, deliver, expect_recovery, lose, quantities, refusal, succeed, suggested_command,
  use_catalog, with_gift_shop, with_ledger, with_mug_shop,
}

with scenarios, Peers = Sites.new()

test "a product that's listed again stops the sync until it's forgotten, which works once" {
  with_mug_shop(() => {
    Peers.list_again("south", "mug", 3)
    complaint = "can't read site B: its version of mug is older than one that it gave before"
    stopped = refusal(3, "{complaint}. If you listed it again, run `forget south mug`")
    expect run_command("sync") == stopped and Peers.writes.is_empty()

    stdout = "The next sync accepts mug at south at any version. Run `sync` next.\n"
    expect run_command("forget south mug") == CommandResult { stdout }

    // A sync that doesn't read south leaves the permission for the next.
    is_north_down = each(false, true)
    if is_north_down { Peers.go_down("north") }
    Peers.go_down("south")
    expect run_command("sync").exit_code == if is_north_down { 3 } else { 1 }
    for store in ["north", "south"] { Peers.come_back(store) }
    succeed("sync")
    expect Peers.writes == ["south mug 10"] and quantities("mug") == [10, 10]

    Peers.list_again("south", "mug", 3)
    expect run_command("sync") == stopped
  })
}

test "forget by mistake frees nothing, even if the listing then goes missing" {
  with_mug_shop(() => {
    for _ in 0..each(1, 2) { succeed("forget south mug") }
    Peers.set_presence("south", "mug", :removed)
    outcome = run_command("sync")
    expect outcome.exit_code == 1 and outcome.stdout.contains("10    10?")

    Peers.list_again("south", "mug", 3)
    expect run_command("sync").exit_code == 3 and Peers.writes.is_empty()
  })
}

test "forget by mistake keeps the hold on a raise that may still arrive" {
  with_mug_shop(() => {
    answer_writes("south", :status(403))
    deliver("mug", 10)
    expect run_command("sync").exit_code == 1
    lose("mug", 10)
    succeed("forget south mug")
    expect run_command("sync").exit_code == 1 and quantities("mug") == [5, 10]
  })
}

test "the command in the message works as it's given, whatever the product is called" {
  with_ledger(() => {
    sku = each("big mug", "-mug", "mum's $5 thé")
    use_catalog(gift_shop.with_items([sku]))
    Peers.list("south", sku, 0)
    succeed("sync")
    Peers.list_again("south", sku, 0)
    succeed(suggested_command(run_command("sync")))
    succeed("sync")
  })
}

test "whatever is listed again, the sync stops once for each that went back, and says how to go on" (
  relisted: [(Store, Sku, Few, Few); 4],
  forgotten: [(Store, Sku); 2],
) {
  set_time_limit(120s)
  with_gift_shop(() => {
    // Every listing was last seen at version 2.
    var went_back = Map<Text, Bool>()
    for (store, sku, quantity, version) in relisted {
      Peers.list_again(store.name, sku.name, quantity, version - 1)
      went_back["forget {store.name} {sku.name}"] = version - 1 < 2 and sku != :card
    }

    for (store, sku) in forgotten {
      command = "forget {store.name} {sku.name}"
      expect run_command(command).exit_code == if sku == :card { 2 } else { 0 }
      went_back[command] = false
    }

    while went_back.any((_, is_back) => is_back) {
      outcome = run_command("sync")
      expect outcome.exit_code == 3 and Peers.writes.is_empty()
      command = suggested_command(outcome)
      expect went_back.get(command) == true
      succeed(command)
      went_back[command] = false
    }

    expect_recovery()

    // No permission is left over, whether or not it was needed.
    (store, sku) = forgotten[0]
    Peers.list_again(store.name, sku.name, 1, version: -1)
    expect run_command("sync").exit_code == if sku == :card { 0 } else { 3 }
  })
}
