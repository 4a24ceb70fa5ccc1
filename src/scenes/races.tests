// Late writes, crashes, runs at the same time, and shoppers between calls.
import tasks
import server/scenarios {
  Behavior, Peers, checkpoint, power_loss, run_command, set_disk_fault, set_peer, set_peer_behavior,
  start_command, wait,
}
import ./days { Day, live_through }
import ./fake_sites { Sites }
import ./inputs { Store }
import ./steps {
  answer_writes, buy, counts, deliver, expect_recovery, quantities, refusal, succeed, with_ledger,
  with_move_due,
}

with scenarios, Peers = Sites.new()

test "a raise that may still arrive keeps its units from the other site, run after run" {
  with_move_due(() => {
    set_peer_behavior("south", Behavior { response: :late(10m), path: "/listings/mug" })
    expect run_command("sync").exit_code == 1
    expect quantities("mug") == [3, 6]

    // North's share grows, while south's raise to 13 is still on its way.
    buy("north", "mug", 3)
    outcome = run_command("sync")
    expect outcome.exit_code == 1 and outcome.stdout.contains("6?")
    expect quantities("mug") == [0, 6]

    is_called_off = each(true, false)
    if not is_called_off {
      wait(11m)
      expect quantities("mug") == [0, 13]
    }

    set_peer_behavior("south", Behavior { path: "/listings/mug" })
    succeed("sync")
    wait(11m)
    expect quantities("mug") == [6, 7]
  })
}

test "a listing whose raise failed goes straight to a larger share" {
  with_move_due(() => {
    set_peer_behavior("south", Behavior { response: :status(403), path: "/listings/mug" })
    expect run_command("sync").exit_code == 1

    set_peer_behavior("south", Behavior { path: "/listings/mug" })
    deliver("mug", 8)
    Peers.writes.clear()
    since = checkpoint()
    succeed("sync")
    expect Peers.writes == ["north mug 4", "south mug 20"]
    expect since.outgoing_calls("GET /listings").size == 2
  })
}

test "a raise is remembered even if its run is killed while it's on its way" {
  with_move_due(() => {
    set_peer_behavior("south", Behavior { response: :slow(10m), path: "/listings/mug" })
    _ = start_command("sync")
    wait(5s)
    power_loss()
    expect quantities("mug") == [3, 6]

    set_peer_behavior("south", Behavior { response: :status(500), path: "/listings/mug" })
    buy("north", "mug", 3)
    expect run_command("sync").exit_code == 1
    wait(11m)
    expect quantities("mug") == [0, 13]
  })
}

test "a run gives up after waiting a minute for another" {
  with_move_due(() => {
    set_peer_behavior("north", Behavior { response: :stall, path: "/listings/mug" })
    first = start_command("sync")
    wait(1s)
    expect run_command("receive mug 1") == refusal(2, "another run is still using the stockroom")
    expect first.wait_for_exit(5m) == 1 and counts() == [16, 0]
  })
}

test "no quantity is raised if the ledger can't be saved" {
  with_move_due(() => {
    set_disk_fault(:full)
    expect run_command("sync").exit_code == 2
    expect Peers.on_offer("mug") == 16 and quantities("mug")[1] == 6
    set_disk_fault(:ok)
    expect_recovery()
  })
}

test "whatever fails in a sync, the next one doesn't oversell or miscount" {
  set_time_limit(120s)
  with_move_due(() => {
    deliver("tea", 4)
    _ = simulate(() => {
      _ = run_command("sync")

      // This turns the shares around, so a raise that was forgotten would now be offered twice.
      buy("north", "mug", Peers.quantity("north", "mug"))
      run_command("sync")
    })

    expect_recovery()
  })
}

test "two syncs at once count an order once, and move the stock once" {
  with_move_due(() => {
    outcomes = simulate(only: [], () => tasks.map_index(2, _ => run_command("sync")))
    expect outcomes.all(outcome => outcome.exit_code == 0)
    expect Peers.writes == ["north mug 3", "south mug 13"] and counts() == [16, 0]
  })
}

test "two syncs and a delivery at once, with flaky sites, don't oversell or miscount" {
  set_time_limit(120s)
  with_move_due(() => {
    for store in ["north", "south"] { set_peer(store, :flaky(30)) }
    Peers.plan("PUT", :buy("north", [("mug", 2)]))
    Peers.deliver("tea", 6)
    commands = ["sync", "receive tea 6", "sync"]
    outcomes = simulate(only: [], () => tasks.map_index(3, at => run_command(commands[at])))

    for store in ["north", "south"] { set_peer(store, :ok) }
    if outcomes[1].stderr.contains("another run") { succeed("receive tea 6") }
    wait(1m)
    expect_recovery()
  })
}

test "whatever shoppers do between calls, nothing is oversold or miscounted" (days: [Day; 3]) {
  set_time_limit(120s)
  with_ledger(() => {
    deliver("mug", 12)
    deliver("tea", 20)
    succeed("sync")
    for day in days { live_through(day) }

    for store in Store.all { answer_writes(store.name, :ok) }

    wait(1m)
    expect_recovery()
  })
}
