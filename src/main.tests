// These tests run the real main against two fake storefronts, on a simulated machine.
import server/scenarios {
  Behavior, CommandResult, Peers, check_all_or_nothing, check_concurrent, peer_address, read_file,
  run_command, set_peer, set_peer_behavior, write_file,
}
import ./fake_shops { Shops }

with scenarios, Peers = Shops.new()

const catalog_json =
  `{"items":["mug","tea"],"bundles":{"set":{"mug":1,"tea":2}},"ignored":["card"]}`

fn with_catalog(story: fn()) {
  settings: [Str] = [
    "STORE_A_URL={peer_address("north")}",
    "STORE_A_TOKEN=north-token",
    "STORE_B_URL={peer_address("south")}",
    "STORE_B_TOKEN=south-token",
  ]
  files: [(Str, [u8])] = [("catalog.json", catalog_json)]
  scenarios.run(main, autostart: false, settings: settings, files: files, story)
}

fn refusal(exit_code: Int, message: Str) -> CommandResult {
  CommandResult { exit_code, stderr: "stockroom: {message}\n" }
}

// ## Setting up

test "init starts an empty ledger, and never replaces one" {
  with_catalog(() => {
    expect run_command("counts") == refusal(2, "there's no ledger.json, so run `init` first")
    expect run_command("init")
      == CommandResult { stdout: "Counting orders from now on at north and south.\n" }
    expect run_command("counts")
      == CommandResult { stdout: "Item  In stock\nmug          0\ntea          0\n" }
    expect run_command("init") == refusal(2, "this stockroom already has a ledger.json")
  })
}

test "init needs two different stores that answer" {
  with_catalog(() => {
    set_peer("south", :status(500))
    expect run_command("init").exit_code == 3

    set_peer_behavior("south", Behavior { body: `{"store":"north","last_event":0,"listings":[]}` })
    expect run_command("init") == refusal(2, `both URLs lead to the store north`)
    expect read_file("ledger.json") is none
  })
}

test "a bad catalog or a damaged ledger is refused" {
  with_catalog(() => {
    write_file("ledger.json", `{"feeds":[`)
    damaged = run_command("counts")
    expect damaged.exit_code == 2 and damaged.stderr.starts_with("stockroom: ledger.json: ")

    write_file("catalog.json", `{"items":["mug","mug"]}`)
    expect run_command("counts") == refusal(2, `catalog.json: "mug" is named twice`)
  })
}

// ## Deliveries and losses

fn succeed(command: Str) {
  outcome = run_command(command)
  expect outcome.stderr == "" and outcome.exit_code == 0
}

// The count of mugs, and then of tea.
fn counts() -> List<Int> {
  run_command("counts").stdout.words().filter_map(word => word.to_int())
}

fn with_ledger(story: fn()) {
  with_catalog(() => {
    succeed("init")
    story()
  })
}

test "deliveries and losses change the count" {
  with_ledger(() => {
    expect run_command("receive mug 10").stdout == "The count of mug is now 10. Run `sync` next.\n"
    succeed("write-off mug 3")
    expect counts() == [7, 0]
  })
}

test "a delivery of a bundle, of nothing or of too much is refused" {
  with_ledger(() => {
    succeed("receive mug 1")
    expect run_command("receive set 1") == refusal(2, "the catalog has no item named set")
    expect run_command("receive mug 0").exit_code == 2
    expect run_command("write-off mug -1").exit_code == 2
    expect run_command("receive mug 1000000000")
      == refusal(2, "the stock can't hold more than 1000000000 of an item")
    expect counts() == [1, 0]
  })
}

test "two changes to the count at once are both kept" {
  with_ledger(() => check_concurrent("receive mug 5", "write-off mug 2", reads: ["counts"]))
}

test "whatever fails, a delivery is recorded whole or not at all" {
  with_ledger(() => check_all_or_nothing("receive mug 5", reads: ["counts"]))
}
