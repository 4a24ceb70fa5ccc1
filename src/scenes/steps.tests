// What the scenes in this folder share: the shops that they start from, what the shop and its
// shoppers do, and ways to read a command's output.
import server/scenarios {
  Behavior, CommandResult, PeerResponse, Peers, peer_address, run_command, set_peer_behavior, wait,
  write_file,
}
import ../main
import ./catalogs { TestCatalog, gift_shop, mug_shop }
import ./fake_sites { Sites }

with scenarios, Peers = Sites.new()

// ## Shops to start from

pub fn site_settings() -> List<Text> {
  [
    "STORE_A_URL={peer_address("north")}",
    "STORE_A_TOKEN=north-token",
    "STORE_B_URL={peer_address("south")}",
    "STORE_B_TOKEN=south-token",
  ]
}

// Nothing has been run yet.
pub fn with_catalog(story: fn()) {
  settings = site_settings()
  main.install(settings.map(setting => setting[..]), [("catalog.json", gift_shop.source())], story)
}

pub fn with_ledger(story: fn()) {
  with_catalog(() => {
    succeed("init")
    story()
  })
}

// Each site has 10 of the 20 mugs.
pub fn with_mug_shop(story: fn()) {
  with_ledger(() => {
    use_catalog(mug_shop)
    deliver("mug", 20)
    succeed("sync")
    Peers.writes.clear()
    story()
  })
}

// It sells only mugs, and had none at the last sync. Since then 20 have been received.
pub fn with_restocked_shop(story: fn()) {
  with_ledger(() => {
    use_catalog(mug_shop)
    succeed("sync")
    deliver("mug", 20)
    story()
  })
}

// The shop in README.md. Each site has 13 mugs, 2 teas and 2 sets.
pub fn with_gift_shop(story: fn()) {
  with_ledger(() => {
    deliver("mug", 30)
    deliver("tea", 12)
    succeed("sync")
    Peers.writes.clear()
    story()
  })
}

// Each site had 10 mugs and south has sold 4, so of the 16 that are left its share is 13.
pub fn with_move_due(story: fn()) {
  with_ledger(() => {
    deliver("mug", 20)
    succeed("sync")
    buy("south", "mug", 4)
    Peers.writes.clear()
    story()
  })
}

// Both sites list this many more items, and have this quantity of each on offer that isn't in
// stock.
pub fn with_extras(count: Size, quantity: Int, story: fn()) {
  with_ledger(() => {
    use_catalog(gift_shop.with_items(extras(count)))
    for store in ["north", "south"] {
      for sku in extras(count) { Peers.list(store, sku, quantity) }
    }

    story()
  })
}

pub fn extras(count: Size) -> List<Text> { List.filled_by(count, n => "extra{n}") }

// How many of the extra items a store shows at this quantity.
pub fn extras_at(store: Str, count: Size, quantity: Int) -> Int {
  extras(count).count(sku => Peers.quantity(store, sku) == quantity)
}

// ## The shop

pub fn succeed(command: Str) {
  outcome = run_command(command)
  expect outcome.stderr == "" and outcome.exit_code == 0
}

pub fn deliver(item: Str, count: Int) {
  Peers.deliver(item, count)
  succeed("receive {item} {count}")
}

pub fn lose(item: Str, count: Int) {
  Peers.deliver(item, -count)
  succeed("write-off {item} {count}")
}

pub fn use_catalog(catalog: TestCatalog) {
  write_file("catalog.json", catalog.source())
  Peers.follow(catalog)
}

// ## Shoppers and sites

pub fn buy(store: Str, sku: Str, quantity: Int) {
  Peers.shop(:buy(store, [(sku, quantity)]), Clock.now())
}

pub fn announce(store: Str, order: Str, sku: Str, quantity: Int) {
  Peers.announce_order(store, order, [(sku, quantity)], Clock.now())
}

pub fn answer_writes(store: Str, response: PeerResponse) {
  set_peer_behavior(store, Behavior { response, path: "/listings/" }, optional: true)
}

pub fn quantities(sku: Str) -> List<Int> {
  [Peers.quantity("north", sku), Peers.quantity("south", sku)]
}

// ## Output

pub fn refusal(exit_code: Int, message: Str) -> CommandResult {
  CommandResult { exit_code, stderr: "stockroom: {message}\n" }
}

pub fn refused_write(sku: Str, store: Str, share: Int, status: Int = 403) -> Text {
  reason = "the write wasn't confirmed: it responded with {status}"
  "stockroom: {sku} at {store} should be {share}, but {reason}\n"
}

pub const south_is_down = "stockroom: south is down: the peer responded with 503\n"

pub fn suggested_command(outcome: CommandResult) -> Text {
  outcome.stderr.split('`').get(1) else panic("the message gives a command")
}

// The count of mugs, and then of tea.
pub fn counts() -> List<Int> {
  run_command("counts").stdout.words().filter_map(word => word.to_int())
}

// The report's lines for the products and then the items, with one space between their columns.
pub fn rows(outcome: CommandResult) -> List<Text> {
  outcome.stdout.lines()
    .filter(
      line => not (line.is_empty() or line.starts_with("Product") or line.starts_with("Item"))
    )
    .map(line => line.words().list().join(" "))
}

// The same, from a sync that has nothing to warn of.
pub fn synced_rows() -> List<Text> {
  outcome = run_command("sync")
  expect outcome.stderr == "" and outcome.exit_code == 0
  rows(outcome)
}

// The same, from a sync that has nothing to warn of but that south responds with 503.
pub fn rows_without_south() -> List<Text> {
  outcome = run_command("sync")
  expect outcome.exit_code == 1 and outcome.stderr == south_is_down
  rows(outcome)
}

// Once the trouble is over, one sync gets the count right and puts all of it on offer.
pub fn expect_recovery() {
  succeed("sync")
  wait(1m)
  expect counts() == [Peers.unsold("mug"), Peers.unsold("tea")]
  for item in ["mug", "tea"] { expect Peers.on_offer(item) == Peers.unsold(item) }
}
