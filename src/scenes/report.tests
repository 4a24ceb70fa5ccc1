// What a sync prints. The marks for limits and outages are tested with those subjects.
import server/scenarios { Behavior, CommandResult, Peers, run_command, set_peer_behavior }
import ./catalogs { gift_shop_with_pair }
import ./fake_sites { Sites }
import ./steps { announce, deliver, use_catalog, with_ledger, with_move_due }

with scenarios, Peers = Sites.new()

test "the report has the new quantities, and the items that limit each bundle" {
  with_ledger(() => {
    use_catalog(gift_shop_with_pair)
    deliver("mug", 30)
    deliver("tea", 12)
    stdout = """
      Product  north  south  Limited by
      mug         13     13
      tea          2      2
      set          2      2  tea
      pair         -      -  (not listed)

      Item  In stock  On offer
      mug         30        30
      tea         12        12

      """
    expect run_command("sync") == CommandResult { stdout }
  })
}

test "a bundle is limited by the item that ran out first for it on either site" {
  with_ledger(() => {
    deliver("mug", 7)
    deliver("tea", 11)
    announce(each("north", "south"), "1", "set", 4)
    outcome = run_command("sync")
    expect outcome.exit_code == 0 and outcome.stdout.lines()[3].ends_with("  tea")
  })
}

test "the report marks what's in doubt, and says what was left undone" {
  with_move_due(() => {
    set_peer_behavior("north", Behavior { response: :status(403), path: "/listings/mug" })
    announce("south", "9", "tea", 2)
    stdout = """
      Product  north  south  Limited by
      mug        10?      6
      tea          0      0
      set          0      0  tea

      Item  In stock  On offer
      mug         16        16
      tea         -2         0

      """
    stderr = """
      stockroom: mug at north should be 3, but the write wasn't confirmed: it responded with 403
      stockroom: the stock of tea is 2 short of what has been ordered

      """
    expect run_command("sync") == CommandResult { exit_code: 1, stdout, stderr }
  })
}

test "what was changed is reported even if the next round can't read a site" {
  with_move_due(() => {
    Peers.plan("PUT", :buy("south", [("mug", 1)]))
    Peers.plan("GET", :list("north", "unknown"))
    outcome = run_command("sync")
    expect outcome.exit_code == 1 and outcome.stderr.contains("can't read site A")
    expect outcome.stdout.contains("mug          3     6?")
  })
}
