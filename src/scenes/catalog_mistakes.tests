// Catalogs that are refused for a bad name or number.
import server/scenarios { Peers, read_file, run_command }
import ./catalogs { gift_shop }
import ./fake_sites { Sites }
import ./steps { buy, refusal, succeed, use_catalog, with_catalog, with_gift_shop }

with scenarios, Peers = Sites.new()

fn expect_bad_catalog(command: Str, complaint: Str) {
  saved = read_file("ledger.json")
  expect run_command(command) == refusal(2, "catalog.json: {complaint}")
  expect Peers.writes.is_empty() and read_file("ledger.json") == saved
}

test "a mistake in keep_back is refused, and changes nothing" {
  with_gift_shop(() => {
    buy("north", "mug", 5)
    (kept, complaint) = each(
      (`{"set":1}`, `keep_back names set, which isn't an item`),
      (`{"card":1}`, `keep_back names card, which isn't an item`),
      (`{"mug":-1}`, `"keep_back.mug": must be 0 to 1000000000`),
      (`{"mug":1000000001}`, `"keep_back.mug": must be 0 to 1000000000`),
      (`{"mug":1,"tea":1.5}`, `"keep_back.tea": must be a whole number`),
      ("\{\n\"mug\":null}", `"keep_back.mug": is null`),
    )
    use_catalog(gift_shop.with_key("keep_back", kept))
    expect_bad_catalog(each("sync", "receive mug 1"), complaint)
  })
}

test "a bad number in a bundle is reported with the bundle and the item" {
  with_gift_shop(() => {
    use_catalog(gift_shop.with_bundle("set", [("mug", 1), ("tea", 0)]))
    expect_bad_catalog("sync", `"bundles.set.tea": must be 1 to 10000`)
  })
}

const unknown_west = "limits names the store west, which is neither site's name"

test "a mistake in limits is refused, and changes nothing" {
  with_gift_shop(() => {
    buy("north", "mug", 5)
    (entry, complaint) = each(
      (
        `{"product":"cup","min":1}`,
        "limits names the product cup, which isn't an item or a bundle",
      ),
      (`{"product":"card","max":1}`, "limits names the product card, which is ignored"),
      (`{"product":null,"max":1}`, `"limits[0].product": is null`),
      (`{"product":"mug"}`, `"limits[0]": needs a min or a max`),
      (`{"min":3,"max":2}`, `"limits[0]": has a min above its max`),
      (`{"min":-1}`, `"limits[0].min": must be 0 to 1000000000`),
      (
        `{"minimum":1}`,
        `"limits[0]": line 1: the name at column 90 isn't allowed here. Did you mean min?`,
      ),
      (`{"max":1.5}`, `"limits[0].max": must be a whole number`),
      (`{"max":1000000001}`, `"limits[0].max": must be 0 to 1000000000`),
      (`{"store":"west","max":0}`, unknown_west),
    )
    use_catalog(gift_shop.with_limits(entry))
    expect_bad_catalog("sync", complaint)
  })
}

test "init refuses a limit on a store that's neither site" {
  with_catalog(() => {
    use_catalog(gift_shop.with_limits(`{"store":"north","max":1},{"store":"west","max":1}`))
    expect_bad_catalog("init", unknown_west)

    use_catalog(gift_shop.with_limits(`{"store":"north","max":1},{"store":"south","max":1}`))
    succeed("init")
  })
}
