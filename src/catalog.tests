test "a product is an item or a bundle" {
  goods = parse(`{"items":["mug","tea"],"bundles":{"set":{"mug":1,"tea":2}},"ignored":["card"]}`)
  expect goods.parts_of("mug") == Map.of_pairs([("mug", 1)])
  expect goods.parts_of("set") == Map.of_pairs([("mug", 1), ("tea", 2)])
  expect goods.parts_of("card") is none
  expect goods.parts_of("pot") fails UnknownProduct { sku: "pot" }
}

expect parse(`{"items":[]}`).recent == 24h * 14
expect parse(`{"items":[],"recent_days":2}`).recent == 48h

test "a catalog that could be misread is refused" {
  expect parse(`{"items":[" "]}`) fails CatalogError.blank_name
  expect parse(`{"items":["a","a"]}`) fails CatalogError.repeated("a")
  expect parse(`{"items":["a"],"ignored":["a"]}`) fails CatalogError.repeated("a")
  expect parse(`{"items":["a"],"bundles":{"a":{"a":2}}}`) fails CatalogError.repeated("a")
  expect parse(`{"items":["a"],"bundles":{"b":{}}}`) fails CatalogError.empty_bundle("b")
  expect parse(
    `{"items":["a"],"bundles":{"b":{"a":1},"c":{"b":1}}}`
  ) fails CatalogError.unknown_part("c", "b")
  expect parse(`{"items":["a"],"bundles":{"b":{"a":0}}}`) fails json.Error { .. }
  expect parse(`{"items":["a"],"bundles":{"b":{"a":1,"a":2}}}`) fails json.Error { .. }
  expect parse(`{"items":["a"],"bundels":{}}`) fails json.Error { .. }
}

test "a bundle's scarcest part decides how many can be made" {
  set: Parts = Map.of_pairs([("mug", 1), ("tea", 2)])
  expect most_from(Map.of_pairs([("mug", 9), ("tea", 7)]), set) == 3
  expect most_from(Map.of_pairs([("mug", -2), ("tea", 7)]), set) == 0
  expect most_from(Map.of_pairs([("mug", 9)]), set) == 0
}
