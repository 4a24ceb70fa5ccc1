// The catalogs that scenes use, and ways to vary them. This shares none of the program's code.
import json

// The items in one of a product, each with its number of units.
pub type Parts = List<(Text, Int)>

pub data TestCatalog {
  items: List<Text>,
  bundles: Map<Text, Parts> = Map(),
  ignored: List<Text>,
  kept_back: Map<Text, Int> = Map(),
  more_keys: Map<Text, Text> = Map(),  // each with its JSON, which may have a mistake
}

// These three name all that the fake sites list at first.
pub const gift_shop = TestCatalog {
  items: ["mug", "tea"],
  bundles: Map.of_pairs([("set", [("mug", 1), ("tea", 2)])]),
  ignored: ["card"],
}

pub const sets_ignored = TestCatalog { items: ["mug", "tea"], ignored: ["set", "card"] }
pub const mug_shop = TestCatalog { items: ["mug"], ignored: ["tea", "set", "card"] }

// The gift shop, after a change to its set.
pub const set_with_one_tea = gift_shop.with_bundle("set", [("mug", 1), ("tea", 1)])
pub const set_with_three_teas = gift_shop.with_bundle("set", [("mug", 1), ("tea", 3)])
pub const set_as_item = TestCatalog { items: ["mug", "tea", "set"], ignored: ["card"] }
pub const set_left_out = TestCatalog { items: ["mug", "tea"], ignored: ["card"] }

// The gift shop, with a second bundle that the sites don't list at first.
pub const gift_shop_with_pair = gift_shop.with_bundle("pair", [("mug", 2)])

pub fn TestCatalog.with_items(self, more: [Text]) -> TestCatalog {
  TestCatalog { ..self, items: @items + more }
}

// Adds a bundle, or gives one other contents.
pub fn TestCatalog.with_bundle(self, sku: Str, take parts: Parts) -> TestCatalog {
  var changed = copy self
  changed.bundles[sku] = parts
  changed
}

pub fn TestCatalog.with_ignored(self, more: [Text]) -> TestCatalog {
  TestCatalog { ..self, ignored: @ignored + more }
}

pub fn TestCatalog.keeping_back(self, item: Str, count: Int) -> TestCatalog {
  var changed = copy self
  changed.kept_back[item] = count
  changed
}

// The entries are JSON objects, with commas between them.
pub fn TestCatalog.with_limits(self, entries: Str) -> TestCatalog {
  @with_key("limits", "[{entries}]")
}

pub fn TestCatalog.with_key(self, key: Str, value: Str) -> TestCatalog {
  var changed = copy self
  changed.more_keys[key] = value
  changed
}

// What's in catalog.json.
pub fn TestCatalog.source(self) -> Text {
  var keys: List<(Text, Text)> = [("items", json.encode(@items))]
  if not @bundles.is_empty() {
    keys.push(("bundles", object(@bundles.map((sku, parts) => (sku, numbers(parts))))))
  }

  keys.push(("ignored", json.encode(@ignored)))
  if not @kept_back.is_empty() { keys.push(("keep_back", json.encode(@kept_back))) }
  object(keys + @more_keys.map((key, value) => (key, value)))
}

fn numbers(parts: Parts) -> Text { json.encode(Map.of_pairs(parts)) }

fn object(members: [(Text, Text)]) -> Text {
  "\{" + members.map(((key, value)) => "{json.quote(key)}:{value}").join(",") + "}"
}

expect gift_shop.source()
  == `{"items":["mug","tea"],"bundles":{"set":{"mug":1,"tea":2}},"ignored":["card"]}`
