// What the shop sells. An item is a thing on a shelf. A product is what a storefront lists, and is
// either one item or a bundle of them.
import json { Json }
import system
import ./limits { Limits }

// These ranges keep every total inside 64 bits.
pub const max_quantity = 1_000_000_000
pub type Quantity = Int where 0 <= it <= max_quantity
pub type PartCount = Int where 1 <= it <= 10_000

// How many units of each item go into one of a product.
pub type Parts = Map<Text, PartCount>

type Days = Int where 1 <= it <= 36_500

// catalog.json, as the shop writes it.
data CatalogFile is Json {
  items: List<Text>,
  bundles: Map<Text, Parts> = Map(),
  ignored: List<Text> = [],
  recent_days: Days = 14,
  keep_back: Map<Text, Quantity> = Map(),
  limits: List<limits.Entry> = [],
}

pub type Catalog {
  pub readonly items: Set<Text>,
  pub readonly products: Map<Text, Parts>,  // the items, and then the bundles
  pub readonly recent: Duration,            // how long a sale counts as recent
  pub readonly keep_back: Map<Text, Quantity>,
  pub readonly limits: Limits,
  ignored: Set<Text>,
}
  claim every sku in @ignored { not @products.has(sku) }

pub type CatalogError =
  | blank_name
  | repeated(Text)
  | empty_bundle(Text)
  | unknown_part(bundle: Text, part: Text)
  | unknown_kept_item(Text)
  | limit_on_unknown(Text)
  | limit_on_ignored(Text)
  | unknown_store(Text)

pub CatalogError is Shown {
  fn text(self) -> LogLine {
    match self {
      :blank_name => "a name is blank"
      :repeated(name) => "{name} is named twice"
      :empty_bundle(bundle) => "the bundle {bundle} is empty"
      :unknown_part(bundle, part) => "the bundle {bundle} holds {part}, which isn't an item"
      :unknown_kept_item(name) => "keep_back names {name}, which isn't an item"
      :limit_on_unknown(sku) => "limits names the product {sku}, which isn't an item or a bundle"
      :limit_on_ignored(sku) => "limits names the product {sku}, which is ignored"
      :unknown_store(store) => "limits names the store {store}, which is neither site's name"
    }
  }
}

pub fn parse(source: [u8]) -> Catalog {
  file = json.decode_strict<CatalogFile>(source) catch e {
    // A log would have * for the name of an item or a bundle, but the shop wrote those itself.
    if not e.logged_path().contains("*") { fail e }
    path = system.unquoted_line(e.path)
    fail e.with_logged_path(path)
  }

  check_names(file.items + file.bundles.keys() + file.ignored)

  items = Set.of(file.items)
  prove every sku in file.ignored { not items.has(sku) and not file.bundles.has(sku) }

  var products = Map<Text, Parts>()
  for item in items { products[item] = Map.of_pairs([(item, 1)]) }
  for bundle, parts in file.bundles {
    invariant every sku in file.ignored { not products.has(sku) }

    if parts.is_empty() { fail CatalogError.empty_bundle(bundle) }
    for part, _ in parts {
      if not items.has(part) { fail CatalogError.unknown_part(bundle, part) }
    }

    products[bundle] = parts
  }

  for name, _ in file.keep_back {
    if not items.has(name) { fail CatalogError.unknown_kept_item(name) }
  }

  for entry in file.limits {
    sku = entry.product else continue
    if products.has(sku) { continue }
    if file.ignored.has(sku) { fail CatalogError.limit_on_ignored(sku) }
    fail CatalogError.limit_on_unknown(sku)
  }

  Catalog {
    items,
    products,
    recent: 24h * file.recent_days,
    keep_back: file.keep_back,
    limits: Limits(file.limits),
    ignored: Set.of(file.ignored),
  }
}

fn check_names(names: [Text]) {
  claim if succeeds {
    every j in 0..names.size {
      every i in 0..j { names[i] != names[j] }
    }
  }

  var seen = Set<Text>()
  for name in names {
    if name.is_blank() { fail CatalogError.blank_name }
    if seen.has(name) { fail CatalogError.repeated(name) }
    seen.add(name)
  }
}

// Each site gives its own name, so `parse` can't check them.
pub fn Catalog.check_site_names(self, names: [Text]) {
  for entry in @limits.entries {
    if entry.store is some(store) and not names.has(store) {
      fail CatalogError.unknown_store(store)
    }
  }
}

pub data UnknownProduct { sku: Text }

pub UnknownProduct is Shown {
  fn text(self) -> LogLine {
    "{@sku} isn't in the catalog, so add it there or list it as ignored"
  }
}

pub fn Catalog.bundles(self) -> Map<Text, Parts> {
  @products.filter((sku, _) => not @items.has(sku))
}

pub fn Catalog.is_ignored(self, sku: Str) -> Bool { @ignored.has(sku) }

pub fn Catalog.kept_back(self, item: Str) -> Quantity { @keep_back.get(item) else 0 }

// The stock less what's kept back, which may be negative.
pub fn Catalog.for_sale(self, counts: Map<Text, Int>) -> Map<Text, Int> {
  claim every item: Text {
    count_of(result, item) == count_of(counts, item) - @kept_back(item)
  }

  var units = copy counts
  for item, kept in @keep_back { units.get_or_insert(item, 0) -= kept }
  units
}

// Returns none for a product that uses no stock, such as a gift card. It fails for one that the
// catalog doesn't name, since that may be a new bundle whose units would go uncounted.
pub fn Catalog.parts_of(self, sku: Str) -> Parts? {
  if @is_ignored(sku) { return none }
  parts = @products.get(sku) else fail UnknownProduct { sku }
  parts
}

// For claims: how many units of an item the catalog puts in one of a product.
pub spec fn Catalog.units_of(self, sku: Text, item: Text) -> Int {
  if @products.get(sku) is some(parts) and not @ignored.has(sku) {
    units_in(parts, item)
  } else {
    0
  }
}

// For claims: an item's number in a table of counts, where one that's left out has 0.
pub spec fn count_of(counts: Map<Text, Int>, item: Text) -> Int { counts.get(item) else 0 }

// For claims: how many units of an item are in one of a product.
pub spec fn units_in(parts: Parts, item: Text) -> Int { parts.get(item) else 0 }

// Adds the items that are in `quantity` of a product. A negative quantity takes them away.
pub fn add_units(edit counts: Map<Text, Int>, parts: Parts, quantity: Int) {
  claim every item: Text {
    count_of(counts, item) == count_of(old counts, item) + quantity * units_in(parts, item)
  }

  for item, units in parts { counts.get_or_insert(item, 0) += quantity * units }
}

// How many of a product could be made from these items.
pub fn most_from(counts: Map<Text, Int>, parts: Parts) -> Quantity {
  claim every item, units in parts { result == 0 or result * units <= count_of(counts, item) }
  claim result == max_quantity
    or any item, units in parts { (result + 1) * units > count_of(counts, item) }

  var most: Quantity = max_quantity
  for item, units in parts { most = min(most, max(counts.get(item) else 0, 0) / units) }
  most
}
