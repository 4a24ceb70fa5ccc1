// What the shop sells. An item is a thing on a shelf. A product is what a storefront lists, and is
// either one item or a bundle of them.
import json { Json }

// These ranges keep every total inside 64 bits.
pub const max_quantity = 1_000_000_000
pub type Quantity = Int where 0 <= it <= max_quantity
pub type PartCount = Int where 1 <= it <= 10_000

// How many units of each item go into one of a product.
pub type Parts = Map<Text, PartCount>

type Days = Int where 1 <= it <= 36_500

// catalog.json, as the shop writes it.
data CatalogFile is Json {
  items: List<Text>,
  bundles: Map<Text, Parts> = Map(),
  ignored: List<Text> = [],
  recent_days: Days = 14,
}

pub type Catalog {
  pub readonly items: Set<Text>,
  pub readonly products: Map<Text, Parts>,  // the items, and then the bundles
  pub readonly recent: Duration,            // how long a sale counts as recent
  ignored: Set<Text>,
}

pub type CatalogError =
  | blank_name
  | repeated(Text)
  | empty_bundle(Text)
  | unknown_part(bundle: Text, part: Text)

pub CatalogError is Shown {
  fn text(self) -> LogLine {
    match self {
      :blank_name => "a name is blank"
      :repeated(name) => "{name} is named twice"
      :empty_bundle(bundle) => "the bundle {bundle} is empty"
      :unknown_part(bundle, part) => "the bundle {bundle} holds {part}, which isn't an item"
    }
  }
}

pub fn parse(source: [u8]) -> Catalog {
  file = json.decode_strict<CatalogFile>(source)
  check_names(file.items + file.bundles.keys() + file.ignored)

  items = Set.of(file.items)
  var products = Map<Text, Parts>()
  for item in items { products[item] = Map.of_pairs([(item, 1)]) }
  for bundle, parts in file.bundles {
    if parts.is_empty() { fail CatalogError.empty_bundle(bundle) }
    for part, _ in parts {
      if not items.has(part) { fail CatalogError.unknown_part(bundle, part) }
    }

    products[bundle] = parts
  }

  Catalog { items, products, recent: 24h * file.recent_days, ignored: Set.of(file.ignored) }
}

fn check_names(names: [Text]) {
  var seen = Set<Text>()
  for name in names {
    if name.is_blank() { fail CatalogError.blank_name }
    if seen.has(name) { fail CatalogError.repeated(name) }
    seen.add(name)
  }
}

pub data UnknownProduct { sku: Text }

pub UnknownProduct is Shown {
  fn text(self) -> LogLine {
    "{@sku} isn't in the catalog, so add it there or list it as ignored"
  }
}

// Returns none for a product that uses no stock, such as a gift card. It fails for one that the
// catalog doesn't name, since that may be a new bundle whose units would go uncounted.
pub fn Catalog.parts_of(self, sku: Str) -> Parts? {
  if @ignored.has(sku) { return none }
  parts = @products.get(sku) else fail UnknownProduct { sku }
  parts
}
