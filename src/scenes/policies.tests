// Generated limits and stock to keep back, and a slow model of what they call for.
import server/scenarios { Peers }
import ./catalogs { gift_shop }
import ./fake_sites { Sites }
import ./inputs { Sku, Store, recipes }
import ./steps { use_catalog }

with scenarios, Peers = Sites.new()

type Limit = Int where 0 <= it <= 10

type Range = min(Limit) | max(Limit) | both(min: Limit, room: Limit)

// What a catalog has in `keep_back` and `limits`.
pub data Policy { kept_mugs: Limit, kept_teas: Limit, entries: [(Sku?, Store?, Range); 4] }

// A listing's minimum and maximum.
fn Policy.bounds(self, store: Store, sku: Sku) -> (Int, Int?) {
  var least = 0, most: Int? = none
  for (product, site, range) in @entries {
    if (product else sku) != sku or (site else store) != store { continue }
    if range is :min(low) | :both(low, _) { least = low }
    if range is :max(high) { most = high }
    if range is :both(low, room) { most = low + room }
  }

  (min(least, most else least), most)
}

// From here on, the fake checks each raise against it.
pub fn Policy.adopt(self) {
  var entries = List<Text>()
  for (product, store, range) in @entries {
    if product == :card { continue }
    var entry: Text = match range {
      :min(low) => "\"min\":{low}"
      :max(high) => "\"max\":{high}"
      :both(low, room) => "\"min\":{low},\"max\":{low + room}"
    }

    if product is some(sku) { entry += ",\"product\":\"{sku.name}\"" }
    if store is some(site) { entry += ",\"store\":\"{site.name}\"" }
    entries.push("\{{entry}}")
  }

  keeping = gift_shop.keeping_back("mug", @kept_mugs).keeping_back("tea", @kept_teas)
  use_catalog(keeping.with_limits(entries.join(",")))
  for store in Store.all {
    for (sku, _) in recipes {
      Peers.set_maximum(store.name, sku.name, @bounds(store, sku).1)
    }
  }
}

fn is_short_for(parts: [Int; 2], units: [Int]) -> Bool {
  [0, 1].any(item => parts[item] > max(units[item], 0))
}

// The mugs and the teas that these stores have on offer.
pub fn offered_at(stores: [Store]) -> List<Int> {
  [0, 1].map(item => {
    stores.sum(store => {
      recipes.sum(((sku, parts)) => Peers.quantity(store.name, sku.name) * parts[item])
    })
  })
}

// What has to hold after a sync that exits with 0.
pub fn Policy.expect_met(self) {
  @expect_met_at(Store.all, ["mug", "tea"].map(item => Peers.for_sale(item)))
}

// The same, for stores that have these mugs and teas to share.
pub fn Policy.expect_met_at(self, stores: [Store], for_sale: [Int]) {
  offered = offered_at(stores)
  unoffered = [0, 1].map(item => for_sale[item] - offered[item])
  for item in 0..2 { expect offered[item] <= max(for_sale[item], 0) }

  var spare = copy unoffered
  for store in stores {
    for (sku, parts) in recipes {
      beyond_minimum = max(Peers.quantity(store.name, sku.name) - @bounds(store, sku).0, 0)
      for item, units in parts { spare[item] += beyond_minimum * units }
    }
  }

  for store in stores {
    for (sku, parts) in recipes {
      (least, most) = @bounds(store, sku)
      quantity = Peers.quantity(store.name, sku.name)
      expect quantity <= (most else quantity)
      expect quantity >= least or is_short_for(parts, spare)
      expect quantity == most or is_short_for(parts, unoffered)
    }
  }
}
