import random

fn demand(recent_sales: Int, parts: [(Text, catalog.PartCount)]) -> Demand {
  Demand { parts: Map.of_pairs(parts), recent_sales }
}

fn mugs_for(count: Int, sales: [Int]) -> List<Int> {
  demands = sales.map(sold => demand(sold, [("mug", 1)]))
  divide(Map.of_pairs([("mug", count)]), demands).map(share => share.quantity)
}

expect mugs_for(10, [0, 0]) == [5, 5]
expect mugs_for(100, [8, 0]) == [90, 10]
expect mugs_for(1, [0, 0]) == [1, 0]
expect mugs_for(1, [2, 3]) == [0, 1]
expect mugs_for(-4, [2, 3]) == [0, 0]
expect mugs_for(1_000_000_000, [2, 0]) == [750_000_000, 250_000_000]
expect mugs_for(600_000_000, [899_999_999, 299_999_999]) == [450_000_000, 150_000_000]
expect mugs_for(7, [0, Int.max_value() - 1, Int.max_value() - 1]) == [0, 4, 3]
expect mugs_for(1_000_000_005, [0]) == [1_000_000_000]

test "what a bundle can't use goes to the single items" {
  demands = [demand(0, [("mug", 1)]), demand(9, [("mug", 1), ("tea", 2)])]
  expect divide(Map.of_pairs([("mug", 20), ("tea", 7)]), demands)
    == [Share { quantity: 17, limited_by: ["mug"] }, Share { quantity: 3, limited_by: ["tea"] }]
}

test "a plentiful item limits a bundle if it sells well alone" {
  demands = [demand(18, [("mug", 1)]), demand(0, [("mug", 1), ("tea", 1)])]
  expect divide(Map.of_pairs([("mug", 100), ("tea", 20)]), demands)[1]
    == Share { quantity: 5, limited_by: ["mug"] }
}

test "minimums are met even from a count that cancellations have taken beyond the largest" {
  mugs = Demand { ..demand(0, [("mug", 1)]), bounds: Bounds { min: 600_000_000 } }
  shares = divide(Map.of_pairs([("mug", 1_300_000_000)]), [mugs, mugs])
  expect shares.map(share => share.quantity) == [600_000_000, 600_000_000]
}

test "a bundle that misses its minimum is limited by what was short at that turn" {
  set = Demand { ..demand(0, [("mug", 1), ("tea", 2)]), bounds: Bounds { min: 3 } }
  expect divide(Map.of_pairs([("mug", 3), ("tea", 5)]), [demand(9, [("mug", 1)]), set])
    == [Share { quantity: 1, limited_by: ["mug"] }, Share { quantity: 2, limited_by: ["tea"] }]
}

// The method as it's usually told, one turn at a time.
fn divide_slowly(counts: Map<Text, Int>, demands: [Demand]) -> List<Share> {
  var left = copy counts, shares = List.filled(demands.size, Share {})
  loop {
    still_in = List.filled_by(demands.size, i => i).filter(i => shares[i].limited_by.is_empty())
    for_minimum = still_in
      .filter(i => shares[i].quantity < demands[i].bounds.min)
      .min_by(i => (shares[i].quantity, -demands[i].recent_sales, i))
    by_sales = still_in
      .filter(i => shares[i].quantity != demands[i].bounds.max)
      .min_by(i => (F64(2 * shares[i].quantity + 1) / F64(demands[i].recent_sales + 1), i))
    at = for_minimum else by_sales else return shares

    for item, units in demands[at].parts {
      if left[item] < units { shares[at].limited_by.push(item) }
    }

    if shares[at].limited_by.is_empty() {
      shares[at].quantity += 1
      for item, units in demands[at].parts { left[item] -= units }
    }
  }
}

type Count = Int where -3 <= it <= 200
type Units = Int where 0 <= it <= 3
type Sales = Int where 0 <= it <= 30
type Limit = Int where 0 <= it <= 40
data Product { units: [Units; 3], sales: Sales, min: Limit?, max: Limit? }

const items: List<Text> = ["mug", "tea", "box"]

test "the shares match the slow method's, fit the stock, and leave nothing that could be sold" (
  stock: [Count; 3],
  products: List<Product>,
) {
  counts = Map.of(List.filled_by(3, i => i), i => (items[i], Int(stock[i])))
  var demands = List<Demand>()
  for product in products {
    var parts: Parts = Map()
    for i, units in product.units {
      if units > 0 { parts[items[i]] = units }
    }

    bounds = Bounds { min: min(product.min else 0, product.max else 40), max: product.max }
    if not parts.is_empty() {
      demands.push(Demand { parts, recent_sales: product.sales, bounds })
    }
  }

  shares = divide(counts, demands)
  expect shares == divide_slowly(counts, demands)

  var left = copy counts
  for at, share in shares {
    for item, units in demands[at].parts { left[item] -= share.quantity * units }
  }

  expect left.all((item, count) => count >= min(counts[item], 0))
  for at, share in shares {
    expect share.is_maximum() == (share.quantity == demands[at].bounds.max)
    expect share.is_maximum() or demands[at].parts.any((item, units) => left[item] < units)
  }
}

// With this many items, most listings' turns wait while other items run short.
test "the shares match the slow method's when a dozen items run short at different times" (
  seed: u32,
) {
  var rng = random.new(seed), counts = Map<Text, Int>(), demands = List<Demand>()
  for item in 0..12 { counts["{item}"] = rng.below(120) }
  for _ in 0..20 {
    var parts: Parts = Map()
    for _ in 0..=rng.below(3) { parts["{rng.below(12)}"] = 1 + rng.below(3) }

    least = if rng.below(3) == 0 { rng.below(25) } else { 0 }
    most: Quantity? = if rng.below(3) == 0 { least + rng.below(25) } else { none }
    bounds = Bounds { min: least, max: most }
    demands.push(Demand { parts, recent_sales: rng.below(1 + rng.below(40)), bounds })
  }

  expect divide(counts, demands) == divide_slowly(counts, demands)
}

// ## Large catalogs
// A test has a time limit, which these would be far beyond if the work grew as the size squared.

const many = 40_000

// Each item runs out at a different point.
fn many_counts() -> Map<Text, Int> { Map.of(List.filled_by(many, n => n), n => ("{n}", 2 * n)) }

test "a large catalog of single items is divided quickly" {
  demands = List.filled_by(2 * many, at => demand(0, [("{at / 2}", 1)]))
  for at, share in divide(many_counts(), demands) { expect share.quantity == at / 2 }
}

type Linking = one_box | neighbors | scattered

test "a large catalog is divided quickly and in full, however its bundles link its items" {
  linking = each(Linking.all)
  var counts = many_counts(), demands = List<Demand>()
  counts["box"] = many * many / 4
  for n in 0..many {
    other = match linking {
      :one_box => "box"
      :neighbors => "{(n + 1) % many}"
      :scattered => "{(n * 7919 + 1) % many}"
    }

    demands.push(demand(n % 3, [("{n}", 1)]))
    demands.push(demand(n % 5, [("{n}", 2), (other, 1)]))
  }

  for at, share in divide(counts, demands) {
    for item, units in demands[at].parts { counts[item] -= share.quantity * units }
  }

  expect counts.all((item, left) => left == 0 or (item == "box" and left > 0))
}

test "a large catalog is divided quickly when every listing has its own limits and shares a box" {
  demands = List.filled_by(many, n => Demand {
    ..demand(n % 7, [("box", 1 + n % 3)]),
    bounds: Bounds { min: n / 4, max: n },
  })

  boxes = each(max_quantity / 4, max_quantity)
  var left = boxes
  for at, share in divide(Map.of_pairs([("box", boxes)]), demands) {
    left -= share.quantity * demands[at].parts["box"]
  }

  expect left == 0
}
