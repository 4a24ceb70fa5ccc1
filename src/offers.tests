fn mugs(site: Site, quantity: Quantity, version: Int = 1) -> Listing {
  Listing(site, "mug", Map.of_pairs([("mug", 1)]), version, quantity)
}

fn sets(site: Site, quantity: Quantity) -> Listing {
  Listing(site, "set", Map.of_pairs([("mug", 2), ("tea", 1)]), 1, quantity)
}

fn shelf(mug: Int, tea: Int) -> Map<Text, Int> { Map.of_pairs([("mug", mug), ("tea", tea)]) }

test "a raise counts the units inside bundles" {
  var listings: List<Listing> = [sets(:a, 3), mugs(:b, 1)]
  expect reserve(shelf(10, 3), edit listings, [3, 9]) == [1]
  expect listings.map(listing => listing.ceiling) == [3, 4]
}

test "units are offered elsewhere only once their withdrawal is confirmed" {
  var listings: List<Listing> = [mugs(:a, 10), mugs(:b, 0)]
  expect listings[0].withdrawal(4) == 4
  expect reserve(shelf(10, 0), edit listings, [4, 6]).is_empty()

  listings[0].confirm(2, 4)
  expect reserve(shelf(10, 0), edit listings, [4, 6]) == [1]
  expect listings[1].ceiling == 6
}

test "an item that's short holds up only the products that it's in" {
  var listings: List<Listing> = [sets(:a, 2), sets(:b, 0), mugs(:b, 0)]
  expect reserve(shelf(10, 1), edit listings, [0, 1, 8]) == [2]
  expect listings.map(listing => listing.ceiling) == [2, 0, 6]
}

test "an unconfirmed raise is made again only within its target and the stock" {
  var listings: List<Listing> = [mugs(:a, 2)]
  _ = reserve(shelf(9, 0), edit listings, [9])
  expect reserve(shelf(9, 0), edit listings, [9]) == [0]
  expect reserve(shelf(9, 0), edit listings, [8]).is_empty()
  expect reserve(shelf(8, 0), edit listings, [9]).is_empty()
  expect listings[0].ceiling == 9
}

test "an unconfirmed raise counts until the version moves on" {
  var listings: List<Listing> = [mugs(:a, 2, version: 5)]
  _ = reserve(shelf(9, 0), edit listings, [9])

  var same = mugs(:a, 2, version: 5)
  same.follow(listings[0])
  expect same.ceiling == 9 and not same.is_above(9)
  expect same.withdrawal(8) == 2 and same.withdrawal(1) == 1

  var later = mugs(:a, 1, version: 6)
  later.follow(listings[0])
  expect later.ceiling == 1 and not later.is_above(9)

  var stale = mugs(:a, 0, version: 4)
  expect stale.follow(listings[0]) fails OutOfDate { sku: "mug" }
}
