// An order for sets of one mug and two teas.
fn sets(quantity: Quantity, day: Int = 0) -> Order {
  line = Line { sku: "set", quantity, parts: Map.of_pairs([("mug", 1), ("tea", 2)]) }
  Order { placed_at: Moment.epoch() + 24h * day, lines: [line] }
}

test "an order takes a bundle's items, and its cancellation gives them back" {
  var stock = Stock()
  stock.adjust("mug", 10)
  id = OrderId { site: :a, id: "1" }
  stock.record_order(id, sets(3))
  expect stock.count("mug") == 7 and stock.count("tea") == -6
  stock.cancel_order(id)
  expect stock.count("mug") == 10 and stock.count("tea") == 0
}

type Number = Int where 1 <= it <= 3
data Step { site: Site, number: Number, is_cancellation: Bool }

test "in any order and with any repeats, an order counts once unless it's canceled" (
  steps: List<Step>,
) {
  var stock = Stock()
  for step in steps {
    id = OrderId { site: step.site, id: "{step.number}" }
    if step.is_cancellation {
      stock.cancel_order(id)
    } else {
      stock.record_order(id, sets(step.number))
    }
  }

  var sold = 0
  for site in Site.all {
    for number in 1..=3 {
      was_placed = steps.has(Step { site, number, is_cancellation: false })
      if was_placed and not steps.has(Step { site, number, is_cancellation: true }) {
        sold += number
      }
    }
  }

  expect stock.count("mug") == -sold and stock.count("tea") == -2 * sold
}

test "old and canceled orders aren't recent sales" {
  var stock = Stock()
  stock.record_order(OrderId { site: :a, id: "old" }, sets(1, day: 4))
  stock.record_order(OrderId { site: :a, id: "first" }, sets(2, day: 5))
  stock.record_order(OrderId { site: :a, id: "second" }, sets(4, day: 6))
  stock.record_order(OrderId { site: :b, id: "first" }, sets(8, day: 6))
  stock.record_order(OrderId { site: :b, id: "canceled" }, sets(16, day: 6))
  stock.cancel_order(OrderId { site: :b, id: "canceled" })
  expect stock.sales_since(Moment.epoch() + 24h * 5)
    == Map.of_pairs([((Site.a, "set"), 6), ((Site.b, "set"), 8)])
}

test "a delivery that's too large changes nothing" {
  var stock = Stock()
  stock.adjust("mug", 1_000_000_000)
  expect stock.adjust("mug", 1) fails TooMany {}
  expect stock.count("mug") == 1_000_000_000
}
