// The stock count, and the orders that have changed it.
import json { Json }
import ./catalog { Parts, Quantity, add_units, count_of, max_quantity, units_in }
import ./site { Site }

// A line keeps its product's parts, so that a cancellation gives back what the order took even if
// the bundle has changed since.
pub data Line { sku: Text, quantity: Quantity, parts: Parts }
pub data Order { placed_at: Moment, lines: List<Line> }

// Each site numbers its own orders.
pub data OrderId { site: Site, id: Text }

type OrderState = standing(Order) | canceled

pub type Stock {
  // The units of each item that no order has taken. It's negative if more were sold than there are.
  pub readonly counts: Map<Text, Int> = Map(),
  // An order stays here for good, so that it's recognized however late it's repeated.
  orders: Map<OrderId, OrderState> = Map(),
}

pub Stock is Json

pub fn Stock.new() -> Stock { Stock {} }

pub fn Stock.count(self, item: Str) -> Int { @counts.get(item) else 0 }

// Far beyond any real count, and far enough inside 64 bits to leave room for any one order.
const max_count = 1_000_000_000_000_000_000

pub fn Stock.is_in_range(self, item: Str) -> Bool { -max_count <= @count(item) <= max_count }

pub fn Stock.has_seen(self, id: OrderId) -> Bool { @orders.has(id) }

pub spec fn units_ordered(lines: [Line], item: Text) -> Int {
  lines.sum(line => line.quantity * units_in(line.parts, item))
}

spec fn OrderState.units(self, item: Text) -> Int {
  if self is :standing(order) { units_ordered(order.lines, item) } else { 0 }
}

// The units of an item that an order has taken and not given back, or none if it hasn't been seen.
pub spec fn Stock.taken_by(self, id: OrderId, item: Text) -> Int? {
  if @orders.get(id) is some(state) { some(state.units(item)) } else { none }
}

// The units of an item that are in stock or were taken by an order. Only deliveries and losses
// change that.
pub spec fn Stock.total(self, item: Text) -> Int {
  count_of(@counts, item) + @orders.values().sum(state => state.units(item))
}

pub fn Stock.record_order(edit self, id: OrderId, order: Order) {
  // A new order takes its units, and a repeat takes nothing.
  claim if (old @orders).has(id) {
    identical(self, old self)
  } else {
    @orders.get(id) is some(:standing(kept)) and identical(kept, order) and every item: Text {
      count_of(@counts, item) == count_of(old @counts, item) - units_ordered(order.lines, item)
    }
  }

  claim every other: OrderId {
    other == id or identical(@orders.get(other), (old @orders).get(other))
  }

  claim every item: Text { @total(item) == (old self).total(item) }

  if @has_seen(id) { return }
  add_lines(edit @counts, order.lines, -1)
  @orders[id] = :standing(order)
}

// An order that hasn't been seen is marked too, so that it takes nothing if it comes later.
pub fn Stock.cancel_order(edit self, id: OrderId) {
  // Only an order that stands gives anything back, and afterward it no longer stands.
  claim if (old @orders).get(id) is some(:standing(order)) {
    every item: Text {
      count_of(@counts, item) == count_of(old @counts, item) + units_ordered(order.lines, item)
    }
  } else {
    identical(@counts, old @counts)
  }

  claim @orders.get(id) is some(:canceled)
  claim every other: OrderId {
    other == id or identical(@orders.get(other), (old @orders).get(other))
  }

  claim every item: Text { @total(item) == (old self).total(item) }

  if @orders.get(id) is some(:standing(order)) { add_lines(edit @counts, order.lines, 1) }
  @orders[id] = :canceled
}

fn add_lines(edit counts: Map<Text, Int>, lines: [Line], sign: Int) {
  claim every item: Text {
    count_of(counts, item) == count_of(old counts, item) + sign * units_ordered(lines, item)
  }

  for line in lines { add_units(edit counts, line.parts, sign * line.quantity) }
}

// How many of each product are in those of these orders that stand.
pub fn Stock.quantities_in(self, ids: Set<OrderId>) -> Map<Text, Size> {
  var quantities = Map<Text, Size>()
  for id in ids {
    if @orders.get(id) is some(:standing(order)) {
      for line in order.lines { quantities.get_or_insert(line.sku, 0) += line.quantity }
    }
  }

  quantities
}

pub data TooMany {}

pub spec fn Stock.is_adjusted(self, was: Stock, item: Str, change: Int) -> Bool {
  identical(@orders, was.orders) and every other: Text {
    count_of(@counts, other) == count_of(was.counts, other) + if other == item { change } else { 0 }
  }
}

// Records a delivery, or a loss if `change` is negative. A loss may take the count below zero,
// since units that are already sold can be lost too.
pub fn Stock.adjust(edit self, item: Str, change: Int) {
  claim if succeeds { @is_adjusted(old self, item, change) } else { identical(self, old self) }

  count = @count(item) + change
  if change > 0 and count > max_quantity { fail TooMany {} }
  @counts[item] = count
}

// How many of each product each site has sold since then, leaving out canceled orders.
pub fn Stock.sales_since(self, start: Moment) -> Map<(Site, Text), Int> {
  var sales = Map<(Site, Text), Int>()
  for id, state in @orders {
    if state is :standing(order) and order.placed_at >= start {
      for line in order.lines { sales.get_or_insert((id.site, line.sku), 0) += line.quantity }
    }
  }

  sales
}
