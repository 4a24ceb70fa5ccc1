// Two fake storefronts, written from the API in README.md. They share none of the program's
// code.
//
// They know what's really on the stockroom's shelf, and the catalog that `follow` was last given.
// At every raise, they check that no more of its items is on offer than the shelf has, less what's
// kept back. Deliveries, losses and shoppers change the shelf. The `announce` methods don't, so the
// check allows for the units in those orders as if they were unsold.
import json
import server/scenarios { FakeResponse, PeerRequest, Peers }
import ./catalogs { Parts, TestCatalog, gift_shop }

// A listing that's `omitted` is only left out of GET /listings. One that's `removed` can't be
// bought or written either. Both keep their quantity and version, in case they're shown again.
pub type Presence = shown | omitted | removed

// The ways in which a listing's writes can fail every time.
pub type Fault =
  | refused
  | slowly_refused
  | outrun
  | broken
  | bad_gateway
  | unavailable
  | hung_up
  | hung

table Fault.response(self) -> FakeResponse {
  :refused        => FakeResponse { status: 403 }
  :slowly_refused => FakeResponse { status: 403, delay_ms: 5000 }
  :outrun         => FakeResponse { status: 412 }
  :broken         => FakeResponse { status: 500 }
  :bad_gateway    => FakeResponse { status: 502 }
  :unavailable    => FakeResponse { status: 503 }
  :hung_up        => FakeResponse { status: 0 }
  :hung           => FakeResponse { status: 504, delay_ms: 60_000 }
}

data Offer {
  quantity: Int = 0,
  version: Int = 1,
  presence: Presence = :shown,
  fault: Fault? = none,
  maximum: Int? = none,    // what no raise may go above
  shown_as: Text? = none,  // JSON to give in its place
}

data Store {
  offers: Map<Text, Offer>,
  events: List<Text> = [],
  is_down: Bool = false,
  stumble: FakeResponse? = none,  // what every other call to write gets
  has_stumbled: Bool = false,
  writes_left: Int? = none,  // after which it responds to each with 429
}

// Each store lists mugs, tea, a set of one mug and two teas, and a gift card that uses no stock.
fn new_store() -> Store {
  var offers: Map<Text, Offer> =
    Map.of_pairs([("mug", Offer {}), ("tea", Offer {}), ("set", Offer {})])
  offers["card"] = Offer { quantity: 1000 }
  Store { offers }
}

// An order's lines, each with a product and a quantity.
pub type Basket = List<(Text, Int)>

// `units` has the items that it took from the shelf.
data Sale { store: Text, basket: Basket, units: Parts, is_canceled: Bool = false }

pub type Shopping =
  | buy(store: Text, basket: Basket)
  | cancel(order: Int, relists: Bool)
  | list(store: Text, sku: Text)  // The staff add a product.
  | go_down(store: Text)          // This is for a site that goes down during a sync.
  | browse

pub shared type Sites {
  stores: Map<Text, Store> = Map.of_pairs([("north", new_store()), ("south", new_store())]),
  contents: Map<Text, Parts> = Map(),  // what's in each product
  shelf: Map<Text, Int> = Map(),       // units that aren't sold
  spares: Map<Text, Int> = Map(),      // units on the shelf that no raise may use
  sales: List<Sale> = [],              // an order's id is its position here
  // What shoppers will do, each just before the next call with this method reaches either store.
  plans: Deque<(Text, Shopping)> = Deque(),
  pub writes: List<Text> = [],  // those that took effect, such as "north mug 4"
}

pub fn Sites.new() -> Sites {
  var sites = Sites {}
  sites.follow(gift_shop)
  sites
}

// A product that the catalog leaves out keeps its last contents, and an ignored one has none.
pub fn Sites.follow(edit self, catalog: TestCatalog) {
  for item in catalog.items { @contents[item] = [(item, 1)] }
  for sku, parts in catalog.bundles { @contents[sku] = parts }
  for sku in catalog.ignored { @contents[sku] = [] }
  @spares = catalog.kept_back
}

// A product that no catalog has named has none.
fn Sites.units_in(self, basket: Basket) -> Parts {
  basket.flat_map(((sku, quantity)) => {
    parts = @contents.get(sku) else return []
    parts.map(((item, units)) => (item, units * quantity))
  })
}

pub Sites is Peers {
  fn respond(edit self, request: PeerRequest) -> FakeResponse {
    name = request.peer
    if request.header("authorization") != "Bearer {name}-token" {
      return FakeResponse { status: 401 }
    }

    if @plans.first() is some((method, shopping)) and method == request.route[0] {
      @shop(shopping, request.at)
      _ = @plans.pop_front()
    }

    if @stores[name].is_down { return Fault.unavailable.response() }
    match request.route {
      ["GET", "listings"] => listings(name, @stores[name])
      ["GET", "events"] => events(@stores[name], request.query["after"])
      ["PUT", "listings", sku] => @put(name, sku, request)
      else => FakeResponse { status: 404 }
    }
  }
}

fn Sites.put(edit self, name: Str, sku: Str, request: PeerRequest) -> FakeResponse {
  was = @stores[name].offers[sku]
  tag = request.header("if-match") else panic("a write has to be conditional")
  if @stores[name].stumble is some(response) {
    @stores[name].has_stumbled = not @stores[name].has_stumbled
    if @stores[name].has_stumbled { return response }
  }

  if edit @stores[name].writes_left is some(left) {
    if left == 0 { return FakeResponse { status: 429 } }
    left -= 1
  }

  if was.fault is some(fault) { return fault.response() }
  if was.presence == :removed { return FakeResponse { status: 404 } }
  if tag != "\"{was.version}\"" { return FakeResponse { status: 412 } }

  quantity = request.int_at("quantity")
  @list(name, sku, quantity)
  @writes.push("{name} {sku} {quantity}")
  if was.maximum is some(maximum) { expect quantity <= max(was.quantity, maximum) }
  if quantity > was.quantity {
    for (item, _) in @contents[sku] { expect @on_offer(item) <= @for_sale(item) }
  }

  FakeResponse {
    body: json.object().put("quantity", quantity).put("version", was.version + 1).finish(),
  }
}

fn listings(name: Str, store: Store) -> FakeResponse {
  rows = store.offers.filter_map((sku, offer) => {
    if offer.presence != :shown { return none }
    if offer.shown_as is some(row) { return row }
    json.object()
      .put("sku", sku)
      .put("quantity", offer.quantity)
      .put("version", offer.version)
      .finish()
  })

  body =
    json.object().put("store", name).put("last_event", store.events.size).raw_list("listings", rows)
  FakeResponse { body: body.finish() }
}

// A page has only two events, so that most tests need several.
fn events(store: Store, after: Str) -> FakeResponse {
  start = after.to_int() else return FakeResponse { status: 400 }
  page = store.events[start..].first_items(2)
  FakeResponse { body: json.object().raw_list("events", page).finish() }
}

// Adds an order to a store's events, and changes nothing else.
pub fn Sites.announce_order(edit self, name: Str, order: Str, basket: Basket, at: Moment) {
  lines = basket.map(
    ((sku, quantity)) => json.object().put("sku", sku).put("quantity", quantity).finish()
  )
  @announce_lines(name, order, lines, at)
}

// The same, with each line given as JSON.
pub fn Sites.announce_lines(edit self, name: Str, order: Str, lines: [Text], at: Moment) {
  edit store = @stores[name]
  event =
    json.object().put("number", store.events.size + 1).put("type", "order").put("order", order)
  store.events.push(event.put("placed_at", "{at}").raw_list("lines", lines).finish())
}

pub fn Sites.announce_cancellation(edit self, name: Str, order: Str) {
  edit store = @stores[name]
  event = json.object().put("number", store.events.size + 1).put("type", "cancellation")
  store.events.push(event.put("order", order).finish())
}

// Adds an event that's given as JSON, and may be malformed.
pub fn Sites.announce_event(edit self, name: Str, event: Str) { @stores[name].events.push(event) }

// Changes a listing as the shop's staff could, by hand.
pub fn Sites.list(edit self, name: Str, sku: Str, quantity: Int) {
  edit offer = @stores[name].offers.get_or_insert(sku, Offer {})
  offer = Offer { ..offer, quantity, version: offer.version + 1 }
}

// Deletes a listing and makes a new one in its place, whose versions start afresh.
pub fn Sites.list_again(edit self, name: Str, sku: Str, quantity: Int, version: Int = 1) {
  @stores[name].offers[sku] = Offer { quantity, version }
}

pub fn Sites.show_as(edit self, name: Str, sku: Str, row: Str) {
  @stores[name].offers[sku].shown_as = row
}

pub fn Sites.set_presence(edit self, name: Str, sku: Str, presence: Presence) {
  @stores[name].offers[sku].presence = presence
}

pub fn Sites.set_maximum(edit self, name: Str, sku: Str, maximum: Int?) {
  @stores[name].offers[sku].maximum = maximum
}

pub fn Sites.break_writes(edit self, name: Str, sku: Str, fault: Fault) {
  @stores[name].offers[sku].fault = fault
}

pub fn Sites.fail_every_other_write(edit self, name: Str, take response: FakeResponse) {
  @stores[name].stumble = response
}

pub fn Sites.ration_writes(edit self, name: Str, count: Int) { @stores[name].writes_left = count }

pub fn Sites.event_count(self, name: Str) -> Int { @stores[name].events.size }

pub fn Sites.quantity(self, name: Str, sku: Str) -> Int { @stores[name].offers[sku].quantity }

fn Sites.units_on(self, item: Str, is_counted: fn(Offer) -> Bool) -> Int {
  var total = 0
  for _, store in @stores {
    for sku, offer in store.offers {
      parts = @contents.get(sku) else continue
      for (part, units) in parts {
        if part == item and is_counted(offer) { total += offer.quantity * units }
      }
    }
  }

  total
}

pub fn Sites.on_offer(self, item: Str) -> Int { @units_on(item, _ => true) }

pub fn Sites.on_missing_listings(self, item: Str) -> Int {
  @units_on(item, offer => offer.presence != :shown)
}

pub fn Sites.on_writable_listings(self, item: Str) -> Int {
  @units_on(item, offer => offer.presence == :shown and offer.fault is none)
}

pub fn Sites.unsold(self, item: Str) -> Int { @shelf.get(item) else 0 }

pub fn Sites.for_sale(self, item: Str) -> Int { @unsold(item) - (@spares.get(item) else 0) }

pub fn Sites.deliver(edit self, item: Str, count: Int) { @shelf.get_or_insert(item, 0) += count }

// The shop will ship every order that stands with what the catalog now puts in its products. That's
// what a sync assumes of an order that it reads after a bundle has changed.
pub fn Sites.repack_orders(edit self) {
  for at, sale in copy @sales {
    if sale.is_canceled { continue }
    units = @units_in(sale.basket)
    for (item, count) in sale.units { @deliver(item, count) }
    for (item, count) in units { @deliver(item, -count) }
    @sales[at].units = units
  }
}

pub fn Sites.plan(edit self, method: Str, shopping: Shopping) {
  @plans.push_back((method, shopping))
}

// It responds to everything with 503 until it comes back.
pub fn Sites.go_down(edit self, name: Str) { @stores[name].is_down = true }

pub fn Sites.come_back(edit self, name: Str) { @stores[name].is_down = false }

pub fn Sites.forget_plans(edit self) { @plans.clear() }

fn Sites.can_sell(self, store: Str, basket: Basket) -> Bool {
  var wanted = Map<Text, Int>()
  for (sku, quantity) in basket { wanted.get_or_insert(sku, 0) += quantity }
  wanted.all((sku, quantity) => {
    quantity <= @quantity(store, sku) and @stores[store].offers[sku].presence != :removed
  })
}

// A shopper can only buy what's on offer, and cancel an order that stands.
pub fn Sites.shop(edit self, shopping: Shopping, now: Moment) {
  match shopping {
    :buy(store, basket) => if @can_sell(store, basket) {
      @announce_order(store, "{@sales.size}", basket, now)
      for (sku, quantity) in basket { @list(store, sku, @quantity(store, sku) - quantity) }

      units = @units_in(basket)
      for (item, count) in units { @deliver(item, -count) }
      @sales.push(Sale { store, basket, units })
    }
    :cancel(order, relists) => if (copy @sales.get(order)) is some(sale) and not sale.is_canceled {
      @announce_cancellation(sale.store, "{order}")
      for (sku, quantity) in sale.basket {
        if relists {
          @list(sale.store, sku, @quantity(sale.store, sku) + quantity)
        }
      }

      for (item, count) in sale.units { @deliver(item, count) }
      @sales[order].is_canceled = true
    }
    :list(store, sku) => @list(store, sku, 1)
    :go_down(store) => @go_down(store)
    :browse => {}
  }
}
