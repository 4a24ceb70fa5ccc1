// Two fake storefronts, written from the API in README.md. They share none of the program's code.
import json
import server/scenarios { FakeResponse, PeerRequest, Peers }

data Offer { quantity: Int = 0, version: Int = 1 }
data Store { offers: Map<Text, Offer>, events: List<Text> = [] }

// Each store lists mugs, tea, and a set of one mug and two teas.
fn new_store() -> Store {
  Store { offers: Map.of_pairs([("mug", Offer {}), ("tea", Offer {}), ("set", Offer {})]) }
}

pub shared type Shops {
  stores: Map<Text, Store> = Map.of_pairs([("north", new_store()), ("south", new_store())]),
}

pub fn Shops.new() -> Shops { Shops {} }

pub Shops is Peers {
  fn respond(edit self, request: PeerRequest) -> FakeResponse {
    name = request.peer
    if request.header("authorization") != "Bearer {name}-token" {
      return FakeResponse { status: 401 }
    }

    match request.route {
      ["GET", "listings"] => listings(name, @stores[name])
      ["GET", "events"] => events(@stores[name], request.query["after"])
      else => FakeResponse { status: 404 }
    }
  }
}

fn listings(name: Str, store: Store) -> FakeResponse {
  rows = store.offers.map((sku, offer) => {
    json.object()
      .put("sku", sku)
      .put("quantity", offer.quantity)
      .put("version", offer.version)
      .finish()
  })

  body =
    json.object().put("store", name).put("last_event", store.events.size).raw_list("listings", rows)
  FakeResponse { body: body.finish() }
}

// A page has only two events, so that most tests need several.
fn events(store: Store, after: Str) -> FakeResponse {
  start = after.to_int() else return FakeResponse { status: 400 }
  page = store.events[start..].first_items(2)
  FakeResponse { body: json.object().raw_list("events", page).finish() }
}

// Adds an order to a store's events, and changes nothing else.
pub fn Shops.announce_order(edit self, name: Str, order: Str, sku: Str, quantity: Int, at: Moment) {
  edit store = @stores[name]
  line = json.object().put("sku", sku).put("quantity", quantity).finish()
  event =
    json.object().put("number", store.events.size + 1).put("type", "order").put("order", order)
  store.events.push(event.put("placed_at", "{at}").raw_list("lines", [line]).finish())
}

pub fn Shops.announce_cancellation(edit self, name: Str, order: Str) {
  edit store = @stores[name]
  event = json.object().put("number", store.events.size + 1).put("type", "cancellation")
  store.events.push(event.put("order", order).finish())
}

// Changes a listing as the shop's staff could, by hand.
pub fn Shops.list(edit self, name: Str, sku: Str, quantity: Int) {
  edit offer = @stores[name].offers.get_or_insert(sku, Offer {})
  offer = Offer { quantity, version: offer.version + 1 }
}
