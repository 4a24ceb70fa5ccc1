// Two fake storefronts, written from the API in README.md. They share none of the program's code.
import json
import server/scenarios { FakeResponse, PeerRequest, Peers }

data Offer { quantity: Int = 0, version: Int = 1 }
data Store { offers: Map<Text, Offer>, events: List<Text> = [] }

// Each store lists mugs, tea, and a set of one mug and two teas.
fn new_store() -> Store {
  Store { offers: Map.of_pairs([("mug", Offer {}), ("tea", Offer {}), ("set", Offer {})]) }
}

pub shared type Shops {
  stores: Map<Text, Store> = Map.of_pairs([("north", new_store()), ("south", new_store())]),
}

pub fn Shops.new() -> Shops { Shops {} }

pub Shops is Peers {
  fn respond(edit self, request: PeerRequest) -> FakeResponse {
    name = request.peer
    if request.header("authorization") != "Bearer {name}-token" {
      return FakeResponse { status: 401 }
    }

    match request.route {
      ["GET", "listings"] => listings(name, @stores[name])
      else => FakeResponse { status: 404 }
    }
  }
}

fn listings(name: Str, store: Store) -> FakeResponse {
  rows = store.offers.map((sku, offer) => {
    json.object()
      .put("sku", sku)
      .put("quantity", offer.quantity)
      .put("version", offer.version)
      .finish()
  })

  body =
    json.object().put("store", name).put("last_event", store.events.size).raw_list("listings", rows)
  FakeResponse { body: body.finish() }
}
