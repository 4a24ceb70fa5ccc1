// A storefront's HTTP API, which README.md describes.
import error
import json { Json, RawJson }
import web
import ./catalog { Quantity }
import ./offers { Listing }
import ./site { Site }

pub type Storefront { pub readonly site: Site, api: web.Client }

// Both of them, in the order of Site.
pub type Storefronts = [Storefront; 2] where it[0].site == :a and it[1].site == :b

// Each token goes only to its own site.
pub fn connect(site: Site) -> Storefront {
  api = match site {
    :a => web.from_env(url: "STORE_A_URL", bearer: "STORE_A_TOKEN")
    :b => web.from_env(url: "STORE_B_URL", bearer: "STORE_B_TOKEN")
  }

  Storefront { site, api: web.Client { ..api, retry: web.Retry { max_attempts: 3 } } }
}

// Whether a reading failed because a call didn't get the JSON that it asked for. After any other
// failure the site has given that, and it's a `refusal`.
pub fn is_outage(failure: error.Error) -> Bool { failure.source == :peer }

// A site's answer that can't be used, which stops the sync. Make each refusal with this, and never
// from the client's own error: that has the peer as its source, so `is_outage` would take it for
// one.
pub fn refusal(take reason: LogLine) -> error.Error {
  claim not is_outage(result)

  error.other(reason)
}

// For a redirect, the client's own message is advice to a programmer.
pub fn outage_reason(failure: error.Error) -> Text {
  if failure.code.to_int() is some(status) and status is 301 | 302 | 303 | 307 | 308 {
    "the peer responded with {status}, a redirect"
  } else {
    failure.operator_message()
  }
}

pub type EventNumber = Int where it >= 0

// A site's listings as they stood when `last_event` was its latest event.
pub data Snapshot is Json { store: Text, last_event: EventNumber, listings: List<Listed> }

// An ignored product may have anything in place of its numbers, here or in an order. So they're
// kept as they came, and only read for a product that uses stock.
pub data Listed { sku: Text, quantity: RawJson?, version: RawJson? }

// These return none for a number that's missing, malformed or out of range.
pub fn read_quantity(given: RawJson?) -> Quantity? { Quantity.of(try read_number(given)) }
pub fn read_number(given: RawJson?) -> Int? { (try given).text().to_int() }

// A listing that has been oversold offers nothing, however far below zero it is. This goes by the
// number's text because `read_number` gives none beyond 64 bits, and the site would be refused.
pub fn Listed.on_offer(self) -> Quantity? {
  digits = (try @quantity).text().strip_prefix("-") else return read_quantity(@quantity)
  if digits.bytes.all(byte => byte.is_digit()) { 0 } else { none }
}

pub spec fn Snapshot.lists_each_once(self) -> Bool {
  every j in 0..@listings.size {
    every i in 0..j { @listings[i].sku != @listings[j].sku }
  }
}

pub fn Storefront.snapshot(self) -> Snapshot {
  claim if succeeds { result.lists_each_once() }
  claim if succeeds {
    last web.Client.get_json<Snapshot>(_, _) returned given and identical(given, result)
  }

  snapshot = @api.get_json<Snapshot>("/listings")
  if Set.of(snapshot.listings.map(listed => listed.sku)).size < snapshot.listings.size {
    fail refusal("it lists a product twice")
  }

  snapshot
}

pub type Event = order(Placed) | cancellation(Canceled)
pub Event is Json { tag = :member("type") }

pub data Placed { number: EventNumber, order: Text, placed_at: Moment, lines: List<OrderLine> }
pub data OrderLine { sku: Text, quantity: RawJson? }
pub data Canceled { number: EventNumber, order: Text }

pub fn Event.number(self) -> EventNumber {
  match self {
    :order(placed) => placed.number
    :cancellation(canceled) => canceled.number
  }
}

// Whether these are the events after `after`, up to and including `last`, each once and in order.
pub spec fn are_numbered(events: [Event], after: Int, last: Int) -> Bool {
  events.size == last - after and every at, event in events { event.number() == after + 1 + at }
}

data Page is Json { events: List<Event> }

// Returns every event after `after`, up to and including `last`, or else fails.
pub fn Storefront.events(self, after: EventNumber, last: EventNumber) -> List<Event> {
  claim if succeeds { are_numbered(result, after, last) }

  // Each is just as the site gave it.
  claim if succeeds {
    every event in result {
      any web.Client.get_json<Page>(_, _) returned page {
        any given in page.events { identical(given, event) }
      }
    }
  }

  if last < after {
    fail refusal("its events end at {last}, but it gave {after} before")
  }

  var events = List<Event>(), reached = after
  while reached < last {
    page_start = reached
    for event in @api.get_json<Page>("/events?after={reached}").events {
      if reached < last and event.number() == reached + 1 {
        events.push(event)
        reached += 1
      }
    }

    if reached == page_start { fail refusal("its event {reached + 1} is missing") }
  }

  events
}

pub type WriteResult =
  | confirmed(version: Int, time_lost: Duration)  // the time went on tries that failed first
  | failed(WriteFailure)

pub type WriteFailure =
  | status(u16)  // any but 200. A 412 means that the listing has changed, as it does in a sale
  | no_response(Text)  // with the client's reason
  | not_shown  // a 200 that doesn't show the new quantity at a later version

data NewQuantity is Json { quantity: Quantity }
data Written is Json { quantity: Quantity, version: Int }

// Sets the quantity if the listing is still at this version. That makes the call safe to repeat.
pub fn Storefront.set_quantity(self, listing: Listing, quantity: Quantity) -> WriteResult {
  claim if result is :confirmed(version, _) { version > listing.version }

  // The write is for this quantity, on the condition that nothing has been sold since the reading.
  claim before web.Client.send(_, _, request) {
    request.method == "PUT"
      and request.headers is [("if-match", condition)]
      and condition == "\"{listing.version}\""
      and request.body is :json(text)
      and json.spells(text, NewQuantity { quantity })
  }

  // Only the site's own word confirms it.
  claim if result is :confirmed(version, _) {
    last web.Client.send(_, _, _) returned :response(reply)
      and reply.status == 200
      and json.try_decode<Written>(reply.lossy_text()) == Written { quantity, version }
  }

  claim never uses network except [web.Client.send]

  tag = "\"{listing.version}\""
  body = json.encode(NewQuantity { quantity })
  call = web.Request { method: "PUT", headers: [("if-match", tag)], body: :json(body) }
  var timer = TryTimer {}
  sent = with Http = edit timer { @api.send("/listings/{listing.sku}", call) }
  :response(response) = sent else return :failed(:no_response(sent.describe()))
  if response.status != 200 { return :failed(:status(response.status)) }

  // A 200 alone could come from a proxy, or from a site that ignored the write.
  written = json.try_decode<Written>(response.lossy_text())
  if written is some(now) and now.quantity == quantity and now.version > listing.version {
    :confirmed(now.version, timer.time_lost)
  } else {
    :failed(:not_shown)
  }
}

// Adds up the time from a call's first try to its last, which the client's result doesn't give.
type TryTimer { latest: MonotonicTime? = none, time_lost: Duration = 0s }

TryTimer is web.Http {
  forward send_listed,
    send_public,
    count_try,
    new_call,
    read,
    write,
    finish,
    close,
    socket_headers,
    accept_socket,
    run_socket,
    receive,
    send_message,
    unsent_bytes,
    wait_until_sent,
    close_socket,
    wait_to_retry

  fn send(edit self, url: Url, via: web.Route, request: web.Request) -> Http.send {
    // It changes neither the request nor the result.
    claim before Http.send(_, _, passed) { identical(passed, request) }
    claim last Http.send(_, _, _) returned answer and identical(answer, result)

    now = Clock.monotonic()
    @time_lost += now - (@latest else now)
    @latest = now
    Http.send(url, via, request)
  }
}
