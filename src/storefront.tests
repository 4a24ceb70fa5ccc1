import tls

fn north() -> Storefront {
  Storefront { site: :a, api: web.Client { site: web.site("https://shop.example") } }
}

// A page of cancellations with these numbers.
fn page(numbers: [Int]) -> web.SendResult {
  events = numbers.map(number => Event.cancellation(Canceled { number, order: "x" }))
  web.reply(200, json.encode(Page { events }))
}

test "events are read page by page, once each, and only as far as asked" {
  with Http = web.FakeHttp { replies: [page([2, 3, 4]), page([4, 5, 5, 6, 7])] } {
    expect north().events(2, 6).map(event => event.number()) == [3, 4, 5, 6]
  }
}

test "a feed that skips an event, or ends early, is refused" {
  with Http = web.FakeHttp { replies: [page([1]), each(page([3]), page([]), page([1]))] } {
    expect north().events(0, 3) fails error.Error { .. }
  }
}

test "a feed that has gone back is refused" with Http = web.FakeHttp {} {
  expect north().events(5, 4) fails error.Error { .. }
}

test "a listing that's repeated is refused" {
  mug = `{"sku":"mug","quantity":1,"version":1}`
  body = `{"store":"north","last_event":0,"listings":[` + "{mug},{mug}]}"
  with Http = web.FakeHttp { replies: [web.reply(200, body)] } {
    expect north().snapshot() fails error.Error { .. }
  }
}

fn is_down_after(reply: web.SendResult) -> Bool {
  with Http = web.FakeHttp { replies: [reply] } {
    _ = north().snapshot() catch e { return is_outage(e) }
  }

  panic("the reading should have failed")
}

test "a site is down if it gives no whole response, or a status of 400 or more" {
  status: u16 = each(400, 401, 404, 409, 413, 422, 429, 500, 503, 599)
  expect is_down_after(web.reply(status, each("<html>", `{"code":"invalid","error":"no"}`)))
  expect is_down_after(each(:timed_out, :lost(:no_response)))
  expect is_down_after(
    :not_sent(each(:timed_out, :tls_mismatch, :untrusted(each(tls.CertificateError.all))))
  )
  expect is_down_after(:truncated(200, each(:ended_early, :stalled)))
}

test "a site is down if it redirects, or its response is too large or isn't the expected JSON" {
  negative = `{"store":"north","last_event":-1,"listings":[]}`
  expect is_down_after(web.reply(200, each("", "<html>", `{"store":"north"}`, negative)))
  expect is_down_after(web.reply(each(204, 301, 399)))
  expect is_down_after(:too_large(200, :body))
}

test "a site that lists a product twice is refused, and isn't down" {
  mug = `{"sku":"mug"}`
  twice = `{"store":"north","last_event":0,"listings":[` + "{mug},{mug}]}"
  expect not is_down_after(web.reply(200, twice))
}

fn on_offer(quantity: Str) -> Quantity? {
  Listed { sku: "mug", quantity: RawJson.read_json(quantity), version: none }.on_offer()
}

test on_offer {
  "7"    => 7
  "-0"   => 0
  "-7"   => 0
  "-7.0" => none
  "-7e1" => none
  `"-7"` => none
}

// Lowers a listing at version 7 to 3, and gets this reply.
fn lower(reply: web.SendResult) -> WriteResult {
  var http = web.FakeHttp { replies: [reply] }
  outcome = with Http = edit http { north().set_quantity(Listing(:a, "mug", Map(), 7, 5), 3) }
  expect http.sent[0].header("if-match") == `"7"`
  outcome
}

test "a write is confirmed only by its quantity at a later version" {
  expect lower(web.reply(200, `{"quantity":3,"version":9}`)) == :confirmed(9, 0s)
  expect lower(web.reply(200, `{"quantity":3,"version":7}`)) == :failed(:not_shown)
  expect lower(web.reply(200, `{"quantity":2,"version":9}`)) == :failed(:not_shown)
  expect lower(web.reply(202, `{"quantity":3,"version":9}`)) == :failed(:status(202))
  expect lower(web.reply(200, "<html>")) == :failed(:not_shown)
  expect lower(:timed_out) is :failed(:no_response(_))

  status: u16 = each(403, 404, 412, 429, 500)
  expect lower(web.reply(status)) == :failed(:status(status))
}

test "a name that can't go in a URL fails its write" with Http = web.FakeHttp {} {
  expect north().set_quantity(Listing(:a, "..", Map(), 7, 5), 3) is :failed(:no_response(_))
}
