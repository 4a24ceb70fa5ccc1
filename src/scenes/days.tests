// Generated days of trading, with shoppers, faults and outages around each sync.
import server/scenarios { PeerResponse, Peers, run_command }
import ./fake_sites { Basket, Presence, Sites }
import ./inputs { Calls, Few, Line, Sku, Store }
import ./steps { answer_writes, deliver }

with scenarios, Peers = Sites.new()

pub type Act = buy(Store, first: Line, more: [Line?; 2]) | cancel(Few, relists: Bool) | browse

type Weather = fine | flaky(Store) | late(Store)

// A day's delivery, what shoppers do before its sync and between that sync's calls, a listing
// that may be missing all day, and a store that may go down after some of those calls.
pub data Day {
  mugs: Few,
  teas: Few,
  before: [Act; 2],
  during: [(Bool, Act); 4],
  weather: Weather,
  missing: (Store, Sku, Presence),
  outage: (Store, Calls)?,
}

pub fn Act.shopping(self) -> fake_sites.Shopping {
  match self {
    :buy(store, first, more) => {
      var basket: Basket = [(first.0.name, first.1)]
      for line in more {
        if line is some((sku, quantity)) { basket.push((sku.name, quantity)) }
      }

      :buy(store.name, basket)
    }
    :cancel(order, relists) => :cancel(order - 1, relists)
    :browse => :browse
  }
}

pub fn live_through(day: Day) {
  deliver("mug", day.mugs)
  deliver("tea", day.teas)
  (missing_from, missing, presence) = day.missing
  Peers.set_presence(missing_from.name, missing.name, presence)
  for act in day.before { Peers.shop(act.shopping(), Clock.now()) }
  for calls, (is_write, act) in day.during {
    if day.outage is some((store, after)) and after == calls {
      Peers.plan(if after == 0 { "GET" } else { "PUT" }, :go_down(store.name))
    }

    Peers.plan(if is_write { "PUT" } else { "GET" }, act.shopping())
  }

  for store in Store.all {
    response: PeerResponse = match day.weather {
      :flaky(which) if which == store => :flaky(40)
      :late(which) if which == store => :late(20s)
      else => :ok
    }

    answer_writes(store.name, response)
  }

  expect run_command("sync").exit_code is 0 | 1
  Peers.forget_plans()
  for store in Store.all { Peers.come_back(store.name) }
  Peers.set_presence(missing_from.name, missing.name, :shown)
}
