// Divides the stock among the listings by the Sainte-Laguë method, as seats are divided by votes.
//
// The listings take turns. The next is the one with the highest weight / (2 * quantity + 1), or the
// earlier one in a tie. It gets one more, or drops out if one of its items has run short.
//
// The turns repeat in laps, in which each listing has as many as its weight. So this skips from one
// lap in which an item runs short to the next, and takes single turns only for those items.
import ./catalog { Parts, Quantity, max_quantity }

pub data Demand { parts: Parts, recent_sales: Int } where not parts.is_empty() and recent_sales >= 0

// With the extra one, a listing that has sold nothing still has a share, and so a chance to sell.
fn Demand.weight(self) -> Int { @recent_sales + 1 }

pub data Share {
  quantity: Quantity = 0,
  limited_by: List<Text> = [],  // the items that were short when the listing dropped out
}

// Returns a share for each demand.
pub fn divide(counts: Map<Text, Int>, demands: [Demand]) -> List<Share> {
  var division = Division(counts, demands)

  // A listing that drops out can only put a shortage off, so no forecast is ever too late.
  var forecasts = Heap.of(division.supplies.map((item, _) => Forecast { lap: 0, item }), is_sooner)
  while forecasts.peek()?.lap is some(lap) {
    var due = List<Text>()
    while forecasts.peek()?.lap == lap and forecasts.pop(is_sooner) is some(forecast) {
      due.push(forecast.item)
    }

    division.run_lap(lap, due.filter(item => division.supplies[item].short_lap() == lap))
    for item in due {
      if division.supplies[item].short_lap() is some(later) {
        forecasts.push(Forecast { lap: later, item }, is_sooner)
      }
    }
  }

  division.shares
}

// The item won't run short before this lap.
data Forecast { lap: Int, item: Text }

fn is_sooner(a: Forecast, b: Forecast) -> Bool { a.lap < b.lap }

// One item, and the listings that it's in.
data Supply {
  units: Int,        // those that haven't gone to a listing that has dropped out
  per_lap: Int = 0,  // what the other listings take in each lap
  users: List<Size> = [],
}

// The first lap that it can't cover, counting from 0, or none if no listing wants any more of it.
fn Supply.short_lap(self) -> Int? {
  if @per_lap > 0 { @units / @per_lap } else { none }
}

// A listing's share is filled in when it drops out.
type Division { demands: [Demand], supplies: Map<Text, Supply>, shares: List<Share> }

fn Division.new(counts: Map<Text, Int>, demands: [Demand]) -> Division {
  var supplies = Map<Text, Supply>()
  for at, demand in demands {
    for item, units in demand.parts {
      // Cancellations can take a count above what a listing may hold.
      count = (counts.get(item) else 0).clamp(0, max_quantity)
      edit supply = supplies.get_or_insert(item, Supply { units: count })
      supply.per_lap += demand.weight() * units
      supply.users.push(at)
    }
  }

  Division { demands, supplies, shares: List.filled(demands.size, Share {}) }
}

// A listing's next turn, after it has had `taken` of them in this lap.
data Turn { at: Int, weight: Int, taken: Int }

fn comes_before(a: Turn, b: Turn) -> Bool {
  (i128(2 * a.taken + 1) * i128(b.weight), a.at) < (i128(2 * b.taken + 1) * i128(a.weight), b.at)
}

// Takes the turns that need a scarce item. Every other item covers the whole lap.
fn Division.run_lap(edit self, lap: Int, scarce: [Text]) {
  var left = Map<Text, Int>(), players = Set<Size>()
  for item in scarce {
    supply = @supplies[item]
    left[item] = supply.units - lap * supply.per_lap
    players.extend(supply.users.filter(at => @shares[at].limited_by.is_empty()))
  }

  first_turns = players.map(at => Turn { at, weight: @demands[at].weight(), taken: 0 })
  var turns = Heap.of(first_turns, comes_before)
  while turns.pop(comes_before) is some(turn) {
    parts = @demands[turn.at].parts
    limited_by = parts.filter_map((item, units) => {
      if left.get(item) is some(count) and count < units { some(item) } else { none }
    })

    if not limited_by.is_empty() {
      @drop_out(turn.at, Share { quantity: lap * turn.weight + turn.taken, limited_by })
      continue
    }

    for item, units in parts {
      if edit left.get(item) is some(count) { count -= units }
    }

    taken = turn.taken + 1
    if taken < turn.weight { turns.push(Turn { ..turn, taken }, comes_before) }
  }
}

fn Division.drop_out(edit self, at: Int, take share: Share) {
  for item, units in @demands[at].parts {
    edit supply = @supplies[item]
    supply.units -= share.quantity * units
    supply.per_lap -= @demands[at].weight() * units
  }

  @shares[at] = share
}
