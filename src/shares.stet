// Divides the stock among the listings by the Sainte-Laguë method, as seats are divided by votes.
//
// The listings take turns. The next is the one with the highest weight / (2 * quantity + 1), or the
// earlier one in a tie. It gets one more, or drops out if one of its items has run short.
import ./catalog { Parts, Quantity, add_units, max_quantity, most_from }

pub data Demand { parts: Parts, recent_sales: Int } where not parts.is_empty() and recent_sales >= 0

// With the extra one, a listing that has sold nothing still has a share, and so a chance to sell.
fn Demand.weight(self) -> Int { @recent_sales + 1 }

pub data Share {
  quantity: Quantity = 0,
  limited_by: List<Text> = [],  // the items that were short when the listing dropped out
}

// Returns a share for each demand.
pub fn divide(counts: Map<Text, Int>, demands: [Demand]) -> List<Share> {
  var division = Division { demands, left: Map(), shares: List.filled(demands.size, Share {}) }

  // Cancellations can take a count above what a listing may hold.
  for item, count in counts { division.left[item] = min(count, max_quantity) }

  var open = List.filled_by(demands.size, at => at)
  while not open.is_empty() {
    division.run_until_short(open)
    open.retain(at => division.shares[at].limited_by.is_empty())
  }

  division.shares
}

type Division { demands: [Demand], left: Map<Text, Int>, shares: List<Share> }

fn Division.give(edit self, at: Int, quantity: Int) {
  @shares[at].quantity += quantity
  add_units(edit @left, @demands[at].parts, -quantity)
}

// The turns repeat in laps, in which each listing has as many as its weight. So this gives out the
// whole laps at once, and takes single turns only in the lap in which some listing drops out.
fn Division.run_until_short(edit self, open: [Int]) {
  var lap = Map<Text, Int>()
  for at in open {
    add_units(edit lap, @demands[at].parts, @demands[at].weight())
  }

  var whole_laps = max_quantity
  for item, units in lap {
    whole_laps = min(whole_laps, max(@left.get(item) else 0, 0) / units)
  }

  var scarce = Set<Text>()
  for item, units in lap {
    if (@left.get(item) else 0) < (whole_laps + 1) * units { scarce.add(item) }
  }

  var turns = Heap<Turn>()
  for at in open {
    weight = @demands[at].weight()
    if @demands[at].parts.any((item, _) => scarce.has(item)) {
      @give(at, whole_laps * weight)
      turns.push(Turn { at, weight, taken: 0 }, comes_before)
    } else {
      @give(at, (whole_laps + 1) * weight)
    }
  }

  @take_turns(turns)
}

// A listing's next turn, after it has had `taken` of them in this lap.
data Turn { at: Int, weight: Int, taken: Int }

fn comes_before(a: Turn, b: Turn) -> Bool {
  (i128(2 * a.taken + 1) * i128(b.weight), a.at) < (i128(2 * b.taken + 1) * i128(a.weight), b.at)
}

fn Division.take_turns(edit self, take turns: Heap<Turn>) {
  while turns.pop(comes_before) is some(turn) {
    parts = @demands[turn.at].parts
    if most_from(@left, parts) == 0 {
      @shares[turn.at].limited_by = parts.filter_map((item, units) => {
        if (@left.get(item) else 0) < units { some(item) } else { none }
      })

      continue
    }

    @give(turn.at, 1)
    taken = turn.taken + 1
    if taken < turn.weight { turns.push(Turn { ..turn, taken }, comes_before) }
  }
}
