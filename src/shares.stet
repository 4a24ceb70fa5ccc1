// Divides the stock among the listings. They take turns, and in each a listing gets one more, or
// drops out if one of its items has run short.
//
// Those that are below their minimums go first. The rest is divided by the Sainte-Laguë method, as
// seats are divided by votes: of the listings below their maximums, the next is the one with the
// highest weight / (2 * quantity + 1), or the earlier one in a tie.
//
// The order of turns only matters where an item runs short. So a listing takes all of its turns in
// a span at once if its items cover everyone's, and the others take each half of the span in turn.
import ./catalog { Parts, Quantity, add_units, max_quantity, most_from }
import ./limits { Bounds }

pub data Demand { parts: Parts, recent_sales: Int, bounds: Bounds = Bounds {} }
  where not parts.is_empty() and recent_sales >= 0

// With the extra one, a listing that has sold nothing still has a share, and so a chance to sell.
fn Demand.weight(self) -> Int { @recent_sales + 1 }

pub data Share {
  quantity: Quantity = 0,
  limited_by: List<Text> = [],  // the items that were short when the listing dropped out
}

// Every other listing takes turns until it drops out.
pub fn Share.is_maximum(self) -> Bool { @limited_by.is_empty() }

// Returns a share for each demand.
pub fn divide(counts: Map<Text, Int>, demands: [Demand]) -> List<Share> {
  var division = Division { demands, left: counts, shares: List.filled(demands.size, Share {}) }
  positions = List.filled_by(demands.size, at => Size(at))

  // With equal weights, the turn goes to the listing that has the fewest so far.
  best_sellers_first = positions.sorted_by(at => -demands[at].recent_sales)
  division.run(best_sellers_first.map(at => Player { at, weight: 1, goal: demands[at].bounds.min }))

  // Cancellations can take a count above what a listing may hold.
  for item, count in counts { division.left[item] -= max(count - max_quantity, 0) }

  division.run(positions.map(at => {
    Player { at, weight: demands[at].weight(), goal: demands[at].bounds.max else endless }
  }))

  division.shares
}

// More turns than any listing can take.
const endless = max_quantity + 1

// A listing that takes turns until its quantity is `goal`.
data Player { at: Size, weight: Int, goal: Int }

// The ticks from `start` up to `end`. In each lap a listing has as many turns as its weight, and in
// each tick it has at most one.
data Span { start: i128, end: i128, ticks_per_lap: Int }

// Its quantity at the end of the span, if nothing runs short.
fn Player.due(self, span: Span) -> Int {
  lap = i128(span.ticks_per_lap)
  turns = span.end / lap * @weight + (span.end % lap * @weight + lap / 2) / lap
  Int(min(turns, @goal))
}

type Division { demands: [Demand], left: Map<Text, Int>, shares: List<Share> }

// Takes all of the turns. A tie goes to the earlier player.
fn Division.run(edit self, players: [Player]) {
  ticks_per_lap = players.map(player => player.weight).max() else return
  @run_span(players, Span { start: 0, end: i128(ticks_per_lap) * endless, ticks_per_lap })
}

// The turns that a listing has in one span.
data Turns { player: Player, count: Int }

fn Division.run_span(edit self, players: [Player], span: Span) {
  var waiting = List<Turns>()
  for player in players {
    share = @shares[player.at]
    if not share.limited_by.is_empty() { continue }
    count = player.due(span) - share.quantity
    if count > 0 { waiting.push(Turns { player, count }) }
  }

  if waiting.size <= 1 or span.end - span.start == 1 {
    waiting.sort_with((a, b) => @comes_before(a.player, b.player))
    for turns in waiting { @take_turns(turns) }
    return
  }

  var wanted = Map<Text, Int>()
  for turns in waiting {
    add_units(edit wanted, @demands[turns.player.at].parts, turns.count)
  }

  scarce = wanted.filter((item, units) => units > (@left.get(item) else 0))

  var contested = List<Player>()
  for turns in waiting {
    if @demands[turns.player.at].parts.any((item, _) => scarce.has(item)) {
      contested.push(turns.player)
    } else {
      @take_turns(turns)
    }
  }

  middle = (span.start + span.end) / 2
  @run_span(contested, Span { ..span, end: middle })
  @run_span(contested, Span { ..span, start: middle })
}

fn Division.comes_before(self, a: Player, b: Player) -> Bool {
  i128(2 * @shares[a.at].quantity + 1) * b.weight < i128(2 * @shares[b.at].quantity + 1) * a.weight
}

fn Division.take_turns(edit self, turns: Turns) {
  parts = @demands[turns.player.at].parts
  taken = min(turns.count, most_from(@left, parts))
  add_units(edit @left, parts, -taken)

  edit share = @shares[turns.player.at]
  share.quantity += taken
  if taken < turns.count {
    share.limited_by = parts.filter((item, units) => (@left.get(item) else 0) < units).keys()
  }
}
