// Divides the stock among the listings. They take turns, and in each a listing gets one more, or
// drops out if one of its items has run short.
//
// Those that are below their minimums go first. The rest is divided by the Sainte-Laguë method, as
// seats are divided by votes: of the listings below their maximums, the next is the one with the
// highest weight / (2 * quantity + 1), or the earlier one in a tie.
//
// The order of turns only matters where an item runs short. So a listing takes all of its turns in
// a span at once if its items cover everyone's, and the others take each half of the span in turn.
import ./catalog { Parts, Quantity, add_units, max_quantity, most_from }
import ./limits { Bounds }

pub data Demand { parts: Parts, recent_sales: Int, bounds: Bounds = Bounds {} }
  where not parts.is_empty() and recent_sales >= 0

type Stage = minimums | by_sales

fn Demand.weight(self, stage: Stage) -> Int {
  match stage {
    // With equal weights, the turn goes to the listing that has the fewest so far.
    :minimums => 1
    // With the extra one, a listing that has sold nothing still has a chance to sell.
    :by_sales => @recent_sales + 1
  }
}

// More turns than any listing can take.
const endless = max_quantity + 1

// The quantity at which it takes no more turns.
fn Demand.goal(self, stage: Stage) -> Int {
  match stage {
    :minimums => @bounds.min
    :by_sales => @bounds.max else endless
  }
}

pub data Share {
  quantity: Quantity = 0,
  limited_by: List<Text> = [],  // the items that were short when the listing dropped out
}

// Every other listing takes turns until it drops out.
pub fn Share.is_maximum(self) -> Bool { @limited_by.is_empty() }

// Returns a share for each demand.
pub fn divide(counts: Map<Text, Int>, demands: [Demand]) -> List<Share> {
  claim result.size == demands.size
  claim every at, share in result { demands[at].bounds.allows(share.quantity) }

  shares = List.filled(demands.size, Share {})
  positions = List.filled_by(demands.size, at => Size(at))
  var division = Division { demands, stage: :minimums, left: counts, shares }
  division.run_stage(positions.sorted_by(at => -demands[at].recent_sales))

  // Cancellations can take a count above what a listing may hold.
  for item, count in counts { division.left[item] -= max(count - max_quantity, 0) }

  division.stage = :by_sales
  division.run_stage(positions)
  division.shares
}

// The ticks from `start` up to `end`. In each lap a listing has as many turns as its weight, and in
// each tick it has at most one.
data Span { start: i128, end: i128, ticks_per_lap: Int }

type Division { demands: [Demand], stage: Stage, left: Map<Text, Int>, shares: List<Share> }
  claim @shares.size == @demands.size
  claim every at, share in @shares { share.quantity <= @demands[at].goal(@stage) }

// `players` has the listings' positions, in the order in which they win ties.
fn Division.run_stage(edit self, players: [Size]) {
  ticks_per_lap = @demands.map(demand => demand.weight(@stage)).max() else return
  @run_span(players, Span { start: 0, end: i128(ticks_per_lap) * endless, ticks_per_lap })
}

fn Division.run_span(edit self, players: [Size], span: Span) {
  claim identical(@demands, old @demands) and @stage == old @stage

  waiting = players.filter(at => @turns_due(at, span) > 0)
  if waiting.size <= 1 or span.end - span.start == 1 {
    for at in @in_turn_order(waiting) { @take_turns(at, span) }
    return
  }

  spare = @spare_after(waiting, span)
  var contested = List<Size>()
  for at in waiting {
    if @demands[at].parts.all((item, _) => spare[item] >= 0) {
      @take_turns(at, span)
    } else {
      contested.push(at)
    }
  }

  middle = (span.start + span.end) / 2
  @run_span(contested, Span { ..span, end: middle })
  @run_span(contested, Span { ..span, start: middle })
}

// How many more turns a listing has by the end of the span, if nothing runs short.
fn Division.turns_due(self, at: Size, span: Span) -> Int {
  if not @shares[at].limited_by.is_empty() { return 0 }

  lap = i128(span.ticks_per_lap)
  weight = @demands[at].weight(@stage)
  turns = span.end / lap * weight + (span.end % lap * weight + lap / 2) / lap

  // Its minimum may have taken it further than that already.
  max(Int(min(turns, @demands[at].goal(@stage))) - @shares[at].quantity, 0)
}

// What the span's turns would leave of each item, or a negative number if it can't cover them.
fn Division.spare_after(self, players: [Size], span: Span) -> Map<Text, Int> {
  var spare = Map<Text, Int>()
  for at in players {
    turns = @turns_due(at, span)
    for item, units in @demands[at].parts {
      edit count = spare.get_or_insert_by(item, () => @left.get(item) else 0)
      if count >= 0 { count -= turns * units }
    }
  }

  spare
}

fn Division.in_turn_order(self, take players: List<Size>) -> List<Size> {
  players.sort_with((a, b) => {
    i128(2 * @shares[a].quantity + 1) * @demands[b].weight(@stage)
      < i128(2 * @shares[b].quantity + 1) * @demands[a].weight(@stage)
  })

  players
}

fn Division.take_turns(edit self, at: Size, span: Span) {
  parts = @demands[at].parts
  due = @turns_due(at, span)
  taken = min(due, most_from(@left, parts))
  add_units(edit @left, parts, -taken)

  edit share = @shares[at]
  share.quantity += taken
  if taken < due {
    share.limited_by = parts.filter((item, units) => (@left.get(item) else 0) < units).keys()
  }
}
