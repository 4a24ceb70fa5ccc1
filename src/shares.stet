// Divides the stock among the listings. They take turns, and in each a listing gets one more, or
// drops out if one of its items has run short.
//
// Those that are below their minimums go first. The rest is divided by the Sainte-Laguë method, as
// seats are divided by votes: of the listings below their maximums, the next is the one with the
// highest weight / (2 * quantity + 1), or the earlier one in a tie.
//
// The order of turns only matters where an item runs short. So this halves each span of time until
// it finds those moments, and takes single turns only there. A listing's other turns can wait, and
// are taken all at once.
import ./catalog {
  PartCount, Parts, Quantity, add_units, count_of, max_quantity, most_from, units_in,
}
import ./limits { Bounds }

pub data Demand { parts: Parts, recent_sales: Int, bounds: Bounds = Bounds {} }
  where not parts.is_empty() and recent_sales >= 0

type Stage = minimums | by_sales

fn Demand.weight(self, stage: Stage) -> Int {
  match stage {
    // With equal weights, the turn goes to the listing that has the fewest so far.
    :minimums => 1
    // With the extra one, a listing that has sold nothing still has a chance to sell.
    :by_sales => @recent_sales + 1
  }
}

// More turns than any listing can take.
const endless = max_quantity + 1

// The quantity at which it takes no more turns.
fn Demand.goal(self, stage: Stage) -> Int {
  match stage {
    :minimums => @bounds.min
    :by_sales => @bounds.max else endless
  }
}

pub data Share {
  quantity: Quantity = 0,
  limited_by: List<Text> = [],  // the items that were short when the listing dropped out
}

// Every other listing takes turns until it drops out.
pub fn Share.is_maximum(self) -> Bool { @limited_by.is_empty() }

// The units of an item that are in the shares.
spec fn units_shared(demands: [Demand], shares: [Share], item: Text) -> Int {
  range_list(0, min(demands.size, shares.size))
    .sum(at => shares[at].quantity * units_in(demands[at].parts, item))
}

// The same, without those that a listing has beyond its minimum.
spec fn units_in_minimums(demands: [Demand], shares: [Share], item: Text) -> Int {
  range_list(0, min(demands.size, shares.size))
    .sum(at => min(shares[at].quantity, demands[at].bounds.min) * units_in(demands[at].parts, item))
}

// Returns a share for each demand.
pub fn divide(counts: Map<Text, Int>, demands: [Demand]) -> List<Share> {
  claim result.size == demands.size
  claim every at, share in result { demands[at].bounds.allows(share.quantity) }
  claim every item: Text {
    units_shared(demands, result, item) <= max(count_of(counts, item), 0)
  }

  // A listing misses its minimum only if other minimums have left too little for one more.
  claim every at, share in result {
    share.quantity >= demands[at].bounds.min or any item, units in demands[at].parts {
      count_of(counts, item) - units_in_minimums(demands, result, item) < units
    }
  }

  shares = List.filled(demands.size, Share {})
  positions = List.filled_by(demands.size, at => Size(at))
  var left = copy counts
  var tally = Tally(demands, edit left)
  var division = Division { demands, stage: :minimums, left, shares }
  prove every item: Text { units_shared(demands, division.shares, item) == 0 }
  division.run_stage(positions.sorted_by(at => -demands[at].recent_sales), edit tally)
  spec first = division
  prove every at in 0..demands.size { first.has_tried_for(at, demands[at].bounds.min) }

  // Cancellations can take a count above what a listing may hold.
  for item, count in counts {
    invariant every other: Text {
      excess = if _rest.has(other) { 0 } else { max(count_of(counts, other) - max_quantity, 0) }
      count_of(division.left, other) == count_of(first.left, other) - excess
    }

    division.left[item] -= max(count - max_quantity, 0)
  }

  prove every item: Text { count_of(division.left, item) <= count_of(first.left, item) }
  prove every item: Text {
    count_of(first.left, item) >= min(count_of(counts, item), 0)
      and count_of(first.left, item) + units_shared(demands, first.shares, item)
        == count_of(counts, item)
  }

  prove every item: Text { count_of(first.left, item) <= count_of(counts, item) }
  division.stage = :by_sales
  division.run_stage(positions, edit tally)
  prove every item: Text {
    units_shared(demands, first.shares, item) <= units_in_minimums(demands, division.shares, item)
  }

  division.shares
}

// The ticks from `start` up to `end`. In each lap a listing has as many turns as its weight, and in
// each tick it has at most one.
data Span { start: i128, end: i128, ticks_per_lap: Int } where ticks_per_lap > 0

// Its quantity at the end of the span, if it starts from 0 and nothing runs short.
fn Demand.due(self, stage: Stage, span: Span) -> Int {
  claim result <= @goal(stage)
  claim if span.end == span.ticks_per_lap * endless { result == @goal(stage) }

  lap = i128(span.ticks_per_lap)
  weight = @weight(stage)
  laps = span.end / lap
  turns = laps * weight + ((span.end - laps * lap) * weight + lap / 2) / lap
  Int(min(turns, @goal(stage)))
}

type Division { demands: [Demand], stage: Stage, left: Map<Text, Int>, shares: List<Share> }
  claim @shares.size == @demands.size
  claim @stage == :minimums or every item: Text { count_of(@left, item) < endless }
  claim every at, share in @shares { share.quantity <= @demands[at].goal(@stage) }
  claim every at, share in @shares {
    share.limited_by.is_empty()
      or any item, units in @demands[at].parts { count_of(@left, item) < units }
  }

// Whether units have only moved from what was left into the shares, and none that weren't there.
spec fn Division.follows(self, was: Division) -> Bool {
  identical(@demands, was.demands)
    and @stage == was.stage
    and (every at, share in @shares {
      share.quantity >= was.shares[at].quantity
        and (was.shares[at].limited_by.is_empty() or not share.limited_by.is_empty())
    })
    and every item: Text {
      min(count_of(was.left, item), 0) <= count_of(@left, item) <= count_of(was.left, item)
        and count_of(@left, item) + units_shared(@demands, @shares, item)
          == count_of(was.left, item) + units_shared(@demands, was.shares, item)
    }
}

// Whether a listing has reached this quantity, or else dropped out.
spec fn Division.has_tried_for(self, at: Int, quantity: Int) -> Bool {
  @shares[at].quantity >= quantity or not @shares[at].limited_by.is_empty()
}

// `players` has the listings' positions, in the order in which they win ties.
fn Division.run_stage(edit self, players: [Size], edit tally: Tally) {
  proved require every at in players { at < @demands.size }
  claim @follows(old self)
  claim every at in players { @has_tried_for(at, @demands[at].goal(@stage)) }

  ticks_per_lap = @demands.map(demand => demand.weight(@stage)).max() else return
  whole = Span { start: 0, end: i128(ticks_per_lap) * endless, ticks_per_lap }

  // Each lap adds at least one to what a listing is due, so by then nobody can take another.
  most = (@shares.map(share => share.quantity).max() else 0) + (@left.values().max() else 0)
  laps = most.clamp(0, max_quantity) + 1
  @run_span(players, Span { ..whole, end: i128(ticks_per_lap) * laps }, edit tally)
  @play_through(players, whole)
}

// Settles who drops out in the span. It may leave turns untaken, but only those that will succeed.
fn Division.run_span(edit self, players: [Size], span: Span, edit tally: Tally) {
  claim @follows(old self)

  contested = tally.contested(@left, players.map(at => (at, @turns_due(at, span))))
  if contested.size <= 1 {
    @play_through(contested, span)
  } else if span.end - span.start == 1 {
    @play_through(contested, Span { ..span, end: span.start })
    @play_through(@in_turn_order(contested), span)
  } else {
    middle = (span.start + span.end) / 2
    @run_span(contested, Span { ..span, end: middle }, edit tally)
    @run_span(contested, Span { ..span, start: middle }, edit tally)
  }
}

// One listing after another takes all of its turns up to the end of the span.
fn Division.play_through(edit self, players: [Size], span: Span) {
  claim @follows(old self)
  claim every at in players { @has_tried_for(at, @demands[at].due(@stage, span)) }

  for at in players { @take_turns(at, span) }
}

// How many more turns a listing has by the end of the span, if nothing runs short.
fn Division.turns_due(self, at: Size, span: Span) -> Int {
  if not @shares[at].limited_by.is_empty() { return 0 }

  // Its minimum may have taken it further than that already.
  max(@demands[at].due(@stage, span) - @shares[at].quantity, 0)
}

fn Division.in_turn_order(self, take players: List<Size>) -> List<Size> {
  players.sort_with((a, b) => {
    i128(2 * @shares[a].quantity + 1) * @demands[b].weight(@stage)
      < i128(2 * @shares[b].quantity + 1) * @demands[a].weight(@stage)
  })

  players
}

fn Division.take_turns(edit self, at: Size, span: Span) {
  claim @follows(old self) and @has_tried_for(at, @demands[at].due(@stage, span))

  parts = @demands[at].parts
  due = @turns_due(at, span)
  taken = min(due, most_from(@left, parts))
  add_units(edit @left, parts, -taken)

  edit share = @shares[at]
  share.quantity += taken
  if taken < due {
    prove any item, units in parts { count_of(@left, item) < units }
    share.limited_by = parts.filter((item, units) => (@left.get(item) else 0) < units).keys()
  }

  prove every item: Text {
    units_shared(@demands, @shares, item)
      == units_shared(@demands, old @shares, item) + taken * units_in(parts, item)
  } by {
    one_share_changes(@demands, old @shares, @shares, at, item)
  }
}

// Finds the items that a span's turns would run out of. It goes by their positions among the
// counts, since looking up their names in every span would double the time of a large sync.
type Tally {
  parts: List<List<(Size, PartCount)>>,  // for each listing
  spare: List<Int>,                      // for each item, and only meaningful during a call
}

// Gives each item a position, by adding a count of 0 if it has none.
fn Tally.new(demands: [Demand], edit counts: Map<Text, Int>) -> Tally {
  claim every item: Text { count_of(counts, item) == count_of(old counts, item) }

  parts = demands.map(demand => {
    demand.parts.map((item, units) => (Size(counts.position_or_insert(item, 0)), units))
  })

  Tally { parts, spare: List.filled(counts.size, 0) }
}

// `due` has listings' positions and their numbers of turns. Returns the listings that have a turn,
// and an item that can't cover everyone's.
fn Tally.contested(edit self, left: Map<Text, Int>, due: [(Size, Int)]) -> List<Size> {
  for (at, _) in due {
    for (item, _) in @parts[at] { @spare[item] = left.value_at(item) }
  }

  for (at, turns) in due {
    for (item, units) in @parts[at] {
      if @spare[item] >= 0 { @spare[item] -= turns * units }
    }
  }

  due.filter_map(((at, turns)) => {
    if turns > 0 and @parts[at].any(((item, _)) => @spare[item] < 0) { some(at) } else { none }
  })
}

proof fn one_share_changes(demands: [Demand], was: [Share], now: [Share], at: Int, item: Text) {
  require was.size == demands.size, now.size == demands.size, 0 <= at < demands.size
  require every other, share in now { other == at or share.quantity == was[other].quantity }
  claim units_shared(demands, now, item) - units_shared(demands, was, item)
    == (now[at].quantity - was[at].quantity) * units_in(demands[at].parts, item)

  sum_differs_at(
    range_list(0, demands.size),
    at,
    i => now[i].quantity * units_in(demands[i].parts, item),
    i => was[i].quantity * units_in(demands[i].parts, item),
  )
}
