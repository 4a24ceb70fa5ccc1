// Divides the stock among the listings. They take turns, and in each a listing gets one more, or
// drops out if one of its items has run short.
//
// Those that are below their minimums go first. The rest is divided by the Sainte-Laguë method, as
// seats are divided by votes: of the listings below their maximums, the next is the one with the
// highest weight / (2 * quantity + 1), or the earlier one in a tie.
//
// The order of turns only matters where an item runs short. So a listing takes all of its turns in
// a span at once if its items cover everyone's, and the others take each half of the span in turn.
import ./catalog { Parts, Quantity, add_units, count_of, max_quantity, most_from, units_in }
import ./limits { Bounds }

pub data Demand { parts: Parts, recent_sales: Int, bounds: Bounds = Bounds {} }
  where not parts.is_empty() and recent_sales >= 0

type Stage = minimums | by_sales

fn Demand.weight(self, stage: Stage) -> Int {
  match stage {
    // With equal weights, the turn goes to the listing that has the fewest so far.
    :minimums => 1
    // With the extra one, a listing that has sold nothing still has a chance to sell.
    :by_sales => @recent_sales + 1
  }
}

// More turns than any listing can take.
const endless = max_quantity + 1

// The quantity at which it takes no more turns.
fn Demand.goal(self, stage: Stage) -> Int {
  match stage {
    :minimums => @bounds.min
    :by_sales => @bounds.max else endless
  }
}

pub data Share {
  quantity: Quantity = 0,
  limited_by: List<Text> = [],  // the items that were short when the listing dropped out
}

// Every other listing takes turns until it drops out.
pub fn Share.is_maximum(self) -> Bool { @limited_by.is_empty() }

// The units of an item that are in the shares.
spec fn units_shared(demands: [Demand], shares: [Share], item: Text) -> Int {
  range_list(0, min(demands.size, shares.size))
    .sum(at => shares[at].quantity * units_in(demands[at].parts, item))
}

// The same, without those that a listing has beyond its minimum.
spec fn units_in_minimums(demands: [Demand], shares: [Share], item: Text) -> Int {
  range_list(0, min(demands.size, shares.size))
    .sum(at => min(shares[at].quantity, demands[at].bounds.min) * units_in(demands[at].parts, item))
}

// Returns a share for each demand.
pub fn divide(counts: Map<Text, Int>, demands: [Demand]) -> List<Share> {
  claim result.size == demands.size
  claim every at, share in result { demands[at].bounds.allows(share.quantity) }
  claim every item: Text {
    units_shared(demands, result, item) <= max(count_of(counts, item), 0)
  }

  // A listing misses its minimum only if other minimums have left too little for one more.
  claim every at, share in result {
    share.quantity >= demands[at].bounds.min or any item, units in demands[at].parts {
      count_of(counts, item) - units_in_minimums(demands, result, item) < units
    }
  }

  shares = List.filled(demands.size, Share {})
  positions = List.filled_by(demands.size, at => Size(at))
  var division = Division { demands, stage: :minimums, left: counts, shares }
  prove every item: Text { units_shared(demands, division.shares, item) == 0 }
  division.run_stage(positions.sorted_by(at => -demands[at].recent_sales))
  spec first = division
  prove every at in 0..demands.size { first.has_tried_for(at, demands[at].bounds.min) }

  // Cancellations can take a count above what a listing may hold.
  for item, count in counts {
    invariant every other: Text {
      excess = if _rest.has(other) { 0 } else { max(count_of(counts, other) - max_quantity, 0) }
      count_of(division.left, other) == count_of(first.left, other) - excess
    }

    division.left[item] -= max(count - max_quantity, 0)
  }

  prove every item: Text { count_of(division.left, item) <= count_of(first.left, item) }
  prove every item: Text {
    count_of(first.left, item) >= min(count_of(counts, item), 0)
      and count_of(first.left, item) + units_shared(demands, first.shares, item)
        == count_of(counts, item)
  }

  prove every item: Text { count_of(first.left, item) <= count_of(counts, item) }
  division.stage = :by_sales
  division.run_stage(positions)
  prove every item: Text {
    units_shared(demands, first.shares, item) <= units_in_minimums(demands, division.shares, item)
  }

  division.shares
}

// The ticks from `start` up to `end`. In each lap a listing has as many turns as its weight, and in
// each tick it has at most one.
data Span { start: i128, end: i128, ticks_per_lap: Int } where ticks_per_lap > 0

// Its quantity at the end of the span, if it starts from 0 and nothing runs short.
fn Demand.due(self, stage: Stage, span: Span) -> Int {
  claim result <= @goal(stage)
  claim if span.end == span.ticks_per_lap * endless { result == @goal(stage) }

  lap = i128(span.ticks_per_lap)
  weight = @weight(stage)
  turns = span.end / lap * weight + (span.end % lap * weight + lap / 2) / lap
  Int(min(turns, @goal(stage)))
}

type Division { demands: [Demand], stage: Stage, left: Map<Text, Int>, shares: List<Share> }
  claim @shares.size == @demands.size
  claim @stage == :minimums or every item: Text { count_of(@left, item) < endless }
  claim every at, share in @shares { share.quantity <= @demands[at].goal(@stage) }
  claim every at, share in @shares {
    share.limited_by.is_empty()
      or any item, units in @demands[at].parts { count_of(@left, item) < units }
  }

// Whether units have only moved from what was left into the shares, and none that weren't there.
spec fn Division.follows(self, was: Division) -> Bool {
  identical(@demands, was.demands)
    and @stage == was.stage
    and (every at, share in @shares {
      share.quantity >= was.shares[at].quantity
        and (was.shares[at].limited_by.is_empty() or not share.limited_by.is_empty())
    })
    and every item: Text {
      min(count_of(was.left, item), 0) <= count_of(@left, item) <= count_of(was.left, item)
        and count_of(@left, item) + units_shared(@demands, @shares, item)
          == count_of(was.left, item) + units_shared(@demands, was.shares, item)
    }
}

// Whether a listing has reached this quantity, or else dropped out.
spec fn Division.has_tried_for(self, at: Int, quantity: Int) -> Bool {
  @shares[at].quantity >= quantity or not @shares[at].limited_by.is_empty()
}

// `players` has the listings' positions, in the order in which they win ties.
fn Division.run_stage(edit self, players: [Size]) {
  proved require every at in players { at < @demands.size }
  claim @follows(old self)
  claim every at in players { @has_tried_for(at, @demands[at].goal(@stage)) }

  ticks_per_lap = @demands.map(demand => demand.weight(@stage)).max() else return
  @run_span(players, Span { start: 0, end: i128(ticks_per_lap) * endless, ticks_per_lap })
}

fn Division.run_span(edit self, players: [Size], span: Span) {
  proved require every at in players { at < @demands.size }
  claim @follows(old self)
  claim every at in players { @has_tried_for(at, @demands[at].due(@stage, span)) }

  waiting = players.filter(at => @turns_due(at, span) > 0)
  if waiting.size <= 1 or span.end - span.start == 1 {
    for at in @in_turn_order(waiting) { @take_turns(at, span) }
    return
  }

  spare = @spare_after(waiting, span)
  var contested = List<Size>()
  for done, at in waiting {
    invariant @follows(old self)
    invariant every earlier in waiting[..done] {
      contested.has(earlier) or @has_tried_for(earlier, @demands[earlier].due(@stage, span))
    }

    if @demands[at].parts.all((item, _) => spare[item] >= 0) {
      @take_turns(at, span)
    } else {
      contested.push(at)
    }
  }

  middle = (span.start + span.end) / 2
  @run_span(contested, Span { ..span, end: middle })
  @run_span(contested, Span { ..span, start: middle })
}

// How many more turns a listing has by the end of the span, if nothing runs short.
fn Division.turns_due(self, at: Size, span: Span) -> Int {
  if not @shares[at].limited_by.is_empty() { return 0 }

  // Its minimum may have taken it further than that already.
  max(@demands[at].due(@stage, span) - @shares[at].quantity, 0)
}

// What the span's turns would leave of each item, or a negative number if it can't cover them.
fn Division.spare_after(self, players: [Size], span: Span) -> Map<Text, Int> {
  var spare = Map<Text, Int>()
  for at in players {
    turns = @turns_due(at, span)
    for item, units in @demands[at].parts {
      edit count = spare.get_or_insert_by(item, () => @left.get(item) else 0)
      if count >= 0 { count -= turns * units }
    }
  }

  spare
}

fn Division.in_turn_order(self, take players: List<Size>) -> List<Size> {
  players.sort_with((a, b) => {
    i128(2 * @shares[a].quantity + 1) * @demands[b].weight(@stage)
      < i128(2 * @shares[b].quantity + 1) * @demands[a].weight(@stage)
  })

  players
}

fn Division.take_turns(edit self, at: Size, span: Span) {
  claim @follows(old self) and @has_tried_for(at, @demands[at].due(@stage, span))

  parts = @demands[at].parts
  due = @turns_due(at, span)
  taken = min(due, most_from(@left, parts))
  add_units(edit @left, parts, -taken)

  edit share = @shares[at]
  share.quantity += taken
  if taken < due {
    prove any item, units in parts { count_of(@left, item) < units }
    share.limited_by = parts.filter((item, units) => (@left.get(item) else 0) < units).keys()
  }

  prove every item: Text {
    units_shared(@demands, @shares, item)
      == units_shared(@demands, old @shares, item) + taken * units_in(parts, item)
  } by {
    one_share_changes(@demands, old @shares, @shares, at, item)
  }
}

proof fn one_share_changes(demands: [Demand], was: [Share], now: [Share], at: Int, item: Text) {
  require was.size == demands.size, now.size == demands.size, 0 <= at < demands.size
  require every other, share in now { other == at or share.quantity == was[other].quantity }
  claim units_shared(demands, now, item) - units_shared(demands, was, item)
    == (now[at].quantity - was[at].quantity) * units_in(demands[at].parts, item)

  sum_differs_at(
    range_list(0, demands.size),
    at,
    i => now[i].quantity * units_in(demands[i].parts, item),
    i => was[i].quantity * units_in(demands[i].parts, item),
  )
}
