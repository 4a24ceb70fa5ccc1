type Name = one | two
type Small = Int where 0 <= it <= 9
type Given = min(Small) | max(Small) | both(min: Small, room: Small)

test "a listing takes each limit from the last entry that covers it and gives one" (
  rows: List<(Name?, Name?, Given)>,
) {
  var entries = List<Entry>(), least: Quantity = 0, most: Quantity? = none
  for (product, store, given) in rows {
    range: (Quantity?, Quantity?) = match given {
      :min(low) => (low, none)
      :max(high) => (none, high)
      :both(low, room) => (low, low + room)
    }

    entries.push(Entry { product: product?.name, store: store?.name, min: range.0, max: range.1 })
    if product != :two and store != :one {
      least = range.0 else least
      most = range.1 else most
    }
  }

  if most is some(high) and least > high { least = high }
  expect Limits(entries).of("one", "two") == Bounds { min: least, max: most }
}
