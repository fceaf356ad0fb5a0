// A search for a pattern that's slow to start, but stays quick in a long host.
//
// Each of the pattern's entries has a box that it must lie in, which is a span of the host's
// positions and a span of its values. An entry has to be past the one before it in both directions,
// so the boxes narrow each other. That usually settles the search, and otherwise a box is halved.
import ./occurrences { Split }

// Both ends are included.
data Span { low: Int, high: Int } where 0 <= low <= high

fn Span.has(self, coordinate: Int) -> Bool { @low <= coordinate <= @high }

fn Span.width(self) -> Int { @high - @low }

// Positions or values. `order` lists the pattern's entries along this axis, by their indexes, and
// `across` takes a host entry's coordinate on this axis to its coordinate on the other.
data Axis { order: [Int], across: [Int] }

data Grid { host: [Int], pattern: [Int], by_position: Axis, by_value: Axis }

data Boxes { positions: List<Span>, values: List<Span> }

// Whether the pattern has an occurrence that obeys both splits.
pub fn occurs(host: [Int], pattern: [Int], first: Split, second: Split) -> Bool {
  var boxes = Boxes { positions: [], values: [] }
  for entry in 0..pattern.size {
    boxes.positions.push(allowed_positions(host.size, entry, first, second) else return false)
    boxes.values.push(Span { low: 1, high: host.size })
  }

  left_to_right = List.filled_by(pattern.size, entry => entry)
  (in_pattern, in_host) = (positions_by_value(pattern), positions_by_value(host))
  grid = Grid {
    host,
    pattern,
    by_position: Axis { order: left_to_right, across: host },
    by_value: Axis { order: in_pattern[1..], across: in_host },
  }

  grid.search(boxes)
}

fn allowed_positions(host_size: Size, entry: Size, first: Split, second: Split) -> Span? {
  var from = 0, to: Int = host_size
  if entry < first.entries_before { to = min(to, first.site) } else { from = max(from, first.site) }
  if entry < second.entries_before {
    to = min(to, second.site)
  } else {
    from = max(from, second.site)
  }

  if from < to { Span { low: from, high: to - 1 } } else { none }
}

// Values start at 1, so the first item isn't used.
fn positions_by_value(entries: [Int]) -> List<Int> {
  var positions = List.filled(entries.size + 1, 0)
  for position, value in entries { positions[value] = position }
  positions
}

// Whether there's an occurrence with each entry in its box.
fn Grid.search(self, take boxes: Boxes) -> Bool {
  if not @narrow(edit boxes) { return false }
  (i, j) = @clash(boxes.positions.map(span => span.low)) else return true

  entry = if boxes.positions[i].width() >= boxes.positions[j].width() { i } else { j }
  Span { low, high } = boxes.positions[entry]
  if low == high { return false }

  middle = low + (high - low) / 2
  var left_half = copy boxes
  left_half.positions[entry] = Span { low, high: middle }
  boxes.positions[entry] = Span { low: middle + 1, high }
  @search(left_half) or @search(boxes)
}

// Two entries that keep these positions from being an occurrence.
fn Grid.clash(self, positions: [Int]) -> (Int, Int)? {
  for j in 0..positions.size {
    for i in 0..j {
      is_rise = @host[positions[i]] < @host[positions[j]]
      if positions[i] >= positions[j] or is_rise != (@pattern[i] < @pattern[j]) { return (i, j) }
    }
  }

  none
}

// Narrows the boxes for as long as that helps. Returns false if one has nothing left in it.
fn Grid.narrow(self, edit boxes: Boxes) -> Bool {
  loop {
    room = boxes.values.sum(span => span.width())
    has_room = @by_position.raise_lows(edit boxes.positions, boxes.values)
      and @by_position.lower_highs(edit boxes.positions, boxes.values)
      and @by_value.raise_lows(edit boxes.values, boxes.positions)
      and @by_value.lower_highs(edit boxes.values, boxes.positions)
    if not has_room { return false }
    if boxes.values.sum(span => span.width()) == room { return true }
  }
}

// Moves each span's low end past the one before it, and on to a host entry that's in its box.
// `others` are the boxes' spans on the other axis.
fn Axis.raise_lows(self, edit spans: [Span], others: [Span]) -> Bool {
  var floor = 0
  for entry in @order {
    high = spans[entry].high
    var low = max(spans[entry].low, floor)
    while low <= high and not others[entry].has(@across[low]) { low += 1 }
    if low > high { return false }
    spans[entry] = Span { low, high }
    floor = low + 1
  }

  true
}

fn Axis.lower_highs(self, edit spans: [Span], others: [Span]) -> Bool {
  var ceiling = @across.size - 1
  for entry in reverse @order {
    low = spans[entry].low
    var high = min(spans[entry].high, ceiling)
    while low <= high and not others[entry].has(@across[high]) { high -= 1 }
    if low > high { return false }
    spans[entry] = Span { low, high }
    ceiling = high - 1
  }

  true
}
