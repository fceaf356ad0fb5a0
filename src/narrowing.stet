// A search for a pattern that's slow to start, but stays quick in a long host.
//
// Each of the pattern's entries has a box that it must lie in, which is a span of the host's
// positions and a span of its values. An entry has to be past the one before it in both directions,
// so the boxes narrow each other. That usually settles the search, and otherwise a box is halved.
part proofs/narrowing

import ./occurrences { Sequence, is_occurrence }
import ./permutations { is_arrangement }
import ./splits { Splits, Window, allowed_positions, has_occurrence, obeys }

// Both ends are included.
data Span { low: Int, high: Int } where 0 <= low <= high

fn Span.has(self, coordinate: Int) -> Bool { @low <= coordinate <= @high }

fn Span.width(self) -> Int { @high - @low }

// Positions or values. `order` lists the pattern's entries along this axis, by their indexes, and
// `across` takes a host entry's coordinate on this axis to its coordinate on the other.
data Axis { order: [Int], across: [Int] }

type Grid { host: [Int], pattern: [Int], by_position: Axis, by_value: Axis }
  claim are_axes(@host, @pattern, @by_position, @by_value)

data Boxes { positions: List<Span>, values: List<Span> }

// Whether the pattern has an occurrence that obeys both splits.
pub fn search(host: [Int], pattern: [Int], splits: Splits) -> Bool {
  proved require is_arrangement(host) and is_arrangement(pattern)
  proved require every split in splits { split.entries_before <= pattern.size }
  claim result == has_occurrence(host, pattern, splits)

  var boxes = Boxes { positions: [], values: [] }
  for entry in 0..pattern.size {
    invariant every i in 0..entry {
      Window { from, to } = allowed_positions(host, pattern, i, splits)
      boxes.positions[i].low == from
        and boxes.positions[i].high == to - 1
        and boxes.values[i] == Span { low: 1, high: host.size }
    }

    Window { from, to } = allowed_positions(host, pattern, entry, splits)
    if from >= to { return false }
    boxes.positions.push(Span { low: from, high: to - 1 })
    boxes.values.push(Span { low: 1, high: host.size })
  }

  left_to_right = List.filled_by(pattern.size, entry => entry)
  (in_pattern, in_host) = (positions_by_value(pattern), positions_by_value(host))
  grid = Grid {
    host,
    pattern,
    by_position: Axis { order: left_to_right, across: host },
    by_value: Axis { order: in_pattern[1..], across: in_host },
  }

  grid.search_in(boxes)
}

// Values start at 1, so the first item isn't used.
fn positions_by_value(entries: [Int]) -> List<Int> {
  proved require is_arrangement(entries)
  claim result.size == entries.size + 1
  claim every at in 0..entries.size { result[entries[at]] == at }
  claim every value in 1..=entries.size {
    0 <= result[value] < entries.size and entries[result[value]] == value
  }

  proof permutations.has_every_value(entries)
  var positions = List.filled(entries.size + 1, 0)
  for position, value in entries { positions[value] = position }
  positions
}

// Whether there's an occurrence with each entry in its box.
fn Grid.search_in(self, take boxes: Boxes) -> Bool {
  proved require boxes.positions.size == @pattern.size
  proved require every span in boxes.positions { span.high < @host.size }
  claim if result {
    any positions: Sequence {
      is_occurrence(@host, @pattern, positions.items)
        and are_in_spans(positions.items, (old boxes).positions)
    }
  }

  // No occurrence is missed.
  claim every positions: Sequence {
    if @is_boxed(positions.items, old boxes) { result }
  }

  if not @narrow(edit boxes) { return false }
  (i, j) = @clash(boxes.positions.map(span => span.low)) else return true

  entry = if boxes.positions[i].width() >= boxes.positions[j].width() { i } else { j }
  Span { low, high } = boxes.positions[entry]
  if low == high { return false }

  middle = low + (high - low) / 2
  var left_half = copy boxes
  left_half.positions[entry] = Span { low, high: middle }
  boxes.positions[entry] = Span { low: middle + 1, high }
  @search_in(left_half) or @search_in(boxes)
}

// Two entries that keep these positions from being an occurrence.
fn Grid.clash(self, positions: [Int]) -> (Int, Int)? {
  proved require positions.size == @pattern.size and every at in positions { 0 <= at < @host.size }
  claim if result is some((i, j)) {
    0 <= i < j < positions.size
      and (positions[i] >= positions[j]
        or (@host[positions[i]] < @host[positions[j]]) != (@pattern[i] < @pattern[j]))
  } else {
    is_occurrence(@host, @pattern, positions)
  }

  for j in 0..positions.size {
    for i in 0..j {
      is_rise = @host[positions[i]] < @host[positions[j]]
      if positions[i] >= positions[j] or is_rise != (@pattern[i] < @pattern[j]) { return (i, j) }
    }
  }

  none
}

// Narrows the boxes for as long as that helps. Returns false if one has nothing left in it.
fn Grid.narrow(self, edit boxes: Boxes) -> Bool {
  claim are_inside(boxes.positions, (old boxes).positions)
  claim every positions: Sequence {
    if @is_boxed(positions.items, old boxes) { result and @is_boxed(positions.items, boxes) }
  }

  loop {
    invariant are_inside(boxes.positions, (old boxes).positions)

    room = boxes.values.sum(span => span.width())
    if not @narrow_positions(edit boxes) or not @narrow_values(edit boxes) { return false }
    if boxes.values.sum(span => span.width()) == room { return true }
  }
}

fn Grid.narrow_positions(self, edit boxes: Boxes) -> Bool {
  claim are_inside(boxes.positions, (old boxes).positions)
  claim every positions: Sequence {
    if @is_boxed(positions.items, old boxes) { result and @is_boxed(positions.items, boxes) }
  }

  @by_position.raise_lows(edit boxes.positions, boxes.values)
    and @by_position.lower_highs(edit boxes.positions, boxes.values)
}

fn Grid.narrow_values(self, edit boxes: Boxes) -> Bool {
  claim boxes.positions == (old boxes).positions
  claim every positions: Sequence {
    if @is_boxed(positions.items, old boxes) { result and @is_boxed(positions.items, boxes) }
  } by {
    values = Sequence { items: @values_at(positions.items) }
    fits_both_axes(self, positions.items, old boxes)
    prove @by_value.fits(values.items, (old boxes).values, boxes.positions)
    fits_both_axes(self, positions.items, boxes)
  }

  @by_value.raise_lows(edit boxes.values, boxes.positions)
    and @by_value.lower_highs(edit boxes.values, boxes.positions)
}

// Moves each span's low end past the one before it, and on to a host entry that's in its box.
// `others` are the boxes' spans on the other axis.
fn Axis.raise_lows(self, edit spans: [Span], others: [Span]) -> Bool {
  claim are_inside(spans, old spans)
  claim every coordinates: Sequence {
    if @fits(coordinates.items, old spans, others) {
      result and @fits(coordinates.items, spans, others)
    }
  }

  var floor = 0
  for rank, entry in @order {
    invariant every coordinates: Sequence {
      if @fits(coordinates.items, old spans, others) {
        are_in_spans(coordinates.items, spans)
          and (rank == @order.size or floor <= coordinates.items[@order[rank]])
      }
    }

    high = spans[entry].high
    var low = max(spans[entry].low, floor)
    while low <= high and not others[entry].has(@across[low]) { low += 1 }
    if low > high { return false }
    spans[entry] = Span { low, high }
    floor = low + 1
  }

  true
}

fn Axis.lower_highs(self, edit spans: [Span], others: [Span]) -> Bool {
  claim are_inside(spans, old spans)
  claim every coordinates: Sequence {
    if @fits(coordinates.items, old spans, others) {
      result and @fits(coordinates.items, spans, others)
    }
  }

  var ceiling = @across.size - 1
  for rank, entry in reverse @order {
    invariant every coordinates: Sequence {
      if @fits(coordinates.items, old spans, others) {
        are_in_spans(coordinates.items, spans)
          and (rank == 0 or coordinates.items[@order[rank - 1]] <= ceiling)
      }
    }

    low = spans[entry].low
    var high = min(spans[entry].high, ceiling)
    while low <= high and not others[entry].has(@across[high]) { high -= 1 }
    if low > high { return false }
    spans[entry] = Span { low, high }
    ceiling = high - 1
  }

  true
}
