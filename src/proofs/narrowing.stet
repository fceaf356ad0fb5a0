part of narrowing

// The axes are those of this host and this pattern.
spec fn are_axes(host: [Int], pattern: [Int], by_position: Axis, by_value: Axis) -> Bool {
  by_position.order.size == pattern.size
    and by_value.order.size == pattern.size
    and by_position.across == host
    and by_value.across.size == host.size + 1
    and (every at in 0..host.size {
      1 <= host[at] <= host.size and by_value.across[host[at]] == at
    })
    and (every rank in 0..pattern.size { by_position.order[rank] == rank })
    and every rank in 0..pattern.size {
      0 <= by_value.order[rank] < pattern.size and pattern[by_value.order[rank]] == rank + 1
    }
}

// Unlike `has`, it takes a number of any size.
spec fn Span.covers(self, coordinate: Int) -> Bool { @low <= coordinate <= @high }

spec fn are_inside(inner: [Span], outer: [Span]) -> Bool {
  inner.size == outer.size and every i in 0..inner.size {
    outer[i].low <= inner[i].low and inner[i].high <= outer[i].high
  }
}

spec fn are_in_spans(coordinates: [Int], spans: [Span]) -> Bool {
  coordinates.size == spans.size and every i in 0..spans.size { spans[i].covers(coordinates[i]) }
}

// The coordinates are in the axis's order, and are those of host entries that are in the spans of
// the other axis.
spec fn Axis.allows(self, coordinates: [Int], others: [Span]) -> Bool {
  coordinates.size == others.size
    and (every i in 0..coordinates.size {
      0 <= coordinates[i] < @across.size and others[i].covers(@across[coordinates[i]])
    })
    and (every rank in 0..@order.size { 0 <= @order[rank] < coordinates.size })
    and every rank in 1..@order.size { coordinates[@order[rank - 1]] < coordinates[@order[rank]] }
}

spec fn Axis.fits(self, coordinates: [Int], spans: [Span], others: [Span]) -> Bool {
  are_in_spans(coordinates, spans) and @allows(coordinates, others)
}

// The positions are an occurrence, with each entry in its box.
spec fn Grid.is_boxed(self, positions: [Int], boxes: Boxes) -> Bool {
  is_occurrence(@host, @pattern, positions)
    and are_in_spans(positions, boxes.positions)
    and boxes.values.size == positions.size
    and every i in 0..positions.size { boxes.values[i].covers(@host[positions[i]]) }
}

spec fn Grid.values_at(self, positions: [Int]) -> List<Int> {
  opaque

  require is_occurrence(@host, @pattern, positions)
  claim result.size == positions.size
  claim every i in 0..positions.size { result[i] == @host[positions[i]] }

  positions.map(at => @host[at])
}

proof fn fits_both_axes(grid: Grid, positions: [Int], boxes: Boxes) {
  require is_occurrence(grid.host, grid.pattern, positions)
  claim grid.is_boxed(positions, boxes)
    == grid.by_position.fits(positions, boxes.positions, boxes.values)
  claim grid.is_boxed(positions, boxes)
    == grid.by_value.fits(grid.values_at(positions), boxes.values, boxes.positions)
}
