// Kauffman's sum, as the claims define it. It tries every way to smooth the crossings and never
// runs, while smoothing.stet finds it quickly.
part of smoothing

// The diagram has the code's crossings with their signs, and a strand from each visit to the next.
pub spec fn Diagram.is_diagram_of(self, traced: Code) -> Bool {
  is_numbering(@crossings, traced)
    and is_wiring_of(@wiring, traced, @crossings)
    and @signs.size == @crossings.size
    and (every at, crossing in @crossings { traced.signs.get(crossing) == @signs[at] })
    and @plain_loops == traced.loops.count(visits => visits.size == 0)
}

spec fn is_numbering(crossings: [Size], traced: Code) -> Bool {
  crossings.all_distinct(crossing => crossing)
    and (every visits in traced.loops {
      every visit in visits { crossings.has(visit.crossing) }
    })
    and every crossing in crossings {
      any visits in traced.loops { not avoids(visits, crossing) }
    }
}

spec fn is_wiring_of(wiring: [End], traced: Code, crossings: [Size]) -> Bool {
  wiring.size == 4 * crossings.size and every visits in traced.loops {
    every at, visit in visits {
      is_strand(wiring, crossings, visit, visits[next_position(visits, at)])
    }
  }
}

spec fn is_strand(wiring: [End], crossings: [Size], from: Visit, to: Visit) -> Bool {
  beyond(wiring, exit_of(from, crossings)) == entry_of(to, crossings)
    and beyond(wiring, entry_of(to, crossings)) == exit_of(from, crossings)
}

spec fn entry_of(visit: Visit, crossings: [Size]) -> Int {
  4 * (crossings.find(visit.crossing) else 0)
    + if visit.level == :over { over_in } else { under_in }
}

spec fn exit_of(visit: Visit, crossings: [Size]) -> Int {
  4 * (crossings.find(visit.crossing) else 0)
    + if visit.level == :over { over_out } else { under_out }
}

// The sum has a factor for every loop, so it's the Jones polynomial times -t^(1/2) - t^(-1/2).
pub spec fn Diagram.has_polynomial(self, jones: Polynomial) -> Bool {
  every power: Power {
    -jones.at(power.halves - 1) - jones.at(power.halves + 1)
      == state_sum(@signs, all_crossings(@signs.size), @wiring, @plain_loops, power.halves)
  }
}

spec fn all_crossings(count: Int) -> [Crossing] {
  claim result.size == min(max(count, 0), 128)
  claim every at, crossing in result { crossing == at }
  decreases count

  if count <= 0 { return [] }
  if count > 128 { all_crossings(128) } else { all_crossings(count - 1) + [Crossing(count - 1)] }
}

// One coefficient of the sum over the crossings that are left, once some loops have closed.
spec fn state_sum(signs: [Sign], left: [Crossing], wiring: [End], loops: Int, halves: Int) -> Int {
  decreases left.size

  crossing = left.first() else return loop_factors(loops, halves)
  sign = (signs.get(crossing) else :positive).value
  along = state_sum(
    signs,
    left[1..],
    smoothed(wiring, crossing, :along),
    loops + loops_closed(wiring, crossing, :along),
    halves - sign,
  )
  against = state_sum(
    signs,
    left[1..],
    smoothed(wiring, crossing, :against),
    loops + loops_closed(wiring, crossing, :against),
    halves - 2 * sign,
  )
  -along - against
}

// One coefficient of (-t^(1/2) - t^(-1/2))^loops.
spec fn loop_factors(loops: Int, halves: Int) -> Int {
  decreases loops

  if loops <= 0 { return Int(halves == 0) }
  -loop_factors(loops - 1, halves - 1) - loop_factors(loops - 1, halves + 1)
}

// The two pairs of ends that a smoothing joins.
spec fn pairs(crossing: Crossing, way: Way) -> (End, End, End, End) {
  (upper_in, upper_out) = (End(4 * crossing + over_in), End(4 * crossing + over_out))
  (lower_in, lower_out) = (End(4 * crossing + under_in), End(4 * crossing + under_out))
  match way {
    :along => (upper_in, lower_out, upper_out, lower_in)
    :against => (upper_in, lower_in, upper_out, lower_out)
  }
}

spec fn smoothed(wiring: [End], crossing: Crossing, way: Way) -> [End] {
  (a, b, c, d) = pairs(crossing, way)
  joined(joined(wiring, a, b), c, d)
}

spec fn loops_closed(wiring: [End], crossing: Crossing, way: Way) -> Int {
  claim result >= 0

  (a, b, c, d) = pairs(crossing, way)
  closed(wiring, a, b) + closed(joined(wiring, a, b), c, d)
}

spec fn beyond(wiring: [End], end: Int) -> End { wiring.get(end) else 0 }

spec fn closed(wiring: [End], first: End, second: End) -> Int {
  Int(beyond(wiring, first) == second)
}

// The two ends are used up, and those beyond them now lead to each other.
spec fn joined(wiring: [End], first: End, second: End) -> [End] {
  range_list(0, wiring.size).map(end => {
    if end == second { return second }
    if end == first { return first }
    if end == beyond(wiring, second) { return beyond(wiring, first) }
    if end == beyond(wiring, first) { beyond(wiring, second) } else { beyond(wiring, end) }
  })
}
