// Why a drawing is closed once all of its gaps are bridged. None of this runs.
part of drawing

// The tile as it was before any gap was marked.
spec fn Tile.bare(self) -> Tile {
  match self {
    :gap(_) => :blank
    :crossing(over) => :stroke(over)
    :blank | :stroke(_) | :corner(_, _) => self
  }
}

spec fn Sheet.looks_like(self, other: Sheet) -> Bool {
  @rows.size == other.rows.size
    and (every row, tiles in @rows { tiles.size == other.rows[row].size })
    and every at: Point { @tile(at).bare() == other.tile(at).bare() }
}

// Only whole gaps have been added, so no strand is gone, and each new one is joined at both ends.
spec fn Sheet.builds_on(self, earlier: Sheet) -> Bool {
  @looks_like(earlier) and every at: Point, heading: Heading {
    if earlier.has_exit(at, heading) { @has_exit(at, heading) } else { @goes_on(at, heading) }
  }
}

proof fn builds_further(last: Sheet, middle: Sheet, first: Sheet) {
  require last.builds_on(middle), middle.builds_on(first)
  claim last.builds_on(first)
  claim every at: Point, heading: Heading {
    if middle.goes_on(at, heading) { last.goes_on(at, heading) }
  }
}

// There are only blanks, and strands that run across, between these two places.
spec fn Sheet.is_clear(self, from: Point, heading: Heading, to: Point) -> Bool {
  every at: Point {
    if from.faces(heading, at) and at.faces(heading, to) {
      not @tile(at).leads(heading.reversed()) and @tile(at) is not :corner(_, _)
    }
  }
}

pub spec fn Sheet.room_ahead(self, at: Point, heading: Heading) -> Int {
  match heading {
    :north => at.row + 1
    :west => at.column + 1
    :south => @rows.size - at.row
    :east => (@rows.get(at.row)?.size else 0) - at.column
  }
}

// All that's new is a strand between these two places.
spec fn Sheet.is_bridged(self, earlier: Sheet, from: Point, heading: Heading, to: Point) -> Bool {
  every at: Point, way: Heading {
    @has_exit(at, way)
      == (earlier.has_exit(at, way)
        or (from.faces(heading, at) and at.faces(heading, to) and way.axis == heading.axis))
  }
}

proof fn bridge_joins(sheet: Sheet, earlier: Sheet, from: Point, heading: Heading, to: Point) {
  require from.faces(heading, to),
    sheet.looks_like(earlier),
    sheet.is_bridged(earlier, from, heading, to)
  require earlier.has_exit(from, heading), earlier.has_exit(to, heading.reversed())
  claim sheet.builds_on(earlier) and sheet.goes_on(from, heading)
}
