// Joins up a page's strands, by bridging each gap where one passes under another.
part of drawing

fn Page.joined_up(self, bends: Bends) -> Drawing {
  claim if succeeds {
    every at: Point { can_show(@mark(at), result.sheet.tile(at)) }
  }

  var sheet = Sheet { rows: @tiles(bends) }
  spec start = sheet
  for row in 0..sheet.rows.size {
    invariant sheet.builds_on(start)
    invariant every at: Point, heading: Heading {
      if at.row < row { sheet.goes_on(at, heading) }
    }

    for column in 0..sheet.rows[row].size {
      invariant sheet.builds_on(start)
      invariant every at: Point, heading: Heading {
        if at.row < row or (at.row == row and at.column < column) { sheet.goes_on(at, heading) }
      }

      spec before = sheet
      sheet.join_ends(Point { row, column })
      proof builds_further(sheet, before, start)
    }
  }

  Drawing { sheet }
}

// Makes sure that the strand on this tile goes on at both ends, directly or across a gap.
fn Sheet.join_ends(edit self, at: Point) {
  claim if succeeds { @builds_on(old self) }
  claim if succeeds {
    every heading: Heading {
      if @tile(at).leads(heading) { @goes_on(at, heading) }
    }
  }

  for index, heading in Heading.all {
    invariant every done in Heading.all[..index] {
      if @tile(at).leads(done) { @goes_on(at, done) }
    }

    if @tile(at).leads(heading) and not @tile(at.step(heading)).leads(heading.reversed()) {
      @bridge_gap(at, heading)
    }
  }
}

// Marks the tiles of the gap that begins after `end`. A gap is bridged from each of its ends, and
// the second time changes nothing.
fn Sheet.bridge_gap(edit self, end: Point, heading: Heading) {
  proved require @tile(end).leads(heading)
  claim if succeeds { @builds_on(old self) and @goes_on(end, heading) }

  far_end = @far_end(end, heading) else fail BadDrawing.fault(:loose_end, end)
  var at = end.step(heading), passes_under = false
  while at != far_end {
    invariant end.faces(heading, at) and (at == far_end or at.faces(heading, far_end))
    invariant @looks_like(old self) and @is_bridged(old self, end, heading, at)
    decreases (far_end.row - at.row).abs() + (far_end.column - at.column).abs()

    prove @tile(at).bare() == (old self).tile(at).bare()
    prove not @tile(at).leads(heading.reversed()) and @tile(at) is not :corner(_, _)
    spec before = self
    match @tile(at) {
      :stroke(over) | :crossing(over) => {
        @rows[at.row][at.column] = :crossing(over)
        passes_under = true
      }
      :gap(axis) => if axis != heading.axis { fail BadDrawing.fault(:crossed_gaps, at) }
      // Past the end of a line there's no tile to mark, but no other gap can cross there either.
      :blank => if at.column < @rows[at.row].size {
        @rows[at.row][at.column] = :gap(heading.axis)
      } else {
        @jumped = proof_only(@jumped.with_key(at))
      }
      :corner(_, _) => panic("a gap has no corner in it")
    }

    prove every place: Point { place == at or @tile(place) == before.tile(place) }
    prove @looks_like(before)
    prove every place: Point, way: Heading {
      @has_exit(place, way)
        == (before.has_exit(place, way) or (place == at and way.axis == heading.axis))
    }

    at = at.step(heading)
  }

  if not passes_under { fail BadDrawing.fault(:empty_gap, end.step(heading)) }
  proof bridge_joins(self, old self, end, heading, far_end)
}

// Looks straight ahead from a strand's end, past blanks and strands that run across it, for the end
// that faces it.
fn Sheet.far_end(self, end: Point, heading: Heading) -> Point? {
  claim if result is some(far) {
    end.faces(heading, far)
      and @tile(far).leads(heading.reversed())
      and @is_clear(end, heading, far)
  }

  var at = end.step(heading)
  while @can_reach(at, heading.axis) {
    invariant end.faces(heading, at) and @is_clear(end, heading, at)
    decreases @room_ahead(at, heading)

    tile = @tile(at)
    if tile.leads(heading.reversed()) { return at }
    if tile is :corner(_, _) { return none }
    at = at.step(heading)
  }

  none
}

// Returns the place of each end of a strand that no other end faces.
fn Sheet.loose_ends(self) -> List<Point> {
  var found = List<Point>()
  for row, tiles in @rows {
    for column, tile in tiles {
      at = Point { row, column }
      for heading in Heading.all {
        if tile.leads(heading) and @far_end(at, heading) is none { found.push(at) }
      }
    }
  }

  found
}

// A vertical gap may pass lines that are too short to reach its column.
fn Sheet.can_reach(self, at: Point, axis: Axis) -> Bool {
  0 <= at.row < @rows.size and (axis == :vertical or 0 <= at.column < @rows[at.row].size)
}
