// The terms that the claims about reading a drawing use. None of this runs.
part of drawing

// Whichever way a strand leaves a place, on top or underneath, the next place takes it in.
pub spec fn Sheet.is_closed(self) -> Bool {
  (every at: Point { @tile(at).is_sound() })
    and every at: Point, heading: Heading { @goes_on(at, heading) }
}

pub spec fn Tile.is_sound(self) -> Bool {
  if self is :corner(across, along) { across.axis == :horizontal and along.axis == :vertical }
}

pub spec fn Sheet.goes_on(self, at: Point, heading: Heading) -> Bool {
  if @has_exit(at, heading) { @has_exit(at.step(heading), heading.reversed()) }
}

pub spec fn Sheet.has_exit(self, at: Point, heading: Heading) -> Bool {
  claim if result { 0 <= at.row < @rows.size and Size.of(at.column) is not none }

  match @tile(at) {
    :blank => heading.axis == :vertical and @is_past_line(at) and @jumped.has(at)
    :gap(axis) | :stroke(axis) => axis == heading.axis
    :crossing(_) => true
    :corner(across, along) => heading == across or heading == along
  }
}

pub spec fn Sheet.is_past_line(self, at: Point) -> Bool {
  0 <= at.row < @rows.size and Size.of(at.column) is some(column) and column >= @rows[at.row].size
}

spec fn Drawing.shows_stroke(self, at: Point) -> Bool {
  @sheet.tile(at) is :stroke(_) | :crossing(_)
}

// No mark is dropped, and none is made up but a corner. A stroke that was typed is never
// underneath.
spec fn can_show(mark: Mark, tile: Tile) -> Bool {
  match tile {
    :blank | :gap(_) => mark == :space
    :stroke(axis) | :crossing(axis) => mark
      == if axis == :horizontal { Mark.dash } else { Mark.bar }
    :corner(_, _) => true
  }
}

// This line or one above is just --, and each line from there to here is quoted at least as deeply,
// or has nothing in it.
spec fn Page.is_below_dashes(self, row: Int) -> Bool {
  any start in 0..=row { @is_in_quote(start, row) }
}

spec fn Page.is_in_quote(self, start: Int, last: Int) -> Bool {
  0 <= start <= last < @rows.size
    and (any column in 0..@rows[start].size { has_lone_dashes(@rows[start], column) })
    and every row in start..=last {
      @depths[row] >= @depths[start]
        or (@depths[row] == 0 and every mark in @rows[row] { mark == :space })
    }
}

spec fn has_lone_dashes(marks: [Mark], start: Int) -> Bool {
  0 <= start < marks.size - 1 and every column, mark in marks {
    mark == if start <= column <= start + 1 { Mark.dash } else { Mark.space }
  }
}
