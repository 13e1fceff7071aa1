// Why following a closed drawing comes to an end, and passes each crossing once on each strand. A
// step can only be reached from the one before it, so the first place that a walk meets again is
// its start. None of this runs.
part of trace

// As much of a strand as one place has. A crossing has a piece on each axis.
data Piece { at: Point, axis: Axis }

spec fn piece_at(sheet: Sheet, at: Point, heading: Heading) -> Piece {
  Piece { at, axis: if sheet.tile(at) is :corner(_, _) { :horizontal } else { heading.axis } }
}

spec fn all_pieces(height: Size) -> SpecSet<Piece> {
  claim every piece: Piece {
    if 0 <= piece.at.row < height and Size.of(piece.at.column) is not none { result.has(piece) }
  }

  decreases height

  if height == 0 { return SpecSet<Piece>() }
  all_pieces(height - 1).union(pieces_in_row(height - 1, (1 << 56) + 1))
}

spec fn pieces_in_row(row: Size, width: u64) -> SpecSet<Piece> {
  claim every piece: Piece {
    if piece.at.row == row and 0 <= piece.at.column < width { result.has(piece) }
  }

  decreases width

  if width == 0 { return SpecSet<Piece>() }
  column = Int.of(width - 1) else return pieces_in_row(row, width - 1)
  pieces_in_row(row, width - 1)
    .with_key(Piece { at: Point { row, column }, axis: :horizontal })
    .with_key(Piece { at: Point { row, column }, axis: :vertical })
}

spec fn is_walked(unwalked: SpecSet<Piece>, sheet: Sheet, at: Point, heading: Heading) -> Bool {
  sheet.has_exit(at, heading) and not unwalked.has(piece_at(sheet, at, heading))
}

// The walk stops short at this way out of a place.
spec fn is_open_end(unwalked: SpecSet<Piece>, sheet: Sheet, at: Point, heading: Heading) -> Bool {
  is_walked(unwalked, sheet, at, heading)
    and not is_walked(unwalked, sheet, at.step(heading), heading.reversed())
}

spec fn has_only_whole_loops(unwalked: SpecSet<Piece>, sheet: Sheet) -> Bool {
  every at: Point, heading: Heading { not is_open_end(unwalked, sheet, at, heading) }
}

// The walk has two ends. One is at its start, and the other is about to join that or to break new
// ground.
spec fn is_under_way(
  unwalked: SpecSet<Piece>,
  sheet: Sheet,
  start: Point,
  at: Point,
  heading: Heading,
) -> Bool {
  :corner(:east, back) = sheet.tile(start) else return false
  is_walked(unwalked, sheet, at, heading)
    and is_walked(unwalked, sheet, start, back)
    and not (at == start and heading == back)
    and (is_open_end(unwalked, sheet, at, heading)
      or (at.step(heading) == start and heading.reversed() == back))
    and every place: Point, way: Heading {
      if is_open_end(unwalked, sheet, place, way) {
        (place == at and way == heading) or (place == start and way == back)
      }
    }
}

// The way that a strand leaves a place which it entered with this heading.
spec fn onward(sheet: Sheet, at: Point, heading: Heading) -> Heading {
  :corner(across, along) = sheet.tile(at) else return heading
  if heading.axis == :horizontal { along } else { across }
}

proof fn first_step(unwalked: SpecSet<Piece>, sheet: Sheet, start: Point) {
  require sheet.is_closed(), has_only_whole_loops(unwalked, sheet)
  require sheet.tile(start) is :corner(:east, _), not is_walked(unwalked, sheet, start, :east)
  claim is_under_way(unwalked.without(piece_at(sheet, start, :east)), sheet, start, start, :east)
}

proof fn next_step(
  unwalked: SpecSet<Piece>,
  sheet: Sheet,
  start: Point,
  at: Point,
  heading: Heading,
) {
  require sheet.is_closed(), is_under_way(unwalked, sheet, start, at, heading)

  spec next = at.step(heading)
  spec rest = unwalked.without(piece_at(sheet, next, heading))
  claim sheet.has_exit(next, heading.reversed())
  claim if next == start {
    has_only_whole_loops(unwalked, sheet)
  } else {
    unwalked.has(piece_at(sheet, next, heading))
      and is_under_way(rest, sheet, start, next, onward(sheet, next, heading))
  }

  prove sheet.tile(start).is_sound() and sheet.tile(next).is_sound()
  prove next.step(heading.reversed()) == at
  if next != start {
    out = onward(sheet, next, heading)

    prove if is_walked(unwalked, sheet, next.step(out), out.reversed()) {
      is_open_end(unwalked, sheet, next.step(out), out.reversed())
    }
  }
}

spec fn Tracer.is_between_loops(self, sheet: Sheet) -> Bool {
  has_only_whole_loops(@unwalked, sheet) and @knows_corners(sheet) and @knows_crossings(sheet)
}

spec fn Tracer.knows_corners(self, sheet: Sheet) -> Bool {
  every at: Point {
    if sheet.tile(at) is :corner(_, _) {
      @turned.has(at) == not @unwalked.has(Piece { at, axis: :horizontal })
    }
  }
}

spec fn Tracer.has_turned_before(self, sheet: Sheet, row: Int, column: Int) -> Bool {
  every at: Point {
    if sheet.tile(at) is :corner(_, _)
        and (at.row < row or (at.row == row and at.column < column)) {
      @turned.has(at)
    }
  }
}

spec fn Tracer.has_made(self, visit: Visit) -> Bool {
  passes = @passes.get(visit.crossing) else return false
  if visit.level == :over { passes.over is not none } else { passes.under is not none }
}

spec fn Tracer.has_passed(self, at: Point, level: Level) -> Bool {
  @numbers.get(at) is some(crossing) and @has_made(Visit { crossing, level })
}

spec fn Tracer.is_numbered(self) -> Bool {
  @numbers.size == @passes.size
    and every index, entry in @numbers.entry_list() { entry.value == index }
}

spec fn Tracer.knows_crossings(self, sheet: Sheet) -> Bool {
  @is_numbered()
    and (every at: Point {
      if @numbers.has(at) { sheet.tile(at) is :crossing(_) }
    })
    and every at: Point, axis: Axis {
      if sheet.tile(at) is :crossing(over) {
        @has_passed(at, if over == axis { :over } else { :under })
          == not @unwalked.has(Piece { at, axis })
      }
    }
}

spec fn Tracer.has_recorded(self, before: Tracer, at: Point, level: Level) -> Bool {
  (every place: Point {
    @numbers.has(place) == (before.numbers.has(place) or place == at)
  })
    and every place: Point, each: Level {
      @has_passed(place, each)
        == (before.has_passed(place, each) or (place == at and each == level))
    }
}

proof fn records_crossing(
  after: Tracer,
  before: Tracer,
  sheet: Sheet,
  at: Point,
  heading: Heading,
  level: Level,
) {
  require before.knows_crossings(sheet), after.is_numbered(), after.has_recorded(before, at, level)
  require sheet.tile(at) is :crossing(over) and (over == heading.axis) == (level == :over)
  require identical(after.unwalked, before.unwalked.without(Piece { at, axis: heading.axis }))
  claim after.knows_crossings(sheet)
}

// A strand runs straight on to a corner, so it has been walked if the corners ahead of it have.
proof fn walked_from_corners(tracer: Tracer, sheet: Sheet, at: Point, heading: Heading) {
  require sheet.is_closed(), tracer.is_between_loops(sheet)
  require every corner: Point {
    if at.faces(heading, corner) and sheet.tile(corner) is :corner(_, _) {
      tracer.turned.has(corner)
    }
  }

  claim if sheet.has_exit(at, heading) { is_walked(tracer.unwalked, sheet, at, heading) }
  decreases max(sheet.room_ahead(at, heading), 0)

  if sheet.has_exit(at, heading) {
    next = at.step(heading)
    prove sheet.goes_on(at, heading)
    if sheet.tile(next) is not :corner(_, _) { walked_from_corners(tracer, sheet, next, heading) }
  }
}

proof fn all_is_recorded(tracer: Tracer, sheet: Sheet) {
  require sheet.is_closed(), tracer.is_between_loops(sheet)
  require tracer.has_turned_before(sheet, sheet.rows.size, 0)
  claim every at: Point { tracer.numbers.has(at) == (sheet.tile(at) is :crossing(_)) }
  claim every passes in tracer.passes { passes.over is not none and passes.under is not none }

  prove every at: Point {
    if sheet.tile(at) is :crossing(_) {
      tracer.has_passed(at, :over) and tracer.has_passed(at, :under)
    }
  } by {
    walked_from_corners(tracer, sheet, at, :east)
    walked_from_corners(tracer, sheet, at, :south)
  }
}
