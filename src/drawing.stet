// Reads a drawing's text, and works out how its marks join up.
import unicode
import ./grid { Axis, Heading, Point }

part page, quoting, signatures, mail, captions, clues, drawing_rule, drawing_proofs

pub type Tile =
  | blank
  | gap(Axis)                 // a blank that a strand jumps, on its way under another
  | stroke(Axis)              // a dash or a bar
  | crossing(over: Axis)      // a dash or a bar that another strand passes under
  | corner(Heading, Heading)  // the ways out of it, with the horizontal one first

pub table Fault | message: LogLine {
  tab           | "a tab has no fixed width, so use spaces"
  unknown_mark  | "a drawing can only have -, |, + and spaces"
  bad_corner    | "a + must join one dash to one bar (to cross, leave a gap in the lower strand)"
  loose_end     | "the strand stops here, and nothing carries it on"
  empty_gap     | "nothing passes over the gap that begins here"
  crossed_gaps  | "two gaps cross here, so neither strand is on top"
  mixed_quoting | "the quoting differs from the drawing's first line, so this may be another drawing"
  close_words   | "a drawing with mixed corners may go on into this line, so leave an empty line between it and any words"
}

pub type BadDrawing = empty | fault(Fault, Point)

pub BadDrawing is Shown {
  fn text(self) -> LogLine {
    match self {
      :empty => "there's no drawing"
      :fault(fault, at) => "{at}: {fault.message}"
    }
  }
}

// A drawing in which every strand is part of a closed loop.
pub type Drawing { pub readonly sheet: Sheet }
  claim @sheet.is_closed()

// Tiles that may not be joined up yet.
pub type Sheet {
  pub readonly rows: List<List<Tile>>,
  // The places past the end of a line that a gap jumps, which have no tile to say so.
  jumped: ProofOnly<SpecSet<Point>> = proof_only(SpecSet<Point>()),
}

pub fn read(text: Str) -> Drawing {
  claim never panics
  claim terminates

  spec typed = Page.read(text)

  // Two drawings that are quoted to different depths are never read as one link.
  claim if succeeds {
    every one: Point, other: Point {
      if result.shows_stroke(one) and result.shows_stroke(other) {
        typed.depths[one.row] == typed.depths[other.row]
      }
    }
  }

  // A line of strands is read, unless it's within the quote of a -- above it.
  claim if succeeds {
    every at: Point {
      if 0 <= at.row < typed.rows.size
          and is_line_of_strands(typed.rows[at.row])
          and not typed.is_below_dashes(at.row) {
        can_show(typed.mark(at), result.sheet.tile(at))
      }
    }
  }

  var page = Page.read(text)
  page.clear_signatures()
  span = page.find_drawing() else fail BadDrawing.empty

  // The captions are copied first, since keep_only empties their lines.
  captions = page.captions(span)
  page.keep_only(span)
  for row, marks in page.rows { refuse_strays(marks, row) }
  page.refuse_mixed_quoting(page.depths[span.first])
  picture = page.first_reading()

  // They're judged last, since only a reading shows which marks are corners. A page that doesn't
  // join up has been refused by now, at its own fault, which may have nothing to do with them.
  page.refuse_possible_edges(captions, picture.sheet)
  picture
}

fn Page.first_reading(self) -> Drawing {
  for bends in Bends.all {
    return @joined_up(bends) catch _ { continue }
  }

  // No reading works, so this fails with the fault of the one that comes closest.
  @joined_up(@closest_bends())
}

// Whether dashes and bars may themselves be corners. The stroke on top of a crossing can look just
// like such a corner, so a page is read with the first of these that joins up all of its strands.
table Bends | has_dashes: Bool | has_bars: Bool {
  neither   | false            | false
  dashes    | true             | false
  bars      | false            | true
  both      | true             | true
}

// Mistaking a corner for a crossing, or a crossing for a corner, leaves more loose ends. A tie
// goes to the reading with more corners.
fn Page.closest_bends(self) -> Bends {
  choices = Bends.all.reversed()
  closest = choices.min_by(bends => Sheet { rows: @tiles(bends) }.loose_ends().size)
  closest else panic("there's no reading")
}

fn Page.joined_up(self, bends: Bends) -> Drawing {
  claim if succeeds {
    every at: Point { can_show(@mark(at), result.sheet.tile(at)) }
  }

  var sheet = Sheet { rows: @tiles(bends) }
  spec start = sheet
  for row in 0..sheet.rows.size {
    invariant sheet.builds_on(start)
    invariant every at: Point, heading: Heading {
      if at.row < row { sheet.goes_on(at, heading) }
    }

    for column in 0..sheet.rows[row].size {
      invariant sheet.builds_on(start)
      invariant every at: Point, heading: Heading {
        if at.row < row or (at.row == row and at.column < column) { sheet.goes_on(at, heading) }
      }

      spec before = sheet
      sheet.join_ends(Point { row, column })
      proof builds_further(sheet, before, start)
    }
  }

  Drawing { sheet }
}

// The page is blank beyond the text.
pub fn Sheet.tile(self, at: Point) -> Tile {
  claim if 0 <= at.row < @rows.size and 0 <= at.column < @rows[at.row].size {
    result == @rows[at.row][at.column]
  } else {
    result == :blank
  }

  tiles = @rows.get(at.row) else return :blank
  tiles.get(at.column) else :blank
}

// Returns whether the strand that shows on this tile leaves it that way.
fn Tile.leads(self, heading: Heading) -> Bool {
  match self {
    :blank | :gap(_) => false
    :stroke(axis) | :crossing(axis) => axis == heading.axis
    :corner(across, along) => heading == across or heading == along
  }
}

// Makes sure that the strand on this tile goes on at both ends, directly or across a gap.
fn Sheet.join_ends(edit self, at: Point) {
  claim if succeeds { @builds_on(old self) }
  claim if succeeds {
    every heading: Heading {
      if @tile(at).leads(heading) { @goes_on(at, heading) }
    }
  }

  for index, heading in Heading.all {
    invariant every done in Heading.all[..index] {
      if @tile(at).leads(done) { @goes_on(at, done) }
    }

    if @tile(at).leads(heading) and not @tile(at.step(heading)).leads(heading.reversed()) {
      @bridge_gap(at, heading)
    }
  }
}

// Marks the tiles of the gap that begins after `end`. A gap is bridged from each of its ends, and
// the second time changes nothing.
fn Sheet.bridge_gap(edit self, end: Point, heading: Heading) {
  proved require @tile(end).leads(heading)
  claim if succeeds { @builds_on(old self) and @goes_on(end, heading) }

  far_end = @far_end(end, heading) else fail BadDrawing.fault(:loose_end, end)
  var at = end.step(heading), passes_under = false
  while at != far_end {
    invariant end.faces(heading, at) and (at == far_end or at.faces(heading, far_end))
    invariant @looks_like(old self) and @is_bridged(old self, end, heading, at)
    decreases (far_end.row - at.row).abs() + (far_end.column - at.column).abs()

    prove @tile(at).bare() == (old self).tile(at).bare()
    prove not @tile(at).leads(heading.reversed()) and @tile(at) is not :corner(_, _)
    spec before = self
    match @tile(at) {
      :stroke(over) | :crossing(over) => {
        @rows[at.row][at.column] = :crossing(over)
        passes_under = true
      }
      :gap(axis) => if axis != heading.axis { fail BadDrawing.fault(:crossed_gaps, at) }
      // Past the end of a line there's no tile to mark, but no other gap can cross there either.
      :blank => if at.column < @rows[at.row].size {
        @rows[at.row][at.column] = :gap(heading.axis)
      } else {
        @jumped = proof_only(@jumped.with_key(at))
      }
      :corner(_, _) => panic("a gap has no corner in it")
    }

    prove every place: Point { place == at or @tile(place) == before.tile(place) }
    prove @looks_like(before)
    prove every place: Point, way: Heading {
      @has_exit(place, way)
        == (before.has_exit(place, way) or (place == at and way.axis == heading.axis))
    }

    at = at.step(heading)
  }

  if not passes_under { fail BadDrawing.fault(:empty_gap, end.step(heading)) }
  proof bridge_joins(self, old self, end, heading, far_end)
}

// Looks straight ahead from a strand's end, past blanks and strands that run across it, for the end
// that faces it.
fn Sheet.far_end(self, end: Point, heading: Heading) -> Point? {
  claim if result is some(far) {
    end.faces(heading, far)
      and @tile(far).leads(heading.reversed())
      and @is_clear(end, heading, far)
  }

  var at = end.step(heading)
  while @can_reach(at, heading.axis) {
    invariant end.faces(heading, at) and @is_clear(end, heading, at)
    decreases @room_ahead(at, heading)

    tile = @tile(at)
    if tile.leads(heading.reversed()) { return at }
    if tile is :corner(_, _) { return none }
    at = at.step(heading)
  }

  none
}

// Returns the place of each end of a strand that no other end faces.
fn Sheet.loose_ends(self) -> List<Point> {
  var found = List<Point>()
  for row, tiles in @rows {
    for column, tile in tiles {
      at = Point { row, column }
      for heading in Heading.all {
        if tile.leads(heading) and @far_end(at, heading) is none { found.push(at) }
      }
    }
  }

  found
}

// A vertical gap may pass lines that are too short to reach its column.
fn Sheet.can_reach(self, at: Point, axis: Axis) -> Bool {
  0 <= at.row < @rows.size and (axis == :vertical or 0 <= at.column < @rows[at.row].size)
}

// Returns a tile for each mark, with no gaps or crossings yet.
fn Page.tiles(self, bends: Bends) -> List<List<Tile>> {
  claim if succeeds {
    every row, marks in @rows { row < result.size and result[row].size > marks.size }
  }

  claim if succeeds {
    every row, tiles in result {
      every column, tile in tiles {
        tile.is_sound() and tile.bare() == tile and can_show(@mark(Point { row, column }), tile)
      }
    }
  }

  var rows = List<List<Tile>>()
  for row, marks in @rows {
    var tiles = List<Tile>()

    // A corner may be just past the end of its line.
    for column in 0..=marks.size { tiles.push(@tile(Point { row, column }, bends)) }
    rows.push(tiles)
  }

  rows
}

fn Page.tile(self, at: Point, bends: Bends) -> Tile {
  match @mark(at) {
    :space => @meeting_of_ends(at) else :blank
    :dash if bends.has_dashes => @bend(at) else :stroke(:horizontal)
    :dash => :stroke(:horizontal)
    :bar if bends.has_bars => @bend(at) else :stroke(:vertical)
    :bar => :stroke(:vertical)
    :plus => @marked_corner(at) else fail BadDrawing.fault(:bad_corner, at)
    :letter | :tab | :symbol => fail BadDrawing.fault(:unknown_mark, at)
  }
}

// Returns a corner if just one dash and one bar point at this place.
fn Page.meeting_of_ends(self, at: Point) -> Tile? {
  :corner(try @only_side(at, :east, :dash), try @only_side(at, :south, :bar))
}

// A dash or a bar is itself a corner only if nothing else touches it. In a tight weave, the stroke
// on top of a crossing can also have just one dash and one bar that point at it.
fn Page.bend(self, at: Point) -> Tile? {
  corner = try @meeting_of_ends(at)
  if Heading.all.count(side => @mark(at.step(side)) == :space) == 2 { corner } else { none }
}

fn Page.marked_corner(self, at: Point) -> Tile? {
  :corner(try @way_out(at, :east, :dash, :bar), try @way_out(at, :south, :bar, :dash))
}

// A strand leaves a + by a stroke that points at it. If there's none, it goes straight under a
// stroke that runs past the +.
fn Page.way_out(self, at: Point, side: Heading, stroke: Mark, passing: Mark) -> Heading? {
  has_stroke = @mark(at.step(side)) == stroke or @mark(at.step(side.reversed())) == stroke
  @only_side(at, side, if has_stroke { stroke } else { passing })
}

// Looks that way and the opposite way, and returns the side that has the mark if just one has.
fn Page.only_side(self, at: Point, side: Heading, mark: Mark) -> Heading? {
  is_ahead = @mark(at.step(side)) == mark
  is_behind = @mark(at.step(side.reversed())) == mark
  if is_ahead == is_behind { none } else if is_ahead { side } else { side.reversed() }
}
