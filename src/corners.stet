// Turns marks into tiles by telling corners from crossings. Where a mark could be either, this
// tries each reading of the page in turn.
part of drawing

// Whether dashes and bars may themselves be corners. The stroke on top of a crossing can look just
// like such a corner, so a page is read with the first of these that joins up all of its strands.
table Bends | has_dashes: Bool | has_bars: Bool {
  neither   | false            | false
  dashes    | true             | false
  bars      | false            | true
  both      | true             | true
}

fn Page.first_reading(self) -> Drawing {
  for bends in Bends.all {
    return @joined_up(bends) catch _ { continue }
  }

  // No reading works, so this fails with the fault of the one that comes closest.
  @joined_up(@closest_bends())
}

// Mistaking a corner for a crossing, or a crossing for a corner, leaves more loose ends. A tie
// goes to the reading with more corners.
fn Page.closest_bends(self) -> Bends {
  choices = Bends.all.reversed()
  closest = choices.min_by(bends => Sheet { rows: @tiles(bends) }.loose_ends().size)
  closest else panic("there's no reading")
}

// Returns a tile for each mark, with no gaps or crossings yet.
fn Page.tiles(self, bends: Bends) -> List<List<Tile>> {
  claim if succeeds {
    every row, marks in @rows { row < result.size and result[row].size > marks.size }
  }

  claim if succeeds {
    every row, tiles in result {
      every column, tile in tiles {
        tile.is_sound() and tile.bare() == tile and can_show(@mark(Point { row, column }), tile)
      }
    }
  }

  var rows = List<List<Tile>>()
  for row, marks in @rows {
    var tiles = List<Tile>()

    // A corner may be just past the end of its line.
    for column in 0..=marks.size { tiles.push(@tile(Point { row, column }, bends)) }
    rows.push(tiles)
  }

  rows
}

fn Page.tile(self, at: Point, bends: Bends) -> Tile {
  match @mark(at) {
    :space => @meeting_of_ends(at) else :blank
    :dash if bends.has_dashes => @bend(at) else :stroke(:horizontal)
    :dash => :stroke(:horizontal)
    :bar if bends.has_bars => @bend(at) else :stroke(:vertical)
    :bar => :stroke(:vertical)
    :plus => @marked_corner(at) else fail BadDrawing.fault(:bad_corner, at)
    :letter | :tab | :symbol => fail BadDrawing.fault(:unknown_mark, at)
  }
}

// Returns a corner if just one dash and one bar point at this place.
fn Page.meeting_of_ends(self, at: Point) -> Tile? {
  :corner(try @only_side(at, :east, :dash), try @only_side(at, :south, :bar))
}

// A dash or a bar is itself a corner only if nothing else touches it. In a tight weave, the stroke
// on top of a crossing can also have just one dash and one bar that point at it.
fn Page.bend(self, at: Point) -> Tile? {
  corner = try @meeting_of_ends(at)
  if Heading.all.count(side => @mark(at.step(side)) == :space) == 2 { corner } else { none }
}

fn Page.marked_corner(self, at: Point) -> Tile? {
  :corner(try @way_out(at, :east, :dash, :bar), try @way_out(at, :south, :bar, :dash))
}

// A strand leaves a + by a stroke that points at it. If there's none, it goes straight under a
// stroke that runs past the +.
fn Page.way_out(self, at: Point, side: Heading, stroke: Mark, passing: Mark) -> Heading? {
  has_stroke = @mark(at.step(side)) == stroke or @mark(at.step(side.reversed())) == stroke
  @only_side(at, side, if has_stroke { stroke } else { passing })
}

// Looks that way and the opposite way, and returns the side that has the mark if just one has.
fn Page.only_side(self, at: Point, side: Heading, mark: Mark) -> Heading? {
  is_ahead = @mark(at.step(side)) == mark
  is_behind = @mark(at.step(side.reversed())) == mark
  if is_ahead == is_behind { none } else if is_ahead { side } else { side.reversed() }
}
