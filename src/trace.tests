import random
import ./model { Corners, Grid, GridSize, SmallSize }
import ./samples { Sample, code_of, expect_refused, written }

test "the codes of well-known knots" {
  expect written(Sample.unknot.code()) == ""
  expect written(Sample.trefoil.code()) == "O1+ U2+ O3+ U1+ O2+ U3+"
  expect written(Sample.hopf.code()) == "U1- O2- / O1- U2-"
  expect written(Sample.figure_eight.code()) == "O1- U2+ O3+ U1- O4- U3+ O2+ U4-"
}

test "a crossing is positive if the lower strand runs from right to left" {
  // The lower strand is heading south and the upper one west, and then the other way around.
  expect written(code_of("+-+\n| |\n+---+\n  | |\n  +-+")) == "U1+ O1+"
  expect written(code_of("+-+\n| |\n+-|-+\n  | |\n  +-+")) == "O1- U1-"
}

test "loops and crossings keep their places" {
  tracing = follow_loops(drawing.read(Sample.hopf.drawn()))
  expect tracing.starts == [Point { row: 0, column: 0 }, Point { row: 2, column: 4 }]
  expect tracing.crossings == [Point { row: 2, column: 8 }, Point { row: 4, column: 4 }]
}

test "a loop inside another is found" {
  expect code_of("+---+\n|+-+|\n|| ||\n|+-+|\n+---+").loops.size == 2
}

test "the code is the model's, however wide the gaps are" (size: GridSize, seed: u64) {
  diagram = Grid.random(size, seed)
  for (spacing, padding) in [(2, 0), (3, 0), (4, 1), (6, 2)] {
    expect written(code_of(diagram.drawn(spacing, padding))) == diagram.written()
  }
}

// Whatever the reader lets through has to be safe to follow.
test "one wrong character is refused, or leaves closed loops" (size: GridSize, seed: u64, at: u16) {
  var text = copy Grid.random(size, seed).drawn().bytes
  index = Int(at) % text.size
  for typo in " -|+\n".bytes {
    text[index] = typo
    picture = drawing.read(text.utf8_lossy()) catch _ { continue }
    expect covers_every_crossing(picture)
  }
}

fn covers_every_crossing(picture: Drawing) -> Bool {
  crossings = picture.sheet.rows.sum(tiles => tiles.count(tile => tile is :crossing(_)))
  follow_loops(picture).code.loops.sum(visits => visits.size) == 2 * crossings
}

table Layout | spacing: Int | padding: Int {
  tight      | 2            | 0
  loose      | 3            | 0
  padded     | 4            | 1
}

// Swapping the stroke on top of a crossing makes a correct drawing with that crossing switched,
// which no reader could refuse. No other typo may change the code.
test "a character that's changed, added or dropped never gives some other knot" (
  size: SmallSize,
  seed: u64,
  layout: Layout,
  corners: Corners,
) {
  set_time_limit(120s)
  diagram = Grid.random(size, seed)
  page = corners.applied_to(diagram.drawn(layout.spacing, layout.padding))
  for at in 0..page.size {
    place = place_of(page, at)
    for typo in ["", " ", "-", "|", "+", "\n"] {
      for rest in [page[at..], page[at + 1..]] {
        found = written(code_of("{page[..at]}{typo}{rest}")) catch _ { continue }
        if found == diagram.written() { continue }

        expect place.row % layout.spacing == 0 and place.column % layout.spacing == 0
        expect found
          == diagram.switched(place.row / layout.spacing, place.column / layout.spacing).written()
      }
    }
  }
}

// A stray stroke can turn the end of a gap beside it into a corner, which leaves the far end loose.
test "a wrong character is reported no further off than the far end of a gap beside it" (
  size: SmallSize,
  seed: u64,
  layout: Layout,
) {
  set_time_limit(120s)
  page = Grid.random(size, seed).drawn(layout.spacing, layout.padding)
  gap_length = 2 * layout.padding + 2
  for at in 0..page.size {
    if page[at] == '\n' { continue }

    typed = place_of(page, at)
    for typo in [" ", "-", "|", "+"] {
      _ = drawing.read("{page[..at]}{typo}{page[at + 1..]}") catch e {
        :fault(_, place) = e else panic("the page isn't blank")
        distance = (place.row - typed.row).abs() + (place.column - typed.column).abs()
        expect distance <= 1 + gap_length
        continue
      }
    }
  }
}

fn place_of(page: Str, at: Size) -> Point {
  line_start = page[..at].find_last('\n').map(end => end + 1) else 0
  Point { row: page[..at].count("\n"), column: at - line_start }
}

test "every page of three by three characters is refused, or has one loop" {
  var accepted = 0
  for number in 0..1 << 18 {
    var text = ""
    for cell in 0..9 {
      text.push(" -|+"[(number >> (2 * cell)) & 3])
      if cell % 3 == 2 { text.push('\n') }
    }

    picture = drawing.read(text) catch _ { continue }
    expect follow_loops(picture).code.loops.size == 1
    accepted += 1
  }

  // These are the square with each corner in any of four styles, and the four places for a box
  // whose corners touch, such as |-| above |-|.
  expect accepted == 4.pow(4) + 4
}

test "corners can be drawn in any style" (size: GridSize, seed: u64) {
  diagram = Grid.random(size, seed)
  for corners in Corners.all {
    for (spacing, padding) in [(2, 0), (4, 1)] {
      lines = corners.applied_to(diagram.drawn(spacing, padding)).lines()
      expect written(code_of(lines.map(line => line.trim_end()).join("\n"))) == diagram.written()
    }
  }
}

// Blanks are scattered over the whole page, and then fill each square between four strands in turn.
fn pages_with_blanks(diagram: Grid, seed: u64) -> List<Text> {
  var rng = random.new(seed)
  var pages: List<Text> = [diagram.drawn_with_blanks((_, _) => rng.below(2) == 0)]
  for row in 1..diagram.columns.size {
    for column in 1..diagram.columns.size {
      pages.push(diagram.drawn_with_blanks((y, x) => {
        (y - (2 * row - 1)).abs() + (x - (2 * column - 1)).abs() == 1
      }))
    }
  }

  pages
}

test "blanks in a gap don't change the code, unless a crossing looks just like the corners" (
  size: GridSize,
  seed: u64,
) {
  // In a weave, the four crossings around an empty square would also join up as four corners.
  for diagram in [Grid.random(size, seed), Grid.random(size, seed).woven()] {
    expected = diagram.written()
    for page in pages_with_blanks(diagram, seed) {
      for corners in Corners.all {
        if diagram.has_lookalike(page, corners.mark) { continue }
        expect written(code_of(corners.applied_to(page))) == expected
      }
    }
  }
}

test "blanks in a gap aren't blamed for a fault that's somewhere else" (size: GridSize, seed: u64) {
  diagram = Grid.random(size, seed)
  for page in pages_with_blanks(diagram, seed) {
    last_line = page.count("\n") + 3
    for corners in Corners.all {
      if diagram.has_lookalike(page, corners.mark) { continue }
      expect_refused([corners.applied_to(page), "", "-"], :loose_end, last_line, 1)
    }
  }
}
