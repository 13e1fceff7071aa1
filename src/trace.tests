import ./drawing
import ./model { Grid, GridSize }
import ./samples { Sample, code_of, written }

test "the codes of well-known knots" {
  expect written(Sample.unknot.code()) == ""
  expect written(Sample.trefoil.code()) == "O1+ U2+ O3+ U1+ O2+ U3+"
  expect written(Sample.hopf.code()) == "U1- O2- / O1- U2-"
  expect written(Sample.figure_eight.code()) == "O1- U2+ O3+ U1- O4- U3+ O2+ U4-"
}

test "a crossing is positive if the lower strand runs from right to left" {
  // The lower strand is heading south and the upper one west, and then the other way around.
  expect written(code_of("+-+\n| |\n+---+\n  | |\n  +-+")) == "U1+ O1+"
  expect written(code_of("+-+\n| |\n+-|-+\n  | |\n  +-+")) == "O1- U1-"
}

test "loops and crossings keep their places" {
  tracing = follow_loops(drawing.read(Sample.hopf.drawn()))
  expect tracing.starts == [Point { row: 0, column: 0 }, Point { row: 2, column: 4 }]
  expect tracing.crossings == [Point { row: 2, column: 8 }, Point { row: 4, column: 4 }]
}

test "a loop inside another is found" {
  expect code_of("+---+\n|+-+|\n|| ||\n|+-+|\n+---+").loops.size == 2
}

test "the code is the model's, however wide the gaps are" (size: GridSize, seed: u64) {
  diagram = Grid.random(size, seed)
  for (spacing, padding) in [(2, 0), (3, 0), (4, 1), (6, 2)] {
    expect written(code_of(diagram.drawn(spacing, padding))) == diagram.written()
  }
}

// Whatever the reader lets through has to be safe to follow.
test "one wrong character is refused, or leaves closed loops" (size: GridSize, seed: u64, at: u16) {
  var text = copy Grid.random(size, seed).drawn().bytes
  index = Int(at) % text.size
  for typo in " -|+\n".bytes {
    text[index] = typo
    picture = drawing.read(text.utf8_lossy()) catch _ { continue }
    expect covers_every_crossing(picture)
  }
}

fn covers_every_crossing(picture: Drawing) -> Bool {
  crossings = picture.rows.sum(tiles => tiles.count(tile => tile is :crossing(_)))
  follow_loops(picture).code.loops.sum(visits => visits.size) == 2 * crossings
}

test "every page of three by three characters is refused, or has one loop" {
  var accepted = 0
  for number in 0..1 << 18 {
    var text = ""
    for cell in 0..9 {
      text.push(" -|+"[(number >> (2 * cell)) & 3])
      if cell % 3 == 2 { text.push('\n') }
    }

    picture = drawing.read(text) catch _ { continue }
    expect follow_loops(picture).code.loops.size == 1
    accepted += 1
  }

  // These are the square with each corner in any of four styles, and the four places for a box
  // whose corners touch, such as |-| above |-|.
  expect accepted == 4.pow(4) + 4
}

test "corners can be drawn in any style" (size: GridSize, seed: u64) {
  diagram = Grid.random(size, seed)
  for corner in ["-", "|", " "] {
    for (spacing, padding) in [(2, 0), (4, 1)] {
      lines = diagram.drawn(spacing, padding).replace("+", corner).lines()
      expect written(code_of(lines.map(line => line.trim_end()).join("\n"))) == diagram.written()
    }
  }
}
