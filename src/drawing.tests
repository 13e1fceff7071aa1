import ./model { Corners }
import ./samples { expect_refused }

// Draws the tiles, with H or V for the strand on top at a crossing, and a dot in a gap.
fn tiles_of(lines: [Str]) -> List<Text> {
  read(lines.join("\n")).sheet.rows.map(tiles => Text(tiles.map(symbol).join("").trim_end()))
}

fn symbol(tile: Tile) -> Text {
  match tile {
    :blank => " "
    :gap(_) => "."
    :stroke(axis) => if axis == :horizontal { "-" } else { "|" }
    :crossing(over) => if over == :horizontal { "H" } else { "V" }
    :corner(_, _) => "+"
  }
}

test "the strand that isn't broken is on top" {
  expect tiles_of([
    "+---+",
    "| +-|-+",
    "| | | |",
    "+---+ |",
    "  |   |",
    "  +---+",
  ])
    == [
      "+---+",
      "| +-V-+",
      "| | | |",
      "+-H-+ |",
      "  |   |",
      "  +---+",
    ]
}

test "a gap may have blanks, and pass under several strands" {
  expect tiles_of([
    "    +-+",
    "+-  | | -+",
    "|   | |  |",
    "+---| |--+",
    "    +-+",
  ])
    == [
      "    +-+",
      "+-..V.V.-+",
      "|   | |  |",
      "+---V.V--+",
      "    +-+",
    ]
}

test "a vertical gap may pass an empty line" {
  expect tiles_of(["  +-+", "  | |", "", "+-----+", "| | | |", "| +-+ |", "+-----+"])[3]
    == "+-H-H-+"
}

test "a strand may go under another straight after a corner" {
  expect tiles_of(["+---+", "| +---+", "| | | |", "+-|-+ |", "  +---+"])
    == ["+---+", "| +-H-+", "| | | |", "+-V-+ |", "  +---+"]
  expect tiles_of([" +-+", "+| |+", "|| ||", "+| |+", " +-+"])
    == [" +-+", "+V.V+", "|| ||", "+V.V+", " +-+"]
}

test "a corner with a strand on each side doesn't say which it goes under" {
  expect_refused(["|+|", "|||"], :bad_corner, 1, 2)
}

test "a corner needs no +" {
  expect tiles_of([" --", "|  |", " -- "]) == ["+--+", "|  |", "+--+"]
  expect tiles_of(["----", "|  |", "----"]) == ["+--+", "|  |", "+--+"]
  expect tiles_of(["|--|", "|  |", "|--|"]) == ["+--+", "|  |", "+--+"]
}

test "corners may be diagonal neighbors, unless one is a dash and the other a bar" {
  (upper, lower) = (each(Corners.all), each(Corners.all))
  page = upper.applied_to("+-+\n| |\n+-+\n") + lower.applied_to("   +-+\n   | |\n   +-+")
  if (upper, lower) is (:dash, :bar) | (:bar, :dash) {
    expect read(page) fails BadDrawing.fault(:loose_end, _)
  } else {
    expect read(page) succeeds
  }
}

test "a crossing in a tight weave isn't taken for a corner" {
  weave = [
    " +-++-+",
    " | || |",
    "+--||--+",
    "|| || ||",
    "+------+",
    " | || |",
    " +-++-+",
  ]
  expect tiles_of(weave)[2] == "+H-VV-H+"
}

test "a drawing survives being mailed and quoted" {
  expect tiles_of(["\u{feff}> > +-+\r", "> > |\u{a0}|\r", "> > +-+\r", ">"])
    == ["    +-+", "    | |", "    +-+", ""]
  expect_refused(["+->-+", "|   |", "+---+"], :unknown_mark, 1, 3)
}

test "a strand that stops is refused" {
  expect_refused(["-"], :loose_end, 1, 1)
  expect_refused(["+--", "|", "+--"], :loose_end, 1, 3)
  expect_refused(["+---+", "|   |", "| --|", "+---+"], :loose_end, 3, 3)
}

test "a gap can't pass under a corner" {
  expect_refused(["+- +-+ -+", "|  | |  |", "|  +-+  |", "+-------+"], :loose_end, 1, 2)
}

test "a gap needs a strand over it" {
  expect_refused(["+- -+", "|   |", "+---+"], :empty_gap, 1, 3)
  expect_refused(["+-+", "| |", "", "| |", "+-+"], :empty_gap, 3, 1)
}

test "two gaps can't cross" {
  expect_refused(
    [
      "    +---+",
      "    |   |",
      "+-------|-+",
      "|       | |",
      "| +-   -|-+",
      "| |     |",
      "+-+ |   |",
      "    +---+",
    ],
    :crossed_gaps,
    5,
    5,
  )
}

test "a + is neither a crossing, a fork nor an end" {
  expect_refused([" |", "-+-", " |"], :bad_corner, 2, 2)
  expect_refused(["-+-", " |"], :bad_corner, 1, 2)
  expect_refused(["-+"], :bad_corner, 1, 2)
}

test "other characters are refused" {
  expect_refused(["+-+", "|é|", "+-+"], :unknown_mark, 2, 2)
  expect_refused(["+-+", "|\t|", "+-+"], :tab, 2, 2)
}

// The * needs its dash. A line with no dash, bar or plus is words, and would be skipped.
test "a stray character is reported before a bad corner, and that before a loose end" {
  expect_refused(["-", "", "+", "", "*-"], :unknown_mark, 5, 1)
  expect_refused(["-", "", "+"], :bad_corner, 3, 1)
  expect_refused(["  -", "", "-"], :loose_end, 1, 3)
}

test "a stray dash beside a corner is the fault, though the two could be the ends of a gap" {
  expect_refused(["- --+", "  | |", "  +-+"], :loose_end, 1, 1)
}

// The dash keeps this line from being skipped as words.
test "a column counts characters, and not bytes" {
  expect_refused(["\u{feff}\u{a0}\u{a0}*-"], :unknown_mark, 1, 3)
}

test "a blank page is refused" { expect read(each("", "\n", "  \n ")) fails BadDrawing.empty }
