// Where a signature begins and ends, and when a lone -- is a strand instead.
import random
import ./drawing { BadDrawing }
import ./model { Grid, GridSize }
import ./samples { expect_refused, lines_of, loops_in, outcome, quoted_lines }

// What a signature hides.

test "only two dashes, alone on their line, begin a signature" {
  expect_refused(["+-+", "| |", "+-+", each("-", "---")], :loose_end, 4, 1)
  expect_refused(["+-+", "| |", "+-+", "- -"], :empty_gap, 4, 2)
  expect_refused(["+-+", "| |", "+-+", "-->"], :unknown_mark, 4, 3)
  expect loops_in(["-- Al wrote:", "+-+", "| |", "+-+"]) == 1
}

test "a signature is skipped, whatever it has in it" {
  (margin, start) =
    each(("", "--"), ("", "-- "), ("", "   --"), ("> > ", "--\u{a0}"), (">", "--"), ("", "--\r"))
  signature = each(
    "",
    "--------\n:-)",
    "+-+\n| |\n+-+",
    "+------+\n|      |\n| Room |\n+------+",
    "|------|\n| Room |\n|------|",
    "| Room 12 |",
    "| J",
    "|= Topology group =|",
    "Al | Room 12\n|",
    "|\\_/|",
    "Al\n --\n|  |\n --",
  )

  signed = quoted_lines("{start}\n{signature}".lines(), margin)
  expect loops_in(lines_of("+-+\n| |\n+-+") + signed) == 1
}

test "a drawing below a signature is skipped with it" {
  expect drawing.read("Hello\n--\n+-+\n| |\n+-+\n") fails BadDrawing.empty
}

// Where a quoted signature ends.

test "a quoted signature ends at a line with fewer >, unless that has only blanks" {
  expect loops_in(["> > --", "> > Al", each("> Hi", "Hi", ">"), ">> +-+", ">> | |", ">> +-+"]) == 1
  expect drawing.read(
    "> > --\n{each("", " \u{a0}", ">>", ">>> Al")}\n>> +-+\n>> | |\n>> +-+"
  ) fails BadDrawing.empty
}

// Mail programs differ in the blanks that they put around each >.
fn random_margin(depth: Int, edit rng: random.Rng) -> Text {
  [">", "> ", " >", ">\u{a0}"][rng.below(4)].repeat(depth)
}

// Each message quotes the one before it, and may have words, a drawing and a signature.
test "a thread of replies is read as if its signatures were empty lines" (
  size: GridSize,
  seed: u64,
) {
  var rng = random.new(seed)
  pieces: List<Text> = ["\n", "Al", "--", "|  |", "| |", "=====", "+-+\n| |\n+-+"]
  for _ in 0..20 {
    var signed = List<Text>(), unsigned = List<Text>()
    for depth in reverse 0..4 {
      margin = random_margin(depth, edit rng)
      var body = ""
      if rng.below(2) == 0 { body += "Is it this one?\n" }
      if rng.below(4) == 0 {
        body += Grid.random(size, seed +% u64(depth)).drawn() + "\n\n"
      }

      signed += quoted_lines(body.lines(), margin)
      unsigned += quoted_lines(body.lines(), margin)
      if rng.below(3) == 0 { continue }

      var signature = quoted_lines(["-- ", "Topology group"], margin)
      for _ in 0..rng.below(4) {
        inner = margin + random_margin(rng.below(2), edit rng)
        signature += quoted_lines(pieces[rng.below(pieces.size)].lines(), inner)
        if rng.below(4) == 0 { signature.push(" ") }
      }

      signed += signature
      unsigned += signature.map(_ => "")
    }

    expect outcome(signed) == outcome(unsigned)
  }
}

// A -- that may be a strand stays in the drawing.

test "the top or the bottom of a narrow loop doesn't begin a signature" {
  (margin, narrow) = each(
    ("", " --\n|  |\n --"),
    ("", "--\n||\n--"),
    ("", "--\n| |\n--"),
    ("> > ", " --\n|  |\n --"),
  )
  expect loops_in(quoted_lines(narrow.lines(), margin)) == 1
  both = quoted_lines("Two:\n\n+-+\n| |\n+-+\n\n{narrow}".lines(), margin)
  expect loops_in(both + ["-- ", "Al", "====="]) == 2
}

test "a narrow loop is kept even if the drawing would join up without its last line" {
  expect loops_in(["+------+", "| +--+ |", "| |  | |", "+-|  |-+"]) == 1
  expect loops_in(["+------+", "| +--+ |", "| |  | |", "+-|  |-+", "   --"]) == 2
}

test "a -- with a bar at each end is a loop's, and doesn't begin a signature" {
  expect_refused(["+-+", "| |", "+-+", "--", "|| Topology group ||"], :loose_end, 4, 1)
  expect_refused(["|-|", "|-|", "--", "Al"], :loose_end, 2, 2)
  expect_refused(["|-|", "|-|", " --", "Al"], :loose_end, 2, 2)
}

test "a broken narrow loop is refused, and not dropped as a signature" {
  whole = "+-+\n| |\n+-+\n"
  expect_refused([whole, " --", "|", " --"], :loose_end, 5, 3)
  expect_refused([whole, " --", "|  |"], :loose_end, 6, 1)
  expect_refused([whole, " --", "x  |", "|  |", " --"], :unknown_mark, 6, 1)
  expect_refused([whole, " --", "|K1| unknot", " --"], :unknown_mark, 6, 2)
  expect_refused([whole, " --", "", "|  |", " --"], :loose_end, 5, 2)
  expect_refused([whole, " --", "--", "|    |", " ----"], :loose_end, 5, 2)
}

// Some bars near a -- don't make it a strand.

test "a signature may come straight after corners that are bars" {
  expect loops_in(["|---|", "|---|", each("--", " --"), "Al"]) == 1
}

test "a bar in the words above a signature isn't a strand" {
  expect loops_in(["+-+", "| |", "+-+", each("J|", "| Al |"), "--", "====="]) == 1
}

test "a bar in a quoted signature doesn't make a strand of the next --" {
  expect loops_in(["+-+", "| |", "+-+", "> --", "> Al", "> |", "--", "Bo", "-----"]) == 1
}
