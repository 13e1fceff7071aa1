// A label or a typo gets a drawing refused, and doesn't make a piece of it vanish.
import random
import ./drawing { BadDrawing }
import ./grid { Point }
import ./model { Corners, Grid, TinySize }
import ./samples { code_of, expect_refused, lines_of, loops_in, quoted_lines, written }

// A line with a loop's top or bottom stays in the drawing, whatever else it has.

test "a label beside a loop's top is refused at the label" {
  expect_refused(["+-+ A", "| |", "+-+"], :unknown_mark, 1, 5)
}

test "a typo that breaks a loop's bottom makes it words, which leaves loose ends" {
  expect_refused(["+-+", "| |", "+x+"], :loose_end, 2, 1)
}

test "a loop's top needs two bars in one line, at the ends of a whole run of dashes" {
  words = each("a-b\n |c", "a---b\n |c  |", "a----b\n  ||c", "|a\n -- b\nc  |", "a- -b\n|c  |")
  expect loops_in([words, "", "+-+", "| |", "+-+"]) == 1
}

// Puts a note after each of the lines that are wanted. This also returns where the first note is.
fn with_notes(page: Str, edit rng: random.Rng, is_wanted: fn(Int) -> Bool) -> (List<Text>, Point?) {
  notes = ["A", "loop", "left-handed", "(lk = +1)", "K | L"]
  var lines = lines_of(page), first: Point? = none
  for row in 0..lines.size {
    if not is_wanted(row) { continue }

    if first is none { first = Point { row, column: lines[row].size + 2 } }
    lines[row] += "  {notes[rng.below(notes.size)]}"
  }

  (lines, first)
}

// Two drawings are stacked, so that the page is still correct if all of one is skipped.
test "notes beside any of a drawing's lines are refused at the first" (size: TinySize, seed: u64) {
  var rng = random.new(seed)
  narrow = ["--\n||\n--", " --\n|  |\n --", "--\n| |\n--", "|-|\n|-|"]
  for corners in Corners.all {
    drawn = corners.applied_to(Grid.random(size, seed).drawn(2 + rng.below(2))).trim_end()
    other = narrow[rng.below(narrow.size)]
    for page in ["{drawn}\n\n{other}", "{other}\n\n{drawn}"] {
      for cut in 0..page.lines().size {
        for rows in [(0, cut), (cut, cut), (cut, page.size)] {
          (lines, some(at)) =
            with_notes(page, edit rng, row => rows.0 <= row <= rows.1) else continue
          expect_refused(lines, :unknown_mark, at.row + 1, at.column + 1)
        }
      }
    }
  }
}

// A caption is refused if it may be the drawing's own edge.

// Without the line that closes its second loop, this Hopf link is a plain loop.
const open_hopf: List<Text> = ["+-----+", "| +-+ |", "| | | |", "+-- |-+"]

test "an edge with a label or a typo is refused, though the rest joins up with mixed corners" {
  (edge, column) =
    each(("  +-+ Hopf link", 7), ("K1+-+", 1), ("  +x+", 4), ("  +x-+", 4), ("  +-+x  | |", 6))
  expect_refused(open_hopf + [edge, "Bye"], :close_words, 5, column)
  expect_refused((open_hopf + [edge, "Hi"]).reversed(), :close_words, 2, column)
}

test "words next to mixed corners are refused, unless an empty line or a -- comes between" {
  for style in Corners.all {
    for other in Corners.all {
      page = style.applied_to("+-+\n| |\n+-") + other.mark
      expect loops_in(["Hi", "", page, "", "Bye"]) == 1
      indented = quoted_lines(page.lines(), "    ").join("\n")
      expect loops_in(["> --", "> Al", indented, "--", "Bo"]) == 1
      if style == other {
        expect loops_in(["Hi", page, "Bye"]) == 1
      } else {
        expect_refused([" Hi", page, "Bye"], :close_words, 1, 2)
        expect_refused([page, "+ Bye"], :close_words, 4, 3)
      }
    }
  }
}

test "words that only touch a drawing's bars are skipped, unless its corners are mixed" {
  (words, column) = each(("A left-handed knot", 1), ("A + B", 1), ("    | Al", 7), ("  Bye", 3))
  expect_refused(open_hopf + [words], :close_words, 5, column)
  expect loops_in([words, "|--| |--|", "|--| |--|"]) == 2
}

test "one letter in an edge is refused, even if the rest has just one style of corner" {
  expect_refused(["  |x|", "|-| |-|", "| | |-|", "| |", "|-|"], :unknown_mark, 1, 4)
}

// Between them, the rules catch one label or one letter anywhere in a drawing.

// The blanks let a crossing look like a corner, and the loop above is correct without the rest.
test "a letter that's typed into a drawing never gives some other knot" (
  size: TinySize,
  seed: u64,
) {
  set_time_limit(120s)
  var rng = random.new(seed)
  diagram = Grid.random(size, seed)
  for drawn in [diagram.drawn(3), diagram.drawn_with_blanks((_, _) => rng.below(2) == 0)] {
    for corners in Corners.all {
      for above in ["", "+-+\n| |\n+-+\n\n"] {
        page = above + corners.applied_to(drawn)
        expected = written(code_of(page)) catch _ { continue }
        for at in above.size..page.size {
          for rest in [page[at..], page[at + 1..]] {
            found = written(code_of("{page[..at]}x{rest}")) catch _ { continue }
            expect found == expected
          }
        }
      }
    }
  }
}

// Leaves out some of the lines of bars, so that a strand may go under another straight after a
// corner. A crossing may have a blank on just one side.
fn cramped(diagram: Grid, edit rng: random.Rng) -> Text {
  var page = ""
  for row, line in diagram.drawn_with_blanks((_, _) => rng.below(2) == 0).trim_end().lines() {
    if row % 2 == 0 or rng.below(2) == 0 { page.add("{line}\n") }
  }

  page
}

// Returns the line with each of some labels, and with a letter in place of each of its characters.
fn with_label_or_typo(line: Str) -> List<Text> {
  labeled = ["  A", " left-handed", "  (lk = +1)"].map(label => "{line}{label}")
  labeled + List.filled_by(line.size, at => "{line[..at]}x{line[at + 1..]}")
}

test "a label or a letter in any line of a cramped drawing is refused" (seed: u64) {
  set_time_limit(120s)
  var rng = random.new(seed)
  for attempt in 0..40 {
    drawn = cramped(Grid.random(3 + rng.below(3), seed +% u64(attempt)), edit rng)
    for corners in Corners.all {
      lines = lines_of(corners.applied_to(drawn))
      _ = drawing.read(lines.join("\n")) catch _ { continue }
      for row, line in lines {
        for changed in with_label_or_typo(line) {
          var mail = copy lines
          mail[row] = changed
          expect drawing.read(mail.join("\n")) fails BadDrawing.fault(_, _)
        }
      }
    }
  }
}
