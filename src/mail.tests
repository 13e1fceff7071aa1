import random
import ./drawing { BadDrawing }
import ./grid { Point }
import ./model { Corners, Grid, GridSize, TinySize }
import ./samples { code_of, expect_refused, lines_of, loops_in, quoted_lines, written }
import ./trace

test "one letter or digit, in any alphabet, makes a line of words" {
  words = each("x", "7", "é", "结", "ش", "٣", "> > ok", "\t+0100", "| figure-eight |", "\u{fffd}a")
  expect loops_in([words, "+-+", "| |", "+-+", words]) == 1
}

test "a line with no dash, bar or plus is a line of words" {
  words = each("________", "> [...]", "\t", ":)", "—", "= =")
  expect loops_in([words, "+-+", "| |", "+-+", words]) == 1
  expect drawing.read(words) fails BadDrawing.empty
}

test "a line with no dash, bar or plus is refused wherever words are" {
  expect_refused(["+-+", "| |", "+-+", "____", "+-+", "| |", "+-+"], :unknown_mark, 4, 1)
  expect_refused(["+-+", "| |", "+-+", "\t", "+-+", "| |", "+-+"], :tab, 4, 1)
  expect_refused(["+-+", "| |", "+--", each(" ____", " \t")], :close_words, 4, 2)
}

test "a line with a dash, bar or plus, and no letter or digit, isn't skipped" {
  expect_refused(["Hello", each(":-)", ":|", "(+)"), "+-+", "| |", "+-+"], :unknown_mark, 2, 1)
  expect_refused(["+-+", "| |", "+-+", "\t--", "Bye"], :tab, 4, 1)
  expect_refused(["+-+", "| |", "+-+", "Bye", "---"], :unknown_mark, 4, 1)
}

test "words inside the drawing are refused at their first stray character" {
  expect_refused(["Hi", "+-+", "| | A", "+-+"], :unknown_mark, 3, 5)
  expect_refused(["+-+", "| |", "+-+", "> -\tor", "+-+", "| |", "+-+"], :tab, 4, 4)
}

test "words alone are no drawing" {
  expect drawing.read(each("Hello", "> Hello\n>\n\n\u{a0}\n1 + 1\n")) fails BadDrawing.empty
}

// Each line is blank, or has no marks, or has a letter among characters that could be strands.
fn random_words(edit rng: random.Rng) -> List<Text> {
  pieces = [" ", " ", "-", "--", "|", "+", ">", "\t", ",", "a", "Я", "4"]
  unmarked = [" ", ">", "\t", "_", "=", "[...]", "*", "—", "\u{fffd}"]
  var lines = List<Text>()
  for _ in 0..rng.below(4) {
    var line = List<Str>()
    for _ in 0..rng.below(12) { line.push(pieces[rng.below(pieces.size)]) }
    if not line.is_empty() { line.insert(rng.below(line.size + 1), "w") }
    lines.push(line.join(""))
    if rng.below(3) == 0 {
      lines.push(List.filled_by(rng.below(4), _ => unmarked[rng.below(unmarked.size)]).join(""))
    }
  }

  lines
}

// A slow model of a loop's top or bottom, which tries every two bars in the lines on either side.
fn looks_like_loop(lines: [Text], row: Int) -> Bool {
  line = lines[row].char_list()
  for side in [row - 1, row + 1] {
    next_line = (lines.get(side) else continue).char_list()
    bars = List.filled_by(next_line.size, at => Int(at)).filter(at => next_line[at] == '|')
    for index, left in bars {
      for right in bars[index + 1..] {
        for (left_step, right_step) in [(0, 0), (1, 0), (0, 1), (1, 1)] {
          (first, last) = (left + left_step, right - right_step)
          is_run = first <= last < line.size and line[first..last + 1].all(mark => mark == '-')
          if is_run and line.get(first - 1) != '-' and line.get(last + 1) != '-' { return true }
        }
      }
    }
  }

  false
}

test "words and a signature change nothing but the line numbers, unless they look like a loop" (
  size: GridSize,
  seed: u64,
) {
  var rng = random.new(seed)
  diagram = Grid.random(size, seed)
  for corners in Corners.all {
    for (spacing, quote) in [(2, ""), (3, ""), (3, "> ")] {
      lines = quoted_lines(corners.applied_to(diagram.drawn(spacing)).lines(), quote)
      above = random_words(edit rng)
      var below = quoted_lines(random_words(edit rng), quote)
      body_end = above.size + lines.size + below.size
      if rng.below(2) == 0 {
        below += quoted_lines(["-- ", "Topology group"], quote) + lines
        below += quoted_lines(random_words(edit rng), quote)
      }

      mail = above + lines + below
      rows = List.filled_by(mail.size, row => Int(row)).filter(row => looks_like_loop(mail, row))
      if rows.any(row => row < above.size or above.size + lines.size <= row <= body_end) {
        expect drawing.read(mail.join("\n")) fails BadDrawing.fault(:unknown_mark | :tab, _)
        continue
      }

      alone = trace.follow_loops(drawing.read(lines.join("\n")))
      mailed = trace.follow_loops(drawing.read(mail.join("\n")))
      expect written(mailed.code) == diagram.written()
      expect mailed.starts + mailed.crossings
        == (alone.starts + alone.crossings).map(at => Point { ..at, row: at.row + above.size })
    }
  }
}

test "a letter in a drawing's first or last line leaves loose ends, unless its dashes are whole" {
  expect_refused(["+-+ A", "| |", "+-+"], :unknown_mark, 1, 5)
  expect_refused(["+-+", "| |", "+x+"], :loose_end, 2, 1)
}

// Without the line that closes its second loop, this Hopf link is a plain loop.
const open_hopf: List<Text> = ["+-----+", "| +-+ |", "| | | |", "+-- |-+"]

test "a letter in a drawing's first or last line doesn't give another knot" {
  (edge, column) =
    each(("  +-+ Hopf link", 7), ("K1+-+", 1), ("  +x+", 4), ("  +x-+", 4), ("  +-+x  | |", 6))
  expect_refused(open_hopf + [edge, "Bye"], :close_words, 5, column)
  expect_refused((open_hopf + [edge, "Hi"]).reversed(), :close_words, 2, column)
}

test "one letter in an edge is refused, even if the rest has just one style of corner" {
  expect_refused(["  |x|", "|-| |-|", "| | |-|", "| |", "|-|"], :unknown_mark, 1, 4)
}

test "words next to mixed corners are refused, unless an empty line or a -- comes between" {
  for style in Corners.all {
    for other in Corners.all {
      page = style.applied_to("+-+\n| |\n+-") + other.mark
      expect loops_in(["Hi", "", page, "", "Bye"]) == 1
      indented = quoted_lines(page.lines(), "    ").join("\n")
      expect loops_in(["> --", "> Al", indented, "--", "Bo"]) == 1
      if style == other {
        expect loops_in(["Hi", page, "Bye"]) == 1
      } else {
        expect_refused([" Hi", page, "Bye"], :close_words, 1, 2)
        expect_refused([page, "+ Bye"], :close_words, 4, 3)
      }
    }
  }
}

test "words that only touch a drawing's bars are skipped, unless its corners are mixed" {
  (words, column) = each(("A left-handed knot", 1), ("A + B", 1), ("    | Al", 7), ("  Bye", 3))
  expect_refused(open_hopf + [words], :close_words, 5, column)
  expect loops_in([words, "|--| |--|", "|--| |--|"]) == 2
}

// The blanks let a crossing look like a corner, and the loop above is correct without the rest.
test "a letter that's typed into a drawing never gives some other knot" (
  size: TinySize,
  seed: u64,
) {
  set_time_limit(120s)
  var rng = random.new(seed)
  diagram = Grid.random(size, seed)
  for drawn in [diagram.drawn(3), diagram.drawn_with_blanks((_, _) => rng.below(2) == 0)] {
    for corners in Corners.all {
      for above in ["", "+-+\n| |\n+-+\n\n"] {
        page = above + corners.applied_to(drawn)
        expected = written(code_of(page)) catch _ { continue }
        for at in above.size..page.size {
          for rest in [page[at..], page[at + 1..]] {
            found = written(code_of("{page[..at]}x{rest}")) catch _ { continue }
            expect found == expected
          }
        }
      }
    }
  }
}

// Puts a note after each of the lines that are wanted. This also returns where the first note is.
fn with_notes(page: Str, edit rng: random.Rng, is_wanted: fn(Int) -> Bool) -> (List<Text>, Point?) {
  notes = ["A", "loop", "left-handed", "(lk = +1)", "K | L"]
  var lines = lines_of(page), first: Point? = none
  for row in 0..lines.size {
    if not is_wanted(row) { continue }

    if first is none { first = Point { row, column: lines[row].size + 2 } }
    lines[row] += "  {notes[rng.below(notes.size)]}"
  }

  (lines, first)
}

// Two drawings are stacked, so that the page is still correct if all of one is skipped.
test "notes beside any of a drawing's lines are refused at the first" (size: TinySize, seed: u64) {
  var rng = random.new(seed)
  narrow = ["--\n||\n--", " --\n|  |\n --", "--\n| |\n--", "|-|\n|-|"]
  for corners in Corners.all {
    drawn = corners.applied_to(Grid.random(size, seed).drawn(2 + rng.below(2))).trim_end()
    other = narrow[rng.below(narrow.size)]
    for page in ["{drawn}\n\n{other}", "{other}\n\n{drawn}"] {
      for cut in 0..page.lines().size {
        for rows in [(0, cut), (cut, cut), (cut, page.size)] {
          (lines, some(at)) =
            with_notes(page, edit rng, row => rows.0 <= row <= rows.1) else continue
          expect_refused(lines, :unknown_mark, at.row + 1, at.column + 1)
        }
      }
    }
  }
}

test "a loop's top needs two bars in one line, at the ends of a whole run of dashes" {
  words = each("a-b\n |c", "a---b\n |c  |", "a----b\n  ||c", "|a\n -- b\nc  |", "a- -b\n|c  |")
  expect loops_in([words, "", "+-+", "| |", "+-+"]) == 1
}

// Leaves out some of the lines of bars, so that a strand may go under another straight after a
// corner. A crossing may have a blank on just one side.
fn cramped(diagram: Grid, edit rng: random.Rng) -> Text {
  var page = ""
  for row, line in diagram.drawn_with_blanks((_, _) => rng.below(2) == 0).trim_end().lines() {
    if row % 2 == 0 or rng.below(2) == 0 { page.add("{line}\n") }
  }

  page
}

// Returns the line with each of some labels, and with a letter in place of each of its characters.
fn slips_in(line: Str) -> List<Text> {
  labeled = ["  A", " left-handed", "  (lk = +1)"].map(label => "{line}{label}")
  labeled + List.filled_by(line.size, at => "{line[..at]}x{line[at + 1..]}")
}

test "a label or a letter in any line of a cramped drawing is refused" (seed: u64) {
  set_time_limit(120s)
  var rng = random.new(seed)
  for attempt in 0..40 {
    drawn = cramped(Grid.random(3 + rng.below(3), seed +% u64(attempt)), edit rng)
    for corners in Corners.all {
      lines = lines_of(corners.applied_to(drawn))
      _ = drawing.read(lines.join("\n")) catch _ { continue }
      for row, line in lines {
        for slip in slips_in(line) {
          var mail = copy lines
          mail[row] = slip
          expect drawing.read(mail.join("\n")) fails BadDrawing.fault(_, _)
        }
      }
    }
  }
}
