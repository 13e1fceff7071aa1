import random
import ./drawing { BadDrawing, Fault }
import ./grid { Point }
import ./model { Grid, GridSize }
import ./samples { code_of, written }
import ./trace

fn loops_in(lines: [Str]) -> Int { code_of(lines.join("\n")).loops.size }

// The line and the column count from 1, as they do in messages.
fn expect_refused(lines: [Str], fault: Fault, line: Int, column: Int) {
  _ = drawing.read(lines.join("\n")) catch e {
    expect e == BadDrawing.fault(fault, Point { row: line - 1, column: column - 1 })
    return
  }

  panic("the mail was accepted")
}

test "one letter or digit, in any alphabet, makes a line of words" {
  words = each("x", "7", "é", "结", "ش", "٣", "> > ok", "\t+0100", "| figure-eight |", "\u{fffd}a")
  expect loops_in([words, "+-+", "| |", "+-+", words]) == 1
}

test "a line with no letter or digit isn't skipped" {
  expect_refused(["Hello", ":-)", "+-+", "| |", "+-+"], :unknown_mark, 2, 1)
  expect_refused(["+-+", "| |", "+-+", "\t", "Bye"], :tab, 4, 1)
  expect_refused(["+-+", "| |", "+-+", "Bye", "---"], :unknown_mark, 4, 1)
}

test "words inside the drawing are refused at their first stray character" {
  expect_refused(["Hi", "+-+", "| | A", "+-+"], :unknown_mark, 3, 5)
  expect_refused(["+-+", "| |", "+-+", "> -\tor", "+-+", "| |", "+-+"], :tab, 4, 4)
}

test "words alone are no drawing" {
  expect drawing.read(each("Hello", "> Hello\n>\n\n\u{a0}\n1 + 1\n")) fails BadDrawing.empty
}

// Each line is blank, or has a letter among characters that could be taken for strands.
fn random_words(edit rng: random.Rng) -> List<Text> {
  pieces = [" ", " ", "-", "--", "|", "+", ">", "\t", ",", "a", "Я", "4"]
  var lines = List<Text>()
  for _ in 0..rng.below(4) {
    var line = List<Str>()
    for _ in 0..rng.below(12) { line.push(pieces[rng.below(pieces.size)]) }
    if not line.is_empty() { line.insert(rng.below(line.size + 1), "w") }
    lines.push(line.join(""))
  }

  lines
}

test "the words of a mail change nothing but the line numbers" (size: GridSize, seed: u64) {
  var rng = random.new(seed)
  diagram = Grid.random(size, seed)
  for corner in ["+", "-", "|", " "] {
    for (spacing, quote) in [(2, ""), (3, ""), (3, "> ")] {
      lines = diagram.drawn(spacing).replace("+", corner).lines().map(line => "{quote}{line}")
      above = random_words(edit rng)
      below = random_words(edit rng)
      alone = trace.follow_loops(drawing.read(lines.join("\n")))
      mailed = trace.follow_loops(drawing.read((above + lines + below).join("\n")))
      expect written(mailed.code) == diagram.written()
      expect mailed.starts + mailed.crossings
        == (alone.starts + alone.crossings).map(at => Point { ..at, row: at.row + above.size })
    }
  }
}
