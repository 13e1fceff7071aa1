// Which lines are words, and that words are skipped around a drawing but refused inside it.
import random
import ./drawing { BadDrawing }
import ./grid { Point }
import ./model { Corners, Grid, GridSize }
import ./samples { expect_refused, loops_in, quoted_lines, written }
import ./trace

test "one letter or digit, in any alphabet, makes a line of words" {
  words = each("x", "7", "é", "结", "ش", "٣", "> > ok", "\t+0100", "| figure-eight |", "\u{fffd}a")
  expect loops_in([words, "+-+", "| |", "+-+", words]) == 1
}

test "a line with no dash, bar or plus is a line of words" {
  words = each("________", "> [...]", "\t", ":)", "—", "= =")
  expect loops_in([words, "+-+", "| |", "+-+", words]) == 1
  expect drawing.read(words) fails BadDrawing.empty
}

test "a line with no dash, bar or plus is refused wherever words are" {
  expect_refused(["+-+", "| |", "+-+", "____", "+-+", "| |", "+-+"], :unknown_mark, 4, 1)
  expect_refused(["+-+", "| |", "+-+", "\t", "+-+", "| |", "+-+"], :tab, 4, 1)
  expect_refused(["+-+", "| |", "+--", each(" ____", " \t")], :close_words, 4, 2)
}

test "a line with a dash, bar or plus, and no letter or digit, isn't skipped" {
  expect_refused(["Hello", each(":-)", ":|", "(+)"), "+-+", "| |", "+-+"], :unknown_mark, 2, 1)
  expect_refused(["+-+", "| |", "+-+", "\t--", "Bye"], :tab, 4, 1)
  expect_refused(["+-+", "| |", "+-+", "Bye", "---"], :unknown_mark, 4, 1)
}

test "words inside the drawing are refused at their first stray character" {
  expect_refused(["Hi", "+-+", "| | A", "+-+"], :unknown_mark, 3, 5)
  expect_refused(["+-+", "| |", "+-+", "> -\tor", "+-+", "| |", "+-+"], :tab, 4, 4)
}

test "words alone are no drawing" {
  expect drawing.read(each("Hello", "> Hello\n>\n\n\u{a0}\n1 + 1\n")) fails BadDrawing.empty
}

// Each line is blank, or has no marks, or has a letter among characters that could be strands.
fn random_words(edit rng: random.Rng) -> List<Text> {
  pieces = [" ", " ", "-", "--", "|", "+", ">", "\t", ",", "a", "Я", "4"]
  unmarked = [" ", ">", "\t", "_", "=", "[...]", "*", "—", "\u{fffd}"]
  var lines = List<Text>()
  for _ in 0..rng.below(4) {
    var line = List<Str>()
    for _ in 0..rng.below(12) { line.push(pieces[rng.below(pieces.size)]) }
    if not line.is_empty() { line.insert(rng.below(line.size + 1), "w") }
    lines.push(line.join(""))
    if rng.below(3) == 0 {
      lines.push(List.filled_by(rng.below(4), _ => unmarked[rng.below(unmarked.size)]).join(""))
    }
  }

  lines
}

// A slow model of a loop's top or bottom, which tries every two bars in the lines on either side.
fn looks_like_loop(lines: [Text], row: Int) -> Bool {
  line = lines[row].char_list()
  for side in [row - 1, row + 1] {
    next_line = (lines.get(side) else continue).char_list()
    bars = List.filled_by(next_line.size, at => Int(at)).filter(at => next_line[at] == '|')
    for index, left in bars {
      for right in bars[index + 1..] {
        for (left_step, right_step) in [(0, 0), (1, 0), (0, 1), (1, 1)] {
          (first, last) = (left + left_step, right - right_step)
          is_run = first <= last < line.size and line[first..last + 1].all(mark => mark == '-')
          if is_run and line.get(first - 1) != '-' and line.get(last + 1) != '-' { return true }
        }
      }
    }
  }

  false
}

test "words and a signature change nothing but the line numbers, unless they look like a loop" (
  size: GridSize,
  seed: u64,
) {
  var rng = random.new(seed)
  diagram = Grid.random(size, seed)
  for corners in Corners.all {
    for (spacing, quote) in [(2, ""), (3, ""), (3, "> ")] {
      lines = quoted_lines(corners.applied_to(diagram.drawn(spacing)).lines(), quote)
      above = random_words(edit rng)
      var below = quoted_lines(random_words(edit rng), quote)
      body_end = above.size + lines.size + below.size
      if rng.below(2) == 0 {
        below += quoted_lines(["-- ", "Topology group"], quote) + lines
        below += quoted_lines(random_words(edit rng), quote)
      }

      mail = above + lines + below
      rows = List.filled_by(mail.size, row => Int(row)).filter(row => looks_like_loop(mail, row))
      if rows.any(row => row < above.size or above.size + lines.size <= row <= body_end) {
        expect drawing.read(mail.join("\n")) fails BadDrawing.fault(:unknown_mark | :tab, _)
        continue
      }

      alone = trace.follow_loops(drawing.read(lines.join("\n")))
      mailed = trace.follow_loops(drawing.read(mail.join("\n")))
      expect written(mailed.code) == diagram.written()
      expect mailed.starts + mailed.crossings
        == (alone.starts + alone.crossings).map(at => Point { ..at, row: at.row + above.size })
    }
  }
}
