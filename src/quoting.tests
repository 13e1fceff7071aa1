// All of a drawing has to be quoted to one depth.
import random
import ./grid { Point }
import ./model { Grid, TinySize }
import ./samples { expect_refused, outcome, quoted_lines }

type Depth = Int where 0 <= it <= 3

// Every margin is as wide, so the strands join up however they're quoted.
test "a drawing is read just if each of its lines with a mark is quoted as deeply" (
  size: TinySize,
  seed: u64,
  depth: Depth,
  other_depth: Depth,
) {
  var rng = random.new(seed)
  page = "{Grid.random(size, seed).drawn().trim_end()}\n\n{Grid.random(size, ~seed).drawn()}"
  (margin, other_margin) = (">".repeat(depth).pad_end(4), ">".repeat(other_depth).pad_start(4))
  lines = quoted_lines(page.lines(), margin)
  for first in 1..lines.size {
    for end in [first + 1, first + 1 + rng.below(lines.size - first), lines.size] {
      var mail = copy lines
      for row in first..end { mail[row] = "{other_margin}{lines[row][4..]}" }
      marked = mail[first..end].find_where(line => not line[4..].is_blank())
      if depth != other_depth and marked is some(offset) {
        row = first + offset
        column = mail[row].bytes.find_where(mark => "-|+".has(mark)) else panic("it has a mark")
        expect outcome(mail).starts_with("{Point { row, column }}: the quoting differs")
      } else {
        expect outcome(mail) == outcome(lines)
      }
    }
  }
}

test "only a stray character is reported ahead of a difference in quoting" {
  expect_refused(["> +", "> -", ">", "  |"], :mixed_quoting, 4, 3)
  expect_refused(["> +", "> -", ">", "  |", "> |*"], :unknown_mark, 5, 4)
}
