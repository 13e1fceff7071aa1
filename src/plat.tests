// Random drawings on which Reidemeister's moves are easy to make. This calls none of the program's
// code.
import random

// Strands run side by side from left to right, and are joined in pairs at both ends. Every knot and
// link can be drawn this way.
pub data Plat { strands: Int, steps: List<Step> }

// Strands count from the top. At a swap, a strand and the one below it change places.
pub type Step = swap(strand: Int, is_bar_on_top: Bool) | curl(strand: Int, is_bar_on_top: Bool)

pub fn Plat.random(edit rng: random.Rng) -> Plat {
  strands = 4 + 2 * rng.below(3)
  var steps = List<Step>()
  for _ in 0..rng.below(30) { steps.push(:swap(rng.below(strands - 1), rng.below(2) == 0)) }
  Plat { strands, steps }
}

// Two drawings show the same link just when a series of these moves leads from one to the other.
pub type Move = first | second | third

// Returns the plat before and after a move, which is made at a random place.
pub fn Plat.around(self, move: Move, edit rng: random.Rng) -> (Plat, Plat) {
  at = rng.below(@steps.size + 1)
  (a, b) = (rng.below(2) == 0, rng.below(2) == 0)
  match move {
    :first => (copy self, @inserted(at, [:curl(rng.below(@strands), a)]))
    :second => {
      strand = rng.below(@strands - 1)
      (copy self, @inserted(at, [:swap(strand, a), :swap(strand, not a)]))
    }
    :third => {
      // A strand slides over, under or between the two that cross. It would be caught if the middle
      // crossing differed from both of the others.
      (top, middle) = (rng.below(@strands - 2), if rng.below(2) == 0 { a } else { b })
      (
        @inserted(at, [:swap(top, a), :swap(top + 1, middle), :swap(top, b)]),
        @inserted(at, [:swap(top + 1, b), :swap(top, middle), :swap(top + 1, a)]),
      )
    }
  }
}

pub fn Plat.inserted(self, at: Int, steps: [Step]) -> Plat {
  Plat { strands: @strands, steps: @steps[..at] + steps + @steps[at..] }
}

const swap_lines: [Str] = [
  "---+ +-",
  "   | | ",
  " +-?-+ ",
  " | |   ",
  "-+ +---",
]

const curl_lines: [Str] = [
  " +---+ ",
  " |   | ",
  "-?-+ +-",
  " | |   ",
  " +-+   ",
]

// Strand n runs along line 4n + 2, counting from 0.
pub fn Plat.drawn(self) -> Text {
  var page = List<Text>()
  for row in 0..=4 * @strands {
    edge = "  +|||+ "[row % 8..row % 8 + 1]
    middle = @steps.map(step => step.line(row)).join("")
    page.push("{edge}{plain_line(row)}{middle}{edge}")
  }

  page.map(line => line.trim_end()).join("\n")
}

fn plain_line(row: Int) -> Str {
  if row % 4 == 2 { "-------" } else { "       " }
}

fn Step.line(self, row: Int) -> Text {
  (line, is_bar_on_top) = match self {
    :swap(strand, is_bar) => (swap_lines.get(row - 4 * strand - 2), is_bar)
    :curl(strand, is_bar) => (curl_lines.get(row - 4 * strand), is_bar)
  }

  (line else plain_line(row)).replace("?", if is_bar_on_top { "|" } else { "-" })
}

// Turns a page a quarter turn clockwise.
pub fn turned(page: Str) -> Text {
  lines = page.lines().reversed()
  width = lines.map(line => line.size).max() else 0
  var columns = List.filled(width, Text(""))
  for line in lines {
    for at, edit column in columns {
      column.push(match line.get(at) else ' ' {
        '-' => '|'
        '|' => '-'
        '+' => '+'
        else => ' '
      })
    }
  }

  columns.map(column => column.trim_end()).join("\n")
}

// Shows a page's mirror image.
pub fn mirrored(page: Str) -> Text { page.lines().reversed().join("\n") }
