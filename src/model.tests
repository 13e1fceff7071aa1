// Random drawings, and a slow and obvious account of what they hold. This calls none of the
// program's code.
import random

pub type GridSize = Int where 2 <= it <= 9

// These are for tests that read a drawing again for each change to it, and so need smaller ones.
pub type SmallSize = Int where 2 <= it <= 6
pub type TinySize = Int where 2 <= it <= 5

// The styles that a corner can be typed in.
pub table Corners | mark: Str {
  plus            | "+"
  dash            | "-"
  bar             | "|"
  blank           | " "
}

// Returns the page with each + in this style.
pub fn Corners.applied_to(self, page: Str) -> Text { page.replace("+", @mark) }

// A grid diagram, in which every knot and link can be drawn. Each row and each column has two
// corners, which a straight strand joins.
pub data Grid {
  columns: List<(Int, Int)>,       // where each row's corners are
  dashes_on_top: Set<(Int, Int)>,  // the (row, column) places where a bar would go underneath
}

pub fn Grid.random(size: Int, seed: u64) -> Grid {
  var rng = random.new(seed)
  var first = List.filled_by(size, i => Int(i)), second = List.filled_by(size, i => Int(i))
  rng.shuffle(edit first)
  while first.any(row => first[row] == second[row]) { rng.shuffle(edit second) }

  var dashes_on_top = Set<(Int, Int)>()
  for row in 0..size {
    for column in 0..size {
      if rng.below(2) == 0 { dashes_on_top.add((row, column)) }
    }
  }

  Grid { columns: List.filled_by(size, row => (first[row], second[row])), dashes_on_top }
}

fn Grid.has_corner(self, row: Int, column: Int) -> Bool {
  @columns[row].0 == column or @columns[row].1 == column
}

// Returns the rows that have a column's corners.
fn Grid.rows(self, column: Int) -> (Int, Int) {
  rows = List.filled_by(@columns.size, i => Int(i)).filter(row => @has_corner(row, column))
  (rows[0], rows[1])
}

fn is_between(n: Int, ends: (Int, Int)) -> Bool { min(ends.0, ends.1) < n < max(ends.0, ends.1) }

fn Grid.has_crossing(self, row: Int, column: Int) -> Bool {
  is_between(column, @columns[row]) and is_between(row, @rows(column))
}

// Returns the diagram with the other strand on top at this place.
pub fn Grid.switched(self, row: Int, column: Int) -> Grid {
  var other = copy self
  if not other.dashes_on_top.swap_remove((row, column)) { other.dashes_on_top.add((row, column)) }
  other
}

// Returns the same strands, woven over and under like a basket's.
pub fn Grid.woven(self) -> Grid {
  dashes_on_top = Set.of(@crossings().filter(((row, column)) => (row + column) % 2 == 0))
  Grid { ..self, dashes_on_top }
}

// Draws the strands `spacing` characters apart, with `padding` blanks on each side of a crossing.
pub fn Grid.drawn(self, spacing: Int = 2, padding: Int = 0) -> Text {
  size = @columns.size
  var page = List.filled(size * spacing, List.filled(size * spacing, u8(' ')))
  for line in 0..size {
    (left, right) = @columns[line]
    for x in min(left, right) * spacing..max(left, right) * spacing {
      page[line * spacing][x] = '-'
    }

    (top, bottom) = @rows(line)
    for y in top * spacing..bottom * spacing { page[y][line * spacing] = '|' }
  }

  for row in 0..size {
    for column in 0..size {
      (y, x) = (row * spacing, column * spacing)
      if @has_corner(row, column) { page[y][x] = '+' }
      if not @has_crossing(row, column) { continue }

      is_dash = @dashes_on_top.has((row, column))
      for offset in -padding..=padding {
        if is_dash { page[y + offset][x] = ' ' } else { page[y][x + offset] = ' ' }
      }

      page[y][x] = if is_dash { '-' } else { '|' }
    }
  }

  page.map(line => line.trim_end().utf8_lossy()).join("\n")
}

// Draws the strands two characters apart, and widens each gap into the places beside it that are
// wanted, by their row and column on the page. A corner keeps both of its strokes.
pub fn Grid.drawn_with_blanks(self, is_wanted: fn(Int, Int) -> Bool) -> Text {
  var page = @drawn().lines().map(line => copy line.bytes)
  for (row, column) in @crossings() {
    for side in [-1, 1] {
      (down, right) = if @dashes_on_top.has((row, column)) { (side, 0) } else { (0, side) }
      (y, x) = (2 * row + down, 2 * column + right)
      if not @has_corner(row + down, column + right) and is_wanted(y, x) { page[y][x] = ' ' }
    }
  }

  page.map(line => line.utf8_lossy()).join("\n")
}

// Returns whether this mark is on top of a crossing with one blank beside it and one above or
// below, in a page from `drawn_with_blanks`. It then looks just like a corner that's drawn with
// that mark.
pub fn Grid.has_lookalike(self, page: Str, mark: Str) -> Bool {
  lines = page.lines()
  @crossings().any(((row, column)) => {
    (y, x) = (2 * row, 2 * column)
    lines[y][x..x + 1] == mark
      and (lines[y][x - 1] == ' ') != (lines[y][x + 1] == ' ')
      and (lines[y - 1][x] == ' ') != (lines[y + 1][x] == ' ')
  })
}

fn Grid.crossings(self) -> List<(Int, Int)> {
  @loops().flat_map(passes => passes.filter(pass => pass.is_over).map(pass => pass.place))
}

// One strand's way through a crossing. `east` and `north` give its direction.
pub data Pass { place: (Int, Int), is_over: Bool, east: Int, north: Int }

// Returns the passes of each loop, which starts from the left end of its top row.
pub fn Grid.loops(self) -> List<List<Pass>> {
  var loops = List<List<Pass>>(), done = Set<Int>()
  for top, ends in @columns {
    var passes = List<Pass>(), row = Int(top), column = min(ends.0, ends.1)
    if done.has(row) { continue }

    while not done.has(row) {
      done.add(row)
      goal = (@columns[row].0 + @columns[row].1 - column)
      east = (goal - column).sign()
      while column != goal {
        column += east
        is_over = @dashes_on_top.has((row, column))
        if @has_crossing(row, column) {
          passes.push(Pass { place: (row, column), is_over, east, north: 0 })
        }
      }

      next_row = @rows(column).0 + @rows(column).1 - row
      north = (row - next_row).sign()
      while row != next_row {
        row -= north
        is_over = not @dashes_on_top.has((row, column))
        if @has_crossing(row, column) {
          passes.push(Pass { place: (row, column), is_over, east: 0, north })
        }
      }
    }

    loops.push(passes)
  }

  loops
}

// The cross product of the upper strand's direction and the lower one's.
pub fn sign_at(loops: [List<Pass>], place: (Int, Int)) -> Int {
  here = loops.flat_map(passes => passes.filter(pass => pass.place == place))
  (over, under) = if here[0].is_over { (here[0], here[1]) } else { (here[1], here[0]) }
  over.east * under.north - over.north * under.east
}

// The code on one line, with a slash between loops.
pub fn Grid.written(self) -> Text {
  loops = @loops()
  var met = List<(Int, Int)>(), parts = List<Text>()
  for passes in loops {
    var words = List<Text>()
    for pass in passes {
      met.push_unique(pass.place)
      number = met.find(pass.place) else panic("it was just added")
      letter = if pass.is_over { "O" } else { "U" }
      symbol = if sign_at(loops, pass.place) > 0 { "+" } else { "-" }
      words.push("{letter}{number + 1}{symbol}")
    }

    parts.push(words.join(" "))
  }

  parts.join(" / ")
}

// For each pair of loops that cross, the two loops and half the sum of the signs between them.
pub fn Grid.linking_numbers(self) -> List<(Int, Int, Int)> {
  loops = @loops()
  var found = List<(Int, Int, Int)>()
  for first in 0..loops.size {
    for second in first + 1..loops.size {
      shared = loops[first].filter(pass => loops[second].any(other => other.place == pass.place))
      total = shared.sum(pass => sign_at(loops, pass.place))
      if not shared.is_empty() { found.push((first, second, total / 2)) }
    }
  }

  found
}

// Colors the strand after each pass in every possible way, and counts those that obey the rule.
pub fn Grid.colorings(self) -> Int {
  var total = 1, passes = List<Pass>(), previous = List<Int>()
  for each_loop in @loops() {
    if each_loop.is_empty() { total *= 3 }
    first = passes.size
    for at, pass in each_loop {
      passes.push(pass)
      previous.push(first + (at - 1).floor_mod(each_loop.size))
    }
  }

  partners = passes.map(pass => {
    passes.find_where(other => other.place == pass.place and other != pass) else panic("no partner")
  })

  var colors = List<Int>()
  total * completions(passes, previous, partners, edit colors)
}

fn completions(passes: [Pass], previous: [Int], partners: [Int], edit colors: List<Int>) -> Int {
  for at, after in colors {
    before = colors.get(previous[at]) else continue
    if passes[at].is_over {
      if before != after { return 0 }
    } else if colors.get(partners[at]) is some(over) {
      all_match = before == after and after == over
      all_differ = before != after and after != over and over != before
      if not (all_match or all_differ) { return 0 }
    }
  }

  if colors.size == passes.size { return 1 }

  var total = 0
  for color in 0..3 {
    colors.push(color)
    total += completions(passes, previous, partners, edit colors)
    _ = colors.pop()
  }

  total
}

// Returns another drawing of the same link. If bars are always on top, moving the top row to the
// bottom or the left column to the right doesn't change it (Cromwell's moves).
pub fn Grid.shifted(self, rows: Int, columns: Int) -> Grid {
  require @dashes_on_top.is_empty()

  size = @columns.size
  moved = List.filled_by(size, row => {
    (first, second) = @columns[(row + rows) % size]
    ((first + columns) % size, (second + columns) % size)
  })

  Grid { columns: moved, dashes_on_top: Set() }
}
