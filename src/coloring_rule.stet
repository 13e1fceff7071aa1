// What a three-coloring of a code is, and how many there are. This is the definition that claims
// use. It tries every choice and never runs, while coloring.stet finds the number quickly.
part of code

pub type Color = red | green | blue

// The color of the arc that leaves a gap, given the one that came in and the one on top.
pub spec fn color_after(before: Color, over: Color) -> Color {
  claim every after: Color {
    (after == result) == (all_match(before, over, after) or all_differ(before, over, after))
  }

  if before == over { return before }
  if before != :red and over != :red { return :red }
  if before != :green and over != :green { :green } else { :blue }
}

pub spec fn all_match(a: Color, b: Color, c: Color) -> Bool { a == b and b == c }
pub spec fn all_differ(a: Color, b: Color, c: Color) -> Bool { a != b and b != c and c != a }

// A choice of colors has one for the arc on top of each crossing, and then one for the arc where
// each loop starts. Those settle all the other arcs.
pub spec fn chosen(choice: [Color], position: Int) -> Color { choice.get(position) else :red }

// Carries a color along some visits, and returns the one that it ends with. Returns none if it's on
// top of a crossing for which another color was chosen.
pub spec fn carried(visits: [Visit], choice: [Color], start: Color?) -> Color? {
  last = visits.last() else return start
  past(last, choice, carried(visits[..visits.size - 1], choice, start))
}

pub spec fn past(visit: Visit, choice: [Color], color: Color?) -> Color? {
  before = try color
  over = chosen(choice, visit.crossing)
  match visit.level {
    :over => if before == over { before } else { none }
    :under => color_after(before, over)
  }
}

pub spec fn closes(visits: [Visit], choice: [Color], start: Color) -> Bool {
  carried(visits, choice, start) == some(start)
}

// Each loop comes back to the color that it started with. A crossing that has been removed has no
// arc on top, so only red counts for it, or each coloring would be counted three times.
pub spec fn is_coloring(loops: [List<Visit>], crossing_count: Size, choice: [Color]) -> Bool {
  (every index, visits in loops {
    closes(visits, choice, chosen(choice, crossing_count + index))
  })
    and every crossing in 0..crossing_count {
      if times(loops, Visit { crossing, level: :over }) == 0 { chosen(choice, crossing) == :red }
    }
}

// Counts the colorings among all the ways to change the first `open` colors of a choice.
pub spec fn ways(loops: [List<Visit>], crossing_count: Size, choice: [Color], open: Int) -> Int {
  decreases open

  if not 0 < open <= choice.size { return Int(is_coloring(loops, crossing_count, choice)) }
  ways(loops, crossing_count, choice.with_item_at(open - 1, :red), open - 1)
    + ways(loops, crossing_count, choice.with_item_at(open - 1, :green), open - 1)
    + ways(loops, crossing_count, choice.with_item_at(open - 1, :blue), open - 1)
}

pub spec fn coloring_count(loops: [List<Visit>], crossing_count: Size) -> Int {
  choice = range_list(0, crossing_count + loops.size).map(_ => Color.red)
  ways(loops, crossing_count, choice, choice.size)
}
