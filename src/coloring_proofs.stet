// Why removing one twist leaves the coloring count as it was. In any coloring, the twist's crossing
// has the color of the strand that runs into it, and the strand leaves with that color. So each
// coloring of the shorter code comes from exactly one coloring of the longer. None of this runs.
part of code

spec fn untwisted_at(loops: [List<Visit>], index: Int, at: Int) -> [List<Visit>] {
  require 0 <= index < loops.size, is_twist(loops[index], at)

  loops.with_item_at(index, without_twist(loops[index], at))
}

spec fn can_untwist(loops: [List<Visit>], crossing_count: Size, index: Int, at: Int) -> Bool {
  is_paired(loops, crossing_count) and 0 <= index < loops.size and is_twist(loops[index], at)
}

proof fn removal_keeps_count(loops: [List<Visit>], crossing_count: Size, index: Int, at: Int) {
  require can_untwist(loops, crossing_count, index, at)
  claim coloring_count(untwisted_at(loops, index, at), crossing_count)
    == coloring_count(loops, crossing_count)

  removal_drops_one_crossing(loops, crossing_count, index, at)
  choice = range_list(0, crossing_count + loops.size).map(_ => Color.red)
  same_ways_once_open(loops, crossing_count, index, at, choice, choice.size)
}

// The two codes have as many colorings, once the twist's crossing is among the open positions.
proof fn same_ways_once_open(
  loops: [List<Visit>],
  crossing_count: Size,
  index: Int,
  at: Int,
  choice: [Color],
  open: Int,
) {
  require can_untwist(loops, crossing_count, index, at)
  require loops[index][at].crossing < open <= choice.size
  claim ways(untwisted_at(loops, index, at), crossing_count, choice, open)
    == ways(loops, crossing_count, choice, open)
  decreases open

  if loops[index][at].crossing == open - 1 {
    same_ways_before_open(loops, crossing_count, index, at, choice, open - 1)
  } else {
    last = open - 1
    same_ways_once_open(loops, crossing_count, index, at, choice.with_item_at(last, :red), last)
    same_ways_once_open(loops, crossing_count, index, at, choice.with_item_at(last, :green), last)
    same_ways_once_open(loops, crossing_count, index, at, choice.with_item_at(last, :blue), last)
  }
}

// Adds up the ways for each color at one more position.
spec fn ways_varying(
  loops: [List<Visit>],
  crossing_count: Size,
  choice: [Color],
  open: Int,
  position: Int,
) -> Int {
  require 0 <= position < choice.size

  ways(loops, crossing_count, choice.with_item_at(position, :red), open)
    + ways(loops, crossing_count, choice.with_item_at(position, :green), open)
    + ways(loops, crossing_count, choice.with_item_at(position, :blue), open)
}

proof fn same_ways_before_open(
  loops: [List<Visit>],
  crossing_count: Size,
  index: Int,
  at: Int,
  choice: [Color],
  open: Int,
) {
  require can_untwist(loops, crossing_count, index, at)
  require 0 <= open <= loops[index][at].crossing < choice.size
  claim ways_varying(
    untwisted_at(loops, index, at),
    crossing_count,
    choice,
    open,
    loops[index][at].crossing,
  ) == ways_varying(loops, crossing_count, choice, open, loops[index][at].crossing)
  decreases open

  if open == 0 {
    one_color_fits(loops, crossing_count, index, at, choice, :red)
    one_color_fits(loops, crossing_count, index, at, choice, :green)
    one_color_fits(loops, crossing_count, index, at, choice, :blue)
  } else {
    last = open - 1
    same_ways_before_open(loops, crossing_count, index, at, choice.with_item_at(last, :red), last)
    same_ways_before_open(loops, crossing_count, index, at, choice.with_item_at(last, :green), last)
    same_ways_before_open(loops, crossing_count, index, at, choice.with_item_at(last, :blue), last)
  }
}

// The color of the strand that runs into a twist.
spec fn entering(visits: [Visit], at: Int, choice: [Color], start: Color) -> Color {
  if 0 <= at < visits.size - 1 { carried(visits[..at], choice, start) else start } else { start }
}

// With the other colors fixed, the longer code needs the entering color at the twist, and the
// shorter code needs red there. They agree about everything else.
proof fn one_color_fits(
  loops: [List<Visit>],
  crossing_count: Size,
  index: Int,
  at: Int,
  choice: [Color],
  color: Color,
) {
  require can_untwist(loops, crossing_count, index, at), loops[index][at].crossing < choice.size

  spec twist = loops[index][at].crossing
  spec shorter = untwisted_at(loops, index, at)
  spec tried = choice.with_item_at(twist, color)
  spec plain = choice.with_item_at(twist, :red)
  spec start = chosen(choice, crossing_count + index)
  claim is_coloring(shorter, crossing_count, tried)
    == (color == :red and is_coloring(shorter, crossing_count, plain))
  claim is_coloring(loops, crossing_count, tried)
    == (color == entering(loops[index], at, choice, start)
      and is_coloring(shorter, crossing_count, plain))

  removal_drops_one_crossing(loops, crossing_count, index, at)
  prove every other, visits in shorter { avoids(visits, twist) } by {
    unvisited_is_avoided(shorter, twist, other)
  }

  prove every other, visits in shorter {
    closes(visits, tried, chosen(tried, crossing_count + other))
      == closes(visits, plain, chosen(plain, crossing_count + other))
  } by {
    carried_ignores(visits, choice, twist, color, chosen(choice, crossing_count + other))
  }

  twist_closes(loops[index], at, choice, color, start)
  prove times(loops, Visit { crossing: twist, level: :over }) == 1
}

proof fn unvisited_is_avoided(loops: [List<Visit>], crossing: Size, index: Int) {
  require 0 <= index < loops.size
  require times(loops, Visit { crossing, level: :over }) == 0
  require times(loops, Visit { crossing, level: :under }) == 0
  claim avoids(loops[index], crossing)
}

// The loop that has the twist closes just when the twist has the entering color, and the loop
// closes without it.
proof fn twist_closes(visits: [Visit], at: Int, choice: [Color], color: Color, start: Color) {
  require is_twist(visits, at), visits[at].crossing < choice.size
  require visits[at].level != visits[next_position(visits, at)].level
  require avoids(without_twist(visits, at), visits[at].crossing)
  claim closes(visits, choice.with_item_at(visits[at].crossing, color), start)
    == (color == entering(visits, at, choice, start)
      and closes(without_twist(visits, at), choice, start))

  twist = visits[at].crossing
  tried = choice.with_item_at(twist, color)
  if at == visits.size - 1 {
    inside = visits[1..at]
    entered = past(visits[0], tried, start)
    carried_joins([visits[0]], inside, tried, start)
    prove carried([visits[0]], tried, start) == entered
    carried_ignores(inside, choice, twist, color, entered)
    carried_stays_none(inside, choice)
    prove carried(visits, tried, start) == past(visits[at], tried, carried(inside, choice, entered))
  } else {
    before = visits[..at]
    after = visits[at + 2..]

    entered = carried(before, choice, start)
    prove carried(visits[..at + 1], tried, start) == past(visits[at], tried, entered)

    // Over and then under, or under and then over, only the twist's own color gets through.
    prove past(visits[at + 1], tried, past(visits[at], tried, entered))
      == if entered == some(color) { entered } else { none }
    carried_joins(visits[..at + 2], after, tried, start)
    carried_joins(before, after, choice, start)
    carried_stays_none(after, choice)
  }
}

proof fn carried_joins(first: [Visit], second: [Visit], choice: [Color], start: Color?) {
  claim carried(first + second, choice, start)
    == carried(second, choice, carried(first, choice, start))
}

proof fn carried_stays_none(visits: [Visit], choice: [Color]) {
  claim carried(visits, choice, none) is none
}

proof fn carried_ignores(
  visits: [Visit],
  choice: [Color],
  crossing: Int,
  color: Color,
  start: Color?,
) {
  require 0 <= crossing < choice.size, avoids(visits, crossing)
  claim carried(visits, choice.with_item_at(crossing, color), start)
    == carried(visits, choice, start)
}
