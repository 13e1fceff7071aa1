// Why a code has as many colorings as there are ways to color its numbered arcs. The definition
// chooses colors for crossings and loops, and each such choice matches one coloring of the arcs.
// None of this runs.
part of coloring

spec fn gap_count(visits: [Visit]) -> Int { visits.count(visit => visit.level == :under) }
spec fn arcs_in(visits: [Visit]) -> Int { max(gap_count(visits), 1) }
spec fn arcs_in_all(loops: [List<Visit>]) -> Int { loops.sum(visits => arcs_in(visits)) }

// The arc that a loop is on after its first `at` visits, counting from the loop's own first arc.
spec fn arc_within(visits: [Visit], at: Int) -> Int {
  require 0 <= at <= visits.size
  claim 0 <= result < arcs_in(visits)

  if gap_count(visits[..at]) == gap_count(visits) { 0 } else { gap_count(visits[..at]) }
}

spec fn is_place(loops: [List<Visit>], index: Int, at: Int) -> Bool {
  0 <= index < loops.size and 0 <= at <= loops[index].size
}

spec fn arc_at(loops: [List<Visit>], index: Int, at: Int) -> Int {
  require is_place(loops, index, at)
  claim 0 <= result < arcs_in_all(loops)

  arcs_in_all(loops[..index]) + arc_within(loops[index], at)
}

spec fn color_at(loops: [List<Visit>], arc_colors: [Color], index: Int, at: Int) -> Color {
  require is_place(loops, index, at)

  chosen(arc_colors, arc_at(loops, index, at))
}

// At each crossing, the arc that leaves the gap has the color that the other two call for.
spec fn is_arc_coloring(loops: [List<Visit>], arc_colors: [Color]) -> Bool {
  every upper, overs in loops {
    every over_at, over in overs {
      every lower, unders in loops {
        every under_at, under in unders {
          if over.level == :over and under.level == :under and over.crossing == under.crossing {
            color_at(loops, arc_colors, lower, under_at + 1) == color_after(
              color_at(loops, arc_colors, lower, under_at),
              color_at(loops, arc_colors, upper, over_at),
            )
          }
        }
      }
    }
  }
}

spec data Place { index: Int, at: Int }

// Returns some place that's on this arc.
spec fn place_on(loops: [List<Visit>], arc: Int) -> Place {
  require 0 <= arc < arcs_in_all(loops)
  claim is_place(loops, result.index, result.at) and arc_at(loops, result.index, result.at) == arc
  decreases loops.size

  earlier = loops[..loops.size - 1]
  if arc < arcs_in_all(earlier) { return place_on(earlier, arc) }
  Place { index: earlier.size, at: after_gaps(loops[earlier.size], arc - arcs_in_all(earlier)) }
}

spec fn after_gaps(visits: [Visit], gaps: Int) -> Int {
  require 0 <= gaps <= gap_count(visits)
  claim 0 <= result <= visits.size and gap_count(visits[..result]) == gaps
  decreases visits.size

  if gaps == gap_count(visits) { visits.size } else { after_gaps(visits[..visits.size - 1], gaps) }
}

spec fn carried_to(
  loops: [List<Visit>],
  crossing_count: Size,
  choice: [Color],
  index: Int,
  at: Int,
) -> Color? {
  require is_place(loops, index, at)

  carried(loops[index][..at], choice, chosen(choice, crossing_count + index))
}

spec fn arc_color(loops: [List<Visit>], crossing_count: Size, choice: [Color], arc: Int) -> Color {
  if not 0 <= arc < arcs_in_all(loops) { return :red }
  place = place_on(loops, arc)
  carried_to(loops, crossing_count, choice, place.index, place.at) else :red
}

spec fn to_arc_colors(loops: [List<Visit>], crossing_count: Size, choice: [Color]) -> [Color] {
  range_list(0, arcs_in_all(loops)).map(arc => arc_color(loops, crossing_count, choice, arc))
}

spec fn over_place(loops: [List<Visit>], crossing: Int) -> Place? {
  claim if result is some(place) {
    0 <= place.index < loops.size
      and 0 <= place.at < loops[place.index].size
      and loops[place.index][place.at].crossing == crossing
      and loops[place.index][place.at].level == :over
  } else {
    every visits in loops { not meets(visits, crossing, :over) }
  }

  index = try loops.find_where(visits => meets(visits, crossing, :over))
  at = try loops[index].find_where(visit => visit.crossing == crossing and visit.level == :over)
  Place { index, at }
}

spec fn choice_at(
  loops: [List<Visit>],
  crossing_count: Size,
  arc_colors: [Color],
  position: Int,
) -> Color {
  if crossing_count <= position < crossing_count + loops.size {
    return color_at(loops, arc_colors, position - crossing_count, 0)
  }

  place = over_place(loops, position) else return :red
  color_at(loops, arc_colors, place.index, place.at)
}

spec fn to_choice(loops: [List<Visit>], crossing_count: Size, arc_colors: [Color]) -> [Color] {
  range_list(0, crossing_count + loops.size)
    .map(position => choice_at(loops, crossing_count, arc_colors, position))
}

proof fn arc_one_further(visits: [Visit], at: Int) {
  require 0 <= at < visits.size
  claim arc_within(visits, at + 1)
    == (arc_within(visits, at) + Int(visits[at].level == :under)) % arcs_in(visits)
  claim visits[at].level == :under or arc_within(visits, at + 1) == arc_within(visits, at)
}

// A color is only changed by a gap.
proof fn same_color_between_gaps(
  visits: [Visit],
  choice: [Color],
  start: Color,
  from: Int,
  to: Int,
) {
  require 0 <= from <= to <= visits.size, carried(visits[..to], choice, start) is not none
  claim carried(visits[..from], choice, start) is not none
  claim gap_count(visits[..from]) <= gap_count(visits[..to])
  claim if gap_count(visits[..from]) == gap_count(visits[..to]) {
    carried(visits[..from], choice, start) == carried(visits[..to], choice, start)
  }

  decreases to

  if from < to { same_color_between_gaps(visits, choice, start, from, to - 1) }
}

proof fn same_color_on_arc(
  visits: [Visit],
  choice: [Color],
  start: Color,
  first: Int,
  second: Int,
) {
  require closes(visits, choice, start), 0 <= first <= visits.size, 0 <= second <= visits.size
  require arc_within(visits, first) == arc_within(visits, second)
  claim carried(visits[..first], choice, start) == carried(visits[..second], choice, start)
  claim carried(visits[..first], choice, start) is not none

  same_color_between_gaps(visits, choice, start, first, visits.size)
  same_color_between_gaps(visits, choice, start, second, visits.size)
  same_color_between_gaps(visits, choice, start, 0, first)
  same_color_between_gaps(visits, choice, start, 0, second)
  same_color_between_gaps(visits, choice, start, min(first, second), max(first, second))
}

proof fn later_loops_have_later_arcs(loops: [List<Visit>], first: Int, second: Int) {
  require 0 <= first < loops.size, 0 <= second < loops.size
  claim if first < second {
    arcs_in_all(loops[..first]) + arcs_in(loops[first]) <= arcs_in_all(loops[..second])
  }
}

proof fn coloring_agrees_at(
  loops: [List<Visit>],
  crossing_count: Size,
  choice: [Color],
  index: Int,
  at: Int,
) {
  require is_coloring(loops, crossing_count, choice), is_place(loops, index, at)
  claim carried_to(loops, crossing_count, choice, index, at)
    == some(color_at(loops, to_arc_colors(loops, crossing_count, choice), index, at))

  place = place_on(loops, arc_at(loops, index, at))
  later_loops_have_later_arcs(loops, index, place.index)
  same_color_on_arc(loops[index], choice, chosen(choice, crossing_count + index), at, place.at)
}

// What the colors on each side of a visit have to do with the color that's chosen for its crossing.
spec fn fits_visit(
  loops: [List<Visit>],
  choice: [Color],
  arc_colors: [Color],
  index: Int,
  at: Int,
) -> Bool {
  require 0 <= index < loops.size, 0 <= at < loops[index].size

  past(loops[index][at], choice, color_at(loops, arc_colors, index, at))
    == some(color_at(loops, arc_colors, index, at + 1))
}

proof fn coloring_gives_arcs(loops: [List<Visit>], crossing_count: Size, choice: [Color]) {
  require is_coloring(loops, crossing_count, choice), choice.size == crossing_count + loops.size

  spec arc_colors = to_arc_colors(loops, crossing_count, choice)
  claim is_arc_coloring(loops, arc_colors)
  claim to_choice(loops, crossing_count, arc_colors) == choice

  prove every index, visits in loops {
    every at in 0..visits.size { fits_visit(loops, choice, arc_colors, index, at) }
  } by {
    coloring_agrees_at(loops, crossing_count, choice, index, at)
    coloring_agrees_at(loops, crossing_count, choice, index, at + 1)
  }

  prove every position in 0..choice.size {
    choice_at(loops, crossing_count, arc_colors, position) == choice[position]
  } by {
    if position >= crossing_count {
      coloring_agrees_at(loops, crossing_count, choice, position - crossing_count, 0)
    } else if over_place(loops, position) is some(place) {
      prove fits_visit(loops, choice, arc_colors, place.index, place.at)
    } else {
      prove times(loops, Visit { crossing: position, level: :over }) == 0
    }
  }
}

proof fn arcs_fit_visit(
  loops: [List<Visit>],
  crossing_count: Size,
  arc_colors: [Color],
  index: Int,
  at: Int,
) {
  require is_paired(loops, crossing_count), is_arc_coloring(loops, arc_colors)
  require 0 <= index < loops.size, 0 <= at < loops[index].size
  claim fits_visit(loops, to_choice(loops, crossing_count, arc_colors), arc_colors, index, at)

  visit = loops[index][at]
  code.visits_are_distinct(loops, crossing_count)
  code.has_both_visits(loops, crossing_count, index, at)
  if over_place(loops, visit.crossing) is some(place) {
    prove chosen(to_choice(loops, crossing_count, arc_colors), visit.crossing)
      == color_at(loops, arc_colors, place.index, place.at)
  }
}

proof fn arcs_agree_at(
  loops: [List<Visit>],
  crossing_count: Size,
  arc_colors: [Color],
  index: Int,
  at: Int,
) {
  require is_paired(loops, crossing_count),
    is_arc_coloring(loops, arc_colors),
    is_place(loops, index, at)

  spec choice = to_choice(loops, crossing_count, arc_colors)
  claim carried_to(loops, crossing_count, choice, index, at)
    == some(color_at(loops, arc_colors, index, at))

  decreases at

  if at > 0 {
    arcs_agree_at(loops, crossing_count, arc_colors, index, at - 1)
    arcs_fit_visit(loops, crossing_count, arc_colors, index, at - 1)
  }
}

proof fn arcs_give_coloring(loops: [List<Visit>], crossing_count: Size, arc_colors: [Color]) {
  require is_paired(loops, crossing_count), is_arc_coloring(loops, arc_colors)
  require arc_colors.size == arcs_in_all(loops)

  spec choice = to_choice(loops, crossing_count, arc_colors)
  claim is_coloring(loops, crossing_count, choice)
  claim to_arc_colors(loops, crossing_count, choice) == arc_colors

  prove every index, visits in loops {
    closes(visits, choice, chosen(choice, crossing_count + index))
  } by {
    arcs_agree_at(loops, crossing_count, arc_colors, index, visits.size)
    prove arc_at(loops, index, visits.size) == arc_at(loops, index, 0)
  }

  prove every arc in 0..arc_colors.size {
    arc_color(loops, crossing_count, choice, arc) == arc_colors[arc]
  }
}

// Counts the colorings among the choices that have `open` colors of any kind, and then this ending.
spec fn ending_in(loops: [List<Visit>], crossing_count: Size, open: Int, ending: [Color]) -> Int {
  all_choices(open).count(start => is_coloring(loops, crossing_count, start + ending))
}

proof fn longer_ending(
  loops: [List<Visit>],
  crossing_count: Size,
  open: Int,
  color: Color,
  ending: [Color],
) {
  claim ending_in(loops, crossing_count, open, [color] + ending)
    == all_choices(open)
      .map(start => start + [color])
      .count(start => is_coloring(loops, crossing_count, start + ending))
}

proof fn ways_are_listed(loops: [List<Visit>], crossing_count: Size, choice: [Color], open: Int) {
  require 0 <= open <= choice.size
  claim ways(loops, crossing_count, choice, open)
    == ending_in(loops, crossing_count, open, choice[open..])
  decreases open

  if open > 0 {
    last = open - 1
    ending = choice[open..]
    prove every color: Color {
      ways(loops, crossing_count, choice.with_item_at(last, color), last)
        == ending_in(loops, crossing_count, last, [color] + ending)
    } by {
      ways_are_listed(loops, crossing_count, choice.with_item_at(last, color), last)
    }

    longer_ending(loops, crossing_count, last, :red, ending)
    longer_ending(loops, crossing_count, last, :green, ending)
    longer_ending(loops, crossing_count, last, :blue, ending)
  }
}

proof fn arcs_have_the_same_count(loops: [List<Visit>], crossing_count: Size) {
  require is_paired(loops, crossing_count)
  claim coloring_count(loops, crossing_count)
    == all_choices(arcs_in_all(loops)).count(arc_colors => is_arc_coloring(loops, arc_colors))

  size = crossing_count + loops.size
  ways_are_listed(loops, crossing_count, range_list(0, size).map(_ => Color.red), size)

  prove every choice in all_choices(size) {
    if is_coloring(loops, crossing_count, choice) {
      is_arc_coloring(loops, to_arc_colors(loops, crossing_count, choice))
        and to_choice(loops, crossing_count, to_arc_colors(loops, crossing_count, choice)) == choice
    }
  } by {
    coloring_gives_arcs(loops, crossing_count, choice)
  }

  choices.count_is_at_most(
    size,
    choice => is_coloring(loops, crossing_count, choice),
    arcs_in_all(loops),
    arc_colors => is_arc_coloring(loops, arc_colors),
    choice => to_arc_colors(loops, crossing_count, choice),
    arc_colors => to_choice(loops, crossing_count, arc_colors),
  )

  prove every arc_colors in all_choices(arcs_in_all(loops)) {
    if is_arc_coloring(loops, arc_colors) {
      is_coloring(loops, crossing_count, to_choice(loops, crossing_count, arc_colors))
        and to_arc_colors(loops, crossing_count, to_choice(loops, crossing_count, arc_colors))
          == arc_colors
    }
  } by {
    arcs_give_coloring(loops, crossing_count, arc_colors)
  }

  choices.count_is_at_most(
    arcs_in_all(loops),
    arc_colors => is_arc_coloring(loops, arc_colors),
    size,
    choice => is_coloring(loops, crossing_count, choice),
    arc_colors => to_choice(loops, crossing_count, arc_colors),
    choice => to_arc_colors(loops, crossing_count, choice),
  )
}

// The list has the arcs that this visit is on.
spec fn is_noted(loops: [List<Visit>], found: [Arcs], index: Int, at: Int) -> Bool {
  require 0 <= index < loops.size, 0 <= at < loops[index].size

  visit = loops[index][at]
  arcs = found.get(visit.crossing) else return false
  match visit.level {
    :over => arcs.over is some(over) and over == arc_at(loops, index, at)
    :under => {
      arcs.under is some((before, after))
        and before == arc_at(loops, index, at)
        and after == arc_at(loops, index, at + 1)
    }
  }
}

// The list has the arcs of every visit before this place, and nothing for a removed crossing.
spec fn are_noted(loops: [List<Visit>], found: [Arcs], end_index: Int, end_at: Int) -> Bool {
  (every index, visits in loops {
    every at in 0..visits.size {
      if index < end_index or (index == end_index and at < end_at) {
        is_noted(loops, found, index, at)
      }
    }
  })
    and every crossing, arcs in found {
      arcs.over is none or over_place(loops, crossing) is not none
    }
}

spec fn adds_up(arcs: Arcs, arc_colors: [Color]) -> Bool {
  (some(over), some((before, after))) = (arcs.over, arcs.under) else return true
  (Int(chosen(arc_colors, over)) + Int(chosen(arc_colors, before)) + Int(chosen(arc_colors, after)))
      % 3
    == 0
}

proof fn sum_is_the_rule(before: Color, over: Color, after: Color) {
  claim (after == color_after(before, over)) == ((Int(over) + Int(before) + Int(after)) % 3 == 0)
}

proof fn sums_are_the_rule(
  loops: [List<Visit>],
  crossing_count: Size,
  found: [Arcs],
  arc_colors: [Color],
) {
  require is_paired(loops, crossing_count), are_noted(loops, found, loops.size, 0)
  claim is_arc_coloring(loops, arc_colors) == every arcs in found { adds_up(arcs, arc_colors) }

  prove every before: Color, over: Color, after: Color {
    (after == color_after(before, over)) == ((Int(over) + Int(before) + Int(after)) % 3 == 0)
  } by {
    sum_is_the_rule(before, over, after)
  }

  if is_arc_coloring(loops, arc_colors) {
    prove every crossing, arcs in found { adds_up(arcs, arc_colors) } by {
      if over_place(loops, crossing) is some(place) {
        code.has_both_visits(loops, crossing_count, place.index, place.at)
      }
    }
  }
}
