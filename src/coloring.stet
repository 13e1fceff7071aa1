// Counts the ways to color a code's arcs in three colors, so that the three arcs at each crossing
// all match or all differ. An arc runs from one gap to the next.
import big
import ./choices { all_choices }
import ./code {
  Code, Color, Visit, carried, chosen, closes, color_after, coloring_count, is_coloring, is_paired,
  meets, past, times, ways,
}
import ./equations { System }

part arc_proofs

// The count is always a power of three, and 40 separate loops would already overflow an Int.
pub data Count { power_of_three: Size }

pub fn Count.decimal(self) -> Text {
  claim result == decimal(3.power(@power_of_three))

  proof powers_agree(@power_of_three)
  big.Nat.from_u64(3).pow(@power_of_three).decimal()
}

proof fn powers_agree(exponent: Size) { claim big.power(3, exponent) == 3.power(exponent) }

// With the colors as 0, 1 and 2, three of them all match or all differ just when their sum is a
// multiple of 3. So the colorings are the solutions of one equation for each crossing.
pub fn count(traced: Code) -> Count {
  claim 3.power(result.power_of_three) == coloring_count(traced.loops, traced.signs.size)

  (found, arc_count) = number_arcs(traced)
  var system = System.new(arc_count)
  for crossing, arcs in found {
    invariant system.unknown_count() == arc_count
    invariant every colors in all_choices(arc_count) {
      system.is_solved_by(colors) == every done in 0..crossing { adds_up(found[done], colors) }
    }

    // A twist that was removed has no arcs.
    (some(over), some((before, after))) = (arcs.over, arcs.under) else continue
    system.add_zero_sum([over, before, after])
  }

  prove every colors in all_choices(arc_count) {
    system.is_solved_by(colors) == is_arc_coloring(traced.loops, colors)
  } by {
    sums_are_the_rule(traced.loops, traced.signs.size, found, colors)
  }

  proof arcs_have_the_same_count(traced.loops, traced.signs.size)
  Count { power_of_three: system.free_unknowns() }
}

// The arc on top of a crossing, and the ones before and after its gap.
type Arcs { over: Size? = none, under: (Size, Size)? = none }

// Returns the arcs at each crossing, and how many there are in all.
fn number_arcs(traced: Code) -> (List<Arcs>, Size) {
  claim are_noted(traced.loops, result.0, traced.loops.size, 0)
  claim result.1 == arcs_in_all(traced.loops)

  proof code.visits_are_distinct(traced.loops, traced.signs.size)
  var found = List.filled(traced.signs.size, Arcs {}), arc_count: Size = 0
  for index, visits in traced.loops {
    invariant arc_count == arcs_in_all(traced.loops[..index])

    // A loop with no gaps is one arc. In any other, the last gap leads back to the first arc.
    arcs_in_loop = max(visits.count(visit => visit.level == :under), 1)
    var arc: Size = 0
    for at, visit in visits {
      invariant are_noted(traced.loops, found, index, at)
      invariant arc == arc_within(visits, at)

      proof arc_one_further(visits, at)
      match visit.level {
        :over => found[visit.crossing].over = arc_count + arc
        :under => {
          next = (arc + 1) % arcs_in_loop
          found[visit.crossing].under = (arc_count + arc, arc_count + next)
          arc = next
        }
      }
    }

    arc_count += arcs_in_loop
  }

  (found, arc_count)
}
