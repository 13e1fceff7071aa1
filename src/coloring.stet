// Counts the ways to color a code's arcs in three colors, so that the three arcs at each crossing
// all match or all differ. An arc runs from one gap to the next.
import big
import ./code { Code, coloring_count }
import ./equations { System }

// The count is always a power of three, and 40 separate loops would already overflow an Int.
pub data Count { power_of_three: Size }

pub fn Count.decimal(self) -> Text { big.Nat.from_u64(3).pow(@power_of_three).decimal() }

// With the colors as 0, 1 and 2, three of them all match or all differ just when their sum is a
// multiple of 3. So the colorings are the solutions of one equation for each crossing.
pub fn count(traced: Code) -> Count {
  // The definition tries every choice of colors, so tests can only afford it on small codes.
  tested claim if traced.signs.size + traced.loops.size <= 7 {
    3.power(result.power_of_three) == coloring_count(traced.loops, traced.signs.size)
  }

  var arcs_at = List.filled(traced.signs.size, List<Size>()), arc_count: Size = 0
  for visits in traced.loops {
    // A loop with no gaps is one arc. In any other, the last gap leads back to the first arc.
    arcs_in_loop = max(visits.count(visit => visit.level == :under), 1)
    var arc: Size = 0
    for visit in visits {
      arcs_at[visit.crossing].push(arc_count + arc)
      if visit.level == :under {
        arc = (arc + 1) % arcs_in_loop
        arcs_at[visit.crossing].push(arc_count + arc)
      }
    }

    arc_count += arcs_in_loop
  }

  var system = System.new(arc_count)
  for arcs in arcs_at { system.add_zero_sum(arcs) }
  Count { power_of_three: system.free_unknowns() }
}
