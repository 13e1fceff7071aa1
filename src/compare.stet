// Tells two knots or links apart, where their invariants allow it.
import ./code { Code, coloring_count }
import ./coloring
import ./linking

// What stays the same however a link is drawn. Nothing may go in here that depends on the number of
// crossings, the order of the loops or the way that each was followed.
pub data Invariants {
  loop_count: Size,
  colorings: coloring.Count,
  windings: List<Int>,  // the linking numbers that aren't 0, without their signs and in order
}

pub fn Invariants.of(traced: Code) -> Invariants {
  claim result.loop_count == traced.loops.size
  claim 3.power(result.colorings.power_of_three) == coloring_count(traced.loops, traced.signs.size)

  windings = linking.numbers(traced).map(pair => pair.number.abs()).filter(number => number != 0)
  Invariants {
    loop_count: traced.loops.size,
    colorings: coloring.count(traced),
    windings: windings.sorted(),
  }
}

pub type Property = loop_count | colorings | windings

// There's no case for "the same", since different knots can share all of these invariants.
pub type Verdict = different(List<Property>) | inconclusive

pub fn judge(first: Invariants, second: Invariants) -> Verdict {
  claim (result is :inconclusive) == (first == second)
  claim if result is :different(reasons) {
    reasons.has(:loop_count) == (first.loop_count != second.loop_count)
      and reasons.has(:colorings) == (first.colorings != second.colorings)
      and reasons.has(:windings) == (first.windings != second.windings)
  }

  var reasons = List<Property>()
  if first.loop_count != second.loop_count { reasons.push(:loop_count) }
  if first.colorings != second.colorings { reasons.push(:colorings) }
  if first.windings != second.windings { reasons.push(:windings) }

  if reasons.is_empty() { :inconclusive } else { :different(reasons) }
}

// A difference in the coloring counts is never made up, and never missed.
pub proof fn colorings_are_judged_truly(first: Code, second: Code) {
  claim if Invariants.of(first) returns a and Invariants.of(second) returns b {
    (judge(a, b) is :different(reasons) and reasons.has(:colorings))
      == (coloring_count(first.loops, first.signs.size)
        != coloring_count(second.loops, second.signs.size))
  }

  prove every low: Size, high: Size {
    if low < high { 3.power(low) < 3.power(high) }
  } by {
    larger_power(low, high)
  }
}

proof fn larger_power(low: Size, high: Size) {
  claim if low < high { 3.power(low) < 3.power(high) }
}
