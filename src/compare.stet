// Tells two knots or links apart, where their invariants allow it.
import ./code { Code, coloring_count }
import ./coloring
import ./jones { TooLarge, Untwisted }
import ./linking
import ./polynomial { Polynomial, Power }

// What stays the same however a link is drawn. Nothing may go in here that depends on the number of
// crossings, the order of the loops or the way that each was followed.
pub data Invariants {
  loop_count: Size,
  colorings: coloring.Count,
  windings: List<Int>,  // the linking numbers that aren't 0, without their signs and in order
}

pub fn Invariants.of(traced: Code) -> Invariants {
  claim result.loop_count == traced.loops.size
  claim 3.power(result.colorings.power_of_three) == coloring_count(traced.loops, traced.signs.size)

  windings = linking.numbers(traced).map(pair => pair.number.abs()).filter(number => number != 0)
  Invariants {
    loop_count: traced.loops.size,
    colorings: coloring.count(traced),
    windings: windings.sorted(),
  }
}

// There are polynomials for both drawings or for neither, since being too large says nothing about
// which link a drawing shows. They're without directions.
pub data Comparison {
  first: Invariants,
  second: Invariants,
  polynomials: (Polynomial, Polynomial)?,
}

pub fn Comparison.of(take first: Code, take second: Code) -> Comparison {
  claim (result.polynomials is not none)
    == (Untwisted.of(old first) returns _ and Untwisted.of(old second) returns _)

  Comparison {
    first: Invariants.of(first),
    second: Invariants.of(second),
    polynomials: polynomials_of(first, second),
  }
}

// Both sizes are checked first, so that no time goes on a polynomial that can't be used.
fn polynomials_of(take first: Code, take second: Code) -> (Polynomial, Polynomial)? {
  (a, b) = (Untwisted.of(first), Untwisted.of(second)) catch TooLarge(_) { return none }
  (a.polynomial_without_directions(), b.polynomial_without_directions())
}

pub spec fn Comparison.has_unequal_polynomials(self) -> Bool {
  @polynomials is some((a, b)) and a != b
}

pub spec fn Comparison.is_match(self) -> Bool {
  @first == @second and not @has_unequal_polynomials()
}

pub type Property = loop_count | colorings | windings | polynomials

// There's no case for "the same", since different knots can share all of these invariants.
pub type Verdict = different(List<Property>) | inconclusive

pub fn Comparison.judge(self) -> Verdict {
  claim (result is :inconclusive) == @is_match()
  claim if result is :different(reasons) {
    reasons.has(:loop_count) == (@first.loop_count != @second.loop_count)
      and reasons.has(:colorings) == (@first.colorings != @second.colorings)
      and reasons.has(:windings) == (@first.windings != @second.windings)
      and reasons.has(:polynomials) == @has_unequal_polynomials()
  }

  var reasons = List<Property>()
  if @first.loop_count != @second.loop_count { reasons.push(:loop_count) }
  if @first.colorings != @second.colorings { reasons.push(:colorings) }
  if @first.windings != @second.windings { reasons.push(:windings) }
  if @polynomials is some((a, b)) and a != b { reasons.push(:polynomials) }

  if reasons.is_empty() { :inconclusive } else { :different(reasons) }
}

// The polynomials are the only difference, and each is the other with 1/t for t.
pub fn Comparison.suggests_mirror_images(self) -> Bool {
  claim result
    == (@judge() == :different([:polynomials])
      and @polynomials is some((a, b))
      and every power: Power { b.at(power.halves) == a.at(-power.halves) })

  @first == @second and @polynomials is some((a, b)) and a != b and a.mirrored() == b
}

// A difference in the coloring counts is never made up, and never missed.
pub proof fn colorings_are_judged_truly(first: Code, second: Code) {
  claim if Comparison.of(first, second) returns compared {
    (compared.judge() is :different(reasons) and reasons.has(:colorings))
      == (coloring_count(first.loops, first.signs.size)
        != coloring_count(second.loops, second.signs.size))
  }

  prove every low: Size, high: Size {
    if low < high { 3.power(low) < 3.power(high) }
  } by {
    larger_power(low, high)
  }
}

proof fn larger_power(low: Size, high: Size) {
  claim if low < high { 3.power(low) < 3.power(high) }
}
