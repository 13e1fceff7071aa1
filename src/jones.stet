// The Jones polynomial of a code that's within the limit, and what can be read from it.
import ./code { Code, has_no_twist, untwists_to }
import ./linking
import ./planning
import ./polynomial { Polynomial }
import ./smoothing { Diagram }

const max_loops = 20
const max_crossings = 100

// The planner has room for any code that's within the limit.
claim max_crossings < planning.set_bits

// An i128 has room for 2^(crossings + loops), which bounds the coefficients in smoothing.stet.
claim max_crossings + max_loops < 127

// Twists aren't counted among the crossings.
pub data TooLarge { loops: Size, crossings: Int }

pub TooLarge is Shown {
  fn text(self) -> Text {
    "too large for the Jones polynomial: it has {size_text(@loops, @crossings)} left after "
      + "simplify, and the limit is {size_text(max_loops, max_crossings)}"
  }
}

fn size_text(loops: Int, crossings: Int) -> Text {
  "{loops} {if loops == 1 { "loop" } else { "loops" }} and {crossings} crossings"
}

// A code without its twists, which is within the limit.
pub type Untwisted { pub readonly code: Code }
  claim @code.loops.size <= 20 and @code.loops.sum(visits => visits.size) / 2 <= 100

// This is quick for a code of any size.
pub fn Untwisted.of(take traced: Code) -> Untwisted {
  claim if succeeds {
    result.code.signs == (old traced).signs
      and result.code.loops.size == (old traced).loops.size
      and every index, visits in result.code.loops {
        untwists_to((old traced).loops[index], visits) and has_no_twist(visits)
      }
  }

  traced.remove_twists()
  (loops, crossings) = (traced.loops.size, traced.crossings_left())
  if loops > max_loops or crossings > max_crossings { fail TooLarge { loops, crossings } }
  Untwisted { code: traced }
}

pub fn Untwisted.polynomial(self) -> Polynomial {
  claim Diagram.of(@code).has_polynomial(result)

  Diagram.of(@code).jones_polynomial()
}

// Turning a loop around changes the polynomial by a power of t, and the linking numbers with it.
// This is the same whichever way the loops are followed.
pub fn Untwisted.polynomial_without_directions(self) -> Polynomial {
  @polynomial().shifted(-3 * linking.numbers(@code).sum(pair => pair.number))
}

// The absolute value at t = -1. A Jones polynomial's powers are all whole or all halves, so that's
// the sum of its coefficients with alternating signs.
pub fn determinant(jones: Polynomial) -> i128 {
  var total = i128(0)
  for at in 0..jones.coefficients.size by 2 { total = jones.coefficients[at] - total }
  total.abs()
}

// No drawing of a knot has fewer crossings than its highest power minus its lowest.
pub fn crossings_needed(jones: Polynomial) -> Int { (jones.highest() - jones.lowest) / 2 }
