// Works out the Jones polynomial by Kauffman's state sum.
//
// To smooth a crossing is to cut it out, and join its four ends in pairs so that they don't cross.
// There are two ways: along the strands' directions, or against them. Each way to smooth all the
// crossings leaves some plain loops, and gives one term of the sum, which is the product of:
// - for each crossing with sign s, -t^(s/2) if it's smoothed along and -t^s if it's smoothed
//   against
// - for each loop but one, -t^(1/2) - t^(-1/2)
import arrays
import ./code { Code, Sign, Visit }
import ./planning
import ./polynomial { Polynomial, negated_sum }

// Crossing c has the ends 4c to 4c + 3.
type End = u16

const over_in = 0
const over_out = 1
const under_in = 2
const under_out = 3

// For each end, the one that its strand leads to. An end that has been joined leads to itself.
type Wiring = List<End>

// The crossings that a code still visits, numbered afresh, and the loops that meet none of them.
pub type Diagram { signs: List<Sign>, wiring: Wiring, plain_loops: Size }

pub fn Diagram.of(traced: Code) -> Diagram {
  crossings = Set.of(traced.loops.flat_map(visits => visits.map(visit => visit.crossing)))
  var wiring = List.filled(4 * crossings.size, End(0))
  for visits in traced.loops {
    for at, visit in visits {
      (_, exit) = ends_of(visit, crossings)
      (entry, _) = ends_of(visits[(at + 1) % visits.size], crossings)
      wiring[exit] = entry
      wiring[entry] = exit
    }
  }

  Diagram {
    signs: crossings.map(crossing => traced.signs[crossing]),
    wiring,
    plain_loops: traced.loops.count(visits => visits.is_empty()),
  }
}

// Returns the ends by which a visit comes and goes.
fn ends_of(visit: Visit, crossings: Set<Size>) -> (End, End) {
  first = 4 * (crossings.position(visit.crossing) else panic("the crossing wasn't numbered"))
  match visit.level {
    :over => (End(first + over_in), End(first + over_out))
    :under => (End(first + under_in), End(first + under_out))
  }
}

// The coefficients fit in an i128. With c crossings and n loops, their absolute values add up to no
// more than 2^(c + n) at any stage, by Thistlethwaite's expansion over spanning trees.
pub fn Diagram.jones_polynomial(self) -> Polynomial {
  without_one_loop(with_loops(sums(@signs, @quick_order(), [@wiring])[0], @plain_loops))
}

fn Diagram.quick_order(self) -> List<Size> {
  neighbors = List.filled_by(@signs.size, crossing => {
    arrays.map(
      [over_in, over_out, under_in, under_out],
      end => Size(@wiring[4 * crossing + end] / 4),
    )
  })

  turns = planning.turns(neighbors)
  List.filled_by(@signs.size, crossing => Size(crossing)).sorted_by(crossing => turns[crossing])
}

// Returns each wiring's sum over the ways to smooth these crossings, with a factor for every loop.
// Many ways to smooth the earlier crossings leave the same wiring, which is only worked out once.
fn sums(signs: [Sign], order: [Size], take wirings: List<Wiring>) -> List<Polynomial> {
  crossing = order.first() else return wirings.map(_ => Polynomial.one())
  (outcomes, next) = smooth_each(wirings, crossing)
  later = sums(signs, order[1..], next)
  sign = signs[crossing].value
  outcomes.map(((along, against)) => {
    negated_sum(
      with_loops(later[along.index], along.loops),
      sign,
      with_loops(later[against.index], against.loops),
      2 * sign,
    )
  })
}

type Way = along | against

// Which of the next wirings a smoothing leaves, and how many loops it closes.
type Outcome { index: Size, loops: Size }

// Returns the outcomes of both ways for each wiring, and the distinct wirings that are left.
fn smooth_each(
  take wirings: List<Wiring>,
  crossing: Size,
) -> (List<(Outcome, Outcome)>, List<Wiring>) {
  var outcomes = List<(Outcome, Outcome)>(), next = Map<Wiring, Size>()
  for wiring in wirings {
    along = smooth(wiring, crossing, :along, edit next)
    against = smooth(wiring, crossing, :against, edit next)
    outcomes.push((along, against))
  }

  (outcomes, next.keys())
}

fn smooth(take wiring: Wiring, crossing: Size, way: Way, edit next: Map<Wiring, Size>) -> Outcome {
  (after_over_in, before_over_out) = match way {
    :along => (under_out, under_in)
    :against => (under_in, under_out)
  }

  first = 4 * crossing
  loops = join(edit wiring, End(first + over_in), End(first + after_over_in))
    + join(edit wiring, End(first + over_out), End(first + before_over_out))
  Outcome { index: next.get_or_insert(wiring, next.size), loops }
}

// Joins two ends, so that their strands become one. Returns 1 if that closes a loop, or else 0.
fn join(edit wiring: Wiring, first: End, second: End) -> Size {
  (beyond_first, beyond_second) = (wiring[first], wiring[second])
  wiring[beyond_first] = beyond_second
  wiring[beyond_second] = beyond_first
  wiring[first] = first
  wiring[second] = second
  Int(beyond_first == second)
}

fn with_loops(take sum: Polynomial, loops: Size) -> Polynomial {
  for _ in 0..loops { sum = negated_sum(sum, 1, sum, -1) }
  sum
}

// Divides by a loop's factor, which every term has at least once.
fn without_one_loop(sum: Polynomial) -> Polynomial {
  var coefficients = List<i128>()
  for at, coefficient in sum.coefficients {
    coefficients.push(if at < 2 { -coefficient } else { -coefficient - coefficients[at - 2] })
  }

  quotient = Polynomial.of(sum.lowest + 1, coefficients)
  if with_loops(quotient, 1) != sum { panic("a smoothing left no loop") }
  quotient
}
