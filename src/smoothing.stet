// Works out the Jones polynomial by Kauffman's state sum.
//
// To smooth a crossing is to cut it out, and join its four ends in pairs so that they don't cross.
// There are two ways: along the strands' directions, or against them. Each way to smooth all the
// crossings leaves some plain loops, and gives one term of the sum, which is the product of:
// - for each crossing with sign s, -t^(s/2) if it's smoothed along and -t^s if it's smoothed
//   against
// - for each loop but one, -t^(1/2) - t^(-1/2)
import ./code { Code, Level, Sign, Visit, avoids, meets, next_position }
import ./planning
import ./polynomial { Polynomial, Power, negated_sum }

part smoothing_rule, smoothing_proofs, wiring_proofs

// The planner has room for no more than these. The claims and spec functions write out their own
// 128, so that a slip in the planner's number can't change them too.
type Crossing = Int where 0 <= it < planning.set_bits

// Crossing c has the ends 4c to 4c + 3.
type End = u16

const over_in = 0
const over_out = 1
const under_in = 2
const under_out = 3

// For each end, the one that its strand leads to. An end that has been joined leads to itself.
type Wiring = List<End>

// The crossings that a code still visits, numbered afresh, and the loops that meet none of them.
pub type Diagram {
  crossings: List<Size>,  // their numbers in the code
  signs: List<Sign>,
  wiring: Wiring,
  plain_loops: Size,
}
  claim @signs.size < 128 and is_wired(@wiring, all_crossings(@signs.size))

pub fn Diagram.of(traced: Code) -> Diagram {
  claim result.is_diagram_of(traced)

  crossings = visited_crossings(traced)
  if crossings.size >= planning.set_bits { panic("the code is too large for a diagram") }
  wiring = wiring_of(traced, crossings)
  proof every_end_is_wired(traced, crossings, wiring)
  Diagram {
    crossings,
    signs: crossings.map(crossing => traced.signs[crossing]),
    wiring,
    plain_loops: traced.loops.count(visits => visits.is_empty()),
  }
}

fn visited_crossings(traced: Code) -> List<Size> {
  claim is_numbering(result, traced)

  Set.of(traced.loops.flat_map(visits => visits.map(visit => visit.crossing))).into_list()
}

fn wiring_of(traced: Code, crossings: [Size]) -> Wiring {
  proved require is_numbering(crossings, traced)
  claim is_wiring_of(result, traced, crossings)

  var wiring = List.filled(4 * crossings.size, End(0))
  for index, visits in traced.loops {
    for at, visit in visits {
      // No end is used twice, so the strands that are in place stay as they are.
      invariant are_strands(wiring, traced, crossings, index, at)

      next = if at + 1 < visits.size { visits[at + 1] } else { visits[0] }
      (_, exit) = ends_of(visit, crossings)
      (entry, _) = ends_of(next, crossings)
      spec before = wiring
      wiring[exit] = entry
      wiring[entry] = exit
      proof one_more_strand(before, wiring, traced, crossings, index, at)
    }
  }

  wiring
}

// Returns the ends by which a visit comes and goes.
fn ends_of(visit: Visit, crossings: [Size]) -> (End, End) {
  claim crossings.has(visit.crossing)
  claim result.0 == entry_of(visit, crossings) and result.1 == exit_of(visit, crossings)

  first = 4 * (crossings.find(visit.crossing) else panic("the crossing wasn't numbered"))
  match visit.level {
    :over => (End(first + over_in), End(first + over_out))
    :under => (End(first + under_in), End(first + under_out))
  }
}

// The coefficients fit in an i128. With c crossings and n loops, their absolute values add up to no
// more than 2^(c + n) at any stage, by Thistlethwaite's expansion over spanning trees.
pub fn Diagram.jones_polynomial(self) -> Polynomial {
  claim @has_polynomial(result)

  order = @quick_order()
  sum = sums(@signs, order, [@wiring])[0]
  proof loops_multiply(sum, @signs, order, @wiring)
  proof order_is_ignored(@signs, order, all_crossings(@signs.size), @wiring)
  without_one_loop(with_loops(sum, @plain_loops))
}

fn Diagram.quick_order(self) -> List<Crossing> {
  claim is_permutation(result, all_crossings(@signs.size))

  neighbors = List.filled_by(@signs.size, crossing => {
    far_ends = @wiring[4 * crossing..4 * crossing + 4]
    [Size(far_ends[0] / 4), Size(far_ends[1] / 4), Size(far_ends[2] / 4), Size(far_ends[3] / 4)]
  })

  turns = planning.turns(neighbors)
  List.filled_by(@signs.size, crossing => Crossing(crossing)).sorted_by(crossing => turns[crossing])
}

// Returns each wiring's sum over the ways to smooth these crossings, with a factor for every loop.
// Many ways to smooth the earlier crossings leave the same wiring, which is only worked out once.
fn sums(signs: [Sign], order: [Crossing], take wirings: List<Wiring>) -> List<Polynomial> {
  claim result.size == (old wirings).size
  claim every index, wiring in old wirings { is_sum(result[index], signs, order, wiring, 0) }

  crossing = order.first() else return wirings.map(_ => Polynomial.one())
  (outcomes, next) = smooth_each(wirings, crossing)
  spec left_over = next
  later = sums(signs, order[1..], next)
  prove every index, wiring in left_over {
    every loops: Size, power: Power {
      times_loops(later[index], loops, power.halves)
        == state_sum(signs, order[1..], wiring, loops, power.halves)
    }
  } by {
    loops_multiply(later[index], signs, order[1..], wiring)
  }

  sign = signs[crossing].value
  outcomes.map(((along, against)) => {
    negated_sum(
      with_loops(later[along.index], along.loops),
      sign,
      with_loops(later[against.index], against.loops),
      2 * sign,
    )
  })
}

type Way = along | against

// Which of the next wirings a smoothing leaves, and how many loops it closes.
type Outcome { index: Size, loops: Size }

// Returns the outcomes of both ways for each wiring, and the distinct wirings that are left.
fn smooth_each(
  take wirings: List<Wiring>,
  crossing: Crossing,
) -> (List<(Outcome, Outcome)>, List<Wiring>) {
  claim result.0.size == (old wirings).size
  claim every index, wiring in old wirings {
    is_outcome(result.0[index].0, result.1, wiring, crossing, :along)
      and is_outcome(result.0[index].1, result.1, wiring, crossing, :against)
  }

  var outcomes = List<(Outcome, Outcome)>(), next = Set<Wiring>()
  for done, wiring in wirings {
    invariant outcomes.size == done
    invariant every index in 0..done {
      is_outcome(outcomes[index].0, next.keys(), wirings[index], crossing, :along)
        and is_outcome(outcomes[index].1, next.keys(), wirings[index], crossing, :against)
    }

    along = smooth(wiring, crossing, :along, edit next)
    against = smooth(wiring, crossing, :against, edit next)
    outcomes.push((along, against))
  }

  (outcomes, next.into_list())
}

fn smooth(take wiring: Wiring, crossing: Crossing, way: Way, edit next: Set<Wiring>) -> Outcome {
  claim is_outcome(result, next.keys(), old wiring, crossing, way)
  claim (old next).keys().is_prefix_of(next.keys())

  (after_over_in, before_over_out) = match way {
    :along => (under_out, under_in)
    :against => (under_in, under_out)
  }

  first = 4 * crossing
  loops = join(edit wiring, End(first + over_in), End(first + after_over_in))
    + join(edit wiring, End(first + over_out), End(first + before_over_out))
  if next.position(wiring) is some(index) { return Outcome { index, loops } }
  next.put(wiring)
  Outcome { index: next.size - 1, loops }
}

// Joins two ends, so that their strands become one. Returns 1 if that closes a loop, or else 0.
fn join(edit wiring: Wiring, first: End, second: End) -> Size {
  claim wiring == joined(old wiring, first, second) and result == closed(old wiring, first, second)

  (beyond_first, beyond_second) = (wiring[first], wiring[second])
  wiring[beyond_first] = beyond_second
  wiring[beyond_second] = beyond_first
  wiring[first] = first
  wiring[second] = second
  Int(beyond_first == second)
}

fn with_loops(take sum: Polynomial, loops: Size) -> Polynomial {
  claim every power: Power {
    result.at(power.halves) == times_loops(old sum, loops, power.halves)
  }

  for done in 0..loops {
    invariant every power: Power {
      sum.at(power.halves) == times_loops(old sum, done, power.halves)
    }

    sum = negated_sum(sum, 1, sum, -1)
  }

  sum
}

// Divides by a loop's factor, which every term has at least once.
fn without_one_loop(sum: Polynomial) -> Polynomial {
  claim every power: Power {
    sum.at(power.halves) == -result.at(power.halves - 1) - result.at(power.halves + 1)
  }

  var coefficients = List<i128>()
  for at, coefficient in sum.coefficients {
    coefficients.push(if at < 2 { -coefficient } else { -coefficient - coefficients[at - 2] })
  }

  quotient = Polynomial.of(sum.lowest + 1, coefficients)
  if negated_sum(quotient, 1, quotient, -1) != sum { panic("a smoothing left no loop") }
  quotient
}
