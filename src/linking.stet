// How often loops wind around each other.
import ./code { Code, meets }

// Two loops, by their places in the code, and their linking number. `first` is the earlier loop.
pub data Linking { first: Size, second: Size, number: Int }

// One of these loops is on top at the crossing, and the other is underneath.
pub spec fn is_between(traced: Code, crossing: Int, first: Int, second: Int) -> Bool {
  is_over(traced, crossing, first, second) or is_over(traced, crossing, second, first)
}

pub spec fn is_over(traced: Code, crossing: Int, upper: Int, lower: Int) -> Bool {
  0 <= upper < traced.loops.size
    and 0 <= lower < traced.loops.size
    and meets(traced.loops[upper], crossing, :over)
    and meets(traced.loops[lower], crossing, :under)
}

// Adds up the signs between two loops, at the first `count` crossings.
pub spec fn sign_sum(traced: Code, first: Int, second: Int, count: Int) -> Int {
  decreases count

  if not 0 < count <= traced.signs.size { return 0 }
  sign = if is_between(traced, count - 1, first, second) {
    traced.signs[count - 1].value
  } else {
    0
  }

  sign_sum(traced, first, second, count - 1) + sign
}

// The loops that are over and under at a crossing.
type Meeting { over: Size? = none, under: Size? = none }

// The sums of the signs between two loops, where each of them is on top.
type Halves { first_on_top: Int = 0, second_on_top: Int = 0 }

// Lists each pair of loops that cross, in order. Every other pair has a linking number of 0.
pub fn numbers(traced: Code) -> List<Linking> {
  claim every pair in result {
    pair.first < pair.second
      and 2 * pair.number == sign_sum(traced, pair.first, pair.second, traced.signs.size)
  }

  claim every first: Size, second: Size {
    (any pair in result { pair.first == first and pair.second == second })
      == (first < second
        and any crossing in 0..traced.signs.size { is_between(traced, crossing, first, second) })
  }

  claim every at in 1..result.size {
    (result[at - 1].first, result[at - 1].second) < (result[at].first, result[at].second)
  }

  totals(traced)
    .map(((first, second), halves) => Linking { first, second, number: half_of(halves) })
    .sorted_by(pair => (pair.first, pair.second))
}

// The halves are equal for any loops on a flat page, so a wrong sign or level from the tracer is
// what would make them differ.
fn half_of(halves: Halves) -> Int {
  claim 2 * result == halves.first_on_top + halves.second_on_top

  if halves.first_on_top != halves.second_on_top {
    panic("two loops can't cross like this on a page")
  }

  halves.first_on_top
}

fn totals(traced: Code) -> Map<(Size, Size), Halves> {
  claim are_totals(traced, result, traced.signs.size)

  var found = Map<(Size, Size), Halves>()
  for crossing, meeting in meetings(traced) {
    invariant are_totals(traced, found, crossing)

    // A twist that was removed has no visits.
    (some(over), some(under)) = (meeting.over, meeting.under) else continue
    if over == under { continue }

    edit halves = found.get_or_insert((min(over, under), max(over, under)), Halves {})
    sign = traced.signs[crossing].value
    if over < under { halves.first_on_top += sign } else { halves.second_on_top += sign }
  }

  found
}

spec fn are_totals(traced: Code, found: Map<(Size, Size), Halves>, count: Int) -> Bool {
  every first: Size, second: Size {
    found.has((first, second))
        == (first < second
          and any crossing in 0..count { is_between(traced, crossing, first, second) })
      and if first < second {
        halves = found.get((first, second)) else Halves {}
        halves.first_on_top + halves.second_on_top == sign_sum(traced, first, second, count)
      }
  }
}

fn meetings(traced: Code) -> List<Meeting> {
  claim result.size == traced.signs.size
  claim every crossing, meeting in result {
    every index: Size {
      (meeting.over == index)
          == (index < traced.loops.size and meets(traced.loops[index], crossing, :over))
        and (meeting.under == index)
          == (index < traced.loops.size and meets(traced.loops[index], crossing, :under))
    }
  }

  proof code.visits_are_distinct(traced.loops, traced.signs.size)
  var found = List.filled(traced.signs.size, Meeting {})
  for index, visits in traced.loops {
    for at, visit in visits {
      invariant every crossing, meeting in found {
        every other: Size {
          (meeting.over == other)
              == (other < index and meets(traced.loops[other], crossing, :over)
                or other == index and meets(visits[..at], crossing, :over))
            and (meeting.under == other)
              == (other < index and meets(traced.loops[other], crossing, :under)
                or other == index and meets(visits[..at], crossing, :under))
        }
      }

      match visit.level {
        :over => found[visit.crossing].over = index
        :under => found[visit.crossing].under = index
      }
    }
  }

  found
}
