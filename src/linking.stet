// How often loops wind around each other.
import ./code { Code }

// Two loops, by their places in the code, and their linking number. `first` is the earlier loop.
pub data Linking { first: Size, second: Size, number: Int }

// The loops that are over and under at a crossing.
type Meeting { over: Size? = none, under: Size? = none }

// Lists each pair of loops that cross, in order. Every other pair has a linking number of 0.
pub fn numbers(traced: Code) -> List<Linking> {
  var totals = Map<(Size, Size), Int>()
  for crossing, meeting in meetings(traced) {
    // A twist that was removed has no visits.
    (some(over), some(under)) = (meeting.over, meeting.under) else continue
    if over == under { continue }

    // The linking number is half the sum of the signs between two loops. On a flat page, the
    // crossings where one of them is on top make up just that half.
    edit total = totals.get_or_insert((min(over, under), max(over, under)), 0)
    if over < under { total += traced.signs[crossing].value }
  }

  totals
    .map(((first, second), number) => Linking { first, second, number })
    .sorted_by(pair => (pair.first, pair.second))
}

fn meetings(traced: Code) -> List<Meeting> {
  var found = List.filled(traced.signs.size, Meeting {})
  for index, visits in traced.loops {
    for visit in visits {
      match visit.level {
        :over => found[visit.crossing].over = index
        :under => found[visit.crossing].under = index
      }
    }
  }

  found
}
