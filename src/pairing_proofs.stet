// What follows from each crossing being visited once over and once under. None of this runs.
part of code

pub proof fn visits_are_distinct(loops: [List<Visit>], crossing_count: Size) {
  require is_paired(loops, crossing_count)
  claim every visits in loops {
    every visit in visits { visit.crossing < crossing_count }
  }

  claim every index, visits in loops {
    every at, visit in visits {
      every other_index, others in loops {
        every other_at, other in others {
          if visit == other { index == other_index and at == other_at }
        }
      }
    }
  }

  prove every index, visits in loops {
    every at, visit in visits { visit.crossing < crossing_count }
  } by {
    visited_once(loops, crossing_count, index, at, index, at)
  }

  prove every index, visits in loops {
    every at, visit in visits {
      every other_index, others in loops {
        every other_at, other in others {
          if visit == other { index == other_index and at == other_at }
        }
      }
    }
  } by {
    visited_once(loops, crossing_count, index, at, other_index, other_at)
  }
}

proof fn visited_once(
  loops: [List<Visit>],
  crossing_count: Size,
  index: Int,
  at: Int,
  other_index: Int,
  other_at: Int,
) {
  require is_paired(loops, crossing_count)
  require 0 <= index < loops.size, 0 <= at < loops[index].size
  require 0 <= other_index < loops.size, 0 <= other_at < loops[other_index].size
  require loops[index][at] == loops[other_index][other_at]
  claim index == other_index and at == other_at
  claim loops[index][at].crossing < crossing_count

  visit = loops[index][at]
  prove times(loops, visit) <= Int(visit.crossing < crossing_count)
}

pub proof fn has_both_visits(loops: [List<Visit>], crossing_count: Size, index: Int, at: Int) {
  require is_paired(loops, crossing_count), 0 <= index < loops.size, 0 <= at < loops[index].size
  claim any visits in loops { meets(visits, loops[index][at].crossing, :over) }
  claim any visits in loops { meets(visits, loops[index][at].crossing, :under) }
}
