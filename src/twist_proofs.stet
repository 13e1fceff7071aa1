// Why a twist can be removed from a code. None of this runs.
part of code

// These visits can stand in for the loop at this index.
spec fn is_equivalent(
  loops: [List<Visit>],
  crossing_count: Size,
  index: Int,
  visits: [Visit],
) -> Bool {
  0 <= index < loops.size
    and untwists_to(loops[index], visits)
    and is_paired(loops.with_item_at(index, visits), crossing_count)
    and coloring_count(loops.with_item_at(index, visits), crossing_count)
      == coloring_count(loops, crossing_count)
}

proof fn removal_is_safe(
  loops: [List<Visit>],
  crossing_count: Size,
  index: Int,
  visits: [Visit],
  at: Int,
) {
  require is_equivalent(loops, crossing_count, index, visits), is_twist(visits, at)
  claim is_equivalent(loops, crossing_count, index, without_twist(visits, at))

  before = loops.with_item_at(index, visits)
  removal_drops_one_crossing(before, crossing_count, index, at)
  removal_keeps_count(before, crossing_count, index, at)
  untwists_further(loops[index], visits, at)
}

proof fn untwists_further(before: [Visit], after: [Visit], at: Int) {
  require untwists_to(before, after), is_twist(after, at)
  claim untwists_to(before, without_twist(after, at))
  decreases before.size

  if before != after {
    prove every first in 0..before.size {
      if is_twist(before, first) and untwists_to(without_twist(before, first), after) {
        untwists_to(without_twist(before, first), without_twist(after, at))
      }
    } by {
      untwists_further(without_twist(before, first), after, at)
    }
  }
}

// A twist's two visits are the only ones to its crossing, so just that crossing goes.
proof fn removal_drops_one_crossing(
  loops: [List<Visit>],
  crossing_count: Size,
  index: Int,
  at: Int,
) {
  require is_paired(loops, crossing_count), 0 <= index < loops.size, is_twist(loops[index], at)
  claim every visit: Visit {
    times(loops.with_item_at(index, without_twist(loops[index], at)), visit)
      == if visit.crossing == loops[index][at].crossing { 0 } else { times(loops, visit) }
  }

  claim loops[index][at].level != loops[index][next_position(loops[index], at)].level
  claim loops[index][at].crossing < crossing_count

  visits = loops[index]
  first = visits[at]
  second = visits[next_position(visits, at)]
  after = loops.with_item_at(index, without_twist(visits, at))
  prove every visit: Visit {
    times(after, visit) == times(loops, visit) - Int(visit == first) - Int(visit == second)
      and times(after, visit) >= 0
  }
}
