// Why a code's strands use each end of each crossing just once. None of this runs.
part of smoothing

// The strands that leave the visits before this one are in place.
spec fn are_strands(wiring: [End], traced: Code, crossings: [Size], index: Int, at: Int) -> Bool {
  wiring.size == 4 * crossings.size and every other_index, visits in traced.loops {
    every other_at, visit in visits {
      if other_index < index or other_index == index and other_at < at {
        is_strand(wiring, crossings, visit, visits[next_position(visits, other_at)])
      }
    }
  }
}

proof fn ends_are_distinct(crossings: [Size], first: Visit, second: Visit) {
  require crossings.has(first.crossing), crossings.has(second.crossing)
  claim entry_of(first, crossings) != exit_of(second, crossings)
  claim exit_of(first, crossings) != entry_of(second, crossings)
  claim (entry_of(first, crossings) == entry_of(second, crossings)) == (first == second)
  claim (exit_of(first, crossings) == exit_of(second, crossings)) == (first == second)
}

proof fn one_more_strand(
  before: [End],
  after: [End],
  traced: Code,
  crossings: [Size],
  index: Int,
  at: Int,
) {
  require is_numbering(crossings, traced), are_strands(before, traced, crossings, index, at)
  require 0 <= index < traced.loops.size, 0 <= at < traced.loops[index].size

  spec from = traced.loops[index][at]
  spec to = traced.loops[index][next_position(traced.loops[index], at)]

  require after.size == before.size, is_strand(after, crossings, from, to)
  require every end in 0..after.size {
    if end != exit_of(from, crossings) and end != entry_of(to, crossings) {
      after[end] == before[end]
    }
  }

  claim are_strands(after, traced, crossings, index, at + 1)

  code.visits_are_distinct(traced.loops, traced.signs.size)
  prove every other_index, visits in traced.loops {
    every other_at, visit in visits {
      if other_index < index or other_index == index and other_at < at {
        is_strand(after, crossings, visit, visits[next_position(visits, other_at)])
      }
    }
  } by {
    next = visits[next_position(visits, other_at)]
    prove visit != from and next != to
    ends_are_distinct(crossings, visit, from)
    ends_are_distinct(crossings, visit, to)
    ends_are_distinct(crossings, next, from)
  }
}

spec fn is_paired_end(wiring: [End], end: Int) -> Bool {
  is_open(wiring, end)
    and beyond(wiring, end) < wiring.size
    and beyond(wiring, beyond(wiring, end)) == end
}

proof fn visit_is_wired(traced: Code, crossings: [Size], wiring: [End], index: Int, at: Int) {
  require is_numbering(crossings, traced), is_wiring_of(wiring, traced, crossings)
  require 0 <= index < traced.loops.size, 0 <= at < traced.loops[index].size
  claim is_paired_end(wiring, entry_of(traced.loops[index][at], crossings))
  claim is_paired_end(wiring, exit_of(traced.loops[index][at], crossings))

  visits = traced.loops[index]
  previous = if at == 0 { visits.size - 1 } else { at - 1 }
  prove is_strand(wiring, crossings, visits[previous], visits[at])
}

proof fn crossing_is_wired(traced: Code, crossings: [Size], wiring: [End], number: Int) {
  require is_numbering(crossings, traced),
    is_wiring_of(wiring, traced, crossings),
    0 <= number < crossings.size
  claim every end in 4 * number..4 * number + 4 { is_paired_end(wiring, end) }

  crossing = crossings[number]
  prove every index, visits in traced.loops {
    every at, visit in visits {
      is_paired_end(wiring, entry_of(visit, crossings))
        and is_paired_end(wiring, exit_of(visit, crossings))
    }
  } by {
    visit_is_wired(traced, crossings, wiring, index, at)
  }

  index = traced.loops.find_where(visits => not avoids(visits, crossing)) else 0
  at = traced.loops[index].find_where(visit => visit.crossing == crossing) else 0
  code.has_both_visits(traced.loops, traced.signs.size, index, at)
}

proof fn every_end_is_wired(traced: Code, crossings: [Size], wiring: [End]) {
  require is_numbering(crossings, traced),
    is_wiring_of(wiring, traced, crossings),
    crossings.size < 128
  claim is_wired(wiring, all_crossings(crossings.size))

  prove every end in 0..wiring.size { is_paired_end(wiring, end) } by {
    crossing_is_wired(traced, crossings, wiring, end / 4)
  }
}
