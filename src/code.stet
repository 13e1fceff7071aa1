// A crossing code, which is also called a signed Gauss code. It lists the crossings that each loop
// meets, in order, and has nothing of the drawing's shape.
part coloring_rule, pairing_proofs, twist_proofs, coloring_proofs

pub table Level | letter: Str {
  over          | "O"
  under         | "U"
}

pub table Sign | value: Int | symbol: Str {
  positive     | 1          | "+"
  negative     | -1         | "-"
}

// Crossings count from 0 here, and from 1 when they're printed.
pub data Visit { crossing: Size, level: Level }

// A loop is closed, so its last visit is followed by its first.
pub type Code { pub readonly loops: List<List<Visit>>, pub readonly signs: List<Sign> }
  claim is_paired(@loops, @signs.size)

pub spec fn times(loops: [List<Visit>], visit: Visit) -> Int {
  loops.sum(visits => visits.count_of(visit))
}

// Each crossing that the loops meet is visited exactly twice, once over and once under.
pub spec fn is_paired(loops: [List<Visit>], crossing_count: Size) -> Bool {
  every crossing: Size {
    times(loops, Visit { crossing, level: :over })
        == times(loops, Visit { crossing, level: :under })
      and times(loops, Visit { crossing, level: :over }) <= Int(crossing < crossing_count)
  }
}

pub spec fn meets(visits: [Visit], crossing: Int, level: Level) -> Bool {
  any visit in visits { visit.crossing == crossing and visit.level == level }
}

// Returns none unless the loops visit every crossing that has a sign once over and once under, and
// visit nothing else.
pub fn Code.of(take loops: List<List<Visit>>, take signs: List<Sign>) -> Code? {
  claim if every visit: Visit {
    times(old loops, visit) == Int(visit.crossing < (old signs).size)
  } {
    result is not none
  }

  claim if result is some(made) { made.loops == old loops and made.signs == old signs }
  claim if result is some(made) {
    every crossing in 0..made.signs.size {
      times(made.loops, Visit { crossing, level: :over }) == 1
        and times(made.loops, Visit { crossing, level: :under }) == 1
    }
  }

  var seen = Set<Visit>()
  for index, visits in loops {
    invariant every each: Visit { times(loops[..index], each) == Int(seen.has(each)) }
    invariant every each in seen { each.crossing < signs.size }

    for at, visit in visits {
      invariant every each: Visit {
        times(loops[..index], each) + visits[..at].count_of(each) == Int(seen.has(each))
      }

      if visit.crossing >= signs.size or seen.has(visit) { return none }
      seen.add(visit)
    }
  }

  for crossing in 0..signs.size {
    if not seen.has(Visit { crossing, level: :over }) { return none }
    if not seen.has(Visit { crossing, level: :under }) { return none }
  }

  Code { loops, signs }
}

// Removes every twist, which is a crossing that a loop visits twice in a row, including those that
// only appear once others are gone. The crossings that are left keep their numbers.
pub fn Code.remove_twists(edit self) {
  claim coloring_count(@loops, @signs.size) == coloring_count(old @loops, @signs.size)
  claim every visits in @loops { has_no_twist(visits) }
  claim @loops.size == (old @loops).size and @signs == old @signs
  claim every index, visits in old @loops { untwists_to(visits, @loops[index]) }
  claim every index, visits in old @loops {
    if has_no_twist(visits) { @loops[index] == visits }
  }

  for index in 0..@loops.size { @loops[index] = @untwisted_loop(index) }
}

// The visit at this position and the one after it are to the same crossing.
pub spec fn is_twist(visits: [Visit], at: Int) -> Bool {
  visits.size >= 2
    and 0 <= at < visits.size
    and visits[at].crossing == visits[next_position(visits, at)].crossing
}

pub spec fn next_position(visits: [Visit], at: Int) -> Int {
  if at == visits.size - 1 { 0 } else { at + 1 }
}

pub spec fn has_no_twist(visits: [Visit]) -> Bool {
  every at in 0..visits.size { not is_twist(visits, at) }
}

pub spec fn without_twist(visits: [Visit], at: Int) -> [Visit] {
  require is_twist(visits, at)

  if at == visits.size - 1 { visits[1..at] } else { visits[..at] + visits[at + 2..] }
}

// Taking out one twist at a time, and doing nothing else, leads from the first loop to the second.
pub spec fn untwists_to(before: [Visit], after: [Visit]) -> Bool {
  decreases before.size

  before == after or any at in 0..before.size {
    is_twist(before, at) and untwists_to(without_twist(before, at), after)
  }
}

fn Code.untwisted_loop(self, index: Size) -> List<Visit> {
  proved require index < @loops.size
  claim is_equivalent(@loops, @signs.size, index, result)
  claim has_no_twist(result)
  claim if has_no_twist(@loops[index]) { result == @loops[index] }

  visits = @loops[index]
  var kept = List<Visit>()
  prove @loops.with_item_at(index, kept + visits[0..]) == @loops
  for at, visit in visits {
    invariant is_equivalent(@loops, @signs.size, index, kept + visits[at..])
    invariant every i in 1..kept.size { kept[i - 1].crossing != kept[i].crossing }
    invariant if has_no_twist(visits) { kept == visits[..at] }

    if kept.last() is some(last) and last.crossing == visit.crossing {
      // The last visit kept and this one are a twist of the loop as it now stands.
      proof removal_is_safe(@loops, @signs.size, index, kept + visits[at..], kept.size - 1)
      prove without_twist(kept + visits[at..], kept.size - 1)
        == kept[..kept.size - 1] + visits[at + 1..]
      _ = kept.pop()
    } else {
      kept.push(visit)
    }
  }

  // The loop may have started inside a twist, whose visits are then at the two ends.
  var start: Size = 0, end = kept.size
  while end - start >= 2 and kept[start].crossing == kept[end - 1].crossing {
    // What's left is always a loop that can stand in for the original.
    invariant is_equivalent(@loops, @signs.size, index, kept[start..end])
    invariant if has_no_twist(visits) { start == 0 and end == kept.size }

    proof removal_is_safe(@loops, @signs.size, index, kept[start..end], end - start - 1)
    prove without_twist(kept[start..end], end - start - 1) == kept[start + 1..end - 1]
    start += 1
    end -= 1
  }

  copy kept[start..end]
}

// Counts the crossings that haven't been removed. Each of them is visited twice.
pub fn Code.crossings_left(self) -> Int { @loops.sum(visits => visits.size) / 2 }

// Returns the crossings that have been removed, in order.
pub fn Code.removed_crossings(self) -> List<Size> {
  claim every crossing: Size {
    result.has(crossing)
      == (crossing < @signs.size and every visits in @loops { avoids(visits, crossing) })
  }

  claim every at in 1..result.size { result[at - 1] < result[at] }

  visited = Set.of(@loops.flat_map(visits => visits.map(visit => visit.crossing)))
  List.filled_by(@signs.size, crossing => Size(crossing)).filter(each => not visited.has(each))
}

pub spec fn avoids(visits: [Visit], crossing: Int) -> Bool {
  every visit in visits { visit.crossing != crossing }
}

// Writes a loop's visits, as in "O1+ U2-".
pub fn Code.loop_text(self, index: Size) -> Text {
  @loops[index]
    .map(visit => "{visit.level.letter}{visit.crossing + 1}{@signs[visit.crossing].symbol}")
    .join(" ")
}
