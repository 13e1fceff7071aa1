// Why the quick sum is the one in smoothing_rule.stet, whatever order it takes the crossings in.
// None of this runs.
part of smoothing

spec fn is_sum(
  sum: Polynomial,
  signs: [Sign],
  left: [Crossing],
  wiring: [End],
  loops: Int,
) -> Bool {
  every power: Power {
    sum.at(power.halves) == state_sum(signs, left, wiring, loops, power.halves)
  }
}

spec fn is_outcome(
  outcome: Outcome,
  next: [Wiring],
  wiring: [End],
  crossing: Crossing,
  way: Way,
) -> Bool {
  outcome.index < next.size
    and next[outcome.index] == smoothed(wiring, crossing, way)
    and outcome.loops == loops_closed(wiring, crossing, way)
}

spec fn times_loops(sum: Polynomial, loops: Int, halves: Int) -> Int {
  decreases loops

  if loops <= 0 { return sum.at(halves) }
  -times_loops(sum, loops - 1, halves - 1) - times_loops(sum, loops - 1, halves + 1)
}

proof fn loops_multiply(sum: Polynomial, signs: [Sign], left: [Crossing], wiring: [End]) {
  require is_sum(sum, signs, left, wiring, 0)
  claim every loops: Size, power: Power {
    times_loops(sum, loops, power.halves) == state_sum(signs, left, wiring, loops, power.halves)
  } by {
    loops_multiply_at(sum, signs, left, wiring, loops, power.halves)
  }
}

proof fn loops_multiply_at(
  sum: Polynomial,
  signs: [Sign],
  left: [Crossing],
  wiring: [End],
  loops: Int,
  halves: Int,
) {
  require is_sum(sum, signs, left, wiring, 0), loops >= 0
  claim times_loops(sum, loops, halves) == state_sum(signs, left, wiring, loops, halves)
  decreases loops

  if loops > 0 {
    loops_multiply_at(sum, signs, left, wiring, loops - 1, halves - 1)
    loops_multiply_at(sum, signs, left, wiring, loops - 1, halves + 1)
    one_more_loop(signs, left, wiring, loops - 1, halves)
  }
}

proof fn one_more_loop(signs: [Sign], left: [Crossing], wiring: [End], loops: Int, halves: Int) {
  require loops >= 0
  claim state_sum(signs, left, wiring, loops + 1, halves)
    == -state_sum(signs, left, wiring, loops, halves - 1)
      - state_sum(signs, left, wiring, loops, halves + 1)
  decreases left.size

  if left.first() is some(crossing) {
    sign = (signs.get(crossing) else :positive).value
    one_more_loop(
      signs,
      left[1..],
      smoothed(wiring, crossing, :along),
      loops + loops_closed(wiring, crossing, :along),
      halves - sign,
    )
    one_more_loop(
      signs,
      left[1..],
      smoothed(wiring, crossing, :against),
      loops + loops_closed(wiring, crossing, :against),
      halves - 2 * sign,
    )
  }
}

// Each end leads to one that leads back to it.
spec fn is_mutual(wiring: [End]) -> Bool {
  every end in 0..wiring.size {
    beyond(wiring, end) < wiring.size and beyond(wiring, beyond(wiring, end)) == end
  }
}

spec fn is_open(wiring: [End], end: Int) -> Bool {
  0 <= end < wiring.size and beyond(wiring, end) != end
}

spec fn is_whole(wiring: [End], crossing: Int) -> Bool {
  is_open(wiring, 4 * crossing)
    and is_open(wiring, 4 * crossing + 1)
    and is_open(wiring, 4 * crossing + 2)
    and is_open(wiring, 4 * crossing + 3)
}

spec fn is_wired(wiring: [End], left: [Crossing]) -> Bool {
  is_mutual(wiring)
    and left.all_distinct(crossing => crossing)
    and every crossing in left { is_whole(wiring, crossing) }
}

proof fn join_keeps_the_rest(wiring: [End], a: End, b: End) {
  require is_mutual(wiring), is_open(wiring, a), is_open(wiring, b), a != b
  claim is_mutual(joined(wiring, a, b))
  claim every end: Int {
    if is_open(wiring, end) and end != a and end != b { is_open(joined(wiring, a, b), end) }
  }
}

proof fn joins_commute(wiring: [End], a: End, b: End, c: End, d: End) {
  require is_mutual(wiring),
    is_open(wiring, a),
    is_open(wiring, b),
    is_open(wiring, c),
    is_open(wiring, d)
  require a != b, a != c, a != d, b != c, b != d, c != d
  claim joined(joined(wiring, a, b), c, d) == joined(joined(wiring, c, d), a, b)
  claim closed(wiring, a, b) + closed(joined(wiring, a, b), c, d)
    == closed(wiring, c, d) + closed(joined(wiring, c, d), a, b)
}

proof fn smoothing_keeps_the_rest(wiring: [End], left: [Crossing], way: Way) {
  require left.size > 0, is_wired(wiring, left)
  claim is_wired(smoothed(wiring, left[0], way), left[1..])

  (a, b, c, d) = pairs(left[0], way)
  join_keeps_the_rest(wiring, a, b)
  join_keeps_the_rest(joined(wiring, a, b), c, d)
}

proof fn smoothings_commute(
  wiring: [End],
  first: Crossing,
  first_way: Way,
  second: Crossing,
  second_way: Way,
) {
  require is_mutual(wiring), is_whole(wiring, first), is_whole(wiring, second), first != second
  claim smoothed(smoothed(wiring, first, first_way), second, second_way)
    == smoothed(smoothed(wiring, second, second_way), first, first_way)
  claim loops_closed(wiring, first, first_way)
      + loops_closed(smoothed(wiring, first, first_way), second, second_way)
    == loops_closed(wiring, second, second_way)
      + loops_closed(smoothed(wiring, second, second_way), first, first_way)

  (a, b, c, d) = pairs(first, first_way)
  (e, f, g, h) = pairs(second, second_way)
  join_keeps_the_rest(wiring, a, b)
  join_keeps_the_rest(wiring, e, f)
  join_keeps_the_rest(joined(wiring, a, b), e, f)
  joins_commute(joined(wiring, a, b), c, d, e, f)
  joins_commute(wiring, a, b, e, f)
  joins_commute(joined(joined(wiring, a, b), e, f), c, d, g, h)
  joins_commute(joined(wiring, e, f), a, b, g, h)
}

proof fn first_two_swap(
  signs: [Sign],
  first: Crossing,
  second: Crossing,
  rest: [Crossing],
  wiring: [End],
  loops: Int,
  halves: Int,
) {
  require is_mutual(wiring), is_whole(wiring, first), is_whole(wiring, second), first != second
  claim state_sum(signs, [first] + ([second] + rest), wiring, loops, halves)
    == state_sum(signs, [second] + ([first] + rest), wiring, loops, halves)

  smoothings_commute(wiring, first, :along, second, :along)
  smoothings_commute(wiring, first, :along, second, :against)
  smoothings_commute(wiring, first, :against, second, :along)
  smoothings_commute(wiring, first, :against, second, :against)
}

proof fn any_can_go_first(
  signs: [Sign],
  left: [Crossing],
  at: Int,
  wiring: [End],
  loops: Int,
  halves: Int,
) {
  require is_wired(wiring, left), 0 <= at < left.size
  claim state_sum(signs, left, wiring, loops, halves)
    == state_sum(signs, [left[at]] + left.without(at), wiring, loops, halves)
  decreases at

  if at > 0 {
    // Whichever way the first crossing is smoothed, this one can go next. Then the two swap.
    (crossing, rest) = (left[0], left[1..])
    sign = (signs.get(crossing) else :positive).value
    smoothing_keeps_the_rest(wiring, left, :along)
    smoothing_keeps_the_rest(wiring, left, :against)
    any_can_go_first(
      signs,
      rest,
      at - 1,
      smoothed(wiring, crossing, :along),
      loops + loops_closed(wiring, crossing, :along),
      halves - sign,
    )
    any_can_go_first(
      signs,
      rest,
      at - 1,
      smoothed(wiring, crossing, :against),
      loops + loops_closed(wiring, crossing, :against),
      halves - 2 * sign,
    )
    first_two_swap(signs, crossing, left[at], rest.without(at - 1), wiring, loops, halves)
  }
}

proof fn order_is_ignored(signs: [Sign], order: [Crossing], left: [Crossing], wiring: [End]) {
  require is_wired(wiring, left), is_permutation(order, left)
  claim every loops: Int, power: Power {
    state_sum(signs, order, wiring, loops, power.halves)
      == state_sum(signs, left, wiring, loops, power.halves)
  } by {
    order_is_ignored_at(signs, order, left, wiring, loops, power.halves)
  }
}

proof fn order_is_ignored_at(
  signs: [Sign],
  order: [Crossing],
  left: [Crossing],
  wiring: [End],
  loops: Int,
  halves: Int,
) {
  require is_wired(wiring, left), is_permutation(order, left)
  claim state_sum(signs, order, wiring, loops, halves)
    == state_sum(signs, left, wiring, loops, halves)
  decreases order.size

  if order.first() is some(crossing) {
    prove left.has(crossing)
    at = left.find(crossing) else 0
    rest = left.without(at)
    sign = (signs.get(crossing) else :positive).value
    any_can_go_first(signs, left, at, wiring, loops, halves)
    smoothing_keeps_the_rest(wiring, [crossing] + rest, :along)
    smoothing_keeps_the_rest(wiring, [crossing] + rest, :against)
    order_is_ignored_at(
      signs,
      order[1..],
      rest,
      smoothed(wiring, crossing, :along),
      loops + loops_closed(wiring, crossing, :along),
      halves - sign,
    )
    order_is_ignored_at(
      signs,
      order[1..],
      rest,
      smoothed(wiring, crossing, :against),
      loops + loops_closed(wiring, crossing, :against),
      halves - 2 * sign,
    )
  }
}
