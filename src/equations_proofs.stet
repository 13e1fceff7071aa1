// Why each step of the elimination makes three times as many solutions. None of this runs.
part of equations

// The first equation is the second plus a multiple of the pivot.
spec fn is_sum(after: Equation, before: Equation, multiple: Int, pivot: Equation) -> Bool {
  every unknown: Size {
    coefficient_of(after, unknown)
      == (coefficient_of(before, unknown) + multiple * coefficient_of(pivot, unknown)) % 3
  }
}

// The pivot has been used to take the chosen unknown out of an equation, if it was there.
spec fn is_reduced(after: Equation, before: Equation, pivot: Equation, chosen: Size) -> Bool {
  not after.has(chosen) and any multiple in 0..3 { is_sum(after, before, multiple, pivot) }
}

proof fn total_of_sum(
  after: Equation,
  before: Equation,
  multiple: Int,
  pivot: Equation,
  values: [Color],
) {
  require 0 <= multiple < 3, is_sum(after, before, multiple, pivot)
  claim total(after, values) == (total(before, values) + multiple * total(pivot, values)) % 3
  decreases values.size

  if values.size > 0 {
    total_of_sum(after, before, multiple, pivot, values[..values.size - 1])
  }
}

proof fn total_of_nothing(equation: Equation, values: [Color]) {
  require equation.is_empty()
  claim total(equation, values) == 0
}

proof fn total_with_term(after: Equation, before: Equation, added: Size, values: [Color]) {
  require every unknown: Size {
    coefficient_of(after, unknown) == (coefficient_of(before, unknown) + Int(unknown == added)) % 3
  }

  claim total(after, values)
    == (total(before, values) + if added < values.size { Int(values[added]) } else { 0 }) % 3
  decreases values.size

  if values.size > 0 {
    total_with_term(after, before, added, values[..values.size - 1])
  }
}

spec fn next_color(color: Color) -> Color {
  claim Int(result) == (Int(color) + 1) % 3

  match color {
    :red => :green
    :green => :blue
    :blue => :red
  }
}

// Adds 1 to one of the values.
spec fn raised(values: [Color], unknown: Size) -> [Color] {
  if unknown < values.size {
    values.with_item_at(unknown, next_color(values[unknown]))
  } else {
    values
  }
}

proof fn total_when_raised(equation: Equation, values: [Color], unknown: Size) {
  require unknown < values.size
  claim total(equation, raised(values, unknown))
    == (total(equation, values) + coefficient_of(equation, unknown)) % 3
  decreases values.size

  rest = values[..values.size - 1]
  if unknown < rest.size { total_when_raised(equation, rest, unknown) }
}

// Counts the solutions for which the pivot comes to this remainder.
spec fn share(equations: [Equation], size: Int, pivot: Equation, remainder: Int) -> Int {
  opaque

  all_choices(size).count(values => solves(equations, values) and total(pivot, values) == remainder)
}

// An unknown that only the pivot has can be raised to change the pivot's total, and nothing else.
proof fn share_is_at_most_next(
  equations: [Equation],
  size: Int,
  pivot: Equation,
  chosen: Size,
  remainder: Int,
) {
  require chosen < size, every equation in equations { not equation.has(chosen) }
  claim share(equations, size, pivot, remainder)
    <= share(equations, size, pivot, (remainder + coefficient_of(pivot, chosen)) % 3)

  next = (remainder + coefficient_of(pivot, chosen)) % 3
  prove every values in all_choices(size) {
    if solves(equations, values) and total(pivot, values) == remainder {
      solves(equations, raised(values, chosen))
        and total(pivot, raised(values, chosen)) == next
        and raised(raised(raised(values, chosen), chosen), chosen) == values
    }
  } by {
    prove every equation in equations { total(equation, raised(values, chosen)) == 0 } by {
      total_when_raised(equation, values, chosen)
    }
  }

  choices.count_is_at_most(
    size,
    values => solves(equations, values) and total(pivot, values) == remainder,
    size,
    values => solves(equations, values) and total(pivot, values) == next,
    values => raised(values, chosen),
    values => raised(raised(values, chosen), chosen),
  )
}

spec fn is_eliminated(after: [Equation], before: [Equation], index: Size, chosen: Size) -> Bool {
  index < before.size
    and after.size == before.size
    and before[index].has(chosen)
    and after[index].is_empty()
    and every other in 0..before.size {
      other == index or is_reduced(after[other], before[other], before[index], chosen)
    }
}

proof fn same_solutions_with_pivot(
  after: [Equation],
  before: [Equation],
  index: Size,
  chosen: Size,
  values: [Color],
) {
  require is_eliminated(after, before, index, chosen)
  claim solves(before, values) == (solves(after, values) and total(before[index], values) == 0)

  if total(before[index], values) == 0 {
    prove every other in 0..before.size {
      total(after[other], values) == total(before[other], values)
    } by {
      prove every multiple in 0..3 {
        if is_sum(after[other], before[other], multiple, before[index]) {
          total(after[other], values) == total(before[other], values)
        }
      } by {
        total_of_sum(after[other], before[other], multiple, before[index], values)
      }
    }
  }
}

proof fn elimination_triples(
  after: [Equation],
  before: [Equation],
  size: Int,
  index: Size,
  chosen: Size,
) {
  require is_eliminated(after, before, index, chosen), chosen < size
  claim solution_count(after, size) == 3 * solution_count(before, size)

  pivot = before[index]
  prove every values in all_choices(size) {
    solves(before, values) == (solves(after, values) and total(pivot, values) == 0)
  } by {
    same_solutions_with_pivot(after, before, index, chosen, values)
  }

  prove solution_count(before, size) == share(after, size, pivot, 0)
  prove solution_count(after, size)
    == share(after, size, pivot, 0) + share(after, size, pivot, 1) + share(after, size, pivot, 2)

  // Each share is at most the next, all the way around, so the three are equal.
  share_is_at_most_next(after, size, pivot, chosen, 0)
  share_is_at_most_next(after, size, pivot, chosen, 1)
  share_is_at_most_next(after, size, pivot, chosen, 2)
}

proof fn all_solve_nothing(equations: [Equation], size: Size) {
  require every equation in equations { equation.is_empty() }
  claim solution_count(equations, size) == 3.power(size)

  prove every values in all_choices(size) { solves(equations, values) }
}
