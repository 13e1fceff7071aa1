type Unknown = Int where 0 <= it < 5

test "the solutions are as many as trying every value finds" (sums: List<List<Unknown>>) {
  var system = System.new(5), solutions = 0
  for terms in sums { system.add_zero_sum(terms.map(unknown => Size(unknown))) }
  for values in 0..243 {
    if sums.all(terms => terms.sum(unknown => values / 3.pow(unknown) % 3) % 3 == 0) {
      solutions += 1
    }
  }

  expect 3.pow(system.free_unknowns()) == solutions
}

test "an equation that follows from the others takes no freedom away" {
  var system = System.new(3)
  for terms in [[0, 1, 1], [1, 2, 2], [0, 2, 2], [1, 1, 1]] {
    system.add_zero_sum(terms.map(unknown => Size(unknown)))
  }

  expect system.free_unknowns() == 1
}
