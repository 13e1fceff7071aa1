test "each kind of power is written in its own way" {
  for (halves, written) in [
    (-8, "t^-4"),
    (-5, "t^(-5/2)"),
    (-2, "t^-1"),
    (-1, "t^(-1/2)"),
    (1, "t^(1/2)"),
    (2, "t"),
    (6, "t^3"),
  ] {
    expect Polynomial.of(halves, [1]).text() == written
    expect Polynomial.of(halves, [-1]).text() == "-{written}"
    expect Polynomial.of(halves, [3]).text() == "3{written}"
  }
}

test "a constant is a bare number, and zero terms are left out" {
  expect Polynomial.one().text() == "1"
  expect Polynomial.of(0, [-1]).text() == "-1"
  expect Polynomial.of(-3, [0, -2, 0, -1, 0, 0, 0, 11, 0]).text() == "-2t^-1 - 1 + 11t^2"
  expect Polynomial.of(5, [0, 0]).text() == "0"
}

test "a long number is written in full" {
  expect Polynomial.of(2, [-i128.max_value()]).text() == "-170141183460469231731687303715884105727t"
}

test "zeros at the ends make no difference" {
  expect Polynomial.of(-2, [0, 0, 1, 0]) == Polynomial.one()
  expect Polynomial.of(4, [0]) == Polynomial.of(0, []).shifted(3).mirrored()
}

test "a polynomial can be shifted and mirrored" {
  trefoil = Polynomial.of(2, [1, 0, 0, 0, 1, 0, -1])
  expect trefoil.mirrored().text() == "-t^-4 + t^-3 + t^-1"
  expect trefoil.shifted(-3).text() == "t^(-1/2) + t^(3/2) - t^(5/2)"
}
