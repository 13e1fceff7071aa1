import ./model { Grid, GridSize }
import ./plat { Plat, Step }
import ./samples { Sample, code_of, loops_apart, terms_of }
import ./skein { Link, combined }

// This takes out the twists, and fails if what's left is too large, as the jones command does.
fn jones_within_limit(page: Str) -> Polynomial { Untwisted.of(code_of(page)).polynomial() }

// Two strands that wind around each other, and then have some curls.
fn wound(crossings: Size, curls: Size) -> Text {
  steps = List.filled(crossings, Step.swap(1, true)) + List.filled(curls, Step.curl(0, true))
  Plat { strands: 4, steps }.drawn()
}

test "20 loops are within the limit, and 21 aren't" {
  expect terms_of(jones_within_limit(loops_apart(20))).get(1) == -92_378
  expect jones_within_limit(loops_apart(21)) fails TooLarge { loops: 21, crossings: 0 }
}

test "100 crossings are within the limit, and 101 aren't, with or without twists" {
  curls = each(0, 200)
  expect determinant(jones_within_limit(wound(100, curls))) == 100
  expect crossings_needed(jones_within_limit(wound(99, curls))) == 99
  expect jones_within_limit(wound(101, curls)) fails TooLarge { loops: 1, crossings: 101 }
}

// Without its twists the weave has 9 loops and 96 crossings. A piece that lies apart from it
// multiplies the polynomial by its own, and by -t^(1/2) - t^(-1/2).
test "a drawing at both limits is exact" {
  var expected = terms_of(jones_within_limit(Sample.weave.drawn()))
  for _ in 0..2 {
    expected = combined([(-1, -5, expected), (-1, -1, expected)])
  }

  for _ in 0..9 { expected = combined([(-1, 1, expected), (-1, -1, expected)]) }

  page = Sample.weave.drawn() + Sample.hopf.drawn().repeat(2)
  expect terms_of(jones_within_limit(page + loops_apart(7))) == expected
  expect jones_within_limit(page + loops_apart(8)) fails TooLarge { loops: 21, crossings: 100 }
}

test "the determinants of well-known knots and links" {
  samples: List<Sample> = [:unknot, :hopf, :trefoil, :figure_eight, :borromean]
  expect samples.map(sample => determinant(jones_within_limit(sample.drawn()))) == [1, 2, 3, 5, 16]
}

test "the determinant and the crossings needed are the model's" (size: GridSize, seed: u64) {
  set_time_limit(120s)
  diagram = Grid.random(size, seed).woven()
  (found, terms) = (jones_within_limit(diagram.drawn()), Link.of(diagram).jones())

  // At t = -1, t^(1/2) is i. These are the totals of 1, i, -1 and -i.
  var totals = [i128(0); 4]
  for halves, coefficient in terms { totals[halves.floor_mod(4)] += coefficient }
  (real, imaginary) = (totals[0] - totals[2], totals[1] - totals[3])
  expect determinant(found) >= 0
  expect determinant(found) * determinant(found) == real * real + imaginary * imaginary

  powers = terms.keys().sorted()
  expect 2 * crossings_needed(found) == powers[powers.size - 1] - powers[0]
}
