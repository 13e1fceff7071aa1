import ./model { Grid, GridSize }
import ./samples { Sample, code_of, terms_of }
import ./skein { Link }

fn jones_of(page: Str) -> Polynomial { Diagram.of(code_of(page)).jones_polynomial() }

test "the polynomials of well-known knots and links" {
  expect jones_of(Sample.unknot.drawn()).text() == "1"
  expect jones_of(Sample.unknot.drawn().repeat(2)).text() == "-t^(-1/2) - t^(1/2)"
  expect jones_of(Sample.trefoil.drawn()).text() == "t + t^3 - t^4"
  expect jones_of(Sample.twisted_trefoil.drawn()).text() == "t + t^3 - t^4"
  expect jones_of(Sample.figure_eight.drawn()).text() == "t^-2 - t^-1 + 1 - t + t^2"
  expect jones_of(Sample.hopf.drawn()).text() == "-t^(-5/2) - t^(-1/2)"
  expect jones_of(Sample.borromean.drawn()).text() == "-t^-3 + 3t^-2 - 2t^-1 + 4 - 2t + 3t^2 - t^3"
}

test "the polynomial is the model's, with its twists or without" (size: GridSize, seed: u64) {
  for diagram in [Grid.random(size, seed), Grid.random(size, seed).woven()] {
    expected = Link.of(diagram).jones()
    var traced = code_of(diagram.drawn())
    expect terms_of(Diagram.of(traced).jones_polynomial()) == expected
    traced.remove_twists()
    expect terms_of(Diagram.of(traced).jones_polynomial()) == expected
  }
}
