import random
import ./code { Level }
import ./model { Grid, GridSize }
import ./samples { Sample, code_of, terms_of }
import ./skein { Link, Passage, Terms, combined }

// This sums over every crossing that was drawn, and doesn't check the limit.
fn jones_with_twists(page: Str) -> Polynomial { Diagram.of(code_of(page)).jones_polynomial() }

test "the polynomials of well-known knots and links" {
  expect jones_with_twists(Sample.unknot.drawn()).text() == "1"
  expect jones_with_twists(Sample.unknot.drawn().repeat(2)).text() == "-t^(-1/2) - t^(1/2)"
  expect jones_with_twists(Sample.trefoil.drawn()).text() == "t + t^3 - t^4"
  expect jones_with_twists(Sample.twisted_trefoil.drawn()).text() == "t + t^3 - t^4"
  expect jones_with_twists(Sample.figure_eight.drawn()).text() == "t^-2 - t^-1 + 1 - t + t^2"
  expect jones_with_twists(Sample.hopf.drawn()).text() == "-t^(-5/2) - t^(-1/2)"
  expect jones_with_twists(Sample.borromean.drawn()).text()
    == "-t^-3 + 3t^-2 - 2t^-1 + 4 - 2t + 3t^2 - t^3"
}

test "the polynomial is the model's, with its twists or without" (size: GridSize, seed: u64) {
  set_time_limit(120s)
  for diagram in [Grid.random(size, seed), Grid.random(size, seed).woven()] {
    expected = Link.of(diagram).jones()
    var traced = code_of(diagram.drawn())
    expect terms_of(Diagram.of(traced).jones_polynomial()) == expected
    traced.remove_twists()
    expect terms_of(Diagram.of(traced).jones_polynomial()) == expected
  }
}

fn link_of(traced: Code) -> Link {
  Link {
    loops: traced.loops.map(visits => visits.map(visit => Passage {
      crossing: visit.crossing,
      is_over: visit.level == :over,
      sign: traced.signs[visit.crossing].value,
    })),
  }
}

fn terms_of_link(link: Link) -> Terms {
  var numbers = Map<Int, Size>(), signs = List<Sign>()
  loops = link.loops.map(passages => passages.map(passage => {
    crossing = numbers.get_or_insert(passage.crossing, signs.size)
    if crossing == signs.size {
      signs.push(if passage.sign > 0 { :positive } else { :negative })
    }

    Visit { crossing, level: if passage.is_over { Level.over } else { Level.under } }
  }))

  traced = Code.of(loops, signs) else panic("the test's code isn't paired")
  terms_of(Diagram.of(traced).jones_polynomial())
}

// The model is too slow for these, so just one step of it is taken.
test "the skein relation holds on tangles of 60 to 100 crossings" {
  set_time_limit(120s)
  var rng = random.new(each(1, 2, 3, 4)), traced = Sample.unknot.code()
  while not 60 <= traced.signs.size <= 100 {
    traced = code_of(Grid.random(26, u64(rng.below(1_000_000))).woven().drawn())
  }

  crossing = traced.signs.find(:positive) else panic("there's no positive crossing")
  link = link_of(traced)
  (positive, negative) = (terms_of_link(link), terms_of_link(link.switched(crossing)))
  smoothed = terms_of_link(link.smoothed(crossing))
  expect not smoothed.is_empty()
  expect combined([(1, -2, positive), (-1, 2, negative)])
    == combined([(1, 1, smoothed), (-1, -1, smoothed)])
}
