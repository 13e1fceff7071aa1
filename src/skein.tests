// The Jones polynomial by its definition, which relates three drawings that differ at one crossing.
// This calls none of the program's code, and knows nothing of Kauffman's sum or of twists.
import ./model { Grid }

// The time that this takes doubles with every crossing or two, and a larger grid can have 30 of
// them.
pub type SkeinSize = Int where 2 <= it <= 8

// A loop's way through a crossing.
pub data Passage { crossing: Int, is_over: Bool, sign: Int }

pub data Link { loops: List<List<Passage>> }

// The coefficients that aren't 0, by their powers of t^(1/2).
pub type Terms = Map<Int, i128>

pub fn Link.of(diagram: Grid) -> Link {
  loops = diagram.loops()
  Link {
    loops: loops.map(passes => passes.map(pass => Passage {
      crossing: pass.place.0 * diagram.columns.size + pass.place.1,
      is_over: pass.is_over,
      sign: model.sign_at(loops, pass.place),
    })),
  }
}

// Returns the link with the other strand on top at this crossing.
pub fn Link.switched(self, crossing: Int) -> Link {
  Link {
    loops: @loops.map(passages => passages.map(each => {
      if each.crossing != crossing { return each }
      Passage { crossing, is_over: not each.is_over, sign: -each.sign }
    })),
  }
}

// Smoothing along the directions splits one loop in two, or makes one of two.
pub fn Link.smoothed(self, crossing: Int) -> Link {
  var loops = List<List<Passage>>(), joined: List<Passage>? = none
  for passages in @loops {
    first = passages.find_where(each => each.crossing == crossing) else {
      loops.push(passages)
      continue
    }

    around = passages[first + 1..] + passages[..first]
    if around.find_where(each => each.crossing == crossing) is some(second) {
      loops.push(around[..second])
      loops.push(around[second + 1..])
    } else if joined is some(earlier) {
      loops.push(earlier + around)
    } else {
      joined = around
    }
  }

  Link { loops }
}

// Adds up some polynomials, each times a number and a power of t^(1/2).
pub fn combined(parts: [(Int, Int, Terms)]) -> Terms {
  var total = Terms()
  for (factor, shift, terms) in parts {
    for halves, coefficient in terms {
      total.get_or_insert(halves + shift, 0) += factor * coefficient
    }
  }

  total.retain((_, coefficient) => coefficient != 0)
  total
}

// Switches crossings until each is first met on top. The loops are then plain, and lie apart.
pub fn Link.jones(self) -> Terms {
  var met = Set<Int>()
  for passage in @loops.flat_map(passages => copy passages) {
    if not met.add(passage.crossing) or passage.is_over { continue }

    // This is V(positive)/t - tV(negative) = (t^(1/2) - t^(-1/2))V(smoothed), solved for this link.
    s = passage.sign
    (switched, smoothed) =
      (@switched(passage.crossing).jones(), @smoothed(passage.crossing).jones())
    return combined([(1, 4 * s, switched), (s, 2 * s + 1, smoothed), (-s, 2 * s - 1, smoothed)])
  }

  // At a twist, the same relation says that one more plain loop multiplies by -t^(1/2) - t^(-1/2).
  var terms = Map.of_pairs([(0, i128(1))])
  for _ in 1..@loops.size { terms = combined([(-1, 1, terms), (-1, -1, terms)]) }
  terms
}
