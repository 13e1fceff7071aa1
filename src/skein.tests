// The Jones polynomial by its definition, which relates three drawings that differ at one crossing.
// This calls none of the program's code, and knows nothing of Kauffman's sum or of twists.
import ./model { Grid }

// A loop's way through a crossing.
pub data Passage { crossing: Int, is_over: Bool, sign: Int }

pub data Link { loops: List<List<Passage>> }

// The coefficients that aren't 0, by their powers of t^(1/2).
pub type Terms = Map<Int, i128>

pub fn Link.of(diagram: Grid) -> Link {
  loops = diagram.loops()
  Link {
    loops: loops.map(passes => passes.map(pass => Passage {
      crossing: pass.place.0 * diagram.columns.size + pass.place.1,
      is_over: pass.is_over,
      sign: model.sign_at(loops, pass.place),
    })),
  }
}

// Returns the link with the other strand on top at this crossing.
pub fn Link.switched(self, crossing: Int) -> Link {
  Link {
    loops: @loops.map(passages => passages.map(each => {
      if each.crossing != crossing { return each }
      Passage { crossing, is_over: not each.is_over, sign: -each.sign }
    })),
  }
}

// Smoothing along the directions splits one loop in two, or makes one of two. All that comes before
// the crossing stays in place, so that `jones` never has to switch it again.
pub fn Link.smoothed(self, crossing: Int) -> Link {
  var places = List<(Size, Size)>(), loops = copy @loops
  for index, passages in @loops {
    for at, passage in passages {
      if passage.crossing == crossing { places.push((index, at)) }
    }
  }

  [(index, at), (other_index, other_at)] = places else panic("the crossing isn't met twice")
  (passages, others) = (@loops[index], @loops[other_index])
  if index == other_index {
    loops[index] = passages[..at] + passages[other_at + 1..]
    loops.push(passages[at + 1..other_at])
  } else {
    loops[index] = passages[..at] + others[other_at + 1..] + others[..other_at] + passages[at + 1..]
    _ = loops.remove(other_index)
  }

  Link { loops }
}

// Adds up some polynomials, each times a number and a power of t^(1/2).
pub fn combined(parts: [(Int, Int, Terms)]) -> Terms {
  var total = Terms()
  for (factor, shift, terms) in parts {
    for halves, coefficient in terms {
      total.get_or_insert(halves + shift, 0) += factor * coefficient
    }
  }

  total.retain((_, coefficient) => coefficient != 0)
  total
}

// Switches crossings until each is first met on top. The loops are then plain, and lie apart.
pub fn Link.jones(self) -> Terms {
  var met = Set<Int>()
  for passage in @loops.flat_map(passages => copy passages) {
    if not met.add(passage.crossing) or passage.is_over { continue }

    // This is V(positive)/t - tV(negative) = (t^(1/2) - t^(-1/2))V(smoothed), solved for this link.
    s = passage.sign
    (switched, smoothed) =
      (@switched(passage.crossing).jones(), @smoothed(passage.crossing).jones())
    return combined([(1, 4 * s, switched), (s, 2 * s + 1, smoothed), (-s, 2 * s - 1, smoothed)])
  }

  // At a twist, the same relation says that one more plain loop multiplies by -t^(1/2) - t^(-1/2).
  var terms = Map.of_pairs([(0, i128(1))])
  for _ in 1..@loops.size { terms = combined([(-1, 1, terms), (-1, -1, terms)]) }
  terms
}
