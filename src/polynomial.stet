// Polynomials in t, whose powers may be negative or halves. Every power here is counted in halves,
// so 3 stands for t^(3/2) and -2 for t^-1.

// The coefficients of the powers from `lowest` up. There are no zeros at either end, so `==`
// compares values.
pub type Polynomial { pub readonly lowest: Int, pub readonly coefficients: List<i128> }
  claim if @coefficients.is_empty() {
    @lowest == 0
  } else {
    @coefficients[0] != 0 and @coefficients[@coefficients.size - 1] != 0
  }

// Claims range over these, since an Int would leave out the powers beyond 64 bits.
pub spec data Power { halves: Int }

// The coefficient of any power, for claims.
pub spec fn Polynomial.at(self, halves: Int) -> Int { @coefficients.get(halves - @lowest) else 0 }

// Two polynomials are never told apart by how they happen to be stored.
pub proof fn equals_by_value(first: Polynomial, second: Polynomial) {
  claim (first == second)
    == every power: Power { first.at(power.halves) == second.at(power.halves) }
}

pub fn Polynomial.of(lowest: Int, take coefficients: List<i128>) -> Polynomial {
  claim every power: Power {
    result.at(power.halves) == ((old coefficients).get(power.halves - lowest) else 0)
  }

  first = coefficients.find_where(coefficient => coefficient != 0)
    else return Polynomial { lowest: 0, coefficients: [] }

  while coefficients.last() == 0 { _ = coefficients.pop() }
  coefficients.remove_range(0, first)
  Polynomial { lowest: lowest + first, coefficients }
}

pub fn Polynomial.one() -> Polynomial { Polynomial { lowest: 0, coefficients: [1] } }

pub fn Polynomial.highest(self) -> Int { @lowest + @coefficients.size - 1 }

fn Polynomial.coefficient(self, halves: Int) -> i128 {
  if @lowest <= halves <= @highest() { @coefficients[halves - @lowest] } else { 0 }
}

// Multiplies each polynomial by its own power of t, and returns minus their sum.
pub fn negated_sum(
  first: Polynomial,
  first_shift: Int,
  second: Polynomial,
  second_shift: Int,
) -> Polynomial {
  claim every power: Power {
    result.at(power.halves)
      == -first.at(power.halves - first_shift) - second.at(power.halves - second_shift)
  }

  lowest = min(first.lowest + first_shift, second.lowest + second_shift)
  highest = max(first.highest() + first_shift, second.highest() + second_shift)
  Polynomial.of(lowest, List.filled_by(highest + 1 - lowest, at => {
    -first.coefficient(lowest + at - first_shift) - second.coefficient(lowest + at - second_shift)
  }))
}

// Multiplies by a power of t.
pub fn Polynomial.shifted(take self, halves: Int) -> Polynomial {
  claim every power: Power {
    result.at(power.halves) == (old self).at(power.halves - halves)
  }

  Polynomial.of(@lowest + halves, @coefficients)
}

// Puts 1/t for t.
pub fn Polynomial.mirrored(self) -> Polynomial {
  claim every power: Power { result.at(power.halves) == @at(-power.halves) }

  Polynomial.of(-@highest(), @coefficients.reversed())
}

// Writes the terms in rising order, as in "-t^-4 + 3 - 2t^(1/2)".
pub Polynomial is Shown {
  fn text(self) -> Text {
    if @coefficients.is_empty() { return "0" }

    var written = ""
    for at, coefficient in @coefficients {
      if coefficient == 0 { continue }
      if at > 0 {
        written.add(if coefficient < 0 { " - " } else { " + " })
      } else if coefficient < 0 {
        written.add("-")
      }

      written.add(term_text(coefficient.abs(), @lowest + at))
    }

    written
  }
}

fn term_text(coefficient: i128, halves: Int) -> Text {
  if halves == 0 { return "{coefficient}" }

  factor = if coefficient == 1 { "t" } else { "{coefficient}t" }
  if halves == 2 { return factor }
  if halves % 2 == 0 { "{factor}^{halves / 2}" } else { "{factor}^({halves}/2)" }
}
