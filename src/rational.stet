// Rational numbers, for claims only. Unlike a Fraction, each number has just one form, so a claim
// can compare two with `==`, and needn't multiply out their denominators.
part rational/lemmas

pub spec type Rational { pub readonly top: Int, pub readonly bottom: Int }
  claim @bottom > 0
  claim lowest_terms(@top, @bottom) == (@top, @bottom)

pub spec fn ratio(top: Int, bottom: Int) -> Rational {
  opaque

  require bottom > 0
  claim result.top * bottom == top * result.bottom
  claim (result.top > 0) == (top > 0) and (result.top < 0) == (top < 0)

  (a, b) = lowest_terms(top, bottom)
  proof lowest_terms_are_unique(a, b, top, bottom)
  Rational { top: a, bottom: b }
}

pub spec fn whole(number: Int) -> Rational {
  claim result.top == number and result.bottom == 1

  ratio(number, 1)
}

pub spec fn Rational.plus(self, other: Rational) -> Rational {
  opaque

  claim if @top >= 0 and other.top >= 0 { (result.top > 0) == (@top > 0 or other.top > 0) }

  ratio(@top * other.bottom + other.top * @bottom, @bottom * other.bottom)
}

pub spec fn Rational.negated(self) -> Rational {
  opaque

  claim (result.top > 0) == (@top < 0)

  ratio(-@top, @bottom)
}

pub spec fn Rational.minus(self, other: Rational) -> Rational {
  opaque

  claim (result.top <= 0) == @is_at_most(other) and (result.top >= 0) == other.is_at_most(self)

  ratio(@top * other.bottom - other.top * @bottom, @bottom * other.bottom)
}

pub spec fn Rational.times(self, other: Rational) -> Rational {
  opaque

  claim if @top > 0 and other.top > 0 { result.top > 0 }

  ratio(@top * other.top, @bottom * other.bottom)
}

pub spec fn Rational.over(self, divisor: Rational) -> Rational {
  opaque

  require divisor.top > 0
  claim (result.top > 0) == (@top > 0)

  ratio(@top * divisor.bottom, @bottom * divisor.top)
}

pub spec fn Rational.is_at_most(self, other: Rational) -> Bool {
  opaque
  @top * other.bottom <= other.top * @bottom
}

pub spec fn Rational.is_less_than(self, other: Rational) -> Bool { not other.is_at_most(self) }

pub spec fn Rational.min(self, other: Rational) -> Rational {
  if @is_at_most(other) { self } else { other }
}

pub spec fn Rational.max(self, other: Rational) -> Rational {
  if other.is_at_most(self) { self } else { other }
}

pub spec fn sum(terms: [Rational]) -> Rational {
  last = terms.last() else return whole(0)
  sum(terms[..terms.size - 1]).plus(last)
}

// Takes off the whole part and turns the rest over, as Euclid's algorithm does.
spec fn lowest_terms(top: Int, bottom: Int) -> (Int, Int) {
  opaque

  require bottom > 0
  decreases bottom
  claim result.1 > 0 and result.0 * bottom == top * result.1

  (quotient, remainder) = (top.floor_div(bottom), top.floor_mod(bottom))
  if remainder == 0 { return (quotient, 1) }
  (a, b) = lowest_terms(bottom, remainder)
  (quotient * a + b, a)
}
