// Exact fractions of any size.
import big { Integer }
import ./rational { Rational }

// Arithmetic doesn't reduce its results, since that costs far more than the arithmetic itself. So
// `==` may tell two equal fractions apart. Compare them by the sign of their difference.
pub type Fraction { pub readonly numerator: Integer, pub readonly denominator: Integer }
  claim @denominator.value() > 0

pub spec fn Fraction.top(self) -> Int { @numerator.value() }
pub spec fn Fraction.bottom(self) -> Int { @denominator.value() }
pub spec fn Fraction.value(self) -> Rational { rational.ratio(@top(), @bottom()) }

pub fn Fraction.new(take numerator: Integer, take denominator: Integer) -> Fraction {
  require denominator.sign() > 0
  claim result.top() == (old numerator).value() and result.bottom() == (old denominator).value()

  Fraction { numerator, denominator }
}

pub fn Fraction.whole(number: Int) -> Fraction {
  claim result.top() == number and result.bottom() == 1
  claim result.value() == rational.whole(number)

  Fraction(Integer.from_int(number), Integer.from_int(1))
}

pub fn Fraction.sign(self) -> Int {
  claim result == if @top() > 0 { 1 } else if @top() < 0 { -1 } else { 0 }

  @numerator.sign()
}

pub fn Fraction.is_less_than(self, other: Fraction) -> Bool {
  claim result == (@top() * other.bottom() < other.top() * @bottom())
  claim result == @value().is_less_than(other.value())

  proof rational.ratios_compare(@top(), @bottom(), other.top(), other.bottom())
  @sub(other).sign() < 0
}

pub fn Fraction.min(self, other: Fraction) -> Fraction {
  claim result.value() == @value().min(other.value())

  if other.is_less_than(self) { other } else { self }
}

pub fn Fraction.max(self, other: Fraction) -> Fraction {
  claim result.value() == @value().max(other.value())

  if @is_less_than(other) { other } else { self }
}

pub fn Fraction.neg(self) -> Fraction {
  claim result.top() == -@top() and result.bottom() == @bottom()
  claim result.value() == @value().negated()

  proof rational.ratio_negates(@top(), @bottom())
  Fraction { numerator: @numerator.neg(), denominator: @denominator }
}

pub fn Fraction.add(self, other: Fraction) -> Fraction {
  claim result.top() == @top() * other.bottom() + other.top() * @bottom()
  claim result.bottom() == @bottom() * other.bottom()
  claim result.value() == @value().plus(other.value())

  proof rational.ratios_add(@top(), @bottom(), other.top(), other.bottom())
  Fraction {
    numerator: @numerator.mul(other.denominator).add(other.numerator.mul(@denominator)),
    denominator: @denominator.mul(other.denominator),
  }
}

pub fn Fraction.sub(self, other: Fraction) -> Fraction {
  claim result.top() == @top() * other.bottom() - other.top() * @bottom()
  claim result.bottom() == @bottom() * other.bottom()
  claim result.value() == @value().minus(other.value())

  proof rational.ratios_subtract(@top(), @bottom(), other.top(), other.bottom())
  @add(other.neg())
}

pub fn Fraction.mul(self, other: Fraction) -> Fraction {
  claim result.top() == @top() * other.top() and result.bottom() == @bottom() * other.bottom()
  claim result.value() == @value().times(other.value())

  proof rational.ratios_multiply(@top(), @bottom(), other.top(), other.bottom())
  Fraction {
    numerator: @numerator.mul(other.numerator),
    denominator: @denominator.mul(other.denominator),
  }
}

pub fn Fraction.div(self, divisor: Fraction) -> Fraction {
  require divisor.sign() > 0
  claim result.top() == @top() * divisor.bottom() and result.bottom() == @bottom() * divisor.top()
  claim result.value() == @value().over(divisor.value())

  proof rational.ratios_divide(@top(), @bottom(), divisor.top(), divisor.bottom())
  Fraction {
    numerator: @numerator.mul(divisor.denominator),
    denominator: @denominator.mul(divisor.numerator),
  }
}

pub fn Fraction.half(self) -> Fraction {
  claim result.top() == @top() and result.bottom() == 2 * @bottom()
  claim result.value() == @value().over(rational.whole(2))

  proof rational.ratios_divide(@top(), @bottom(), 2, 1)
  Fraction { numerator: @numerator, denominator: @denominator.mul_int(2) }
}

// Returns the nearest whole number. A tie goes away from zero.
pub fn Fraction.rounded(self) -> Integer {
  claim -@bottom() <= 2 * (result.value() * @bottom() - @top()) <= @bottom()
  claim if 2 * (result.value() * @bottom() - @top()).abs() == @bottom() {
    (result.value() * @bottom()).abs() > @top().abs()
  }

  @numerator.div_rounded(@denominator, :half_up) else panic("a denominator is never 0")
}

// Returns the same number in lowest terms.
pub fn Fraction.reduced(self) -> Fraction {
  claim result.value() == @value()

  common = @numerator.magnitude.gcd(@denominator.magnitude).to_integer()
  lowest = Fraction(without_factor(@numerator, common), without_factor(@denominator, common))
  proof rational.equal_ratios(lowest.top(), lowest.bottom(), @top(), @bottom())
  lowest
}

// Returns the smallest denominator that all of the fractions can be written over.
pub fn common_denominator(fractions: [Fraction]) -> Integer {
  claim result.value() > 0

  var common = Integer.from_int(1)
  for next in fractions {
    missing = Fraction(copy common, next.reduced().denominator).reduced().denominator
    common = common.mul(missing)
  }

  common
}

// Returns the numerator that this number has when it's written over a common denominator.
pub fn Fraction.numerator_over(self, common: Integer) -> Integer {
  require common.sign() > 0
  claim rational.ratio(result.value(), common.value()) == @value()

  numerator = without_factor(@numerator.mul(common), @denominator)
  proof rational.equal_ratios(numerator.value(), common.value(), @top(), @bottom())
  numerator
}

fn without_factor(number: Integer, factor: Integer) -> Integer {
  claim result.value() * factor.value() == number.value()

  division = number.div_rem_truncated(factor) else panic("a denominator has no factor of 0")

  // The library's gcd isn't proved, so its answer is checked.
  if not division.remainder.is_zero() { panic("a common factor leaves no remainder") }
  division.quotient
}

// Past this size, finding a common factor takes longer than carrying it along.
const max_bits_to_reduce = 4096

// A running total's denominator would grow with each term and slow every later addition, so this
// adds up each half separately.
pub fn sum(terms: [Fraction]) -> Fraction {
  spec values = terms.map(term => term.value())
  claim result.value() == rational.sum(values)

  middle = terms.size / 2
  proof {
    rational.sums_join(values[..middle], values[middle..])
    prove values[..middle] + values[middle..] == values
    prove values[..middle] == terms[..middle].map(term => term.value())
    prove values[middle..] == terms[middle..].map(term => term.value())
    if terms.size == 1 { rational.zero_adds_nothing(values[0]) }
  }

  total = match terms {
    [] => Fraction.whole(0)
    [only] => only
    else => sum(terms[..middle]).add(sum(terms[middle..]))
  }

  if total.denominator.magnitude.bit_length() <= max_bits_to_reduce {
    total.reduced()
  } else {
    total
  }
}

// Prints in lowest terms, as in -7/2 or 3.
pub Fraction is Shown {
  fn text(self) -> Text {
    Fraction { numerator, denominator } = @reduced()
    if denominator.to_int() == 1 { "{numerator}" } else { "{numerator}/{denominator}" }
  }
}
