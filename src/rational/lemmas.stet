// The laws of arithmetic that the other proofs use.
part of rational

proof fn lowest_terms_are_unique(a: Int, b: Int, c: Int, d: Int) {
  require b > 0, d > 0, a * d == c * b
  decreases b
  claim lowest_terms(a, b) == lowest_terms(c, d)

  prove a.floor_mod(b) * d == c.floor_mod(d) * b

  if a.floor_mod(b) != 0 {
    lowest_terms_are_unique(b, a.floor_mod(b), d, c.floor_mod(d))
  }
}

pub proof fn equal_ratios(a: Int, b: Int, c: Int, d: Int) {
  require b > 0, d > 0, a * d == c * b
  claim ratio(a, b) == ratio(c, d)

  lowest_terms_are_unique(a, b, c, d)
}

pub proof fn ratios_add(a: Int, b: Int, c: Int, d: Int) {
  require b > 0, d > 0
  claim ratio(a, b).plus(ratio(c, d)) == ratio(a * d + c * b, b * d)

  (x, y) = (ratio(a, b), ratio(c, d))
  equal_ratios(x.top * y.bottom + y.top * x.bottom, x.bottom * y.bottom, a * d + c * b, b * d)
}

pub proof fn ratio_negates(a: Int, b: Int) {
  require b > 0
  claim ratio(a, b).negated() == ratio(-a, b)

  equal_ratios(-ratio(a, b).top, ratio(a, b).bottom, -a, b)
}

pub proof fn ratios_subtract(a: Int, b: Int, c: Int, d: Int) {
  require b > 0, d > 0
  claim ratio(a, b).minus(ratio(c, d)) == ratio(a * d - c * b, b * d)

  (x, y) = (ratio(a, b), ratio(c, d))
  equal_ratios(x.top * y.bottom - y.top * x.bottom, x.bottom * y.bottom, a * d - c * b, b * d)
}

pub proof fn ratios_multiply(a: Int, b: Int, c: Int, d: Int) {
  require b > 0, d > 0
  claim ratio(a, b).times(ratio(c, d)) == ratio(a * c, b * d)

  (x, y) = (ratio(a, b), ratio(c, d))
  equal_ratios(x.top * y.top, x.bottom * y.bottom, a * c, b * d)
}

pub proof fn ratios_divide(a: Int, b: Int, c: Int, d: Int) {
  require b > 0, c > 0, d > 0
  claim ratio(a, b).over(ratio(c, d)) == ratio(a * d, b * c)

  (x, y) = (ratio(a, b), ratio(c, d))
  equal_ratios(x.top * y.bottom, x.bottom * y.top, a * d, b * c)
}

pub proof fn ratios_compare(a: Int, b: Int, c: Int, d: Int) {
  require b > 0, d > 0
  claim ratio(a, b).is_less_than(ratio(c, d)) == (a * d < c * b)
}

pub proof fn zero_adds_nothing(x: Rational) {
  claim x.plus(whole(0)) == x and whole(0).plus(x) == x

  prove ratio(x.top, x.bottom) == x
}

pub proof fn plus_is_associative(x: Rational, y: Rational, z: Rational) {
  claim x.plus(y).plus(z) == x.plus(y.plus(z))

  prove ratio(x.top, x.bottom) == x and ratio(z.top, z.bottom) == z

  ratios_add(x.top * y.bottom + y.top * x.bottom, x.bottom * y.bottom, z.top, z.bottom)
  ratios_add(x.top, x.bottom, y.top * z.bottom + z.top * y.bottom, y.bottom * z.bottom)
}

pub proof fn sums_join(first: [Rational], second: [Rational]) {
  claim sum(first + second) == sum(first).plus(sum(second))

  if second.last() is some(last) {
    rest = second[..second.size - 1]
    sums_join(first, rest)
    plus_is_associative(sum(first), sum(rest), last)
  }
}

pub proof fn order_is_transitive(x: Rational, y: Rational, z: Rational) {
  about x.is_at_most(y), y.is_at_most(z)
  claim if x.is_at_most(y) and y.is_at_most(z) { x.is_at_most(z) }
}

pub proof fn plus_covers_both(x: Rational, y: Rational) {
  require x.top >= 0, y.top >= 0
  claim x.plus(y).top >= 0 and x.is_at_most(x.plus(y)) and y.is_at_most(x.plus(y))
}

pub proof fn sum_covers_terms(terms: [Rational]) {
  require every term in terms { term.top >= 0 }
  claim sum(terms).top >= 0
  claim every term in terms { term.is_at_most(sum(terms)) }

  if terms.last() is some(last) {
    rest = terms[..terms.size - 1]
    sum_covers_terms(rest)
    plus_covers_both(sum(rest), last)
  }
}

pub proof fn wholes_compare(a: Int, b: Int) {
  about whole(a).is_at_most(whole(b))
  claim whole(a).is_at_most(whole(b)) == (a <= b)
}

// If a * x + b is above zero somewhere between two numbers, it's above zero at one of them.
pub proof fn line_is_positive_at_an_end(
  a: Int,
  b: Int,
  low: Rational,
  x: Rational,
  high: Rational,
) {
  require low.is_at_most(x), x.is_less_than(high)
  claim if a * x.top + b * x.bottom > 0 {
    a * low.top + b * low.bottom > 0 or a * high.top + b * high.bottom > 0
  }
}
