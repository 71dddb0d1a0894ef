fn ratio(top: Int, bottom: Int) -> Fraction { Fraction.whole(top).div(Fraction.whole(bottom)) }

test "a fraction prints in lowest terms" {
  expect "{ratio(-14, 4)} {ratio(6, 2)} {ratio(0, 9)}" == "-7/2 3 0"
}

test "arithmetic is exact past 64 bits" {
  largest = Fraction.whole(Int.max_value())
  expect "{largest.mul(largest).add(ratio(1, 3)).sub(largest.mul(largest)).half()}" == "1/6"
}

test "reducing keeps the value" (top: Int, bottom: u32) {
  fraction = ratio(top, Int(bottom) + 1)
  expect fraction.reduced().sub(fraction).sign() == 0
}

test "1/2 + 1/6 + 1/12 and so on to n terms is n/(n + 1)" {
  count = each(0..40)
  terms = List.filled_by(count, index => ratio(1, (index + 1) * (index + 2)))
  expect sum(terms) == ratio(count, count + 1)
}

test "a tie is rounded away from zero" {
  expect [ratio(5, 2), ratio(-5, 2), ratio(-1, 3), ratio(5, 3)].map(number => "{number.rounded()}")
    == ["3", "-3", "0", "2"]
}

test "a sum that's too long to reduce is still exact" {
  terms = List.filled_by(200, index => ratio(1, Int.max_value() - index))
  expect sum(terms).denominator.magnitude.bit_length() > max_bits_to_reduce
  expect "{sum(terms + [ratio(2, 3)] + terms.map(term => term.neg()))}" == "2/3"
}

test "fractions are written over their smallest common denominator" {
  fractions = [ratio(1, 4), ratio(-35, 42), ratio(0, 11), ratio(2, 1)]
  common = common_denominator(fractions)
  expect fractions.map(number => "{number.numerator_over(common)}/{common}")
    == ["3/12", "-10/12", "0/12", "24/12"]
}
