part of polynomial

// Lemmas about `sum_at`.

proof fn trailing_zeros(coefficients: [Fraction], kept: Int, x: Rational) {
  require 0 <= kept <= coefficients.size
  require every i in kept..coefficients.size { coefficients[i].value().is_zero() }
  decreases coefficients.size - kept
  claim sum_at(coefficients[..kept], x) == sum_at(coefficients, x)

  if kept < coefficients.size {
    trailing_zeros(coefficients, kept + 1, x)
    rationals.zero_and_one(x.power(kept))
    rationals.zero_and_one(sum_at(coefficients[..kept], x))
  }
}

// The terms below x^count, however many the list has.
spec fn lower_terms(coefficients: [Fraction], count: Int, x: Rational) -> Rational {
  sum_at(coefficients[..min(max(count, 0), coefficients.size)], x)
}

proof fn next_lower_term(coefficients: [Fraction], at: Int, x: Rational) {
  require at >= 0
  claim lower_terms(coefficients, at + 1, x)
    == lower_terms(coefficients, at, x).add(item(coefficients, at).mul(x.power(at)))

  if at >= coefficients.size {
    rationals.zero_and_one(x.power(at))
    rationals.zero_and_one(lower_terms(coefficients, at, x))
  }
}

proof fn terms_add(
  left: [Fraction],
  right: [Fraction],
  total: [Fraction],
  count: Int,
  x: Rational,
) {
  require count >= 0
  require every i in 0..count { item(total, i) == item(left, i).add(item(right, i)) }
  decreases count
  claim lower_terms(total, count, x)
    == lower_terms(left, count, x).add(lower_terms(right, count, x))

  if count > 0 {
    at = count - 1
    terms_add(left, right, total, at, x)
    next_lower_term(left, at, x)
    next_lower_term(right, at, x)
    next_lower_term(total, at, x)
    rationals.distribute(item(left, at), item(right, at), x.power(at))
    rationals.regroup(
      lower_terms(left, at, x),
      lower_terms(right, at, x),
      item(left, at).mul(x.power(at)),
      item(right, at).mul(x.power(at)),
    )
  }
}

proof fn terms_scale(before: [Fraction], after: [Fraction], factor: Rational, x: Rational) {
  require before.size == after.size
  require every i in 0..before.size { after[i].value() == before[i].value().mul(factor) }
  decreases before.size
  claim sum_at(after, x) == sum_at(before, x).mul(factor)

  last = before.size - 1
  if last >= 0 {
    term = before[last].value()
    terms_scale(before[..last], after[..last], factor, x)
    rationals.distribute(sum_at(before[..last], x), term.mul(x.power(last)), factor)
    rationals.associate(term, factor, x.power(last))
    rationals.associate(term, x.power(last), factor)
  }
}

proof fn terms_stretch(before: [Fraction], after: [Fraction], factor: Rational, x: Rational) {
  require before.size == after.size
  require every i in 0..before.size { after[i].value() == before[i].value().mul(factor.power(i)) }
  decreases before.size
  claim sum_at(after, x) == sum_at(before, factor.mul(x))

  last = before.size - 1
  if last >= 0 {
    terms_stretch(before[..last], after[..last], factor, x)
    rationals.power_of_product(factor, x, last)
    rationals.associate(before[last].value(), factor.power(last), x.power(last))
  }
}

proof fn one_term_grows(
  before: [Fraction],
  after: [Fraction],
  at: Int,
  more: Rational,
  count: Int,
  x: Rational,
) {
  require 0 <= at < before.size,
    after == before.with_item_at(at, after[at]),
    at < count <= before.size
  require after[at].value() == before[at].value().add(more)
  decreases count
  claim sum_at(after[..count], x) == sum_at(before[..count], x).add(more.mul(x.power(at)))

  last = count - 1
  (lower, term, added) =
    (sum_at(before[..last], x), before[last].value().mul(x.power(last)), more.mul(x.power(at)))
  rationals.associate(lower, term, added)
  if last == at {
    rationals.distribute(before[at].value(), more, x.power(at))
  } else {
    one_term_grows(before, after, at, more, last, x)
    rationals.associate(lower, added, term)
  }
}

// What `mul` has added up when it comes to term i of p and term j of q.
spec fn product_up_to(p: Polynomial, q: Polynomial, i: Int, j: Int, x: Rational) -> Rational {
  opaque

  term = item(p.coefficients, i).mul(x.power(i))
  lower_terms(p.coefficients, i, x)
    .mul(q.value_at(x))
    .add(term.mul(lower_terms(q.coefficients, j, x)))
}

spec fn is_product_up_to(
  p: Polynomial,
  q: Polynomial,
  i: Int,
  j: Int,
  product: [Fraction],
) -> Bool {
  every x: Rational { sum_at(product, x) == product_up_to(p, q, i, j, x) }
}

proof fn rows(p: Polynomial, q: Polynomial, i: Int, x: Rational) {
  claim product_up_to(p, q, i, 0, x) == lower_terms(p.coefficients, i, x).mul(q.value_at(x))

  rationals.zero_and_one(item(p.coefficients, i).mul(x.power(i)))
  rationals.zero_and_one(lower_terms(p.coefficients, i, x).mul(q.value_at(x)))
}

proof fn product_starts(p: Polynomial, q: Polynomial, zeros: [Fraction]) {
  require every each in zeros { each.value().is_zero() }
  claim is_product_up_to(p, q, 0, 0, zeros)

  prove every x: Rational { sum_at(zeros, x) == product_up_to(p, q, 0, 0, x) } by {
    trailing_zeros(zeros, 0, x)
    rows(p, q, 0, x)
    rationals.zero_and_one(q.value_at(x))
  }
}

proof fn row_ends(p: Polynomial, q: Polynomial, i: Int) {
  require i >= 0
  claim every x: Rational {
    product_up_to(p, q, i + 1, 0, x) == product_up_to(p, q, i, q.coefficients.size, x)
      and if item(p.coefficients, i).is_zero() {
        product_up_to(p, q, i + 1, 0, x) == product_up_to(p, q, i, 0, x)
      }
  } by {
    rows(p, q, i, x)
    next_lower_term(p.coefficients, i, x)
    rationals.distribute(
      lower_terms(p.coefficients, i, x),
      item(p.coefficients, i).mul(x.power(i)),
      q.value_at(x),
    )
    rationals.zero_and_one(x.power(i))
    rationals.zero_and_one(lower_terms(p.coefficients, i, x))
  }
}

proof fn product_grows_by_term(
  p: Polynomial,
  q: Polynomial,
  i: Int,
  j: Int,
  before: [Fraction],
  after: [Fraction],
) {
  require i >= 0, j >= 0, i + j < before.size, after.size == before.size
  require after == before.with_item_at(i + j, after[i + j])
  require after[i + j].value()
    == before[i + j].value().add(item(p.coefficients, i).mul(item(q.coefficients, j)))
  require is_product_up_to(p, q, i, j, before)
  claim is_product_up_to(p, q, i, j + 1, after)

  (left, right) = (item(p.coefficients, i), item(q.coefficients, j))
  prove every x: Rational { sum_at(after, x) == product_up_to(p, q, i, j + 1, x) } by {
    (term, lower, added) =
      (left.mul(x.power(i)), lower_terms(q.coefficients, j, x), right.mul(x.power(j)))
    prove sum_at(before, x) == product_up_to(p, q, i, j, x)
    one_term_grows(before, after, i + j, left.mul(right), before.size, x)
    next_lower_term(q.coefficients, j, x)
    rationals.powers_multiply(x, i, j)
    rationals.regroup(left, x.power(i), right, x.power(j))
    rationals.distribute(lower, added, term)
    rationals.associate(
      lower_terms(p.coefficients, i, x).mul(q.value_at(x)),
      term.mul(lower),
      term.mul(added),
    )
  }
}

// What Horner's rule has worked out once it has come down to this power.
spec fn horner(coefficients: [Fraction], from: Int, x: Rational) -> Rational {
  decreases coefficients.size - from

  if from < 0 or from >= coefficients.size { return whole(0) }
  horner(coefficients, from + 1, x).mul(x).add(coefficients[from].value())
}

proof fn horner_is_right(coefficients: [Fraction], from: Int, x: Rational) {
  require 0 <= from <= coefficients.size
  decreases coefficients.size - from
  claim sum_at(coefficients, x)
    == sum_at(coefficients[..from], x).add(horner(coefficients, from, x).mul(x.power(from)))
  claim if from == 0 { sum_at(coefficients, x) == horner(coefficients, 0, x) }

  rationals.zero_and_one(horner(coefficients, from, x))
  if from == coefficients.size {
    rationals.zero_and_one(x.power(from))
    rationals.zero_and_one(sum_at(coefficients, x))
  } else {
    (higher, term) = (horner(coefficients, from + 1, x), coefficients[from].value())
    horner_is_right(coefficients, from + 1, x)
    rationals.distribute(higher.mul(x), term, x.power(from))
    rationals.associate(higher, x, x.power(from))
    rationals.associate(
      sum_at(coefficients[..from], x),
      term.mul(x.power(from)),
      higher.mul(x.power(from + 1)),
    )
  }
}

spec fn has_next_added(before: [Fraction], after: [Fraction], from: Int, to: Int) -> Bool {
  every i in from..to { item(after, i) == item(before, i).add(item(before, i + 1)) }
}

// Adding the next coefficient to each is a step of Horner's rule at x + 1.
proof fn next_is_added(before: [Fraction], after: [Fraction], from: Int, x: Rational) {
  spec higher = horner(before, from + 1, x)

  require 0 <= from <= before.size, after.size == before.size
  require has_next_added(before, after, from, before.size)
  decreases before.size - from

  claim horner(after, from, x) == horner(before, from, x).add(higher)
  claim horner(after, from, x) == higher.mul(x.add(whole(1))).add(item(before, from))

  rationals.zero_and_one(higher)
  rationals.zero_and_one(x)
  rationals.distribute(x, whole(1), higher)
  rationals.associate(higher.mul(x), higher, item(before, from))
  rationals.associate(higher.mul(x), item(before, from), higher)
  rationals.commute(higher, item(before, from))
  if from < before.size {
    highest = horner(before, from + 2, x)
    next_is_added(before, after, from + 1, x)
    rationals.zero_and_one(item(before, from + 1))
    rationals.distribute(higher, highest, x)
    rationals.regroup(higher.mul(x), highest.mul(x), item(before, from), item(before, from + 1))
  }
}

// With the offset as its unit, x moves by 1.
proof fn steps_of_one(x: Rational, offset: Rational) {
  require not offset.is_zero()
  claim offset.mul(whole(1).div(offset).mul(x).add(whole(1))) == x.add(offset)

  rationals.divide(whole(1), offset)
  rationals.distribute(whole(1).div(offset).mul(x), whole(1), offset)
  rationals.associate(offset, whole(1).div(offset), x)
  rationals.zero_and_one(x)
  rationals.zero_and_one(offset)
}

proof fn short_sums(coefficients: [Fraction], x: Rational) {
  require coefficients.size <= 3
  claim sum_at(coefficients, x)
    == item(coefficients, 2).mul(x).add(item(coefficients, 1)).mul(x).add(item(coefficients, 0))
  claim if coefficients.size <= 2 {
    sum_at(coefficients, x) == item(coefficients, 1).mul(x).add(item(coefficients, 0))
  }

  claim if coefficients.size <= 1 { sum_at(coefficients, x) == item(coefficients, 0) }

  horner_is_right(coefficients, 0, x)
  unfold horner(coefficients, 0, x) 4
  rationals.zero_and_one(x)
  rationals.zero_and_one(item(coefficients, 0))
  rationals.zero_and_one(item(coefficients, 1))
  rationals.zero_and_one(item(coefficients, 2))
}
