part of ending

// The oldest link, if there is one, passes nothing on from a(n).
spec fn is_stop(rule: Rule, n: Int) -> Bool {
  oldest = rule.earlier.last() else return true
  oldest.factor.value_at(whole(n + oldest.lag)).is_zero()
}

proof fn moved_back(factor: Polynomial, roots: [Fraction], indexes: [Fraction], lag: Int) {
  require every x: Rational {
    factor.value_at(x).is_zero() == any root in roots { root.value() == x }
  }

  require roots.size <= 2, roots.size < 2 or not roots[1].value().is_below(roots[0].value())
  require indexes.size == roots.size
  require every i, index in indexes { index.value() == roots[i].value().sub(whole(lag)) }
  claim indexes.size < 2 or not indexes[1].value().is_below(indexes[0].value())
  claim every at: Index {
    factor.value_at(whole(at.n + lag)).is_zero()
      == any index in indexes { index.value() == whole(at.n) }
  } by {
    rationals.wholes(at.n, lag)
    rationals.subtract(whole(at.n), whole(lag))
    if roots.size > 0 { rationals.subtract(roots[0].value(), whole(lag)) }

    if roots.size > 1 { rationals.subtract(roots[1].value(), whole(lag)) }
  }

  if roots.size == 2 {
    back = whole(lag).neg()
    rationals.order_is_kept(roots[1].value(), roots[0].value(), back)
  }
}

// If the newer links reach only zeros, the right side is 0 just if the oldest passes nothing on.
proof fn only_the_oldest(rule: Rule, n: Int) {
  spec newer = rule.earlier.size - 1

  require n >= 0, newer >= 0
  require every i in 0..newer { rule.term(n + rule.span() - rule.earlier[i].lag).is_zero() }

  claim rule.right_side(n + rule.span()).is_zero() == (is_stop(rule, n) or rule.term(n).is_zero())

  at = n + rule.span()
  factor = rule.earlier[newer].factor.value_at(whole(at))
  rule.adds_nothing(at, 0, newer)
  rationals.subtract(whole(0), factor.mul(rule.term(n)))
  rationals.zero_product(factor, rule.term(n))
}

proof fn ends_only_at_stops(rule: Rule) {
  claim every last: Index {
    if not rule.is_blocked() and rule.ends_at(last.n) { is_stop(rule, last.n) }
  } by {
    if not rule.is_blocked() and rule.ends_at(last.n) and not rule.earlier.is_empty() {
      at = Index { n: last.n + rule.span() }

      // A span past the last term, every link but the oldest reaches a zero.
      prove every i in 0..rule.earlier.size - 1 { rule.term(at.n - rule.earlier[i].lag).is_zero() }

      rule.term_facts(at.n)
      only_the_oldest(rule, last.n)
    }
  }
}

// With one link, a series has a term at each multiple of the lag, up to the first stop.
proof fn goes_on(rule: Rule, n: Int) {
  require rule.earlier.size == 1, not rule.is_blocked(), n >= 0, n % rule.span() == 0
  require every at: Index {
    if 0 <= at.n < n and at.n % rule.span() == 0 { not is_stop(rule, at.n) }
  }

  decreases n
  claim not rule.term(n).is_zero()

  rule.term_facts(n)
  if n > 0 {
    before = Index { n: n - rule.span() }
    goes_on(rule, before.n)
    only_the_oldest(rule, before.n)
  }
}

// With one link, nothing gets past a stop, even if the rule is blocked.
proof fn nothing_passes(rule: Rule, stop: Int, n: Int) {
  require rule.earlier.size == 1, 0 <= stop < n, stop % rule.span() == 0, is_stop(rule, stop)
  claim rule.term(n).is_zero() and rule.right_side(n).is_zero()

  span = rule.span()
  only_the_oldest(rule, stop)
  rule.term_facts(stop + span)
  prove every k in stop + 1..=stop + span { rule.term(k).is_zero() } by {
    if k < stop + span { recurrence.skips(rule, span, k) }
  }

  recurrence.skips(rule, span, n)
  rule.stays_zero(stop, n)
}

proof fn first_stop_ends(rule: Rule, stop: Int) {
  require rule.earlier.size == 1,
    not rule.is_blocked(),
    stop >= 0,
    stop % rule.span() == 0,
    is_stop(rule, stop)
  require every at: Index {
    if 0 <= at.n < stop and at.n % rule.span() == 0 { not is_stop(rule, at.n) }
  }

  claim rule.ends_at(stop)

  goes_on(rule, stop)
  prove every later: Index { later.n <= stop or rule.term(later.n).is_zero() } by {
    if later.n > stop { nothing_passes(rule, stop, later.n) }
  }
}
