part of ending

// The oldest link, if there is one, passes nothing on from a(n).
pub spec fn is_stop(rule: Rule, k: Rational, n: Int) -> Bool {
  oldest = rule.earlier.last() else return true
  oldest.factor.value_at(k, whole(n + oldest.lag)).is_zero()
}

proof fn roots_become_indexes(roots: [Fraction], indexes: [Fraction], lag: Int) {
  require roots.size <= 2, roots.size < 2 or not roots[1].value().is_below(roots[0].value())
  require indexes.size == roots.size
  require every i, index in indexes { index.value() == roots[i].value().sub(whole(lag)) }
  claim indexes.size < 2 or not indexes[1].value().is_below(indexes[0].value())
  claim every at: Index {
    (any root in roots { root.value() == whole(at.n + lag) })
      == any index in indexes { index.value() == whole(at.n) }
  } by {
    rationals.wholes(at.n, lag)
    rationals.subtract(whole(at.n), whole(lag))
    if roots.size > 0 { rationals.subtract(roots[0].value(), whole(lag)) }

    if roots.size > 1 { rationals.subtract(roots[1].value(), whole(lag)) }
  }

  if roots.size == 2 {
    back = whole(lag).neg()
    rationals.order_is_kept(roots[1].value(), roots[0].value(), back)
  }
}

// If the newer links reach only zeros, the right side is 0 just if the oldest passes nothing on.
proof fn only_the_oldest(rule: Rule, k: Rational, n: Int) {
  spec newer = rule.earlier.size - 1

  require n >= 0, newer >= 0
  require every i in 0..newer {
    rule.term(k, n + rule.span() - rule.earlier[i].lag).is_zero()
  }

  claim rule.right_side(k, n + rule.span()).is_zero()
    == (is_stop(rule, k, n) or rule.term(k, n).is_zero())

  at = n + rule.span()
  factor = rule.earlier[newer].factor.value_at(k, whole(at))
  rule.adds_nothing(k, at, 0, newer)
  rationals.subtract(whole(0), factor.mul(rule.term(k, n)))
  rationals.zero_product(factor, rule.term(k, n))
}

proof fn ends_only_at_stops(rule: Rule, k: Rational) {
  claim every last: Index {
    if not rule.is_blocked(k) and rule.ends_at(k, last.n) { is_stop(rule, k, last.n) }
  } by {
    if not rule.is_blocked(k) and rule.ends_at(k, last.n) and not rule.earlier.is_empty() {
      at = Index { n: last.n + rule.span() }

      // A span past the last term, every link but the oldest reaches a zero.
      prove every i in 0..rule.earlier.size - 1 {
        rule.term(k, at.n - rule.earlier[i].lag).is_zero()
      }

      rule.term_facts(k, at.n)
      only_the_oldest(rule, k, last.n)
    }
  }
}

// With one link, a series has a term at each multiple of the lag, up to the first stop.
proof fn goes_on(rule: Rule, k: Rational, n: Int) {
  require rule.earlier.size == 1, not rule.is_blocked(k), n >= 0, n % rule.span() == 0
  require every at: Index {
    if 0 <= at.n < n and at.n % rule.span() == 0 { not is_stop(rule, k, at.n) }
  }

  decreases n
  claim not rule.term(k, n).is_zero()

  rule.term_facts(k, n)
  if n > 0 {
    before = Index { n: n - rule.span() }
    goes_on(rule, k, before.n)
    only_the_oldest(rule, k, before.n)
  }
}

// With one link, nothing gets past a stop, even if the rule is blocked.
proof fn nothing_passes(rule: Rule, k: Rational, stop: Int, n: Int) {
  require rule.earlier.size == 1, 0 <= stop < n, stop % rule.span() == 0, is_stop(rule, k, stop)
  claim rule.term(k, n).is_zero() and rule.right_side(k, n).is_zero()

  span = rule.span()
  only_the_oldest(rule, k, stop)
  rule.term_facts(k, stop + span)
  prove every i in stop + 1..=stop + span { rule.term(k, i).is_zero() } by {
    if i < stop + span { recurrence.skips(rule, k, span, i) }
  }

  recurrence.skips(rule, k, span, n)
  rule.stays_zero(k, stop, n)
}

proof fn first_stop_ends(rule: Rule, k: Rational, stop: Int) {
  require rule.earlier.size == 1,
    not rule.is_blocked(k),
    stop >= 0,
    stop % rule.span() == 0,
    is_stop(rule, k, stop)
  require every at: Index {
    if 0 <= at.n < stop and at.n % rule.span() == 0 { not is_stop(rule, k, at.n) }
  }

  claim rule.ends_at(k, stop)

  goes_on(rule, k, stop)
  prove every later: Index { later.n <= stop or rule.term(k, later.n).is_zero() } by {
    if later.n > stop { nothing_passes(rule, k, stop, later.n) }
  }
}

// With one link, the series has needed no logarithm before n, and has something to pass on to n.
pub spec fn reaches(rule: Rule, k: Rational, n: Int) -> Bool {
  (n == 0 or not rule.right_side(k, n).is_zero())
    and every at: Index { at.n >= n or not rule.is_blocked_at(k, at.n) }
}

pub proof fn has_not_ended(rule: Rule, k: Rational, n: Int, last: Int) {
  require reaches(rule, k, n), last < n
  claim rule.is_blocked(k) or not rule.ends_at(k, last)
  claim if n > 0 and rule.lead.value_at(whole(n)).is_zero() { rule.is_blocked(k) }

  at = Index { n }
  rule.term_facts(k, at.n)
}

pub proof fn ends_or_goes_on(rule: Rule, k: Rational, n: Int) {
  require rule.earlier.size == 1, n >= 0, n % rule.span() == 0, reaches(rule, k, n)
  require n == 0 or not rule.lead.value_at(whole(n)).is_zero()
  claim if is_stop(rule, k, n) { not rule.is_blocked(k) and rule.ends_at(k, n) }
  claim if not is_stop(rule, k, n) { reaches(rule, k, n + rule.span()) }

  rule.term_facts(k, n)
  only_the_oldest(rule, k, n)
  prove every at: Index { at.n >= n + rule.span() or not rule.is_blocked_at(k, at.n) } by {
    if n < at.n < n + rule.span() { recurrence.skips(rule, k, rule.span(), at.n) }
  }

  if is_stop(rule, k, n) {
    prove every later: Index {
      later.n <= n or (rule.term(k, later.n).is_zero() and rule.right_side(k, later.n).is_zero())
    } by {
      if later.n > n { nothing_passes(rule, k, n, later.n) }
    }
  }
}
