part of solve

// In the rule for the smaller exponent, the lead is 0 at 0 and at the gap. In the other, it's never
// 0 after n = 0.
proof fn roots_move(rule: Rule, first: Rule, second: Rule, larger: Rational, smaller: Rational) {
  require rule.has_lead_roots(larger, smaller), not larger.is_below(smaller)
  require every n: Rational { first.lead.value_at(n) == rule.lead.value_at(n.add(larger)) }
  require every n: Rational {
    second.lead.value_at(n) == rule.lead.value_at(n.add(smaller))
  }

  claim second.has_lead_roots(whole(0), larger.sub(smaller)) and larger.sub(smaller).top >= 0
  claim every k: Rational { not first.is_blocked(k) }

  rationals.subtract(larger, smaller)
  rationals.zero_and_one(smaller)
  rationals.zero_and_one(larger)
  rationals.order_is_kept(larger.sub(smaller), whole(0), smaller)
  prove every n: Rational {
    second.lead.value_at(n).is_zero() == (n == whole(0) or n == larger.sub(smaller))
  } by {
    rationals.subtract(n, smaller)
    rationals.subtract(whole(0), smaller)
  }

  prove every k: Rational, at: Index { not first.is_blocked_at(k, at.n) } by {
    first.term_facts(k, at.n)
    rationals.commute(whole(at.n), larger)
    rationals.order_is_kept(whole(0), whole(at.n), larger)
  }
}
