part of values

// The entries before n are right, and the series reaches n for each value that they don't name.
spec fn is_listed_before(entries: [Entry], rule: Rule, n: Int) -> Bool {
  every entry in entries { entry.n < n and entry.values is not :all_others } and every k: Rational {
    every entry in entries { not entry.values.names(k) or ends_plainly(rule, k, entry.n) }
      and (is_named(entries, k) or ending.reaches(rule, k, n))
  }
}

proof fn ends_with_others(entries: [Entry], rule: Rule, n: Size, order: Int) {
  spec all = entries + [Entry { n, values: :all_others }]

  require is_listed_before(entries, rule, n), n <= order
  require every k: Rational { is_named(entries, k) or ends_plainly(rule, k, n) }

  claim is_right(all, rule, order)
}

proof fn ends_without_others(entries: [Entry], rule: Rule, n: Int, order: Int) {
  require is_listed_before(entries, rule, n), every entry in entries { entry.n <= order }
  require n > order or (n > 0 and rule.lead.value_at(whole(n)).is_zero())
  claim is_right(entries, rule, order)

  prove every k: Rational, at: Index {
    is_listed(entries, k, at.n) == (at.n <= order and ends_plainly(rule, k, at.n))
  } by {
    if not is_named(entries, k) { ending.has_not_ended(rule, k, n, min(at.n, n - 1)) }
  }
}
