part of recurrence

proof fn counts_strides(index: Rational, stride: Int) {
  spec strides = index.div(whole(stride))

  require stride > 0

  claim (strides.bottom == 1 and strides.top >= 0)
    == (index.bottom == 1 and index.top >= 0 and index.top % stride == 0)

  rationals.divide(index, whole(stride))
  rationals.wholes(strides.top, stride)
  whole(index.top / stride).equals_ratio(index.top, stride)
}

pub proof fn Rule.lags_rise(self, i: Int, j: Int) {
  require 0 <= i <= j < @earlier.size
  decreases j - i
  claim @earlier[i].lag >= 1 and @earlier[i].lag + (j - i) <= @earlier[j].lag

  if i < j { @lags_rise(i, j - 1) }
}

// Links that reach only zeros add nothing.
pub proof fn Rule.adds_nothing(self, k: Rational, n: Int, from: Int, count: Int) {
  require 0 <= from <= count <= @earlier.size
  require every i in from..count { @term(k, n - @earlier[i].lag).is_zero() }
  decreases count
  claim @moved_right(k, n, count) == @moved_right(k, n, from)

  if from < count {
    @adds_nothing(k, n, from, count - 1)
    rationals.zero_and_one(@earlier[count - 1].factor.value_at(k, whole(n)))
    rationals.takes_nothing(@moved_right(k, n, count - 1))
  }
}

pub proof fn Rule.reaches_before_start(self, k: Rational, n: Int, from: Int) {
  require 0 <= from < @earlier.size, @earlier[from].lag > n
  claim @right_side(k, n) == @moved_right(k, n, from)

  @adds_nothing(k, n, from, @earlier.size)
}

// What the definition of a term says at the start, and about when a term is 0.
pub proof fn Rule.term_facts(self, k: Rational, n: Int) {
  claim @term(k, 0) == whole(1) and @moved_right(k, n, 0).is_zero()
  claim if n < 0 { @term(k, n).is_zero() }
  claim if n <= 0 { @right_side(k, n).is_zero() }
  claim if n > 0 {
    @term(k, n) == @right_side(k, n).div(@lead.value_at(whole(n)))
  }

  claim if n != 0 {
    @term(k, n).is_zero() == (@right_side(k, n).is_zero() or @lead.value_at(whole(n)).is_zero())
  }

  lead = @lead.value_at(whole(n))
  if not lead.is_zero() { rationals.divide(@right_side(k, n), lead) }
}

// A series has no term off its stride. With no link, the stride is 0.
pub proof fn skips(rule: Rule, k: Rational, stride: Int, n: Int) {
  require stride >= 0, (stride == 0) == rule.earlier.is_empty()
  require every link in rule.earlier { link.lag % stride == 0 }
  decreases max(n, 0)
  claim if n < 0 or (if stride == 0 { n != 0 } else { n % stride != 0 }) {
    rule.term(k, n).is_zero() and rule.right_side(k, n).is_zero()
  }

  rule.term_facts(k, n)
  if n > 0 and stride > 0 and n % stride != 0 {
    prove every i in 0..rule.earlier.size { rule.term(k, n - rule.earlier[i].lag).is_zero() } by {
      skips(rule, k, stride, n - rule.earlier[i].lag)
    }

    rule.adds_nothing(k, n, 0, rule.earlier.size)
  }
}

// Once a span of terms after `last` is 0, so is everything later.
pub proof fn Rule.stays_zero(self, k: Rational, last: Int, n: Int) {
  require 0 <= last < n
  require every i in last + 1..=last + @span() { @term(k, i).is_zero() }
  decreases n - last
  claim @term(k, n).is_zero()
  claim if n > last + @span() { @right_side(k, n).is_zero() }

  if n > last + @span() {
    prove every i in 0..@earlier.size { @term(k, n - @earlier[i].lag).is_zero() } by {
      @stays_zero(k, last, n - @earlier[i].lag)
    }

    @adds_nothing(k, n, 0, @earlier.size)
    @term_facts(k, n)
  }
}
