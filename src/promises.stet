// The terms in which src/main.stet says what a report has to hold, and when each section may be
// written. `moved` is the equation that's solved, once it's moved to the point.
part of main

// What a finished report holds, and how the program then exits.
spec fn has_given_what_is_due(moved: Equation, initial: Initial?, exit: Exit) -> Bool {
  has_series = exit == :done and report.working called and report.conclusion called
  is_left_open =
    exit == :undecided and report.logarithm_undecided called and report.working never called
  has_reason = exit == :unsupported
    and (report.exponents_unsettled called
      or report.irregular_point called
      or report.exponents_not_rational called)
  is_called_irregular = report.classification called and report.irregular_point called

  (if moved.is_supported() { has_series or is_left_open } else { has_reason })
    and (if moved.classify() == :ordinary { has_series })
    and (if moved.has_fixed_high_pole_spec() { is_called_irregular })
    and (if exit == :done and initial is not none { report.fitted called })
}

// The parameter settles the exponents. Giving it a value would be no use if a pole is too high and
// the parameter doesn't lead it.
spec fn needs_a_value(moved: Equation) -> Bool {
  moved.parameter_settles_exponents_spec() and not moved.has_fixed_high_pole_spec()
}

// The point is irregular, and is so for every value of the parameter.
spec fn is_always_irregular(moved: Equation) -> Bool {
  not moved.is_supported()
    and moved.classify() == :irregular_singular
    and every k: Rational { moved.is_irregular_for(k) }
}

// It's unsupported, and neither of the other two reasons applies.
spec fn lacks_only_rational_exponents(moved: Equation) -> Bool {
  not moved.is_supported()
    and moved.classify() != :irregular_singular
    and not moved.parameter_settles_exponents_spec()
}

// The point is singular, and the exponents in step 2 differ by this whole number past the limit.
spec fn is_far_gap(moved: Equation, gap: Fraction, limit: Int) -> Bool {
  moved.is_supported()
    and moved.classify() != :ordinary
    and gap.bottom() == 1
    and gap.top() > limit
    and any report.exponents(_, roots) returned _ {
      roots is :rational(pair) and gap.value() == pair.larger.value().sub(pair.smaller.value())
    }
}

// Only a supported equation gets series, and an ordinary point never gets a logarithm.
spec fn may_show(moved: Equation, found: Solutions) -> Bool {
  moved.is_supported() and if moved.classify() == :ordinary { found.second.log_constant.is_zero() }
}

spec fn is_working_written() -> Bool {
  any report.working(_, _) returned text { io.write_stdout(text.bytes) returned _ }
}
