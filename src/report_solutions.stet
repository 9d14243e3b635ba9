// The steps that work out the two solutions, and the answer.
part of report

pub fn working(setting: Setting, found: Solutions) -> Text {
  first_working(found.first) + second_working(setting, found) + answer(setting, found)
}

fn first_working(first: Solution) -> Text {
  lines: List<Text> = [
    "With s = {notation.offset("n", first.exponent)}, the rule is",
    "  {rule_text(first.recipe.rule, "n", "a")}",
  ]
  section("4. Work out y1, for r1 = {first.exponent}", lines + step_lines(first, "a"))
}

fn second_working(setting: Setting, found: Solutions) -> Text {
  second = found.second
  var lines: List<Text> = [
    "With s = {notation.offset("n", second.exponent)}, and b in place of a, the rule is",
    "  {rule_text(second.recipe.rule, "n", "b")}",
  ]

  gap = found.gap()
  match found.meeting {
    :never_met =>
      lines.push("The factor of b(n) isn't 0 for any n >= 1, so no logarithm is needed.")
    :passed => {
      lines.push("At n = {gap} it reads 0 b({gap}) = 0, which holds, so no logarithm is needed.")
      lines.push(free_choice(gap))
    }
    :at_start => {
      lines.push("That only gives y1 again, so a logarithm is needed.")
      lines.append(logarithmic_rule(setting, found))
      lines.push("At n = 0 it reads 0 = 0, so any C but 0 will do. Take C = 1.")
      lines.push(free_choice(gap))
    }
    :blocked(step) => {
      right = step.row.plain_right
      with_constant = notation.sum(["{right}", notation.term(step.row.slope.neg(), "C")])
      lines.push(
        "At n = {gap} it reads 0 b({gap}) = {right}, which can't hold, so a logarithm is needed."
      )
      lines.append(logarithmic_rule(setting, found))
      lines.push("At n = {gap} it now reads 0 = {with_constant}, so C = {second.log_constant}.")
      lines.push(free_choice(gap))
    }
  }

  section("5. Work out y2, for r2 = {second.exponent}", lines + step_lines(second, "b"))
}

fn free_choice(gap: Fraction) -> Text {
  "b({gap}) is free, as it only adds a multiple of y1. Take it as 0."
}

// Here y1's coefficients keep their own indexes, which are `gap` less than those of y2.
fn logarithmic_rule(setting: Setting, found: Solutions) -> List<Text> {
  variable = setting.variable()
  rule = found.second.recipe.rule
  derivative = rule.derivative()
  added = ([Link { lag: 0, factor: derivative.lead }] + derivative.earlier).map(link => {
    index = notation.offset("n", found.gap().add(Fraction(link.lag)).neg())
    notation.factored_times(link.factor, "n", "a({index})")
  })

  right = notation.sum(moved_right(rule, "n", "b") + ["-C ({notation.sum(added)})"])
  [
    "Put y2 = C y1 ln({variable}) + sum of b(n) {variable}^s. The logarithm adds C times the",
    "derivative in n of each factor, applied to y1's coefficients:",
    "  {lead_text(rule, "n", "b")} = {right}",
  ]
}

fn step_lines(solution: Solution, letter: Str) -> List<Text> {
  var lines: List<Text> = ["Starting from {letter}(0) = {solution.recipe.start.plain}:"]
  for index, step in solution.steps {
    name = "{letter}({index + 1})"
    value = step.term.plain
    lead = step.row.lead
    reason = if lead.is_zero() {
      "by choice,"
    } else {
      "{notation.term(lead, name)} = {lead.mul(value)}, so"
    }

    lines.push("  n = {index + 1}:  {reason} {name} = {value}")
  }

  lines
}

fn answer(setting: Setting, found: Solutions) -> Text {
  variable = setting.variable()
  var lines: List<Text> = [
    "y1 = {formula(found.first, found.order, variable)}",
    "y2 = {formula(found.second, found.order, variable)}",
  ]
  if not setting.point.is_zero() {
    lines.push("where t = {notation.offset("x", setting.point.neg())}.")
  }

  for (name, solution) in [("y1", found.first), ("y2", found.second)] {
    power = notation.power(variable, solution.cancels_through)
    lines.push("Substituting {name} cancels every term through {power}.")
  }

  is_real = found.first.exponent.is_whole()
    and found.second.exponent.is_whole()
    and found.second.log_constant.is_zero()
  domain = if is_real { "" } else { ", for {variable} > 0" }
  lines.push("The general solution is c1 y1 + c2 y2{domain}.")
  section("Solutions to order {found.order}", lines)
}

fn formula(solution: Solution, order: Size, variable: Str) -> Text {
  terms = notation.terms(solution.series, variable)
    + ["O({notation.power_factor(variable, Fraction(order).add(Fraction(1)))})"]
  leading = notation.power_factor(variable, solution.exponent)
  series: List<Text> = if leading.is_empty() {
    terms
  } else {
    ["{leading} ({notation.sum(terms)})"]
  }

  notation.sum([notation.term(solution.log_constant, "y1 ln({variable})")] + series)
}
