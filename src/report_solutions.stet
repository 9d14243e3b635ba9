// The steps that work out the two solutions, and the answer.
part of report

pub fn working(setting: Setting, found: Solutions) -> Text {
  first_working(setting, found.first) + second_working(setting, found)
}

fn first_working(setting: Setting, first: Solution) -> Text {
  lines: List<Text> = [
    "With s = {notation.offset("n", first.exponent)}, the rule is",
    "  {rule_text(first.recipe.rule, setting.letters("n"), "a")}",
  ]
  section("4. Work out y1, for r1 = {first.exponent}", lines + step_lines(setting, first, "a"))
}

fn second_working(setting: Setting, found: Solutions) -> Text {
  second = found.second
  var lines: List<Text> = [
    "With s = {notation.offset("n", second.exponent)}, and b in place of a, the rule is",
    "  {rule_text(second.recipe.rule, setting.letters("n"), "b")}",
  ]

  gap = found.gap()
  match found.meeting {
    :never_met =>
      lines.push("The factor of b(n) isn't 0 for any n >= 1, so no logarithm is needed.")
    :passed => {
      lines.push("At n = {gap} it reads 0 b({gap}) = 0, which holds, so no logarithm is needed.")
      lines.push(free_choice(gap))
    }
    :at_start => {
      lines.push("That only gives y1 again, so a logarithm is needed.")
      lines.append(logarithmic_rule(setting, found))
      lines.push("At n = 0 it reads 0 = 0, so any C but 0 will do. Take C = 1.")
      lines.push(free_choice(gap))
    }
    :blocked(step) => {
      right = setting.value_text(step.row.plain_right)
      constant = setting.value_text(second.log_constant)
      with_constant = notation.sum([right, notation.term(step.row.slope.neg(), "C")])
      consequence = if second.log_constant.degree() > 0 {
        "so a logarithm is needed unless that is 0"
      } else {
        "which can't hold, so a logarithm is needed"
      }

      lines.push("At n = {gap} it reads 0 b({gap}) = {right}, {consequence}.")
      lines.append(logarithmic_rule(setting, found))
      lines.push("At n = {gap} it now reads 0 = {with_constant}, so C = {constant}.")
      lines.push(free_choice(gap))
    }
  }

  section("5. Work out y2, for r2 = {second.exponent}", lines + step_lines(setting, second, "b"))
}

fn free_choice(gap: Fraction) -> Text {
  "b({gap}) is free, as it only adds a multiple of y1. Take it as 0."
}

// Here y1's coefficients keep their own indexes, which are `gap` less than those of y2.
fn logarithmic_rule(setting: Setting, found: Solutions) -> List<Text> {
  variable = setting.variable()
  rule = found.second.recipe.rule
  added = rule.derivative().links().map(link => {
    index = notation.offset("n", found.gap().add(Fraction(link.lag)).neg())
    setting.letters("n").factored_times(link.factor, "a({index})")
  })

  right =
    notation.sum(right_side_texts(rule, setting.letters("n"), "b") + ["-C ({notation.sum(added)})"])
  [
    "Put y2 = C y1 ln({variable}) + sum of b(n) {variable}^s. The logarithm adds C times the",
    "derivative in n of each factor, applied to y1's coefficients:",
    "  {lead_text(rule, setting.letters("n"), "b")} = {right}",
  ]
}

fn step_lines(setting: Setting, solution: Solution, letter: Str) -> List<Text> {
  var lines: List<Text> = [
    "Start from {letter}(0) = {setting.value_text(solution.recipe.start.plain)}.",
  ]
  for index, step in solution.steps {
    name = "{letter}({index + 1})"
    value = step.term.plain
    lead = step.row.lead
    reason = if lead.is_zero() {
      "by choice,"
    } else {
      "{notation.term(lead, name)} = {setting.value_text(value.scale(lead))}, so"
    }

    lines.push("  n = {index + 1}:  {reason} {name} = {setting.value_text(value)}")
  }

  lines
}

// A solution that the report lists. Apart from any logarithm, it's written as the power `front` of
// the variable times `series`.
data Named { name: Text, decided: read Decided, front: Fraction, series: read Bivariate }

fn with_power_in_front(name: Str, decided: Decided) -> Named {
  from decided

  Named { name, decided, front: decided.solution.exponent, series: decided.solution.series }
}

pub fn conclusion(setting: Setting, found: Outcome) -> Text {
  var solutions: List<Named> = [
    with_power_in_front("y1", found.first),
    with_power_in_front("y2", found.second),
  ]
  if found.combination is some(sum) {
    name = notation.sum(["y2", notation.term(sum.multiple, "y1")])
    solutions.push(with_power_in_front(name, sum.decided))
  }

  lines = if setting.parameter is some(letter) {
    endings_by_value(setting, found, letter)
  } else {
    endings(setting, found, solutions)
  }

  section("6. See if a series ends", lines) + answer(setting, found, solutions)
}

fn endings(setting: Setting, found: Outcome, solutions: [Named]) -> List<Text> {
  var lines = List<Text>(), farthest: Fraction? = none
  for each in solutions {
    lines.append(ending_lines(setting, found, each))
    if each.decided.ending is :undecided(latest) { farthest = latest.max(farthest else latest) }
  }

  if farthest is some(steps) { lines.append(advice("--steps", steps, max_steps, "decide")) }
  lines
}

fn ending_lines(setting: Setting, found: Outcome, named: Named) -> List<Text> {
  (name, decided) = (named.name, named.decided)
  solution = decided.solution
  has_logarithm = not solution.log_constant.is_zero()
  series = if has_logarithm { "series of b(n) in {name}" } else { "series in {name}" }
  last = match decided.ending {
    :at(index) => index
    :endless => return ["The {series} never ends."]
    :undecided(latest) => return ["Not decided: the {series} could end as late as n = {latest}."]
    :by_value => panic("a parameter has a step 6 of its own")
  }

  var lines: List<Text> = [
    if has_logarithm {
      "The {series} ends: every b(n) past n = {last} is 0."
    } else {
      "The {series} ends at n = {last}, so it is {shape(setting, solution.exponent, last)}."
    },
  ]
  if not found.is_complete(decided) {
    lines.append(advice("--order", last, max_order, "see all of it"))
  }

  lines
}

fn shape(setting: Setting, exponent: Fraction, last: Fraction) -> Text {
  if exponent.is_natural() { return "a polynomial of degree {exponent.add(last)}" }

  power = notation.power(setting.variable(), exponent)
  if last.is_zero() { "just {power}" } else { "{power} times a polynomial of degree {last}" }
}

fn endings_by_value(setting: Setting, found: Outcome, parameter: Str) -> List<Text> {
  var lines = condition_lines(setting, "y1", found.first, "") else return [
    "The recurrence has more than two terms, so give {parameter} a value to see if a series ends.",
  ]

  has_logarithm = not found.second.solution.log_constant.is_zero()
  proviso = if has_logarithm { ", if n < {found.gap}" } else { "" }
  if condition_lines(setting, "y2", found.second, proviso) is some(more) { lines.append(more) }
  if has_logarithm {
    lines.push("Beside a logarithm, give {parameter} a value to see if the series of b(n) ends.")
  }

  lines
}

// Returns none if the series has no list of values.
fn condition_lines(setting: Setting, name: Str, decided: Decided, proviso: Str) -> List<Text>? {
  listed = try decided.listed
  rule = decided.solution.recipe.rule
  indexes = "n = 0, {rule.span()}, {2 * rule.span()}, ..."
  condition = setting.letters("n").expanded(values.condition(rule))
  ["The series in {name} ends at the first of {indexes} where {condition} = 0{proviso}."]
    + listed.map(each => "  n = {each.entry.n}:  {listed_text(setting, name, each)}")
}

fn listed_text(setting: Setting, name: Str, listed: Listed) -> Text {
  parameter = setting.parameter else panic("only a parameter has values")
  match listed.entry.values {
    :one(value) => {
      solution = listed.solution else panic("a single value has its solution")
      whole = series_text(setting, solution.exponent, solution.series)
      "{parameter} = {value}, and {name} = {whole}"
    }
    :roots_of(quadratic) => "{setting.value_text(quadratic)} = 0, whose roots aren't rational"
    :all_others => "every {parameter} not listed above"
  }
}

fn answer(setting: Setting, found: Outcome, solutions: [Named]) -> Text {
  var lines = solutions.map(each => formula_line(setting, found, each))
  if not setting.point.is_zero() { lines.push("where t = {setting.minus_point("x")}.") }
  lines.append(solutions.filter_map(each => in_x_line(setting, found, each)))
  lines.append(solutions.map(each => cancels_line(setting, found, each)))
  section("Solutions to order {found.order}", lines + general_solution(setting, found))
}

fn general_solution(setting: Setting, found: Outcome) -> List<Text> {
  variable = setting.variable()
  both = [found.first, found.second]
  is_real =
    both.all(each => each.solution.exponent.is_whole() and each.solution.log_constant.is_zero())
  domain = if is_real { "" } else { ", for {variable} > 0" }
  general = "The general solution is c1 y1 + c2 y2{domain}"

  has_other_root = setting.equation.zero_order() < setting.equation.p.degree()
  may_diverge = has_other_root and both.any(each => each.ending is not :at(_))
  if not may_diverge { return ["{general}."] }

  // This is in x, so that P can't be taken for the one in t.
  point = setting.point
  nearer = "|{setting.minus_point("x")}| < |{setting.minus_point("z")}|"
  root = if point.is_zero() { "z" } else { "x = z" }
  [
    "{general}, where the series converge.",
    "They do while {nearer} for each root {root} of P other than {point}, real or complex.",
  ]
}

pub fn fitted(setting: Setting, found: Outcome, fit: Fitted) -> Text {
  point = setting.point
  Initial { value, slope } = fit.initial
  series = Bivariate.of(initial.multiplied_out(fit.decided.solution))
  y = Named { name: "y", decided: fit.decided, front: Fraction(0), series }
  var lines: List<Text> = [
    "At x = {point}, y1 = 0 and y1' = 1, while y2 = 1 and y2' = 0.",
    "So c1 = {slope} and c2 = {value}.",
    formula_line(setting, found, y),
  ]
  if in_x_line(setting, found, y) is some(line) { lines.push(line) }
  lines.push(cancels_line(setting, found, y))

  // If y is cut off though it ends, or may, that's said as step 6 would say it.
  if not found.is_complete(y.decided) and y.decided.ending != :endless {
    lines.append(endings(setting, found, [y]))
  }

  section("The solution with y({point}) = {value} and y'({point}) = {slope}", lines)
}

fn formula_line(setting: Setting, found: Outcome, named: Named) -> Text {
  solution = named.decided.solution

  // The order counts from the solution's leading power, whether or not that's written in front.
  next_power = solution.exponent.sub(named.front).add(Fraction(found.order + 1))
  cut_off = if found.is_complete(named.decided) { none } else { next_power }
  variable = setting.variable()
  log_constant = Bivariate.of_coefficients([solution.log_constant])
  formula = notation.sum([
    setting.letters(variable).times(log_constant, "y1 ln({variable})"),
    series_text(setting, named.front, named.series, cut_off),
  ])
  "{named.name} = {formula}"
}

// Writes a power times a series, which ends with O() if it's cut off at some power.
fn series_text(
  setting: Setting,
  front: Fraction,
  series: Bivariate,
  cut_off: Fraction? = none,
) -> Text {
  variable = setting.variable()
  var terms = setting.letters(variable).terms(series)
  if cut_off is some(power) { terms.push("O({notation.power_factor(variable, power)})") }
  with_leading(notation.power_factor(variable, front), terms)
}

// Writes a solution in t with its polynomial multiplied out in x, as textbooks list them. Returns
// none if it's in x already, has a logarithm or a parameter, or is cut off.
fn in_x_line(setting: Setting, found: Outcome, named: Named) -> Text? {
  is_plain = named.decided.solution.log_constant.is_zero() and setting.parameter is none
  if setting.point.is_zero() or not is_plain or not found.is_complete(named.decided) { return none }

  front = notation.power_factor("({setting.minus_point("x")})", named.front)
  terms = setting.letters("x").terms(Bivariate.of(setting.moved_back(named.series.layer(0))))
  "In x, {named.name} = {with_leading(front, terms)}"
}

fn cancels_line(setting: Setting, found: Outcome, named: Named) -> Text {
  if found.is_exact(named.decided) { return "Substituting {named.name} cancels every term." }

  through = notation.power(setting.variable(), named.decided.solution.cancels_through)
  "Substituting {named.name} cancels every term through {through}."
}

// Multiplies a sum by a leading power, which may be empty. The result is empty if the sum is.
fn with_leading(leading: Str, terms: [Text]) -> Text {
  if terms.is_empty() { return "" }

  total = notation.sum(terms)
  if leading.is_empty() { return total }
  if total == "1" { leading } else { "{leading} ({total})" }
}
