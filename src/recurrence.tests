import ./helpers { Small, equation_of, formula }
import ./parse

type Coefficients = List<Small> where it.size <= 4

// The parser only knows x, so it stands for n here.
fn link(lag: Size, factor: Str) -> Link { Link { lag, factor: formula(factor) } }

test "Bessel's equation of order 1" {
  expect derive(equation_of("x^2", "x", "x^2 - 1")).for_exponent(Fraction(1))
    == Rule { lead: parse.polynomial("x(x + 2)"), earlier: [link(2, "1")] }
}

test "Legendre's equation of degree 3" {
  expect derive(equation_of("1 - x^2", "-2x", "12")).for_exponent(Fraction(0))
    == Rule { lead: parse.polynomial("x(x - 1)"), earlier: [link(2, "12 - (x - 2)(x - 1)")] }
}

test "Legendre's equation of any degree" {
  expect derive(equation_of("1 - x^2", "-2x", "k(k + 1)")).for_exponent(Fraction(1))
    == Rule { lead: parse.polynomial("x(x + 1)"), earlier: [link(2, "k^2 + k - x(x - 1)")] }
}

test "the links are in order of lag" {
  expect derive(equation_of("1 + x^5", "1", "x")).earlier.map(each => each.lag) == [1, 3, 5]
}

test "the lead is a multiple of the indicial polynomial" (
  p: Coefficients,
  q: Coefficients,
  r: Coefficients,
) {
  equation = Equation {
    p: Polynomial.of_ints([0, 0, -3] + p),
    q: Bivariate.of(Polynomial.of_ints(q).raise(1)),
    r: Bivariate.of(Polynomial.of_ints(r)),
  }

  expect derive(equation).lead == equation.indicial().scale(Fraction(-3))
}
