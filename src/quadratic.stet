// Exact roots of polynomials of degree 2 or less.
part proofs/quadratic

import ./bivariate { Bivariate }
import ./fraction { Fraction }
import ./polynomial { Polynomial, item }
import ./rationals { Rational, ratio, whole }

pub data Pair { larger: Fraction, smaller: Fraction }

// The roots center ± sqrt(square). They're complex if `square` is negative.
pub data Surds { center: Fraction, square: Fraction }

pub type Roots = rational(Pair) | not_rational(Surds)

pub fn Pair.gap(self) -> Fraction { @larger.sub(@smaller) }

pub spec fn Pair.are_roots_of(self, quadratic: Polynomial) -> Bool {
  every x: Rational {
    quadratic.value_at(x).is_zero() == (x == @larger.value() or x == @smaller.value())
  }
}

// The quadratic is a multiple of (x - center)^2 - square.
pub spec fn is_completed(quadratic: Polynomial, center: Rational, square: Rational) -> Bool {
  every x: Rational {
    quadratic.value_at(x)
      == item(quadratic.coefficients, 2).mul(x.sub(center).mul(x.sub(center)).sub(square))
  }
}

pub fn solve(quadratic: Polynomial) -> Roots {
  require quadratic.degree() == 2
  claim if result is :rational(pair) {
    pair.are_roots_of(quadratic) and not pair.larger.value().is_below(pair.smaller.value())
  }

  claim if result is :not_rational(_) {
    every x: Rational { not quadratic.value_at(x).is_zero() }
  }

  // The surds are the roots, since they come from completing the square.
  claim if result is :not_rational(surds) {
    is_completed(quadratic, surds.center.value(), surds.square.value())
  }

  leading = quadratic.coefficient(2)
  center = quadratic.coefficient(1).div(leading).mul(Fraction.ratio(-1, 2))
  square = center.mul(center).sub(quadratic.coefficient(0).div(leading))
  proof completes_the_square(quadratic, center.value(), square.value())
  distance = square.square_root() else {
    proof has_no_roots(quadratic, center.value(), square.value())
    return :not_rational(Surds { center, square })
  }

  proof has_two_roots(quadratic, center.value(), distance.value())
  :rational(Pair { larger: center.add(distance), smaller: center.sub(distance) })
}

// Lists the rational roots in rising order, with a repeated one twice.
pub fn rational_roots(polynomial: Polynomial) -> List<Fraction> {
  require 0 <= polynomial.degree() <= 2
  claim result.size <= 2
    and if result.size == 2 { not result[1].value().is_below(result[0].value()) }
  claim every x: Rational {
    polynomial.value_at(x).is_zero() == any root in result { root.value() == x }
  } by {
    if polynomial.coefficients.size < 3 { low_degree(polynomial, x) }
  }

  if polynomial.degree() == 0 { return [] }
  if polynomial.degree() == 1 {
    return [polynomial.coefficient(0).div(polynomial.coefficient(1)).neg()]
  }

  match solve(polynomial) {
    :rational(pair) => [pair.smaller, pair.larger]
    :not_rational(_) => []
  }
}

// The same, for the roots that it has whatever the parameter is.
pub fn fixed_roots(formula: Bivariate) -> List<Fraction> {
  require 0 <= formula.degree() <= 2
  claim result.size <= 2
    and if result.size == 2 { not result[1].value().is_below(result[0].value()) }
  claim every k: Rational {
    every root in result { formula.value_at(k, root.value()).is_zero() }
  }

  claim every k: Rational, x: Rational {
    if formula.layers.size <= 1 and formula.value_at(k, x).is_zero() {
      any root in result { root.value() == x }
    }
  }

  roots = rational_roots(formula.layer(formula.parameter_degree()))
  if formula.has_parameter() { return roots.filter(root => formula.at(root).is_zero()) }

  prove every k: Rational, x: Rational {
    formula.value_at(k, x) == formula.layers[0].value_at(x)
  } by {
    formula.as_one_layer(k, x)
  }

  roots
}
