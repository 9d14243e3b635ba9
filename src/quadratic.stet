// Exact roots of polynomials of degree 2 or less.
import ./fraction { Fraction }
import ./polynomial { Polynomial }

pub data Pair { larger: Fraction, smaller: Fraction }

// The roots center ± sqrt(square). They're complex if `square` is negative.
pub data Surds { center: Fraction, square: Fraction }

pub type Roots = rational(Pair) | not_rational(Surds)

pub fn Pair.gap(self) -> Fraction { @larger.sub(@smaller) }

pub fn solve(quadratic: Polynomial) -> Roots {
  require quadratic.degree() == 2

  leading = quadratic.coefficient(2)
  center = quadratic.coefficient(1).div(leading).mul(Fraction.ratio(-1, 2))
  square = center.mul(center).sub(quadratic.coefficient(0).div(leading))
  distance = square.square_root() else return :not_rational(Surds { center, square })
  :rational(Pair { larger: center.add(distance), smaller: center.sub(distance) })
}

// Lists the rational roots in rising order, with a repeated one twice.
pub fn rational_roots(polynomial: Polynomial) -> List<Fraction> {
  require 0 <= polynomial.degree() <= 2

  if polynomial.degree() == 0 { return [] }
  if polynomial.degree() == 1 {
    return [polynomial.coefficient(0).div(polynomial.coefficient(1)).neg()]
  }

  match solve(polynomial) {
    :rational(pair) => [pair.smaller, pair.larger]
    :not_rational(_) => []
  }
}
