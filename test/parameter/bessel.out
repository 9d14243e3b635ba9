Solve x^2 y'' + x y' + (x^2 - v^2) y = 0 around x = 0

Unsupported: v is in the terms that settle the exponents
   No series is printed. Give v a value, or expand around another point with --at.
