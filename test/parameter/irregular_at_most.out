Solve x^3 y'' + k y' + y = 0 around x = 0

1. Classify the point
   The coefficients are P = x^3, Q = k and R = 1.
   At x = 0, Q/P has a pole of order at most 3 and R/P has a pole of order 3.
   A regular singular point allows poles of order up to 1 in Q/P and 2 in R/P.
   So x = 0 is an irregular singular point.

Unsupported: the point is irregular
   The Frobenius method can't give two solutions here, and a series that it does give
   may diverge, so none is printed. You can expand around another point with --at.
