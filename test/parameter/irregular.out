Solve x^4 y'' + (k x + 1) y = 0 around x = 0

1. Classify the point
   The coefficients are P = x^4, Q = 0 and R = k x + 1.
   At x = 0, Q/P is finite and R/P has a pole of order 4.
   A regular singular point allows poles of order up to 1 in Q/P and 2 in R/P.
   So x = 0 is an irregular singular point.

Unsupported: the point is irregular
   The Frobenius method can't give two solutions here, and a series that it does give
   may diverge, so none is printed. You can expand around another point with --at.
