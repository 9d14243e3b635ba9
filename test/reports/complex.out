Solve x^2 y'' + 3x y' + 3y = 0 around x = 0

1. Classify the point
   The coefficients are P = x^2, Q = 3x and R = 3.
   At x = 0, Q/P has a pole of order 1 and R/P has a pole of order 2.
   A regular singular point allows poles of order up to 1 in Q/P and 2 in R/P.
   So x = 0 is a regular singular point.

2. Find the exponents
   As x -> 0, x Q/P -> 3 and x^2 R/P -> 3.
   So a solution that begins with x^r has to meet the indicial equation
     r(r - 1) + 3r + 3 = 0
     r^2 + 2r + 3 = 0
   Its roots are r = -1 +/- i sqrt(2).

Unsupported: the exponents are complex
   Series solutions exist, but they can't be written with exact fractions alone,
   so none is printed. You can expand around another point with --at.
