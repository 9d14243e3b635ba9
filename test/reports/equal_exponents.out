Solve (-x^2 + 1) y'' - 2x y' + 6y = 0 around x = 1

1. Classify the point
   Put t = x - 1. The equation becomes
     (-t^2 - 2t) y'' + (-2t - 2) y' + 6y = 0
   The coefficients are P = -t^2 - 2t, Q = -2t - 2 and R = 6.
   At t = 0, Q/P has a pole of order 1 and R/P has a pole of order 1.
   A regular singular point allows poles of order up to 1 in Q/P and 2 in R/P.
   So x = 1 is a regular singular point.

2. Find the exponents
   As t -> 0, t Q/P -> 1 and t^2 R/P -> 0.
   So a solution that begins with t^r has to meet the indicial equation
     r(r - 1) + r = 0
     r^2 = 0
   Its roots are r1 = 0 and r2 = 0.
   They're equal, so they give only one plain series.

3. Derive the recurrence
   Put y = sum of a(n) t^s over n >= 0, where s = n + r.
   Each term of the equation adds to the coefficient of t^(s - 1):
     -2t y''   gives  -2s(s - 1) a(n)
     -t^2 y''  gives  -(s - 2)(s - 1) a(n - 1)
     -2y'      gives  -2s a(n)
     -2t y'    gives  -2(s - 1) a(n - 1)
     6y        gives  6a(n - 1)
   These have to add up to 0. With a(n) = 0 for n < 0, the rule is
     -2s^2 a(n) = (s - 3)(s + 2) a(n - 1)

4. Work out y1, for r1 = 0
   With s = n, the rule is
     -2n^2 a(n) = (n - 3)(n + 2) a(n - 1)
   Start from a(0) = 1.
     n = 1:  -2a(1) = -6, so a(1) = 3
     n = 2:  -8a(2) = -12, so a(2) = 3/2

5. Work out y2, for r2 = 0
   With s = n, and b in place of a, the rule is
     -2n^2 b(n) = (n - 3)(n + 2) b(n - 1)
   That only gives y1 again, so a logarithm is needed.
   Put y2 = C y1 ln(t) + sum of b(n) t^s. The logarithm adds C times the
   derivative in n of each factor, applied to y1's coefficients:
     -2n^2 b(n) = (n - 3)(n + 2) b(n - 1) - C (-4n a(n) - (2n - 1) a(n - 1))
   At n = 0 it reads 0 = 0, so any C but 0 will do. Take C = 1.
   b(0) is free, as it only adds a multiple of y1. Take it as 0.
   Start from b(0) = 0.
     n = 1:  -2b(1) = 13, so b(1) = -13/2
     n = 2:  -8b(2) = 47, so b(2) = -47/8

6. See if a series ends
   The series in y1 ends at n = 2, so it is a polynomial of degree 2.
   The series of b(n) in y2 never ends.

Solutions to order 2
   y1 = 1 + 3t + (3/2)t^2
   y2 = y1 ln(t) - (13/2)t - (47/8)t^2 + O(t^3)
   where t = x - 1.
   In x, y1 = -1/2 + (3/2)x^2
   Substituting y1 cancels every term.
   Substituting y2 cancels every term through t^1.
   The general solution is c1 y1 + c2 y2, for t > 0, where the series converge.
   They do while |x - 1| < |z - 1| for each root x = z of P other than 1, real or complex.
