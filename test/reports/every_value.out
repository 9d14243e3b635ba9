Solve (-x^2 + 3x - 2) y'' + (-k x + k + 3/2) y' + k y = 0 around x = 1

1. Classify the point
   Put t = x - 1. The equation becomes
     (-t^2 + t) y'' + (-k t + 3/2) y' + k y = 0
   The coefficients are P = -t^2 + t, Q = -k t + 3/2 and R = k.
   At t = 0, Q/P has a pole of order 1 and R/P has a pole of order at most 1.
   A regular singular point allows poles of order up to 1 in Q/P and 2 in R/P.
   So x = 1 is a regular singular point.

2. Find the exponents
   As t -> 0, t Q/P -> 3/2 and t^2 R/P -> 0.
   So a solution that begins with t^r has to meet the indicial equation
     r(r - 1) + (3/2)r = 0
     r^2 + (1/2)r = 0
   Its roots are r1 = 0 and r2 = -1/2.
   They differ by 1/2, which isn't whole, so each gives a series.

3. Derive the recurrence
   Put y = sum of a(n) t^s over n >= 0, where s = n + r.
   Each term of the equation adds to the coefficient of t^(s - 1):
     t y''     gives  s(s - 1) a(n)
     -t^2 y''  gives  -(s - 2)(s - 1) a(n - 1)
     (3/2)y'   gives  (3/2)s a(n)
     -k t y'   gives  (-k s + k) a(n - 1)
     k y       gives  k a(n - 1)
   These have to add up to 0. With a(n) = 0 for n < 0, the rule is
     (1/2)s(2s + 1) a(n) = (s^2 + (k - 3)s - 2k + 2) a(n - 1)

4. Work out y1, for r1 = 0
   With s = n, the rule is
     (1/2)n(2n + 1) a(n) = (n^2 + (k - 3)n - 2k + 2) a(n - 1)
   Start from a(0) = 1.
     n = 1:  (3/2)a(1) = -k, so a(1) = -(2/3)k

5. Work out y2, for r2 = -1/2
   With s = n - 1/2, and b in place of a, the rule is
     (1/2)n(2n - 1) b(n) = (n^2 + (k - 4)n - (5/2)k + 15/4) b(n - 1)
   The factor of b(n) isn't 0 for any n >= 1, so no logarithm is needed.
   Start from b(0) = 1.
     n = 1:  (1/2)b(1) = -(3/2)k + 3/4, so b(1) = -3k + 3/2

6. See if a series ends
   The series in y1 ends at the first of n = 0, 1, 2, ... where n^2 + (k - 1)n - k = 0.
     n = 0:  k = 0, and y1 = 1
     n = 1:  every k not listed above
   The series in y2 ends at the first of n = 0, 1, 2, ... where n^2 + (k - 2)n - (3/2)k + 3/4 = 0.
     n = 0:  k = 1/2, and y2 = t^(-1/2)
     n = 1:  k = -1/2, and y2 = t^(-1/2) (1 + 3t)

Solutions to order 1
   y1 = 1 - (2/3)k t
   y2 = t^(-1/2) (1 + (-3k + 3/2)t + O(t^2))
   where t = x - 1.
   Substituting y1 cancels every term.
   Substituting y2 cancels every term through t^(-1/2).
   The general solution is c1 y1 + c2 y2, for t > 0, where the series converge.
   They do while |x - 1| < |z - 1| for each root x = z of P other than 1, real or complex.
