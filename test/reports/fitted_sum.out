Solve (-x^2 + 1) y'' - 2x y' + 6y = 0 around x = 1/2

1. Classify the point
   Put t = x - 1/2. The equation becomes
     (-t^2 - t + 3/4) y'' + (-2t - 1) y' + 6y = 0
   The coefficients are P = -t^2 - t + 3/4, Q = -2t - 1 and R = 6.
   At t = 0, Q/P is finite and R/P is finite.
   So x = 1/2 is an ordinary point.

2. Find the exponents
   As t -> 0, t Q/P -> 0 and t^2 R/P -> 0.
   So a solution that begins with t^r has to meet the indicial equation
     r(r - 1) = 0
     r^2 - r = 0
   Its roots are r1 = 1 and r2 = 0.
   They differ by the whole number 1, so step n = 1 decides if r2 gives a plain series.

3. Derive the recurrence
   Put y = sum of a(n) t^s over n >= 0, where s = n + r.
   Each term of the equation adds to the coefficient of t^(s - 2):
     (3/4)y''  gives  (3/4)s(s - 1) a(n)
     -t y''    gives  -(s - 2)(s - 1) a(n - 1)
     -t^2 y''  gives  -(s - 3)(s - 2) a(n - 2)
     -y'       gives  -(s - 1) a(n - 1)
     -2t y'    gives  -2(s - 2) a(n - 2)
     6y        gives  6a(n - 2)
   These have to add up to 0. With a(n) = 0 for n < 0, the rule is
     (3/4)s(s - 1) a(n) = (s - 1)^2 a(n - 1) + (s - 4)(s + 1) a(n - 2)

4. Work out y1, for r1 = 1
   With s = n + 1, the rule is
     (3/4)n(n + 1) a(n) = n^2 a(n - 1) + (n - 3)(n + 2) a(n - 2)
   Start from a(0) = 1.
     n = 1:  (3/2)a(1) = 1, so a(1) = 2/3
     n = 2:  (9/2)a(2) = -4/3, so a(2) = -8/27

5. Work out y2, for r2 = 0
   With s = n, and b in place of a, the rule is
     (3/4)n(n - 1) b(n) = (n - 1)^2 b(n - 1) + (n - 4)(n + 1) b(n - 2)
   At n = 1 it reads 0 b(1) = 0, which holds, so no logarithm is needed.
   b(1) is free, as it only adds a multiple of y1. Take it as 0.
   Start from b(0) = 1.
     n = 1:  by choice, b(1) = 0
     n = 2:  (3/2)b(2) = -6, so b(2) = -4

6. See if a series ends
   The series in y1 never ends.
   The series in y2 never ends.
   The series in y2 - 12y1 ends at n = 2, so it is a polynomial of degree 2.

Solutions to order 2
   y1 = t (1 + (2/3)t - (8/27)t^2 + O(t^3))
   y2 = 1 - 4t^2 + O(t^3)
   y2 - 12y1 = 1 - 12t - 12t^2
   where t = x - 1/2.
   In x, y2 - 12y1 = 4 - 12x^2
   Substituting y1 cancels every term through t^1.
   Substituting y2 cancels every term through t^0.
   Substituting y2 - 12y1 cancels every term.
   The general solution is c1 y1 + c2 y2, where the series converge.
   They do while |x - 1/2| < |z - 1/2| for each root x = z of P other than 1/2, real or complex.

The solution with y(1/2) = -1/8 and y'(1/2) = 3/2
   At x = 1/2, y1 = 0 and y1' = 1, while y2 = 1 and y2' = 0.
   So c1 = 3/2 and c2 = -1/8.
   y = -1/8 + (3/2)t + (3/2)t^2
   In x, y = -1/2 + (3/2)x^2
   Substituting y cancels every term.
