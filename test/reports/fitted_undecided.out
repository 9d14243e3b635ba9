Solve y'' + ((1/10)x + 1) y' - y = 0 around x = 0

1. Classify the point
   The coefficients are P = 1, Q = (1/10)x + 1 and R = -1.
   At x = 0, Q/P is finite and R/P is finite.
   So x = 0 is an ordinary point.

2. Find the exponents
   As x -> 0, x Q/P -> 0 and x^2 R/P -> 0.
   So a solution that begins with x^r has to meet the indicial equation
     r(r - 1) = 0
     r^2 - r = 0
   Its roots are r1 = 1 and r2 = 0.
   They differ by the whole number 1, so step n = 1 decides if r2 gives a plain series.

3. Derive the recurrence
   Put y = sum of a(n) x^s over n >= 0, where s = n + r.
   Each term of the equation adds to the coefficient of x^(s - 2):
     y''         gives  s(s - 1) a(n)
     y'          gives  (s - 1) a(n - 1)
     (1/10)x y'  gives  (1/10)(s - 2) a(n - 2)
     -y          gives  -a(n - 2)
   These have to add up to 0. With a(n) = 0 for n < 0, the rule is
     s(s - 1) a(n) = -(s - 1) a(n - 1) - (1/10)(s - 12) a(n - 2)

4. Work out y1, for r1 = 1
   With s = n + 1, the rule is
     n(n + 1) a(n) = -n a(n - 1) - (1/10)(n - 11) a(n - 2)
   Start from a(0) = 1.
     n = 1:  2a(1) = -1, so a(1) = -1/2
     n = 2:  6a(2) = 19/10, so a(2) = 19/60

5. Work out y2, for r2 = 0
   With s = n, and b in place of a, the rule is
     n(n - 1) b(n) = -(n - 1) b(n - 1) - (1/10)(n - 12) b(n - 2)
   At n = 1 it reads 0 b(1) = 0, which holds, so no logarithm is needed.
   b(1) is free, as it only adds a multiple of y1. Take it as 0.
   Start from b(0) = 1.
     n = 1:  by choice, b(1) = 0
     n = 2:  2b(2) = 1, so b(2) = 1/2

6. See if a series ends
   The series in y1 never ends.
   Not decided: the series in y2 could end as late as n = 10.
   Use --steps 10 to decide.

Solutions to order 2
   y1 = x (1 - (1/2)x + (19/60)x^2 + O(x^3))
   y2 = 1 + (1/2)x^2 + O(x^3)
   Substituting y1 cancels every term through x^1.
   Substituting y2 cancels every term through x^0.
   The general solution is c1 y1 + c2 y2.

The solution with y(0) = 1 and y'(0) = 2
   At x = 0, y1 = 0 and y1' = 1, while y2 = 1 and y2' = 0.
   So c1 = 2 and c2 = 1.
   y = 1 + 2x - (1/2)x^2 + O(x^3)
   Substituting y cancels every term through x^0.
   Not decided: the series in y could end as late as n = 10.
   Use --steps 10 to decide.
