Solve 2x y'' + (-2x + 1) y' + 3y = 0 around x = 0

1. Classify the point
   The coefficients are P = 2x, Q = -2x + 1 and R = 3.
   At x = 0, Q/P has a pole of order 1 and R/P has a pole of order 1.
   A regular singular point allows poles of order up to 1 in Q/P and 2 in R/P.
   So x = 0 is a regular singular point.

2. Find the exponents
   As x -> 0, x Q/P -> 1/2 and x^2 R/P -> 0.
   So a solution that begins with x^r has to meet the indicial equation
     r(r - 1) + (1/2)r = 0
     r^2 - (1/2)r = 0
   Its roots are r1 = 1/2 and r2 = 0.
   They differ by 1/2, which isn't whole, so each gives a series.

3. Derive the recurrence
   Put y = sum of a(n) x^s over n >= 0, where s = n + r.
   Each term of the equation adds to the coefficient of x^(s - 1):
     2x y''  gives  2s(s - 1) a(n)
     y'      gives  s a(n)
     -2x y'  gives  -2(s - 1) a(n - 1)
     3y      gives  3a(n - 1)
   These have to add up to 0. With a(n) = 0 for n < 0, the rule is
     s(2s - 1) a(n) = (2s - 5) a(n - 1)

4. Work out y1, for r1 = 1/2
   With s = n + 1/2, the rule is
     n(2n + 1) a(n) = 2(n - 2) a(n - 1)
   Start from a(0) = 1.
     n = 1:  3a(1) = -2, so a(1) = -2/3
     n = 2:  10a(2) = 0, so a(2) = 0

5. Work out y2, for r2 = 0
   With s = n, and b in place of a, the rule is
     n(2n - 1) b(n) = (2n - 5) b(n - 1)
   The factor of b(n) isn't 0 for any n >= 1, so no logarithm is needed.
   Start from b(0) = 1.
     n = 1:  b(1) = -3, so b(1) = -3
     n = 2:  6b(2) = 3, so b(2) = 1/2

6. See if a series ends
   The series in y1 ends at n = 1, so it is x^(1/2) times a polynomial of degree 1.
   The series in y2 never ends.

Solutions to order 2
   y1 = x^(1/2) (1 - (2/3)x)
   y2 = 1 - 3x + (1/2)x^2 + O(x^3)
   Substituting y1 cancels every term.
   Substituting y2 cancels every term through x^1.
   The general solution is c1 y1 + c2 y2, for x > 0.
