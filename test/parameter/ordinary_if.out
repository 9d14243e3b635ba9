Solve x y'' + k y = 0 around x = 0

1. Classify the point
   The coefficients are P = x, Q = 0 and R = k.
   At x = 0, Q/P is finite and R/P has a pole of order at most 1.
   A regular singular point allows poles of order up to 1 in Q/P and 2 in R/P.
   So x = 0 is a regular singular point, or an ordinary one if k = 0.

2. Find the exponents
   As x -> 0, x Q/P -> 0 and x^2 R/P -> 0.
   So a solution that begins with x^r has to meet the indicial equation
     r(r - 1) = 0
     r^2 - r = 0
   Its roots are r1 = 1 and r2 = 0.
   They differ by the whole number 1, so step n = 1 decides if r2 gives a plain series.

3. Derive the recurrence
   Put y = sum of a(n) x^s over n >= 0, where s = n + r.
   Each term of the equation adds to the coefficient of x^(s - 1):
     x y''  gives  s(s - 1) a(n)
     k y    gives  k a(n - 1)
   These have to add up to 0. With a(n) = 0 for n < 0, the rule is
     s(s - 1) a(n) = -k a(n - 1)

4. Work out y1, for r1 = 1
   With s = n + 1, the rule is
     n(n + 1) a(n) = -k a(n - 1)
   Start from a(0) = 1.
     n = 1:  2a(1) = -k, so a(1) = -(1/2)k
     n = 2:  6a(2) = (1/2)k^2, so a(2) = (1/12)k^2

5. Work out y2, for r2 = 0
   With s = n, and b in place of a, the rule is
     n(n - 1) b(n) = -k b(n - 1)
   At n = 1 it reads 0 b(1) = -k, so a logarithm is needed unless that is 0.
   Put y2 = C y1 ln(x) + sum of b(n) x^s. The logarithm adds C times the
   derivative in n of each factor, applied to y1's coefficients:
     n(n - 1) b(n) = -k b(n - 1) - C ((2n - 1) a(n - 1))
   At n = 1 it now reads 0 = -k - C, so C = -k.
   b(1) is free, as it only adds a multiple of y1. Take it as 0.
   Start from b(0) = 1.
     n = 1:  by choice, b(1) = 0
     n = 2:  2b(2) = -(3/2)k^2, so b(2) = -(3/4)k^2

6. See if a series ends
   The series in y1 ends at the first of n = 0, 1, 2, ... where -k = 0.
     n = 0:  k = 0, and y1 = x
   The series in y2 ends at the first of n = 0, 1, 2, ... where -k = 0, if n < 1.
     n = 0:  k = 0, and y2 = 1
   Beside a logarithm, give k a value to see if the series of b(n) ends.

Solutions to order 2
   y1 = x (1 - (1/2)k x + (1/12)k^2 x^2 + O(x^3))
   y2 = -k y1 ln(x) + 1 - (3/4)k^2 x^2 + O(x^3)
   Substituting y1 cancels every term through x^2.
   Substituting y2 cancels every term through x^1.
   The general solution is c1 y1 + c2 y2, for x > 0.
