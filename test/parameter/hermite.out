Solve y'' - 2x y' + (K - 1) y = 0 around x = 0

1. Classify the point
   The coefficients are P = 1, Q = -2x and R = K - 1.
   At x = 0, Q/P is finite and R/P is finite.
   So x = 0 is an ordinary point.

2. Find the exponents
   As x -> 0, x Q/P -> 0 and x^2 R/P -> 0.
   So a solution that begins with x^r has to meet the indicial equation
     r(r - 1) = 0
     r^2 - r = 0
   Its roots are r1 = 1 and r2 = 0.
   They differ by the whole number 1, so step n = 1 decides if r2 gives a plain series.

3. Derive the recurrence
   Put y = sum of a(n) x^s over n >= 0, where s = n + r.
   Each term of the equation adds to the coefficient of x^(s - 2):
     y''        gives  s(s - 1) a(n)
     -2x y'     gives  -2(s - 2) a(n - 2)
     (K - 1) y  gives  (K - 1) a(n - 2)
   These have to add up to 0. With a(n) = 0 for n < 0, the rule is
     s(s - 1) a(n) = (2s - K - 3) a(n - 2)

4. Work out y1, for r1 = 1
   With s = n + 1, the rule is
     n(n + 1) a(n) = (2n - K - 1) a(n - 2)
   Start from a(0) = 1.
     n = 1:  2a(1) = 0, so a(1) = 0
     n = 2:  6a(2) = -K + 3, so a(2) = -(1/6)K + 1/2
     n = 3:  12a(3) = 0, so a(3) = 0
     n = 4:  20a(4) = (1/6)K^2 - (5/3)K + 7/2, so a(4) = (1/120)K^2 - (1/12)K + 7/40

5. Work out y2, for r2 = 0
   With s = n, and b in place of a, the rule is
     n(n - 1) b(n) = (2n - K - 3) b(n - 2)
   At n = 1 it reads 0 b(1) = 0, which holds, so no logarithm is needed.
   b(1) is free, as it only adds a multiple of y1. Take it as 0.
   Start from b(0) = 1.
     n = 1:  by choice, b(1) = 0
     n = 2:  2b(2) = -K + 1, so b(2) = -(1/2)K + 1/2
     n = 3:  6b(3) = 0, so b(3) = 0
     n = 4:  12b(4) = (1/2)K^2 - 3K + 5/2, so b(4) = (1/24)K^2 - (1/4)K + 5/24

6. See if a series ends
   The series in y1 ends at the first of n = 0, 2, 4, ... where 2n - K + 3 = 0.
     n = 0:  K = 3, and y1 = x
     n = 2:  K = 7, and y1 = x (1 - (2/3)x^2)
     n = 4:  K = 11, and y1 = x (1 - (4/3)x^2 + (4/15)x^4)
   The series in y2 ends at the first of n = 0, 2, 4, ... where 2n - K + 1 = 0.
     n = 0:  K = 1, and y2 = 1
     n = 2:  K = 5, and y2 = 1 - 2x^2
     n = 4:  K = 9, and y2 = 1 - 4x^2 + (4/3)x^4

Solutions to order 4
   y1 = x (1 + (-(1/6)K + 1/2)x^2 + ((1/120)K^2 - (1/12)K + 7/40)x^4 + O(x^5))
   y2 = 1 + (-(1/2)K + 1/2)x^2 + ((1/24)K^2 - (1/4)K + 5/24)x^4 + O(x^5)
   Substituting y1 cancels every term through x^3.
   Substituting y2 cancels every term through x^2.
   The general solution is c1 y1 + c2 y2.
