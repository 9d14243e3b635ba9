Solve x^2 y'' + x y' + (x^2 - 1) y = 0 around x = 0

1. Classify the point
   The coefficients are P = x^2, Q = x and R = x^2 - 1.
   At x = 0, Q/P has a pole of order 1 and R/P has a pole of order 2.
   A regular singular point allows poles of order up to 1 in Q/P and 2 in R/P.
   So x = 0 is a regular singular point.

2. Find the exponents
   As x -> 0, x Q/P -> 1 and x^2 R/P -> -1.
   So a solution that begins with x^r has to meet the indicial equation
     r(r - 1) + r - 1 = 0
     r^2 - 1 = 0
   Its roots are r1 = 1 and r2 = -1.
   They differ by the whole number 2, so step n = 2 decides if r2 gives a plain series.

3. Derive the recurrence
   Put y = sum of a(n) x^s over n >= 0, where s = n + r.
   Each term of the equation adds to the coefficient of x^s:
     x^2 y''  gives  s(s - 1) a(n)
     x y'     gives  s a(n)
     -y       gives  -a(n)
     x^2 y    gives  a(n - 2)
   These have to add up to 0. With a(n) = 0 for n < 0, the rule is
     (s - 1)(s + 1) a(n) = -a(n - 2)

4. Work out y1, for r1 = 1
   With s = n + 1, the rule is
     n(n + 2) a(n) = -a(n - 2)
   Start from a(0) = 1.
     n = 1:  3a(1) = 0, so a(1) = 0
     n = 2:  8a(2) = -1, so a(2) = -1/8
     n = 3:  15a(3) = 0, so a(3) = 0
     n = 4:  24a(4) = 1/8, so a(4) = 1/192

5. Work out y2, for r2 = -1
   With s = n - 1, and b in place of a, the rule is
     n(n - 2) b(n) = -b(n - 2)
   At n = 2 it reads 0 b(2) = -1, which can't hold, so a logarithm is needed.
   Put y2 = C y1 ln(x) + sum of b(n) x^s. The logarithm adds C times the
   derivative in n of each factor, applied to y1's coefficients:
     n(n - 2) b(n) = -b(n - 2) - C (2(n - 1) a(n - 2))
   At n = 2 it now reads 0 = -1 - 2C, so C = -1/2.
   b(2) is free, as it only adds a multiple of y1. Take it as 0.
   Start from b(0) = 1.
     n = 1:  -b(1) = 0, so b(1) = 0
     n = 2:  by choice, b(2) = 0
     n = 3:  3b(3) = 0, so b(3) = 0
     n = 4:  8b(4) = -3/8, so b(4) = -3/64

6. See if a series ends
   The series in y1 never ends.
   The series of b(n) in y2 never ends.

Solutions to order 4
   y1 = x (1 - (1/8)x^2 + (1/192)x^4 + O(x^5))
   y2 = -(1/2)y1 ln(x) + x^(-1) (1 - (3/64)x^4 + O(x^5))
   Substituting y1 cancels every term through x^5.
   Substituting y2 cancels every term through x^3.
   The general solution is c1 y1 + c2 y2, for x > 0.
