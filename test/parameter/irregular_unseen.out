Solve x^4 y'' + (x + k) y = 0 around x = 0

Unsupported: k is in the terms that settle the exponents
   No series is printed. Give k a value, or expand around another point with --at.
