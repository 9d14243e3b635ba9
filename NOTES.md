# Notes

## Open questions

- **What is "the stated order"?** `--order N` gives each series up to N powers past its leading one.
  Differentiating twice lowers powers, so what cancels in the equation can stop short of that. The
  report therefore states, for each solution, the exact power through which every term cancels.
- **Should a very long decision be given up?** To decide on a logarithm or an ending, the recurrence
  may have to be followed far past the order, and ten times as far takes 100 to 1,000 times as long.
  A small parameter is enough: `1 "1 + 0.0001x" -1` needs 10,000 steps and nearly two minutes, since
  it has a polynomial solution of that degree. The spec sets no limit, so the program goes on. It
  warns on standard error if it may need more than 3,000 steps and more than the order, though fewer
  can be slow too if the numbers are long. The alternative is to stop at a limit and say "not
  decided", which would weaken rules 3 and 4.

## Rules that must always hold

1. If I substitute a printed series, every term cancels exactly, through the power that it states.
2. I get two solutions, and neither is a multiple of the other.
3. I see a logarithm when the recurrence requires one, and only then, whatever order I ask for.
4. I'm told that a series ends when it does, and only then, whatever order I ask for.
5. My point is called ordinary, regular singular or irregular as my textbook would call it.
6. At an irregular point, or with exponents that aren't rational, I get the reason and no series.
7. No number is ever rounded, and none overflows.

## Other rules

- y1 belongs to the larger exponent. An ordinary point is treated like any other, with exponents 1
  and 0, so there y1 begins with x and y2 with 1.
- Each series begins with the coefficient 1, except that with equal exponents y2 begins with
  y1 ln(x). A coefficient that the recurrence leaves free is 0.
- If neither series ends and there's no logarithm, but y2 plus a multiple of y1 ends, that sum is
  printed as well.
- Around a point other than 0, series are in t = x - point. One that's given whole, and has no
  logarithm, is also written in x. The point can't be infinity.
- If y1 or y2 is endless and P has a root besides the point, the general solution is given only where
  the series converge. The report says how far that's sure to be, but doesn't work out P's roots.
- A factor that P, Q and R share doesn't make a point singular. It isn't canceled in the working.
- An explanation of what's unsupported goes to standard output, after the working that led to it.
- Products and quotients are read from left to right, so `1/2x` is half of x. Dividing by x is
  refused. `**` means `^`, and a power may be in brackets. The report's first line shows how the
  equation was read.
- P can't be 0, and brackets nest fewer than 1,000 deep.
- Only powers of powers count together toward the limit on a power. A product's factors count
  apart, so `x^1000 x^1000` is allowed, and so does an exponent's own formula, as in `(x^(2^2))^250`.
  A power of 0 counts as the number 1.
- If the reader closes the output pipe, the program ends quietly with 141.
