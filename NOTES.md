# Notes

## Open questions

None.

## Rules that must always hold

1. If I substitute a printed series, every term cancels exactly, through the power that it states. No
   number is ever rounded, and none overflows.
2. I get two solutions, and neither is a multiple of the other.
3. My point is called ordinary, regular singular or irregular as my textbook would call it. If it's
   called irregular, it's so for every value of a parameter.
4. At an irregular point, or with exponents that aren't rational, I get the reason and no series.
5. I see a logarithm just when the recurrence requires one, and I'm told that a series ends just when
   it does. That covers the y of `--initial`. Neither answer is ever a guess, whatever the order and
   the search limit.
6. I'm told "not decided" instead only if the answer could lie past the search limit, and following
   the advice decides it. An ordinary point always gets two series, and never a logarithm or a doubt
   about one.
7. Whatever number I put for a parameter, the printed series cancel through the stated power, and have
   the coefficients and C that I get by typing that number into the equation. A logarithm is required
   for just the values at which C isn't 0.
8. With a parameter, I'm told the condition for ending, and a list in step 6 has a value at n just when
   the series then has no logarithm and ends at n. Only for a recurrence of more than two terms, and
   for the series beside a logarithm, am I told to give it a value instead.
9. With `--initial`, y solves my equation, and has the value and the slope that I gave.
10. A solution that's written in x is exactly the one that's written in t.

## Other rules

Reading the input:
- Products and quotients are read from left to right, so `1/2x` is half of x. `**` means `^`, and a
  power may be in brackets. The report's first line shows how the equation was read.
- P can't be 0, and brackets nest fewer than 1,000 deep. Neither x nor the parameter can be a divisor or
  an exponent.
- Only powers of powers count together toward the largest power. A product's factors count apart, so
  `x^1000 x^1000` is allowed, and so does an exponent's own formula, as in `(x^(2^2))^250`. A power of 0
  counts as the number 1.
- The parameter can't be typed in P or the point, even where it would cancel.
- If `--parameter` is repeated, the last one counts, also for whether `-h` is a coefficient.

The point and the series:
- A factor that P, Q and R share doesn't make a point singular.
- With a parameter, a pole whose leading coefficient holds it has order "at most N". Where it decides
  if the point is ordinary, step 1 sets R's lowest coefficient to 0 and doesn't solve it, as in "or an
  ordinary one if k^2 - 1 = 0".
- An ordinary point has the exponents 1 and 0, so there y1 begins with x and y2 with 1.
- y1 and y2 begin with the coefficient 1, except that with equal exponents y2 begins with y1 ln(x). A
  coefficient that the recurrence leaves free is 0.
- Differentiating twice lowers powers, so what cancels in the equation can stop short of the order.
  The report states, for each solution, the exact power through which every term cancels.

Logarithms and endings:
- A y2 that ends within the search limit, before the n that settles the logarithm, shows that there's
  none.
- A series with no logarithm that ends within the search limit is found, even if the recurrence allows
  a later end. Beside a logarithm, an early end can't be confirmed before the last such n, so it's left
  undecided.
- An undecided ending is given with the last n at which the recurrence lets the series end, and the
  advice has the largest such n. The rest of the report treats that series as endless.
- A sum y2 + c y1 is printed only if it ends, both series are known to be endless, and there's no
  logarithm.
- With a parameter, a y2 that has a logarithm for every value still gets its condition in step 6, which
  no value meets below r1 - r2. If the exponents are equal, it gets none.
- In step 6, complex roots count as roots that aren't rational.

The output:
- If y1 or y2 is endless and P has a root besides the point, the general solution is given only where
  the series converge. The report says how far that's sure to be, in x and by the roots of the P that
  was typed, as in `|x + 2/3| < |z + 2/3|`. It doesn't work out those roots.
- In a formula with the parameter, a group of several terms is bracketed before its power, as in
  `(k + 1)x - k + 2`, and so is C in `(k - 1) y1 ln(x)`.
- The y of `--initial` has no factor in front, in t or in x. Its ending is given in step 6's words,
  with n counted from its leading power, and nothing is said if it never ends. At order 0, a y whose
  value isn't 0 shows only that value, as in `2 + O(x)`.
- The coefficients are printed before step 6's search begins. An explanation of what's unsupported goes
  to standard output, after the working that led to it.
- If the reader closes the output pipe, the program ends quietly with 141.
