# Notes

## Open questions

None.

## Rules that must always hold

1. If I substitute a printed series, every term cancels exactly, through the power that it states.
2. I get two solutions, and neither is a multiple of the other.
3. I see a logarithm when the recurrence requires one, and only then, whatever order I ask for.
   Only at a singular point, if that's settled past the limit, may I be told "not decided" instead.
   With a parameter, it's required for just the values at which C isn't 0.
4. I'm told that a series ends when it does, and only then, whatever order I ask for. Only if it
   could end past the limit may I be told "not decided" instead. With a parameter, I'm told the
   condition for ending, with two exceptions, where I'm told to give it a value: a recurrence of more
   than two terms, and the series beside a logarithm.
5. My point is called ordinary, regular singular or irregular as my textbook would call it.
6. At an irregular point, or with exponents that aren't rational, I get the reason and no series.
7. No number is ever rounded, and none overflows.
8. "Ends", "never ends" and a logarithm or its absence are never guesses, whatever the limit.
9. I'm told "not decided" only if the answer could lie past the limit, and following the advice
   decides it.
10. Whatever number I put for a parameter, the printed series cancel through the stated power, and
    have the coefficients and C that I get by typing that number into the equation.
11. A list in step 6 has a value at n just when the series then has no logarithm and ends at n.
12. With `--initial`, y solves my equation, and has the value and the slope that I gave.
13. A solution that's written in x is exactly the one that's written in t.
14. At an ordinary point, I always get two series, and never a logarithm or a doubt about one.
15. If I'm told that my point is irregular, it's so for every value of the parameter.

## Other rules

- "The stated order" is `--order N`, which gives each series up to N powers past its leading one.
  Differentiating twice lowers powers, so what cancels in the equation can stop short of that. The
  report states, for each solution, the exact power through which every term cancels.
- An undecided ending is given with the last n at which the recurrence lets the series end, and the
  advice has the largest such n. The rest of the report treats that series as endless, but no sum
  y2 + c y1 is sought.
- A series with no logarithm that ends within the limit is found, even if the recurrence allows a
  later end. Beside a logarithm, an early end can't be confirmed before the last such n, so it's left
  undecided.
- A y2 that ends within the limit, before the n that settles the logarithm, shows that there's none.
  Otherwise the recurrence has to be followed to that n. At an ordinary point it's 1, and that step is
  taken even with a limit of 0, which still holds for the endings.
- y1 belongs to the larger exponent. An ordinary point is treated like any other, with exponents 1
  and 0, so there y1 begins with x and y2 with 1.
- y1 and y2 begin with the coefficient 1, except that with equal exponents y2 begins with
  y1 ln(x). A coefficient that the recurrence leaves free is 0.
- If both series are known to be endless and there's no logarithm, but y2 plus a multiple of y1 ends,
  that sum is printed as well, unless there's a parameter.
- Around a point other than 0, series are in t = x - point. One that's given whole, and has no
  logarithm, is also written in x, unless there's a parameter. The point can't be infinity.
- If y1 or y2 is endless and P has a root besides the point, the general solution is given only where
  the series converge. The report says how far that's sure to be, in x and by the roots of the P that
  was typed, as in `|x + 2/3| < |z + 2/3|`. It doesn't work out those roots.
- A factor that P, Q and R share doesn't make a point singular. It isn't canceled in the working.
- An explanation of what's unsupported goes to standard output, after the working that led to it.
- Products and quotients are read from left to right, so `1/2x` is half of x. Dividing by x is
  refused. `**` means `^`, and a power may be in brackets. The report's first line shows how the
  equation was read.
- P can't be 0, and brackets nest fewer than 1,000 deep.
- Only powers of powers count together toward the limit on a power. A product's factors count
  apart, so `x^1000 x^1000` is allowed, and so does an exponent's own formula, as in `(x^(2^2))^250`.
  A power of 0 counts as the number 1.
- The parameter can't be typed in P or the point, even where it would cancel. In Q and R, a higher
  power may cancel, as in `(k+1)^3 - k^3`. Like x, it can't be a divisor or an exponent.
- If `--parameter` is repeated, the last one counts, also for whether `-h` is a coefficient.
- In a formula with the parameter, a group of several terms is bracketed before its power, as in
  `(k + 1)x - k + 2`, and so is C in `(k - 1) y1 ln(x)`.
- Where the parameter decides if the point is ordinary, the verdict sets R's lowest coefficient to 0
  and doesn't solve it, as in "or an ordinary one if k^2 - 1 = 0".
- A C that's the same number for every value is worded as it is without a parameter. If it isn't 0,
  y2 still gets its condition in step 6, which no value then meets below the gap.
- In step 6, complex roots count as roots that aren't rational.
- Rule 4 covers the y of `--initial` too. If it ends within the order, it's given whole. If it ends
  past the order, or that's undecided, its section closes by saying so in step 6's words, with n
  counted from y's leading power. If it never ends, nothing is added.
- A y that's written in x is multiplied out there too, with no factor in front.
- At order 0, a y whose value isn't 0 shows only that value, as in `2 + O(x)`.
- If the reader closes the output pipe, the program ends quietly with 141.
