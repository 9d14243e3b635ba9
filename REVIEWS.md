# Reviews

## 2027-01-09, at ff95161

I found no wrong answer and no panic. I found one case of minutes of work where seconds would do.

### Bug: a long polynomial around a point other than 0 takes minutes once it's given whole

    tmp/main 1-x^2 -2x "3000*3001" --at 1 --order 3000
    tmp/main 1-x^2 -2x "999*1000" --at 0.123456 --order 999

Both are Legendre's equation. Without `--order`, each report advises just that order, "to see all
of it".

- **Right:** the report comes in seconds, as it does with an order that's one less. It has only one
  more term in each series, and the "In x" line, which make it under a tenth longer. A plain Python
  loop turns the first polynomial from t into x in 4 seconds, with the same coefficients. So this
  isn't the cost of long numbers that README.md warns of.
- **Seen:** it stalls for minutes after step 5, and then finishes with exit code 0.

| R | `--at` | `--order` | Time | With an order one less |
|-|-|-|-|-|
| `2000*2001` | 1 | 2000 | 34 s | 0.7 s |
| `3000*3001` | 1 | 3000 | 123 s | 1.4 s |
| `4000*4001` | 1 | 4000 | 315 s | 2.2 s |
| `999*1000` | 0.123456 | 999 | 142 s | 7.5 s |

It takes a high degree. At degree 1,000 around 1, or 300 around 0.123456, a run takes 3 seconds.

### For the owner to decide

These follow the README, the notes or a ticket, or have an easy way round, so I don't count them as
bugs.

- **Following the advice can be slow, with no warning.** `1 1+0.0001x -1` advises `--steps 10000`,
  which takes 89 s.
- **A short polynomial can go unmentioned while an ending is undecided.** `1-x^2 2000x+2000 -2000` is
  solved by 1 + x, which is y2 + y1. Step 6 says only that y1 and y2 could end as late as n = 1999
  and 2000. `--initial 1,1` does give `y = 1 + x`.
- **An ordinary point can be told that its logarithm is undecided,** though it never has one.
  `1 1 1 --order 0 --steps 0 --initial 1,2` gives no y, and exits with 1.
- **A coefficient of just `-h` asks for the help.** `1 0 -h --parameter h` prints it and exits with 0.
  `--parameter h -- 1 0 -h` works.
- **A value that begins with `-(` has to be joined to its option.** `--at "-(1/2)"` and
  `--initial "-(1/2),1"` are refused, with a message that says so.
- **With `--parameter e`, `1e-3` is read as e - 3.** The report's first line shows that.
- **One mistyped power isn't refused at once.** I stopped `1 0 "(x+7)(k+x+1)^1000" --parameter k`
  after 130 s. It's unlikely to be typed.

### What I tried

- About 10,000 reports were read by a checker of my own, which shares no code with test/. The
  equations were built to have a logarithm, a series or a sum that ends, a shared factor or a
  parameter, around 0, 1 and -2/3, with orders from 0 to 14 and limits from 0 to 100. It substituted
  each printed series, and compared the heading, the coefficients, C, the "In x" lines, the endings
  and the lists in step 6 with 90 terms that it worked out itself. It followed each undecided ending
  to its n. Some 2,300 of the reports had `--initial`. All agreed.
- Odd arguments: signs, decimals, spaces, empty and repeated options, bytes that aren't UTF-8,
  brackets 999 and 1,000 deep, powers at the limit, and each refusal of `--initial`.
- Large ones: degree 1,000 moved to 1/3, order 10,000, a gap of 100,000, and order 100 with a
  parameter.
- A full disk and a closed standard output, which both exit with 3.

## 2027-01-09, a second review, at 4963ab7

I found no new bug. The code hasn't changed since the review above, so its bug is still open.

### For the owner to decide

Each report here is true, or the README warns of it, so I don't count these as bugs.

- **The line on convergence is easy to misread around a point other than 0.** `1-x^2 -2x 1 --at 0.9`
  says that the series converge "while |t| < |z| for each root z of P other than 0". It means step 1's
  P, in t, which gives |t| < 1/10. A student who takes the P that they typed gets |t| < 1, which is
  wrong.
- **Nothing is said of the left side of the point,** if there's a logarithm or an exponent that isn't
  whole. `1-x^2 -2x 6 --at 1` gives the general solution only "for t > 0", which is x > 1. Legendre's
  equation is mostly wanted between -1 and 1, where ln|t| would do.
- **The general solution doesn't leave out a pole.** `x^2 2x -2` has y2 = x^(-2), and doesn't say that
  x can't be 0.
- **"Give k a value" can lead nowhere.** `x^4 0 "k x+1" --parameter k` advises it, but the point is
  irregular for every k.
- **With a parameter, a shared factor hides the list in step 6.** Legendre's equation times 1 - x^2 is
  how the associated equation is typed for m = 0. For
  `"(1-x^2)^2" "-2x(1-x^2)" "l(l+1)(1-x^2)" --parameter l`, step 6 only says to give l a value.
- **A high power is slow to move to a decimal point.** `1 0 x^1000 --at 0.123456` takes 45 s, or 79 s
  with `--initial 1,1`. Python writes out the moved R in 0.3 s. It's like the bug above, but unlikely
  to be typed.
- **Order 10,000 can take far more memory than the README's 1 GB for Bessel.**
  `x 1/3 1.23456789 --order 10000` took 13 minutes and nearly 12 GB, and printed 7 GB. It exited with 0.
- **A misspelled option isn't named.** `1 0 1 --ord 3` gets "too many arguments for P Q R".

### What I tried

- Endings beside a logarithm, and sums, which are only tested. I ran 120,000 small random equations,
  some with a shared factor, and compared each with 160 terms of my own, worked out modulo a large
  prime. About 80,000 had a logarithm. Its series ended in some 2,000 of those, including over 70
  where y1 didn't, and over 900 others had a sum that ends. The coefficients, C and every ending agreed,
  and the printed coefficients met the printed rules of steps 4 and 5.
- Long numbers. 4,000 equations had exponents, gaps, endings and coefficients near 2^63, 2^64 and
  higher powers of 2 and 10. Their exponents and y1 agreed with Python's fractions, as did Bessel's y1
  at order 3,000. I also tried the advice on each side of the largest `--steps`.
- Each allowed letter as the parameter, in ten forms that begin with a minus sign. Only the known `-h`
  failed. Pasted text such as `−x` and `x²` is refused, with its place.
- Output to a terminal, to a pipe that doesn't block, and to a reader that waits 400 s, and a run that
  was stopped and continued. Each got the whole report. A file that's cut short by a size limit gives
  exit code 3, and Ctrl-C ends a long search at once.
- The times of about 50 large runs, including Heun's, Airy's, the spheroidal and the anharmonic
  oscillator's equations, with decimals, a parameter or `--initial`. Only those with the power 1,000
  at a decimal point, and the one at order 10,000 above, took over 35 s.
