# Reviews

## 2027-01-09, at ff95161

I found no wrong answer and no panic. I found one case of minutes of work where seconds would do.

### Bug: a long polynomial around a point other than 0 takes minutes once it's given whole

    tmp/main 1-x^2 -2x "3000*3001" --at 1 --order 3000
    tmp/main 1-x^2 -2x "999*1000" --at 0.123456 --order 999

Both are Legendre's equation. Without `--order`, each report advises just that order, "to see all
of it".

- **Right:** the report comes in seconds, as it does with an order that's one less. It has only one
  more term in each series, and the "In x" line, which make it under a tenth longer. A plain Python
  loop turns the first polynomial from t into x in 4 seconds, with the same coefficients. So this
  isn't the cost of long numbers that README.md warns of.
- **Seen:** it stalls for minutes after step 5, and then finishes with exit code 0.

| R | `--at` | `--order` | Time | With an order one less |
|-|-|-|-|-|
| `2000*2001` | 1 | 2000 | 34 s | 0.7 s |
| `3000*3001` | 1 | 3000 | 123 s | 1.4 s |
| `4000*4001` | 1 | 4000 | 315 s | 2.2 s |
| `999*1000` | 0.123456 | 999 | 142 s | 7.5 s |

It takes a high degree. At degree 1,000 around 1, or 300 around 0.123456, a run takes 3 seconds.

### For the owner to decide

These follow the README, the notes or a ticket, or have an easy way round, so I don't count them as
bugs.

- **Following the advice can be slow, with no warning.** `1 1+0.0001x -1` advises `--steps 10000`,
  which takes 89 s.
- **A short polynomial can go unmentioned while an ending is undecided.** `1-x^2 2000x+2000 -2000` is
  solved by 1 + x, which is y2 + y1. Step 6 says only that y1 and y2 could end as late as n = 1999
  and 2000. `--initial 1,1` does give `y = 1 + x`.
- **An ordinary point can be told that its logarithm is undecided,** though it never has one.
  `1 1 1 --order 0 --steps 0 --initial 1,2` gives no y, and exits with 1.
- **A coefficient of just `-h` asks for the help.** `1 0 -h --parameter h` prints it and exits with 0.
  `--parameter h -- 1 0 -h` works.
- **A value that begins with `-(` has to be joined to its option.** `--at "-(1/2)"` and
  `--initial "-(1/2),1"` are refused, with a message that says so.
- **With `--parameter e`, `1e-3` is read as e - 3.** The report's first line shows that.
- **One mistyped power isn't refused at once.** I stopped `1 0 "(x+7)(k+x+1)^1000" --parameter k`
  after 130 s. It's unlikely to be typed.

### What I tried

- About 10,000 reports were read by a checker of my own, which shares no code with test/. The
  equations were built to have a logarithm, a series or a sum that ends, a shared factor or a
  parameter, around 0, 1 and -2/3, with orders from 0 to 14 and limits from 0 to 100. It substituted
  each printed series, and compared the heading, the coefficients, C, the "In x" lines, the endings
  and the lists in step 6 with 90 terms that it worked out itself. It followed each undecided ending
  to its n. Some 2,300 of the reports had `--initial`. All agreed.
- Odd arguments: signs, decimals, spaces, empty and repeated options, bytes that aren't UTF-8,
  brackets 999 and 1,000 deep, powers at the limit, and each refusal of `--initial`.
- Large ones: degree 1,000 moved to 1/3, order 10,000, a gap of 100,000, and order 100 with a
  parameter.
- A full disk and a closed standard output, which both exit with 3.
