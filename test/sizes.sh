#!/bin/sh
# Tests the built program at large sizes, and at the largest that it allows.
set -eu

"$PROGRAM" 'x^2' x 'x^2 - 1' --order 2000 > out
grep -qF 'Substituting y2 cancels every term through x^1999.' out

# The largest power and order, and the deepest brackets.
"$PROGRAM" x 1 '(1 + x)^1000' > out
grep -qF 'Solutions to order 8' out
"$PROGRAM" 'x(1 - x)' '1 - 2x' 0 --order 10000 | tail -n 3 | grep -qF 'y2 cancels every term through x^9999.'
"$PROGRAM" 1 0 "$(printf '%.0s(' $(seq 999))x$(printf '%.0s)' $(seq 999))" > out
grep -qF "Solve y'' + x y = 0" out

# With a parameter: the largest order, the largest power, and a mistyped power of the parameter.
"$PROGRAM" '1 - x^2' -2x 'l(l + 1)' --parameter l --at 1 --order 100 > out
grep -qF 'n = 100:  l = 100, and y1 = 1 + 5050t + ' out
grep -qF 'Substituting y2 cancels every term through t^99.' out
"$PROGRAM" x 1 'k^2 (1 + x)^1000' --parameter k > out
grep -qF 'Solutions to order 8' out
code=0
timeout 20 "$PROGRAM" 1 0 '(k + x + 1)^1000' --parameter k 2> err || code=$?
[ "$code" = 2 ]
grep -qF 'past k^2' err

# Initial values with the largest power, at the largest order. y is 2^1000 + x/(1 - x).
"$PROGRAM" '1 - x' -2 0 --order 10000 --initial '2^1000,1' | tail -n 2 > out
grep -qF ' + x^9999 + x^10000 + O(x^10001)' out
grep -qF 'Substituting y cancels every term through x^9998.' out

# Long polynomials around a point other than 0, as solutions and in the equation.
timeout 20 "$PROGRAM" 1-x^2 -2x '2000*2001' --at 1 --order 2000 > out
grep -q '^   In x, y1 = .*x^2000$' out
timeout 90 "$PROGRAM" 1-x^2 -2x '999*1000' --at 0.123456 --order 999 > out
grep -q '^   In x, y2 .*x^999$' out
timeout 20 "$PROGRAM" 1 '-2(x - 0.123456)' 2000 --at 0.123456 --order 1000 --initial 3,0 > out
grep -q '^   In x, y = .*x^1000$' out
timeout 20 "$PROGRAM" 1 0 x^1000 --at 0.123456 > out
grep -qF 'Solutions to order 8' out

# The largest limit costs nothing if there's no stop or gap within it.
timeout 20 "$PROGRAM" 1 '1 + x/10^12' -1 --steps 1000000 > out
grep -qF 'Not decided: the series in y2 could end as late as n = 1000000000000.' out
timeout 20 "$PROGRAM" 'x^2' x 'x^2 - 10^40' --steps 1000000 | grep -qF 'past the limit of 1000000,'
