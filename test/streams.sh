#!/bin/sh
# Tests that the built program's output comes as it's worked out, and what happens if it can't be written.
set -eu

# These series would take days to decide, but their coefficients needn't wait for that.
timeout 20 "$PROGRAM" 1 '1 + x/10^6' -1 --order 3 --steps 1000000 > out 2> err &
running=$!
until grep -qF 'so b(3) = -1/6' out || ! kill -0 $running; do sleep 0.1; done
kill $running
grep -qF 'so b(3) = -1/6' out

# A reader that has seen enough isn't an error to complain about.
"$PROGRAM" 1 0 1 --order 1000 2> err | head -n 1 > out
[ ! -s err ]

if [ -w /dev/full ]; then
  for arguments in '1 0 1' --help; do
    code=0
    "$PROGRAM" $arguments > /dev/full 2> err || code=$?
    [ "$code" = 3 ]
    grep -qF 'the output is incomplete' err
  done
fi
