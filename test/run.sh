#!/bin/sh
# Runs the example through the built program, $PROGRAM, on real timers.
set -eu
example=$(dirname "$0")/../example

"$PROGRAM" "$example/plan.json" "$example/pallet.csv" "$example/stand-ins.json" --speed 3600 > report
grades=$(sed -n 's/.*"grade": "\(.*\)",/\1/p' report | tr '\n' ' ')
[ "$grades" = "A B fixable salvage salvage B salvage " ] || { echo "wrong grades: $grades"; exit 1; }

code=0
"$PROGRAM" missing missing missing 2> errors || code=$?
[ "$code" = 2 ] || { echo "expected exit code 2, but got $code"; exit 1; }
grep -q 'no such file or folder' errors

# In real time, the first charges are still going when the signal comes.
"$PROGRAM" "$example/plan.json" "$example/pallet.csv" "$example/stand-ins.json" > report &
sleep 2
kill -TERM $!
code=0
wait $! || code=$?
[ "$code" = 143 ] || { echo "expected to end by SIGTERM, but got $code"; exit 1; }
[ "$(grep -c '"reason": "stopped"' report)" = 7 ] || { echo "a tablet isn't listed"; exit 1; }
