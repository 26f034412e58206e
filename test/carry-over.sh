#!/bin/sh
# Takes 20,000 tablets through several shifts, and checks that no step is lost or paid for twice.
set -eu
example=$(dirname "$0")/../example

# The shifts are long enough at any speed, but on the first day no cosmetic test fits in one.
sed 's/28800/1000000000/; s/"seconds": [0-9]*/"seconds": 1/' "$example/plan.json" > plan
sed '/"name": "cosmetic"/s/"seconds": 1/"seconds": 2000000000/' plan > first-plan

# Half of them are too cheap to need that test, and so are graded on the first day.
awk 'BEGIN {
  print "serial,model"
  for (n = 0; n < 20000; n++) print "T" n (n % 2 ? ",slate-pro" : ",slate-kids")
}' > pallet
echo serial,model > empty-pallet
echo '{}' > stand-ins

expect_count() {
  count=$(grep -c "$2" "$3") || true
  [ "$count" = "$1" ] || { echo "expected $1 of $2 in $3, but got $count"; exit 1; }
}

"$PROGRAM" first-plan pallet stand-ins --speed 1000000 --quiet > first || [ $? = 1 ]
expect_count 10000 '"waiting_for": "cosmetic"' first
expect_count 10000 '"reason": "shift_too_short"' first

"$PROGRAM" plan pallet stand-ins --carry-over first --speed 1000000 > second 2> progress
expect_count 10000 '"grade": "A"' second
expect_count 10000 '"grade": "B"' second
expect_count 10000 ' passed$' progress
expect_count 1 'the shift cost 6000000$' progress

# With nothing left to do, only the counts of carried runs change.
"$PROGRAM" plan pallet stand-ins --carry-over second --quiet > third
sed 's/"carried_runs": 6/"carried_runs": 7/' second | cmp - third

# An empty pallet finishes just the leftovers.
"$PROGRAM" plan empty-pallet stand-ins --carry-over first --speed 1000000 --quiet > leftovers
expect_count 10000 '"serial"' leftovers
expect_count 10000 '"grade": "A"' leftovers

# A limit that's a cent short of grade A stops them all at B, and a cent more brings the last tests.
sed 's/"shift_seconds"/"spending_limit_cents": 1254, &/' plan > low-plan
sed 's/1254/1255/' low-plan > high-plan
"$PROGRAM" low-plan pallet stand-ins --speed 1000000 --quiet > low
expect_count 20000 '"grade": "B"' low
expect_count 20000 '"reason": "over_limit"' low
"$PROGRAM" high-plan pallet stand-ins --carry-over low --speed 1000000 --quiet > high
expect_count 10000 '"grade": "A"' high
expect_count 0 '"reason": "over_limit"' high
