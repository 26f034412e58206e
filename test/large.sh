#!/bin/sh
# Grades 20,000 tablets on 60 stations, one of which is dead, and checks every grade's count.
set -eu
example=$(dirname "$0")/../example

# The example's plan, with ten of each station and a shift that's long enough at any speed.
awk '
  /"steps"/ {
    sub(/,$/, "")
    for (copy = 1; copy <= 10; copy++) {
      line = $0
      sub(/", "steps"/, "-" copy "\", \"steps\"", line)
      print (stations++ ? "," : "") line
    }
    next
  }
  { sub(/28800/, "1000000000"); print }
' "$example/plan.json" > plan

awk 'BEGIN { print "serial,model"; for (n = 0; n < 20000; n++) print "T" n ",slate-pro" }' > pallet

# A quarter of the tablets are sound, and a quarter fail each of these steps.
awk 'BEGIN {
  split("camera screen wipe", defects)
  print "{\"faults\": [{\"station\": \"wiper-1-1\", \"kind\": \"error\"}], \"defects\": {"
  for (n = 0; n < 20000; n++) {
    if (n % 4) print (listed++ ? "," : "") "\"T" n "\": [\"" defects[n % 4] "\"]"
  }
  print "}}"
}' > stand-ins

"$PROGRAM" plan pallet stand-ins --speed 1000000 --quiet > report
for grade in A B fixable salvage; do
  count=$(grep -c "\"grade\": \"$grade\"" report)
  [ "$count" = 5000 ] || { echo "expected 5000 of grade $grade, but got $count"; exit 1; }
done

# Every tablet is listed once, in the pallet's order.
sed -n 's/.*"serial": "\(.*\)",/\1/p' report > listed
sed '1d; s/,.*//' pallet | cmp - listed

grep -A1 stations_out_of_service report | grep -q wiper-1-1
