#!/bin/sh
# Leaves the progress unread for a whole shift, as a pager or Ctrl-S would. The stations carry on.
set -eu
example=$(dirname "$0")/../example

# The shift lasts five seconds, and the work takes a tenth of one. Long serials fill the pipe early.
sed 's/28800/5000000/' "$example/plan.json" > plan
awk 'BEGIN {
  print "serial,model"
  for (n = 0; n < 200; n++) printf "%0900d,slate-pro\n", n
}' > pallet
echo '{}' > stand-ins

"$PROGRAM" plan pallet stand-ins --speed 1000000 2>&1 > report | { sleep 6; cat > progress; }
graded=$(grep -c '"grade": "A"' report)
[ "$graded" = 200 ] || { echo "only $graded of 200 tablets were graded"; exit 1; }

# No line is lost: each tablet has seven steps and a grade, and then comes the summary.
[ "$(grep -c ' passed$' progress)" = 1400 ]
[ "$(grep -c ' is graded A$' progress)" = 200 ]
tail -n 2 progress | grep -q '^200 for resale'
