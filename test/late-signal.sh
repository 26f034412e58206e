#!/bin/sh
# Sends a signal while the report is being printed, and checks that all of it still comes.
set -eu
example=$(dirname "$0")/../example

# No step fits in this shift, so it ends at once, with a report that's too long for a pipe to hold.
sed 's/28800/1/' "$example/plan.json" > plan
awk 'BEGIN { print "serial,model"; for (n = 0; n < 20000; n++) print "T" n ",slate-pro" }' > pallet
echo '{}' > stand-ins
"$PROGRAM" plan pallet stand-ins --quiet > expected || [ $? = 1 ]

mkfifo pipe
"$PROGRAM" plan pallet stand-ins --quiet > pipe &
{
  dd bs=1 count=1 2> /dev/null
  kill -TERM $!

  # However long the reader takes, the signal mustn't cut the report short.
  sleep 6
  cat
} < pipe > report

code=0
wait $! || code=$?
cmp expected report
[ "$code" = 143 ] || { echo "expected to end by SIGTERM, but got $code"; exit 1; }
