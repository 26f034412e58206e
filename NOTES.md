# Notes

## Open questions about the spec
None.

## Rules that must always hold
1. No tablet is cleared for resale unless its row's runs show a passed wipe, and a pass on every test that
   today's plan requires for its grade.
2. An optional test never starts if it costs more cents than the most it could add, which is the most
   that passing it could change the tablet's value, whatever the other tests show.
3. With the same plan and defects, a tablet gets the grade that one long shift with no faults would give
   it, or is listed as unfinished. That holds however often a station faults, and over any number of shifts.
4. A tablet gets the most valuable grade that it has earned. Once it has charged and had its mandatory steps,
   it's tested just while a better grade both fits its spending limit and could repay its tests, and only
   for such a grade.
5. Every tablet on the pallet, and every unfinished one in a carried report, is in the new report exactly
   once, however the shift ends. Its row has the value of its grade and all of its runs: the carried ones
   unchanged, and today's as the stations answered them.
6. A station holds one tablet at a time, for a step that it can run. A tablet is in one station at a time.
7. A tablet is charged before anything else, and gets no test until its wipe has passed or failed. No step
   that has passed or failed is run again.
8. No station tries a tablet's step more than six times in a shift, or starts a job within ten minutes of
   a fault in that shift that left it out of service.
9. The shift never ends by itself while an allowed try could still start and fit in it.
10. No line of a pallet is read as part of another, and no report that's named is passed over.
11. Every serial in a report has only the characters from space to `~`.
12. A tablet is `out_of_time` only if its step is shorter than the shift.

## Other rules
These add to SPEC.md and README.md.

### Grades and tests
- What's already spent is ignored in judging whether a test would repay its cost. Every try is counted in
  the shift's cost.
- A test that would exactly break even is run. One that can't lead to a grade worth more than the
  tablet has earned isn't, even if it's free.
- Of the grades that it may go after, the bench aims for the one with the most value left after its remaining
  tests. Of those tests, it runs the one that the most of those grades require, and of equals the cheapest.
  A grade that doesn't fit plays no part in that.
- A tablet waits for its next test even if a station for another is free.
- Of two earned grades with the same value, the first in the plan is given. `possible_grades` is in the
  plan's order.
- A tablet that won't charge gets no other step, and each is dropped as `would_not_charge`, ahead of any
  other reason. `over_limit` comes next.
- A tablet that fails its wipe is still tested for the grades that don't need it, and may go to repair or
  parts with `"wiped": false`.
- A spending limit of `null` is the same as none.

### Stations and faults
Minutes are shift time, and count from the end of the fault.
- A free station takes the earliest waiting tablet on the pallet that the rules allow.
- A step starts only if its usual time fits in what's left of the shift. One that's still running at
  the end is interrupted, and gives no result.
- A station that hasn't answered in twice the step's time, plus 20 ms of real time, is told to stop.
  That's a fault. One that can't be stopped, which no stand-in is, keeps its tablet until it answers, and
  the answer counts.
- A step waits for a station in service that has faulted on it fewer times, even if that one is busy or
  waiting to try it again. A station that leaves a step alone, for that reason or between its own tries,
  takes other tablets meanwhile.
- A station's faults on a tablet's step count for the rest of the shift.
- The three tablets that put a station out of service are different ones, with no pass or fail in between.
- A trial is an ordinary run in every way. One that passes or fails puts its station back in service, with
  no tablets or trials counted against it. Any other leaves it out, and after the twelfth fault that's for
  the rest of the shift. A station whose trial is due still counts as out of service.
- The progress says when a station goes out of service and when it's back, but doesn't repeat that it's
  out after each trial.
- The bench waits out ten minutes only if a step could then start and fit in the shift. When nothing is
  running and there's nothing to wait for, it reports at once.
- A tablet's reason is `station_faults` when each station for its step is either out of service or has
  faulted on that tablet's step three times or more in this shift.

### Carrying over
- Any report that the program has printed can be carried over, however large, with or without
  `carried_runs`, unless it breaks rule 11. One that lacks any other field, or has an unknown one, isn't a
  whole report.
- A tablet that joins from the report keeps its order there, and counts as on the pallet for every rule.
- A run at a station or of a test that today's plan lacks stays in the row. Such a test counts for no
  grade, but does count as spending.
- A lower limit never takes away a grade that carried runs have earned.
- A tablet that's graded with no new run gets no line of progress. Apart from its cost, the summary covers
  the whole new report, and so does the exit code.
- These are refused: a serial that's in the report twice, a model that differs from the pallet's, a joining
  tablet whose model has no values, and any row whose runs break rule 7, even of a tablet that has left.
- The script's defects have to be steps in today's plan, even for a tablet that has left. A serial there
  that's neither in the report nor on the pallet is refused.

### The command
- No real stations will be connected.
- The program's own running time, about 0.1 ms a step, counts toward the shift. So less gets done at
  a `--speed` that makes steps last only a millisecond or two.
- The report follows the last line of progress. After a signal, progress that isn't read is dropped.
- Nothing is saved during a shift. SIGINT, SIGTERM and SIGHUP still give the whole report, however long
  its reader takes, and the program then ends by that signal. That goes for one during a wait too. A
  kill ends it at once.
- Any option but `--carry-over` may be repeated, and its last value counts.
- Names are compared exactly. A repeated name, an unknown name or JSON field, a missing value and a
  step that no station runs are refused before the shift begins. So is a pallet with no line of column names.
- A cell with a line break is named ahead of any other mistake in the pallet, unless the CSV is malformed
  before it. Lines are counted by their LFs, blank ones included.
