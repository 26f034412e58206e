# Notes

## Open questions about the spec
None.

## Rules that must always hold
1. No tablet is cleared for resale unless its row's runs show a passed wipe, and a pass on every test that
   today's plan requires for its grade.
2. An optional test never starts if it costs more cents than the most it could add, which is the most
   that passing it could change the tablet's value, whatever the other tests show.
3. A station fault never lowers a grade, however often a step is tried. The tablet gets the grade that
   it would have had without the fault, or is listed as unfinished. Across shifts, this compares shifts
   on the same plan.
4. No tablet is undersold: it gets the most valuable grade that it has earned, and testing doesn't
   stop while a better grade both fits its spending limit and could repay its tests.
5. Every tablet on the pallet is in the report exactly once, however the shift ends. Its row has all
   of its runs, as the stations answered them, and the value of its grade.
6. A station holds one tablet at a time, and a tablet is in one station at a time.
7. A station gets only a step that it can run.
8. A tablet is charged before anything else, and gets no test until its wipe has passed or failed.
9. No station tries a tablet's step more than six times in a shift, or starts a job within ten minutes of
   a fault in that shift that left it out of service.
10. The shift never ends by itself while an allowed try could still start and fit in it.
11. With the same plan and defects, a tablet that's graded over several shifts gets the grade that one
    long shift would give it. No step that has passed or failed is run again.
12. No carried run is lost or changed, and no unfinished tablet is left behind.
13. An optional test starts only for a grade that fits the tablet's spending limit.
14. No line of a pallet is read as part of another, and no report that's named is passed over.
15. Every serial in a report has only the characters from space to `~`.
16. A tablet is `out_of_time` only if its step is shorter than the shift.

## Other rules
### Grades and tests
- An unfinished tablet gets its results and its possible grades, but no grade. A grade is possible unless
  a failed step rules it out, or it's worth less than the best that the tablet has earned. They're listed
  in the plan's order.
- Every diagnostic test that the plan doesn't mark as mandatory is optional. Charging and wiping are
  always tried, whatever they cost.
- The bench goes after a grade only if it fits, and the gain covers all the tests that it still needs.
- Each try is judged alone against what it could add, and what's already spent is ignored. Every try is
  counted in the shift's cost, so with faults a test can cost more in all than it adds.
- A tablet that couldn't be wiped may go to repair or parts, with `"wiped": false`. A plan can have any
  grade but its last resort require the wipe.
- A test that would exactly break even is run. One that can't lead to a grade worth more than the
  tablet has earned isn't, even if it's free.
- Of the grades that it may go after, the bench aims for the one with the most value left after its remaining
  tests. Of those tests, it runs the one that the most of those grades require, and of equals the cheapest.
- A tablet waits for its next test even if a station for another is free.
- Of two earned grades with the same value, the first in the plan is given.
- A tablet that won't charge gets no other step. One that fails its wipe is still tested for the grades
  that don't need it. A failed step is never repeated.

### The spending limit
- A tablet's spending is the cents of the runs in its row that passed or failed. Carried ones count at what
  was paid then, even for a test that today's plan lacks. It has the limit less that left, or 0 if it's over.
  A try that faulted or was interrupted is the bench's cost.
- A grade fits if the tests that it still needs cost no more than what's left. So one that needs only free
  tests always fits. One that doesn't fit plays no part in choosing the next test, but is still possible.
- Charging, wiping and mandatory tests run whatever is left, and count as spending.
- A dropped test is `over_limit` if any better grade that requires it is possible and would repay its
  remaining tests, but doesn't fit. Only `would_not_charge` comes before that.
- Today's limit decides. A lower one never takes away a grade that carried runs have earned.
- A limit is a whole number of cents, from 0 up. `null` is the same as leaving it out.

### Stations and faults
Minutes are shift time, and count from the end of the fault.
- A free station takes the earliest waiting tablet on the pallet that these rules allow.
- A step starts only if its usual time fits in what's left of the shift. One that's still running at
  the end is interrupted, and gives no result.
- A station that hasn't answered in twice the step's time, plus 20 ms of real time, is told to stop.
  That's a fault, and its tablet goes back in line. One that can't be stopped, which no stand-in is,
  keeps its tablet until it answers, and the answer counts.
- A station doesn't take a tablet's step while another that can run it is in service and has faulted on
  it fewer times, even if that one is busy or leaving it alone. Meanwhile it takes other tablets.
- After its third, fourth and fifth faults on a tablet's step, a station leaves that step alone for ten
  minutes. After its sixth, it never takes it again. These faults count for the rest of the shift.
- A station that faults on three different tablets, with no pass or fail in between, is out of service.
  Ten minutes after its latest fault it may take one trial job, which is an ordinary run in every way.
- A trial that passes or fails puts its station back in service, with no tablets counted against it. Any
  other leaves it out. After twelve trials in a row have faulted, it's out for the rest of the shift.
- The progress says when a station goes out of service and when it's back, but doesn't repeat that it's
  out after each trial.
- The bench waits out ten minutes only if a step could then start and fit in the shift. When nothing is
  running and there's nothing to wait for, it reports at once.
- `stations_out_of_service` names those that are out when the shift ends, even if a trial is due.
- A tablet's reason is `station_faults` when each station for its step is either out of service or has
  faulted on that tablet's step three times or more. That holds even if the shift was stopped.

### Carrying over
- Any report that the program has printed can be carried over, however large, with or without
  `carried_runs`, unless it breaks rule 15. One that lacks any other field, or has an unknown one, isn't a
  whole report.
- A tablet on the pallet that's in the report, graded or unfinished, begins with all of that row's runs.
- The report's unfinished tablets that aren't on the pallet go ahead of the pallet's, in the report's order,
  and count as on the pallet for every rule. Its graded ones that aren't on the pallet aren't reported.
- A carried pass or failure counts as if it were found today. All else is worked out again by today's plan.
  A run at a station or of a test that the plan lacks stays in the row, and such a test counts for no grade.
- Every station begins in service. Carried faults don't count toward tries, rests, trying elsewhere first
  or `station_faults`, and the script counts jobs from 1.
- A row lists its carried runs first, with the cents that were paid then, and `carried_runs` counts them.
- The progress and the summary's cost have only this shift's runs, so a tablet that's graded with no new
  run gets no line. The summary's other figures, and the exit code, cover the whole new report.
- These are refused: a serial that's in the report twice, a model that differs from the pallet's, and a
  joining tablet whose model has no values. So is any row, even of a tablet that has left, with a serial
  that no pallet could have, a run of a step after its pass or failure, another step before a passed
  charge, or a test before the wipe's pass or failure.
- An empty pallet still needs its line of column names.
- The script may give defects to any tablet in the report, even one that has left. They still have to be
  steps in today's plan. A serial that's neither there nor on the pallet is refused.

### The command
- The stations are always stand-ins. No real ones will be connected.
- The program's own running time, about 0.1 ms a step, counts toward the shift. So less gets done at
  a `--speed` that makes steps last only a millisecond or two.
- The report follows the last line of progress. After a signal, progress that isn't read is dropped.
- Nothing is saved during a shift. SIGINT, SIGTERM and SIGHUP still give the whole report, however long
  its reader takes, and the program then ends by that signal. That goes for one during a wait too. A
  second Ctrl-C or a kill ends it at once.
- Any option but `--carry-over` may be repeated, and its last value counts.
- Names are compared exactly. A repeated name, an unknown name or JSON field, a missing value and a
  step that no station runs are refused before the shift begins. The pallet's other columns are ignored.
- A cell with a line break is named ahead of any other mistake in the pallet, unless the CSV is malformed
  before it. Lines are counted by their LFs, blank ones included.
