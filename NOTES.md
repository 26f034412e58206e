# Notes

## Open questions about the spec
- **Does an unfinished unit get a grade?** The spec asks for a grade "for every unit", and also for a
  list of unfinished ones. Here an unfinished unit gets its results and the grades that are still
  possible, but no grade, since grading it on what it has so far would let a fault lower its grade.
- **Which tests are optional?** Every diagnostic test that the plan doesn't mark as mandatory.
  Charging and wiping are always tried, whatever they cost, since a tablet holds a customer's data.
- **What is "the most a test could add"?** The most that passing it could change the unit's value,
  whatever the other tests show. The bench is stricter than that: it goes after a grade only if the
  gain covers all the tests that the grade still needs.
- **Does a retry count against that limit?** Each try is judged alone, and what's already spent is
  ignored, since otherwise a fault could lower a grade. Every try is counted in the shift's cost, so
  with faults a test can cost more in all than it adds.
- **May a tablet that couldn't be wiped go to repair or parts?** Yes, since the spec only bars resale.
  The report says `"wiped": false`, and a plan can have any grade but its last resort require the wipe.
- **Should a station that has recovered get another try?** Today three faults on one tablet's step bar
  that station from it for the shift, so with no other station for that step the tablet is unfinished,
  even with hours left. The three tries may also come in a row while another station is idle, so a hung
  charger can hold a tablet for two hours. Retrying later, or elsewhere first, would finish more tablets.
- **Which grades are "possible" for an unfinished unit?** Here, each one that no failed step rules out,
  even if the unit has already earned a better one. Leaving those out would show its worst case.
- **Will real stations be connected?** The bench takes a station's word for a wipe, and takes its tablet
  back once it's told to stop. A real one that kept working would need a way to confirm that it stopped.
  A real shift might also need its results saved as it goes, since a kill or a power cut loses them.

## Rules that must always hold
1. No tablet is cleared for resale without a confirmed wipe and a pass on every test that its grade
   requires.
2. An optional test never starts if it costs more cents than the most it could add.
3. A station fault never lowers a grade. The tablet gets the grade that it would have had without
   the fault, or is listed as unfinished.
4. No tablet is undersold: it gets the most valuable grade that it has earned, and testing doesn't
   stop while a better grade could still repay its tests.
5. Every tablet on the pallet is in the report exactly once, however the shift ends. Its row has all
   of its runs, as the stations answered them, and the value of its grade.
6. A station holds one tablet at a time, and a tablet is in one station at a time.
7. A station gets only a step that it can run.
8. A tablet is charged before anything else, and gets no test until its wipe has passed or failed.

## Other rules
- A test that would exactly break even is run. One that can't lead to a grade worth more than the
  tablet has earned isn't, even if it's free.
- The bench aims for the grade with the most value left after its remaining tests. Of those tests, it
  runs the one that the most worthwhile grades require, and of equals the cheapest.
- A tablet waits for its next test even if a station for another is free.
- Of two earned grades with the same value, the first in the plan is given.
- A tablet that won't charge gets no other step. One that fails its wipe is still tested for the grades
  that don't need it. A failed step is never repeated.
- A free station takes the earliest tablet on the pallet that's waiting for it.
- A step starts only if its usual time fits in what's left of the shift. One that's still running at
  the end is interrupted, and gives no result.
- A station that hasn't answered in twice the step's time, plus 20 ms of real time, is told to stop.
  That's a fault, and its tablet goes back in line. One that can't be stopped, which no stand-in is,
  keeps its tablet until it answers, and the answer counts.
- A station tries a tablet's step three times, and then leaves it to the other stations.
- A station that faults on three different tablets, with no pass or fail in between, is out of service
  for the rest of the shift.
- The program's own running time, about 0.1 ms a step, counts toward the shift. So less gets done at
  a `--speed` that makes steps last only a millisecond or two.
- The report follows the last line of progress. After a signal, progress that isn't read is dropped.
- Nothing is saved during a shift. SIGINT, SIGTERM and SIGHUP still give the whole report, however long
  its reader takes, and the program then ends by that signal. A second Ctrl-C or a kill ends it at once.
- Names are compared exactly. A repeated name, an unknown name or JSON field, a missing value and a
  step that no station runs are refused before the shift begins. The pallet's other columns are ignored.
