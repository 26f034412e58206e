# Notes

## Open questions about the spec
- **Does an unfinished unit get a grade?** The spec asks for a grade "for every unit", and also for a
  list of unfinished ones. Here an unfinished unit gets its results and the grades that are still
  possible, but no grade, since grading it on what it has so far would let a fault lower its grade.
- **Which tests are optional?** Every diagnostic test that the plan doesn't mark as mandatory.
  Charging and wiping are always done, whatever they cost, since a tablet holds a customer's data.
- **What is "the most a test could add"?** The value of the best grade that requires it and is still
  possible, less the value of the best grade that the unit has already earned. The bench is stricter
  than that: it goes after a grade only if the gain covers all the tests that the grade still needs.

## Rules that must always hold
1. No tablet is cleared for resale without a confirmed wipe and a pass on every test that its grade
   requires.
2. An optional test never starts if it costs more cents than the most it could add.
3. A station fault never lowers a grade. The tablet gets the grade that it would have had without
   the fault, or is listed as unfinished.
4. No tablet is undersold: it gets the most valuable grade that it has earned, and testing doesn't
   stop while a better grade could still repay its tests.
5. Every tablet on the pallet is in the report exactly once, however the shift ends.
6. A station holds one tablet at a time, and a tablet is in one station at a time.
