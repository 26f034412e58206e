# Returned Tablet Grading Bench

Sorts a pallet of returned tablets for resale, repair or parts in one shift. All the stations work at
once. Each tablet is charged and wiped, and then tested only while a test could still raise its grade
and repay its cost. The stations are stand-ins, which act out a script of defects and faults.

    stet build
    tmp/main example/plan.json example/pallet.csv example/stand-ins.json --speed 3600 > /tmp/report.json

`--speed 3600` runs an hour in a second. Without it, the shift takes real time. Progress goes to
standard error, unless you pass `--quiet`. Ctrl-C ends the shift early, and still prints the report.

It exits with 0 if every tablet was graded, 1 if some are unfinished, 2 for a mistake in the input and
3 if the report couldn't be written.

## The input
**The plan** ([example](example/plan.json)) has:
- `shift_seconds`, and the `cents` and `seconds` that a `charge` and a `wipe` take.
- `tests`, each with its `cents` and `seconds`. One that's `mandatory` is run whatever it costs. Like
  any other, failing it rules out only the grades that require it.
- `grades`, each with an `outlet` (`resale`, `repair` or `parts`) and the steps that it `requires`. A
  resale grade always needs the wipe, and any other may list it. At least one repair or parts grade
  has to require nothing.
- `values`: what each model is worth in each grade, in cents. Grades rank by these.
- `stations`, each with the `steps` that it can run on one tablet at a time.

**The pallet** ([example](example/pallet.csv)) has the columns `serial` and `model`.

**The stand-ins' script** ([example](example/stand-ins.json)) has `defects`, the steps that each
tablet fails, and `faults`. A fault makes a station answer with an `error`, or `hang`, from its
`first_job` (1 by default) to its `last_job` (for good by default). With `{}`, everything passes.

## The report
- `graded` has each tablet's grade, outlet and value, whether it was `wiped`, all its `runs`, and the
  steps that were `dropped`: `cannot_change_grade`, `cannot_repay_cost` or `would_not_charge`.
- `unfinished` has each other tablet's runs, the grades that are still possible, the step that it's
  waiting for, and why: `station_faults`, `out_of_time` or `stopped`.
- `stations_out_of_service` names the stations that kept faulting.

## What's proved
For any grades, values and costs, once they've been read:
- A tablet that's reported for resale has a passed wipe among its runs, and every graded tablet has a
  passed run of each step that its grade requires.
- A run counts as passed or failed only if the station answered so.
- A station is handed only the step that its tablet's results call for. If that's an optional test,
  then some grade that's still possible requires it, and is worth more than every grade the tablet has
  earned, by at least the test's cost.
- A fault changes no tablet's results, and a tablet's next step or grade depends on its results alone.
- A tablet gets the most valuable grade that it has earned. Unless it won't charge, it isn't graded
  before its mandatory steps, or while a better grade could repay the tests that it still needs.
- The report lists each tablet on the bench once, as graded or as unfinished.

## What's only tested
- Reading the three files, writing the JSON, the reasons in the report, and the summary.
- The tasks that carry jobs to the stations and answers back: that an answer goes to the right tablet,
  and that no station or tablet is given two jobs at once. The bench also checks at run time that a
  station is free before it gets a job.
- That a whole shift with faults gives each tablet its fault-free grade or none. This is tried on
  generated plans, and with calls that are lost, late or out of order.
- The order of the tests, retries, time limits, signals, and that the shift ends.

The built program is tested on 20,000 tablets and 60 stations, which takes about two seconds.
