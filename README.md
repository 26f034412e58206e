# Returned Tablet Grading Bench

Sorts a pallet of returned tablets for resale, repair or parts in one shift. All the stations work at
once. Each tablet is charged and wiped, and then tested only while a test could still raise its grade
and repay its cost. The stations are stand-ins, which act out a script of defects and faults.

    stet build
    tmp/main example/plan.json example/pallet.csv example/stand-ins.json --speed 3600 > /tmp/report.json

`--speed 3600` runs an hour in a second. Without it, the shift takes real time. Progress goes to
standard error, unless you pass `--quiet`, and pausing it doesn't hold up the stations. Ctrl-C ends
the shift early, and still prints the report.

It exits with 0 if every tablet was graded, 1 if some are unfinished, 2 for a mistake in the input and
3 if the report couldn't be written.

## The input
**The plan** ([example](example/plan.json)) has:
- `shift_seconds`, and the `cents` and `seconds` that a `charge` and a `wipe` take.
- `tests`, each with its `cents` and `seconds`. One that's `mandatory` is run whatever it costs. Like
  any other, failing it rules out only the grades that require it.
- `grades`, each with an `outlet` (`resale`, `repair` or `parts`) and the steps that it `requires`. A
  resale grade always needs the wipe, and any other may list it. At least one repair or parts grade
  has to require nothing.
- `values`: what each model is worth in each grade, in cents. Grades rank by these.
- `stations`, each with the `steps` that it can run on one tablet at a time.
- `spending_limit_cents`, if you want a limit on what each tablet may cost.

**The pallet** ([example](example/pallet.csv)) has the columns `serial` and `model`. Others are ignored.
- No cell may have a line break (LF or CR) in it, even in an ignored column or a column's name, since a stray
  quote such as a ditto mark would hide the tablets below it. The refusal gives the line on which that cell
  begins. Quoted cells with commas or doubled quotes are fine.
- A serial may have only the characters from space to `~`, and no space at either end. For any other
  character, the refusal gives the serial and the first one's code, such as `U+00A0` for a no-break space.
  Models and other names may have any character, and the file may begin with a byte-order mark.

**The stand-ins' script** ([example](example/stand-ins.json)) has `defects`, the steps that each
tablet fails, and `faults`. A fault makes a station answer with an `error`, or `hang`, from its
`first_job` (1 by default) to its `last_job` (for good by default). With `{}`, everything passes.

## A spending limit
With `"spending_limit_cents": 1000` in the plan, the bench goes after a grade only if it *fits*: the tests
that it still needs cost no more than what the tablet has left of 1,000 cents. When no better grade both fits
and would repay its tests, the tablet gets the best that it has earned. The limit is a whole number, from 0 up.
Without it, there's no limit.

- A tablet's spending is the cents of its runs that passed or failed, with carried ones at what was paid then.
- Charging, wiping and mandatory tests count, and run even past the limit. A tablet that's over it has 0 left,
  which is still enough for a free test.
- **A try that faulted or was interrupted doesn't count,** since a fault must never lower a grade. It's still
  listed with its cents, so a row that has one can add up to more than the limit.
- A dropped test is `over_limit` if a better grade requires it, is still possible and would repay its remaining
  tests, but doesn't fit. The limit doesn't narrow `possible_grades`.
- Today's limit decides, so carrying a report over with a higher one can bring more tests.

## When a station faults
The tablet goes back in line, and its step is tried at another station first, if one is in service and
has faulted on it less. A station gets six tries at a tablet's step, and waits ten minutes before each of
the last three. One that faults on three tablets in a row is out of service, but gets a trial job every
ten minutes, until one gives a result or twelve have faulted. [NOTES.md](NOTES.md) has the exact rules.

## The report
- `graded` has each tablet's grade, outlet and value, whether it was `wiped`, all its `runs`, and the
  steps that were `dropped`: `cannot_change_grade`, `cannot_repay_cost`, `over_limit` or `would_not_charge`.
- `unfinished` has each other tablet's runs, the step that it's waiting for, and why. That's the first
  that applies of `station_faults`, `shift_too_short`, `stopped` and `out_of_time`. Its `possible_grades` are
  those that no failure has ruled out, and that are worth at least as much as the best that it has earned.
- `shift_too_short` means that the step takes today's whole shift or longer. The report can be carried over
  like any other, but that tablet needs a plan with a longer shift or a shorter step.
- Each row's `carried_runs` says how many of its runs, from the first, came from an earlier shift.
- `stations_out_of_service` names the stations that are out of service when the shift ends.

## Carrying a shift over
`--carry-over REPORT` takes an earlier shift's report, so that no step that has passed or failed is paid
for again. Here a shift of one hour leaves some tablets unfinished, and the next one finishes them:

    sed 's/28800/3600/' example/plan.json > /tmp/short.json
    tmp/main /tmp/short.json example/pallet.csv example/stand-ins.json --speed 3600 > /tmp/monday.json
    tmp/main example/plan.json example/pallet.csv example/stand-ins.json --speed 3600 \
      --carry-over /tmp/monday.json > /tmp/tuesday.json

**Never carry a report over to a pallet with one of its tablets that has been used since.** The bench can't
tell that from a resumed pallet, so it believes the old wipe and tests. The tablet could be cleared for resale
with no new run, and with its last user's data on it. Put such a tablet on a pallet that you run without
that report.

Send the new report to a new file. The shell would empty the old one before it was read.

Only one report can be carried over. Giving the option more than once is refused, even for the same file.

- A tablet on the pallet that's in the report begins with its runs. The report's other unfinished tablets
  go ahead of the pallet's, and its other graded ones have left. So you can resume the same pallet, begin a
  new one, or finish the leftovers with one that has only the line `serial,model`.
- **Carried runs are believed as written.** Runs in an order that the bench couldn't have made are refused,
  but a failed wipe that someone has edited into a pass can clear a tablet for resale.
- Nothing else in the report is believed. Today's plan decides the grades, and the tests still worth running.
- Every row's serial has to be one that a pallet could have, even if its tablet has left. If an older report
  is refused for that, correct the serial in it by hand.
- The script may give defects to any tablet in the report, even one that has left.
- Faults start afresh. The progress and the summary's cost cover only this shift's runs.

## What's proved
These hold for a plan and a pallet of any size, in a run that doesn't crash.

**From the files to the report**
- Each grade has the outlet, the required steps, their costs and the value that the plan gives it, and
  the mandatory tests are the ones that it marks. Every tablet has the plan's spending limit, or none if it
  gives none. No two stations share a name.
- Each row of the pallet is one tablet, graded by its own model's values, and no serial is repeated.
  No cell of an accepted pallet has a line break, so no line is read as part of another.
- Every serial in a report, printed or carried over, has only the characters from space to `~`.
- With `--carry-over`, the report's unfinished tablets that aren't on the pallet come first, in its order,
  with today's values. No others are added, and none is there twice. A tablet that's in the report begins
  with just its row's runs, and any other with none.
- A report is refused if it repeats a serial, gives a tablet another model than the pallet does, adds a
  tablet whose model has no values, or has runs in an order that the bench couldn't have made.
- The bench begins with all of those tablets, and never adds, drops or swaps one, or changes a carried run.
- The report lists each tablet on the bench once, as graded or as unfinished. A row has all of its
  tablet's runs, with the carried ones first and counted, and is `wiped` just when they show a passed wipe.
  A graded row has its grade's outlet and value. The JSON that's printed is that report.
- A dropped test is `over_limit` just as described above, and never for a tablet that won't charge.
- An unfinished row's possible grades are just those described above, in the plan's order. Its reason is
  `station_faults` just when each station for its step is out of service or has faulted on that step
  three times or more in this shift, even if the shift was stopped. Otherwise it's `shift_too_short` just
  when its step takes the whole shift or longer, so an `out_of_time` tablet's step is shorter than the shift.
- The program doesn't stop catching signals until it has printed the report, or failed to. Which signals
  it catches is only tested. A second Ctrl-C still ends it at once, and can cut the report short.

**Grades**
- A tablet that's reported for resale has a passed wipe among its runs, and every graded tablet has a
  passed run of each step that today's plan requires for its grade.
- A station's task runs the job that the bench gave it, and reports a pass or a failure only if the
  station answered so. The bench records just that, on the tablet in that station. Nothing else can
  add a run to those that a tablet began with.
- A tablet gets the most valuable grade that it has earned. Unless it won't charge, it isn't graded
  before its mandatory steps, or while a better grade both fits and could repay the tests that it still needs.
- An optional test is run only for a grade that requires it. Of the grades that are still possible and
  fit, that one is worth the most after paying for its remaining tests.
- One try at an optional test never costs more than it could add. That's the value of the grade that it's
  run for, less the best that the tablet has earned or would earn by that grade's other tests.
- No optional test is started that would take a tablet's spending past today's limit, unless the test is
  free. Spending is only the runs that passed or failed, so faults can make a tablet cost much more than
  the limit. That charging, wiping and mandatory tests are counted at the plan's prices is only tested.
- With no limit, every grade fits.
- Faults can leave a tablet unfinished, but never change its grade, with a limit or without. Nor does
  carrying it over several shifts in place of one long one. Both assume the same plan, the same defects,
  and the same runs to begin with.

**Stations**
- A tablet gets no other step until it has been charged, and no test until its wipe has passed or failed.
  No step is run after it has passed or failed, today or in a carried run.
- A station is handed only a step that it can run, and that its tablet's results call for.
- The bench never has a tablet in two stations. Until it's graded, it's in a station or in the line for
  its next step.
- A free station that asks for work gets the earliest tablet that it can run in the time left, and that
  the rules on faults allow. Of those rules, only the next two are proved.
- A station is never handed a tablet's step that it has faulted on six times in this shift, or any job
  within ten minutes of a fault that left it out of service.
- Stations never each leave a tablet to the other. While one for its step is in service and has faulted
  on it fewer than three times, the rules on faults let some station take it at once.
- The bench says that the work is done just when no station has a tablet, and none could get one, now or
  after any wait. It never tells an idle station to sleep past its next chance. That the stations keep
  asking for work until then, so that the shift doesn't end early, is only tested.

## Where the proofs stop
- A proof can't follow the bench while the stations' tasks share it, so the bench's steps and a task's
  calls are proved separately. Two things that join them are **checked at run time**, and end the
  program without a report if they fail: that a station is free before it gets a job, and that the shift
  ends with the tablets and the carried runs that it began with.
- A carried run is believed, and so is a station. One that reports a wipe that it didn't do can't be
  caught, and one that's still working after the bench has given up on it may overlap with its tablet's
  next job.
- Stet's JSON and CSV readers are trusted, and the proofs that compare shifts use its model of a Map.

## What's only tested
- Opening the files, that valid input is accepted, the other refusals, and reading the shift's length and the
  steps' times from the plan.
- That a second `--carry-over` is refused, and the line or the character's code that a refusal gives.
- That a printed report, old or new, can be read back, and that every station begins in service.
- That each station has one task, that idle ones are woken, that the program doesn't crash, and that
  the shift ends. These are tried with tasks in any order, and calls that are lost or late.
- That the bench is told the right time.
- That a shift with enough time and no faults grades every tablet.
- The order of the tests, and that a grade that doesn't fit has no say in it. Time limits and signals.
- Trying elsewhere first, the waits between tries, when a station goes out of service, and its trials.
- Which steps are `dropped`, and the reasons other than `over_limit`.
- The report's `stations_out_of_service`, the progress, the summary and the stand-ins.
- That unread progress doesn't hold up the stations. The compiler keeps their tasks from writing it.

A separate model of the spec judges the reports of generated shifts, with and without faults. They
have up to six tablets of two models, grades for every outlet that may require any step, a spending limit
or none, and shifts that end early. It also judges up to four shifts in a row, with different pallets, and a
change of plan between two. A second model, of the rules on faults, judges when each job begins and when the
shift ends, with up to four faulty stations. The built program is tested on 20,000 tablets and 60 stations,
which takes about two seconds, and on carrying as many over. By hand, carrying over a report of 1.3 GB,
with 1.1 million tablets, took 19 seconds and 5.3 GB of memory.
