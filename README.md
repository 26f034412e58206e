# Returned Tablet Grading Bench

A returns center has one shift to sort a pallet of tablets for resale, repair or parts. This command
works that shift, with all the stations running at once. It charges and wipes each tablet, runs the
mandatory tests, and then tests it only while a test could still raise its grade and repay its cost. At
the end it prints a report, with each tablet's grade and results, and a list of those that are
unfinished. The stations are stand-ins, which act out a script of defects and faults.

It makes three promises, and each is proved, within the [limits given below](#where-the-proofs-stop).
1. **No tablet is cleared for resale without a confirmed wipe and a pass on every test that its grade
   requires.** The bench believes what a station answers, and the runs in a report that you carry over.
2. **An optional test never starts if it costs more cents than the most it could add.** Each try is
   judged alone, so a test that's tried again after a station's fault can cost more than that in all.
3. **A station fault never lowers a grade.** The tablet gets the grade that it would have had without
   the fault, or is listed as unfinished.

## Running a shift
Build the program, and give it a plan, a pallet and a script for the stand-ins:

    stet build
    tmp/main example/plan.json example/pallet.csv example/stand-ins.json --speed 3600 > /tmp/report.json
    head -n 17 /tmp/report.json

This takes about two seconds. Of the seven tablets, three go for resale, one for repair and three for
parts. The report begins with the first tablet's grade and its *runs*, each of which is one try at a step:

    {
      "graded": [
        {
          "serial": "P-1001",
          "model": "slate-pro",
          "grade": "A",
          "outlet": "resale",
          "value_cents": 32000,
          "wiped": true,
          "carried_runs": 0,
          "runs": [
            {
              "step": "charge",
              "station": "charger-1",
              "outcome": "passed",
              "cents": 5
            },

`--speed 3600` runs an hour in a second. Without it, the shift takes real time. Progress and a summary go
to standard error, unless you pass `--quiet`, and pausing them doesn't hold up the stations. Ctrl-C ends
the shift early, and still prints the report. A second Ctrl-C ends the program at once, and can cut the
report short.

**Ctrl-C also ends a pipe's reader, so `| tee report.json` loses the report.** Use `> report.json` or
`| tee -i report.json`, which don't.

The program exits with 0 if every tablet was graded, 1 if some are unfinished, 2 for a mistake in the
input and 3 if the report couldn't be written.

## The input
**The plan** ([example](example/plan.json)) describes the bench and its prices.
- `shift_seconds` is the shift's length. `charge` and `wipe` give the `cents` and `seconds` that those
  steps take.
- `tests` lists the tests, each with its `cents` and `seconds`. One that's `mandatory` is run whatever it
  costs, and the rest are optional. Failing a mandatory test, like any other, rules out only the grades
  that require it.
- `grades` gives each grade an `outlet` (`resale`, `repair` or `parts`) and the steps that it `requires`. A
  resale grade always needs the wipe, and any other may list it. At least one repair or parts grade
  has to require nothing.
- `values` says what each model is worth in each grade, in cents. Grades rank by these.
- `stations` gives each station the `steps` that it can run, on one tablet at a time.
- `spending_limit_cents` sets a limit on what each tablet may cost, if you want one.

**The pallet** ([example](example/pallet.csv)) has the columns `serial` and `model`. Others are ignored.
- No cell may have a line break (LF or CR) in it, even in an ignored column or a column's name, since a stray
  quote such as a ditto mark would hide the tablets below it. The refusal gives the line on which that cell
  begins. Quoted cells with commas or doubled quotes are fine.
- A serial may have only the characters from space to `~`, and no space at either end. For any other
  character, the refusal gives the serial and the first one's code, such as `U+00A0` for a no-break space.
  Models and other names may have any character, and the file may begin with a byte-order mark.

**The stand-ins' script** ([example](example/stand-ins.json)) has `defects`, the steps that each
tablet fails, and `faults`. A fault makes a station answer with an `error`, or `hang`, from its
`first_job` (1 by default) to its `last_job` (for good by default). With `{}`, everything passes.

## The report
- `graded` has each tablet's grade, outlet and value, whether it was `wiped`, all its `runs`, and the
  steps that were `dropped`: `cannot_change_grade`, `cannot_repay_cost`, `over_limit` or `would_not_charge`.
- `unfinished` has each other tablet's runs, the step that it's waiting for, and why. That's the first
  that applies of `station_faults`, `shift_too_short`, `stopped` and `out_of_time`. Its `possible_grades` are
  those that no failure has ruled out, and that are worth at least as much as the best that it has earned.
- `shift_too_short` means that the step takes today's whole shift or longer. The report can be carried over
  like any other, but that tablet needs a plan with a longer shift or a shorter step.
- Each row's `carried_runs` says how many of its runs, from the first, came from an earlier shift.
- `stations_out_of_service` names the stations that are out of service when the shift ends.

## A spending limit
With `"spending_limit_cents": 1000` in the plan, the bench goes after a grade only if it *fits*: the tests
that it still needs cost no more than what the tablet has left of 1,000 cents. When no better grade both fits
and would repay its tests, the tablet gets the best that it has earned. The limit is a whole number, from 0 up.
Without it, there's no limit.

- A tablet's spending is the cents of its runs that passed or failed, with carried ones at what was paid then.
- Charging, wiping and mandatory tests count, and run even past the limit. A tablet that's over it has 0 left,
  which is still enough for a free test.
- **A try that faulted or was interrupted doesn't count,** since a fault must never lower a grade. It's still
  listed with its cents, so a row that has one can add up to more than the limit.
- A dropped test is `over_limit` if a better grade requires it, is still possible and would repay its remaining
  tests, but doesn't fit. The limit doesn't narrow `possible_grades`.
- Today's limit decides, so carrying a report over with a higher one can bring more tests.

## When a station faults
The tablet goes back in line, and its step is tried at another station first, if one is in service and
has faulted on it less. A station gets six tries at a tablet's step, and waits ten minutes before each of
the last three. One that faults on three tablets in a row is out of service, but gets a trial job every
ten minutes, until one gives a result or twelve have faulted. [NOTES.md](NOTES.md) has the details.

## Carrying a shift over
`--carry-over REPORT` takes an earlier shift's report, so that no step that has passed or failed is paid
for again. Here a shift of one hour leaves some tablets unfinished, and the next one finishes them:

    sed 's/28800/3600/' example/plan.json > /tmp/short.json
    tmp/main /tmp/short.json example/pallet.csv example/stand-ins.json --speed 3600 > /tmp/monday.json
    tmp/main example/plan.json example/pallet.csv example/stand-ins.json --speed 3600 \
      --carry-over /tmp/monday.json > /tmp/tuesday.json

**Never carry a report over to a pallet with one of its tablets that has been used since.** The bench can't
tell that from a resumed pallet, so it believes the old wipe and tests. The tablet could be cleared for resale
with no new run, and with its last user's data on it. Put such a tablet on a pallet that you run without
that report.

**A report leaves out the graded tablets that have left.** These are the ones that an earlier report graded,
and that aren't on today's pallet. If you put them on a later pallet and carry today's report over, they
start from nothing, and you pay for their steps again.

**Send the new report to a new file.** The shell would empty the old one before it was read.

Only one report can be carried over. Giving the option more than once is refused, even for the same file.

- A tablet on the pallet that's in the report begins with its runs. The report's other unfinished tablets
  go ahead of the pallet's, and its other graded ones have left. So you can resume the same pallet, begin a
  new one, or finish the leftovers with one that has only the line `serial,model`.
- **Carried runs are believed as written.** Runs in an order that the bench couldn't have made are refused,
  but a failed wipe that someone has edited into a pass can clear a tablet for resale.
- Nothing else in the report is believed. Today's plan decides the grades, and the tests still worth running.
- Every row's serial has to be one that a pallet could have, even if its tablet has left. If an older report
  is refused for that, correct the serial in it by hand.
- The script may give defects to any tablet in the report, even one that has left.
- Faults start afresh. The progress and the summary's cost cover only this shift's runs.

## What's proved
`stet prove` checks the proofs. They hold for a plan and a pallet of any size, in a run that doesn't crash.

In the second promise, what a test could add is the value of the grade that it's run for, less the best
that the tablet has earned or would earn by that grade's other tests. The third compares two shifts with
the same plan, the same defects and the same runs to begin with. These rules are proved too:

- **No tablet is undersold.** It gets the most valuable grade that it has earned, by the plan's values for
  its model. Unless it won't charge, it isn't graded before its mandatory steps, or while a better grade
  both fits and could repay its tests.
- **No optional test takes a tablet's spending past the limit,** unless the test is free.
- **No tablet is lost or doubled.** Each one on the pallet, and each unfinished one that's carried over, is
  in the report once, with all of its runs. No accepted pallet has a line break in a cell, and no reported
  serial has a character outside space to `~`.
- **Several shifts give the grade that one long shift would,** with the same plan and defects.
- **Steps come in order.** A tablet is charged first, and gets no test until its wipe has passed or failed.
  No step is run again once it has passed or failed. A carried report that shows otherwise is refused.
- **A tablet is in one station at a time,** and that station can run its step. A free station that asks for
  work gets the earliest tablet that the time left and the rules on faults allow.
- **A faulty station isn't tried without end.** It never gets a tablet's step that it has faulted on six
  times in this shift, or any job within ten minutes of a fault that left it out of service.
- **The report explains itself as described above** in an unfinished tablet's reason and possible grades,
  and in whether a dropped test is `over_limit`.

### Where the proofs stop
- A proof can't follow the bench while the stations' tasks share it, so the bench's steps and a task's
  calls are proved separately. Two things that join them are **checked at run time**, and end the
  program without a report if they fail: that a station is free before it gets a job, and that the shift
  ends with the tablets and the carried runs that it began with.
- A carried run is believed, and so is a station. One that reports a wipe that it didn't do can't be
  caught, and one that's still working after the bench has given up on it may overlap with its tablet's
  next job.
- Stet's JSON and CSV readers are trusted, and the proofs that compare shifts use its model of a Map.

## What's only tested
`stet test --scripts` runs the tests. They cover these jobs, which the proofs don't:

- **Reading the input is partly tested.** That goes for opening the files, accepting valid input and old
  reports, reading the times in the plan, most refusals, such as that of a second `--carry-over`, and what
  any refusal says.
- **The stations' tasks are tested** in many orders, with calls that are lost or late. The tests check that
  the bench is told the right time, that idle stations wake and keep asking for work, and that the shift
  ends without a crash. With enough time and no faults, it grades every tablet.
- **The other rules on faults are tested.** They are that every station begins in service, trying elsewhere
  first, the waits between tries, going out of service, and trials.
- **Some details of grading are tested.** They are the exact order of the tests, which steps are `dropped`,
  the reasons other than `over_limit`, and that charging, wiping and mandatory tests cost what the plan says.
- **The rest of the command is tested.** That covers its time limits, the signals that it catches, the
  stand-ins, `stations_out_of_service`, the progress and the summary, and that unread progress doesn't hold
  up the stations.

The tests of the whole command are in src/cases/, with a file for each subject, and those of its options
are in src/main.tests. Two models, written apart from the code, judge generated shifts of up to seven
tablets. The one in src/model.tests judges the grades and reports, and the one in src/fault_model.tests
judges when each job begins on faulty stations. The scripts in test/ run the built program on 20,000 tablets
and 60 stations, and carry as many over. By hand, carrying over a report of 1.3 GB, with 1.1 million
tablets, took 19 seconds and 5.3 GB of memory.
