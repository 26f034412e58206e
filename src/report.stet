// The report at the end of a shift.
import json { Json }
import ./bench { Bench }
import ./grading { Cents, Grade, Outlet }
import ./plan { Plan }
import ./runs { Run, shows_pass }
import ./serial { is_plain }
import ./unit { Unit }

// A later shift may read this, however old it is. The first reports had no `carried_runs`.
pub data Report {
  graded: List<Graded>,
  unfinished: List<Unfinished>,
  stations_out_of_service: List<Text>,
}

pub Report is Json { is_saved = true }

pub data Graded {
  serial: Text,
  model: Text,
  grade: Text,
  outlet: Outlet,
  value_cents: Cents,
  wiped: Bool,
  carried_runs: Size = 0,
  runs: List<Run>,
  dropped: List<Dropped>,
}

pub data Dropped { step: Text, reason: DropReason }
pub type DropReason = would_not_charge | cannot_change_grade | cannot_repay_cost | over_limit

pub data Unfinished {
  serial: Text,
  model: Text,
  waiting_for: Text,
  reason: Holdup,
  possible_grades: List<Text>,
  wiped: Bool,
  carried_runs: Size = 0,
  runs: List<Run>,
}

pub type Holdup = station_faults | stopped | out_of_time | shift_too_short

table holdup(is_stranded: Bool, takes_whole_shift: Bool, was_stopped: Bool) -> Holdup {
  true  | _     | _     => :station_faults
  false | true  | _     => :shift_too_short
  false | false | true  => :stopped
  false | false | false => :out_of_time
}

// The row has this tablet's own grade, value and runs, and those show all that the grade requires.
spec fn describes_graded(row: Graded, unit: Unit) -> Bool {
  unit.next is :award(grade)
    and row.serial == unit.serial
    and row.model == unit.model
    and row.grade == grade.name
    and row.outlet == grade.outlet
    and row.value_cents == grade.cents
    and row.runs == unit.runs
    and row.carried_runs == unit.carried_runs
    and row.wiped == shows_pass(row.runs, grading.wipe)
    and (every drop in row.dropped {
      (drop.reason is :over_limit) == is_over_limit(unit, grade, drop.step)
    })
    and every step in grade.requires { shows_pass(row.runs, step.name) }
}

spec fn describes_unfinished(row: Unfinished, unit: Unit) -> Bool {
  unit.next is :run(step)
    and row.serial == unit.serial
    and row.model == unit.model
    and row.waiting_for == step.name
    and row.runs == unit.runs
    and row.carried_runs == unit.carried_runs
    and row.wiped == shows_pass(row.runs, grading.wipe)
    and row.possible_grades
      == unit.rules.grades.filter(grade => could_end_as(unit, grade)).map(grade => grade.name)
}

// No failure rules this grade out, and the tablet hasn't earned one that's worth more.
spec fn could_end_as(unit: Unit, grade: Grade) -> Bool {
  grade.is_possible(unit.results) and every held in unit.rules.grades {
    if held.is_earned(unit.results) { held.cents <= grade.cents }
  }
}

// The row has the first of the four reasons that applies to this tablet. So a signal never hides a
// station that needs mending, and a tablet is out of time only if its step is shorter than a shift.
spec fn gives_first_reason(
  row: Unfinished,
  unit: Unit,
  plan: Plan,
  done: Bench,
  was_stopped: Bool,
) -> Bool {
  :run(step) = unit.next else return false
  first: Holdup = if done.is_stranded(unit) {
    :station_faults
  } else if step.duration >= plan.shift {
    :shift_too_short
  } else if was_stopped {
    :stopped
  } else {
    :out_of_time
  }

  row.serial == unit.serial and row.reason == first
}

pub fn of(plan: Plan, done: Bench, was_stopped: Bool) -> Report {
  // Each tablet is listed once: as graded if it has its grade, and otherwise as unfinished.
  claim result.graded.map(row => row.serial)
    == done.units.filter(unit => unit.next is :award(_)).map(unit => unit.serial)
  claim result.unfinished.map(row => row.serial)
    == done.units.filter(unit => unit.next is :run(_)).map(unit => unit.serial)

  // No serial has a character that can't be seen.
  claim every row in result.graded { is_plain(row.serial) }
  claim every row in result.unfinished { is_plain(row.serial) }

  // Whatever is listed for resale is listed with its confirmed wipe.
  claim every row in result.graded {
    if row.outlet is :resale { shows_pass(row.runs, grading.wipe) }
  }

  // Each row is true to a tablet with its serial.
  claim every row in result.graded {
    any unit in done.units { describes_graded(row, unit) }
  }

  claim every row in result.unfinished {
    any unit in done.units { describes_unfinished(row, unit) }
  }

  claim every row in result.unfinished {
    any unit in done.units { gives_first_reason(row, unit, plan, done, was_stopped) }
  }

  var graded = List<Graded>(), unfinished = List<Unfinished>()
  for unit in done.units {
    match unit.next {
      :award(grade) => graded.push(graded_row(plan, unit, grade))
      :run(step) => {
        reason = holdup(done.is_stranded(unit), step.duration >= plan.shift, was_stopped)
        unfinished.push(unfinished_row(unit, step.name, reason))
      }
    }
  }

  Report { graded, unfinished, stations_out_of_service: done.out_of_service() }
}

fn graded_row(plan: Plan, unit: Unit, grade: Grade) -> Graded {
  proved require unit.next == :award(grade)

  claim describes_graded(result, unit)
  claim if result.outlet is :resale { result.wiped }

  not_run = plan.steps.keys().filter(step => not unit.results.has(step))
  Graded {
    serial: unit.serial,
    model: unit.model,
    grade: grade.name,
    outlet: grade.outlet,
    value_cents: grade.cents,
    wiped: is_wiped(unit),
    carried_runs: unit.carried_runs,
    runs: unit.runs,
    dropped: not_run.map(step => Dropped { step, reason: drop_reason(unit, grade, step) }),
  }
}

// The tablet charges, and a better grade that requires this test is possible and would repay its
// tests, but doesn't fit.
spec fn is_over_limit(unit: Unit, awarded: Grade, test_name: Str) -> Bool {
  unit.results.get(grading.charge) != :failed and any grade in unit.rules.grades {
    grade.cents > awarded.cents
      and grade.is_possible(unit.results)
      and grading.cost_to_reach(grade, unit.results) <= grade.cents - awarded.cents
      and not grading.fits(unit.rules, grade, unit.results, unit.spent)
      and any step in grade.requires { step.name == test_name }
  }
}

fn drop_reason(unit: Unit, awarded: Grade, test_name: Str) -> DropReason {
  claim (result is :over_limit) == is_over_limit(unit, awarded, test_name)

  grades = unit.rules.grades
  if grading.is_dead(unit.results) {
    :would_not_charge
  } else if grades.any(goal => is_priced_out(unit, awarded, goal, test_name)) {
    :over_limit
  } else if grades.any(goal => could_lift(unit, awarded, goal, test_name)) {
    :cannot_repay_cost
  } else {
    :cannot_change_grade
  }
}

// Whether `goal` is a better grade that's still possible, and requires this test.
fn could_lift(unit: Unit, awarded: Grade, goal: Grade, test_name: Str) -> Bool {
  goal.cents > awarded.cents
    and goal.is_possible(unit.results)
    and goal.requires.any(step => step.name == test_name)
}

// Whether `goal` is such a grade and would repay its tests, but doesn't fit the spending limit.
fn is_priced_out(unit: Unit, awarded: Grade, goal: Grade, test_name: Str) -> Bool {
  could_lift(unit, awarded, goal, test_name)
    and goal.is_worth_testing_for(unit.results, awarded)
    and not unit.rules.can_afford(goal, unit.results, unit.spent)
}

fn unfinished_row(unit: Unit, waiting_for: Str, reason: Holdup) -> Unfinished {
  proved require unit.next is :run(step) and step.name == waiting_for

  claim describes_unfinished(result, unit)

  held = unit.rules.best_earned(unit.results)
  possible =
    unit.rules.grades.filter(grade => grade.is_possible(unit.results) and grade.cents >= held.cents)
  Unfinished {
    serial: unit.serial,
    model: unit.model,
    waiting_for,
    reason,
    possible_grades: possible.map(grade => copy grade.name),
    wiped: is_wiped(unit),
    carried_runs: unit.carried_runs,
    runs: unit.runs,
  }
}

fn is_wiped(unit: Unit) -> Bool { unit.results.get(grading.wipe) == :passed }

pub fn Report.to_json(self) -> Text {
  claim json.means(result, self)

  json.pretty(json.encode(self)) + "\n"
}
