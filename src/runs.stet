// A tablet's runs: the order that they may come in, and the results and spending that they show.
import ./grading { Cents, Results, Spending, Verdict, charge, wipe }

// How a step ended. Only the first two say anything about the tablet.
pub type Outcome = passed | failed | station_error | no_answer | interrupted

pub table verdict_of(outcome: Outcome) -> Verdict? {
  :passed                                      => :passed
  :failed                                      => :failed
  :station_error or :no_answer or :interrupted => none
}

claim every outcome: Outcome {
  (verdict_of(outcome) == :passed) == (outcome is :passed)
    and (verdict_of(outcome) == :failed) == (outcome is :failed)
}

pub fn Outcome.is_fault(self) -> Bool { self is :station_error | :no_answer }

// One try at a step.
pub data Run { step: Text, station: Text, outcome: Outcome, cents: Cents }

// What counts toward the spending limit. A try that gave no verdict doesn't, or a fault or the end
// of a shift could put a grade out of reach.
pub spec fn spending(runs: [Run]) -> Int {
  runs.filter(run => run.outcome is :passed | :failed).sum(run => run.cents)
}

pub spec fn shows_pass(runs: [Run], step: Str) -> Bool {
  any run in runs { run.step == step and run.outcome is :passed }
}

spec fn shows_verdict(runs: [Run], step: Str) -> Bool {
  any run in runs { run.step == step and run.outcome is :passed | :failed }
}

// A step isn't run after its pass or failure. Nothing else is tried until the tablet has been
// charged, and no test until its wipe has a verdict.
spec fn may_follow(earlier: [Run], step: Str) -> Bool {
  not shows_verdict(earlier, step)
    and (step == charge or shows_pass(earlier, charge))
    and (step == charge or step == wipe or shows_verdict(earlier, wipe))
}

// Whether the bench could have made these runs, on some plan.
pub spec fn are_in_order(runs: [Run]) -> Bool {
  every at, run in runs { may_follow(runs[..at], run.step) }
}

// The passes and failures, in the order that they came.
pub spec fn verdicts_in(runs: [Run]) -> [MapEntry<Text, Verdict>] {
  runs.filter(run => run.outcome is :passed | :failed).map(run => MapEntry {
    key: run.step,
    value: if run.outcome is :passed { Verdict.passed } else { Verdict.failed },
  })
}

// Every result comes from a run with that verdict, and no run's pass or failure is lost.
pub spec fn are_results_of(results: Results, runs: [Run]) -> Bool {
  (every name, verdict in results {
    any run in runs { run.step == name and verdict_of(run.outcome) == verdict }
  })
    and every run in runs {
      if verdict_of(run.outcome) is some(verdict) { results.get(run.step) == verdict }
    }
}

// Adds a run to a tablet's results and spending. One that gave no verdict changes neither.
pub fn count_run(edit results: Results, edit spent: Spending, run: Run) {
  verdict = verdict_of(run.outcome) else return
  results[run.step] = verdict
  spent += run.cents
}

// Describes the first of these runs that the bench couldn't have made.
pub fn find_misstep(runs: [Run]) -> Text? {
  claim (result is none) == are_in_order(runs)

  var results = Results(), spent: Spending = 0
  for at, run in runs {
    invariant are_in_order(runs[..at]) and are_results_of(results, runs[..at])

    if objection(results, run.step) is some(why) { return "has a run of \"{run.step}\" {why}" }
    count_run(edit results, edit spent, run)
  }

  none
}

fn objection(results: Results, step: Str) -> Str? {
  if results.has(step) { return "after its pass or failure" }
  if step == charge { return none }
  if results.get(charge) != :passed { return "before a passed charge" }
  if step != wipe and not results.has(wipe) { return "before the wipe's pass or failure" }
  none
}
