// One tablet on its way through the bench. Its results change only here.
part same_grade

import ./grading { Decision, Results, Rules, Spending, Step, Verdict }
import ./runs {
  Outcome, Run, are_in_order, are_results_of, count_run, spending, verdict_of, verdicts_in,
}
import ./serial { is_plain }

pub type Unit {
  pub readonly serial: Text,
  pub readonly model: Text,
  pub readonly rules: Frozen<Rules>,
  pub readonly results: Results,
  pub readonly spent: Spending,
  pub readonly runs: List<Run>,
  // How many of those runs, from the first, were made in earlier shifts.
  pub readonly carried_runs: Size,
  pub readonly next: Decision,
  // Where it stood at the start of the shift, and after each verdict since, for same_grade.stet.
  stages: ProofOnly<List<Stage>>,
}
  claim is_plain(@serial)
  claim @carried_runs <= @runs.size
  claim are_in_order(@runs)
  // Its results and its spending are just what its runs show.
  claim are_results_of(@results, @runs)
  claim @spent == spending(@runs)
  // Only a mandatory step or a free test is ever run in this shift beyond the spending limit.
  claim every at in @carried_runs..@runs.size { is_within_limit(@rules, @runs[..at], @runs[at]) }
  // What happens next depends only on the verdicts and their cost, and never on the faults.
  claim @next == @rules.decide(@results, @spent)
  // It only waits for a step that it hasn't had, and that's mandatory or could repay its cost.
  claim if @next is :run(step) {
    not @results.has(step.name)
      and (@rules.mandatory.has(step) or grading.could_repay(@rules, @results, step))
  }
  // An optional test that it waits for is free, or keeps its spending within the limit.
  claim if @next is :run(step) and @rules.spending_limit is some(limit) {
    @rules.mandatory.has(step) or step.cents == 0 or @spent + step.cents <= limit
  }
  // It only has a grade that it has earned.
  claim if @next is :award(grade) { grade.is_earned(@results) }
  // These two are for comparing shifts. `are_results_of` says what a lookup finds, but `decide` is
  // only known to treat two Maps alike if their entries are also in the same order.
  claim @results.entry_list() == verdicts_in(@runs)
  claim went_by_stages(@stages, @rules, @runs[..@carried_runs], @stage())
  claim every method { is_same_tablet(old self, self) }

spec fn is_within_limit(rules: Rules, earlier: [Run], run: Run) -> Bool {
  limit = rules.spending_limit else return true
  run.cents == 0
    or spending(earlier) + run.cents <= limit
    or any step in rules.mandatory { step.name == run.step }
}

// Whether these are one tablet, with the same rules and carried runs, whatever it has had since.
pub spec fn is_same_tablet(a: Unit, b: Unit) -> Bool {
  a.serial == b.serial
    and a.model == b.model
    and a.rules == b.rules
    and a.runs[..a.carried_runs] == b.runs[..b.carried_runs]
}

pub spec fn are_same_tablets(a: [Unit], b: [Unit]) -> Bool {
  a.size == b.size and every at in 0..a.size { is_same_tablet(a[at], b[at]) }
}

// `carried` is the runs that it had in earlier shifts.
pub fn Unit.new(serial: Str, model: Str, rules: Frozen<Rules>, carried: [Run] = []) -> Unit {
  proved require is_plain(serial) and are_in_order(carried)

  claim result.serial == serial and result.model == model and result.rules == rules
  claim result.runs == carried and result.carried_runs == carried.size
  claim if carried.is_empty() { result.results.is_empty() }

  var results = Results(), spent: Spending = 0
  for run in carried { count_run(edit results, edit spent, run) }
  next = rules.decide(results, spent)
  Unit {
    serial,
    model,
    rules,
    results,
    spent,
    runs: carried,
    carried_runs: carried.size,
    next,
    stages: proof_only([Stage { results, spent }]),
  }
}

// The step that the tablet is waiting for, or none once it has its grade.
pub fn Unit.next_step(self) -> read Step? {
  match @next {
    :run(step) => step
    :award(_) => none
  }
}

// Whether `now` has all of `was`'s runs, and then one of the step that it was waiting for.
pub spec fn has_one_more_run(was: Unit, now: Unit, station: Str, outcome: Outcome) -> Bool {
  was.next is :run(step)
    and now.runs == was.runs + [Run { step: step.name, station, outcome, cents: step.cents }]
}

// Records how a station's try at the next step ended.
pub fn Unit.record(edit self, station: Str, outcome: Outcome) {
  require @next is :run(_)

  claim has_one_more_run(old self, self, station, outcome)

  // A fault or an interruption changes no result or spending, and the same step is still next.
  claim if outcome is not :passed | :failed {
    identical(@results, old @results) and @spent == old @spent and @next == old @next
  }

  // A verdict is kept under the step that was run, and no earlier one is changed.
  claim if old @next is :run(step) { @results.get(step.name) == verdict_of(outcome) }
  claim every name, verdict in old @results { @results.get(name) == verdict }

  :run(step) = @next else panic("a graded tablet isn't sent to a station")
  run = Run { step: step.name, station, outcome, cents: step.cents }
  prove is_within_limit(@rules, @runs, run)
  count_run(edit @results, edit @spent, run)
  @runs.push(run)
  if verdict_of(outcome) is not none {
    @next = @rules.decide(@results, @spent)
    @stages = proof_only(@stages + [Stage { results: @results, spent: @spent }])
  }
}

// How many times this station has faulted in this shift on the step that the tablet is waiting for.
pub fn Unit.faults_at(self, station: Str) -> Int {
  claim if @next is :run(step) {
    result == @runs[@carried_runs..].count(run => {
      run.step == step.name
        and run.station == station
        and run.outcome is :station_error | :no_answer
    })
  }

  step = @next_step() else return 0
  @runs[@carried_runs..].count(
    run => run.step == step.name and run.station == station and run.outcome.is_fault()
  )
}
