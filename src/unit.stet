// One tablet on its way through the bench. Its results change only here.
import ./grading { Decision, Results, Rules, Spending, Step, Verdict }
import ./runs { Outcome, Run, add_verdict, are_in_order, spending, verdict_of, verdicts_in }
import ./serial { is_plain }

// All that decides a tablet's next step.
data Stage { results: Results, spent: Spending }

pub type Unit {
  pub readonly serial: Text,
  pub readonly model: Text,
  pub readonly rules: Frozen<Rules>,
  pub readonly results: Results,
  pub readonly spent: Spending,
  pub readonly runs: List<Run>,
  // How many of those runs, from the first, were made in earlier shifts.
  pub readonly carried_runs: Size,
  pub readonly next: Decision,
  // Where it stood at the start of the shift, and after each verdict since.
  stages: ProofOnly<List<Stage>>,
}
  claim is_plain(@serial)
  claim @carried_runs <= @runs.size
  claim @spent == spending(@runs)
  // What happens next depends only on the verdicts and their cost, and never on the faults.
  claim @next == @rules.decide(@results, @spent)
  // It only waits for a step that it hasn't had, and that's mandatory or could repay its cost.
  claim if @next is :run(step) {
    not @results.has(step.name)
      and (@rules.mandatory.has(step) or grading.could_repay(@rules, @results, step))
  }
  // An optional test that it waits for is free, or keeps its spending within the limit.
  claim if @next is :run(step) and @rules.spending_limit is some(limit) {
    @rules.mandatory.has(step) or step.cents == 0 or @spent + step.cents <= limit
  }
  // It only has a grade that it has earned.
  claim if @next is :award(grade) { grade.is_earned(@results) }
  // Every pass comes from a run that passed, and every failure from one that failed.
  claim every name, verdict in @results {
    any run in @runs { run.step == name and verdict_of(run.outcome) == verdict }
  }
  // No run's pass or failure is lost.
  claim every run in @runs {
    if verdict_of(run.outcome) is some(verdict) { @results.get(run.step) == verdict }
  }
  claim are_in_order(@runs)
  // Only a mandatory step or a free test is ever run in this shift beyond the spending limit.
  claim every at in @carried_runs..@runs.size { is_within_limit(@rules, @runs[..at], @runs[at]) }
  claim @results.entry_list() == verdicts_in(@runs)
  // It reached its results from the carried ones, by one verdict at a time on the step that they
  // called for.
  claim @stages.size > 0
    and @stages[0].results.entry_list() == verdicts_in(@runs[..@carried_runs])
    and @stages[0].spent == spending(@runs[..@carried_runs])
    and identical(@stages[@stages.size - 1], @stage())
  claim every at in 1..@stages.size {
    @rules.decide(@stages[at - 1].results, @stages[at - 1].spent) is :run(step)
      and @results.get(step.name) is some(verdict)
      and is_extended(@stages[at - 1], @stages[at], step, verdict)
  }
  claim every method { is_same_tablet(old self, self) }

spec fn is_within_limit(rules: Rules, earlier: [Run], run: Run) -> Bool {
  limit = rules.spending_limit else return true
  run.cents == 0
    or spending(earlier) + run.cents <= limit
    or any step in rules.mandatory { step.name == run.step }
}

spec fn Unit.stage(self) -> Stage { Stage { results: @results, spent: @spent } }

spec fn is_extended(was: Stage, now: Stage, step: Step, verdict: Verdict) -> Bool {
  now.results.entry_list()
      == was.results.entry_list() + [MapEntry { key: step.name, value: verdict }]
    and now.spent == was.spent + step.cents
}

// Whether these are one tablet, with the same rules and carried runs, whatever it has had since.
pub spec fn is_same_tablet(a: Unit, b: Unit) -> Bool {
  a.serial == b.serial
    and a.model == b.model
    and a.rules == b.rules
    and a.runs[..a.carried_runs] == b.runs[..b.carried_runs]
}

pub spec fn are_same_tablets(a: [Unit], b: [Unit]) -> Bool {
  a.size == b.size and every at in 0..a.size { is_same_tablet(a[at], b[at]) }
}

// `carried` is the runs that it had in earlier shifts.
pub fn Unit.new(serial: Str, model: Str, rules: Frozen<Rules>, carried: [Run] = []) -> Unit {
  proved require is_plain(serial) and are_in_order(carried)

  claim result.serial == serial and result.model == model and result.rules == rules
  claim result.runs == carried and result.carried_runs == carried.size
  claim if carried.is_empty() { result.results.is_empty() }

  var results = Results()
  for run in carried { add_verdict(edit results, run) }
  spent = carried.filter(run => run.outcome is :passed | :failed).sum(run => i128(run.cents))
  next = rules.decide(results, spent)
  Unit {
    serial,
    model,
    rules,
    results,
    spent,
    runs: carried,
    carried_runs: carried.size,
    next,
    stages: proof_only([Stage { results, spent }]),
  }
}

// The step that the tablet is waiting for, or none once it has its grade.
pub fn Unit.next_step(self) -> read Step? {
  match @next {
    :run(step) => step
    :award(_) => none
  }
}

// Whether `now` has all of `was`'s runs, and then one of the step that it was waiting for.
pub spec fn has_one_more_run(was: Unit, now: Unit, station: Str, outcome: Outcome) -> Bool {
  was.next is :run(step)
    and now.runs == was.runs + [Run { step: step.name, station, outcome, cents: step.cents }]
}

// Records how a station's try at the next step ended.
pub fn Unit.record(edit self, station: Str, outcome: Outcome) {
  require @next is :run(_)

  claim has_one_more_run(old self, self, station, outcome)

  // A fault or an interruption changes no result or spending, and the same step is still next.
  claim if outcome is not :passed | :failed {
    identical(@results, old @results) and @spent == old @spent and @next == old @next
  }

  // A verdict is kept under the step that was run, and no earlier one is changed.
  claim if old @next is :run(step) { @results.get(step.name) == verdict_of(outcome) }
  claim every name, verdict in old @results { @results.get(name) == verdict }

  :run(step) = @next else panic("a graded tablet isn't sent to a station")
  run = Run { step: step.name, station, outcome, cents: step.cents }
  prove is_within_limit(@rules, @runs, run)
  @runs.push(run)
  if verdict_of(outcome) is some(verdict) {
    @results[step.name] = verdict
    @spent += step.cents
    @next = @rules.decide(@results, @spent)
    @stages = proof_only(@stages + [Stage { results: @results, spent: @spent }])
  }
}

// How many times this station has faulted in this shift on the step that the tablet is waiting for.
pub fn Unit.faults_at(self, station: Str) -> Int {
  claim if @next is :run(step) {
    result == @runs[@carried_runs..].count(run => {
      run.step == step.name
        and run.station == station
        and run.outcome is :station_error | :no_answer
    })
  }

  step = @next_step() else return 0
  @runs[@carried_runs..].count(
    run => run.step == step.name and run.station == station and run.outcome.is_fault()
  )
}

// Whether no step passed for one of these and failed for the other. Their faults may be anything.
spec fn are_consistent(a: Unit, b: Unit) -> Bool {
  every run in a.runs {
    every other in b.runs {
      if run.step == other.step
          and run.outcome is :passed | :failed
          and other.outcome is :passed | :failed {
        run.outcome == other.outcome
      }
    }
  }
}

// Take one tablet through two shifts, say one with faults and one without. If it's graded in both,
// it has the same grade, since it went through the same stages.
pub proof fn faults_never_change_a_grade(a: Unit, b: Unit) {
  require is_same_tablet(a, b) and are_consistent(a, b)

  claim if a.next is :award(one) and b.next is :award(other) { one == other }

  maps_go_by_entries()
  stages_match(a, b, 0, min(a.stages.size, b.stages.size) - 1)
}

// Take one tablet through several shifts on the same plan, each of which carries over the runs of
// the one before, and through one long shift. If it's graded in both, it has the same grade.
pub proof fn several_shifts_grade_like_one(shifts: [Unit], long: Unit) {
  require shifts.size > 0 and is_same_tablet(shifts[0], long) and are_carried_on(shifts, long)

  claim if shifts[shifts.size - 1].next is :award(one) and long.next is :award(other) {
    one == other
  }

  if long.next is :award(_) { ends_at_a_stage(shifts, long, shifts.size - 1) }
}

// Each shift begins with the runs of the one before, and has the rules and defects of `long`.
spec fn are_carried_on(shifts: [Unit], long: Unit) -> Bool {
  every day, unit in shifts {
    unit.rules == long.rules
      and are_consistent(unit, long)
      and (day == 0 or unit.runs[..unit.carried_runs] == shifts[day - 1].runs)
  }
}

proof fn ends_at_a_stage(shifts: [Unit], long: Unit, day: Int) {
  require 0 <= day < shifts.size
    and is_same_tablet(shifts[0], long)
    and are_carried_on(shifts, long)
  require long.next is :award(_)

  claim any stage in long.stages { identical(stage, shifts[day].stage()) }

  maps_go_by_entries()
  if day > 0 { ends_at_a_stage(shifts, long, day - 1) }
  unit = shifts[day]
  began = if day == 0 { long.stages[0] } else { shifts[day - 1].stage() }
  prove began.results.entry_list() == unit.stages[0].results.entry_list()
  prove identical(began.results, unit.stages[0].results)
  prove identical(began, unit.stages[0])
  if long.stages.find_where(stage => identical(stage, unit.stages[0])) is some(from) {
    stages_match(unit, long, from, min(unit.stages.size, long.stages.size - from) - 1)
  }
}

// If `a` began at `b`'s stage `from`, they went on together.
proof fn stages_match(a: Unit, b: Unit, from: Int, at: Int) {
  require a.rules == b.rules and are_consistent(a, b)
  require 0 <= at < a.stages.size and 0 <= from and from + at < b.stages.size
  require identical(a.stages[0], b.stages[from])

  claim identical(a.stages[at], b.stages[from + at])

  maps_go_by_entries()
  if at > 0 {
    stages_match(a, b, from, at - 1)

    // Both had the same step next, and it gave them the same verdict.
    if a.rules.decide(a.stages[at - 1].results, a.stages[at - 1].spent) is :run(step) {
      prove a.results.has(step.name) and b.results.has(step.name)
      prove a.results.get(step.name) == b.results.get(step.name)
      prove a.stages[at].results.entry_list() == b.stages[from + at].results.entry_list()
      prove identical(a.stages[at].results, b.stages[from + at].results)
      prove a.stages[at].spent == b.stages[from + at].spent
    }
  }
}
