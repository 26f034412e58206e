// The proofs that a tablet gets the same grade whatever faults it meets, and however many shifts it
// takes. They compare the stages that it goes through.
part of unit

// All that decides a tablet's next step.
data Stage { results: Results, spent: Spending }

spec fn Unit.stage(self) -> Stage { Stage { results: @results, spent: @spent } }

spec fn is_extended(was: Stage, now: Stage, step: Step, verdict: Verdict) -> Bool {
  now.results.entry_list()
      == was.results.entry_list() + [MapEntry { key: step.name, value: verdict }]
    and now.spent == was.spent + step.cents
}

// Whether a tablet got from its carried runs to `now` by one verdict at a time, each on the step
// that the stage before called for.
spec fn went_by_stages(stages: [Stage], rules: Rules, carried: [Run], now: Stage) -> Bool {
  stages.size > 0
    and stages[0].results.entry_list() == verdicts_in(carried)
    and stages[0].spent == spending(carried)
    and identical(stages[stages.size - 1], now)
    and every at in 1..stages.size {
      rules.decide(stages[at - 1].results, stages[at - 1].spent) is :run(step)
        and now.results.get(step.name) is some(verdict)
        and is_extended(stages[at - 1], stages[at], step, verdict)
    }
}

// Whether no step passed for one of these and failed for the other. Their faults may be anything.
spec fn are_consistent(a: Unit, b: Unit) -> Bool {
  every run in a.runs {
    every other in b.runs {
      if run.step == other.step
          and run.outcome is :passed | :failed
          and other.outcome is :passed | :failed {
        run.outcome == other.outcome
      }
    }
  }
}

// Take one tablet through two shifts, say one with faults and one without. If it's graded in both,
// it has the same grade, since it went through the same stages.
pub proof fn faults_never_change_a_grade(a: Unit, b: Unit) {
  require is_same_tablet(a, b) and are_consistent(a, b)

  claim if a.next is :award(one) and b.next is :award(other) { one == other }

  maps_go_by_entries()
  stages_match(a, b, 0, min(a.stages.size, b.stages.size) - 1)
}

// Take one tablet through several shifts on the same plan, each of which carries over the runs of
// the one before, and through one long shift. If it's graded in both, it has the same grade.
pub proof fn several_shifts_grade_like_one(shifts: [Unit], long: Unit) {
  require shifts.size > 0 and is_same_tablet(shifts[0], long) and are_carried_on(shifts, long)

  claim if shifts[shifts.size - 1].next is :award(one) and long.next is :award(other) {
    one == other
  }

  if long.next is :award(_) { ends_at_a_stage(shifts, long, shifts.size - 1) }
}

// Each shift begins with the runs of the one before, and has the rules and defects of `long`.
spec fn are_carried_on(shifts: [Unit], long: Unit) -> Bool {
  every day, unit in shifts {
    unit.rules == long.rules
      and are_consistent(unit, long)
      and (day == 0 or unit.runs[..unit.carried_runs] == shifts[day - 1].runs)
  }
}

proof fn ends_at_a_stage(shifts: [Unit], long: Unit, day: Int) {
  require 0 <= day < shifts.size
    and is_same_tablet(shifts[0], long)
    and are_carried_on(shifts, long)
  require long.next is :award(_)

  claim any stage in long.stages { identical(stage, shifts[day].stage()) }

  maps_go_by_entries()
  if day > 0 { ends_at_a_stage(shifts, long, day - 1) }
  unit = shifts[day]
  began = if day == 0 { long.stages[0] } else { shifts[day - 1].stage() }
  prove began.results.entry_list() == unit.stages[0].results.entry_list()
  prove identical(began.results, unit.stages[0].results)
  if long.stages.find_where(stage => identical(stage, unit.stages[0])) is some(from) {
    stages_match(unit, long, from, min(unit.stages.size, long.stages.size - from) - 1)
  }
}

// If `a` began at `b`'s stage `from`, they went on together.
proof fn stages_match(a: Unit, b: Unit, from: Int, at: Int) {
  require a.rules == b.rules and are_consistent(a, b)
  require 0 <= at < a.stages.size and 0 <= from and from + at < b.stages.size
  require identical(a.stages[0], b.stages[from])

  claim identical(a.stages[at], b.stages[from + at])

  maps_go_by_entries()
  if at > 0 {
    stages_match(a, b, from, at - 1)

    // Both had the same step next, and it gave them the same verdict.
    if a.rules.decide(a.stages[at - 1].results, a.stages[at - 1].spent) is :run(step) {
      prove a.results.has(step.name) and b.results.has(step.name)
      prove a.results.get(step.name) == b.results.get(step.name)
      prove a.stages[at].results.entry_list() == b.stages[from + at].results.entry_list()
      prove identical(a.stages[at].results, b.stages[from + at].results)
      prove a.stages[at].spent == b.stages[from + at].spent
    }
  }
}
