// What a tablet's results say about its grade, and which test is worth running next.

// Charging and wiping are steps like any test, and have these names in every plan.
pub const charge = "charge"
pub const wipe = "wipe"

pub type Cents = Int where 0 <= it

// The cents that count toward a tablet's limit. They can add up to more than an Int.
pub type Spending = i128 where 0 <= it

// One thing that a station can do to a tablet.
pub data Step { name: Text, cents: Cents, duration: Duration }

// Where the tablets of a grade go.
pub type Outlet = resale | repair | parts

// A grade, with what one model of tablet is worth in it.
pub data Grade { name: Text, outlet: Outlet, requires: List<Step>, cents: Cents }

// What a station found out about the tablet itself. A station's own fault is never a verdict.
pub type Verdict = passed | failed

// One tablet's verdicts so far, by the name of the step.
pub type Results = Map<Text, Verdict>

// How one model of tablet is graded. Every tablet gets the mandatory steps, in their order.
pub data Rules { mandatory: List<Step>, grades: List<Grade>, spending_limit: Cents? = none }
  where mandatory.size >= 2 and mandatory[0].name == charge and mandatory[1].name == wipe,
    grades.any(grade => grade.is_last_resort())

// Whether a tablet can have this grade whatever is wrong with it.
pub fn Grade.is_last_resort(self) -> Bool { @outlet is not :resale and @requires.is_empty() }

pub fn Grade.is_earned(self, results: Results) -> Bool {
  claim result
    == ((@outlet is not :resale or results.get(wipe) == :passed)
      and every step in @requires { results.get(step.name) == :passed })

  if @outlet is :resale and results.get(wipe) != :passed { return false }
  @requires.all(step => results.get(step.name) == :passed)
}

// Whether the tablet would earn this grade if it passed everything that it hasn't had yet.
pub fn Grade.is_possible(self, results: Results) -> Bool {
  claim result
    == ((@outlet is not :resale or results.get(wipe) != :failed)
      and every step in @requires { results.get(step.name) != :failed })

  if @outlet is :resale and results.get(wipe) == :failed { return false }
  not @requires.any(step => results.get(step.name) == :failed)
}

// The most valuable grade that these results have earned. Of equals, it's the first in the plan.
pub fn Rules.best_earned(self, results: Results) -> Grade {
  claim @grades.has(result) and result.is_earned(results)
  claim every grade in @grades {
    if grade.is_earned(results) { grade.cents <= result.cents }
  }

  earned = @grades.filter(grade => grade.is_earned(results))
  earned.max_by(grade => grade.cents) else panic("the last resort is always earned")
}

pub type Decision = run(Step) | award(Grade)

// A tablet that won't charge can't be wiped or tested.
pub fn is_dead(results: Results) -> Bool { results.get(charge) == :failed }

// Whether this test could lift the tablet to some grade, and gain at least what it costs over every
// grade that the tablet has already earned.
pub spec fn could_repay(rules: Rules, results: Results, step: Step) -> Bool {
  any goal in rules.grades {
    goal.requires.has(step) and goal.is_possible(results) and every held in rules.grades {
      if held.is_earned(results) {
        held.cents < goal.cents and step.cents <= goal.cents - held.cents
      }
    }
  }
}

// What it would cost to run the tests that a grade still needs.
pub spec fn cost_to_reach(grade: Grade, results: Results) -> Int {
  grade.requires.filter(step => not results.has(step.name)).sum(step => step.cents)
}

// Whether the tests that a grade still needs cost no more than what's left of the limit.
pub spec fn fits(rules: Rules, grade: Grade, results: Results, spent: Int) -> Bool {
  limit = rules.spending_limit else return true
  cost_to_reach(grade, results) <= max(limit - spent, 0)
}

// Whether this grade is possible and fits, and no other such beats it once their tests are paid
// for.
spec fn is_best_net(rules: Rules, results: Results, spent: Int, goal: Grade) -> Bool {
  goal.is_possible(results) and fits(rules, goal, results, spent) and every other in rules.grades {
    if other.is_possible(results) and fits(rules, other, results, spent) {
      other.cents - cost_to_reach(other, results) <= goal.cents - cost_to_reach(goal, results)
    }
  }
}

spec fn leads_to_best_net(rules: Rules, results: Results, spent: Int, step: Step) -> Bool {
  any goal in rules.grades {
    goal.requires.has(step) and is_best_net(rules, results, spent, goal)
  }
}

// This depends on nothing but the results and what was spent on them, and so not on which stations
// are free or working. If it did, a fault could change the order of the tests, and with it which
// ones repay their cost.
pub fn Rules.decide(self, results: Results, spent: Spending) -> Decision {
  // No grade is given without a pass on all that it requires, or for resale without a wipe.
  claim if result is :award(grade) {
    @grades.has(grade)
      and (grade.outlet is not :resale or results.get(wipe) == :passed)
      and every step in grade.requires { results.get(step.name) == :passed }
  }

  // No step is repeated, and an optional one is run only if it could repay its cost.
  claim if result is :run(step) {
    not results.has(step.name) and (@mandatory.has(step) or could_repay(self, results, step))
  }

  // An optional test is run only for a grade that fits, and of those the one that nets the most.
  claim if result is :run(step) {
    @mandatory.has(step) or leads_to_best_net(self, results, spent, step)
  }

  // An optional test that costs anything never takes the spending past the limit.
  claim if result is :run(step) and @spending_limit is some(limit) {
    @mandatory.has(step) or step.cents == 0 or spent + step.cents <= limit
  }

  // Charging comes first, and nothing follows unless it passed. The wipe comes before any test.
  claim if not results.has(charge) { result is :run(step) and step.name == charge }
  claim if result is :run(step) and step.name != charge {
    results.get(charge) == :passed and (step.name == wipe or results.has(wipe))
  }

  // No tablet is undersold, and unless it's dead, testing never stops too soon.
  claim if result is :award(grade) {
    every other in @grades {
      if other.is_earned(results) { other.cents <= grade.cents }
    }
  }

  claim if result is :award(grade) and results.get(charge) != :failed {
    (every step in @mandatory { results.has(step.name) }) and every other in @grades {
      if other.is_possible(results)
          and other.cents > grade.cents
          and fits(self, other, results, spent) {
        cost_to_reach(other, results) > other.cents - grade.cents
      }
    }
  }

  held = @best_earned(results)
  if is_dead(results) { return :award(held) }
  if @mandatory.first_where(step => not results.has(step.name)) is some(step) { return :run(step) }

  prospects = @grades.filter(grade => {
    grade.is_worth_testing_for(results, held) and @can_afford(grade, results, spent)
  })

  goal = prospects.max_by(grade => grade.net_cents(results)) else return :award(held)
  :run(most_telling(goal.untested(results), prospects))
}

fn Grade.untested(self, results: Results) -> List<Step> {
  @requires.filter(step => not results.has(step.name))
}

fn Grade.untested_cents(self, results: Results) -> i128 {
  claim result == cost_to_reach(self, results)

  @untested(results).sum(step => i128(step.cents))
}

pub fn Rules.can_afford(self, grade: Grade, results: Results, spent: Spending) -> Bool {
  claim result == fits(self, grade, results, spent)

  limit = @spending_limit else return true
  grade.untested_cents(results) <= max(limit - spent, 0)
}

// The grade's value, less the tests that it still needs. What's already spent doesn't count.
fn Grade.net_cents(self, results: Results) -> i128 {
  claim result == @cents - cost_to_reach(self, results)

  @cents - @untested_cents(results)
}

pub fn Grade.is_worth_testing_for(self, results: Results, held: Grade) -> Bool {
  @is_possible(results) and @cents > held.cents and @net_cents(results) >= held.cents
}

// Picks the test that the most prospects require, since failing it would save the most other tests.
// Of equals, it picks the cheapest, and then the first.
fn most_telling(tests: [Step], prospects: [Grade]) -> Step {
  proved require not tests.is_empty()
  claim tests.has(result)

  var demand = Map<Text, Int>()
  for grade in prospects {
    for step in grade.requires { demand.increment(step.name) }
  }

  tests.max_by(step => (demand.get(step.name) else 0, -step.cents)) else panic("there's a test")
}

spec fn has_no_repeats(steps: [Step]) -> Bool {
  every later in 0..steps.size {
    every earlier in 0..later { steps[earlier] != steps[later] }
  }
}

// Whether `goal`'s tests would earn `other` even if `step` were left out.
spec fn is_reached_without(step: Step, goal: Grade, other: Grade, results: Results) -> Bool {
  has_no_repeats(other.requires) and other.is_possible(results) and every needed in other.requires {
    results.has(needed.name) or (needed != step and goal.requires.has(needed))
  }
}

// The harm that the rules on costs are there to prevent. A test gets no credit for what the other
// tests would add without it, so one of 500 cents isn't run to lift a tablet from 990 to 1,000.
pub proof fn a_test_never_costs_more_than_it_could_add(
  rules: Rules,
  results: Results,
  spent: Spending,
) {
  claim if rules.decide(results, spent) returns :run(step) and not rules.mandatory.has(step) {
    any goal in rules.grades {
      goal.requires.has(step)
        and goal.is_possible(results)
        and fits(rules, goal, results, spent)
        and every other in rules.grades {
          if is_reached_without(step, goal, other, results) {
            step.cents <= goal.cents - other.cents
          }
        }
    }
  }

  if rules.decide(results, spent) returns :run(step) and not rules.mandatory.has(step) {
    found = rules.grades.find_where(
      goal => is_best_net(rules, results, spent, goal) and goal.requires.has(step)
    )
    if found is some(at) {
      goal = rules.grades[at]
      prove every other in rules.grades {
        if is_reached_without(step, goal, other, results) { step.cents <= goal.cents - other.cents }
      } by {
        leaving_out_saves_its_cost(step, goal, other, results)
      }
    }
  }
}

proof fn leaving_out_saves_its_cost(step: Step, goal: Grade, other: Grade, results: Results) {
  claim if not results.has(step.name)
      and goal.requires.has(step)
      and is_reached_without(step, goal, other, results) {
    cost_to_reach(other, results) + step.cents <= cost_to_reach(goal, results)
  }

  own = other.requires.filter(needed => not results.has(needed.name))
  all = goal.requires.filter(needed => not results.has(needed.name))
  some_cost_no_more(own + [step], all)
}

proof fn some_cost_no_more(few: [Step], all: [Step]) {
  claim if has_no_repeats(few) and few.all(step => all.has(step)) {
    few.sum(step => step.cents) <= all.sum(step => step.cents)
  }

  if few.size > 0 and all.find(few[few.size - 1]) is some(at) {
    some_cost_no_more(few[..few.size - 1], all.without(at))
  }
}
