// What a tablet's results say about its grade.

// Charging and wiping are steps like any test, and have these names in every plan.
pub const charge = "charge"
pub const wipe = "wipe"

pub type Cents = Int where 0 <= it

// One thing that a station can do to a tablet.
pub data Step { name: Text, cents: Cents, duration: Duration }

// Where the tablets of a grade go.
pub type Outlet = resale | repair | parts

// A grade, with what one model of tablet is worth in it.
pub data Grade { name: Text, outlet: Outlet, requires: List<Step>, cents: Cents }

// What a station found out about the tablet itself. A station's own fault is never a verdict.
pub type Verdict = passed | failed

// One tablet's verdicts so far, by the name of the step.
pub type Results = Map<Text, Verdict>

// How one model of tablet is graded. Every tablet gets the mandatory steps, in their order.
pub data Rules { mandatory: List<Step>, grades: List<Grade> }
  where mandatory.any(step => step.name == wipe), grades.any(grade => grade.is_last_resort())

// Whether a tablet can have this grade whatever is wrong with it.
pub fn Grade.is_last_resort(self) -> Bool { @outlet is not :resale and @requires.is_empty() }

pub fn Grade.is_earned(self, results: Results) -> Bool {
  claim result
    == ((@outlet is not :resale or results.get(wipe) == :passed)
      and every step in @requires { results.get(step.name) == :passed })

  if @outlet is :resale and results.get(wipe) != :passed { return false }
  @requires.all(step => results.get(step.name) == :passed)
}

// Whether the tablet would earn this grade if it passed everything that it hasn't had yet.
pub fn Grade.is_possible(self, results: Results) -> Bool {
  claim result
    == ((@outlet is not :resale or results.get(wipe) != :failed)
      and every step in @requires { results.get(step.name) != :failed })

  if @outlet is :resale and results.get(wipe) == :failed { return false }
  not @requires.any(step => results.get(step.name) == :failed)
}

// The most valuable grade that these results have earned. Of equals, it's the first in the plan.
pub fn Rules.best_earned(self, results: Results) -> Grade {
  claim @grades.has(result) and result.is_earned(results)
  claim every grade in @grades {
    if grade.is_earned(results) { grade.cents <= result.cents }
  }

  earned = @grades.filter(grade => grade.is_earned(results))
  earned.max_by(grade => grade.cents) else panic("the last resort is always earned")
}
