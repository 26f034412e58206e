// Rules and a plan that the tests share.
import ./grading { Cents, Grade, Results, Rules, Step }
import ./plan { Plan }
import ./runs { Outcome, Run }
import ./unit { Unit }

pub fn step(name: Str, cents: Cents) -> Step { Step { name, cents, duration: 1m } }

// Grade A needs the screen and the camera, grade B the screen, and a repair the board.
pub fn rules(a: Cents = 9000, b: Cents = 6000, repair: Cents = 2000, parts: Cents = 500) -> Rules {
  screen = step("screen", 200)
  Rules {
    mandatory: [step("charge", 10), step("wipe", 50)],
    grades: [
      Grade { name: "A", outlet: :resale, requires: [step("camera", 100), screen], cents: a },
      Grade { name: "B", outlet: :resale, requires: [screen], cents: b },
      Grade { name: "repair", outlet: :repair, requires: [step("board", 300)], cents: repair },
      Grade { name: "parts", outlet: :parts, requires: [], cents: parts },
    ],
  }
}

// The same, with a spending limit. The charge and the wipe take 60 cents of it.
pub fn limited(limit: Cents?) -> Rules { Rules { ..rules(), spending_limit: limit } }

// Each argument is a list of step names, with spaces between them.
pub fn results(passed: Str, failed: Str = "") -> Results {
  var verdicts = Results()
  for name in passed.words() { verdicts[name] = :passed }
  for name in failed.words() { verdicts[name] = :failed }
  verdicts
}

pub const plan_text: Str = embed "../example/plan.json"

pub fn example_plan() -> Plan {
  plan.parse(plan_text) catch _ { panic("the example is valid") }
}

// Tablets named T1, T2 and so on, of the example's dearer model.
pub fn tablets(count: Size) -> List<Unit> {
  model = example_plan().models["slate-pro"]
  List.filled_by(count, at => Unit.new("T{at + 1}", "slate-pro", model))
}

// Reads runs such as "charge passed, wipe no_answer". Each cost 7 cents at this station.
pub fn runs(text: Str, station: Str = "old") -> List<Run> {
  text.split(',').filter(run => not run.is_blank()).map(run => {
    [name, ending] = run.words().list() else panic("a run is a step and an outcome")
    outcome = Outcome.from_name(ending) else panic("that's an outcome")
    Run { step: name, station, outcome, cents: 7 }
  })
}

// T1, of the example's dearer model, with these runs from an earlier shift.
pub fn carried_tablet(text: Str, station: Str = "old") -> Unit {
  Unit.new("T1", "slate-pro", example_plan().models["slate-pro"], runs(text, station))
}
