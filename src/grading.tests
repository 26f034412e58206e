import ./samples { results, rules }

fn earned(passed: Str, failed: Str) -> Text { rules().best_earned(results(passed, failed)).name }

test earned {
  "", ""                        => "parts"
  "wipe screen", ""             => "B"
  "wipe screen", "camera"       => "B"
  "wipe screen camera", ""      => "A"
  "wipe camera board", "screen" => "repair"
  "screen camera", ""           => "parts"
  "screen camera board", "wipe" => "repair"
}

fn possible(passed: Str, failed: Str) -> Text {
  verdicts = results(passed, failed)
  rules().grades.filter(grade => grade.is_possible(verdicts)).map(grade => grade.name).join(" ")
}

test possible {
  "", ""                 => "A B repair parts"
  "wipe", "camera"       => "B repair parts"
  "", "wipe"             => "repair parts"
  "wipe", "screen board" => "parts"
}

test "grades are ranked by value, and a tie goes to the first" {
  everything = results("wipe screen camera board")
  expect rules(repair: 9500).best_earned(everything).name == "repair"
  expect rules(a: 6000).best_earned(everything).name == "A"
}

// Follows the decisions for a tablet that fails these steps, and lists them, with the grade last.
fn route(model: Rules, defects: Str) -> Text {
  var verdicts = Results(), steps = ""
  loop {
    match model.decide(verdicts) {
      :award(grade) => return "{steps}-> {grade.name}"
      :run(step) => {
        steps.add("{step.name} ")
        verdicts[step.name] = if defects.words().has(step.name) { :failed } else { :passed }
      }
    }
  }
}

test "each result decides what's run next" {
  expect route(rules(), "") == "charge wipe screen camera -> A"
  expect route(rules(), "camera") == "charge wipe screen camera -> B"
  expect route(rules(), "screen") == "charge wipe screen board -> repair"
  expect route(rules(), "screen board") == "charge wipe screen board -> parts"
  expect route(rules(), "wipe") == "charge wipe board -> repair"
  expect route(rules(), "charge") == "charge -> parts"
}

test "a test may break even, but not lose a cent" {
  expect route(rules(repair: 800), "screen") == "charge wipe screen board -> repair"
  expect route(rules(repair: 799), "screen") == "charge wipe screen -> parts"
  expect route(rules(a: 6100), "") == "charge wipe screen camera -> A"
  expect route(rules(a: 6099), "") == "charge wipe screen -> B"
}

test "tests that each repay their cost aren't started if together they can't" {
  expect route(rules(a: 799, b: 0, repair: 0), "") == "charge wipe -> parts"
  expect route(rules(a: 800, b: 0, repair: 0), "") == "charge wipe camera screen -> A"
}

test "a worthless tablet is still charged and wiped" {
  expect route(rules(0, 0, 0, 0), "") == "charge wipe -> parts"
}

test "a free test isn't run for a grade that's worth no more" {
  same = Grade { name: "same", outlet: :repair, requires: [samples.step("look", 0)], cents: 500 }
  model = rules(0, 0, 0, 500)
  expect route(Rules { ..model, grades: model.grades + [same] }, "") == "charge wipe -> parts"
}

test "costs that add up to more than an Int are still compared exactly" {
  most = Int.max_value()
  requires: List<Step> = [samples.step("x", most), samples.step("y", most)]
  dear = Grade { name: "dear", outlet: :resale, requires, cents: most }
  model = rules(0, 0, 0, 0)
  expect route(Rules { ..model, grades: model.grades + [dear] }, "") == "charge wipe -> parts"
}

type Value = Int where 0 <= it <= 1500

// The harm that the rule about costs is there to prevent.
test "a sound tablet never costs more to test than it gains" (a: Value, b: Value, repair: Value) {
  model = rules(a, b, repair, parts: 500)
  var verdicts = results("charge wipe"), spent = 0
  while model.decide(verdicts) is :run(step) {
    spent += step.cents
    verdicts[step.name] = :passed
  }

  // It also nets as much as any choice of grade would have.
  expect model.best_earned(verdicts).cents - spent == [a - 300, b - 200, repair - 300, 500].max()
}
