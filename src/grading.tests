import ./samples { limited, results, rules }

fn earned(passed: Str, failed: Str) -> Text { rules().best_earned(results(passed, failed)).name }

test earned {
  "", ""                        => "parts"
  "wipe screen", ""             => "B"
  "wipe screen", "camera"       => "B"
  "wipe screen camera", ""      => "A"
  "wipe camera board", "screen" => "repair"
  "screen camera", ""           => "parts"
  "screen camera board", "wipe" => "repair"
}

fn possible(passed: Str, failed: Str) -> Text {
  verdicts = results(passed, failed)
  rules().grades.filter(grade => grade.is_possible(verdicts)).map(grade => grade.name).join(" ")
}

test possible {
  "", ""                 => "A B repair parts"
  "wipe", "camera"       => "B repair parts"
  "", "wipe"             => "repair parts"
  "wipe", "screen board" => "parts"
}

test "grades are ranked by value, and a tie goes to the first" {
  everything = results("wipe screen camera board")
  expect rules(repair: 9500).best_earned(everything).name == "repair"
  expect rules(a: 6000).best_earned(everything).name == "A"
}

// Follows the decisions for a tablet that fails these steps, and lists them, with the grade last.
fn route(model: Rules, defects: Str) -> Text {
  var verdicts = Results(), spent: Spending = 0, steps = ""
  loop {
    match model.decide(verdicts, spent) {
      :award(grade) => return "{steps}-> {grade.name}"
      :run(step) => {
        steps.add("{step.name} ")
        spent += step.cents
        verdicts[step.name] = if defects.words().has(step.name) { :failed } else { :passed }
      }
    }
  }
}

test "each result decides what's run next" {
  expect route(rules(), "") == "charge wipe screen camera -> A"
  expect route(rules(), "camera") == "charge wipe screen camera -> B"
  expect route(rules(), "screen") == "charge wipe screen board -> repair"
  expect route(rules(), "screen board") == "charge wipe screen board -> parts"
  expect route(rules(), "wipe") == "charge wipe board -> repair"
  expect route(rules(), "charge") == "charge -> parts"
}

test "a test may break even, but not lose a cent" {
  expect route(rules(repair: 800), "screen") == "charge wipe screen board -> repair"
  expect route(rules(repair: 799), "screen") == "charge wipe screen -> parts"
  expect route(rules(a: 6100), "") == "charge wipe screen camera -> A"
  expect route(rules(a: 6099), "") == "charge wipe screen -> B"
}

test "tests that each repay their cost aren't started if together they can't" {
  expect route(rules(a: 799, b: 0, repair: 0), "") == "charge wipe -> parts"
  expect route(rules(a: 800, b: 0, repair: 0), "") == "charge wipe camera screen -> A"
}

test "a worthless tablet is still charged and wiped" {
  expect route(rules(0, 0, 0, 0), "") == "charge wipe -> parts"
}

test "a free test isn't run for a grade that's worth no more" {
  same = Grade { name: "same", outlet: :repair, requires: [samples.step("look", 0)], cents: 500 }
  model = rules(0, 0, 0, 500)
  expect route(Rules { ..model, grades: model.grades + [same] }, "") == "charge wipe -> parts"
}

test "costs that add up to more than an Int are still compared exactly" {
  most = Int.max_value()
  requires: List<Step> = [samples.step("x", most), samples.step("y", most)]
  dear = Grade { name: "dear", outlet: :resale, requires, cents: most }
  model = rules(0, 0, 0, 0)
  expect route(Rules { ..model, grades: model.grades + [dear] }, "") == "charge wipe -> parts"
}

test "a grade may use up the limit, but not go a cent over it" {
  expect route(limited(360), "") == "charge wipe screen camera -> A"
  expect route(limited(359), "") == "charge wipe screen -> B"
  expect route(limited(260), "") == "charge wipe screen -> B"
  expect route(limited(259), "") == "charge wipe -> parts"
}

test "a failed test uses up the limit too" {
  expect route(limited(560), "screen") == "charge wipe screen board -> repair"
  expect route(limited(559), "screen") == "charge wipe screen -> parts"
}

test "mandatory steps and free tests are run even when nothing is left" {
  seen = Grade { name: "seen", outlet: :repair, requires: [samples.step("look", 0)], cents: 501 }
  model = limited(0)
  mandatory = model.mandatory + [samples.step("battery", 40)]
  expect route(Rules { ..model, mandatory, grades: model.grades + [seen] }, "")
    == "charge wipe battery look -> seen"
}

test "a grade that doesn't fit has no say in the order of the tests" {
  // With B's vote the screen goes first, and without it the camera, which is cheaper.
  var model = limited(each(360, 1260))
  model.grades[1].requires.push(samples.step("case", 1000))
  order = if model.spending_limit == 1260 { "screen camera" } else { "camera screen" }
  expect route(model, "") == "charge wipe {order} -> A"
}

type Value = Int where 0 <= it <= 1500

type Spent = Int where 0 <= it <= 700

test "a grade that doesn't fit might as well not be in the plan" (
  values: [Value; 3],
  limit: Spent,
  spent: Spent,
) {
  unlimited = rules(values[0], values[1], values[2], parts: 100)
  verdicts = results("charge wipe {each("", "camera", "screen")}", each("", "board"))
  fitting = unlimited.grades.filter(grade => {
    owed = grade.requires.filter(step => not verdicts.has(step.name)).sum(step => step.cents)
    owed == 0 or spent + owed <= limit
  })

  expect Rules { ..unlimited, spending_limit: limit }.decide(verdicts, spent)
    == Rules { ..unlimited, grades: fitting }.decide(verdicts, spent)
}

// The harm that the rule about costs is there to prevent.
test "a sound tablet never costs more to test than it gains" (a: Value, b: Value, repair: Value) {
  model = rules(a, b, repair, parts: 500)
  var verdicts = results("charge wipe"), spent = 0
  while model.decide(verdicts, spent) is :run(step) {
    spent += step.cents
    verdicts[step.name] = :passed
  }

  // It also nets as much as any choice of grade would have.
  expect model.best_earned(verdicts).cents - spent == [a - 300, b - 200, repair - 300, 500].max()
}
