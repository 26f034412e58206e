import ./input { Invalid }
import ./samples { plan_text }

test "the example plan is read" {
  plan = parse(plan_text)
  expect plan.shift == 8h and plan.stations.size == 6

  rules = plan.models["slate-kids"]
  expect rules.mandatory.map(step => step.name).join(" ") == "charge wipe battery"
  expect rules.grades.map(grade => grade.cents) == [3000, 2500, 600, 400]
  expect rules.grades[2] == Grade {
    name: "fixable",
    outlet: :repair,
    requires: [
      Step { name: "wipe", cents: 150, duration: 10m },
      Step { name: "board", cents: 250, duration: 4m },
    ],
    cents: 600,
  }
}

// The complaint about the example plan, after one change to its text.
fn complaint(from: Str, to: Str) -> Text {
  _ = parse(plan_text.replace(from, to)) catch Invalid(invalid) { return invalid.message }
  "none"
}

test complaint {
  `"cents": 40`, `"cents": -1`          => `"tests[0].cents": must be at least 0`
  `"seconds": 600`, `"seconds": 0`      => `"wipe.seconds": must be at least 1`
  `"mandatory"`, `"mandatry"`           => `"tests[0]": line 6: mandatry isn't allowed here. Did you mean mandatory?`
  `, "requires": []`, ""                => `"grades[3].requires": is needed`
  `"name": "A"`, `"name": "A "`         => `"grades[0].name": can't be blank, or begin or end with a space`
  `"name": "board"`, `"name": "wipe"`   => `a test can't be named "wipe"`
  `"name": "board"`, `"name": "screen"` => `the test "screen" is listed twice`
  `"name": "B"`, `"name": "A"`          => `the grade "A" is listed twice`
  `"rig-2"`, `"rig-1"`                  => `the station "rig-1" is listed twice`
  `"wipe", "board"`, `"bord"`           => `the grade "fixable" lists "bord", which isn't a step in the plan`
  `"wipe", "board"`, `"wipe", "wipe"`   => `for the grade "fixable", the step "wipe" is listed twice`
  `["wipe"]`, `["wip"]`                 => `the station "wiper-1" lists "wip", which isn't a step in the plan`
  `["wipe"]`, `[]`                      => `no station runs "wipe"`
  `"B": 2500, `, ""                     => `the model "slate-kids" has no value for the grade "B"`
  `"B": 2500`, `"C": 1`                 => `the model "slate-kids" has a value for "C", which isn't a grade`
}

fn limit_complaint(limit: Str) -> Text {
  complaint("28800,", `28800, "spending_limit_cents": ` + "{limit},")
}

test limit_complaint {
  "0"      => "none"
  "null"   => "none"
  "-1"     => `"spending_limit_cents": must be at least 0`
  "999.5"  => `"spending_limit_cents": must be a whole number`
  `"1000"` => `"spending_limit_cents": must be a whole number`
}

test "there has to be a grade for a tablet that fails everything" {
  refusal = "a tablet that fails everything needs a parts or repair grade that requires nothing"
  expect complaint(`"requires": []`, `"requires": ["charge"]`) == refusal
  expect complaint(`"parts"`, `"resale"`) == refusal
}
