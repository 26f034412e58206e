// Reads the plan: the grades, what they're worth, what the tests cost and which stations run them.
import json { Json }
import ./grading { Cents, Grade, Outlet, Rules, Step }
import ./input { Name, are_distinct, refuse, refuse_repeats }

pub data Station { name: Name, steps: List<Text> }

pub data Plan {
  shift: Duration,
  steps: Map<Text, Step>,
  models: Map<Text, Frozen<Rules>>,
  stations: List<Station>,
} where every name, step in steps { step.name == name }

type Seconds = Int where 1 <= it

data PlanFile is Json {
  shift_seconds: Seconds,
  spending_limit_cents: Cents?,
  charge: Effort,
  wipe: Effort,
  tests: List<TestEntry>,
  grades: List<GradeEntry>,
  values: Map<Text, Map<Text, Cents>>,
  stations: List<Station>,
}

data Effort { cents: Cents, seconds: Seconds }
data TestEntry { name: Name, cents: Cents, seconds: Seconds, mandatory: Bool = false }

// `requires` has no default, or leaving it out would clear untested tablets for resale.
data GradeEntry { name: Name, outlet: Outlet, requires: List<Text> }

// The step has the name and the cost that the file gives it.
spec fn PlanFile.has_step(self, step: Step) -> Bool {
  (step.name == grading.charge and step.cents == @charge.cents)
    or (step.name == grading.wipe and step.cents == @wipe.cents)
    or any test in @tests { test.name == step.name and test.cents == step.cents }
}

// Each grade goes where the file says, requires all that it lists, and has this model's value.
spec fn PlanFile.has_grades(self, grades: [Grade], values: Map<Text, Cents>) -> Bool {
  grades.size == @grades.size and every at, grade in grades {
    grade.name == @grades[at].name
      and grade.outlet == @grades[at].outlet
      and grade.requires.map(step => step.name) == @grades[at].requires
      and values.get(grade.name) == grade.cents
      and every step in grade.requires { @has_step(step) }
  }
}

// After the charge and the wipe come the tests that the file marks as mandatory, and no others.
spec fn PlanFile.has_mandatory(self, steps: [Step]) -> Bool {
  steps.map(step => step.name)
    == [grading.charge, grading.wipe] + @tests.filter(test => test.mandatory).map(test => test.name)
}

spec fn PlanFile.describes(self, plan: Plan) -> Bool {
  plan.stations == @stations and every model, rules in plan.models {
    @values.get(model) is some(values)
      and @has_grades(rules.grades, values)
      and @has_mandatory(rules.mandatory)
      and rules.spending_limit == @spending_limit_cents
  }
}

pub fn parse(text: [u8]) -> Plan {
  claim if succeeds {
    any json.decode_strict<PlanFile>(read, _, _) returned file {
      read == text and file.describes(result)
    }
  }

  file = json.decode_strict<PlanFile>(text) catch e { refuse("{e}") }
  plan_of(file)
}

fn plan_of(file: PlanFile) -> Plan {
  claim if succeeds { file.describes(result) }

  // Two stations with one name would be one machine with two tablets in it.
  claim if succeeds { are_distinct(result.stations.map(station => station.name)) }

  // A step that a grade listed twice would count twice in its cost.
  claim if succeeds {
    every grade in file.grades { are_distinct(grade.requires) }
  }

  entries = all_steps(file)
  steps: Map<Text, Step> = Map.of(entries, entry => (copy entry.name, entry.step()))
  prove every name, step in steps { step.name == name and file.has_step(step) }
  check_grades(file.grades, steps)
  check_stations(file.stations, steps)

  mandatory = entries.filter(entry => entry.mandatory).map(entry => entry.step())
  prove file.has_mandatory(mandatory)
  var models = Map<Text, Frozen<Rules>>()
  for model, values in file.values {
    invariant every name, rules in models {
      file.values.get(name) is some(priced)
        and file.has_grades(rules.grades, priced)
        and file.has_mandatory(rules.mandatory)
        and rules.spending_limit == file.spending_limit_cents
    }

    grades = priced_grades(file, steps, model, values)
    models[model] =
      Frozen.of(Rules { mandatory, grades, spending_limit: file.spending_limit_cents })
  }

  Plan { shift: Duration.from_seconds(file.shift_seconds), steps, models, stations: file.stations }
}

// Charging, wiping and then the tests.
fn all_steps(file: PlanFile) -> List<TestEntry> {
  for entry in file.tests {
    if entry.name == grading.charge or entry.name == grading.wipe {
      refuse("a test can't be named \"{entry.name}\"")
    }
  }

  refuse_repeats("the test", file.tests.map(entry => copy entry.name))
  [file.charge.entry(grading.charge), file.wipe.entry(grading.wipe)] + file.tests
}

fn Effort.entry(self, name: Name) -> TestEntry {
  TestEntry { name, cents: @cents, seconds: @seconds, mandatory: true }
}

fn TestEntry.step(self) -> Step {
  Step { name: @name, cents: @cents, duration: Duration.from_seconds(@seconds) }
}

// How a tablet of this model is graded. The serial is only for the refusal.
pub fn Plan.rules_for(self, serial: Str, model: Str) -> Frozen<Rules> {
  claim if @models.has(model) { succeeds and @models.get(model) == result } else { fails }

  @models.get(model) else refuse("\"{serial}\" is a \"{model}\", which has no values in the plan")
}

// `owner` says whose list it is, as in `the grade "A"`.
pub fn Plan.check_step_names(self, owner: Str, names: [Text]) {
  check_step_names(owner, names, @steps)
}

fn check_step_names(owner: Str, names: [Text], steps: Map<Text, Step>) {
  claim if succeeds { are_distinct(names) }

  refuse_repeats("for {owner}, the step", names)
  for name in names {
    if not steps.has(name) {
      refuse("{owner} lists \"{name}\", which isn't a step in the plan")
    }
  }
}

fn check_grades(grades: [GradeEntry], steps: Map<Text, Step>) {
  claim if succeeds {
    every grade in grades { are_distinct(grade.requires) }
  }

  refuse_repeats("the grade", grades.map(grade => copy grade.name))
  for grade in grades {
    check_step_names("the grade \"{grade.name}\"", grade.requires, steps)
  }

  if not grades.any(grade => grade.outlet is not :resale and grade.requires.is_empty()) {
    refuse("a tablet that fails everything needs a parts or repair grade that requires nothing")
  }
}

fn check_stations(stations: [Station], steps: Map<Text, Step>) {
  refuse_repeats("the station", stations.map(station => copy station.name))
  var served = Set<Text>()
  for station in stations {
    check_step_names("the station \"{station.name}\"", station.steps, steps)
    served.extend(station.steps)
  }

  for name, _ in steps {
    if not served.has(name) { refuse("no station runs \"{name}\"") }
  }
}

fn priced_grades(
  file: PlanFile,
  steps: Map<Text, Step>,
  model: Str,
  values: Map<Text, Cents>,
) -> List<Grade> {
  proved require every name, step in steps { step.name == name and file.has_step(step) }

  claim if succeeds { file.has_grades(result, values) }

  for name, _ in values {
    if not file.grades.any(grade => grade.name == name) {
      refuse("the model \"{model}\" has a value for \"{name}\", which isn't a grade")
    }
  }

  file.grades.map(grade => Grade {
    name: grade.name,
    outlet: grade.outlet,
    requires: grade.requires.map(name => copy steps[name]),
    cents: values.get(grade.name)
      else refuse("the model \"{model}\" has no value for the grade \"{grade.name}\""),
  })
}
