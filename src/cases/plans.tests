// The plans, pallets and scripts that the tests of the command start from.
import json { Json }
import /src/samples { plan_text }

pub const no_tablets = "serial,model\n"
pub const one_tablet = "serial,model\nT1,pro\n"
pub const two_tablets = "serial,model\nT1,pro\nT2,pro\n"
pub const four_tablets = "serial,model\nT1,pro\nT2,pro\nT3,pro\nT4,pro\n"
pub const mixed_pallet = "serial,model\nT1,pro\nT2,kids\nT3,pro\n"

// A script with no defects or faults.
pub const all_pass = `{}`

pub const dead_rig = `{"faults": [{"station": "rig", "kind": "error", "first_job": 1}]}`

// The rig answers its first jobs with an error, and then recovers.
pub fn rig_errors(count: Int) -> Text {
  `{"faults": [{"station": "rig", "kind": "error", "first_job": 1, "last_job": ` + "{count}}]}"
}

pub data Effort { cents: Int, seconds: Int = 200 }
pub data TestEntry { name: Text, cents: Int, seconds: Int = 200, mandatory: Bool = false }
pub data Grade { name: Text, outlet: Text, requires: List<Text> }
pub data Station { name: Text, steps: List<Text> }

pub const charge = Effort { cents: 5 }
pub const wipe = Effort { cents: 150 }
pub const board = TestEntry { name: "board", cents: 250 }
pub const cosmetic = TestEntry { name: "cosmetic", cents: 600 }

pub fn resale(name: Str, requires: [Text]) -> Grade { Grade { name, outlet: "resale", requires } }
pub fn repair(name: Str, requires: [Text]) -> Grade { Grade { name, outlet: "repair", requires } }
pub const salvage = Grade { name: "salvage", outlet: "parts", requires: [] }

// A test sets only the fields in which its plan differs from this one.
pub data Plan {
  shift_seconds: Int = 28800,
  spending_limit_cents: Int? = none,
  charge: Effort = charge,
  wipe: Effort = wipe,
  tests: List<TestEntry> = [board, cosmetic],
  grades: List<Grade> = [resale("A", ["board", "cosmetic"]), resale("B", ["board"]), salvage],
  // Each model's values, in the order of the grades.
  values: List<(Text, List<Int>)> = [("pro", [32000, 24000, 3500]), ("kids", [3000, 2500, 400])],
  // Without these, there's a charger, a wiper and one rig that runs every test.
  stations: List<Station>? = none,
}

data PlanFile is Json {
  shift_seconds: Int,
  spending_limit_cents: Int?,
  charge: Effort,
  wipe: Effort,
  tests: List<TestEntry>,
  grades: List<Grade>,
  values: Map<Text, Map<Text, Int>>,
  stations: List<Station>,
}

pub fn Plan.to_json(self) -> Text {
  var values = Map<Text, Map<Text, Int>>()
  for (model, cents) in @values {
    for at, grade in @grades {
      values.get_or_insert(model, Map()).put(grade.name, cents[at])
    }
  }

  usual_stations: List<Station> = [
    Station { name: "charger", steps: ["charge"] },
    Station { name: "wiper", steps: ["wipe"] },
    Station { name: "rig", steps: @tests.map(test => copy test.name) },
  ]

  json.encode(PlanFile {
    shift_seconds: @shift_seconds,
    spending_limit_cents: @spending_limit_cents,
    charge: @charge,
    wipe: @wipe,
    tests: @tests,
    grades: @grades,
    values,
    stations: @stations else usual_stations,
  })
}

// The only test is of the board, and every step is much shorter than a station's rest.
pub const quick_plan = Plan {
  charge: Effort { ..charge, seconds: 20 },
  wipe: Effort { ..wipe, seconds: 20 },
  tests: [TestEntry { ..board, seconds: 30 }],
  grades: [resale("B", ["board"]), salvage],
  values: [("pro", [24000, 3500])],
}

// The plan in example/, with another length of shift.
pub fn example_with_shift(seconds: Int) -> Text {
  plan_text.replace(`"shift_seconds": 28800`, "\"shift_seconds\": {seconds}")
}
