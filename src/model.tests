// Runs the command on generated plans, tablets and faults, and judges its report by the spec's
// words. This uses none of the program's code but main.
import json { Json }
import server/scenarios { run_command, write_file }
import ./main

// The ranges are narrow, so that a test's cost is often close to what it could add.
type Cost = Int where 0 <= it <= 6
type Value = Int where 0 <= it <= 15
type Test = x | y | z
type Defect = charge | wipe | x | y | z

data Tier { is_resale: Bool, requires: [Bool; 3], value: Value }
data Breakdown { station: StationNumber, hangs: Bool, first_job: JobCount, jobs: JobCount? }
type StationNumber = Int where 0 <= it < 4
type JobCount = Int where 1 <= it <= 4
type Defects = List<Defect> where it.size <= 2
type Breakdowns = List<Breakdown> where it.size <= 4

data World { costs: [Cost; 3], is_x_mandatory: Bool, tiers: [Tier; 3], parts_value: Value }

data Listing is Json { graded: List<Row>, unfinished: List<Row> }
data Row { serial: Text, grade: Text?, runs: List<Try> }
data Try { step: Text, outcome: Text }

fn Tier.tests(self) -> List<Test> { Test.all.filter(test => @requires[Int(test)]) }

// The grades are named 0 to 3, and the last is for parts.
fn World.grades(self) -> List<Tier> {
  (copy @tiers[..]) + [Tier { is_resale: false, requires: [false; 3], value: @parts_value }]
}

fn quoted(names: [Str]) -> Text { names.map(name => json.quote(name)).join(",") }

fn World.plan(self, shift_seconds: Int) -> Text {
  tests = Test.all.map(test => {
    is_mandatory = test is :x and @is_x_mandatory
    `{"name":"`
      + "{test}"
      + `","seconds":60,"cents":`
      + "{@costs[Int(test)]}"
      + `,"mandatory":`
      + "{is_mandatory}}"
  })

  var grades = List<Text>(), values = List<Text>()
  for at, tier in @grades() {
    outlet = if tier.is_resale { "resale" } else { "parts" }
    requires = quoted(tier.tests().map(test => test.name))
    grades.push("\{\"name\":\"{at}\",\"outlet\":\"{outlet}\",\"requires\":[{requires}]}")
    values.push("\"{at}\":{tier.value}")
  }

  """
    \{"shift_seconds": {shift_seconds},
     "charge": \{"cents": 9, "seconds": 90}, "wipe": \{"cents": 9, "seconds": 70},
     "tests": [{tests.join(",")}], "grades": [{grades.join(",")}],
     "values": \{"m": \{{values.join(",")}}},
     "stations": [
       \{"name": "0", "steps": ["charge", "wipe"]}, \{"name": "1", "steps": ["charge", "wipe"]},
       \{"name": "2", "steps": ["x", "y"]}, \{"name": "3", "steps": ["y", "z"]}]}
    """
}

data Script is Json { defects: Map<Text, List<Text>>, faults: List<ScriptedFault> }
data ScriptedFault { station: Text, kind: Text, first_job: Int, last_job: Int? }

fn script(tablets: [Defects], breakdowns: [Breakdown]) -> Text {
  var defects = Map<Text, List<Text>>()
  for at, tablet in tablets {
    defects["{at}"] = Set.of(tablet.map(defect => "{defect}")).keys()
  }

  faults = breakdowns.map(breakdown => ScriptedFault {
    station: "{breakdown.station}",
    kind: if breakdown.hangs { "hang" } else { "error" },
    first_job: breakdown.first_job,
    last_job: breakdown.jobs.map(jobs => breakdown.first_job + jobs - 1),
  })

  json.encode(Script { defects, faults })
}

fn had(runs: [Try], step: Str, outcome: Str) -> Bool {
  runs.any(run => run.step == step and run.outcome == outcome)
}

// What a tablet is worth on these runs, if it goes on to pass the tests in `luck` as well.
fn World.worth(self, runs: [Try], luck: [Test]) -> Int {
  reached = @grades().filter(tier => {
    (not tier.is_resale or had(runs, "wipe", "passed"))
      and tier.tests().all(test => had(runs, test.name, "passed") or luck.has(test))
  })

  reached.map(tier => Int(tier.value)).max() else panic("parts is always reached")
}

// Every set of tests that the tablet could still pass.
fn futures(runs: [Try]) -> List<List<Test>> {
  var sets: List<List<Test>> = [[]]
  for test in Test.all {
    if had(runs, test.name, "passed") or had(runs, test.name, "failed") { continue }
    sets.append(sets.map(set => set + [test]))
  }

  sets
}

// The largest difference that passing this test makes, in any future.
fn World.most_added(self, runs: [Try], test: Test) -> Int {
  gains = futures(runs).filter(luck => luck.has(test)).filter_map(luck => {
    matters = @worth(runs, luck) > @worth(runs, luck.filter(other => other != test))
    if matters { @worth(runs, luck) - @worth(runs, []) } else { none }
  })

  gains.max() else 0
}

fn World.check_runs(self, row: Row, defects: [Defect]) {
  for at, run in row.runs {
    is_defect = defects.any(defect => defect.name == run.step)
    expect run.outcome != if is_defect { "passed" } else { "failed" }
    test = Test.from_name(run.step) else continue
    if test is :x and @is_x_mandatory { continue }
    most = @most_added(row.runs[..at], test)
    expect most > 0 and @costs[Int(test)] <= most
  }
}

fn World.check_grade(self, row: Row) {
  tier = @grades()[(row.grade else "").to_int() else panic("a grade is named by its number")]
  expect not tier.is_resale or had(row.runs, "wipe", "passed")
  expect tier.tests().all(test => had(row.runs, test.name, "passed"))
  expect tier.value == @worth(row.runs, [])
  if had(row.runs, "charge", "failed") { return }

  // However lucky it was from here, more tests wouldn't make a profit.
  for luck in futures(row.runs) {
    expect @worth(row.runs, luck) - luck.sum(test => @costs[Int(test)]) <= tier.value
  }
}

fn work_shift(plan: Str, stand_ins: Str) -> Listing {
  write_file("plan", plan)
  write_file("pallet", "serial,model\n0,m\n1,m\n2,m\n")
  write_file("script", stand_ins)
  ended = run_command("plan pallet script --quiet")
  listing = json.decode<Listing>(ended.stdout) catch _ { panic("there's a report") }
  expect ended.exit_code == if listing.unfinished.is_empty() { 0 } else { 1 }
  listing
}

test "every report obeys the spec, and faults never change a grade" (
  world: World,
  tablets: [Defects; 3],
  breakdowns: Breakdowns,
  is_short: Bool,
) with scenarios {
  scenarios.run(main.main, autostart: false, () => {
    calm = work_shift(world.plan(28800), script(tablets, []))
    rough = work_shift(world.plan(if is_short { 400 } else { 28800 }), script(tablets, breakdowns))
    expect calm.unfinished.is_empty()

    rows = rough.graded + rough.unfinished
    expect rows.map(row => copy row.serial).sorted() == ["0", "1", "2"]
    for row in calm.graded + rows {
      at = row.serial.to_int() else panic("a tablet is named by its number")
      world.check_runs(row, tablets[at])
      if row.grade is none { continue }
      world.check_grade(row)
      expect row.grade == calm.graded[at].grade
    }
  })
}
