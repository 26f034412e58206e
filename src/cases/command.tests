// Helpers that run the real main on a simulated machine, and read what it prints.
import json
import server/scenarios { CommandResult, run_command, write_file }
import /src/main
import /src/report { Report }
import /src/runs { Run }
import /src/samples { plan_text }

const example_pallet: Str = embed "../../example/pallet.csv"
pub const example_script: Str = embed "../../example/stand-ins.json"

// Command lines that name the three files.
pub const inputs = "plan pallet script"
pub const quiet_inputs = "plan pallet script --speed 1000 --quiet"

// A file that isn't given is the one in example/.
pub fn with_files(
  plan: Str = plan_text,
  pallet: Str = example_pallet,
  script: Str = example_script,
  scene: fn(),
) {
  scenarios.run(
    main.main,
    autostart: false,
    files: [("plan", plan), ("pallet", pallet), ("script", script)],
    scene,
  )
}

pub fn expect_report(speed: Int, exit_code: Int, expected: Str, options: Str = "") {
  ended = run_command("plan pallet script --speed {speed} --quiet {options}".trim())
  expect describe(ended.stdout) == expected
  expect ended.exit_code == exit_code and ended.stderr == ""
}

// The same, for a shift that carries over the report `earlier`.
pub fn expect_carried(earlier: Str, speed: Int, exit_code: Int, expected: Str) {
  write_file("earlier", earlier)
  expect_report(speed, exit_code, expected, "--carry-over earlier")
}

pub fn expect_refusal(command: Str, message: Str) {
  expect run_command(command)
    == CommandResult { exit_code: 2, stderr: "grading-bench: {message}\n" }
}

pub fn read_report(output: Str) -> Report {
  json.decode_strict<Report>(output) catch _ { panic("the output is a report") }
}

pub fn grades(findings: Report) -> Text {
  findings.graded.map(row => "{row.serial}={row.grade}").join(" ")
}

pub fn holdups(findings: Report) -> Text {
  findings.unfinished.map(row => "{row.serial} {row.waiting_for} {row.reason}").join(", ")
}

// All that a report says, in fewer lines.
pub fn describe(output: Str) -> Text {
  findings = read_report(output)
  var lines = List<Text>()
  for row in findings.graded {
    history = describe_history(row.wiped, row.carried_runs)
    lines.push("{row.serial} {row.model}, {history}: {row.grade} {row.outlet} {row.value_cents}c")
    lines.push(describe_runs(row.runs))
    for drop in row.dropped { lines.push("  dropped {drop.step} {drop.reason}") }
  }

  for row in findings.unfinished {
    history = describe_history(row.wiped, row.carried_runs)
    possible = row.possible_grades.join(" ")
    lines.push(
      "{row.serial} {row.model}, {history}: {row.waiting_for} {row.reason}, may be {possible}"
    )
    lines.push(describe_runs(row.runs))
  }

  for name in findings.stations_out_of_service { lines.push("{name} is out of service") }
  lines.join("\n")
}

fn describe_history(wiped: Bool, carried_runs: Size) -> Text {
  carried = if carried_runs > 0 { ", {carried_runs} carried" } else { "" }
  if wiped { "wiped{carried}" } else { "not wiped{carried}" }
}

// The outcomes, in which a run that's repeated is written once, with its count.
fn describe_runs(runs: [Run]) -> Text {
  streaks = runs
    .chunks_by(run => "{run.station} {run.step} {run.outcome} {run.cents}c")
    .map(same => {
      run = same[0]
      count = if same.size > 1 { " x{same.size}" } else { "" }
      "  {run.station} {run.step} {run.outcome} {run.cents}c{count}"
    })

  streaks.join("\n")
}
