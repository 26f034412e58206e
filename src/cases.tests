// The owner's cases, run through the real main on a simulated machine.
import json
import server/scenarios { run_command, start_command, wait }
import ./main
import ./report { Report }
import ./unit { Run }

fn with_files(plan: Str, pallet: Str, script: Str, scene: fn()) {
  scenarios.run(
    main.main,
    autostart: false,
    files: [("plan", plan), ("pallet", pallet), ("script", script)],
    scene,
  )
}

// The outcomes, in which a run that's repeated is written once, with its count.
fn describe_runs(runs: [Run]) -> Text {
  streaks = runs
    .chunks_by(run => "{run.station} {run.step} {run.outcome} {run.cents}c")
    .map(same => {
      run = same[0]
      count = if same.size > 1 { " x{same.size}" } else { "" }
      "  {run.station} {run.step} {run.outcome} {run.cents}c{count}"
    })

  streaks.join("\n")
}

// All that a report says, in fewer lines.
fn describe(output: Str) -> Text {
  findings = json.decode_strict<Report>(output) catch _ { panic("the output is a report") }
  var lines = List<Text>()
  for row in findings.graded {
    wiped = if row.wiped { "wiped" } else { "not wiped" }
    lines.push("{row.serial} {row.model}, {wiped}: {row.grade} {row.outlet} {row.value_cents}c")
    lines.push(describe_runs(row.runs))
    for drop in row.dropped { lines.push("  dropped {drop.step} {drop.reason}") }
  }

  for row in findings.unfinished {
    wiped = if row.wiped { "wiped" } else { "not wiped" }
    possible = row.possible_grades.join(" ")
    lines.push(
      "{row.serial} {row.model}, {wiped}: {row.waiting_for} {row.reason}, may be {possible}"
    )
    lines.push(describe_runs(row.runs))
  }

  for name in findings.stations_out_of_service { lines.push("{name} is out of service") }
  lines.join("\n")
}

fn expect_report(speed: Int, exit_code: Int, expected: Str) {
  ended = run_command("plan pallet script --speed {speed} --quiet")
  expect describe(ended.stdout) == expected
  expect ended.exit_code == exit_code and ended.stderr == ""
}

const one_rig_plan = `
  {
    "shift_seconds": 28800,
    "charge": {"cents": 5, "seconds": 20},
    "wipe": {"cents": 150, "seconds": 20},
    "tests": [{"name": "board", "cents": 250, "seconds": 30}],
    "grades": [
      {"name": "B", "outlet": "resale", "requires": ["board"]},
      {"name": "salvage", "outlet": "parts", "requires": []}
    ],
    "values": {"pro": {"B": 24000, "salvage": 3500}},
    "stations": [
      {"name": "charger", "steps": ["charge"]},
      {"name": "wiper", "steps": ["wipe"]},
      {"name": "rig", "steps": ["board"]}
    ]
  }
  `

const one_tablet = "serial,model\nT1,pro\n"
const dead_rig = `{"faults": [{"station": "rig", "kind": "error", "first_job": 1}]}`

fn rig_errors(count: Int) -> Text {
  dead_rig.replace(`"first_job": 1`, `"first_job": 1, "last_job": ` + "{count}")
}

test "a station that has recovered finishes its tablet" with scenarios {
  with_files(one_rig_plan, one_tablet, rig_errors(3), () => {
    expect_report(speed: 1000, exit_code: 0, """
      T1 pro, wiped: B resale 24000c
        charger charge passed 5c
        wiper wipe passed 150c
        rig board station_error 250c x3
        rig board passed 250c
      """)
  })
}

test "a dead station tries a step six times" with scenarios {
  with_files(one_rig_plan, one_tablet, dead_rig, () => {
    expect_report(speed: 1000, exit_code: 1, """
      T1 pro, wiped: board station_faults, may be B salvage
        charger charge passed 5c
        wiper wipe passed 150c
        rig board station_error 250c x6
      """)
  })
}

const three_errors = """
  T1 pro, wiped: board station_faults, may be B salvage
    charger charge passed 5c
    wiper wipe passed 150c
    rig board station_error 250c x3
  """

test "a rest that would outlast the shift isn't waited for" with scenarios {
  plan = one_rig_plan.replace("28800", "500").replace(": 20}", ": 1}").replace(": 30}", ": 1}")
  with_files(plan, one_tablet, rig_errors(3), () => {
    began = Clock.monotonic()
    expect_report(speed: 10, exit_code: 1, three_errors)
    expect Clock.monotonic() - began < 1s
  })
}

test "a signal during a rest gives the report, which still blames the station" with scenarios {
  with_files(one_rig_plan, one_tablet, dead_rig, () => {
    process = start_command("plan pallet script --speed 100 --quiet")
    wait(4s)
    process.signal(:int)
    expect process.wait_for_exit(1s) == 130
    expect describe(process.stdout()) == three_errors
  })
}

const four_tablets = "serial,model\nT1,pro\nT2,pro\nT3,pro\nT4,pro\n"

test "a trial brings a station back into service" with scenarios {
  with_files(one_rig_plan, four_tablets, rig_errors(7), () => {
    expect_report(speed: 1000, exit_code: 0, """
      T1 pro, wiped: B resale 24000c
        charger charge passed 5c
        wiper wipe passed 150c
        rig board station_error 250c x3
        rig board passed 250c
      T2 pro, wiped: B resale 24000c
        charger charge passed 5c
        wiper wipe passed 150c
        rig board station_error 250c x3
        rig board passed 250c
      T3 pro, wiped: B resale 24000c
        charger charge passed 5c
        wiper wipe passed 150c
        rig board station_error 250c
        rig board passed 250c
      T4 pro, wiped: B resale 24000c
        charger charge passed 5c
        wiper wipe passed 150c
        rig board passed 250c
      """)
  })
}

test "a dead station gets twelve trials" with scenarios {
  with_files(one_rig_plan, four_tablets, dead_rig, () => {
    expect_report(speed: 2000, exit_code: 1, """
      T1 pro, wiped: board station_faults, may be B salvage
        charger charge passed 5c
        wiper wipe passed 150c
        rig board station_error 250c x6
      T2 pro, wiped: board station_faults, may be B salvage
        charger charge passed 5c
        wiper wipe passed 150c
        rig board station_error 250c x6
      T3 pro, wiped: board station_faults, may be B salvage
        charger charge passed 5c
        wiper wipe passed 150c
        rig board station_error 250c x6
      T4 pro, wiped: board station_faults, may be B salvage
        charger charge passed 5c
        wiper wipe passed 150c
        rig board station_error 250c
      rig is out of service
      """)
  })
}

test "nine errors in a row on the only rig leave no tablet unfinished" with scenarios {
  pallet = "serial,model\n" + List.filled_by(30, at => "T{at + 1},pro\n").join("")
  with_files(one_rig_plan, pallet, rig_errors(9), () => {
    ended = run_command("plan pallet script")
    expect ended.exit_code == 0

    // Two trials fault, and the third passes.
    news = ended.stderr.lines().filter(line => line.ends_with("service")).map(line => copy line)
    expect news == ["0:04:10 rig is out of service", "0:35:40 rig is back in service"]
  })
}

const twin_rigs_plan = `
  {
    "shift_seconds": 28800,
    "charge": {"cents": 5, "seconds": 1200},
    "wipe": {"cents": 150, "seconds": 20},
    "tests": [{"name": "board", "cents": 250, "seconds": 30}],
    "grades": [
      {"name": "B", "outlet": "resale", "requires": ["board"]},
      {"name": "salvage", "outlet": "parts", "requires": []}
    ],
    "values": {"pro": {"B": 24000, "salvage": 3500}},
    "stations": [
      {"name": "wiper", "steps": ["wipe"]},
      {"name": "rig-1", "steps": ["board"]},
      {"name": "rig-2", "steps": ["charge", "board"]}
    ]
  }
  `

test "a hung station leaves its tablet for its busy twin" with scenarios {
  script = `
    {"faults": [{"station": "rig-1", "kind": "hang", "first_job": 1}], "defects": {"T2": ["charge"]}}
    `
  with_files(twin_rigs_plan, "serial,model\nT1,pro\nT2,pro\n", script, () => {
    expect_report(speed: 1000, exit_code: 0, """
      T1 pro, wiped: B resale 24000c
        rig-2 charge passed 5c
        wiper wipe passed 150c
        rig-1 board no_answer 250c
        rig-2 board passed 250c
      T2 pro, not wiped: salvage parts 3500c
        rig-2 charge failed 5c
        dropped wipe would_not_charge
        dropped board would_not_charge
      """)
  })
}

const slow_camera_plan = `
  {
    "shift_seconds": 28800,
    "charge": {"cents": 5, "seconds": 20},
    "wipe": {"cents": 150, "seconds": 20},
    "tests": [
      {"name": "board", "cents": 250, "seconds": 30},
      {"name": "camera", "cents": 300, "seconds": 30000}
    ],
    "grades": [
      {"name": "A", "outlet": "resale", "requires": ["board", "camera"]},
      {"name": "B", "outlet": "resale", "requires": ["board"]},
      {"name": "fixable", "outlet": "repair", "requires": ["wipe"]},
      {"name": "salvage", "outlet": "parts", "requires": []}
    ],
    "values": {
      "pro": {"A": 32000, "B": 24000, "fixable": 11000, "salvage": 3500},
      "kids": {"A": 3000, "B": 600, "fixable": 600, "salvage": 400}
    },
    "stations": [
      {"name": "charger", "steps": ["charge"]},
      {"name": "wiper", "steps": ["wipe"]},
      {"name": "rig", "steps": ["board", "camera"]}
    ]
  }
  `

test "the possible grades are worth at least what's been earned" with scenarios {
  with_files(slow_camera_plan, "serial,model\nT1,pro\nT2,kids\n", "\{}", () => {
    expect_report(speed: 1000, exit_code: 1, """
      T1 pro, wiped: camera out_of_time, may be A B
        charger charge passed 5c
        wiper wipe passed 150c
        rig board passed 250c
      T2 kids, wiped: camera out_of_time, may be A B fixable
        charger charge passed 5c
        wiper wipe passed 150c
        rig board passed 250c
      """)
  })
}
