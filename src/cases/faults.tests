// Stations that fault: their tries, rests and trials, and going out of service.
import server/scenarios { run_command, start_command, wait }
import /src/samples { plan_text }
import ./command { describe, expect_report, grades, holdups, inputs, read_report, with_files }
import ./plans {
  Effort, Plan, Station, TestEntry, board, charge, dead_rig, four_tablets, no_tablets, one_tablet,
  quick_plan, rig_errors, two_tablets, wipe,
}

test "a station that has recovered finishes its tablet" with scenarios {
  with_files(quick_plan.to_json(), one_tablet, rig_errors(3), () => {
    expect_report(speed: 1000, exit_code: 0, """
      T1 pro, wiped: B resale 24000c
        charger charge passed 5c
        wiper wipe passed 150c
        rig board station_error 250c x3
        rig board passed 250c
      """)
  })
}

test "a dead station tries a step six times" with scenarios {
  with_files(quick_plan.to_json(), one_tablet, dead_rig, () => {
    expect_report(speed: 1000, exit_code: 1, """
      T1 pro, wiped: board station_faults, may be B salvage
        charger charge passed 5c
        wiper wipe passed 150c
        rig board station_error 250c x6
      """)
  })
}

test "a dead station leaves unfinished the tablets that need it" with scenarios {
  pallet = "serial,model\np,slate-pro\nk,slate-kids\n"
  script = `{"faults": [{"station": "rig-2", "kind": "error"}]}`
  with_files(pallet: pallet, script: script, () => {
    ended = run_command(inputs)
    findings = read_report(ended.stdout)
    expect ended.exit_code == 1
    expect grades(findings) == "k=B" and holdups(findings) == "p camera station_faults"
  })
}

test "a hung station leaves its tablet for its busy twin" with scenarios {
  plan = Plan {
    ..quick_plan,
    charge: Effort { ..charge, seconds: 1200 },
    stations: [
      Station { name: "wiper", steps: ["wipe"] },
      Station { name: "rig-1", steps: ["board"] },
      Station { name: "rig-2", steps: ["charge", "board"] },
    ],
  }

  script = `
    {"faults": [{"station": "rig-1", "kind": "hang", "first_job": 1}], "defects": {"T2": ["charge"]}}
    `
  with_files(plan.to_json(), two_tablets, script, () => {
    expect_report(speed: 1000, exit_code: 0, """
      T1 pro, wiped: B resale 24000c
        rig-2 charge passed 5c
        wiper wipe passed 150c
        rig-1 board no_answer 250c
        rig-2 board passed 250c
      T2 pro, not wiped: salvage parts 3500c
        rig-2 charge failed 5c
        dropped wipe would_not_charge
        dropped board would_not_charge
      """)
  })
}

const three_errors = """
  T1 pro, wiped: board station_faults, may be B salvage
    charger charge passed 5c
    wiper wipe passed 150c
    rig board station_error 250c x3
  """

test "a rest that would outlast the shift isn't waited for" with scenarios {
  plan = Plan {
    ..quick_plan,
    shift_seconds: 500,
    charge: Effort { ..charge, seconds: 1 },
    wipe: Effort { ..wipe, seconds: 1 },
    tests: [TestEntry { ..board, seconds: 1 }],
  }

  with_files(plan.to_json(), one_tablet, rig_errors(3), () => {
    began = Clock.monotonic()
    expect_report(speed: 10, exit_code: 1, three_errors)
    expect Clock.monotonic() - began < 1s
  })
}

test "a signal during a rest gives the report, which still blames the station" with scenarios {
  with_files(quick_plan.to_json(), one_tablet, dead_rig, () => {
    process = start_command("{inputs} --speed 100 --quiet")
    wait(4s)
    process.signal(:int)
    expect process.wait_for_exit(1s) == 130
    expect describe(process.stdout()) == three_errors
  })
}

test "a station that's taken out of service is announced and reported" with scenarios {
  // This leaves rig-1 as the only station that tests the battery, which every tablet needs.
  plan = plan_text.replace(`["battery", "screen", "camera",`, `["camera",`)
  script = `{"faults": [{"station": "rig-1", "kind": "error"}]}`
  with_files(plan: plan, script: script, () => {
    ended = run_command(inputs)
    expect ended.stderr.count("rig-1 is out of service") == 1
    findings = read_report(ended.stdout)
    expect findings.stations_out_of_service == ["rig-1"]
    expect findings.unfinished.count(row => row.reason is :station_faults) == 7
  })
}

test "a trial brings a station back into service" with scenarios {
  with_files(quick_plan.to_json(), four_tablets, rig_errors(7), () => {
    expect_report(speed: 1000, exit_code: 0, """
      T1 pro, wiped: B resale 24000c
        charger charge passed 5c
        wiper wipe passed 150c
        rig board station_error 250c x3
        rig board passed 250c
      T2 pro, wiped: B resale 24000c
        charger charge passed 5c
        wiper wipe passed 150c
        rig board station_error 250c x3
        rig board passed 250c
      T3 pro, wiped: B resale 24000c
        charger charge passed 5c
        wiper wipe passed 150c
        rig board station_error 250c
        rig board passed 250c
      T4 pro, wiped: B resale 24000c
        charger charge passed 5c
        wiper wipe passed 150c
        rig board passed 250c
      """)
  })
}

test "a dead station gets twelve trials" with scenarios {
  with_files(quick_plan.to_json(), four_tablets, dead_rig, () => {
    expect_report(speed: 2000, exit_code: 1, """
      T1 pro, wiped: board station_faults, may be B salvage
        charger charge passed 5c
        wiper wipe passed 150c
        rig board station_error 250c x6
      T2 pro, wiped: board station_faults, may be B salvage
        charger charge passed 5c
        wiper wipe passed 150c
        rig board station_error 250c x6
      T3 pro, wiped: board station_faults, may be B salvage
        charger charge passed 5c
        wiper wipe passed 150c
        rig board station_error 250c x6
      T4 pro, wiped: board station_faults, may be B salvage
        charger charge passed 5c
        wiper wipe passed 150c
        rig board station_error 250c
      rig is out of service
      """)
  })
}

test "nine errors in a row on the only rig leave no tablet unfinished" with scenarios {
  pallet = no_tablets + List.filled_by(30, at => "T{at + 1},pro\n").join("")
  with_files(quick_plan.to_json(), pallet, rig_errors(9), () => {
    ended = run_command(inputs)
    expect ended.exit_code == 0

    // Two trials fault, and the third passes.
    news = ended.stderr.lines().filter(line => line.ends_with("service")).map(line => copy line)
    expect news == ["0:04:10 rig is out of service", "0:35:40 rig is back in service"]
  })
}
