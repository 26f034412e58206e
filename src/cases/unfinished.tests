// Tablets that a shift leaves unfinished: why, and which grades they may still get.
import server/scenarios { run_command, start_command, wait, write_file }
import ./command { expect_carried, expect_report, grades, holdups, inputs, read_report, with_files }
import ./plans {
  Effort, Plan, TestEntry, all_pass, board, charge, cosmetic, example_with_shift, four_tablets,
  mixed_pallet, no_tablets, one_tablet, quick_plan, repair, resale, salvage, wipe,
}

test "a short shift grades the first tablets, and lists the rest" with scenarios {
  pallet = "serial,model\na,slate-pro\nb,slate-kids\nc,slate-pro\n"
  with_files(example_with_shift(2990), pallet, all_pass, () => {
    ended = run_command(inputs)
    findings = read_report(ended.stdout)
    expect ended.exit_code == 1
    expect grades(findings) == "a=A b=B" and holdups(findings) == "c wipe out_of_time"
  })
}

test "a signal ends the shift, and every tablet is still reported" with scenarios {
  pallet = "serial,model\na,slate-pro\nb,slate-kids\n"
  script = `{"defects": {"a": ["charge"]}}`
  with_files(pallet: pallet, script: script, () => {
    process = start_command(inputs)
    wait(25m)
    process.signal(:int)
    expect process.wait_for_exit(1s) == 130

    findings = read_report(process.stdout())
    expect grades(findings) == "a=salvage" and holdups(findings) == "b wipe stopped"
    expect findings.unfinished[0].runs.last()?.outcome == :interrupted
    expect not findings.unfinished[0].wiped
  })
}

test "a step as long as the shift is told from a lack of time, and a longer shift finishes it"
    with scenarios {
  plan = Plan { tests: [board, TestEntry { ..cosmetic, seconds: 900 }] }
  short_plan = Plan { ..plan, shift_seconds: 900 }
  with_files(short_plan.to_json(), mixed_pallet, all_pass, () => {
    expect_report(speed: 500, exit_code: 1, """
      T2 kids, wiped: B resale 2500c
        charger charge passed 5c
        wiper wipe passed 150c
        rig board passed 250c
        dropped cosmetic cannot_repay_cost
      T1 pro, wiped: cosmetic shift_too_short, may be A B
        charger charge passed 5c
        wiper wipe passed 150c
        rig board passed 250c
      T3 pro, wiped: board out_of_time, may be A B salvage
        charger charge passed 5c
        wiper wipe passed 150c
      """)

    earlier = run_command("{inputs} --speed 500").stdout
    write_file("plan", plan.to_json())
    write_file("pallet", no_tablets)
    expect_carried(earlier, speed: 1000, exit_code: 0, """
      T1 pro, wiped, 3 carried: A resale 32000c
        charger charge passed 5c
        wiper wipe passed 150c
        rig board passed 250c
        rig cosmetic passed 600c
      T3 pro, wiped, 2 carried: A resale 32000c
        charger charge passed 5c
        wiper wipe passed 150c
        rig board passed 250c
        rig cosmetic passed 600c
      """)
  })
}

test "the possible grades are worth at least what's been earned" with scenarios {
  plan = Plan {
    ..quick_plan,
    tests: quick_plan.tests + [TestEntry { name: "camera", cents: 300, seconds: 30000 }],
    grades: [
      resale("A", ["board", "camera"]),
      resale("B", ["board"]),
      repair("fixable", ["wipe"]),
      salvage,
    ],
    values: [("pro", [32000, 24000, 11000, 3500]), ("kids", [3000, 600, 600, 400])],
  }

  with_files(plan.to_json(), "serial,model\nT1,pro\nT2,kids\n", all_pass, () => {
    expect_report(speed: 1000, exit_code: 1, """
      T1 pro, wiped: camera shift_too_short, may be A B
        charger charge passed 5c
        wiper wipe passed 150c
        rig board passed 250c
      T2 kids, wiped: camera shift_too_short, may be A B fixable
        charger charge passed 5c
        wiper wipe passed 150c
        rig board passed 250c
      """)
  })
}

test "a hang that the end of the shift cuts off isn't blamed on the station" with scenarios {
  plan = Plan { shift_seconds: 800, wipe: Effort { ..wipe, seconds: 400 } }
  script = `{"faults": [{"station": "wiper", "kind": "hang"}]}`
  with_files(plan.to_json(), one_tablet, script, () => {
    expect_report(speed: 500, exit_code: 1, """
      T1 pro, not wiped: wipe out_of_time, may be A B salvage
        charger charge passed 5c
        wiper wipe interrupted 150c
      """)
  })
}

test "a station that's out of service is blamed ahead of a shift that's too short" with scenarios {
  plan = Plan {
    shift_seconds: 700,
    charge: Effort { ..charge, seconds: 20 },
    wipe: Effort { ..wipe, seconds: 20 },
    tests: [TestEntry { ..board, seconds: 30 }, TestEntry { ..cosmetic, seconds: 700 }],
  }

  script = `{"faults": [{"station": "rig", "kind": "error", "first_job": 2}]}`
  with_files(plan.to_json(), four_tablets, script, () => {
    expect_report(speed: 200, exit_code: 1, """
      T1 pro, wiped: cosmetic station_faults, may be A B
        charger charge passed 5c
        wiper wipe passed 150c
        rig board passed 250c
      T2 pro, wiped: board station_faults, may be A B salvage
        charger charge passed 5c
        wiper wipe passed 150c
        rig board station_error 250c x3
      T3 pro, wiped: board station_faults, may be A B salvage
        charger charge passed 5c
        wiper wipe passed 150c
        rig board station_error 250c x3
      T4 pro, wiped: board station_faults, may be A B salvage
        charger charge passed 5c
        wiper wipe passed 150c
        rig board station_error 250c
      rig is out of service
      """)
  })
}
