// Which tests a tablet gets, and which grade.
import server/scenarios { run_command }
import ./command { expect_report, grades, inputs, read_report, with_files }
import ./plans {
  Plan, TestEntry, all_pass, board, one_tablet, repair, resale, salvage, two_tablets,
}

test "the example is graded in spite of its faults" with scenarios {
  with_files(() => {
    ended = run_command("{inputs} --speed {each(1, 3600)}")
    expect ended.exit_code == 0
    expect grades(read_report(ended.stdout))
      == "P-1001=A P-1002=B P-1003=fixable P-1004=salvage P-1005=salvage K-2001=B K-2002=salvage"
  })
}

test "a test that breaks even is run, and one that would lose a cent isn't" with scenarios {
  plan = Plan { values: [("even", [3100, 2500, 400]), ("short", [3099, 2500, 400])] }
  with_files(plan.to_json(), "serial,model\nT1,even\nT2,short\n", all_pass, () => {
    expect_report(speed: 1000, exit_code: 0, """
      T1 even, wiped: A resale 3100c
        charger charge passed 5c
        wiper wipe passed 150c
        rig board passed 250c
        rig cosmetic passed 600c
      T2 short, wiped: B resale 2500c
        charger charge passed 5c
        wiper wipe passed 150c
        rig board passed 250c
        dropped cosmetic cannot_repay_cost
      """)
  })
}

test "of equal grades the first that's earned is given, and no free test is run" with scenarios {
  plan = Plan {
    tests: [board, TestEntry { name: "label", cents: 0 }],
    grades: [
      resale("boxed", ["board", "label"]),
      repair("fixable", ["board"]),
      resale("B", ["board"]),
      salvage,
    ],
    values: [("pro", [9000, 9000, 9000, 3500])],
  }

  with_files(plan.to_json(), one_tablet, all_pass, () => {
    expected = """
      T1 pro, wiped: fixable repair 9000c
        charger charge passed 5c
        wiper wipe passed 150c
        rig board passed 250c
        dropped label cannot_change_grade
      """
    expect_report(speed: 1, exit_code: 0, expected, options: "--speed 1000")
  })
}

test "a failed wipe or mandatory test rules out only the grades that need it" with scenarios {
  plan = Plan {
    tests: [TestEntry { name: "battery", cents: 40, mandatory: true }, board],
    grades: [
      resale("A", ["battery", "board"]),
      resale("B", ["board"]),
      repair("fixable", ["board"]),
      salvage,
    ],
    values: [("pro", [32000, 24000, 11000, 3500])],
  }

  script = `{"defects": {"T1": ["wipe"], "T2": ["battery"]}}`
  with_files(plan.to_json(), two_tablets, script, () => {
    expect_report(speed: 1000, exit_code: 0, """
      T1 pro, not wiped: fixable repair 11000c
        charger charge passed 5c
        wiper wipe failed 150c
        rig battery passed 40c
        rig board passed 250c
      T2 pro, wiped: B resale 24000c
        charger charge passed 5c
        wiper wipe passed 150c
        rig battery failed 40c
        rig board passed 250c
      """)
  })
}
