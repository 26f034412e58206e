// The owner's cases, run through the real main on a simulated machine.
import server/scenarios { run_command, write_file }
import ./report { Dropped, Graded, Unfinished }
import ./unit { Run }
import ./cases/command {
  expect_carried, expect_refusal, expect_report, inputs, quiet_inputs, with_files,
}
import ./cases/plans { all_pass, dead_rig, one_tablet, quick_plan, rig_errors }
import ./cases/reports {
  board_failed, board_passed, charge_passed, graded_kids_tablet, report_json, waiting_for_board,
  waiting_for_cosmetic, waiting_for_wipe, wipe_passed,
}

const carry_plan = `
  {
    "shift_seconds": 28800,
    "charge": {"cents": 5, "seconds": 100},
    "wipe": {"cents": 150, "seconds": 100},
    "tests": [
      {"name": "board", "cents": 250, "seconds": 300},
      {"name": "cosmetic", "cents": 600, "seconds": 200}
    ],
    "grades": [
      {"name": "A", "outlet": "resale", "requires": ["board", "cosmetic"]},
      {"name": "B", "outlet": "resale", "requires": ["board"]},
      {"name": "salvage", "outlet": "parts", "requires": []}
    ],
    "values": {
      "pro": {"A": 32000, "B": 24000, "salvage": 3500},
      "kids": {"A": 3000, "B": 2500, "salvage": 400}
    },
    "stations": [
      {"name": "charger", "steps": ["charge"]},
      {"name": "wiper", "steps": ["wipe"]},
      {"name": "rig", "steps": ["board", "cosmetic"]}
    ]
  }
  `

fn short_shift_report() -> Text {
  report_json([graded_kids_tablet("T1")], [waiting_for_cosmetic("T2"), waiting_for_board("T3")])
}

test "the same pallet is resumed" with scenarios {
  pallet = "serial,model\nT1,kids\nT2,pro\nT3,pro\n"
  with_files(carry_plan, pallet, `{"defects": {"T3": ["cosmetic"]}}`, () => {
    expect_carried(short_shift_report(), speed: 1000, exit_code: 0, """
      T1 kids, wiped, 3 carried: B resale 2500c
        charger charge passed 5c
        wiper wipe passed 150c
        rig board passed 250c
        dropped cosmetic cannot_repay_cost
      T2 pro, wiped, 3 carried: A resale 32000c
        charger charge passed 5c
        wiper wipe passed 150c
        rig board passed 250c
        rig cosmetic passed 600c
      T3 pro, wiped, 2 carried: B resale 24000c
        charger charge passed 5c
        wiper wipe passed 150c
        rig board passed 250c
        rig cosmetic failed 600c
      """)
  })
}

test "leftovers go ahead of a new pallet" with scenarios {
  plan = carry_plan.replace("28800", "990")
  with_files(plan, "serial,model\nN1,pro\n", `{"defects": {"T2": ["cosmetic"]}}`, () => {
    expect_carried(short_shift_report(), speed: 500, exit_code: 1, """
      T2 pro, wiped, 3 carried: B resale 24000c
        charger charge passed 5c
        wiper wipe passed 150c
        rig board passed 250c
        rig cosmetic failed 600c
      T3 pro, wiped, 2 carried: A resale 32000c
        charger charge passed 5c
        wiper wipe passed 150c
        rig board passed 250c
        rig cosmetic passed 600c
      N1 pro, wiped: board out_of_time, may be A B salvage
        charger charge passed 5c
        wiper wipe passed 150c
      """)
  })
}

test "an empty pallet finishes the leftovers, whose faults start afresh" with scenarios {
  errors = List.filled(6, Run { ..board_passed, outcome: :station_error })
  stranded = ["T1", "T2"].map(serial => Unfinished {
    ..waiting_for_board(serial),
    model: "kids",
    reason: :station_faults,
    runs: [charge_passed, wipe_passed] + errors,
  })

  with_files(carry_plan.replace("28800", "880"), "serial,model\n", rig_errors(1), () => {
    expect_carried(report_json(unfinished: stranded), speed: 500, exit_code: 1, """
      T1 kids, wiped, 8 carried: B resale 2500c
        charger charge passed 5c
        wiper wipe passed 150c
        rig board station_error 250c x7
        rig board passed 250c
        dropped cosmetic cannot_repay_cost
      T2 kids, wiped, 8 carried: board out_of_time, may be A B salvage
        charger charge passed 5c
        wiper wipe passed 150c
        rig board station_error 250c x6
      """)
  })
}

// This is written out as an older program printed it, so that it doesn't follow today's types.
const old_report = `
  {"graded": [
    {"serial": "T1", "model": "kids", "grade": "B", "outlet": "resale", "value_cents": 2500,
     "wiped": true, "runs": [
      {"step": "charge", "station": "charger", "outcome": "passed", "cents": 5},
      {"step": "wipe", "station": "wiper", "outcome": "passed", "cents": 150},
      {"step": "sound", "station": "old-rig", "outcome": "passed", "cents": 30},
      {"step": "board", "station": "old-rig", "outcome": "passed", "cents": 200}
    ], "dropped": [{"step": "cosmetic", "reason": "cannot_repay_cost"}]}
  ], "unfinished": [
    {"serial": "T2", "model": "pro", "waiting_for": "cosmetic", "reason": "out_of_time",
     "possible_grades": ["A", "B"], "wiped": true, "runs": [
      {"step": "charge", "station": "charger", "outcome": "passed", "cents": 5},
      {"step": "wipe", "station": "wiper", "outcome": "passed", "cents": 150},
      {"step": "sound", "station": "old-rig", "outcome": "passed", "cents": 30},
      {"step": "board", "station": "old-rig", "outcome": "passed", "cents": 200}
    ]}
  ], "stations_out_of_service": []}
  `

test "today's prices decide, even for a report from an older program and plan" with scenarios {
  plan = carry_plan.replace(`"A": 32000`, `"A": 24500`).replace(`"A": 3000`, `"A": 3200`)
  with_files(plan, "serial,model\nT1,kids\nT2,pro\n", all_pass, () => {
    expect_carried(old_report, speed: 1000, exit_code: 0, """
      T1 kids, wiped, 4 carried: A resale 3200c
        charger charge passed 5c
        wiper wipe passed 150c
        old-rig sound passed 30c
        old-rig board passed 200c
        rig cosmetic passed 600c
      T2 pro, wiped, 4 carried: B resale 24000c
        charger charge passed 5c
        wiper wipe passed 150c
        old-rig sound passed 30c
        old-rig board passed 200c
        dropped cosmetic cannot_repay_cost
      """)
  })
}

test "a grade or a wipe that the runs don't show isn't believed" with scenarios {
  never_wiped = Graded {
    ..graded_kids_tablet("T1"),
    runs: [charge_passed, Run { ..wipe_passed, outcome: :interrupted }],
    dropped: [],
  }

  overgraded = Graded {
    serial: "T2",
    model: "pro",
    grade: "A",
    outlet: :resale,
    value_cents: 32000,
    wiped: true,
    carried_runs: 2,
    runs: [charge_passed, wipe_passed, board_failed],
    dropped: [],
  }

  earlier = report_json([never_wiped, overgraded], stations_out_of_service: ["wiper"])
  with_files(carry_plan, "serial,model\nT1,kids\nT2,pro\n", `{"defects": {"T1": ["wipe"]}}`, () => {
    expect_carried(earlier, speed: 1000, exit_code: 0, """
      T1 kids, not wiped, 2 carried: salvage parts 400c
        charger charge passed 5c
        wiper wipe interrupted 150c
        wiper wipe failed 150c
        dropped board cannot_change_grade
        dropped cosmetic cannot_change_grade
      T2 pro, wiped, 3 carried: salvage parts 3500c
        charger charge passed 5c
        wiper wipe passed 150c
        rig board failed 250c
        dropped cosmetic cannot_change_grade
      """)
  })
}

test "a tablet that has changed its model is refused" with scenarios {
  with_files(carry_plan, "serial,model\nT1,kids\nT2,kids\nT3,pro\n", all_pass, () => {
    write_file("earlier", short_shift_report())
    expect_refusal(
      "{quiet_inputs} --carry-over earlier",
      `earlier: "T2" is a "pro", but the pallet has it as a "kids"`,
    )
  })
}

test "a wipe that passed after it had failed is refused" with scenarios {
  runs = [charge_passed, Run { ..wipe_passed, outcome: :failed }, wipe_passed]
  wiped_twice = Unfinished { ..waiting_for_board("T3"), runs }
  earlier = report_json([graded_kids_tablet("T1")], [waiting_for_cosmetic("T2"), wiped_twice])
  with_files(carry_plan, "serial,model\nN1,pro\n", all_pass, () => {
    write_file("earlier", earlier)
    expect_refusal(
      "{quiet_inputs} --carry-over earlier",
      `earlier: "T3" has a run of "wipe" after its pass or failure`,
    )
  })
}

test "a report that was cut short is refused" with scenarios {
  with_files(carry_plan, "serial,model\nT1,kids\n", all_pass, () => {
    write_file("earlier", short_shift_report().cut_text(` "board"`).0)
    expect_refusal(
      "{quiet_inputs} --carry-over earlier",
      "earlier: isn't a whole report: must be JSON, but ends too soon",
    )
  })
}

test "without the option, each row has a carried_runs of 0, between wiped and runs" with scenarios {
  with_files(quick_plan.to_json(), one_tablet, each(dead_rig, all_pass), () => {
    lines = run_command(inputs).stdout.lines().map(line => line.trim()).join(" ")
    expect lines.contains(`"wiped": true, "carried_runs": 0, "runs": [`)
  })
}

test "the first shift's script will do for finishing its leftovers" with scenarios {
  salvaged = Graded {
    serial: "T1",
    model: "pro",
    grade: "salvage",
    outlet: :parts,
    value_cents: 3500,
    wiped: true,
    runs: [charge_passed, wipe_passed, board_failed],
    dropped: [Dropped { step: "cosmetic", reason: :cannot_change_grade }],
  }

  earlier = report_json([salvaged], [waiting_for_cosmetic("T2")])
  script = `{"defects": {"T1": ["board"], "T2": ["cosmetic"]}}`
  with_files(carry_plan, "serial,model\n", script, () => {
    expect_carried(earlier, speed: 1000, exit_code: 0, """
      T2 pro, wiped, 3 carried: B resale 24000c
        charger charge passed 5c
        wiper wipe passed 150c
        rig board passed 250c
        rig cosmetic failed 600c
      """)
  })
}

// Every step takes 200 seconds.
fn even_plan() -> Text {
  carry_plan.replace(": 100}", ": 200}").replace(": 300}", ": 200}")
}

test "ditto marks that would hide a tablet are refused" with scenarios {
  pallet = "serial,model,note\nT1,pro,cracked\nT2,pro,\"\nT3,pro,\"\nT4,pro,ok\n"
  with_files(even_plan(), pallet, all_pass, () => {
    expect_refusal(
      quiet_inputs,
      "pallet: a cell that begins on line 3 has a line break in it (look for a stray quote)",
    )
  })
}

test "a line break in a column's name is refused" with scenarios {
  pallet = "serial,model,\"note\r\nT1,pro,10\"\r\nT2,pro,ok\r\n"
  with_files(even_plan(), pallet, all_pass, () => {
    expect_refusal(
      quiet_inputs,
      "pallet: a cell that begins on line 1 has a line break in it (look for a stray quote)",
    )
  })
}

test "a second report to carry over is refused" with scenarios {
  with_files(even_plan(), "serial,model\n", all_pass, () => {
    write_file("a", report_json(unfinished: [waiting_for_wipe("A1")]))
    write_file("b", report_json(unfinished: [waiting_for_wipe("B1")]))
    expect_refusal(
      "{quiet_inputs} --carry-over=a --carry-over b",
      "--carry-over can be given only once",
    )
  })
}

test "a serial that ends in a no-break space isn't taken for another tablet" with scenarios {
  with_files(even_plan(), "serial,model\nT1\u{a0},pro\n", all_pass, () => {
    write_file("earlier", report_json(unfinished: [waiting_for_wipe("T1")]))
    message =
      "the serial \"T1\u{a0}\" has U+00A0 in it, but may only have characters from space to ~"
    expect_refusal("{quiet_inputs} --carry-over earlier", "pallet: {message}")
  })
}

test "a zero-width space is refused even in the row of a tablet that has left" with scenarios {
  leftovers = [waiting_for_cosmetic("T2"), waiting_for_board("T3")]
  printed = report_json([graded_kids_tablet("T\u{200b}1")], leftovers)

  // The JSON may have the character itself, or its escape.
  earlier = each(printed, printed.replace("\u{200b}", `\u200b`))
  with_files(carry_plan, "serial,model\nT1,kids\n", all_pass, () => {
    write_file("earlier", earlier)
    expect_refusal(
      "{quiet_inputs} --carry-over earlier",
      "earlier: the serial \"T\u{200b}1\" has U+200B in it, but may only have characters from space to ~",
    )
  })
}

test "other cells may have any character, and a pallet a byte-order mark" with scenarios {
  pallet = "\u{feff}serial,model,note\r\n"
    + "T 1~,pro,\"écran rayé,\u{a0}10\"\" case\"\r\n"
    + "T2,bébé,\"\"\"\"\r\n"
    + "\"T,3\",pro,\"\"\"\"\r\n"
  with_files(even_plan().replace("kids", "bébé"), pallet, all_pass, () => {
    expect_report(speed: 1000, exit_code: 0, """
      T 1~ pro, wiped: A resale 32000c
        charger charge passed 5c
        wiper wipe passed 150c
        rig board passed 250c
        rig cosmetic passed 600c
      T2 bébé, wiped: B resale 2500c
        charger charge passed 5c
        wiper wipe passed 150c
        rig board passed 250c
        dropped cosmetic cannot_repay_cost
      T,3 pro, wiped: A resale 32000c
        charger charge passed 5c
        wiper wipe passed 150c
        rig board passed 250c
        rig cosmetic passed 600c
      """)
  })
}
