// Carrying over the report of an earlier shift.
import server/scenarios { run_command, start_command, wait, write_file }
import /src/report { Dropped, Graded, Unfinished }
import /src/runs { Run }
import ./command { expect_carried, expect_refusal, inputs, quiet_inputs, read_report, with_files }
import ./plans {
  Effort, Plan, TestEntry, all_pass, board, charge, cosmetic, dead_rig, example_with_shift,
  no_tablets, one_tablet, quick_plan, rig_errors, wipe,
}
import ./reports {
  board_failed, board_passed, charge_passed, graded_kids_tablet, report_json, waiting_for_board,
  waiting_for_cosmetic, wipe_passed,
}

// The rig is the slowest station, so a short shift ends with tablets waiting for it.
const slow_rig_plan = Plan {
  charge: Effort { ..charge, seconds: 100 },
  wipe: Effort { ..wipe, seconds: 100 },
  tests: [TestEntry { ..board, seconds: 300 }, cosmetic],
}

fn short_shift_report() -> Text {
  report_json([graded_kids_tablet("T1")], [waiting_for_cosmetic("T2"), waiting_for_board("T3")])
}

test "the same pallet is resumed" with scenarios {
  pallet = "serial,model\nT1,kids\nT2,pro\nT3,pro\n"
  with_files(slow_rig_plan.to_json(), pallet, `{"defects": {"T3": ["cosmetic"]}}`, () => {
    expect_carried(short_shift_report(), speed: 1000, exit_code: 0, """
      T1 kids, wiped, 3 carried: B resale 2500c
        charger charge passed 5c
        wiper wipe passed 150c
        rig board passed 250c
        dropped cosmetic cannot_repay_cost
      T2 pro, wiped, 3 carried: A resale 32000c
        charger charge passed 5c
        wiper wipe passed 150c
        rig board passed 250c
        rig cosmetic passed 600c
      T3 pro, wiped, 2 carried: B resale 24000c
        charger charge passed 5c
        wiper wipe passed 150c
        rig board passed 250c
        rig cosmetic failed 600c
      """)
  })
}

test "leftovers go ahead of a new pallet" with scenarios {
  plan = Plan { ..slow_rig_plan, shift_seconds: 990 }
  with_files(plan.to_json(), "serial,model\nN1,pro\n", `{"defects": {"T2": ["cosmetic"]}}`, () => {
    expect_carried(short_shift_report(), speed: 500, exit_code: 1, """
      T2 pro, wiped, 3 carried: B resale 24000c
        charger charge passed 5c
        wiper wipe passed 150c
        rig board passed 250c
        rig cosmetic failed 600c
      T3 pro, wiped, 2 carried: A resale 32000c
        charger charge passed 5c
        wiper wipe passed 150c
        rig board passed 250c
        rig cosmetic passed 600c
      N1 pro, wiped: board out_of_time, may be A B salvage
        charger charge passed 5c
        wiper wipe passed 150c
      """)
  })
}

test "an empty pallet finishes the leftovers, whose faults start afresh" with scenarios {
  errors = List.filled(6, Run { ..board_passed, outcome: :station_error })
  stranded = ["T1", "T2"].map(serial => Unfinished {
    ..waiting_for_board(serial),
    model: "kids",
    reason: :station_faults,
    runs: [charge_passed, wipe_passed] + errors,
  })

  plan = Plan { ..slow_rig_plan, shift_seconds: 880 }
  with_files(plan.to_json(), no_tablets, rig_errors(1), () => {
    expect_carried(report_json(unfinished: stranded), speed: 500, exit_code: 1, """
      T1 kids, wiped, 8 carried: B resale 2500c
        charger charge passed 5c
        wiper wipe passed 150c
        rig board station_error 250c x7
        rig board passed 250c
        dropped cosmetic cannot_repay_cost
      T2 kids, wiped, 8 carried: board out_of_time, may be A B salvage
        charger charge passed 5c
        wiper wipe passed 150c
        rig board station_error 250c x6
      """)
  })
}

test "a shift that's stopped loses nothing that was carried over" with scenarios {
  pallet = "serial,model\na,slate-pro\n"
  with_files(pallet: pallet, script: all_pass, () => {
    first = start_command(inputs)
    wait(25m)
    first.signal(:int)
    expect first.wait_for_exit(1s) == 130
    write_file("earlier", first.stdout())

    write_file("pallet", no_tablets)
    second = start_command("{inputs} --carry-over earlier")
    wait(5m)
    second.signal(:term)
    expect second.wait_for_exit(1s) == 143

    row = read_report(second.stdout()).unfinished[0]
    expect row.runs[..row.carried_runs] == read_report(first.stdout()).unfinished[0].runs
    expect row.runs.map(run => run.outcome) == [:passed, :interrupted, :interrupted]
  })
}

// This is written out as an older program printed it, so that it doesn't follow today's types.
const old_report = `
  {"graded": [
    {"serial": "T1", "model": "kids", "grade": "B", "outlet": "resale", "value_cents": 2500,
     "wiped": true, "runs": [
      {"step": "charge", "station": "charger", "outcome": "passed", "cents": 5},
      {"step": "wipe", "station": "wiper", "outcome": "passed", "cents": 150},
      {"step": "sound", "station": "old-rig", "outcome": "passed", "cents": 30},
      {"step": "board", "station": "old-rig", "outcome": "passed", "cents": 200}
    ], "dropped": [{"step": "cosmetic", "reason": "cannot_repay_cost"}]}
  ], "unfinished": [
    {"serial": "T2", "model": "pro", "waiting_for": "cosmetic", "reason": "out_of_time",
     "possible_grades": ["A", "B"], "wiped": true, "runs": [
      {"step": "charge", "station": "charger", "outcome": "passed", "cents": 5},
      {"step": "wipe", "station": "wiper", "outcome": "passed", "cents": 150},
      {"step": "sound", "station": "old-rig", "outcome": "passed", "cents": 30},
      {"step": "board", "station": "old-rig", "outcome": "passed", "cents": 200}
    ]}
  ], "stations_out_of_service": []}
  `

test "today's prices decide, even for a report from an older program and plan" with scenarios {
  plan = Plan {
    ..slow_rig_plan,
    values: [("pro", [24500, 24000, 3500]), ("kids", [3200, 2500, 400])],
  }

  with_files(plan.to_json(), "serial,model\nT1,kids\nT2,pro\n", all_pass, () => {
    expect_carried(old_report, speed: 1000, exit_code: 0, """
      T1 kids, wiped, 4 carried: A resale 3200c
        charger charge passed 5c
        wiper wipe passed 150c
        old-rig sound passed 30c
        old-rig board passed 200c
        rig cosmetic passed 600c
      T2 pro, wiped, 4 carried: B resale 24000c
        charger charge passed 5c
        wiper wipe passed 150c
        old-rig sound passed 30c
        old-rig board passed 200c
        dropped cosmetic cannot_repay_cost
      """)
  })
}

test "a grade or a wipe that the runs don't show isn't believed" with scenarios {
  never_wiped = Graded {
    ..graded_kids_tablet("T1"),
    runs: [charge_passed, Run { ..wipe_passed, outcome: :interrupted }],
    dropped: [],
  }

  overgraded = Graded {
    serial: "T2",
    model: "pro",
    grade: "A",
    outlet: :resale,
    value_cents: 32000,
    wiped: true,
    carried_runs: 2,
    runs: [charge_passed, wipe_passed, board_failed],
    dropped: [],
  }

  earlier = report_json([never_wiped, overgraded], stations_out_of_service: ["wiper"])
  script = `{"defects": {"T1": ["wipe"]}}`
  with_files(slow_rig_plan.to_json(), "serial,model\nT1,kids\nT2,pro\n", script, () => {
    expect_carried(earlier, speed: 1000, exit_code: 0, """
      T1 kids, not wiped, 2 carried: salvage parts 400c
        charger charge passed 5c
        wiper wipe interrupted 150c
        wiper wipe failed 150c
        dropped board cannot_change_grade
        dropped cosmetic cannot_change_grade
      T2 pro, wiped, 3 carried: salvage parts 3500c
        charger charge passed 5c
        wiper wipe passed 150c
        rig board failed 250c
        dropped cosmetic cannot_change_grade
      """)
  })
}

test "without the option, each row has a carried_runs of 0, between wiped and runs" with scenarios {
  with_files(quick_plan.to_json(), one_tablet, each(dead_rig, all_pass), () => {
    lines = run_command(inputs).stdout.lines().map(line => line.trim()).join(" ")
    expect lines.contains(`"wiped": true, "carried_runs": 0, "runs": [`)
  })
}

test "the progress and the cost are this shift's, and the other figures the whole report's"
    with scenarios {
  pallet = "serial,model\na,slate-pro\nb,slate-kids\nc,slate-pro\n"
  with_files(example_with_shift(2990), pallet, all_pass, () => {
    write_file("earlier", run_command(inputs).stdout)

    // There's only time for the wipe that c is waiting for.
    write_file("plan", example_with_shift(700))
    ended = run_command("{inputs} --carry-over earlier")
    lines = ended.stderr.lines()
    expect ended.exit_code == 1
    expect lines[0].starts_with("0:10:00 wiper-") and lines[0].ends_with(": c wipe passed")
    expect lines[1..].join("\n") == """
      2 for resale, 0 for repair, 0 for parts, 1 unfinished
      the graded tablets are worth 34500 cents, and the shift cost 150
      """
  })
}

test "the first shift's script will do for finishing its leftovers" with scenarios {
  salvaged = Graded {
    serial: "T1",
    model: "pro",
    grade: "salvage",
    outlet: :parts,
    value_cents: 3500,
    wiped: true,
    runs: [charge_passed, wipe_passed, board_failed],
    dropped: [Dropped { step: "cosmetic", reason: :cannot_change_grade }],
  }

  earlier = report_json([salvaged], [waiting_for_cosmetic("T2")])
  script = `{"defects": {"T1": ["board"], "T2": ["cosmetic"]}}`
  with_files(slow_rig_plan.to_json(), no_tablets, script, () => {
    expect_carried(earlier, speed: 1000, exit_code: 0, """
      T2 pro, wiped, 3 carried: B resale 24000c
        charger charge passed 5c
        wiper wipe passed 150c
        rig board passed 250c
        rig cosmetic failed 600c
      """)
  })
}

test "the script may give defects to a tablet that has left, but not to an unknown one"
    with scenarios {
  with_files(() => {
    write_file("earlier", run_command(inputs).stdout)
    write_file("pallet", no_tablets)
    ended = run_command("{inputs} --carry-over earlier")
    expect ended.exit_code == 0 and read_report(ended.stdout).graded.is_empty()

    write_file("script", `{"defects": {"P-1009": ["wipe"]}}`)
    expect_refusal(
      "{inputs} --carry-over earlier",
      `script: "P-1009" has defects, but isn't on the pallet`,
    )

    write_file("script", `{"defects": {"P-1002": ["wip"]}}`)
    expect_refusal(
      "{inputs} --carry-over earlier",
      `script: the tablet "P-1002" lists "wip", which isn't a step in the plan`,
    )
  })
}

test "a tablet that has changed its model is refused" with scenarios {
  with_files(slow_rig_plan.to_json(), "serial,model\nT1,kids\nT2,kids\nT3,pro\n", all_pass, () => {
    write_file("earlier", short_shift_report())
    expect_refusal(
      "{quiet_inputs} --carry-over earlier",
      `earlier: "T2" is a "pro", but the pallet has it as a "kids"`,
    )
  })
}

test "a wipe that passed after it had failed is refused" with scenarios {
  runs = [charge_passed, Run { ..wipe_passed, outcome: :failed }, wipe_passed]
  wiped_twice = Unfinished { ..waiting_for_board("T3"), runs }
  earlier = report_json([graded_kids_tablet("T1")], [waiting_for_cosmetic("T2"), wiped_twice])
  with_files(slow_rig_plan.to_json(), "serial,model\nN1,pro\n", all_pass, () => {
    write_file("earlier", earlier)
    expect_refusal(
      "{quiet_inputs} --carry-over earlier",
      `earlier: "T3" has a run of "wipe" after its pass or failure`,
    )
  })
}

test "a report that was cut short is refused" with scenarios {
  with_files(slow_rig_plan.to_json(), "serial,model\nT1,kids\n", all_pass, () => {
    write_file("earlier", short_shift_report().cut_text(` "board"`).0)
    expect_refusal(
      "{quiet_inputs} --carry-over earlier",
      "earlier: isn't a whole report: must be JSON, but ends too soon",
    )
  })
}

test "a report that can't be read is refused" with scenarios {
  with_files(() => {
    expect_refusal("{inputs} --carry-over nowhere", "nowhere: no such file or folder")
  })
}
