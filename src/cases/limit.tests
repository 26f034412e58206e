// The spending limit.
import server/scenarios { run_command, start_command, wait, write_file }
import /src/report { Unfinished }
import /src/runs { Run }
import /src/samples { plan_text }
import ./command {
  expect_carried, expect_refusal, expect_report, grades, inputs, quiet_inputs, read_report,
  with_files,
}
import ./plans {
  Plan, TestEntry, all_pass, board, cosmetic, mixed_pallet, one_tablet, repair, resale, rig_errors,
  salvage, two_tablets,
}
import ./reports { charge_passed, report_json, waiting_for_board, wipe_passed }

fn plan_with_limit(cents: Int) -> Text { Plan { spending_limit_cents: cents }.to_json() }

const bad_board = `{"defects": {"T3": ["board"]}}`

const others_on_mixed_pallet = """
  T2 kids, wiped: B resale 2500c
    charger charge passed 5c
    wiper wipe passed 150c
    rig board passed 250c
    dropped cosmetic cannot_repay_cost
  T3 pro, wiped: salvage parts 3500c
    charger charge passed 5c
    wiper wipe passed 150c
    rig board failed 250c
    dropped cosmetic cannot_change_grade
  """

test "a grade that's a cent over the limit is dropped" with scenarios {
  with_files(plan_with_limit(1004), mixed_pallet, bad_board, () => {
    expect_report(speed: 1000, exit_code: 0, """
      T1 pro, wiped: B resale 24000c
        charger charge passed 5c
        wiper wipe passed 150c
        rig board passed 250c
        dropped cosmetic over_limit
      {others_on_mixed_pallet}
      """)
  })
}

test "a grade that uses up the limit exactly is reached" with scenarios {
  with_files(plan_with_limit(1005), one_tablet, all_pass, () => {
    expect_report(speed: 1000, exit_code: 0, """
      T1 pro, wiped: A resale 32000c
        charger charge passed 5c
        wiper wipe passed 150c
        rig board passed 250c
        rig cosmetic passed 600c
      """)
  })
}

test "a limit of 0 still allows the mandatory steps and a free test" with scenarios {
  plan = Plan {
    spending_limit_cents: 0,
    tests: [
      TestEntry { name: "battery", cents: 40, mandatory: true },
      TestEntry { name: "label", cents: 0 },
      board,
    ],
    grades: [resale("B", ["battery", "board"]), repair("fixable", ["label"]), salvage],
    values: [("pro", [24000, 11000, 3500])],
  }

  with_files(plan.to_json(), two_tablets, `{"defects": {"T2": ["charge"]}}`, () => {
    expect_report(speed: 1000, exit_code: 0, """
      T1 pro, wiped: fixable repair 11000c
        charger charge passed 5c
        wiper wipe passed 150c
        rig battery passed 40c
        rig label passed 0c
        dropped board over_limit
      T2 pro, not wiped: salvage parts 3500c
        charger charge failed 5c
        dropped wipe would_not_charge
        dropped battery would_not_charge
        dropped label would_not_charge
        dropped board would_not_charge
      """)
  })
}

test "only the grades that fit choose the next test" with scenarios {
  plan = Plan {
    spending_limit_cents: 600,
    tests: [
      TestEntry { name: "screen", cents: 120 },
      TestEntry { name: "camera", cents: 90 },
      TestEntry { name: "board", cents: 400 },
      cosmetic,
    ],
    grades: [
      resale("A", ["screen", "cosmetic"]),
      resale("B", ["screen", "camera"]),
      repair("fixable", ["board"]),
      salvage,
    ],
    values: [("pro", [32000, 24000, 11000, 3500])],
  }

  with_files(plan.to_json(), two_tablets, `{"defects": {"T2": ["camera"]}}`, () => {
    expect_report(speed: 1000, exit_code: 0, """
      T1 pro, wiped: B resale 24000c
        charger charge passed 5c
        wiper wipe passed 150c
        rig camera passed 90c
        rig screen passed 120c
        dropped board cannot_change_grade
        dropped cosmetic over_limit
      T2 pro, wiped: salvage parts 3500c
        charger charge passed 5c
        wiper wipe passed 150c
        rig camera failed 90c
        dropped screen over_limit
        dropped board over_limit
        dropped cosmetic over_limit
      """)
  })
}

test "a negative limit is refused" with scenarios {
  with_files(plan_with_limit(-1), one_tablet, all_pass, () => {
    expect_refusal(quiet_inputs, `plan: "spending_limit_cents": must be at least 0`)
  })
}

test "tries that faulted are listed with their cents, even past the limit" with scenarios {
  with_files(plan_with_limit(1005), one_tablet, rig_errors(2), () => {
    expect_report(speed: 1000, exit_code: 0, """
      T1 pro, wiped: A resale 32000c
        charger charge passed 5c
        wiper wipe passed 150c
        rig board station_error 250c x2
        rig board passed 250c
        rig cosmetic passed 600c
      """)
  })
}

// In the example's plan, grade A costs just this much on a sound tablet.
const example_with_tight_limit =
  plan_text.replace(`"charge":`, `"spending_limit_cents": 1255, "charge":`)

test "a fault doesn't put a grade over the limit" with scenarios {
  script = each(
    `{"faults": [{"station": "rig-1", "kind": "error", "last_job": 3}]}`,
    `{"faults": [{"station": "rig-1", "kind": "hang", "last_job": 3}]}`,
  )

  with_files(example_with_tight_limit, "serial,model\na,slate-pro\n", script, () => {
    findings = read_report(run_command(inputs).stdout)
    expect grades(findings) == "a=A" and findings.graded[0].runs.sum(run => run.cents) > 1255
  })
}

test "stopping a shift doesn't put a grade over the limit in the next" with scenarios {
  with_files(example_with_tight_limit, "serial,model\na,slate-pro\n", all_pass, () => {
    first = start_command(inputs)
    wait(25m)
    first.signal(:int)
    expect first.wait_for_exit(1s) == 130
    write_file("earlier", first.stdout())

    findings = read_report(run_command("{inputs} --carry-over earlier").stdout)
    expect grades(findings) == "a=A" and findings.graded[0].runs[1].outcome is :interrupted
  })
}

test "carried runs count toward the limit at what was paid then" with scenarios {
  runs = [charge_passed, Run { ..wipe_passed, cents: 400 }]
  earlier = report_json(unfinished: [Unfinished { ..waiting_for_board("T1"), runs }])
  with_files(plan_with_limit(1005), "serial,model\nT2,pro\n", all_pass, () => {
    expect_carried(earlier, speed: 1000, exit_code: 0, """
      T1 pro, wiped, 2 carried: B resale 24000c
        charger charge passed 5c
        wiper wipe passed 400c
        rig board passed 250c
        dropped cosmetic over_limit
      T2 pro, wiped: A resale 32000c
        charger charge passed 5c
        wiper wipe passed 150c
        rig board passed 250c
        rig cosmetic passed 600c
      """)
  })
}

test "carrying a report over with a higher limit brings more tests" with scenarios {
  with_files(plan_with_limit(1004), mixed_pallet, bad_board, () => {
    earlier = run_command(inputs).stdout
    write_file("plan", plan_with_limit(2000))
    expect_carried(earlier, speed: 1000, exit_code: 0, """
      T1 pro, wiped, 3 carried: A resale 32000c
        charger charge passed 5c
        wiper wipe passed 150c
        rig board passed 250c
        rig cosmetic passed 600c
      {others_on_mixed_pallet.replace("wiped:", "wiped, 3 carried:")}
      """)
  })
}
