import ./runs { Outcome }
import ./samples { example_plan }

// The report on one cheap tablet, whose runs at a station named "s" ended in these ways.
fn report_after(outcomes: [Outcome]) -> Report {
  plan = example_plan()
  var tablet = Unit.new("K1", "slate-kids", plan.models["slate-kids"])
  for outcome in outcomes { tablet.record("s", outcome) }
  of(plan, Bench.new(plan, [tablet]), was_stopped: false)
}

fn dropped(outcomes: [Outcome]) -> Text {
  report_after(outcomes).graded[0].dropped.map(drop => "{drop.step} {drop.reason}").join(", ")
}

test "the report says why each test was dropped" {
  expect dropped(List.filled(5, Outcome.passed))
    == "camera cannot_repay_cost, cosmetic cannot_repay_cost"

  // The battery fails, and a repair is worth 200 cents more than parts, but its test costs 250.
  expect dropped([:passed, :passed, :failed])
    == "board cannot_repay_cost, screen cannot_change_grade, camera cannot_change_grade, "
      + "cosmetic cannot_change_grade"
  expect report_after([:failed]).graded[0].dropped.all(drop => drop.reason is :would_not_charge)
}

// Why a tablet that's carried over with these runs gets no more tests, when it may spend nothing.
fn dropped_at_limit(model: Str, runs: Str) -> Text {
  plan = example_plan()
  rules = Frozen.of(grading.Rules { ..plan.models[model], spending_limit: 0 })
  tablet = Unit.new("T1", model, rules, samples.runs("charge passed, wipe passed, {runs}"))
  row = of(plan, Bench.new(plan, [tablet]), was_stopped: false).graded[0]
  row.dropped.map(drop => "{drop.step} {drop.reason}").join(", ")
}

test "a test is over the limit only if some grade that needs it would have repaid it" {
  // A would repay its last two tests only on the dearer model.
  graded_b = "battery passed, board passed, screen passed"
  expect dropped_at_limit("slate-pro", graded_b) == "camera over_limit, cosmetic over_limit"
  expect dropped_at_limit("slate-kids", graded_b)
    == "camera cannot_repay_cost, cosmetic cannot_repay_cost"

  // B would repay the board, though a repair wouldn't. A is ruled out.
  expect dropped_at_limit("slate-kids", "battery passed, camera failed")
    == "board over_limit, screen over_limit, cosmetic cannot_change_grade"
}

test "a tablet that still holds its data says so" {
  row = report_after([:passed, :failed, :passed]).graded[0]
  expect row.grade == "salvage" and row.value_cents == 400 and not row.wiped
}

test "an unfinished tablet has its runs, and no grade" {
  report = report_after([:passed, :no_answer])
  expect report.graded.is_empty()
  expect report.unfinished == [
    Unfinished {
      serial: "K1",
      model: "slate-kids",
      waiting_for: "wipe",
      reason: :out_of_time,
      possible_grades: ["A", "B", "fixable", "salvage"],
      wiped: false,
      carried_runs: 0,
      runs: [
        Run { step: "charge", station: "s", outcome: :passed, cents: 5 },
        Run { step: "wipe", station: "s", outcome: :no_answer, cents: 150 },
      ],
    },
  ]
}

// Why a tablet is still waiting for its charge, of 20 minutes, after this many faults at each
// charger.
fn reason(shift: Duration, faults: Int, was_stopped: Bool) -> Holdup {
  plan = Plan { ..example_plan(), shift }
  var tablet = samples.carried_tablet("")
  for _ in 0..faults {
    for station in ["charger-1", "charger-2"] { tablet.record(station, :no_answer) }
  }

  of(plan, Bench.new(plan, [tablet]), was_stopped).unfinished[0].reason
}

test "only a station's faults come before a shift that's too short" {
  expect reason(each(20m, 20m - 1s), faults: 3, was_stopped: each(false, true)) is :station_faults
  expect reason(each(20m, 20m - 1s), faults: 2, was_stopped: each(false, true)) is :shift_too_short
  expect reason(20m + 1s, faults: 2, was_stopped: true) is :stopped
  expect reason(20m + 1s, faults: 2, was_stopped: false) is :out_of_time
}

test "a row lists its carried runs first, and counts them" {
  plan = example_plan()
  earlier = "charge passed, wipe passed, sound failed, battery failed"
  var tablet = samples.carried_tablet(earlier)
  waiting = of(plan, Bench.new(plan, [tablet]), was_stopped: false).unfinished[0]
  expect waiting.wiped and waiting.carried_runs == 4 and waiting.runs == samples.runs(earlier)

  tablet.record("s", :passed)
  row = of(plan, Bench.new(plan, [tablet]), was_stopped: false).graded[0]
  expect row.grade == "fixable" and row.carried_runs == 4
  expect row.runs
    == samples.runs(earlier) + [Run { step: "board", station: "s", outcome: :passed, cents: 250 }]
}
