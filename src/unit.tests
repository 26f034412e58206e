import ./grading { Cents }
import ./samples

fn tablet() -> Unit { Unit.new("T1", "slate", Frozen.of(samples.rules())) }

test "a wipe that isn't confirmed is still owed" {
  var unit = tablet()
  unit.record("charger", :passed)
  unit.record("wiper", each(Outcome.station_error, :no_answer, :interrupted))
  expect unit.next_step()?.name == "wipe"
  expect unit.results == samples.results("charge")
}

test "faults are counted for each station and step" {
  var unit = tablet()
  unit.record("left", :station_error)
  unit.record("left", :no_answer)
  unit.record("right", :interrupted)
  expect unit.faults_at("left") == 2 and unit.faults_at("right") == 0

  unit.record("left", :passed)
  expect unit.faults_at("left") == 0
}

// Gives the tablet these outcomes, until it has a grade.
fn after(outcomes: [Outcome], limit: Cents?) -> Unit {
  var unit = Unit.new("T1", "slate", Frozen.of(samples.limited(limit)))
  for outcome in outcomes {
    if unit.next is :run(_) { unit.record("station", outcome) }
  }

  unit
}

test "faults between the verdicts make no difference" (outcomes: List<Outcome>) {
  verdicts = outcomes.filter(outcome => outcome is :passed | :failed)
  limit: Cents? = each(none, 260, 360, 560)
  expect after(outcomes, limit).next == after(verdicts, limit).next
}

test "a try with no verdict doesn't use up the limit, today or once it's carried over" {
  lost = each(Outcome.station_error, :no_answer, :interrupted)
  unit = after([:passed, lost, :passed, lost, :passed], limit: 360)
  expect unit.spent == 260 and unit.next_step()?.name == "camera"

  carried = Unit.new("T1", "slate", unit.rules, unit.runs)
  expect carried.spent == 260 and carried.next == unit.next
}

test "carried runs count at what was paid, even for a test that the plan lacks" {
  runs = samples.runs("charge passed, wipe passed, sound failed")
  fitting = Unit.new("T1", "slate", Frozen.of(samples.limited(221)), runs)
  expect fitting.spent == 21 and fitting.next_step()?.name == "screen"
  expect Unit.new("T1", "slate", Frozen.of(samples.limited(220)), runs).next is :award(_)
}

test "spending that adds up to more than an Int is over any limit" {
  most = Int.max_value()
  runs = samples.runs("charge passed, wipe passed").map(run => Run { ..run, cents: most })
  expect Unit.new("T1", "slate", Frozen.of(samples.limited(most)), runs).next is :award(_)
}

// What a tablet that's carried over with these runs needs next, or its grade.
fn resumed(runs: Str) -> Text {
  match Unit.new("T1", "slate", Frozen.of(samples.rules()), samples.runs(runs)).next {
    :run(step) => step.name
    :award(grade) => "-> {grade.name}"
  }
}

test resumed {
  ""                                       => "charge"
  "charge no_answer, charge station_error" => "charge"
  "charge failed"                          => "-> parts"
  "charge passed, wipe interrupted"        => "wipe"
  "charge passed, wipe failed"             => "board"
  "charge passed, wipe passed, camera passed" => "screen"
  "charge passed, wipe passed, camera failed, screen passed" => "-> B"
  "charge passed, wipe passed, sound passed, keys failed" => "screen"
}

test "a new run follows the carried ones, whose faults aren't counted" {
  earlier = "charge passed, wipe no_answer, wipe station_error"
  var unit = samples.carried_tablet(earlier, "wiper")
  expect unit.faults_at("wiper") == 0

  unit.record("wiper", :no_answer)
  expect unit.faults_at("wiper") == 1 and unit.carried_runs == 3
  expect unit.runs
    == samples.runs(earlier, "wiper")
      + [Run { step: "wipe", station: "wiper", outcome: :no_answer, cents: 150 }]
}
