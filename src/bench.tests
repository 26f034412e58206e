import ./samples { carried_tablet, example_plan, tablets }

// The example plan's stations.
const charger = 0
const other_charger = 1
const wiper = 2
const rig = 4
const other_rig = 5

fn Bench.begin(edit self, station: Size, time_left: Duration = 8h) -> Text {
  job = @start(station, time_left) else return "idle"
  "{job.serial} {job.step.name}"
}

// Runs a station's next jobs with these outcomes, and lists their tablets.
fn Bench.work(edit self, station: Size, outcomes: [Outcome], time_left: Duration = 8h) -> Text {
  var serials = List<Text>()
  for outcome in outcomes {
    job = @start(station, time_left) else break
    serials.push(job.serial)
    _ = @finish(station, outcome, time_left)
  }

  serials.join(" ")
}

test "stations share the tablets, and take the earliest that's waiting" {
  var bench = Bench.new(example_plan(), tablets(3))
  expect bench.begin(wiper) == "idle"
  expect bench.begin(charger) == "T1 charge" and bench.begin(other_charger) == "T2 charge"

  _ = bench.finish(other_charger, :passed, 8h)
  _ = bench.finish(charger, :passed, 8h)
  expect bench.work(wiper, [:passed, :passed, :passed]) == "T1 T2"

  // T1's later tests go ahead of T2's first.
  expect bench.work(rig, [:passed, :passed, :passed, :passed]) == "T1 T1 T1 T2"
}

test "a step starts only if it can end within the shift" {
  var bench = Bench.new(example_plan(), tablets(1))
  expect bench.begin(charger, 20m - 1s) == "idle" and bench.is_done(20m - 1s)
  expect not bench.is_done(20m) and bench.begin(charger, 20m) == "T1 charge"
  expect not bench.is_done(0s)
}

test "a step that has faulted waits for another station, even a busy one" {
  var bench = Bench.new(example_plan(), tablets(3))
  expect bench.begin(charger) == "T1 charge" and bench.begin(other_charger) == "T2 charge"
  _ = bench.finish(charger, each(Outcome.station_error, :no_answer), 8h)
  expect bench.work(charger, [:passed, :passed]) == "T3"

  _ = bench.finish(other_charger, :passed, 8h)
  expect bench.begin(other_charger) == "T1 charge"
}

test "two stations take turns at a step, until each has faulted six times" {
  var bench = Bench.new(example_plan(), tablets(1))
  faults = List.filled(4, each(Outcome.station_error, :no_answer))
  expect bench.work(charger, faults) == "T1"
  expect bench.work(other_charger, faults) == "T1 T1"
  expect bench.work(charger, faults) == "T1 T1"
  expect not bench.is_stranded(bench.units[0]) and not bench.is_done(8h)

  expect bench.work(other_charger, faults) == "T1"
  expect bench.is_stranded(bench.units[0]) and not bench.is_done(8h)

  for time_left in [8h - 10m, 8h - 20m, 8h - 30m] {
    expect bench.work(charger, faults, time_left) == "T1"
    expect bench.work(other_charger, faults, time_left) == "T1"
  }

  expect bench.is_stranded(bench.units[0]) and bench.is_done(8h - 30m)
  expect bench.out_of_service().is_empty()
}

// Only this rig tests the board, which T1 and T2 both wait for.
fn bench_at_the_board() -> Bench {
  var bench = Bench.new(example_plan(), tablets(2))
  for station in [charger, wiper, other_rig] {
    expect bench.work(station, [:passed, :passed]) == "T1 T2"
  }

  expect bench.units.all(unit => unit.next_step()?.name == "board")
  bench
}

test "after three faults, a station leaves a step alone for ten minutes, and takes others" {
  var bench = bench_at_the_board()
  expect bench.work(rig, [:no_answer, :no_answer, :no_answer, :failed]) == "T1 T1 T1 T2"
  expect bench.time_to_rest_end(rig, 8h) == 10m
  expect bench.begin(rig, 8h - 10m + 1us) == "idle"
  expect bench.begin(rig, 8h - 10m) == "T1 board"
}

test "a rest is worth waiting for only if the step would then fit" {
  var bench = bench_at_the_board()
  (time_left, is_done) = each((14m, false), (14m - 1us, true))
  _ = bench.work(rig, [:no_answer, :no_answer, :no_answer, :failed], time_left)
  expect bench.is_done(time_left) == is_done
}

test "a station that faults on three tablets in a row is taken out of service" {
  var bench = Bench.new(example_plan(), tablets(4))
  expect bench.work(charger, List.filled(9, Outcome.no_answer)) == "T1 T2 T3"
  expect bench.out_of_service() == ["charger-1"]
  expect bench.work(other_charger, List.filled(9, Outcome.passed)) == "T1 T2 T3 T4"
}

test "a step doesn't wait for a station that's out of service" {
  var bench = Bench.new(example_plan(), tablets(4))
  faults = List.filled(9, Outcome.no_answer)
  expect bench.work(charger, faults) == "T1 T2 T3"
  expect bench.work(other_charger, faults) == "T1 T1 T1 T2 T2 T2 T3"
}

test "any verdict shows that a station still works" {
  var bench = Bench.new(example_plan(), tablets(8))
  verdict = each(Outcome.passed, :failed)
  for _ in 0..4 {
    _ = bench.work(charger, [:station_error, verdict])
    expect bench.work(other_charger, [verdict]) != ""
  }

  expect bench.out_of_service().is_empty()
  expect bench.units.all(unit => unit.results.has("charge"))
}

// The first charger has just gone out of service, with eight hours left.
fn bench_with_a_charger_out() -> Bench {
  var bench = Bench.new(example_plan(), tablets(40))
  expect bench.work(charger, List.filled(9, Outcome.no_answer)) == "T1 T2 T3"
  bench
}

test "a trial is due ten minutes after each fault, and takes a tablet that the rules allow" {
  var bench = bench_with_a_charger_out()
  expect bench.time_to_rest_end(charger, 8h) == 10m
  expect bench.begin(charger, 8h - 10m + 1us) == "idle"
  expect bench.work(charger, [:no_answer, :passed], 8h - 10m) == "T4"

  expect bench.begin(charger, 8h - 20m + 1us) == "idle"
    and bench.begin(charger, 20m - 1us) == "idle"
  expect bench.begin(charger, 8h - 20m) == "T5 charge"

  // A trial that's cut off shows nothing.
  _ = bench.finish(charger, :interrupted, 7h)
  expect bench.out_of_service() == ["charger-1"]
}

test "a verdict on a trial puts the station back in service, with a clean record" {
  var bench = bench_with_a_charger_out()
  verdict = each(Outcome.passed, :failed)
  expect bench.work(charger, [verdict, :no_answer, :no_answer], 7h) == "T4 T5 T6"
  expect bench.out_of_service().is_empty()
  expect bench.work(charger, [:no_answer, :no_answer], 7h) == "T7"
  expect bench.out_of_service() == ["charger-1"]
}

test "a station is out for good after twelve trials in a row have faulted" {
  var bench = bench_with_a_charger_out()
  for trial in 1..=11 {
    expect bench.work(charger, [:no_answer], 8h - trial * 10m) != ""
  }

  // A pass starts the count again.
  expect bench.work(charger, [:passed, :no_answer, :no_answer, :no_answer], 6h) == "T15 T16 T17 T18"
  for trial in 1..=12 {
    expect bench.work(charger, [:no_answer], 6h - trial * 10m) != ""
  }

  expect bench.begin(charger, 1h) == "idle" and bench.out_of_service() == ["charger-1"]
}

test "carried faults don't send a step elsewhere" {
  var bench = Bench.new(example_plan(), [carried_tablet("charge no_answer", "charger-1")])
  expect bench.begin(charger) == "T1 charge"
}

test "a step that faulted six times in an earlier shift gets six more tries" {
  earlier = "charge passed, wipe passed, battery passed" + ", board no_answer".repeat(6)
  var bench = Bench.new(example_plan(), [carried_tablet(earlier, "rig-1")])
  expect not bench.is_stranded(bench.units[0])

  faults = List.filled(9, Outcome.no_answer)
  expect bench.work(rig, faults) == "T1 T1 T1"
  for time_left in [8h - 10m, 8h - 20m, 8h - 30m] {
    expect bench.work(rig, faults, time_left) == "T1"
  }

  expect bench.is_done(8h - 30m)
}
