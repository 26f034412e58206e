// Runs the command on generated plans, tablets and faults, and judges its report by the spec's
// words. This uses none of the program's code but main.
import json { Json }
import server/scenarios { CommandResult, run_command, write_file }
import ./cases/plans { Effort, Grade, Plan, Station, TestEntry }
import ./main

// The ranges are narrow, so that a test's cost is often close to what it could add.
type Cost = Int where 0 <= it <= 6
type Value = Int where 0 <= it <= 15

// The charge and the wipe take 17 cents of it.
type Limit = Int where 15 <= it <= 32
type Test = x | y | z
type Step = charge | wipe | x | y | z
type Outlet = resale | repair | parts
type Model = m | n

// `requires` has a flag for each Step, and `values` a value for each Model.
data Tier { outlet: Outlet, requires: [Bool; 5], values: [Value; 2] }
data Tablet { model: Model, defects: Defects }
data Breakdown { station: StationNumber, hangs: Bool, first_job: JobCount, jobs: JobCount? }
type StationNumber = Int where 0 <= it < 5
type JobCount = Int where 1 <= it <= 4
type Defects = List<Step> where it.size <= 2
type Tablets = List<Tablet> where 3 <= it.size <= 6
type Breakdowns = List<Breakdown> where it.size <= 4
type ShortShift = Int where 200 <= it <= 700

data World {
  limit: Limit?,
  costs: [Cost; 3],
  is_mandatory: [Bool; 3],
  tiers: [Tier; 3],
  is_last_resort_repair: Bool,
  last_resort_values: [Value; 2],
  spare_station_steps: [Bool; 5],
}

const charge_cents = 8
const wipe_cents = 9

data Listing is Json { graded: List<Row>, unfinished: List<Row> }

data Row {
  serial: Text,
  model: Model,
  wiped: Bool,
  carried_runs: Size,
  runs: List<Try>,
  grade: Text?,
  outlet: Outlet?,
  value_cents: Int?,
  dropped: List<Drop> = [],
  waiting_for: Step?,
  reason: Text?,
  possible_grades: List<Text> = [],
}

data Try { step: Step, station: Text, outcome: Text, cents: Int }
data Drop { step: Step, reason: Text }

fn flagged(flags: [Bool]) -> List<Step> { Step.all.filter(step => flags[Int(step)]) }
fn number(name: Str) -> Int { name.to_int() else panic("it's named by its number") }
fn Test.step(self) -> Step { Step.from_name(@name) else panic("a test is a step") }

// What a tablet has to pass for this grade.
fn Tier.needs(self) -> List<Step> {
  Step.all.filter(step => @requires[Int(step)] or (step is :wipe and @outlet is :resale))
}

// The grades are named 0 to 3, and the last requires nothing.
fn World.grades(self) -> List<Tier> {
  outlet: Outlet = if @is_last_resort_repair { :repair } else { :parts }
  (copy @tiers[..]) + [Tier { outlet, requires: [false; 5], values: @last_resort_values }]
}

// The stations are named 0 to 4.
fn World.stations(self) -> List<List<Step>> {
  [[:charge, :wipe], [:charge, :wipe], [:x, :y], [:y, :z], flagged(@spare_station_steps)]
}

fn World.cents(self, step: Step) -> Int {
  if Test.from_name(step.name) is some(test) { return @costs[Int(test)] }
  if step is :charge { charge_cents } else { wipe_cents }
}

fn names(steps: [Step]) -> List<Text> { steps.map(step => "{step}") }

fn World.plan(self, shift_seconds: Int) -> Plan {
  var grades = List<Grade>(), stations = List<Station>()
  for at, tier in @grades() {
    grades.push(Grade {
      name: "{at}",
      outlet: tier.outlet.name,
      requires: names(flagged(tier.requires)),
    })
  }

  for at, steps in @stations() { stations.push(Station { name: "{at}", steps: names(steps) }) }

  Plan {
    shift_seconds,
    spending_limit_cents: @limit,
    charge: Effort { cents: charge_cents, seconds: 90 },
    wipe: Effort { cents: wipe_cents, seconds: 70 },
    tests: Test.all.map(test => TestEntry {
      name: test.name,
      cents: @costs[Int(test)],
      seconds: 60,
      mandatory: @is_mandatory[Int(test)],
    }),
    grades,
    values: Model.all.map(
      model => ("{model}", @grades().map(tier => Int(tier.values[Int(model)])))
    ),
    stations,
  }
}

// A tablet's serial is its position in `tablets`.
fn all_serials(tablets: [Tablet]) -> List<Int> { List.filled_by(tablets.size, at => at) }

fn pallet(tablets: [Tablet], serials: [Int]) -> Text {
  var text = "serial,model\n"
  for at in serials { text.add("{at},{tablets[at].model}\n") }
  text
}

data Script is Json { defects: Map<Text, List<Text>>, faults: List<ScriptedFault> }
data ScriptedFault { station: Text, kind: Text, first_job: Int, last_job: Int? }

fn script(tablets: [Tablet], serials: [Int], breakdowns: [Breakdown]) -> Text {
  var defects = Map<Text, List<Text>>()
  for at in serials {
    defects["{at}"] = Set.of(tablets[at].defects.map(defect => "{defect}")).keys()
  }

  faults = breakdowns.map(breakdown => ScriptedFault {
    station: "{breakdown.station}",
    kind: if breakdown.hangs { "hang" } else { "error" },
    first_job: breakdown.first_job,
    last_job: breakdown.jobs.map(jobs => breakdown.first_job + jobs - 1),
  })

  json.encode(Script { defects, faults })
}

fn had(runs: [Try], step: Step, outcome: Str) -> Bool {
  runs.any(run => run.step == step and run.outcome == outcome)
}

fn is_settled(runs: [Try], step: Step) -> Bool {
  had(runs, step, "passed") or had(runs, step, "failed")
}

fn Tier.is_open(self, runs: [Try]) -> Bool { not @needs().any(step => had(runs, step, "failed")) }

fn Try.is_verdict(self) -> Bool { @outcome == "passed" or @outcome == "failed" }

// The steps that passed or failed, in order.
fn Row.route(self) -> List<Step> { @runs.filter(run => run.is_verdict()).map(run => run.step) }

// Whether a tablet with these runs has this many cents left.
fn World.allows(self, runs: [Try], cents: Int) -> Bool {
  limit = @limit else return true
  cents == 0 or runs.filter(run => run.is_verdict()).sum(run => run.cents) + cents <= limit
}

// What the steps that a tablet still needs for this grade would cost.
fn World.still_costs(self, tier: Tier, runs: [Try]) -> Int {
  tier.needs().filter(step => not is_settled(runs, step)).sum(step => @cents(step))
}

// What a tablet is worth on these runs, if it goes on to pass the steps in `luck` as well.
fn World.worth(self, model: Model, runs: [Try], luck: [Step]) -> Int {
  reached = @grades().filter(tier => {
    tier.needs().all(step => had(runs, step, "passed") or luck.has(step))
  })

  reached.map(tier => Int(tier.values[Int(model)])).max() else panic("the last resort is reached")
}

// Every set of steps that the tablet could still pass.
fn futures(runs: [Try]) -> List<List<Step>> {
  var sets: List<List<Step>> = [[]]
  for step in Step.all {
    if not is_settled(runs, step) { sets.append(sets.map(set => set + [step])) }
  }

  sets
}

// The largest difference that passing this test makes, in any future.
fn World.most_added(self, model: Model, runs: [Try], test: Step) -> Int {
  gains = futures(runs).map(luck => {
    @worth(model, runs, luck) - @worth(model, runs, luck.filter(other => other != test))
  })

  gains.max() else panic("there's a future")
}

// The better grades that are still possible, and would repay their tests.
fn World.worthwhile(self, model: Model, runs: [Try]) -> List<Tier> {
  @grades().filter(tier => {
    gain = tier.values[Int(model)] - @worth(model, runs, [])
    tier.is_open(runs) and gain > 0 and gain >= @still_costs(tier, runs)
  })
}

fn World.fits(self, tier: Tier, runs: [Try]) -> Bool { @allows(runs, @still_costs(tier, runs)) }

fn World.check_runs(self, row: Row, tablet: Tablet) {
  expect row.model == tablet.model and row.wiped == had(row.runs, :wipe, "passed")
  for at, run in row.runs {
    earlier = row.runs[..at]
    expect run.outcome != if tablet.defects.has(run.step) { "passed" } else { "failed" }
    expect not is_settled(earlier, run.step)
    expect run.step is :charge or had(earlier, :charge, "passed")
    expect run.step is :charge | :wipe or is_settled(earlier, :wipe)

    // A carried run was judged by the plan of its own day.
    if at < row.carried_runs { continue }
    expect @stations()[number(run.station)].has(run.step) and run.cents == @cents(run.step)

    test = Test.from_name(run.step.name) else continue
    if @is_mandatory[Int(test)] { continue }
    most = @most_added(row.model, earlier, run.step)
    expect most > 0 and @cents(run.step) <= most
    expect @worthwhile(row.model, earlier)
      .any(tier => { tier.needs().has(run.step) and @fits(tier, earlier) })
  }
}

fn World.check_graded(self, row: Row) {
  tier = @grades()[number(row.grade else "")]
  value = Int(tier.values[Int(row.model)])
  expect row.outlet == tier.outlet and row.value_cents == value
  expect tier.needs().all(step => had(row.runs, step, "passed"))
  expect value == @worth(row.model, row.runs, [])
  expect row.dropped.map(drop => drop.step)
    == Step.all.filter(step => not is_settled(row.runs, step))
  if had(row.runs, :charge, "failed") {
    expect row.dropped.all(drop => drop.reason == "would_not_charge")
    return
  }

  expect is_settled(row.runs, :wipe)
  expect Test.all.all(test => not @is_mandatory[Int(test)] or is_settled(row.runs, test.step()))

  // However lucky it was from here, more tests within the limit wouldn't make a profit.
  for luck in futures(row.runs) {
    cost = luck.sum(step => @cents(step))
    expect not @allows(row.runs, cost) or @worth(row.model, row.runs, luck) - cost <= value
  }

  forgone = @worthwhile(row.model, row.runs)
  expect not forgone.any(other => @fits(other, row.runs))

  better =
    @grades().filter(other => other.values[Int(row.model)] > value and other.is_open(row.runs))
  for drop in row.dropped {
    if forgone.any(other => other.needs().has(drop.step)) {
      expect drop.reason == "over_limit"
      continue
    }

    could_lift = better.any(other => other.needs().has(drop.step))
    expect drop.reason == if could_lift { "cannot_repay_cost" } else { "cannot_change_grade" }
  }
}

// `calm` is the same tablet's row after a whole shift with no faults.
fn World.check_unfinished(self, row: Row, calm: Row) {
  expect row.route() + [row.waiting_for else panic("it's waiting")]
    == calm.route().first_items(row.route().size + 1)
  worst_case = @worth(row.model, row.runs, [])
  var possible = List<Text>()
  for at, tier in @grades() {
    if tier.is_open(row.runs) and tier.values[Int(row.model)] >= worst_case {
      possible.push("{at}")
    }
  }

  expect row.possible_grades == possible
  expect row.possible_grades.has(calm.grade else "")
}

// The model's shifts are never stopped.
fn Plan.check_reason(self, row: Row) {
  seconds = match row.waiting_for else panic("it's waiting") {
    :charge => @charge.seconds
    :wipe => @wipe.seconds
    else => @tests.first_where(test => Step.from_name(test.name) == row.waiting_for)?.seconds
      else panic("it's a test")
  }

  if row.reason == "station_faults" { return }
  expect row.reason == if seconds < @shift_seconds { "out_of_time" } else { "shift_too_short" }
}

fn Listing.rows(self) -> List<Row> { @graded + @unfinished }

fn Listing.row(self, serial: Str) -> Row? { @rows().filter(row => row.serial == serial).pop() }

fn serials_of(rows: [Row]) -> List<Int> { rows.map(row => number(row.serial)) }

fn read_listing(output: Str) -> Listing {
  json.decode<Listing>(output) catch _ { panic("there's a report") }
}

// The pallet has the tablets in `listed`, and `earlier` is the report to carry over.
data Shift {
  plan: Plan,
  tablets: List<Tablet>,
  listed: List<Int>,
  breakdowns: List<Breakdown>,
  earlier: Text?,
}

fn Shift.carried(self) -> Listing {
  @earlier.map(report => read_listing(report)) else Listing { graded: [], unfinished: [] }
}

// The tablets that the shift has to report, in order.
fn Shift.serials(self) -> List<Int> {
  serials_of(@carried().unfinished).filter(serial => not @listed.has(serial)) + @listed
}

fn Shift.run(self) -> CommandResult {
  scripted = Set.of(@serials() + serials_of(@carried().graded)).keys()
  write_file("plan", @plan.to_json())
  write_file("pallet", pallet(@tablets, @listed))
  write_file("script", script(@tablets, scripted, @breakdowns))
  write_file("earlier", @earlier else "")
  option = if @earlier is none { "" } else { " --carry-over earlier" }
  run_command("plan pallet script --quiet{option}")
}

fn check_each_listed_once(listing: Listing, serials: [Int]) {
  expect serials_of(listing.rows()).sorted() == serials.sorted()
  for found in [serials_of(listing.graded), serials_of(listing.unfinished)] {
    expect found == serials.filter(serial => found.has(serial))
  }
}

fn check_carried_runs(listing: Listing, carried: Listing) {
  for row in listing.rows() {
    expect row.runs[..row.carried_runs] == (carried.row(row.serial)?.runs else [])
  }
}

// Runs a shift, judges all that needs no other shift to compare with, and returns its report.
fn run_and_check(
  plan: Plan,
  tablets: [Tablet],
  listed: [Int],
  breakdowns: [Breakdown],
  earlier: Text?,
) -> Text {
  shift = Shift { plan, tablets, listed, breakdowns, earlier }
  ended = shift.run()
  listing = read_listing(ended.stdout)
  expect ended.exit_code == if listing.unfinished.is_empty() { 0 } else { 1 }
  check_each_listed_once(listing, shift.serials())
  check_carried_runs(listing, shift.carried())
  for row in listing.unfinished { plan.check_reason(row) }

  ended.stdout
}

// The same, for a shift that has every tablet and carries nothing over.
fn run_and_check_all(plan: Plan, tablets: [Tablet], breakdowns: [Breakdown]) -> Listing {
  read_listing(run_and_check(plan, tablets, all_serials(tablets), breakdowns, none))
}

// `calm` is what a whole shift with no faults makes of the same tablets.
fn World.check_day(self, tablets: [Tablet], listing: Listing, calm: Listing) {
  expect calm.unfinished.is_empty()
  for row in listing.rows() {
    same = calm.row(row.serial) else panic("it's in both shifts")
    @check_runs(row, tablets[number(row.serial)])
    expect (row.grade is none) == listing.unfinished.has(row)
    if row.grade is none {
      @check_unfinished(row, same)
    } else {
      @check_graded(row)
      expect row.grade == same.grade and row.route() == same.route()
    }
  }
}

test "every report obeys the spec, and faults never change a grade" (
  world: World,
  tablets: Tablets,
  breakdowns: Breakdowns,
  short_shift: ShortShift?,
) with scenarios {
  scenarios.run(main.main, autostart: false, () => {
    calm = run_and_check_all(world.plan(28800), tablets, [])
    rough = run_and_check_all(world.plan(short_shift else 28800), tablets, breakdowns)
    world.check_day(tablets, calm, calm)
    world.check_day(tablets, rough, calm)
  })
}

// `is_listed` says which tablets are on the day's pallet.
data Day { seconds: ShortShift, breakdowns: Breakdowns, is_listed: [Bool; 6] }

fn Day.listed(self, tablets: [Tablet]) -> List<Int> {
  all_serials(tablets).filter(at => @is_listed[at])
}

test "several shifts give the grades that one long shift would" (
  world: World,
  tablets: Tablets,
  days: [Day; 3],
) with scenarios {
  scenarios.run(main.main, autostart: false, () => {
    long = run_and_check_all(world.plan(28800), tablets, [])
    var earlier: Text? = none
    for day in days {
      printed = run_and_check(
        world.plan(day.seconds),
        tablets,
        day.listed(tablets),
        day.breakdowns,
        earlier,
      )
      world.check_day(tablets, read_listing(printed), long)
      earlier = printed
    }

    // With an empty pallet and enough time, the leftovers are all finished.
    last = read_listing(run_and_check(world.plan(28800), tablets, [], [], earlier))
    world.check_day(tablets, last, long)
    expect last.unfinished.is_empty()
  })
}

// A shift that's within a second of the time that a test, a wipe or a charge takes.
type Offset = Int where -1 <= it <= 1

test "a shift may be too short for a step, and the next still finishes every tablet" (
  world: World,
  tablets: Tablets,
  first: Day,
  offset: Offset,
) with scenarios {
  scenarios.run(main.main, autostart: false, () => {
    all = all_serials(tablets)
    long = run_and_check_all(world.plan(28800), tablets, [])
    var earlier = run_and_check(world.plan(first.seconds), tablets, all, first.breakdowns, none)
    for seconds in [60, 70, 90, 28800] {
      earlier = run_and_check(world.plan(seconds + offset), tablets, all, [], earlier)
      world.check_day(tablets, read_listing(earlier), long)
    }

    expect read_listing(earlier).unfinished.is_empty()
  })
}

test "after a change of plan, today's decides, and faults still never change a grade" (
  worlds: [World; 2],
  tablets: Tablets,
  days: [Day; 2],
) with scenarios {
  scenarios.run(main.main, autostart: false, () => {
    all = all_serials(tablets)
    earlier = run_and_check(worlds[0].plan(days[0].seconds), tablets, all, days[0].breakdowns, none)

    (world, day) = (worlds[1], days[1])
    listed = day.listed(tablets)
    calm = read_listing(run_and_check(world.plan(28800), tablets, listed, [], earlier))
    rough =
      read_listing(run_and_check(world.plan(day.seconds), tablets, listed, day.breakdowns, earlier))
    world.check_day(tablets, calm, calm)
    world.check_day(tablets, rough, calm)
  })
}
