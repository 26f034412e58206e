import ./bench { Bench }
import ./grading { Cents }
import ./input { Invalid, Name }
import ./pallet
import ./report { Graded, Unfinished }
import ./samples { example_plan }

// Whatever its runs, this row says that the tablet was wiped and is fit for resale.
fn graded(serial: Str, runs: Str, model: Str = "slate-pro") -> Graded {
  Graded {
    serial,
    model,
    grade: "A",
    outlet: :resale,
    value_cents: 1,
    wiped: true,
    carried_runs: 1,
    runs: samples.runs(runs),
    dropped: [],
  }
}

fn unfinished(serial: Str, runs: Str, model: Str = "slate-pro") -> Unfinished {
  Unfinished {
    serial,
    model,
    waiting_for: "sound",
    reason: :station_faults,
    possible_grades: [],
    wiped: true,
    carried_runs: 1,
    runs: samples.runs(runs),
  }
}

fn printed(graded_rows: [Graded], unfinished_rows: [Unfinished]) -> Text {
  Report { graded: graded_rows, unfinished: unfinished_rows, stations_out_of_service: [] }.to_json()
}

// Each of the shift's tablets, with its count of carried runs and its next step. Or the complaint.
fn carry(earlier: Str, serials: Str = "") -> Text {
  listed = "serial,model\n" + serials.words().map(serial => "{serial},slate-pro\n").join("")
  intake = parse(
    earlier,
    example_plan(),
    pallet.parse(listed, example_plan()),
  ) catch Invalid(invalid) {
    return invalid.message
  }

  intake.units
    .map(unit => "{unit.serial} {unit.carried_runs} {unit.next_step()?.name else "graded"}")
    .join(", ")
}

const wiped = "charge passed, wipe passed"

test "leftovers go first, the pallet keeps its order, and other graded tablets have left" {
  earlier = printed(
    [graded("gone", wiped), graded("dead", "charge failed")],
    [unfinished("z", wiped), unfinished("kept", "charge passed"), unfinished("a", "")],
  )

  expect carry(earlier, "new kept dead")
    == "z 2 battery, a 0 charge, new 0 charge, kept 1 wipe, dead 1 graded"
  expect carry(earlier) == "z 2 battery, kept 1 wipe, a 0 charge"
  expect carry(printed([], []), "new") == "new 0 charge"
}

test "only the runs are believed" {
  earlier = printed([graded("a", "charge passed, wipe interrupted")], [unfinished("b", "")])
  expect carry(earlier, "a") == "b 0 charge, a 2 wipe"
}

test "a report from before there were carried runs will do" {
  earlier = printed([graded("a", wiped)], [unfinished("b", wiped)])
  expect carry(earlier.replace(`"carried_runs": 1,`, ""), "a") == "b 2 battery, a 2 battery"
}

type Serial = Name where it.bytes.all(byte => ' ' <= byte <= '~')

test "any name or cost that can be printed is read back" (
  serial: Serial,
  station: Text,
  cents: Cents,
) {
  plan = example_plan()
  runs = [Run { step: "charge", station, outcome: :passed, cents }]
  tablet = Unit.new(serial, "slate-pro", plan.models["slate-pro"], runs)
  earlier = report.of(plan, Bench.new(plan, [tablet]), was_stopped: false).to_json()
  [leftover] = parse(earlier, plan, []).units else panic("it's unfinished")
  expect leftover.serial == serial and leftover.runs == tablet.runs
}

test "a report that's cut short anywhere is refused" {
  earlier = printed([graded("a", "charge failed")], [unfinished("b", "")]).trim()
  for size in 0..earlier.size {
    expect carry(earlier[..size]).starts_with("isn't a whole report")
  }
}

test "a missing list, a missing or unknown field and an unknown outcome are refused" {
  expect carry(`{"graded": [], "stations_out_of_service": []}`)
    == `isn't a whole report: "unfinished": is needed`

  earlier = printed([], [unfinished("a", ""), unfinished("b", wiped)])
  (from, to) = each(
    (`"station": "old",`, ""),
    (`"cents": 7`, `"cents": 7, "note": ""`),
    (`"cents": 7`, `"cents": -7`),
    ("passed", "fine"),
  )

  expect carry(earlier.replace(from, to)).starts_with(`isn't a whole report, in the row for "b": `)
}

test "a serial that's repeated, or that no pallet could have, is refused" {
  earlier = each(
    printed([graded("a", ""), graded("a", "")], []),
    printed([graded("a", "")], [unfinished("a", "")]),
    printed([], [unfinished("a", ""), unfinished("a", "")]),
  )

  expect carry(earlier) == `the serial "a" is listed twice`
  expect carry(printed([], [unfinished("a ", "")]), "a") == `"a " can't be a serial`
}

test "a stray character in any row's serial is refused, with its code" {
  (serial, code) = each(("a\u{a0}", "U+00A0"), ("a\n", "U+000A"), (" \u{200b}é", "U+200B"))
  earlier = each(printed([graded(serial, "")], []), printed([], [unfinished(serial, "")]))
  expect carry(earlier, "a").starts_with("the serial \"{serial}\" has {code} in it")
}

test "a stray character is named first, then a repeat, and then the first row with a mistake" {
  (padded, uncharged) = (graded("a ", ""), graded("b", "wipe passed"))
  expect carry(printed([padded, padded, graded("é", "")], [])).contains("U+00E9")
  expect carry(printed([uncharged, padded, padded], [])) == `the serial "a " is listed twice`
  expect carry(printed([padded, uncharged], [])) == `"a " can't be a serial`
  expect carry(printed([uncharged, padded], [])).ends_with("before a passed charge")
}

test "a tablet's model has to be the pallet's, or have values if it's joining" {
  kids = each(
    printed([graded("a", "", "slate-kids")], []),
    printed([], [unfinished("a", "", "slate-kids")]),
  )
  expect carry(kids, "a") == `"a" is a "slate-kids", but the pallet has it as a "slate-pro"`
  expect carry(printed([], [unfinished("a", "", "slab")]))
    == `"a" is a "slab", which has no values in the plan`
  expect carry(printed([graded("gone", "", "slab")], []), "a") == "a 0 charge"
}

// What's said of these runs, even in the row of a tablet that has left.
fn complaint(runs: Str) -> Text { carry(printed([graded("a", runs)], [])) }

test complaint {
  "charge no_answer, charge passed, wipe failed, x interrupted, y failed, x passed" => ""
  "charge failed, charge passed"               => `"a" has a run of "charge" after its pass or failure`
  "{wiped}, x passed, y passed, x no_answer"   => `"a" has a run of "x" after its pass or failure`
  "wipe passed, charge passed"                 => `"a" has a run of "wipe" before a passed charge`
  "charge failed, wipe interrupted"            => `"a" has a run of "wipe" before a passed charge`
  "charge no_answer, x passed"                 => `"a" has a run of "x" before a passed charge`
  "charge passed, wipe no_answer, x no_answer" => `"a" has a run of "x" before the wipe's pass or failure`
}
