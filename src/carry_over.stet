// Reads an earlier shift's report, and puts its work together with today's pallet.
import json
import ./input { are_distinct, refuse }
import ./plan { Plan }
import ./report { Report }
import ./runs { Run, are_in_order }
import ./serial { is_plain }
import ./unit { Unit }

// All that's believed of a row.
data Row { serial: Str, model: Str, runs: [Run], is_unfinished: Bool }

spec fn Row.says(self, serial: Str, model: Str, runs: [Run]) -> Bool {
  @serial == serial and @model == model and @runs == runs
}

fn rows_of(earlier: Report) -> List<Row> {
  claim result.size == earlier.graded.size + earlier.unfinished.size
  claim every at, row in result { row.is_unfinished == (at >= earlier.graded.size) }
  claim every at, row in earlier.graded { result[at].says(row.serial, row.model, row.runs) }
  claim every at, row in earlier.unfinished {
    result[earlier.graded.size + at].says(row.serial, row.model, row.runs)
  }

  earlier.graded.map(row => Row {
    serial: row.serial,
    model: row.model,
    runs: row.runs,
    is_unfinished: false,
  })
    + earlier.unfinished.map(row => Row {
      serial: row.serial,
      model: row.model,
      runs: row.runs,
      is_unfinished: true,
    })
}

spec fn is_listed(pallet: [Unit], serial: Str) -> Bool {
  any unit in pallet { unit.serial == serial }
}

spec fn joining(rows: [Row], pallet: [Unit]) -> [Row] {
  rows.filter(row => row.is_unfinished and not is_listed(pallet, row.serial))
}

// It's the row's tablet, and has just the row's runs, all of them carried.
spec fn begins_with(unit: Unit, row: Row) -> Bool {
  unit.serial == row.serial
    and unit.model == row.model
    and unit.runs == row.runs
    and unit.carried_runs == row.runs.size
}

// Each row is one tablet, with the rules that today's plan has for its model.
spec fn have_joined(units: [Unit], rows: [Row], plan: Plan) -> Bool {
  units.size == rows.size and every at, unit in units {
    begins_with(unit, rows[at]) and plan.models.get(unit.model) == unit.rules
  }
}

// These are the pallet's tablets. One that has a row begins with it, and any other is unchanged.
spec fn are_resumed(units: [Unit], rows: [Row], pallet: [Unit]) -> Bool {
  units.size == pallet.size and every at, unit in units {
    unit.serial == pallet[at].serial
      and unit.model == pallet[at].model
      and unit.rules == pallet[at].rules
      and (every row in rows { row.serial != unit.serial or begins_with(unit, row) })
      and (identical(unit, pallet[at]) or any row in rows { row.serial == unit.serial })
  }
}

// No serial is there twice, and every row has a plain one and runs that the bench could have made.
spec fn are_credible(rows: [Row]) -> Bool {
  are_distinct(rows.map(row => row.serial))
    and every row in rows { is_plain(row.serial) and are_in_order(row.runs) }
}

// The unfinished tablets that aren't on the pallet come first, and then the pallet's.
spec fn are_lined_up(units: [Unit], rows: [Row], plan: Plan, pallet: [Unit]) -> Bool {
  units.size >= pallet.size
    and have_joined(units[..units.size - pallet.size], joining(rows, pallet), plan)
    and are_resumed(units[units.size - pallet.size..], rows, pallet)
}

// All of the shift's tablets, and the serials in the report, even of tablets that have left.
pub data Intake { units: List<Unit>, reported: List<Text> }

pub fn parse(text: [u8], plan: Plan, pallet: [Unit]) -> Intake {
  claim if succeeds {
    any json.decode_strict<Report>(read, _, _) returned earlier {
      read == text
        and are_credible(rows_of(earlier))
        and are_lined_up(result.units, rows_of(earlier), plan, pallet)
        and result.reported == rows_of(earlier).map(row => row.serial)
    }
  }

  // No tablet is on the bench twice.
  claim if succeeds and are_distinct(pallet.map(unit => unit.serial)) {
    are_distinct(result.units.map(unit => unit.serial))
  }

  earlier = json.decode_strict<Report>(text) catch e { refuse(describe_damage(text, e)) }
  rows = rows_of(earlier)
  check_rows(rows)
  ahead = joined(leftovers(rows, pallet), plan)
  listed = resumed(rows, pallet)
  prove are_distinct(ahead.map(unit => unit.serial))
  prove every unit in ahead { not is_listed(pallet, unit.serial) }
  prove listed.map(unit => unit.serial) == pallet.map(unit => unit.serial)
  proof joining_repeats_no_serial(ahead, listed, pallet)
  units = ahead + listed
  Intake { units, reported: rows.map(row => copy row.serial) }
}

proof fn joining_repeats_no_serial(ahead: [Unit], listed: [Unit], pallet: [Unit]) {
  require are_distinct(ahead.map(unit => unit.serial))
  require every unit in ahead { not is_listed(pallet, unit.serial) }
  require listed.map(unit => unit.serial) == pallet.map(unit => unit.serial)

  claim if are_distinct(pallet.map(unit => unit.serial)) {
    are_distinct((ahead + listed).map(unit => unit.serial))
  }

  prove every one in ahead {
    every other in listed { one.serial != other.serial }
  }
}

fn describe_damage(text: [u8], e: json.Error) -> Text {
  // A report of any size can be read, but past 1 GiB the reader can't say what's wrong with one.
  if e.cause is :too_large { return "isn't a whole report" }
  place = if serial_at(text, e.path) is some(serial) { ", in the row for \"{serial}\"" } else { "" }
  "isn't a whole report{place}: {e}"
}

// The serial of the row that a path such as graded[3].runs leads into.
fn serial_at(text: [u8], path: Str) -> Text? {
  (list, rest) = path.cut('[')
  at = try (try rest).cut(']').0.to_int()
  document = json.parse(text) catch _ { return none }
  copy try document.at(list).item(at).at("serial").as_text()
}

fn check_rows(rows: [Row]) {
  claim if succeeds { are_credible(rows) }

  serial.check_distinct(rows.map(row => copy row.serial))
  for row in rows {
    serial.check(row.serial)
    if runs.find_misstep(row.runs) is some(misstep) { refuse("\"{row.serial}\" {misstep}") }
  }
}

// The rows of the unfinished tablets that aren't on the pallet.
fn leftovers(rows: [Row], pallet: [Unit]) -> List<Row> {
  claim result == joining(rows, pallet)
  claim if are_credible(rows) { are_credible(result) }

  serials = Set.of(pallet.map(unit => copy unit.serial))
  prove every row in rows { serials.has(row.serial) == is_listed(pallet, row.serial) }
  rows.filter(row => row.is_unfinished and not serials.has(row.serial))
}

fn joined(rows: [Row], plan: Plan) -> List<Unit> {
  proved require are_credible(rows)

  claim if succeeds { have_joined(result, rows, plan) }

  var units = List<Unit>()
  for row in rows {
    rules = plan.rules_for(row.serial, row.model)
    units.push(Unit.new(row.serial, row.model, rules, row.runs))
  }

  units
}

// The pallet's tablets, each with the runs in its row, if it has one.
fn resumed(rows: [Row], pallet: [Unit]) -> List<Unit> {
  proved require are_credible(rows)

  claim if succeeds { are_resumed(result, rows, pallet) }

  by_serial: Map<Text, Row> = Map.of(rows, row => (copy row.serial, row))
  prove every row in rows { by_serial.get(row.serial) == row }
  var units = copy pallet
  for at, unit in pallet {
    invariant units.size == pallet.size and are_resumed(units[..at], rows, pallet[..at])
    invariant every later in at..units.size { identical(units[later], pallet[later]) }

    row = by_serial.get(unit.serial) else continue
    if row.model != unit.model {
      refuse("\"{row.serial}\" is a \"{row.model}\", but the pallet has it as a \"{unit.model}\"")
    }

    units[at] = Unit.new(unit.serial, unit.model, unit.rules, row.runs)
  }

  units
}
