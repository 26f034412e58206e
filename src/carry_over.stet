// Reads an earlier shift's report, and puts its work together with today's pallet.
import json
import ./input { Name, refuse, refuse_repeats }
import ./plan { Plan }
import ./report { Report }
import ./unit { Run, Unit }

// All that's believed of a row.
data Row { serial: Str, model: Str, runs: [Run], is_unfinished: Bool }

fn rows_of(earlier: Report) -> List<Row> {
  earlier.graded.map(row => Row {
    serial: row.serial,
    model: row.model,
    runs: row.runs,
    is_unfinished: false,
  })
    + earlier.unfinished.map(row => Row {
      serial: row.serial,
      model: row.model,
      runs: row.runs,
      is_unfinished: true,
    })
}

// Returns all of the shift's tablets.
pub fn parse(text: [u8], plan: Plan, pallet: [Unit]) -> List<Unit> {
  earlier = json.decode_strict<Report>(text) catch e { refuse(describe_damage(text, e)) }
  rows = rows_of(earlier)
  check_rows(rows)
  leftovers(rows, plan, pallet) + resumed(rows, pallet)
}

fn describe_damage(text: [u8], e: json.Error) -> Text {
  // A report of any size can be read, but past 1 GiB the reader can't say what's wrong with one.
  if e.cause is :too_large { return "isn't a whole report" }
  place = if serial_at(text, e.path) is some(serial) { ", in the row for \"{serial}\"" } else { "" }
  "isn't a whole report{place}: {e}"
}

// The serial of the row that a path such as graded[3].runs leads into.
fn serial_at(text: [u8], path: Str) -> Text? {
  (list, rest) = path.cut('[')
  at = try (try rest).cut(']').0.to_int()
  document = json.parse(text) catch _ { return none }
  copy try document.at(list).item(at).at("serial").as_text()
}

fn check_rows(rows: [Row]) {
  refuse_repeats("the serial", rows.map(row => copy row.serial))
  for row in rows {
    if Name.of(row.serial) is none { refuse("\"{row.serial}\" can't be a serial") }
    if unit.find_misstep(row.runs) is some(misstep) { refuse("\"{row.serial}\" {misstep}") }
  }
}

// The unfinished tablets that aren't on the pallet.
fn leftovers(rows: [Row], plan: Plan, pallet: [Unit]) -> List<Unit> {
  serials = Set.of(pallet.map(unit => copy unit.serial))
  rows.filter(row => row.is_unfinished and not serials.has(row.serial)).map(row => {
    rules = plan.models.get(row.model)
      else refuse("\"{row.serial}\" is a \"{row.model}\", which has no values in the plan")
    Unit.new(row.serial, row.model, rules, row.runs)
  })
}

// The pallet's tablets, each with the runs in its row, if it has one.
fn resumed(rows: [Row], pallet: [Unit]) -> List<Unit> {
  by_serial: Map<Text, Row> = Map.of(rows, row => (copy row.serial, row))
  pallet.map(unit => {
    row = by_serial.get(unit.serial) else return copy unit
    if row.model != unit.model {
      refuse("\"{row.serial}\" is a \"{row.model}\", but the pallet has it as a \"{unit.model}\"")
    }

    Unit.new(unit.serial, unit.model, unit.rules, row.runs)
  })
}
