// Reads the list of tablets on the pallet.
import csv
import ./input { are_distinct, refuse }
import ./plan { Plan }
import ./serial { Serial }
import ./unit { Unit }

data Row is csv.Csv { serial: Serial, model: Text }

// Each row is one untested tablet, with the rules for its own model.
spec fn are_listed(units: [Unit], rows: [Row], plan: Plan) -> Bool {
  units.size == rows.size and every at, unit in units {
    unit.serial == rows[at].serial
      and unit.model == rows[at].model
      and plan.models.get(unit.model) == unit.rules
      and unit.runs.is_empty()
  }
}

spec fn are_on_one_line(cells: [List<u8>]) -> Bool {
  every cell in cells { not cell.has('\n') and not cell.has('\r') }
}

// No cell has a line break, even in a column that's ignored or in the column names.
spec fn has_one_line_per_row(text: [u8]) -> Bool {
  every cells in csv.table_of(csv.without_bom(text, true), ',') { are_on_one_line(cells) }
}

pub fn parse(text: Str, plan: Plan) -> List<Unit> {
  claim if succeeds {
    any csv.decode<Row>(read, _, _) returned rows {
      read == text and are_listed(result, rows, plan)
    }
  }

  // No line is read as part of another.
  claim if succeeds { has_one_line_per_row(text) }

  // No serial is on the pallet twice.
  claim if succeeds { are_distinct(result.map(unit => unit.serial)) }

  if find_line_break(text) is some(line) {
    refuse("a cell that begins on line {line} has a line break in it (look for a stray quote)")
  }

  rows = csv.decode<Row>(text, ',') catch e {
    // A stray character is named only if the CSV has no other mistake, even on a later line.
    if e is csv.RecordError { column: "serial", line, .. } {
      with_strays = serials_with_strays(text, line) catch other { refuse("{other}") }
      for cell in with_strays { serial.refuse_strays(cell) }
    }

    refuse("{e}")
  }

  serial.check_distinct(rows.map(row => copy row.serial))
  units_of(rows, plan)
}

fn units_of(rows: [Row], plan: Plan) -> List<Unit> {
  claim if succeeds { are_listed(result, rows, plan) }

  rows.map(row => Unit.new(row.serial, row.model, plan.rules_for(row.serial, row.model)))
}

// Reads on from the line where `csv.decode` stopped. It sets aside the serials that have a stray
// character, and fails as `csv.decode` would on any other mistake.
fn serials_with_strays(text: Str, first_line: Int) -> List<Text> {
  var reader = csv.named_reader(text, ','), found = List<Text>()
  column = reader.names.find("serial") else return []
  while reader.next() {
    if reader.line < first_line or reader.row.all(cell => cell.is_empty()) { continue }
    cell = reader.row[column]
    if serial.find_stray(cell) is none { _ = reader.decode<Row>() } else { found.push(cell) }
  }

  found
}

// The line on which the first cell with a line break begins, which is also its row's first line.
// Any other mistake in the CSV ends the search, and is left for `csv.decode` to describe.
fn find_line_break(text: Str) -> Size? {
  spec body = csv.without_bom(text, true)
  spec max_cells = csv.reader(text, ',').max_cells
  claim if result is none and csv.is_table(body, ',', max_cells) { has_one_line_per_row(text) }

  var reader = csv.reader(text, ',')
  loop {
    invariant if csv.is_table(body, ',', max_cells) {
      csv.is_table(reader.remaining(), ',', max_cells)
    }

    invariant if every cells in csv.table_of(reader.remaining(), ',') { are_on_one_line(cells) } {
      has_one_line_per_row(text)
    }

    has_row = reader.next() catch e {
      // A stray quote can make a mistake of a later line, which isn't the one to mend.
      return if e.line > reader.line { reader.line } else { none }
    }

    if not has_row { return none }
    if reader.row.any(cell => cell.has('\n') or cell.has('\r')) { return reader.line }
  }
}
