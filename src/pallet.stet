// Reads the list of tablets on the pallet.
import csv
import ./input { Name, refuse, refuse_repeats }
import ./plan { Plan }
import ./unit { Unit }

data Row is csv.Csv { serial: Name, model: Text }

pub fn parse(text: Str, plan: Plan) -> List<Unit> {
  rows = csv.decode<Row>(text, ',') catch e { refuse("{e}") }
  refuse_repeats("the serial", rows.map(row => copy row.serial))
  rows.map(row => {
    rules = plan.models.get(row.model)
      else refuse("\"{row.serial}\" is a \"{row.model}\", which has no values in the plan")
    Unit.new(row.serial, row.model, rules)
  })
}
