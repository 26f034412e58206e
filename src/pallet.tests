import ./input { Invalid }
import ./samples { example_plan }

// The serials that were read, or the complaint.
fn serials(text: Str) -> Text {
  units = parse(text, example_plan()) catch Invalid(invalid) { return invalid.message }
  units.map(unit => copy unit.serial).join(" ")
}

test serials {
  "serial,model\nb,slate-pro\na,slate-kids\n" => "b a"
  "model,reason,serial\r\nslate-pro,\"cracked, a bit\",a\r\n" => "a"
  "serial,model\n"                            => ""
  "serial,model\na,slate-pro\na,slate-kids\n" => `the serial "a" is listed twice`
  "serial,model\na,slab\n"                    => `"a" is a "slab", which has no values in the plan`
}

test "a blank serial, a missing column and an empty file are refused" {
  text = each("serial,model\n,slate-pro\n", "serial\na\n", "")
  expect parse(text, example_plan()) fails Invalid { .. }
}

test "each tablet is graded by its own model's values" {
  units = parse("serial,model\na,slate-kids\nb,slate-pro\n", example_plan())
  expect units.map(unit => unit.rules.grades[0].cents) == [3000, 32000]
}
