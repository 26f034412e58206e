import ./samples { results, rules }

fn earned(passed: Str, failed: Str) -> Text { rules().best_earned(results(passed, failed)).name }

test earned {
  "", ""                        => "parts"
  "wipe screen", ""             => "B"
  "wipe screen", "camera"       => "B"
  "wipe screen camera", ""      => "A"
  "wipe camera board", "screen" => "repair"
  "screen camera", ""           => "parts"
  "screen camera board", "wipe" => "repair"
}

fn possible(passed: Str, failed: Str) -> Text {
  verdicts = results(passed, failed)
  rules().grades.filter(grade => grade.is_possible(verdicts)).map(grade => grade.name).join(" ")
}

test possible {
  "", ""                 => "A B repair parts"
  "wipe", "camera"       => "B repair parts"
  "", "wipe"             => "repair parts"
  "wipe", "screen board" => "parts"
}

test "grades are ranked by value, and a tie goes to the first" {
  everything = results("wipe screen camera board")
  expect rules(repair: 9500).best_earned(everything).name == "repair"
  expect rules(a: 6000).best_earned(everything).name == "A"
}
