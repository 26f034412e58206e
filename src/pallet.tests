import ./input { Invalid }
import ./samples { example_plan }

// The serials that were read, or the complaint.
fn serials(text: Str) -> Text {
  units = parse(text, example_plan()) catch Invalid(invalid) { return invalid.message }
  units.map(unit => copy unit.serial).join(" ")
}

test serials {
  "serial,model\nb,slate-pro\na,slate-kids\n" => "b a"
  "model,reason,serial\r\nslate-pro,\"cracked, a bit\",a\r\n" => "a"
  "serial,model\n,\na,slate-pro\n"            => "a"
  "serial,model\n"                            => ""
  "serial,model\na,slate-pro\na,slate-kids\n" => `the serial "a" is listed twice`
  "serial,model\na,slab\n"                    => `"a" is a "slab", which has no values in the plan`
}

test "a blank serial, a missing column and an empty file are refused" {
  text = each("serial,model\n,slate-pro\n", "serial\na\n", "")
  expect parse(text, example_plan()) fails Invalid { .. }
}

test "a serial is accepted just when its characters are from space to ~" (drawn: Char) {
  char = each(drawn, '\u{1f}', ' ', '~', '\u{7f}')
  serial = "T{char}1"
  said = serials("serial,model\n\"{serial.replace(`"`, `""`)}\",slate-pro\n")
  if char is '\n' | '\r' {
    expect said.contains("line 2")
  } else if 32 <= Int(char) <= 126 {
    expect said == serial
  } else {
    code = said.trim_prefix("the serial \"{serial}\" has U+").cut(' ').0
    expect code.parse_digits(16) == Int(char)
  }
}

// What's said of a tablet with this serial, though it's listed twice and its model is unknown.
fn complaint(serial: Str) -> Text {
  serials("serial,model\n{serial},slab\n{serial},slab\n").cut_text(" in it").0
}

test complaint {
  "T1\t"       => "the serial \"T1\t\" has U+0009"
  "\u{feff}T1" => "the serial \"\u{feff}T1\" has U+FEFF"
  " Té\u{a0} " => "the serial \" Té\u{a0} \" has U+00E9"
  "T\u{1f4f1}" => "the serial \"T\u{1f4f1}\" has U+1F4F1"
  "T1 "        => "serial: can't be blank, or begin or end with a space, on line 2"
  " T1"        => "serial: can't be blank, or begin or end with a space, on line 2"
}

// What's said of a pallet whose line 2 has a tab in its serial, and which goes on with these lines.
fn first_mistake(lines: Str) -> Text {
  serials("serial,model\nT1\t,slab\n{lines}\n").cut_text(" in it").0
}

test first_mistake {
  "T2 ,slab"         => "serial: can't be blank, or begin or end with a space, on line 3"
  ",\n,slab"         => "serial: can't be blank, or begin or end with a space, on line 4"
  ","                => "the serial \"T1\t\" has U+0009"
  "Té,slab"          => "the serial \"T1\t\" has U+0009"
  "T2,slab\nT2,slab" => "the serial \"T1\t\" has U+0009"
}

test "a missing column or a malformed line is named ahead of a stray character" {
  (before, after) = each(
    ("serial\n", "\n"),
    ("model\n", "\nT2,slab\n"),
    ("serial,model\n", ",slab\nT2\n"),
    ("serial,model\n", ",slab\nT2,10\"\n"),
  )

  expect serials("{before}Té{after}") == serials("{before}T1{after}")
}

test "a line break is named ahead of another mistake, even one that its quote makes" {
  text = each(
    "serial,model,note\n,slab\nT2,slate-pro,\"\nT3,slate-pro,\"\n",
    "serial,model,note\nT1,slate-pro,\nT2,slate-pro,\"\nT3,slate-pro,\"a, b\"\n",
  )

  expect serials(text).starts_with("a cell that begins on line 3 has a line break")
}

test "each tablet is graded by its own model's values" {
  units = parse("serial,model\na,slate-kids\nb,slate-pro\n", example_plan())
  expect units.map(unit => unit.rules.grades[0].cents) == [3000, 32000]
}

// What a person might type in a column that's ignored. A sound one is a whole cell on one line.
table Note | typed: Str   | is_sound: Bool {
  empty    | ""           | true
  word     | "cracked"    | true
  comma    | `"a, b"`     | true
  inches   | `"10"" pad"` | true
  quote    | `""""`       | true
  ditto    | `"`          | false
  opening  | `"a`         | false
  closing  | `10"`        | false
  lf       | "\"a\nb\""   | false
  cr       | "\"a\rb\""   | false
  bare_cr  | "a\rb"       | false
}

data Line { note: Note, follows_blank: Bool, ends_in_crlf: Bool }
type Lines = List<Line> where 1 <= it.size <= 5

// The first of `lines` has the column names.
test "each line is a tablet of its own, or the first that isn't is named" (lines: Lines) {
  var text = "", listed = List<Text>(), first_unsound: Int? = none
  for at, line in lines {
    ending = if line.ends_in_crlf { "\r\n" } else { "\n" }
    if line.follows_blank { text.add(ending) }
    if not line.note.is_sound and first_unsound is none { first_unsound = text.count("\n") + 1 }
    if at > 0 { listed.push("T{at}") }
    cells = if at == 0 { "serial,model" } else { "T{at},slate-pro" }
    text.add("{cells},{line.note.typed}{ending}")
  }

  match first_unsound {
    none => expect serials(text) == listed.join(" ")
    some(number) => expect "{serials(text)} ".contains(" line {number} ")
  }
}
