// What the readers of the input files have in common.

// Names are compared exactly, so a stray space would make one name into two.
pub type Name = Text
  where not it.is_empty() and it == it.trim(), "can't be blank, or begin or end with a space"

// Only the characters from space to ~, so that no hidden one can make one serial into two.
pub spec fn is_plain(serial: Str) -> Bool {
  every byte in serial.bytes { ' ' <= byte <= '~' }
}

// A mistake in an input file.
pub data Invalid { message: Text }

pub fn refuse(message: Str) -> never { fail Invalid { message } }

// The first character that keeps this serial from being plain.
pub fn find_stray(serial: Str) -> Char? {
  claim (result is none) == is_plain(serial)

  at = try serial.bytes.find_where(byte => byte is not ' '..='~')
  (stray, _) = serial.bytes.decode_char(at) else panic("a character begins after an ASCII one")
  stray
}

pub fn refuse_strays(serial: Str) {
  claim succeeds == is_plain(serial)

  stray = find_stray(serial) else return
  code = "U+{Int(stray).hex(4).upper_ascii()}"
  refuse("the serial \"{serial}\" has {code} in it, but may only have characters from space to ~")
}

pub spec fn are_distinct(names: [Text]) -> Bool {
  every later in 0..names.size {
    every earlier in 0..later { names[earlier] != names[later] }
  }
}

// `what` says what the names are, as in "the station".
pub fn refuse_repeats(what: Str, names: [Text]) {
  claim succeeds == are_distinct(names)

  var seen = Set<Text>()
  for name in names {
    if not seen.add(name) { refuse("{what} \"{name}\" is listed twice") }
  }
}
