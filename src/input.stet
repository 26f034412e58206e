// What the readers of the input files have in common.

// Names are compared exactly, so a stray space would make one name into two.
pub type Name = Text
  where not it.is_empty() and it == it.trim(), "can't be blank, or begin or end with a space"

// A mistake in an input file.
pub data Invalid { message: Text }

pub fn refuse(message: Str) -> never { fail Invalid { message } }

pub spec fn are_distinct(names: [Text]) -> Bool {
  every later in 0..names.size {
    every earlier in 0..later { names[earlier] != names[later] }
  }
}

// `what` says what the names are, as in "the station".
pub fn refuse_repeats(what: Str, names: [Text]) {
  claim succeeds == are_distinct(names)

  var seen = Set<Text>()
  for name in names {
    if not seen.add(name) { refuse("{what} \"{name}\" is listed twice") }
  }
}
