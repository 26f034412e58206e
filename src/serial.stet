// What makes a serial valid, on a pallet or in a report.
import ./input { Name, are_distinct, refuse, refuse_repeats }

pub type Serial = Name where find_stray(it) is none

// Only the characters from space to ~, so that no hidden one can make one serial into two.
pub spec fn is_plain(serial: Str) -> Bool {
  every byte in serial.bytes { ' ' <= byte <= '~' }
}

// The first character that keeps this serial from being plain.
pub fn find_stray(serial: Str) -> Char? {
  claim (result is none) == is_plain(serial)

  at = try serial.bytes.find_where(byte => byte is not ' '..='~')
  (stray, _) = serial.bytes.decode_char(at) else panic("a character begins after an ASCII one")
  stray
}

pub fn check(serial: Str) {
  if Serial.of(serial) is none { refuse("\"{serial}\" can't be a serial") }
}

// Refuses a list in which one tablet could be there twice: first for a stray character in any of
// the serials, and then for one that's repeated.
pub fn check_distinct(serials: [Text]) {
  claim succeeds == (are_distinct(serials) and every serial in serials { is_plain(serial) })

  for serial in serials { refuse_strays(serial) }
  refuse_repeats("the serial", serials)
}

pub fn refuse_strays(serial: Str) {
  claim succeeds == is_plain(serial)

  stray = find_stray(serial) else return
  code = "U+{Int(stray).hex(4).upper_ascii()}"
  refuse("the serial \"{serial}\" has {code} in it, but may only have characters from space to ~")
}
