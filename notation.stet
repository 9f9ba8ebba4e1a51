// What text means, for the claims on `parse`. Nothing here is compiled, and its numbers are exact.
//
// The reader scans from left to right, and drops whole parts as it goes. This cuts the text at its
// punctuation instead, and keeps each number's full value. It shares no code with the reader, so
// that one slip can't change both.

pub const spaces = ascii_set(" \t\r\n")

// A sum of terms. Its translation is in twenty-fourths, and isn't reduced.
pub spec data Sum { x: Int = 0, y: Int = 0, z: Int = 0, translation: Int = 0 }

// A term without its sign: a fraction, a decimal, a multiple of an axis or a whole number.
pub spec fn term_meaning(term: [u8]) -> Sum? {
  if term.cut('/') is (above, some(below)) { return fraction_meaning(above, below) }
  if term.cut('.') is (whole, some(places)) { return decimal_meaning(whole, places) }
  if axis_of(try term.last()) is some(axis) { return multiple_meaning(term[..term.size - 1], axis) }
  decimal_meaning(term, [])
}

pub spec fn fraction_meaning(above: [u8], below: [u8]) -> Sum? {
  Sum { translation: try in_24ths(try int_meaning(above), try int_meaning(below)) }
}

// There may be any number of digits, as long as there's one.
pub spec fn decimal_meaning(whole: [u8], places: [u8]) -> Sum? {
  if whole.size + places.size == 0 or not is_digits(whole) or not is_digits(places) { return none }
  part = try in_24ths(value_of_digits(places, 10), pow10(places.size))
  Sum { translation: 24 * value_of_digits(whole, 10) + part }
}

// What stands before an axis is nothing, a number, or a number and a star.
pub spec fn multiple_meaning(before: [u8], axis: Int) -> Sum? {
  factor = trimmed(before)
  n = if factor.size == 0 { 1 } else { try int_meaning(factor.strip_suffix("*") else factor) }
  if axis == 0 { Sum { x: n } } else if axis == 1 { Sum { y: n } } else { Sum { z: n } }
}

// This is none unless the fraction is a multiple of 1/24.
pub spec fn in_24ths(numerator: Int, denominator: Int) -> Int? {
  if denominator > 0 and 24 * numerator % denominator == 0 {
    24 * numerator / denominator
  } else {
    none
  }
}

// Digits whose value fits in an Int.
pub spec fn int_meaning(text: [u8]) -> Int? { trimmed(text).parse_digits(10) }

pub spec fn axis_of(byte: u8) -> Int? {
  if 'x' <= byte <= 'z' { byte - 'x' } else if 'X' <= byte <= 'Z' { byte - 'X' } else { none }
}

pub spec fn is_digits(text: [u8]) -> Bool {
  every byte in text { '0' <= byte <= '9' }
}

pub spec fn trimmed(text: [u8]) -> [u8] { text.trim_chars(spaces) }
