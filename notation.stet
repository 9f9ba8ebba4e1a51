// What text means, for the claims on `parse`. Nothing here is compiled, and its numbers are exact.
//
// The reader scans from left to right, and drops whole parts as it goes. This cuts the text at its
// punctuation instead, and keeps each number's full value. It shares no code with the reader, so
// that one slip can't change both.

pub const spaces = ascii_set(" \t\r\n")
pub const signs = ascii_set("+-")

// A sum of terms. Its translation is in twenty-fourths, and isn't reduced.
pub spec data Sum { x: Int = 0, y: Int = 0, z: Int = 0, translation: Int = 0 }

// The three rows of an operation. This is none if the syntax is bad, a translation isn't a multiple
// of 1/24, or a number is too large. It doesn't judge the matrix.
pub spec fn text_meaning(text: [u8]) -> [Sum; 3]? {
  rows = text.parts(',')
  if rows.size != 3 { return none }
  [try row_meaning(rows[0]), try row_meaning(rows[1]), try row_meaning(rows[2])]
}

pub spec fn row_meaning(row: [u8]) -> Sum? { with_terms(Sum {}, row.trim_start_chars(spaces)) }

// Adds terms to a sum. Each term runs up to the next sign, so only the first can be without one.
pub spec fn with_terms(sum: Sum, terms: [u8]) -> Sum? {
  decreases terms.size

  from = if signs.has(try terms.first()) { 1 } else { 0 }
  end = terms.skip_out(from, signs)
  term = try term_meaning(trimmed(terms[from..end]))
  total = try with_term(sum, if terms[0] == '-' { -1 } else { 1 }, term)
  if end == terms.size { total } else { with_terms(total, terms[end..]) }
}

// Each coefficient has to fit in an Int all along the row.
pub spec fn with_term(sum: Sum, sign: Int, term: Sum) -> Sum? {
  total = Sum {
    x: sum.x + sign * term.x,
    y: sum.y + sign * term.y,
    z: sum.z + sign * term.z,
    translation: sum.translation + sign * term.translation,
  }

  if is_int(total.x) and is_int(total.y) and is_int(total.z) { total } else { none }
}

// A term without its sign: a fraction, a decimal, a multiple of an axis or a whole number.
pub spec fn term_meaning(term: [u8]) -> Sum? {
  if term.cut('/') is (above, some(below)) { return fraction_meaning(above, below) }
  if term.cut('.') is (whole, some(places)) { return decimal_meaning(whole, places) }
  if axis_of(try term.last()) is some(axis) { return multiple_meaning(term[..term.size - 1], axis) }
  decimal_meaning(term, [])
}

pub spec fn fraction_meaning(above: [u8], below: [u8]) -> Sum? {
  Sum { translation: try in_24ths(try int_meaning(above), try int_meaning(below)) }
}

// There may be any number of digits, as long as there's one.
pub spec fn decimal_meaning(whole: [u8], places: [u8]) -> Sum? {
  if whole.size + places.size == 0 or not is_digits(whole) or not is_digits(places) { return none }
  part = try in_24ths(value_of_digits(places, 10), pow10(places.size))
  Sum { translation: 24 * value_of_digits(whole, 10) + part }
}

pub spec fn multiple_meaning(before: [u8], axis: Int) -> Sum? {
  n = try coefficient_meaning(before)
  if axis == 0 { Sum { x: n } } else if axis == 1 { Sum { y: n } } else { Sum { z: n } }
}

// What stands before an axis is nothing, a number and a star, or digits with no white space.
pub spec fn coefficient_meaning(before: [u8]) -> Int? {
  if before.size == 0 { return 1 }
  if trimmed(before).strip_suffix("*") is some(number) { return int_meaning(number) }
  before.parse_digits(10)
}

// This is none unless the fraction is a multiple of 1/24.
pub spec fn in_24ths(numerator: Int, denominator: Int) -> Int? {
  if denominator > 0 and 24 * numerator % denominator == 0 {
    24 * numerator / denominator
  } else {
    none
  }
}

// Digits whose value fits in an Int.
pub spec fn int_meaning(text: [u8]) -> Int? { trimmed(text).parse_digits(10) }

pub spec fn axis_of(byte: u8) -> Int? {
  if 'x' <= byte <= 'z' { byte - 'x' } else if 'X' <= byte <= 'Z' { byte - 'X' } else { none }
}

pub spec fn is_digits(text: [u8]) -> Bool {
  every byte in text { '0' <= byte <= '9' }
}

pub spec fn trimmed(text: [u8]) -> [u8] { text.trim_chars(spaces) }

spec fn is_int(n: Int) -> Bool { Int.min_value() <= n <= Int.max_value() }

// Whether a fraction or a decimal that isn't a multiple of 1/24 begins here, whatever is around it.
// This is a check on the definitions above, so it calls none of them.
pub spec fn is_bad_translation_at(text: [u8], start: Int) -> Bool {
  digits = ascii_set("0123456789")
  if start < 0 or start >= text.size or (start > 0 and digits.has(text[start - 1])) { return false }

  end = text.skip(start, digits)
  if text.get(end) == '.' {
    places = text[end + 1..text.skip(end + 1, digits)]
    return 24 * value_of_digits(places, 10) % pow10(places.size) != 0
  }

  slash = text.skip(end, spaces)
  if end == start or text.get(slash) != '/' { return false }
  below = text.skip(slash + 1, spaces)
  denominator = value_of_digits(text[below..text.skip(below, digits)], 10)
  denominator == 0 or 24 * value_of_digits(text[start..end], 10) % denominator != 0
}

// Whether a number ends with this byte, and only white space parts it from a letter. This too is a
// check on the definitions above, and calls none of them.
pub spec fn is_parted_from_letter_at(text: [u8], last: Int) -> Bool {
  if last < 0 or last >= text.size or text[last] is not '0'..='9' | '.' { return false }

  next = text.skip(last + 1, spaces)
  last + 1 < next < text.size and text[next] is 'a'..='z' | 'A'..='Z'
}
