// Reads the notation of an operation, without judging its matrix.
//
//     operation = row "," row "," row
//     row       = [sign] term { sign term }
//     term      = [digits ["*"]] axis | digits ["/" digits] | [digits] "." [digits]
//
// White space may stand between any two of those pieces, except inside a decimal, or between digits
// and an axis that have no "*" between them.
//
// notation.stet says what such text means. To see that this agrees, begin with proofs/numbers.stet,
// and go on to terms.stet and rows.stet. Each builds on the one before, and the claims on `parse`
// rest on the last lemma, `rows_agree`. The other two parts each prove laws of proved.stet, and can
// be read afterwards in either order: bad_numbers.stet that a bad number is always refused, and
// reading_back.stet that the reader undoes the writer.

part proofs/numbers, proofs/terms, proofs/rows, proofs/bad_numbers, proofs/reading_back

import ./matrix
import ./memory { fits_in_memory }
import ./notation {
  Sum, axis_of, coefficient_meaning, decimal_meaning, fraction_meaning, in_24ths, int_meaning,
  is_bad_translation_at, is_digits, is_parted_from_letter_at, multiple_meaning, row_meaning,
  term_meaning, text_meaning, trimmed, with_term, with_terms,
}
import ./problem { Problem }
import ./writer {
  column_text, is_printable, multiple_text, operation_text, terms_from, translation_text,
}

// The coefficients of x, y and z, and then the translation in twenty-fourths.
pub type Row = [Int; 4]

type Column = Int where 0 <= it < 4

const translation_column = 3
const digits = ascii_set("0123456789")
const white_space = ascii_set(" \t\r\n")

// A term adds its value to one column of a row. It ends after any white space that follows it.
data Term { column: Column, value: Int, end: Size }

pub fn read_rows(text: [u8]) -> [Row; 3] fails Problem {
  (x, x_end) = read_row(text, 0)
  if not has_at(text, x_end, ',') { fail :bad_syntax(x_end) }
  (y, y_end) = read_row(text, x_end + 1)
  if not has_at(text, y_end, ',') { fail :bad_syntax(y_end) }
  (z, z_end) = read_row(text, y_end + 1)
  if z_end < text.size { fail :bad_syntax(z_end) }
  [x, y, z]
}

// Returns the row, and where it ends.
fn read_row(text: [u8], start: Size) -> (Row, Size) fails Problem {
  proved require start <= text.size

  spec whole = rest_of_row(text, skip_space(text, start), [0; 4])

  claim if succeeds { result.1 <= text.size }
  claim if whole succeeds { succeeds and result == whole } else { fails }

  var row = [0; 4], at = skip_space(text, start)
  loop {
    invariant if whole succeeds {
      rest_of_row(text, at, row) == whole
    } else {
      rest_of_row(text, at, row) fails
    }

    decreases text.size - at

    (row, at) = add_term(text, at, row)
    if not has_sign_at(text, at) { return (row, at) }
  }
}

// Reads a term and its sign. Returns the row with that added, and where the term ends.
inline fn add_term(text: [u8], at: Size, row: Row) -> (Row, Size) fails Problem {
  proved require at <= text.size
  claim if succeeds { at < result.1 <= text.size }
  claim never panics
  claim terminates

  from = skip_sign(text, at)
  term = read_term(text, from)
  value = if has_at(text, at, '-') { -term.value } else { term.value }
  var sum = row
  sum[term.column] = row[term.column].checked_add(value) else fail :number_too_large(from)
  (sum, term.end)
}

// Reads a term from just after its sign.
fn read_term(text: [u8], start: Size) -> Term fails Problem {
  proved require start <= text.size
  claim if succeeds { start < result.end <= text.size and result.value >= 0 }

  if axis_at(text, start) is some(column) {
    return Term { column, value: 1, end: skip_space(text, start + 1) }
  }

  digits_end = text.skip(start, digits)
  if has_at(text, digits_end, '.') { return read_decimal(text, start, digits_end) }
  if digits_end == start { fail :bad_syntax(start) }

  next = skip_space(text, digits_end)
  if has_at(text, next, '/') { return read_fraction(text, start, digits_end, next) }

  // Without a star, the letter has to touch the digits. Otherwise the serial number on a line such
  // as "3 x-y,x,z" would be read as a coefficient.
  has_star = has_at(text, next, '*')
  letter = if has_star { skip_space(text, next + 1) } else { digits_end }
  if axis_at(text, letter) is some(column) {
    value = number_in(text, start, digits_end)
    return Term { column, value, end: skip_space(text, letter + 1) }
  }

  if has_star { fail :bad_syntax(letter) }

  // A whole number is a lattice translation, however large it is.
  Term { column: translation_column, value: 0, end: next }
}

fn read_fraction(text: [u8], start: Size, digits_end: Size, slash: Size) -> Term fails Problem {
  proved require start <= digits_end <= slash < text.size

  below = skip_space(text, slash + 1)
  end = text.skip(below, digits)
  if end == below { fail :bad_syntax(below) }
  numerator = number_in(text, start, digits_end)
  value = twenty_fourths(numerator, number_in(text, below, end)) else fail :bad_translation(start)
  Term { column: translation_column, value, end: skip_space(text, end) }
}

// A decimal is taken exactly as it's written, so 0.3333 isn't 1/3.
fn read_decimal(text: [u8], start: Size, point: Size) -> Term fails Problem {
  proved require start <= point < text.size

  end = text.skip(point + 1, digits)
  if end == start + 1 { fail :bad_syntax(start) }

  // The only multiples of 1/24 that have a finite decimal are the eighths, which need three places.
  var thousandths = 0
  for at in point + 1..point + 4 {
    thousandths = 10 * thousandths + if at < end { Int(text[at]) - '0' } else { 0 }
  }

  if text[min(point + 4, end)..end].any(digit => digit != '0') { fail :bad_translation(start) }
  value = twenty_fourths(thousandths, 1000) else fail :bad_translation(start)
  Term { column: translation_column, value, end: skip_space(text, end) }
}

// Returns the part of a fraction that's less than 1 in twenty-fourths, or none if that isn't exact.
fn twenty_fourths(numerator: Int, denominator: Int) -> Int? {
  proved require numerator >= 0, denominator >= 0
  claim (result is not none) == (denominator > 0 and 24 * numerator % denominator == 0)
  claim if result is some(n) {
    0 <= n < 24 and n * denominator == 24 * (numerator % denominator)
  }

  if denominator == 0 { return none }
  scaled = 24 * i128(numerator % denominator)
  if scaled % denominator == 0 { Int(scaled / denominator) } else { none }
}

// The bytes from start to end have to be digits.
fn number_in(text: [u8], start: Size, end: Size) -> Int fails Problem {
  proved require start <= end <= text.size

  text[start..end].parse_digits(10) else fail :number_too_large(start)
}

fn axis_at(text: [u8], at: Size) -> Column? {
  match try text.get(at) {
    'x' | 'X' => 0
    'y' | 'Y' => 1
    'z' | 'Z' => 2
    else => none
  }
}

fn has_at(text: [u8], at: Size, byte: u8) -> Bool { at < text.size and text[at] == byte }

fn has_sign_at(text: [u8], at: Size) -> Bool { has_at(text, at, '+') or has_at(text, at, '-') }

fn skip_sign(text: [u8], at: Size) -> Size {
  if has_sign_at(text, at) { skip_space(text, at + 1) } else { at }
}

fn skip_space(text: [u8], start: Size) -> Size {
  proved require start <= text.size

  text.skip(start, white_space)
}

// These definitions are for the claim on `read_row` and the parts in proofs/. They're never
// compiled.

// What read_row's loop returns if it's at this position with this row.
spec fn rest_of_row(text: [u8], at: Size, row: Row) -> (Row, Size) fails Problem {
  require fits_in_memory(text)
  require at <= text.size
  decreases text.size - at

  (sum, end) = add_term(text, at, row)
  if has_sign_at(text, end) { rest_of_row(text, end, sum) } else { (sum, end) }
}

// Whether a comma or the end of the text is at this position.
spec fn ends_row(text: [u8], at: Int) -> Bool {
  at == text.size or (0 <= at < text.size and text[at] == ',')
}

// Whether the row ends here, or the next term begins with its sign.
spec fn ends_term(text: [u8], at: Int) -> Bool {
  ends_row(text, at) or (0 <= at < text.size and text[at] is '+' | '-')
}

// Whether a row that was read is this sum, apart from whole lattice translations.
pub spec fn row_matches(row: Row, sum: Sum) -> Bool {
  row[0] == sum.x
    and row[1] == sum.y
    and row[2] == sum.z
    and row[3].floor_mod(24) == sum.translation.floor_mod(24)
}
