// Writes the conventional notation: the terms in x, y and z in that order, and then the translation
// as a fraction in lowest terms, with no spaces.

import ./matrix
import ./reader { Row }

pub fn write_rows(rows: [Row; 3]) -> Text {
  proved require every row in rows { is_printable(row) }
  claim result == operation_text(rows)

  var out = ""
  write_row(edit out, rows[0])
  out.push(',')
  write_row(edit out, rows[1])
  out.push(',')
  write_row(edit out, rows[2])
  out
}

pub spec fn is_printable(row: Row) -> Bool {
  (every k in 0..3 { matrix.is_entry(row[k]) })
    and 0 <= row[3] < 24
    and (row[0] != 0 or row[1] != 0 or row[2] != 0)
}

fn write_row(edit out: Text, row: Row) {
  proved require is_printable(row)
  claim out == old out + terms_from(row, 0)

  write_term(edit out, row[0], 'x', is_first: true)
  write_term(edit out, row[1], 'y', is_first: row[0] == 0)
  write_term(edit out, row[2], 'z', is_first: row[0] == 0 and row[1] == 0)
  write_translation(edit out, row[3])
}

fn write_term(edit out: Text, coefficient: Int, axis: Ascii, is_first: Bool) {
  proved require matrix.is_entry(coefficient)
  claim out == old out + term_text(coefficient, axis, is_first)

  if coefficient == 0 { return }
  if coefficient < 0 { out.push('-') } else if not is_first { out.push('+') }
  if coefficient.abs() != 1 { out.add_int(coefficient.abs()) }
  out.push(axis)
}

fn write_translation(edit out: Text, twenty_fourths: Int) {
  proved require 0 <= twenty_fourths < 24
  claim out == old out + translation_text(twenty_fourths)

  if twenty_fourths == 0 { return }
  common = twenty_fourths.gcd(24)
  out.add("+{twenty_fourths / common}/{24 / common}")
}

// The rest of this file describes the same text for the proof that it can be read back.

pub spec fn operation_text(rows: [Row; 3]) -> [u8] {
  terms_from(rows[0], 0) + [','] + terms_from(rows[1], 0) + [','] + terms_from(rows[2], 0)
}

// The text of a row, from one column onward.
pub spec fn terms_from(row: Row, column: Int) -> [u8] {
  require 0 <= column <= 4
  decreases 4 - column

  if column == 4 { [] } else { column_text(row, column) + terms_from(row, column + 1) }
}

pub spec fn column_text(row: Row, column: Int) -> [u8] {
  require 0 <= column < 4

  if column == 3 { return translation_text(row[3]) }
  term_text(row[column], u8('x' + column), is_first: every k in 0..column { row[k] == 0 })
}

pub spec fn term_text(coefficient: Int, axis: u8, is_first: Bool) -> [u8] {
  if coefficient == 0 { return [] }
  sign: [u8] = if coefficient < 0 { ['-'] } else if is_first { [] } else { ['+'] }
  sign + multiple_text(max(coefficient, -coefficient), axis)
}

pub spec fn multiple_text(size: Int, axis: u8) -> [u8] {
  if size <= 1 { [axis] } else { decimal(size) + [axis] }
}

pub spec fn translation_text(twenty_fourths: Int) -> [u8] {
  if not (0 < twenty_fourths < 24) { return [] }
  common = twenty_fourths.gcd(24)
  ['+'] + decimal(twenty_fourths / common) + ['/'] + decimal(24 / common)
}
