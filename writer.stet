// Writes the conventional notation: the terms in x, y and z in that order, and then the translation
// as a fraction in lowest terms, with no spaces.

import ./matrix
import ./reader { Row }

pub fn write_rows(rows: [Row; 3]) -> Text {
  proved require every row in rows { is_printable(row) }

  var out = ""
  write_row(edit out, rows[0])
  out.push(',')
  write_row(edit out, rows[1])
  out.push(',')
  write_row(edit out, rows[2])
  out
}

pub spec fn is_printable(row: Row) -> Bool {
  (every k in 0..3 { matrix.is_entry(row[k]) })
    and 0 <= row[3] < 24
    and (row[0] != 0 or row[1] != 0 or row[2] != 0)
}

fn write_row(edit out: Text, row: Row) {
  proved require is_printable(row)

  write_term(edit out, row[0], 'x', is_first: true)
  write_term(edit out, row[1], 'y', is_first: row[0] == 0)
  write_term(edit out, row[2], 'z', is_first: row[0] == 0 and row[1] == 0)
  write_translation(edit out, row[3])
}

fn write_term(edit out: Text, coefficient: Int, axis: Ascii, is_first: Bool) {
  proved require matrix.is_entry(coefficient)

  if coefficient == 0 { return }
  if coefficient < 0 { out.push('-') } else if not is_first { out.push('+') }
  if coefficient.abs() != 1 { out.add_int(coefficient.abs()) }
  out.push(axis)
}

fn write_translation(edit out: Text, twenty_fourths: Int) {
  proved require 0 <= twenty_fourths < 24

  if twenty_fourths == 0 { return }
  common = twenty_fourths.gcd(24)
  out.add("+{twenty_fourths / common}/{24 / common}")
}
