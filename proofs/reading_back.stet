// The proof that the reader undoes the writer. It goes from a number to a term, a row and three
// rows.
part of reader

proof fn digits_read_back(text: [u8], at: Size, n: Size, end: Size) {
  require fits_in_memory(text)
  require appears_at(text, decimal(n), at), end == at + decimal(n).size
  require end == text.size or not '0' <= text[end] <= '9'
  claim text.skip(at, digits) == end, '0' <= text[at] <= '9'
  claim number_in(text, at, end) == n

  // The run of digits ends where the number does, because no digit follows it.
  number_reads_back_at(text, at, n)
}

proof fn multiple_reads_back(text: [u8], at: Size, size: Size, column: Column, end: Size) {
  require fits_in_memory(text)
  require column < 3, size >= 1, appears_at(text, multiple_text(size, u8('x' + column)), at)
  require end == at + multiple_text(size, u8('x' + column)).size, ends_term(text, end)
  claim text[at] is '0'..='9' | 'x'..='z'
  claim read_term(text, at) == Term { column, value: size, end }

  prove text[end - 1] == 'x' + column

  if size > 1 { digits_read_back(text, at, size, end - 1) }
}

proof fn fraction_reads_back(
  text: [u8],
  at: Size,
  above: Size,
  below: Size,
  value: Int,
  end: Size,
) {
  require fits_in_memory(text)
  require above < below, 0 <= value < 24, value * below == 24 * above
  require appears_at(text, decimal(above) + ['/'] + decimal(below), at)
  require end == at + decimal(above).size + 1 + decimal(below).size, ends_term(text, end)
  claim '0' <= text[at] <= '9'
  claim read_term(text, at) == Term { column: 3, value, end }

  slash = at + decimal(above).size
  prove text[slash] == '/'
  digits_read_back(text, at, above, slash)
  digits_read_back(text, slash + 1, below, end)
  prove twenty_fourths(above, below) == value
  prove read_fraction(text, at, slash, slash) == Term { column: 3, value, end }
}

// The row that has only the columns before this one.
spec fn before_column(row: Row, column: Int) -> Row {
  [
    if column > 0 { row[0] } else { 0 },
    if column > 1 { row[1] } else { 0 },
    if column > 2 { row[2] } else { 0 },
    if column > 3 { row[3] } else { 0 },
  ]
}

proof fn column_reads_back(text: [u8], at: Size, row: Row, column: Column, end: Size) {
  require fits_in_memory(text)
  require is_printable(row), row[column] != 0, appears_at(text, column_text(row, column), at)
  require end == at + column_text(row, column).size, ends_term(text, end)
  claim skip_space(text, at) == at
  claim add_term(text, at, before_column(row, column)) == (before_column(row, column + 1), end)

  if column == 3 {
    common = row[3].gcd(24)
    prove text[at] == '+'
    fraction_reads_back(text, at + 1, row[3] / common, 24 / common, row[3], end)
  } else if row[column] < 0 {
    prove text[at] == '-'
    multiple_reads_back(text, at + 1, -row[column], column, end)
  } else if every k in 0..column { row[k] == 0 } {
    multiple_reads_back(text, at, row[column], column, end)
  } else {
    multiple_reads_back(text, at + 1, row[column], column, end)
  }
}

// Every term but the first begins with a sign.
proof fn later_terms_are_signed(row: Row, column: Int) {
  require is_printable(row), 0 <= column <= 4
  decreases 4 - column
  claim (terms_from(row, column).size == 0) == every k in column..4 { row[k] == 0 }
  claim if terms_from(row, column).size > 0 and any k in 0..column { row[k] != 0 } {
    terms_from(row, column)[0] is '+' | '-'
  }

  if column < 4 { later_terms_are_signed(row, column + 1) }
}

proof fn terms_read_back(text: [u8], at: Size, row: Row, column: Column, end: Size) {
  require fits_in_memory(text)
  require is_printable(row), appears_at(text, terms_from(row, column), at)
  require end == at + terms_from(row, column).size, at < end, ends_row(text, end)
  decreases 4 - column
  claim skip_space(text, at) == at
  claim rest_of_row(text, at, before_column(row, column)) == (row, end)

  next = at + column_text(row, column).size
  later_terms_are_signed(row, column + 1)
  if row[column] != 0 { column_reads_back(text, at, row, column, next) }

  if next < end { terms_read_back(text, next, row, column + 1, end) }
}

proof fn row_reads_back(text: [u8], at: Size, row: Row, end: Size) {
  require fits_in_memory(text)
  require is_printable(row), appears_at(text, terms_from(row, 0), at)
  require end == at + terms_from(row, 0).size, ends_row(text, end)
  claim read_row(text, at) == (row, end)

  terms_read_back(text, at, row, 0, end)
}

pub proof fn rows_read_back(text: [u8], rows: [Row; 3]) {
  require fits_in_memory(text)
  require every row in rows { is_printable(row) }
  require text == operation_text(rows)
  claim read_rows(text) == rows

  x_end = terms_from(rows[0], 0).size
  y_end = x_end + 1 + terms_from(rows[1], 0).size
  row_reads_back(text, 0, rows[0], x_end)
  row_reads_back(text, x_end + 1, rows[1], y_end)
  row_reads_back(text, y_end + 1, rows[2], text.size)
}
