// The proof that the reader accepts just the text that notation.stet gives a meaning, and finds
// that meaning. It goes from a term with its sign to a row and three rows.
part of reader

// Each term adds less than 24 to the translation, so that can't overflow however long the text is.
spec fn row_matches_at(row: Row, sum: Sum, at: Int) -> Bool {
  row_matches(row, sum) and -24 * at <= row[3] <= 24 * at
}

// Whether text[from..to] runs up to the next comma, or to the end if there's none.
spec fn is_rest_of_row(text: [u8], from: Int, to: Int) -> Bool {
  0 <= from <= to and ends_row(text, to) and every i in from..to { text[i] != ',' }
}

proof fn signed_term_agrees(text: [u8], at: Size, from: Size, end: Size, row: Row, sum: Sum) {
  require fits_in_memory(text)
  require at <= text.size, skip_space(text, at) == at, from == at + Int(has_sign_at(text, at))
  require is_within_term(text, from, end), ends_term(text, end), row_matches_at(row, sum, at)

  spec sign = if has_at(text, at, '-') { -1 } else { 1 }
  claim if term_meaning(trimmed(text[from..end])) is some(term)
      and with_term(sum, sign, term) is some(total) {
    add_term(text, at, row) returns added and added.1 == end and row_matches_at(added.0, total, end)
  } else if add_term(text, at, row) returns added {
    not ends_term(text, added.1)
  }

  prove skip_sign(text, at) == skip_space(text, from)
  if term_meaning(trimmed(text[from..end])) is not none { term_meant_is_read(text, from, end) }
  if read_term(text, skip_space(text, from)) returns term and ends_term(text, term.end) {
    term_read_is_meant(text, from, term)
    prove term.end == end
  }
}

proof fn terms_agree(text: [u8], at: Size, stop: Size, row: Row, sum: Sum) {
  require fits_in_memory(text)
  require is_rest_of_row(text, at, stop), skip_space(text, at) == at, row_matches_at(row, sum, at)
  decreases stop - at
  claim if with_terms(sum, text[at..stop]) is some(total) {
    rest_of_row(text, at, row) returns found and found.1 == stop and row_matches(found.0, total)
  } else if rest_of_row(text, at, row) returns found {
    not ends_row(text, found.1)
  }

  terms = text[at..stop]
  from = at + Int(has_sign_at(text, at))
  end = at + terms.skip_out(from - at, notation.signs)
  signed_term_agrees(text, at, from, end, row, sum)
  sign = if has_at(text, at, '-') { -1 } else { 1 }
  if end < stop
      and term_meaning(trimmed(text[from..end])) is some(term)
      and with_term(sum, sign, term) is some(total)
      and add_term(text, at, row) returns added {
    terms_agree(text, end, stop, added.0, total)
  }
}

proof fn row_agrees(text: [u8], start: Size, stop: Size) {
  require fits_in_memory(text)
  require is_rest_of_row(text, start, stop)
  claim if row_meaning(text[start..stop]) is some(sum) {
    read_row(text, start) returns found and found.1 == stop and row_matches(found.0, sum)
  } else if read_row(text, start) returns found {
    not ends_row(text, found.1)
  }

  at = skip_space(text, start)
  terms_agree(text, at, stop, [0; 4], Sum {})
}

pub proof fn rows_agree(text: [u8]) {
  require fits_in_memory(text)
  claim if text_meaning(text) is some(sums) {
    read_rows(text) returns rows and every i in 0..3 { row_matches(rows[i], sums[i]) }
  } else {
    read_rows(text) fails
  }

  x_end = text.find_or_end(',')
  row_agrees(text, 0, x_end)
  if x_end < text.size {
    y_end = x_end + 1 + text[x_end + 1..].find_or_end(',')
    row_agrees(text, x_end + 1, y_end)
    if y_end < text.size {
      z_end = y_end + 1 + text[y_end + 1..].find_or_end(',')
      row_agrees(text, y_end + 1, z_end)
    }
  }
}
