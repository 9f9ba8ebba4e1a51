// The proof that the reader never gets past a bad translation, or a number that only white space
// parts from a letter. It goes from a term to a row and three rows.
part of reader

spec fn is_bad_number_at(text: [u8], at: Int) -> Bool {
  is_bad_translation_at(text, at) or is_parted_from_letter_at(text, at)
}

proof fn term_is_unparted(text: [u8], start: Size, bad: Size) {
  require fits_in_memory(text)
  require start <= bad, is_parted_from_letter_at(text, bad)
  claim if read_term(text, start) returns term and ends_term(text, term.end) { term.end < bad }
}

proof fn term_is_exact(text: [u8], start: Size, bad: Size) {
  require fits_in_memory(text)
  require start <= bad, is_bad_translation_at(text, bad)
  claim if read_term(text, start) returns term and ends_term(text, term.end) { term.end < bad }

  digits_end = text.skip(start, digits)
  slash = skip_space(text, digits_end)
  if read_term(text, start) returns term and ends_term(text, term.end) {
    if has_at(text, digits_end, '.') {
      decimal_agrees(text, start, digits_end, text.skip(digits_end + 1, digits))
    } else if has_at(text, slash, '/') {
      below = skip_space(text, slash + 1)
      end = text.skip(below, digits)
      numerator = number_in(text, start, digits_end)
      denominator = number_in(text, below, end)
      prove twenty_fourths(numerator, denominator) is not none
      prove bad != start
      prove if below <= bad < end { text.skip(bad, digits) == end }
      prove bad < below or bad >= end
    }
  }
}

proof fn terms_stop_short(text: [u8], at: Size, row: Row, bad: Size) {
  require fits_in_memory(text)
  require at <= bad, is_bad_number_at(text, bad)
  decreases text.size - at
  claim if rest_of_row(text, at, row) returns found and ends_row(text, found.1) { found.1 < bad }

  from = skip_sign(text, at)
  if is_bad_translation_at(text, bad) {
    term_is_exact(text, from, bad)
  } else {
    term_is_unparted(text, from, bad)
  }

  if add_term(text, at, row) returns added and has_sign_at(text, added.1) {
    terms_stop_short(text, added.1, added.0, bad)
  }
}

proof fn row_stops_short(text: [u8], start: Size, bad: Size) {
  require fits_in_memory(text)
  require start <= bad, is_bad_number_at(text, bad)
  claim if read_row(text, start) returns found and ends_row(text, found.1) { found.1 < bad }

  terms_stop_short(text, skip_space(text, start), [0; 4], bad)
}

pub proof fn rows_refuse(text: [u8], bad: Size) {
  require fits_in_memory(text)
  require is_bad_number_at(text, bad)
  claim read_rows(text) fails

  // Each row in turn would have to end before the bad number, but the last ends with the text.
  row_stops_short(text, 0, bad)
  if read_row(text, 0) returns x and has_at(text, x.1, ',') {
    // A comma isn't the start of a number, so the bad one is still ahead.
    row_stops_short(text, x.1 + 1, bad)
    if read_row(text, x.1 + 1) returns y and has_at(text, y.1, ',') {
      row_stops_short(text, y.1 + 1, bad)
    }
  }
}
