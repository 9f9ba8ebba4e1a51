// The proof that the reader gives each term the meaning that notation.stet does. There's a lemma
// for each form of term, and then `term_read_is_meant` and `term_meant_is_read` show that neither
// the reader nor the notation knows any other form.
part of reader

spec fn is_run(text: [u8], from: Int, to: Int, set: AsciiSet) -> Bool {
  0 <= from <= to <= text.size and every i in from..to { set.has(text[i]) }
}

// Where the white space at the end of text[from..to] begins.
spec fn trimmed_end(text: [u8], from: Int, to: Int) -> Int {
  require 0 <= from <= to <= text.size

  from + text[from..to].skip_back(white_space)
}

// Whether trimming text[from..to] leaves text[first..last], which isn't empty.
spec fn trims_to(text: [u8], from: Int, to: Int, first: Int, last: Int) -> Bool {
  is_run(text, from, first, white_space)
    and is_run(text, last, to, white_space)
    and first < last
    and not white_space.has(text[first])
    and not white_space.has(text[last - 1])
}

proof fn trimming_leaves(text: [u8], from: Int, to: Int, first: Int, last: Int) {
  require trims_to(text, from, to, first, last)
  claim trimmed(text[from..to]) == text[first..last]
}

proof fn trimming_is_located(text: [u8], from: Int, to: Int) {
  require 0 <= from <= to <= text.size

  spec first = text.skip(from, white_space)
  spec last = trimmed_end(text, from, to)
  claim if first < to {
    trims_to(text, from, to, first, last) and trimmed(text[from..to]) == text[first..last]
  } else {
    trimmed(text[from..to]).size == 0
  }
}

// Reading from `start` succeeds just if the term that ends at `last` has a meaning, and gives that.
spec fn term_agrees(text: [u8], start: Size, last: Int) -> Bool {
  require fits_in_memory(text)
  require start <= last <= text.size

  if term_meaning(text[start..last]) is some(meaning) {
    read_term(text, start) returns term
      and adds(term, meaning)
      and term.end == text.skip(last, white_space)
  } else {
    read_term(text, start) fails
  }
}

proof fn fraction_is_read(
  text: [u8],
  start: Size,
  digits_end: Size,
  slash: Size,
  below: Size,
  last: Size,
) {
  require fits_in_memory(text)
  require start < digits_end,
    is_run(text, start, digits_end, digits),
    is_run(text, digits_end, slash, white_space)
  require is_run(text, slash + 1, below, white_space),
    text[slash] == '/',
    below < last,
    is_run(text, below, last, digits)
  require last == text.size or not digits.has(text[last])
  claim term_agrees(text, start, last)

  prove text[start..last].find_or_end('/') == slash - start
  prove term_meaning(text[start..last])
    == fraction_meaning(text[start..slash], text[slash + 1..last])

  trimming_leaves(text, start, slash, start, digits_end)
  trimming_leaves(text, slash + 1, last, below, last)
  prove text.skip(start, digits) == digits_end
  prove skip_space(text, digits_end) == slash
  prove skip_space(text, slash + 1) == below
  prove text.skip(below, digits) == last
  if text[start..digits_end].parse_digits(10) is some(n)
      and text[below..last].parse_digits(10) is some(d) {
    fraction_is_exact(n, d)
  }
}

proof fn decimal_is_read(text: [u8], start: Size, point: Size, last: Size) {
  require fits_in_memory(text)
  require is_run(text, start, point, digits),
    is_run(text, point + 1, last, digits),
    text[point] == '.'
  require last == text.size or not digits.has(text[last])
  claim term_agrees(text, start, last)

  prove text[start..last].find('/') is none

  decimal_agrees(text, start, point, last)
}

// Without a star, `digits_end`, `star` and `letter` are all the same.
proof fn multiple_is_read(text: [u8], start: Size, digits_end: Size, star: Size, letter: Size) {
  require fits_in_memory(text)
  require start < digits_end,
    is_run(text, start, digits_end, digits),
    is_run(text, digits_end, star, white_space)
  require digits_end == star == letter
    or (is_run(text, star + 1, letter, white_space) and text[star] == '*')
  require axis_at(text, letter) is not none
  claim term_agrees(text, start, letter + 1)

  prove text[start..letter + 1].find('/') is none
  prove text[start..letter + 1].find('.') is none

  factor = trimmed(text[start..letter])
  if star == letter {
    trimming_leaves(text, start, letter, start, digits_end)
    prove factor.strip_suffix("*") is none
  } else {
    trimming_leaves(text, start, star, start, digits_end)
    prove factor.strip_suffix("*") == some(text[start..star])
  }

  prove coefficient_meaning(text[start..letter]) == text[start..digits_end].parse_digits(10)
}

proof fn axis_is_read(text: [u8], start: Size) {
  require fits_in_memory(text)
  require axis_at(text, start) is not none
  claim term_agrees(text, start, start + 1)
}

proof fn whole_number_is_read(text: [u8], start: Size, last: Size, next: Size) {
  require fits_in_memory(text)
  require start < last, is_run(text, start, last, digits), next == skip_space(text, last)
  require ends_term(text, next)
  claim term_agrees(text, start, last)
}

// No sign or comma is in text[from..to].
spec fn is_within_term(text: [u8], from: Int, to: Int) -> Bool {
  0 <= from <= to <= text.size and every i in from..to { text[i] is not '+' | '-' | ',' }
}

proof fn term_read_is_meant(text: [u8], from: Size, term: Term) {
  require fits_in_memory(text)
  require from <= text.size, read_term(text, skip_space(text, from)) returns found and found == term
  require ends_term(text, term.end)
  claim is_within_term(text, from, term.end)
  claim term_meaning(trimmed(text[from..term.end])) is some(meaning) and adds(term, meaning)

  start = skip_space(text, from)
  digits_end = text.skip(start, digits)
  next = skip_space(text, digits_end)
  if axis_at(text, start) is not none {
    axis_is_read(text, start)
  } else if has_at(text, digits_end, '.') {
    last = text.skip(digits_end + 1, digits)
    decimal_is_read(text, start, digits_end, last)
    trimming_leaves(text, from, term.end, start, last)
  } else if has_at(text, next, '/') {
    below = skip_space(text, next + 1)
    last = text.skip(below, digits)
    fraction_is_read(text, start, digits_end, next, below, last)
    trimming_leaves(text, from, term.end, start, last)
  } else if has_at(text, next, '*') or axis_at(text, digits_end) is not none {
    letter = if has_at(text, next, '*') { skip_space(text, next + 1) } else { next }
    multiple_is_read(text, start, digits_end, next, letter)
  } else {
    whole_number_is_read(text, start, digits_end, next)
    trimming_leaves(text, from, term.end, start, digits_end)
  }
}

proof fn int_is_located(text: [u8], from: Size, to: Size) {
  require from <= to <= text.size, int_meaning(text[from..to]) is not none

  spec first = text.skip(from, white_space)
  spec last = trimmed_end(text, from, to)
  claim trims_to(text, from, to, first, last), is_run(text, first, last, digits)
}

proof fn term_meant_is_read(text: [u8], from: Size, end: Size) {
  require fits_in_memory(text)
  require from <= end <= text.size, ends_term(text, end)
  require term_meaning(trimmed(text[from..end])) is not none
  claim read_term(text, skip_space(text, from)) returns term and term.end == end

  trimming_is_located(text, from, end)
  start = skip_space(text, from)
  last = trimmed_end(text, from, end)
  prove text.skip(last, white_space) == end
  piece = text[start..last]
  if piece.find('/') is some(k) {
    slash = start + k
    int_is_located(text, slash + 1, last)
    fraction_is_read(
      text,
      start,
      trimmed_end(text, start, slash),
      slash,
      skip_space(text, slash + 1),
      last,
    )
  } else if piece.find('.') is some(k) {
    decimal_is_read(text, start, start + k, last)
  } else if axis_of(text[last - 1]) is some(axis) {
    letter = last - 1
    prove term_meaning(piece) == multiple_meaning(text[start..letter], axis)
    trimming_is_located(text, start, letter)
    factor_end = trimmed_end(text, start, letter)
    if letter == start {
      // The axis stands alone.
      axis_is_read(text, start)
    } else if text[factor_end - 1] == '*' {
      multiple_is_read(
        text,
        start,
        trimmed_end(text, start, factor_end - 1),
        factor_end - 1,
        letter,
      )
    } else {
      multiple_is_read(text, start, letter, letter, letter)
    }
  } else {
    prove term_meaning(piece) == decimal_meaning(piece, [])

    // A whole number is the only form that's left.
    whole_number_is_read(text, start, last, end)
  }
}
