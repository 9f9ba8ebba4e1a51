// The proof that the reader gives a fraction or a decimal its exact value, less its whole part.
part of reader

// A term that was read adds what it means to a row, apart from whole lattice translations.
spec fn adds(term: Term, meaning: Sum) -> Bool {
  meaning.x == share(term, 0)
    and meaning.y == share(term, 1)
    and meaning.z == share(term, 2)
    and meaning.translation.floor_mod(24) == share(term, 3)
}

spec fn share(term: Term, column: Int) -> Int {
  if term.column == column { term.value } else { 0 }
}

proof fn fraction_is_exact(numerator: Int, denominator: Int) {
  require 0 <= numerator <= Int.max_value(), 0 <= denominator <= Int.max_value()
  claim (twenty_fourths(numerator, denominator) is none)
    == (in_24ths(numerator, denominator) is none)
  claim if in_24ths(numerator, denominator) is some(n) {
    n >= 0 and twenty_fourths(numerator, denominator) == n % 24
  }
}

// The first three decimal places, as a whole number.
spec fn thousandths_in(places: [u8]) -> Int {
  100 * place(places, 0) + 10 * place(places, 1) + place(places, 2)
}

spec fn place(places: [u8], k: Int) -> Int {
  if 0 <= k < places.size { places[k] - '0' } else { 0 }
}

// A multiple of 1/24 has only zeros after its third decimal place.
proof fn three_places_suffice(places: [u8]) {
  require is_digits(places)
  decreases places.size
  claim in_24ths(value_of_digits(places, 10), pow10(places.size))
    == if every k in 3..places.size { places[k] == '0' } {
      in_24ths(thousandths_in(places), 1000)
    } else {
      none
    }

  n = places.size

  // If 10,000 divides 24 times a number, then 2 and 5 both divide that number. So its last place is
  // 0, and can be dropped.
  if n > 3 {
    three_places_suffice(places[..n - 1])
    pow10_of_sum(3, n - 4)
  }
}

// Reading a decimal succeeds just when it has a meaning, and gives that.
proof fn decimal_agrees(text: [u8], start: Size, point: Size, end: Size) {
  require fits_in_memory(text)
  require start <= point < end <= text.size, is_digits(text[start..point])
  require end == text.skip(point + 1, digits)
  claim if decimal_meaning(text[start..point], text[point + 1..end]) is some(meaning) {
    read_decimal(text, start, point) returns term
      and adds(term, meaning)
      and term.end == skip_space(text, end)
  } else {
    read_decimal(text, start, point) fails
  }

  three_places_suffice(text[point + 1..end])
  fraction_is_exact(thousandths_in(text[point + 1..end]), 1000)
}
