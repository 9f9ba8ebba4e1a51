// A slow, plain model of reading text, which calls none of the package's code. It cuts the text
// into tokens, matches those against the forms of a term, and works in numbers of any size.
import big { Nat }
import seitz { Problem }
import ./operation_model { Model }

type Kind = number | axis | sign | star | slash | point | comma | other | end

data Token { kind: Kind, text: List<u8>, at: Size, follows_space: Bool }

// Columns 0 to 2 are for x, y and z, and column 3 is the translation in twenty-fourths.
data Term { column: Size, value: Int, token_count: Size }

// Returns what the text means, or the first thing that's wrong with it.
pub fn meaning_of(text: [u8]) -> Model fails Problem {
  tokens = tokens_of(text)
  var next = 0, plain = Model { rotation: [[0; 3]; 3], translation: [0; 3] }
  for i in 0..3 {
    var is_first = true
    while is_first or tokens[next].kind == :sign {
      is_first = false
      sign = if tokens[next].text == ['-'] { -1 } else { 1 }
      if tokens[next].kind == :sign { next += 1 }
      term = first_term(tokens[next..])
      if term.column == 3 {
        plain.translation[i] = (plain.translation[i] + sign * term.value + 24) % 24
      } else {
        sum = i128(plain.rotation[i][term.column]) + sign * term.value
        plain.rotation[i][term.column] = Int.of(sum) else fail :number_too_large(tokens[next].at)
      }

      next += term.token_count
    }

    separator: Kind = if i < 2 { :comma } else { :end }
    if tokens[next].kind != separator { fail :bad_syntax(tokens[next].at) }
    next += 1
  }

  check_matrix(plain.rotation)
  plain
}

// A token is a run of digits, or any other byte that isn't white space. Three tokens mark the end,
// so that a term can always look that far ahead.
fn tokens_of(text: [u8]) -> List<Token> {
  var tokens = List<Token>()
  for at, byte in text {
    if is_space(byte) { continue }
    if byte.is_digit() and at > 0 and text[at - 1].is_digit() {
      tokens[tokens.size - 1].text.push(byte)
    } else {
      follows_space = at > 0 and is_space(text[at - 1])
      tokens.push(Token { kind: kind_of(byte), text: [byte], at, follows_space })
    }
  }

  tokens + List.filled(3, Token { kind: :end, text: [], at: text.size, follows_space: false })
}

fn is_space(byte: u8) -> Bool { byte is ' ' | '\t' | '\r' | '\n' }

fn kind_of(byte: u8) -> Kind {
  match byte {
    '0'..='9' => :number
    'x'..='z' | 'X'..='Z' => :axis
    '+' | '-' => :sign
    '*' => :star
    '/' => :slash
    '.' => :point
    ',' => :comma
    else => :other
  }
}

fn first_term(tokens: [Token]) -> Term fails Problem {
  a = tokens[0]
  b = tokens[1]
  c = tokens[2]
  match (a.kind, b.kind, c.kind) {
    (:axis, _, _) => Term { column: column_of(a), value: 1, token_count: 1 }
    (:number, :axis, _) if b.follows_space => fail :bad_syntax(b.at)
    (:number, :axis, _) => Term { column: column_of(b), value: int_of(a), token_count: 2 }
    (:number, :star, :axis) => Term { column: column_of(c), value: int_of(a), token_count: 3 }
    (:number, :slash, :number) => {
      _ = int_of(a)
      _ = int_of(c)
      shift(a.text, over: c.text, at: a.at, token_count: 3)
    }
    (:number, :star | :slash, _) => fail :bad_syntax(c.at)
    (:number, :point, :number) if not b.follows_space and not c.follows_space =>
      shift(a.text + c.text, over: power_of_ten(c.text.size), at: a.at, token_count: 3)
    (:number, :point, _) if not b.follows_space =>
      shift(a.text, over: "1", at: a.at, token_count: 2)
    (:point, :number, _) if not b.follows_space =>
      shift(b.text, over: power_of_ten(b.text.size), at: a.at, token_count: 2)
    (:number, _, _) => shift(a.text, over: "1", at: a.at, token_count: 1)
    else => fail :bad_syntax(a.at)
  }
}

// The term that translates by one number over another, without its whole part.
fn shift(digits: [u8], over: [u8], at: Size, token_count: Size) -> Term fails Problem {
  in_24ths = nat_of(digits).mul(Nat.from_u64(24)).div_rem(nat_of(over))
  if in_24ths is some(division) and division.remainder.is_zero() {
    reduced =
      division.quotient.div_rem(Nat.from_u64(24))?.remainder.to_u64() else panic("24 isn't 0")
    return Term { column: 3, value: Int(reduced), token_count }
  }

  fail :bad_translation(at)
}

fn power_of_ten(zeros: Size) -> Text { "1" + "0".repeat(zeros) }

fn column_of(axis: Token) -> Size { Int(axis.text[0].lower_ascii()) - 'x' }

fn nat_of(digits: [u8]) -> Nat {
  Nat.parse_decimal(digits.utf8_lossy()) else panic("not digits")
}

fn int_of(number: Token) -> Int fails Problem {
  nat_of(number.text).to_integer().to_int() else fail :number_too_large(number.at)
}

fn check_matrix(m: [[Int; 3]; 3]) fails Problem {
  if m.any(row => row.any(entry => entry < -32_767 or entry > 32_767)) { fail :too_large }
  determinant = m[0][0] * (m[1][1] * m[2][2] - m[1][2] * m[2][1])
    - m[1][0] * (m[0][1] * m[2][2] - m[0][2] * m[2][1])
    + m[2][0] * (m[0][1] * m[1][2] - m[0][2] * m[1][1])
  if determinant.abs() != 1 { fail :bad_determinant(determinant) }
  if not operation_model.is_storable(m) { fail :too_large }
}
