// Worked examples of parsing. reading.tests has the comparisons with the plain model.
import seitz { identity, parse, reduce }

test "the conventional form" {
  expect parse("x,y,z") == identity()
  expect parse("x-y,-y,z+1/2") == reduce([[1, -1, 0], [0, -1, 0], [0, 0, 1]], [0, 0, 12])
  expect parse("-x+1/3,-y+2/3,z") == reduce([[-1, 0, 0], [0, -1, 0], [0, 0, 1]], [8, 16, 0])
  expect parse("2x+y,x+y,-12x+z").rotation() == [[2, 1, 0], [1, 1, 0], [-12, 0, 1]]
}

test "other ways to write the same operation" {
  text = each(
    "1/2+X,3/4-Y,2*X+Z",
    " + x + 1 / 2 ,\t- y - 1/4 , 2 * x + z \r\n",
    "x+0.5,-y+.75,z+2 *x",
    "x-7/2,-y+0.7500000000000000000000000,x+z+x",
    "1x+0y+012/024,-y+1/2+1/4,2x+z+1.",
    "x+100000000000000000000.5,-y-2.25,2x+z-100000000000000000000",
    "x+4611686018427387903/9223372036854775806,-y+9223372036854775807/4,2x+z",
  )

  expect parse(text) == reduce([[1, 0, 0], [0, -1, 0], [2, 0, 1]], [12, 18, 0])
}

test "white space may follow every kind of term" {
  (term, text) = each(
    ("0.5", "-x+1/2,y,z"),
    (".5", "-x+1/2,y,z"),
    ("1.", "-x,y,z"),
    ("1/2", "-x+1/2,y,z"),
    ("3", "-x,y,z"),
    ("y", "-x+y,y,z"),
    ("2y", "-x+2y,y,z"),
    ("2*y", "-x+2y,y,z"),
  )

  space = each(" ", "\t", "\r\n")
  expect parse("{term}{space}-{space}x,y,z").text() == text
  expect parse("-x+{term}{space},y,z").text() == text
}

test "a letter that only white space parts from a number is bad syntax" {
  (text, at) = each(
    ("3 x-y,x,z+1/6", 2),
    ("1 x,y,z", 2),
    ("12\tx-y,x,-z", 3),
    ("12\nx-y,x,-z", 3),
    ("12\rx-y,x,-z", 3),
    ("x+2 Y,y,z", 4),
    ("x,y,2  x+z", 7),
    ("7 y,x,-z", 2),
  )

  expect parse(text) fails :bad_syntax(found) and found == at
}

test "a coefficient touches its letter, or has a star between them" {
  text = each(
    "3x-y,x,z+1/6",
    "3*x-y,x,z+1/6",
    "3 *x-y,x,z+1/6",
    "3* x-y,x,z+1/6",
    "3 * x - y, x, z + 1 / 6",
  )

  expect parse(text).text() == "3x-y,x,z+1/6"
}

test "white space may stand around a sign, and a number before one is a translation" {
  expect parse("2 -x,-y,z").text() == "-x,-y,z"
  expect parse("- x, 1/2 + y, - z").text() == "-x,y+1/2,-z"
}

test "the first fault is reported, and a term's form is judged before its numbers" {
  expect parse("x+1/5,2 y,z") fails :bad_translation(2)
  expect parse("2 x,y+1/5,z") fails :bad_syntax(2)
  expect parse("1/5 x,y,z") fails :bad_translation(0)
  expect parse("99999999999999999999 x,y,z") fails :bad_syntax(21)
  expect parse("9223372036854775807x+1 x,y,z") fails :bad_syntax(23)
}

test "the matrix is judged last, and its size before its determinant" {
  expect parse("x,x,z+1/5") fails :bad_translation(6)
  expect parse("x,x,z,") fails :bad_syntax(5)
  expect parse("x+40000y,x+40000y,z") fails :too_large
}

test "a number's size is judged before its value" {
  expect parse("x+99999999999999999999/0,y,z") fails :number_too_large(2)
}

test "coefficients are added from left to right" {
  expect parse("9223372036854775807x-9223372036854775807x+x,y,z") == identity()
  expect parse("-9223372036854775807x-x+9223372036854775807x+2x,y,z") == identity()
  expect parse("9223372036854775807x+x-9223372036854775807x,y,z") fails :number_too_large(21)
}

test "a fraction is accepted exactly when it's a multiple of 1/24" {
  for denominator in 0..=100 {
    for numerator in 0..=100 {
      text = "x,y-{numerator}/{denominator},z"
      if denominator > 0 and 24 * numerator % denominator == 0 {
        expect parse(text).translation() == [0, (2400 - 24 * numerator / denominator) % 24, 0]
      } else {
        expect parse(text) fails :bad_translation(4)
      }
    }
  }
}

test "a decimal is accepted exactly when it's a multiple of 1/24" {
  for n in 0..10_000 {
    text = "x+3.{n.zero_pad(4)},y,z"
    if 24 * n % 10_000 == 0 {
      expect parse(text).translation() == [24 * n / 10_000, 0, 0]
    } else {
      expect parse(text) fails :bad_translation(2)
    }
  }

  expect parse("x+0.3333,y,z") fails :bad_translation(2)
  expect parse("x+0.33333333333333333333,y,z") fails :bad_translation(2)
  expect parse("x+0.50000000000000000001,y,z") fails :bad_translation(2)
}

test "each number has to be a multiple of 1/24, and not only a row's sum" {
  expect parse("x+1/48+1/48,y,z") fails :bad_translation(2)
}

test "a bad matrix is refused" {
  expect parse("x,x,z") fails :bad_determinant(0)
  expect parse("x,y,1/2") fails :bad_determinant(0)
  expect parse("x+x,y,z") fails :bad_determinant(2)
  expect parse("x+32768y,y,z") fails :too_large
}

test "the published constants are the ones that parsing uses" {
  expect seitz.denominator == 24 and seitz.max_entry == 32_767
  expect parse("x+1/{seitz.denominator},y,z").translation() == [1, 0, 0]
  expect parse("x+{seitz.max_entry}y,y,z") succeeds
  expect parse("x+{seitz.max_entry + 1}y,y,z") fails :too_large
}

test "a number never wraps" {
  expect parse("18446744073709551617x,y,z") fails :number_too_large(0)
  expect parse("9223372036854775807x+9223372036854775807x+3x,y,z") fails :number_too_large(21)
  expect parse("x+1/18446744073709551618,y,z") fails :number_too_large(4)
}

test "a number that's too large is refused, and isn't read as some other number" {
  n = each("9223372036854775808", "99999999999999999999")
  expect parse("x+{n}/7,y,z") fails :number_too_large(2)
  expect parse("x+{n}/2,y,z") fails :number_too_large(2)
  expect parse("x+0/{n},y,z") fails :number_too_large(4)
  expect parse("x+{n}/{n},y,z") fails :number_too_large(2)
  expect parse("x+{n}y,y,z") fails :number_too_large(2)
  expect parse("x-{n}*y,y,z") fails :number_too_large(2)
}

test "long text is read exactly, to its end" {
  n = 100_000
  expect parse("x{"+23/24+y-y".repeat(n)},y,z").text() == "x+1/3,y,z"
  expect parse("x{"+y".repeat(32_767)},y,z").text() == "x+32767y,y,z"
  expect parse("x+{"9".repeat(n)}.5{"0".repeat(n)},y,z").text() == "x+1/2,y,z"
  expect parse("{"0".repeat(n)}1{" ".repeat(n)}*{" ".repeat(n)}x,y,z") == identity()
  expect parse("{"0".repeat(n)}1{" ".repeat(n)}x,y,z") fails :bad_syntax(at) and at == 2 * n + 1
  expect parse("x+0.5{"0".repeat(n)}1,y,z") fails :bad_translation(2)
  expect parse("x{"+1/2".repeat(n)}+1/5,y,z") fails :bad_translation(at) and at == 4 * n + 2
}

test "bad syntax is refused where it goes wrong" {
  (text, at) = each(
    ("", 0),
    ("x,y", 3),
    ("x,y,", 4),
    ("x,,z", 2),
    ("x,y,z,", 5),
    ("x;y;z", 1),
    ("a,b,c", 0),
    ("x+,y,z", 2),
    ("--x,y,z", 1),
    ("x+-1/2,y,z", 2),
    ("xy,y,z", 1),
    ("x 1/2,y,z", 2),
    ("x2,y,z", 1),
    ("x/2,y,z", 1),
    ("1/2x,y,z", 3),
    ("0.5x,y,z", 3),
    ("1.0x,y,z", 3),
    ("2*,y,z", 2),
    ("*x,y,z", 0),
    ("x+1/,y,z", 4),
    ("x+/2,y,z", 2),
    ("x+1/-2,y,z", 4),
    ("x+1/2/3,y,z", 5),
    ("x+1 2,y,z", 4),
    ("x+.,y,z", 2),
    ("x+0 .5,y,z", 4),
    ("x+1e0,y,z", 3),
    ("x+½,y,z", 2),
    ("x,\u{2212}y,z", 2),
    ("x,\u{a0}y,z", 2),
    ("'x,y,z'", 0),
  )

  expect parse(text) fails :bad_syntax(found) and found == at
}

test "a refusal says why" {
  (text, message) = each(
    ("x,y", "expected an operation like x-y,-y,z+1/2, but it goes wrong at byte 3"),
    ("x+1/5,y,z", "the number at byte 2 isn't a multiple of 1/24"),
    ("x+1/99999999999999999999,y,z", "the number at byte 4 is too large for 64 bits"),
    ("2x,y,z", "the matrix's determinant is 2, and must be 1 or -1"),
    ("x+40000y,y,z", "the matrix or its inverse has an entry beyond ±32767"),
  )

  _ = parse(text) catch problem {
    expect "{problem}" == message
    return
  }

  expect false
}
