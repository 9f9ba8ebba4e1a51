// Compares `parse` with the plain model of reading: what it accepts, what that means, and where and
// why it refuses the rest.
import seitz { Problem, parse }
import ./conversions { model_of }
import ./operation_model { Model }
import ./reading_model { meaning_of }

type Outcome = accepted(Model) | refused(Problem)

fn parse_outcome(text: Str) -> Outcome {
  operation = parse(text) catch problem { return :refused(problem) }
  :accepted(model_of(operation))
}

fn model_outcome(text: Str) -> Outcome {
  plain = meaning_of(text) catch problem { return :refused(problem) }
  :accepted(plain)
}

// The text is on both sides so that a failure shows it.
fn expect_as_modeled(text: Str) {
  expect (text, parse_outcome(text)) == (text, model_outcome(text))
}

const pieces: List<Text> = [
  "", "x", "Y", "+", "-", "*", "/", ".", ",", " ", "0", "2", "5", "99999999999999999999",
]

test "every run of up to four pieces is read as the model says" {
  (before, after) = each(("", "x,y,z"), ("x,y+", ",z"), ("x,y,z-1", ""))
  for a in pieces {
    for b in pieces {
      for c in pieces {
        for d in pieces { expect_as_modeled("{before}{a}{b}{c}{d}{after}") }
      }
    }
  }
}

test "every character is read as the model says, wherever it's put" {
  sample = "x-y+1/2, 0.25 - y,2*X+z"
  for code in 0..256 {
    char = Char(u8(code))
    for at in 0..sample.size {
      expect_as_modeled("{sample[..at]}{char}{sample[at..]}")
      expect_as_modeled("{sample[..at]}{char}{sample[at + 1..]}")
    }
  }
}

// These are at the edges of a matrix's entry, of an Int, and of what 24 times a number fits in.
const edges: List<Text> = [
  "0", "1", "3", "7", "24", "48", "125", "1250", "1251", "32767", "32768", "384307168202282325",
  "384307168202282328", "3074457345618258600", "9223372036854775800", "9223372036854775807",
  "9223372036854775808", "18446744073709551617", "00000000000000000000012", "50000000000000000000",
]

test "numbers at the edges are read as the model says" {
  for a in edges {
    for b in edges {
      for terms in ["{a}/{b}", "{a}.{b}", "{a}y+{b}y", "{a}y-{b}*y", "{a}z+{b}z-{a}z", "{a}-{b}x"] {
        expect_as_modeled("x+{terms},y,z")
        expect_as_modeled("x,-{terms}+y,z")
      }
    }
  }
}

// With so few bytes to choose from, a change often leaves text that still parses.
type Change = replace(u8, u8) | insert(u8, u8) | remove(u8)

test "damaged text is read as the model says" (changes: List<Change>) {
  alphabet = "xyZ+-*/., \t01234589"
  sample = "x-y+1/2, 0.25 - y, 2*x+z+11/24"
  var bytes = copy sample.bytes
  for change in changes {
    match change {
      :replace(at, pick) => bytes[Int(at) % bytes.size] = alphabet[Int(pick) % alphabet.size]
      :insert(at, pick) => bytes.insert(Int(at) % bytes.size, alphabet[Int(pick) % alphabet.size])
      :remove(at) => _ = bytes.remove(Int(at) % bytes.size)
    }

    text = bytes.utf8_lossy()
    expect_as_modeled(text)

    // Starting again keeps an early fault from hiding the changes that come after it.
    if model_outcome(text) is :refused(_) { bytes = copy sample.bytes }
  }
}
