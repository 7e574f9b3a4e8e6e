// A number as it's typed, whether it's an amount or a capacity.
import ./network { Amount }

// Punctuation can be typed only so that it's seen and refused. Skipping it would turn 2.5
// into 25.
pub const symbols = "0123456789.,-+/"

// All or part of a typed number.
pub type Numeral = Text where not it.is_empty() and it.bytes.all(symbol => symbols.has(symbol))

const margin = ascii_set(" \r\n")

pub fn from_paste(text: Str) -> Numeral? { Numeral.of(text.trim_chars(margin)) }

pub fn has_punctuation(typed: Str) -> Bool {
  claim result == any symbol in typed.bytes { not ('0' <= symbol <= '9') }

  not typed.bytes.all(symbol => symbol.is_digit())
}

// This is none if it has punctuation, or is too large for an Int.
pub fn value_of(typed: Str) -> Amount? {
  if has_punctuation(typed) { none } else { try typed.to_int() }
}
