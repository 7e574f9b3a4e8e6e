// A number as it's typed, whether it's an amount or a capacity.
import ./network { Amount }

// Punctuation can be typed only so that it's seen and refused. Skipping it would turn 2.5
// into 25.
pub const symbols = "0123456789.,-+/"

// What one key or one paste adds to a number.
pub type Numeral = Text where not it.is_empty() and it.bytes.all(symbol => symbols.has(symbol))

const margin = ascii_set(" \r\n")

pub fn from_paste(text: Str) -> Numeral? { Numeral.of(text.trim_chars(margin)) }

pub fn has_punctuation(typed: Str) -> Bool {
  claim result == any symbol in typed.bytes { not ('0' <= symbol <= '9') }

  not typed.bytes.all(symbol => symbol.is_digit())
}

// What has been typed so far.
pub data TypedNumber { text: Text = "" }

pub type Refusal = punctuation | too_large

pub fn TypedNumber.is_empty(self) -> Bool { @text.is_empty() }
pub fn TypedNumber.add(edit self, more: Numeral) { @text.add(more) }
pub fn TypedNumber.erase(edit self) { _ = @text.pop() }
pub fn TypedNumber.clear(edit self) { @text.clear() }

// This is none if nothing is typed.
pub fn TypedNumber.value(self) -> Amount? {
  if @is_empty() { return none }
  if has_punctuation(@text) { fail Refusal.punctuation }
  @text.to_int() else fail Refusal.too_large
}
