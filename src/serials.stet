// Serial numbers, in the one spelling that they're saved in.
import calls
import unicode

const max_size = 40

fn is_punctuation(c: u8) -> Bool { c is '-' | '.' | '_' | '/' }

// Only ASCII is accepted, so that a letter from another alphabet can't make one part look like two.
fn parse(typed: Str) -> Text? {
  serial = unicode.trim(typed).upper_ascii()
  is_valid = 1 <= serial.size <= max_size
    and serial[0] is 'A'..='Z' | '0'..='9'
    and serial.bytes.all(c => c is 'A'..='Z' | '0'..='9' or is_punctuation(c))
  if is_valid { serial } else { none }
}

pub fn read(typed: Str) -> Text {
  parse(typed) else fail calls.invalid(
    "A serial number has up to {max_size} letters, digits and - . _ /, and begins with a letter or a digit.",
    field: "serial",
  )
}

// Two serial numbers are easily typed for each other if this is the same for both.
pub fn without_punctuation(serial: Str) -> Text {
  serial.bytes.filter(c => not is_punctuation(c)).utf8_lossy()
}

expect parse(" mx-204/b\n") == "MX-204/B"
expect parse("7".repeat(40)) is not none and parse("7".repeat(41)) is none
expect parse(each("", " ", "..", "M 1", "M,1", "М-1")) is none
