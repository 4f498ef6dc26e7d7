// Which characters leave a reader nothing to see.
import unicode

// These take up room, as a space does. U+2800 is the blank Braille pattern, and the last three are
// the blanks of hieroglyphs and of music.
pub fn is_gap(c: Char) -> Bool {
  c.is_space() or c is '\u{2800}' | '\u{13441}' | '\u{13442}' | '\u{1d159}'
}

// These aren't drawn at all.
pub fn is_hidden(c: Char) -> Bool {
  is_control = c is '\u{0}'..='\u{1f}' | '\u{7f}'..='\u{9f}' and not c.is_space()

  // Unicode doesn't call these ignorable, but they only mark or arrange other things.
  is_marker = c is '\u{fff9}'..='\u{fffc}' | '\u{13430}'..='\u{13440}' | '\u{16fe4}'
  unicode.is_default_ignorable(c) or is_control or is_marker
}

// Asking `is_blank` too lets the prover see that such text fits the types that are saved.
pub fn can_be_seen(text: Str) -> Bool {
  not text.is_blank() and text.chars.any(c => not is_gap(c) and not is_hidden(c))
}
