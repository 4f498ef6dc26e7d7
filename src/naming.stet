// People go by names, so two that read the same would be mixed up.
import calls
import unicode
import ../share/legibility { is_gap, is_hidden }

// Names have the same key if they differ only in case, in how their words are spaced, or in
// characters that aren't drawn.
fn key(name: Str) -> Text {
  var drawn = ""
  for c in name.chars {
    if not is_hidden(c) {
      drawn.push_char(if is_gap(c) { ' ' } else { c })
    }
  }

  unicode.name_key(unicode.words(drawn).join(" "))
}

// These set the direction of what follows, so they can have one name drawn as another.
fn reorders(c: Char) -> Bool { c is '\u{202a}'..='\u{202e}' | '\u{2066}'..='\u{2069}' }

pub fn count_matches(name: Str, names: [Text]) -> Int {
  wanted = key(name)
  names.count(other => key(other) == wanted)
}

pub fn check(name: Str, others: [Text]) {
  if key(name).is_empty() or name.chars.any(reorders) {
    fail calls.invalid("That name has hidden characters. Type it out again.", field: "name")
  }

  if count_matches(name, others) > 0 {
    fail calls.invalid("That name is already in use.", field: "name")
  }
}
