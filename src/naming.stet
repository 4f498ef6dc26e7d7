// People go by names, so two that read the same would be mixed up.
import calls
import unicode

pub fn check(name: Str, others: [Text]) {
  if others.any(other => unicode.name_key(other) == unicode.name_key(name)) {
    fail calls.invalid("That name is already in use.", field: "name")
  }
}
