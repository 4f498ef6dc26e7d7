// A name that's written from right to left would carry off a figure or another name that follows
// it, unless an English word comes between. So it's isolated there.

pub view Isolated(name: Str) { <bdi dir="ltr">{name}</bdi> }

// The same, for where there can't be markup.
pub fn isolated(name: Str) -> Text {
  if name.bytes.all(c => c < 128) { name } else { "\u{200e}{name}\u{200e}" }
}
