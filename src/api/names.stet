// Rigs' names, which are the only text that one player writes and another reads.
import unicode

// These could move a reader's cursor, break their line or turn their text around.
fn is_forbidden(c: Char) -> Bool {
  c is '\u{0}'..='\u{1f}' | '\u{7f}'..='\u{9f}' | '\u{2028}'..='\u{202e}' | '\u{2066}'..='\u{2069}'
}

fn is_blank(c: Char) -> Bool { c.is_space() or unicode.is_default_ignorable(c) }

// A name that a new rig may have.
pub type RigName = Text
  where it.char_count() <= 80 and not unicode.trim(it).is_empty(), "must have 1 to 80 characters",
    not it.chars.any(is_forbidden), "can't have control characters",
    not it.chars.all(is_blank), "must have a character that shows"

// A name in a reply.
pub type ShownName = Text where not it.chars.any(is_forbidden)

// An older release accepted names with forbidden characters, and those are still saved.
pub fn shown(name: Str) -> ShownName {
  var safe = ""
  for c in name.chars {
    safe.push_char(if is_forbidden(c) { '?' } else { c })
  }

  safe
}
