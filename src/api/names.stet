// Rigs' names, which are the only text that one player writes and another reads.

// These could move a reader's cursor, break their line or turn their text around.
fn is_forbidden(c: Char) -> Bool {
  c is '\u{0}'..='\u{1f}' | '\u{7f}'..='\u{9f}' | '\u{2028}'..='\u{202e}' | '\u{2066}'..='\u{2069}'
}

// A name in a reply.
pub type ShownName = Text where not it.chars.any(is_forbidden)
