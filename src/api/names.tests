// The ranges that README.md forbids, as numbers.
const forbidden = [(0x0, 0x1f), (0x7f, 0x9f), (0x2028, 0x202e), (0x2066, 0x2069)]

test "just the forbidden characters are refused in a new name, and hidden in an old one" {
  for code in 0..=0x10ffff {
    c = Char.of(u32(code)) else continue
    name = "a{c}b"
    is_allowed = not forbidden.any(((first, last)) => first <= code <= last)
    expect (RigName.of(name) is not none) == is_allowed
    expect shown(name) == if is_allowed { name } else { "a?b" }
  }
}

fn is_accepted(name: Str) -> Bool { RigName.of(copy name) is not none }

test is_accepted {
  ""                                         => false
  "\u{a0}\u{3000}"                           => false
  "\u{ad} \u{feff}\u{200e}\u{fe0f}\u{e0041}" => false
  " \u{200b}a\u{200e} "                      => true
  "\u{2800}"                                 => true
  "🚚".repeat(80)                            => true
  "🚚".repeat(81)                            => false
}
