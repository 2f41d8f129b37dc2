// test/word_order.py holds this module against a browser. In these cases, a capital stands for a
// Hebrew letter, and & for an Arabic one.

fn disguise(c: Char) -> Char {
  if c == '&' { return '\u{628}' }
  if c is not 'A'..='Z' { return c }
  Char.of(u32(Int(c) - 65 + 0x5d0)) else panic("Hebrew has 27 letters")
}

fn shown(text: Str, is_from_right: Bool) -> Text {
  written = text.char_list()
  chars = written.map(disguise)
  arrange(chars, levels(chars, is_from_right))
    .map(glyph => match (glyph.char, glyph.is_mirrored) {
      ('(', true) => ")"
      (')', true) => "("
      (c, _) => "{written[chars.find(c) else panic("a glyph comes from the text")]}"
    })
    .join("")
}

test shown {
  "", false                            => ""
  "one TWO SIX ten.", false            => "one XIS OWT ten."
  "ONE two six TEN.", true             => ".NET two six ENO"
  "ONE office 365 plan", true          => "office 365 plan ENO"
  "365 plan", true                     => "plan 365"
  "a ONE 10 20 b", false               => "a 20 10 ENO b"
  "ONE 10-20 $5 1,5%", true            => "1,5% $5 10-20 ENO"
  "& 10-20 1,5%", true                 => "%1,5 20-10 &"
  "ONE a (b) c (d TWO)", true          => "(OWT d) a (b) c ENO"
  "a \u{202e}bc 12\u{202c} d", false   => "a 21 cb d"
  "ONE \u{2066}a, TWO\u{2069} 5", true => "5 a, OWT ENO"
  "ONE a\u{200f}b", true               => "ba ENO"
  "a \u{2068}ONE b!\u{2069} 5", false  => "a !b ENO 5"
}

test "each character is shown once, however the marks nest" (text: Text, is_from_right: Bool) {
  marks = each("", "\u{202b}", "\u{2067}a\u{202d}", "\u{202c}\u{2069}", "(\u{5d0}")
  chars = "{text}{marks.repeat(130)}{text}".char_list()
  expect arrange(chars, levels(chars, is_from_right)).map(glyph => glyph.char).sorted()
    == chars.filter(c => class_of(c) != :ignored and not is_direction_mark(c)).sorted()
}
