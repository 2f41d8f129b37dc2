// Measures and wraps text. An SVG can't do that for itself, so the map asks for Helvetica or a font
// with the same widths, and this module knows what those are.
import unicode
import unicode/wrapping

pub data Font { size: Int, is_bold: Bool = false }

// The widths of the characters from the space to the tilde, in hundredths of the font's size.
const regular_widths: List<Int> = [
  28, 28, 36, 56, 56, 89, 67, 20, 34, 34, 39, 59, 28, 34, 28, 28, 56, 56, 56, 56, 56, 56, 56, 56,
  56, 56, 28, 28, 59, 59, 59, 56, 102, 67, 67, 73, 73, 67, 62, 78, 73, 28, 50, 67, 56, 84, 73, 78,
  67, 78, 73, 67, 62, 73, 67, 95, 67, 67, 62, 28, 28, 28, 47, 56, 34, 56, 56, 50, 56, 56, 28, 56,
  56, 23, 23, 50, 23, 84, 56, 56, 56, 56, 34, 50, 28, 56, 50, 73, 50, 50, 50, 34, 26, 34, 59,
]

const bold_widths: List<Int> = [
  28, 34, 48, 56, 56, 89, 73, 24, 34, 34, 39, 59, 28, 34, 28, 28, 56, 56, 56, 56, 56, 56, 56, 56,
  56, 56, 34, 34, 59, 59, 59, 62, 98, 73, 73, 73, 73, 67, 62, 78, 73, 28, 56, 73, 62, 84, 73, 78,
  67, 78, 73, 67, 62, 73, 67, 95, 67, 67, 62, 34, 28, 34, 59, 56, 34, 56, 62, 56, 62, 56, 34, 62,
  62, 28, 28, 56, 28, 89, 62, 62, 62, 62, 39, 56, 34, 62, 56, 78, 56, 56, 50, 39, 28, 39, 59,
]

// These are wider than their plain letters, or than the guess for their case.
const wide_letters: List<(Text, Int)> = [
  ("ìíîïĩīĭ", 28),
  ("ľť", 48),
  ("ď", 72),
  ("æǽœπψωώмфшщыюљњ", 97),
  ("ЉЊЩЮ₧", 110),
  // Arabic's seen and sad, and then its feh and swash kaf, with their dotted forms.
  ("\u{633}\u{634}\u{69a}\u{69b}\u{69c}\u{635}\u{636}\u{69d}\u{69e}", 142),
  ("\u{641}\u{6a1}\u{6a2}\u{6a3}\u{6a4}\u{6a5}\u{6a6}\u{6aa}", 128),
]

fn Font.ascii_width(self, byte: u8) -> Int? {
  if byte is not ' '..='~' { return none }
  if @is_bold { bold_widths[byte - ' '] } else { regular_widths[byte - ' '] }
}

// A viewer may draw any symbol as an emoji, and U+FE0F asks for one, even of a digit.
fn may_be_emoji(c: Char) -> Bool { c == '\u{fe0f}' or unicode.category(c).label == "So" }

// Beyond Latin letters and their accents, the viewer chooses the font, so these are roomy guesses.
fn Font.grapheme_width(self, grapheme: Str) -> Int {
  if grapheme.size == 1 and @ascii_width(grapheme[0]) is some(width) { return width }

  // The figure space is as wide as a digit. No other no-break space is wider than a plain one.
  if grapheme == "\u{2007}" { return @grapheme_width("0") }
  if grapheme is "\u{a0}" | "\u{202f}" { return @grapheme_width(" ") }

  chars = unicode.nfc(grapheme).char_list()
  if chars.any(may_be_emoji) { return 125 }
  for (letters, width) in wide_letters {
    if letters.contains("{chars[0]}") { return width }
  }

  if @ascii_width(unicode.nfd(grapheme)[0]) is some(width) {
    width
  } else if unicode.display_width(grapheme) > 1 {
    125
  } else if chars.all(unicode.is_lower) {
    72
  } else {
    100
  }
}

// The width in hundredths of a pixel.
fn Font.measure(self, text: Str) -> Int {
  var total = 0
  for grapheme in unicode.graphemes(text) { total += @grapheme_width(grapheme) }
  total * @size
}

// The width in whole pixels, rounded up.
pub fn Font.width(self, text: Str) -> Int { @measure(text).ceil_div(100) }

pub fn Font.line_height(self) -> Int { @size * 4 / 3 }

// Breaks at plain spaces, and elsewhere only if what's between two is too wide for a line of its
// own.
pub fn Font.wrap(self, text: Str, width: Int) -> List<Text> {
  var lines = List<Text>()
  for row in wrapping.at_spaces(text, F64(width * 100), word => F64(@measure(word))) {
    var line = "", hundredths = 0
    for grapheme in unicode.graphemes(row) {
      more = @grapheme_width(grapheme)
      if (hundredths + more) * @size > width * 100 and not line.is_empty() {
        lines.push(replace(edit line, ""))
        hundredths = 0
      }

      line.add(grapheme)
      hundredths += more
    }

    lines.push(line)
  }

  lines
}

// Unicode gives this Arabic letter no script, since others use it too.
const tatweel: Char = '\u{640}'

pub fn reads_from_right(text: Str) -> Bool {
  first = text.chars.first_where(unicode.is_letter) else return false
  first == tatweel or unicode.script(first) is :arabic | :hebrew
}

const ten = Font { size: 10 }

expect ten.measure("Wil") == 1410 and ten.width("Wil") == 15
expect ten.measure("é") == ten.measure("e")
expect ten.wrap("one two three", 40) == ["one two", "three"]
expect ten.wrap("a mmmmmm", 40) == ["a", "mmmm", "mm"]
expect ten.wrap("a mm\u{a0}mmmm", 40) == ["a", "mm\u{a0}mm", "mm"]
expect ten.measure("1\u{a0}2\u{202f}3\u{2007}") == ten.measure("1 2 34")
expect ten.wrap("家賃が安い", 40) == ["家賃が", "安い"]

test "wrapping loses nothing, and every line fits" (text: Text, is_bold: Bool) {
  font = Font { size: 13, is_bold }
  lines = font.wrap(unicode.words(text).join(" "), 60)
  expect lines.all(line => font.width(line) <= 60)
  expect lines.join("").replace(" ", "") == unicode.words(text).join("")
}

test "a line of numbered keycaps stays inside a card" {
  // An emoji is 1.25 em wide, so only 10 fit in the 176 px of a point's card.
  keycap = "1\u{fe0f}\u{20e3}"
  expect Font { size: 14 }.wrap(keycap.repeat(12), 176) == [keycap.repeat(10), keycap.repeat(2)]
}
