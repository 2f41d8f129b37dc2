// The other tests measure text as the program does. These hold that measure against real fonts.

const real_widths: [u8] = embed "font_widths.txt"

// At this size, a pixel is a hundredth of the font's size.
fn is_given_room(grapheme: Str, is_bold: Bool, width: Int) -> Bool {
  Font { size: 100, is_bold }.width(grapheme) >= width
}

test "no character of the map's font is measured as narrower than it is" {
  var too_narrow = List<Text>()
  for line in real_widths.utf8_lossy().lines().filter(each => not each.starts_with("#")) {
    [regular, bold, characters] = line.split(' ').list() else panic("a line has three columns")
    for (is_bold, digits) in [(false, regular), (true, bold)] {
      width = digits.to_int() else panic("a width is a number")
      for c in characters.chars {
        if not ["{c}", unicode.nfd("{c}")].all(form => is_given_room(form, is_bold, width)) {
          too_narrow.push_unique("{c}")
        }
      }
    }
  }

  expect too_narrow.join("") == ""
}

// These are wider than the font's size in DejaVu Sans, and this wide in bold at the end of a word.
test "no wide Arabic letter is measured as narrower than it is" {
  (letters, width) = each(
    ("\u{633}\u{634}\u{69a}\u{69b}\u{69c}", 142),
    ("\u{635}\u{636}\u{69d}\u{69e}", 137),
    ("\u{641}\u{6a1}\u{6a2}\u{6a3}\u{6a4}\u{6a5}\u{6a6}", 120),
    ("\u{6aa}", 128),
  )
  expect letters.chars.all(c => is_given_room("{c}", true, width))
}

// Noto Color Emoji draws every emoji 1.25 em wide.
test "no emoji is measured as narrower than it is" {
  is_bold = each(false, true)
  var too_narrow = ""
  for range in (unicode.property_ranges("Emoji") else panic("Unicode lists them")).chunks(2) {
    for code in range[0]..=range[1] {
      c = Char.of(u32(code)) else panic("an emoji is a character")
      emoji = if code < 128 { "{c}\u{fe0f}\u{20e3}" } else { "{c}\u{fe0f}" }
      if not is_given_room(emoji, is_bold, 125) { too_narrow.add(emoji) }
    }
  }

  expect too_narrow == ""
}
