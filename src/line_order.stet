// A viewer orders each line of an SVG's text by itself, so a line that begins with a number, say,
// doesn't know which words that followed. This adds invisible marks that make up for the rest of
// the paragraph.
import ./bidi { end_of_embedding }

// These stand in for a Latin, a Hebrew and an Arabic letter on the next line or the one before.
const neighbors: List<Text> = ["", "\u{200e}", "\u{200f}", "\u{61c}"]

// Spells out the level of each character. The overrides begin two levels above the paragraph's own.
fn with_overrides(chars: [Char], levels: [Int?], is_from_right: Bool) -> Text {
  outside = if is_from_right { 0 } else { -1 }
  var written = "", level = outside
  for at, c in chars {
    wanted = levels[at] else level
    for _ in wanted..level { written.push_char(end_of_embedding) }
    for next in level + 1..=wanted {
      written.add(if next % 2 == 0 { "\u{202d}" } else { "\u{202e}" })
    }

    if not bidi.is_direction_mark(c) {
      written.push_char(c)
    } else if levels[at] is not none {
      // The text's own mark may part two runs, so a plain one keeps its place.
      written.add("\u{200e}")
    }

    level = wanted
  }

  written + "{end_of_embedding}".repeat(level - outside)
}

// `levels` are those that the line has in its paragraph. A mark at one end is nearly always enough,
// but not if the line parts a pair of brackets or of the text's own marks.
fn keep_line(line: Str, levels: [Int?], is_from_right: Bool) -> Text {
  chars = line.char_list()

  // Chromium puts each line in an isolate, which half of another would pair up with.
  if not bidi.has_whole_isolates(chars) { return with_overrides(chars, levels, is_from_right) }

  wanted = bidi.arrange(chars, levels)
  for after in neighbors {
    for before in neighbors {
      marked = "{before}{line}{after}"
      alone = marked.char_list()
      if bidi.arrange(alone, bidi.levels(alone, is_from_right)) == wanted { return marked }
    }
  }

  with_overrides(chars, levels, is_from_right)
}

// Returns the lines that `text` was wrapped to, so that each is shown as it would be in one
// paragraph. A line that's right already is unchanged.
pub fn keep(text: Str, lines: [Text], is_from_right: Bool) -> List<Text> {
  if lines.size == 1 or (not is_from_right and text.bytes.is_ascii()) { return lines }

  chars = text.char_list()
  levels = bidi.levels(chars, is_from_right)
  var kept = List<Text>(), start: Size = 0
  for line in lines {
    // Wrapping drops the space that it breaks at.
    if chars[start] == ' ' { start += 1 }
    end = start + line.char_count()
    kept.push(keep_line(line, levels[start..end], is_from_right))
    start = end
  }

  kept
}
