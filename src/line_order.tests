// test/word_order.py checks how a browser shows these lines. This checks what's added to them.
import unicode
import ./lettering { Font }
import ./samples { Sample }

// The text is given with a | for each space that it's broken at.
fn kept(broken: Str, is_from_right: Bool) -> Text {
  keep(broken.replace("|", " "), broken.split('|').map(line => "{line}"), is_from_right).join("|")
}

test "a line that depends on its neighbor gets a mark at that end" {
  expect kept("نحتاج Office|365 Business", true) == "نحتاج Office|\u{200e}365 Business"
  expect kept("نحتاج C++|Builder", true) == "نحتاج C++\u{200e}|Builder"
  expect kept("See זולה|10 20 here", false) == "See זולה|\u{200f}10 20 here"
  expect kept("نحتاج|10-20", true) == "نحتاج|\u{61c}10-20"
}

test "a line that's right already is unchanged" {
  (text, is_from_right) = each(
    ("ننتقل إلى|Figma هذا|العام.", true),
    ("نحتاج|Office 365|Business", true),
    ("זולה (שכר|10) זולה", true),
    ("The sign says|مخزن, a|store.", false),
    ("Café (10|€), «ok»", false),
  )
  expect kept(text, is_from_right) == text
}

test "a line that parts a pair of brackets has its order spelled out" {
  expect kept("זולה a (5|שכר)", true)
    == "\u{202e}זולה \u{202d}a\u{202c} (\u{202d}5\u{202c}\u{202c}|שכר)"
}

fn without_marks(text: Str) -> Text { unicode.split_where(text, bidi.is_direction_mark).join("") }

test "only direction marks are added or dropped" (seed: u32, more: Text, is_from_right: Bool) {
  title = Sample.deep(seed).worded(seed).title else panic("a worded debate has a title")
  text = unicode.words("{title} {more}\u{2067}({title}").join(" ")
  lines = Font { size: 14 }.wrap(text, 80)
  expect keep(text, lines, is_from_right).map(line => without_marks(line))
    == lines.map(line => without_marks(line))
}
