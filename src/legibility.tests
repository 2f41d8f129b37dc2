// Checks that the cards of a finished SVG can be read, and that their statuses can be told apart.
import colors { Color }
import ./picture { Element }
import ./style_sheet { Sheet }

// The least contrast that WCAG 2 allows at level AA.
const text_contrast = 4.5
const icon_contrast = 3.0

// This is a distance in Oklab, where about 0.02 can only just be seen.
const clear_difference = 0.08

// None of these can recolor or hide anything, so the style sheet has the last word.
const known_attributes: List<Text> = [
  "class", "d", "direction", "font-size", "height", "id", "letter-spacing", "rx", "transform",
  "viewBox", "width", "x", "xmlns", "y",
]

fn solid_color(text: Str) -> Color {
  color = colors.parse(text) else panic("{text} isn't a color")
  expect color.alpha() == 255
  color
}

fn luminance(color: Color) -> F64 {
  [(0.2126, color.red()), (0.7152, color.green()), (0.0722, color.blue())].sum(
    ((weight, channel)) => weight * colors.srgb_to_linear(F64(channel) / 255.0)
  )
}

fn contrast(ink: Str, ground: Str) -> F64 {
  ratio = (luminance(solid_color(ink)) + 0.05) / (luminance(solid_color(ground)) + 0.05)
  max(ratio, 1.0 / ratio)
}

expect contrast("#000", "#fff").to_fixed(1) == "21.0"
  and contrast("#fff", "#777").to_fixed(2) == "4.48"

fn difference(first: Str, second: Str) -> F64 {
  (a, b) = (solid_color(first).to_oklab(), solid_color(second).to_oklab())
  ((a.0 - b.0).powi(2) + (a.1 - b.1).powi(2) + (a.2 - b.2).powi(2)).sqrt()
}

fn number(text: Str) -> F64 { text.to_float() else panic("{text} isn't a number") }

// The last element has to be shown, with no border thick enough to cover any words.
fn shown_style(sheet: Sheet, path: [Element]) -> Map<Text, Text> {
  for element in path {
    expect element.attributes.keys().filter(name => not known_attributes.has(name)) == []
  }

  style = sheet.style_of(path)
  expect not style.has("display") and 1.0 <= number(style.get("stroke-width") else "1") <= 3.0
  style
}

// The text has to be in the font that it was measured for.
fn check_text(text: Element, style: Map<Text, Text>, ground: Str) {
  expect contrast(style["fill"], ground) >= text_contrast
  expect not style.has("stroke") and number(text.attributes["font-size"]) >= 10.0
  expect number(text.attributes.get("letter-spacing") else "0") >= 0.0
  expect style["font-family"].starts_with("Helvetica, Arial,")
  expect (style.get("font-weight") else "normal")
    == if text.has_class("bold") { "bold" } else { "normal" }
}

// What shows a card's status.
data Badge { status: Text, band: Text, icon: Text }

// `path` leads from the page to the card.
fn check_card(sheet: Sheet, path: [Element]) -> Badge {
  card = path[path.size - 1]
  paper = shown_style(sheet, path + [card.only("paper")])["fill"]
  band = shown_style(sheet, path + [card.only("band")])["fill"]
  icon = shown_style(sheet, path + [card.only("icon")])
  expect contrast(icon["stroke"], band) >= icon_contrast and icon["fill"] == "none"
  expect shown_style(sheet, path + [card.only("outline")])["fill"] == "none"

  // Any other shape could cover the words.
  texts = card.children.filter(part => part.tag == "text")
  expect card.children.size == texts.size + 4
  for text in texts {
    ground = if card.only("band").area().overlaps(text.area()) { band } else { paper }
    check_text(text, shown_style(sheet, path + [text]), ground)
    for line in text.children {
      check_text(text, shown_style(sheet, path + [text, line]), ground)
    }
  }

  Badge {
    status: card.only("status").text.cut(' ').0,
    band,
    icon: card.only("icon").attributes["d"],
  }
}

pub fn check(source: Str) {
  page = picture.read(source)
  sheet = Sheet.of(page)
  map = page.drawing()
  around = [page, map].map(outer => Element { ..outer, children: [] })
  badges = map.all_of("card").map(card => check_card(sheet, around + [card]))
  for a in badges {
    for b in badges.filter(other => other.status != a.status) {
      expect difference(a.band, b.band) >= clear_difference
      expect a.icon != b.icon
    }
  }
}
