// Draws one point as a card: its status, its words, who said it, its brackets and why it doesn't
// stand.
import markup
import ./debate { Point }
import ./layout { Frame }
import ./lettering { Font }
import ./line_order
import ./standing { Status }

const padding = 12
const band_height = 22
const paragraph_gap = 7
const small = Font { size: 11 }

pub data Paragraph {
  class: Text,
  font: Font,
  width: Int,
  text: Text,
  lines: List<Text>,
  is_from_right: Bool = false,
}

pub fn Paragraph.new(class: Str, font: Font, text: Str, width: Int) -> Paragraph {
  Paragraph {
    class: if font.is_bold { "{class} bold" } else { class },
    font,
    width,
    text,
    lines: font.wrap(text, width),
  }
}

// For a title or a point's own words, whose first letter decides which side they're set from.
pub fn Paragraph.prose(class: Str, font: Font, text: Str, width: Int) -> Paragraph {
  Paragraph {
    ..Paragraph(class, font, text, width),
    is_from_right: lettering.reads_from_right(text),
  }
}

pub fn Paragraph.height(self) -> Int { @lines.size * @font.line_height() }

pub fn Paragraph.draw(self, left: Int, top: Int) -> Html {
  x = if @is_from_right { left + @width } else { left }
  marked = line_order.keep(@text, @lines, @is_from_right)
  lines = List<Html>.filled_by(@lines.size, at => {
    "<tspan x='{x}' y='{top + @font.size + at * @font.line_height()}'>{marked[at]}</tspan>"
  })

  if @is_from_right {
    "<text class='{@class}' font-size='{@font.size}' direction='rtl'>{lines}</text>"
  } else {
    "<text class='{@class}' font-size='{@font.size}'>{lines}</text>"
  }
}

pub data Card { point: read Point, status: Status, memberships: [Text], note: Text? }

// The first is the point's own words.
fn Card.paragraphs(self, width: Int) -> List<Paragraph> {
  inner = width - 2 * padding
  font = if @point.is_proposal { Font { size: 17, is_bold: true } } else { Font { size: 14 } }
  byline = if @point.author is some(author) { "{@point.name} · {author}" } else { @point.name }
  var paragraphs: List<Paragraph> = [
    Paragraph.prose("words", font, @point.text, inner),
    Paragraph("muted", small, byline, inner),
  ]
  for membership in @memberships {
    paragraphs.push(Paragraph("membership", small, membership, inner))
  }

  if @note is some(note) {
    paragraphs.push(Paragraph("note", Font { ..small, is_bold: true }, note, inner))
  }

  paragraphs
}

pub fn Card.height(self, width: Int) -> Int {
  band_height + @paragraphs(width).sum(paragraph => paragraph.height()) + paragraph_gap + 2 * 9
}

// A tick, a cross and a question mark, so that the status doesn't rest on color alone.
fn icon(status: Status) -> Html {
  match status {
    :standing => "<path class='icon' d='M12 11l3 3.5l6-7'/>"
    :answered => "<path class='icon' d='M13 7.5l7 7m0-7l-7 7'/>"
    :unresolved => "<path class='icon' d='M13.5 8.5a3 2.8 0 1 1 3 2.8v1.2m0 3.5v.1'/>"
  }
}

pub fn Card.draw(self, frame: Frame) -> Html {
  Frame { x, y, width, height } = frame
  paragraphs = @paragraphs(width)
  var text: List<Html> = [paragraphs[0].draw(padding, band_height + 9)]

  // The small print keeps to the bottom of a card that's taller than it needs to be.
  var top = height - 9 - paragraphs[1..].sum(paragraph => paragraph.height())
  for paragraph in paragraphs[1..] {
    text.push(paragraph.draw(padding, top))
    top += paragraph.height()
  }

  label = @status.name.upper_ascii() + if @point.is_proposal { " PROPOSAL" } else { "" }
  """
    <g id='point-{@point.name}' class='card {@status.name}' transform='translate({x} {y})'>
    <rect class='paper' width='{width}' height='{height}' rx='7'/>
    <path class='band' d='M0 {band_height}V7a7 7 0 0 1 7-7H{width - 7}a7 7 0 0 1 7 7V{band_height}z'/>
    <rect class='outline' width='{width}' height='{height}' rx='7'/>
    {icon(@status)}<text class='status bold' x='28' y='15' font-size='10' letter-spacing='1'>{label}</text>
    {text}
    </g>

    """
}
