// Explains the lines, using the same code that draws them on the map.
import markup
import ./layout { Vertex, Wire }
import ./lettering { Font }
import ./wire { Look }

pub const height = 30

const font = Font { size: 12 }
const spacing = 24

// The sample's x runs from 0 to its width.
data Entry { label: Text, width: Int, sample: Html }

fn path(corners: [(Int, Int)]) -> List<Vertex> { corners.map(((x, y)) => Vertex { x, y }) }

fn draw_sample(sample: Wire, look: Look, label: Str) -> Html {
  "{wire.draw_lines(sample, look, label)}{wire.draw_marks(sample, look)}"
}

fn line_entry(label: Str, look: Look) -> Entry {
  line = Wire { branches: [path([(0, 15)])], stem: path([(0, 15), (42, 15)]) }
  challenged: Html = if look.ends_on_line {
    "<path class='line supports' d='M42 1v28'/>"
  } else {
    ""
  }

  Entry {
    label,
    width: if look.ends_on_line { 48 } else { 42 },
    sample: "{challenged}{draw_sample(line, look, label)}",
  }
}

fn bracket_entry(label: Str) -> Entry {
  bracket = Wire {
    branches: [path([(5, 36), (5, 15), (22, 15)]), path([(39, 36), (39, 15), (22, 15)])],
    stem: path([(22, 15), (22, -6)]),
  }

  Entry {
    label,
    width: 44,
    sample: draw_sample(bracket, Look { stance: :supports, status: :standing }, label),
  }
}

pub data Legend { width: Int, picture: Html }

pub fn Legend.new() -> Legend {
  entries = [
    line_entry("supports", Look { stance: :supports, status: :standing }),
    line_entry("challenges", Look { stance: :challenges, status: :standing }),
    bracket_entry("only work together"),
    line_entry("challenges a connection", Look {
      stance: :challenges,
      status: :standing,
      ends_on_line: true,
    }),
    line_entry("unresolved", Look { stance: :challenges, status: :unresolved }),
    line_entry("no longer counts", Look { stance: :challenges, status: :answered }),
  ]

  var parts = List<Html>(), x = 0
  for entry in entries {
    parts.push(
      "<g transform='translate({x} 0)'>{entry.sample}<text class='muted' x='{entry.width + 7}' y='19' font-size='{font.size}'>{entry.label}</text></g>\n"
    )
    x += entry.width + 7 + font.width(entry.label) + spacing
  }

  Legend { width: x - spacing, picture: "{parts}" }
}
