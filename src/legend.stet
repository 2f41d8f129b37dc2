// Explains the lines, using the same code that draws them on the map.
import markup
import ./layout { Vertex, Wire }
import ./lettering { Font }
import ./wire { Look }

const line_height = 30

// This clears the sample bracket, which reaches above and below its line.
const line_pitch = 44
const font = Font { size: 12 }
const spacing = 24

// The sample's x runs from 0 to its width.
data Entry { label: Text, width: Int, sample: Html }

fn path(corners: [(Int, Int)]) -> List<Vertex> { corners.map(((x, y)) => Vertex { x, y }) }

fn draw_sample(sample: Wire, look: Look, label: Str) -> Html {
  "{wire.draw_lines(sample, look, label)}{wire.draw_marks(sample, look)}"
}

fn line_entry(label: Str, look: Look) -> Entry {
  line = Wire { branches: [path([(0, 15)])], stem: path([(0, 15), (42, 15)]) }
  challenged: Html = if look.ends_on_line {
    "<path class='line supports' d='M42 1v28'/>"
  } else {
    ""
  }

  Entry {
    label,
    width: if look.ends_on_line { 48 } else { 42 },
    sample: "{challenged}{draw_sample(line, look, label)}",
  }
}

fn bracket_entry(label: Str) -> Entry {
  bracket = Wire {
    branches: [path([(5, 36), (5, 15), (22, 15)]), path([(39, 36), (39, 15), (22, 15)])],
    stem: path([(22, 15), (22, -6)]),
  }

  Entry {
    label,
    width: 44,
    sample: draw_sample(bracket, Look { stance: :supports, status: :standing }, label),
  }
}

pub data Legend { width: Int, height: Int, picture: Html }

// An entry that would pass `most_width` begins a new line.
pub fn Legend.new(most_width: Int) -> Legend {
  entries = [
    line_entry("supports", Look { stance: :supports, status: :standing }),
    line_entry("challenges", Look { stance: :challenges, status: :standing }),
    bracket_entry("only work together"),
    line_entry("challenges a connection", Look {
      stance: :challenges,
      status: :standing,
      ends_on_line: true,
    }),
    line_entry("unresolved", Look { stance: :challenges, status: :unresolved }),
    line_entry("no longer counts", Look { stance: :challenges, status: :answered }),
  ]

  var parts = List<Html>(), x = 0, y = 0, width = 0
  for entry in entries {
    entry_width = entry.width + 7 + font.width(entry.label)
    if x > 0 and x + entry_width > most_width {
      x = 0
      y += line_pitch
    }

    parts.push(
      "<g transform='translate({x} {y})'>{entry.sample}<text class='muted' x='{entry.width + 7}' y='19' font-size='{font.size}'>{entry.label}</text></g>\n"
    )
    width = max(width, x + entry_width)
    x += entry_width + spacing
  }

  Legend { width, height: y + line_height, picture: "{parts}" }
}
