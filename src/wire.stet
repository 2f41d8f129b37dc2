// Draws one connection. Its color and its tip show its stance, and its dashes show its status.
import markup
import ./layout { Vertex, Wire, plus_radius }
import ./posts { Stance }
import ./standing { Status }

const corner_radius = 7
const arrow_length = 10
const ring_radius = 5
const stud_size = 10

pub data Look { stance: Stance, status: Status, ends_on_line: Bool = false }

// Lines are level or upright, so this moves along one axis.
fn step_toward(from: Vertex, to: Vertex, distance: Int) -> Vertex {
  Vertex {
    x: from.x + (to.x - from.x).sign() * distance,
    y: from.y + (to.y - from.y).sign() * distance,
  }
}

fn length(a: Vertex, b: Vertex) -> Int { (a.x - b.x).abs() + (a.y - b.y).abs() }

fn rounded_path(path: [Vertex]) -> Text {
  var commands = "M{path[0].x} {path[0].y}"
  for at in 1..path.size - 1 {
    (before, corner, after) = (path[at - 1], path[at], path[at + 1])
    radius = min(corner_radius, min(length(before, corner), length(corner, after)) / 2)
    start = step_toward(corner, before, radius)
    end = step_toward(corner, after, radius)
    commands.add("L{start.x} {start.y}Q{corner.x} {corner.y} {end.x} {end.y}")
  }

  last = path[path.size - 1]
  commands + "L{last.x} {last.y}"
}

// A support ends in an arrowhead, and a challenge in a diamond.
fn draw_tip(tip: Vertex, before: Vertex, stance: Stance) -> Html {
  angle = if tip.y < before.y { 0 } else if tip.x > before.x { 90 } else { 270 }
  outline = if stance == :supports { "M0 0l5.5 11h-11z" } else { "M0 0l6 6.5l-6 6.5l-6-6.5z" }
  "<path class='tip' d='{outline}' transform='translate({tip.x} {tip.y}) rotate({angle})'/>"
}

// The line is drawn over a wider, paler one, which makes a gap in any line that it crosses.
fn draw_line(class: Str, commands: Str) -> Html {
  "<path class='casing' d='{commands}'/><path class='{class}' d='{commands}'/>"
}

pub fn draw_lines(wire: Wire, look: Look, description: Str) -> Html {
  var path = copy wire.stem, bracket: Html = ""
  if wire.branches.size == 1 {
    path = wire.branches[0] + wire.stem[1..]
  } else {
    // The legs are drawn from where they meet, so that their dashes are in step where they overlap.
    legs = wire.branches.map(branch => rounded_path(branch.reversed()))
    bracket = draw_line("bracket", legs.join(""))
  }

  last = path.size - 1
  tip = step_toward(path[last], path[last - 1], if look.ends_on_line { ring_radius } else { 1 })
  head = draw_tip(tip, path[last - 1], look.stance)
  path[last] = step_toward(tip, path[last - 1], min(arrow_length, length(tip, path[last - 1])))
  "<g class='wire {look.stance.name} {look.status.name}'><title>{description}</title>{draw_line("line", rounded_path(path))}{bracket}{head}</g>\n"
}

// A square that stands on the edge of the card where a bracket's leg begins. No plain line has one.
fn draw_stud(leg: [Vertex]) -> Html {
  half = stud_size / 2
  Vertex { x, y } = step_toward(leg[0], leg[1], half)
  "<rect class='stud' x='{x - half}' y='{y - half}' width='{stud_size}' height='{stud_size}'/>"
}

// Draws the plus and the studs on a bracket, and the ring where an objection meets a line. These go
// on top of all the lines.
pub fn draw_marks(wire: Wire, look: Look) -> Html {
  var marks = List<Html>()
  if wire.branches.size > 1 {
    Vertex { x, y } = wire.stem[0]
    marks.push(
      "<circle class='joint' cx='{x}' cy='{y}' r='{plus_radius}'/><path class='plus' d='M{x - 4} {y}h8m-4-4v8'/>"
    )
    marks.append(wire.branches.map(leg => draw_stud(leg)))
  }

  if look.ends_on_line {
    Vertex { x, y } = wire.stem[wire.stem.size - 1]
    marks.push("<circle class='ring' cx='{x}' cy='{y}' r='{ring_radius}'/>")
  }

  if marks.is_empty() {
    ""
  } else {
    "<g class='{look.stance.name} {look.status.name}'>{marks}</g>\n"
  }
}

expect rounded_path([Vertex { x: 0, y: 40 }, Vertex { x: 0, y: 0 }, Vertex { x: 8, y: 0 }])
  == "M0 40L0 4Q0 0 4 0L8 0"
