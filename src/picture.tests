// Reads an SVG back as a viewer would, and says where on the page each element is. It panics at a
// transform or a path command that it doesn't know, so that it never misplaces one quietly.
import unicode
import ./bidi
import ./lettering { Font }

pub data Place { x: F64, y: F64 }
pub data Area { left: F64, top: F64, right: F64, bottom: F64 }

pub fn Area.around(places: [Place]) -> Area {
  xs = places.map(place => place.x).sorted_by(x => x)
  ys = places.map(place => place.y).sorted_by(y => y)
  Area { left: xs[0], top: ys[0], right: xs[xs.size - 1], bottom: ys[ys.size - 1] }
}

pub fn Area.center(self) -> Place {
  Place { x: (@left + @right) / 2.0, y: (@top + @bottom) / 2.0 }
}

pub fn Area.grown(self, margin: F64) -> Area {
  Area {
    left: @left - margin,
    top: @top - margin,
    right: @right + margin,
    bottom: @bottom + margin,
  }
}

// Areas that only touch don't overlap.
pub fn Area.overlaps(self, other: Area) -> Bool {
  other.left < @right and @left < other.right and other.top < @bottom and @top < other.bottom
}

pub fn Area.encloses(self, other: Area) -> Bool {
  @left <= other.left and other.right <= @right and @top <= other.top and other.bottom <= @bottom
}

// A number of clockwise quarter turns, and then a move.
data Transform { turns: Int = 0, origin: Place = Place { x: 0.0, y: 0.0 } }

fn Transform.apply(self, place: Place) -> Place {
  var turned = place
  for _ in 0..@turns { turned = Place { x: -turned.y, y: turned.x } }
  Place { x: @origin.x + turned.x, y: @origin.y + turned.y }
}

fn numbers(text: Str) -> List<F64> {
  text.replace("-", " -").words().map(word => word.to_float() else panic("{word} isn't a number"))
}

fn Transform.followed_by(self, attribute: Str) -> Transform {
  var total = self
  for step in attribute.split(')') {
    (name, some(rest)) = step.trim().cut('(') else continue
    values = numbers(rest)
    if name == "translate" and values is [x, y] {
      total.origin = total.apply(Place { x, y })
    } else if name == "rotate"
        and values is [angle]
        and [0.0, 90.0, 180.0, 270.0].find(angle) is some(turns) {
      total.turns += turns
    } else {
      panic("unknown transform: {step}")
    }
  }

  total
}

// Returns the places on each stroke of the pen. A rounded corner is read as a square one.
fn read_path(commands: Str) -> List<List<Place>> {
  var strokes = List<List<Place>>(), pen = Place { x: 0.0, y: 0.0 }, at = 0
  while at < commands.size {
    end = commands.skip(at + 1, ascii_set("0123456789.- "))
    if commands[at] is 'M' | 'm' { strokes.push([]) }
    places: List<Place> = match (commands[at], numbers(commands[at + 1..end])) {
      ('M' | 'L', [x, y]) => [Place { x, y }]
      ('m' | 'l', [x, y]) | ('a', [_, _, _, _, _, x, y]) => [Place { x: pen.x + x, y: pen.y + y }]
      ('Q', [corner_x, corner_y, x, y]) => [Place { x: corner_x, y: corner_y }, Place { x, y }]
      ('H', [x]) => [Place { ..pen, x }]
      ('V', [y]) => [Place { ..pen, y }]
      ('h', [x]) => [Place { ..pen, x: pen.x + x }]
      ('v', [y]) => [Place { ..pen, y: pen.y + y }]
      ('z', []) => []
      else => panic("unknown path command: {commands[at..end]}")
    }

    strokes[strokes.size - 1].extend(places)
    pen = places.last() else pen
    at = end
  }

  for edit stroke in strokes { stroke.dedup() }
  strokes
}

pub data Element {
  tag: Text,
  attributes: Map<Text, Text>,
  text: Text,
  // An element is painted over those with lower numbers.
  order: Size,
  // A path's strokes, or two opposite corners of a rectangle, a circle or a line of text.
  strokes: List<List<Place>> = [],
  children: List<Element> = [],
}

pub fn Element.has_class(self, class: Str) -> Bool {
  @attributes.get("class") is some(classes) and classes.words().has(class)
}

// Returns each element of this class, however deep inside it is.
pub fn Element.all_of(self, class: Str) -> List<Element> {
  var found = List<Element>()
  for child in @children {
    if child.has_class(class) { found.push(child) } else { found.append(child.all_of(class)) }
  }

  found
}

pub fn Element.only(self, class: Str) -> Element {
  found = @all_of(class)
  expect found.size == 1
  found[0]
}

// The map on a page, without the headings and the legend.
pub fn Element.drawing(self) -> Element {
  @children.first_where(child => child.tag == "g") else panic("the page has no map")
}

// The lines of a paragraph, joined again.
pub fn Element.words(self) -> Text { @children.map(line => line.text).join(" ") }

pub fn Element.is_set_from_right(self) -> Bool { @attributes.get("direction") == "rtl" }

fn Element.places(self) -> List<Place> {
  @strokes.flat_map(stroke => stroke) + @children.flat_map(child => child.places())
}

pub fn Element.area(self) -> Area { Area.around(@places()) }

fn Element.number(self, name: Str) -> F64 { numbers(@attributes.get(name) else "0")[0] }

// Text is measured by the program's own table of widths, since a test has no font to ask.
fn Element.text_corners(self, style: Element) -> List<Place> {
  size = style.number("font-size")
  font = Font {
    size: size.to_int() else panic("a font has a size"),
    is_bold: style.has_class("bold"),
  }

  width = F64(font.width(@text)) + style.number("letter-spacing") * F64(@text.char_count())
  x = @number("x") - match style.attributes.get("text-anchor") {
    none => if style.is_set_from_right() { width } else { 0.0 }
    some("middle") => width / 2.0
    some(other) => panic("unknown anchor: {other}")
  }

  [Place { x, y: @number("y") - size }, Place { x: x + width, y: @number("y") + size / 4.0 }]
}

fn Element.own_strokes(self, parent: Element) -> List<List<Place>> {
  match @tag {
    "path" => read_path(@attributes["d"])
    "rect" => {
      (x, y) = (@number("x"), @number("y"))
      [[Place { x, y }, Place { x: x + @number("width"), y: y + @number("height") }]]
    }
    "circle" => {
      (x, y, radius) = (@number("cx"), @number("cy"), @number("r"))
      [[Place { x: x - radius, y: y - radius }, Place { x: x + radius, y: y + radius }]]
    }
    "tspan" => [@text_corners(parent)]
    "text" if not @text.is_empty() => [@text_corners(self)]
    "svg" | "g" | "title" | "style" | "text" => []
    else => panic("unknown element: {@tag}")
  }
}

fn read_element(opening: Str, text: Str, order: Size) -> Element {
  (tag, rest) = opening.cut(' ')
  var attributes = Map<Text, Text>()
  for pair in (rest else "").split('\'').list().chunks(2) {
    if pair is [name, value] { attributes[name.trim().trim_suffix("=")] = value }
  }

  plain = text.replace("&lt;", "<").replace("&gt;", ">").replace("&#39;", "'").replace("&amp;", "&")
  seen = unicode.split_where(plain, bidi.is_direction_mark).join("")
  Element { tag, attributes, text: seen, order }
}

// Returns the svg element.
pub fn read(source: Str) -> Element {
  var open: List<(Element, Transform)> = [(read_element("document", "", 0), Transform {})]
  for order, piece in source.split('<').list()[1..] {
    (opening, some(text)) = piece.cut('>') else panic("a tag isn't closed")
    if not opening.starts_with("/") {
      (parent, outer) = open[open.size - 1]
      var element = read_element(opening, text, order)
      transform = outer.followed_by(element.attributes.get("transform") else "")
      element.strokes =
        element.own_strokes(parent).map(stroke => stroke.map(place => transform.apply(place)))
      open.push((element, transform))
    }

    if opening.starts_with("/") or opening.ends_with("/") {
      (closed, _) = open.pop() else panic("nothing is open")
      open[open.size - 1].0.children.push(closed)
    }
  }

  expect open.size == 1 and open[0].0.children.size == 1
  open[0].0.children[0]
}

pub fn card_named(cards: [Element], name: Str) -> read Element {
  cards.first_where(card => card.attributes["id"] == "point-{name}")
    else panic("{name} has no card")
}

// The name is the connection's, such as `a + b -> c`.
pub fn wire_named(wires: [Element], name: Str) -> read Element {
  title = "{name}: "
  wires.first_where(wire => wire.children[0].text.starts_with(title))
    else panic("{name} has no line")
}

// Whether each of the cards is wholly to the left of the next.
pub fn are_left_to_right(source: Str, names: [Str]) -> Bool {
  cards = read(source).all_of("card")
  areas = names.map(name => card_named(cards, name).area())
  for at in 1..areas.size {
    if areas[at].left < areas[at - 1].right { return false }
  }

  true
}

pub fn page_width(source: Str) -> Int {
  read(source).attributes["width"].to_int() else panic("a page has a width")
}

test "follows nested moves and turns" {
  page = read(
    "<svg><g transform='translate(100 200)'><path class='a' d='M0 0l1 3h-2z' transform='translate(10 20) rotate(90)'/><circle class='b' cx='1' cy='2' r='5'/></g></svg>"
  )
  expect page.only("a").strokes[0]
    == [Place { x: 110.0, y: 220.0 }, Place { x: 107.0, y: 221.0 }, Place { x: 107.0, y: 219.0 }]
  expect page.only("b").area() == Area { left: 96.0, top: 197.0, right: 106.0, bottom: 207.0 }
}
