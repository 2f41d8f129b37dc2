// Reads a map's style sheet as a viewer would. It refuses any selector or property that it doesn't
// know, so that no rule can change the picture without the tests seeing it.
import ./picture { Element }

const properties: List<Text> = [
  "color", "display", "fill", "font-family", "font-weight", "stroke", "stroke-dasharray",
  "stroke-linecap", "stroke-linejoin", "stroke-width",
]

// A step is a tag or classes, such as `text` or `.lane.shared`. The last one picks the element, and
// the others pick elements around it.
data Rule { steps: List<Text>, values: Map<Text, Text> }

// A later rule wins over an earlier one.
pub type Sheet { rules: List<Rule> }

pub fn Sheet.of(page: Element) -> Sheet {
  [style] = page.children.filter(child => child.tag == "style") else panic("a page has one style")
  var rules = List<Rule>()
  for block in style.text.split('}').filter(each => not each.is_blank()) {
    (selectors, some(body)) = block.cut('{') else panic("unknown rule: {block}")
    var values = Map<Text, Text>()
    for declaration in body.split(';').filter(each => not each.is_blank()) {
      (name, some(value)) = declaration.cut(':') else panic("unknown declaration: {declaration}")
      expect properties.has(name.trim()) and not value.has('!')
      values[name.trim()] = value.trim()
    }

    for selector in selectors.split(',') {
      expect selector.trim().bytes.all(c => c is 'a'..='z' | '.' | ' ')
      rules.push(Rule { steps: selector.words().map(step => "{step}"), values })
    }
  }

  rules.sort_by(rule => (rule.steps.join("").count("."), rule.steps.count(step => step[0] != '.')))
  Sheet { rules }
}

fn picks(step: Str, element: Element) -> Bool {
  names = step.split('.').list()
  (names[0].is_empty() or names[0] == element.tag)
    and names[1..].all(name => element.has_class(name))
}

fn Rule.applies_to(self, path: [Element]) -> Bool {
  last = @steps.size - 1
  var matched = 0
  for outer in path[..path.size - 1] {
    if matched < last and picks(@steps[matched], outer) { matched += 1 }
  }

  matched == last and picks(@steps[last], path[path.size - 1])
}

// Returns all that's set for the last element, or that it takes from those that it's inside.
pub fn Sheet.style_of(self, path: [Element]) -> Map<Text, Text> {
  var style = Map<Text, Text>()
  for at, _ in path {
    for rule in @rules {
      if not rule.applies_to(path[..at + 1]) { continue }
      for name, value in rule.values { style[name] = value }
    }
  }

  style
}

test "the nearest rule wins, then the one with most classes, and then the last" {
  page = picture.read(
    `<svg class='a'><style>.a .b { fill: red } .b { fill: tan; stroke: tan } .b{stroke:red} text { color: red } .a.a { color: tan; display: none }</style><text class='b'></text></svg>`
  )
  expect Sheet.of(page).style_of([page, page.only("b")]) == Map<Text, Text>.of_pairs([
    ("fill", "red"),
    ("stroke", "red"),
    ("color", "red"),
    ("display", "none"),
  ])
}
