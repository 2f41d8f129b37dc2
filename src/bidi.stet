// Works out how a viewer orders text that mixes directions, by Unicode's bidirectional algorithm
// (UAX 9), whose rules the comments name. A character at an odd level runs from the right.
import unicode

// In Unicode's terms, these are L, R, AL, EN, AN, ES, ET, CS, NSM, BN and ON.
type Class =
  | left
  | right
  | arabic
  | number
  | arabic_number
  | sign
  | unit
  | separator
  | mark
  | ignored
  | neutral

data ClassRange { first: Int, last: Int, class: Class }

const class_table: [u8] = embed "bidi_classes.txt"

fn read_code(hex: Str) -> Int { hex.parse_digits(16) else panic("a code point is in hex") }

fn read_ranges() -> List<ClassRange> {
  var ranges = List<ClassRange>()
  for line in class_table.utf8_lossy().lines().filter(each => not each.starts_with("#")) {
    words = line.words().list()
    class = Class.from_name(words[0]) else panic("a line begins with a class")
    for word in words[1..] {
      (first, last) = word.cut('-')
      ranges.push(ClassRange { first: read_code(first), last: read_code(last else first), class })
    }
  }

  ranges.sorted_by(range => range.first)
}

const class_ranges: List<ClassRange> = read_ranges()

fn class_of(c: Char) -> Class {
  after = class_ranges.partition_point(range => range.first <= Int(c))
  if class_ranges.get(after - 1) is some(range) and Int(c) <= range.last { return range.class }
  if unicode.category(c).label is "Mn" | "Me" { :mark } else { :left }
}

// Whether this embeds, overrides or isolates the text after it, or ends that.
fn is_scope_mark(c: Char) -> Bool { c is '\u{202a}'..='\u{202e}' | '\u{2066}'..='\u{2069}' }

pub fn is_direction_mark(c: Char) -> Bool {
  c is '\u{61c}' | '\u{200e}' | '\u{200f}' or is_scope_mark(c)
}

fn is_isolate(c: Char) -> Bool { c is '\u{2066}'..='\u{2068}' }

const end_of_isolate: Char = '\u{2069}'
pub const end_of_embedding: Char = '\u{202c}'

// Whether each isolate that begins in the text ends in it, and no other does.
pub fn has_whole_isolates(chars: [Char]) -> Bool {
  var open = 0
  for c in chars {
    if is_isolate(c) { open += 1 } else if c == end_of_isolate { open -= 1 }
    if open < 0 { return false }
  }

  open == 0
}

fn side_of(level: Int) -> Class {
  if level % 2 == 0 { :left } else { :right }
}

// The side that a character pulls its neutral neighbors to, once the weak rules have been applied.
table pull(class: Class) -> Class? {
  :left                               => :left
  :right or :number or :arabic_number => :right
  else                                => none
}

// Returns the side that each opening mark sets its text from. U+2068 leaves that to the text's
// first letter (X5c).
fn find_openings(chars: [Char], classes: [Class]) -> Map<Size, Class> {
  var sides = Map<Size, Class>(), undecided = List<Size?>()
  for at, c in chars {
    if c is '\u{202a}' | '\u{202d}' | '\u{2066}' | '\u{2068}' { sides[at] = :left }
    if c is '\u{202b}' | '\u{202e}' | '\u{2067}' { sides[at] = :right }
    if is_isolate(c) {
      undecided.push(if c == '\u{2068}' { at } else { none })
    } else if c == end_of_isolate {
      _ = undecided.pop()
    } else if classes[at] is :left | :right | :arabic and edit undecided.last() is some(open) {
      if open.take() is some(start) and classes[at] != :left { sides[start] = :right }
    }
  }

  sides
}

// Characters at one level that are resolved together, which an isolate doesn't interrupt (BD13).
// `before` and `after` are the levels beside them.
data Sequence { level: Int, before: Int, after: Int, places: List<Size> = [] }

// The innermost isolate began at this depth of scopes, and interrupted this sequence.
data Isolate { depth: Size, sequence: Size }
data Scope { level: Int, is_override: Bool = false, isolate: Isolate? = none }

const deepest_level = 125

// Applies the scope marks (X1 to X10). Ignored characters are in no sequence.
fn find_sequences(chars: [Char], edit classes: List<Class>, base: Int) -> List<Sequence> {
  openings = find_openings(chars, classes)
  var scopes: List<Scope> = [Scope { level: base }]
  var sequences: List<Sequence> = [Sequence { level: base, before: base, after: base }]
  var current: Size = 0
  for at, c in chars {
    isolate = scopes[scopes.size - 1].isolate
    if c == end_of_embedding and scopes.size - 1 > (isolate?.depth else 0) { _ = scopes.pop() }
    if c == end_of_isolate and isolate is some(ended) {
      scopes.truncate(ended.depth)
      sequences[current].after = sequences[ended.sequence].level
      current = ended.sequence
      sequences[current].after = base
    }

    var scope = scopes[scopes.size - 1]
    if classes[at] != :ignored {
      if scope.level != sequences[current].level {
        if sequences[current].places.last() is some(last) and not is_isolate(chars[last]) {
          sequences[current].after = scope.level
        }

        sequences.push(Sequence {
          level: scope.level,
          before: sequences[current].level,
          after: base,
        })

        current = sequences.size - 1
      }

      if scope.is_override { classes[at] = side_of(scope.level) }
      sequences[current].places.push(at)
    }

    side = openings.get(at) else continue
    level = scope.level + if side_of(scope.level) == side { 2 } else { 1 }
    if level <= deepest_level {
      scope = Scope { ..scope, level, is_override: c is '\u{202d}' | '\u{202e}' }
    }

    if is_isolate(c) {
      scope.isolate = Isolate { depth: scopes.size, sequence: current }
    }

    scopes.push(scope)
  }

  sequences
}

// Joins numbers to their signs and to the letters before them (W1 to W7).
fn resolve_weak(edit classes: List<Class>, start: Class) {
  var previous = start, letter = start
  for edit class in classes {
    if class == :mark { class = previous }
    previous = class
    if class is :left | :right | :arabic { letter = class }
    if class == :number and letter == :arabic { class = :arabic_number }
    if class == :arabic { class = :right }
  }

  for at in 1..classes.size - 1 {
    if classes[at - 1] == classes[at + 1]
        and (classes[at - 1], classes[at]) is (:number, :sign | :separator)
          | (:arabic_number, :separator) {
      classes[at] = classes[at - 1]
    }
  }

  for at in 1..classes.size {
    if classes[at] == :unit and classes[at - 1] == :number { classes[at] = :number }
  }

  for at in reverse 1..classes.size {
    if classes[at - 1] == :unit and classes[at] == :number { classes[at - 1] = :number }
  }

  letter = start
  for edit class in classes {
    if class is :left | :right { letter = class }
    if class == :number and letter == :left { class = :left }
  }
}

const mirrored_ranges: List<Int> =
  unicode.property_ranges("Bidi_Mirrored") else panic("Unicode lists them")

fn has_mirror_image(c: Char) -> Bool {
  at = mirrored_ranges.partition_point(code => code < Int(c))
  at % 2 == 1 or mirrored_ranges.get(at) == Int(c)
}

// Returns the bracket that closes this one. That's the next character, or the one after as with
// `[`.
fn closing_bracket(c: Char) -> Char? {
  if unicode.category(c).label != "Ps" or not has_mirror_image(c) { return none }
  [1, 2]
    .filter_map(step => Char.of(u32(Int(c) + step)))
    .first_where(other => unicode.category(other).label == "Pe")
}

const deepest_bracket = 63

// Returns the places of each pair of brackets, in the order that they open (BD16).
fn find_pairs(chars: [Char], classes: [Class]) -> List<(Size, Size)> {
  var open = List<(Size, Char)>(), pairs = List<(Size, Size)>()
  for at, c in chars {
    if classes[at] != :neutral { continue }
    if closing_bracket(c) is some(closing) {
      if open.size == deepest_bracket { break }
      open.push((at, closing))
    } else if open.find_last_where(each => each.1 == c) is some(depth) {
      pairs.push((open[depth].0, at))
      open.truncate(depth)
    }
  }

  pairs.sorted()
}

// Gives each bracket, space and sign a side (N0 to N2).
fn Sequence.resolve_neutral(self, chars: [Char], edit classes: List<Class>) {
  own = side_of(@level)
  start = side_of(max(@level, @before))
  for (open, close) in find_pairs(chars, classes) {
    inside = classes[open..close].filter_map(pull)
    if inside.is_empty() { continue }
    outside = classes[..open].find_last_where(class => pull(class) is not none)
    side = if inside.has(own) {
      own
    } else {
      pull(outside.map(at => classes[at]) else start) else own
    }

    classes[open] = side
    classes[close] = side
  }

  var previous = start, first_neutral: Size = 0
  for at in 0..=classes.size {
    next = pull(classes.get(at) else side_of(max(@level, @after))) else continue
    for between in first_neutral..at {
      classes[between] = if previous == next { next } else { own }
    }

    previous = next
    first_neutral = at + 1
  }
}

// Returns each character's level in a paragraph that's set from this side, or none if it has no
// place of its own, as a joiner hasn't.
pub fn levels(chars: [Char], is_from_right: Bool) -> List<Int?> {
  var written = chars.map(class_of), found = List<Int?>.filled(chars.size, none)
  for sequence in find_sequences(chars, edit written, if is_from_right { 1 } else { 0 }) {
    var classes = sequence.places.map(at => written[at])
    resolve_weak(edit classes, side_of(max(sequence.level, sequence.before)))
    sequence.resolve_neutral(sequence.places.map(at => chars[at]), edit classes)

    // I1 and I2.
    own = side_of(sequence.level)
    for at, class in classes {
      rise = if class == own { 0 } else if own == :left and class != :right { 2 } else { 1 }
      found[sequence.places[at]] = sequence.level + rise
    }
  }

  found
}

pub data Glyph { char: Char, is_mirrored: Bool }

// Returns what's seen of one line, from left to right (L2 and L4).
pub fn arrange(chars: [Char], levels: [Int?]) -> List<Glyph> {
  var seen = List<(Int, Glyph)>()
  for at, char in chars {
    if levels[at] is some(level) {
      seen.push((level, Glyph { char, is_mirrored: level % 2 == 1 and has_mirror_image(char) }))
    }
  }

  for level in reverse 1..=(seen.map(each => each.0).max() else 0) {
    var start: Size = 0
    for end in 0..=seen.size {
      if end < seen.size and seen[end].0 >= level { continue }
      seen[start..end].reverse()
      start = end + 1
    }
  }

  // A direction mark can part two runs, so it's only left out now.
  seen.map(each => each.1).filter(glyph => not is_direction_mark(glyph.char))
}
